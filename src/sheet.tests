import ./dice { deal }
import ./search

// Returns the number that follows the first `before` in some markup.
fn number_after(text: Str, before: Str) -> F64 {
  rest = text.cut_text(before).1 else panic("it has no such part")
  rest[..rest.skip(0, digits)].to_float() else panic("no number follows")
}

const digits = ascii_set("0123456789.")

// These widths are in ems of DejaVu Sans, which is among the widest usual sans-serif fonts.
const word_width = 1.99  // "Die "
const digit_width = 0.64

test "the label of die 1000 ends before its first face" {
  sheet = draw_sheet(deal(search.find_faces(5, 1, 1000), 1000, 1)).text()
  width = number_after(sheet, `font-size="`) * (word_width + 4.0 * digit_width)
  expect number_after(sheet, "<text x='") + width <= number_after(sheet, "translate(")
}
