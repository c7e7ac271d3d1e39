// Returns the number that follows the first `before` in some markup.
fn number_after(text: Str, before: Str) -> F64 {
  leading_number(text.cut_text(before).1 else panic("it has no such part"))
}

fn leading_number(text: Str) -> F64 {
  text[..text.skip(0, digits)].to_float() else panic("it has no number there")
}

const digits = ascii_set("0123456789.")

// These widths are in ems of DejaVu Sans, which is among the widest usual sans-serif fonts.
const word_width = 1.99  // "Die "
const digit_width = 0.64

test "no label reaches into a face, and no face is off the sheet, however many dice there are" {
  set_time_limit(120s)
  die_count = each(1, 9, 10, 99, 100, 999, 1000, 9999, 10_000)
  sheet = draw_sheet(Dice.new(5, 1).with_more(:alike(die_count, 2))).text()
  font_size = number_after(sheet, `font-size="`)
  across = number_after(sheet, `viewBox="0 0 `)
  rows = sheet.split_text("<text x='").list()[1..]
  expect rows.size == die_count
  for die, row in rows {
    expect number_after(row, "Die ") == F64(die + 1)
    var end = leading_number(row) + font_size * (word_width + F64("{die + 1}".size) * digit_width)
    for face in row.split_text("<g ").list()[1..] {
      left = number_after(face, "translate(")
      expect end <= left
      end = left + number_after(face, `<rect width="`)
    }

    expect end <= across
  }
}

test "each die's row has its own faces, and the sheet is as wide as the longest" {
  sheet = draw_sheet(Dice.new(4, 4).with_more(:listed([2, 4, 3]))).text()
  expect sheet.split_text("Die ").list()[1..].map(row => row.count("<g ")) == [2, 4, 3]
  expect number_after(sheet, `viewBox="0 0 `) == 20.0 + 4.0 * 26.0
}

test "a gap has no row, and a label has room for its die's number" {
  drawn = List.filled(9999, List<Dots>()) + [[0b11]]
  sheet = draw_sheet(Dice.of(3, 1, drawn)).text()
  expect sheet.contains("<text x='6' y='15'>Die 10000</text>") and sheet.contains(`height="28mm"`)
  expect 6.0 + 3.5 * (word_width + 5.0 * digit_width) <= number_after(sheet, "translate(")
}
