// Draws dice for the terminal.
import ./dice { Dice, Landing }
import ./grid { Dots, Width, row_stride }

const faces_per_line = 6
const indent = "  "
const gap = "    "
const max_pending_bytes = 60 * 1024

// Draws each die's faces side by side, upright, as they look from outside the die. The drawing is
// added to `out`, which is passed to `flush` and emptied whenever it gets long.
pub fn draw_dice<E>(dice: Dice, edit out: Text, flush: fn(Str) fails E) {
  width = dice.set.width
  rows = List.filled_by(1 << width, pattern => draw_row(u64(pattern), width))
  var faces = List<Dots>()
  for die in 0..dice.die_count() {
    out.add("\nDie {dice.numbers[die]}\n")
    for first in 0..dice.size_of(die) by faces_per_line {
      if first > 0 { out.add("\n") }
      faces.clear()
      for face in first..min(first + faces_per_line, dice.size_of(die)) {
        faces.push(dice.dots(Landing { die, face, orientation: 0 }))
      }

      add_labels(edit out, first + 1, faces.size, 2 * width - 1)
      for row in 0..width {
        for i, dots in faces {
          out.add(if i == 0 { indent } else { gap })
          out.add(rows[u8.wrap(dots >> (row_stride * row))])
        }

        out.add("\n")
      }

      if out.size > max_pending_bytes {
        flush(out)
        out.clear()
      }
    }
  }
}

fn draw_row(dots: Dots, width: Width) -> Text {
  List.filled_by(width, column => if grid.has_dot(dots, 0, column) { "●" } else { "·" }).join(" ")
}

// Adds a line that numbers `count` faces, each of which is `columns` wide.
fn add_labels(edit out: Text, first: Int, count: Int, columns: Int) {
  var spaces = indent.size
  for number in first..first + count {
    for _ in 0..spaces { out.push(' ') }
    start = out.size
    out.add_int(number)
    spaces = max(columns - (out.size - start), 0) + gap.size
  }

  out.add("\n")
}
