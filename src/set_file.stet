// A set of dice as text. The first line is like `grid 4 distance 4`, and each die follows on a line
// of its own. A face is its upright rows from the top, as in `#.#./#.../..../....`.
// The line `dropped` stands in for a die that's gone, so that those after it keep their numbers.
import ./dice { Dice, Landing }
import ./faces { Spacing }
import ./grid { Dots, Width, row_stride }

const gap = "dropped"

// Lines count from 1, and blank ones count too.
pub type Malformed = no_dice | heading(line: Int) | face(line: Int, number: Int, width: Width)

// Also fails if two faces are too close, but only once every line is known to be well formed.
pub fn read_set(contents: [u8]) -> Dice {
  claim if succeeds { result.die_count() >= 1 }

  var heading: (Width, Spacing)? = none, drawn = List<List<Dots>>(), line_number = 0
  for line in (contents.strip_prefix("\u{feff}") else contents).split('\n') {
    line_number += 1
    words = line.words().list()
    if words.is_empty() { continue }
    if heading is some((width, _)) {
      drawn.push(read_die(words, width, line_number))
    } else {
      heading = read_heading(words) else fail Malformed.heading(line_number)
    }
  }

  (width, spacing) = heading else fail Malformed.no_dice
  if drawn.all(faces => faces.is_empty()) { fail Malformed.no_dice }
  Dice.of(width, spacing, drawn)
}

fn read_heading(words: [[u8]]) -> (Width, Spacing)? {
  ["grid", width, "distance", spacing] = words else return none
  (try Width.of(try width.parse_digits(10)), try Spacing.of(try spacing.parse_digits(10)))
}

// A dropped die has no faces.
fn read_die(words: [[u8]], width: Width, line_number: Int) -> List<Dots> {
  if words is [word] and word == gap.bytes { return [] }
  var faces = List<Dots>()
  for i, word in words {
    faces.push(read_face(word, width) else fail Malformed.face(line_number, i + 1, width))
  }

  faces
}

pub fn read_face(text: [u8], width: Width) -> Dots? {
  claim if result is some(dots) { grid.fits(dots, width) }

  if text.size != width * (width + 1) - 1 { return none }
  var dots: Dots = 0
  for row in 0..width {
    start = row * (width + 1)
    if row > 0 and text[start - 1] != '/' { return none }
    for column in 0..width {
      match text[start + column] {
        '#' => dots |= u64(1) << (row_stride * row + column)
        '.' => {}
        else => return none
      }
    }
  }

  dots
}

pub fn write_set(dice: Dice) -> Text {
  var text = "grid {dice.set.width} distance {dice.set.spacing}\n", previous = 0
  for die, number in dice.numbers {
    for _ in previous + 1..number { text.add("{gap}\n") }
    previous = number
    for face in 0..dice.size_of(die) {
      if face > 0 { text.push(' ') }
      add_face(edit text, dice.dots(Landing { die, face, orientation: 0 }), dice.set.width)
    }

    text.push('\n')
  }

  text
}

fn add_face(edit text: Text, dots: Dots, width: Width) {
  for row in 0..width {
    if row > 0 { text.push('/') }
    for column in 0..width {
      text.push(if grid.has_dot(dots, row, column) { '#' } else { '.' })
    }
  }
}
