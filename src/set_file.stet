// A set of dice as text. The first line is like `grid 4 distance 4`, and each die follows on a line
// of its own. A face is its upright rows from the top, as in `#.#./#.../..../....`.
import ./dice { Dice, Landing }
import ./grid { Dots, Width }

pub fn write_set(dice: Dice) -> Text {
  var text = "grid {dice.set.width} distance {dice.set.spacing}\n"
  for die in 0..dice.die_count() {
    for face in 0..dice.size_of(die) {
      if face > 0 { text.push(' ') }
      add_face(edit text, dice.dots(Landing { die, face, orientation: 0 }), dice.set.width)
    }

    text.push('\n')
  }

  text
}

fn add_face(edit text: Text, dots: Dots, width: Width) {
  for row in 0..width {
    if row > 0 { text.push('/') }
    for column in 0..width {
      text.push(if grid.has_dot(dots, row, column) { '#' } else { '.' })
    }
  }
}
