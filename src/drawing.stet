// Draws dice for the terminal.
import ./dice { Dice, Landing }
import ./grid { Dots, Width }

const faces_per_line = 6
const gap = "    "

// Draws each die's faces side by side, upright, as they look from outside the die.
pub fn draw_dice(dice: Dice) -> Text {
  var out = ""
  for die in 0..dice.die_count {
    out.add("\nDie {die + 1}\n")
    for first in 0..dice.faces_per_die by faces_per_line {
      if first > 0 { out.add("\n") }
      panels = List.filled_by(min(faces_per_line, dice.faces_per_die - first), i => {
        dots = dice.dots(Landing { die, face: first + i, orientation: 0 })
        ["{first + i + 1}"] + draw_grid(dots, dice.set.width)
      })

      out.add(side_by_side(panels, 2 * dice.set.width - 1))
    }
  }

  out
}

fn draw_grid(dots: Dots, width: Width) -> List<Text> {
  List.filled_by(width, row => {
    List
      .filled_by(width, column => if grid.has_dot(dots, row, column) { "●" } else { "·" })
      .join(" ")
  })
}

// Each panel is a list of lines, and all have the same number of them.
fn side_by_side(panels: [List<Text>], columns: Int) -> Text {
  require not panels.is_empty()

  var out = ""
  for line in 0..panels[0].size {
    joined = panels.map(panel => panel[line].pad_end(columns)).join(gap)
    out.add("  {joined.trim_end()}\n")
  }

  out
}
