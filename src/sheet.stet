// Draws dice as an SVG sheet to print or cut from, with a row for each die. Lengths are
// millimeters.
import markup
import ./dice { Dice, Landing }
import ./grid { Dots, Width }

// A face has a border of half a cell on each side, so one of 5 by 5 is 24 mm across.
const cell = 4
const dot_radius = 1.5
const margin = 6

pub fn draw_sheet(dice: Dice) -> Html {
  pitch = face_size(dice.set.width) + margin
  left = margin + label_width(dice.last_number())
  var parts = List<Html>()
  for die in 0..dice.die_count() {
    y = margin + die * pitch
    baseline = y + face_size(dice.set.width) / 2 + 1
    parts.push("<text x='{margin}' y='{baseline}'>Die {dice.numbers[die]}</text>\n")
    for face in 0..dice.size_of(die) {
      dots = dice.dots(Landing { die, face, orientation: 0 })
      parts.push(draw_face(dots, dice.set.width, face + 1, left + face * pitch, y))
    }
  }

  across = left + (dice.sizes().max() else 0) * pitch
  down = margin + dice.die_count() * pitch
  """
    <svg xmlns="http://www.w3.org/2000/svg" width="{across}mm" height="{down}mm" viewBox="0 0 {across} {down}" font-family="sans-serif" font-size="3.5">
    <rect width="{across}" height="{down}" fill="white"/>
    {parts}</svg>

    """
}

// Returns the room for the last die's label. A digit is less than 3 mm wide.
fn label_width(last_number: Int) -> Int { 5 + 3 * max("{last_number}".size, 3) }

fn face_size(width: Width) -> Int { (width + 1) * cell }

// Only the dots go inside the outline, since the table could take any other mark for one.
fn draw_face(dots: Dots, width: Width, number: Int, x: Int, y: Int) -> Html {
  size = face_size(width)
  var circles = List<Html>()
  for row in 0..width {
    for column in 0..width {
      if not grid.has_dot(dots, row, column) { continue }
      circles.push("<circle cx='{(column + 1) * cell}' cy='{(row + 1) * cell}' r='{dot_radius}'/>")
    }
  }

  """
    <g transform="translate({x} {y})">
    <rect width="{size}" height="{size}" rx="2" fill="none" stroke="gray" stroke-width="0.3"/>
    {circles}
    <text x="{size / 2}" y="{size + 4}" text-anchor="middle">{number}</text>
    </g>

    """
}
