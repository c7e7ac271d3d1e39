// Words what the search found, what's wrong with a set, and how throws and readings were read.
import unicode
import ./dice { Dice, FaceName, Landing, Order, TooClose, TooFewFaces, tolerance }
import ./faces { FaceSet, Spacing }
import ./grid { Dots, Width }
import ./search
import ./set_file { Malformed }
import ./throws { Counts, Dirt, Tally }

pub fn describe_design(dice: Dice, has_new_faces: Bool) -> Text {
  set = dice.set
  walk = if has_new_faces { describe_walk(set) } else { "" }
  """
    {describe_sizes(dice.sizes())}, on a grid of {set.width} by {set.width}.
    {walk}Faces differ in at least {counted(set.spacing, "place", "places")}, however they're turned or mirrored.
    A reading with at most {counted(tolerance(set.spacing), "wrong dot", "wrong dots")} is always right.

    """
}

// New faces are at the end of the set, in the order that the walk found them.
fn describe_walk(set: FaceSet) -> Text {
  walked = search.grids_up_to(set.faces[set.faces.size - 1][0], set.width)
  "Walked {walked.with_commas()} of {search.grid_count(set.width).with_commas()} grids to find them.\n"
}

fn describe_sizes(sizes: [Size]) -> Text {
  dice = counted(sizes.size, "die", "dice")
  if sizes.all(size => size == sizes[0]) {
    "{dice} of {counted(sizes[0], "face", "faces")}"
  } else {
    "{dice} with {counted(sizes.sum(), "face", "faces")} in all"
  }
}

expect describe_sizes([1]) == "1 die of 1 face" and describe_sizes([6, 6]) == "2 dice of 6 faces"
expect describe_sizes([3, 2, 4]) == "3 dice with 9 faces in all"

pub fn describe_shortage(
  shortage: TooFewFaces,
  width: Width,
  spacing: Spacing,
  order: Order,
  is_loaded: Bool,
) -> Text {
  var remedies = List<Str>()
  if not is_loaded {
    if spacing > 1 { remedies.push("a smaller --distance") }
    if Width.of(width + 1) is not none { remedies.push("a larger --grid") }
  }

  if shortage.wanted > 1 {
    remedies.push(match order {
      :alike(1, _) => "fewer --faces"
      :alike(_, _) => "fewer --dice"
      :listed(_) => "fewer faces in --add"
    })
  }

  "too few faces: the {search.grid_count(width).with_commas()} grids of {width} by {width} yield "
    + "{shortage.found.with_commas()}, and the dice need {shortage.wanted.with_commas()}."
    + if remedies.is_empty() { "" } else { " Try {one_of(remedies)}." }
}

fn one_of(choices: [Str]) -> Text {
  require not choices.is_empty()

  last = choices.size - 1
  if last == 0 { choices[0] } else { "{choices[..last].join(", ")} or {choices[last]}" }
}

expect one_of(["a"]) == "a" and one_of(["a", "b", "c"]) == "a, b or c"

pub fn describe_malformed(fault: Malformed) -> Text {
  match fault {
    :no_dice => "the file has no dice"
    :heading(line) => "line {line}: expected a line like `grid 4 distance 4`, "
      + "with a grid from 3 to 6 and a distance of at least 1"
    :face(line, number, width) =>
      "line {line}: face {number} isn't {width} rows of {width} cells, each # or ., joined by /"
  }
}

pub fn describe_too_close(faces: TooClose) -> Text {
  rival = if faces.first == faces.second {
    "its own turned or mirrored forms"
  } else {
    describe_face(faces.second)
  }

  "{describe_face(faces.first)} is too close to {rival} for a distance of {faces.spacing}"
}

pub fn describe_reading(dice: Dice, seen: Dots, reading: Landing?) -> Text {
  landing = reading else return "refused"
  face = describe_face(dice.name_of(landing))
  mirrored = if landing.orientation >= 4 { "yes" } else { "no" }
  wrong_dots = grid.distance(seen, dice.dots(landing))
  "{face} mirrored {mirrored} turn {90 * (landing.orientation % 4)} wrong {wrong_dots}"
}

fn describe_face(name: FaceName) -> Text { "die {name.die_number} face {name.face_number}" }

// Has a row for each number of wrong dots that came up.
pub fn describe_throws(tally: Tally, dirt: Dirt, seed: u64) -> Text {
  totals = tally.totals()
  throw_count = totals[..].sum()
  var rows: List<List<Text>> = [
    ["wrong dots", "throws", "right", "refused", "mistaken turn", "mistaken face"],
  ]
  for wrong_dots, counts in tally.by_wrong_dots {
    if counts.any(count => count > 0) { rows.push(row_of("{wrong_dots}", counts)) }
  }

  rows.push(row_of("all", totals))
  rows.push(["", ""] + totals[..].map(count => share(count, throw_count)))
  """

    {counted(throw_count, "throw", "throws")} with seed {seed}. Crumbs lie on {dirt.crumbs}% of empty cells, and smudges hide {dirt.smudges}% of dots.

    {unicode.format_table(rows, [unicode.Align.right; 6])}
    """
}

fn row_of(label: Str, counts: Counts) -> List<Text> {
  ["{label}", counts[..].sum().with_commas()] + counts[..].map(count => count.with_commas())
}

// It never rounds a rare mistake down to 0%, or a nearly perfect score up to 100%.
fn share(part: Int, whole: Int) -> Text {
  require 0 <= part <= whole, whole > 0

  percent = (100.0 * F64(part) / F64(whole)).to_fixed(2)
  if percent == "0.00" and part > 0 { return "<0.01%" }
  if percent == "100.00" and part < whole { return ">99.99%" }
  "{percent}%"
}

expect share(0, 7) == "0.00%" and share(1, 3) == "33.33%" and share(7, 7) == "100.00%"
expect share(1, 100_000) == "<0.01%" and share(99_999, 100_000) == ">99.99%"

fn counted(count: Int, one: Str, many: Str) -> Text {
  "{count.with_commas()} {if count == 1 { one } else { many }}"
}
