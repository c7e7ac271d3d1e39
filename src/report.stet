// Words what the search found.
import ./dice { Dice, TooFewFaces, tolerance }
import ./grid { Width }
import ./search

pub fn describe_design(dice: Dice) -> Text {
  set = dice.set
  walked = search.grids_up_to(set.faces[set.faces.size - 1][0], set.width)
  """
    {counted(dice.die_count, "die", "dice")} of {counted(dice.faces_per_die, "face", "faces")}, on a grid of {set.width} by {set.width}.
    Walked {walked.with_commas()} of {search.grid_count(set.width).with_commas()} grids to find them.
    Faces differ in at least {counted(set.spacing, "place", "places")}, however they're turned or mirrored.
    A reading with at most {counted(tolerance(set.spacing), "wrong dot", "wrong dots")} is always right.

    """
}

pub fn describe_shortage(shortage: TooFewFaces, width: Width) -> Text {
  "too few faces: the {search.grid_count(width).with_commas()} grids of {width} by {width} yield "
    + "{shortage.found.with_commas()}, and the dice need {shortage.wanted.with_commas()}. "
    + "Try a smaller --distance, a larger --grid or fewer --dice."
}

fn counted(count: Int, one: Str, many: Str) -> Text {
  "{count.with_commas()} {if count == 1 { one } else { many }}"
}
