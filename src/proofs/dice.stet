// What it means for given faces to be too close, and what upright faces decide.
part of dice

spec fn are_too_close(
  drawn: [List<Dots>],
  a: FaceName,
  b: FaceName,
  width: Width,
  spacing: Int,
) -> Bool {
  drawn_face(drawn, a) is some(first)
    and drawn_face(drawn, b) is some(second)
    and is_too_close(first, second, a == b, width, spacing)
}

spec fn drawn_face(drawn: [List<Dots>], name: FaceName) -> Dots? {
  (die, face) = (name.die_number - 1, name.face_number - 1)
  if die < drawn.size and face < drawn[die].size { drawn[die][face] } else { none }
}

spec fn is_too_close(a: Dots, b: Dots, is_one_face: Bool, width: Width, spacing: Int) -> Bool {
  if is_one_face {
    not is_unlike_own_forms(a, width, spacing)
  } else {
    any p in 0..8 { distance(b, orient(a, width, p)) < spacing }
  }
}

proof fn near_form_is_too_close(
  face: Forms,
  p: Orientation,
  dots: Dots,
  width: Width,
  spacing: Int,
) {
  require grid.is_face(face, width), distance(dots, face[p]) < spacing
  claim is_too_close(face[0], dots, false, width, spacing)
}

proof fn same_die_lands_alike(dice: Dice, landing: Landing, earlier: Dice, was: Size) {
  require dice.has(landing), dice.has_same_die(landing.die, earlier, was)
  require dice.set.width == earlier.set.width
  claim dice.dots(landing) == earlier.dots(Landing { ..landing, die: was })

  spec face = dice.set.faces[dice.place(landing)]
  spec other = earlier.set.faces[earlier.place(Landing { ..landing, die: was })]
  upright_decides_form(face, other, landing.orientation, dice.set.width)
}

proof fn upright_decides_form(a: Forms, b: Forms, p: Orientation, width: Width) {
  require grid.is_face(a, width), grid.is_face(b, width), a[0] == b[0]
  claim a[p] == b[p]

  prove a[0] != b[0] or orient(a[0], width, p) == orient(b[0], width, p) by bits
}
