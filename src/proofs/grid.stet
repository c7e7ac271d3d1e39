// Lemmas about a grid's forms: how far apart they are, how turns combine, and their order in the
// walk.
part of grid

// Turning or mirroring two grids alike leaves them as far apart as they were.
pub proof fn orient_keeps_distance(a: Dots, b: Dots, width: Width, orientation: Orientation) {
  require fits(a, width), fits(b, width)
  claim distance(orient(a, width, orientation), orient(b, width, orientation)) == distance(a, b)

  prove orient(a, width, orientation) ^ orient(b, width, orientation)
    == orient(a ^ b, width, orientation) by bits

  orient_keeps_count(a ^ b, width, orientation)
}

proof fn orient_keeps_count(dots: Dots, width: Width, orientation: Orientation) {
  require fits(dots, width)
  claim orient(dots, width, orientation).count_ones() == dots.count_ones() by { cases orientation }

  transpose_keeps_count(dots, width)
  flip_keeps_count(dots, width)
  flip_keeps_count(transpose(dots), width)
  mirror_keeps_count(dots, width)
  mirror_keeps_count(transpose(dots), width)
  mirror_keeps_count(flip(dots, width), width)
  mirror_keeps_count(flip(transpose(dots), width), width)
}

proof fn transpose_keeps_count(dots: Dots, width: Width) {
  require fits(dots, width)
  claim fits(transpose(dots), width) by bits
  claim transpose(dots).count_ones() == dots.count_ones()
}

proof fn flip_keeps_count(dots: Dots, width: Width) {
  require fits(dots, width)
  claim fits(flip(dots, width), width) by bits
  claim flip(dots, width).count_ones() == dots.count_ones() by { cases width }
}

proof fn mirror_keeps_count(dots: Dots, width: Width) {
  require fits(dots, width)
  claim mirror(dots, width).count_ones() == dots.count_ones()
}

proof fn relative_turns_back(
  dots: Dots,
  seen: Dots,
  base: Orientation,
  other: Orientation,
  width: Width,
) {
  require fits(dots, width), seen == orient(dots, width, relative(base, other))
  claim orient(seen, width, base) == orient(dots, width, other)

  forms_turn_back(dots, base, other, width)
  prove form(dots, width, relative(base, other)) == seen
  prove form(seen, width, base) == orient(seen, width, base)
  prove form(dots, width, other) == orient(dots, width, other)
}

proof fn forms_turn_back(dots: Dots, base: Orientation, other: Orientation, width: Width) {
  require fits(dots, width)
  claim form(form(dots, width, relative(base, other)), width, base) == form(dots, width, other)
  prove every k in 0..64 {
    has_bit(form(form(dots, width, relative(base, other)), width, base), k)
      == has_bit(form(dots, width, other), k)
  } by bits

  words.same_bits_are_equal(
    form(form(dots, width, relative(base, other)), width, base),
    form(dots, width, other),
  )
}

// The same as `orient`, but hidden, so that a proof doesn't split into each of its cases.
spec fn form(dots: Dots, width: Width, orientation: Orientation) -> Dots {
  opaque
  orient(dots, width, orientation)
}

pub proof fn distance_is_limited(a: Dots, b: Dots, width: Width) {
  require fits(a, width), fits(b, width)
  claim distance(a, b) <= max_cells by bits
}

pub proof fn more_dots_make_later_forms(
  dots: Dots,
  more: Dots,
  both: Dots,
  forms: Forms,
  width: Width,
) {
  require both == dots | more, every p in 0..8 { forms[p] == orient(both, width, p) }
  claim every p in 0..8 { orient(dots, width, p) <= forms[p] } by {
    words.joining_never_lowers(orient(dots, width, p), orient(more, width, p), forms[p])
  }
}

pub proof fn forms_make_a_face(forms: Forms, dots: Dots, width: Width) {
  require fits(dots, width), every p in 0..8 { forms[p] == orient(dots, width, p) }
  claim forms[0] == dots and is_face(forms, width)

  prove forms[0] == dots
}
