// Why no grid is further than `widest_spacing` from all of its own forms.
//
// The cells fall into at most six orbits, whose cells trade places when the grid is turned or
// mirrored. On average, a cell of an orbit differs in at most 4 of the 7 other forms.
part of search

proof fn some_form_is_close(dots: Dots, width: Width, spacing: Int) {
  require spacing > widest_spacing(width)
  claim not (fits(dots, width) and faces.is_unlike_own_forms(dots, width, spacing))

  if fits(dots, width) and faces.is_unlike_own_forms(dots, width, spacing) {
    spec cells = orbits(width, 6)
    orbits_differ_little(dots, width, 6)
    prove cells == grid.all_cells(width) and cells.count_ones() == width * width by bits
    prove every p in 1..8 { differences(dots, width, p, cells) >= spacing } by {
      whole_grid_differs(dots, width, p, cells)
    }
  }
}

// Counts the cells among these in which a grid differs from one of its forms.
spec fn differences(dots: Dots, width: Width, p: grid.Orientation, cells: Dots) -> Int {
  opaque
  ((dots ^ orient(dots, width, p)) & cells).count_ones()
}

spec fn all_differences(dots: Dots, width: Width, cells: Dots) -> Int {
  differences(dots, width, 1, cells)
    + differences(dots, width, 2, cells)
    + differences(dots, width, 3, cells)
    + differences(dots, width, 4, cells)
    + differences(dots, width, 5, cells)
    + differences(dots, width, 6, cells)
    + differences(dots, width, 7, cells)
}

// Returns the cells of the first `count` orbits. The orbits go round from the edge inward.
spec fn orbits(width: Width, count: Int) -> Dots {
  require 0 <= count <= 6

  top: Dots = match count {
    0 => 0
    1 => 1
    2 => 3
    3 => 7
    4 => 0x207
    5 => 0x607
    else => 0x4_0607
  }

  cells = top & if width < 5 { 0x303 } else { 0x7_0707 }
  cells
    | orient(cells, width, 1)
    | orient(cells, width, 2)
    | orient(cells, width, 3)
    | orient(cells, width, 4)
    | orient(cells, width, 5)
    | orient(cells, width, 6)
    | orient(cells, width, 7)
}

proof fn whole_grid_differs(dots: Dots, width: Width, p: grid.Orientation, cells: Dots) {
  require fits(dots, width), cells == grid.all_cells(width)
  claim differences(dots, width, p, cells) == distance(dots, orient(dots, width, p))

  spec form = orient(dots, width, p)
  grid.orient_turns_and_mirrors(dots, width, p)
  unfold differences(dots, width, p, cells)
  words.masking_keeps_differences(dots, form, cells)
}

proof fn orbits_differ_little(dots: Dots, width: Width, count: Int) {
  require fits(dots, width), 0 <= count <= 6
  decreases count
  claim all_differences(dots, width, orbits(width, count)) <= 4 * orbits(width, count).count_ones()

  if count == 0 {
    prove all_differences(dots, width, orbits(width, 0)) <= 0 by bits
  } else {
    spec (earlier, cells) = (orbits(width, count - 1), orbits(width, count))
    orbits_differ_little(dots, width, count - 1)
    orbit_differs_little(dots, width, count)
    differences_split(dots, width, cells, earlier)
  }
}

proof fn orbit_differs_little(dots: Dots, width: Width, count: Int) {
  require fits(dots, width), 1 <= count <= 6
  claim orbits(width, count - 1) & ~orbits(width, count) == 0 by bits
  claim orbit_is_even(dots, width, count)

  prove every w in 3..7 {
    every n in 1..7 { not fits(dots, w) or orbit_is_even(dots, w, n) }
  } by bits
}

spec fn orbit_is_even(dots: Dots, width: Width, count: Int) -> Bool {
  opaque

  require 1 <= count <= 6

  orbit = orbits(width, count) & ~orbits(width, count - 1)
  all_differences(dots, width, orbit) <= 4 * orbit.count_ones()
}

proof fn differences_split(dots: Dots, width: Width, cells: Dots, part: Dots) {
  require part & ~cells == 0
  claim cells.count_ones() == part.count_ones() + (cells & ~part).count_ones() by bits
  claim all_differences(dots, width, cells)
    == all_differences(dots, width, part) + all_differences(dots, width, cells & ~part)

  prove every p in 1..8 {
    differences(dots, width, p, cells)
      == differences(dots, width, p, part) + differences(dots, width, p, cells & ~part)
  } by {
    words.count_splits(dots ^ orient(dots, width, p), cells, part)
  }
}
