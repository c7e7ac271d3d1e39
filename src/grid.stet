// Square grids of dots, each packed into one word, and the eight ways to turn or mirror them.
part proofs/grid

import ./proofs/words

// The cell in row r and column c is bit 8 * r + c, whatever the size of the grid. Row 0 is the top,
// and column 0 is the left.
pub type Dots = u64

// Every 2 by 2 grid is its own mirror image, and a 7 by 7 has too many patterns to walk to the end.
pub type Width = Int where 3 <= it <= 6, "must be from 3 to 6"

// 0 to 3 are that many quarter turns clockwise. 4 to 7 mirror left and right first, and then turn.
pub type Orientation = Int where 0 <= it < orientation_count

// A grid in each orientation, starting with the upright one.
pub type Forms = [Dots; orientation_count]

pub const orientation_count = 8
pub const row_stride = 8
pub const max_cells = 36

// Where the bottom row of a 6 by 6 grid starts. A smaller grid has no dots there.
const bottom_row_shift = 5 * row_stride

// Returns the grid that has a dot in every cell.
pub fn all_cells(width: Width) -> Dots {
  claim every row in 0..8 {
    every column in 0..8 {
      has_dot(result, row, column) == (row < width and column < width)
    }
  } by bits

  (((u64(1) << width) - 1) *% 0x0101_0101_0101_0101) >> (row_stride * (8 - width))
}

// Whether there's no dot outside the grid.
pub fn fits(dots: Dots, width: Width) -> Bool { dots & ~all_cells(width) == 0 }

pub fn has_dot(dots: Dots, row: Int, column: Int) -> Bool {
  require 0 <= row < 8, 0 <= column < 8

  (dots >> (row_stride * row + column)) & 1 == 1
}

// Returns the sixth row as a number, which is 0 for a smaller grid.
pub inline fn bottom_row_of(dots: Dots) -> Int { Int(dots >> bottom_row_shift) }

// Returns where the walk comes to a bottom row, which may be the one after the last.
pub spec fn start_of(bottom_row: Int) -> Int { bottom_row << bottom_row_shift }

// Counts the cells that have a dot in one grid and not in the other.
pub inline fn distance(a: Dots, b: Dots) -> Int { (a ^ b).count_ones() }

// Returns the form that a grid takes when it lies in this orientation.
pub inline fn orient(dots: Dots, width: Width, orientation: Orientation) -> Dots {
  match orientation {
    0 => dots
    1 => mirror(transpose(dots), width)
    2 => mirror(flip(dots, width), width)
    3 => flip(transpose(dots), width)
    4 => mirror(dots, width)
    5 => mirror(flip(transpose(dots), width), width)
    6 => flip(dots, width)
    else => transpose(dots)
  }
}

pub inline fn all_forms(dots: Dots, width: Width) -> Forms {
  claim every orientation in 0..8 { result[orientation] == orient(dots, width, orientation) }

  [
    orient(dots, width, 0),
    orient(dots, width, 1),
    orient(dots, width, 2),
    orient(dots, width, 3),
    orient(dots, width, 4),
    orient(dots, width, 5),
    orient(dots, width, 6),
    orient(dots, width, 7),
  ]
}

// Whether these are the eight forms of one grid.
pub spec fn is_face(face: Forms, width: Width) -> Bool {
  fits(face[0], width) and every p in 0..8 { face[p] == orient(face[0], width, p) }
}

// Whether none of a grid's forms comes before it in the walk.
pub spec fn is_first_form(dots: Dots, width: Width) -> Bool {
  every p in 0..8 { orient(dots, width, p) >= dots }
}

// Whether some form of one of these faces is at most `radius` from a grid.
pub spec fn is_near(dots: Dots, faces: [Forms], radius: Int) -> Bool {
  any face in faces {
    any p in 0..8 { distance(dots, face[p]) <= radius }
  }
}

// Returns a bit for each orientation that passes a test. In a `simd fn`, all eight are tested at
// once.
pub inline fn which_forms(test: fn(Orientation) -> Bool) -> u8 {
  claim every p in 0..8 { has_bit(result, p) == test(p) }
  claim (result != 0) == any p in 0..8 { test(p) }

  var passed: u8 = 0
  for p in 0..orientation_count {
    passed |= if test(p) { u8(1) << p } else { 0 }
  }

  passed
}

// Swaps left and right.
inline fn mirror(dots: Dots, width: Width) -> Dots {
  dots.reverse_bits().swap_bytes() >> (8 - width)
}

// Swaps top and bottom.
inline fn flip(dots: Dots, width: Width) -> Dots { dots.swap_bytes() >> (row_stride * (8 - width)) }

// Swaps rows and columns, first within blocks of 2 by 2, then 4 by 4, and then 8 by 8.
inline fn transpose(dots: Dots) -> Dots {
  twos = swap_bits(dots, 0x00aa_00aa_00aa_00aa, 7)
  fours = swap_bits(twos, 0x0000_cccc_0000_cccc, 14)
  swap_bits(fours, 0x0000_0000_f0f0_f0f0, 28)
}

// Swaps each bit in the mask with the one that's `gap` places above it.
inline fn swap_bits(dots: Dots, mask: u64, gap: Int) -> Dots {
  require 0 <= gap < 64

  different = (dots ^ (dots >> gap)) & mask
  dots ^ different ^ (different <<% gap)
}

// The bit tricks do what Orientation's comment says, a cell at a time.
pub proof fn orient_turns_and_mirrors(dots: Dots, width: Width, orientation: Orientation) {
  require fits(dots, width)
  claim fits(orient(dots, width, orientation), width) by bits
  claim every row in 0..6 {
    every column in 0..6 {
      if row < width and column < width {
        has_dot(orient(dots, width, orientation), row, column) == match orientation {
          0 => has_dot(dots, row, column)
          4 => has_dot(dots, row, width - 1 - column)
          else => has_dot(orient(dots, width, orientation - 1), width - 1 - column, row)
        }
      }
    }
  } by bits
}

// Returns how a grid in orientation `other` lies once the table is turned to make `base` upright.
pub spec fn relative(base: Orientation, other: Orientation) -> Orientation {
  claim (result == 0) == (base == other)

  turns = if base < 4 { 8 + other - base } else { 8 + base - other }
  turns % 4 + if (base < 4) == (other < 4) { 0 } else { 4 }
}

// The distance between any two forms is the distance from an upright grid to some other form.
pub proof fn turned_together(
  a: Dots,
  base: Orientation,
  b: Dots,
  other: Orientation,
  width: Width,
) {
  require fits(a, width), fits(b, width)
  claim distance(orient(a, width, base), orient(b, width, other))
    == distance(a, orient(b, width, relative(base, other)))

  spec seen = orient(b, width, relative(base, other))
  orient_turns_and_mirrors(b, width, relative(base, other))
  relative_turns_back(b, seen, base, other, width)
  orient_keeps_distance(a, seen, width, base)
}

// Returns how a grid in orientation `first` lies once it has been given orientation `then` too.
pub spec fn combined(first: Orientation, then: Orientation) -> Orientation {
  claim relative(then, result) == first

  turns = if then < 4 { 8 + then + first } else { 8 + then - first }
  turns % 4 + if (first < 4) == (then < 4) { 0 } else { 4 }
}

// However a face's form is turned or mirrored, that gives another of its forms.
pub proof fn forms_are_closed(face: Forms, first: Orientation, then: Orientation, width: Width) {
  require is_face(face, width)
  claim fits(face[first], width)
  claim orient(face[first], width, then) == face[combined(first, then)]

  orient_turns_and_mirrors(face[0], width, first)
  relative_turns_back(face[0], face[first], then, combined(first, then), width)
}
