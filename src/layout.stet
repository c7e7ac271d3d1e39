// Numbers the grids for the sieve, by choosing a bit of the number for each cell.
part proofs/layout

import ./grid { Dots, Forms, Width, all_cells, bottom_row_of, distance, fits, orientation_count }
import ./proofs/words

// The middle 4 by 4 cells of a 6 by 6 grid, and two above them.
pub const middle_cells: Dots = 0x1e_1e1e_1e0c

// In every layout of 6 by 6, the top five rows get this many of the lowest bits.
pub const bits_above_bottom_row = 30

// Cells keep their reading order, except that the middle cells may get the lowest bits.
pub data Layout { width: Width, is_middle_first: Bool = false }
  where width == 6 or not is_middle_first

// Cells that all go the same way. Rotating them right by `shift` puts them in their places.
type Move { cells: Dots, shift: Shift }
type Shift = Int where 0 <= it < 64

// The build works these out, so that the proofs can be about the very moves that are made.
const max_moves = 16
type Moves = [Move; max_moves]

const moves_by_layout = [
  moves_for(3, 0),
  moves_for(4, 0),
  moves_for(5, 0),
  moves_for(6, 0),
  moves_for(6, middle_cells),
]

// The cells in `lowest` get the lowest bits. The moves that aren't needed have no cells.
fn moves_for(width: Width, lowest: Dots) -> Moves {
  var moves = [Move { cells: 0, shift: 0 }; max_moves], count = 0, bit = 0
  for cells in [lowest, all_cells(width) & ~lowest] {
    for cell in 0..64 {
      if (cells >> cell) & 1 == 0 { continue }
      shift = (cell - bit).floor_mod(64)
      if count == 0 or moves[count - 1].shift != shift { count += 1 }
      moves[count - 1] = Move { cells: moves[count - 1].cells | (u64(1) << cell), shift }
      bit += 1
    }
  }

  moves
}

inline fn Layout.move(self, i: Int) -> Move {
  require 0 <= i < max_moves

  moves_by_layout[@width - 3 + Int(@is_middle_first)][i]
}

pub inline fn Layout.number(self, dots: Dots) -> u64 {
  var number: u64 = 0
  for i in 0..max_moves { number |= @move(i).apply(dots) }
  number
}

// Numbers all of a face's forms at once.
pub inline fn Layout.numbers(self, face: Forms) -> [u64; orientation_count] {
  claim every p in 0..8 { result[p] == @number(face[p]) }

  var numbers = [u64(0); orientation_count]
  for p in 0..orientation_count { numbers[p] = @number(face[p]) }
  numbers
}

pub inline fn Layout.dots(self, number: u64) -> Dots {
  var dots: Dots = 0
  for i in 0..max_moves { dots |= @move(i).undo(number) }
  dots
}

inline fn Move.apply(self, dots: Dots) -> u64 { (dots & @cells).rotate_right(@shift) }

inline fn Move.undo(self, number: u64) -> Dots { number.rotate_left(@shift) & @cells }
