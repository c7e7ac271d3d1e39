// Numbers the grids for the sieve, by choosing a bit of the number for each cell.
import ./grid { Dots, Forms, Width, orientation_count }

// Cells that all go the same way. Rotating them right by `shift` puts them in their places.
type Move { cells: Dots, shift: Shift }
type Shift = Int where 0 <= it < 64

pub type Layout { moves: List<Move> }

// The cells in `lowest` get the lowest bits. Apart from that, cells keep their reading order.
pub fn Layout.new(width: Width, lowest: Dots = 0) -> Layout {
  var moves = List<Move>(), bit = 0
  for cells in [lowest, grid.all_cells(width) & ~lowest] {
    for cell in 0..64 {
      if (cells >> cell) & 1 == 0 { continue }
      shift = (cell - bit).floor_mod(64)
      if moves.last()?.shift != shift { moves.push(Move { cells: 0, shift }) }
      moves[moves.size - 1].cells |= u64(1) << cell
      bit += 1
    }
  }

  Layout { moves }
}

pub inline fn Layout.number(self, dots: Dots) -> u64 {
  var number: u64 = 0
  for move in @moves { number |= (dots & move.cells).rotate_right(move.shift) }
  number
}

// Numbers all of a face's forms at once.
pub inline fn Layout.numbers(self, face: Forms) -> [u64; orientation_count] {
  var numbers = [u64(0); orientation_count]
  for move in @moves {
    (cells, shift) = (move.cells, move.shift)
    for p in 0..orientation_count { numbers[p] |= (face[p] & cells).rotate_right(shift) }
  }

  numbers
}

pub inline fn Layout.dots(self, number: u64) -> Dots {
  var dots: Dots = 0
  for move in @moves { dots |= number.rotate_left(move.shift) & move.cells }
  dots
}
