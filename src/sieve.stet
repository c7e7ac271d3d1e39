// Rules out thousands of candidates at once, with one bit for each.
//
// A block is all the grids that differ only in their top two rows, which follow each other in the
// walk. It's named by its base, the one whose top two rows are empty.
import ./grid { Dots, Forms, Width, distance, row_stride }

const max_row_cells = 6
const row_patterns = 1 << max_row_cells
const max_free_cells = 2 * max_row_cells
const row_mask: u64 = row_patterns - 1

pub const top_rows: Dots = 0xffff

// Some of a block's grids. Bit `first` of word `second` is the one with those top two rows.
type Marks = [u64; row_patterns]

// Calls `visit`, in order, with each grid of the block that's at least `spacing` from all the
// forms. It stops and returns true if `visit` does.
pub inline fn any_survivor(
  base: Dots,
  width: Width,
  faces: [Forms],
  spacing: Int,
  visit: fn(Dots) -> Bool,
) -> Bool {
  patterns = 1 << width
  too_close = mark_too_close(base, faces, spacing)
  for second in 0..patterns {
    var survivors = ~too_close[second] & (u64.max_value() >> (row_patterns - patterns))
    while survivors != 0 {
      if visit(base | (u64(second) << row_stride) | u64(survivors.trailing_zeros())) { return true }
      survivors &= survivors - 1
    }
  }

  false
}

// A form's lower rows are some distance from the base, and what's left of the spacing is its reach:
// it rules out every grid whose top rows are that close to its own. All the forms' marks are grown
// together, a step at a time, and each joins in when its reach is the number of steps that are
// left. So a form costs a few instructions, however many grids it rules out.
simd fn mark_too_close(base: Dots, faces: [Forms], spacing: Int) -> Marks {
  // A form that's out of reach goes in an extra layer that's never read, which saves a branch that
  // would be hard to predict.
  var seeds = [[u64(0); row_patterns]; max_free_cells + 1], longest_reach = -1
  for face in faces {
    for form in face {
      reach = spacing - 1 - distance(base, form & ~top_rows)
      if reach >= max_free_cells { return [u64.max_value(); row_patterns] }
      layer = max(reach + 1, 0)
      seeds[layer][Int((form >> row_stride) & row_mask)] |= u64(1) << Int(form & row_mask)
      longest_reach = max(longest_reach, reach)
    }
  }

  var marks = [u64(0); row_patterns]
  for reach in reverse 0..longest_reach + 1 {
    if reach < longest_reach { marks = grown(marks) }
    for second in 0..row_patterns { marks[second] |= seeds[reach + 1][second] }
  }

  marks
}

// Adds each grid that's one dot away from a marked one.
inline fn grown(marks: Marks) -> Marks {
  var next = marks
  for second in 0..row_patterns {
    word = marks[second]
    next[second] = word
      | swap_runs(word, 0x5555_5555_5555_5555, 1)
      | swap_runs(word, 0x3333_3333_3333_3333, 2)
      | swap_runs(word, 0x0f0f_0f0f_0f0f_0f0f, 4)
      | swap_runs(word, 0x00ff_00ff_00ff_00ff, 8)
      | swap_runs(word, 0x0000_ffff_0000_ffff, 16)
      | swap_runs(word, 0x0000_0000_ffff_ffff, 32)
      | marks[second ^ 1]
      | marks[second ^ 2]
      | marks[second ^ 4]
      | marks[second ^ 8]
      | marks[second ^ 16]
      | marks[second ^ 32]
  }

  next
}

// Swaps neighboring runs of bits, which toggles one dot in the first row of every marked grid.
inline fn swap_runs(word: u64, lower_runs: u64, length: Int) -> u64 {
  require 0 <= length < 64

  ((word & lower_runs) <<% length) | ((word >> length) & lower_runs)
}
