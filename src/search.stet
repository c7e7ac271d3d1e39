// Walks through the grids in order, and keeps each one that's far enough from those before it.
//
// The walk counts in binary, with the top left cell as the lowest bit. The code here only skips
// grids that can't be kept. `FaceSet.offer` decides about the rest, so a slip here could lose a
// face, but couldn't let in a bad one.
import parallel
import ./faces { FaceSet, Spacing, is_lopsided }
import ./grid { Dots, Width, orientation_count, row_stride }
import ./sieve

// How many blocks the cores look through together.
const batch_size = 4096

// Returns the first `wanted` faces, or all that the walk yields if that's fewer.
pub fn find_faces(width: Width, spacing: Spacing, wanted: Int) -> FaceSet {
  require wanted >= 1
  claim result.width == width, result.spacing == spacing

  var set = FaceSet.new(width, spacing)
  if spacing > widest_spacing(width) { return set }

  block_count = 1 << (width * (width - 2))
  for start in 0..block_count by batch_size {
    bases = List.filled_by(min(batch_size, block_count - start), i => block_base(start + i, width))

    // Most blocks have nothing to keep, and new faces can't change that. So all cores look ahead
    // for the next one that has, and the answer is the same as on one core.
    var done = 0
    while parallel.find_where(bases[done..], base => has_new_face(set, base)) is some(skipped) {
      if keep_from_block(edit set, bases[done + skipped], wanted) { return set }
      done += skipped + 1
    }
  }

  set
}

pub fn grid_count(width: Width) -> Int { 1 << (width * width) }

// Returns how many grids the walk has seen once it has seen this one.
pub fn grids_up_to(dots: Dots, width: Width) -> Int {
  var before = 0
  for row in 0..width {
    before += Int(u8.wrap(dots >> (row_stride * row))) << (width * row)
  }

  before + 1
}

// A face's eight forms make 28 pairs, and at most 4 * 4 of those can differ in any one cell. So the
// closest pair is never further apart than this (the Plotkin bound).
fn widest_spacing(width: Width) -> Int { width * width * 16 / 28 }

// Spreads the block's number over the rows below the top two.
fn block_base(block: Int, width: Width) -> Dots {
  var base: Dots = 0
  for row in 2..width {
    base |= u64((block >> (width * (row - 2))) & ((1 << width) - 1)) << (row_stride * row)
  }

  base
}

fn has_new_face(set: FaceSet, base: Dots) -> Bool {
  not is_seen_before(base, set.width)
    and sieve.any_survivor(
      base,
      set.width,
      set.faces,
      set.spacing,
      dots => is_lopsided(dots, set.width, set.spacing),
    )
}

// Whether every grid in the block is a form of an earlier grid. If that one was kept, this one is
// too close to it, and if it wasn't, this one fails for the same reason.
fn is_seen_before(base: Dots, width: Width) -> Bool {
  fullest = base | (sieve.top_rows & grid.all_cells(width))
  grid.all_forms(fullest, width).any(form => form < base)
}

// Returns true once the set has enough faces.
fn keep_from_block(edit set: FaceSet, base: Dots, wanted: Int) -> Bool {
  claim set.width == old set.width, set.spacing == old set.spacing

  var survivors = List<Dots>()
  _ = sieve.any_survivor(base, set.width, set.faces, set.spacing, dots => {
    survivors.push(dots)
    false
  })

  for dots in survivors {
    if set.offer(dots) and set.faces.size == wanted { return true }
  }

  false
}
