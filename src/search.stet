// Walks through the grids in order, and keeps each one that's far enough from those before it.
//
// The walk counts in binary, with the top left cell as the lowest bit. New faces can only rule more
// grids out, so all cores sift the blocks ahead against the faces so far. The few grids that pass
// are then offered to the set in order, and the answer is the same as on one core.
import ./faces { FaceSet, Spacing }
import ./grid { Dots, Width, row_stride }
import ./region { Region, region_size }

// Sifting further ahead keeps the cores busier, but lets through more grids that newer faces would
// have ruled out. The number of blocks is adjusted to get about this many.
const usual_candidates = 80
const max_blocks_ahead = 512

// Returns the first `wanted` faces, or all that the walk yields if that's fewer.
pub fn find_faces(width: Width, spacing: Spacing, wanted: Int) -> FaceSet {
  require wanted >= 1
  claim result.width == width, result.spacing == spacing
  claim result.faces.size <= wanted

  // A list that grows leaves its old copies behind, while room that's never used takes no memory.
  var set = FaceSet.new(width, spacing, u16.of(wanted) else u16.max_value()), ahead = 1
  if spacing > widest_spacing(width) { return set }

  for bottom_row in 0..grid_count(width).ceil_div(region_size) {
    var region = Region.new(set, bottom_row), done = 0
    blocks = region.blocks()
    if not blocks.is_empty() { region.add(set.faces) }
    while done < blocks.size {
      starts = blocks[done..].first_items(if region.is_interleaved { blocks.size } else { ahead })
      offered = keep_from_blocks(edit set, edit region, copy starts, wanted)
      if set.faces.size == wanted { return set }

      done += starts.size
      if offered > 2 * usual_candidates { ahead = ahead.ceil_div(2) }
      if offered < usual_candidates / 2 { ahead = min(2 * ahead, max_blocks_ahead) }
    }
  }

  set
}

// Walks from each of these grids to the end of its block, or until the set has enough faces.
// Returns how many grids it offered.
fn keep_from_blocks(
  edit set: FaceSet,
  edit region: Region,
  take starts: List<Dots>,
  wanted: Int,
) -> Int {
  proved require set.faces.size < wanted
  claim set.width == old set.width, set.spacing == old set.spacing, set.faces.size <= wanted

  var unfinished = starts, offered = 0
  while not unfinished.is_empty() {
    cleared = set.faces.size
    found = region.sift(set, unfinished)

    // A block with too many candidates stops early, and nothing after that point can be kept yet.
    horizon = found.filter_map(block => block.stopped_at).min() else u64.max_value()
    var ready = List<Dots>()
    unfinished.clear()
    for block in found {
      invariant every dots in ready { set.is_clear(dots) }

      count = block.candidates.partition_point(dots => dots < horizon)
      ready.extend(block.candidates[..count])
      if (block.candidates.get(count) else block.stopped_at) is some(next) { unfinished.push(next) }
    }

    offered += ready.size
    if region.is_interleaved { ready.sort() }
    prove every dots in ready { set.is_clear(dots) }
    spec sifted = set
    for dots in ready {
      invariant sifted.faces.is_prefix_of(set.faces) and set.faces.size < wanted
      invariant set.width == sifted.width and set.spacing == sifted.spacing

      prove set.faces[..cleared] == sifted.faces
      prove sifted.is_clear(dots)
      if not set.offer(dots, cleared) { continue }
      if set.faces.size == wanted { return offered }
    }

    region.add(set.faces[cleared..])
  }

  offered
}

pub fn grid_count(width: Width) -> Int { 1 << (width * width) }

// Returns how many grids the walk has seen once it has seen this one.
pub fn grids_up_to(dots: Dots, width: Width) -> Int {
  var before = 0
  for row in 0..width {
    before += Int(u8.wrap(dots >> (row_stride * row))) << (width * row)
  }

  before + 1
}

// A face's eight forms make 28 pairs, and at most 4 * 4 of those can differ in any one cell. So the
// closest pair is never further apart than this (the Plotkin bound).
fn widest_spacing(width: Width) -> Int { width * width * 16 / 28 }
