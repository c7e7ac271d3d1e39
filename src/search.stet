// Walks through the grids in order, and keeps each one that's far enough from those before it.
//
// The walk counts in binary, with the top left cell as the lowest bit. New faces can only rule more
// grids out, so all cores sift the blocks ahead against the faces so far. The few grids that pass
// are then offered to the set in order, and the answer is the same as on one core.
import ./faces { FaceSet, Spacing }
import ./grid { Dots, Width, row_stride }
import ./region { Region, Sifted, region_count }

// Sifting further ahead keeps the cores busier, but lets through more grids that newer faces would
// have ruled out. The number of blocks is adjusted to get about this many.
const usual_candidates = 80
const max_blocks_ahead = 512

// Returns the first `wanted` faces, or all that the walk yields if that's fewer.
pub fn find_faces(width: Width, spacing: Spacing, wanted: Int) -> FaceSet {
  require wanted >= 1
  claim result.width == width, result.spacing == spacing
  claim result.faces.size <= wanted

  // A list that grows leaves its old copies behind, while room that's never used takes no memory.
  var set = FaceSet.new(width, spacing, u16.of(wanted) else u16.max_value()), ahead = 1
  if spacing > widest_spacing(width) { return set }

  for bottom_row in 0..region_count(width) {
    invariant set.width == width, set.spacing == spacing, set.faces.size < wanted

    var region = Region.new(set, bottom_row), done = 0
    blocks = region.blocks()
    if not blocks.is_empty() { region.add(set.faces) }
    spec first = region
    while done < blocks.size {
      invariant set.width == width, set.spacing == spacing, set.faces.size < wanted
      invariant blocks.is_empty() or region.is_for(set)
      invariant region.is_like(first)

      starts = blocks[done..].first_items(if region.is_interleaved { blocks.size } else { ahead })
      offered = keep_from_blocks(edit set, edit region, copy starts, wanted)
      if set.faces.size == wanted { return set }

      done += starts.size
      if offered > 2 * usual_candidates { ahead = ahead.ceil_div(2) }
      if offered < usual_candidates / 2 { ahead = min(2 * ahead, max_blocks_ahead) }
    }
  }

  set
}

// Walks from each of these grids to the end of its block, or until the set has enough faces.
// Returns how many grids it offered.
fn keep_from_blocks(
  edit set: FaceSet,
  edit region: Region,
  take starts: List<Dots>,
  wanted: Int,
) -> Int {
  proved require set.faces.size < wanted,
    region.is_for(set),
    every start in starts { region.has(start) }
  claim set.width == old set.width, set.spacing == old set.spacing, set.faces.size <= wanted
  claim set.faces.size == wanted or region.is_for(set)
  claim region.is_like(old region)

  var unfinished = starts, offered = 0
  while not unfinished.is_empty() {
    invariant set.width == old set.width, set.spacing == old set.spacing, set.faces.size < wanted
    invariant region.is_for(set) and region.is_like(old region)
    invariant every start in unfinished { region.has(start) }

    cleared = set.faces.size
    found = region.sift(set, unfinished)
    var ready = split(found, edit unfinished)
    ready.sort()
    offered += ready.size
    offer_in_turn(edit set, ready, wanted)
    if set.faces.size == wanted { return offered }

    region.add(set.faces[cleared..])
  }

  offered
}

// A block with too many candidates stops early, and nothing after that point can be kept yet. This
// returns the candidates before it, and says where each block has to be taken up again.
fn split(found: [Sifted], edit unfinished: List<Dots>) -> List<Dots> {
  claim every dots in result {
    any block in found { block.candidates.has(dots) }
  }

  claim every dots in unfinished {
    any block in found { block.candidates.has(dots) or block.stopped_at == dots }
  }

  horizon = found.filter_map(block => block.stopped_at).min() else u64.max_value()
  var ready = List<Dots>()
  unfinished.clear()
  for block in found {
    count = block.candidates.partition_point(dots => dots < horizon)
    ready.extend(block.candidates[..count])
    if (block.candidates.get(count) else block.stopped_at) is some(next) { unfinished.push(next) }
  }

  ready
}

// Offers grids that are clear of the set as it is now, until it has enough faces.
fn offer_in_turn(edit set: FaceSet, ready: [Dots], wanted: Int) {
  proved require set.faces.size < wanted, every dots in ready { set.is_clear(dots) }
  claim set.width == old set.width, set.spacing == old set.spacing, set.faces.size <= wanted
  claim (old set.faces).is_prefix_of(set.faces)

  cleared = set.faces.size
  for dots in ready {
    invariant set.width == old set.width, set.spacing == old set.spacing, set.faces.size < wanted
    invariant (old set.faces).is_prefix_of(set.faces)

    prove set.faces[..cleared] == old set.faces
    if set.offer(dots, cleared) and set.faces.size == wanted { return }
  }
}

pub fn grid_count(width: Width) -> Int { 1 << (width * width) }

// Returns how many grids the walk has seen once it has seen this one.
pub fn grids_up_to(dots: Dots, width: Width) -> Int {
  var before = 0
  for row in 0..width {
    before += Int(u8.wrap(dots >> (row_stride * row))) << (width * row)
  }

  before + 1
}

// A face's eight forms make 28 pairs, and at most 4 * 4 of those can differ in any one cell. So the
// closest pair is never further apart than this (the Plotkin bound).
fn widest_spacing(width: Width) -> Int { width * width * 16 / 28 }
