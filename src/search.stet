// Walks through the grids in order, and keeps each one that's far enough from those before it.
//
// The walk counts in binary, with the top left cell as the lowest bit. New faces can only rule more
// grids out, so all cores sift the blocks ahead against the faces so far. The few grids that pass
// are then offered to the set in order, and the answer is the same as on one core.
part proofs/search, proofs/plotkin

import ./faces { FaceSet, Spacing, is_keepable }
import ./grid { Dots, Width, bottom_row_of, distance, fits, is_near, orient, row_stride, start_of }
import ./proofs/words
import ./region {
  Region, Sifted, block_ends_in_region, block_of, is_pending, leads_to, region_count,
}

// Sifting further ahead keeps the cores busier, but lets through more grids that newer faces would
// have ruled out. The number of blocks is adjusted to get about this many.
const usual_candidates = 80
const max_blocks_ahead = 512
type BlockCount = Int where 1 <= it <= max_blocks_ahead

// Whether each face from `first` on is the first grid that could be kept beside the faces before
// it. A grid that's been turned away can never be kept later, so these are the faces that a walk in
// order keeps.
pub spec fn is_greedy(set: FaceSet, first: Size) -> Bool {
  every i in first..set.faces.size {
    every dots: Dots {
      if is_keepable(dots, set.faces[..i], set.width, set.spacing) { dots >= set.faces[i][0] }
    }
  }
}

// Returns the given faces and the first `count` that fit beside them, or all that the walk yields
// if that's fewer. The given ones may be any grids, so the walk always starts from the first.
pub fn find_more(take given: FaceSet, count: Int) -> FaceSet {
  require count >= 0
  claim result.extends(given)
  claim result.faces.size <= given.faces.size + count and is_greedy(result, given.faces.size)

  // It only comes back with too few faces if there's no grid at all that could join them.
  claim if result.faces.size < given.faces.size + count {
    every dots: Dots {
      not is_keepable(dots, result.faces, given.width, given.spacing)
    }
  }

  if count == 0 { return given }
  (width, spacing) = (given.width, given.spacing)

  // No list is as long as the largest Int, so a walk for that many is a walk for any more.
  wanted = count.saturating_add(given.faces.size)

  // A list that grows leaves its old copies behind, while room that's never used takes no memory.
  var set = given
  set.reserve(u16.of(count) else u16.max_value())
  var ahead: BlockCount = 1
  if spacing > widest_spacing(width) {
    prove every dots: Dots { not is_keepable(dots, set.faces, width, spacing) } by {
      some_form_is_close(dots, width, spacing)
    }

    return set
  }

  for bottom_row in 0..region_count(width) {
    keep_from_region(edit set, bottom_row, wanted, edit ahead)
    if set.faces.size == wanted { return set }
  }

  proof walk_is_over(set)
  set
}

// Walks through one region, `ahead` blocks at a time, or until the set has enough faces.
fn keep_from_region(edit set: FaceSet, bottom_row: Int, wanted: Int, edit ahead: BlockCount) {
  proved require set.faces.size < wanted, wants_none_before(set, start_of(bottom_row))
  claim grew_from(set, old set, wanted)
  claim set.faces.size == wanted or wants_none_before(set, start_of(bottom_row + 1))

  var region = Region.new(set, bottom_row), done = 0
  blocks = region.blocks()
  proof wanted_grids_are_in_blocks(set, region, blocks)
  if blocks.is_empty() { return }

  region.add(set.faces)
  spec first = region
  while done < blocks.size {
    invariant 0 <= done <= blocks.size and wants_only(set, first, blocks[done..])

    starts = blocks[done..].first_items(if region.is_interleaved { blocks.size } else { ahead })
    spec before = set
    proof next_blocks_come_first(set, region, blocks[done..], starts.size)
    offered = keep_from_blocks(edit set, edit region, starts, wanted)
    if set.faces.size == wanted { return }

    proof blocks_are_done(set, before, first, blocks[done..], starts.size)
    done += starts.size
    if offered > 2 * usual_candidates { ahead = ahead.ceil_div(2) }
    if offered < usual_candidates / 2 { ahead = min(2 * ahead, max_blocks_ahead) }
  }
}

// Walks from each of these grids to the end of its block, or until the set has enough faces.
// Returns how many grids it offered.
fn keep_from_blocks(edit set: FaceSet, edit region: Region, starts: [Dots], wanted: Int) -> Int {
  proved require set.faces.size < wanted, region.is_for(set), starts.size > 0
  spec end = starts[starts.size - 1] + (old region).free + 1
  proved require are_next(set, region, starts, end)
  claim grew_from(set, old set, wanted) and region.is_like(old region)
  claim set.faces.size == wanted or (region.is_for(set) and wants_none_before(set, end))

  var unfinished = copy starts, offered = 0
  while not unfinished.is_empty() {
    invariant are_next(set, region, unfinished, end)

    cleared = set.faces.size
    found = region.sift(set, unfinished)
    spec (before, sifted) = (set, unfinished)
    var ready = split(found, proof_only(region.free), edit unfinished)
    ready.sort()
    proof ready_grids_come_first(set, region, sifted, found, ready, unfinished, end)
    offered += ready.size
    offer_in_turn(edit set, ready, wanted)
    if set.faces.size == wanted { return offered }

    proof growing_wants_less(set, before)
    region.add(set.faces[cleared..])
  }

  offered
}

// A block with too many candidates stops early, and nothing after that point can be kept yet. This
// returns the candidates before it, and says where each block has to be taken up again.
fn split(found: [Sifted], free: ProofOnly<Dots>, edit unfinished: List<Dots>) -> List<Dots> {
  proved require every block in found { block.is_in_order(free) }
  claim is_split(found, result, unfinished, free)

  horizon = found.filter_map(block => block.stopped_at).min() else u64.max_value()
  var ready = List<Dots>()
  unfinished.clear()
  for done, block in found {
    count = block.candidates.partition_point(dots => dots < horizon)
    spec (ready_before, unfinished_before) = (ready, unfinished)
    ready.extend(block.candidates[..count])
    if (block.candidates.get(count) else block.stopped_at) is some(next) { unfinished.push(next) }
    proof splits_join(
      found[..done],
      ready_before,
      unfinished_before,
      [block],
      ready[ready_before.size..],
      unfinished[unfinished_before.size..],
      free,
      horizon,
    )
    prove found[..done + 1] == found[..done] + [block]
    prove ready == ready_before + ready[ready_before.size..]
      and unfinished == unfinished_before + unfinished[unfinished_before.size..]
  }

  ready
}

// Offers grids that are clear of the set as it is now, until it has enough faces.
fn offer_in_turn(edit set: FaceSet, ready: [Dots], wanted: Int) {
  proved require set.faces.size < wanted, every dots in ready { set.is_clear(dots) }
  proved require ready.is_sorted(), come_first(set, ready)
  claim grew_from(set, old set, wanted)
  claim set.faces.size == wanted or every dots in ready { not set.wants(dots) }

  cleared = set.faces.size
  for done, dots in ready {
    invariant grew_from(set, old set, wanted) and set.faces.size < wanted
    invariant every i in 0..done { not set.wants(ready[i]) }

    proof growing_wants_less(set, old set)
    spec before = set
    is_kept = set.offer(dots, cleared)
    proof offering_keeps_order(set, before, dots, is_kept, cleared)
    if set.faces.size == wanted { return }
  }
}

pub fn grid_count(width: Width) -> Int { 1 << (width * width) }

// Returns how many grids the walk has seen once it has seen this one.
pub fn grids_up_to(dots: Dots, width: Width) -> Int {
  var before = 0
  for row in 0..width {
    before += Int(u8.wrap(dots >> (row_stride * row))) << (width * row)
  }

  before + 1
}

// A face's eight forms make 28 pairs, and at most 4 * 4 of those can differ in any one cell. So the
// closest pair is never further apart than this (the Plotkin bound).
fn widest_spacing(width: Width) -> Int { width * width * 16 / 28 }
