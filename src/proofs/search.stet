// Why each face that the search keeps is the first grid that could be kept.
part of search

spec fn grew_from(set: FaceSet, before: FaceSet, wanted: Int) -> Bool {
  set.extends(before) and set.faces.size <= wanted and is_greedy(set, before.faces.size)
}

spec fn wants_none_before(set: FaceSet, end: Int) -> Bool {
  every dots: Dots {
    if set.wants(dots) { dots >= end }
  }
}

// Whether each grid that the set wants is in one of these blocks, or in a later region.
spec fn wants_only(set: FaceSet, region: Region, blocks: [Dots]) -> Bool {
  every dots: Dots {
    if set.wants(dots) {
      bottom_row_of(dots) > region.bottom_row
        or (region.has(dots) and blocks.has(block_of(dots, region.free)))
    }
  }
}

// Whether these starts' blocks are over before `end`, and lead to all that the set wants up to
// there.
spec fn are_next(set: FaceSet, region: Region, starts: [Dots], end: Int) -> Bool {
  (every start in starts {
    region.has(start) and block_of(start, region.free) + region.free < end
  })
    and every dots: Dots {
      if set.wants(dots) and dots < end {
        region.has(dots) and is_pending(dots, starts, region.free)
      }
    }
}

// Whether any other grid that the set wants comes after all of these.
spec fn come_first(set: FaceSet, ready: [Dots]) -> Bool {
  every dots: Dots {
    if set.wants(dots) {
      ready.has(dots) or every other in ready { other < dots }
    }
  }
}

// Whether `ready` and `unfinished` come from what was found, and leave none of it out.
spec fn is_split_at(
  found: [Sifted],
  ready: [Dots],
  unfinished: [Dots],
  free: Dots,
  horizon: Dots,
) -> Bool {
  (every dots in ready {
    dots < horizon and any block in found { block.candidates.has(dots) }
  })
    and (every dots in unfinished {
      dots >= horizon
        and any block in found { block.candidates.has(dots) or block.stopped_at == dots }
    })
    and every block in found {
      every dots: Dots {
        if block.holds(dots, free) { ready.has(dots) or is_pending(dots, unfinished, free) }
      }
    }
}

spec fn is_split(found: [Sifted], ready: [Dots], unfinished: [Dots], free: Dots) -> Bool {
  any horizon: Dots { is_split_at(found, ready, unfinished, free, horizon) }
}

proof fn splits_join(
  found: [Sifted],
  ready: [Dots],
  unfinished: [Dots],
  more: [Sifted],
  more_ready: [Dots],
  more_unfinished: [Dots],
  free: Dots,
  horizon: Dots,
) {
  require is_split_at(found, ready, unfinished, free, horizon)
  require is_split_at(more, more_ready, more_unfinished, free, horizon)
  claim is_split_at(found + more, ready + more_ready, unfinished + more_unfinished, free, horizon)
}

proof fn ready_grids_come_first(
  set: FaceSet,
  region: Region,
  starts: [Dots],
  found: [Sifted],
  ready: [Dots],
  unfinished: [Dots],
  end: Int,
) {
  require are_next(set, region, starts, end), region.loses_none(set, starts, found)
  require every block in found { block.is_from(region, set, starts) }
  require is_split(found, ready, unfinished, region.free)
  claim come_first(set, ready) and every dots in ready { set.is_clear(dots) }
  claim every start in unfinished {
    region.has(start) and block_of(start, region.free) + region.free < end
  }

  claim every dots: Dots {
    if set.wants(dots) and dots < end {
      region.has(dots) and (ready.has(dots) or is_pending(dots, unfinished, region.free))
    }
  }

  prove every dots: Dots {
    if is_pending(dots, starts, region.free) {
      dots <= block_of(dots, region.free) + region.free < end
    }
  }

  prove every dots in ready { dots < end }
  prove every dots in ready {
    every start in unfinished { dots < start }
  }

  prove every dots: Dots {
    if set.wants(dots) and dots < end {
      region.has(dots) and (ready.has(dots) or is_pending(dots, unfinished, region.free))
    }
  }
}

proof fn growing_wants_less(set: FaceSet, before: FaceSet) {
  require set.extends(before)
  claim every dots: Dots {
    if set.wants(dots) { before.wants(dots) }
  }
}

proof fn offering_keeps_order(
  set: FaceSet,
  before: FaceSet,
  dots: Dots,
  is_kept: Bool,
  first: Size,
) {
  require is_greedy(before, first), wants_none_before(before, dots)
  require set.width == before.width, set.spacing == before.spacing
  require is_kept == is_keepable(dots, before.faces, before.width, before.spacing)
  require set.faces
    == if is_kept { before.faces + [grid.all_forms(dots, before.width)] } else { before.faces }
  claim is_greedy(set, first) and not set.wants(dots)
  claim every other: Dots {
    if set.wants(other) { before.wants(other) }
  }

  if is_kept {
    prove set.faces[before.faces.size][0] == dots and set.faces[..before.faces.size] == before.faces
    prove is_near(dots, set.faces, set.spacing - 1)
    prove every other: Dots {
      if is_keepable(other, before.faces, before.width, before.spacing) { other >= dots }
    } by {
      first_forms_decide(before, dots, other)
    }
  }
}

// If a grid could be kept, so could the first of its forms, which comes no later.
proof fn first_forms_decide(set: FaceSet, end: Int, dots: Dots) {
  require wants_none_before(set, end)
  decreases dots
  claim if is_keepable(dots, set.faces, set.width, set.spacing) { dots >= end }

  if is_keepable(dots, set.faces, set.width, set.spacing) and dots < end {
    prove every p in 0..8 { orient(dots, set.width, p) >= dots } by {
      faces.forms_are_alike(set, dots, p)
      if orient(dots, set.width, p) < dots {
        first_forms_decide(set, end, orient(dots, set.width, p))
      }
    }

    unfold set.wants(dots)
  }
}

proof fn wanted_grids_are_in_blocks(set: FaceSet, region: Region, blocks: [Dots]) {
  require region.width == set.width, wants_none_before(set, start_of(region.bottom_row))
  require every dots: Dots {
    if region.has(dots) and grid.is_first_form(dots, region.width) {
      blocks.has(block_of(dots, region.free))
    }
  }

  claim wants_only(set, region, blocks)
}

spec fn are_blocks_of(region: Region, blocks: [Dots]) -> Bool {
  (every block in blocks { region.has(block) and block_of(block, region.free) == block })
    and every j in 0..blocks.size {
      every i in 0..j { region.is_before(blocks[i], blocks[j]) }
    }
}

proof fn next_blocks_come_first(set: FaceSet, region: Region, blocks: [Dots], count: Size) {
  require are_blocks_of(region, blocks), wants_only(set, region, blocks), 0 < count <= blocks.size
  require count == blocks.size or not region.is_interleaved
  claim are_next(set, region, blocks[..count], blocks[count - 1] + region.free + 1)

  block_ends_in_region(region, blocks[count - 1])
  prove every dots: Dots {
    if set.wants(dots) and dots <= blocks[count - 1] + region.free {
      region.has(dots) and blocks[..count].has(block_of(dots, region.free))
    }
  }
}

proof fn blocks_are_done(
  set: FaceSet,
  before: FaceSet,
  region: Region,
  blocks: [Dots],
  count: Size,
) {
  require are_blocks_of(region, blocks),
    wants_only(before, region, blocks),
    0 < count <= blocks.size
  require set.extends(before), wants_none_before(set, blocks[count - 1] + region.free + 1)
  claim wants_only(set, region, blocks[count..])

  growing_wants_less(set, before)
  prove every i in 0..count { blocks[i] <= blocks[count - 1] }
}

proof fn walk_is_over(set: FaceSet) {
  require wants_none_before(set, start_of(region_count(set.width)))
  claim every dots: Dots { not is_keepable(dots, set.faces, set.width, set.spacing) } by {
    first_forms_decide(set, start_of(region_count(set.width)), dots)
    prove if fits(dots, set.width) { dots < start_of(region_count(set.width)) } by bits
  }
}
