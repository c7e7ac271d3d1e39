// Why a region's blocks and their survivors leave out no grid that the set wants.
part of region

type Number = Int where 0 <= it < region_size
type BottomRow = Int where 0 <= it < bottom_row_count

spec fn whole_number(bottom_row: BottomRow, number: Number) -> u64 {
  u64(bottom_row * region_size + number)
}

// Returns the grid that has this number in the region.
spec fn Region.grid(self, number: Number) -> Dots {
  @layout.grid(whole_number(@bottom_row, number))
}

spec fn Region.end_of_block(self, number: Int) -> Int {
  min(number - number % block_size + block_size, @size)
}

spec fn are_forms_of(forms: Forms, layout: Layout, number: u64) -> Bool {
  every p in 0..8 { forms[p] == orient(layout.grid(number), layout.width, p) }
}

// Numbering the grids

proof fn sizes_are_known(region: Region) {
  claim region.size == match region.width {
    3 => 512
    4 => 65_536
    5 => 1 << 25
    else => 1 << 30
  }

  claim every number: u64 {
    region.layout.has(number) == (number < region.size * region_count(region.width))
  }
}

proof fn number_has_grid(region: Region, number: Number) {
  require number < region.size
  claim region.has(region.grid(number))

  sizes_are_known(region)
  numbers_give_grids(region.layout, whole_number(region.bottom_row, number))
}

proof fn grid_has_number(region: Region, dots: Dots) {
  claim if region.has(dots) {
    region.number(dots) < region.size and region.grid(region.number(dots)) == dots
  }

  if region.has(dots) {
    every_grid_has_a_number(region.layout, dots)
    numbers_give_grids(region.layout, region.layout.number(dots))
  }
}

// A block's grids are in the order of their numbers, and so are the blocks' first grids.
proof fn layouts_keep_order(layout: Layout, a: u64, b: u64) {
  require layout.has(a), layout.has(b)

  spec free = layout.grid(block_size - 1)
  claim if a / block_size == b / block_size { (a <= b) == (layout.grid(a) <= layout.grid(b)) }
  claim if a / block_size < b / block_size { layout.grid(a) & ~free < layout.grid(b) & ~free }
  claim if a / block_size < b / block_size and not layout.is_middle_first {
    (layout.grid(a) & ~free) + free < layout.grid(b) & ~free
  }

  prove every i in 0..5 { keeps_order(layout_at(i), a, b) } by bits
  prove keeps_order(layout_at(layout.place()), a, b)
}

spec fn keeps_order(layout: Layout, a: u64, b: u64) -> Bool {
  (first, second, free) = (layout.dots(a), layout.dots(b), layout.dots(block_size - 1))
  if layout.has(a) and layout.has(b) {
    (if a / block_size == b / block_size { (a <= b) == (first <= second) })
      and if a / block_size < b / block_size {
        first & ~free < second & ~free
          and (layout.is_middle_first or (first & ~free) + free < second & ~free)
      }
  }
}

// A block's first grid has none of the free cells, and its last has them all.
proof fn layouts_keep_blocks(layout: Layout, number: u64) {
  spec free = layout.grid(block_size - 1)
  claim layout.grid(number & ~(block_size - 1)) == layout.grid(number) & ~free

  prove every i in 0..5 {
    layout_at(i).dots(number & ~(block_size - 1))
      == layout_at(i).dots(number) & ~layout_at(i).dots(block_size - 1)
  } by bits

  prove layout_at(layout.place()) == layout
}

proof fn block_has_grid(region: Region, number: Number) {
  claim block_of(region.grid(number), region.free) == region.grid(number - number % block_size)
  claim block_of(region.grid(number), region.free) == region.grid(number) & ~region.free

  spec whole = whole_number(region.bottom_row, number)
  layouts_keep_blocks(region.layout, whole)
}

proof fn numbers_keep_order(region: Region, a: Number, b: Number) {
  claim if a < region.size and b < region.size {
    leads_to(region.grid(a), region.grid(b), region.free) == (a <= b < region.end_of_block(a))
  }

  if a < region.size and b < region.size {
    block_has_grid(region, a)
    block_has_grid(region, b)
    layouts_keep_order(
      region.layout,
      whole_number(region.bottom_row, a),
      whole_number(region.bottom_row, b),
    )
    layouts_keep_order(
      region.layout,
      whole_number(region.bottom_row, b),
      whole_number(region.bottom_row, a),
    )
  }
}

// Skipping blocks

proof fn block_starts(region: Region, block: Size) {
  require block * block_size < region.size

  spec first = region.grid(block * block_size)
  claim region.has(first) and block_of(first, region.free) == first

  number_has_grid(region, block * block_size)
  block_has_grid(region, block * block_size)
}

proof fn blocks_are_in_order(region: Region, a: Size, b: Size) {
  require a < b, b * block_size < region.size
  claim region.is_before(region.grid(a * block_size), region.grid(b * block_size))

  block_has_grid(region, a * block_size)
  layouts_keep_order(
    region.layout,
    whole_number(region.bottom_row, a * block_size),
    whole_number(region.bottom_row, b * block_size),
  )
}

// If the fullest grid has a form before the emptiest, so has each grid between them.
proof fn block_is_bounded(region: Region, block: Size, fullest: Forms) {
  spec first = block * block_size

  require first < region.size
  require are_forms_of(
    fullest,
    region.layout,
    whole_number(region.bottom_row, first + block_size - 1),
  )

  claim fullest[0] & ~region.free == region.grid(first)
  claim every number in first..first + block_size {
    block_of(region.grid(number), region.free) == region.grid(first)
  } by {
    block_has_grid(region, number)
  }

  claim every number in first..first + block_size {
    if grid.is_first_form(region.grid(number), region.width) {
      every p in 0..8 { fullest[p] >= region.grid(number) }
    }
  } by {
    fuller_forms_are_later(region, number, fullest)
  }

  block_has_grid(region, first + block_size - 1)
}

proof fn fuller_forms_are_later(region: Region, number: Number, fullest: Forms) {
  spec last = number - number % block_size + block_size - 1

  require are_forms_of(fullest, region.layout, whole_number(region.bottom_row, last))

  claim if grid.is_first_form(region.grid(number), region.width) {
    every p in 0..8 { fullest[p] >= region.grid(number) }
  }

  spec whole = whole_number(region.bottom_row, number)
  more_dots_come_later(fullest, region.layout, whole, whole_number(region.bottom_row, last))
}

proof fn more_dots_come_later(fullest: Forms, layout: Layout, number: u64, last: u64) {
  require last == number | (block_size - 1), are_forms_of(fullest, layout, last)

  spec (dots, free) = (layout.grid(number), layout.grid(block_size - 1))
  claim if grid.is_first_form(dots, layout.width) {
    every p in 0..8 { fullest[p] >= dots }
  }

  joining_numbers_joins_grids(layout, number, block_size - 1)
  grid.more_dots_make_later_forms(dots, free, layout.grid(last), fullest, layout.width)
}

// Joining the digits' forms

spec fn low_digits(bottom_row: BottomRow, number: Number, places: Int) -> u64 {
  require 0 <= places <= digit_count

  if places == digit_count {
    whole_number(bottom_row, number)
  } else {
    u64(number) & ((u64(1) <<% (digit_bits * places)) - 1)
  }
}

proof fn next_digit(bottom_row: BottomRow, number: Number, place: Int) {
  require 0 <= place < digit_count
  claim low_digits(bottom_row, number, place + 1)
    == low_digits(bottom_row, number, place) | digit_value(
      bottom_row,
      digit_base * place + (number >> (digit_bits * place)) % digit_base,
    ) by bits
}

proof fn no_dots_have_no_forms(layout: Layout) {
  claim are_forms_of([0; orientation_count], layout, 0)
}

proof fn forms_join(both: Forms, first: Forms, second: Forms, layout: Layout, a: u64, b: u64) {
  require are_forms_of(first, layout, a), are_forms_of(second, layout, b)
  require every p in 0..8 { both[p] == first[p] | second[p] }
  claim are_forms_of(both, layout, a | b)

  joining_numbers_joins_grids(layout, a, b)
  prove every p in 0..8 { both[p] == orient(layout.grid(a | b), layout.width, p) }
}

proof fn last_digit(region: Region, first: Number, k: Size, forms: Forms, shared_forms: Forms) {
  require first % digit_base == 0, first < region.size, k < digit_base
  require are_forms_of(shared_forms, region.layout, whole_number(region.bottom_row, first))
  require every p in 0..8 { forms[p] == shared_forms[p] | region.digit_forms[k][p] }
  claim first + k < region.size
    and forms[0] == region.grid(first + k)
    and is_face(forms, region.width)

  spec whole = whole_number(region.bottom_row, first)
  prove digit_value(region.bottom_row, k) == k
  prove if whole % digit_base == 0 { whole | u64(k) == whole + k } by bits
  forms_join(forms, shared_forms, region.digit_forms[k], region.layout, whole, u64(k))
  number_has_grid(region, first + k)
  grid.forms_make_a_face(forms, region.layout.grid(whole | u64(k)), region.layout.width)
}

// The sieve's centers

spec fn centers_are_fair(
  centers: Centers,
  layout: Layout,
  bottom_row: BottomRow,
  faces: [Forms],
  spacing: Int,
) -> Bool {
  every number in 0..region_size {
    is_near(layout.grid(whole_number(bottom_row, number)), faces, spacing - 1)
      or centers.miss(u32(number), spacing - 1)
  }
}

proof fn center_is_fair(
  after: Centers,
  before: Centers,
  layout: Layout,
  bottom_row: BottomRow,
  faces: [Forms],
  spacing: Spacing,
  face: Forms,
  p: grid.Orientation,
) {
  require centers_are_fair(before, layout, bottom_row, faces, spacing),
    faces.has(face),
    is_face(face, layout.width)

  spec center = center_for(layout.number(face[p]), u64(bottom_row))

  require every number: u32 {
    if before.miss(number, spacing - 1) and distance(u64(number), center) >= spacing {
      after.miss(number, spacing - 1)
    }
  }

  claim centers_are_fair(after, layout, bottom_row, faces, spacing)

  grid.forms_are_closed(face, p, 0, layout.width)
  every_grid_has_a_number(layout, face[p])
  prove every number in 0..region_size {
    distance(layout.grid(whole_number(bottom_row, number)), face[p])
      <= distance(u64(number), center)
  } by {
    close_numbers_give_close_grids(layout, whole_number(bottom_row, number), layout.number(face[p]))
    center_keeps_distance(layout.number(face[p]), bottom_row, number)
  }
}

proof fn center_keeps_distance(form: u64, bottom_row: BottomRow, number: Number) {
  require form < 1 << 36
  claim distance(u64(number), center_for(form, u64(bottom_row)))
    == distance(whole_number(bottom_row, number), form)

  spec (whole, center) = (whole_number(bottom_row, number), center_for(form, u64(bottom_row)))
  spec differences = distance(form >> region_bits, u64(bottom_row))
  prove differences <= 6 by bits
  prove (center >> region_bits).count_ones() == differences
    and center % region_size == form % region_size by bits
  distance_splits_at_row(whole, form)
  prove whole >> region_bits == bottom_row and whole % region_size == number
}

proof fn distance_splits_at_row(a: u64, b: u64) {
  claim distance(a, b)
    == distance(b >> region_bits, a >> region_bits)
      + distance(a % region_size, b % region_size) by bits
}

proof fn wanted_grid_is_missed(region: Region, set: FaceSet, number: Number) {
  require region.is_for(set)
  claim if set.wants(region.grid(number)) { region.centers.miss(u32(number), set.spacing - 1) }
}

// Checking the survivors

// Whether these are the candidates from number `start` up to `end`, which is in the same block.
spec fn Region.has_checked(self, set: FaceSet, candidates: [Dots], start: Int, end: Int) -> Bool {
  opaque
  0 <= start <= end <= @end_of_block(start)
    and start < @size
    and (every j in 0..candidates.size {
      every i in 0..j { leads_to(candidates[i], candidates[j], @free) }
    })
    and (every dots in candidates {
      set.is_clear(dots) and any number in start..end { dots == @grid(number) }
    })
    and every number in start..end {
      if set.wants(@grid(number)) { candidates.has(@grid(number)) }
    }
}

proof fn checking_skips(
  region: Region,
  set: FaceSet,
  candidates: [Dots],
  start: Number,
  from: Size,
  to: Size,
) {
  require region.has_checked(set, candidates, start, from), from <= to <= region.end_of_block(start)
  require every number in from..to { not set.wants(region.grid(number)) }
  claim region.has_checked(set, candidates, start, to)
}

proof fn checking_finds(
  region: Region,
  set: FaceSet,
  candidates: [Dots],
  start: Number,
  number: Number,
) {
  require region.has_checked(set, candidates, start, number), number < region.end_of_block(start)
  require set.is_clear(region.grid(number))
  claim region.has_checked(set, candidates + [region.grid(number)], start, number + 1)

  prove every earlier in start..number {
    leads_to(region.grid(earlier), region.grid(number), region.free)
  } by {
    numbers_keep_order(region, earlier, number)
  }
}

proof fn checking_stops(
  region: Region,
  set: FaceSet,
  candidates: List<Dots>,
  start: Number,
  stop: Number,
) {
  require region.has_checked(set, candidates, start, stop), stop < region.end_of_block(start)

  spec sifted = Sifted { candidates, stopped_at: region.grid(stop) }
  claim sifted.is_from(region, set, [region.grid(start)])
  claim every number in start..region.end_of_block(start) {
    if set.wants(region.grid(number)) { sifted.holds(region.grid(number), region.free) }
  } by {
    numbers_keep_order(region, stop, number)
  }

  prove every number in start..stop + 1 {
    region.has(region.grid(number))
      and leads_to(region.grid(start), region.grid(number), region.free)
      and leads_to(region.grid(number), region.grid(stop), region.free)
  } by {
    number_has_grid(region, number)
  }
}

proof fn checking_ends(region: Region, set: FaceSet, candidates: List<Dots>, start: Number) {
  spec end = region.end_of_block(start)

  require region.has_checked(set, candidates, start, end)

  claim Sifted { candidates }.is_from(region, set, [region.grid(start)])
  claim every number in start..end {
    if set.wants(region.grid(number)) { candidates.has(region.grid(number)) }
  }

  unfold region.has_checked(set, candidates, start, end)
  prove every number in start..end {
    region.has(region.grid(number))
      and leads_to(region.grid(start), region.grid(number), region.free)
  } by {
    number_has_grid(region, number)
    numbers_keep_order(region, start, number)
  }
}

pub proof fn block_ends_in_region(region: Region, dots: Dots) {
  require region.has(dots)
  claim bottom_row_of(block_of(dots, region.free) + region.free) == region.bottom_row

  numbers_give_grids(region.layout, block_size - 1)
}
