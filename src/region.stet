// A long stretch of the walk, and the forms that reach into it. It finds the grids there that could
// be kept: the sieve rules out nearly all the others, and its survivors are checked one by one.
part proofs/region

import masks
import parallel
import cpu/simd512
import ./faces { FaceSet, Spacing }
import ./grid {
  Dots, Forms, Width, bottom_row_of, distance, fits, is_face, is_near, orient, orientation_count,
  which_forms,
}
import ./layout {
  Layout, close_numbers_give_close_grids, every_grid_has_a_number, joining_numbers_joins_grids,
  layout_at, numbers_give_grids,
}
import ./proofs/words
import ./sieve { Centers, Effort, Radius, Sieve, block_size }

// A region is the 6 by 6 grids that share a bottom row, or all the grids of a smaller size.
const region_bits = layout.bits_above_bottom_row
const region_size = 1 << region_bits
const bottom_row_count = 1 << 6

// A grid's forms are joined from those of its number's digits. The base is the bits in a word, so
// that a word of the sieve's survivors shares all but the last digit.
const digit_bits = 6
const digit_base = 1 << digit_bits
const digit_count = region_bits / digit_bits
const digit_table_size = digit_count * digit_base

const max_jobs = 32

pub type Region {
  // Whether its blocks' grids are mixed together in the walk, so that all must be sifted at once.
  pub readonly is_interleaved: Bool,
  pub readonly width: Width,
  pub readonly bottom_row: Int,
  // The cells that vary within a block.
  pub readonly free: Dots,
  // The faces that have been added, and how far they keep other grids away.
  pub readonly faces: ProofOnly<List<Forms>>,
  pub readonly spacing: ProofOnly<Spacing>,
  size: Int,
  layout: Layout,
  plan: Plan,
  centers: Centers,
  // For each digit of a grid's number in the region, the forms of the dots that it stands
  // for. The highest digit's include the bottom row.
  digit_forms: List<Forms>,
}
  claim @layout.width == @width and @layout.is_middle_first == @is_interleaved
  claim 0 <= @bottom_row < region_count(@width) and @size == size_for(@width)
  claim @free == @layout.grid(block_size - 1)
  claim @digit_forms.size == digit_table_size and every i in 0..digit_table_size {
    are_forms_of(@digit_forms[i], @layout, digit_value(@bottom_row, i))
  }
  // The sieve's centers only rule out grids that are too close to a face.
  claim centers_are_fair(@centers, @layout, @bottom_row, @faces, @spacing)

pub fn region_count(width: Width) -> Int {
  if width == 6 { bottom_row_count } else { 1 }
}

fn size_for(width: Width) -> Int { 1 << min(width * width, region_bits) }

pub spec fn Region.has(self, dots: Dots) -> Bool {
  fits(dots, @width) and bottom_row_of(dots) == @bottom_row
}

pub spec fn Region.is_for(self, set: FaceSet) -> Bool {
  @width == set.width and @spacing == set.spacing and @faces == set.faces
}

// Whether they differ only in the faces that have been added.
pub spec fn Region.is_like(self, other: Region) -> Bool {
  @width == other.width
    and @bottom_row == other.bottom_row
    and @spacing == other.spacing
    and @free == other.free
    and @is_interleaved == other.is_interleaved
}

// Returns the first grid in a grid's block.
pub spec fn block_of(dots: Dots, free: Dots) -> Dots {
  opaque

  claim result <= dots <= result + free

  dots & ~free
}

// Whether a walk from `start` to the end of its block comes to a grid.
pub spec fn leads_to(start: Dots, dots: Dots, free: Dots) -> Bool {
  start <= dots and block_of(start, free) == block_of(dots, free)
}

pub spec fn is_pending(dots: Dots, starts: [Dots], free: Dots) -> Bool {
  any start in starts { leads_to(start, dots, free) }
}

// The sieve is only given the forms whose bottom row differs from the region's in this few places.
data Plan { bottom_distance: u64, effort: Effort }

// A block's grids that fit the set, in order. It has none from `stopped_at` on.
pub data Sifted { candidates: List<Dots>, stopped_at: Dots? = none }

pub spec fn Sifted.is_in_order(self, free: Dots) -> Bool {
  (every j in 0..@candidates.size {
    every i in 0..j { leads_to(@candidates[i], @candidates[j], free) }
  })
    and every dots in @candidates {
      if @stopped_at is some(stop) { leads_to(dots, stop, free) }
    }
}

// Whether it came from one of these starts, and its candidates are clear of the set.
pub spec fn Sifted.is_from(self, region: Region, set: FaceSet, starts: [Dots]) -> Bool {
  @is_in_order(region.free)
    and (every dots in @candidates {
      region.has(dots) and is_pending(dots, starts, region.free) and set.is_clear(dots)
    })
    and if @stopped_at is some(stop) { region.has(stop) and is_pending(stop, starts, region.free) }
}

// Whether a grid is one of its candidates, or in the part of the block that it didn't get to.
pub spec fn Sifted.holds(self, dots: Dots, free: Dots) -> Bool {
  @candidates.has(dots) or (@stopped_at is some(stop) and leads_to(stop, dots, free))
}

// It has no forms until they're added.
pub fn Region.new(set: FaceSet, bottom_row: Int) -> Region {
  require 0 <= bottom_row < region_count(set.width)
  claim result.width == set.width and result.spacing == set.spacing
  claim result.bottom_row == bottom_row and result.faces.size == 0

  is_interleaved = is_worth_interleaving(set, bottom_row)
  layout = Layout { width: set.width, is_middle_first: is_interleaved }
  Region {
    is_interleaved,
    width: set.width,
    bottom_row,
    free: grid_for(layout, block_size - 1),
    faces: proof_only([]),
    spacing: proof_only(set.spacing),
    size: size_for(set.width),
    layout,
    plan: plan_for(set.width, set.spacing),
    centers: Centers.new(),
    digit_forms: List.filled_by(
      digit_table_size,
      i => forms_for(layout, digit_value(bottom_row, i)),
    ),
  }
}

// Returns what the digit at index `i` of `digit_forms` stands for in a grid's number.
inline fn digit_value(bottom_row: Int, i: Int) -> u64 {
  require 0 <= bottom_row < bottom_row_count, 0 <= i < digit_table_size
  claim never panics

  (place, digit) = (i / digit_base, i % digit_base)
  above = if place == digit_count - 1 { bottom_row * region_size } else { 0 }
  u64(above) + (u64(digit) <<% (digit_bits * place))
}

fn grid_for(layout: Layout, number: u64) -> Dots {
  claim result == layout.grid(number)

  layout.dots(number)
}

fn forms_for(layout: Layout, number: u64) -> Forms {
  claim never panics
  claim are_forms_of(result, layout, number)

  grid.all_forms(grid_for(layout, number), layout.width)
}

// An interleaved region has to be sifted whole, and again if it yields too many faces. How many it
// will yield is judged by the regions just before it, and it takes several, since some are skipped
// whole. Neither number changes the faces, and nearby values ran about as fast when measured.
const recent_regions = 4
const max_recent_faces = 64

// A block that varies only the middle cells has nearly all of its edges fixed, so it's more often
// plain that its grids have been seen in another orientation. That pays late in the walk, when most
// grids have been seen before and new faces are rare.
fn is_worth_interleaving(set: FaceSet, bottom_row: Int) -> Bool {
  since = bottom_row - recent_regions
  since >= 0 and set.faces.count(face => bottom_row_of(face[0]) >= since) <= max_recent_faces
}

// These were the quickest when measured. Any plan gives the same faces.
table plan_for(width: Width, spacing: Spacing) -> Plan {
  _ | 1..=2   => Plan { bottom_distance: 0, effort: Effort { min_reach: 0, steps: 1 } }
  _ | 3..=4   => Plan { bottom_distance: 1, effort: Effort { min_reach: 1, steps: 2 } }
  _ | 5..=7   => Plan { bottom_distance: 1, effort: Effort { min_reach: 2, steps: 3 } }
  6 | 8..=9   => Plan { bottom_distance: 2, effort: Effort { min_reach: 3, steps: 3 } }
  6 | 10..=11 => Plan { bottom_distance: 2, effort: Effort { min_reach: 4, steps: 4 } }
  6 | 12..=13 => Plan { bottom_distance: 3, effort: Effort { min_reach: 5, steps: 4 } }
  6 | 14..=15 => Plan { bottom_distance: 4, effort: Effort { min_reach: 6, steps: 4 } }
  _ | _       => Plan { bottom_distance: 4, effort: Effort { min_reach: 3, steps: 6 } }
}

// Takes account of faces that have been kept.
pub simd fn Region.add(edit self, faces: [Forms]) {
  proved require every face in faces { is_face(face, @width) }
  claim @faces == old @faces + faces
  claim @is_like(old self)

  simd512.enable()
  (bottom_row, limit) = (u64(@bottom_row), @plan.bottom_distance)
  spec all = @faces + faces
  for face in faces {
    invariant centers_are_fair(@centers, @layout, @bottom_row, all, @spacing)

    numbers = @layout.numbers(face)
    var near = which_forms(p => u64(distance(numbers[p] >> region_bits, bottom_row)) <= limit)
    while near != 0 {
      p = near.trailing_zeros()
      near &= near - 1
      spec before = @centers
      @centers.add(center_for(numbers[p], bottom_row))
      proof center_is_fair(@centers, before, @layout, @bottom_row, all, @spacing, face, p)
    }
  }

  @faces = proof_only(all)
}

// To the sieve, the region's bottom row is 0, and a form's has a bit for each difference.
inline fn center_for(number: u64, bottom_row: u64) -> u64 {
  differences = (u64(1) << distance(number >> region_bits, bottom_row)) - 1
  number % region_size + differences * region_size
}

// Returns the first grid of each block that's worth sifting.
pub simd fn Region.blocks(self) -> List<Dots> {
  claim every block in result { @has(block) and block_of(block, @free) == block }
  claim every j in 0..result.size {
    every i in 0..j { @is_before(result[i], result[j]) }
  }

  claim every dots: Dots {
    if @has(dots) and grid.is_first_form(dots, @width) { result.has(block_of(dots, @free)) }
  } by {
    grid_has_number(self, dots)
  }

  simd512.enable()
  var blocks = List<Dots>()
  spec var numbers = List<Int>()
  for block in 0..@size.ceil_div(block_size) {
    invariant numbers.size == blocks.size
    invariant every i in 0..blocks.size {
      0 <= numbers[i] < block and blocks[i] == @grid(numbers[i] * block_size)
    }

    invariant every j in 0..blocks.size {
      every i in 0..j { numbers[i] < numbers[j] }
    }

    invariant every number in 0..min(block * block_size, @size) {
      if grid.is_first_form(@grid(number), @width) { blocks.has(block_of(@grid(number), @free)) }
    }

    fullest = @forms(block * block_size + block_size - 1)
    emptiest = fullest[0] & ~@free
    proof block_is_bounded(self, block, fullest)
    if not has_form_before(fullest, emptiest) {
      blocks.push(emptiest)
      spec numbers = numbers + [block]
    }
  }

  prove every i in 0..blocks.size {
    @has(blocks[i]) and block_of(blocks[i], @free) == blocks[i]
  } by {
    block_starts(self, numbers[i])
  }

  prove every j in 0..blocks.size {
    every i in 0..j { @is_before(blocks[i], blocks[j]) }
  } by {
    blocks_are_in_order(self, numbers[i], numbers[j])
  }

  blocks
}

// Whether one block starts before another, and unless they're interleaved, ends before it too.
pub spec fn Region.is_before(self, block: Dots, other: Dots) -> Bool {
  block < other and (@is_interleaved or block + @free < other)
}

// A grid can't be kept if one of its forms comes earlier in the walk. If that one was kept, this
// one is too close to it, and if it wasn't, this one fails for the same reason.
inline fn has_form_before(forms: Forms, dots: Dots) -> Bool {
  claim result == any p in 0..8 { forms[p] < dots }

  which_forms(p => forms[p] < dots) != 0
}

// Returns the forms of the grid that has this number in the region.
inline fn Region.forms(self, number: Int) -> Forms {
  require 0 <= number < region_size
  claim are_forms_of(result, @layout, whole_number(@bottom_row, number))

  var forms: Forms = [0; orientation_count]
  proof no_dots_have_no_forms(@layout)
  for place in 0..digit_count {
    digit = digit_base * place + (number >> (digit_bits * place)) % digit_base
    spec before = forms
    forms = joined(forms, @digit_forms[digit])
    proof next_digit(@bottom_row, number, place)
    proof forms_join(
      forms,
      before,
      @digit_forms[digit],
      @layout,
      low_digits(@bottom_row, number, place),
      digit_value(@bottom_row, digit),
    )
  }

  forms
}

// Returns the forms of the grid that has the dots of both.
inline fn joined(a: Forms, b: Forms) -> Forms {
  claim every p in 0..8 { result[p] == a[p] | b[p] }

  var forms = a
  for p in 0..orientation_count { forms[p] |= b[p] }
  forms
}

// Sifts from each of these grids to the end of its block. Blocks that have nothing are left out.
pub fn Region.sift(self, set: FaceSet, starts: [Dots]) -> List<Sifted> {
  proved require @is_for(set), every start in starts { @has(start) }
  claim every block in result { block.is_from(self, set, starts) }
  claim @loses_none(set, starts, result)

  jobs = starts.chunks(starts.size.ceil_div(max_jobs)).list()
  prove every job in jobs {
    every start in job { starts.has(start) }
  }

  prove every start in starts {
    any job in jobs { job.has(start) }
  }

  found = parallel.map(jobs, job => @sift_in_turn(set, job))
  prove every i in 0..jobs.size { @loses_none(set, jobs[i], found[i]) }
  prove every i in 0..jobs.size {
    every block in found[i] { block.is_from(self, set, starts) }
  }

  found.flatten()
}

// Whether each grid that the set wants, from these starts on, is in what was found.
pub spec fn Region.loses_none(self, set: FaceSet, starts: [Dots], found: [Sifted]) -> Bool {
  every dots: Dots {
    if set.wants(dots) and @has(dots) and is_pending(dots, starts, @free) {
      any block in found { block.holds(dots, @free) }
    }
  }
}

fn Region.sift_in_turn(self, set: FaceSet, starts: [Dots]) -> List<Sifted> {
  proved require @is_for(set), every start in starts { @has(start) }
  claim every block in result { block.is_from(self, set, starts) }
  claim @loses_none(set, starts, result)

  var sieve = Sieve.new(), found = List<Sifted>()
  for done, start in starts {
    invariant every block in found { block.is_from(self, set, starts) }
    invariant @loses_none(set, starts[..done], found)

    sifted = @sift_block(set, start, edit sieve)
    if not sifted.candidates.is_empty() { found.push(sifted) }
  }

  found
}

inline fn Region.sift_block(self, set: FaceSet, start: Dots, edit sieve: Sieve) -> Sifted {
  proved require @is_for(set), @has(start)
  claim result.is_from(self, set, [start])
  claim result.stopped_at is none or result.candidates.size > 0
  claim every dots: Dots {
    if set.wants(dots) and @has(dots) and leads_to(start, dots, @free) { result.holds(dots, @free) }
  } by {
    grid_has_number(self, dots)
    numbers_keep_order(self, @number(start), @number(dots))
  }

  number = @number(start)
  proof grid_has_number(self, start)
  sieve.mark(@centers, u16(number / block_size), set.spacing - 1, @plan.effort)
  prove every later in number..@end_of_block(number) {
    if set.wants(@grid(later)) { sieve.is_survivor(later % block_size) }
  } by {
    wanted_grid_is_missed(self, set, later)
  }

  @check_survivors(set, sieve, number)
}

// Returns a grid's number in the region.
fn Region.number(self, dots: Dots) -> Int {
  claim never panics
  claim 0 <= result < region_size

  Int(@layout.number(dots) % region_size)
}

simd fn Region.check_survivors(self, set: FaceSet, sieve: Sieve, start: Size) -> Sifted {
  proved require @is_for(set), start < @size
  proved require every number in start..@end_of_block(start) {
    if set.wants(@grid(number)) { sieve.is_survivor(number % block_size) }
  }

  claim result.is_from(self, set, [@grid(start)])
  claim result.stopped_at is none or result.candidates.size > 0
  claim every number in start..@end_of_block(start) {
    if set.wants(@grid(number)) { result.holds(@grid(number), @free) }
  }

  simd512.enable()

  // Beyond this many, it's quicker to keep some and sift again.
  max_candidates = 32 + set.faces.size / 4
  base = start - start % block_size
  var candidates = List<Dots>(), at = start % block_size
  while sieve.next_survivors(at) is some((first, survivors)) and base + first < @size {
    invariant start <= base + at <= @end_of_block(start) and (base + at == start or at % 64 == 0)

    spec var done = max(base + at, base + first)
    proof checking_skips(self, set, candidates, start, base + at, done)
    at = first + 64
    shared_forms = @forms(base + first)
    var left = survivors
    while left != 0 {
      invariant max(start, base + first) <= done <= base + at
        and @has_checked(set, candidates, start, done)
      invariant every k in 0..64 {
        has_bit(left, k) == (base + first + k >= done and sieve.is_survivor(first + k))
      }

      k = masks.first_set_bit(left)
      left = masks.clear_first_set_bit(left)
      forms = joined(shared_forms, @digit_forms[k])
      spec number = base + first + k
      proof last_digit(self, base + first, k, forms, shared_forms)
      prove every skipped in done..number { not set.wants(@grid(skipped)) } by {
        prove skipped % block_size == first + (skipped - base - first)
      }

      spec done = number + 1
      if not is_candidate(set, forms) { continue }

      proof checking_finds(self, set, candidates, start, number)
      if candidates.size == max_candidates {
        proof checking_stops(self, set, candidates, start, number)
        return Sifted { candidates, stopped_at: forms[0] }
      }

      candidates.push(forms[0])
    }

    prove every skipped in done..base + at { not set.wants(@grid(skipped)) } by {
      prove not has_bit(left, skipped - base - first)
    }

    proof checking_skips(self, set, candidates, start, done, base + at)
  }

  proof checking_ends(self, set, candidates, start)
  Sifted { candidates }
}

inline fn is_candidate(set: FaceSet, forms: Forms) -> Bool {
  proved require is_face(forms, set.width)
  claim result == set.wants(forms[0]) by { unfold set.wants(forms[0]) }
  claim if result { set.is_clear(forms[0]) }

  (dots, spacing) = (forms[0], u64(set.spacing))
  too_close = which_forms(p => u64(distance(dots, forms[p])) < spacing)
  prove (too_close == 1) == every p in 0..8 { has_bit(too_close, p) == (p == 0) } by bits
  too_close == 1
    and not has_form_before(forms, dots)
    and not set.has_form_near(dots, set.spacing - 1)
}
