// A long stretch of the walk, and the forms that reach into it. It finds the grids there that could
// be kept: the sieve rules out nearly all the others, and its survivors are checked one by one.
import parallel
import cpu/simd512
import ./faces { FaceSet, Spacing }
import ./grid { Dots, Forms, Width, distance, orientation_count, row_stride, which_forms }
import ./layout { Layout }
import ./sieve { Centers, Effort, Radius, Sieve, block_size }

// A region is the 6 by 6 grids that share a bottom row, or all the grids of a smaller size.
const region_bits = 30
pub const region_size = 1 << region_bits

const max_jobs = 32

pub type Region {
  // Whether its blocks' grids are mixed together in the walk, so that all must be sifted at once.
  pub readonly is_interleaved: Bool,
  bottom_row: Int,
  size: Int,
  layout: Layout,
  plan: Plan,
  centers: Centers,
  // For each base-64 digit of a grid's number in the region, the forms of the dots that it stands
  // for. The highest digit's include the bottom row.
  digit_forms: List<Forms>,
}

// The sieve is only given the forms whose bottom row differs from the region's in this few places.
data Plan { bottom_distance: u64, effort: Effort }

// A block's grids that fit the set, in order. It has none from `stopped_at` on.
pub data Sifted { candidates: List<Dots>, stopped_at: Dots? = none }

pub spec fn Sifted.is_clear_of(self, set: FaceSet) -> Bool {
  every dots in @candidates { set.is_clear(dots) }
}

// It has no forms until they're added.
pub fn Region.new(set: FaceSet, bottom_row: Int) -> Region {
  is_interleaved = is_worth_interleaving(set, bottom_row)
  layout = Layout { width: set.width, is_middle_first: is_interleaved }
  digit_forms = List.filled_by(5 * 64, i => {
    above = if i / 64 == 4 { bottom_row * region_size } else { 0 }
    grid.all_forms(layout.dots(u64(above + ((i % 64) << (6 * (i / 64))))), set.width)
  })

  Region {
    is_interleaved,
    bottom_row,
    size: 1 << min(set.width * set.width, region_bits),
    layout,
    plan: plan_for(set.width, set.spacing),
    centers: Centers.new(),
    digit_forms,
  }
}

// A block that varies only the middle cells has nearly all of its edges fixed, so it's more often
// plain that its grids have been seen in another orientation. That pays late in the walk, when most
// grids have been seen before and new faces are rare.
fn is_worth_interleaving(set: FaceSet, bottom_row: Int) -> Bool {
  bottom_row >= 4
    and set.faces.count(face => Int(face[0] >> (5 * row_stride)) >= bottom_row - 4) <= 64
}

// These were the quickest when measured. Any plan gives the same faces.
table plan_for(width: Width, spacing: Spacing) -> Plan {
  _ | 1..=2   => Plan { bottom_distance: 0, effort: Effort { min_reach: 0, steps: 1 } }
  _ | 3..=4   => Plan { bottom_distance: 1, effort: Effort { min_reach: 1, steps: 2 } }
  _ | 5..=7   => Plan { bottom_distance: 1, effort: Effort { min_reach: 2, steps: 3 } }
  6 | 8..=9   => Plan { bottom_distance: 2, effort: Effort { min_reach: 3, steps: 3 } }
  6 | 10..=11 => Plan { bottom_distance: 2, effort: Effort { min_reach: 4, steps: 4 } }
  6 | 12..=13 => Plan { bottom_distance: 3, effort: Effort { min_reach: 5, steps: 4 } }
  6 | 14..=15 => Plan { bottom_distance: 4, effort: Effort { min_reach: 6, steps: 4 } }
  _ | _       => Plan { bottom_distance: 4, effort: Effort { min_reach: 3, steps: 6 } }
}

// Takes account of faces that have been kept.
pub simd fn Region.add(edit self, faces: [Forms]) {
  simd512.enable()
  (bottom_row, limit) = (u64(@bottom_row), @plan.bottom_distance)
  for face in faces {
    numbers = @layout.numbers(face)
    var near = which_forms(p => u64(distance(numbers[p] >> region_bits, bottom_row)) <= limit)
    while near != 0 {
      number = numbers[near.trailing_zeros()]
      near &= near - 1

      // To the sieve, the region's bottom row is 0, and a form's has a bit for each difference.
      differences = (u64(1) << distance(number >> region_bits, bottom_row)) - 1
      @centers.add(number % region_size + differences * region_size)
    }
  }
}

// Returns the first grid of each block that's worth sifting.
pub simd fn Region.blocks(self) -> List<Dots> {
  simd512.enable()
  free = @layout.dots(block_size - 1)
  var blocks = List<Dots>()
  for first in 0..@size by block_size {
    fullest = @forms(first + block_size - 1)
    emptiest = fullest[0] & ~free
    if not has_form_before(fullest, emptiest) { blocks.push(emptiest) }
  }

  blocks
}

// A grid can't be kept if one of its forms comes earlier in the walk. If that one was kept, this
// one is too close to it, and if it wasn't, this one fails for the same reason.
inline fn has_form_before(forms: Forms, dots: Dots) -> Bool {
  which_forms(p => forms[p] < dots) != 0
}

// Returns the forms of the grid that has this number in the region.
inline fn Region.forms(self, number: Int) -> Forms {
  require 0 <= number < region_size

  var forms: Forms = [0; orientation_count]
  for place in 0..5 {
    forms = joined(forms, @digit_forms[64 * place + (number >> (6 * place)) % 64])
  }

  forms
}

// Returns the forms of the grid that has the dots of both.
inline fn joined(a: Forms, b: Forms) -> Forms {
  var forms = a
  for p in 0..orientation_count { forms[p] |= b[p] }
  forms
}

// Sifts from each of these grids to the end of its block. Blocks that have nothing are left out.
pub fn Region.sift(self, set: FaceSet, starts: [Dots]) -> List<Sifted> {
  claim every block in result { block.is_clear_of(set) }

  jobs = starts.chunks(starts.size.ceil_div(max_jobs)).list()
  parallel.map(jobs, job => @sift_in_turn(set, job)).flatten()
}

fn Region.sift_in_turn(self, set: FaceSet, starts: [Dots]) -> List<Sifted> {
  claim every block in result { block.is_clear_of(set) }

  var sieve = Sieve.new(), found = List<Sifted>()
  for start in starts {
    number = Int(@layout.number(start) % region_size)
    sieve.mark(@centers, u16(number / block_size), set.spacing - 1, @plan.effort)
    sifted = @check_survivors(set, sieve, number)
    if not sifted.candidates.is_empty() { found.push(sifted) }
  }

  found
}

simd fn Region.check_survivors(self, set: FaceSet, sieve: Sieve, start: Size) -> Sifted {
  claim result.is_clear_of(set)

  simd512.enable()

  // Beyond this many, it's quicker to keep some and sift again.
  max_candidates = 32 + set.faces.size / 4
  (spacing, base) = (u64(set.spacing), start - start % block_size)
  var candidates = List<Dots>(), at = start % block_size
  while sieve.next_survivors(at) is some((first, survivors)) and base + first < @size {
    at = first + 64
    shared_forms = @forms(base + first)
    var left = survivors
    while left != 0 {
      forms = joined(shared_forms, @digit_forms[left.trailing_zeros()])
      left &= left - 1
      dots = forms[0]
      is_lopsided = which_forms(p => u64(distance(dots, forms[p])) < spacing) == 1
      if not is_lopsided or has_form_before(forms, dots) { continue }
      if set.has_form_near(dots, set.spacing - 1) { continue }
      if candidates.size == max_candidates { return Sifted { candidates, stopped_at: dots } }
      candidates.push(dots)
    }
  }

  Sifted { candidates }
}
