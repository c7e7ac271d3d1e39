// A long stretch of the walk, and the forms that reach into it. It finds the grids there that could
// be kept: the sieve rules out nearly all the others, and its survivors are checked one by one.
import parallel
import cpu/simd512
import ./faces { FaceSet, Spacing }
import ./grid { Dots, Forms, Width, distance, row_stride, which_forms }
import ./layout { Layout }
import ./sieve { Centers, Effort, Sieve, block_size }

// The grids that share a bottom row of 6 by 6.
const bottom_row_grids = 1 << 30

// The middle 4 by 4 cells, and the two above them. A block that varies only these has nearly all of
// its edges fixed, so it's far more often plain that its grids have been seen in another
// orientation.
const middle_cells: Dots = 0x1e_1e1e_1e0c

pub type Region {
  // It has this many grids, a power of two, from number `first` on.
  pub readonly size: Int,
  first: Int,
  // Whether its blocks' grids are mixed together in the walk, so that all must be sifted at once.
  pub readonly is_interleaved: Bool,
  width: Width,
  radius: Int,
  effort: Effort,
  layout: Layout,
  centers: Centers,
  // The forms of grids 0 to 63. Any other grid's are these, joined to those of a multiple of 64.
  low_forms: List<Forms>,
}

// A block's grids that fit the set, in order. It has none from `stopped_at` on.
pub data Sifted { candidates: List<Dots>, stopped_at: Dots? = none }

// Returns the region that starts at the grid with this number.
pub fn Region.new(set: FaceSet, first: Int) -> Region {
  size = 1 << min(set.width * set.width, if set.spacing <= 8 and set.width == 6 { 24 } else { 30 })
  is_interleaved = size == bottom_row_grids and is_worth_interleaving(set, first / size)
  layout = Layout.new(set.width, if is_interleaved { middle_cells } else { 0 })
  var region = Region {
    size,
    first,
    is_interleaved,
    width: set.width,
    radius: set.spacing - 1,
    effort: effort_for(set.width, set.spacing),
    low_forms: List.filled_by(64, i => grid.all_forms(layout.dots(u64(i)), set.width)),
    layout,
    centers: Centers.new(),
  }

  parts = parallel.map(set.faces.chunks(512).list(), faces => {
    var centers = Centers.new()
    add_reaching(
      faces,
      region.layout,
      first,
      region.size,
      region.radius - region.effort.min_reach,
      edit centers,
    )
    centers
  })

  for part in parts { region.centers.extend(part) }
  region
}

// It pays late in the walk, when most grids have been seen before and new faces are rare.
fn is_worth_interleaving(set: FaceSet, bottom_row: Int) -> Bool {
  bottom_row >= 4
    and set.faces.count(face => Int(face[0] >> (5 * row_stride)) >= bottom_row - 4) <= 64
}

// These were the quickest when measured. Any effort gives the same faces.
table effort_for(width: Width, spacing: Spacing) -> Effort {
  _ | 1..=2   => Effort { min_reach: 0, steps: 1 }
  _ | 3..=4   => Effort { min_reach: 1, steps: 2 }
  6 | 5..=6   => Effort { min_reach: 2, steps: 3 }
  6 | 7       => Effort { min_reach: 2, steps: 3 }
  6 | 8..=9   => Effort { min_reach: 3, steps: 3 }
  6 | 10..=11 => Effort { min_reach: 4, steps: 4 }
  6 | 12..=13 => Effort { min_reach: 5, steps: 4 }
  6 | 14..=15 => Effort { min_reach: 6, steps: 4 }
  6 | _       => Effort { min_reach: 6, steps: 5 }
  _ | _       => sieve.full_effort
}

// Takes account of faces that have just been kept.
pub fn Region.add(edit self, faces: [Forms]) {
  add_reaching(faces, @layout, @first, @size, @radius - @effort.min_reach, edit @centers)
}

// Adds the forms that are at most `furthest` from the nearest grid of a region.
simd fn add_reaching(
  faces: [Forms],
  layout: Layout,
  first: Int,
  size: Int,
  furthest: Int,
  edit centers: Centers,
) {
  simd512.enable()
  (base, fixed, limit) = (u64(first), ~u64(size - 1), u64(furthest))
  for face in faces {
    numbers = layout.numbers(face)
    var near = which_forms(p => u64(distance(numbers[p] & fixed, base)) <= limit)
    while near != 0 {
      centers.add(numbers[near.trailing_zeros()])
      near &= near - 1
    }
  }
}

// Returns the first grid of each block that's worth sifting.
// A block is skipped if each of its grids is a form of an earlier grid. If that one was kept, this
// one is too close to it, and if it wasn't, this one fails for the same reason.
pub simd fn Region.blocks(self) -> List<Dots> {
  simd512.enable()
  count = @size.ceil_div(block_size)
  fullest = List.filled_by(min(count, 64), i => @forms((i + 1) * block_size - 1))
  var blocks = List<Dots>()
  for block in 0..count by 64 {
    high = @forms(@first + block * block_size)
    for low in fullest {
      base = high[0] | (low[0] ^ fullest[0][0])
      if which_forms(p => high[p] | low[p] < base) == 0 { blocks.push(base) }
    }
  }

  blocks
}

fn Region.forms(self, number: Int) -> Forms { grid.all_forms(@layout.dots(u64(number)), @width) }

// Sifts from each of these grids to the end of its block. Blocks that have nothing are left out.
pub fn Region.sift(self, set: FaceSet, starts: [Dots]) -> List<Sifted> {
  jobs = starts.chunks(starts.size.ceil_div(32)).list()
  parallel.map(jobs, job => @sift_in_turn(set, job)).flatten()
}

fn Region.sift_in_turn(self, set: FaceSet, starts: [Dots]) -> List<Sifted> {
  var sieve = Sieve.new(), found = List<Sifted>()
  for start in starts {
    number = @layout.number(start)
    sieve.mark(@centers, u32(number / block_size), @radius, @effort)
    sifted = @check_survivors(set, sieve, Int(number))
    if not sifted.candidates.is_empty() { found.push(sifted) }
  }

  found
}

simd fn Region.check_survivors(self, set: FaceSet, sieve: Sieve, start: Int) -> Sifted {
  simd512.enable()

  // Beyond this many, it's quicker to keep some and sift again.
  max_candidates = 32 + set.faces.size / 4
  (spacing, base) = (u64(set.spacing), start - start % block_size)
  var candidates = List<Dots>(), at = start % block_size
  while sieve.next_survivors(at) is some((first, survivors)) and base + first < @first + @size {
    at = first + 64
    high = @forms(base + first)
    var left = survivors
    while left != 0 {
      low = @low_forms[left.trailing_zeros()]
      left &= left - 1
      dots = high[0] | low[0]
      if which_forms(p => u64(distance(dots, high[p] | low[p])) < spacing) != 1 { continue }
      if set.has_form_near(dots, @radius) { continue }
      if candidates.size == max_candidates { return Sifted { candidates, stopped_at: dots } }
      candidates.push(dots)
    }
  }

  Sifted { candidates }
}
