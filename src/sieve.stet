// Finds the numbers in a block that differ in enough bits from every one of a list of centers.
//
// A block is the 2^18 numbers that share their high bits. Each has one bit in a map, which is
// marked if it's too close to a center. The low 9 bits of a number pick a bit in a line, which is
// one wide vector, and the next 9 pick the line.
//
// A center's high bits are some distance from the block's, and what's left of the radius is its
// reach. It marks a ball of radius `reach - steps` in each line that's `steps` bits from its own.
// All the centers' marks travel together, a step at a time, so a center only adds one ball to its
// own line before each step, however many numbers it rules out.
import masks
import cpu/simd512

const block_bits = 18
pub const block_size = 1 << block_bits

const line_bits = 9
const line_words = 8
const half_lines = 256
const max_steps = block_bits - line_bits
const max_radius = 31

// A strip is as many lines as fit in the registers.
const strip_lines = 16
const strip_count = half_lines / strip_lines
const all_strips: u16 = 0xffff

pub type Radius = Int where 0 <= it <= max_radius
pub type Steps = Int where 1 <= it <= max_steps

type Line = [u64; line_words]

// A step always leads from a line whose number has an even count of ones to one with an odd count,
// or back. So the map is made in halves, and line n is at n / 2 in its half.
type Half = [Line; half_lines]

// Where a center is in its half. `shape` is its word in the line, plus `line_words` times its
// reach.
type Seed { line: u8 = 0, bit: Bit = 0, shape: u8 = 0 }
type Bit = u8 where it < 64

// Up to 64 centers. Their seeds have no reach yet.
type Group { size: Size = 0, blocks: [u32; 64] = [0; 64], seeds: [Seed; 64] = [Seed {}; 64] }

pub type Centers { by_half: [List<Group>; 2] }

pub fn Centers.new() -> Centers { Centers { by_half: [[], []] } }

pub inline fn Centers.add(edit self, number: u64) {
  line = (number % block_size) >> line_bits
  edit groups = @by_half[line.count_ones() % 2]
  if groups.is_empty() or groups[groups.size - 1].size == 64 { groups.push(Group {}) }
  edit group = groups[groups.size - 1]
  group.blocks[group.size] = u32(number / block_size)
  group.seeds[group.size] = Seed {
    line: u8(line / 2),
    bit: u8(number % 64),
    shape: u8(number / 64 % line_words),
  }

  group.size += 1
}

pub fn Centers.extend(edit self, other: Centers) {
  for half in 0..2 { @by_half[half].extend(other.by_half[half]) }
}

// Short reaches and long journeys take most of the work, and rule out few numbers. A sieve that
// leaves them out lets some extra numbers through, but never loses one.
pub data Effort { min_reach: Radius, steps: Steps }

pub const full_effort = Effort { min_reach: 0, steps: max_steps }

// The map of one block at a time.
pub type Sieve {
  // The even half, the odd half, and a spare one.
  maps: [Half; 3] = [[[0; line_words]; half_lines]; 3],
  // For each half, a bit for each strip that may have a survivor. The other strips hold nonsense.
  open: [u16; 2] = [0, 0],
  seeds: [List<Seed>; 2] = [[], []],
}

pub inline fn Sieve.new() -> Sieve { Sieve {} }

// Marks the numbers in a block that are at most `radius` from a center.
pub fn Sieve.mark(edit self, centers: Centers, block: u32, radius: Radius, effort: Effort) {
  require effort.min_reach <= radius

  for half in 0..2 {
    find_seeds(centers.by_half[half], block, radius, effort.min_reach, edit @seeds[half])
  }

  // Both halves are made in the same two maps, since three would overflow the fastest cache.
  @open[0] = @mark_half(0, effort.steps)
  for_each_strip(@open[0], strip => {
    for line in strip * strip_lines..(strip + 1) * strip_lines { @maps[0][line] = @maps[1][line] }
  })

  @open[1] = @mark_half(1, effort.steps)
}

// Leaves one half's marks in `maps[1]`, and returns its open strips.
fn Sieve.mark_half(edit self, half: Int, steps: Steps) -> u16 {
  clear(edit @maps[1 + steps % 2])
  for left in reverse 2..steps + 1 {
    @maps[..].edit_two(1 + left % 2, 2 - left % 2, (from, to) => {
      plant(@seeds[(half + left) % 2], left, edit from)
      take_step(from, all_strips, edit to)
    })
  }

  @maps[..].edit_two(2, 1, (from, to) => {
    plant(@seeds[1 - half], 1, edit from)
    open = open_after_step(from, all_strips)
    if open != 0 {
      take_step(from, open, edit to)
      plant(@seeds[half], 0, edit to)
    }

    open
  })
}

// Finds the next survivors in the block that was last marked, from place `start` in it on. Returns
// a multiple of 64, and a bit for each survivor among the 64 places from there.
pub simd fn Sieve.next_survivors(self, start: Size) -> (Size, u64)? {
  simd512.enable()
  var line = start >> line_bits
  while line < 2 * half_lines {
    (half, strip) = (line.count_ones() % 2, line / 2 / strip_lines)
    if ((@open[0] | @open[1]) >> strip) & 1 == 0 {
      line = 2 * strip_lines * (strip + 1)
      continue
    }

    var words = open_words(@maps[half][line / 2]) * u8((@open[half] >> strip) & 1)
    while words != 0 {
      word = words.trailing_zeros()
      words &= words - 1
      first = (line << line_bits) + 64 * word
      if first + 64 <= start { continue }
      survivors = ~@maps[half][line / 2][word] & (u64.max_value() <<% max(start - first, 0))
      if survivors != 0 { return (first, survivors) }
    }

    line += 1
  }

  none
}

// Lists the centers that reach a block.
simd fn find_seeds(
  groups: [Group],
  block: u32,
  radius: Radius,
  min_reach: Radius,
  edit seeds: List<Seed>,
) {
  simd512.enable()
  seeds.clear()
  furthest = u32(radius - min_reach)
  for group in groups {
    var near = masks.bitmask_x64(k => u32((group.blocks[k] ^ block).count_ones()) <= furthest)
    near &= u64.max_value() >> (64 - group.size)
    for _ in 0..near.count_ones() {
      k = near.trailing_zeros()
      near &= near - 1
      reach = radius - (group.blocks[k] ^ block).count_ones()
      seed = group.seeds[k]
      seeds.push(Seed { ..seed, shape: u8(seed.shape + line_words * reach) })
    }
  }
}

simd fn clear(edit map: Half) {
  simd512.enable()
  for edit line in map { line = [0; line_words] }
}

// Adds each center's ball for the lines that are `steps` away.
simd fn plant(seeds: [Seed], steps: Int, edit map: Half) {
  require 0 <= steps <= max_steps

  simd512.enable()
  shapes = ball_shapes[line_words * (max_steps - steps)..][..line_words * (max_radius + 1)]
  for seed in seeds {
    (balls, sizes) = (word_balls[seed.bit], shapes[seed.shape])
    var ball: Line = [0; line_words]
    for k in 0..line_words { ball[k] = balls[Int(sizes[k])] }
    edit line = map[seed.line]
    for k in 0..line_words { line[k] |= ball[k] }
  }
}

// Gives each line in these strips the marks of its nine neighbors.
simd fn take_step(from: Half, strips: u16, edit to: Half) {
  simd512.enable()
  for_each_strip(strips, strip => step_strip(from, strip, (i, line) => {
    to[strip * strip_lines + i] = line
  }))
}

// Returns those of the strips that would still have a gap after a step.
simd fn open_after_step(from: Half, strips: u16) -> u16 {
  simd512.enable()
  var open: u16 = 0
  for_each_strip(strips, strip => {
    var common = [u64.max_value(); line_words]
    step_strip(from, strip, (_, line) => {
      for k in 0..line_words { common[k] &= line[k] }
    })

    open |= u16(Int(open_words(common) != 0)) << strip
  })

  open
}

inline fn step_strip(from: Half, strip: Int, visit: fn(Int, Line)) {
  require 0 <= strip < strip_count

  var own = [[u64(0); line_words]; strip_lines]
  for i in 0..strip_lines { own[i] = from[strip * strip_lines + i] }
  for i in 0..strip_lines {
    var line: Line = [0; line_words]
    for k in 0..line_words {
      line[k] = own[i][k]
        | own[i ^ 1][k]
        | own[i ^ 2][k]
        | own[i ^ 4][k]
        | own[i ^ 8][k]
        | from[(strip ^ 1) * strip_lines + i][k]
        | from[(strip ^ 2) * strip_lines + i][k]
        | from[(strip ^ 4) * strip_lines + i][k]
        | from[(strip ^ 8) * strip_lines + i][k]
    }

    visit(i, line)
  }
}

inline fn for_each_strip(strips: u16, visit: fn(Int)) {
  var left = strips
  while left != 0 {
    visit(left.trailing_zeros())
    left &= left - 1
  }
}

// Returns a bit for each word that has a gap.
inline fn open_words(line: Line) -> u8 {
  var open: u8 = 0
  for k in 0..line_words {
    open |= if line[k] != u64.max_value() { u8(1) << k } else { 0 }
  }

  open
}

// `word_balls[center][size]` marks the 6-bit numbers that are less than `size` from `center`.
const word_balls = make_word_balls()
type BallSize = u64 where it < 8

fn make_word_balls() -> [[u64; 8]; 64] {
  var balls = [[u64(0); 8]; 64]
  for center in 0..64 {
    for bit in 0..64 {
      for size in (center ^ bit).count_ones() + 1..8 { balls[center][size] |= u64(1) << bit }
    }
  }

  balls
}

// The size of a ball in each word of a line, for each radius from `-max_steps` up, and each word
// that its center may be in.
const ball_shapes = make_ball_shapes()

fn make_ball_shapes() -> List<[BallSize; line_words]> {
  List.filled_by(line_words * (max_steps + max_radius + 1), shape => {
    (radius, word) = (shape / line_words - max_steps, shape % line_words)
    var sizes: [BallSize; line_words] = [0; line_words]
    for k in 0..line_words {
      sizes[k] = u64((radius + 1 - (word ^ k).count_ones()).clamp(0, 7))
    }

    sizes
  })
}
