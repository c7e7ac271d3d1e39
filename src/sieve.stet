// Finds the numbers in a block that differ in enough bits from every one of a list of centers.
//
// A block is the 2^18 numbers that share their high bits. Each has one bit in a map, which is
// marked if it's too close to a center. The low 9 bits of a number pick a bit in a line, which is
// one wide vector, and the next 9 pick the line.
//
// A center's high bits are some distance from the block's, and what's left of the radius is its
// reach. It marks a ball of radius `reach - steps` in each line that's `steps` bits from its own.
// All the centers' marks travel together, a step at a time, so a center only adds one ball to its
// own line before each step, however many numbers it rules out.
import masks
import cpu/simd512

const block_bits = 18
pub const block_size = 1 << block_bits

const line_bits = 9
const line_words = 8
const half_lines = 256
const max_steps = block_bits - line_bits
const max_radius = 31

// A strip is as many lines as fit in the registers.
const strip_lines = 16
const strip_count = half_lines / strip_lines
const all_strips: u16 = 0xffff

// Fewer seeds than this are quicker to move one by one than by stepping a whole half.
const few_seeds = 48

pub type Radius = Int where 0 <= it <= max_radius
pub type Steps = Int where 1 <= it <= max_steps

type Line = [u64; line_words]

// A step always leads from a line whose number has an even count of ones to one with an odd count,
// or back. So the map is made in halves, and line n is at n / 2 in its half.
type Half = [Line; half_lines]

// A center's place and reach. From the lowest byte up, it has the bit in the word, the line in the
// half, and the shape, which is the word in the line plus `line_words` times the reach.
type Seed = u32
const unit_of_reach: Seed = line_words << 16

// Up to 64 centers. Their seeds have no reach yet.
type Group { blocks: [u16; 64] = [0; 64], seeds: [Seed; 64] = [0; 64] }
type Shelf { size: Size = 0, groups: List<Group> = [] }

pub type Centers { by_half: [Shelf; 2] }

pub fn Centers.new() -> Centers { Centers { by_half: [Shelf {}, Shelf {}] } }

pub inline fn Centers.add(edit self, number: u64) {
  require number < block_size << 16

  line = (number % block_size) >> line_bits
  edit shelf = @by_half[line.count_ones() % 2]
  if shelf.size % 64 == 0 { shelf.groups.push(Group {}) }
  edit group = shelf.groups[shelf.size / 64]
  group.blocks[shelf.size % 64] = u16(number / block_size)
  group.seeds[shelf.size % 64] =
    u32((number % 64) | ((line / 2) << 8) | ((number / 64 % line_words) << 16))
  shelf.size += 1
}

// Short reaches and long journeys take most of the work, and rule out few numbers. A sieve that
// leaves them out lets some extra numbers through, but never loses one.
pub data Effort { min_reach: Radius, steps: Steps }

// The map of one block at a time.
pub type Sieve {
  // The even half, the odd half, and a spare one.
  maps: [Half; 3] = [[[0; line_words]; half_lines]; 3],
  // A bit for each line that has a survivor. The other lines may hold anything.
  open: [u64; 8] = [0; 8],
  seeds: [List<Seed>; 2] = [[], []],
}

pub inline fn Sieve.new() -> Sieve { Sieve {} }

// Marks the numbers in a block that are at most `radius` from a center.
pub fn Sieve.mark(edit self, centers: Centers, block: u16, radius: Radius, effort: Effort) {
  require effort.min_reach <= radius

  for half in 0..2 {
    find_seeds(centers.by_half[half], block, radius, effort.min_reach, edit @seeds[half])
  }

  @open = [0; 8]
  for half in 0..2 {
    strips = @mark_half(half, effort.steps)
    if strips != 0 { @note_open_lines(half, strips) }
  }
}

// Returns a bit for each strip of one half that may have a survivor, and leaves their marks in
// `maps[1]`. Both halves are made in the same two maps, since three would overflow the fastest
// cache.
fn Sieve.mark_half(edit self, half: Int, steps: Steps) -> u16 {
  first_seeds = @seeds[(half + steps) % 2]
  is_sparse = first_seeds.size < few_seeds and steps > 1
  whole_steps = steps - Int(is_sparse)
  clear(edit @maps[1 + whole_steps % 2])
  if is_sparse {
    plant_around(first_seeds, steps, edit @maps[1 + whole_steps % 2])
  }

  for left in reverse 2..whole_steps + 1 {
    @maps[..].edit_two(1 + left % 2, 2 - left % 2, (from, to) => {
      plant(@seeds[(half + left) % 2], left, edit from)
      take_step(from, all_strips, edit to)
    })
  }

  @maps[..].edit_two(2, 1, (from, to) => {
    plant(@seeds[1 - half], 1, edit from)
    open = open_after_step(from, all_strips)
    if open != 0 {
      take_step(from, open, edit to)
      plant(@seeds[half], 0, edit to)
    }

    open
  })
}

simd fn Sieve.note_open_lines(edit self, half: Int, strips: u16) {
  simd512.enable()
  for_each_bit(strips, strip => {
    var open: u16 = 0
    for i in 0..strip_lines {
      open |= u16(Int(open_words(@maps[1][strip * strip_lines + i]) != 0)) << i
    }

    for_each_bit(open, i => {
      at = strip * strip_lines + i
      line = 2 * at + (at.count_ones() + half) % 2
      @open[line / 64] |= u64(1) << (line % 64)
      if half == 0 { @maps[0][at] = @maps[1][at] }
    })
  })
}

// Finds the next survivors in the block that was last marked, from place `start` in it on. Returns
// a multiple of 64, and a bit for each survivor among the 64 places from there.
pub inline fn Sieve.next_survivors(self, start: Size) -> (Size, u64)? {
  var line = start >> line_bits
  while line < 2 * half_lines {
    ahead = @open[line / 64] >> (line % 64)
    if ahead == 0 {
      line = (line / 64 + 1) * 64
      continue
    }

    line += ahead.trailing_zeros()
    marks = @maps[line.count_ones() % 2][line / 2]
    var words = open_words(marks)
    while words != 0 {
      word = words.trailing_zeros()
      words &= words - 1
      first = (line << line_bits) + 64 * word
      if first + 64 <= start { continue }
      survivors = ~marks[word] & (u64.max_value() <<% max(start - first, 0))
      if survivors != 0 { return (first, survivors) }
    }

    line += 1
  }

  none
}

// Lists the centers that reach a block.
simd fn find_seeds(
  shelf: Shelf,
  block: u16,
  radius: Radius,
  min_reach: Radius,
  edit seeds: List<Seed>,
) {
  simd512.enable()
  seeds.clear()
  furthest = u8(radius - min_reach)
  var distances = [u8(0); 64]
  for index, group in shelf.groups {
    for k in 0..64 { distances[k] = u8((group.blocks[k] ^ block).count_ones()) }
    var near = masks.bitmask_x64(k => distances[k] <= furthest)
    near &= u64.max_value() >> max(64 * index + 64 - shelf.size, 0)
    while near != 0 {
      k = near.trailing_zeros()
      near &= near - 1
      seeds.push(group.seeds[k] + (u32(radius) - u32(distances[k])) * unit_of_reach)
    }
  }
}

simd fn clear(edit map: Half) {
  simd512.enable()
  for edit line in map { line = [0; line_words] }
}

// Adds each center's ball for the lines that are `steps` away.
simd fn plant(seeds: [Seed], steps: Int, edit map: Half) {
  simd512.enable()
  for_each_ball(seeds, steps, (line, ball) => add_marks(edit map[line], ball))
}

// Plants and takes the first step in one go, which is quicker if the seeds are few.
simd fn plant_around(seeds: [Seed], steps: Int, edit map: Half) {
  simd512.enable()
  for_each_ball(seeds, steps, (line, ball) => {
    for bit in 0..max_steps { add_marks(edit map[line ^ ((1 << bit) / 2)], ball) }
  })
}

inline fn for_each_ball(seeds: [Seed], steps: Int, visit: fn(Int, Line)) {
  require 0 <= steps <= max_steps

  shapes = ball_shapes[line_words * (max_steps - steps)..][..line_words * (max_radius + 1)]
  for seed in seeds {
    (balls, sizes) = (word_balls[seed % 64], shapes[seed >> 16])
    var ball: Line = [0; line_words]
    for k in 0..line_words { ball[k] = balls[Int(sizes[k])] }
    visit(Int((seed >> 8) % half_lines), ball)
  }
}

inline fn add_marks(edit line: Line, marks: Line) {
  for k in 0..line_words { line[k] |= marks[k] }
}

// Gives each line in these strips the marks of its nine neighbors.
simd fn take_step(from: Half, strips: u16, edit to: Half) {
  simd512.enable()
  for_each_bit(strips, strip => step_strip(from, strip, (i, line) => {
    to[strip * strip_lines + i] = line
  }))
}

// Returns those of the strips that would still have a gap after a step.
simd fn open_after_step(from: Half, strips: u16) -> u16 {
  simd512.enable()
  var open: u16 = 0
  for_each_bit(strips, strip => {
    var common = [u64.max_value(); line_words]
    step_strip(from, strip, (_, line) => {
      for k in 0..line_words { common[k] &= line[k] }
    })

    open |= u16(Int(open_words(common) != 0)) << strip
  })

  open
}

inline fn step_strip(from: Half, strip: Int, visit: fn(Int, Line)) {
  require 0 <= strip < strip_count

  var own = [[u64(0); line_words]; strip_lines]
  for i in 0..strip_lines { own[i] = from[strip * strip_lines + i] }
  for i in 0..strip_lines {
    var line: Line = [0; line_words]
    for k in 0..line_words {
      line[k] = own[i][k]
        | own[i ^ 1][k]
        | own[i ^ 2][k]
        | own[i ^ 4][k]
        | own[i ^ 8][k]
        | from[(strip ^ 1) * strip_lines + i][k]
        | from[(strip ^ 2) * strip_lines + i][k]
        | from[(strip ^ 4) * strip_lines + i][k]
        | from[(strip ^ 8) * strip_lines + i][k]
    }

    visit(i, line)
  }
}

inline fn for_each_bit(bits: u16, visit: fn(Int)) {
  var left = bits
  while left != 0 {
    visit(left.trailing_zeros())
    left &= left - 1
  }
}

// Returns a bit for each word that has a gap.
inline fn open_words(line: Line) -> u8 {
  var open: u8 = 0
  for k in 0..line_words {
    open |= if line[k] != u64.max_value() { u8(1) << k } else { 0 }
  }

  open
}

// `word_balls[center][size]` marks the 6-bit numbers that are less than `size` from `center`.
const word_balls = make_word_balls()
type BallSize = u64 where it < 8

fn make_word_balls() -> [[u64; 8]; 64] {
  var balls = [[u64(0); 8]; 64]
  for center in 0..64 {
    for bit in 0..64 {
      for size in (center ^ bit).count_ones() + 1..8 { balls[center][size] |= u64(1) << bit }
    }
  }

  balls
}

// The size of a ball in each word of a line, for each radius from `-max_steps` up, and each word
// that its center may be in.
const ball_shapes = make_ball_shapes()

fn make_ball_shapes() -> List<[BallSize; line_words]> {
  List.filled_by(line_words * (max_steps + max_radius + 1), shape => {
    (radius, word) = (shape / line_words - max_steps, shape % line_words)
    var sizes: [BallSize; line_words] = [0; line_words]
    for k in 0..line_words {
      sizes[k] = u64((radius + 1 - (word ^ k).count_ones()).clamp(0, 7))
    }

    sizes
  })
}
