// Finds the numbers in a block that differ in enough bits from every one of a list of centers.
//
// A block is the 2^18 numbers that share their high bits. Each has one bit in a map, which is
// marked if it's too close to a center. The low 9 bits of a number pick a bit in a line, which is
// one wide vector, and the next 9 pick the line.
//
// A center's high bits are some distance from the block's, and what's left of the radius is its
// reach. It marks a ball of radius `reach - steps` in each line that's `steps` bits from its own.
// All the centers' marks travel together, a step at a time, so a center only adds one ball to its
// own line before each step, however many numbers it rules out.
part proofs/sieve

import masks
import cpu/simd512
import ./proofs/words

const block_bits = 18
pub const block_size = 1 << block_bits

const line_bits = 9
const line_words = 8
const half_lines = 256
const max_steps = block_bits - line_bits
const max_radius = 31

// A strip is as many lines as fit in the registers.
const strip_lines = 16
const strip_count = half_lines / strip_lines
const all_strips: u16 = 0xffff

// Fewer seeds than this are quicker to move one by one than by stepping a whole half.
const few_seeds = 48

pub type Radius = Int where 0 <= it <= max_radius
pub type Steps = Int where 1 <= it <= max_steps

type Line = [u64; line_words]

// A step always leads from a line whose number has an even count of ones to one with an odd count,
// or back. So the map is made in halves, and line n is at n / 2 in its half.
type Half = [Line; half_lines]

// A center's place and reach. From the lowest byte up, it has the bit in the word, the line in the
// half, and the shape, which is the word in the line plus `line_words` times the reach.
type Seed = u32
const unit_of_reach: Seed = line_words << 16

// Up to 64 centers. Their seeds have no reach yet.
type Group { blocks: [u16; 64] = [0; 64], seeds: [Seed; 64] = [0; 64] }

type Shelf { size: Size = 0, groups: List<Group> = [] }
  claim @groups.size == (@size + 63) / 64
  claim every group in @groups {
    every seed in group.seeds { seed < unit_of_reach }
  }

pub type Centers { by_half: [Shelf; 2] }

// Whether a number is more than `radius` from every center.
pub spec fn Centers.miss(self, number: u32, radius: Int) -> Bool {
  opaque
  every half in 0..2 {
    @by_half[half].misses(half, u16(number / block_size), spot_at(number % block_size), radius)
  }
}

pub fn Centers.new() -> Centers {
  claim every number: u32 {
    every radius: Int { result.miss(number, radius) }
  }

  Centers { by_half: [Shelf {}, Shelf {}] }
}

pub inline fn Centers.add(edit self, center: u64) {
  require center < block_size << 16
  claim every number: u32 {
    every radius: Int {
      if (old self).miss(number, radius) and (u64(number) ^ center).count_ones() > radius {
        @miss(number, radius)
      }
    }
  } by {
    unfold @miss(number, radius)
    gap_is_distance(center, number)
  }

  half = ((center % block_size) >> line_bits).count_ones() % 2
  @by_half[half].add(u16(center / block_size), seed_for(center))
}

inline fn seed_for(center: u64) -> Seed {
  claim result < unit_of_reach

  line = (center % block_size) >> line_bits
  u32((center % 64) | ((line / 2) << 8) | ((center / 64 % line_words) << 16))
}

inline fn Shelf.add(edit self, block: u16, seed: Seed) {
  proved require seed < unit_of_reach
  claim @size == old @size + 1 and @center(old @size) == (block, seed)
  claim every i in 0..old @size { @center(i) == (old self).center(i) }

  if @size % 64 == 0 { @groups.push(Group {}) }
  edit group = @groups[@size / 64]
  group.blocks[@size % 64] = block
  group.seeds[@size % 64] = seed
  @size += 1
}

// Short reaches and long journeys take most of the work, and rule out few numbers. A sieve that
// leaves them out lets some extra numbers through, but never loses one.
pub data Effort { min_reach: Radius, steps: Steps }

// The map of one block at a time.
pub type Sieve {
  // The even half, the odd half, and a spare one.
  maps: [Half; 3] = [[[0; line_words]; half_lines]; 3],
  // A bit for each line that has a survivor. The other lines may hold anything.
  open: [u64; 8] = [0; 8],
  seeds: [List<Seed>; 2] = [[], []],
}

pub spec fn Sieve.is_survivor(self, place: Int) -> Bool {
  opaque
  0 <= place < block_size and @lets_through(spot_at(place))
}

pub inline fn Sieve.new() -> Sieve { Sieve {} }

// Marks the numbers in a block that are at most `radius` from a center.
pub fn Sieve.mark(edit self, centers: Centers, block: u16, radius: Radius, effort: Effort) {
  require effort.min_reach <= radius

  // It never rules out a number that's far from every center.
  claim every number: u32 {
    if number / block_size == block and centers.miss(number, radius) {
      @is_survivor(number % block_size)
    }
  }

  for half in 0..2 {
    find_seeds(centers.by_half[half], block, radius, effort.min_reach, edit @seeds[half])
  }

  @open = [0; 8]
  spec seeds = @seeds
  for half in 0..2 {
    invariant every spot: Spot {
      if spot.half() < half and is_missed(seeds, spot) { @lets_through(spot) }
    }

    strips = @mark_half(half, effort.steps)
    spec marked = self
    if strips != 0 { @note_open_lines(half, strips) }
    prove every spot: Spot {
      if spot.half() <= half and is_missed(seeds, spot) { @lets_through(spot) }
    } by {
      line_is_in_half(spot)
      words.gap_is_open(marked.maps[1][spot.line / 2][spot.word], spot.bit)
    }
  }
}

// Returns a bit for each strip of one half that may have a survivor, and leaves their marks in
// `maps[1]`. Both halves are made in the same two maps, since three would overflow the fastest
// cache.
fn Sieve.mark_half(edit self, half: Int, steps: Steps) -> u16 {
  proved require 0 <= half < 2
  claim @seeds == old @seeds and @open == old @open and @maps[0] == (old @maps)[0]
  claim every spot: Spot {
    if spot.half() == half and is_missed(@seeds, spot) {
      has_bit(result, spot.line / 2 / strip_lines) and not is_marked(@maps[1][spot.line / 2], spot)
    }
  }

  first_seeds = @seeds[(half + steps) % 2]
  is_sparse = first_seeds.size < few_seeds and steps > 1
  whole_steps = steps - Int(is_sparse)
  clear(edit @maps[1 + whole_steps % 2])
  if is_sparse {
    plant_around(first_seeds, steps, edit @maps[1 + whole_steps % 2])
  }

  for left in reverse 2..whole_steps + 1 {
    invariant every spot: Spot {
      if is_missed(@seeds, spot) {
        spares(@maps[2 - left % 2], (half + left - 1) % 2, left - 1, spot)
      }
    }

    @maps[..].edit_two(1 + left % 2, 2 - left % 2, (from, to) => {
      plant(@seeds[(half + left) % 2], left, edit from)
      take_step(from, all_strips, edit to)
      prove every spot: Spot {
        if is_missed(@seeds, spot) { spares(to, (half + left - 1) % 2, left - 1, spot) }
      } by {
        whole_step_spares(from, to, (half + left) % 2, left, spot)
      }
    })
  }

  @maps[..].edit_two(2, 1, (from, to) => {
    plant(@seeds[1 - half], 1, edit from)
    open = open_after_step(from, all_strips)
    prove every spot: Spot {
      if spot.half() == half and is_missed(@seeds, spot) {
        has_bit(open, spot.line / 2 / strip_lines)
          and not has_bit(stepped(from, spot.line / 2, spot.word), spot.bit)
      }
    } by {
      last_step_spares(from, spot)
    }

    if open != 0 {
      take_step(from, open, edit to)
      prove every spot: Spot {
        if spot.half() == half and is_missed(@seeds, spot) { spares(to, half, 0, spot) }
      } by {
        spared_at_last(to, spot)
      }

      plant(@seeds[half], 0, edit to)
    }

    prove every spot: Spot {
      if spot.half() == half and is_missed(@seeds, spot) { not is_marked(to[spot.line / 2], spot) }
    } by {
      spared_at_last(to, spot)
    }

    open
  })
}

simd fn Sieve.note_open_lines(edit self, half: Int, strips: u16) {
  proved require 0 <= half < 2
  claim @extends(old self, half)
  claim every at in 0..half_lines {
    if has_bit(strips, at / strip_lines) { @has_noted(half, at) }
  }

  simd512.enable()
  var left = strips
  while left != 0 {
    invariant every at in 0..half_lines {
      if has_bit(strips, at / strip_lines) and not has_bit(left, at / strip_lines) {
        @has_noted(half, at)
      }
    }

    strip = take_bit(edit left)
    spec before = self
    var open = open_lines(@maps[1], strip)
    while open != 0 {
      invariant @extends(before, half)
      invariant every at in strip * strip_lines..(strip + 1) * strip_lines {
        has_bit(open, at % strip_lines) or @has_noted(half, at)
      }

      @note_open_line(half, strip * strip_lines + take_bit(edit open))
    }
  }
}

// Returns a bit for each line of a strip that has a gap.
inline fn open_lines(map: Half, strip: Int) -> u16 {
  proved require 0 <= strip < strip_count
  claim every at in strip * strip_lines..(strip + 1) * strip_lines {
    if has_gap(map[at]) { has_bit(result, at % strip_lines) }
  }

  var open: u16 = 0
  for i in 0..strip_lines {
    open = with_bit_if(open, i, open_words(map[strip * strip_lines + i]) != 0)
  }

  open
}

inline fn Sieve.note_open_line(edit self, half: Int, at: Int) {
  proved require 0 <= half < 2, 0 <= at < half_lines
  claim @extends(old self, half) and @has_noted(half, at)

  line = line_number(at, half)
  @open[line / 64] |= u64(1) << (line % 64)
  if half == 0 { @maps[0][at] = @maps[1][at] }
}

// Returns the number of the line that's at this place in a half.
inline fn line_number(at: Int, half: Int) -> Int {
  require 0 <= at < half_lines, 0 <= half < 2
  claim never panics

  2 * at + (at.count_ones() + half) % 2
}

// Finds the next survivors in the block that was last marked, from place `start` in it on. Returns
// a multiple of 64, and a bit for each survivor among the 64 places from there.
pub inline fn Sieve.next_survivors(self, start: Size) -> (Size, u64)? {
  claim match result {
    some((first, survivors)) => first % 64 == 0
      and start - 64 < first < block_size
      and (every place in start..first { not @is_survivor(place) })
      and every k in 0..64 {
        has_bit(survivors, k) == (first + k >= start and @is_survivor(first + k))
      }
    none => every place in start..block_size { not @is_survivor(place) }
  }

  var line = start >> line_bits
  while line < 2 * half_lines {
    invariant line >= start / 512 and every place in start..line * 512 { not @is_survivor(place) }

    ahead = @open[line / 64] >> (line % 64)
    proof closed_lines_are_passed(self, line)
    if ahead == 0 {
      line = (line / 64 + 1) * 64
      continue
    }

    line += ahead.trailing_zeros()
    marks = @maps[line.count_ones() % 2][line / 2]
    var gaps = open_words(marks)
    spec var from = 0
    while gaps != 0 {
      invariant 0 <= from <= line_words
        and every place in start..line * 512 + 64 * from { not @is_survivor(place) }
      invariant every k in 0..line_words {
        has_bit(gaps, k) == (k >= from and marks[k] != u64.max_value())
      }

      word = gaps.trailing_zeros()
      proof words.lowest_of_8(gaps)
      proof full_words_are_passed(self, line, from, word)
      gaps &= gaps - 1
      spec from = word + 1
      first = (line << line_bits) + 64 * word
      if first + 64 <= start { continue }
      survivors = ~marks[word] & (u64.max_value() <<% max(start - first, 0))
      proof word_has_survivors(self, line, word, max(start - first, 0))
      prove every place in max(start, first)..first + 64 {
        has_bit(survivors, place - first) == @is_survivor(place)
      }

      if survivors != 0 { return (first, survivors) }
    }

    proof full_words_are_passed(self, line, from, line_words)
    line += 1
  }

  none
}

// Lists the centers that reach a block.
simd fn find_seeds(
  shelf: Shelf,
  block: u16,
  radius: Radius,
  min_reach: Radius,
  edit seeds: List<Seed>,
) {
  claim every half in 0..2 {
    every spot: Spot {
      if shelf.misses(half, block, spot, radius) { all_miss(seeds, half, spot) }
    }
  }

  simd512.enable()
  seeds.clear()
  furthest = u8(radius - min_reach)
  var distances = [u8(0); 64]
  for index, group in shelf.groups {
    for k in 0..64 { distances[k] = u8((group.blocks[k] ^ block).count_ones()) }
    var near = masks.bitmask_x64(k => distances[k] <= furthest)
    near &= u64.max_value() >> max(64 * index + 64 - shelf.size, 0)
    while near != 0 {
      invariant every k in 0..64 {
        if has_bit(near, k) { 64 * index + k < shelf.size }
      }

      k = masks.first_set_bit(near)
      near = masks.clear_first_set_bit(near)
      seed = group.seeds[k] + (u32(radius) - u32(distances[k])) * unit_of_reach
      proof seed_is_from(seeds, seed, shelf, index, k, block, radius)
      seeds.push(seed)
    }
  }
}

simd fn clear(edit map: Half) {
  claim every half in 0..2 {
    every left in 0..max_steps + 1 {
      every spot: Spot { spares(map, half, left, spot) }
    }
  }

  simd512.enable()
  for edit line in map { line = [0; line_words] }
}

// Adds each center's ball for the lines that are `steps` away.
simd fn plant(seeds: [Seed], steps: Int, edit map: Half) {
  require 0 <= steps <= max_steps
  claim every half in 0..2 {
    every spot: Spot {
      if all_miss(seeds, half, spot) and spares(old map, half, steps, spot) {
        spares(map, half, steps, spot)
      }
    }
  }

  simd512.enable()
  for seed in seeds { add_marks(edit map[line_of(seed)], ball_of(seed, steps)) }
}

// Plants and takes the first step in one go, which is quicker if the seeds are few.
simd fn plant_around(seeds: [Seed], steps: Int, edit map: Half) {
  require 0 <= steps <= max_steps
  claim every half in 0..2 {
    every spot: Spot {
      if all_miss(seeds, half, spot) and spares(old map, 1 - half, steps - 1, spot) {
        spares(map, 1 - half, steps - 1, spot)
      }
    }
  }

  simd512.enable()
  for seed in seeds {
    (line, ball) = (line_of(seed), ball_of(seed, steps))
    for bit in 0..max_steps {
      prove every half in 0..2 {
        every spot: Spot {
          line_gap(line, half, spot) <= line_gap(line ^ ((1 << bit) / 2), 1 - half, spot) + 1
        }
      } by {
        neighbors_are_close(line, (1 << bit) / 2, half, spot)
      }

      add_marks(edit map[line ^ ((1 << bit) / 2)], ball)
    }
  }
}

inline fn line_of(seed: Seed) -> Int { Int((seed >> 8) % half_lines) }

// Returns the marks that a center makes in a line that's `steps` from its own.
inline fn ball_of(seed: Seed, steps: Int) -> Line {
  require 0 <= steps <= max_steps
  claim every spot: Spot {
    if is_marked(result, spot) { gap_in_line(seed, spot) + steps <= reach_of(seed) }
  }

  shapes = ball_shapes[line_words * (max_steps - steps)..][..line_words * (max_radius + 1)]
  (balls, sizes) = (word_balls[seed % 64], shapes[seed >> 16])
  var ball: Line = [0; line_words]
  for k in 0..line_words { ball[k] = balls[Int(sizes[k])] }
  prove every spot: Spot {
    if is_marked(ball, spot) { gap_in_line(seed, spot) + steps <= reach_of(seed) }
  } by {
    prove ball[spot.word] == word_balls[seed % 64][Int(sizes[spot.word])]
    ball_is_within_reach(seed, steps, spot)
  }

  ball
}

inline fn add_marks(edit line: Line, marks: Line) {
  claim every spot: Spot {
    is_marked(line, spot) == (is_marked(old line, spot) or is_marked(marks, spot))
  }

  for k in 0..line_words { line[k] |= marks[k] }
}

// Gives each line in these strips the marks of its nine neighbors.
simd fn take_step(from: Half, strips: u16, edit to: Half) {
  claim every at in 0..half_lines {
    if has_bit(strips, at / strip_lines) { is_stepped(to[at], from, at) }
  }

  simd512.enable()
  var left = strips
  while left != 0 {
    invariant every at in 0..half_lines {
      if has_bit(strips, at / strip_lines) and not has_bit(left, at / strip_lines) {
        is_stepped(to[at], from, at)
      }
    }

    strip = take_bit(edit left)
    spec before = to
    step_strip(from, strip, (i, line) => {
      invariant every at in 0..half_lines {
        if 0 <= at - strip * strip_lines < i {
          is_stepped(to[at], from, at)
        } else {
          to[at] == before[at]
        }
      }

      to[strip * strip_lines + i] = line
    })
  }
}

// Returns those of the strips that would still have a gap after a step.
simd fn open_after_step(from: Half, strips: u16) -> u16 {
  claim every at in 0..half_lines {
    if has_bit(strips, at / strip_lines) { has_bit(result, at / strip_lines) or fills_up(from, at) }
  }

  simd512.enable()
  var open: u16 = 0, left = strips
  while left != 0 {
    invariant every at in 0..half_lines {
      if has_bit(strips, at / strip_lines) and not has_bit(left, at / strip_lines) {
        has_bit(open, at / strip_lines) or fills_up(from, at)
      }
    }

    strip = take_bit(edit left)
    var common = [u64.max_value(); line_words]
    step_strip(from, strip, (i, line) => {
      invariant every at in strip * strip_lines..strip * strip_lines + i {
        has_gap(common) or fills_up(from, at)
      }

      keep_common(edit common, line)
    })

    open = with_bit_if(open, strip, open_words(common) != 0)
  }

  open
}

inline fn keep_common(edit common: Line, line: Line) {
  claim has_gap(common) == (has_gap(old common) or has_gap(line))

  for k in 0..line_words { common[k] &= line[k] }
}

inline fn step_strip(from: Half, strip: Int, visit: fn(Int, Line)) {
  require 0 <= strip < strip_count

  var own = [[u64(0); line_words]; strip_lines]
  for i in 0..strip_lines { own[i] = from[strip * strip_lines + i] }

  for i in 0..strip_lines {
    var line: Line = [0; line_words]
    for k in 0..line_words {
      invariant every j in 0..k { line[j] == stepped(from, strip * strip_lines + i, j) }

      proof neighbors_in_strips(from, own, strip, i, k)
      line[k] = own[i][k]
        | own[i ^ 1][k]
        | own[i ^ 2][k]
        | own[i ^ 4][k]
        | own[i ^ 8][k]
        | from[(strip ^ 1) * strip_lines + i][k]
        | from[(strip ^ 2) * strip_lines + i][k]
        | from[(strip ^ 4) * strip_lines + i][k]
        | from[(strip ^ 8) * strip_lines + i][k]
    }

    prove is_stepped(line, from, strip * strip_lines + i)
    visit(i, line)
  }
}

// Clears the lowest bit that's set, and returns its place.
inline fn take_bit(edit bits: u16) -> Int {
  proved require bits != 0
  claim 0 <= result < 16
  claim every k in 0..16 { has_bit(bits, k) == (k != result and has_bit(old bits, k)) } by bits

  place = bits.trailing_zeros()
  bits &= bits - 1
  place
}

inline fn with_bit_if(bits: u16, place: Int, is_set: Bool) -> u16 {
  require 0 <= place < 16
  claim every k in 0..16 {
    has_bit(result, k) == (has_bit(bits, k) or (is_set and k == place))
  } by bits

  bits | (u16(Int(is_set)) << place)
}

// Returns a bit for each word that has a gap.
inline fn open_words(line: Line) -> u8 {
  claim every k in 0..line_words { has_bit(result, k) == (line[k] != u64.max_value()) }
  claim (result != 0) == has_gap(line)

  var open: u8 = 0
  for k in 0..line_words {
    open |= if line[k] != u64.max_value() { u8(1) << k } else { 0 }
  }

  open
}

// `word_balls[center][size]` marks the 6-bit numbers that are less than `size` from `center`.
const word_balls: WordBalls = make_word_balls()

type WordBalls = [[u64; 8]; 64]
  where every center in 0..64 {
    every size in 0..8 {
      every bit in 0..64 {
        ((it[center][size] >> bit) & 1 == 1) == ((center ^ bit).count_ones() < size)
      }
    }
  }

type BallSize = u64 where it < 8

fn make_word_balls() -> [[u64; 8]; 64] {
  var balls = [[u64(0); 8]; 64]
  for center in 0..64 {
    for bit in 0..64 {
      for size in (center ^ bit).count_ones() + 1..8 { balls[center][size] |= u64(1) << bit }
    }
  }

  balls
}

// The size of a ball in each word of a line, for each radius from `-max_steps` up, and each word
// that its center may be in.
const ball_shapes: BallShapes = make_ball_shapes()

type BallShapes = List<[BallSize; line_words]>
  where every shape, sizes in it {
    every k in 0..line_words {
      sizes[k]
        <= max(shape / line_words - max_steps + 1 - ((shape % line_words) ^ k).count_ones(), 0)
    }
  }

fn make_ball_shapes() -> List<[BallSize; line_words]> {
  List.filled_by(line_words * (max_steps + max_radius + 1), shape => {
    (radius, word) = (shape / line_words - max_steps, shape % line_words)
    var sizes: [BallSize; line_words] = [0; line_words]
    for k in 0..line_words {
      sizes[k] = u64((radius + 1 - (word ^ k).count_ones()).clamp(0, 7))
    }

    sizes
  })
}
