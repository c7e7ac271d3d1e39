// Why the sieve never marks a number that's far from every center.
//
// The proof follows one such number. While the marks have `left` steps to go, none is at its place
// in a line that's within `left` steps of its own.
part of sieve

// A number's place in the map of its block.
data Spot { line: LineNumber, word: WordNumber, bit: BitNumber }
type LineNumber = Int where 0 <= it < 2 * half_lines
type WordNumber = Int where 0 <= it < line_words
type BitNumber = Int where 0 <= it < 64
type Place = Int where 0 <= it < block_size

spec fn spot_at(place: Place) -> Spot {
  Spot { line: place / 512, word: place / 64 % line_words, bit: place % 64 }
}

spec fn Spot.half(self) -> Int { @line.count_ones() % 2 }

spec fn is_marked(line: Line, spot: Spot) -> Bool { has_bit(line[spot.word], spot.bit) }

spec fn has_gap(line: Line) -> Bool {
  any k in 0..line_words { line[k] != u64.max_value() }
}

// How many steps a spot's line is from the one at this place in a half.
spec fn line_gap(at: Int, half: Int, spot: Spot) -> Int {
  opaque

  require 0 <= at < half_lines, 0 <= half < 2

  (line_number(at, half) ^ spot.line).count_ones()
}

spec fn gap_in_line(seed: Seed, spot: Spot) -> Int {
  opaque
  (Int(seed % 64) ^ spot.bit).count_ones()
    + (Int((seed >> 16) % line_words) ^ spot.word).count_ones()
}

spec fn gap(seed: Seed, half: Int, spot: Spot) -> Int {
  require 0 <= half < 2

  gap_in_line(seed, spot) + line_gap(line_of(seed), half, spot)
}

spec fn reach_of(seed: Seed) -> Int { seed / unit_of_reach }

spec fn Shelf.center(self, i: Int) -> (u16, Seed) {
  require 0 <= i < @size

  (@groups[i / 64].blocks[i % 64], @groups[i / 64].seeds[i % 64])
}

spec fn Shelf.misses(self, half: Int, block: u16, spot: Spot, radius: Int) -> Bool {
  require 0 <= half < 2

  every i in 0..@size {
    (@center(i).0 ^ block).count_ones() + gap(@center(i).1, half, spot) > radius
  }
}

spec fn all_miss(seeds: [Seed], half: Int, spot: Spot) -> Bool {
  require 0 <= half < 2

  every seed in seeds { gap(seed, half, spot) > reach_of(seed) }
}

spec fn is_missed(seeds: [List<Seed>; 2], spot: Spot) -> Bool {
  every half in 0..2 { all_miss(seeds[half], half, spot) }
}

spec fn are_from(seeds: [Seed], shelf: Shelf, block: u16, radius: Int) -> Bool {
  every half in 0..2 {
    every spot: Spot {
      if shelf.misses(half, block, spot, radius) { all_miss(seeds, half, spot) }
    }
  }
}

// Whether none of a half's marks would get to a spot in `left` steps.
spec fn spares(map: Half, half: Int, left: Int, spot: Spot) -> Bool {
  require 0 <= half < 2

  every at in 0..half_lines {
    line_gap(at, half, spot) > left or not is_marked(map[at], spot)
  }
}

spec fn stepped(from: Half, at: Int, k: Int) -> u64 {
  opaque

  require 0 <= at < half_lines, 0 <= k < line_words

  from[at][k]
    | from[at ^ 1][k]
    | from[at ^ 2][k]
    | from[at ^ 4][k]
    | from[at ^ 8][k]
    | from[at ^ 16][k]
    | from[at ^ 32][k]
    | from[at ^ 64][k]
    | from[at ^ 128][k]
}

spec fn is_stepped(line: Line, from: Half, at: Int) -> Bool {
  require 0 <= at < half_lines

  every k in 0..line_words { line[k] == stepped(from, at, k) }
}

spec fn fills_up(from: Half, at: Int) -> Bool {
  require 0 <= at < half_lines

  every k in 0..line_words { stepped(from, at, k) == u64.max_value() }
}

spec fn Sieve.is_open(self, line: LineNumber) -> Bool { has_bit(@open[line / 64], line % 64) }

spec fn Sieve.lets_through(self, spot: Spot) -> Bool {
  @is_open(spot.line) and not is_marked(@maps[spot.half()][spot.line / 2], spot)
}

spec fn Sieve.has_noted(self, half: Int, at: Int) -> Bool {
  require 0 <= half < 2, 0 <= at < half_lines

  not has_gap(@maps[1][at]) or (@is_open(line_number(at, half)) and @maps[half][at] == @maps[1][at])
}

// Whether all that has changed is that more of a half's lines have been noted.
spec fn Sieve.extends(self, before: Sieve, half: Int) -> Bool {
  @seeds == before.seeds
    and @maps[1] == before.maps[1]
    and (every line in 0..2 * half_lines { @is_open(line) or not before.is_open(line) })
    and every at in 0..half_lines {
      @maps[0][at] == before.maps[0][at] or (half == 0 and @maps[0][at] == @maps[1][at])
    }
}

// A seed and a block hold all of a center's bits.
proof fn gap_is_distance(center: u64, number: u32) {
  require center < block_size << 16

  spec half = ((center % block_size) >> line_bits).count_ones() % 2
  spec spot = spot_at(number % block_size)
  claim (u16(center / block_size) ^ u16(number / block_size)).count_ones()
      + gap(seed_for(center), half, spot)
    == (u64(number) ^ center).count_ones()

  spec (own, seed) = (spot_at(Int(center % block_size)), seed_for(center))
  prove line_of(seed) == own.line / 2 and half == own.half()
  prove seed % 64 == own.bit and (seed >> 16) % line_words == own.word
}

proof fn seed_is_from(
  seeds: [Seed],
  seed: Seed,
  shelf: Shelf,
  index: Size,
  k: BitNumber,
  block: u16,
  radius: Radius,
) {
  require are_from(seeds, shelf, block, radius), 64 * index + k < shelf.size

  spec reach = radius - (shelf.groups[index].blocks[k] ^ block).count_ones()

  require reach >= 0, seed == shelf.groups[index].seeds[k] + reach * unit_of_reach

  claim are_from(seeds + [seed], shelf, block, radius)

  spec stored = shelf.groups[index].seeds[k]
  prove shelf.center(64 * index + k) == (shelf.groups[index].blocks[k], stored)
  prove reach_of(seed) == reach and line_of(seed) == line_of(stored)
}

proof fn ball_is_within_reach(seed: Seed, steps: Int, spot: Spot) {
  spec shape = line_words * (max_steps - steps) + Int(seed >> 16)

  require 0 <= steps <= max_steps, shape < ball_shapes.size

  claim if has_bit(word_balls[seed % 64][Int(ball_shapes[shape][spot.word])], spot.bit) {
    gap_in_line(seed, spot) + steps <= reach_of(seed)
  }

  prove shape % line_words == (seed >> 16) % line_words
    and shape / line_words == max_steps - steps + reach_of(seed)
}

proof fn line_is_in_half(spot: Spot) {
  claim line_number(spot.line / 2, spot.half()) == spot.line by bits
}

proof fn neighbors_are_close(at: Int, change: Int, half: Int, spot: Spot) {
  require 0 <= at < half_lines, 0 <= change < half_lines, change.count_ones() <= 1, 0 <= half < 2
  claim 0 <= at ^ change < half_lines
  claim (line_gap(at, half, spot) - line_gap(at ^ change, 1 - half, spot)).abs() <= 1
}

proof fn neighbors_in_strips(
  from: Half,
  own: [Line; strip_lines],
  strip: Int,
  i: Int,
  k: WordNumber,
) {
  require 0 <= strip < strip_count, 0 <= i < strip_lines
  require every j in 0..strip_lines { own[j] == from[strip * strip_lines + j] }
  claim stepped(from, strip * strip_lines + i, k)
    == own[i][k]
      | own[i ^ 1][k]
      | own[i ^ 2][k]
      | own[i ^ 4][k]
      | own[i ^ 8][k]
      | from[(strip ^ 1) * strip_lines + i][k]
      | from[(strip ^ 2) * strip_lines + i][k]
      | from[(strip ^ 4) * strip_lines + i][k]
      | from[(strip ^ 8) * strip_lines + i][k]

  places_in_strips(strip, i)
}

proof fn places_in_strips(strip: Int, i: Int) {
  require 0 <= strip < strip_count, 0 <= i < strip_lines

  spec at = strip * strip_lines + i
  claim at ^ 1 == strip * strip_lines + (i ^ 1) and at ^ 16 == (strip ^ 1) * strip_lines + i
  claim at ^ 2 == strip * strip_lines + (i ^ 2) and at ^ 32 == (strip ^ 2) * strip_lines + i
  claim at ^ 4 == strip * strip_lines + (i ^ 4) and at ^ 64 == (strip ^ 4) * strip_lines + i
  claim at ^ 8 == strip * strip_lines + (i ^ 8) and at ^ 128 == (strip ^ 8) * strip_lines + i
}

// Marks only get one line closer with each step.
proof fn step_spares(from: Half, half: Int, left: Int, at: Int, spot: Spot) {
  require 0 <= half < 2, 0 <= at < half_lines
  claim if spares(from, half, left, spot) and line_gap(at, 1 - half, spot) < left {
    not has_bit(stepped(from, at, spot.word), spot.bit)
  }

  if spares(from, half, left, spot) and line_gap(at, 1 - half, spot) < left {
    prove every change in [0, 1, 2, 4, 8, 16, 32, 64, 128] {
      not is_marked(from[at ^ change], spot)
    } by {
      neighbors_are_close(at, change, 1 - half, spot)
    }

    marks_come_from_neighbors(from, at, spot)
  }
}

proof fn marks_come_from_neighbors(from: Half, at: Int, spot: Spot) {
  require 0 <= at < half_lines
  require every change in [0, 1, 2, 4, 8, 16, 32, 64, 128] {
    not is_marked(from[at ^ change], spot)
  }

  claim not has_bit(stepped(from, at, spot.word), spot.bit)
}

proof fn whole_step_spares(from: Half, to: Half, half: Int, left: Int, spot: Spot) {
  require 0 <= half < 2, every at in 0..half_lines { is_stepped(to[at], from, at) }
  claim if spares(from, half, left, spot) { spares(to, 1 - half, left - 1, spot) }

  prove every at in 0..half_lines {
    if spares(from, half, left, spot) and line_gap(at, 1 - half, spot) < left {
      not is_marked(to[at], spot)
    }
  } by {
    step_spares(from, half, left, at, spot)
  }
}

proof fn last_step_spares(from: Half, spot: Spot) {
  spec word = stepped(from, spot.line / 2, spot.word)
  claim if spares(from, 1 - spot.half(), 1, spot) {
    not has_bit(word, spot.bit) and word != u64.max_value()
  }

  only_own_line_has_no_gap(spot.line / 2, spot)
  step_spares(from, 1 - spot.half(), 1, spot.line / 2, spot)
}

proof fn spared_at_last(map: Half, spot: Spot) {
  claim spares(map, spot.half(), 0, spot) == not is_marked(map[spot.line / 2], spot)

  prove every at in 0..half_lines {
    (line_gap(at, spot.half(), spot) <= 0) == (at == spot.line / 2)
  } by {
    only_own_line_has_no_gap(at, spot)
  }
}

proof fn only_own_line_has_no_gap(at: Int, spot: Spot) {
  require 0 <= at < half_lines
  claim (line_gap(at, spot.half(), spot) <= 0) == (at == spot.line / 2)
}

proof fn closed_lines_are_passed(sieve: Sieve, line: LineNumber) {
  spec ahead = sieve.open[line / 64] >> (line % 64)
  spec next = if ahead == 0 { (line / 64 + 1) * 64 } else { line + ahead.trailing_zeros() }
  claim ahead == 0 or (next < 2 * half_lines and sieve.is_open(next))
  claim every place in line * 512..next * 512 { not sieve.is_survivor(place) }

  words.next_bit(sieve.open[line / 64], line % 64)
}

proof fn full_words_are_passed(sieve: Sieve, line: LineNumber, from: Int, to: Int) {
  require 0 <= from, to <= line_words
  require every k in from..to {
    sieve.maps[line.count_ones() % 2][line / 2][k] == u64.max_value()
  }

  claim every place in line * 512 + 64 * from..line * 512 + 64 * to { not sieve.is_survivor(place) }
}

proof fn word_has_survivors(sieve: Sieve, line: LineNumber, word: WordNumber, skipped: BitNumber) {
  require sieve.is_open(line)

  spec marks = sieve.maps[line.count_ones() % 2][line / 2][word]
  claim every k in 0..64 {
    has_bit(~marks & (u64.max_value() <<% skipped), k)
      == (k >= skipped and sieve.is_survivor(line * 512 + 64 * word + k))
  }
}
