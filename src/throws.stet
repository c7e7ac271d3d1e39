// Simulates throws on dirty glass, and counts how they were read.
part proofs/throws

import masks
import parallel
import random { Rng }
import cpu/simd512
import ./dice { Dice, Landing, mistakes_need_heavy_dirt, tolerance }
import ./grid { Dots, distance, fits, max_cells, orientation_count }
import ./proofs/words
import ./rolls { Batch, Odds, batch_size }

pub type Percent = F64 where 0.0 <= it <= 100.0, "must be from 0 to 100"

// The chance that a crumb lies on an empty cell, and that a smudge hides a dot. Cells are
// independent.
pub data Dirt { crumbs: Percent, smudges: Percent }

pub data Throw { landing: Landing, clean: Dots, seen: Dots, reading: Landing? }

// :wrong_turn has the right die and face, in the wrong orientation.
pub type Outcome = right | refused | wrong_turn | wrong_face

// How many throws had each Outcome.
pub type Counts = [Int; 4]

pub data Tally { by_wrong_dots: [Counts; max_cells + 1] = [[0; 4]; max_cells + 1] }

// How many throws it has counted.
pub spec fn Tally.size(self) -> Int { @by_wrong_dots.sum(counts => size_of(counts)) }

spec fn size_of(counts: Counts) -> Int { counts[0] + counts[1] + counts[2] + counts[3] }

// Whether it calls a throw right just if it has fewer wrong dots than half the spacing, and
// mistaken only if it has more than half.
pub spec fn Tally.is_honest(self, spacing: Int) -> Bool {
  every wrong_dots in 0..max_cells + 1 {
    every outcome: Outcome {
      is_possible(outcome, wrong_dots, spacing) or @by_wrong_dots[wrong_dots][Int(outcome)] == 0
    }
  }
}

spec fn is_possible(outcome: Outcome, wrong_dots: Int, spacing: Int) -> Bool {
  match outcome {
    :right => 2 * wrong_dots < spacing
    :refused => 2 * wrong_dots >= spacing
    :wrong_turn | :wrong_face => 2 * wrong_dots > spacing
  }
}

// Whether it's `before` with each of these throws added once, in its own row and column.
spec fn Tally.adds(self, before: Tally, throws: [Throw]) -> Bool {
  every wrong_dots in 0..max_cells + 1 {
    every outcome: Outcome {
      @by_wrong_dots[wrong_dots][Int(outcome)]
        == before.by_wrong_dots[wrong_dots][Int(outcome)] + count_in(throws, wrong_dots, outcome)
    }
  }
}

spec fn count_in(throws: [Throw], wrong_dots: Int, outcome: Outcome) -> Int {
  throws.count(throw => throw.wrong_dots() == wrong_dots and throw.outcome() == outcome)
}

// Whether it's a throw of these dice, and its reading is the reader's.
spec fn Throw.is_read_by(self, dice: Dice) -> Bool {
  dice.has(@landing)
    and @clean == dice.dots(@landing)
    and fits(@seen, dice.set.width)
    and @reading == dice.read(@seen)
}

// A core takes at least this many throws at a time.
const min_share = 8 * batch_size
const max_shares = 64

// Each throw has a generator of its own, so a seed gives the same tally on any number of cores.
pub fn simulate_throws(dice: Dice, dirt: Dirt, count: Int, seed: u64) -> Tally {
  require count >= 0, dice.die_count() >= 1
  claim result.size() == count
  claim result.is_honest(dice.set.spacing)

  share = max(count.ceil_div(max_shares), min_share)
  tallies = parallel.filled_by(count.ceil_div(share), i => {
    tally_throws(dice, dirt, seed, i * share, min(share, count - i * share))
  })

  var whole = Tally {}
  for done, tally in tallies {
    invariant whole.size() == min(done * share, count) and whole.is_honest(dice.set.spacing)

    whole.merge(tally)
  }

  whole
}

// Counts the throws from number `start` on, as adding each `throw_once` would.
simd fn tally_throws(dice: Dice, dirt: Dirt, seed: u64, start: Int, count: Int) -> Tally {
  claim result.size() == max(count, 0) and result.is_honest(dice.set.spacing)

  simd512.enable()
  crumbs = Odds.new(dirt.crumbs / 100.0)
  smudges = Odds.new(dirt.smudges / 100.0)
  var tally = Tally {}, batch = Batch.new(), first = start
  while first < start + count {
    invariant tally.size() == first - start and tally.is_honest(dice.set.spacing)

    size = min(batch_size, start + count - first)
    spec before = tally
    if batch.roll(dice, crumbs, smudges, seed, first, size) {
      tally.add_batch(dice, batch, size)
      proof adding_keeps_rules(tally, before, throws_in(batch, dice, size), dice)
    } else {
      for index in first..first + size {
        invariant tally.size() == index - start and tally.is_honest(dice.set.spacing)

        throw = throw_once(dice, dirt, seed, index)
        spec earlier = tally
        tally.add(throw)
        proof adding_keeps_rules(tally, earlier, [throw], dice)
      }
    }

    first += size
  }

  tally
}

// Counts a batch's throws as if the reader had read each of them.
inline fn Tally.add_batch(edit self, dice: Dice, batch: Batch, size: Int) {
  require 0 <= size <= batch_size
  proved require every throw in 0..size { batch.is_throw_of(dice, throw) }
  spec throws = throws_in(batch, dice, size)
  claim @adds(old self, throws)

  for group in 0..size.ceil_div(64) {
    invariant @adds(old self, throws[..min(64 * group, size)])

    @add_group(dice, batch, size, 64 * group)
  }
}

// Counts up to 64 of a batch's throws. Most don't need to be looked up: one with fewer wrong dots
// than half the spacing is read right, and one with exactly half is refused.
inline fn Tally.add_group(edit self, dice: Dice, batch: Batch, size: Int, first: Int) {
  proved require 0 <= first < size <= batch_size, first % 64 == 0
  proved require every throw in 0..size { batch.is_throw_of(dice, throw) }
  spec throws = throws_in(batch, dice, size)[first..min(first + 64, size)]
  claim @adds(old self, throws)

  half = u8(dice.set.spacing / 2)
  counts = batch.wrong_dots[first..first + 64]
  thrown = u64.max_value() >> max(first + 64 - size, 0)
  prove every k in 0..throws.size {
    counts[k] == throws[k].wrong_dots() and throws[k].is_read_by(dice)
  }

  for wrong_dots in 0..Int(half) + 1 {
    invariant @adds_some(old self, throws, wrong_dots, 0)

    outcome: Outcome = if 2 * wrong_dots < dice.set.spacing { :right } else { :refused }
    matching = thrown & masks.bitmask_x64(k => counts[k] == u8(wrong_dots))
    proof row_is_counted(throws, dice, wrong_dots, outcome, matching)
    @by_wrong_dots[wrong_dots][Int(outcome)] += matching.count_ones()
  }

  var dirtier = thrown & masks.bitmask_x64(k => counts[k] > half)
  spec var from = 0
  while dirtier != 0 {
    invariant 0 <= from <= throws.size and @adds_some(old self, throws, half + 1, from)
    invariant every k in 0..64 {
      has_bit(dirtier, k) == (from <= k < throws.size and counts[k] > half)
    }

    k = masks.first_set_bit(dirtier)
    outcome = judge_dirty(dice, Int(batch.face(first + k)), batch.seen(first + k))
    prove outcome == throws[k].outcome()
    proof next_is_counted(throws, half + 1, from, k)
    @by_wrong_dots[counts[k]][Int(outcome)] += 1
    dirtier = masks.clear_first_set_bit(dirtier)
    spec from = k + 1
  }

  proof none_is_left(throws, half + 1, from)
}

// Returns the outcome of a throw that's too dirty to be read right.
inline fn judge_dirty(dice: Dice, face: Int, seen: Dots) -> Outcome {
  claim every throw: Throw {
    if throw.is_read_by(dice)
        and dice.place(throw.landing) == face
        and throw.seen == seen
        and 2 * throw.wrong_dots() >= dice.set.spacing {
      result == throw.outcome()
    }
  } by {
    outcome_goes_by_nearness(throw, dice)
  }

  radius = tolerance(dice.set.spacing)
  if not dice.set.has_form_near(seen, radius) { return :refused }
  if dice.set.faces[face].any(form => distance(seen, form) <= radius) {
    :wrong_turn
  } else {
    :wrong_face
  }
}

// This defines a throw. The batches are a faster way to get the same ones.
fn throw_once(dice: Dice, dirt: Dirt, seed: u64, index: Int) -> Throw {
  claim result.is_read_by(dice)
  claim if 2 * result.wrong_dots() < dice.set.spacing { result.outcome() == :right }

  var rng = random.stream(seed, index)
  die = rng.below(dice.die_count())
  landing = Landing {
    die,
    face: rng.below(dice.size_of(die)),
    orientation: rng.below(orientation_count),
  }

  clean = dice.dots(landing)
  crumbs = scatter(edit rng, grid.all_cells(dice.set.width) & ~clean, dirt.crumbs)
  smudges = scatter(edit rng, clean, dirt.smudges)
  seen = (clean | crumbs) & ~smudges
  proof grid.forms_are_closed(
    dice.set.faces[dice.place(landing)],
    landing.orientation,
    0,
    dice.set.width,
  )
  Throw { landing, clean, seen, reading: dice.read(seen) }
}

// Picks each of these cells with the same chance. Every cell draws a random fraction, a binary
// digit at a time, and is settled at the first digit that differs from the chance's. One word has a
// digit for each cell, so a few words settle them all.
fn scatter(edit rng: Rng, cells: Dots, percent: Percent) -> Dots {
  claim result & ~cells == 0

  var picked: Dots = 0, unsettled = cells, chance = percent / 100.0
  while unsettled != 0 {
    invariant (picked | unsettled) & ~cells == 0

    digits = rng.next()
    chance *= 2.0
    if chance >= 1.0 {
      chance -= 1.0
      picked |= unsettled & ~digits
      unsettled &= digits
    } else {
      unsettled &= ~digits
    }
  }

  picked
}

pub fn Throw.wrong_dots(self) -> Int { distance(@seen, @clean) }

pub fn Throw.outcome(self) -> Outcome {
  claim (result == :right) == (@reading == @landing)
  claim (result == :refused) == (@reading is none)
  claim (result == :wrong_face)
    == (@reading is some(other) and (other.die, other.face) != (@landing.die, @landing.face))

  reading = @reading else return :refused
  if reading.die != @landing.die or reading.face != @landing.face { return :wrong_face }
  if reading.orientation != @landing.orientation { :wrong_turn } else { :right }
}

// Returns the counts for all throws, however dirty.
pub fn Tally.totals(self) -> Counts {
  claim every outcome in 0..4 {
    result[outcome] == @by_wrong_dots.sum(counts => counts[outcome])
  }

  var totals = [0; 4]
  for counts in @by_wrong_dots { add_counts(edit totals, counts) }
  totals
}

fn Tally.add(edit self, throw: Throw) {
  claim @adds(old self, [throw])

  @by_wrong_dots[throw.wrong_dots()][Int(throw.outcome())] += 1
}

fn Tally.merge(edit self, later: Tally) {
  claim every wrong_dots in 0..max_cells + 1 {
    every outcome in 0..4 {
      @by_wrong_dots[wrong_dots][outcome]
        == (old @by_wrong_dots)[wrong_dots][outcome] + later.by_wrong_dots[wrong_dots][outcome]
    }
  }

  claim @size() == (old self).size() + later.size()

  for wrong_dots, counts in later.by_wrong_dots {
    add_counts(edit @by_wrong_dots[wrong_dots], counts)
  }
}

fn add_counts(edit sum: Counts, counts: Counts) {
  claim every outcome in 0..4 { sum[outcome] == (old sum)[outcome] + counts[outcome] }

  for outcome, count in counts { sum[outcome] += count }
}
