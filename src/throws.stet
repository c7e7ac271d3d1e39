// Simulates throws on dirty glass, and counts how they were read.
import masks
import parallel
import random { Rng }
import cpu/simd512
import ./dice { Dice, Landing, tolerance }
import ./faces { FaceSet }
import ./grid { Dots, distance, max_cells, orientation_count }
import ./rolls { Batch, Odds, batch_size }

pub type Percent = F64 where 0.0 <= it <= 100.0, "must be from 0 to 100"

// The chance that a crumb lies on an empty cell, and that a smudge hides a dot. Cells are
// independent.
pub data Dirt { crumbs: Percent, smudges: Percent }

pub data Throw { landing: Landing, clean: Dots, seen: Dots, reading: Landing? }

// :wrong_turn has the right die and face, in the wrong orientation.
pub type Outcome = right | refused | wrong_turn | wrong_face

// How many throws had each Outcome.
pub type Counts = [Int; 4]

pub data Tally { by_wrong_dots: [Counts; max_cells + 1] = [[0; 4]; max_cells + 1] }

// A core takes at least this many throws at a time.
const min_share = 8 * batch_size
const max_shares = 64

// Each throw has a generator of its own, so a seed gives the same tally on any number of cores.
pub fn simulate_throws(dice: Dice, dirt: Dirt, count: Int, seed: u64) -> Tally {
  share = max(count.ceil_div(max_shares), min_share)
  parallel.fold(
    count.ceil_div(share),
    max_shares,
    Tally {},
    (edit tally, i) => tally.add_throws(dice, dirt, seed, i * share, min(share, count - i * share)),
    (edit tally, take later) => tally.merge(later),
  )
}

// Counts the throws from number `start` on, as adding each `throw_once` would.
simd fn Tally.add_throws(edit self, dice: Dice, dirt: Dirt, seed: u64, start: Int, count: Int) {
  simd512.enable()
  crumbs = Odds.new(dirt.crumbs / 100.0)
  smudges = Odds.new(dirt.smudges / 100.0)
  var batch = Batch.new()
  for first in start..start + count by batch_size {
    size = min(batch_size, start + count - first)
    if batch.roll(dice, crumbs, smudges, seed, first, size) {
      @add_batch(dice.set, batch, size)
    } else {
      for index in first..first + size { @add(throw_once(dice, dirt, seed, index)) }
    }
  }
}

// Most throws don't need to be looked up. One with fewer wrong dots than half the spacing is read
// right, and one with exactly half is refused (`Dice.read` and `dice.mistakes_need_heavy_dirt`).
inline fn Tally.add_batch(edit self, set: FaceSet, batch: Batch, size: Int) {
  require 0 <= size <= batch_size

  half = u8(set.spacing / 2)
  for group in 0..size.ceil_div(64) {
    counts = batch.wrong_dots[64 * group..64 * group + 64]
    thrown = u64.max_value() >> max(64 * group + 64 - size, 0)
    for wrong_dots in 0..=half {
      outcome: Outcome = if 2 * Int(wrong_dots) < set.spacing { :right } else { :refused }
      matching = thrown & masks.bitmask_x64(k => counts[k] == wrong_dots)
      @by_wrong_dots[wrong_dots][Int(outcome)] += matching.count_ones()
    }

    var dirtier = thrown & masks.bitmask_x64(k => counts[k] > half)
    while dirtier != 0 {
      throw = 64 * group + dirtier.trailing_zeros()
      outcome = judge_dirty(set, batch.face(throw), batch.seen(throw))
      @by_wrong_dots[batch.wrong_dots[throw]][Int(outcome)] += 1
      dirtier &= dirtier - 1
    }
  }
}

// Returns the outcome of a throw that's too dirty to be read right.
inline fn judge_dirty(set: FaceSet, face: Int, seen: Dots) -> Outcome {
  radius = tolerance(set.spacing)
  if not set.has_form_near(seen, radius) { return :refused }
  if set.faces[face].any(form => distance(seen, form) <= radius) {
    :wrong_turn
  } else {
    :wrong_face
  }
}

// This defines a throw. The batches are a faster way to get the same ones.
fn throw_once(dice: Dice, dirt: Dirt, seed: u64, index: Int) -> Throw {
  claim dice.has(result.landing) and result.clean == dice.dots(result.landing)
  claim if 2 * result.wrong_dots() < dice.set.spacing { result.outcome() == :right }

  var rng = random.stream(seed, index)
  landing = Landing {
    die: rng.below(dice.die_count),
    face: rng.below(dice.faces_per_die),
    orientation: rng.below(orientation_count),
  }

  clean = dice.dots(landing)
  crumbs = scatter(edit rng, grid.all_cells(dice.set.width) & ~clean, dirt.crumbs)
  smudges = scatter(edit rng, clean, dirt.smudges)
  seen = (clean | crumbs) & ~smudges
  Throw { landing, clean, seen, reading: dice.read(seen) }
}

// Picks each of these cells with the same chance. Every cell draws a random fraction, a binary
// digit at a time, and is settled at the first digit that differs from the chance's. One word has a
// digit for each cell, so a few words settle them all.
fn scatter(edit rng: Rng, cells: Dots, percent: Percent) -> Dots {
  var picked: Dots = 0, unsettled = cells, chance = percent / 100.0
  while unsettled != 0 {
    digits = rng.next()
    chance *= 2.0
    if chance >= 1.0 {
      chance -= 1.0
      picked |= unsettled & ~digits
      unsettled &= digits
    } else {
      unsettled &= ~digits
    }
  }

  picked
}

pub fn Throw.wrong_dots(self) -> Int { distance(@seen, @clean) }

pub fn Throw.outcome(self) -> Outcome {
  claim (result == :right) == (@reading == @landing)
  claim (result == :refused) == (@reading is none)

  reading = @reading else return :refused
  if reading.die != @landing.die or reading.face != @landing.face { return :wrong_face }
  if reading.orientation != @landing.orientation { :wrong_turn } else { :right }
}

// Returns the counts for all throws, however dirty.
pub fn Tally.totals(self) -> Counts {
  var totals = [0; 4]
  for counts in @by_wrong_dots { add_counts(edit totals, counts) }
  totals
}

fn Tally.add(edit self, throw: Throw) {
  @by_wrong_dots[throw.wrong_dots()][Int(throw.outcome())] += 1
}

fn Tally.merge(edit self, later: Tally) {
  for wrong_dots, counts in later.by_wrong_dots {
    add_counts(edit @by_wrong_dots[wrong_dots], counts)
  }
}

fn add_counts(edit sum: Counts, counts: Counts) {
  for outcome, count in counts { sum[outcome] += count }
}
