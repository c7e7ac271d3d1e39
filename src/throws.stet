// Simulates throws on dirty glass, and counts how they were read.
import parallel
import random { Rng }
import ./dice { Dice, Landing }
import ./grid { Dots, distance, orientation_count }

pub type Percent = F64 where 0.0 <= it <= 100.0, "must be from 0 to 100"

// The chance that a crumb lies on an empty cell, and that a smudge hides a dot. Cells are
// independent.
pub data Dirt { crumbs: Percent, smudges: Percent }

pub data Throw { landing: Landing, clean: Dots, seen: Dots, reading: Landing? }

// :wrong_turn has the right die and face, in the wrong orientation.
pub type Outcome = right | refused | wrong_turn | wrong_face

// How many throws had each Outcome.
pub type Counts = [Int; 4]

pub data Tally { by_wrong_dots: [Counts; 65] = [[0; 4]; 65] }

// Each throw has a generator of its own, so a seed gives the same tally on any number of cores.
pub fn simulate_throws(dice: Dice, dirt: Dirt, count: Int, seed: u64) -> Tally {
  parallel.fold(
    count,
    256,
    Tally {},
    (edit tally, index) => tally.add(throw_once(dice, dirt, seed, index)),
    (edit tally, take later) => tally.merge(later),
  )
}

fn throw_once(dice: Dice, dirt: Dirt, seed: u64, index: Int) -> Throw {
  claim dice.has(result.landing) and result.clean == dice.dots(result.landing)
  claim if 2 * result.wrong_dots() < dice.set.spacing { result.outcome() == :right }

  var rng = random.stream(seed, index)
  landing = Landing {
    die: rng.below(dice.die_count),
    face: rng.below(dice.faces_per_die),
    orientation: rng.below(orientation_count),
  }

  clean = dice.dots(landing)
  crumbs = scatter(edit rng, grid.all_cells(dice.set.width) & ~clean, dirt.crumbs)
  smudges = scatter(edit rng, clean, dirt.smudges)
  seen = (clean | crumbs) & ~smudges
  Throw { landing, clean, seen, reading: dice.read(seen) }
}

// Picks each of these cells with the same chance. Every cell draws a random fraction, a binary
// digit at a time, and is settled at the first digit that differs from the chance's. One word has a
// digit for each cell, so a few words settle them all.
fn scatter(edit rng: Rng, cells: Dots, percent: Percent) -> Dots {
  var picked: Dots = 0, unsettled = cells, chance = percent / 100.0
  while unsettled != 0 {
    digits = rng.next()
    chance *= 2.0
    if chance >= 1.0 {
      chance -= 1.0
      picked |= unsettled & ~digits
      unsettled &= digits
    } else {
      unsettled &= ~digits
    }
  }

  picked
}

pub fn Throw.wrong_dots(self) -> Int { distance(@seen, @clean) }

pub fn Throw.outcome(self) -> Outcome {
  claim (result == :right) == (@reading == @landing)
  claim (result == :refused) == (@reading is none)

  reading = @reading else return :refused
  if reading.die != @landing.die or reading.face != @landing.face { return :wrong_face }
  if reading.orientation != @landing.orientation { :wrong_turn } else { :right }
}

// Returns the counts for all throws, however dirty.
pub fn Tally.totals(self) -> Counts {
  var totals = [0; 4]
  for counts in @by_wrong_dots { add_counts(edit totals, counts) }
  totals
}

fn Tally.add(edit self, throw: Throw) {
  @by_wrong_dots[throw.wrong_dots()][Int(throw.outcome())] += 1
}

fn Tally.merge(edit self, later: Tally) {
  for wrong_dots, counts in later.by_wrong_dots {
    add_counts(edit @by_wrong_dots[wrong_dots], counts)
  }
}

fn add_counts(edit sum: Counts, counts: Counts) {
  for outcome, count in counts { sum[outcome] += count }
}
