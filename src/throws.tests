import ./dice { Order }
import ./hands { Count }
import ./plain

fn small_dice() -> Dice { Dice.new(4, 4).with_more(:alike(3, 4)) }

// Whether a count is within five standard deviations of what its chance predicts.
fn is_likely(count: Int, tries: Int, chance: F64) -> Bool {
  (F64(count) - F64(tries) * chance).abs() <= 5.0 * (F64(tries) * chance * (1.0 - chance)).sqrt()
}

// Throws one at a time, and has the proved reader read every one.
fn plain_tally(dice: Dice, dirt: Dirt, count: Int, seed: u64) -> Tally {
  var tally = Tally {}
  for index in 0..count {
    throw = throw_once(dice, dirt, seed, index)
    column = match dice.read(throw.seen) {
      none => 1
      some(read) if read == throw.landing => 0
      some(read) if (read.die, read.face) == (throw.landing.die, throw.landing.face) => 2
      else => 3
    }

    wrong_dots = plain.differences(throw.seen, dice.dots(throw.landing), dice.set.width)
    tally.by_wrong_dots[wrong_dots][column] += 1
  }

  tally
}

test "the tally matches a plain count of the same throws" {
  dice = small_dice()
  dirt = Dirt { crumbs: 20.0, smudges: 15.0 }
  count = each(0, 1, 255, 257, 511, 513, 5000, 9000)
  tally = simulate_throws(dice, dirt, count, 9)
  expect tally == plain_tally(dice, dirt, count, 9)
  expect tally.totals()[..].sum() == count
  if count == 5000 { expect tally.totals().all(total => total > 0) }
}

type EasySpacing = Int where 1 <= it <= 8
type Few = Int where 1 <= it <= 6
type Thousandths = Int where 0 <= it <= 1000

test "the tally matches a plain count for any dice, dirt and seed" (
  spacing: EasySpacing,
  die_count: Few,
  faces_per_die: Few,
  is_wide: Bool,
  crumbs: Thousandths,
  smudges: Thousandths,
  seed: u64,
) {
  dice = Dice.new(if is_wide { 6 } else { 5 }, spacing).with_more(:alike(die_count, faces_per_die))
  dirt = Dirt { crumbs: F64(crumbs) / 10.0, smudges: F64(smudges) / 10.0 }
  expect simulate_throws(dice, dirt, 300, seed) == plain_tally(dice, dirt, 300, seed)
}

test "the tally matches a plain count for dice of different sizes" (
  first: Few,
  others: [Few; 3],
  seed: u64,
) {
  order = Order.listed([first, 20, others[0], others[1], others[2]])
  dice = Dice.new(5, 5).with_more(order)
  dirt = Dirt { crumbs: 15.0, smudges: 15.0 }
  expect simulate_throws(dice, dirt, 300, seed) == plain_tally(dice, dirt, 300, seed)
}

test "the tally matches a plain count for enough dice to need the index" {
  dice = Dice.new(5, each(5, 6)).with_more(:alike(15, 6))
  dirt = Dirt { crumbs: 15.0, smudges: 15.0 }
  expect simulate_throws(dice, dirt, 2000, 1) == plain_tally(dice, dirt, 2000, 1)
}

// From 100 faces on, distances of 9 and more use the index's second round of passes.
test "the tally matches a plain count at the default distance and above" {
  set_time_limit(120s)
  (width, spacing, die_count) =
    each((5, 7, 5), (5, 7, 15), (5, 8, 5), (6, 9, 17), (6, 10, 17), (6, 13, 1))
  dice = Dice.new(width, spacing).with_more(:alike(die_count, 6))
  for percent in [4.0, 25.0] {
    dirt = Dirt { crumbs: percent, smudges: percent }
    tally = simulate_throws(dice, dirt, 3000, 1)
    expect tally == plain_tally(dice, dirt, 3000, 1)
    if percent > 4.0 { expect tally.totals()[Int(Outcome.wrong_face)] > 0 }
  }
}

test "the tally matches a plain count in a run so long that its shares don't end with a batch" {
  set_time_limit(120s)
  dice = Dice.new(4, 4).with_more(:alike(1, 2))
  dirt = Dirt { crumbs: 20.0, smudges: 15.0 }
  count = max_shares * min_share + 131
  expect simulate_throws(dice, dirt, count, 9) == plain_tally(dice, dirt, count, 9)
}

test "a draw that's rejected as biased is drawn again" {
  seed: u64 = 0xc391_0c8d_016b_07d6
  var rng = random.stream(seed, 0)
  expect rng.next() == 0
  dirt = Dirt { crumbs: each(20.0, 50.0), smudges: 15.0 }
  expect simulate_throws(small_dice(), dirt, 300, seed)
    == plain_tally(small_dice(), dirt, 300, seed)
}

test "crumbs only add dots, and smudges only hide them" (seed: u64) {
  dice = small_dice()
  clean = throw_once(dice, Dirt { crumbs: 0.0, smudges: 0.0 }, seed, 0)
  expect clean.seen == clean.clean and clean.outcome() == :right
  expect throw_once(dice, Dirt { crumbs: 100.0, smudges: 0.0 }, seed, 0).seen == 0x0f0f_0f0f
  expect throw_once(dice, Dirt { crumbs: 0.0, smudges: 100.0 }, seed, 0).seen == 0
}

test "each cell is picked as often as its chance says, whatever its neighbor does" {
  percent = each(0.5, 4.0, 50.0, 87.5, 99.0)
  var rng = random.new(1), picks = [0; 64], pairs = 0
  for _ in 0..20_000 {
    picked = scatter(edit rng, 0x1f1f, percent)
    for bit in 0..64 { picks[bit] += Int((picked >> bit) & 1) }
    if picked & 3 == 3 { pairs += 1 }
  }

  chance = percent / 100.0
  for bit, count in picks {
    expect is_likely(count, 20_000, if bit < 16 and bit % 8 < 5 { chance } else { 0.0 })
  }

  expect is_likely(pairs, 20_000, chance * chance)
}

test "every die, face and orientation comes up about as often" {
  dice = small_dice()
  var landings = Map<Landing, Int>()
  for index in 0..20_000 {
    landings.increment(throw_once(dice, Dirt { crumbs: 0.0, smudges: 0.0 }, 1, index).landing)
  }

  expect landings.size == 96 and landings.all((_, count) => is_likely(count, 20_000, 1.0 / 96.0))
}

test "a small die comes up as often as a large one" {
  sizes: List<Count> = [1, 20, 4]
  dice = Dice.new(4, 4).with_more(:listed(sizes))
  var sides = Map<(Int, Int), Int>()
  for index in 0..20_000 {
    landing = throw_once(dice, Dirt { crumbs: 0.0, smudges: 0.0 }, 1, index).landing
    sides.increment((landing.die, landing.face))
  }

  expect sides.size == 25
  for (die, _), count in sides { expect is_likely(count, 20_000, 1.0 / F64(3 * sizes[die])) }
}
