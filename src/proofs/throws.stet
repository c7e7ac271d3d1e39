// Why a batch is counted as if the reader had read each of its throws.
part of throws

// Returns a batch's throw, as the reader would read it.
spec fn throw_in(batch: Batch, dice: Dice, k: Size) -> Throw {
  opaque

  require k < batch_size, batch.is_throw_of(dice, k)
  claim result.is_read_by(dice) and dice.place(result.landing) == batch.face(k)
  claim result.clean == batch.clean_dots(k) and result.seen == batch.seen(k)

  (place, clean, seen) = (Int(batch.face(k)), batch.clean_dots(k), batch.seen(k))
  orientation = dice.set.faces[place].find_where(form => form == clean) else 0
  landing = dice.landing(place, orientation)
  Throw { landing, clean, seen, reading: dice.read(seen) }
}

spec fn throws_in(batch: Batch, dice: Dice, size: Size) -> [Throw] {
  opaque

  require size <= batch_size, every k in 0..size { batch.is_throw_of(dice, k) }
  claim result.size == size and every k in 0..size { result[k] == throw_in(batch, dice, k) }

  range_list(0, size).map(k => throw_in(batch, dice, k))
}

// Like `adds`, but from row `rows` on it has only the throws before `done`.
spec fn Tally.adds_some(self, before: Tally, throws: [Throw], rows: Int, done: Int) -> Bool {
  require 0 <= done <= throws.size

  every wrong_dots in 0..max_cells + 1 {
    every outcome: Outcome {
      @by_wrong_dots[wrong_dots][Int(outcome)]
        == before.by_wrong_dots[wrong_dots][Int(outcome)]
          + if wrong_dots < rows {
            count_in(throws, wrong_dots, outcome)
          } else {
            count_in(throws[..done], wrong_dots, outcome)
          }
    }
  }
}

proof fn outcome_is_possible(throw: Throw, dice: Dice) {
  require throw.is_read_by(dice)
  claim is_possible(throw.outcome(), throw.wrong_dots(), dice.set.spacing)
  claim throw.wrong_dots() <= max_cells

  mistakes_need_heavy_dirt(dice, throw.landing, throw.seen)
  grid.forms_are_closed(
    dice.set.faces[dice.place(throw.landing)],
    throw.landing.orientation,
    0,
    dice.set.width,
  )
  grid.distance_is_limited(throw.seen, throw.clean, dice.set.width)
}

proof fn outcome_goes_by_nearness(throw: Throw, dice: Dice) {
  spec radius = tolerance(dice.set.spacing)
  claim if throw.is_read_by(dice) {
    (throw.outcome() == :refused) == not grid.is_near(throw.seen, dice.set.faces, radius)
      and (throw.outcome() is :right | :wrong_turn) == any p in 0..8 {
        distance(throw.seen, dice.set.faces[dice.place(throw.landing)][p]) <= radius
      }
      and is_possible(throw.outcome(), throw.wrong_dots(), dice.set.spacing)
  }

  if throw.is_read_by(dice) {
    outcome_is_possible(throw, dice)
    prove every p in 0..8 {
      dice.dots(Landing { ..throw.landing, orientation: p })
        == dice.set.faces[dice.place(throw.landing)][p]
    }

    // If a form of the thrown face is near, that form is the reading.
    prove every p in 0..8 {
      if distance(throw.seen, dice.set.faces[dice.place(throw.landing)][p]) <= radius {
        throw.reading == Landing { ..throw.landing, orientation: p }
      }
    }
  }
}

// The throws with so few wrong dots all have one outcome, so counting their mask is enough.
proof fn row_is_counted(throws: [Throw], dice: Dice, wrong_dots: Int, outcome: Outcome, mask: u64) {
  require throws.size <= 64, every throw in throws { throw.is_read_by(dice) }
  require 2 * wrong_dots <= dice.set.spacing, is_possible(outcome, wrong_dots, dice.set.spacing)
  require every k in 0..64 {
    has_bit(mask, k) == (k < throws.size and throws[k].wrong_dots() == wrong_dots)
  }

  claim every other: Outcome {
    count_in(throws, wrong_dots, other) == if other == outcome { mask.count_ones() } else { 0 }
  }

  prove every throw in throws {
    if throw.wrong_dots() == wrong_dots { throw.outcome() == outcome }
  } by {
    outcome_is_possible(throw, dice)
  }

  words.ones_count_items(
    mask,
    throws,
    throw => throw.wrong_dots() == wrong_dots and throw.outcome() == outcome,
  )
}

proof fn next_is_counted(throws: [Throw], rows: Int, from: Int, next: Int) {
  require 0 <= from <= next < throws.size, every k in from..next { throws[k].wrong_dots() < rows }
  claim every wrong_dots in rows..max_cells + 1 {
    every outcome: Outcome {
      count_in(throws[..next + 1], wrong_dots, outcome)
        == count_in(throws[..from], wrong_dots, outcome)
          + Int(throws[next].wrong_dots() == wrong_dots and throws[next].outcome() == outcome)
    }
  }
}

proof fn none_is_left(throws: [Throw], rows: Int, from: Int) {
  require 0 <= from <= throws.size, every k in from..throws.size { throws[k].wrong_dots() < rows }
  claim every wrong_dots in rows..max_cells + 1 {
    every outcome: Outcome {
      count_in(throws, wrong_dots, outcome) == count_in(throws[..from], wrong_dots, outcome)
    }
  }
}

proof fn adding_keeps_rules(after: Tally, before: Tally, throws: [Throw], dice: Dice) {
  require after.adds(before, throws), every throw in throws { throw.is_read_by(dice) }
  require before.is_honest(dice.set.spacing)
  claim after.is_honest(dice.set.spacing)
  claim after.size() == before.size() + throws.size

  prove every throw in throws {
    is_possible(throw.outcome(), throw.wrong_dots(), dice.set.spacing)
      and throw.wrong_dots() <= max_cells
  } by {
    outcome_is_possible(throw, dice)
  }

  rows_add_up(after, before, throws, max_cells + 1)
}

proof fn rows_add_up(after: Tally, before: Tally, throws: [Throw], rows: Int) {
  require after.adds(before, throws), 0 <= rows <= max_cells + 1
  decreases rows
  claim after.by_wrong_dots[..rows].sum(counts => size_of(counts))
    == before.by_wrong_dots[..rows].sum(counts => size_of(counts))
      + throws.count(throw => throw.wrong_dots() < rows)

  if rows > 0 {
    rows_add_up(after, before, throws, rows - 1)
    columns_add_up(throws, rows - 1)
  }
}

proof fn columns_add_up(throws: [Throw], row: Int) {
  claim throws.count(throw => throw.wrong_dots() < row + 1)
    == throws.count(throw => throw.wrong_dots() < row)
      + count_in(throws, row, :right)
      + count_in(throws, row, :refused)
      + count_in(throws, row, :wrong_turn)
      + count_in(throws, row, :wrong_face)
}
