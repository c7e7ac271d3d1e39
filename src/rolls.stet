// Rolls a batch of throws in vectors. Each lands and gets dirty just as in `throws.throw_once`.
import cpu/simd512
import ./dice { Dice }
import ./grid { Dots, Forms, Width, fits }
import ./hands { Hands }
import ./streams { Row, Streams, lanes }

pub const batch_size = 512
const batch_rows = batch_size / lanes

type RowCount = Int where 0 <= it <= batch_rows

// This many digits settle every cell in about 19 throws out of 20.
const usual_digits = 9
const extra_digits = 5

// A chance from 0 to 1, as its first binary digits and the fraction that follows them.
pub type Odds { digits: [Bool; usual_digits], rest: F64 }

pub fn Odds.new(chance: F64) -> Odds {
  var odds = Odds { digits: [false; usual_digits], rest: chance }
  for i in 0..usual_digits { odds.digits[i] = take_digit(edit odds.rest) }
  odds
}

inline fn take_digit(edit fraction: F64) -> Bool {
  fraction *= 2.0
  if fraction < 1.0 { return false }
  fraction -= 1.0
  true
}

pub type Batch {
  streams: [Streams; batch_rows] = [Streams.new(0, 0); batch_rows],
  faces: [Row; batch_rows] = [[0; lanes]; batch_rows],
  clean: [Row; batch_rows] = [[0; lanes]; batch_rows],
  wrong: [Row; batch_rows] = [[0; lanes]; batch_rows],
  // A bit for each throw that needs more than the usual digits.
  stragglers: [u8; batch_rows] = [0; batch_rows],
  pub readonly wrong_dots: [u8; batch_size] = [0; batch_size],
}
  claim every row in 0..batch_rows {
    every k in 0..lanes { @wrong_dots[row * lanes + k] == @wrong[row][k].count_ones() }
  }

pub inline fn Batch.new() -> Batch { Batch {} }

// Returns the place in the set of the face that a throw landed on.
pub inline fn Batch.face(self, throw: Size) -> u64 {
  require throw < batch_size
  claim never panics

  @faces[throw / lanes][throw % lanes]
}

pub inline fn Batch.seen(self, throw: Size) -> Dots {
  require throw < batch_size
  claim never panics

  @clean[throw / lanes][throw % lanes] ^ @wrong[throw / lanes][throw % lanes]
}

// Returns the dots that the table would have seen through clean glass.
pub spec fn Batch.clean_dots(self, throw: Size) -> Dots {
  require throw < batch_size
  claim @wrong_dots[throw] == grid.distance(@seen(throw), result)

  @clean[throw / lanes][throw % lanes]
}

// Whether a throw landed on a form of the face that it names, and has no dirt outside the grid.
pub spec fn Batch.is_throw_of(self, dice: Dice, throw: Size) -> Bool {
  require throw < batch_size

  @face(throw) < dice.set.faces.size
    and dice.set.faces[Int(@face(throw))].has(@clean_dots(throw))
    and fits(@seen(throw), dice.set.width)
}

// Rolls `count` throws from number `first` on. Returns false in the rare case that they may not be
// the right ones (see `Streams.below`).
pub fn Batch.roll(
  edit self,
  dice: Dice,
  crumbs: Odds,
  smudges: Odds,
  seed: u64,
  first: Int,
  count: Int,
) -> Bool {
  require 0 <= count <= batch_size
  claim if result {
    every throw in 0..count { @is_throw_of(dice, throw) }
  }

  if u32.of(dice.set.faces.size) is none { return false }
  rows = count.ceil_div(lanes)

  // Each stage has its own loop, so that several rows' multiplications and loads overlap.
  @start_streams(rows, seed, first)
  if not @land(rows, dice.set.faces, dice.hands) { return false }
  @get_dirty(rows, grid.all_cells(dice.set.width), crumbs, smudges)
  @redo_stragglers(grid.all_cells(dice.set.width), crumbs, smudges)
  prove every throw in 0..count { @is_throw_of(dice, throw) } by {
    (row, k) = (throw / lanes, throw % lanes)
    dirty_form_fits(
      dice.set.faces[Int(@face(throw))],
      @clean[row][k],
      @wrong[row][k],
      dice.set.width,
    )
  }

  true
}

simd fn Batch.start_streams(edit self, rows: RowCount, seed: u64, first: Int) {
  simd512.enable()
  for row in 0..rows { @streams[row] = Streams.new(seed, first + row * lanes) }
}

simd fn Batch.land(edit self, rows: RowCount, faces: [Forms], hands: Hands) -> Bool {
  claim every row in 0..rows { are_forms(@clean[row], faces, @faces[row]) }

  simd512.enable()
  (places, die_count) = (hands.places, u32(hands.places.size))
  first_size = u32(places[0].size)
  var margin: Row = [1; lanes], turns = [[u64(0); lanes]; batch_rows]
  for row in 0..rows {
    var streams = copy @streams[row]
    die = streams.below([die_count; lanes], edit margin)
    if hands.is_regular {
      var face = streams.below([first_size; lanes], edit margin)
      for k in 0..lanes { face[k] = (face[k] >> 32) * u64(die_count) + (die[k] >> 32) }
      @faces[row] = face
    } else {
      var sizes = [u32(0); lanes]
      for k in 0..lanes { sizes[k] = u32(places[Int(die[k] >> 32)].size) }
      face = streams.below(sizes, edit margin)
      for k in 0..lanes {
        @faces[row][k] = u64(places[Int(die[k] >> 32)][Int(face[k] >> 32)])
      }
    }

    turns[row] = streams.next()
    @streams[row] = streams
  }

  for row in 0..rows {
    invariant every done in 0..row { are_forms(@clean[done], faces, @faces[done]) }

    @clean[row] = look_up(faces, @faces[row], turns[row])
  }

  not margin.has(0)
}

// The top three bits of a draw are what `Rng.below(8)` makes of it.
inline fn look_up(faces: [Forms], places: Row, turns: Row) -> Row {
  require every k in 0..lanes { places[k] < u64(faces.size) }
  claim are_forms(result, faces, places)

  var forms: Row = [0; lanes]
  for k in 0..lanes { forms[k] = faces[Int(places[k])][Int(turns[k] >> 61)] }
  forms
}

// Draws just the usual digits, since a branch for each row's stragglers would be hard to predict.
simd fn Batch.get_dirty(edit self, rows: RowCount, cells: Dots, crumbs: Odds, smudges: Odds) {
  claim @faces == old @faces and @clean == old @clean
  claim every row in 0..rows { are_within(@wrong[row], cells, @clean[row]) }

  simd512.enable()
  @stragglers = [0; batch_rows]
  for row in 0..rows {
    (wrong, unsettled) = pick_wrong_dots(@streams[row], @clean[row], cells, crumbs, smudges, :usual)
    @wrong[row] = wrong
    @stragglers[row] = unsettled
    for k in 0..lanes { @wrong_dots[row * lanes + k] = u8(wrong[k].count_ones()) }
  }
}

// Gathers the stragglers into rows of their own, and draws all the digits that those need.
simd fn Batch.redo_stragglers(edit self, cells: Dots, crumbs: Odds, smudges: Odds) {
  claim @faces == old @faces and @clean == old @clean
  claim every row in 0..batch_rows {
    if are_within((old @wrong)[row], cells, @clean[row]) {
      are_within(@wrong[row], cells, @clean[row])
    }
  }

  simd512.enable()
  var throws = [u16(0); batch_size], count = 0
  for first in 0..batch_size by 64 {
    var left = @stragglers[..].load_le64(first / lanes)
    while left != 0 {
      throws[count] = u16(first + left.trailing_zeros())
      count += 1
      left &= left - 1
    }
  }

  var streams = copy @streams[0], clean = copy @clean[0]
  for group in throws[..count].chunks(lanes) {
    for k, throw in group {
      streams.copy_lane(k, @streams[throw / lanes], throw % lanes)
      clean[k] = @clean[throw / lanes][throw % lanes]
    }

    (wrong, _) = pick_wrong_dots(streams, clean, cells, crumbs, smudges, :all)
    for k, throw in group {
      @wrong[throw / lanes][throw % lanes] = wrong[k]
      @wrong_dots[throw] = u8(wrong[k].count_ones())
    }
  }
}

type Digits = usual | all

// Returns each lane's crumbs and smudges, and a bit for each lane that needed more digits.
inline fn pick_wrong_dots(
  start: Streams,
  clean: Row,
  cells: Dots,
  crumbs: Odds,
  smudges: Odds,
  digits: Digits,
) -> (Row, u8) {
  claim are_within(result.0, cells, clean)

  var streams = copy start, empty: Row = [0; lanes], dots = copy clean, wrong: Row = [0; lanes]
  for k in 0..lanes { empty[k] = cells & ~clean[k] }
  scatter(edit streams, crumbs, digits, more_follow: true, edit empty, edit wrong)
  scatter(edit streams, smudges, digits, more_follow: false, edit dots, edit wrong)
  for k in 0..lanes { dots[k] |= empty[k] }
  (wrong, nonzero_lanes(dots))
}

// Adds to `picked` the unsettled cells that `throws.scatter` would pick in each lane. If more draws
// will follow, a lane has to stop drawing as soon as its own cells are settled.
inline fn scatter(
  edit streams: Streams,
  odds: Odds,
  digits: Digits,
  more_follow: Bool,
  edit unsettled: Row,
  edit picked: Row,
) {
  claim every k in 0..lanes {
    (picked[k] | unsettled[k]) & ~((old picked)[k] | (old unsettled)[k]) == 0
  }

  for i in 0..usual_digits {
    settle(edit streams, odds.digits[i], more_follow, edit unsettled, edit picked)
  }

  var rest = odds.rest
  while digits is :all and nonzero_lanes(unsettled) != 0 {
    for _ in 0..extra_digits {
      settle(edit streams, take_digit(edit rest), more_follow, edit unsettled, edit picked)
    }
  }
}

inline fn settle(
  edit streams: Streams,
  digit: Bool,
  more_follow: Bool,
  edit unsettled: Row,
  edit picked: Row,
) {
  claim every k in 0..lanes {
    (picked[k] | unsettled[k]) & ~((old picked)[k] | (old unsettled)[k]) == 0
  }

  drawn = if more_follow { streams.next_where(unsettled) } else { streams.next() }
  if digit {
    for k in 0..lanes {
      picked[k] |= unsettled[k] & ~drawn[k]
      unsettled[k] &= drawn[k]
    }
  } else {
    for k in 0..lanes { unsettled[k] &= ~drawn[k] }
  }
}

inline fn nonzero_lanes(row: Row) -> u8 {
  var found: u8 = 0
  for k in 0..lanes {
    found |= if row[k] != 0 { u8(1) << k } else { 0 }
  }

  found
}

spec fn are_forms(forms: Row, faces: [Forms], places: Row) -> Bool {
  every k in 0..lanes {
    places[k] < faces.size and faces[Int(places[k])].has(forms[k])
  }
}

spec fn are_within(wrong: Row, cells: Dots, clean: Row) -> Bool {
  every k in 0..lanes { wrong[k] & ~(cells | clean[k]) == 0 }
}

proof fn dirty_form_fits(face: Forms, clean: Dots, wrong: Dots, width: Width) {
  require grid.is_face(face, width), face.has(clean)
  require wrong & ~(grid.all_cells(width) | clean) == 0
  claim fits(clean ^ wrong, width)

  prove every p in 0..8 { fits(face[p], width) } by { grid.forms_are_closed(face, p, 0, width) }
}
