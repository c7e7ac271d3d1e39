// Makes a set of dice from given faces and new ones, and reads which has landed on the glass.
part proofs/dice

import ./faces { FaceSet, Spacing, is_keepable, is_lopsided, is_unlike_own_forms }
import ./grid { Dots, Forms, Orientation, Width, distance, fits, orient }
import ./hands { Count, Hands, Side }
import ./search

pub type Dice {
  pub readonly set: FaceSet,
  pub readonly hands: Hands,
  // What the user calls each die. Dropped dice leave gaps, so it needn't be the die's position.
  pub readonly numbers: List<Count>,
}
  claim @numbers.size == @hands.places.size
  claim every j in 0..@numbers.size {
    every i in 0..j { @numbers[i] < @numbers[j] }
  }
  claim @hands.sides.size == @set.faces.size
  claim every hand in @hands.places { hand.size >= 1 }

// The dice that are to be designed.
pub type Order = alike(die_count: Count, faces_per_die: Count) | listed(sizes: List<Count>)

pub fn Order.face_count(self) -> Int {
  match self {
    :alike(die_count, faces_per_die) => die_count * faces_per_die
    :listed(sizes) => sizes.sum()
  }
}

// Lists each die's number of faces. An order may be far too large for that until its faces are
// found.
pub fn Order.sizes(self) -> List<Count> {
  claim result.sum() == @face_count()

  match self {
    :alike(die_count, faces_per_die) => List.filled(die_count, faces_per_die)
    :listed(sizes) => sizes
  }
}

// Which face of which die is against the glass, and how it lies. Both are positions, from 0.
pub data Landing { die: Size, face: Size, orientation: Orientation }

// What the user calls a face. Both count from 1, and dropped dice count too.
pub data FaceName { die_number: Count, face_number: Count }

// Both count only new faces.
pub data TooFewFaces { found: Size, wanted: Int }

// Two faces that break the spacing. If they're the same one, it's too like its own forms.
pub data TooClose { first: FaceName, second: FaceName, spacing: Spacing }

pub data NoSuchDie {}

// It has no dice until some are added.
pub fn Dice.new(width: Width, spacing: Spacing) -> Dice {
  claim result.set.width == width and result.set.spacing == spacing and result.die_count() == 0

  Dice { set: FaceSet.new(width, spacing), hands: Hands.new(), numbers: [] }
}

// Makes the dice that have these upright faces, numbered from 1. An empty list leaves a gap.
pub fn Dice.of(width: Width, spacing: Spacing, drawn: [List<Dots>]) -> Dice {
  require every faces in drawn {
    every dots in faces { fits(dots, width) }
  }

  claim if succeeds {
    result.set.width == width and result.set.spacing == spacing and result.shows(drawn)
  }

  // It only refuses faces that do break the spacing, and it names the right ones.
  claim if fails TooClose { first, second, .. } {
    are_too_close(drawn, first, second, width, spacing)
  }

  var dice = Dice.new(width, spacing)
  for at, faces in drawn {
    invariant dice.set.width == width and dice.set.spacing == spacing and dice.shows(drawn[..at])

    if not faces.is_empty() { dice = dice.with_die(drawn, at) }
  }

  dice
}

// Returns these dice, followed by the one that's drawn next.
fn Dice.with_die(take self, drawn: [List<Dots>], at: Size) -> Dice {
  proved require at < drawn.size, @shows(drawn[..at])
  proved require drawn[at].size >= 1, every dots in drawn[at] { fits(dots, @set.width) }
  claim if succeeds { result.keeps(self) and result.shows(drawn[..at + 1]) }
  claim if fails TooClose { first, second, .. } {
    are_too_close(drawn, first, second, @set.width, @set.spacing)
  }

  (faces, width, spacing) = (drawn[at][..], @set.width, @set.spacing)
  spec earlier = self
  var set = take @set, hands = take @hands, numbers = take @numbers
  numbers.push(at + 1)
  hands.add_die(faces.size)
  for face, dots in faces {
    invariant set.extends(earlier.set) and set.faces.size == earlier.set.faces.size + face

    // The die's faces so far are in the set as they were drawn.
    invariant every done in 0..face { set.faces[earlier.set.faces.size + done][0] == faces[done] }

    name = FaceName { die_number: at + 1, face_number: face + 1 }
    if not is_lopsided(dots, width, spacing) {
      fail TooClose { first: name, second: name, spacing }
    }

    // The set's index clears a face far sooner than a look at every other would.
    if set.has_form_near(dots, spacing - 1) {
      (place, orientation) =
        find_form(set.faces, dots, spacing - 1) else panic("the index found a form")
      first = hands.sides[place]
      proof near_form_is_too_close(set.faces[place], orientation, dots, width, spacing)
      prove hands.places[first.die][first.face] == place
      prove if first.die == earlier.die_count() {
        first.face < face and set.faces[place][0] == faces[first.face]
      }

      rival = FaceName { die_number: numbers[first.die], face_number: first.face + 1 }
      fail TooClose { first: rival, second: name, spacing }
    }

    _ = set.offer(dots, cleared: set.faces.size)
  }

  Dice { set, hands, numbers }
}

// Whether its dice have just these upright faces, in this order, with a gap for each empty list.
pub spec fn Dice.shows(self, drawn: [List<Dots>]) -> Bool {
  (every die, number in @numbers { number <= drawn.size and @shows_die(die, drawn[number - 1]) })
    and every at, faces in drawn { faces.is_empty() or @numbers.has(at + 1) }
}

spec fn Dice.shows_die(self, die: Size, faces: [Dots]) -> Bool {
  die < @die_count()
    and @size_of(die) == faces.size
    and every face, dots in faces { @dots(Landing { die, face, orientation: 0 }) == dots }
}

// Returns all but the die that has this number. Its faces no longer take up room.
pub fn Dice.without(take self, number: Count) -> Dice {
  claim fails == not @numbers.has(number)
  claim if succeeds { result.is_all_but(number, self) }

  if not @numbers.has(number) { fail NoSuchDie {} }
  (width, spacing) = (@set.width, @set.spacing)
  var drawn = @into_drawn()
  drawn[number - 1].clear()
  Dice.of(width, spacing, drawn) catch _ { panic("a set's faces are far enough apart") }
}

// Undoes `Dice.of`. It takes the dice, so that a huge set is freed before it's made again.
fn Dice.into_drawn(take self) -> List<List<Dots>> {
  claim @shows(result)

  var drawn = List.filled(@last_number(), List<Dots>())
  for die, number in @numbers { drawn[number - 1] = @upright_faces(die) }
  drawn
}

fn Dice.upright_faces(self, die: Size) -> List<Dots> {
  require die < @die_count()
  claim @shows_die(die, result)

  List.filled_by(@size_of(die), face => @dots(Landing { die, face, orientation: 0 }))
}

// Whether just the die with this number is gone. Each of the others has its number, and its faces
// in the same order and the same way up.
pub spec fn Dice.is_all_but(self, dropped: Count, earlier: Dice) -> Bool {
  @set.width == earlier.set.width
    and @set.spacing == earlier.set.spacing
    and (every number: Count {
      @numbers.has(number) == (earlier.numbers.has(number) and number != dropped)
    })
    and every die, number in @numbers {
      every was, other in earlier.numbers {
        if number == other { @has_same_die(die, earlier, was) }
      }
    }
}

spec fn Dice.has_same_die(self, die: Size, earlier: Dice, was: Size) -> Bool {
  die < @die_count()
    and was < earlier.die_count()
    and @size_of(die) == earlier.size_of(was)
    and every face in 0..@size_of(die) {
      @dots(Landing { die, face, orientation: 0 })
        == earlier.dots(Landing { die: was, face, orientation: 0 })
    }
}

// Returns these dice, followed by newly designed ones.
pub fn Dice.with_more(take self, order: Order) -> Dice {
  claim if succeeds {
    result.keeps(self) and result.sizes() == @sizes() + order.sizes()
  }

  // The new dice are numbered on from the last one.
  claim if succeeds {
    every die in @die_count()..result.die_count() {
      result.numbers[die] == @last_number() + 1 + die - @die_count()
    }
  }

  claim if succeeds { search.is_greedy(result.set, @set.faces.size) }

  // Nobody is told that there are too few faces while some grid could still join them.
  claim if fails TooFewFaces { found, wanted } {
    wanted == order.face_count() and found < wanted and any all: FaceSet {
      all.extends(@set)
        and search.is_greedy(all, @set.faces.size)
        and all.faces.size == @set.faces.size + found
        and every dots: Dots { not is_keepable(dots, all.faces, all.width, all.spacing) }
    }
  }

  (had, wanted, last) = (@set.faces.size, order.face_count(), @last_number())
  var hands = take @hands, numbers = take @numbers
  set = search.find_more(take @set, wanted)
  found = set.faces.size - had
  if found < wanted { fail TooFewFaces { found, wanted } }
  sizes = order.sizes()
  hands.deal(sizes)
  numbers.append(List.filled_by(sizes.size, i => Count(last + 1 + i)))
  Dice { set, hands, numbers }
}

// Whether each earlier die has its number, and its faces in the same order and the same way up.
pub spec fn Dice.keeps(self, earlier: Dice) -> Bool {
  @set.width == earlier.set.width
    and @set.spacing == earlier.set.spacing
    and earlier.numbers.is_prefix_of(@numbers)
    and earlier.sizes().is_prefix_of(@sizes())
    and every landing: Landing {
      if earlier.has(landing) { @has(landing) and @dots(landing) == earlier.dots(landing) }
    }
}

pub inline fn Dice.die_count(self) -> Size { @hands.places.size }

// It's 0 if there are no dice.
pub fn Dice.last_number(self) -> Int {
  if @numbers.last() is some(number) { number } else { 0 }
}

pub inline fn Dice.size_of(self, die: Size) -> Size {
  require die < @die_count()

  @hands.places[die].size
}

// Lists each die's number of faces.
pub fn Dice.sizes(self) -> List<Size> { @hands.places.map(hand => hand.size) }

pub fn Dice.has(self, landing: Landing) -> Bool {
  landing.die < @die_count() and landing.face < @size_of(landing.die)
}

pub fn Dice.name_of(self, landing: Landing) -> FaceName {
  require @has(landing)

  FaceName { die_number: @numbers[landing.die], face_number: landing.face + 1 }
}

// Returns the dots that the table would see through clean glass.
pub fn Dice.dots(self, landing: Landing) -> Dots {
  require @has(landing)

  @set.faces[@place(landing)][landing.orientation]
}

// Returns where a landing's face is in the set.
pub inline fn Dice.place(self, landing: Landing) -> Int {
  require @has(landing)
  claim 0 <= result < @set.faces.size
  claim @hands.sides[result] == Side { die: landing.die, face: landing.face }

  @hands.places[landing.die][landing.face]
}

// Returns the landing of the face that's at this place in the set.
pub fn Dice.landing(self, place: Size, orientation: Orientation) -> Landing {
  require place < @set.faces.size
  claim @has(result) and @place(result) == place and result.orientation == orientation

  side = @hands.sides[place]
  Landing { die: side.die, face: side.face, orientation }
}

// Returns the landing that's less than half the spacing from what was seen, or refuses.
pub fn Dice.read(self, seen: Dots) -> Landing? {
  claim never panics
  claim terminates

  // Fewer wrong dots than half the spacing always give the right die, face and orientation.
  claim every landing: Landing {
    if @has(landing) and 2 * distance(seen, @dots(landing)) < @set.spacing { result == landing }
  }

  // It refuses just when no form is that close.
  claim (result is none) == not grid.is_near(seen, @set.faces, tolerance(@set.spacing))

  // It never guesses, and never names a die or a face that doesn't exist.
  claim if result is some(answer) {
    @has(answer) and 2 * distance(seen, @dots(answer)) < @set.spacing
  }

  (index, orientation) = try find_form(@set.faces, seen, tolerance(@set.spacing))
  found = @landing(index, orientation)

  // Two landings can't both be this close.
  prove every other: Landing {
    if @has(other) and other != found { 2 * distance(seen, @dots(other)) > @set.spacing }
  } by {
    landings_are_apart(self, found, other)

    // The reading is close to `found`, so it has to be far from the other.
    no_shortcut(@dots(found), seen, @dots(other))
  }

  found
}

// Returns the most wrong dots that a reading can have and still be sure to be right.
pub fn tolerance(spacing: Spacing) -> Int { (spacing - 1) / 2 }

// Returns the first form that's at most `radius` from what was seen.
simd fn find_form(faces: [Forms], seen: Dots, radius: Int) -> (Size, Orientation)? {
  claim match result {
    some((index, orientation)) =>
      index < faces.size and distance(seen, faces[index][orientation]) <= radius
    none => every face in faces {
      every p in 0..8 { distance(seen, face[p]) > radius }
    }
  }

  for index, face in faces {
    for orientation, form in face {
      if distance(seen, form) <= radius { return (index, orientation) }
    }
  }

  none
}

// No face is dealt twice, and no two ways for any dice to land look closer than the spacing.
pub proof fn landings_are_apart(dice: Dice, a: Landing, b: Landing) {
  require dice.has(a), dice.has(b), a != b
  claim distance(dice.dots(a), dice.dots(b)) >= dice.set.spacing
}

// A player is never given the wrong result unless more than half the spacing's dots were wrong.
pub proof fn mistakes_need_heavy_dirt(dice: Dice, landing: Landing, seen: Dots) {
  require dice.has(landing)
  claim if dice.read(seen) is some(answer) and answer != landing {
    2 * distance(seen, dice.dots(landing)) > dice.set.spacing
  }

  if dice.read(seen) is some(answer) and answer != landing {
    landings_are_apart(dice, answer, landing)

    // The reading is close to the answer, so it has to be far from the true landing.
    no_shortcut(dice.dots(answer), seen, dice.dots(landing))
  }
}

// The table refuses a clean reading of a dropped die, however it lies.
pub proof fn dropped_die_is_refused(earlier: Dice, left: Dice, landing: Landing) {
  require earlier.has(landing), left.is_all_but(earlier.numbers[landing.die], earlier)
  claim left.read(earlier.dots(landing)) is none

  if left.read(earlier.dots(landing)) is some(answer) {
    spec was = earlier.numbers.find(left.numbers[answer.die]) else 0
    same_die_lands_alike(left, answer, earlier, was)
    landings_are_apart(earlier, landing, Landing { ..answer, die: was })
  }
}

// Dropping one die never changes what the table says about another.
pub proof fn other_dice_read_the_same(earlier: Dice, left: Dice, dropped: Count, seen: Dots) {
  require left.is_all_but(dropped, earlier)
  claim if earlier.read(seen) is some(was) and earlier.numbers[was.die] != dropped {
    left.read(seen) is some(now)
      and left.numbers[now.die] == earlier.numbers[was.die]
      and now.face == was.face
      and now.orientation == was.orientation
  }

  if earlier.read(seen) is some(was) and earlier.numbers[was.die] != dropped {
    spec die = left.numbers.find(earlier.numbers[was.die]) else 0
    same_die_lands_alike(left, Landing { ..was, die }, earlier, was.die)
  }
}

proof fn no_shortcut(a: Dots, between: Dots, b: Dots) {
  claim distance(a, b) <= distance(between, a) + distance(between, b)
}
