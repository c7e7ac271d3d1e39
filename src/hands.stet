// Which die holds each of a set's faces. A face is known here only by its place in the set.
part proofs/hands

pub type Count = Int where it >= 1, "must be at least 1"

// A face of a die. Both are positions, from 0, and not the numbers that the user sees.
pub data Side { die: Size, face: Size }

pub type Hands {
  // For each die, the places of its faces.
  pub readonly places: List<List<Size>> = [],
  // For each place, the side that has it.
  pub readonly sides: List<Side> = [],
  // Whether the dice are alike and were dealt together. A place is then `face * dice + die`, which
  // is quicker to work out than to look up.
  pub readonly is_regular: Bool = false,
}
  // Each side has a place of its own, and each place has a side.
  claim every die, hand in @places {
    every face, place in hand { place < @sides.size and @sides[place] == Side { die, face } }
  }
  claim every place, side in @sides {
    side.die < @places.size
      and side.face < @places[side.die].size
      and @places[side.die][side.face] == place
  }
  claim @sides.size == @places.sum(hand => hand.size)

pub fn Hands.new() -> Hands { Hands {} }

// Adds one die, which gets all of the next places.
pub fn Hands.add_die(edit self, size: Count) {
  spec die = (old @places).size
  spec first_place = (old @sides).size
  claim (old @places).is_prefix_of(@places) and @places.size == die + 1
  claim @places[die].size == size and @sides.size == first_place + size
  claim every face, place in @places[die] { place == first_place + face }

  @is_regular = false
  @places.push([])
  for _ in 0..size { @give_next(@places.size - 1) }
}

// Adds dice with these numbers of faces. The next places are dealt round them like cards, so that
// no die gets all of the sparse early faces.
pub fn Hands.deal(edit self, sizes: [Count]) {
  spec first_place = (old @sides).size
  claim (old @places).is_prefix_of(@places) and @places.size == (old @places).size + sizes.size
  claim every i, size in sizes { @places[(old @places).size + i].size == size }
  claim @sides.size == first_place + sizes.sum()
  claim are_in_turn(@sides[first_place..])

  first = @places.size
  @is_regular = first == 0 and sizes.all(size => size == sizes[0])
  @sides.reserve(sizes.sum())
  for size in sizes {
    var hand = List<Size>()
    hand.reserve_exact(size)
    @places.push(hand)
  }

  var unfilled = List.filled_by(sizes.size, i => Size(first + i))
  spec var round = 0
  while not unfilled.is_empty() {
    invariant round >= 0 and every i, size in sizes { @places[first + i].size == min(size, round) }
    invariant is_rising(unfilled)
      and every die in unfilled { first <= die < @places.size and sizes[die - first] > round }
    invariant every i, size in sizes { size <= round or unfilled.has(first + i) }
    invariant first_place <= @sides.size and are_in_turn(@sides[first_place..])
    invariant every side in @sides[first_place..] { side.face < round }

    @deal_round(unfilled)
    unfilled.retain(die => @places[die].size < sizes[die - first])
    spec round += 1
  }

  proof sizes_add_up(@places, old @places, sizes)
}

// Gives each of these dice one more face.
fn Hands.deal_round(edit self, dice: [Size]) {
  proved require is_rising(dice), every die in dice { die < @places.size }
  claim @places.size == (old @places).size and every die, hand in old @places {
    if dice.has(die) { @places[die].size == hand.size + 1 } else { @places[die] == hand }
  }

  claim (old @sides).is_prefix_of(@sides) and @sides.size == (old @sides).size + dice.size
  claim every i, die in dice {
    @sides[(old @sides).size + i] == Side { die, face: (old @places)[die].size }
  }

  for done, die in dice {
    // Only the dice so far have grown, each by one face.
    invariant @places.size == (old @places).size and every other, hand in old @places {
      if dice[..done].has(other) {
        @places[other].size == hand.size + 1
      } else {
        @places[other] == hand
      }
    }

    invariant (old @sides).is_prefix_of(@sides) and @sides.size == (old @sides).size + done

    @give_next(die)
  }
}

spec fn is_rising(dice: [Size]) -> Bool {
  every j in 0..dice.size {
    every i in 0..j { dice[i] < dice[j] }
  }
}

// Whether all first faces come before all second ones, and so on, each time in the dice's order.
pub spec fn are_in_turn(sides: [Side]) -> Bool {
  every i in 1..sides.size {
    sides[i - 1].face < sides[i].face
      or (sides[i - 1].face == sides[i].face and sides[i - 1].die < sides[i].die)
  }
}

fn Hands.give_next(edit self, die: Size) {
  @sides.push(Side { die, face: @places[die].size })
  @places[die].push(@sides.size - 1)
}
