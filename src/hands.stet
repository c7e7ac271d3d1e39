// Which die holds each of a set's faces. A face is known here only by its place in the set.

pub type Count = Int where it >= 1, "must be at least 1"

// A face of a die. Dice and faces count from 0.
pub data Side { die: Size, face: Size }

pub type Hands {
  // For each die, the places of its faces.
  pub readonly places: List<List<Size>> = [],
  // For each place, the side that has it.
  pub readonly sides: List<Side> = [],
  // Whether the dice are alike and were dealt together. A place is then `face * dice + die`, which
  // is quicker to work out than to look up.
  pub readonly is_regular: Bool = false,
}
  // Each side has a place of its own, and each place has a side.
  claim every die, hand in @places {
    every face, place in hand { place < @sides.size and @sides[place] == Side { die, face } }
  }
  claim every place, side in @sides {
    side.die < @places.size
      and side.face < @places[side.die].size
      and @places[side.die][side.face] == place
  }
  claim @sides.size == @places.sum(hand => hand.size)

pub fn Hands.new() -> Hands { Hands {} }

// Adds one die, which gets all of the next places.
pub fn Hands.add_die(edit self, size: Count) {
  spec die = (old @places).size
  spec first_place = (old @sides).size
  claim (old @places).is_prefix_of(@places) and @places.size == die + 1
  claim @places[die].size == size and @sides.size == first_place + size
  claim every face, place in @places[die] { place == first_place + face }

  @is_regular = false
  @places.push([])
  for _ in 0..size { @give_next(@places.size - 1) }
}

// Adds dice with these numbers of faces. The next places are dealt round them like cards, so that
// no die gets all of the sparse early faces.
pub fn Hands.deal(edit self, sizes: [Count]) {
  spec first_place = (old @sides).size
  claim (old @places).is_prefix_of(@places) and @places.size == (old @places).size + sizes.size
  claim every i, size in sizes { @places[(old @places).size + i].size == size }
  claim @sides.size == first_place + sizes.sum()
  claim are_in_turn(@sides[first_place..])

  first = @places.size
  @is_regular = first == 0 and sizes.all(size => size == sizes[0])
  @sides.reserve(sizes.sum())
  @places.grow_by(sizes.size, [])
  for i, size in sizes { @places[first + i].reserve_exact(size) }
  var unfilled = List.filled_by(sizes.size, i => first + i)
  while not unfilled.is_empty() {
    for die in unfilled { @give_next(die) }
    unfilled.retain(die => @places[die].size < sizes[die - first])
  }
}

// Whether all first faces come before all second ones, and so on, each time in the dice's order.
pub spec fn are_in_turn(sides: [Side]) -> Bool {
  every i in 1..sides.size {
    sides[i - 1].face < sides[i].face
      or (sides[i - 1].face == sides[i].face and sides[i - 1].die < sides[i].die)
  }
}

fn Hands.give_next(edit self, die: Size) {
  @sides.push(Side { die, face: @places[die].size })
  @places[die].push(@sides.size - 1)
}
