type Few = Int where 1 <= it <= 9

test "places are dealt round the new dice in turn, skipping full ones" {
  var hands = Hands.new()
  hands.deal([2, 4, 3])
  hands.deal([1, 2])
  expect hands.places == [[0, 3], [1, 4, 6, 8], [2, 5, 7], [9], [10, 11]]
}

test "any dice get what a plain deal gives them" (sizes: List<Few>) {
  var expected = List.filled(sizes.size, List<Size>()), next = 0
  for round in 0..9 {
    for die, size in sizes {
      if round >= size { continue }
      expected[die].push(next)
      next += 1
    }
  }

  var hands = Hands.new()
  hands.deal(sizes.map(size => Count(size)))
  expect hands.places == expected
}

test "the places of regular hands can be worked out" (first: List<Few>, second: List<Few>) {
  var hands = Hands.new()
  for sizes in [first, second] {
    hands.deal(sizes.map(size => Count(size)))
    if not hands.is_regular { continue }
    for die, hand in hands.places {
      expect hand == List.filled_by(hands.places[0].size, face => face * hands.places.size + die)
    }
  }
}
