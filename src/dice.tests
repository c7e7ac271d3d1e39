import ./plain

fn dice_for(width: Width, spacing: Spacing, die_count: Count, faces_per_die: Count) -> Dice {
  Dice.new(width, spacing).with_more(:alike(die_count, faces_per_die))
}

test "faces are dealt round the dice in turn" {
  (expected, _) = plain.walk(4, 3, 6)
  dice = dice_for(4, 3, 2, 3)
  for die, indexes in [[0, 2, 4], [1, 3, 5]] {
    for face, index in indexes {
      expect dice.dots(Landing { die, face, orientation: 0 }) == expected[index]
    }
  }
}

test "one face too few is refused" {
  expect dice_for(4, 6, 4, 2).set.faces.size == 8
  expect dice_for(4, 6, 3, 3) fails TooFewFaces { found: 8, wanted: 9 }
}

test "a shortage counts only new faces" {
  expect dice_for(4, 6, 1, 5).with_more(:listed([1, 2])).set.faces.size == 8
  expect dice_for(4, 6, 1, 5).with_more(:listed([2, 2])) fails TooFewFaces { found: 3, wanted: 4 }
  expect dice_for(4, 6, 1, 5).with_more(:listed([Int.max_value()])) fails TooFewFaces {
    found: 3,
    wanted: Int.max_value(),
  }
}

test "a sixth die and a twenty-sided one leave the first five as they were" {
  five = dice_for(5, 7, 5, 6)
  seven = five.with_more(:listed([6, 20]))
  expect seven.sizes() == [6, 6, 6, 6, 6, 6, 20]
  landing = Landing { die: each(0..5), face: each(0..6), orientation: 0 }
  expect seven.dots(landing) == five.dots(landing)
}

test "every possible reading of 4 by 4 is read as the plain version reads it" {
  spacing = each(5, 6)
  dice = dice_for(4, spacing, 2, 3)
  var landings = List<(Landing, Dots)>()
  for die in 0..2 {
    for face in 0..3 {
      upright = dice.dots(Landing { die, face, orientation: 0 })
      for orientation, form in plain.forms(upright, 4) {
        landings.push((Landing { die, face, orientation }, form))
      }
    }
  }

  for number in 0..1 << 16 {
    seen = plain.numbered(u64(number), 4)
    close = landings.filter(((_, form)) => 2 * plain.differences(seen, form, 4) < spacing)
    expect close.size <= 1
    expect dice.read(seen) == close.first().map(((landing, _)) => landing)
  }
}

test "empty glass is refused" { expect dice_for(5, each(1..=8), 5, 6).read(0) is none }

type SmallSpacing = Int where 1 <= it <= 9

test "given faces are taken as they are, or the first that's too close is named" (
  numbers: List<(u64, Bool)>,
  width: Width,
  spacing: SmallSpacing,
) {
  var drawn = List<List<Dots>>(), earlier = List<(Side, Dots)>()
  for (number, starts_a_die) in numbers {
    if starts_a_die or drawn.is_empty() { drawn.push([]) }
    dots = plain.numbered((number +% 1) *% 0x9e37_79b9_7f4a_7c15, width)
    side = Side { die: drawn.size - 1, face: drawn[drawn.size - 1].size }
    drawn[side.die].push(dots)
    rival = if plain.is_keepable(dots, [], width, spacing) {
      earlier
        .first_where(((_, other)) => {
          not plain.is_keepable(dots, plain.forms(other, width), width, spacing)
        })
        .map(((other, _)) => other)
    } else {
      side
    }

    if rival is some(other) {
      refusal = TooClose { first: other, second: side, spacing }
      _ = Dice.of(width, spacing, drawn) catch e {
        expect e == refusal
        return
      }

      panic("the faces were taken")
    }

    earlier.push((side, dots))
  }

  dice = Dice.of(width, spacing, drawn)
  expect dice.sizes() == drawn.map(faces => faces.size)
  for (side, dots) in earlier {
    expect dice.dots(Landing { die: side.die, face: side.face, orientation: 0 }) == dots
  }
}
