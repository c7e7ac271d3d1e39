import ./plain
import ./search

fn dice_for(width: Width, spacing: Spacing, die_count: Count, faces_per_die: Count) -> Dice {
  order = Order.alike(die_count, faces_per_die)
  deal(search.find_faces(width, spacing, order.face_count()), order)
}

test "faces are dealt round the dice in turn" {
  (expected, _) = plain.walk(4, 3, 6)
  dice = dice_for(4, 3, 2, 3)
  for die, indexes in [[0, 2, 4], [1, 3, 5]] {
    for face, index in indexes {
      expect dice.dots(Landing { die, face, orientation: 0 }) == expected[index]
    }
  }
}

test "one face too few is refused" {
  expect dice_for(4, 6, 4, 2).set.faces.size == 8
  expect dice_for(4, 6, 3, 3) fails TooFewFaces { found: 8, wanted: 9 }
}

test "every possible reading of 4 by 4 is read as the plain version reads it" {
  spacing = each(5, 6)
  dice = dice_for(4, spacing, 2, 3)
  var landings = List<(Landing, Dots)>()
  for die in 0..2 {
    for face in 0..3 {
      upright = dice.dots(Landing { die, face, orientation: 0 })
      for orientation, form in plain.forms(upright, 4) {
        landings.push((Landing { die, face, orientation }, form))
      }
    }
  }

  for number in 0..1 << 16 {
    seen = plain.numbered(u64(number), 4)
    close = landings.filter(((_, form)) => 2 * plain.differences(seen, form, 4) < spacing)
    expect close.size <= 1
    expect dice.read(seen) == close.first().map(((landing, _)) => landing)
  }
}

test "empty glass is refused" { expect dice_for(5, each(1..=8), 5, 6).read(0) is none }
