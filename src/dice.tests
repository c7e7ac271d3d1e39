import ./plain
import ./samples { spread }

fn dice_for(width: Width, spacing: Spacing, die_count: Count, faces_per_die: Count) -> Dice {
  Dice.new(width, spacing).with_more(:alike(die_count, faces_per_die))
}

test "faces are dealt round the dice in turn" {
  (expected, _) = plain.walk(4, 3, 6)
  dice = dice_for(4, 3, 2, 3)
  for die, indexes in [[0, 2, 4], [1, 3, 5]] {
    for face, index in indexes {
      expect dice.dots(Landing { die, face, orientation: 0 }) == expected[index]
    }
  }
}

test "one face too few is refused" {
  expect dice_for(4, 6, 4, 2).set.faces.size == 8
  expect dice_for(4, 6, 3, 3) fails TooFewFaces { found: 8, wanted: 9 }
}

test "a shortage counts only new faces" {
  expect dice_for(4, 6, 1, 5).with_more(:listed([1, 2])).set.faces.size == 8
  expect dice_for(4, 6, 1, 5).with_more(:listed([2, 2])) fails TooFewFaces { found: 3, wanted: 4 }
  expect dice_for(4, 6, 1, 5).with_more(:listed([Int.max_value()])) fails TooFewFaces {
    found: 3,
    wanted: Int.max_value(),
  }
}

test "a sixth die and a twenty-sided one leave the first five as they were" {
  five = dice_for(5, 7, 5, 6)
  seven = five.with_more(:listed([6, 20]))
  expect seven.sizes() == [6, 6, 6, 6, 6, 6, 20]
  landing = Landing { die: each(0..5), face: each(0..6), orientation: 0 }
  expect seven.dots(landing) == five.dots(landing)
}

test "every possible reading of 4 by 4 is read as the plain version reads it" {
  spacing = each(5, 6)
  dice = dice_for(4, spacing, 2, 3)
  var landings = List<(Landing, Dots)>()
  for die in 0..2 {
    for face in 0..3 {
      upright = dice.dots(Landing { die, face, orientation: 0 })
      for orientation, form in plain.forms(upright, 4) {
        landings.push((Landing { die, face, orientation }, form))
      }
    }
  }

  for number in 0..1 << 16 {
    seen = plain.numbered(u64(number), 4)
    close = landings.filter(((_, form)) => 2 * plain.differences(seen, form, 4) < spacing)
    expect close.size <= 1
    expect dice.read(seen) == close.first().map(((landing, _)) => landing)
  }
}

test "empty glass is refused" { expect dice_for(5, each(1..=8), 5, 6).read(0) is none }

fn name_without_gaps(side: Side) -> FaceName {
  FaceName { die_number: side.die + 1, face_number: side.face + 1 }
}

type SmallSpacing = Int where 1 <= it <= 9

test "given faces are taken as they are, or the first that's too close is named" (
  numbers: List<(u64, Bool)>,
  width: Width,
  spacing: SmallSpacing,
) {
  var drawn = List<List<Dots>>(), earlier = List<(Side, Dots)>()
  for (number, starts_a_die) in numbers {
    if starts_a_die or drawn.is_empty() { drawn.push([]) }
    dots = plain.numbered(spread(number +% 1), width)
    side = Side { die: drawn.size - 1, face: drawn[drawn.size - 1].size }
    drawn[side.die].push(dots)
    rival = if plain.is_keepable(dots, [], width, spacing) {
      earlier
        .first_where(((_, other)) => {
          not plain.is_keepable(dots, plain.forms(other, width), width, spacing)
        })
        .map(((other, _)) => other)
    } else {
      side
    }

    if rival is some(other) {
      refusal = TooClose {
        first: name_without_gaps(other),
        second: name_without_gaps(side),
        spacing,
      }

      _ = Dice.of(width, spacing, drawn) catch e {
        expect e == refusal
        return
      }

      panic("the faces were taken")
    }

    earlier.push((side, dots))
  }

  dice = Dice.of(width, spacing, drawn)
  expect dice.sizes() == drawn.map(faces => faces.size)
  for (side, dots) in earlier {
    expect dice.dots(Landing { die: side.die, face: side.face, orientation: 0 }) == dots
  }
}

type Few = Int where 1 <= it <= 5
type Change = drop(number: Few) | add(size: Few)

test "any run of drops and additions gives the dice that a plain list has" (changes: List<Change>) {
  var dice = Dice.new(4, 3), listed = List<(Int, List<Dots>)>()
  for change in [Change.add(2), :add(1), :add(3)] + changes.first_items(6) {
    match change {
      :add(size) => {
        (faces, _) = plain.walk(4, 3, size, listed.flat_map(die => die.1))
        listed.push(((listed.last().map(die => die.0) else 0) + 1, faces))
        dice = dice.with_more(:listed([size]))
      }
      :drop(number) => if listed.find_where(die => die.0 == number) is some(at) {
        dice = dice.without(number)
        for dots in listed.remove(at).1 {
          expect plain.forms(dots, 4).all(form => dice.read(form) is none)
        }
      } else {
        expect dice.without(number) fails NoSuchDie {}
      }
    }

    expect dice.die_count() == listed.size
    for die, (number, faces) in listed {
      expect dice.numbers[die] == number and dice.upright_faces(die) == faces
    }
  }
}
