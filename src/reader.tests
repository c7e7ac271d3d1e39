import random
import ./plain

test "every possible reading of 4 by 4 gets the answer that a look at each face gives" {
  set_time_limit(120s)
  dice = Dice.new(4, each(1, 3, 6, 7)).with_more(:listed([1, 2]))
  reader = Reader.new(dice)
  for number in 0..1 << 16 {
    seen = plain.numbered(u64(number), 4)
    expect reader.read(seen) == dice.read(seen)
  }
}

type EasySpacing = Int where 1 <= it <= 13

test "a handmade face is read right in each orientation, with as much dirt as is allowed" (
  seed: u64,
  width: Width,
  spacing: EasySpacing,
) {
  var rng = random.new(seed), drawn = List<List<Dots>>(), kept = List<u64>()
  for _ in 0..30 {
    dots = plain.numbered(rng.next(), width)
    if not plain.is_keepable(dots, kept, width, spacing) { continue }
    kept.append(plain.forms(dots, width))
    if drawn.is_empty() or rng.below(3) == 0 { drawn.push([]) }
    drawn[drawn.size - 1].push(dots)
  }

  reader = Reader.new(Dice.of(width, spacing, drawn))
  var cells = List.filled_by(width * width, cell => plain.numbered(u64(1) << cell, width))
  for die, faces in drawn {
    for face, dots in faces {
      for orientation, form in plain.forms(dots, width) {
        rng.shuffle(edit cells)
        seen = form ^ cells[..(spacing - 1) / 2].sum()
        expect reader.read(seen) == Landing { die, face, orientation }
      }
    }
  }
}
