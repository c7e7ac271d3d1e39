import ./plain
import ./samples { spread }

fn find_faces(width: Width, spacing: Spacing, wanted: Int) -> FaceSet {
  find_more(FaceSet.new(width, spacing), wanted)
}

fn expect_plain_walk(width: Width, spacing: Spacing, wanted: Int) {
  (expected, tried) = plain.walk(width, spacing, wanted)
  found = find_faces(width, spacing, wanted).faces.map(face => face[0])
  expect found == expected
  expect tried
    == if found.size == wanted { grids_up_to(found[wanted - 1], width) } else { grid_count(width) }
}

test "the whole walk of 3 by 3 matches the plain one" { expect_plain_walk(3, each(1..=10), 1000) }

test "the whole walk of 4 by 4 matches the plain one" {
  set_time_limit(120s)
  expect_plain_walk(4, each(5..=10), 1000)
}

test "the walk stops at the last face that's wanted" {
  expect_plain_walk(each(4, 5, 6), each(1..=4), each(1, 2, 30))
}

test "a walk with far more faces than fit in one round matches the plain one" {
  set_time_limit(120s)
  expect_plain_walk(6, each(1, 2), 400)
}

test "the start of the walk of 6 by 6 matches the plain one, up to and past the default distance" {
  set_time_limit(120s)
  (spacing, wanted) = each((5, 30), (6, 30), (7, 30), (8, 12))
  expect_plain_walk(6, spacing, wanted)
}

// The counts and checksums come from a separate program, which tried every one of the grids.
test "the whole walk of 5 by 5 finds the known faces" {
  (spacing, count, checksum) = each(
    (7, 157, u64(10_235_582_578_549_124_410)),
    (10, 12, u64(3_219_720_826_254_480_445)),
    (12, 2, u64(5_053_193_669)),
  )
  set = find_faces(5, spacing, 1000)
  var sum: u64 = 0
  for face in set.faces { sum = sum *% 31 +% face[0] }
  expect (set.faces.size, sum) == (count, checksum)
}

test "a spacing that no grid could meet yields nothing" {
  expect find_faces(6, each(21, 37, Int.max_value()), 1).faces.is_empty()
}

type EasySpacing = Int where 1 <= it <= 5

test "a walk beside any given faces matches the plain one" (
  numbers: List<u64>,
  width: Width,
  spacing: EasySpacing,
) {
  set_time_limit(120s)
  var given = FaceSet.new(width, spacing)
  for number in numbers.first_items(6) {
    // Faces with few dots are in the walk's way, and any of their forms may be the upright one.
    dots = plain.numbered(spread(number) >> 54, width)
    _ = given.offer(plain.forms(dots, width)[Int(number % 8)])
  }

  upright = given.faces.map(face => face[0])
  (expected, _) = plain.walk(width, spacing, 3, upright)
  expect find_more(given, 3).faces.map(face => face[0]) == upright + expected
}
