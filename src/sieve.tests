import ./plain

type SmallSpacing = Int where 1 <= it <= 20

// The forms' lower rows are near the base, so that they have every length of reach.
test "the survivors are the block's grids that are far from every form, in order" (
  block: u64,
  tops: [u16; 2],
  noise: u32,
  width: Width,
  spacing: SmallSpacing,
) {
  base = plain.numbered(block, width) & ~top_rows
  near = base ^ plain.numbered(u64(noise) << 12, width)
  faces = tops[..].map(top => grid.all_forms(near ^ plain.numbered(u64(top), width), width))

  var expected = List<u64>()
  for second in 0..1 << width {
    for first in 0..1 << width {
      dots = base | u64(256 * second + first)
      if faces.all(face => face.all(form => distance(dots, form) >= spacing)) {
        expected.push(dots)
      }
    }
  }

  var survivors = List<u64>()
  stopped = any_survivor(base, width, faces, spacing, dots => {
    survivors.push(dots)
    false
  })

  expect survivors == expected and not stopped
  expect any_survivor(base, width, faces, spacing, _ => true) == not expected.is_empty()
}
