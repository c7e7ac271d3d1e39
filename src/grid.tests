import ./plain { picture }

test "a quarter turn is clockwise, and a mirror swaps left and right" {
  corner = picture("oo./.../...")
  expect orient(corner, 3, 1) == picture("..o/..o/...")
  expect orient(corner, 3, 4) == picture(".oo/.../...")
  expect orient(corner, 3, 5) == picture(".../..o/..o")
}

test "the eight forms match the plain version's" (number: u64, width: Width) {
  dots = plain.numbered(number, width)
  expect fits(dots, width)
  expect List.filled_by(8, i => orient(dots, width, i)) == plain.forms(dots, width)
}

test "distance counts the cells that differ" (first: u64, second: u64, width: Width) {
  a = plain.numbered(first, width)
  b = plain.numbered(second, width)
  expect distance(a, b) == plain.differences(a, b, width)
}
