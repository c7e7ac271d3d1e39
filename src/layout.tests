import ./plain

test "grids are numbered in reading order" (number: u64, width: Width) {
  dots = plain.numbered(number, width)
  expect Layout { width }.number(dots) == number % (u64(1) << (width * width))
}

test "the chosen cells come first, and a number gives its grid back" (
  number: u64,
  choice: Bool,
  width: Width,
) {
  is_middle_first = width == 6 and choice
  (dots, lowest) = (plain.numbered(number, width), if is_middle_first { middle_cells } else { 0 })
  layout = Layout { width, is_middle_first }
  expect layout.number(lowest) == (u64(1) << lowest.count_ones()) - 1
  expect layout.dots(layout.number(dots)) == dots
  expect layout.numbers(grid.all_forms(dots, width))[..].map(form => layout.dots(form))
    == plain.forms(dots, width)
}
