// What the search needs to know about each layout.
part of layout

// The same as `dots`, but hidden, so that other proofs go by these lemmas and not by each move.
pub spec fn Layout.grid(self, number: u64) -> Dots {
  opaque
  @dots(number)
}

pub spec fn Layout.has(self, number: u64) -> Bool { number < 1 << (@width * @width) }

// A proof by bits does better with one layout at a time, so these number the five of them.
pub spec fn layout_at(i: Int) -> Layout {
  require 0 <= i < 5

  if i == 4 { Layout { width: 6, is_middle_first: true } } else { Layout { width: i + 3 } }
}

pub spec fn Layout.place(self) -> Int {
  claim 0 <= result < 5 and layout_at(result) == self

  @width - 3 + Int(@is_middle_first)
}

pub proof fn numbers_give_grids(layout: Layout, number: u64) {
  claim layout.dots(number) == layout.grid(number)
  claim fits(layout.grid(number), layout.width)
  claim if layout.has(number) {
    bottom_row_of(layout.grid(number)) == number >> bits_above_bottom_row
  }

  prove fits(layout.dots(number), layout.width) by bits
  prove if layout.has(number) {
    bottom_row_of(layout.dots(number)) == number >> bits_above_bottom_row
  } by bits
}

pub proof fn every_grid_has_a_number(layout: Layout, dots: Dots) {
  require fits(dots, layout.width)
  claim layout.has(layout.number(dots)) and layout.grid(layout.number(dots)) == dots

  prove layout.has(layout.number(dots)) by bits
  prove every i in 0..5 {
    layout_at(i).dots(layout_at(i).number(dots)) == dots & all_cells(layout_at(i).width)
  } by bits

  prove layout_at(layout.place()) == layout
}

pub proof fn joining_numbers_joins_grids(layout: Layout, a: u64, b: u64) {
  claim layout.grid(a | b) == layout.grid(a) | layout.grid(b)

  prove every i in 0..5 {
    layout_at(i).dots(a | b) == layout_at(i).dots(a) | layout_at(i).dots(b)
  } by bits

  prove layout_at(layout.place()) == layout
}

pub proof fn close_numbers_give_close_grids(layout: Layout, a: u64, b: u64) {
  claim distance(layout.grid(a), layout.grid(b)) <= distance(a, b)

  prove every i in 0..5 {
    layout_at(i).dots(a) ^ layout_at(i).dots(b) == layout_at(i).dots(a ^ b)
  } by bits

  prove layout_at(layout.place()) == layout

  dots_are_no_more(layout, a ^ b)
}

proof fn dots_are_no_more(layout: Layout, number: u64) {
  claim layout.dots(number).count_ones() <= number.count_ones() by bits
}
