import ./layout { middle_cells }
import ./plain
import ./samples { spread }

test "the first of a grid's forms is never in a block that's skipped" (number: u64, is_late: Bool) {
  // Dots in all four corners put every form late in the walk, where blocks are interleaved.
  corners: u64 = if is_late { 0x2100_0000_0021 } else { 0 }
  dots = plain.forms(plain.numbered(spread(number), 6) | corners, 6).sorted()[0]
  region = Region.new(FaceSet.new(6, 15), bottom_row_of(dots))
  expect region.is_interleaved or not is_late
  expect region.blocks().has(dots & ~(if region.is_interleaved { middle_cells } else { 0x3f_3f3f }))
}

test "a region is skipped whole if its bottom row's mirror image comes earlier" {
  expect Region.new(FaceSet.new(6, 15), each(8, 16, 32, 62)).blocks().is_empty()
}
