// An index that tells whether any form is near a grid, without looking at most of them.
//
// Forms are filed by the dots in their top left quarter. A form that differs from a grid in at most
// 3 places matches it in one of the four quarters, with at most 7 it's within one dot in one of
// them, and so on. Every turn of a form is a form too, so the other quarters are looked up by
// turning the grid.
import masks
import cpu/simd512
import ./grid { Dots, Width, orient, row_stride }

pub const max_radius = 11

const bucket_count = 512
const lanes = 16

// The ways to change 0, 1 or 2 dots of a quarter.
const changes_by_count: List<List<Int>> = List.filled_by(max_radius / 4 + 1, count => {
  List.filled_by(bucket_count, change => change).filter(change => change.count_ones() == count)
})

// The dots outside the quarter, for each form. The last row is padded with repeats.
type Bucket { size: Size = 0, rows: List<[u32; lanes]> = [] }

pub type Index { width: Width, quarter: Dots, buckets: List<Bucket> }

pub fn Index.new(width: Width) -> Index {
  // With an odd width, the quarters make a pinwheel around the middle cell.
  var quarter: Dots = 0
  for row in 0..width / 2 {
    quarter |= ((u64(1) << width.ceil_div(2)) - 1) << (row_stride * row)
  }

  Index { width, quarter, buckets: List.filled(bucket_count, Bucket {}) }
}

pub fn Index.add(edit self, face: grid.Forms) {
  for form in face {
    rest = squeeze(form & ~@quarter)
    edit bucket = @buckets[key(form & @quarter)]
    if bucket.size % lanes == 0 { bucket.rows.push([rest; lanes]) }
    bucket.rows[bucket.size / lanes][bucket.size % lanes] = rest
    bucket.size += 1
  }
}

// Whether using the index is quicker than comparing a grid with this many faces.
pub table is_worth_using(radius: Int, face_count: Int) -> Bool {
  0..=3  | 64..  => true
  4..=7  | 100.. => true
  8..=11 | 600.. => true
  _      | _     => false
}

// Whether any form of the faces that were added is at most `radius` from a grid.
pub simd fn Index.has_form_near(self, dots: Dots, radius: Int) -> Bool {
  require 0 <= radius <= max_radius

  simd512.enable()
  var keys = [0; 4], rests = [u32(0); 4]
  for turn, turned in [
    dots,
    orient(dots, @width, 1),
    orient(dots, @width, 2),
    orient(dots, @width, 3),
  ] {
    (keys[turn], rests[turn]) = (key(turned & @quarter), squeeze(turned & ~@quarter))
  }

  // Each pass that finds nothing shows that a near form would differ in one more place.
  for pass in 0..radius + 1 {
    (turn, differences) = (pass % 4, pass / 4)
    (own, rest, limit) = (keys[turn], rests[turn], u32(radius - differences))
    var nearest = [u32.max_value(); lanes]
    for change in changes_by_count[differences] {
      for row in @buckets[own ^ change].rows {
        for k in 0..lanes {
          nearest[k] = min(nearest[k], u32((row[k] ^ rest).count_ones()))
        }
      }
    }

    if masks.bitmask_x16(k => nearest[k] <= limit) != 0 { return true }
  }

  false
}

// Packs the top left 3 by 3 cells.
inline fn key(dots: Dots) -> Int {
  Int((dots & 7) | ((dots >> 5) & 0x38) | ((dots >> 10) & 0x1c0))
}

// Fits a grid whose top left quarter is empty into 32 bits. Rows 4 and 5 move into that quarter,
// and into the unused bits at the ends of rows 0 and 1.
inline fn squeeze(dots: Dots) -> u32 {
  (fifth, sixth) = (u32((dots >> 32) & 63), u32((dots >> 40) & 63))
  u32.wrap(dots)
    | (fifth & 7)
    | ((fifth >> 3) << 8)
    | ((sixth & 7) << 16)
    | (((sixth >> 3) & 3) << 6)
    | ((sixth >> 5) << 14)
}
