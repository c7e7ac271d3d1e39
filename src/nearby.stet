// An index that tells whether any form is near a grid, without looking at most of them.
//
// Forms are filed by the dots in their top left quarter. A form that differs from a grid in at most
// 3 places matches it in one of the four quarters, and with at most 7, is one dot off in one. Every
// turn of a form is a form too, so the other quarters are looked up by turning the grid.
import masks
import ./grid { Dots, Width, orient, row_stride }

pub const max_radius = 7

const bucket_count = 512
const lanes = 16

// The dots outside the quarter, for each form. The last row is padded with repeats.
type Bucket { size: Size = 0, rows: List<[u32; lanes]> = [] }

pub type Index { width: Width, quarter: Dots, buckets: List<Bucket> }

pub fn Index.new(width: Width) -> Index {
  // With an odd width, the quarters make a pinwheel around the middle cell.
  var quarter: Dots = 0
  for row in 0..width / 2 {
    quarter |= ((u64(1) << width.ceil_div(2)) - 1) << (row_stride * row)
  }

  Index { width, quarter, buckets: List.filled(bucket_count, Bucket {}) }
}

pub fn Index.add(edit self, face: grid.Forms) {
  for form in face {
    rest = squeeze(form & ~@quarter)
    edit bucket = @buckets[key(form & @quarter)]
    if bucket.size % lanes == 0 { bucket.rows.push([rest; lanes]) }
    bucket.rows[bucket.size / lanes][bucket.size % lanes] = rest
    bucket.size += 1
  }
}

// Whether any form of the faces that were added is at most `radius` from a grid.
pub simd fn Index.has_form_near(self, dots: Dots, radius: Int) -> Bool {
  require 0 <= radius <= max_radius

  for turn in 0..min(radius + 1, 4) {
    turned = orient(dots, @width, turn)
    if @buckets[key(turned & @quarter)].has_near(squeeze(turned & ~@quarter), radius) {
      return true
    }
  }

  // Every quarter differs, so at most `radius - 4` of them can differ in more than one place.
  for turn in 0..radius - 3 {
    turned = orient(dots, @width, turn)
    (own, rest) = (key(turned & @quarter), squeeze(turned & ~@quarter))
    for cell in 0..key(@quarter).bit_width() {
      if @buckets[own ^ (1 << cell)].has_near(rest, radius - 1) { return true }
    }
  }

  false
}

inline fn Bucket.has_near(self, rest: u32, radius: Int) -> Bool {
  var nearest = [u32.max_value(); lanes]
  for row in @rows {
    for k in 0..lanes {
      nearest[k] = min(nearest[k], u32((row[k] ^ rest).count_ones()))
    }
  }

  limit = u32(radius)
  masks.bitmask_x16(k => nearest[k] <= limit) != 0
}

// Packs the top left 3 by 3 cells.
inline fn key(dots: Dots) -> Int {
  Int((dots & 7) | ((dots >> 5) & 0x38) | ((dots >> 10) & 0x1c0))
}

// Fits a grid whose top left quarter is empty into 32 bits. Rows 4 and 5 move into that quarter,
// and into the unused bits at the ends of rows 0 and 1.
inline fn squeeze(dots: Dots) -> u32 {
  (fifth, sixth) = (u32((dots >> 32) & 63), u32((dots >> 40) & 63))
  u32.wrap(dots)
    | (fifth & 7)
    | ((fifth >> 3) << 8)
    | ((sixth & 7) << 16)
    | (((sixth >> 3) & 3) << 6)
    | ((sixth >> 5) << 14)
}
