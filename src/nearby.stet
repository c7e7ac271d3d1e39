// An index that tells whether any form is near a grid, without looking at most of them.
//
// Forms are filed by the dots in their top left quarter. A form that differs from a grid in at most
// 3 places matches it in one of the four quarters, with at most 7 it's within one dot in one of
// them, and so on. Every turn of a form is a form too, so the other quarters are looked up by
// turning the grid.
part proofs/nearby

import masks
import cpu/simd512
import ./grid { Dots, Forms, Width, distance, fits, is_face, is_near, orient, row_stride }
import ./proofs/words

pub const max_radius = 11

const bucket_count = 512
const lanes = 16

// The ways to change 0, 1 or 2 dots of a quarter.
const changes_by_count: Changes = List.filled_by(max_radius / 4 + 1, count => {
  List.filled_by(bucket_count, change => change).filter(change => change.count_ones() == count)
})

// The build checks this of the table, and proofs rely on it.
type Changes = List<List<Int>>
  where every count, changes in it {
    every change in 0..bucket_count { changes.has(change) == (change.count_ones() == count) }
  }

// The dots outside the quarter, for each form. The last row is padded with repeats.
type Bucket { size: Size = 0, rows: List<[u32; lanes]> = [] }
  claim @rows.size == (@size + lanes - 1) / lanes
  claim @size % lanes == 0
    or every k in @size % lanes..lanes { @rows[@size / lanes][k] == @rows[@size / lanes][0] }

spec fn Bucket.has(self, rest: u32) -> Bool {
  any i in 0..@rows.size {
    any k in 0..lanes { @rows[i][k] == rest }
  }
}

inline fn Bucket.add(edit self, rest: u32) {
  claim every other: u32 { @has(other) == (other == rest or (old self).has(other)) }

  if @size % lanes == 0 { @rows.push([rest; lanes]) }
  @rows[@size / lanes][@size % lanes] = rest
  @size += 1
}

pub type Index {
  pub readonly width: Width,
  pub readonly faces: ProofOnly<List<Forms>>,
  quarter: Dots,
  buckets: List<Bucket>,
}
  claim @quarter == quarter_of(@width) and @buckets.size == bucket_count
  claim every face in @faces { is_face(face, @width) }
  // The buckets have every form of the faces that were added, and nothing else.
  claim every at in 0..bucket_count {
    every rest: u32 {
      @buckets[at].has(rest) == is_filed(@faces, @quarter, at, rest)
    }
  }

pub fn Index.new(width: Width) -> Index {
  claim result.width == width and result.faces.size == 0

  buckets = List.filled(bucket_count, Bucket {})
  Index { width, faces: proof_only([]), quarter: quarter_of(width), buckets }
}

// With an odd width, the quarters make a pinwheel around the middle cell.
table quarter_of(width: Width) -> Dots {
  3 => 0x03
  4 => 0x0303
  5 => 0x0707
  6 => 0x07_0707
}

pub fn Index.add(edit self, face: Forms) {
  proved require is_face(face, @width)
  claim @width == old @width and @faces == old @faces + [face]

  for p, form in face {
    invariant every at in 0..bucket_count {
      every rest: u32 {
        @buckets[at].has(rest)
          == (is_filed(@faces, @quarter, at, rest)
            or any q in 0..p { is_filed_as(face[q], @quarter, at, rest) })
      }
    }

    @buckets[key(form & @quarter)].add(squeeze(form & ~@quarter))
  }

  @faces = proof_only(@faces + [face])
}

// Whether using the index is quicker than comparing a grid with this many faces.
pub table is_worth_using(radius: Int, face_count: Int) -> Bool {
  0..=3  | 64..  => true
  4..=7  | 100.. => true
  8..=11 | 600.. => true
  _      | _     => false
}

// Whether any form of the faces that were added is at most `radius` from a grid.
pub simd fn Index.has_form_near(self, dots: Dots, radius: Int) -> Bool {
  require 0 <= radius <= max_radius
  claim if fits(dots, @width) { result == is_near(dots, @faces, radius) }

  simd512.enable()
  var keys = [0; 4], rests = [u32(0); 4]
  for turn, turned in [
    dots,
    orient(dots, @width, 1),
    orient(dots, @width, 2),
    orient(dots, @width, 3),
  ] {
    (keys[turn], rests[turn]) = (key(turned & @quarter), squeeze(turned & ~@quarter))
  }

  prove every turn in 0..4 {
    is_filed_as(orient(dots, @width, turn), @quarter, keys[turn], rests[turn])
  }

  // Each pass that finds nothing shows that a near form would differ in one more place.
  for pass in 0..radius + 1 {
    invariant every earlier in 0..pass { not @pass_finds(dots, radius, earlier) }

    (turn, differences) = (pass % 4, pass / 4)
    if @has_match(keys[turn], differences, rests[turn], u32(radius - differences)) {
      proof if fits(dots, @width) { found_form_is_near(self, dots, radius, pass) }
      return true
    }
  }

  proof if fits(dots, @width) { near_form_is_found(self, dots, radius) }
  false
}

// Whether a form's quarter differs from `own` in exactly `differences` places, and the rest of it
// from `rest` in at most `limit`.
inline fn Index.has_match(self, own: Int, differences: Int, rest: u32, limit: u32) -> Bool {
  proved require 0 <= own < bucket_count, 0 <= differences <= 2, limit <= max_radius
  claim result == @matches(own, differences, rest, limit)

  var nearest = [u32.max_value(); lanes]
  changes = changes_by_count[differences]
  for done, change in changes {
    invariant has_lane_within(nearest, limit)
      == any i in 0..done { has_row_within(@buckets[own ^ changes[i]].rows, rest, limit) }

    note_nearest(@buckets[own ^ change].rows, rest, edit nearest)
  }

  proof changes_reach_buckets(self, own, differences, rest, limit)
  masks.bitmask_x16(k => nearest[k] <= limit) != 0
}

// Lowers each lane to the distance between `rest` and the nearest item in that lane of the rows.
inline fn note_nearest(rows: [[u32; lanes]], rest: u32, edit nearest: [u32; lanes]) {
  claim every limit: u32 {
    has_lane_within(nearest, limit)
      == (has_lane_within(old nearest, limit) or has_row_within(rows, rest, limit))
  }

  for row in rows {
    for k in 0..lanes {
      nearest[k] = min(nearest[k], u32((row[k] ^ rest).count_ones()))
    }
  }
}

// Packs the top left 3 by 3 cells.
inline fn key(dots: Dots) -> Int {
  Int((dots & 7) | ((dots >> 5) & 0x38) | ((dots >> 10) & 0x1c0))
}

// Fits a grid whose top left quarter is empty into 32 bits. Rows 4 and 5 move into that quarter,
// and into the unused bits at the ends of rows 0 and 1.
inline fn squeeze(dots: Dots) -> u32 {
  (fifth, sixth) = (u32((dots >> 32) & 63), u32((dots >> 40) & 63))
  u32.wrap(dots)
    | (fifth & 7)
    | ((fifth >> 3) << 8)
    | ((sixth & 7) << 16)
    | (((sixth >> 3) & 3) << 6)
    | ((sixth >> 5) << 14)
}
