// Why the index finds a form exactly when one is near.
part of nearby

spec fn is_filed_as(form: Dots, quarter: Dots, at: Int, rest: u32) -> Bool {
  key(form & quarter) == at and squeeze(form & ~quarter) == rest
}

spec fn is_filed(faces: [Forms], quarter: Dots, at: Int, rest: u32) -> Bool {
  any face in faces {
    any p in 0..8 { is_filed_as(face[p], quarter, at, rest) }
  }
}

spec fn has_lane_within(nearest: [u32; lanes], limit: Int) -> Bool {
  any k in 0..lanes { nearest[k] <= limit }
}

spec fn has_row_within(rows: [[u32; lanes]], rest: u32, limit: Int) -> Bool {
  any i in 0..rows.size {
    any k in 0..lanes { (rows[i][k] ^ rest).count_ones() <= limit }
  }
}

spec fn Index.matches(self, own: Int, differences: Int, rest: u32, limit: Int) -> Bool {
  any at in 0..bucket_count {
    (own ^ at).count_ones() == differences and has_row_within(@buckets[at].rows, rest, limit)
  }
}

spec fn Index.pass_finds(self, dots: Dots, radius: Int, pass: Int) -> Bool {
  require pass >= 0

  turned = orient(dots, @width, pass % 4)
  @matches(key(turned & @quarter), pass / 4, squeeze(turned & ~@quarter), radius - pass / 4)
}

proof fn change_is_listed(change: Int, count: Int) {
  require 0 <= change < bucket_count, 0 <= count < 3, change.count_ones() == count
  claim changes_by_count[count].has(change)
}

proof fn changes_reach_buckets(index: Index, own: Int, differences: Int, rest: u32, limit: Int) {
  require 0 <= own < bucket_count, 0 <= differences <= 2

  spec changes = changes_by_count[differences]
  claim index.matches(own, differences, rest, limit) == any i in 0..changes.size {
    has_row_within(index.buckets[own ^ changes[i]].rows, rest, limit)
  }

  prove every i in 0..changes.size {
    0 <= own ^ changes[i] < bucket_count and (own ^ (own ^ changes[i])).count_ones() == differences
  }

  prove every at in 0..bucket_count {
    if (own ^ at).count_ones() == differences {
      any i in 0..changes.size { own ^ changes[i] == at }
    }
  } by {
    prove 0 <= own ^ at < bucket_count and own ^ (own ^ at) == at
    change_is_listed(own ^ at, differences)
  }
}

// Packing the two parts of a grid loses none of its dots.
proof fn parts_add_up(a: Dots, b: Dots, width: Width) {
  require fits(a, width), fits(b, width)

  spec quarter = quarter_of(width)
  claim (key(a & quarter) ^ key(b & quarter)).count_ones() == distance(a & quarter, b & quarter)
  claim (squeeze(a & ~quarter) ^ squeeze(b & ~quarter)).count_ones()
    == distance(a, b) - distance(a & quarter, b & quarter)

  key_keeps_distance(a, b, width)
  squeeze_keeps_count(a ^ b, width)
  squeeze_keeps_differences(a, b, width)
  words.distance_splits(a, b, quarter)
}

proof fn key_keeps_distance(a: Dots, b: Dots, width: Width) {
  spec quarter = quarter_of(width)
  claim (key(a & quarter) ^ key(b & quarter)).count_ones() == distance(a & quarter, b & quarter)
}

proof fn squeeze_keeps_differences(a: Dots, b: Dots, width: Width) {
  require fits(a, width), fits(b, width)

  spec rest = ~quarter_of(width)
  claim squeeze(a & rest) ^ squeeze(b & rest) == squeeze((a ^ b) & rest)

  prove every k in 0..64 {
    has_bit(squeeze(a & rest) ^ squeeze(b & rest), k) == has_bit(squeeze((a ^ b) & rest), k)
  } by bits

  words.same_bits_are_equal(squeeze(a & rest) ^ squeeze(b & rest), squeeze((a ^ b) & rest))
}

proof fn squeeze_keeps_count(dots: Dots, width: Width) {
  require fits(dots, width)

  spec rest = dots & ~quarter_of(width)
  claim squeeze(rest).count_ones() == rest.count_ones()

  (upper, lower) = (rest & 0xffff_ffff, rest & 0x3f3f_0000_0000)
  prove rest.count_ones() == upper.count_ones() + lower.count_ones() by bits
  prove squeeze(rest) == squeeze(upper) | squeeze(lower) by bits
  prove squeeze(upper) & squeeze(lower) == 0 by bits
  prove squeeze(lower).count_ones() == lower.count_ones() by bits
  words.counts_add_up(squeeze(upper), squeeze(lower))
}

spec fn quarter_distance(a: Dots, b: Dots, width: Width, turn: grid.Orientation) -> Int {
  distance(orient(a, width, turn) & quarter_of(width), orient(b, width, turn) & quarter_of(width))
}

// The four quarters don't overlap.
proof fn quarters_add_up(a: Dots, b: Dots, width: Width) {
  require fits(a, width), fits(b, width)
  claim quarter_distance(a, b, width, 0)
      + quarter_distance(a, b, width, 1)
      + quarter_distance(a, b, width, 2)
      + quarter_distance(a, b, width, 3)
    <= distance(a, b)
}

proof fn found_form_is_near(index: Index, dots: Dots, radius: Size, pass: Size) {
  require fits(dots, index.width), index.pass_finds(dots, radius, pass)
  claim is_near(dots, index.faces, radius)

  spec turned = orient(dots, index.width, pass % 4)
  spec (own, rest) = (key(turned & index.quarter), squeeze(turned & ~index.quarter))
  prove any at in 0..bucket_count {
    any other: u32 {
      is_filed(index.faces, index.quarter, at, other)
        and (own ^ at).count_ones() + (rest ^ other).count_ones() <= radius
    }
  } by {
    prove every at in 0..bucket_count {
      if has_row_within(index.buckets[at].rows, rest, radius - pass / 4) {
        any other: u32 {
          index.buckets[at].has(other) and (rest ^ other).count_ones() <= radius - pass / 4
        }
      }
    } by {
      row_has_item(index.buckets[at], rest, radius - pass / 4)
    }
  }

  prove every at in 0..bucket_count {
    every other: u32 {
      if is_filed(index.faces, index.quarter, at, other)
          and (own ^ at).count_ones() + (rest ^ other).count_ones() <= radius {
        is_near(dots, index.faces, radius)
      }
    }
  } by {
    filed_form_is_near(index.faces, index.width, dots, radius, pass % 4, at, other)
  }
}

proof fn row_has_item(bucket: Bucket, rest: u32, limit: Int) {
  claim if has_row_within(bucket.rows, rest, limit) {
    any other: u32 { bucket.has(other) and (rest ^ other).count_ones() <= limit }
  }

  prove every i in 0..bucket.rows.size {
    every k in 0..lanes { bucket.has(bucket.rows[i][k]) }
  }
}

proof fn filed_form_is_near(
  faces: [Forms],
  width: Width,
  dots: Dots,
  radius: Size,
  turn: grid.Orientation,
  at: Size,
  other: u32,
) {
  require fits(dots, width), every face in faces { is_face(face, width) }

  spec (turned, quarter) = (orient(dots, width, turn), quarter_of(width))
  claim if is_filed(faces, quarter, at, other)
      and (key(turned & quarter) ^ at).count_ones()
          + (squeeze(turned & ~quarter) ^ other).count_ones()
        <= radius {
    is_near(dots, faces, radius)
  }

  prove every face in faces {
    every p in 0..8 {
      if is_filed_as(face[p], quarter, at, other) {
        distance(dots, face[grid.relative(turn, p)])
          == (key(turned & quarter) ^ at).count_ones()
            + (squeeze(turned & ~quarter) ^ other).count_ones()
      }
    }
  } by {
    grid.forms_are_closed(face, p, 0, width)
    parts_add_up(turned, face[p], width)
    grid.turned_together(dots, turn, face[0], p, width)
  }
}

proof fn near_form_is_found(index: Index, dots: Dots, radius: Size) {
  require fits(dots, index.width)
  require every pass in 0..radius + 1 { not index.pass_finds(dots, radius, pass) }
  claim not is_near(dots, index.faces, radius)

  prove every face in index.faces {
    every p in 0..8 { distance(dots, face[p]) > radius }
  } by {
    grid.forms_are_closed(face, p, 0, index.width)
    quarters_add_up(dots, face[p], index.width)
    form_has_a_pass(index, dots, radius, face, p, 0)
    form_has_a_pass(index, dots, radius, face, p, 1)
    form_has_a_pass(index, dots, radius, face, p, 2)
    form_has_a_pass(index, dots, radius, face, p, 3)
  }
}

// For each turn, one pass looks in a form's bucket. If a near form was missed, that pass wasn't
// made.
proof fn form_has_a_pass(
  index: Index,
  dots: Dots,
  radius: Size,
  face: Forms,
  p: grid.Orientation,
  turn: grid.Orientation,
) {
  require fits(dots, index.width), index.faces.has(face), turn < 4
  require every pass in 0..radius + 1 { not index.pass_finds(dots, radius, pass) }

  spec form = face[p]
  claim if distance(dots, form) <= radius {
    4 * quarter_distance(dots, form, index.width, turn) + turn > radius
  }

  spec turned = face[grid.combined(p, turn)]
  grid.forms_are_closed(face, p, turn, index.width)
  grid.forms_are_closed(face, grid.combined(p, turn), 0, index.width)
  grid.orient_keeps_distance(dots, form, index.width, turn)
  parts_add_up(orient(dots, index.width, turn), turned, index.width)
  prove is_filed_as(
    turned,
    index.quarter,
    key(turned & index.quarter),
    squeeze(turned & ~index.quarter),
  )
  prove index.buckets[key(turned & index.quarter)].has(squeeze(turned & ~index.quarter))
  prove if distance(dots, form) <= radius {
    index.pass_finds(dots, radius, 4 * quarter_distance(dots, form, index.width, turn) + turn)
  }
}
