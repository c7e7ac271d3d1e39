// Eight of `random.stream`'s generators side by side, one in each lane of a vector.
//
// They're xoshiro256**, seeded by SplitMix64, and give exactly the numbers that the library's do.

pub const lanes = 8

pub type Row = [u64; lanes]

pub type Streams { a: Row, b: Row, c: Row, d: Row }

// SplitMix64 adds this for each word that it makes, and a stream takes four words.
const gamma: u64 = 0x9e37_79b9_7f4a_7c15

// Lane k starts as `random.stream(seed, first + k)`.
pub inline fn Streams.new(seed: u64, first: Int) -> Streams {
  start = seed +% u64.wrap(first) *% 4 *% gamma
  Streams {
    a: split_mix(start +% gamma),
    b: split_mix(start +% gamma *% 2),
    c: split_mix(start +% gamma *% 3),
    d: split_mix(start +% gamma *% 4),
  }
}

inline fn split_mix(start: u64) -> Row {
  var words: Row = [0; lanes]
  for k in 0..lanes {
    x = start +% u64(4 * k) *% gamma
    y = (x ^ (x >> 30)) *% 0xbf58_476d_1ce4_e5b9
    z = (y ^ (y >> 27)) *% 0x94d0_49bb_1331_11eb
    words[k] = z ^ (z >> 31)
  }

  words
}

pub inline fn Streams.copy_lane(edit self, lane: Int, other: Streams, other_lane: Int) {
  @a[lane] = other.a[other_lane]
  @b[lane] = other.b[other_lane]
  @c[lane] = other.c[other_lane]
  @d[lane] = other.d[other_lane]
}

// Draws 64 bits in each lane.
pub inline fn Streams.next(edit self) -> Row { @next_where([1; lanes]) }

// The same, but a lane in which `wanted` is 0 doesn't use up its number.
pub inline fn Streams.next_where(edit self, wanted: Row) -> Row {
  var drawn: Row = [0; lanes]
  for k in 0..lanes {
    drawn[k] = (@b[k] *% 5).rotate_left(7) *% 9
    moves = wanted[k] != 0
    shifted = @b[k] <<% 17

    // Each of these is one masked instruction, which a choice between whole states wouldn't be.
    @c[k] = if moves { @c[k] ^ @a[k] } else { @c[k] }
    @d[k] = if moves { @d[k] ^ @b[k] } else { @d[k] }
    @b[k] = if moves { @b[k] ^ @c[k] } else { @b[k] }
    @a[k] = if moves { @a[k] ^ @d[k] } else { @a[k] }
    @c[k] = if moves { @c[k] ^ shifted } else { @c[k] }
    @d[k] = if moves { @d[k].rotate_left(45) } else { @d[k] }
  }

  drawn
}

// Draws as `Rng.below` does with each lane's limit, and returns each number in the top half of its
// lane. It never rejects a draw as biased, but sets a lane of `margin` to 0 if `Rng.below` might
// have, which happens about once in four billion draws.
pub inline fn Streams.below(edit self, limits: [u32; lanes], edit margin: Row) -> Row {
  var drawn = @next()
  for k in 0..lanes {
    limit = u64(limits[k])
    drawn[k] = (drawn[k] >> 32) * limit + (((drawn[k] & 0xffff_ffff) * limit) >> 32)
    margin[k] = min(margin[k], drawn[k] & 0xffff_ffff)
  }

  drawn
}
