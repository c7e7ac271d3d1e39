import random

test "each lane draws what the library's stream does" (
  seed: u64,
  first: Size,
  limits: [u32; lanes],
  pauses: List<u8>,
) {
  var streams = Streams.new(seed, first), margin: Row = [1; lanes]
  var expected = List.filled_by(lanes, k => random.stream(seed, first + k))
  for paused in pauses {
    var wanted: Row = [0; lanes]
    for k in 0..lanes { wanted[k] = u64(~paused) & (u64(1) << k) }
    for k, drawn in streams.next_where(wanted) {
      if wanted[k] != 0 { expect drawn == expected[k].next() }
    }
  }

  var nonzero = limits
  for edit limit in nonzero { limit = max(limit, 1) }
  below = streams.below(nonzero, edit margin)
  for k in 0..lanes {
    if margin[k] != 0 { expect Int(below[k] >> 32) == expected[k].below(nonzero[k]) }
  }
}
