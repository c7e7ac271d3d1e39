// Makes the tests' generated numbers into better samples.

// Generated numbers tend to be small, and their grids would have too few dots to be kept. This
// spreads their bits over the word. The factor is odd, so any result is still possible.
pub fn spread(number: u64) -> u64 { number *% 0x9e37_79b9_7f4a_7c15 }
