// Lemmas about the bits of a word.

// A proof by bits can't compare whole words once their bits are shuffled, but it can go bit by bit.
pub proof fn same_bits_are_equal(a: u64, b: u64) {
  require every k in 0..64 { has_bit(a, k) == has_bit(b, k) }
  claim a == b by bits
}

pub proof fn counts_add_up(a: u64, b: u64) {
  require a & b == 0
  claim (a | b).count_ones() == a.count_ones() + b.count_ones()
}

pub proof fn distance_splits(a: u64, b: u64, mask: u64) {
  claim (a ^ b).count_ones()
    == ((a & mask) ^ (b & mask)).count_ones() + ((a ^ b) & ~mask).count_ones()
}
