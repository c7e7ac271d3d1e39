// Lemmas about the bits of a word.

// A proof by bits can't compare whole words once their bits are shuffled, but it can go bit by bit.
pub proof fn same_bits_are_equal(a: u64, b: u64) {
  require every k in 0..64 { has_bit(a, k) == has_bit(b, k) }
  claim a == b by bits
}

pub proof fn counts_add_up(a: u64, b: u64) {
  require a & b == 0
  claim (a | b).count_ones() == a.count_ones() + b.count_ones()
}

pub proof fn distance_splits(a: u64, b: u64, mask: u64) {
  claim (a ^ b).count_ones()
    == ((a & mask) ^ (b & mask)).count_ones() + ((a ^ b) & ~mask).count_ones()
}

// A mask that has a bit for each item that passes a test has as many ones as there are such items.
pub proof fn ones_count_items<T: Exact>(mask: u64, items: [T], test: fn(T) -> Bool) {
  require items.size <= 64
  require every k in 0..64 { has_bit(mask, k) == (k < items.size and test(items[k])) }
  decreases items.size
  claim mask.count_ones() == items.count(test)

  if items.size > 0 {
    clearing_a_bit(mask, items.size - 1)
    ones_count_items(mask & ~(u64(1) <<% (items.size - 1)), items[..items.size - 1], test)
  }
}

proof fn clearing_a_bit(mask: u64, at: Int) {
  require 0 <= at < 64

  spec rest = mask & ~(u64(1) <<% at)
  claim every k in 0..64 { has_bit(rest, k) == (k != at and has_bit(mask, k)) } by bits
  claim mask.count_ones() == rest.count_ones() + Int(has_bit(mask, at)) by bits
}

pub proof fn gap_is_open(word: u64, bit: Int) {
  require 0 <= bit < 64
  claim has_bit(word, bit) or word != u64.max_value() by bits
}

pub proof fn lowest_of_8(bits: u8) {
  require bits != 0
  claim bits.trailing_zeros() < 8 and has_bit(bits, bits.trailing_zeros()) by bits
  claim every k in 0..8 {
    if has_bit(bits, k) { k >= bits.trailing_zeros() }
  } by bits

  claim every k in 0..8 {
    has_bit(bits & (bits - 1), k) == (has_bit(bits, k) and k != bits.trailing_zeros())
  } by bits
}

pub proof fn next_bit(word: u64, from: Int) {
  require 0 <= from < 64

  spec next = from + (word >> from).trailing_zeros()
  claim word >> from == 0 or (next < 64 and has_bit(word, next)) by bits
  claim every k in 0..64 {
    if from <= k < next { not has_bit(word, k) }
  } by bits
}

pub proof fn joining_never_lowers(a: u64, b: u64, both: u64) {
  require both == a | b
  claim a <= both
}

pub proof fn count_splits(word: u64, mask: u64, part: u64) {
  require part & ~mask == 0
  claim (word & mask).count_ones()
    == (word & part).count_ones() + (word & (mask & ~part)).count_ones() by bits
}

pub proof fn masking_keeps_differences(a: u64, b: u64, mask: u64) {
  require a & ~mask == 0, b & ~mask == 0
  claim (a ^ b) & mask == a ^ b by bits
}
