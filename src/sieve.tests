const full_effort = Effort { min_reach: 0, steps: max_steps }

fn survivors(numbers: [u64], block: u16, radius: Radius, effort: Effort, start: Size) -> List<Int> {
  var centers = Centers.new(), sieve = Sieve.new(), found = List<Int>(), at = start
  for number in numbers { centers.add(number) }

  // An earlier block's marks mustn't show through.
  sieve.mark(centers, block ^ 1, radius, effort)
  sieve.mark(centers, block, radius, effort)
  while sieve.next_survivors(at) is some((first, bits)) {
    for bit in 0..64 {
      if (bits >> bit) & 1 == 1 { found.push(first + bit) }
    }

    at = first + 64
  }

  found
}

fn plain_survivors(numbers: [u64], block: u16, radius: Radius, start: Size) -> List<Int> {
  var found = List<Int>()
  for place in start..block_size {
    number = u64(block) * block_size + u64(place)
    if numbers.all(center => (center ^ number).count_ones() > radius) { found.push(place) }
  }

  found
}

// The factor spreads out small numbers. The centers' blocks have every distance from this one.
fn centers_near(block: u16, noise: [u32]) -> List<u64> {
  noise.map(bits => {
    spread = u64(bits *% 0x9e37_79b9)
    (u64(block) * block_size) ^ (spread >> Int(spread % 15))
  })
}

type SmallRadius = Int where 0 <= it <= 19

test "the survivors are the block's numbers that are far from every center, in order" (
  block: u16,
  noise: [u32; 6],
  radius: SmallRadius,
  start: Place,
) {
  set_time_limit(120s)
  numbers = centers_near(block, noise)
  expect survivors(numbers, block, radius, full_effort, start)
    == plain_survivors(numbers, block, radius, start)
}

test "the survivors are right for several groups of centers, and less effort loses none" {
  numbers = centers_near(77, List.filled_by(200, i => u32(i)))
  expected = plain_survivors(numbers, 77, 6, 250_000)
  expect not expected.is_empty()
  expect survivors(numbers, 77, 6, full_effort, 250_000) == expected
  for steps in 1..=5 {
    found = survivors(numbers, 77, 6, Effort { min_reach: steps - 1, steps }, 250_000)
    expect Set.of(found).has_all(Set.of(expected))
  }
}
