import random

// Says whether the ends suit a ruler.
fn check_ranks(values: [u64], unused_bits: Int) -> Bool {
  unit = u64(1) << unused_bits
  ends = Set.of(values.map(value => value <<% unused_bits)).keys().sorted()
  ruler = Ruler.of(ends, unused_bits) else return false
  for near in ends + [0] {
    for distance in [0, unit, unit <<% 5, unit <<% 20, unit <<% 48] {
      for value in [near -% distance, near +% distance] {
        expect ruler.rank(value) == ends.partition_point(end => end < value)
      }
    }
  }

  true
}

test "any ends are found" (ends: List<u64>, unused_bits: BitCount) {
  _ = check_ranks(ends, unused_bits)
}

test "any 16-bit ends suit a ruler, even with one far above them" (ends: List<u16>) {
  expect check_ranks(ends.map(end => u64(end)) + [u64(1) << 40], each(0, 7))
}

test "ends that are spread out suit a ruler, though a few share a cell" (seed: Int) {
  var rng = random.new(seed)
  dropped = rng.below(44)
  ends = List.filled_by(200, _ => rng.next() >> dropped)
  expect check_ranks(ends + ends[..5].map(end => end ^ 1), 0)
}

expect not check_ranks(List.filled_by(64, n => u64(1) << n), 0)
