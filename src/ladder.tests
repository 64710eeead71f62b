fn check_ranks(ends: [u64]) {
  ladder = Ladder<u64, 16>.of(ends)
  expect (ladder is none) == (ends.size == 0 or ends.size > 272)
  for near in ends + [0] {
    for value in [near -% 1, near, near +% 1, near ^ (1 << 40)] {
      if ladder is some(built) {
        expect built.rank(value) == ends.partition_point(end => end < value)
      }
    }
  }
}

test "any ends are found" (ends: List<u64>) { check_ranks(Set.of(ends).keys().sorted()) }

test "ladders at the sizes where a rung fills" {
  check_ranks(List.filled_by(each(0, 15, 16, 17, 255, 256, 271, 272, 273), i => u64(3 * i + 1)))
}

test "intervals of very different sizes" { check_ranks(List.filled_by(64, n => u64(1) << n)) }
