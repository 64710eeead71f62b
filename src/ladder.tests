fn check_ranks(ends: [u64]) {
  var all_ends: List<u64> = [5]
  ladder = add_ladder(edit all_ends, ends)
  for near in ends + [0] {
    for value in [near -% 1, near, near +% 1, near ^ (1 << 40)] {
      expect ladder.rank(all_ends, value) == ends.partition_point(end => end < value)
    }
  }
}

test "any ends are found" (ends: List<u64>) { check_ranks(Set.of(ends).keys().sorted()) }

test "ladders at the sizes where they gain a level" {
  count = each(0, 15, 16, 17, 255, 256, 271, 272, 273, 4351, 4352, 5000)
  check_ranks(List.filled_by(count, i => u64(3 * i + 1)))
}

test "intervals of very different sizes" { check_ranks(List.filled_by(64, n => u64(1) << n)) }
