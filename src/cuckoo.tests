import random

fn check_table(keys: [u64]) -> Table? {
  table = try Table.of(keys)
  positions = Set.of(keys)
  for near in keys {
    for key in [near -% 1, near, near +% 1, near ^ (1 << 40), 0] {
      expect table.find(key) == (positions.position(key) else keys.size)
    }
  }

  table
}

test "any constants are found" (first: u64, others: List<u64>) {
  _ = check_table(Set.of(others + [first]).keys())
}

test "dense and sparse constants both fit" {
  var rng = random.new(1)
  start: u64 = each(0, 1000, u64.max_value() - 299)
  expect check_table(List.filled_by(300, n => start + u64(n))) is not none
  expect check_table(List.filled_by(500, _ => rng.next())) is not none
}
