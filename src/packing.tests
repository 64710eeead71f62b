import random

const whole_word = Word { offset: 0, order: :little, mask: u64.max_value() }

fn entry(number: Size, low: u64, high: u64) -> Entry {
  Entry { low, high, link: Link { answer: u32(number) } }
}

fn exactly(values: [u64]) -> List<Entry> {
  sorted = Set.of(values).keys().sorted()
  List.filled_by(sorted.size, i => entry(i, sorted[i], sorted[i]))
}

// Packs the entries, tries the values at and beside their ends, and returns how many nodes it took.
fn packed_size(entries: [Entry]) -> Size {
  var draft = Draft {}
  root = add_node(edit draft, whole_word, entries, Link {})
  graph = Graph {
    record_size: 8,
    nodes: draft.nodes,
    slots: draft.slots,
    root,
    answer_count: entries.size,
  }

  for near in entries {
    for value in [near.low -% 1, near.low, near.high, near.high +% 1, near.low ^ (1 << 40)] {
      expected = entries.find_where(each => each.low <= value <= each.high)
      expect graph.winner(value.le_bytes()) == expected
    }
  }

  graph.nodes.size
}

test "any constants are found" (values: List<u64>) { _ = packed_size(exactly(values)) }

test "any ranges are found" (ends: List<u64>) {
  sorted = Set.of(ends).keys().sorted()
  _ = packed_size(List.filled_by(sorted.size / 2, i => entry(i, sorted[2 * i], sorted[2 * i + 1])))
}

test "dense constants take one table, wherever they start" {
  start: u64 = each(0, 1000, u64.max_value() - 299)
  expect packed_size(exactly(List.filled_by(300, n => start + u64(n)))) == 1
}

test "sparse constants seldom need a second step" {
  var rng = random.new(1)
  expect 1 < packed_size(exactly(List.filled_by(500, _ => rng.next()))) < 60
}

test "ranges of very different sizes" {
  expect packed_size(List.filled_by(64, n => entry(n, u64(1) << n, u64.max_value() >> (63 - n))))
    < 12
}
