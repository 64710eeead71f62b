// Random cases on a record that has no tags, for testing one step of a graph.

import random
import /src/layout { Bits, Field, Integer, Layout, Record }
import /src/pattern { Pattern }
import /tests/models/model

const integers = [
  (0, Integer { size: 1, bits: Bits { low: 0, count: 1 } }),
  (0, Integer { size: 1, bits: Bits { low: 2, count: 3 } }),
  (1, Integer { size: 1 }),
  (3, Integer { size: 2, order: :big, bits: Bits { low: 4, count: 8 } }),
  (5, Integer { size: 2 }),
  (7, Integer { size: 8, order: :big }),
  (16, Integer { size: 4, order: :big }),
]

pub fn layout() -> Layout {
  fields = List.filled_by(integers.size, i => Field("{i}", integers[i].0, :integer(integers[i].1)))
  :record(Record { size: 20, fields })
}

// Each case makes one term, whose tests have up to `most_ranges` ranges.
pub fn cases(edit rng: random.Rng, count: Size, most_ranges: Int) -> List<Pattern> {
  range_share = [0.0, 0.1, 0.9][rng.below(3)]
  List.filled_by(count, _ => {
    chosen = rng.sample(List.filled_by(integers.size, i => i), rng.between(3, 5))
    Pattern.fields(chosen.map(i => {
      largest = u64.max_value() >> (64 - model.bit_count(integers[i].1))
      ranges = List.filled_by(rng.between(1, most_ranges), _ => {
        low = value(edit rng, largest)
        if not rng.chance(range_share) { return Pattern.equals(low) }
        free = largest >> rng.between(1, 8)
        if rng.chance(0.3) { return Pattern.between(low & ~free, low | free) }
        Pattern.between(low, low + min(rng.next() & free, largest - low))
      })

      ("{i}", Pattern.one_of(ranges))
    }))
  })
}

fn value(edit rng: random.Rng, largest: u64) -> u64 {
  match rng.below(8) {
    0 => 0
    1 => largest
    else => rng.next() & largest
  }
}
