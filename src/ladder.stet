// Finds which of some intervals holds a value, by comparing it with a whole vector of ends at a
// time.

import masks

const rung_size = 16

// The ends are in a tree, whose levels lie one after the other. Every ladder has at least two
// levels, so that most searches take the same steps.
pub data Ladder { first_end: u32, extra_levels: u8 }

// `ends` has the last value of each interval but the last, in order.
pub fn add_ladder(edit all_ends: List<u64>, ends: [u64]) -> Ladder {
  first_end = u32(all_ends.size)
  var step = rung_size, extra_levels: u8 = 0
  while ends.size >= step * (rung_size + 1) {
    step *= rung_size
    extra_levels += 1
  }

  var level_size = rung_size
  while step > 1 {
    for i in 1..=level_size { all_ends.push(ends.get(i * step - 1) else u64.max_value()) }
    step /= rung_size
    level_size = rung_size * (level_size + 1)
  }

  all_ends.extend(ends)
  all_ends.grow_by(rung_size - ends.size % rung_size, u64.max_value())
  Ladder { first_end, extra_levels }
}

// Returns how many of the ends are below a value.
pub inline fn Ladder.rank(self, all_ends: [u64], value: u64) -> Int {
  var level = Int(@first_end), level_size = rung_size
  var rank = count_below(all_ends, level, value)
  for _ in 0..@extra_levels {
    level += level_size
    level_size = rung_size * (level_size + 1)
    rank = rung_size * rank + count_below(all_ends, level + rung_size * rank, value)
  }

  rung_size * rank + count_below(all_ends, level + level_size + rung_size * rank, value)
}

inline fn count_below(all_ends: [u64], at: Int, value: u64) -> Int {
  rung = all_ends[at..at + rung_size]
  masks.bitmask_x16(k => rung[k] < value).count_ones()
}
