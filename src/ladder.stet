// Finds which of some intervals holds a value, by comparing it with a whole vector of ends, and
// then with another. It's slower than a ruler, but doesn't mind how the ends are spread.

import ./ranks { is_rank, is_rising }

// The ends are in rungs of n, and `top` has the last of each. Spare places repeat the last end.
pub type Ladder<T: Ordered + Plain, n> {
  top: [T; n],
  rungs: [[T; n]; n + 1],
  pub readonly count: u16,
}

// `ends` has the last value of each interval but the last, in order. Returns none if they don't
// fit.
pub fn Ladder.of(ends: [T]) -> Ladder<T, n>? {
  claim if result is some(ladder) { ladder.is_of(ends) }

  if ends.size > n * (n + 1) { return none }
  last = try ends.last()
  var ladder = Ladder<T, n> { top: [last; n], rungs: [[last; n]; n + 1], count: u16(ends.size) }
  for i, end in ends {
    invariant every r in 0..n + 1 {
      every k in 0..n {
        ladder.rungs[r][k] == if n * r + k < i { ends[n * r + k] } else { last }
      }
    }

    ladder.rungs[i / n][i % n] = end
  }

  for i in 0..n { ladder.top[i] = ladder.rungs[i][n - 1] }
  ladder
}

pub spec fn Ladder.is_of(self, ends: [T]) -> Bool {
  @count == ends.size
    and 0 < ends.size <= n * (n + 1)
    and (every r in 0..n { @top[r] == @rungs[r][n - 1] })
    and every r in 0..n + 1 {
      every k in 0..n { @rungs[r][k] == ends[min(n * r + k, ends.size - 1)] }
    }
}

// Returns how many of the ends are below a value.
pub inline fn Ladder.rank(self, value: T) -> Int {
  claim 0 <= result <= @count
  claim never panics
  claim every ends: List<T> {
    if @is_of(ends) and is_rising(ends) { is_rank(ends, value, result) }
  }

  rung = count_below(@top, value)
  min(n * rung + count_below(@rungs[rung], value), Int(@count))
}

inline fn count_below<T: Ordered + Plain, n>(ends: [T; n], value: T) -> Int {
  spec first = ends.find_where(end => not end < value) else n
  claim 0 <= result <= n
  claim if every k in first..n { not ends[k] < value } { result == first }

  var below: u32 = 0
  for k in 0..n {
    invariant below < 1 << k
    invariant if every j in first..n { not ends[j] < value } { below == (1 << min(k, first)) - 1 }

    below |= if ends[k] < value { u32(1) << k } else { 0 }
  }

  below.count_ones()
}
