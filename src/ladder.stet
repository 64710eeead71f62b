// Finds which of some intervals holds a value, by comparing it with a whole vector of ends, and
// then with another. It's slower than a ruler, but doesn't mind how the ends are spread.

// The ends are in rungs of n, and `top` has the last of each. Spare places repeat the last end.
pub type Ladder<T: Ordered + Plain, n> {
  top: [T; n],
  rungs: [[T; n]; n + 1],
  pub readonly count: u16,
}

// `ends` has the last value of each interval but the last, in order. Returns none if they don't
// fit.
pub fn Ladder.of(ends: [T]) -> Ladder<T, n>? {
  if ends.size > n * (n + 1) { return none }
  last = try ends.last()
  var ladder = Ladder<T, n> { top: [last; n], rungs: [[last; n]; n + 1], count: u16(ends.size) }
  for i, end in ends { ladder.rungs[i / n][i % n] = end }
  for i in 0..n { ladder.top[i] = ladder.rungs[i][n - 1] }
  ladder
}

// Returns how many of the ends are below a value.
pub inline fn Ladder.rank(self, value: T) -> Int {
  claim 0 <= result <= @count

  rung = count_below(@top, value)
  min(n * rung + count_below(@rungs[rung], value), Int(@count))
}

inline fn count_below<T: Ordered + Plain, n>(ends: [T; n], value: T) -> Int {
  var below: u32 = 0
  for k in 0..n {
    below |= if ends[k] < value { u32(1) << k } else { 0 }
  }

  below.count_ones()
}
