// What rulers, ladders and searches all have to work out.

pub spec fn is_rising<T: Ordered + Exact>(ends: [T]) -> Bool {
  every j in 0..ends.size {
    every i in 0..j { ends[i] < ends[j] }
  }
}

// Whether the ends that are below a value are just the first `rank`.
pub spec fn is_rank<T: Ordered + Exact>(ends: [T], value: T, rank: Int) -> Bool {
  0 <= rank <= ends.size and every i, end in ends { (end < value) == (i < rank) }
}

pub spec fn rank_of(ends: [u64], value: u64) -> Int {
  claim 0 <= result <= ends.size
  claim if is_rising(ends) { is_rank(ends, value, result) }

  ends.find_where(end => end >= value) else ends.size
}

// Whether a value's lowest `count` bits are 0.
pub spec fn is_multiple(value: u64, count: Int) -> Bool {
  0 <= count < 64 and (value >> count) <<% count == value
}
