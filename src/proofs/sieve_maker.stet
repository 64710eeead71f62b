// Why the bitmap that a record looks up has just the terms that its value suits.

part of sieve_maker

spec fn Use.allows(self, ranges: [Range], value: u64) -> Bool {
  is_in(@ranges.within(ranges), value)
}

// Whether the term at a position asks nothing of a scalar, or allows this value.
spec fn suit(uses: [Use], ranges: [Range], value: u64, position: Int) -> Bool {
  every use in uses { use.position != position or use.allows(ranges, value) }
}

spec fn are_apart(uses: [Use]) -> Bool {
  every j in 0..uses.size {
    every i in 0..j { uses[i].position < uses[j].position }
  }
}

spec fn all_suit(uses: [List<Use>], terms: Terms, position: Int) -> Bool {
  every scalar, own in uses { suit(own, terms.ranges, terms.value_of(scalar), position) }
}

spec fn Column.value(self) -> u64 { @word.value_in(@subject) }

spec fn Column.suits(self, position: Int) -> Bool { suit(@uses, @ranges, @value(), position) }

spec fn Column.ignores(self, position: Int) -> Bool {
  every use in @uses { use.position != position }
}

// Whether one of the first `count` uses is at a position, and allows the subject's value.
spec fn Column.has_allowed(self, count: Int, position: Int) -> Bool {
  any i, use in @uses {
    i < count and use.position == position and use.allows(@ranges, @value())
  }
}

proof fn one_use_decides(column: Column) {
  require are_apart(column.uses)
  claim every position: Int {
    column.suits(position)
      == (column.ignores(position) or column.has_allowed(column.uses.size, position))
  }

  claim every position: Int {
    not (column.ignores(position) and column.has_allowed(column.uses.size, position))
  }
}

spec fn flip_count(flips: [Flip], position: Int, value: u64) -> Int {
  flips.count(flip => flip.position == position and flip.value <= value)
}

proof fn later_flips_are_ignored(flips: [Flip], done: Int, value: u64) {
  require 0 <= done <= flips.size, every i in done..flips.size { flips[i].value > value }
  claim every position: Int {
    flip_count(flips[..done], position, value) == flip_count(flips, position, value)
  }
}

spec fn Intervals.is_whole(self, stride: Int) -> Bool {
  is_rising(@ends) and @bitmaps.size == stride * (@ends.size + 1)
}

spec fn Intervals.suits(self, stride: Int, position: Int, record: [u8]) -> Bool {
  is_set(@bitmaps, stride * rank_of(@ends, @word.value_in(record)), position)
}

spec fn intervals_suit(all: [Intervals], stride: Int, position: Int, record: [u8]) -> Bool {
  every each in all { each.suits(stride, position, record) }
}

// Bitmaps that start at different multiples of the stride don't overlap.
proof fn rows_are_apart(stride: Int, a: Int, b: Int) {
  require stride > 0
  claim a == b or stride * a + stride <= stride * b or stride * b + stride <= stride * a
  claim (a < b) == (stride * a < stride * b)
}

proof fn bitmap_is_kept(a: [u64], b: [u64], start: Int, stride: Int) {
  require 0 <= start, start + stride <= a.size, a.is_prefix_of(b)
  claim every position in 0..64 * stride {
    is_set(b, start, position) == is_set(a, start, position)
  }
}

proof fn bitmap_is_added(a: [u64], added: [u64]) {
  claim every position in 0..64 * added.size {
    is_set(a + added, a.size, position) == is_set(added, 0, position)
  }
}

spec fn has_bitmap(bitmaps: [u64], start: Int, bitmap: [u64]) -> Bool {
  0 <= start <= bitmaps.size - bitmap.size and bitmaps[start..start + bitmap.size] == bitmap
}

spec fn is_intersection(
  both: [u64],
  start: Int,
  a: [u64],
  in_a: Int,
  b: [u64],
  in_b: Int,
  size: Int,
) -> Bool {
  every k in 0..size {
    both.get(start + k) is some(word)
      and a.get(in_a + k) is some(x)
      and b.get(in_b + k) is some(y)
      and word == x & y
  }
}
