// Decides among rows that test nothing but one scalar, by a lookup that leads straight to a target.

part of builder

// Returns none unless the rows are of that kind, and too many for a panel.
fn Builder.switch(edit self, rows: [Row], fallback: Target) -> Target? {
  var scalar: u32? = none, ranges = List<(Range, Int)>()
  for position, row in rows {
    summary = @summaries[row.term]
    if summary.value_count != 1 or summary.has_choices { return none }
    test = try @terms.tests_of(row.term).first_where(each => each.kind is :value)
    if (scalar else test.scalar) != test.scalar { return none }
    scalar = test.scalar
    for range in @terms.ranges_of(test) { ranges.push((range, position)) }
  }

  if ranges.size <= lane_count { return none }
  word = @terms.word(try scalar)
  if ranges.all(((range, _)) => range.is_constant()) {
    var targets = Map<u64, Target>()
    for (range, position) in reverse ranges {
      targets[word.bits_of(range.low)] = rows[position].target
    }

    if take Table.of(targets.keys()) is some(table) {
      return @add_switch(word, :constants(table), targets.values(), fallback)
    }
  }

  intervals = first_in_each_interval(ranges, word.largest_value())
  targets = intervals.map(((_, first)) => if first is some(i) { rows[i].target } else { fallback })
  ends = intervals[1..].map(((start, _)) => start - 1)
  @add_switch(word, Classifier.of_intervals(word, ends, @terms.sample), targets, fallback)
}

// Returns where each interval starts, and the lowest position of a range that holds it.
fn first_in_each_interval(take ranges: List<(Range, Int)>, largest: u64) -> List<(u64, Int?)> {
  var starts: List<u64> = [0]
  for (range, _) in ranges {
    starts.push(range.low)
    if range.high < largest { starts.push(range.high + 1) }
  }

  ranges.sort_by(((range, _)) => ~range.low)
  var open = Heap<(Range, Int)>()
  var intervals = starts.sorted().map(start => {
    while ranges.last() is some(next) and next.0.low == start {
      open.push(next, is_earlier)
      _ = ranges.pop()
    }

    while open.peek() is some(first) and first.0.high < start { _ = open.pop(is_earlier) }
    (start, open.peek().map(first => first.1))
  })

  intervals.dedup_by(interval => interval.1)
  intervals
}

fn is_earlier(a: (Range, Int), b: (Range, Int)) -> Bool { a.1 < b.1 }

// Any class past the last target goes to the fallback.
fn Builder.add_switch(
  edit self,
  word: Word,
  take classifier: Classifier,
  targets: [Target],
  fallback: Target,
) -> Target {
  start = @targets.size
  @targets.extend(targets)
  @targets.grow_to(start + classifier.last_class() + 1, fallback)
  @switches.push(Lookup(word.as_load(), classifier))
  @add(:switch(u32(@switches.size - 1), Section(start, @targets.size)))
}
