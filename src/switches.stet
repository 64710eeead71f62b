// Decides among rows that test nothing but one scalar, by a lookup that leads straight to a target.

part of builder

// Returns none unless the rows are of that kind, and too many for a panel.
fn Builder.switch(edit self, rows: [Row], fallback: Target) -> Target? {
  proved require @can_ask(rows, fallback), @know_tags(rows)
  claim if result is some(target) {
    @leads(old self, target, @pick(rows, fallback))
  } else {
    @out.outcomes == old @out.outcomes
  }

  (scalar, ranges) = try @only_ranges(rows)
  if ranges.size <= lane_count { return none }
  word = @terms.word(scalar)
  spec own = rows.find_where(row => @holds(row)).map(position => Size(position))
  prove every entry in ranges {
    if entry.0.has(@terms.value_of(scalar)) { @holds(rows[entry.1]) }
  }

  (lookup, firsts) = lookup_constants(word, ranges, @terms.subject, proof_only(own))
    else lookup_intervals(word, ranges, @terms.subject, proof_only(own))
  targets = firsts.map(first => if first is some(i) { rows[i].target } else { fallback })
  Target { decision: @out.add_switch(lookup, targets, fallback) }
}

// Returns the one scalar that the rows test, and each of their ranges with its row's position.
fn Builder.only_ranges(self, rows: [Row]) -> (u32, List<(Range, Size)>)? {
  proved require @know_tags(rows)
  claim if result is some((scalar, ranges)) {
    @are_ranges(ranges, rows, rows.size, @terms.value_of(scalar))
  }

  var scalar: u32? = none, ranges = List<(Range, Size)>()
  for position, row in rows {
    invariant if scalar is some(known) {
      @are_ranges(ranges, rows, position, @terms.value_of(known))
    } else {
      position == 0 and ranges.is_empty()
    }

    summary = @summaries[row.term]
    if summary.value_count != 1 or summary.has_choices { return none }
    tests = @terms.tests_of(row.term)
    at = try tests.find_where(each => each.kind is :value)
    test = tests[at]
    if (scalar else test.scalar) != test.scalar { return none }
    scalar = test.scalar
    proof one_value_decides(@terms, tests, at)
    spec before = ranges
    own = @terms.ranges_of(test)
    for i, range in own {
      invariant ranges.size == before.size + i and before.is_prefix_of(ranges)
      invariant every j in 0..i {
        ranges[before.size + j].0 == own[j] and ranges[before.size + j].1 == position
      }

      ranges.push((range, position))
    }

    prove @holds(row) == is_in(own, @terms.value_of(test.scalar))
    prove every j in before.size..ranges.size {
      ranges[j].0 == own[j - before.size] and ranges[j].1 == position
    }
  }

  (try scalar, ranges)
}

// The next two return a lookup, and for each class the lowest position of a range that holds it.

fn lookup_constants(
  word: Word,
  ranges: [(Range, Size)],
  subject: ProofOnly<List<u8>>,
  own: ProofOnly<Size?>,
) -> (Lookup, List<Size?>)? {
  proved require is_first_range(ranges, word.value_in(subject), own)
  claim if result is some((lookup, firsts)) {
    (firsts.get(lookup.class_in(subject)) else none) == own
  }

  if not ranges.all(entry => entry.0.is_constant()) { return none }
  var firsts = Map<u64, Size>()
  spec (value, bits) = (word.value_in(subject), word.bits_in(subject))
  for i, (range, position) in ranges {
    invariant is_first_range(ranges[..i], value, firsts.get(bits))

    key = word.bits_of(range.low)
    prove (key == bits) == range.has(value)
    edit first = firsts.get_or_insert(key, position)
    first = min(first, position)
  }

  prove firsts.get(bits) == own
  table = try Table.of(firsts.keys())
  prove table.find(bits) == (firsts.position(bits) else firsts.size)
  (Lookup(word.as_load(), :constants(table)), firsts.values().map(first => some(first)))
}

fn lookup_intervals(
  word: Word,
  ranges: [(Range, Size)],
  subject: ProofOnly<List<u8>>,
  own: ProofOnly<Size?>,
) -> (Lookup, List<Size?>) {
  proved require is_first_range(ranges, word.value_in(subject), own)
  claim result.1.get(result.0.class_in(subject)) is some(first) and first == own

  edges = edges_of(ranges, word.largest_value())
  rising = ranges.sorted_by(entry => entry.0.low)
  var open = Heap<(Range, Size)>(), opened = 0
  var starts = List<u64>(), firsts = List<Size?>()
  spec value = word.value_in(subject)
  spec var found = -1
  for i, edge in edges {
    invariant 0 <= opened <= rising.size
      and starts.size == firsts.size
      and (i == 0) == starts.is_empty()

    // The heap has every range that holds the last edge, so its least is that edge's answer.
    invariant is_open(open.items(), rising[..opened], if i == 0 { 0 } else { edges[i - 1] })
    invariant every j, start in starts {
      start <= edges[i - 1] and (start <= value) == (j <= found)
    }

    invariant i == 0 or (i < edges.size and edges[i] <= value) or firsts[found] == own

    first = first_at(
      edge,
      rising,
      edit opened,
      edit open,
      proof_only(if i == 0 { 0 } else { edges[i - 1] }),
    )

    if not (firsts.last() is some(previous) and previous == first) {
      starts.push(edge)
      firsts.push(first)
    }

    spec found = if edge <= value { starts.size - 1 } else { found }
  }

  (lookup_by_starts(word, starts, subject, proof_only(found)), firsts)
}

// Returns 0, and each value at which a range starts or has ended, in order.
fn edges_of(ranges: [(Range, Size)], largest: u64) -> List<u64> {
  claim is_rising(result) and result.first() == 0
  claim every entry in ranges {
    result.has(entry.0.low) and (entry.0.high >= largest or result.has(entry.0.high + 1))
  }

  var edges: List<u64> = [0]
  for i, (range, _) in ranges {
    invariant edges.has(0)
    invariant every entry in ranges[..i] {
      edges.has(entry.0.low) and (entry.0.high >= largest or edges.has(entry.0.high + 1))
    }

    edges.push(range.low)
    if range.high < largest { edges.push(range.high + 1) }
  }

  edges.sort()
  edges.dedup()
  edges
}

// Moves on to a higher value, and returns the lowest position of a range that holds it. `open` has
// the first `opened` ranges, but for some that have ended.
inline fn first_at(
  value: u64,
  rising: [(Range, Size)],
  edit opened: Int,
  edit open: Heap<(Range, Size)>,
  previous: ProofOnly<u64>,
) -> Size? {
  proved require rising.is_sorted_by(entry => entry.0.low), previous <= value
  proved require 0 <= opened <= rising.size, is_open(open.items(), rising[..opened], previous)
  claim 0 <= opened <= rising.size and is_open(open.items(), rising[..opened], value)
  claim is_first_range(rising, value, result)

  while rising.get(opened) is some(next) and next.0.low <= value {
    invariant 0 <= opened <= rising.size and is_open(open.items(), rising[..opened], value)

    open.push(next, is_earlier)
    opened += 1
  }

  while open.peek() is some(first) and first.0.high < value { _ = open.pop(is_earlier) }

  open.peek()?.1
}

fn is_earlier(a: (Range, Size), b: (Range, Size)) -> Bool { a.1 < b.1 }

// Returns a lookup for intervals that start at these values, the first of which is 0.
fn lookup_by_starts(
  word: Word,
  starts: [u64],
  subject: ProofOnly<List<u8>>,
  own: ProofOnly<Int>,
) -> Lookup {
  proved require is_piece_of(starts, word.value_in(subject), own)
  claim result.class_in(subject) == own

  ends = starts[1..].map(start => start - 1)
  Lookup.of_intervals(word, ends, subject)
}
