// Why the decisions for some rows give the answer of the first that holds.

part of builder

spec fn tags_pass(terms: Terms, tags: [Test]) -> Bool {
  every tag in tags { tag.kind is not :tag or terms.passes(tag) }
}

spec fn choices_hold(terms: Terms, tests: [Test]) -> Bool {
  every test in tests { test.kind is not :choice or terms.any_holds(test.options) }
}

spec fn Summary.is_of(self, terms: Terms, tags: [Test], tests: [Test]) -> Bool {
  @tags.start <= @tags.end <= tags.size
    and tags_pass(terms, @tags.within(tags)) == tags_pass(terms, tests)
    and @value_count == tests.count(test => test.kind is :value)
    and @has_choices == any test in tests { test.kind is :choice }
}

spec fn are_summaries(summaries: [Summary], terms: Terms, tags: [Test]) -> Bool {
  (every tag in tags { tag.kind is :tag })
    and every term, summary in summaries { summary.is_of(terms, tags, terms.tests_in(term)) }
}

// Whether the subject passes all that a row still has to test.
spec fn Row.holds(self, terms: Terms, tags: [Test]) -> Bool {
  tests = terms.tests_in(@term)
  tags_pass(terms, @tags.within(tags)) and terms.values_pass(tests) and choices_hold(terms, tests)
}

// The target that the subject should be sent to.
spec fn pick(rows: [Row], fallback: Target, terms: Terms, tags: [Test]) -> Target {
  rows.first_where(row => row.holds(terms, tags))?.target else fallback
}

spec fn Builder.holds(self, row: Row) -> Bool { row.holds(@terms, @tags) }

spec fn Builder.pick(self, rows: [Row], fallback: Target) -> Target {
  pick(rows, fallback, @terms, @tags)
}

spec fn Builder.outcome(self, target: Target) -> u32 { target.outcome(@out.outcomes) }

spec fn Builder.knows(self, target: Target) -> Bool { target.is_in(@out.outcomes) }

spec fn are_alike(a: Target, b: Target, outcomes: [u32]) -> Bool {
  a.is_in(outcomes) and b.is_in(outcomes) and a.outcome(outcomes) == b.outcome(outcomes)
}

// Whether the decisions have only been added to, and a target gives the same answer as another.
spec fn Builder.leads(self, earlier: Builder, target: Target, like: Target) -> Bool {
  earlier.out.outcomes.is_prefix_of(@out.outcomes) and are_alike(target, like, @out.outcomes)
}

spec fn are_remembered(
  built: Map<Question, Target>,
  terms: Terms,
  tags: [Test],
  outcomes: [u32],
) -> Bool {
  every question, target in built {
    are_alike(target, pick(question.rows, question.fallback, terms, tags), outcomes)
  }
}

spec fn are_exits(exits: Map<Target, u32>, outcomes: [u32]) -> Bool {
  every target, number in exits { are_alike(Target { decision: number }, target, outcomes) }
}

spec fn are_in_order(rows: [Row]) -> Bool {
  every j in 0..rows.size {
    every i in 0..j { rows[i].term < rows[j].term }
  }
}

// Whether a row gives its own term, unless an answer that's outside its list is lower.
spec fn Row.is_ranked(self, outcomes: [u32], outside: u32) -> Bool {
  @target.answer is some(answer)
    and min(answer, outside) == min(@term, outside)
    and @target.outcome(outcomes) == min(@term, outside)
}

spec fn are_ranked(rows: [Row], fallback: Target, outcomes: [u32]) -> Bool {
  every row in rows { row.is_ranked(outcomes, fallback.outcome(outcomes)) }
}

// What the builder needs of a list of rows. They're either cases, or the options of one choice.
spec fn is_question(rows: [Row], fallback: Target, outcomes: [u32]) -> Bool {
  are_in_order(rows)
    and fallback.is_in(outcomes)
    and (every row in rows { row.target.is_in(outcomes) })
    and (are_ranked(rows, fallback, outcomes) or every row in rows { row.target == rows[0].target })
}

spec fn Builder.can_ask(self, rows: [Row], fallback: Target) -> Bool {
  is_question(rows, fallback, @out.outcomes)
}

proof fn question_is_kept(rows: [Row], fallback: Target, a: [u32], b: [u32]) {
  require is_question(rows, fallback, a), a.is_prefix_of(b)
  claim is_question(rows, fallback, b)
}

// Whether a list is in order, and each of its rows stands for one of `rows`.
spec fn is_part(part: [Row], rows: [Row]) -> Bool {
  are_in_order(part) and every own in part {
    any row in rows { row.term == own.term and row.target == own.target }
  }
}

// Whether a part has every row that holds, and its rows hold only if those that they stand for do.
spec fn has_winners(part: [Row], rows: [Row], terms: Terms, tags: [Test]) -> Bool {
  (every row in rows {
    if row.holds(terms, tags) {
      any own in part { own.term == row.term and own.holds(terms, tags) }
    }
  })
    and every own in part {
      if own.holds(terms, tags) {
        any row in rows { own.term == row.term and row.holds(terms, tags) }
      }
    }
}

proof fn part_is_question(part: [Row], rows: [Row], fallback: Target, a: [u32], b: [u32]) {
  require is_part(part, rows), is_question(rows, fallback, a), a.is_prefix_of(b)
  claim is_question(part, fallback, b)
}

proof fn part_has_pick(part: [Row], rows: [Row], fallback: Target, terms: Terms, tags: [Test]) {
  require is_part(part, rows), are_in_order(rows), has_winners(part, rows, terms, tags)
  claim pick(part, fallback, terms, tags) == pick(rows, fallback, terms, tags)
}

proof fn picks_in_turn(rows: [Row], at: Int, fallback: Target, terms: Terms, tags: [Test]) {
  require 0 <= at <= rows.size
  claim pick(rows, fallback, terms, tags)
    == pick(rows[..at], pick(rows[at..], fallback, terms, tags), terms, tags)
}

// Some rows can be moved ahead of the others, if those that pass a lower one go on to search them.
proof fn division_is_right(
  rows: [Row],
  testers: [Row],
  others: [Row],
  moved: [Row],
  fallback: Target,
  rest: Target,
  terms: Terms,
  tags: [Test],
  outcomes: [u32],
) {
  require is_question(rows, fallback, outcomes),
    are_in_order(testers),
    are_in_order(others),
    others.size > 0
  require every row in rows { testers.has(row) or others.has(row) }
  require (every row in testers { rows.has(row) }), every row in others { rows.has(row) }
  require are_alike(rest, pick(others, fallback, terms, tags), outcomes)
  require moved.size == testers.size,
    every i, row in testers { moved[i] == row.ahead_of(others[0], rest) }
  claim is_question(moved, rest, outcomes)
  claim are_alike(pick(moved, rest, terms, tags), pick(rows, fallback, terms, tags), outcomes)

  prove every i, row in testers {
    moved[i].holds(terms, tags) == row.holds(terms, tags) and moved[i].term == row.term
  }

  if not are_ranked(rows, fallback, outcomes) {
    prove every i, row in testers { moved[i] == row }
    return
  }

  (outside, inside) = (fallback.outcome(outcomes), rest.outcome(outcomes))
  prove every row in moved {
    row.is_ranked(outcomes, inside) and row.target.is_in(outcomes)
  }

  ranked_pick(others, fallback, terms, tags, outcomes)
  ranked_pick(moved, rest, terms, tags, outcomes)
  (all, own) = (
    pick(rows, fallback, terms, tags).outcome(outcomes),
    pick(moved, rest, terms, tags).outcome(outcomes),
  )
  prove own <= inside and every row in rows {
    if row.holds(terms, tags) { own <= row.term }
  }

  prove all <= own
}

// Ranked rows give the lowest term that holds, or the fallback's answer if that's lower.
proof fn ranked_pick(rows: [Row], fallback: Target, terms: Terms, tags: [Test], outcomes: [u32]) {
  spec outcome = pick(rows, fallback, terms, tags).outcome(outcomes)

  require are_in_order(rows), are_ranked(rows, fallback, outcomes)

  claim outcome <= fallback.outcome(outcomes)
  claim every row in rows {
    if row.holds(terms, tags) { outcome <= row.term }
  }

  claim outcome == fallback.outcome(outcomes)
    or any row in rows { row.holds(terms, tags) and outcome == row.term }
}

spec fn Builder.are_roots(self, rows: [Row]) -> Bool {
  are_in_order(rows) and every row in rows {
    row.term < no_term
      and row.target == Target { answer: row.term }
      and @terms.terms.get(row.term) is some(term)
      and @holds(row) == term.holds
  }
}

spec fn Builder.know_tags(self, rows: [Row]) -> Bool {
  every row in rows { row.tags.within(@tags).is_empty() }
}

// The values that a row allows a tag, if it's waiting for that one.
spec fn Row.awaits(self, scalar: u32, tags: [Test]) -> Section? {
  if @tags.within(tags) is [next, ..] and next.scalar == scalar { next.options } else { none }
}

spec fn Builder.allows(self, row: Row, scalar: u32, value: u64) -> Bool {
  row.awaits(scalar, @tags) is some(values)
    and any range in values.within(@terms.ranges) { range.low == value }
}

// Whether a list has each value that each of the first `count` rows allows a tag.
spec fn Builder.are_testers(
  self,
  testers: [(u64, Size)],
  rows: [Row],
  count: Int,
  scalar: u32,
) -> Bool {
  value = @terms.value_of(scalar)
  (every tester in testers {
    tester.1 < min(count, rows.size) and @allows(rows[tester.1], scalar, tester.0)
  })
    and every i, row in rows {
      if i < count and @allows(row, scalar, value) {
        any tester in testers { tester.0 == value and tester.1 == i }
      }
    }
}

spec fn Builder.are_others(self, others: [Size], rows: [Row], count: Int, scalar: u32) -> Bool {
  (every j, position in others {
    position < min(count, rows.size)
      and rows[position].awaits(scalar, @tags) is none
      and every i in 0..j { others[i] < position }
  })
    and every i, row in rows {
      if i < count and row.awaits(scalar, @tags) is none {
        any other in others { other == i }
      }
    }
}

spec fn are_sorted(testers: [(u64, Size)]) -> Bool {
  every j in 0..testers.size {
    every i in 0..j {
      testers[i].0 < testers[j].0 or (testers[i].0 == testers[j].0 and testers[i].1 < testers[j].1)
    }
  }
}

// Whether a list has the rows that allow a tag's value, in order.
spec fn Builder.is_group(self, group: [(u64, Size)], rows: [Row], scalar: u32) -> Bool {
  every j, tester in group {
    tester.1 < rows.size
      and rows[tester.1].awaits(scalar, @tags) is not none
      and every i in 0..j { group[i].1 < tester.1 }
  }
}

// Whether a group is the one for the subject's value.
spec fn Builder.is_own_group(self, group: [(u64, Size)], rows: [Row], scalar: u32) -> Bool {
  every i, row in rows {
    @allows(row, scalar, @terms.value_of(scalar)) == any tester in group { tester.1 == i }
  }
}

// Whether a list has the right rows for the positions before `end`.
spec fn Builder.is_left(self, left: [Row], rows: [Row], end: Int, is_own: Bool) -> Bool {
  0 <= end <= rows.size
    and is_part(left, rows[..end])
    and (not is_own or has_winners(left, rows[..end], @terms, @tags))
}

proof fn one_more_is_left(
  builder: Builder,
  left: [Row],
  rows: [Row],
  end: Int,
  at: Int,
  row: Row,
  is_own: Bool,
) {
  require builder.is_left(left, rows, end, is_own), are_in_order(rows), end <= at < rows.size
  require row.term == rows[at].term and row.target == rows[at].target
  require not is_own
    or (builder.holds(row) == builder.holds(rows[at])
      and every i in end..at { not builder.holds(rows[i]) })
  claim builder.is_left(left + [row], rows, at + 1, is_own)
}

spec fn first_passing(rows: [Row], terms: Terms) -> Int {
  rows.find_where(row => terms.values_pass(terms.tests_in(row.term))) else rows.size
}

spec fn pick_by_values(rows: [Row], last: Target, fallback: Target, terms: Terms) -> Target {
  first = first_passing(rows, terms)
  if first == rows.size - 1 { last } else { rows.get(first)?.target else fallback }
}

spec fn pick_by_lanes(lanes: [Lane], targets: [Target], fallback: Target, terms: Terms) -> Target {
  targets.get(lanes.find_where(lane => lane.passes(terms)) else lanes.size) else fallback
}

// If only the last row has choices, the rows can be told apart by their values.
proof fn last_row_stands_in(
  rows: [Row],
  last: Target,
  fallback: Target,
  terms: Terms,
  tags: [Test],
  outcomes: [u32],
) {
  require rows.size > 0, fallback.is_in(outcomes)
  require every row in rows {
    row.tags.within(tags).is_empty() and row.target.is_in(outcomes)
  }

  require every i in 0..rows.size - 1 { choices_hold(terms, terms.tests_in(rows[i].term)) }

  spec row = rows[rows.size - 1]

  require are_alike(
    last,
    if choices_hold(terms, terms.tests_in(row.term)) { row.target } else { fallback },
    outcomes,
  )

  claim are_alike(
    pick_by_values(rows, last, fallback, terms),
    pick(rows, fallback, terms, tags),
    outcomes,
  )
}

spec fn Suspects.first(self, record: [u8]) -> Int {
  @outlines.find_where(outline => outline.passes(record)) else @outlines.size
}

// Whether the first outline that passes leads to the same answer as trying every row does.
spec fn Suspects.are_right(self, fallback: Target, record: [u8], outcomes: [u32]) -> Bool {
  @targets.size == @outlines.size
    and are_alike(@targets.get(@first(record)) else fallback, @unscreened, outcomes)
}

// Whether a piece has rows from the first `count`, and if it's the subject's, all that hold.
spec fn Builder.is_piece(self, piece: [Row], rows: [Row], count: Int, is_own: Bool) -> Bool {
  are_in_order(piece)
    and (every own in piece {
      any i, row in rows { i < count and row == own }
    })
    and every i, row in rows {
      if is_own and i < count and @holds(row) { piece.has(row) }
    }
}

// Whether `own` is the piece that a value is in.
spec fn is_piece_of(starts: [u64], value: u64, own: Int) -> Bool {
  0 <= own < starts.size and every i, start in starts { (start <= value) == (i <= own) }
}

spec fn Builder.is_split(self, split: Split, rows: [Row]) -> Bool {
  split.pieces.size == split.starts.size
    and is_piece_of(split.starts, @terms.value_of(split.scalar), split.own)
    and every i, piece in split.pieces { @is_piece(piece, rows, rows.size, i == split.own) }
}

// Whether `first` is the lowest position of a range that holds a value.
spec fn is_first_range(ranges: [(Range, Size)], value: u64, first: Size?) -> Bool {
  (every entry in ranges {
    if entry.0.has(value) { first is some(position) and position <= entry.1 }
  })
    and if first is some(position) {
      any entry in ranges { entry.0.has(value) and entry.1 == position }
    } else {
      true
    }
}

// Whether the first `count` rows hold just if one of their ranges has a value.
spec fn Builder.are_ranges(
  self,
  ranges: [(Range, Size)],
  rows: [Row],
  count: Int,
  value: u64,
) -> Bool {
  (every entry in ranges { entry.1 < count }) and every i, row in rows {
    i >= count or @holds(row) == any entry in ranges { entry.0.has(value) and entry.1 == i }
  }
}

proof fn one_value_decides(terms: Terms, tests: [Test], at: Int) {
  require tests.count(test => test.kind is :value) == 1,
    0 <= at < tests.size,
    tests[at].kind is :value
  claim terms.values_pass(tests) == terms.passes(tests[at])

  prove every i, test in tests { i == at or test.kind is not :value }
}

spec fn is_open(heap: [(Range, Size)], opened: [(Range, Size)], value: u64) -> Bool {
  is_heap(heap, is_earlier)
    and (every entry in heap { opened.has(entry) })
    and every entry in opened {
      entry.0.low <= value and (entry.0.high < value or heap.has(entry))
    }
}
