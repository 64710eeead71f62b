// Decides among rows whose tags are all known.

part of builder

// A sieve is faster than more panels than this in a row.
const most_panels = 2

fn Builder.test_contents(edit self, rows: [Row], fallback: Target, allowance: F64) -> Target {
  proved require @can_ask(rows, fallback), @know_tags(rows)
  claim @leads(old self, result, @pick(rows, fallback))

  longest = @longest_shared(rows)
  var next = fallback, end = rows.size
  while end > 0 {
    invariant 0 <= end <= rows.size and @leads(old self, next, @pick(rows[end..], fallback))

    var start = end - 1
    while start > 0
        and end - start < sieve_capacity
        and @can_share(rows[start - 1], rows[start], longest) {
      start -= 1
    }

    var last = rows[end - 1].target
    if @summaries[rows[end - 1].term].has_choices {
      last = @test_choices(rows[end - 1], next, allowance)
    }

    proof last_row_stands_in(rows[start..end], last, next, @terms, @tags, @out.outcomes)
    proof picks_in_turn(rows[start..], end - start, fallback, @terms, @tags)
    prove are_alike(@pick(rows[start..end], next), @pick(rows[start..], fallback), @out.outcomes)
    next = @test_values(rows[start..end], last, next)
    end = start
  }

  next
}

// A step goes through all that its rows test for as long as any passes, so a very long row gets its
// own. The more such rows there are, the longer they have to be for the extra steps to pay.
fn Builder.longest_shared(self, rows: [Row]) -> Int {
  many_tests * rows.count(row => @summaries[row.term].value_count > many_tests) + many_tests
}

// Whether a row and the next can be tested in one step. One with choices can pass that step and
// still fail, so the rows after it are tested apart.
fn Builder.can_share(self, row: Row, next: Row, longest: Int) -> Bool {
  (first, second) = (@summaries[row.term], @summaries[next.term])
  not first.has_choices and max(first.value_count, second.value_count) <= longest
}

fn Builder.test_choices(edit self, row: Row, fallback: Target, allowance: F64) -> Target {
  proved require @knows(row.target), @knows(fallback)
  claim @leads(
    old self,
    result,
    if choices_hold(@terms, @terms.tests_in(row.term)) { row.target } else { fallback },
  )

  var next = row.target
  tests = @terms.tests_of(row.term)
  for i, test in reverse tests {
    invariant @leads(
      old self,
      next,
      if choices_hold(@terms, tests[i..]) { row.target } else { fallback },
    )

    if test.kind is :choice {
      next = @first_of(@options(test.options, next, proof_only(fallback)), fallback, allowance)
    }
  }

  next
}

fn Builder.options(
  self,
  choice: Section,
  target: Target,
  fallback: ProofOnly<Target>,
) -> List<Row> {
  proved require @knows(target), @knows(fallback), choice.start <= choice.end <= @terms.terms.size
  claim @can_ask(result, fallback)
  claim @pick(result, fallback) == if @terms.any_holds(choice) { target } else { fallback }

  var rows = List<Row>()
  for term in choice.start..choice.end {
    invariant rows.size == term - choice.start and every i, row in rows {
      row.term == choice.start + i
        and row.target == target
        and @holds(row) == @terms.terms[choice.start + i].holds
    }

    rows.push(Row { ..@row(term, target), is_copy: true })
  }

  rows
}

// `last` stands in for the last row's target.
fn Builder.test_values(edit self, rows: [Row], last: Target, fallback: Target) -> Target {
  spec first = first_passing(rows, old @terms)
  spec wanted = pick_by_values(rows, last, fallback, old @terms)

  proved require @knows(last), @knows(fallback), every row in rows { @knows(row.target) }
  claim @leads(old self, result, wanted)

  if rows is [only] and @summaries[only.term].value_count == 0 { return last }
  if @lanes_for(rows, last, proof_only(fallback)) is some((lanes, targets)) {
    return @add_panels(lanes, targets, fallback)
  }

  sieve = @sieve_maker.make(@terms, rows.map(row => row.term))
  var targets = rows.map(row => row.target)
  targets[rows.size - 1] = last
  Target { decision: @out.add_sieve(sieve, targets, fallback, proof_only(first)) }
}

// Returns each lane and its target, or none if there are too many for panels.
fn Builder.lanes_for(
  self,
  rows: [Row],
  last: Target,
  fallback: ProofOnly<Target>,
) -> (List<Lane>, List<Target>)? {
  proved require @knows(last), every row in rows { @knows(row.target) }
  claim if result is some((lanes, targets)) {
    lanes.size == targets.size
      and (every target in targets { @knows(target) })
      and pick_by_lanes(lanes, targets, fallback, @terms)
        == pick_by_values(rows, last, fallback, @terms)
  }

  most_lanes = most_panels * lane_count
  var lanes = List<Lane>(), targets = List<Target>()
  spec (first, wanted) = (first_passing(rows, @terms), pick_by_values(rows, last, fallback, @terms))
  for i, row in rows {
    invariant lanes.size == targets.size and every target in targets { @knows(target) }
    invariant lanes.any(lane => lane.passes(@terms)) == (first < i)

    ways = count_ways(@terms, row.term, most_lanes)
    if lanes.size + ways > most_lanes { return none }
    target = if i == rows.size - 1 { last } else { row.target }
    spec tests = @terms.tests_in(row.term)
    proof some_way_passes(@terms, tests)
    for way in 0..ways {
      invariant lanes.any(lane => lane.passes(@terms))
        == (first < i or any w in 0..way { way_passes(@terms, tests, w) })
      invariant not lanes.any(lane => lane.passes(@terms))
        or pick_by_lanes(lanes, targets, fallback, @terms) == wanted

      lanes.push(Lane { term: row.term, way })
      targets.push(target)
    }
  }

  (lanes, targets)
}

fn Builder.add_panels(edit self, lanes: [Lane], targets: [Target], fallback: Target) -> Target {
  proved require lanes.size == targets.size,
    @knows(fallback),
    every target in targets { @knows(target) }
  claim @leads(old self, result, pick_by_lanes(lanes, targets, fallback, @terms))

  var next = fallback, end = lanes.size
  while end > 0 {
    invariant @leads(old self, next, pick_by_lanes(lanes[end..], targets[end..], fallback, @terms))

    start = (end - 1) / lane_count * lane_count
    next = Target { decision: @out.add_panel(@terms, lanes[start..end], targets[start..end], next) }
    end = start
  }

  next
}

// A branch can't note an answer or end the walk, so an empty panel does that for it.
fn Builder.decision_for(edit self, target: Target) -> u32 {
  proved require @knows(target)
  claim @leads(old self, Target { decision: result }, target)

  if target.answer is none and target.decision is some(number) { return number }
  if @exits.get(target) is some(number) { return number }
  number = @out.add_panel(@terms, [], [], target)
  @exits[target] = number
  number
}
