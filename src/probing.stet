// Settles whether a case can win by running records through the graph, which is far quicker than a
// search.
//
// It keeps a box, which is a range for each scalar, and a record that's inside it. If an earlier
// case wins that record, the winner's part of the box is cut away, and the pieces that are left are
// tried in the same way. Pieces can multiply, so it gives up after a while.

import ./graph { Graph }
import ./section { Section }
import ./terms { Range, Terms, Test }

// How many records are tried for each case.
pub const most_probes = 2000

pub type Verdict =
  | wins(List<u8>)      // This record matches the case, and no earlier one.
  | hidden(List<Size>)  // Every record that matches the case matches one of these.

// Only scalars that are active throughout the box are narrowed, so no two of those share a bit.
// Every other bit of the record is 0.
pub type Prober {
  terms: read Terms,
  graph: read Graph,
  box: List<Range>,
  record: List<u8>,
  trail: List<(u32, Range)> = [],  // What each scalar's range was before it was narrowed.
  blamed: List<u32> = [],          // The terms that cover the pieces so far.
  probes_left: Int = 0,
  case: Size = 0,
}

type Finding =
  | won
  | covered
  | covered_by(u32)  // One term covers the whole box.
  | unsure

pub fn Prober.new(terms: Terms, graph: Graph) -> Prober {
  box = terms.scalars.map(scalar => Range { low: 0, high: scalar.word.largest_value() })
  Prober { terms, graph, box, record: List.filled(graph.record_size, u8(0)) }
}

// Judges some terms as if they were a case at this position. Returns none if it can't tell.
pub fn Prober.judge(edit self, case: Size, terms: Section, probes: Int) -> Verdict? {
  (@case, @probes_left) = (case, probes)
  @blamed.clear()
  var is_sure = true
  for term in terms.start..terms.end {
    finding = @try_boxes(@terms.terms[term].tests)
    verdict: Verdict? = if finding is :won { :wins(@record) } else { none }
    @widen(0)
    if verdict is not none { return verdict }
    if finding is :unsure { is_sure = false }
  }

  if not is_sure { return none }
  var cases = @blamed.map(term => Size(@terms.terms[term].case))
  cases.sort()
  cases.dedup()
  :hidden(cases)
}

// Tries the box for each way to pick one range from each test.
fn Prober.try_boxes(edit self, tests: Section) -> Finding {
  for i in tests.start..tests.end {
    test = @terms.tests[i]
    if test.kind is :choice { return @try_first_options(Section(i, tests.end)) }
    if test.options.size() == 1 {
      @narrow(test.scalar, @terms.ranges[test.options.start])
      continue
    }

    mark = @trail.size
    for option in test.options.start..test.options.end {
      @narrow(test.scalar, @terms.ranges[option])

      // allow(may-not-terminate): each call has fewer tests
      finding = @try_boxes(Section(i + 1, tests.end))
      if finding is :won | :unsure { return finding }
      @widen(mark)
    }

    return :covered
  }

  @probe()
}

// Only one option of each choice is tried, so this can't show that a term is hidden.
fn Prober.try_first_options(edit self, tests: Section) -> Finding {
  @narrow_to_first_options(tests)
  if @probe() is :won { :won } else { :unsure }
}

fn Prober.narrow_to_first_options(edit self, tests: Section) {
  for i in tests.start..tests.end {
    test = @terms.tests[i]
    if test.kind is :choice {
      // allow(may-not-terminate): a choice only refers to earlier terms
      @narrow_to_first_options(@terms.terms[test.options.start].tests)
    } else {
      @narrow(test.scalar, @terms.ranges[test.options.start])
    }
  }
}

// If the box is covered, it's left as it was.
fn Prober.probe(edit self) -> Finding {
  if @probes_left == 0 { return :unsure }
  @probes_left -= 1
  winner = @graph.winner(@record) else return :won
  if @terms.terms[winner].case >= @case { return :won }

  (mark, first_blamed) = (@trail.size, @blamed.size)
  @blamed.push(winner)

  // allow(may-not-terminate): each call uses up a probe
  finding = @probe_around(winner)
  if finding is :won | :unsure { return finding }
  @widen(mark)

  // A term that was met in one piece may cover them all.
  if finding is :covered_by(term) and @covers(term) {
    @blamed.truncate(first_blamed)
    @blamed.push(term)
    return finding
  }

  :covered
}

// Tries the pieces of the box that a term leaves, where the term holds for the box's lowest corner.
// It narrows the box as it goes, and a `covered_by` is about what's left.
fn Prober.probe_around(edit self, term: u32) -> Finding {
  tests = @terms.terms[term].tests
  for i in tests.start..tests.end {
    test = @terms.tests[i]
    if test.kind is :choice { return :unsure }
    (side, reach) = (@box[test.scalar], @reach(test) else panic("the graph and a term disagree"))
    if reach >= side.high { continue }

    mark = @trail.size
    @narrow(test.scalar, Range { low: reach + 1, high: side.high })
    finding = @probe()
    if finding is :won | :unsure { return finding }
    @widen(mark)
    if finding is :covered_by(other) and @covers(other) { return finding }
    @narrow(test.scalar, Range { low: side.low, high: reach })
  }

  :covered_by(term)
}

// Returns how far a test goes on passing from the box's low end, or none if it fails there.
fn Prober.reach(self, test: Test) -> u64? {
  low = @box[test.scalar].low
  @terms.ranges_of(test).first_where(range => range.has(low))?.high
}

fn Prober.covers(self, term: u32) -> Bool {
  @terms.tests_of(term).all(
    test => test.kind is not :choice
      and @reach(test) is some(reach)
      and reach >= @box[test.scalar].high
  )
}

fn Prober.narrow(edit self, scalar: u32, side: Range) {
  @trail.push((scalar, @box[scalar]))
  @set_side(scalar, side)
}

// Undoes the narrowing since the trail had this size.
fn Prober.widen(edit self, mark: Size) {
  while @trail.size > mark and @trail.pop() is some((scalar, side)) { @set_side(scalar, side) }
}

// The record is always the box's lowest corner.
inline fn Prober.set_side(edit self, scalar: u32, side: Range) {
  @box[scalar] = side
  @terms.word(scalar).store(edit @record, side.low)
}
