// Settles whether a case can win by running records through the graph, which is far quicker than a
// search.
//
// It keeps a region, which is a box of records. If an earlier case wins the record that stands for
// the box, the winner's part of the box is cut away, and the pieces that are left are tried in the
// same way. Pieces can multiply, so it gives up after a while.

import ./budget { Budget }
import ./graph { Graph }
import ./merging { in_both }
import ./plans { Efforts, Plan }
import ./probe_count { ProbeCount }
import ./region { Region, Start }
import ./section { Section }
import ./terms { Range, Terms, Test, joined, many_tests, reaching }
import ./word { Word }

// How many ways are tried to pick an option from each of a term's choices.
const options_tried = 16

// A set with more ranges than this is sorted before it's searched.
const short_set = 16

pub type Verdict =
  | wins                // The prober's record matches the case, and no earlier one.
  | hidden(List<Size>)  // Every record that matches the case matches one of these.

// Asks whether any record matches some terms and none of the first `earlier_cases` cases.
pub data Question { terms: Section, earlier_cases: Size, plan: Plan }

pub type Prober {
  terms: read Terms,
  graph: read Graph,
  refused: read Graph?,  // Its terms beat every case, and are never blamed.
  region: Region,
  count: ProbeCount,
  pub readonly efforts: Efforts = Efforts(),
  last_winner: u32? = none,                      // The last term that the kept record won.
  long_sets: Map<Section, List<Range>> = Map(),  // Each is joined when it's first needed.

  // Each try starts these afresh.
  earlier_cases: Size = 0,
  budget: Budget = Budget(none),
  blamed: List<u32> = [],  // The terms that cover the pieces so far.
}

// What came of probing a box.
type Probed =
  | won
  | covered
  | covered_by(u32)  // One term covers the whole box.
  | unsure

// `allowance` is how many probes each try may make. `kept` is an earlier prober's record, for the
// same cases.
pub fn Prober.new(
  terms: Terms,
  graph: Graph,
  allowance: Int,
  refused: read Graph? = none,
  take kept: List<u8>? = none,
) -> Prober {
  Prober { terms, graph, refused, region: Region(terms, kept), count: ProbeCount(allowance) }
}

pub fn Prober.into_kept(take self) -> List<u8> { (take @region).into_kept() }

// After a verdict of `wins`, this is the record that the terms win.
pub fn Prober.record(self) -> [u8] {
  from self

  @region.record()
}

// Returns none if it can't tell. The first start gets half of the steps, and the second the rest.
pub fn Prober.judge(edit self, question: Question, edit budget: Budget) -> Verdict? {
  plan = question.plan
  var verdict = @try_from(plan.first, question, budget.share(2), edit budget)
  for _ in 0..plan.second_tries {
    if verdict is none {
      verdict = @try_from(plan.second, question, budget.left(), edit budget)
    }
  }

  verdict
}

// Gives one start some steps, and charges the budget for those that it uses.
fn Prober.try_from(
  edit self,
  start: Start,
  question: Question,
  steps: Int?,
  edit budget: Budget,
) -> Verdict? {
  @region.restart(start)
  @count.begin_try(start)
  (@earlier_cases, @budget) = (question.earlier_cases, Budget(steps))
  verdict = @try_terms(question.terms)
  @efforts.add(start, @budget.spent, is_wasted: verdict is none)
  budget.spend(@budget.spent)
  verdict
}

fn Prober.try_terms(edit self, terms: Section) -> Verdict? {
  @blamed.clear()
  var is_sure = true
  for term in terms.start..terms.end {
    if @budget.is_spent() { return none }
    @region.widen(0)
    tests = @terms.terms[term].tests
    probed = @try_term(tests)

    // A record that kept a long term's values would take every later walk through that term.
    if @region.start is :kept and probed is :won | :unsure and tests.size() <= many_tests {
      @region.keep_record()
      if probed is :won { @last_winner = term }
    }

    if probed is :won { return :wins }
    if probed is :unsure { is_sure = false }
  }

  if not is_sure { return none }
  var cases = @blamed.map(term => Size(@terms.terms[term].case))
  cases.retain(blamed => blamed < @earlier_cases)
  cases.sort()
  cases.dedup()
  :hidden(cases)
}

// Takes the values that a search found, and pays for the walk that will check them.
pub fn Prober.adopt(edit self, start: Start, values: [(Word, u64)], edit budget: Budget) {
  @region.restart(start)
  @region.move_record(values)
  budget.spend(walk(@graph, @record()).1)
}

// A count or a tag may be tested more than once. Those tests are put together first, so that no
// time goes on boxes that are empty.
fn Prober.try_term(edit self, tests: Section) -> Probed {
  var sets = Map<u32, List<Range>>(), has_choices = false
  for i in tests.start..tests.end {
    test = @terms.tests[i]
    if not @budget.affords(test.options.size()) { return :unsure }
    if test.kind is :choice {
      has_choices = true
    } else if test.options.size() == 1 {
      if not @confine(test.scalar, @terms.ranges[test.options.start]) { return :covered }
    } else if edit sets.get(test.scalar) is some(ranges) {
      if not @budget.affords(10 * (ranges.size + test.options.size())) { return :unsure }
      ranges = in_both(ranges, @terms.ranges_of(test))
    } else {
      sets[test.scalar] = @terms.ranges_of(test)
    }
  }

  for scalar, edit ranges in sets {
    ranges.retain(range => range.overlap(@region.side(scalar)) is not none)
    if ranges.is_empty() { return :covered }
  }

  if has_choices { @try_some_options(tests) } else { @try_boxes(sets, 0) }
}

// Tries the box for each way to pick one range from each of the sets, from `next` on. Each box
// takes a probe, so this stops when those or the budget run out.
fn Prober.try_boxes(edit self, sets: Map<u32, List<Range>>, next: Size) -> Probed {
  if next == sets.size { return @probe() }
  (scalar, mark) = (sets.key_at(next), @region.mark())
  for range in sets.value_at(next) {
    @narrow(scalar, range.overlap(@region.side(scalar)) else panic("no box is empty"))

    // allow(may-not-terminate): each call has fewer sets
    probed = @try_boxes(sets, next + 1)
    if probed is :won | :unsure { return probed }
    @region.widen(mark)
  }

  :covered
}

// Only a few options of each choice are tried, so this can't show that a term is hidden.
fn Prober.try_some_options(edit self, tests: Section) -> Probed {
  mark = @region.mark()
  for skipped in 0..options_tried {
    @region.widen(mark)
    if not @confine_to_options(tests, skipped) { continue }
    probed = @probe()
    if probed is :won | :unsure { return probed }
  }

  :unsure
}

fn Prober.confine_to_options(edit self, tests: Section, skipped: Size) -> Bool {
  for i in tests.start..tests.end {
    // allow(may-not-terminate): a choice only refers to earlier terms
    if not @confine_to_option(@terms.tests[i], skipped) { return false }
  }

  true
}

// Skips some of a test's ranges or terms, and takes the next that the box has room for.
fn Prober.confine_to_option(edit self, test: Test, skipped: Size) -> Bool {
  (mark, count) = (@region.mark(), test.options.size())
  for i in 0..count {
    if @budget.is_spent() { return false }
    option = test.options.start + (skipped + i) % count
    has_room = if test.kind is :choice {
      @confine_to_options(@terms.terms[option].tests, skipped)
    } else {
      @confine(test.scalar, @terms.ranges[option])
    }

    if has_room { return true }
    @region.widen(mark)
  }

  false
}

// If the box is covered, it and the record are left as they were.
fn Prober.probe(edit self) -> Probed {
  if @budget.is_spent() or not @count.allows_another() { return :unsure }
  rival = @earlier_winner() else return :won
  (mark, first_blamed) = (@region.mark(), @blamed.size)
  @blamed.push(rival)

  // allow(may-not-terminate): each call uses up a probe
  probed = @probe_around(rival)
  if probed is :won | :unsure { return probed }
  @region.widen(mark)

  // A term that was met in one piece may cover them all.
  if probed is :covered_by(term) and @covers(term) {
    @blamed.truncate(first_blamed)
    @blamed.push(term)
    return probed
  }

  :covered
}

// Returns a term that refuses the record, or else one of an earlier case that holds for it.
fn Prober.earlier_winner(edit self) -> u32? {
  if @refused is some(refused) {
    (term, cost) = walk(refused, @record())
    @budget.spend(cost)
    if term is not none { return term }
  }

  // The last winner often still holds, and that's quicker to see than by a walk. A case that
  // waited for a later round comes before it, and mustn't be blamed on it.
  if @region.start is :kept
      and @last_winner.take() is some(term)
      and @terms.terms[term].case < @earlier_cases
      and @holds(term) {
    return term
  }

  (found, steps) = walk(@graph, @record())
  @budget.spend(steps)
  winner = try found
  if @terms.terms[winner].case < @earlier_cases { winner } else { none }
}

// Returns a record's winner, and the steps that probed it took.
fn walk(graph: Graph, record: [u8]) -> (u32?, Int) {
  (winner, loads) = graph.winner_and_loads(record)
  (winner, 5 + 3 * loads)
}

// Tries the pieces of the box that a term leaves, where the term holds for the record. It narrows
// the box as it goes, and a `covered_by` is about what's left.
fn Prober.probe_around(edit self, term: u32) -> Probed {
  tests = @terms.terms[term].tests
  for i in tests.start..tests.end {
    test = @terms.tests[i]
    if test.kind is :choice {
      // Only one option's part is cut away. The others may turn up in the pieces that are left.
      option = @option_that_holds(test) else panic("the graph and a term disagree")
      probed = @probe_around(option)
      if probed != :covered_by(option) { return probed }
    } else if @probe_outside(test) is some(probed) {
      return probed
    }

    if @budget.is_spent() { return :unsure }
  }

  :covered_by(term)
}

// Cuts away the values above and below those that pass a test. Like `cut_away`, it returns none if
// the rest of the box is still to be tried.
fn Prober.probe_outside(edit self, test: Test) -> Probed? {
  side = @region.side(test.scalar)
  inside = @passing_range(test)?.overlap(side) else panic("the graph and a term disagree")
  if inside.high < side.high {
    (above, rest) = (Range { ..side, low: inside.high + 1 }, Range { ..side, high: inside.high })
    if @cut_away(test.scalar, above, rest) is some(probed) { return probed }
  }

  if inside.low == side.low { return none }
  @cut_away(test.scalar, Range { ..side, high: inside.low - 1 }, inside)
}

// Tries a piece of a scalar's range. If that settles nothing, it narrows the scalar to the rest.
fn Prober.cut_away(edit self, scalar: u32, piece: Range, rest: Range) -> Probed? {
  mark = @region.mark()
  @narrow(scalar, piece)
  probed = @probe()
  if probed is :won | :unsure { return probed }
  @region.widen(mark)
  if probed is :covered_by(other) and @covers(other) { return probed }
  @narrow(scalar, rest)
  none
}

// Returns a range around the record's value that passes a test, or none if that value fails it.
fn Prober.passing_range(edit self, test: Test) -> Range? {
  value = @terms.word(test.scalar).fetch(@record())
  if test.options.size() <= short_set {
    @budget.spend(2 + test.options.size() / 4)
    return @terms.ranges_of(test).first_where(range => range.has(value))
  }

  @budget.spend(30)
  ranges = @long_sets.get_or_insert_by(test.options, () => joined(@terms.ranges_of(test)))
  if reaching(ranges, value) is [range, ..] and range.has(value) { range } else { none }
}

// Returns the first term of a choice that holds for the record.
fn Prober.option_that_holds(edit self, choice: Test) -> u32? {
  for option in choice.options.start..choice.options.end {
    // allow(may-not-terminate): a choice only refers to earlier terms
    if @holds(option) { return option }
  }

  none
}

fn Prober.holds(edit self, term: u32) -> Bool { @terms.tests_of(term).all(test => @passes(test)) }

fn Prober.passes(edit self, test: Test) -> Bool {
  if test.kind is :choice { return @option_that_holds(test) is not none }
  @passing_range(test) is not none
}

// Whether a term plainly holds throughout the box. This is false once the budget is spent.
fn Prober.covers(edit self, term: u32) -> Bool {
  // allow(may-not-terminate): a choice only refers to earlier terms
  @terms.tests_of(term).all(test => not @budget.is_spent() and @always_passes(test))
}

fn Prober.always_passes(edit self, test: Test) -> Bool {
  if test.kind is not :choice {
    side = @region.side(test.scalar)
    return @passing_range(test)?.overlap(side) == side
  }

  for option in test.options.start..test.options.end {
    if @covers(option) { return true }
  }

  false
}

// Returns false if that leaves the scalar no value.
fn Prober.confine(edit self, scalar: u32, range: Range) -> Bool {
  side = @region.side(scalar).overlap(range) else {
    @budget.spend(1)
    return false
  }

  @narrow(scalar, side)
  true
}

fn Prober.narrow(edit self, scalar: u32, side: Range) {
  @budget.spend(3)
  @region.narrow(scalar, side, @count.pick())
}
