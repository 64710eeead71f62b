// Chooses among ordered patterns by looking straight at a record's bytes, without decoding it.

pub module

import ./src/assembly { graph_with_captures }
import ./src/builder
import ./src/captures as capturing { Capture, Captures, Place }
import ./src/decoding
import ./src/graph { Graph, Link, no_term }
import ./src/layout as layouts
import ./src/lowering { no_record }
import ./src/meaning { extra_bytes_are_ignored, first_match, matches, same_fields_match_first }
import ./src/merging { merged }
import ./src/pattern as patterns
import ./src/placement { Placed, Placement }
import ./src/readable { Readable }
import ./src/reports { Reports }
import ./src/route { Extent, Outcome, Route, agree, only_own_bytes_count }
import ./src/shape { Shape }
import ./src/terms as term_lists { Terms }
import ./src/validation
import ./src/view as views { View }
import ./src/word { padded }

pub type Layout = layouts.Layout
pub type Integer = layouts.Integer
pub type ByteOrder = word.ByteOrder
pub type Bits = layouts.Bits
pub type Record = layouts.Record
pub type Field = layouts.Field
pub type Union = layouts.Union
pub type Alternative = layouts.Alternative
pub type Part = layouts.Part
pub type Counted = layouts.Counted
pub type Selected = layouts.Selected
pub type Arm = layouts.Arm
pub type BadLayout = layouts.BadLayout
pub type LayoutProblem = layouts.LayoutProblem

pub type Pattern = patterns.Pattern
pub type BadPattern = patterns.BadPattern
pub type PatternProblem = patterns.PatternProblem

pub type TooShort = route.TooShort
pub type Malformed = route.Malformed

pub type Span = capturing.Span
pub type DeadCase = reports.DeadCase
pub type Coverage = reports.Coverage
pub type ReportLimit = reports.ReportLimit

// The steps that the reports get by default, before more are added for a long list.
pub const usual_steps = reports.usual_steps

pub type Matcher {
  pub readonly dead_cases: List<DeadCase>,  // No record can make these win.
  // These weren't settled. A case in neither list can win.
  pub readonly undecided_cases: List<Size>,
  pub readonly coverage: Coverage,
  graph: Graph,
  captures: Captures,
  sequence: Sequence? = none,
}
  where captures.record_size == graph.record_size,
    sequence is not some(own)
      or own.placement.slot_of.size == graph.panels.reach == graph.record_size,
    captures.choosers.size == graph.choosers.size,
    every link in graph.links {
      link.captures.start <= link.captures.end <= captures.all.size
    }

// A sequence's graph and captures are those of its view.
type Sequence { route: Route, placement: Placement }

pub type Match {
  pub readonly case: Size,  // The winning pattern's position in the list that was compiled.
  pub readonly size: Size,  // Where the record ends, and so where the next one starts.
  captures: [Capture],
  matcher: read Matcher,
  record: [u8],
  placed: Placed? = none,
}
  claim @size <= @record.size
  claim if @placed is some(placed) {
    placed.record.size == @size
      and placed.size() == @matcher.graph.panels.reach == @matcher.graph.record_size
  } else {
    @size == @matcher.graph.record_size
  }
  claim every capture in @captures {
    capture.name < @matcher.captures.names.size and @matcher.captures.can_locate(capture.place)
  }

// Builds the decision graph, and reports on the cases in `dead_cases`, `undecided_cases` and
// `coverage`. Earlier cases win over later ones. `limit` bounds the work of the reports, and
// doesn't affect the graph.
//
// The claims about the winner and the example are for layouts of fixed size.
//
// Leave `record` out, unless you're writing a proof. It isn't compiled, so the Matcher is the same
// whatever it is, and what's claimed of that record is true of them all.
pub fn compile(
  layout: Layout,
  cases: [Pattern],
  record: ProofOnly<List<u8>> = no_record(),
  limit: ReportLimit = :usual,
) -> Matcher fails BadLayout | BadPattern {
  claim if succeeds {
    result.record_size() == layout.size() and result.is_fixed() == layout.is_fixed()
  }

  // The first pattern that matches wins.
  claim if succeeds and layout.is_fixed() and record.size >= layout.size() {
    result.winner(record) == first_match(layout, cases, record)
  }

  // An example matches no pattern. This rests on a check at the end, and not on the search.
  claim if succeeds
      and layout.is_fixed()
      and result.coverage is :unhandled(example) | :unknown_tags_only(example) {
    example.size == layout.size()
      and every pattern in cases { not matches(layout, 0, pattern, example) }
  }

  // With no limit, nothing is undecided, and with no reports, everything is.
  claim if succeeds { result.has_reports_for(limit, cases.size) }

  if not layout.is_fixed() { return compile_sequence(layout, cases, limit) }
  validation.validate(layout)
  var lowered = lowering.lower(layout, cases, record)
  terms = lowered.out
  (graph, captures) = graph_with_captures(terms, layout.size())
  spec best = graph.best(graph.root, terms.subject)
  proof first_term_is_first_case(terms, layout, cases, best.term)
  proof if record.size >= layout.size() {
    extra_bytes_are_ignored(layout, 0, record, terms.subject)
    same_fields_match_first(layout, cases, record, terms.subject)
    prove padded(record, 0) == terms.subject
  }

  Reports { dead_cases, undecided_cases, coverage } =
    reports.on_fixed(layout, edit lowered, graph, limit)
  if coverage.example() is some(example)
      and (example.size != layout.size() or decoding.any_matches(layout, cases, example)) {
    panic("the example of an unhandled record matches a pattern")
  }

  Matcher { dead_cases, undecided_cases, coverage, graph, captures }
}

fn compile_sequence(layout: Layout, cases: [Pattern], limit: ReportLimit) -> Matcher
    fails BadLayout | BadPattern {
  claim if succeeds {
    not result.is_fixed() and result.has_reports_for(limit, cases.size)
  }

  shape = Shape.of(layout)
  view = View(shape, cases)
  validation.validate(view.layout, :allowed) catch _ { panic("a good layout has a good view") }
  var lowered = lowering.lower(view.layout, view.cases)
  (graph, captures) = graph_with_captures(merged(lowered.out), view.layout.size())

  Reports { dead_cases, undecided_cases, coverage } =
    reports.on_sequence(shape, view, edit lowered, graph, limit)
  sequence = Sequence { route: Route(shape), placement: take view.placement }
  matcher = Matcher { dead_cases, undecided_cases, coverage, graph, captures, sequence }
  if matcher.coverage.example() is some(example) and not matcher.leaves_unhandled(example) {
    panic("the example of an unhandled record is refused, too long or handled")
  }

  matcher
}

pub spec fn Matcher.has_reports_for(self, limit: ReportLimit, case_count: Int) -> Bool {
  match limit {
    :unlimited => @undecided_cases.is_empty() and @coverage is not :undecided
    :no_reports => @dead_cases.is_empty()
      and @coverage is :undecided
      and @undecided_cases.size == case_count
      and every i, case in @undecided_cases { case == i }
    :usual | :steps(_) => true
  }
}

fn Matcher.leaves_unhandled(self, record: [u8]) -> Bool {
  (@size_of(record) == record.size and @run(record) is none) catch _ { false }
}

proof fn first_term_is_first_case(terms: Terms, layout: Layout, cases: [Pattern], term: u32) {
  require lowering.stand_for(terms, layout, cases), builder.is_first(terms, terms.cases, term)
  claim first_match(layout, cases, terms.subject)
    == if term == no_term { none } else { Int(terms.terms[term].case) }
}

pub spec fn Matcher.is_fixed(self) -> Bool { @sequence is none }

// The case that `run` gives a record of fixed size.
pub spec fn Matcher.winner(self, record: [u8]) -> Int? {
  link = @graph.best(@graph.root, padded(record, 0))
  if link.term == no_term { none } else { Int(link.case) }
}

// Whether a sequence's record is accepted and where its parts are, or else how it fails.
spec fn Matcher.outcome(self, record: [u8]) -> Outcome? { (try @sequence).route.outcome(record) }

internal proof fn Matcher.reads_only_own_bytes(self, record: [u8], other: [u8]) {
  claim if @outcome(record) is some(:accepted(extent)) and agree(record, other, extent.size) {
    @outcome(other) == if other.size < extent.size { Outcome.too_short } else { :accepted(extent) }
  }

  if @sequence is some(sequence) { only_own_bytes_count(sequence.route, record, other) }
}

// Returns the first case that matches, if any does. Bytes past the record's end are ignored.
pub inline fn Matcher.run(self, record: [u8]) -> Match? fails TooShort | Malformed {
  claim if @is_fixed() { fails == (record.size < @record_size()) }
  claim if @is_fixed() and fails { fails TooShort }
  claim if @is_fixed() and succeeds and result is some(found) { found.size == @record_size() }
  claim if @is_fixed() and succeeds { result?.case == @winner(record) }
  claim if succeeds and result is some(found) { found.size <= record.size }
  claim never panics
  claim terminates
  claim never allocates

  if @sequence is some(sequence) { return @run_sequence(sequence, record) }
  size = @size_of(record)
  link: read Link = @graph.links[@graph.winning_link(record)]
  if link.term == no_term { return none }
  Match { case: link.case, size, captures: link.captures.of(@captures.all), matcher: self, record }
}

inline fn Matcher.run_sequence(self, sequence: Sequence, record: [u8]) -> Match?
    fails TooShort | Malformed {
  proved require @sequence is some(own) and identical(own, sequence)

  Extent { size, starts } = sequence.route.follow(record)
  placed = Placed { placement: sequence.placement, record: record[..size], starts }
  link: read Link = @graph.links[@graph.walk_over(@graph.root, placed)]
  if link.term == no_term { return none }
  captures = link.captures.of(@captures.all)
  Match { case: link.case, size, captures, matcher: self, record: placed.record, placed }
}

// Returns where a record ends, whether or not any case matches it. It fails just as `run` does.
pub inline fn Matcher.size_of(self, record: [u8]) -> Size fails TooShort | Malformed {
  claim if succeeds { result <= record.size }
  claim never panics
  claim terminates
  claim never allocates

  if @sequence is some(sequence) { return sequence.route.follow(record).size }
  needed = @graph.record_size
  if record.size < needed { fail TooShort { size: record.size, needed } }
  needed
}

// Returns the size of a fixed layout. A sequence has none, and gives 0, so use `size_of` for that.
pub fn Matcher.record_size(self) -> Size {
  if @sequence is none { @graph.record_size } else { 0 }
}

// Counts the places where the graph loads part of a record and tests it.
pub fn Matcher.node_count(self) -> Size { @graph.load_count }

// Returns where a capture is, or none if the winning case has no capture of that name.
pub inline fn Match.capture(self, name: Str) -> Span? {
  claim if result is some(span) { span.offset + span.size <= @size }
  claim never panics
  claim terminates
  claim never allocates

  names = @matcher.captures.names
  @capture_at(try @captures.find_where(capture => names[capture.name] == name))
}

// This is faster than asking by name. Captures are numbered in the order that the pattern first
// names them.
pub fn Match.capture_at(self, index: Size) -> Span {
  require index < @capture_count()
  claim result.offset + result.size <= @size
  claim never panics
  claim terminates
  claim never allocates

  place = @captures[index].place
  if @placed is some(placed) { return @matcher.locate(place, placed) }
  @matcher.captures.locate(place, @matcher.graph, @record, none)
}

// A `simd fn` is never inlined, which keeps this out of a loop over records of fixed size.
simd fn Matcher.locate(self, place: Place, placed: Placed) -> Span {
  proved require @captures.can_locate(place),
    placed.size() == @graph.panels.reach == @graph.record_size
  claim result.offset + result.size <= placed.record.size

  placed.locate(@captures.locate(place, @graph, placed.record, placed))
}

pub fn Match.capture_count(self) -> Size { @captures.size }
