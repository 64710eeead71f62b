// Chooses among ordered patterns by looking straight at a record's bytes, without decoding it.

pub module

import ./src/builder
import ./src/captures { Captures }
import ./src/coverage
import ./src/graph { Graph }
import ./src/layout as layouts
import ./src/lowering { Lowering }
import ./src/packing
import ./src/pattern as patterns
import ./src/shape
import ./src/word

pub type Layout = layouts.Layout
pub type Integer = layouts.Integer
pub type ByteOrder = word.ByteOrder
pub type Bits = layouts.Bits
pub type Record = layouts.Record
pub type Field = layouts.Field
pub type Union = layouts.Union
pub type Alternative = layouts.Alternative
pub type BadLayout = layouts.BadLayout
pub type LayoutProblem = layouts.LayoutProblem

pub type Pattern = patterns.Pattern
pub type BadPattern = patterns.BadPattern
pub type PatternProblem = patterns.PatternProblem

pub type Span = shape.Span
pub type DeadCase = coverage.DeadCase
pub type Coverage = coverage.Coverage

pub type Matcher {
  pub readonly dead_cases: List<DeadCase>,  // Exactly the cases that no record can make win.
  pub readonly coverage: Coverage,
  graph: Graph,
  captures: List<Captures>,
}

// `case` is the winning pattern's position in the list that was compiled.
pub type Match { pub readonly case: Size, matcher: read Matcher, record: [u8] }

pub data TooShort { size: Size, needed: Size }

TooShort is Shown {
  fn text(self) -> Text {
    "the record has {@size} bytes, and its layout needs {@needed}"
  }
}

// Builds the decision graph, and reports on the cases in `dead_cases` and `coverage`. Earlier cases
// win over later ones.
pub fn compile(layout: Layout, cases: [Pattern]) -> Matcher fails BadLayout | BadPattern {
  whole = shape.resolve(layout)
  var lowering = Lowering {}
  lowered = List.filled_by(cases.size, case => lowering.lower(case, cases[case], whole))
  conditions = lowered.map(case => case.condition)

  // Graphs that locate captures share their nodes with the one that picks the case.
  var lists = lowering.choices.keys()
  lists.insert(0, conditions)
  (decisions, roots) = builder.build_all(lowering.conditions, lists)
  graph = packing.pack(decisions, whole.span.size, roots[0], roots[1..])
  Matcher {
    dead_cases: coverage.find_dead_cases(edit lowering.conditions, conditions, graph),
    coverage: coverage.find_gap(edit lowering.conditions, conditions, whole, graph),
    graph,
    captures: lowered.map(case => case.captures),
  }
}

// Returns the first case that matches, if any does. Bytes past the layout's size are ignored.
pub fn Matcher.run(self, record: [u8]) -> Match? fails TooShort {
  claim fails == (record.size < @record_size())
  claim never panics
  claim terminates
  claim never allocates

  needed = @record_size()
  if record.size < needed { fail TooShort { size: record.size, needed } }
  Match { case: try @graph.winner(record), matcher: self, record }
}

pub fn Matcher.record_size(self) -> Size { @graph.record_size }

pub fn Matcher.node_count(self) -> Size { @graph.nodes.size }

// Returns where a capture is, or none if the winning case has no capture of that name.
pub fn Match.capture(self, name: Str) -> Span? {
  @capture_at(try @matcher.captures[@case].position(name))
}

// This is faster than asking by name. Captures are numbered in the order that the pattern first
// names them.
pub fn Match.capture_at(self, index: Size) -> Span {
  require index < @capture_count()

  @matcher.captures[@case].value_at(index).locate(@matcher.graph, @record)
}

pub fn Match.capture_count(self) -> Size { @matcher.captures[@case].size }
