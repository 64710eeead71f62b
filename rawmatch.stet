// Chooses among ordered patterns by looking straight at a record's bytes, without decoding it.

pub module

import ./src/builder { Builder, Row }
import ./src/decisions { Target }
import ./src/graph { Graph, Link }
import ./src/layout as layouts
import ./src/lowering
import ./src/packing
import ./src/pattern as patterns
import ./src/shape
import ./src/word

pub type Layout = layouts.Layout
pub type Integer = layouts.Integer
pub type ByteOrder = word.ByteOrder
pub type Bits = layouts.Bits
pub type Record = layouts.Record
pub type Field = layouts.Field
pub type Union = layouts.Union
pub type Alternative = layouts.Alternative
pub type BadLayout = layouts.BadLayout
pub type LayoutProblem = layouts.LayoutProblem

pub type Pattern = patterns.Pattern
pub type BadPattern = patterns.BadPattern
pub type PatternProblem = patterns.PatternProblem

pub type Matcher { pub readonly record_size: Size, graph: Graph, root: Link }

// `case` is the winning pattern's position in the list that was compiled.
pub type Match { pub readonly case: Size }

pub data TooShort { size: Size, needed: Size }

TooShort is Shown {
  fn text(self) -> Text {
    "the record has {@size} bytes, and its layout needs {@needed}"
  }
}

pub fn compile(layout: Layout, cases: [Pattern]) -> Matcher fails BadLayout | BadPattern {
  whole = shape.resolve(layout)
  var builder = Builder.new(), rows = List<Row>()
  for case, pattern in cases {
    condition = lowering.lower(edit builder.conditions, case, pattern, whole)
    rows.push(Row { condition, target: Target { answer: case } })
  }

  root = builder.first_of(rows, Target {})
  (graph, links) = packing.pack(builder.decisions, [root])
  Matcher { record_size: whole.span.size, graph, root: links[0] }
}

// Returns the first case that matches, if any does. Bytes past the layout's size are ignored.
pub fn Matcher.run(self, record: [u8]) -> Match? fails TooShort {
  if record.size < @record_size { fail TooShort { size: record.size, needed: @record_size } }
  Match { case: try @graph.walk(@root, record) }
}

pub fn Matcher.node_count(self) -> Size { @graph.nodes.size }
