import /support/shorthand { byte_fields }
import /tests/generators/generator { Generator }
import /tests/generators/untagged
import /tests/models/model
import ./lowering { lower }
import ./pattern { Pattern }
import ./readable { Flat }

test "a panel finds the first term that holds" (seed: Int, size: LaneCount) {
  var generator = Generator(seed, 0, :wide), maker = PanelMaker()
  layout = untagged.layout()
  cases = untagged.cases(edit generator.rng, size, 1)
  lanes = List.filled_by(size, term => Lane { term: u32(term), way: 0 })
  terms = lower(layout, cases).out
  panel = maker.add(terms, lanes)
  _ = maker.add(terms, lanes.reversed())  // The first panel's vectors read on into this one.
  panels = maker.finish(layout.size())
  for _ in 0..50 {
    record = generator.record(layout, cases)
    expect panels.first_passing(panel, Flat(record))
      == (model.first_match(layout, cases, record) else size)
  }
}

test "neighboring constants are compared eight bytes at a time" {
  count = each(1..=33)
  pattern: Pattern = :fields(List.filled_by(count, i => ("f{i}", Pattern.equals(i))).reversed())
  var maker = PanelMaker()
  panel = maker.add(lower(byte_fields(count), [pattern]).out, [Lane { term: 0, way: 0 }])
  expect maker.column_count == count.ceil_div(8) and panel.rounds.size() == count.ceil_div(16)
}
