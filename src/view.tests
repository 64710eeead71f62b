import /support/shorthand { field, three_blobs }
import /tests/generators/generator { Generator, Widths }
import /tests/generators/sequences { accepted_records, sequence }
import /tests/helpers/protocols { packet, publication }
import /tests/models/model
import /tests/models/sequence_model
import ./placement { Placed }
import ./route { Route }

test "a record's view matches and captures what the record does" (seed: Int, widths: Widths) {
  var generator = Generator(seed, 0, widths)
  layout = sequence(edit generator)
  (shape, cases) = (Shape.of(layout), generator.cases(layout).first_items(8).list())
  (view, route) = (View(shape, cases), Route(shape))
  for record in accepted_records(edit generator, layout, cases, 5) {
    (extent, tree) = (route.follow(record), sequence_model.parse(layout, record))
    placed = Placed {
      placement: view.placement,
      record: record[..extent.size],
      starts: extent.starts,
    }

    bytes = List.filled_by(placed.size(), offset => placed.byte_at(offset))
    for offset in 0..=bytes.size - word_size {
      expect placed.word_at(offset) == bytes.load_le64(offset)
    }

    for case, pattern in view.cases {
      expect model.matches(view.layout, 0, pattern, bytes) == tree.matches(cases[case], record)
      if not tree.matches(cases[case], record) { continue }
      found = model.captures(view.layout, 0, pattern, bytes)
      expect found.map(((name, span)) => (name, placed.locate(span)))
        == tree.captures(cases[case], record)
    }
  }
}

test "a view has room for the longest prefix, and not for the greatest length" {
  shape = Shape.of(three_blobs())
  bare = View(shape, []).layout.size()
  expect bare < 100
  expect View(shape, [field("b1", :starts_with([1, 2, 3]))]).layout.size() == bare + 3
}

test "counted bytes take prefixes up to their greatest length, and no constants or fields" {
  shape = Shape.of(publication())
  _ = View(shape, [field("topic", :starts_with(List.filled(1000, u8(7))))])
  expect View(shape, [
    :anything,
    field("topic", :starts_with(List.filled(1001, u8(7)))),
  ]) fails BadPattern { case: 1, path: ".topic", problem: :out_of_range }
  expect View(Shape.of(packet()), [
    field("options", each(:equals(0), field("count", :anything))),
  ]) fails BadPattern { case: 0, path: ".options", problem: :wrong_kind }
}
