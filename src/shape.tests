import /support/shorthand { big, counted_by, selected_by }
import /tests/helpers/layouts { message }
import /tests/helpers/protocols { many_counted, packet, request }
import ./layout { Alternative, Arm, Field, LayoutProblem, Record, Union }

fn fault(layout: Layout) -> (Text, LayoutProblem)? {
  _ = Shape.of(layout) catch e { return (e.path, e.problem) }
  none
}

// The first part is named a, and the second b.
fn pair(first: Layout, second: Layout) -> Layout {
  :sequence([Part("a", first), Part("b", second)])
}

fn counted_at(count: List<Text>) -> Layout { :counted(Counted { count, greatest: 9 }) }

test "a part is at a fixed offset from the end of the last one that varies" {
  :sequence(parts) = Shape.of(packet()).form else panic("it's a sequence")
  expect parts["options"].start == Spot { slot: 0, offset: 20 }
  expect parts["transport"].start == Spot { slot: 1, offset: 0 }
  expect parts["transport"].form is :selected(tag, _, _) and tag.spot == Spot { slot: 0, offset: 9 }
  expect Shape.of(request()).end == Spot { slot: 2, offset: 2 }
}

test "a length or a tag comes from an earlier integer, or a field of a record at any depth" {
  inner: Layout = :record(Record { size: 7, fields: [Field("inner", 1, message())] })
  expect fault(pair(inner, counted_at(["a", "inner", "version"]))) is none

  missing = (".b", LayoutProblem.no_such_integer)
  expect fault(:sequence([Part("b", counted_by("later", 9)), Part("later", big(1))])) == missing
  expect fault(pair(message(), counted_at(["a", "body", "move", "x"]))) == missing
  expect fault(pair(big(1), selected_by("nothing", [Arm("only", 1)]))) == missing
  expect fault(pair(big(1), counted_at(each([], ["b"], ["a", "a"])))) == missing
  expect fault(pair(each(:bytes(1), message()), counted_by("a", 9))) == missing
}

test "a length can't come from another sequence" {
  expect fault(pair(request(), counted_at(["a", "kind"]))) == (".b", :no_such_integer)
  nested: Layout = :sequence([Part("c", counted_by("a", 9))])
  expect fault(pair(big(1), nested)) == (".b.c", :no_such_integer)
}

test "a count is unsigned, and its unit is at least 1" {
  signed: Layout = :integer(Integer { size: 1, is_signed: true })
  expect fault(pair(signed, counted_by("a", 9))) == (".b", :signed_count)
  expect fault(pair(signed, selected_by("a", [Arm("only", -1)]))) is none
  expect fault(pair(big(1), :counted(Counted { count: ["a"], unit: 0, greatest: 9 })))
    == (".b", :zero_unit)
}

test "a layout of fixed size can't hold a sequence" {
  record: Layout = :record(Record { size: 99, fields: [Field("inner", 0, request())] })
  expect fault(record) == (".inner", :sequence_in_fixed)
  expect fault(pair(big(1), record)) == (".b.inner", :sequence_in_fixed)
  alternatives: List<Alternative> = [Alternative { name: "x", tag: 0, layout: :sequence([]) }]
  expect fault(:union(Union { size: 9, tag: Integer { size: 1 }, alternatives }))
    == (".x", :sequence_in_fixed)
}

test "counted bytes and selected unions are only parts of a sequence" {
  loose = each(counted_by("a", 9), selected_by("a", [Arm("only", 1)]))
  expect fault(loose) == ("", :outside_sequence)
  expect fault(pair(big(1), selected_by("a", [Arm("x", 1, loose)]))) == (".b.x", :outside_sequence)
}

test "names and tags have to tell a sequence's parts and arms apart" {
  expect fault(:sequence([Part("a", big(1)), Part("a", big(1))])) == (".a", :repeated_name)
  for (second, problem) in [
    (Arm("x", 2), LayoutProblem.repeated_name),
    (Arm("y", 1), LayoutProblem.repeated_tag),
    (Arm("y", 256), LayoutProblem.tag_out_of_range),
    (Arm("y", 2, big(9)), LayoutProblem.bad_integer_size),
  ] {
    expect fault(pair(big(1), selected_by("a", [Arm("x", 1), second])))
      == (".b.{second.name}", problem)
  }

  expect fault(pair(big(1), selected_by("a", []))) == (".b", :no_alternatives)
}

test "only what one record can have counts toward the 32 parts that vary" {
  expect fault(many_counted(32)) is none
  expect fault(many_counted(33)) == (".b32", :too_many_varying)
  arms = List.filled_by(5, i => Arm("a{i}", i, many_counted(31)))
  expect fault(pair(big(1), selected_by("a", arms))) is none

  second_tag = each(1, 2)
  found = fault(:sequence([
    Part("kind", big(1)),
    Part("first", selected_by("kind", [Arm("x", 1, many_counted(30))])),
    Part("second", selected_by("kind", [Arm("y", second_tag, many_counted(30))])),
  ]))
  expect found?.1 == if second_tag == 1 { LayoutProblem.too_many_varying } else { none }
}
