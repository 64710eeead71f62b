import /support/shorthand { byte_fields, field, in_order, side_by_side }
import /tests/helpers/layouts { any_is_one }
import ./layout { Alternative, Field, Record, Union }

fn term_count(layout: Layout, pattern: Pattern) -> Int {
  lower(layout, [pattern]).out.cases[0].size()
}

test "choices among one field's values make one test" {
  inner = field("f0", :one_of([:equals(1), :equals(5), :equals(9)]))
  outer: Pattern = :one_of([1, 5, 9].map(n => field("f0", :equals(n))))
  layout = byte_fields(2)
  terms = lower(layout, [each(inner, outer)]).out
  [test] = terms.tests_of(terms.cases[0].start) else panic("there's one test")
  expect terms.cases[0].size() == 1 and terms.ranges_of(test).map(range => range.low) == [1, 5, 9]
}

test "alternatives make one term if their contents lie in the same place" {
  alternatives = [("a", 1), ("b", 1), ("c", 2)].map(((name, offset)) => Alternative {
    name,
    tag: name[0],
    offset,
    layout: byte_fields(1),
  })

  layout: Layout = :union(Union { size: 3, tag: Integer { size: 1 }, alternatives })
  seven = field("f0", :equals(7))
  expect term_count(layout, :one_of([:alternative("a", seven), :alternative("b", seven)])) == 1
  expect term_count(layout, :one_of([:alternative("a", seven), :alternative("c", seven)])) == 2
}

test "choices are multiplied out only while they're few" {
  (count, expected) = each((1, 2), (6, 64), (7, 1), (70, 1))
  fields = List.filled_by(count, i => Field("p{i}", 2 * i, byte_fields(2)))
  either: Pattern = :one_of([field("f0", :equals(0)), field("f1", :equals(0))])
  pattern: Pattern = :fields(fields.map(pair => (pair.name, either)))
  expect term_count(:record(Record { size: 2 * count, fields }), pattern) == expected
}

test "a long list of values isn't copied for each option of a choice beside it" {
  (count, expected) = each((10, 20), (1000, 1))
  values: Pattern = :one_of(List.filled_by(count, i => :equals(7 * i)))
  layout = side_by_side([:integer(Integer { size: 4 }), byte_fields(20)])
  expect term_count(layout, in_order([values, any_is_one(20)])) == expected
}

test "many cases get fewer copies of ranges than of constants" {
  (width, expected) = each((0, 40), (1, 1))
  values: Pattern = :one_of(List.filled_by(1000, i => :between(7 * i, 7 * i + width)))
  layout = side_by_side([:integer(Integer { size: 4 }), byte_fields(40)])
  terms = lower(layout, List.filled(100, in_order([values, any_is_one(40)]))).out
  expect terms.cases.all(own => own.size() == expected)
}

test "a choice of short samples is one set, so a wide choice beside it is still multiplied out" {
  samples: Pattern = :one_of(List.filled_by(5, i => :same_as([1, u8(7 * i)])))
  part: Layout = each(:integer(Integer { size: 2 }), :bytes(2))
  expect term_count(side_by_side([part, byte_fields(70)]), in_order([samples, any_is_one(70)]))
    == 70
}
