// The reports on a sequence count only the records that a run accepts.

import rawmatch { Arm, Counted, DeadCase, Layout, Part, Pattern, compile }
import /support/shorthand { big, field, selected_by }
import /tests/helpers/protocols { many_counted, packet }

fn ihl(low: Int, high: Int) -> Pattern { field("header", field("ihl", :between(low, high))) }

fn packet_cases(highest_ihl: Int) -> List<Pattern> {
  [
    field("header", field("protocol", :equals(6))),
    field("transport", :alternative("tcp", field("port", :equals(22)))),
    ihl(0, 4),
    :fields([("header", field("ihl", :equals(5))), ("options", :starts_with([1]))]),
    :fields([
      ("header", field("protocol", :equals(17))),
      ("transport", :alternative("tcp", :anything)),
    ]),
    ihl(5, highest_ihl),
  ]
}

test "a length or a tag is also a field" {
  matcher = compile(packet(), packet_cases(15))
  expect matcher.dead_cases.map(dead => dead.case) == [1, 2, 3, 4]
  expect matcher.dead_cases[0].hidden_by.has(0)
  expect matcher.undecided_cases == [] and matcher.coverage is :complete
}

test "an example is an accepted record, with no bytes to spare" {
  expect compile(packet(), packet_cases(14)).coverage is :unhandled(example)
    and example.size == 68
    and example[0] & 15 == 15
    and example[9] == 17
}

test "a layout that accepts nothing leaves nothing to handle" {
  impossible: Layout = :sequence([
    Part("n", big(1)),
    Part("b", :counted(Counted { count: ["n"], unit: 4, plus: -2, greatest: 1 })),
  ])

  matcher = compile(impossible, [:anything])
  expect matcher.dead_cases == [DeadCase { case: 0, hidden_by: [] }]
  expect matcher.coverage is :complete

  arms: List<Arm> = [Arm("bad", 0, impossible), Arm("good", 1)]
  outer: Layout = :sequence([Part("kind", big(1)), Part("body", selected_by("kind", arms))])
  expect compile(outer, [field("kind", :between(1, 255))]).coverage is :complete
}

test "a count can serve 32 parts" {
  cases = List.filled_by(32, i => field("b{i}", :starts_with([1])))
  matcher = compile(many_counted(32), cases + [field("n", :between(0, 254))])
  expect matcher.dead_cases == [] and matcher.undecided_cases == []
  expect matcher.coverage is :unhandled(example) and example.size == 1 + 32 * 255
}
