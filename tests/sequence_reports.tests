// The reports on records of varying length.

import random
import rawmatch { Arm, Counted, DeadCase, Layout, Part, Pattern, compile }
import /support/shorthand { big, counted_by, field, selected_by, three_blobs }
import /tests/generators/generator { Generator }
import /tests/generators/sequences { sequence }
import /tests/helpers/checks { expect_exact }
import /tests/helpers/protocols { many_counted, packet }
import /tests/models/sequence_model { every_accepted, parse }

fn ihl(low: Int, high: Int) -> Pattern { field("header", field("ihl", :between(low, high))) }

fn packet_cases(highest_ihl: Int) -> List<Pattern> {
  [
    field("header", field("protocol", :equals(6))),
    field("transport", :alternative("tcp", field("port", :equals(22)))),
    ihl(0, 4),
    :fields([("header", field("ihl", :equals(5))), ("options", :starts_with([1]))]),
    :fields([
      ("header", field("protocol", :equals(17))),
      ("transport", :alternative("tcp", :anything)),
    ]),
    ihl(5, highest_ihl),
  ]
}

test "a length or a tag is also a field" {
  matcher = compile(packet(), packet_cases(15))
  expect matcher.dead_cases.map(dead => dead.case) == [1, 2, 3, 4]
  expect matcher.dead_cases[0].hidden_by.has(0)
  expect matcher.undecided_cases == [] and matcher.coverage is :complete
}

test "an example is an accepted record, with no bytes to spare" {
  expect compile(packet(), packet_cases(14)).coverage is :unhandled(example)
    and example.size == 68
    and example[0] & 15 == 15
    and example[9] == 17
}

test "a layout that accepts nothing leaves nothing to handle" {
  impossible: Layout = :sequence([
    Part("n", big(1)),
    Part("b", :counted(Counted { count: ["n"], unit: 4, plus: -2, greatest: 1 })),
  ])

  matcher = compile(impossible, [:anything])
  expect matcher.dead_cases == [DeadCase { case: 0, hidden_by: [] }]
  expect matcher.coverage is :complete

  arms: List<Arm> = [Arm("bad", 0, impossible), Arm("good", 1)]
  outer: Layout = :sequence([Part("kind", big(1)), Part("body", selected_by("kind", arms))])
  expect compile(outer, [field("kind", :between(1, 255))]).coverage is :complete
}

test "a count can serve 32 parts" {
  cases = List.filled_by(32, i => field("b{i}", :starts_with([1])))
  matcher = compile(many_counted(32), cases + [field("n", :between(0, 254))])
  expect matcher.dead_cases == [] and matcher.undecided_cases == []
  expect matcher.coverage is :unhandled(example) and example.size == 1 + 32 * 255
}

test "hundreds of prefixes for parts that can be very long are all decided" {
  var rng = random.new(1)
  cases = List.filled_by(800, _ => {
    Pattern.fields(List.filled_by(3, i => ("b{i}", :starts_with(rng.bytes(4)))))
  })

  matcher = compile(three_blobs(), cases)
  expect matcher.dead_cases == [] and matcher.undecided_cases == []
  expect matcher.coverage is :unhandled(example) and example.size < 100
}

fn counts(name: Str, low: i128, high: i128) -> Pattern { field(name, :between(low, high)) }

test "an example is short unless it has to be long" {
  short_but_for_one: Pattern = :fields([("n0", :between(0, 1 << 26)), ("n1", :equals(0))])
  expect compile(three_blobs(), [short_but_for_one]).coverage is :unhandled(example)
    and example.size < 1 << 16

  // Only a long first part, or a far longer second one, gets past this.
  cases: List<Pattern> = [:fields([("n1", :between(0, 1 << 26)), ("n0", :between(0, 19_999))])]
  expect compile(three_blobs(), cases).coverage is :unhandled(long) and long.size == 24 + 160_000
}

test "a short record with an unknown tag doesn't stand in for a long one without" {
  layout: Layout = :sequence([
    Part("n", big(4)),
    Part("b", counted_by("n", 1 << 30)),
    Part("kind", big(1)),
    Part("body", selected_by("kind", [Arm("only", 1)])),
  ])

  case: Pattern = :fields([("n", :between(0, 99_999)), ("kind", :equals(1))])
  expect compile(layout, [case]).coverage is :unhandled(example) and example.size == 100_005
}

test "an example that's too long for the limit leaves the coverage undecided" {
  layout: Layout = :sequence([Part("n", big(8)), Part("b", counted_by("n", Size.largest()))])
  matcher = compile(layout, [counts("n", 0, 1 << 50)])
  expect matcher.coverage is :undecided and matcher.undecided_cases == []
  expect compile(layout, [counts("n", 0, 999_999)], limit: :steps(100_000)).coverage is :undecided
  expect compile(layout, [counts("n", 0, 999_999)], limit: :steps(200_000)).coverage
    is :unhandled(_)
}

test "the reports on small sequences are exact" (seed: Int) {
  var generator = Generator(seed, 0, :narrow)
  layout = sequence(edit generator, generator.rng.between(1, 2))
  records = every_accepted(layout, 600) else return
  expect_exact(layout, generator.cases(layout).first_items(12), records)
}

test "a limit leaves a sequence's reports undecided, and never wrong" (seed: Int) {
  var generator = Generator(seed, 0, :wide)
  layout = sequence(edit generator)
  cases = generator.cases(layout)
  exact = compile(layout, cases, limit: :unlimited)
  for steps in [generator.rng.below(1000), generator.rng.below(100_000), rawmatch.usual_steps] {
    matcher = compile(layout, cases, limit: :steps(steps))
    expect matcher.dead_cases.map(dead => dead.case)
      == exact.dead_cases
        .map(dead => dead.case)
        .filter(case => not matcher.undecided_cases.has(case))
    if matcher.coverage is :complete { expect exact.coverage is :complete }
    example = matcher.coverage.example() else continue
    tree = parse(layout, example)
    expect tree.span.size == example.size and not cases.any(case => tree.matches(case, example))
    expect tree.has_unknown_tag(example) == (matcher.coverage is :unknown_tags_only(_))
  }
}
