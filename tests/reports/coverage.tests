// The coverage says whether some record is unhandled, and its example matches no pattern.

import rawmatch { Alternative, Arm, Integer, Layout, Part, Pattern, Union, compile }
import /support/shorthand { big, byte, counted_by, field, selected_by, three_blobs }
import /tests/generators/generator { Generator, Widths, rounds }
import /tests/helpers/checks { answer, hex }
import /tests/helpers/layouts { body, message, versions }
import /tests/models/model

test "the one value that's left out is found" {
  most: Pattern = :one_of([:between(0, 76), :between(78, 255)])
  matcher = compile(message(), [
    body("stop"),
    body("say"),
    body("move", field("y", most)),
    versions(0, 254),
  ])
  expect matcher.coverage == :unhandled([255, 2, 0, 0, 77, 0])
}

test "unknown tags are told apart from a forgotten alternative" {
  expect compile(message(), [body("stop"), body("move")]).coverage == :unhandled([0, 3, 0, 0, 0, 0])
  every_alternative = compile(message(), [body("stop"), body("move"), body("say")])
  expect every_alternative.coverage == :unknown_tags_only([0, 0, 0, 0, 0, 0])
  expect compile(message(), [versions(0, 9), versions(10, 255)]).coverage == :complete
}

test "a forgotten alternative is found among many" {
  alternatives = List.filled_by(40, i => Alternative { name: "a{i}", tag: i })
  layout: Layout = :union(Union { size: 1, tag: Integer { size: 1 }, alternatives })
  forgotten = each(0, 1, 20, 39)
  handled = alternatives.filter(each => each.tag != forgotten)
  cases = handled.map(each => Pattern.alternative(each.name, :anything))
  expect compile(layout, cases).coverage == :unhandled([u8(forgotten)])
}

test "an unhandled example matches no pattern" (seed: Int, widths: Widths) {
  for round in 0..rounds {
    var generator = Generator(seed, round, widths)
    layout = generator.layout()
    cases = generator.cases(layout)
    coverage = compile(layout, cases).coverage
    example = coverage.example() else continue
    expect example.size == layout.size() and model.first_match(layout, cases, example) is none
    expect model.has_unknown_tag(layout, 0, example) == (coverage is :unknown_tags_only(_))
  }
}

test "an example is short unless it has to be long" {
  short_but_for_one: Pattern = :fields([("n0", :between(0, 1 << 26)), ("n1", :equals(0))])
  expect compile(three_blobs(), [short_but_for_one]).coverage is :unhandled(example)
    and example.size < 1 << 16

  // Only a long first part, or a far longer second one, gets past this.
  cases: List<Pattern> = [:fields([("n1", :between(0, 1 << 26)), ("n0", :between(0, 19_999))])]
  expect compile(three_blobs(), cases).coverage is :unhandled(long) and long.size == 24 + 160_000
}

test "a short record with an unknown tag doesn't stand in for a long one without" {
  layout: Layout = :sequence([
    Part("n", big(4)),
    Part("b", counted_by("n", 1 << 30)),
    Part("kind", big(1)),
    Part("body", selected_by("kind", [Arm("only", 1)])),
  ])

  case: Pattern = :fields([("n", :between(0, 99_999)), ("kind", :equals(1))])
  expect compile(layout, [case]).coverage is :unhandled(example) and example.size == 100_005
}

test "an optional part hides a missing handler, unless it has an empty arm for the other kind" {
  has_empty_arms = each(false, true)
  var request: List<Arm> = [Arm("request", 1, big(2))], reply: List<Arm> = [Arm("reply", 2, big(2))]
  if has_empty_arms {
    request.push(Arm("absent", 2))
    reply.push(Arm("absent", 1))
  }

  layout: Layout = :sequence([
    Part("kind", byte),
    Part("request", selected_by("kind", request)),
    Part("reply", selected_by("kind", reply)),
  ])

  matcher = compile(layout, [field("request", :alternative("request", :anything))])
  expect answer(matcher, hex("01 00 05")) == (0, 3, [])
  expect answer(matcher, hex("02 00 05")) == (none, 3, [])
  if has_empty_arms {
    expect matcher.coverage is :unhandled(example) and example.size == 3 and example[0] == 2
  } else {
    expect matcher.coverage is :unknown_tags_only(_)
  }
}
