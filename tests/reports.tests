import random
import rawmatch { Alternative, DeadCase, Integer, Layout, Pattern, Union, compile }
import /support/shorthand { byte_fields, field, in_order, side_by_side }
import /tests/helpers/layouts { body, message }
import /tests/models/model

fn versions(low: Int, high: Int) -> Pattern { field("version", :between(low, high)) }

test "a case can be hidden by several earlier ones together" {
  matcher = compile(message(), [
    versions(0, 4),
    body("stop"),
    versions(5, 9),
    versions(3, 7),
    versions(3, 10),
  ])
  expect matcher.dead_cases == [DeadCase { case: 3, hidden_by: [0, 2] }]
}

test "a repeated case and one that matches nothing are dead" {
  matcher = compile(message(), [body("say"), body("say"), :one_of([])])
  expect matcher.dead_cases
    == [DeadCase { case: 1, hidden_by: [0] }, DeadCase { case: 2, hidden_by: [] }]
}

test "a catch-all after every alternative still wins unknown tags" {
  expect compile(message(), [body("stop"), body("move"), body("say"), :anything]).dead_cases == []
}

test "the one value that's left out is found" {
  most: Pattern = :one_of([:between(0, 76), :between(78, 255)])
  matcher = compile(message(), [
    body("stop"),
    body("say"),
    body("move", field("y", most)),
    versions(0, 254),
  ])
  expect matcher.coverage == :unhandled([255, 2, 0, 0, 77, 0])
}

test "unknown tags are told apart from a forgotten alternative" {
  expect compile(message(), [body("stop"), body("move")]).coverage == :unhandled([0, 3, 0, 0, 0, 0])
  every_alternative = compile(message(), [body("stop"), body("move"), body("say")])
  expect every_alternative.coverage == :unknown_tags_only([0, 0, 0, 0, 0, 0])
  expect compile(message(), [versions(0, 9), versions(10, 255)]).coverage == :complete
}

test "a forgotten alternative is found among many" {
  alternatives = List.filled_by(40, i => Alternative { name: "a{i}", tag: i })
  layout: Layout = :union(Union { size: 1, tag: Integer { size: 1 }, alternatives })
  forgotten = each(0, 1, 20, 39)
  handled = alternatives.filter(each => each.tag != forgotten)
  cases = handled.map(each => Pattern.alternative(each.name, :anything))
  expect compile(layout, cases).coverage == :unhandled([u8(forgotten)])
}

test "a repeated constant of thousands of bytes" {
  long: Pattern = :starts_with(List.filled(4096, u8(7)))
  expect compile(:bytes(4096), [long, long]).dead_cases == [DeadCase { case: 1, hidden_by: [0] }]
}

// Each field is cut into hundreds of ranges, which is too many to try in every combination.
test "hundreds of ranges that overlap in four fields" {
  var rng = random.new(1)
  cases = List.filled_by(300, _ => Pattern.fields(List.filled_by(4, i => {
    (a, b) = (rng.below(256), rng.below(256))
    ("f{i}", Pattern.between(min(a, b), max(a, b)))
  })))

  layout = byte_fields(4)
  matcher = compile(layout, cases)
  expect matcher.dead_cases.size > 0
  expect model.first_match(layout, cases, try matcher.coverage.example()) is none
  for _ in 0..200 {
    first = model.first_match(layout, cases, rng.bytes(4))
    expect matcher.dead_cases.all(dead => first != dead.case)
  }
}

test "a repeated case with long choices is dead" {
  choice: Pattern = :one_of(List.filled_by(40, n => {
    Pattern.fields(
      [0, 7, 18].map(step => ("f{(n + step) % 30}", Pattern.equals((n + step / 7) % 4)))
    )
  }))

  case = in_order([choice, choice, choice])
  matcher = compile(side_by_side(List.filled(3, byte_fields(30))), [case, case])
  expect matcher.dead_cases == [DeadCase { case: 1, hidden_by: [0] }]
}
