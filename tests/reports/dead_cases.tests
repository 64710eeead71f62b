// A case is called dead just if it can never win, and the cases in `hidden_by` do hide it.

import random
import rawmatch { DeadCase, Pattern, compile }
import /support/shorthand { byte_fields, in_order, side_by_side }
import /tests/generators/generator { Generator, Widths, rounds }
import /tests/helpers/layouts { body, message, versions }
import /tests/models/model

test "a case can be hidden by several earlier ones together" {
  matcher = compile(message(), [
    versions(0, 4),
    body("stop"),
    versions(5, 9),
    versions(3, 7),
    versions(3, 10),
  ])
  expect matcher.dead_cases == [DeadCase { case: 3, hidden_by: [0, 2] }]
}

test "a repeated case and one that matches nothing are dead" {
  matcher = compile(message(), [body("say"), body("say"), :one_of([])])
  expect matcher.dead_cases
    == [DeadCase { case: 1, hidden_by: [0] }, DeadCase { case: 2, hidden_by: [] }]
}

test "a catch-all after every alternative still wins unknown tags" {
  expect compile(message(), [body("stop"), body("move"), body("say"), :anything]).dead_cases == []
}

test "a repeated constant of thousands of bytes" {
  long: Pattern = :starts_with(List.filled(4096, u8(7)))
  expect compile(:bytes(4096), [long, long]).dead_cases == [DeadCase { case: 1, hidden_by: [0] }]
}

// Each field is cut into hundreds of ranges, which is too many to try in every combination.
test "hundreds of ranges that overlap in four fields" {
  var rng = random.new(1)
  cases = List.filled_by(300, _ => Pattern.fields(List.filled_by(4, i => {
    (a, b) = (rng.below(256), rng.below(256))
    ("f{i}", Pattern.between(min(a, b), max(a, b)))
  })))

  layout = byte_fields(4)
  matcher = compile(layout, cases)
  expect matcher.dead_cases.size > 0
  expect model.first_match(layout, cases, try matcher.coverage.example()) is none
  for _ in 0..200 {
    first = model.first_match(layout, cases, rng.bytes(4))
    expect matcher.dead_cases.all(dead => first != dead.case)
  }
}

test "a repeated case with long choices is dead" {
  choice: Pattern = :one_of(List.filled_by(40, n => {
    Pattern.fields(
      [0, 7, 18].map(step => ("f{(n + step) % 30}", Pattern.equals((n + step / 7) % 4)))
    )
  }))

  case = in_order([choice, choice, choice])
  matcher = compile(side_by_side(List.filled(3, byte_fields(30))), [case, case])
  expect matcher.dead_cases == [DeadCase { case: 1, hidden_by: [0] }]
}

test "a dead case's records are taken by the cases that hide it" (seed: Int, widths: Widths) {
  for round in 0..rounds {
    var generator = Generator(seed, round, widths)
    layout = generator.layout()
    cases = generator.cases(layout)
    for dead in compile(layout, cases).dead_cases {
      expect dead.hidden_by.all(case => case < dead.case)
      for _ in 0..8 {
        record = generator.record(layout, [cases[dead.case]])
        if model.matches(layout, 0, cases[dead.case], record) {
          expect dead.hidden_by.any(case => model.matches(layout, 0, cases[case], record))
        }
      }
    }
  }
}
