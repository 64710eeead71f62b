// Lists whose exact reports would take minutes.

import random
import rawmatch { Alternative, Integer, Pattern, ReportLimit, Union, compile, usual_steps }
import /bench/stress/lists
import /support/shorthand { byte, in_order, side_by_side }
import /tests/helpers/checks { winner }
import /tests/models/model

test "eleven bytes with ten small values between them" {
  set_time_limit(120s)
  rules = lists.pigeonholes(11)
  matcher = compile(rules.layout, rules.cases)
  expect matcher.dead_cases.all(dead => dead.case == 561) and matcher.coverage is :complete
  expect matcher.dead_cases.map(dead => dead.case) + matcher.undecided_cases == [561]
  expect winner(matcher, [0, 1, 2, 3, 4, 5, 6, 7, 8, 9, 9]) == 560
  expect winner(matcher, [u8(0); 11]) == 11
}

test "the same without the catch-all have no gap" {
  set_time_limit(120s)
  rules = lists.pigeonholes(11)
  expect compile(rules.layout, rules.cases[..561]).coverage is :complete | :undecided
}

test "four bytes with three small values are settled" {
  rules = lists.pigeonholes(4)
  matcher = compile(rules.layout, rules.cases, limit: each(ReportLimit.usual, :unlimited))
  expect matcher.dead_cases.map(dead => dead.case) == [22] and matcher.undecided_cases == []
  expect matcher.coverage is :complete
}

test "a higher limit settles what a lower one doesn't" {
  rules = lists.pigeonholes(6)
  expect compile(rules.layout, rules.cases, limit: :steps(100_000)).undecided_cases == [81]
  expect compile(rules.layout, rules.cases, limit: :steps(100_000_000)).undecided_cases == []
}

test "a hard case doesn't keep plain ones after it from being judged" {
  set_time_limit(120s)
  rules = lists.pigeonholes(11)
  alternatives: List<Alternative> = [
    Alternative { name: "A", tag: 0, offset: 1, layout: rules.layout },
    Alternative { name: "B", tag: 1, offset: 1, layout: byte },
  ]

  hard = rules.cases.map(case => Pattern.alternative("A", case))
  plain: List<Pattern> = [
    :alternative("B", :between(0, 99)),
    :alternative("B", :equals(7)),
    hard[11],
  ]
  matcher =
    compile(:union(Union { size: 12, tag: Integer { size: 1 }, alternatives }), hard + plain)
  expect matcher.undecided_cases.all(case => case == 561)
  [seven, repeat] = matcher.dead_cases.filter(dead => dead.case != 561) else panic("two are dead")
  expect seven.case == 563 and seven.hidden_by.has(562)
  expect repeat.case == 564 and repeat.hidden_by.has(11)
  expect matcher.coverage is :undecided
    or (matcher.coverage is :unhandled(example) and example[0] == 1 and example[1] >= 100)
}

test "800 alarms on five of eight readings" {
  set_time_limit(240s)
  var rng = random.new(1)
  rules = lists.alarms(edit rng, 800, 5, 8)
  matcher = compile(rules.layout, rules.cases)
  again = compile(rules.layout, rules.cases)
  expect again.dead_cases == matcher.dead_cases and again.coverage == matcher.coverage
  expect again.undecided_cases == matcher.undecided_cases
  for record in rules.records(edit rng, 300).chunks(16) {
    first = model.first_match(rules.layout, rules.cases, record)
    expect winner(matcher, record) == first and matcher.dead_cases.all(dead => first != dead.case)
  }
}

// The limit is low to save time, which only makes this harder.
test "plain cases are judged after hundreds of hard ones" {
  var rng = random.new(1)
  rules = lists.alarms(edit rng, 800, 5, 12)
  hard = rules.cases.map(alarm => in_order([:between(0, 9), alarm]))
  narrower = rules.cases.last_items(20).map(alarm => in_order([:between(2, 5), alarm]))
  apart = List.filled_by(20, i => in_order([:equals(10 + i)]))
  layout = side_by_side([byte, rules.layout])
  matcher = compile(layout, hard + narrower + apart, limit: :steps(usual_steps / 2))
  expect matcher.undecided_cases.size > 200 and matcher.undecided_cases.all(case => case < 800)
  expect matcher.dead_cases.last_items(20).map(dead => Int(dead.case))
    == List.filled_by(20, i => 800 + i)
}
