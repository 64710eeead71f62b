// Lists whose exact reports would take minutes.

import random
import rawmatch { compile }
import /bench/stress/lists
import ./model
import ./samples { winner }

test "eleven bytes with ten small values between them" {
  rules = lists.pigeonholes(11)
  matcher = compile(rules.layout, rules.cases)
  expect matcher.dead_cases.all(dead => dead.case == 561) and matcher.coverage is :complete
  expect winner(matcher, [0, 1, 2, 3, 4, 5, 6, 7, 8, 9, 9]) == 560
  expect winner(matcher, [u8(0); 11]) == 11
}

test "800 alarms on five of eight readings" {
  var rng = random.new(1)
  rules = lists.alarms(edit rng, 800, 5, 8)
  matcher = compile(rules.layout, rules.cases)
  for record in rules.records(edit rng, 300).chunks(16) {
    first = model.first_match(rules.layout, rules.cases, record)
    expect winner(matcher, record) == first and matcher.dead_cases.all(dead => first != dead.case)
  }
}
