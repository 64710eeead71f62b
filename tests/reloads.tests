// Lists that a reload should judge at once.

import random
import rawmatch { DeadCase, compile }
import /bench/dispatcher/traffic { Rules }
import /bench/reloads/lists { Subscription }
import /support/shorthand { with_lengths }
import /tests/helpers/checks { hex, winner }

test "a case with long sets between a kind and its body can win" {
  rules = lists.sets_before_body(:one_of([:equals(1), :equals(2)]), 3, 4, 2000)
  matcher = compile(rules.layout, rules.cases)
  expect matcher.dead_cases == [] and matcher.undecided_cases == []
  expect matcher.coverage is :unhandled(example) and example[0] is 1 | 2
  record = hex("02 00000f9e 00000000 00000002 07")
  expect matcher.run(record) is some(found) and found.case == 0 and found.size == 14
  expect winner(matcher, hex("02 00000001 00000000 00000000 07")) is none
}

test "such a case is dead if its kind isn't its body's" {
  (set_count, id_size, ids) = each((3, 4, 2000), (10, 1, 10))
  rules = lists.sets_before_body(:equals(1), set_count, id_size, ids)
  matcher = compile(rules.layout, rules.cases)
  expect matcher.dead_cases == [DeadCase { case: 0, hidden_by: [] }]
  expect matcher.undecided_cases == []
  expect matcher.coverage is :unhandled(example) and example[0] is 1 | 2
}

test "a catch-all covers a layout whose tags can't all be listed" {
  rules = lists.request_or_reply([:anything])
  matcher = compile(rules.layout, rules.cases)
  expect matcher.dead_cases == [] and matcher.undecided_cases == []
  expect matcher.coverage is :complete
}

test "with no cases, such a layout leaves only unknown tags" {
  expect compile(lists.request_or_reply([]).layout, []).coverage is :unknown_tags_only(_)
}

test "plain cases are judged after a blocklist" {
  rules = lists.blocklist()
  matcher = compile(rules.layout, rules.cases)
  expect matcher.undecided_cases.size == 0 and matcher.coverage is :unhandled(_)
  expect matcher.dead_cases is [dead] and dead.case == 501 and dead.hidden_by.has(8)
  expect winner(matcher, hex("000186a0 0007")) == 8 and winner(matcher, hex("0001869f 0007")) == 0
}

fn expect_all_win(rules: Rules) {
  matcher = compile(rules.layout, rules.cases)
  expect matcher.undecided_cases.size == 0 and matcher.dead_cases == []
  expect matcher.coverage is :unhandled(_)
}

test "plain cases are judged after a rule with many ranges" { expect_all_win(lists.firewall()) }

test "cases that each test their own field are judged" { expect_all_win(lists.own_fields()) }

test "a subscription needs one of its own topics and one of its own keys" {
  var rng = random.new(1)
  count = each(9, 20)
  all = List.filled_by(500, _ => Subscription(edit rng, count))
  rules = lists.topics_and_keys(all)
  matcher = compile(rules.layout, rules.cases)
  expect matcher.dead_cases == [] and matcher.undecided_cases == []
  for case, own in all {
    (topic, other) = (own.topics[rng.below(count)], all[(case + rng.between(1, 499)) % 500])
    expect winner(matcher, with_lengths([topic, own.keys[rng.below(count)]])) == case
    expect winner(matcher, with_lengths([topic, other.keys[rng.below(count)]])) is none
  }
}

test "subscriptions that share their first topic and key are judged without a search" {
  var rng = random.new(1)
  common = Subscription(edit rng, 1)
  rules = lists.topics_and_keys(List.filled_by(500, _ => {
    own = Subscription(edit rng, 9)
    Subscription { topics: common.topics + own.topics, keys: common.keys + own.keys }
  }))

  matcher = compile(rules.layout, rules.cases, limit: :steps(rawmatch.usual_steps / 50))
  expect matcher.dead_cases == [] and matcher.undecided_cases == []
}
