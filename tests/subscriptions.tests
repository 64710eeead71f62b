import random
import rawmatch { compile }
import /bench/dispatcher/traffic { Rules }
import /bench/stress/lists
import /src/decoding { any_matches }

// A case that's tried by itself needs nodes of its own.
fn expect_shared_nodes(edit rng: random.Rng, rules: Rules) {
  (layout, cases) = (rules.layout, rules.cases)
  matcher = compile(layout, cases)
  expect matcher.node_count() <= 100
  expect matcher.dead_cases == [] and matcher.undecided_cases == []

  // The model would take too long over so many values.
  for record in rules.records(edit rng, 20).chunks(layout.size()) {
    first = cases.chunks(1).list().find_where(case => any_matches(layout, case, record))
    expect matcher.run(record)?.case == first
  }
}

test "subscriptions to many senders aren't tried one by one" {
  var rng = random.new(1)
  (senders, kinds) = each((500, 5), (200, 20))
  rules = lists.subscriptions(edit rng, 500, senders, kinds)
  expect_shared_nodes(edit rng, rules)
}

test "cases with many hosts at either end aren't tried one by one" {
  var rng = random.new(1)
  rules = lists.connections(edit rng, 500, 1000)
  expect_shared_nodes(edit rng, rules)
}
