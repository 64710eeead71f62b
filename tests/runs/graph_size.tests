// A graph is as small as it should be.

import random
import rawmatch { Field, Integer, Pattern, Record, compile }
import /bench/dispatcher/traffic { Rules }
import /bench/stress/lists
import /src/decoding { any_matches }
import /support/shorthand { byte, byte_fields, field, in_order, side_by_side }
import /tests/helpers/checks { winner }
import /tests/helpers/layouts { any_is_one, body, message, tagged_byte }
import /tests/models/model

test "hundreds of constants for one field take one node" {
  matcher = compile(byte_fields(1), List.filled_by(200, n => field("f0", :equals(n))))
  expect matcher.node_count() == 1 and winner(matcher, [123]) == 123
}

test "a repeated branch is shared" {
  matcher = compile(byte_fields(2), [
    in_order([:one_of([:equals(1), :equals(5), :equals(9)]), :between(10, 20)]),
    in_order([:equals(3), :anything]),
  ])

  expect matcher.node_count() == 2
}

test "a test that decides nothing is left out" {
  halves: Pattern = :one_of([:between(0, 99), :between(100, 255)])
  expect compile(byte_fields(2), [in_order([halves, :between(0, 255)])]).node_count() == 0
}

test "a tag is checked apart from its contents" {
  expect compile(message(), [body("move", field("x", :equals(1)))]).node_count() == 2
}

test "a choice in each of many fields doesn't multiply" {
  either: Pattern = :one_of([:between(1, 2), :between(5, 6)])
  matcher = compile(byte_fields(60), [:fields(List.filled_by(60, i => ("f{i}", either)))])
  expect matcher.node_count() == 60 and winner(matcher, List.filled(60, u8(5))) == 0
}

test "neighboring constants are compared eight bytes at a time" {
  for count in 1..=33 {
    pattern: Pattern = :fields(List.filled_by(count, i => ("f{i}", Pattern.equals(i))).reversed())
    matcher = compile(byte_fields(count), [pattern])
    expect matcher.node_count() == count.ceil_div(8)
    expect winner(matcher, List.filled_by(count, i => u8(i))) == 0
  }
}

test "one word can span padding and both byte orders" {
  fields: List<Field> = [
    Field("a", 0, byte),
    Field("b", 2, :integer(Integer { size: 2, order: :big })),
    Field("c", 6, :integer(Integer { size: 2 })),
  ]

  pattern: Pattern = :fields([("a", :equals(1)), ("b", :equals(0x0203)), ("c", :equals(0x0405))])
  matcher = compile(:record(Record { size: 8, fields }), [pattern])
  expect matcher.node_count() == 1 and winner(matcher, [1, 99, 2, 3, 99, 99, 5, 4]) == 0
}

test "cases that differ in two fields look each up once" {
  cases = List.filled_by(300, n => in_order([:equals(n / 20), :equals(n % 20)]))
  matcher = compile(byte_fields(2), cases)
  expect matcher.node_count() == 2 and winner(matcher, [14, 19]) == 299
}

test "a header field is combined with a tag, but the contents still wait" {
  moving: Pattern = :alternative("move", :fields([("x", :equals(1)), ("y", :equals(2))]))
  expect compile(message(), [:fields([("version", :equals(1)), ("body", moving)])]).node_count()
    == 2
}

test "combining stops before the constants multiply" {
  even: Pattern = :one_of(List.filled_by(100, n => :equals(2 * n)))
  matcher = compile(byte_fields(8), [:fields(List.filled_by(8, i => ("f{i}", even)))])
  expect matcher.node_count() == 8
}

test "a range between two constants doesn't keep them apart" {
  pattern: Pattern = :fields([("f0", :equals(1)), ("f1", :between(2, 5)), ("f2", :equals(3))])
  expect compile(byte_fields(3), [pattern]).node_count() == 2
}

// A graph that tested each field only once would be astronomically large.
test "cases that each test different fields keep the graph small" {
  var rng = random.new(1)
  layout = byte_fields(24)
  names = List.filled_by(24, i => "f{i}")
  cases = List.filled_by(
    120,
    _ => Pattern.fields(rng.sample(names, 3).map(name => (name, Pattern.equals(rng.below(5))))),
  )
  matcher = compile(layout, cases)
  expect matcher.node_count() < 1000
  for _ in 0..300 {
    record = List.filled_by(24, _ => u8(rng.below(5)))
    expect winner(matcher, record) == model.first_match(layout, cases, record)
  }
}

// The first case would grow past its allowance, and one row can't be divided into groups.
test "one case whose choices all lead to the same long constant" {
  fields: List<Field> = [
    Field("head", 0, byte_fields(2)),
    Field("name", 2, :bytes(400)),
    Field("tail", 402, byte),
  ]
  choices = List.filled_by(20, n => in_order([:equals(n), :equals(n)]))
  matcher = compile(:record(Record { size: 403, fields }), [
    :fields([("head", :one_of(choices)), ("name", :starts_with(List.filled(400, u8(7))))]),
    field("tail", :equals(30)),
  ])

  expect matcher.node_count() == 53
  expect winner(matcher, List.filled(403, u8(7))) == 0
  expect winner(matcher, List.filled(403, u8(30))) == 1
}

// The choices are divided into groups, and none of them is an answer until the tail has matched.
test "a case goes on to its other fields, whichever of many choices matched" {
  fields: List<Field> = [Field("head", 0, byte_fields(3)), Field("tail", 3, byte)]
  choices = List.filled_by(60, n => Pattern.fields([
    ("f{n % 3}", :equals(n)),
    ("f{(n + 1) % 3}", :equals(n)),
  ]))
  tail: Pattern = :one_of([:equals(1), :equals(3)])
  matcher = compile(:record(Record { size: 4, fields }), [
    :fields([("head", :one_of(choices)), ("tail", tail)]),
  ])
  for n in 0..60 {
    var record = [u8(n), u8(n), u8(n), 1]
    record[(n + 2) % 3] = 255
    expect winner(matcher, record) == 0
  }
}

test "a few cases that differ in two neighboring fields take one node" {
  matcher =
    compile(byte_fields(2), List.filled_by(8, n => in_order([:equals(n / 3), :equals(n % 3)])))
  expect matcher.node_count() == 1 and winner(matcher, [2, 1]) == 7
}

test "tags that leave the same cases share a branch" {
  either: Pattern = :one_of([:alternative("stop", :anything), :alternative("say", :anything)])
  matcher = compile(message(), [:fields([("version", :between(1, 5)), ("body", either)])])
  expect matcher.node_count() == 2
}

test "choices inside choices don't multiply at each level" {
  var layout = byte, pattern: Pattern = :equals(1)
  for _ in 0..7 {
    layout = side_by_side([layout, byte_fields(8)])
    pattern = :one_of([in_order([pattern, any_is_one(8)])])
  }

  expect compile(layout, [pattern]).node_count() <= layout.size()
}

test "a long list of senders is looked up in one place, and not under each tag" {
  blocked = field("f0", :one_of(List.filled_by(1000, i => :equals(7 * i))))
  handlers = List.filled_by(100, i => field("f1", :alternative("a{i}", :equals(1))))
  layout = side_by_side([:integer(Integer { size: 4 }), tagged_byte(100)])

  // There's a load for the sender, one for the tag, and one for each handler.
  expect compile(layout, List.filled(1, blocked) + handlers).node_count() == 102
}

test "long lists that allow the same tags still share one branch" {
  tags: Pattern = :one_of(List.filled_by(30, i => :alternative("a{i}", :anything)))
  cases = List.filled_by(10, case => {
    in_order([:one_of(List.filled_by(1000, i => :equals(10 * i + case))), tags])
  })

  layout = side_by_side([:integer(Integer { size: 4 }), tagged_byte(40)])
  expect compile(layout, cases).node_count() == 2
}

// A case that's tried by itself needs nodes of its own.
fn expect_shared_nodes(edit rng: random.Rng, rules: Rules) {
  (layout, cases) = (rules.layout, rules.cases)
  matcher = compile(layout, cases)
  expect matcher.node_count() <= 100
  expect matcher.dead_cases == [] and matcher.undecided_cases == []

  // The model would take too long over so many values.
  for record in rules.records(edit rng, 20).chunks(layout.size()) {
    first = cases.chunks(1).list().find_where(case => any_matches(layout, case, record))
    expect matcher.run(record)?.case == first
  }
}

test "subscriptions to many senders aren't tried one by one" {
  var rng = random.new(1)
  (senders, kinds) = each((500, 5), (200, 20))
  rules = lists.subscriptions(edit rng, 500, senders, kinds)
  expect_shared_nodes(edit rng, rules)
}

test "cases with many hosts at either end aren't tried one by one" {
  var rng = random.new(1)
  rules = lists.connections(edit rng, 500, 1000)
  expect_shared_nodes(edit rng, rules)
}
