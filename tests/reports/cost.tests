// What the reports get done within their steps. Where a list is a fraction of the size that a
// dispatcher's can be, its limit is a fraction of the usual one. test/reloads.sh and test/stress.sh
// check the time and memory that this takes.

import random
import rawmatch {
  Alternative, DeadCase, Integer, Layout, Matcher, Pattern, ReportLimit, Union, compile,
  usual_steps,
}
import /bench/dispatcher/traffic { Rules }
import /bench/reloads/lists as easy_lists { Subscription }
import /bench/stress/lists as hard_lists
import /support/shorthand {
  any_sample, big, byte, byte_fields, either, field, flag, in_order, side_by_side, three_blobs,
  with_lengths,
}
import /tests/generators/long_choices { Shape, any_choices }
import /tests/helpers/checks { hex, winner }
import /tests/helpers/layouts { any_is_one }

// Lists whose exact reports would take minutes still compile in good time.

test "eleven bytes with ten small values between them" {
  set_time_limit(120s)
  rules = hard_lists.pigeonholes(11)
  matcher = compile(rules.layout, rules.cases)
  expect matcher.dead_cases.all(dead => dead.case == 561) and matcher.coverage is :complete
  expect matcher.dead_cases.map(dead => dead.case) + matcher.undecided_cases == [561]
  expect winner(matcher, [0, 1, 2, 3, 4, 5, 6, 7, 8, 9, 9]) == 560
  expect winner(matcher, [u8(0); 11]) == 11
}

test "the same without the catch-all have no gap" {
  set_time_limit(120s)
  rules = hard_lists.pigeonholes(11)
  expect compile(rules.layout, rules.cases[..561]).coverage is :complete | :undecided
}

test "four bytes with three small values are settled" {
  rules = hard_lists.pigeonholes(4)
  matcher = compile(rules.layout, rules.cases, limit: each(ReportLimit.usual, :unlimited))
  expect matcher.dead_cases.map(dead => dead.case) == [22] and matcher.undecided_cases == []
  expect matcher.coverage is :complete
}

// One large or hard case doesn't keep plain ones from being judged.

test "a hard case doesn't keep plain ones after it from being judged" {
  set_time_limit(120s)
  rules = hard_lists.pigeonholes(11)
  alternatives: List<Alternative> = [
    Alternative { name: "A", tag: 0, offset: 1, layout: rules.layout },
    Alternative { name: "B", tag: 1, offset: 1, layout: byte },
  ]

  hard = rules.cases.map(case => Pattern.alternative("A", case))
  plain: List<Pattern> = [
    :alternative("B", :between(0, 99)),
    :alternative("B", :equals(7)),
    hard[11],
  ]
  matcher =
    compile(:union(Union { size: 12, tag: Integer { size: 1 }, alternatives }), hard + plain)
  expect matcher.undecided_cases.all(case => case == 561)
  [seven, repeat] = matcher.dead_cases.filter(dead => dead.case != 561) else panic("two are dead")
  expect seven.case == 563 and seven.hidden_by.has(562)
  expect repeat.case == 564 and repeat.hidden_by.has(11)
  expect matcher.coverage is :undecided
    or (matcher.coverage is :unhandled(example) and example[0] == 1 and example[1] >= 100)
}

// The limit is low to save time, which only makes this harder.
test "plain cases are judged after hundreds of hard ones" {
  var rng = random.new(1)
  rules = hard_lists.alarms(edit rng, 800, 5, 12)
  hard = rules.cases.map(alarm => in_order([:between(0, 9), alarm]))
  narrower = rules.cases.last_items(20).map(alarm => in_order([:between(2, 5), alarm]))
  apart = List.filled_by(20, i => in_order([:equals(10 + i)]))
  layout = side_by_side([byte, rules.layout])
  matcher = compile(layout, hard + narrower + apart, limit: :steps(usual_steps / 2))
  expect matcher.undecided_cases.size > 200 and matcher.undecided_cases.all(case => case < 800)
  expect matcher.dead_cases.last_items(20).map(dead => Int(dead.case))
    == List.filled_by(20, i => 800 + i)
}

test "plain cases are judged after a blocklist" {
  rules = easy_lists.blocklist()
  matcher = compile(rules.layout, rules.cases)
  expect matcher.undecided_cases.size == 0 and matcher.coverage is :unhandled(_)
  expect matcher.dead_cases is [dead] and dead.case == 501 and dead.hidden_by.has(8)
  expect winner(matcher, hex("000186a0 0007")) == 8 and winner(matcher, hex("0001869f 0007")) == 0
}

fn expect_all_win(rules: Rules) {
  matcher = compile(rules.layout, rules.cases)
  expect matcher.undecided_cases.size == 0 and matcher.dead_cases == []
  expect matcher.coverage is :unhandled(_)
}

test "plain cases are judged after a rule with many ranges" {
  expect_all_win(easy_lists.firewall())
}

type Place = at_top | in_alternative

fn Place.compile(self, layout: Layout, cases: [Pattern], steps: Size) -> Matcher {
  if self is :at_top { return compile(layout, cases, limit: :steps(steps)) }
  alternatives: List<Alternative> = [Alternative { name: "only", tag: 1, offset: 1, layout }]
  union = Union { size: 1 + layout.size(), tag: Integer { size: 1 }, alternatives }
  compile(:union(union), cases.map(case => :alternative("only", case)), limit: :steps(steps))
}

type Burden = low_ids | ids_at_both_ends | ranges | pairs | long_choices | hard

// The record has two hosts, two ports and eleven bytes. Each case leaves some hosts for every port.
fn Burden.case(self, edit rng: random.Rng) -> Pattern {
  (count, step) = (rng.between(2000, 4000), rng.between(1, 2))
  var ids = List.filled_by(count, i => Pattern.equals(step * i))
  rng.shuffle(edit ids)
  pairs: Pattern = :one_of(List.filled_by(count, i => in_order([:equals(i), :between(0, i)])))
  match self {
    :low_ids => in_order([in_order([:one_of(ids)])])
    :ids_at_both_ends =>
      in_order([either(() => :one_of(ids + [Pattern.between(0xe000_0000, 0xffff_ffff)]))])
    :ranges => in_order([
      either(() => :one_of(List.filled_by(count, i => :between(512 * i, 512 * i + 255)))),
      either(() => :between(0, 1023)),
    ])
    :pairs => in_order([pairs])
    :long_choices => in_order([pairs, either(() => :one_of(ids))])
    :hard => in_order([
      in_order([:equals(0)]),
      :anything,
      :one_of(hard_lists.pigeonholes(11).cases[..561]),
    ])
  }
}

test "one large or hard case leaves no plain one undecided" (
  seed: Int,
  burden: Burden,
  place: Place,
) {
  var rng = random.new(seed), cases = List<Pattern>(), losers = List<Int>(), taken = Set<Int>()
  position = if rng.chance(0.5) { 0 } else { rng.below(200) }
  for case in 0..200 {
    if case == position {
      cases.push(burden.case(edit rng))
      continue
    }

    low = rng.below(400)
    ports = List.filled_by(rng.between(1, 3), i => low + i)
    if ports.all(port => taken.has(port)) { losers.push(case) }
    taken.extend(ports)
    cases.push(field("f1", field("f1", :between(low, low + ports.size - 1))))
  }

  (hosts, ends) = (side_by_side([big(4), big(4)]), side_by_side([big(2), big(2)]))
  matcher = place.compile(side_by_side([hosts, ends, byte_fields(11)]), cases, usual_steps / 100)
  expect matcher.undecided_cases.count(case => case != position) == 0
  expect matcher.dead_cases.map(dead => Int(dead.case)) == losers
}

// Lists that are easy to judge are fully decided, however long they are.

test "a case with long sets between a kind and its body can win" {
  rules = easy_lists.sets_before_body(:one_of([:equals(1), :equals(2)]), 3, 4, 2000)
  matcher = compile(rules.layout, rules.cases)
  expect matcher.dead_cases == [] and matcher.undecided_cases == []
  expect matcher.coverage is :unhandled(example) and example[0] is 1 | 2
  record = hex("02 00000f9e 00000000 00000002 07")
  expect matcher.run(record) is some(found) and found.case == 0 and found.size == 14
  expect winner(matcher, hex("02 00000001 00000000 00000000 07")) is none
}

test "such a case is dead if its kind isn't its body's" {
  (set_count, id_size, ids) = each((3, 4, 2000), (10, 1, 10))
  rules = easy_lists.sets_before_body(:equals(1), set_count, id_size, ids)
  matcher = compile(rules.layout, rules.cases)
  expect matcher.dead_cases == [DeadCase { case: 0, hidden_by: [] }]
  expect matcher.undecided_cases == []
  expect matcher.coverage is :unhandled(example) and example[0] is 1 | 2
}

test "a catch-all covers a layout whose tags can't all be listed" {
  rules = easy_lists.request_or_reply([:anything])
  matcher = compile(rules.layout, rules.cases)
  expect matcher.dead_cases == [] and matcher.undecided_cases == []
  expect matcher.coverage is :complete
}

test "with no cases, such a layout leaves only unknown tags" {
  expect compile(easy_lists.request_or_reply([]).layout, []).coverage is :unknown_tags_only(_)
}

test "cases that each test their own field are judged" { expect_all_win(easy_lists.own_fields()) }

test "a subscription needs one of its own topics and one of its own keys" {
  var rng = random.new(1)
  count = each(9, 20)
  all = List.filled_by(500, _ => Subscription(edit rng, count))
  rules = easy_lists.topics_and_keys(all)
  matcher = compile(rules.layout, rules.cases)
  expect matcher.dead_cases == [] and matcher.undecided_cases == []
  for case, own in all {
    (topic, other) = (own.topics[rng.below(count)], all[(case + rng.between(1, 499)) % 500])
    expect winner(matcher, with_lengths([topic, own.keys[rng.below(count)]])) == case
    expect winner(matcher, with_lengths([topic, other.keys[rng.below(count)]])) is none
  }
}

test "subscriptions that share their first topic and key are judged without a search" {
  var rng = random.new(1)
  common = Subscription(edit rng, 1)
  rules = easy_lists.topics_and_keys(List.filled_by(500, _ => {
    own = Subscription(edit rng, 9)
    Subscription { topics: common.topics + own.topics, keys: common.keys + own.keys }
  }))

  matcher = compile(rules.layout, rules.cases, limit: :steps(rawmatch.usual_steps / 50))
  expect matcher.dead_cases == [] and matcher.undecided_cases == []
}

test "cases that each test their own field are all judged" (seed: Int, place: Place) {
  var rng = random.new(seed)
  wanted: List<Pattern> = [:equals(0), :between(0, 99), :between(0, 254), :between(200, 255)]
  used = rng.sample(wanted, rng.between(1, 4))
  cases = List.filled_by(rng.between(200, 400), i => field("f{i}", used[rng.below(used.size)]))
  matcher = place.compile(byte_fields(cases.size), cases, usual_steps / 50)
  expect matcher.undecided_cases.size == 0 and matcher.dead_cases == []
  expect matcher.coverage is :unhandled(_)
}

// These are as hard as SAT from most records, but each case wins the one that has only its own
// flags.
test "cases that win with zeros in every other field are all judged" (seed: Int) {
  var rng = random.new(seed), cases = List<Pattern>(), pairs = Set<List<Text>>()
  names = List.filled_by(60, i => "f{i}")
  for _ in 0..700 {
    chosen = rng.sample(names, 4)
    if pairs.add(chosen[..2].sorted()) {
      wanted = List.filled_by(4, i => (copy chosen[i], Pattern.equals(1 - i / 2)))
      cases.push(:fields(rng.sample(wanted, 4)))
    }
  }

  matcher = compile(side_by_side(List.filled(60, flag(0))), cases, limit: :steps(usual_steps / 50))
  expect matcher.undecided_cases.size == 0 and matcher.dead_cases == []
}

test "the one record that thousands of options leave is found" {
  case: Pattern = :one_of(List.filled_by(3000, i => field("f{i}", :between(0, 254))))
  expect compile(byte_fields(3000), [case]).coverage == :unhandled(List.filled(3000, u8(255)))
}

test "10,000 rising tiers can all win" {
  tiers = List.filled_by(10_000, i => Pattern.between(0, 10 * (i + 1)))
  matcher = compile(:integer(Integer { size: 4 }), tiers)
  expect matcher.dead_cases == [] and matcher.undecided_cases == []
  expect winner(matcher, u32(10).le_bytes()) == 0
  expect winner(matcher, u32(11).le_bytes()) == 1
  expect winner(matcher, u32(100_000).le_bytes()) == 9999
  expect winner(matcher, u32(100_001).le_bytes()) is none
  expect matcher.coverage is :unhandled(example) and example.load_le32(0) > 100_000
}

test "hundreds of prefixes for parts that can be very long are all decided" {
  var rng = random.new(1)
  cases = List.filled_by(800, _ => {
    Pattern.fields(List.filled_by(3, i => ("b{i}", :starts_with(rng.bytes(4)))))
  })

  matcher = compile(three_blobs(), cases)
  expect matcher.dead_cases == [] and matcher.undecided_cases == []
  expect matcher.coverage is :unhandled(example) and example.size < 100
}

// So are cases that share long choices, as they do once one has been copied and edited. There are
// far too many records to try, so each report is known from how its list was made.

// How the last case differs from the one or two before it.
type Change = same | fewer_options | more_options | joined_halves

test "cases that share long choices are judged in good time" (
  seed: Int,
  shape: Shape,
  change: Change,
) {
  var rng = random.new(seed)
  tags = rng.between(1, 2)
  others = List.filled_by(rng.below(6), kind => {
    long_choices.case(:equals(kind), 1, any_choices(edit rng, shape, 1))
  })

  choices = any_choices(edit rng, shape, 30)
  extra = in_order(List.filled(shape.width, Pattern.equals(255)))
  longer = choices.map(options => rng.sample(options, options.size) + [extra])
  (narrow, wide) =
    (long_choices.case(:anything, tags, choices), long_choices.case(:anything, tags, longer))
  related: List<Pattern> = match change {
    :same => [narrow, narrow]
    :fewer_options => [wide, narrow]
    :more_options => [narrow, wide]
    :joined_halves => [
      long_choices.case(:between(0, 99), tags, choices),
      long_choices.case(:between(100, 255), tags, choices),
      narrow,
    ]
  }

  last = others.size + related.size - 1
  matcher = compile(long_choices.layout(shape), others + related)
  expect matcher.undecided_cases == [] and matcher.coverage is not :undecided
  dead = matcher.dead_cases
  if change is :more_options {
    expect dead == []
  } else {
    expect dead.map(each => Int(each.case)) == [last]
    for needed in others.size..last { expect dead[0].hidden_by.has(needed) }
  }
}

test "a case that adds a long sample to another's choice can win" {
  var rng = random.new(1)
  samples = List.filled_by(3, _ => rng.bytes(65_536))
  cases = [2, 3].map(count => in_order([any_is_one(2), any_sample(samples[..count])]))
  layout = side_by_side([byte_fields(2), :bytes(65_536)])
  matcher = compile(layout, cases, limit: each(ReportLimit.usual, :unlimited))
  expect matcher.dead_cases == [] and matcher.undecided_cases == []
  expect matcher.coverage is :unhandled(_)
}
