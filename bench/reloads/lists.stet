// Lists that are easy to judge, though a careless report could take minutes over them.

import random
import rawmatch { Alternative, Arm, Field, Integer, Layout, Part, Pattern, Record, Union }
import /bench/dispatcher/traffic { Rules }
import /bench/stress/lists { rules }
import /support/shorthand {
  any_sample, big, counted_by, either, in_order, selected_by, short_strings, side_by_side,
}

// The only case tests the kind, some sets of even ids, and then a body that needs a kind of 2.
pub fn sets_before_body(take kind: Pattern, set_count: Size, id_size: Size, ids: Size) -> Rules {
  var parts: List<Part> = [Part("kind", big(1))], wanted: List<(Text, Pattern)> = [("kind", kind)]
  for i in 0..set_count {
    parts.push(Part("id{i}", big(id_size)))
    wanted.push(("id{i}", :one_of(List.filled_by(ids, n => :equals(2 * n)))))
  }

  parts.push(Part("body", selected_by("kind", [Arm("ping", 1), Arm("data", 2, big(1))])))
  wanted.push(("body", :alternative("data", :anything)))
  rules(:sequence(parts), [:fields(wanted)])
}

// Nine fixed unions come before two selected ones, and no kind is listed by both of those.
pub fn request_or_reply(take cases: List<Pattern>) -> Rules {
  alternatives =
    List.filled_by(10, i => Alternative { name: "a{i}", tag: i, offset: 2, layout: big(2) })
  union = Union { size: 4, tag: Integer { size: 2, order: :big }, alternatives }
  var parts: List<Part> = [Part("kind", big(1))]
  for i in 0..9 { parts.push(Part("u{i}", :union(union))) }
  parts.push(Part("request", selected_by("kind", [Arm("request", 1, big(2))])))
  parts.push(Part("reply", selected_by("kind", [Arm("reply", 2, big(2))])))
  rules(:sequence(parts), cases)
}

// A blocklist of 100,000 ids, then 500 ports, and then one of those again.
pub fn blocklist() -> Rules {
  ids: Pattern = :one_of(List.filled_by(100_000, id => :equals(id)))
  var cases: List<Pattern> = [in_order([ids, :anything])]
  for port in 0..500 { cases.push(in_order([:anything, :equals(port)])) }
  cases.push(in_order([:anything, :equals(7)]))
  rules(side_by_side([big(4), big(2)]), cases)
}

// A rule with 5,000 ranges of hosts at either end, and then 500 ports.
pub fn firewall() -> Rules {
  hosts: Pattern = :one_of(List.filled_by(5000, i => :between(512 * i, 512 * i + 255)))
  var cases: List<Pattern> = [in_order([either(() => hosts), either(() => :between(0, 1023))])]
  for port in 1..=500 {
    cases.push(in_order([:anything, in_order([:anything, :equals(port)])]))
  }

  rules(side_by_side([4, 2].map(size => side_by_side([big(size), big(size)]))), cases)
}

pub fn own_fields() -> Rules {
  cases = List.filled_by(2000, i => Pattern.fields([("f{i}", :equals(0))]))
  rules(side_by_side(List.filled(2000, big(1))), cases)
}

// 10,000 topics of 40 bytes, and then one of 16 MB.
pub fn long_topic(edit rng: random.Rng) -> Rules {
  layout: Layout = :sequence([
    Part("length", big(4)),
    Part("topic", counted_by("length", 1 << 30)),
    Part("last", big(1)),
  ])
  rules(layout, List.filled_by(10_001, case => {
    :fields([("topic", :same_as(rng.bytes(if case < 10_000 { 40 } else { 16 << 20 })))])
  }))
}

// 1,000 ids, beside 64 MB that nothing tests.
pub fn beside_large_field() -> Rules {
  cases = List.filled_by(1000, id => in_order([:equals(id), :anything]))
  rules(side_by_side([big(4), :bytes(64 << 20)]), cases)
}

// Hundreds of ids, and up to three cases that also ask for megabytes. All of them can win.
pub fn beside_long_samples(edit rng: random.Rng) -> Rules {
  size = rng.between(1 << 20, 3 << 20)
  var parts: List<Part> = [
    Part("id", big(4)),
    Part("blob", :bytes(size)),
    Part("unused", :bytes(rng.below(64 << 20))),
  ]
  rng.shuffle(edit parts)
  var cases = List.filled_by(rng.between(500, 3000), id => Pattern.fields([("id", :equals(id))]))
  for long in 1..=rng.below(4) {
    sample = if rng.chance(0.5) { rng.bytes(size) } else { List.filled(size, u8(0)) }
    ids = List.filled_by(
      if rng.chance(0.5) { 1 } else { 20 },
      i => Pattern.equals(10_000 * long + i),
    )
    position = if rng.chance(0.5) { 0 } else { rng.below(cases.size) }
    cases.insert(position, :fields([("blob", :same_as(sample)), ("id", :one_of(ids))]))
  }

  rules(if rng.chance(0.5) { :sequence(parts) } else { as_record(parts) }, cases)
}

fn as_record(parts: [Part]) -> Layout {
  :record(record) = side_by_side(parts.map(part => part.layout)) else panic("it's a record")
  fields = List.filled_by(parts.size, i => Field { ..record.fields[i], name: parts[i].name })
  :record(Record { ..record, fields })
}

pub data Subscription { topics: List<List<u8>>, keys: List<List<u8>> }

pub fn Subscription.new(edit rng: random.Rng, count: Size) -> Subscription {
  topics = List.filled_by(count, _ => rng.bytes(rng.between(36, 44)))
  Subscription { topics, keys: List.filled_by(count, _ => rng.bytes(rng.between(36, 44))) }
}

// Each case has a choice of topics and a choice of keys.
pub fn topics_and_keys(subscriptions: [Subscription]) -> Rules {
  cases = subscriptions.map(each => in_order([any_sample(each.topics), any_sample(each.keys)]))
  rules(short_strings(2), cases)
}
