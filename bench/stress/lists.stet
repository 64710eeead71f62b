// Lists that are hard on the graph or on the reports. Fields are named f0, f1 and so on.

import random
import rawmatch { Alternative, Counted, Field, Integer, Layout, Part, Pattern, Record, Union }
import /bench/dispatcher/traffic { Rules, big, flag, little }

pub fn rules(take layout: Layout, take cases: List<Pattern>) -> Rules {
  Rules { layout, cases, strays: [:anything] }
}

pub fn record_of(parts: [Layout]) -> Layout {
  var fields = List<Field>(), size = 0
  for i, part in parts {
    fields.push(Field("f{i}", size, part))
    size += part.size()
  }

  :record(Record { size, fields })
}

pub fn both(take first: Pattern, take second: Pattern) -> Pattern {
  :fields([("f0", first), ("f1", second)])
}

pub fn either(make: fn() -> Pattern) -> Pattern {
  :one_of([:fields([("f0", make())]), :fields([("f1", make())])])
}

fn addresses(seed: Int, count: Size) -> Pattern {
  var rng = random.new(seed)
  :one_of(List.filled_by(count, _ => :equals(rng.below(1 << 32))))
}

// Each case has its own senders, and a limit for each of a few of 40 kinds of message.
pub fn subscriptions(edit rng: random.Rng, count: Size, senders: Size, kinds: Size) -> Rules {
  alternatives =
    List.filled_by(40, i => Alternative { name: "a{i}", tag: i, offset: 4, layout: little(4) })
  body = Union { size: 8, tag: Integer { size: 1 }, alternatives }
  rules(
    record_of([little(4), :union(body)]),
    List.filled_by(count, _ => {
      wanted = rng.sample(alternatives, kinds)
        .map(kind => Pattern.alternative(kind.name, :between(0, rng.below(1 << 32))))
      both(addresses(rng.below(1 << 60), senders), :one_of(wanted))
    }),
  )
}

// Each case has its own hosts and a port, at either end of a connection.
pub fn connections(edit rng: random.Rng, count: Size, hosts: Size) -> Rules {
  layout = record_of([4, 2].map(size => record_of([little(size), little(size)])))
  rules(layout, List.filled_by(count, _ => {
    (seed, port) = (rng.below(1 << 60), rng.below(1024))
    both(either(() => addresses(seed, hosts)), either(() => :equals(port)))
  }))
}

// Every record has a large byte, or else two small ones that are equal. So the catch-all at the end
// can't win, but a search has to try every way to keep the bytes apart.
pub fn pigeonholes(fields: Size) -> Rules {
  small = fields - 1
  var cases = List.filled_by(fields, i => Pattern.fields([("f{i}", :between(small, 255))]))
  for i in 0..fields {
    for j in i + 1..fields {
      for v in 0..small {
        cases.push(:fields([("f{i}", :equals(v)), ("f{j}", :equals(v))]))
      }
    }
  }

  rules(record_of(List.filled(fields, little(1))), cases + [Pattern.anything])
}

// Tests `width` of some 16-bit readings, each with an upper or a lower limit.
fn alarm(edit rng: random.Rng, width: Size, readings: Size) -> Pattern {
  :fields(rng.sample(List.filled_by(readings, i => "f{i}"), width).map(name => {
    limit = rng.below(65_536)
    (name, if rng.chance(0.5) { Pattern.between(0, limit) } else { :between(limit, 65_535) })
  }))
}

pub fn alarms(edit rng: random.Rng, count: Size, width: Size, readings: Size) -> Rules {
  cases = List.filled_by(count, _ => alarm(edit rng, width, readings))
  rules(record_of(List.filled(readings, little(2))), cases)
}

// Each case has a few alarms for each of three machines, and needs one to go off on all of them.
pub fn choices(edit rng: random.Rng, count: Size, options: Size) -> Rules {
  cases = List.filled_by(count, _ => Pattern.fields(List.filled_by(3, machine => {
    ("f{machine}", Pattern.one_of(List.filled_by(options, _ => alarm(edit rng, 3, 6))))
  })))

  rules(record_of(List.filled(3, record_of(List.filled(6, little(2))))), cases)
}

// Each case tests three flags.
pub fn flags(edit rng: random.Rng, count: Size, flag_count: Size) -> Rules {
  names = List.filled_by(flag_count, i => "f{i}")
  cases = List.filled_by(count, _ => {
    Pattern.fields(rng.sample(names, 3).map(name => (name, Pattern.equals(rng.below(2)))))
  })

  rules(record_of(List.filled(flag_count, flag(0))), cases)
}

pub fn tiers(count: Size) -> Rules {
  rules(little(4), List.filled_by(count, i => :between(0, 10 * (i + 1))))
}

// Each case has its own prefix for each of three parts, which can be up to a gigabyte long.
pub fn blobs(edit rng: random.Rng, count: Size) -> Rules {
  var parts = List<Part>()
  for i in 0..3 {
    parts.push(Part("n{i}", big(8)))
    parts.push(Part("f{i}", :counted(Counted { count: ["n{i}"], unit: 8, greatest: 1 << 30 })))
  }

  rules(
    :sequence(parts),
    List.filled_by(
      count,
      _ => :fields(List.filled_by(3, i => ("f{i}", :starts_with(rng.bytes(4))))),
    ),
  )
}

// Each case has its own sample for a flow's key, which is an address, a port and a zone.
pub fn keys(edit rng: random.Rng, count: Size) -> Rules {
  key = record_of([big(4), big(2), :integer(Integer { size: 2, is_signed: true })])
  rules(
    record_of([big(1), key]),
    List.filled_by(count, _ => :fields([("f1", :same_as(rng.bytes(8)))])),
  )
}
