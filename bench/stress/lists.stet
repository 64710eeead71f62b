// Lists that are hard on the graph or on the reports. Fields are named f0, f1 and so on.

import random
import rawmatch { Alternative, Field, Integer, Layout, Pattern, Record, Union }
import /bench/dispatcher/traffic { Rules, little }

fn rules(take layout: Layout, take cases: List<Pattern>) -> Rules {
  Rules { layout, cases, strays: [:anything] }
}

fn record_of(parts: [Layout]) -> Layout {
  var fields = List<Field>(), size = 0
  for i, part in parts {
    fields.push(Field("f{i}", size, part))
    size += part.size()
  }

  :record(Record { size, fields })
}

fn both(take first: Pattern, take second: Pattern) -> Pattern {
  :fields([("f0", first), ("f1", second)])
}

fn either(pattern: Pattern) -> Pattern {
  :one_of([:fields([("f0", pattern)]), :fields([("f1", pattern)])])
}

fn addresses(edit rng: random.Rng, count: Size) -> Pattern {
  :one_of(List.filled_by(count, _ => :equals(rng.below(1 << 32))))
}

// Each case has its own senders, and a limit for each of a few of 40 kinds of message.
pub fn subscriptions(edit rng: random.Rng, count: Size, senders: Size, kinds: Size) -> Rules {
  alternatives =
    List.filled_by(40, i => Alternative { name: "a{i}", tag: i, offset: 4, layout: little(4) })
  body = Union { size: 8, tag: Integer { size: 1 }, alternatives }
  rules(
    record_of([little(4), :union(body)]),
    List.filled_by(count, _ => {
      wanted = rng.sample(alternatives, kinds)
        .map(kind => Pattern.alternative(kind.name, :between(0, rng.below(1 << 32))))
      both(addresses(edit rng, senders), :one_of(wanted))
    }),
  )
}

// Each case has its own hosts and a port, at either end of a connection.
pub fn connections(edit rng: random.Rng, count: Size, hosts: Size) -> Rules {
  layout = record_of([4, 2].map(size => record_of([little(size), little(size)])))
  rules(layout, List.filled_by(count, _ => {
    both(either(addresses(edit rng, hosts)), either(:equals(rng.below(1024))))
  }))
}
