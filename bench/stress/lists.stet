// Lists that are hard on the graph or on the reports.

import random
import rawmatch { Alternative, Integer, Layout, Pattern, Union }
import /bench/dispatcher/traffic { Rules }
import /support/shorthand {
  big, byte_fields, either, flag, in_order, little, side_by_side, three_blobs,
}

pub fn rules(take layout: Layout, take cases: List<Pattern>) -> Rules {
  Rules { layout, cases, strays: [:anything] }
}

fn addresses(seed: Int, count: Size) -> Pattern {
  var rng = random.new(seed)
  :one_of(List.filled_by(count, _ => :equals(rng.below(1 << 32))))
}

// Each case has its own senders, and a limit for each of a few of 40 kinds of message.
pub fn subscriptions(edit rng: random.Rng, count: Size, senders: Size, kinds: Size) -> Rules {
  alternatives =
    List.filled_by(40, i => Alternative { name: "a{i}", tag: i, offset: 4, layout: little(4) })
  body = Union { size: 8, tag: Integer { size: 1 }, alternatives }
  rules(
    side_by_side([little(4), :union(body)]),
    List.filled_by(count, _ => {
      wanted = rng.sample(alternatives, kinds)
        .map(kind => Pattern.alternative(kind.name, :between(0, rng.below(1 << 32))))
      in_order([addresses(rng.below(1 << 60), senders), :one_of(wanted)])
    }),
  )
}

// Each case has its own hosts and a port, at either end of a connection.
pub fn connections(edit rng: random.Rng, count: Size, hosts: Size) -> Rules {
  layout = side_by_side([4, 2].map(size => side_by_side([little(size), little(size)])))
  rules(layout, List.filled_by(count, _ => {
    (seed, port) = (rng.below(1 << 60), rng.below(1024))
    in_order([either(() => addresses(seed, hosts)), either(() => :equals(port))])
  }))
}

// Every record has a large byte, or else two small ones that are equal. So the catch-all at the end
// can't win, but a search has to try every way to keep the bytes apart.
pub fn pigeonholes(fields: Size) -> Rules {
  small = fields - 1
  var cases = List.filled_by(fields, i => Pattern.fields([("f{i}", :between(small, 255))]))
  for i in 0..fields {
    for j in i + 1..fields {
      for v in 0..small {
        cases.push(:fields([("f{i}", :equals(v)), ("f{j}", :equals(v))]))
      }
    }
  }

  rules(byte_fields(fields), cases + [Pattern.anything])
}

// Tests `width` of some 16-bit readings, each with an upper or a lower limit.
fn alarm(edit rng: random.Rng, width: Size, readings: Size) -> Pattern {
  :fields(rng.sample(List.filled_by(readings, i => "f{i}"), width).map(name => {
    limit = rng.below(65_536)
    (name, if rng.chance(0.5) { Pattern.between(0, limit) } else { :between(limit, 65_535) })
  }))
}

pub fn alarms(edit rng: random.Rng, count: Size, width: Size, readings: Size) -> Rules {
  cases = List.filled_by(count, _ => alarm(edit rng, width, readings))
  rules(side_by_side(List.filled(readings, little(2))), cases)
}

// Each case has a few alarms for each of three machines, and needs one to go off on all of them.
pub fn choices(edit rng: random.Rng, count: Size, options: Size) -> Rules {
  cases = List.filled_by(count, _ => Pattern.fields(List.filled_by(3, machine => {
    ("f{machine}", Pattern.one_of(List.filled_by(options, _ => alarm(edit rng, 3, 6))))
  })))

  rules(side_by_side(List.filled(3, side_by_side(List.filled(6, little(2))))), cases)
}

// Each case tests three flags.
pub fn flags(edit rng: random.Rng, count: Size, flag_count: Size) -> Rules {
  names = List.filled_by(flag_count, i => "f{i}")
  cases = List.filled_by(count, _ => {
    Pattern.fields(rng.sample(names, 3).map(name => (name, Pattern.equals(rng.below(2)))))
  })

  rules(side_by_side(List.filled(flag_count, flag(0))), cases)
}

pub fn tiers(count: Size) -> Rules {
  rules(little(4), List.filled_by(count, i => :between(0, 10 * (i + 1))))
}

// Each case has its own prefix for each of three parts, which can be up to a gigabyte long.
pub fn blobs(edit rng: random.Rng, count: Size) -> Rules {
  rules(
    three_blobs(),
    List.filled_by(count, _ => {
      Pattern.fields(List.filled_by(3, i => ("b{i}", :starts_with(rng.bytes(4)))))
    }),
  )
}

// Each case has its own sample for a flow's key, which is an address, a port and a zone.
pub fn keys(edit rng: random.Rng, count: Size) -> Rules {
  key = side_by_side([big(4), big(2), :integer(Integer { size: 2, is_signed: true })])
  rules(
    side_by_side([big(1), key]),
    List.filled_by(count, _ => :fields([("f1", :same_as(rng.bytes(8)))])),
  )
}
