// Times compiling and running, beside a plain loop that tries the same cases in order. It fails if
// the two ever disagree. Its one argument is the number of cases.

import random
import rawmatch { Alternative, Field, Integer, Layout, Pattern, Record, Union }

// A message is a 32-bit kind, and then 32-bit fields.
const field_count = 15
const message_size = 4 + 4 * field_count
const message_count = 50_000

type Limit { field: Int, low: u32, high: u32 }
type Rule { kind: u32 = 0, limits: List<Limit> }

type Workload =
  | protocol    // Three cases for each kind of message, from the most specific to the least.
  | sparse_ids  // Each case is a random 32-bit constant.
  | ranges      // Ranges of one field, which overlap.
  | firewall    // Address prefixes and ports, any of which may be left out.
  | scattered   // Each case tests three fields of its own choosing.

fn exactly(field: Int, value: Int) -> Limit { Limit { field, low: u32(value), high: u32(value) } }

fn subnet(edit rng: random.Rng, field: Int) -> Limit {
  size = 1 << (8 * rng.below(3))
  address = (10 << 24) + (rng.below(32) << 16) + (rng.below(8) << 8) + rng.below(256)
  low = address - address % size
  Limit { field, low: u32(low), high: u32(low + size - 1) }
}

fn Workload.rule(self, edit rng: random.Rng, n: Int) -> Rule {
  match self {
    :protocol => {
      limits = [
        exactly(0, rng.below(4)),
        exactly(1, rng.below(9)),
        Limit { field: 5, low: 10, high: 99 },
      ]
      Rule { kind: u32(n / 3), limits: copy limits[..[3, 2, 0][n % 3]] }
    }
    :sparse_ids => Rule { limits: [exactly(2, rng.below(1 << 32))] }
    :ranges => {
      low = rng.below(1 << 31)
      Rule { limits: [Limit { field: 2, low: u32(low), high: u32(low + rng.below(1 << 23)) }] }
    }
    :firewall => {
      port = if rng.chance(0.8) {
        exactly(3, rng.below(40))
      } else {
        Limit { field: 3, low: 1024, high: 65535 }
      }

      limits = [subnet(edit rng, 0), subnet(edit rng, 1), exactly(2, rng.below(3)), port]
      Rule { limits: rng.sample(limits, rng.between(2, 4)) }
    }
    :scattered => {
      fields = rng.sample(List.filled_by(field_count, i => i), 3)
      Rule { limits: fields.map(field => exactly(field, rng.below(8))) }
    }
  }
}

fn layout(kinds: Int) -> Layout {
  fields = List.filled_by(field_count, i => Field("f{i}", 4 * i, :integer(Integer { size: 4 })))
  contents: Layout = :record(Record { size: 4 * field_count, fields })
  alternatives =
    List.filled_by(kinds, n => Alternative { name: "k{n}", tag: n, offset: 4, layout: contents })
  :union(Union { size: message_size, tag: Integer { size: 4 }, alternatives })
}

fn Rule.pattern(self) -> Pattern {
  fields = @limits.map(limit => ("f{limit.field}", Pattern.between(limit.low, limit.high)))
  :alternative("k{@kind}", :fields(fields))
}

fn Rule.matches(self, message: [u8]) -> Bool {
  message.load_le32(0) == @kind
    and @limits.all(limit => limit.low <= message.load_le32(4 + 4 * limit.field) <= limit.high)
}

// Each message is made to suit a random rule, though an earlier one may win it.
fn messages_for(edit rng: random.Rng, rules: [Rule]) -> List<u8> {
  var bytes = List<u8>()
  for _ in 0..message_count {
    rule = rules[rng.below(rules.size)]
    var values = List.filled_by(field_count, _ => rng.below(8))
    for limit in rule.limits { values[limit.field] = rng.between(limit.low, limit.high) }
    bytes.put_le32(rule.kind)
    for value in values { bytes.put_le32(u32(value)) }
  }

  bytes
}

// Returns each message's winner, and the nanoseconds that a message took in the best of five
// passes.
fn timed<E>(messages: [u8], choose: fn([u8]) -> Int? fails E) -> (List<Int?>, F64) fails E {
  var winners = List<Int?>.filled(message_count, none), best = F64.infinity()
  for _ in 0..5 {
    start = Clock.monotonic()
    for i in 0..message_count {
      winners[i] = choose(messages[i * message_size..(i + 1) * message_size])
    }

    best = min(best, (Clock.monotonic() - start).float_seconds())
  }

  (winners, best * 1e9 / F64(message_count))
}

fn main() -> u8 {
  count = Env.args().first()?.to_int() else 0
  if count < 1 {
    Log.line("give the number of cases, such as 600")
    return 2
  }

  for workload in Workload.all {
    var rng = random.new(1)
    rules = List.filled_by(count, n => workload.rule(edit rng, n))
    described = layout(Int(rules[count - 1].kind) + 1)
    cases = rules.map(rule => rule.pattern())
    messages = messages_for(edit rng, rules)

    start = Clock.monotonic()
    matcher = rawmatch.compile(described, cases)
    compile_time = Clock.monotonic() - start

    (found, graph_ns) = timed(messages, message => matcher.run(message)?.case)
    (expected, plain_ns) =
      timed(messages, message => rules.find_where(rule => rule.matches(message)))
    if found != expected {
      Log.line("{workload.name}: the graph and the plain loop disagree")
      return 1
    }

    built = "{matcher.node_count()} nodes in {compile_time.ms()} ms"
    Console.print(
      "{workload.name}: {built}, {graph_ns.to_fixed(1)} ns a message, {plain_ns.to_fixed(0)} ns in order"
    )
  }

  0
}
