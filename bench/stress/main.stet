// Compiles one hard list, and fails if that takes too much time or memory. Its arguments are the
// list's shape, and a seed that picks its sizes and values.

import random
import rawmatch
import unix
import /bench/dispatcher/traffic { Rules }
import ./lists

// The times are of the processor, and leave room for a slow machine.
table Shape   | time: Duration | megabytes: Int {
  pigeonholes | 5s             | 200
  alarms      | 5s             | 200
  choices     | 5s             | 200
  flags       | 5s             | 200
  tiers       | 1s             | 50
  few_kinds   | 5s             | 73
  many_kinds  | 5s             | 120
  hosts       | 5s             | 200
  blobs       | 1s             | 100
  keys        | 1s             | 50
}

fn Shape.rules(self, seed: Int) -> Rules {
  var rng = random.new(seed)
  (count, scale) = (rng.between(600, 1000), 3 + seed.floor_mod(4))
  match self {
    :pigeonholes => lists.pigeonholes(7 + scale)
    :alarms => lists.alarms(edit rng, count, scale, 2 * scale)
    :choices => lists.choices(edit rng, count, scale)
    :flags => lists.flags(edit rng, count, count / (1 + scale))
    :tiers => lists.tiers(10_000)
    :few_kinds => lists.subscriptions(edit rng, 500, 500, 5)
    :many_kinds => lists.subscriptions(edit rng, 500, 200, 20)
    :hosts => lists.connections(edit rng, 500, 1000)
    :blobs => lists.blobs(edit rng, 800)
    :keys => lists.keys(edit rng, 10_000)
  }
}

// Returns the processor time so far, and the most megabytes that have been in use.
fn usage() -> (Duration, Int) {
  :ok(user, kernel, peak) = Process.resource_usage() else panic("a process can ask about itself")
  (Duration.from_ms((user + kernel) / 1000), peak / 1_000_000)
}

fn main() -> u8 {
  args = Env.args()
  shape = Shape.all.first_where(each => args.size == 2 and args[0] == each.name) else {
    Log.line("give a shape and a seed, such as: alarms 1")
    return 2
  }

  rules = shape.rules(args[1].to_int() else return 2)
  start = usage().0
  matcher = rawmatch.compile(rules.layout, rules.cases)
  (end, megabytes) = usage()

  (dead, undecided) = (matcher.dead_cases.size, matcher.undecided_cases.size)
  reports = "{rules.cases.size} cases, {dead} dead and {undecided} undecided"
  Console.print("{shape.name}: {reports}, in {end - start} and {megabytes} MB")
  if end - start <= shape.time and megabytes <= shape.megabytes { 0 } else { 1 }
}
