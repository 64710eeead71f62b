// Times a dispatcher that reloads each of three lists of rules 20 times, and runs 500,000 records
// after each reload. To time only some of the lists, name them as arguments.

import random
import rawmatch { Matcher }
import ./frames
import ./messages
import ./orders
import ./traffic { Rules }

const case_count = 800
const reloads = 20
const runs = 500_000
const buffered = 50_000

type Load = messages | frames | orders

fn Load.rules(self, edit rng: random.Rng, count: Size) -> Rules {
  match self {
    :messages => messages.rules(edit rng, count)
    :frames => frames.rules(edit rng, count)
    :orders => orders.rules(edit rng, count)
  }
}

// Returns a sum of the winners and their captures, by which two builds can be compared.
fn dispatch(matcher: Matcher, buffer: [u8], seed: Int) -> Int {
  size = matcher.record_size()
  var rng = random.new(seed), sum = 0
  for _ in 0..runs {
    record = buffer.chunk(rng.below(buffered), size)
    found = matcher.run(record) else continue
    sum += found.case
    for i in 0..found.capture_count() {
      span = found.capture_at(i)
      sum += span.offset + span.size + record[span.offset]
    }
  }

  sum
}

fn Load.time(self) {
  var rng = random.new(1)
  rules = @rules(edit rng, case_count)
  buffer = rules.records(edit rng, buffered)
  var compiling = 0s, running = 0s, sum = 0, dead = 0
  for reload in 0..reloads {
    start = Clock.monotonic()
    matcher = rawmatch.compile(rules.layout, rules.cases)
    compiled = Clock.monotonic()
    sum += dispatch(matcher, buffer, reload)
    running += Clock.monotonic() - compiled
    compiling += compiled - start
    dead = matcher.dead_cases.size
  }

  compile_ms = (compiling.float_seconds() * 1e3 / F64(reloads)).to_fixed(2)
  run_ns = (running.float_seconds() * 1e9 / F64(reloads * runs)).to_fixed(1)
  total = (compiling + running).ms()
  Log.line("{@name}: {compile_ms} ms a compile, {run_ns} ns a record, {total} ms in all")
  Console.print("{@name}: {dead} dead cases, and a sum of {sum}")
}

fn main() {
  names = Env.args()
  for load in Load.all {
    if names.is_empty() or names.any(name => name == load.name) { load.time() }
  }
}
