// Times a dispatcher that reloads each of four lists of rules 20 times, and runs 500,000 records
// after each reload. To time only some of the lists, name them as arguments.

import random
import rawmatch { Layout, Matcher, Pattern }
import ./frames
import ./messages
import ./orders
import ./packets
import ./traffic { Rules }

const case_count = 800
const reloads = 20
const runs = 500_000
const buffered = 50_000

type Load = messages | frames | orders | packets

fn Load.rules(self, edit rng: random.Rng, count: Size) -> Rules {
  match self {
    :messages => messages.rules(edit rng, count)
    :frames | :packets => frames.rules(edit rng, count)
    :orders => orders.rules(edit rng, count)
  }
}

// Record i is from `starts[i]` to `starts[i + 1]`.
type Traffic { layout: Layout, cases: List<Pattern>, buffer: List<u8>, starts: List<u32> }

fn Traffic.record(self, i: Size) -> [u8] { @buffer[@starts[i]..@starts[i + 1]] }

fn Load.traffic(self, count: Size) -> Traffic {
  var rng = random.new(1)
  rules = @rules(edit rng, case_count)
  (fixed, size) = (rules.records(edit rng, count), rules.layout.size())
  if self is not :packets {
    starts = List.filled_by(count + 1, i => u32(i * size))
    return Traffic { layout: take rules.layout, cases: take rules.cases, buffer: fixed, starts }
  }

  var buffer = List<u8>(), starts: List<u32> = [0]
  for frame in fixed.chunks(size) {
    buffer.append(packets.frame_like(frame, edit rng))
    starts.push(u32(buffer.size))
  }

  Traffic { layout: packets.layout(), cases: rules.cases.map(packets.rule_like), buffer, starts }
}

// Returns a sum of the winners and their captures, by which two builds can be compared.
fn dispatch(matcher: Matcher, traffic: Traffic, seed: Int) -> Int {
  size = matcher.record_size()
  var rng = random.new(seed), sum = 0
  for _ in 0..runs {
    pick = rng.below(buffered)
    record = if size > 0 { traffic.buffer.chunk(pick, size) } else { traffic.record(pick) }
    found = matcher.run(record) else continue
    sum += found.case
    for i in 0..found.capture_count() {
      span = found.capture_at(i)
      sum += span.offset + span.size + record[span.offset]
    }
  }

  sum
}

fn Load.time(self) {
  traffic = @traffic(buffered)
  var compiling = 0s, running = 0s, sum = 0, dead = 0
  for reload in 0..reloads {
    start = Clock.monotonic()
    matcher = rawmatch.compile(traffic.layout, traffic.cases)
    compiled = Clock.monotonic()
    sum += dispatch(matcher, traffic, reload)
    running += Clock.monotonic() - compiled
    compiling += compiled - start
    dead = matcher.dead_cases.size
  }

  compile_ms = (compiling.float_seconds() * 1e3 / F64(reloads)).to_fixed(2)
  run_ns = (running.float_seconds() * 1e9 / F64(reloads * runs)).to_fixed(1)
  total = (compiling + running).ms()
  Log.line("{@name}: {compile_ms} ms a compile, {run_ns} ns a record, {total} ms in all")
  Console.print("{@name}: {dead} dead cases, and a sum of {sum}")
}

fn main() {
  names = Env.args()
  for load in Load.all {
    if names.is_empty() or names.any(name => name == load.name) { load.time() }
  }
}
