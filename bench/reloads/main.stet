// Times the reports on lists that are easy to judge, and runs on subscriptions with two choices of
// samples. It fails if any are slow or wrong.

import random
import rawmatch { Matcher, ReportLimit }
import unix
import /bench/dispatcher/traffic { Rules }
import /support/shorthand { with_lengths }
import ./lists { Subscription }

data Missed { list: Text }

fn processor_time() -> Duration {
  :ok(user, kernel, _) = Process.resource_usage() else panic("a process can ask about itself")
  1us * (user + kernel)
}

fn timed(rules: Rules, limit: ReportLimit) -> (Matcher, Duration) {
  start = processor_time()
  matcher = rawmatch.compile(rules.layout, rules.cases, limit: limit)
  (matcher, processor_time() - start)
}

// The reports may add this much time to a compile.
fn judge_within(name: Str, rules: Rules, limit: ReportLimit, most: Duration) -> Matcher {
  bare = timed(rules, :no_reports).1
  (matcher, time) = timed(rules, limit)
  undecided = matcher.undecided_cases.size
  Console.print("{name}, {limit}: {time.ms()} ms against {bare.ms()}, with {undecided} undecided")
  if time > bare + most { fail Missed { list: name } }
  matcher
}

// Every case has to be found to win. Returns the size of the unhandled example.
fn all_win_within(name: Str, rules: Rules, most: Duration) -> Size {
  matcher = judge_within(name, rules, :usual, most)
  :unhandled(example) = matcher.coverage else fail Missed { list: name }
  if matcher.dead_cases != [] or matcher.undecided_cases != [] { fail Missed { list: name } }
  example.size
}

fn run_subscriptions(edit rng: random.Rng, samples: Size) {
  name = "{samples} topics and keys"
  all = List.filled_by(500, _ => Subscription(edit rng, samples))
  matcher = judge_within(name, lists.topics_and_keys(all), :usual, 2s)

  // The key is either the same case's as the topic, or the next one's.
  for shift in 0..2 {
    records = List.filled_by(5000, _ => {
      case = rng.below(500)
      key = all[(case + shift) % 500].keys[rng.below(samples)]
      (case, with_lengths([all[case].topics[rng.below(samples)], key]))
    })

    // Other programs can slow a round down, so the fastest counts.
    var best = 1s
    for _ in 0..10 {
      start = processor_time()
      for (case, record) in records {
        if matcher.run(record)?.case != (if shift == 0 { case } else { none }) {
          fail Missed { list: name }
        }
      }

      best = min(best, processor_time() - start)
    }

    Console.print("  {1000 * best.micros() / records.size} ns a record")
    if best > 5us * records.size { fail Missed { list: name } }
  }
}

fn main() {
  var rng = random.new(1)
  for round in 0..12 {
    drawn = lists.beside_long_samples(edit rng)
    _ = all_win_within("long samples {round}", drawn, 2s)
    _ = judge_within("long samples {round}", drawn, :steps(rng.below(1 << (8 + 2 * round))), 2s)
  }

  sets = lists.sets_before_body(:one_of([:equals(1), :equals(2)]), 3, 4, 2000)
  _ = judge_within("sets before a body", sets, :steps(1000), 100ms)
  _ = judge_within("no cases", lists.request_or_reply([]), :steps(1000), 100ms)
  _ = judge_within("a catch-all", lists.request_or_reply([:anything]), :steps(1000), 100ms)
  _ = all_win_within("sets before a body", sets, 2s)
  _ = judge_within("a blocklist", lists.blocklist(), :usual, 2s)
  _ = all_win_within("a firewall", lists.firewall(), 2s)
  _ = all_win_within("own fields", lists.own_fields(), 2s)
  _ = all_win_within("a large field", lists.beside_large_field(), 2s)
  _ = judge_within("a large field", lists.beside_large_field(), :steps(100_000), 2s)

  if all_win_within("a long topic", lists.long_topic(edit rng), 3s) > 100 {
    fail Missed { list: "a long topic" }
  }

  for samples in [8, 9, 20] { run_subscriptions(edit rng, samples) }
}
