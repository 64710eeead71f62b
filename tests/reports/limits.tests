// A limit can leave verdicts undecided, but never makes one wrong or changes a winner. The same
// limit always gives the same reports.

import random
import rawmatch {
  Alternative, BadPattern, Field, Integer, Layout, Part, Pattern, Record, Union, compile,
}
import /bench/stress/lists as hard_lists
import /support/shorthand { big, byte, counted_by, field, side_by_side }
import /tests/generators/generator { Generator, Widths }
import /tests/generators/sequences { sequence }
import /tests/helpers/checks { winner }
import /tests/models/model
import /tests/models/sequence_model { parse }

test "with no reports, everything is undecided and the matcher is whole" {
  short: Layout = :integer(Integer { size: 2, order: :big })
  point = Record { size: 4, fields: [Field("x", 0, short), Field("y", 2, short)] }
  alternatives: List<Alternative> = [
    Alternative { name: "stop", tag: 1 },
    Alternative { name: "move", tag: 2, offset: 2, layout: :record(point) },
  ]

  layout: Layout = :union(Union { size: 6, tag: Integer { size: 1 }, alternatives })
  cases: List<Pattern> = [
    :alternative("move", :fields([("x", :between(0, 99)), ("y", :capture("y", :anything))])),
    :alternative("move", :fields([("x", :equals(7))])),
    :alternative("stop", :anything),
  ]

  matcher = compile(layout, cases, limit: :no_reports)
  expect matcher.dead_cases == [] and matcher.undecided_cases == [0, 1, 2]
  expect matcher.coverage is :undecided and matcher.coverage.example() is none
  record: List<u8> = [2, 0xaa, 0, 7, 1, 0]
  expect matcher.run(record) is some(found) and found.case == 0 and found.capture("y")?.offset == 4

  too_large: Pattern = :alternative("move", :fields([("x", :equals(65_536))]))
  expect compile(layout, [too_large], limit: :no_reports) fails BadPattern {
    problem: :out_of_range,
    ..,
  }
}

// Other tests compare the exact reports with the model, on every record of a small layout.
test "a limit only ever turns a verdict into undecided" (seed: Int, widths: Widths) {
  var generator = Generator(seed, 0, widths)
  layout = generator.layout()
  cases = generator.cases(layout)
  exact = compile(layout, cases, limit: :unlimited)
  losers = exact.dead_cases.map(dead => dead.case)
  for scale in 1..10 {
    steps = generator.rng.below(1 << (2 * scale))
    matcher = compile(layout, cases, limit: :steps(steps))
    undecided = matcher.undecided_cases
    expect undecided == List.filled_by(cases.size, case => case).filter(case => undecided.has(case))
    expect matcher.dead_cases.map(dead => dead.case)
      == losers.filter(case => not undecided.has(case))
    for dead in matcher.dead_cases.first_items(5) {
      expect dead.hidden_by.all(case => case < dead.case)
      alone = (dead.hidden_by + [dead.case]).map(case => cases[case])
      expect compile(layout, alone, limit: :unlimited).dead_cases.last()?.case == alone.size - 1
    }

    match matcher.coverage {
      :undecided => {}
      :complete => expect exact.coverage is :complete
      :unknown_tags_only(_) => expect exact.coverage is :unknown_tags_only(_)
      :unhandled(example) => expect not model.has_unknown_tag(layout, 0, example)
    }

    if matcher.coverage.example() is some(example) {
      expect model.first_match(layout, cases, example) is none
    }
  }
}

test "the winner and its captures don't depend on the limit" (
  seed: Int,
  widths: Widths,
  steps: u16,
) {
  var generator = Generator(seed, 0, widths)
  layout = generator.layout()
  cases = generator.cases(layout)
  matcher = compile(layout, cases, limit: if seed % 3 == 0 { :no_reports } else { :steps(steps) })
  for _ in 0..40 {
    record = generator.record(layout, cases)
    expect matcher.run(record)?.case == model.first_match(layout, cases, record)
    found = matcher.run(record) else continue
    for (name, span) in model.captures(layout, 0, cases[found.case], record) {
      expect found.capture(name) == span
    }
  }
}

test "a limit leaves a sequence's reports undecided, and never wrong" (seed: Int) {
  var generator = Generator(seed, 0, :wide)
  layout = sequence(edit generator)
  cases = generator.cases(layout)
  exact = compile(layout, cases, limit: :unlimited)
  for steps in [generator.rng.below(1000), generator.rng.below(100_000), rawmatch.usual_steps] {
    matcher = compile(layout, cases, limit: :steps(steps))
    expect matcher.dead_cases.map(dead => dead.case)
      == exact.dead_cases
        .map(dead => dead.case)
        .filter(case => not matcher.undecided_cases.has(case))
    if matcher.coverage is :complete { expect exact.coverage is :complete }
    example = matcher.coverage.example() else continue
    tree = parse(layout, example)
    expect tree.span.size == example.size and not cases.any(case => tree.matches(case, example))
    expect tree.has_unknown_tag(example) == (matcher.coverage is :unknown_tags_only(_))
  }
}

fn counts(name: Str, low: i128, high: i128) -> Pattern { field(name, :between(low, high)) }

test "an example that's too long for the limit leaves the coverage undecided" {
  layout: Layout = :sequence([Part("n", big(8)), Part("b", counted_by("n", Size.largest()))])
  matcher = compile(layout, [counts("n", 0, 1 << 50)])
  expect matcher.coverage is :undecided and matcher.undecided_cases == []
  expect compile(layout, [counts("n", 0, 999_999)], limit: :steps(100_000)).coverage is :undecided
  expect compile(layout, [counts("n", 0, 999_999)], limit: :steps(200_000)).coverage
    is :unhandled(_)
}

test "a higher limit settles what a lower one doesn't" {
  rules = hard_lists.pigeonholes(6)
  expect compile(rules.layout, rules.cases, limit: :steps(100_000)).undecided_cases == [81]
  expect compile(rules.layout, rules.cases, limit: :steps(100_000_000)).undecided_cases == []
}

test "800 alarms on five of eight readings" {
  set_time_limit(240s)
  var rng = random.new(1)
  rules = hard_lists.alarms(edit rng, 800, 5, 8)
  matcher = compile(rules.layout, rules.cases)
  again = compile(rules.layout, rules.cases)
  expect again.dead_cases == matcher.dead_cases and again.coverage == matcher.coverage
  expect again.undecided_cases == matcher.undecided_cases
  for record in rules.records(edit rng, 300).chunks(16) {
    first = model.first_match(rules.layout, rules.cases, record)
    expect winner(matcher, record) == first and matcher.dead_cases.all(dead => first != dead.case)
  }
}

test "a fixed layout's example costs steps once it's over 64 KB" {
  (size, steps, is_found) = each(
    (65_536, 5000, true),
    (65_537, 5000, false),
    (1_048_576, 100_000, false),
    (1_048_576, 200_000, true),
  )

  layout = side_by_side([big(4), :bytes(size - 4)])
  matcher = compile(layout, [field("f0", :equals(0))], limit: :steps(steps))
  expect matcher.dead_cases == [] and matcher.undecided_cases == []
  expect if is_found { matcher.coverage is :unhandled(_) } else { matcher.coverage is :undecided }
}

// Some of these limits leave case 254 for a second round, after the catch-all has won a record that
// case 254 matches too. A later case's win mustn't count against it.
test "no limit gets a case called dead because a later one was judged first" {
  set_time_limit(120s)
  var cases = List.filled_by(254, value => Pattern.equals(value))
  cases.append([:between(0, 254), :anything])
  for steps in 0..=20_000 by 100 {
    limited = compile(byte, cases, limit: :steps(steps))
    expect limited.dead_cases == [] and limited.coverage is :complete | :undecided
  }

  matcher = compile(byte, cases)
  expect matcher.dead_cases == [] and matcher.undecided_cases == []
  expect matcher.coverage is :complete
  for value in 0..256 { expect winner(matcher, [u8(value)]) == value }
}
