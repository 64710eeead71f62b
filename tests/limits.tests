// What holds whatever the limit on the reports.

import rawmatch { Alternative, BadPattern, Field, Integer, Layout, Pattern, Record, Union, compile }
import /tests/generators/generator { Generator, Widths }
import /tests/models/model

test "with no reports, everything is undecided and the matcher is whole" {
  short: Layout = :integer(Integer { size: 2, order: :big })
  point = Record { size: 4, fields: [Field("x", 0, short), Field("y", 2, short)] }
  alternatives: List<Alternative> = [
    Alternative { name: "stop", tag: 1 },
    Alternative { name: "move", tag: 2, offset: 2, layout: :record(point) },
  ]

  layout: Layout = :union(Union { size: 6, tag: Integer { size: 1 }, alternatives })
  cases: List<Pattern> = [
    :alternative("move", :fields([("x", :between(0, 99)), ("y", :capture("y", :anything))])),
    :alternative("move", :fields([("x", :equals(7))])),
    :alternative("stop", :anything),
  ]

  matcher = compile(layout, cases, limit: :no_reports)
  expect matcher.dead_cases == [] and matcher.undecided_cases == [0, 1, 2]
  expect matcher.coverage is :undecided and matcher.coverage.example() is none
  record: List<u8> = [2, 0xaa, 0, 7, 1, 0]
  expect matcher.run(record) is some(found) and found.case == 0 and found.capture("y")?.offset == 4

  too_large: Pattern = :alternative("move", :fields([("x", :equals(65_536))]))
  expect compile(layout, [too_large], limit: :no_reports) fails BadPattern {
    problem: :out_of_range,
    ..,
  }
}

// Other tests compare the exact reports with the model, on every record of a small layout.
test "a limit only ever turns a verdict into undecided" (seed: Int, widths: Widths) {
  var generator = Generator(seed, 0, widths)
  layout = generator.layout()
  cases = generator.cases(layout)
  exact = compile(layout, cases, limit: :unlimited)
  losers = exact.dead_cases.map(dead => dead.case)
  for scale in 1..10 {
    steps = generator.rng.below(1 << (2 * scale))
    matcher = compile(layout, cases, limit: :steps(steps))
    undecided = matcher.undecided_cases
    expect undecided == List.filled_by(cases.size, case => case).filter(case => undecided.has(case))
    expect matcher.dead_cases.map(dead => dead.case)
      == losers.filter(case => not undecided.has(case))
    for dead in matcher.dead_cases.first_items(5) {
      expect dead.hidden_by.all(case => case < dead.case)
      alone = (dead.hidden_by + [dead.case]).map(case => cases[case])
      expect compile(layout, alone, limit: :unlimited).dead_cases.last()?.case == alone.size - 1
    }

    match matcher.coverage {
      :undecided => {}
      :complete => expect exact.coverage is :complete
      :unknown_tags_only(_) => expect exact.coverage is :unknown_tags_only(_)
      :unhandled(example) => expect not model.has_unknown_tag(layout, 0, example)
    }

    if matcher.coverage.example() is some(example) {
      expect model.first_match(layout, cases, example) is none
    }
  }
}

test "the winner and its captures don't depend on the limit" (
  seed: Int,
  widths: Widths,
  steps: u16,
) {
  var generator = Generator(seed, 0, widths)
  layout = generator.layout()
  cases = generator.cases(layout)
  matcher = compile(layout, cases, limit: if seed % 3 == 0 { :no_reports } else { :steps(steps) })
  for _ in 0..40 {
    record = generator.record(layout, cases)
    expect matcher.run(record)?.case == model.first_match(layout, cases, record)
    found = matcher.run(record) else continue
    for (name, span) in model.captures(layout, 0, cases[found.case], record) {
      expect found.capture(name) == span
    }
  }
}
