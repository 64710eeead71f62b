import /tests/generators/generator { Generator, Widths }
import /tests/helpers/aliases { aliased, aliased_records }
import /tests/models/model
import ./assembly { graph_of }
import ./layout { Field, Integer, Record }
import ./lowering { lower }
import ./merging { merged }

fn reports(
  layout: Layout,
  cases: [Pattern],
  probe_allowance: Int,
  refusal: Pattern? = none,
) -> (List<DeadCase>, Coverage) {
  var lowered = lower(layout, cases), reporter = Reporter(lowered.out, none, probe_allowance)
  graph = graph_of(merged(lowered.out), lowered.out.cases)
  found = reporter.report(layout, edit lowered, graph, refusal)
  (found.dead_cases, found.coverage)
}

// Few random cases are hard enough to reach the search by themselves.
test "the reports hold wherever probing gives up" (seed: Int, widths: Widths) {
  for round in 0..8 {
    var generator = Generator(seed, round, widths)
    layout = generator.layout()
    cases = generator.cases(layout)
    (probed, probed_gap) = reports(layout, cases, most_probes)
    (searched, gap) = reports(layout, cases, round % 2 * round)
    expect searched.map(dead => dead.case) == probed.map(dead => dead.case)
    expect (gap is :complete) == (probed_gap is :complete)
    expect (gap is :unhandled(_)) == (probed_gap is :unhandled(_))
    if gap.example() is some(example) {
      expect model.first_match(layout, cases, example) is none
      expect model.has_unknown_tag(layout, 0, example) == (gap is :unknown_tags_only(_))
    }

    // Each way of finding what hides a case is checked by the other.
    for (found, probes) in [(probed.first_items(5), 0), (searched.first_items(5), most_probes)] {
      for dead in found {
        alone = (dead.hidden_by + [dead.case]).map(case => cases[case])
        expect reports(layout, alone, probes).0.last()?.case == dead.hidden_by.size
      }
    }
  }
}

test "the reports know when two fields are the same" (seed: Int, has_probes: Bool) {
  var generator = Generator(seed, 0, :narrow)
  layout = aliased()
  cases = generator.cases(layout).first_items(6)
  (dead, gap) = reports(layout, cases, if has_probes { most_probes } else { 0 })
  winners = Set.of(aliased_records().map(record => model.first_match(layout, cases, record)))
  expect dead.map(each => Int(each.case))
    == List.filled_by(cases.size, case => case).filter(case => not winners.has(case))
  expect (gap is :complete) == (not winners.has(none))
}

test "refused records count as if an earlier case took them" (seed: Int, widths: Widths) {
  for round in 0..4 {
    var generator = Generator(seed, round, widths)
    layout = generator.layout()
    (refusal, cases) = (generator.pattern(layout), generator.cases(layout))
    (expected, expected_gap) = reports(layout, List.filled(1, refusal) + cases, most_probes)
    (dead, gap) = reports(layout, cases, round % 2 * most_probes, refusal)
    expect dead.map(each => each.case + 1)
      == expected.map(each => Int(each.case)).filter(n => n > 0)
    expect dead.all(each => each.hidden_by.all(case => case < each.case))
    expect (gap is :complete) == (expected_gap is :complete)
    expect (gap is :unhandled(_)) == (expected_gap is :unhandled(_))
    if gap.example() is some(example) { expect not model.matches(layout, 0, refusal, example) }
  }
}

// Each case has sets of ids among its other tests, which may contradict one another.
fn with_sets(edit generator: Generator) -> (Layout, List<Pattern>) {
  :record(head) = aliased() else panic("it's a record")
  ids = List.filled_by(3, i => Field("id{i}", 2 + 2 * i, :integer(Integer { size: 2 })))
  cases = List.filled_by(generator.rng.between(1, 6), _ => {
    var wanted = generator.rng.sample(head.fields, 3)
      .map(field => (field.name, generator.pattern(field.layout)))
    for id in ids {
      evens = List.filled_by(generator.rng.between(1, 100), n => Pattern.equals(2 * n))
      wanted.push((id.name, :one_of(evens)))
    }

    generator.rng.shuffle(edit wanted)
    Pattern.fields(wanted)
  })

  (:record(Record { size: 8, fields: head.fields + ids }), cases)
}

test "the reports stop within a pass over the list of their limit" (seed: Int, has_probes: Bool) {
  var generator = Generator(seed, 0, :narrow)
  (layout, cases) = with_sets(edit generator)
  for scale in 5..10 {
    steps = generator.rng.below(1 << (2 * scale))
    var lowered = lower(layout, cases)
    var reporter = Reporter(lowered.out, steps, if has_probes { most_probes } else { 0 })
    graph = graph_of(merged(lowered.out), lowered.out.cases)
    _ = reporter.report(layout, edit lowered, graph)
    expect reporter.budget.spent <= steps + 10_000 + 50 * lowered.out.ranges.size
  }
}
