import /tests/models/model
import /tests/models/sequence_model { parse }

test "the dispatcher's lists get the plain model's answers" {
  set_time_limit(120s)
  var rng = random.new(1)
  rules = each(Load.messages, Load.frames, Load.orders).rules(edit rng, case_count)
  (layout, cases) = (rules.layout, rules.cases)
  matcher = rawmatch.compile(layout, cases)
  expect matcher.undecided_cases == []
  for record in rules.records(edit rng, 200).chunks(layout.size()) {
    result = matcher.run(record)
    expect result?.case == model.first_match(layout, cases, record)
    found = result else continue
    expect matcher.dead_cases.all(dead => dead.case != found.case)
    spans = List.filled_by(found.capture_count(), i => found.capture_at(i))
    expect spans == model.captures(layout, 0, cases[found.case], record).map(each => each.1)
  }

  expect model.first_match(layout, cases, try matcher.coverage.example()) is none
}

test "frames at their real lengths get the plain model's answers, and those of padded ones" {
  set_time_limit(120s)
  (real, padded) = (Load.packets.traffic(200), Load.frames.traffic(200))
  (matcher, fixed) =
    (rawmatch.compile(real.layout, real.cases), rawmatch.compile(padded.layout, padded.cases))
  expect matcher.undecided_cases == [] and matcher.coverage is :unhandled(_)
  expect matcher.dead_cases.map(dead => dead.case) == fixed.dead_cases.map(dead => dead.case)
  for i in 0..200 {
    record = real.record(i)
    (tree, result) = (parse(real.layout, record), matcher.run(record))
    expect result?.case == real.cases.find_where(pattern => tree.matches(pattern, record))
    expect result?.case == fixed.run(padded.record(i))?.case
    expect matcher.size_of(record) == record.size
    found = result else continue
    spans = List.filled_by(found.capture_count(), n => found.capture_at(n))
    expect spans == tree.captures(real.cases[found.case], record).map(each => each.1)
  }
}
