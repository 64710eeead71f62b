import /tests/model

test "the dispatcher's lists get the plain model's answers" {
  set_time_limit(120s)
  var rng = random.new(1)
  rules = each(Load.all).rules(edit rng, case_count)
  (layout, cases) = (rules.layout, rules.cases)
  matcher = rawmatch.compile(layout, cases)
  expect matcher.undecided_cases == []
  for record in rules.records(edit rng, 200).chunks(layout.size()) {
    result = matcher.run(record)
    expect result?.case == model.first_match(layout, cases, record)
    found = result else continue
    expect matcher.dead_cases.all(dead => dead.case != found.case)
    spans = List.filled_by(found.capture_count(), i => found.capture_at(i))
    expect spans == model.captures(layout, 0, cases[found.case], record).map(each => each.1)
  }

  expect model.first_match(layout, cases, try matcher.coverage.example()) is none
}
