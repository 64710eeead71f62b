test "the benchmark's lists are fully decided" {
  var rng = random.new(1)
  workload = each(Workload.all)
  rules = List.filled_by(600, n => workload.rule(edit rng, n))
  matcher = rawmatch.compile(layout(Int(rules[599].kind) + 1), rules.map(rule => rule.pattern()))
  expect matcher.undecided_cases == [] and matcher.coverage is not :undecided
}
