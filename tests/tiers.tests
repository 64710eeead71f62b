import random
import rawmatch { Bits, Integer, Layout, Pattern, compile }
import /support/shorthand { in_order, side_by_side }
import /tests/helpers/checks { expect_exact, winner }
import /tests/models/model

test "10,000 rising tiers can all win" {
  tiers = List.filled_by(10_000, i => Pattern.between(0, 10 * (i + 1)))
  matcher = compile(:integer(Integer { size: 4 }), tiers)
  expect matcher.dead_cases == [] and matcher.undecided_cases == []
  expect winner(matcher, u32(10).le_bytes()) == 0
  expect winner(matcher, u32(11).le_bytes()) == 1
  expect winner(matcher, u32(100_000).le_bytes()) == 9999
  expect winner(matcher, u32(100_001).le_bytes()) is none
  expect matcher.coverage is :unhandled(example) and example.load_le32(0) > 100_000
}

test "the reports on tiers among other ranges are exact" (seed: Int) {
  var rng = random.new(seed)
  layout = side_by_side([6, 2].map(count => {
    Layout.integer(Integer { size: 1, bits: Bits { low: 0, count } })
  }))

  cases = List.filled_by(64, tier => {
    low = if rng.chance(0.8) { 0 } else { rng.between(0, tier) }
    high = if rng.chance(0.7) { tier } else { rng.between(low, tier) }
    in_order([:between(low, high), :between(rng.below(5) / 4, 3 - rng.below(5) / 4)])
  })

  expect_exact(layout, cases, try model.every_record(layout, 256))
  dead = compile(layout, cases).dead_cases
  expect dead.all(each => not dead.any(other => each.hidden_by.has(other.case)))
}
