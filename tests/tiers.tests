import rawmatch { Integer, Pattern, compile }
import ./samples { winner }

test "10,000 rising tiers can all win" {
  tiers = List.filled_by(10_000, i => Pattern.between(0, 10 * (i + 1)))
  matcher = compile(:integer(Integer { size: 4 }), tiers)
  expect matcher.dead_cases == []
  expect winner(matcher, u32(10).le_bytes()) == 0
  expect winner(matcher, u32(11).le_bytes()) == 1
  expect winner(matcher, u32(100_000).le_bytes()) == 9999
  expect winner(matcher, u32(100_001).le_bytes()) is none
  expect matcher.coverage is :unhandled(example) and example.load_le32(0) > 100_000
}
