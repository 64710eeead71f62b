// The reports are exact. These tests try every record of a small layout.

import random
import rawmatch { Bits, Integer, Layout, compile }
import /support/shorthand { in_order, side_by_side }
import /tests/generators/choices
import /tests/generators/generator { Generator, rounds }
import /tests/generators/packed
import /tests/generators/sequences { sequence }
import /tests/helpers/checks { expect_exact }
import /tests/models/model
import /tests/models/sequence_model { every_accepted }

test "the report is exact, by trying every record of a small layout" (seed: Int) {
  for round in 0..rounds {
    var generator = Generator(seed, round, :narrow)
    layout = generator.layout()
    records = model.every_record(layout, 300) else continue
    expect_exact(layout, generator.cases(layout), records)
  }
}

test "the reports on cases with many choices are exact" (seed: Int) {
  var rng = random.new(seed)
  layout = choices.any_layout(edit rng)
  cases = choices.any_cases(edit rng, layout)
  expect_exact(layout, cases, try model.every_record(layout, 512))
}

test "answers and reports are exact where alternatives share their bits" (seed: Int) {
  var generator = Generator(seed, 0, :narrow)
  bits = Bits { low: 0, count: 7 }
  layout = packed.any_layout(edit generator.rng, bits, 10)
  records = List.filled_by(1 << bits.count, value => {
    var record = generator.rng.bytes(layout.size())
    model.write(Integer { size: 1, bits }, 0, value, edit record)
    record
  })

  expect_exact(layout, generator.cases(layout), records)
}

test "the reports on tiers among other ranges are exact" (seed: Int) {
  var rng = random.new(seed)
  layout = side_by_side([6, 2].map(count => {
    Layout.integer(Integer { size: 1, bits: Bits { low: 0, count } })
  }))

  cases = List.filled_by(64, tier => {
    low = if rng.chance(0.8) { 0 } else { rng.between(0, tier) }
    high = if rng.chance(0.7) { tier } else { rng.between(low, tier) }
    in_order([:between(low, high), :between(rng.below(5) / 4, 3 - rng.below(5) / 4)])
  })

  expect_exact(layout, cases, try model.every_record(layout, 256))
  dead = compile(layout, cases).dead_cases
  expect dead.all(each => not dead.any(other => each.hidden_by.has(other.case)))
}

test "the reports on small sequences are exact" (seed: Int) {
  var generator = Generator(seed, 0, :narrow)
  layout = sequence(edit generator, generator.rng.between(1, 2))
  records = every_accepted(layout, 600) else return
  expect_exact(layout, generator.cases(layout).first_items(12), records)
}
