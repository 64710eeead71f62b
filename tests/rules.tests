// Tries the rules of NOTES.md on random layouts, patterns and records.

import rawmatch { compile }
import ./generator { Generator, Widths }
import ./model
import ./samples { winner }

const rounds = 8

test "the winner is the first pattern that matches" (seed: Int, widths: Widths) {
  for round in 0..rounds {
    var generator = Generator(seed, round, widths)
    layout = generator.layout()
    cases = generator.cases(layout)
    matcher = compile(layout, cases)
    for _ in 0..40 {
      record = generator.record(layout, cases)
      expect winner(matcher, record) == model.first_match(layout, cases, record)
    }
  }
}

test "padding and inactive alternatives don't affect the answer" (seed: Int, widths: Widths) {
  for round in 0..rounds {
    var generator = Generator(seed, round, widths)
    layout = generator.layout()
    cases = generator.cases(layout)
    matcher = compile(layout, cases)
    for _ in 0..40 {
      record = generator.record(layout, cases)
      var scrambled = generator.rng.bytes(record.size + generator.rng.below(10))
      for i, live in model.live_bits(layout, record) {
        scrambled[i] = (record[i] & live) | (scrambled[i] & ~live)
      }

      expect winner(matcher, scrambled) == winner(matcher, record)
    }
  }
}
