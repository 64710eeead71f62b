// Padding, inactive alternatives and the bytes after a record never affect the answer.

import rawmatch { TooShort, compile }
import /tests/generators/generator { Generator, Widths, rounds }
import /tests/generators/sequences { accepted_records, sequence }
import /tests/helpers/checks { answer, winner }
import /tests/helpers/layouts { body, message }
import /tests/models/model
import /tests/models/sequence_model { Parsed, parse }

test "padding and inactive alternatives don't affect the answer" (seed: Int, widths: Widths) {
  for round in 0..rounds {
    var generator = Generator(seed, round, widths)
    layout = generator.layout()
    cases = generator.cases(layout)
    matcher = compile(layout, cases)
    for _ in 0..40 {
      record = generator.record(layout, cases)
      var scrambled = generator.rng.bytes(record.size + generator.rng.below(10))
      for i, live in model.live_bits(layout, record) {
        scrambled[i] = (record[i] & live) | (scrambled[i] & ~live)
      }

      expect winner(matcher, scrambled) == winner(matcher, record)
      found = matcher.run(record) else continue
      other = try matcher.run(scrambled)
      for i in 0..found.capture_count() { expect other.capture_at(i) == found.capture_at(i) }
    }
  }
}

fn scramble_padding(tree: Parsed, edit record: [u8]) {
  match tree.contents {
    :fixed(layout) => {
      live = model.live_bits(layout, tree.span.bytes_in(record))
      for i, bits in live { record[tree.span.offset + i] ^= ~bits }
    }
    :parts(parts) => for (_, part) in parts { scramble_padding(part, edit record) }
    :arm(_, inner) => scramble_padding(inner, edit record)
    :unknown_tag => {}
  }
}

test "a sequence's padding never affects the answer" (seed: Int, widths: Widths) {
  var generator = Generator(seed, 0, widths)
  layout = sequence(edit generator)
  cases = generator.cases(layout)
  matcher = compile(layout, cases, limit: :no_reports)
  for record in accepted_records(edit generator, layout, cases, 10) {
    var scrambled = copy record
    scramble_padding(parse(layout, record), edit scrambled)
    expect answer(matcher, scrambled) == answer(matcher, record)
  }
}

test "a short record is refused, and a long one's extra bytes are ignored" {
  matcher = compile(message(), [body("stop")])
  expect matcher.run([0, 1, 0, 0, 0]) fails TooShort { size: 5, needed: 6 }
  expect winner(matcher, [0, 1, 0, 0, 0, 0, 9, 9, 9]) == 0
}

test "what follows a record doesn't matter, and any less of it is too short" (
  seed: Int,
  widths: Widths,
  after: List<u8>,
) {
  var generator = Generator(seed, 0, widths)
  layout = sequence(edit generator)
  cases = generator.cases(layout)
  matcher = compile(layout, cases, limit: :no_reports)
  for record in accepted_records(edit generator, layout, cases, 5) {
    expected = answer(matcher, record)
    own = record[..expected.1]
    expect answer(matcher, own) == expected and answer(matcher, own.list() + after) == expected
    for size in 0..own.size { expect matcher.run(own[..size]) fails TooShort { .. } }
  }
}
