// Tries the rules of NOTES.md on random layouts, patterns and records.

import random
import rawmatch { Field, Layout, Pattern, Record, compile }
import /support/shorthand { byte_fields }
import /tests/generators/generator { Generator, Widths, rounds }
import /tests/generators/untagged
import /tests/helpers/checks { winner }
import /tests/models/model

test "the winner is the first pattern that matches" (seed: Int, widths: Widths) {
  for round in 0..rounds {
    var generator = Generator(seed, round, widths)
    layout = generator.layout()
    cases = generator.cases(layout)
    matcher = compile(layout, cases)
    for _ in 0..40 {
      record = generator.record(layout, cases)
      expect winner(matcher, record) == model.first_match(layout, cases, record)
    }
  }
}

test "padding and inactive alternatives don't affect the answer" (seed: Int, widths: Widths) {
  for round in 0..rounds {
    var generator = Generator(seed, round, widths)
    layout = generator.layout()
    cases = generator.cases(layout)
    matcher = compile(layout, cases)
    for _ in 0..40 {
      record = generator.record(layout, cases)
      var scrambled = generator.rng.bytes(record.size + generator.rng.below(10))
      for i, live in model.live_bits(layout, record) {
        scrambled[i] = (record[i] & live) | (scrambled[i] & ~live)
      }

      expect winner(matcher, scrambled) == winner(matcher, record)
      found = matcher.run(record) else continue
      other = try matcher.run(scrambled)
      for i in 0..found.capture_count() { expect other.capture_at(i) == found.capture_at(i) }
    }
  }
}

// These overlap so much that they're divided into groups, which are searched out of order.
test "the first pattern wins among many that overlap" (seed: Int) {
  var rng = random.new(seed), cases = List<Pattern>()
  for _ in 0..60 {
    names = rng.sample(List.filled_by(5, i => "f{i}"), rng.between(2, 3))
    cases.push(:fields(names.map(name => {
      low = rng.below(30)
      (name, Pattern.between(low, low + rng.below(20)))
    })))
  }

  if rng.chance(0.5) { cases.push(:anything) }
  layout = byte_fields(5)
  matcher = compile(layout, cases)
  for _ in 0..200 {
    record = List.filled_by(5, _ => u8(rng.below(40)))
    expect winner(matcher, record) == model.first_match(layout, cases, record)
  }
}

test "the first pattern wins among more than one sieve holds" {
  set_time_limit(120s)
  var generator = Generator(each(0..6), 0, :wide)
  layout = untagged.layout()
  cases = untagged.cases(edit generator.rng, 1500, 2)
  matcher = compile(layout, cases)
  for _ in 0..100 {
    record = generator.record(layout, cases)
    expect winner(matcher, record) == model.first_match(layout, cases, record)
  }
}

test "the first pattern wins among many on one field" (seed: Int) {
  var generator = Generator(seed, 0, :wide)
  layout = generator.layout(0)
  var cases = List.filled_by(40, _ => generator.pattern(layout))
  if each(false, true) { cases.retain(case => case is :equals(_)) }
  matcher = compile(layout, cases)
  for _ in 0..60 {
    record = generator.record(layout, cases)
    expect winner(matcher, record) == model.first_match(layout, cases, record)
  }
}

// Tags side by side divide the cases into groups, and so many choices aren't multiplied out.
test "the first pattern wins among many unions and choices side by side" (
  seed: Int,
  has_choices: Bool,
) {
  var generator = Generator(seed, 0, :wide), fields = List<Field>(), size = 0
  for i in 0..8 {
    fields.push(Field("p{i}", size, generator.layout(1)))
    size += fields[i].layout.size()
  }

  layout: Layout = :record(Record { size, fields })
  cases = List.filled_by(if has_choices { 7 } else { 30 }, _ => {
    chosen = generator.rng.sample(fields, if has_choices { 8 } else { 3 })
    Pattern.fields(chosen.map(field => {
      choices =
        List.filled_by(if has_choices { 4 } else { 1 }, _ => generator.pattern(field.layout))
      (field.name, generator.with_capture(:one_of(choices), field.name))
    }))
  })

  matcher = compile(layout, cases)
  for _ in 0..60 {
    record = generator.record(layout, cases)
    expect winner(matcher, record) == model.first_match(layout, cases, record)
    found = matcher.run(record) else continue
    expect matcher.dead_cases.all(dead => dead.case != found.case)
    for (name, span) in model.captures(layout, 0, cases[found.case], record) {
      expect found.capture(name) == span
    }
  }
}

test "captures are where the winning pattern names them" (seed: Int, widths: Widths) {
  for round in 0..rounds {
    var generator = Generator(seed, round, widths)
    layout = generator.layout()
    cases = generator.cases(layout)
    matcher = compile(layout, cases)
    for _ in 0..40 {
      record = generator.record(layout, cases)
      found = matcher.run(record) else continue
      expected = model.captures(layout, 0, cases[found.case], record)
      expect found.capture_count() == expected.size
      for (name, span) in expected { expect found.capture(name) == span }
      for i, name in model.capture_names(cases[found.case]) {
        expect found.capture(name) == found.capture_at(i)
      }
    }
  }
}
