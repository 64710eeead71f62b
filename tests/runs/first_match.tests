// The first pattern that matches wins.

import random
import rawmatch { Field, Integer, Layout, Pattern, Record, compile }
import /support/shorthand { byte_fields, field }
import /tests/generators/generator { Generator, Widths, rounds }
import /tests/generators/untagged
import /tests/helpers/checks { winner }
import /tests/helpers/layouts { body, message }
import /tests/models/model

test "the first case that matches wins" {
  matcher = compile(message(), [
    body("move", field("x", :equals(0))),
    field("version", :between(5, 9)),
    body("move"),
  ])

  expect winner(matcher, [5, 2, 0, 0, 0, 0]) == 0
  expect winner(matcher, [5, 2, 1, 0, 0, 0]) == 1
  expect winner(matcher, [4, 2, 1, 0, 0, 0]) == 2
  expect winner(matcher, [4, 1, 0, 0, 0, 0]) is none
}

test "an unknown tag matches only the patterns that don't ask about it" {
  matcher = compile(message(), [:one_of([body("stop"), body("move"), body("say")]), :anything])
  expect winner(matcher, [0, each(1, 2, 3), 0, 0, 0, 0]) == 0
  expect winner(matcher, [0, each(0, 4, 255), 0, 0, 0, 0]) == 1
}

test "a signed range may cross zero" {
  matcher =
    compile(:integer(Integer { size: 2, order: :big, is_signed: true }), [:between(-2, 256)])
  for value in -32768..32768 {
    expect (winner(matcher, u16.wrap(value).be_bytes()) == 0) == (-2 <= value <= 256)
  }
}

test "the ends of 64-bit integers" {
  top = u64.max_value()
  unsigned = compile(:integer(Integer { size: 8 }), [:equals(top), :between(0, top)])
  expect winner(unsigned, top.le_bytes()) == 0 and winner(unsigned, (top - 1).le_bytes()) == 1
  signed = compile(:integer(Integer { size: 8, is_signed: true }), [:equals(Int.min_value())])
  expect winner(signed, (u64(1) << 63).le_bytes()) == 0 and winner(signed, top.le_bytes()) is none
}

test "prefixes of a field of bytes" {
  matcher = compile(:bytes(11), [
    :starts_with("hello world".bytes),
    :starts_with("hello wor".bytes),
    :starts_with("he".bytes),
  ])
  expect winner(matcher, "hello world") == 0 and winner(matcher, "hello worms") == 1
  expect winner(matcher, "hello wombs") == 2 and winner(matcher, "hallo world") is none
}

test "no cases, no choices and no bytes" {
  expect winner(compile(message(), []), [0, 1, 0, 0, 0, 0]) is none
  expect winner(compile(:bytes(0), [:one_of([]), :starts_with([])]), []) == 1
}

test "the winner is the first pattern that matches" (seed: Int, widths: Widths) {
  for round in 0..rounds {
    var generator = Generator(seed, round, widths)
    layout = generator.layout()
    cases = generator.cases(layout)
    matcher = compile(layout, cases)
    for _ in 0..40 {
      record = generator.record(layout, cases)
      expect winner(matcher, record) == model.first_match(layout, cases, record)
    }
  }
}

// These overlap so much that they're divided into groups, which are searched out of order.
test "the first pattern wins among many that overlap" (seed: Int) {
  var rng = random.new(seed), cases = List<Pattern>()
  for _ in 0..60 {
    names = rng.sample(List.filled_by(5, i => "f{i}"), rng.between(2, 3))
    cases.push(:fields(names.map(name => {
      low = rng.below(30)
      (name, Pattern.between(low, low + rng.below(20)))
    })))
  }

  if rng.chance(0.5) { cases.push(:anything) }
  layout = byte_fields(5)
  matcher = compile(layout, cases)
  for _ in 0..200 {
    record = List.filled_by(5, _ => u8(rng.below(40)))
    expect winner(matcher, record) == model.first_match(layout, cases, record)
  }
}

test "the first pattern wins among more than one sieve holds" {
  set_time_limit(120s)
  var generator = Generator(each(0..6), 0, :wide)
  layout = untagged.layout()
  cases = untagged.cases(edit generator.rng, 1500, 2)
  matcher = compile(layout, cases)
  for _ in 0..100 {
    record = generator.record(layout, cases)
    expect winner(matcher, record) == model.first_match(layout, cases, record)
  }
}

test "the first pattern wins among many on one field" (seed: Int) {
  var generator = Generator(seed, 0, :wide)
  layout = generator.layout(0)
  var cases = List.filled_by(40, _ => generator.pattern(layout))
  if each(false, true) { cases.retain(case => case is :equals(_)) }
  matcher = compile(layout, cases)
  for _ in 0..60 {
    record = generator.record(layout, cases)
    expect winner(matcher, record) == model.first_match(layout, cases, record)
  }
}

// Tags side by side divide the cases into groups, and so many choices aren't multiplied out.
test "the first pattern wins among many unions and choices side by side" (
  seed: Int,
  has_choices: Bool,
) {
  var generator = Generator(seed, 0, :wide), fields = List<Field>(), size = 0
  for i in 0..8 {
    fields.push(Field("p{i}", size, generator.layout(1)))
    size += fields[i].layout.size()
  }

  layout: Layout = :record(Record { size, fields })
  cases = List.filled_by(if has_choices { 7 } else { 30 }, _ => {
    chosen = generator.rng.sample(fields, if has_choices { 8 } else { 3 })
    Pattern.fields(chosen.map(field => {
      choices =
        List.filled_by(if has_choices { 4 } else { 1 }, _ => generator.pattern(field.layout))
      (field.name, generator.with_capture(:one_of(choices), field.name))
    }))
  })

  matcher = compile(layout, cases)
  for _ in 0..60 {
    record = generator.record(layout, cases)
    expect winner(matcher, record) == model.first_match(layout, cases, record)
    found = matcher.run(record) else continue
    expect matcher.dead_cases.all(dead => dead.case != found.case)
    for (name, span) in model.captures(layout, 0, cases[found.case], record) {
      expect found.capture(name) == span
    }
  }
}
