// A capture is where the winning pattern names it, and is found by its name or its number.

import random
import rawmatch { Field, Layout, Part, Pattern, Record, Span, compile }
import /support/shorthand { big, byte_fields, counted_by, field, in_order }
import /tests/generators/choices
import /tests/generators/generator { Generator, Widths, rounds }
import /tests/helpers/checks { answer, hex, zeros }
import /tests/helpers/layouts { grab, message }
import /tests/models/model

fn grab_zero(name: Str) -> Pattern { :capture(name, :equals(0)) }

test "captures are found by name or by number" {
  pattern: Pattern = :fields([
    ("body", :capture("body", :alternative("say", grab("text")))),
    ("version", grab("version")),
  ])

  matcher = compile(message(), [pattern])
  record: List<u8> = [1, 3, 0, 'h', 'e', 'y']
  found = try matcher.run(record)
  expect (try found.capture("text")).bytes_in(record) == "hey".bytes
  expect found.capture("other") is none
  expect List.filled_by(found.capture_count(), i => found.capture_at(i).offset) == [1, 3, 0]
}

test "the first choice that matches gives the capture" {
  zero: Pattern = :capture("zero", :equals(0))
  matcher = compile(byte_fields(2), [:one_of([field("f1", zero), field("f0", zero)])])
  expect (try matcher.run([0, 0])).capture("zero") == Span { offset: 1, size: 1 }
  expect (try matcher.run([0, 9])).capture("zero") == Span { offset: 0, size: 1 }
}

test "captures keep their numbers when a nested choice names them in another order" {
  matcher = compile(byte_fields(3), [
    :one_of([
      :fields([("f0", :equals(0)), ("f1", grab("a")), ("f2", grab("b"))]),
      :one_of([:fields([("f1", grab("b")), ("f2", grab("a"))])]),
    ]),
  ])
  expect (try matcher.run([0, 0, 0])).capture_at(0).offset == 1
  expect (try matcher.run([1, 0, 0])).capture_at(0).offset == 2
}

test "many captures that move don't multiply" {
  fields = List.filled_by(40, i => Field("p{i}", 2 * i, byte_fields(2)))
  pattern: Pattern = :fields(fields.map(pair => {
    zero: Pattern = :capture(pair.name, :equals(0))
    (pair.name, Pattern.one_of([field("f0", zero), field("f1", zero)]))
  }))

  matcher = compile(:record(Record { size: 80, fields }), [pattern])
  record = List.filled_by(80, i => u8(Int(i % 4 is 1 | 2)))
  found = try matcher.run(record)
  expect matcher.node_count() == 80
  expect found.capture("p38")?.offset == 76 and found.capture("p39")?.offset == 79
}

// Beside seven other choices, one isn't multiplied out. So this capture's place takes two walks.
test "a capture follows one choice after another" (seed: Int) {
  var layout = byte_fields(2)
  var pattern: Pattern = :one_of([field("f0", grab_zero("x")), field("f1", grab_zero("x"))])
  for _ in 0..2 {
    size = layout.size()
    fields = List.filled_by(7, i => Field("p{i}", 2 * i, byte_fields(2)))
    fields_end = fields.size * 2
    inner = fields + [Field("left", fields_end, layout), Field("right", fields_end + size, layout)]
    either: Pattern = :one_of([field("f0", :equals(0)), field("f1", :between(0, 1))])
    layout = :record(Record { size: fields_end + 2 * size, fields: inner })
    pattern = :one_of(["left", "right"].map(side => {
      Pattern.fields(fields.map(pair => (pair.name, either)) + [(side, pattern)])
    }))
  }

  matcher = compile(layout, [pattern])
  var rng = random.new(seed)
  for _ in 0..100 {
    record = List.filled_by(layout.size(), _ => u8(rng.below(2)))
    found = matcher.run(record) else continue
    expect found.capture("x") == model.captures(layout, 0, pattern, record)[0].1
  }
}

test "captures are where the winning pattern names them" (seed: Int, widths: Widths) {
  for round in 0..rounds {
    var generator = Generator(seed, round, widths)
    layout = generator.layout()
    cases = generator.cases(layout)
    matcher = compile(layout, cases)
    for _ in 0..40 {
      record = generator.record(layout, cases)
      found = matcher.run(record) else continue
      expected = model.captures(layout, 0, cases[found.case], record)
      expect found.capture_count() == expected.size
      for (name, span) in expected { expect found.capture(name) == span }
      for i, name in model.capture_names(cases[found.case]) {
        expect found.capture(name) == found.capture_at(i)
      }
    }
  }
}

test "the first option that matches gives each capture" (seed: Int) {
  var rng = random.new(seed)
  layout = choices.any_layout(edit rng)
  pattern = choices.any_case(edit rng, layout, true)
  (matcher, names) = (compile(layout, [pattern]), model.capture_names(pattern))
  for record in try model.every_record(layout, 512) {
    result = matcher.run(record)
    expect (result is not none) == model.matches(layout, 0, pattern, record)
    found = result else continue
    for (name, span) in model.captures(layout, 0, pattern, record) {
      expect found.capture(name) == span and found.capture_at(try names.find(name)) == span
    }
  }
}

// There are too many combinations to multiply out, so the choices are tried again for a capture.
test "a capture follows the choice that matched, after counted bytes" {
  layout: Layout = :sequence([
    Part("n", big(1)),
    Part("skipped", counted_by("n", 9)),
    Part("left", byte_fields(10)),
    Part("right", byte_fields(10)),
  ])

  sides = ["left", "right"].map(side => {
    ("{side}", Pattern.one_of(List.filled_by(10, i => field("f{i}", :capture(side, :equals(1))))))
  })

  (skipped, left, right) = (each(0, 3), each(0, 9), each(0, 4))
  var record = zeros(21 + skipped)
  (record[0], record[1 + skipped + left], record[11 + skipped + right]) = (u8(skipped), 1, 1)
  expect answer(compile(layout, [:fields(sides)]), record)
    == (0, record.size, [(1 + skipped + left, 1), (11 + skipped + right, 1)])
}

fn step(distance: Int) -> Pattern {
  :one_of(List.filled_by(9, n => in_order([:equals(n), :equals((n + distance) % 9)])))
}

// Two choices of nine are too many to multiply out, and seven such cases are screened.
test "a screened case gives its capture, and hides a repeat of itself" {
  fields: List<Field> = [Field("p", 0, byte_fields(2)), Field("q", 2, byte_fields(2))]
  cases = [0, 1, 2, 3, 4, 5, 2].map(distance => {
    Pattern.fields([("p", step(distance)), ("q", :capture("q", step(distance)))])
  })

  matcher = compile(:record(Record { size: 4, fields }), cases + [Pattern.anything])
  expect answer(matcher, hex("03 03 08 08")) == (0, 4, [(2, 2)])
  expect answer(matcher, hex("00 02 08 01")) == (2, 4, [(2, 2)])
  expect answer(matcher, hex("04 00 00 05")) == (5, 4, [(2, 2)])
  expect answer(matcher, hex("00 02 00 03")) == (7, 4, [])
  expect answer(matcher, hex("09 09 09 09")) == (7, 4, [])
  expect matcher.dead_cases is [dead] and dead.case == 6 and dead.hidden_by.has(2)
  expect matcher.undecided_cases == [] and matcher.coverage is :complete
}
