import rawmatch { BadPattern, Field, Pattern, Record, Span, compile }
import ./samples { body, byte_fields, field, message }

fn grab(name: Str) -> Pattern { :capture(name, :anything) }

test "captures are found by name or by number" {
  pattern: Pattern = :fields([
    ("body", :capture("body", :alternative("say", grab("text")))),
    ("version", grab("version")),
  ])

  matcher = compile(message(), [pattern])
  record: List<u8> = [1, 3, 0, 'h', 'e', 'y']
  found = try matcher.run(record)
  expect (try found.capture("text")).bytes_in(record) == "hey".bytes
  expect found.capture("other") is none
  expect List.filled_by(found.capture_count(), i => found.capture_at(i).offset) == [1, 3, 0]
}

test "the first choice that matches gives the capture" {
  zero: Pattern = :capture("zero", :equals(0))
  matcher = compile(byte_fields(2), [:one_of([field("f1", zero), field("f0", zero)])])
  expect (try matcher.run([0, 0])).capture("zero") == Span { offset: 1, size: 1 }
  expect (try matcher.run([0, 9])).capture("zero") == Span { offset: 0, size: 1 }
}

test "captures keep their numbers when a nested choice names them in another order" {
  matcher = compile(byte_fields(3), [
    :one_of([
      :fields([("f0", :equals(0)), ("f1", grab("a")), ("f2", grab("b"))]),
      :one_of([:fields([("f1", grab("b")), ("f2", grab("a"))])]),
    ]),
  ])
  expect (try matcher.run([0, 0, 0])).capture_at(0).offset == 1
  expect (try matcher.run([1, 0, 0])).capture_at(0).offset == 2
}

test "many captures that move don't multiply" {
  fields = List.filled_by(40, i => Field("p{i}", 2 * i, byte_fields(2)))
  pattern: Pattern = :fields(fields.map(pair => {
    zero: Pattern = :capture(pair.name, :equals(0))
    (pair.name, Pattern.one_of([field("f0", zero), field("f1", zero)]))
  }))

  matcher = compile(:record(Record { size: 80, fields }), [pattern])
  record = List.filled_by(80, i => u8(Int(i % 4 is 1 | 2)))
  found = try matcher.run(record)
  expect matcher.node_count() == 80
  expect found.capture("p38")?.offset == 76 and found.capture("p39")?.offset == 79
}

test "a name has to be captured exactly once, whichever choice matches" {
  twice: Pattern = :fields([("version", grab("a")), ("body", grab("a"))])
  expect compile(message(), [each(twice, :capture("a", grab("a")))]) fails BadPattern {
    problem: :repeated_capture,
    ..,
  }

  uneven: Pattern = :one_of([body("say", grab("a")), body("stop", each(grab("b"), :anything))])
  expect compile(message(), [uneven]) fails BadPattern { problem: :uneven_captures, .. }
}
