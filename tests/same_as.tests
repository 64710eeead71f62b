// Matches a part by a sample.

import rawmatch {
  Alternative, BadPattern, Bits, DeadCase, Field, Integer, Layout, Pattern, Record, Union, compile,
}
import ./protocols { big }
import ./samples { field, hex, message, winner }

fn same_as(digits: Str) -> Pattern { :same_as(hex(digits)) }

fn flow() -> Layout {
  fields: List<Field> = [
    Field("address", 0, big(4)),
    Field("port", 4, big(2)),
    Field("zone", 6, :integer(Integer { size: 2, is_signed: true })),
  ]

  key: Layout = :record(Record { size: 8, fields })
  :record(Record { size: 9, fields: [Field("priority", 0, big(1)), Field("key", 1, key)] })
}

fn flow_cases() -> List<Pattern> {
  [
    field("key", :capture("key", same_as("0a 00 00 01 01 bb fe ff"))),
    field("key", :fields([
      ("address", :equals(167_772_161)),
      ("port", :equals(443)),
      ("zone", :equals(-2)),
    ])),
    field("key", field("port", :equals(443))),
  ]
}

test "a sample matches a key, and can be captured" {
  matcher = compile(flow(), flow_cases())
  record = hex("07 0a 00 00 01 01 bb fe ff")
  expect matcher.run(record) is some(found)
    and found.case == 0
    and found.capture("key") == rawmatch.Span { offset: 1, size: 8 }
  expect winner(matcher, hex("07 0a 00 00 01 01 bb ff fe")) == 2
  expect winner(matcher, hex("07 0a 00 00 01 00 50 fe ff")) is none
}

test "a sample and its fields hide each other" {
  var cases = flow_cases()
  if each(false, true) { cases.swap(0, 1) }
  expect compile(flow(), cases).dead_cases == [DeadCase { case: 1, hidden_by: [0] }]
}

test "a union's sample asks for its tag and its contents" {
  alternatives: List<Alternative> = [
    Alternative { name: "number", tag: 1, offset: 1, layout: big(2) },
    Alternative { name: "text", tag: 2, offset: 1, layout: :bytes(2) },
  ]

  layout: Layout = :union(Union { size: 3, tag: Integer { size: 1 }, alternatives })
  either: Pattern = :one_of([same_as("01 00 05"), same_as("02 61 62")])
  matcher = compile(layout, [either])
  expect winner(matcher, hex("01 00 05")) == 0 and winner(matcher, hex("02 61 62")) == 0
  expect winner(matcher, hex("02 00 05")) is none and winner(matcher, hex("01 61 62")) is none

  :unhandled(example) = matcher.coverage else panic("most records are unhandled")
  reloaded = compile(layout, [either, :same_as(example)])
  expect winner(reloaded, example) == 1 and reloaded.dead_cases == []
}

fn bare_tag() -> Layout {
  alternatives = [1, 2].map(tag => Alternative { name: "a{tag}", tag })
  :union(Union { size: 1, tag: Integer { size: 1 }, alternatives })
}

test "a sample may have a tag that isn't listed" {
  matcher = compile(bare_tag(), [same_as("01"), same_as("02"), same_as("09")])
  expect winner(matcher, [9]) == 2 and winner(matcher, [8]) is none
  expect matcher.dead_cases == []
  expect matcher.coverage is :unknown_tags_only(example) and example != [9]
}

test "samples can handle every unknown tag" {
  cases = List.filled_by(256, tag => Pattern.same_as([u8(tag)]))
  expect compile(bare_tag(), cases).coverage is :complete
  expect compile(bare_tag(), cases + [Pattern.anything]).dead_cases.map(dead => dead.case) == [256]
}

test "a sample's padding and inactive alternatives don't count, and nor do the record's" {
  (one, other) = each(
    ("05 02 01 aa 02 bb", "05 02 01 cc 02 dd"),
    ("05 01 aa aa aa aa", "05 01 bb bb bb bb"),
    ("05 09 aa aa aa aa", "05 09 bb bb bb bb"),
  )

  matcher = compile(message(), [same_as(one), same_as(other)])
  expect winner(matcher, hex(one)) == 0 and winner(matcher, hex(other)) == 0
  expect matcher.dead_cases == [DeadCase { case: 1, hidden_by: [0] }]
}

test "a bit field's sample is its whole integer, of which only its own bits count" {
  integer = Integer {
    size: 2,
    order: :big,
    is_signed: each(false, true),
    bits: Bits { low: 4, count: 8 },
  }

  matcher = compile(:integer(integer), [same_as("1a b2")])
  expect winner(matcher, hex("fa b0")) == 0 and winner(matcher, hex("1a c2")) is none
}

test "a sample has to be just as long as a fixed part" {
  sample: Pattern = :same_as(List.filled(each(0, 7, 9), u8(1)))
  expect compile(flow(), [
    :anything,
    field("key", each(sample, :one_of([sample]))),
  ]) fails BadPattern { case: 1, path: ".key", problem: :wrong_size }
  expect winner(compile(:bytes(0), [same_as("")]), []) == 0
}
