// A sample matches a part by its active fields, and a capture's bytes can be given back as one.

import random
import rawmatch {
  Alternative, BadPattern, Bits, Counted, DeadCase, Field, Integer, Layout, Part, Pattern, Record,
  Union, compile,
}
import /support/shorthand { big, field }
import /tests/generators/generator { Generator, Widths }
import /tests/generators/sequences { accepted_records, sequence }
import /tests/helpers/checks { hex, winner }
import /tests/helpers/layouts { message }
import /tests/helpers/protocols { packet, publication, request }
import /tests/models/model
import /tests/models/sequence_model { Parsed, parse }

fn same_as(digits: Str) -> Pattern { :same_as(hex(digits)) }

fn flow() -> Layout {
  fields: List<Field> = [
    Field("address", 0, big(4)),
    Field("port", 4, big(2)),
    Field("zone", 6, :integer(Integer { size: 2, is_signed: true })),
  ]

  key: Layout = :record(Record { size: 8, fields })
  :record(Record { size: 9, fields: [Field("priority", 0, big(1)), Field("key", 1, key)] })
}

fn flow_cases() -> List<Pattern> {
  [
    field("key", :capture("key", same_as("0a 00 00 01 01 bb fe ff"))),
    field("key", :fields([
      ("address", :equals(167_772_161)),
      ("port", :equals(443)),
      ("zone", :equals(-2)),
    ])),
    field("key", field("port", :equals(443))),
  ]
}

test "a sample matches a key, and can be captured" {
  matcher = compile(flow(), flow_cases())
  record = hex("07 0a 00 00 01 01 bb fe ff")
  expect matcher.run(record) is some(found)
    and found.case == 0
    and found.capture("key") == rawmatch.Span { offset: 1, size: 8 }
  expect winner(matcher, hex("07 0a 00 00 01 01 bb ff fe")) == 2
  expect winner(matcher, hex("07 0a 00 00 01 00 50 fe ff")) is none
}

test "a sample and its fields hide each other" {
  var cases = flow_cases()
  if each(false, true) { cases.swap(0, 1) }
  expect compile(flow(), cases).dead_cases == [DeadCase { case: 1, hidden_by: [0] }]
}

fn field_by_field(key: [u8]) -> Pattern {
  :fields([
    ("address", :equals(key.load_be32(0))),
    ("port", :equals(key.load_be16(4))),
    ("zone", :equals(i16.wrap(key.load_le16(6)))),
  ])
}

test "10,000 samples give the same winners and as many loads as their fields do" {
  set_time_limit(120s)
  var rng = random.new(1)
  records = List.filled_by(11_000, _ => rng.bytes(9))
  known = records[..10_000]
  sampled = compile(flow(), known.map(record => field("key", :same_as(record[1..]))))
  written = compile(flow(), known.map(record => field("key", field_by_field(record[1..]))))
  expect sampled.undecided_cases == [] and sampled.coverage is :unhandled(_)
  expect sampled.node_count() == written.node_count()
  for i, record in records {
    expected: Int? = if i < known.size { i } else { none }
    expect winner(sampled, record) == expected and winner(written, record) == expected
  }
}

test "a union's sample asks for its tag and its contents" {
  alternatives: List<Alternative> = [
    Alternative { name: "number", tag: 1, offset: 1, layout: big(2) },
    Alternative { name: "text", tag: 2, offset: 1, layout: :bytes(2) },
  ]

  layout: Layout = :union(Union { size: 3, tag: Integer { size: 1 }, alternatives })
  either: Pattern = :one_of([same_as("01 00 05"), same_as("02 61 62")])
  matcher = compile(layout, [either])
  expect winner(matcher, hex("01 00 05")) == 0 and winner(matcher, hex("02 61 62")) == 0
  expect winner(matcher, hex("02 00 05")) is none and winner(matcher, hex("01 61 62")) is none

  :unhandled(example) = matcher.coverage else panic("most records are unhandled")
  reloaded = compile(layout, [either, :same_as(example)])
  expect winner(reloaded, example) == 1 and reloaded.dead_cases == []
}

fn bare_tag() -> Layout {
  alternatives = [1, 2].map(tag => Alternative { name: "a{tag}", tag })
  :union(Union { size: 1, tag: Integer { size: 1 }, alternatives })
}

test "a sample may have a tag that isn't listed" {
  matcher = compile(bare_tag(), [same_as("01"), same_as("02"), same_as("09")])
  expect winner(matcher, [9]) == 2 and winner(matcher, [8]) is none
  expect matcher.dead_cases == []
  expect matcher.coverage is :unknown_tags_only(example) and example != [9]
}

test "samples can handle every unknown tag" {
  cases = List.filled_by(256, tag => Pattern.same_as([u8(tag)]))
  expect compile(bare_tag(), cases).coverage is :complete
  expect compile(bare_tag(), cases + [Pattern.anything]).dead_cases.map(dead => dead.case) == [256]
}

test "a sample's padding and inactive alternatives don't count, and nor do the record's" {
  (one, other) = each(
    ("05 02 01 aa 02 bb", "05 02 01 cc 02 dd"),
    ("05 01 aa aa aa aa", "05 01 bb bb bb bb"),
    ("05 09 aa aa aa aa", "05 09 bb bb bb bb"),
  )

  matcher = compile(message(), [same_as(one), same_as(other)])
  expect winner(matcher, hex(one)) == 0 and winner(matcher, hex(other)) == 0
  expect matcher.dead_cases == [DeadCase { case: 1, hidden_by: [0] }]
}

test "a bit field's sample is its whole integer, of which only its own bits count" {
  integer = Integer {
    size: 2,
    order: :big,
    is_signed: each(false, true),
    bits: Bits { low: 4, count: 8 },
  }

  matcher = compile(:integer(integer), [same_as("1a b2")])
  expect winner(matcher, hex("fa b0")) == 0 and winner(matcher, hex("1a c2")) is none
}

test "a sample has to be just as long as a fixed part" {
  sample: Pattern = :same_as(List.filled(each(0, 7, 9), u8(1)))
  expect compile(flow(), [
    :anything,
    field("key", each(sample, :one_of([sample]))),
  ]) fails BadPattern { case: 1, path: ".key", problem: :wrong_size }
  expect compile(each(big(8), Layout.bytes(8)), [:one_of([sample])]) fails BadPattern {
    case: 0,
    path: "",
    problem: :wrong_size,
  }

  expect winner(compile(:bytes(0), [same_as("")]), []) == 0
}

test "counted bytes have to be just as long as their sample" {
  topics: List<Pattern> = [
    same_as("61 62"),
    same_as(""),
    :starts_with(hex("61 62")),
    same_as("61 62 63"),
  ]
  matcher = compile(publication(), topics.map(topic => field("topic", topic)))
  expect winner(matcher, hex("00 02 61 62 63")) == 0
  expect winner(matcher, hex("00 00 07")) == 1
  expect winner(matcher, hex(each("00 03 61 62 63 07", "00 03 61 62 00 07"))) == 2
  expect winner(matcher, hex("00 01 61 62")) is none
  expect matcher.dead_cases is [dead] and dead.case == 3 and dead.hidden_by.has(2)
}

test "a choice can mix samples and prefixes of one size" {
  either: Pattern = :one_of([same_as("61"), :starts_with(hex("62")), same_as("63")])
  matcher = compile(publication(), [field("topic", either)])
  expect winner(matcher, [0, 1, each('a', 'b', 'c'), 7]) == 0
  expect winner(matcher, [0, 2, 'b', 0, 7]) == 0
  expect winner(matcher, [0, 2, each('a', 'c'), 0, 7]) is none
}

fn counted_as(unit: Size, plus: Int, greatest: Size) -> Layout {
  :sequence([
    Part("n", big(1)),
    Part("b", :counted(Counted { count: ["n"], unit, plus, greatest })),
  ])
}

test "a sample that falls between two lengths matches nothing" {
  matcher = compile(counted_as(4, -4, 8), [
    field("b", same_as("01 02 03")),
    field("b", same_as("01 02 03 04")),
  ])
  expect winner(matcher, hex("02 01 02 03 04")) == 1
  expect winner(matcher, hex("03 01 02 03 04 00 00 00 00")) is none
  expect matcher.dead_cases == [DeadCase { case: 0, hidden_by: [] }]
}

test "a sample that's too short or too long for any count matches nothing" {
  (size, is_dead) = each((0, true), (1, true), (2, false), (257, false), (258, true))
  sample: Pattern = :capture("b", :same_as(List.filled(size, u8(0))))
  matcher = compile(counted_as(1, 2, 1000), [field("b", sample)])
  expect matcher.dead_cases.has(DeadCase { case: 0, hidden_by: [] }) == is_dead
}

test "a header's sample fixes the count and the tag that it holds" {
  header = hex("45 00 00 00 00 00 00 00 00 06 00 00 00 00 00 00 00 00 00 00")
  empty_tcp: Pattern =
    :fields([("options", same_as("")), ("transport", :alternative("tcp", :anything))])
  var cases: List<Pattern> = [field("header", :same_as(header)), empty_tcp]
  if each(false, true) { cases.swap(0, 1) }
  expect compile(packet(), cases).dead_cases == [DeadCase { case: 1, hidden_by: [0] }]
}

test "a sample can be as long as the greatest length, and no longer" {
  long = List.filled_by(1000, i => u8.wrap(i))
  matcher = compile(publication(), [field("topic", :same_as(long))])
  expect winner(matcher, hex("03 e8") + long + [0]) == 0
  too_long: Pattern = :same_as(long + [0])
  expect compile(publication(), [
    :anything,
    field("topic", each(too_long, :one_of([too_long]))),
  ]) fails BadPattern { case: 1, path: ".topic", problem: :out_of_range }
}

// In the view these are a record and a union, so one of the sizes would suit them there.
test "no sample suits a sequence or a selected union" {
  sample: Pattern = :same_as(List.filled(each(0..50), u8(0)))
  (layout, pattern, place) = each(
    (publication(), sample, ""),
    (Layout.sequence([Part("n", big(1))]), sample, ""),
    (request(), field("address", sample), ".address"),
    (request(), field("address", :alternative("domain", sample)), ".address.domain"),
  )

  expect compile(layout, [:anything, pattern]) fails BadPattern {
    case: 1,
    path,
    problem: :wrong_kind,
  } and path == place
}

// The rest capture parts of random records, and give their bytes back as samples.

// Returns a pattern for each active part, which captures just that one.
fn fixed_captures(layout: Layout, at: Int, record: [u8]) -> List<Pattern> {
  var patterns: List<Pattern> = [:capture("part", :anything)]
  if layout is :record(described) {
    for each in described.fields {
      for inner in fixed_captures(each.layout, at + each.offset, record) {
        patterns.push(field(each.name, inner))
      }
    }
  }

  if layout is :union(union) and model.active_alternative(union, at, record) is some(active) {
    for inner in fixed_captures(active.layout, at + active.offset, record) {
      patterns.push(:alternative(active.name, inner))
    }
  }

  patterns
}

// The same for any record. It leaves out sequences and selected unions, which take no sample.
fn captures(tree: Parsed, record: [u8]) -> List<Pattern> {
  match tree.contents {
    :fixed(layout) => fixed_captures(layout, tree.span.offset, record)
    :parts(parts) =>
      parts.flat_map(((name, part)) => captures(part, record).map(inner => field(name, inner)))
    :arm(name, arm) => captures(arm, record).map(inner => :alternative(name, inner))
    :unknown_tag => []
  }
}

fn with_sample(pattern: Pattern, sample: [u8]) -> Pattern {
  match pattern {
    :fields([(name, inner)]) => field(name, with_sample(inner, sample))
    :alternative(name, inner) => :alternative(name, with_sample(inner, sample))
    else => :same_as(sample)
  }
}

fn expect_round_trips(edit generator: Generator, layout: Layout, records: [List<u8>]) {
  var cases = List<Pattern>()
  for record in records {
    all = captures(parse(layout, record), record)
    for capture in generator.rng.sample(all, min(all.size, 3)) {
      matcher = compile(layout, [capture], limit: :no_reports)
      found = matcher.run(record) else panic("the part is active")
      case = with_sample(capture, found.capture_at(0).bytes_in(record))
      expect winner(compile(layout, [case], limit: :no_reports), record) == 0
      cases.push(case)
    }
  }

  // Together they overlap, since a part may lie inside another, or be the same in two records.
  reloaded = compile(layout, cases)
  for record in records {
    tree = parse(layout, record)
    first = cases.find_where(case => tree.matches(case, record))
    expect winner(reloaded, record) == first and reloaded.dead_cases.all(dead => dead.case != first)
  }
}

test "a fixed record matches the samples that were captured from it" (seed: Int, widths: Widths) {
  var generator = Generator(seed, 0, widths)
  layout = generator.layout()
  aims = generator.cases(layout)
  records = List.filled_by(4, _ => generator.record(layout, aims))
  expect_round_trips(edit generator, layout, records)
}

test "a sequence matches the samples that were captured from it" (seed: Int, widths: Widths) {
  var generator = Generator(seed, 0, widths)
  layout = sequence(edit generator)
  aims = generator.cases(layout)
  records = accepted_records(edit generator, layout, aims, 4)
  expect_round_trips(edit generator, layout, records)
}
