// A record of varying length is taken part by part, which gives its size or its first problem.

import rawmatch {
  Arm, BadPattern, DeadCase, Integer, Layout, Malformed, Matcher, Part, Pattern, TooShort, compile,
}
import /support/shorthand { big, field, selected_by, three_blobs }
import /tests/generators/generator { Generator, Widths }
import /tests/generators/sequences { accepted_records, sequence }
import /tests/helpers/checks { answer, hex, zeros }
import /tests/helpers/protocols { feed, packet, publication, request }
import /tests/models/sequence_model { parse }

fn captured(name: Str, pattern: Pattern = :anything) -> (Text, Pattern) {
  (name, :capture(name, pattern))
}

fn malformed_at(matcher: Matcher, record: [u8]) -> Text? {
  _ = matcher.run(record) catch Malformed(e) { return e.path.value }
  none
}

test "a buffer holds messages of different sizes" {
  matcher = compile(feed(), [
    field("body", :alternative("delete", :fields([captured("ref")]))),
    field("body", :alternative("order", :anything)),
  ])

  buffer = hex("44") + zeros(18) + hex("41") + zeros(35) + hex("44") + zeros(4)
  expect answer(matcher, buffer) == (0, 19, [(11, 8)])
  expect answer(matcher, buffer[19..]) == (1, 36, [])
  expect matcher.run(buffer[55..]) fails TooShort { size: 5, needed: 19 }
  expect matcher.run([]) fails TooShort { size: 0, needed: 1 }
  expect answer(matcher, hex("5a 00 00")) == (none, 1, [])
  expect matcher.coverage is :unknown_tags_only(example) and example.size == 1
}

// The port is put after `options`, whatever the IHL says.
fn ip(size: Size, ihl: u8, protocol: u8, port: u8 = 0, options: [u8] = []) -> List<u8> {
  var bytes = zeros(20) + options + [0, 0, 0, port] + zeros(size)
  (bytes[0], bytes[9]) = (0x40 | ihl, protocol)
  copy bytes[..size]
}

test "a port is found after IPv4 options" {
  ssh: Pattern = :alternative("tcp", :fields([captured("port", :equals(22))]))
  matcher = compile(packet(), [
    :fields([captured("options"), ("transport", ssh)]),
    field("transport", :alternative("udp", field("port", :equals(53)))),
    :anything,
  ])

  expect answer(matcher, ip(60, 5, 6, 22)) == (0, 40, [(20, 0), (22, 2)])
  expect answer(matcher, ip(44, 6, 6, 22, zeros(4))) == (0, 44, [(20, 4), (26, 2)])
  expect answer(matcher, ip(44, 6, 6, 80, hex("00 00 00 16"))) == (2, 44, [])
  expect answer(matcher, ip(28, 5, 17, 53)) == (1, 28, [])
  expect answer(matcher, ip(20, 5, 1)) == (2, 20, [])
  expect malformed_at(matcher, ip(40, 4, 6)) == ".options"
  expect matcher.run(ip(19, 4, 6)) fails TooShort { size: 19, needed: 20 }
  expect matcher.run(ip(40, 15, 6)) fails TooShort { size: 40, needed: 60 }
}

test "a prefix matches only within the counted bytes" {
  matcher = compile(publication(), [
    :fields([captured("topic", :starts_with(hex("61 62 63")))]),
    :fields([captured("priority", :equals(99))]),
  ])

  expect answer(matcher, hex("00 03 61 62 63 07")) == (0, 6, [(2, 3)])
  expect answer(matcher, hex("00 02 61 62 63")) == (1, 5, [(4, 1)])
  expect answer(matcher, hex("00 00 63")) == (1, 3, [(2, 1)])
  expect matcher.run(hex("00 03 61 62 63")) fails TooShort { size: 5, needed: 6 }
  expect matcher.run(hex("03 e8")) fails TooShort { size: 2, needed: 1002 }
  expect malformed_at(matcher, hex("03 e9")) == ".topic"
}

test "a selected union is as long as its active arm, and empty if it has none" {
  matcher = compile(request(), [:fields([captured("address"), captured("port", :equals(443))])])
  expect answer(matcher, hex("01 0a 00 00 01 01 bb")) == (0, 7, [(1, 4), (5, 2)])
  expect answer(matcher, hex("03 02 61 62 01 bb")) == (0, 6, [(1, 3), (4, 2)])
  expect answer(matcher, hex("09 01 bb")) == (0, 3, [(1, 0), (1, 2)])
}

test "a count that overflows is malformed" {
  matcher = compile(three_blobs(), [])
  expect malformed_at(matcher, (u64(1) << 61).be_bytes()) == ".b0"
  expect matcher.run((u64(1) << 27).be_bytes()) fails TooShort { size: 8, needed: 0x4000_0008 }
}

test "a prefix can be as long as the greatest length, and no longer" {
  long = List.filled_by(1000, i => u8.wrap(i))
  matcher = compile(publication(), [field("topic", :starts_with(long))])
  expect answer(matcher, hex("03 e8") + long + [0]) == (0, 1003, [])
  expect answer(matcher, hex("03 e7") + long + [0]) == (none, 1002, [])
  expect compile(publication(), [field("topic", :starts_with(long + [0]))]) fails BadPattern {
    case: 0,
    path: ".topic",
    problem: :out_of_range,
  }
}

test "an empty sequence takes no bytes" {
  expect answer(compile(:sequence([]), [:capture("all", :anything)]), [7]) == (0, 0, [(0, 0)])
}

test "sequences get the model's winner, captures and size" (seed: Int, widths: Widths) {
  var generator = Generator(seed, 0, widths)
  layout = sequence(edit generator)
  cases = generator.cases(layout)
  matcher = compile(layout, cases)
  for record in accepted_records(edit generator, layout, cases, 20) {
    tree = parse(layout, record)
    first = cases.find_where(pattern => tree.matches(pattern, record))
    expect matcher.run(record)?.case == first and matcher.size_of(record) == tree.span.size
    found = matcher.run(record) else continue
    expect matcher.dead_cases.all(dead => dead.case != found.case)
    for (name, span) in tree.captures(cases[found.case], record) {
      expect found.capture(name) == span
    }
  }
}

test "a signed kind selects an arm, and can be tested as a range" {
  layout: Layout = :sequence([
    Part("kind", :integer(Integer { size: 1, is_signed: true })),
    Part("body", selected_by("kind", [Arm("error", -1, big(2)), Arm("ok", 1)])),
  ])

  matcher = compile(layout, [
    :fields([("kind", :between(-128, -1)), captured("body")]),
    field("body", :alternative("error", :anything)),
    field("body", :alternative("ok", :anything)),
  ])

  expect answer(matcher, hex("ff 00 05")) == (0, 3, [(1, 2)])
  expect answer(matcher, hex("fe 00 05")) == (0, 1, [(1, 0)])
  expect answer(matcher, hex("01")) == (2, 1, []) and answer(matcher, hex("00")) == (none, 1, [])
  expect matcher.run(hex("ff 00")) fails TooShort { size: 2, needed: 3 }
  expect matcher.dead_cases == [DeadCase { case: 1, hidden_by: [0] }]
  expect matcher.coverage is :unknown_tags_only(_)
}
