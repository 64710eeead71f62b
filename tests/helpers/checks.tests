// Writes records, and checks what a Matcher does with them.

import codec
import rawmatch { Layout, Matcher, Pattern, compile }
import /tests/models/sequence_model { parse }

pub fn hex(text: Str) -> List<u8> {
  codec.from_hex(text.replace(" ", "")) else panic("it isn't hex")
}

pub fn zeros(count: Size) -> List<u8> { List.filled(count, u8(0)) }

pub fn winner(matcher: Matcher, record: [u8]) -> Size? { matcher.run(record)?.case }

// The winner, the record's size, and the offset and size of each capture.
pub type Answer = (Int?, Int, List<(Int, Int)>)

pub fn answer(matcher: Matcher, record: [u8]) -> Answer {
  size = matcher.size_of(record)
  found = matcher.run(record) else return (none, size, [])
  expect found.size == size
  spans = List.filled_by(found.capture_count(), i => found.capture_at(i))
  (found.case, size, spans.map(span => (Int(span.offset), Int(span.size))))
}

// Compares the winners, captures and reports with the models, for a fixed layout or a sequence. The
// records have to be accepted, and to include each combination of the active fields' values.
pub fn expect_exact(layout: Layout, cases: [Pattern], records: [List<u8>]) {
  matcher = compile(layout, cases)
  var winners = Set<Int?>(), has_real_gap = false
  for record in records {
    tree = parse(layout, record)
    is_match = cases.map(pattern => tree.matches(pattern, record))
    first = is_match.find(true)
    expect matcher.run(record)?.case == first
    winners.add(first)
    if first is none and not tree.has_unknown_tag(record) { has_real_gap = true }
    for dead in matcher.dead_cases {
      if is_match[dead.case] {
        expect dead.hidden_by.any(case => case < dead.case and is_match[case])
      }
    }

    found = matcher.run(record) else continue
    for (name, span) in tree.captures(cases[found.case], record) {
      expect found.capture(name) == span
    }
  }

  losers = List.filled_by(cases.size, case => case).filter(case => not winners.has(case))
  expect matcher.dead_cases.map(dead => Int(dead.case)) == losers
  expect matcher.undecided_cases == [] and matcher.coverage is not :undecided
  expect (matcher.coverage is :complete) == (not winners.has(none))
  expect (matcher.coverage is :unhandled(_)) == has_real_gap
}
