// Rules that take more than one call to state.

import ./rawmatch { Layout, Matcher, Pattern, ReportLimit, compile }
import ./src/meaning { first_match, have_same_fields, same_fields_match_first }

// The first pattern that matches wins, and a record that matches none has no winner, whatever the
// limit on the reports.
pub fn winner(
  layout: Layout,
  cases: [Pattern],
  record: [u8],
  limit: ReportLimit = :usual,
) -> Size? {
  claim if succeeds { result == first_match(layout, cases, record) }

  compile(layout, cases, proof_only(record), limit).run(record)?.case
}

// Padding, inactive alternatives and bytes past the layout's end never change the winner.
pub fn have_same_winner(
  layout: Layout,
  cases: [Pattern],
  a: [u8],
  b: [u8],
  limit: ReportLimit = :usual,
) -> Bool {
  claim if succeeds and have_same_fields(layout, 0, a, b) { result }

  proof if have_same_fields(layout, 0, a, b) { same_fields_match_first(layout, cases, a, b) }
  winner(layout, cases, a, limit) == winner(layout, cases, b, limit)
}

// A dispatcher can run any bytes and read all of the winner's captures, by number or by name.
pub fn reads_every_capture(matcher: Matcher, record: [u8], name: Str) -> Bool {
  claim result == (record.size >= matcher.record_size())
  claim never panics
  claim terminates

  found = (matcher.run(record) catch _ { return false }) else return true
  for i in 0..found.capture_count() { _ = found.capture_at(i).bytes_in(record) }
  if found.capture(name) is some(span) { _ = span.bytes_in(record) }
  true
}
