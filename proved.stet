// Rules that take more than one call to state.

import ./rawmatch { Layout, Matcher, Pattern, ReportLimit, TooShort, compile }
import ./src/meaning { first_match, have_same_fields, same_fields_match_first }

// On a fixed layout, the first pattern that matches wins, and a record that matches none has no
// winner, whatever the limit on the reports.
pub fn winner(
  layout: Layout,
  cases: [Pattern],
  record: [u8],
  limit: ReportLimit = :usual,
) -> Size? {
  claim if succeeds and layout.is_fixed() { result == first_match(layout, cases, record) }

  compile(layout, cases, proof_only(record), limit).run(record)?.case
}

// Padding, inactive alternatives and bytes past a fixed layout's end never change the winner.
pub fn have_same_winner(
  layout: Layout,
  cases: [Pattern],
  a: [u8],
  b: [u8],
  limit: ReportLimit = :usual,
) -> Bool {
  claim if succeeds and layout.is_fixed() and have_same_fields(layout, 0, a, 0, b) { result }

  proof if have_same_fields(layout, 0, a, 0, b) { same_fields_match_first(layout, cases, a, b) }
  winner(layout, cases, a, limit) == winner(layout, cases, b, limit)
}

// A dispatcher can run any bytes and read all of the winner's captures, by number or by name.
pub fn reads_every_capture(matcher: Matcher, record: [u8], name: Str) -> Bool {
  claim if matcher.is_fixed() { result == (record.size >= matcher.record_size()) }
  claim never panics
  claim terminates

  found = (matcher.run(record) catch _ { return false }) else return true
  for i in 0..found.capture_count() { _ = found.capture_at(i).bytes_in(record) }
  if found.capture(name) is some(span) { _ = span.bytes_in(record) }
  true
}

// An accepted record of a sequence gets the same answer whatever follows it.
pub fn ignores_what_follows(
  matcher: Matcher,
  record: [u8],
  other: [u8],
  index: Size,
  name: Str,
) -> Bool {
  claim if not matcher.is_fixed() { result }

  size = matcher.size_of(record) catch _ {
    _ = matcher.run(record) catch _ { return true }
    return false
  }

  if not other.starts_with(record[..size]) { return true }
  proof matcher.reads_only_own_bytes(record, other)
  {
    (first, second) = (matcher.run(record), matcher.run(other))
    if matcher.size_of(other) != size or first?.case != second?.case { return false }
    (a, b) = (first else return true, second else return false)
    a.size == size
      and b.size == size
      and a.capture_count() == b.capture_count()
      and a.capture(name) == b.capture(name)
      and (index >= a.capture_count() or a.capture_at(index) == b.capture_at(index))
  } catch _ {
    false
  }
}

// Every shorter start of an accepted record is too short.
pub fn refuses_a_shorter_start(matcher: Matcher, record: [u8], kept: Size) -> Bool {
  claim result

  if kept >= (matcher.size_of(record) catch _ { 0 }) { return true }
  proof matcher.reads_only_own_bytes(record, record[..kept])
  _ = matcher.run(record[..kept]) catch e { return e is TooShort(_) }
  false
}
