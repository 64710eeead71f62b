// Rules that take more than one call to state.

import ./rawmatch { Matcher }

// A dispatcher can run any bytes and read all of the winner's captures, by number or by name.
pub fn reads_every_capture(matcher: Matcher, record: [u8], name: Str) -> Bool {
  claim result == (record.size >= matcher.record_size())
  claim never panics
  claim terminates

  found = (matcher.run(record) catch _ { return false }) else return true
  for i in 0..found.capture_count() { _ = found.capture_at(i).bytes_in(record) }
  if found.capture(name) is some(span) { _ = span.bytes_in(record) }
  true
}
