// Checks a layout, and works out where each of its parts lies in the whole record.

import ./layout { BadLayout, Bits, Integer, Layout, Record, Union }
import ./word { Word, covering, low_bits, word_size }

// A run of bytes, counted from the start of the whole record.
pub data Span { offset: Size, size: Size }

pub fn Span.bytes_in(self, record: [u8]) -> [u8] {
  from record
  require @offset + @size <= record.size

  record[@offset..@offset + @size]
}

// An integer that can be tested. Two scalars that are active together never share a bit, so each
// can take any value whatever the other's is. `depth` counts the alternatives that enclose it.
pub data Scalar { word: Word, depth: Int, is_tag: Bool = false }

pub data Number { scalar: Scalar, is_signed: Bool }

pub data Shape { span: Span, depth: Int, form: Form }

pub type Form = number(Number) | bytes | record(Map<Text, Shape>) | union(Scalar, Map<Text, Arm>)

// An alternative, with its tag as it's stored.
pub data Arm { tag: u64, shape: Shape }

// Returns the bits that stand for a value, or none if it doesn't fit.
pub fn Number.encode(self, value: i128) -> u64? {
  count = i128(@scalar.word.largest_value()) + 1
  lowest = if @is_signed { -count / 2 } else { 0 }
  if not lowest <= value < lowest + count { return none }
  u64(value.floor_mod(count))
}

pub fn resolve(layout: Layout) -> Shape {
  span = Span { offset: 0, size: layout.size() }
  var used = List<BitRange>()
  place(layout, Site { record_size: span.size, span, depth: 0, path: "" }, edit used)
}

// Where a part of a layout is being placed.
type Site { record_size: Size, span: Span, depth: Int, path: Text }

// Bit n of a record is bit n % 8 of its byte n / 8. The end isn't included.
type BitRange { start: Int, end: Int }

fn Site.inner(self, name: Str, offset: Size, size: Size) -> Site {
  path = "{@path}.{name}"
  if offset + size > @span.size { fail BadLayout { path, problem: :out_of_bounds } }
  Site { ..self, span: Span { offset: @span.offset + offset, size }, path }
}

// Also adds to `used` every bit that's ever more than padding.
fn place(layout: Layout, site: Site, edit used: List<BitRange>) -> Shape fails BadLayout {
  form: Form = match layout {
    :integer(integer) => :number(place_integer(integer, site, edit used))
    :bytes(size) => {
      start = 8 * site.span.offset
      if size > 0 { used.push(BitRange { start, end: start + 8 * size }) }
      :bytes
    }
    :record(record) => place_record(record, site, edit used)
    :union(union) => place_union(union, site, edit used)
  }

  Shape { span: site.span, depth: site.depth, form }
}

fn place_integer(integer: Integer, site: Site, edit used: List<BitRange>) -> Number {
  size = integer.size
  if not 1 <= size <= word_size {
    fail BadLayout { path: site.path, problem: :bad_integer_size }
  }

  bits = integer.bits else Bits { low: 0, count: 8 * size }
  if bits.count == 0 or bits.low + bits.count > 8 * size {
    fail BadLayout { path: site.path, problem: :bad_bits }
  }

  mask = low_bits(bits.count) << bits.low
  word = covering(site.record_size, site.span.offset, size, integer.order, mask)

  // A big-endian bit field that crosses bytes isn't one run of bits in memory.
  var rest = word.in_memory_order(word.mask)
  while rest != 0 {
    low = rest.trailing_zeros()
    count = (~(rest >> low)).trailing_zeros()
    used.push(BitRange { start: 8 * word.offset + low, end: 8 * word.offset + low + count })
    rest ^= low_bits(count) << low
  }

  Number { scalar: Scalar { word, depth: site.depth }, is_signed: integer.is_signed }
}

fn place_record(record: Record, site: Site, edit used: List<BitRange>) -> Form {
  var fields = Map<Text, Shape>(), inside = List<BitRange>()
  for field in record.fields {
    inner = site.inner(field.name, field.offset, field.layout.size())
    if fields.has(field.name) { fail BadLayout { path: inner.path, problem: :repeated_name } }
    fields[field.name] = place(field.layout, inner, edit inside)
  }

  if has_overlap(inside) { fail BadLayout { path: site.path, problem: :overlap } }
  used.append(joined(inside))
  :record(fields)
}

fn place_union(union: Union, site: Site, edit used: List<BitRange>) -> Form {
  if union.alternatives.is_empty() {
    fail BadLayout { path: site.path, problem: :no_alternatives }
  }

  var tag_bits = List<BitRange>(), contents = List<BitRange>()
  tag_site = site.inner("<tag>", union.tag_offset, union.tag.size)
  tag_field = place_integer(union.tag, tag_site, edit tag_bits)

  var arms = Map<Text, Arm>(), tags = Set<u64>()
  for alternative in union.alternatives {
    inner = site.inner(alternative.name, alternative.offset, alternative.layout.size())
    path = inner.path
    tag = tag_field.encode(alternative.tag) else fail BadLayout { path, problem: :tag_out_of_range }
    if arms.has(alternative.name) { fail BadLayout { path, problem: :repeated_name } }
    if tags.has(tag) { fail BadLayout { path, problem: :repeated_tag } }
    tags.add(tag)
    shape = place(alternative.layout, Site { ..inner, depth: site.depth + 1 }, edit contents)
    arms[alternative.name] = Arm { tag, shape }
  }

  // The alternatives may share bits with each other, but not with the tag.
  inside = joined(contents) + tag_bits
  if has_overlap(inside) { fail BadLayout { path: site.path, problem: :overlap } }
  used.append(inside)
  :union(Scalar { ..tag_field.scalar, is_tag: true }, arms)
}

fn has_overlap(ranges: [BitRange]) -> Bool {
  sorted = ranges.sorted_by(range => range.start)
  for i in 1..sorted.size {
    if sorted[i].start < sorted[i - 1].end { return true }
  }

  false
}

// Returns the same bits, as ranges that don't touch.
fn joined(ranges: [BitRange]) -> List<BitRange> {
  var apart = List<BitRange>()
  for range in ranges.sorted_by(each => each.start) {
    if edit apart.last() is some(last) and range.start <= last.end {
      last.end = max(last.end, range.end)
    } else {
      apart.push(range)
    }
  }

  apart
}
