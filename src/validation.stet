// Checks that a layout of fixed size makes sense.

import ./layout { BadLayout, Integer, Layout, LayoutProblem, Record, Union }
import ./word { low_bits, word_size }

// Up to this many names or tags are faster to compare in pairs than to hash.
const few_keys = 12

// Only a sequence's view has fields on top of one another.
pub type Overlaps = refused | allowed

pub fn validate(layout: Layout, overlaps: Overlaps = :refused) fails BadLayout {
  claim if succeeds { layout.is_valid() }

  var used = List<BitRange>()
  place(layout, 0, overlaps, edit used)
}

// Bit n of a record is bit n % 8 of its byte n / 8. The end isn't included.
type BitRange { start: Int, end: Int }

// The path is added as the failure passes up, so that a good layout never pays for one.
pub fn error(problem: LayoutProblem) -> BadLayout { BadLayout { path: "", problem } }

pub fn inside(name: Str, inner: BadLayout) -> BadLayout {
  BadLayout { ..inner, path: ".{name}{inner.path}" }
}

// Also adds to `used` every bit that's ever more than padding.
inline fn place(layout: Layout, offset: Size, overlaps: Overlaps, edit used: List<BitRange>)
    fails BadLayout {
  claim if succeeds { layout.is_valid() }

  match layout {
    :integer(integer) => place_integer(integer, offset, edit used)
    :bytes(size) => if size > 0 {
      used.push(BitRange { start: 8 * offset, end: 8 * (offset + size) })
    }
    :record(record) => place_record(record, offset, overlaps, edit used)
    :union(union) => place_union(union, offset, overlaps, edit used)
    :sequence(_) => fail error(:sequence_in_fixed)
    :counted(_) | :selected(_) => fail error(:outside_sequence)
  }
}

inline fn place_integer(integer: Integer, offset: Size, edit used: List<BitRange>) fails BadLayout {
  claim if succeeds { integer.is_valid() }

  size = integer.size
  if not 1 <= size <= word_size { fail error(:bad_integer_size) }
  bits = integer.own_bits()
  if bits.count == 0 or bits.low + bits.count > 8 * size { fail error(:bad_bits) }
  if integer.order is :little or bits.count == 8 * size {
    used.push(BitRange { start: 8 * offset + bits.low, end: 8 * offset + bits.low + bits.count })
    return
  }

  // A big-endian bit field that crosses bytes isn't one run of bits in memory.
  word = integer.word(size, 0, proof_only([]))
  var rest = word.in_memory_order(word.mask)
  while rest != 0 {
    low = rest.trailing_zeros()
    count = (~(rest >> low)).trailing_zeros()
    used.push(BitRange { start: 8 * offset + low, end: 8 * offset + low + count })
    rest ^= low_bits(count) << low
  }
}

fn place_record(record: Record, offset: Size, overlaps: Overlaps, edit used: List<BitRange>)
    fails BadLayout {
  claim if succeeds { Layout.record(record).is_valid() }

  start = used.size
  repeated = first_repeat(record.fields.size, i => record.fields[i].name[..])
  for i, field in record.fields {
    invariant (repeated else i) >= i
    invariant every j in 0..i {
      record.fields[j].layout.fits(record.fields[j].offset, record.size)
    }

    {
      if field.offset + field.layout.size() > record.size { fail error(:out_of_bounds) }
      if repeated == i { fail error(:repeated_name) }
      place(field.layout, offset + field.offset, overlaps, edit used)
    } catch e {
      fail inside(field.name, e)
    }
  }

  if join_from(edit used, start) is :overlapped and overlaps is :refused { fail error(:overlap) }
}

fn place_union(union: Union, offset: Size, overlaps: Overlaps, edit used: List<BitRange>)
    fails BadLayout {
  claim if succeeds { Layout.union(union).is_valid() }

  alternatives = union.alternatives
  if alternatives.is_empty() { fail error(:no_alternatives) }
  start = used.size
  if union.tag_offset + union.tag.size > union.size { fail inside("<tag>", error(:out_of_bounds)) }
  place_integer(union.tag, offset + union.tag_offset, edit used) catch e { fail inside("<tag>", e) }

  contents = used.size
  repeated_name = first_repeat(alternatives.size, i => alternatives[i].name[..])
  repeated_tag = first_repeat(alternatives.size, i => alternatives[i].tag)
  for i, alternative in alternatives {
    invariant (repeated_name else i) >= i and (repeated_tag else i) >= i
    invariant every j in 0..i {
      alternatives[j].layout.fits(alternatives[j].offset, union.size)
    }

    {
      if alternative.offset + alternative.layout.size() > union.size { fail error(:out_of_bounds) }
      if union.tag.encode(alternative.tag) is none { fail error(:tag_out_of_range) }
      if repeated_name == i { fail error(:repeated_name) }
      if repeated_tag == i { fail error(:repeated_tag) }
      place(alternative.layout, offset + alternative.offset, overlaps, edit used)
    } catch e {
      fail inside(alternative.name, e)
    }
  }

  // The alternatives may share bits with each other, but not with the tag.
  _ = join_from(edit used, contents)
  if join_from(edit used, start) is :overlapped and overlaps is :refused { fail error(:overlap) }
}

// Returns the position of the first key that equals an earlier one.
fn first_repeat<K: Key + Copy>(count: Size, key_at: fn(Int) -> K) -> Int? {
  claim if result is some(i) {
    0 <= i < count
  } else {
    every j in 0..count {
      every i in 0..j { key_at(i) != key_at(j) }
    }
  }

  if count <= few_keys {
    for i in 1..count {
      for earlier in 0..i {
        if key_at(earlier) == key_at(i) { return i }
      }
    }
  } else {
    var seen = Set<K>()
    for i in 0..count {
      if not seen.add(key_at(i)) { return i }
    }
  }

  none
}

type Joining = apart | overlapped

// Replaces the ranges from `start` on with the same bits, as ranges that don't touch.
fn join_from(edit ranges: List<BitRange>, start: Size) -> Joining {
  if not ranges[start..].is_sorted_by(range => range.start) {
    ranges[start..].sort_by(range => range.start)
  }

  var last = start, joining: Joining = :apart
  for i in start + 1..ranges.size {
    range = ranges[i]
    if range.start < ranges[last].end { joining = :overlapped }
    if range.start <= ranges[last].end {
      ranges[last].end = max(ranges[last].end, range.end)
    } else {
      last += 1
      ranges[last] = range
    }
  }

  ranges.truncate(last + 1)
  joining
}
