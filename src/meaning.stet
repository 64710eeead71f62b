// What it means for a record of fixed size to match a pattern. The package's claims are stated in
// these terms, and none of this is compiled.

import ./layout { Alternative, Integer, Layout, Union }
import ./pattern { Pattern }

part proofs/meaning

// The position of the first pattern that a record matches.
pub spec fn first_match(layout: Layout, cases: [Pattern], record: [u8]) -> Int? {
  cases.find_where(pattern => matches(layout, 0, pattern, record))
}

// Whether the part of a record that starts at byte `at`, and has this layout, matches a pattern.
pub spec fn matches(layout: Layout, at: Int, pattern: Pattern, record: [u8]) -> Bool {
  match pattern {
    :anything => true
    :equals(value) => layout is :integer(integer) and integer_at(integer, at, record) == value
    :between(low, high) =>
      layout is :integer(integer) and low <= integer_at(integer, at, record) <= high
    :starts_with(prefix) =>
      layout is :bytes(size) and prefix.is_prefix_of(bytes_at(at, size, record))
    :same_as(sample) =>
      sample.size == layout.size() and have_same_fields(layout, at, record, 0, sample)
    :fields(patterns) => layout is :record(described) and every entry in patterns {
      described.fields.first_where(each => each.name == entry.0) is some(field)
        and matches(field.layout, at + field.offset, entry.1, record)
    }
    :alternative(name, contents) => layout is :union(union)
      and active_alternative(union, at, record) is some(active)
      and active.name == name
      and matches(active.layout, at + active.offset, contents, record)
    :one_of(choices) => any choice in choices { matches(layout, at, choice, record) }
    :capture(_, contents) => matches(layout, at, contents, record)
  }
}

pub spec fn active_alternative(union: Union, at: Int, record: [u8]) -> Alternative? {
  tag = integer_at(union.tag, at + union.tag_offset, record)
  union.alternatives.first_where(each => each.tag == tag)
}

pub spec fn integer_at(integer: Integer, at: Int, record: [u8]) -> Int {
  value_of(integer, bits_at(integer, at, record))
}

// The integer's bits, as a number with no sign.
pub spec fn bits_at(integer: Integer, at: Int, record: [u8]) -> Int {
  bytes = bytes_at(at, integer.size, record)
  whole = if integer.order is :big { big_endian(bytes) } else { little_endian(bytes) }
  whole / (1 << (integer.bits?.low else 0)) % limit_of(integer)
}

// A signed integer is in two's complement.
pub spec fn value_of(integer: Integer, bits: Int) -> Int {
  if integer.is_signed and 2 * bits >= limit_of(integer) { bits - limit_of(integer) } else { bits }
}

// How many values an integer has.
pub spec fn limit_of(integer: Integer) -> Int {
  claim result >= 1

  1 << (integer.bits?.count else (8 * integer.size))
}

pub spec fn bytes_at(at: Int, size: Int, record: [u8]) -> [u8] {
  if 0 <= at <= at + size <= record.size { record[at..at + size] } else { [] }
}

// Whether two parts with this layout, which start at `a_at` and `b_at`, differ only in padding and
// inactive alternatives. The bytes around them don't count.
pub spec fn have_same_fields(layout: Layout, a_at: Int, a: [u8], b_at: Int, b: [u8]) -> Bool {
  match layout {
    :integer(integer) => integer_at(integer, a_at, a) == integer_at(integer, b_at, b)
    :bytes(size) => bytes_at(a_at, size, a) == bytes_at(b_at, size, b)
    :record(described) => every field in described.fields {
      have_same_fields(field.layout, a_at + field.offset, a, b_at + field.offset, b)
    }
    :union(union) => {
      tag = integer_at(union.tag, a_at + union.tag_offset, a)
      tag == integer_at(union.tag, b_at + union.tag_offset, b)
        and every each in union.alternatives {
          if each.tag == tag {
            have_same_fields(each.layout, a_at + each.offset, a, b_at + each.offset, b)
          }
        }
    }
    :sequence(_) | :counted(_) | :selected(_) => false
  }
}
