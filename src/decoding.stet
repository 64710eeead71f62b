// Decodes a whole record, and tries patterns on it one at a time. That's too slow for a run, but it
// doesn't use the graph, so it can check an example that was found there.

import ./layout { Integer, Layout }
import ./meaning { active_alternative, bytes_at, have_same_fields, integer_at, matches }
import ./pattern { Pattern }

type Value =
  | integer(i128)
  | bytes(List<u8>)
  | record(Set<Text>, List<Value>)  // The fields' names and their values, in the same order.
  | alternative(Size, Value)        // The active one's position, and its contents.
  | unknown_tag

// The layout has to be valid.
pub fn any_matches(layout: Layout, cases: [Pattern], record: [u8]) -> Bool {
  claim result == any pattern in cases { matches(layout, 0, pattern, record) }

  value = decode(layout, 0, record)
  for pattern in cases {
    if value.suits(layout, 0, pattern, record) { return true }
  }

  false
}

spec fn Value.is_from(self, layout: Layout, at: Int, record: [u8]) -> Bool {
  match layout {
    :integer(integer) => self is :integer(value) and value == integer_at(integer, at, record)
    :bytes(size) => self is :bytes(bytes) and bytes == bytes_at(at, size, record)
    :record(described) => self is :record(names, values)
      and names.size == values.size == described.fields.size
      and every i, field in described.fields {
        names.key_at(i) == field.name and values[i].is_from(field.layout, at + field.offset, record)
      }
    :union(union) => if active_alternative(union, at, record) is some(active) {
      self is :alternative(i, contents)
        and i < union.alternatives.size
        and identical(union.alternatives[i], active)
        and contents.is_from(active.layout, at + active.offset, record)
    } else {
      self is :unknown_tag
    }
    :sequence(_) | :counted(_) | :selected(_) => false
  }
}

fn decode(layout: Layout, at: Size, record: [u8]) -> Value {
  claim result.is_from(layout, at, record)

  match layout {
    :integer(integer) => :integer(decode_integer(integer, at, record))
    :bytes(size) => :bytes(copy record[at..at + size])
    :record(described) => {
      var names = Set<Text>(), values = List<Value>()
      for i, field in described.fields {
        invariant names.size == i and values.size == i

        if not names.add(field.name) { panic("the layout is valid") }
        values.push(decode(field.layout, at + field.offset, record))
      }

      :record(names, values)
    }
    :union(union) => {
      tag = decode_integer(union.tag, at + union.tag_offset, record)
      i = union.alternatives.find_where(each => each.tag == tag) else return :unknown_tag
      active = union.alternatives[i]
      :alternative(i, decode(active.layout, at + active.offset, record))
    }
    :sequence(_) | :counted(_) | :selected(_) => panic("the layout is fixed")
  }
}

pub fn decode_integer(integer: Integer, at: Size, record: [u8]) -> i128 {
  require 1 <= integer.size <= 8
  claim result == integer_at(integer, at, record)

  bytes = record[at..at + integer.size]
  var whole: i128 = 0
  if integer.order is :big {
    for i, byte in bytes {
      invariant whole == big_endian(bytes[..i])

      whole = 256 * whole + byte
    }
  } else {
    whole = bytes.load_le64_padded()
  }

  bits = integer.own_bits()
  (unit, limit) = (power_of_two(bits.low), power_of_two(bits.count))
  value = whole / unit % limit
  if integer.is_signed and 2 * value >= limit { value - limit } else { value }
}

fn power_of_two(exponent: Size) -> i128 {
  require exponent <= 64
  claim result == 1 << exponent

  if exponent == 64 { i128(u64.max_value()) + 1 } else { u64(1) << exponent }
}

fn Value.suits(self, layout: Layout, at: Size, pattern: Pattern, record: [u8]) -> Bool {
  proved require @is_from(layout, at, record)
  claim result == matches(layout, at, pattern, record)

  match pattern {
    :anything => true
    :equals(wanted) => self is :integer(value) and value == wanted
    :between(low, high) => self is :integer(value) and low <= value <= high
    :starts_with(prefix) => self is :bytes(bytes) and bytes.starts_with(prefix)
    :same_as(sample) => sample.size == layout.size() and are_same(layout, at, record, 0, sample)
    :fields(patterns) => {
      :record(names, values) = self else return false
      :record(described) = layout else return false
      for (name, inner) in patterns {
        i = names.position(name) else return false
        field = described.fields[i]
        if not values[i].suits(field.layout, at + field.offset, inner, record) { return false }
      }

      true
    }
    :alternative(wanted, inner) => {
      :alternative(i, contents) = self else return false
      :union(union) = layout else return false
      active = union.alternatives[i]
      active.name == wanted and contents.suits(active.layout, at + active.offset, inner, record)
    }
    :one_of(choices) => {
      for choice in choices {
        if @suits(layout, at, choice, record) { return true }
      }

      false
    }
    :capture(_, inner) => @suits(layout, at, inner, record)
  }
}

fn are_same(layout: Layout, a_at: Size, a: [u8], b_at: Size, b: [u8]) -> Bool {
  claim result == have_same_fields(layout, a_at, a, b_at, b)

  match layout {
    :integer(integer) => decode_integer(integer, a_at, a) == decode_integer(integer, b_at, b)
    :bytes(size) => a[a_at..a_at + size] == b[b_at..b_at + size]
    :record(described) => {
      for field in described.fields {
        if not are_same(field.layout, a_at + field.offset, a, b_at + field.offset, b) {
          return false
        }
      }

      true
    }
    :union(union) => {
      tag = decode_integer(union.tag, a_at + union.tag_offset, a)
      if tag != decode_integer(union.tag, b_at + union.tag_offset, b) { return false }
      for each in union.alternatives {
        if each.tag == tag
            and not are_same(each.layout, a_at + each.offset, a, b_at + each.offset, b) {
          return false
        }
      }

      true
    }
    :sequence(_) | :counted(_) | :selected(_) => panic("the layout is fixed")
  }
}
