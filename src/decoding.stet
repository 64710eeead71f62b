// Decodes a whole record, and tries patterns on it one at a time. That's too slow for a run, but it
// shares nothing with the graph, so it can check an example that was found there.

import ./layout { Integer, Layout }
import ./meaning { active_alternative, bytes_at, integer_at, matches }
import ./pattern { Pattern }

type Value =
  | integer(i128)
  | bytes(List<u8>)
  | record(Set<Text>, List<Value>)  // The fields' names and their values, in the same order.
  | alternative(Text, Value)
  | unknown_tag

// Where a value was read from.
spec data Source { layout: Layout, at: Int, record: List<u8> }

// The layout has to be valid.
pub fn any_matches(layout: Layout, cases: [Pattern], record: [u8]) -> Bool {
  claim result == any pattern in cases { matches(layout, 0, pattern, record) }

  value = decode(layout, 0, record)
  for pattern in cases {
    if value.suits(pattern, proof_only(Source { layout, at: 0, record })) { return true }
  }

  false
}

spec fn Value.is_from(self, layout: Layout, at: Int, record: [u8]) -> Bool {
  match layout {
    :integer(integer) => self is :integer(value) and value == integer_at(integer, at, record)
    :bytes(size) => self is :bytes(bytes) and bytes == bytes_at(at, size, record)
    :record(described) => self is :record(names, values)
      and names.size == values.size == described.fields.size
      and every i, field in described.fields {
        names.key_at(i) == field.name and values[i].is_from(field.layout, at + field.offset, record)
      }
    :union(union) => if active_alternative(union, at, record) is some(active) {
      self is :alternative(name, contents)
        and name == active.name
        and contents.is_from(active.layout, at + active.offset, record)
    } else {
      self is :unknown_tag
    }
    :sequence(_) | :counted(_) | :selected(_) => false
  }
}

fn decode(layout: Layout, at: Size, record: [u8]) -> Value {
  claim result.is_from(layout, at, record)

  match layout {
    :integer(integer) => :integer(decode_integer(integer, at, record))
    :bytes(size) => :bytes(copy record[at..at + size])
    :record(described) => {
      var names = Set<Text>(), values = List<Value>()
      for i, field in described.fields {
        invariant names.size == i and values.size == i

        if not names.add(field.name) { panic("the layout is valid") }
        values.push(decode(field.layout, at + field.offset, record))
      }

      :record(names, values)
    }
    :union(union) => {
      tag = decode_integer(union.tag, at + union.tag_offset, record)
      active = union.alternatives.first_where(each => each.tag == tag) else return :unknown_tag
      :alternative(active.name, decode(active.layout, at + active.offset, record))
    }
    :sequence(_) | :counted(_) | :selected(_) => panic("the layout is fixed")
  }
}

pub fn decode_integer(integer: Integer, at: Size, record: [u8]) -> i128 {
  require 1 <= integer.size <= 8
  claim result == integer_at(integer, at, record)

  bytes = record[at..at + integer.size]
  var whole: i128 = 0
  if integer.order is :big {
    for i, byte in bytes {
      invariant whole == big_endian(bytes[..i])

      whole = 256 * whole + byte
    }
  } else {
    whole = bytes.load_le64_padded()
  }

  bits = integer.own_bits()
  (unit, limit) = (power_of_two(bits.low), power_of_two(bits.count))
  value = whole / unit % limit
  if integer.is_signed and 2 * value >= limit { value - limit } else { value }
}

fn power_of_two(exponent: Size) -> i128 {
  require exponent <= 64
  claim result == 1 << exponent

  if exponent == 64 { i128(u64.max_value()) + 1 } else { u64(1) << exponent }
}

fn Value.suits(self, pattern: Pattern, source: ProofOnly<Source>) -> Bool {
  proved require @is_from(source.layout, source.at, source.record)
  claim result == matches(source.layout, source.at, pattern, source.record)

  match pattern {
    :anything => true
    :equals(wanted) => self is :integer(value) and value == wanted
    :between(low, high) => self is :integer(value) and low <= value <= high
    :starts_with(prefix) => self is :bytes(bytes) and bytes.starts_with(prefix)
    :fields(patterns) => {
      :record(names, values) = self else return false
      for (name, inner) in patterns {
        i = names.position(name) else return false
        if not values[i].suits(inner, proof_only(source.field(i))) { return false }
      }

      true
    }
    :alternative(wanted, inner) => self is :alternative(name, contents)
      and name == wanted
      and contents.suits(inner, proof_only(source.contents()))
    :one_of(choices) => {
      for choice in choices {
        if @suits(choice, source) { return true }
      }

      false
    }
    :capture(_, inner) => @suits(inner, source)
  }
}

spec fn Source.field(self, i: Int) -> Source {
  :record(described) = @layout else return self
  field = described.fields.get(i) else return self
  Source { ..self, layout: field.layout, at: @at + field.offset }
}

spec fn Source.contents(self) -> Source {
  :union(union) = @layout else return self
  active = active_alternative(union, @at, @record) else return self
  Source { ..self, layout: active.layout, at: @at + active.offset }
}
