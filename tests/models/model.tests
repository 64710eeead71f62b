// The slow and obvious meaning of a pattern, written from the spec. It reads one bit at a time, and
// uses only the package's public data types.

import rawmatch { Alternative, Integer, Layout, Pattern, Span, Union }

pub fn first_match(layout: Layout, cases: [Pattern], record: [u8]) -> Int? {
  cases.find_where(pattern => matches(layout, 0, pattern, record))
}

pub fn matches(layout: Layout, at: Int, pattern: Pattern, record: [u8]) -> Bool {
  match pattern {
    :anything => true
    :equals(value) => layout is :integer(integer) and value_of(integer, at, record) == value
    :between(low, high) =>
      layout is :integer(integer) and low <= value_of(integer, at, record) <= high
    :starts_with(prefix) => record[at..].starts_with(prefix)
    :same_as(sample) => sample.size == layout.size()
      and without_padding(layout, sample) == without_padding(layout, record[at..at + sample.size])
    :fields(patterns) => {
      :record(described) = layout else panic("not a record")
      patterns.all(((name, inner)) => {
        field = described.fields.first_where(each => each.name == name) else panic("no such field")
        matches(field.layout, at + field.offset, inner, record)
      })
    }
    :alternative(name, inner) => {
      :union(union) = layout else panic("not a union")
      active = active_alternative(union, at, record) else return false
      active.name == name and matches(active.layout, at + active.offset, inner, record)
    }
    :one_of(choices) => choices.any(choice => matches(layout, at, choice, record))
    :capture(_, inner) => matches(layout, at, inner, record)
  }
}

// The pattern has to match.
pub fn captures(layout: Layout, at: Int, pattern: Pattern, record: [u8]) -> List<(Text, Span)> {
  match pattern {
    :anything | :equals(_) | :between(_, _) | :starts_with(_) | :same_as(_) => []
    :fields(patterns) => {
      :record(described) = layout else panic("not a record")
      patterns.flat_map(((name, inner)) => {
        field = described.fields.first_where(each => each.name == name) else panic("no such field")
        captures(field.layout, at + field.offset, inner, record)
      })
    }
    :alternative(_, inner) => {
      :union(union) = layout else panic("not a union")
      active = active_alternative(union, at, record) else panic("it doesn't match")
      captures(active.layout, at + active.offset, inner, record)
    }
    :one_of(choices) => {
      first = choices.first_where(choice => matches(layout, at, choice, record))
        else panic("it doesn't match")
      captures(layout, at, first, record)
    }
    :capture(name, inner) => {
      own: List<(Text, Span)> = [(name, Span { offset: at, size: layout.size() })]
      own + captures(layout, at, inner, record)
    }
  }
}

// Returns the names of a pattern's captures, in the order that it first mentions them.
pub fn capture_names(pattern: Pattern) -> List<Text> {
  match pattern {
    :anything | :equals(_) | :between(_, _) | :starts_with(_) | :same_as(_) => []
    :fields(patterns) => patterns.flat_map(((_, inner)) => capture_names(inner))
    :alternative(_, inner) => capture_names(inner)
    :one_of(choices) => Set.of(choices.flat_map(choice => capture_names(choice))).keys()
    :capture(name, inner) => List.filled(1, name) + capture_names(inner)
  }
}

pub fn active_alternative(union: Union, at: Int, record: [u8]) -> read Alternative? {
  from union

  tag = value_of(union.tag, at + union.tag_offset, record)
  union.alternatives.first_where(alternative => alternative.tag == tag)
}

pub fn has_unknown_tag(layout: Layout, at: Int, record: [u8]) -> Bool {
  match layout {
    :integer(_) | :bytes(_) => false
    :record(described) =>
      described.fields.any(field => has_unknown_tag(field.layout, at + field.offset, record))
    :union(union) => {
      active = active_alternative(union, at, record) else return true
      has_unknown_tag(active.layout, at + active.offset, record)
    }
    :sequence(_) | :counted(_) | :selected(_) => panic("the layout is fixed")
  }
}

// Returns a mask of the record's bits that aren't padding, or part of an inactive alternative.
pub fn live_bits(layout: Layout, record: [u8]) -> List<u8> {
  var live = List.filled(record.size, u8(0))
  mark_live(layout, 0, record, edit live)
  live
}

// Clears the bits of padding and inactive alternatives.
fn without_padding(layout: Layout, part: [u8]) -> List<u8> {
  live = live_bits(layout, part)
  List.filled_by(part.size, i => part[i] & live[i])
}

fn mark_live(layout: Layout, at: Int, record: [u8], edit live: [u8]) {
  match layout {
    :integer(integer) => write(integer, at, -1, edit live)
    :bytes(size) => live[at..at + size].fill(0xff)
    :record(described) => {
      for field in described.fields {
        mark_live(field.layout, at + field.offset, record, edit live)
      }
    }
    :union(union) => {
      write(union.tag, at + union.tag_offset, -1, edit live)
      if active_alternative(union, at, record) is some(active) {
        mark_live(active.layout, at + active.offset, record, edit live)
      }
    }
    :sequence(_) | :counted(_) | :selected(_) => panic("the layout is fixed")
  }
}

// Returns a record for each combination of the active fields' values, including unknown tags, or
// none if there are more than `limit`. The layout can't have fields of bytes.
pub fn every_record(layout: Layout, limit: Int) -> List<List<u8>>? {
  vary(layout, 0, [List.filled(layout.size(), u8(0x5a))], limit)
}

fn vary(layout: Layout, at: Int, take records: List<List<u8>>, limit: Int) -> List<List<u8>>? {
  var varied = List<List<u8>>()
  match layout {
    :integer(integer) => for edit record in records {
      for value in 0..1 << bit_count(integer) {
        write(integer, at, value, edit record)
        varied.push(record)
      }
    }
    :bytes(_) => panic("a narrow layout has no bytes")
    :record(described) => {
      varied = records
      for field in described.fields {
        varied = try vary(field.layout, at + field.offset, varied, limit)
      }
    }
    :union(union) => {
      for record in try vary(:integer(union.tag), at + union.tag_offset, records, limit) {
        if active_alternative(union, at, record) is some(active) {
          varied.append(try vary(active.layout, at + active.offset, [record], limit - varied.size))
        } else {
          varied.push(record)
        }
      }
    }
    :sequence(_) | :counted(_) | :selected(_) => panic("the layout is fixed")
  }

  if varied.size > limit { none } else { varied }
}

pub fn bit_count(integer: Integer) -> Int { integer.bits?.count else (8 * integer.size) }

// Returns the byte that holds an integer's bit number `n`, and the bit's place in it.
fn position(integer: Integer, at: Int, n: Int) -> (Int, Int) {
  bit = (integer.bits?.low else 0) + n
  byte = if integer.order is :little { bit / 8 } else { integer.size - 1 - bit / 8 }
  (at + byte, bit % 8)
}

pub fn value_of(integer: Integer, at: Int, record: [u8]) -> i128 {
  var value: i128 = 0, worth: i128 = 1
  for n in 0..bit_count(integer) {
    (byte, bit) = position(integer, at, n)
    is_sign = integer.is_signed and n == bit_count(integer) - 1
    if (record[byte] >> bit) & 1 == 1 {
      value += if is_sign { -worth } else { worth }
    }

    worth *= 2
  }

  value
}

pub fn write(integer: Integer, at: Int, value: i128, edit record: [u8]) {
  var rest = value
  for n in 0..bit_count(integer) {
    (byte, bit) = position(integer, at, n)
    record[byte] = (record[byte] & ~(u8(1) << bit)) | (u8(rest.floor_mod(2)) << bit)
    rest = rest.floor_div(2)
  }
}
