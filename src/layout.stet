// How a caller describes the bytes of a record.

import ./word { ByteOrder, Word, covering, low_bits }

pub type Layout = integer(Integer) | bytes(Size) | record(Record) | union(Union)

// An integer of 1 to 8 bytes, or with `bits`, a bit field inside one.
pub data Integer {
  size: Size,
  order: ByteOrder = :little,
  is_signed: Bool = false,
  bits: Bits? = none,
}

// `count` bits, of which the least significant is bit number `low`.
pub data Bits { low: Size, count: Size }

// Every bit that belongs to no field is padding.
pub data Record { size: Size, fields: List<Field> }

// The offset is from the start of the enclosing record.
pub data Field { name: Text, offset: Size, layout: Layout }

// The tag says which alternative is active.
pub data Union { size: Size, tag_offset: Size = 0, tag: Integer, alternatives: List<Alternative> }

// The offset is from the start of the union.
pub data Alternative { name: Text, tag: i128, offset: Size = 0, layout: Layout = :bytes(0) }

pub fn Field.new(name: Str, offset: Size, take layout: Layout) -> Field {
  Field { name, offset, layout }
}

internal fn Integer.own_bits(self) -> Bits { @bits else Bits { low: 0, count: 8 * @size } }

// Returns the word that holds a valid integer, which is `offset` bytes into a record.
internal fn Integer.word(self, record_size: Size, offset: Size) -> Word {
  bits = @own_bits()
  covering(record_size, offset, @size, @order, low_bits(bits.count) << bits.low)
}

// Returns the bits that stand for a value, or none if it doesn't fit.
internal inline fn Integer.encode(self, value: i128) -> u64? {
  largest = low_bits(@own_bits().count)
  lowest = if @is_signed { -i128(largest >> 1) - 1 } else { 0 }
  if not lowest <= value <= lowest + largest { return none }
  u64(if value < 0 { value + largest + 1 } else { value })
}

pub fn Layout.size(self) -> Size {
  match self {
    :integer(integer) => integer.size
    :bytes(size) => size
    :record(record) => record.size
    :union(union) => union.size
  }
}

// The path names the fields and alternatives that lead to the problem, as in ".body.ping".
pub data BadLayout { path: Text, problem: LayoutProblem }

pub table LayoutProblem | message: Str {
  bad_integer_size      | "an integer has to have 1 to 8 bytes"
  bad_bits              | "a bit field has to have at least one bit, and lie inside its integer"
  out_of_bounds         | "it doesn't fit inside its record or union"
  overlap               | "two parts that are active together share a bit"
  repeated_name         | "the name is used twice"
  repeated_tag          | "another alternative has the same tag"
  tag_out_of_range      | "the tag doesn't fit in the union's tag field"
  no_alternatives       | "a union needs at least one alternative"
}

BadLayout is Shown {
  fn text(self) -> Text { "layout{@path}: {@problem.message}" }
}
