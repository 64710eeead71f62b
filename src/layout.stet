// How a caller describes the bytes of a record.

import ./meaning { bits_at, limit_of, value_of }
import ./word { ByteOrder, Word, covering, loaded, low_bits }

part proofs/layout

pub type Layout =
  | integer(Integer)
  | bytes(Size)
  | record(Record)
  | union(Union)
  | sequence(List<Part>)  // Parts laid end to end. Only this and the next two vary in length.
  | counted(Counted)      // This and the next can only be a part of a sequence.
  | selected(Selected)

// An integer of 1 to 8 bytes, or with `bits`, a bit field inside one.
pub data Integer {
  size: Size,
  order: ByteOrder = :little,
  is_signed: Bool = false,
  bits: Bits? = none,
}

// `count` bits, of which the least significant is bit number `low`.
pub data Bits { low: Size, count: Size }

// Every bit that belongs to no field is padding.
pub data Record { size: Size, fields: List<Field> }

// The offset is from the start of the enclosing record.
pub data Field { name: Text, offset: Size, layout: Layout }

// The tag says which alternative is active.
pub data Union { size: Size, tag_offset: Size = 0, tag: Integer, alternatives: List<Alternative> }

// The offset is from the start of the union.
pub data Alternative { name: Text, tag: i128, offset: Size = 0, layout: Layout = :bytes(0) }

pub data Part { name: Text, layout: Layout }

// Bytes whose length is `count * unit + plus`, and at most `greatest`. `count` names an earlier
// part of the same sequence, and then any fields of records that lead from it to an unsigned
// integer.
pub data Counted { count: List<Text>, unit: Size = 1, plus: Int = 0, greatest: Size }

// A union that's as long as its active arm, or empty if the tag isn't listed. `tag` names an
// earlier integer, as a count does.
pub data Selected { tag: List<Text>, arms: List<Arm> }

// One of a selected union's alternatives.
pub data Arm { name: Text, tag: i128, layout: Layout }

pub fn Field.new(name: Str, offset: Size, take layout: Layout) -> Field {
  Field { name, offset, layout }
}

pub fn Part.new(name: Str, take layout: Layout) -> Part { Part { name, layout } }

pub fn Arm.new(name: Str, tag: i128, take layout: Layout = :bytes(0)) -> Arm {
  Arm { name, tag, layout }
}

internal fn Integer.own_bits(self) -> Bits { @bits else Bits { low: 0, count: 8 * @size } }

internal spec fn Integer.is_valid(self) -> Bool {
  1 <= @size <= 8
    and if @bits is some(bits) {
      bits.count >= 1 and bits.low + bits.count <= 8 * @size
    } else {
      true
    }
}

// Returns the word that holds a valid integer, which is `offset` bytes into a record.
internal fn Integer.word(
  self,
  record_size: Size,
  offset: Size,
  subject: ProofOnly<List<u8>>,
) -> Word {
  claim if @is_valid() and offset + @size <= subject.size { reads(result, self, offset, subject) }

  bits = @own_bits()
  word = covering(record_size, offset, @size, @order, low_bits(bits.count) << bits.low)
  spec before = offset - word.offset
  spec below = if @order is :big { 8 - before - @size } else { before }
  prove word.mask == ((1 << bits.count) - 1) << (8 * below + bits.low)
  proof if @is_valid() and offset + @size <= subject.size {
    word_reads_integer(self, offset, word, below, subject)
  }

  word
}

internal spec fn reads(word: Word, integer: Integer, at: Int, record: [u8]) -> Bool {
  word.value_in(record) == bits_at(integer, at, record)
    and word.largest_value() == limit_of(integer) - 1
}

// Returns the bits that stand for a value, or none if it doesn't fit.
internal inline fn Integer.encode(self, value: i128) -> u64? {
  claim if result is some(bits) { bits < limit_of(self) and value_of(self, bits) == value }

  largest = low_bits(@own_bits().count)
  lowest = if @is_signed { -i128(largest >> 1) - 1 } else { 0 }
  if not lowest <= value <= lowest + largest { return none }
  u64(if value < 0 { value + largest + 1 } else { value })
}

pub fn Layout.is_fixed(self) -> Bool { self is not :sequence(_) | :counted(_) | :selected(_) }

// A layout that isn't fixed has no size of its own, and gives 0.
pub fn Layout.size(self) -> Size {
  match self {
    :integer(integer) => integer.size
    :bytes(size) => size
    :record(record) => record.size
    :union(union) => union.size
    :sequence(_) | :counted(_) | :selected(_) => 0
  }
}

// All that a fixed layout needs for its patterns to have one meaning. It leaves out overlaps.
internal spec fn Layout.is_valid(self) -> Bool {
  match self {
    :integer(integer) => integer.is_valid()
    :bytes(_) => true
    :record(record) => every j, field in record.fields {
      field.offset + field.layout.size() <= record.size
        and field.layout.is_valid()
        and every i in 0..j { record.fields[i].name != field.name }
    }
    :union(union) => union.tag.is_valid()
      and union.tag_offset + union.tag.size <= union.size
      and every j, each in union.alternatives {
        each.offset + each.layout.size() <= union.size
          and each.layout.is_valid()
          and every i in 0..j {
            union.alternatives[i].name != each.name and union.alternatives[i].tag != each.tag
          }
      }
    :sequence(_) | :counted(_) | :selected(_) => false
  }
}

internal spec fn Layout.fits(self, offset: Int, room: Int) -> Bool {
  @is_valid() and offset + @size() <= room
}

// The path names the fields and alternatives that lead to the problem, as in ".body.ping".
pub data BadLayout { path: Text, problem: LayoutProblem }

pub table LayoutProblem | message: Str {
  bad_integer_size      | "an integer has to have 1 to 8 bytes"
  bad_bits              | "a bit field has to have at least one bit, and lie inside its integer"
  out_of_bounds         | "it doesn't fit inside its record or union"
  overlap               | "two parts that are active together share a bit"
  repeated_name         | "the name is used twice"
  repeated_tag          | "another alternative has the same tag"
  tag_out_of_range      | "the tag doesn't fit in the union's tag field"
  no_alternatives       | "a union needs at least one alternative"
  sequence_in_fixed     | "a sequence can't be inside a record or a union of fixed size"
  outside_sequence      | "counted bytes or a selected union have to be a part of a sequence"
  no_such_integer       | "a count or a tag has to be an earlier integer part, or a field of an earlier record"
  signed_count          | "a count has to be unsigned"
  zero_unit             | "the unit has to be at least 1"
  too_many_varying      | "a record can have at most 32 counted bytes and selected unions"
}

BadLayout is Shown {
  fn text(self) -> Text { "layout{@path}: {@problem.message}" }
}
