// Masked 64-bit words, which are the only way that a decision graph looks at a record.

part proofs/word

pub const word_size = 8

pub type BitCount = u8 where it < 64

pub type ByteOrder = little | big

// Some of the bits in the eight bytes that start at `offset`.
pub data Word { offset: Size, order: ByteOrder, mask: u64 } where mask != 0

// Returns the word that holds the bits `mask` of an integer. Near the end of a record the word
// starts before the integer does, so that loading it stays inside the record.
pub fn covering(record_size: Size, offset: Size, size: Size, order: ByteOrder, mask: u64) -> Word {
  require 1 <= size <= word_size, offset + size <= record_size

  start = min(offset, max(record_size - word_size, 0))
  bytes_before = offset - start
  bytes_below = match order {
    :little => bytes_before
    :big => word_size - bytes_before - size
  }

  Word { offset: start, order, mask: mask << (8 * bytes_below) }
}

pub fn low_bits(count: Int) -> u64 {
  require 1 <= count <= 64
  claim result == (1 << count) - 1

  u64.max_value() >> (64 - count)
}

// Converts between the word's bits and those of a little-endian load of the same bytes.
pub fn Word.in_memory_order(self, bits: u64) -> u64 {
  if @order is :big { bits.swap_bytes() } else { bits }
}

// A word as a finished graph holds it. The default looks at nothing.
pub data Load { offset: Size = 0, mask: u64 = 0, is_big_endian: Bool = false }

pub fn Word.as_load(self) -> Load {
  Load { offset: @offset, mask: @mask, is_big_endian: @order is :big }
}

// What a little-endian load gives, as if zeros followed the record.
pub spec fn loaded(record: [u8], offset: Size) -> u64 {
  opaque

  claim every k in 0..8 { byte_of(result, k) == (record.get(offset + k) else 0) }

  byte_at(record, offset)
    | (byte_at(record, offset + 1) << 8)
    | (byte_at(record, offset + 2) << 16)
    | (byte_at(record, offset + 3) << 24)
    | (byte_at(record, offset + 4) << 32)
    | (byte_at(record, offset + 5) << 40)
    | (byte_at(record, offset + 6) << 48)
    | (byte_at(record, offset + 7) << 56)
}

// Adds zeros to a record until it has `size` bytes, and at least a word.
pub spec fn padded(record: [u8], size: Int) -> [u8] {
  record + repeated_byte(0, max(max(size, word_size) - record.size, 0))
}

pub spec fn byte_at(record: [u8], at: Int) -> u64 { record.get(at) else 0 }

pub inline fn load_word(record: [u8], offset: Size) -> u64 {
  require offset + word_size <= record.size
  claim result == loaded(record, offset)

  record.load_le64(offset)
}

// The same, for a word that may run past the end.
pub inline fn word_from(record: [u8], offset: Int) -> u64 {
  require offset >= 0
  claim result == if offset < record.size { loaded(record, offset) } else { 0 }

  if offset + word_size <= record.size { return load_word(record, offset) }
  if offset < record.size { record[offset..].load_le64_padded() } else { 0 }
}

pub spec fn Load.bits_in(self, record: [u8]) -> u64 {
  (if @is_big_endian { loaded(record, @offset).swap_bytes() } else { loaded(record, @offset) })
    & @mask
}

pub fn Word.is_in_one_byte(self) -> Bool {
  @mask.trailing_zeros() / 8 == (@mask.bit_width() - 1) / 8
}

// Returns where the word's bits start, counted from the start of the record.
pub fn Word.first_bit(self) -> Int { 8 * @offset + @in_memory_order(@mask).trailing_zeros() }

// Whether a load at an offset, which is no later than the word's own, gets all of its bits.
pub fn Word.is_within_reach(self, offset: Size) -> Bool {
  0 <= @offset - offset < word_size
    and @in_memory_order(@mask) <= u64.max_value() >> (8 * (@offset - offset))
}

// Returns where some of this word's bits are in a little-endian load at an earlier offset.
pub fn Word.seen_from(self, offset: Size, bits: u64) -> u64 {
  @in_memory_order(bits) << (8 * (@offset - offset))
}

pub spec fn Word.bits_in(self, record: [u8]) -> u64 { @as_load().bits_in(record) }

pub spec fn Word.value_in(self, record: [u8]) -> u64 {
  opaque

  claim result <= @largest_value()
  claim result << @mask.trailing_zeros() == @bits_in(record)

  @bits_in(record) >> @mask.trailing_zeros()
}

// The next four are for a word that holds one integer, whose bits are therefore adjacent.

pub fn Word.largest_value(self) -> u64 { @mask >> @mask.trailing_zeros() }

// Returns the masked word in which the integer has this value.
pub fn Word.bits_of(self, value: u64) -> u64 { value << @mask.trailing_zeros() }

pub fn Word.fetch(self, record: [u8]) -> u64 {
  (@in_memory_order(load_word(record, @offset)) & @mask) >> @mask.trailing_zeros()
}

// Sets the integer, and leaves the bits around it alone.
pub fn Word.store(self, edit record: [u8], value: u64) {
  require value <= @largest_value(), @offset + word_size <= record.size

  (mask, bits) = (@in_memory_order(@mask), @in_memory_order(@bits_of(value)))
  record.store_le64(@offset, (record.load_le64(@offset) & ~mask) | bits)
}
