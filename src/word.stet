// Masked 64-bit words, which are the only way that a decision graph looks at a record.

pub const word_size = 8

pub type BitCount = u8 where it < 64

pub type ByteOrder = little | big

// Some of the bits in the eight bytes that start at `offset`.
pub data Word { offset: Size, order: ByteOrder, mask: u64 } where mask != 0

// Returns the word that holds the bits `mask` of an integer. Near the end of a record the word
// starts before the integer does, so that loading it stays inside the record.
pub fn covering(record_size: Size, offset: Size, size: Size, order: ByteOrder, mask: u64) -> Word {
  require 1 <= size <= word_size, offset + size <= record_size

  start = min(offset, max(record_size - word_size, 0))
  bytes_before = offset - start
  bytes_below = match order {
    :little => bytes_before
    :big => word_size - bytes_before - size
  }

  Word { offset: start, order, mask: mask << (8 * bytes_below) }
}

pub fn low_bits(count: Int) -> u64 {
  require 1 <= count <= 64
  claim result == (1 << count) - 1

  u64.max_value() >> (64 - count)
}

// Converts between the word's bits and those of a little-endian load of the same bytes.
pub fn Word.in_memory_order(self, bits: u64) -> u64 {
  if @order is :big { bits.swap_bytes() } else { bits }
}

// A word as a finished graph holds it. The default looks at nothing.
pub data Load { offset: Size = 0, mask: u64 = 0, is_big_endian: Bool = false }

pub fn Word.as_load(self) -> Load {
  Load { offset: @offset, mask: @mask, is_big_endian: @order is :big }
}

// What a little-endian load gives, as if zeros followed the record.
pub spec fn loaded(record: [u8], offset: Size) -> u64 {
  opaque

  claim every k in 0..8 { byte_of(result, k) == (record.get(offset + k) else 0) }

  byte_at(record, offset)
    | (byte_at(record, offset + 1) << 8)
    | (byte_at(record, offset + 2) << 16)
    | (byte_at(record, offset + 3) << 24)
    | (byte_at(record, offset + 4) << 32)
    | (byte_at(record, offset + 5) << 40)
    | (byte_at(record, offset + 6) << 48)
    | (byte_at(record, offset + 7) << 56)
}

// Adds zeros to a record until it has `size` bytes, and at least a word.
pub spec fn padded(record: [u8], size: Int) -> [u8] {
  record + repeated_byte(0, max(max(size, word_size) - record.size, 0))
}

pub spec fn byte_at(record: [u8], at: Int) -> u64 { record.get(at) else 0 }

pub inline fn load_word(record: [u8], offset: Size) -> u64 {
  require offset + word_size <= record.size
  claim result == loaded(record, offset)

  record.load_le64(offset)
}

proof fn same_bytes(a: u64, b: u64) {
  require every k in 0..8 { byte_of(a, k) == byte_of(b, k) }
  claim a == b
}

proof fn swapping_twice(x: u64, mask: u64, bits: u64) {
  claim (x.swap_bytes() & mask == bits) == (x & mask.swap_bytes() == bits.swap_bytes())
  claim (bits & ~mask == 0) == (bits.swap_bytes() & ~mask.swap_bytes() == 0)

  prove (x.swap_bytes() & mask).swap_bytes() == x & mask.swap_bytes()

  swaps_back(x.swap_bytes() & mask)
  swaps_back(bits)
}

proof fn swapped_bytes(x: u64) {
  claim every k in 0..8 { byte_of(x.swap_bytes(), k) == byte_of(x, 7 - k) }
}

proof fn swaps_back(x: u64) { claim x.swap_bytes().swap_bytes() == x }

pub spec fn Load.bits_in(self, record: [u8]) -> u64 {
  (if @is_big_endian { loaded(record, @offset).swap_bytes() } else { loaded(record, @offset) })
    & @mask
}

// Returns the masked bits, in place.
pub inline fn Load.from(self, record: [u8]) -> u64 {
  require @offset + word_size <= record.size
  claim result == @bits_in(record)

  bits = load_word(record, @offset)
  (if @is_big_endian { bits.swap_bytes() } else { bits }) & @mask
}

pub fn Word.is_in_one_byte(self) -> Bool {
  @mask.trailing_zeros() / 8 == (@mask.bit_width() - 1) / 8
}

// Returns where the word's bits start, counted from the start of the record.
pub fn Word.first_bit(self) -> Int { 8 * @offset + @in_memory_order(@mask).trailing_zeros() }

pub proof fn byte_has_value(word: Word, record: [u8]) {
  require word.is_in_one_byte()
  claim word.largest_value() < 256
  claim (byte_at(record, word.first_bit() / 8) >> (word.first_bit() % 8)) & word.largest_value()
    == word.value_in(record)

  first = word.in_memory_order(word.mask).trailing_zeros()
  prove word.first_bit() / 8 == word.offset + first / 8 and word.first_bit() % 8 == first % 8
  prove byte_at(record, word.offset + first / 8) == byte_of(loaded(record, word.offset), first / 8)
  whole = word.in_memory_order(loaded(record, word.offset))
  one_byte_is_enough(whole, word.mask)
  swapped_bytes(loaded(record, word.offset))
  prove byte_of(whole, word.mask.trailing_zeros() / 8)
    == byte_of(loaded(record, word.offset), first / 8)
}

proof fn one_byte_is_enough(x: u64, mask: u64) {
  require mask != 0, mask.trailing_zeros() / 8 == (mask.bit_width() - 1) / 8

  spec (low, first) = (mask.trailing_zeros(), mask.swap_bytes().trailing_zeros())
  claim mask >> low < 256 by { cases low }
  claim first == 56 - low / 8 * 8 + low % 8
  claim (u64(byte_of(x, low / 8)) >> (low % 8)) & (mask >> low) == (x & mask) >> low
}

// Whether a load at an offset, which is no later than the word's own, gets all of its bits.
pub fn Word.is_within_reach(self, offset: Size) -> Bool {
  0 <= @offset - offset < word_size
    and @in_memory_order(@mask) <= u64.max_value() >> (8 * (@offset - offset))
}

// Returns where some of this word's bits are in a little-endian load at an earlier offset.
pub fn Word.seen_from(self, offset: Size, bits: u64) -> u64 {
  @in_memory_order(bits) << (8 * (@offset - offset))
}

pub spec fn Word.bits_in(self, record: [u8]) -> u64 { @as_load().bits_in(record) }

pub spec fn Word.value_in(self, record: [u8]) -> u64 {
  opaque

  claim result <= @largest_value()
  claim result << @mask.trailing_zeros() == @bits_in(record)

  @bits_in(record) >> @mask.trailing_zeros()
}

pub proof fn earlier_load_has_same_bits(word: Word, offset: Size, bits: u64, record: [u8]) {
  require word.is_within_reach(offset), bits & ~word.mask == 0
  claim word.seen_from(offset, bits) & ~word.seen_from(offset, word.mask) == 0
  claim (loaded(record, offset) & word.seen_from(offset, word.mask) == word.seen_from(offset, bits))
    == (word.bits_in(record) == bits)

  (near, far, distance) =
    (loaded(record, offset), loaded(record, word.offset), word.offset - offset)
  (mask, own) = (word.in_memory_order(word.mask), word.in_memory_order(bits))
  swapping_twice(far, word.mask, bits)
  overlapping_loads(near, far, distance, mask, own)
}

proof fn overlapping_loads(near: u64, far: u64, distance: Int, mask: u64, bits: u64) {
  spec shift = 8 * distance

  require 0 <= distance < 8, mask <= u64.max_value() >> shift, bits & ~mask == 0
  require every k in 0..8 {
    k + distance >= 8 or byte_of(near, k + distance) == byte_of(far, k)
  }

  claim (bits <<% shift) & ~(mask <<% shift) == 0
  claim mask << shift <= u64.max_value() and bits << shift <= u64.max_value()
  claim (near & (mask <<% shift) == bits <<% shift) == (far & mask == bits)

  // Each of these is small enough to be proved by bits.
  shifted_load(near, far, distance)
  shifted_mask(near, distance, mask, bits)
  spare_bits_are_ignored(far, u64.max_value() >> shift, mask, distance)
}

proof fn shifted_load(near: u64, far: u64, distance: Int) {
  require 0 <= distance < 8
  require every k in 0..8 {
    k + distance >= 8 or byte_of(near, k + distance) == byte_of(far, k)
  }

  claim near >> (8 * distance) == far & (u64.max_value() >> (8 * distance))

  (a, b) = (near >> (8 * distance), far & (u64.max_value() >> (8 * distance)))
  prove every k in 0..8 {
    byte_of(a, k) == if k + distance < 8 { byte_of(near, k + distance) } else { 0 }
  }

  prove every k in 0..8 {
    byte_of(b, k) == if k + distance < 8 { byte_of(far, k) } else { 0 }
  }

  same_bytes(a, b)
}

proof fn shifted_mask(near: u64, distance: Int, mask: u64, bits: u64) {
  spec shift = 8 * distance

  require 0 <= distance < 8, mask << shift <= u64.max_value(), bits << shift <= u64.max_value()

  claim (near & (mask <<% shift) == bits <<% shift) == ((near >> shift) & mask == bits)

  own = (near >> shift) & mask
  prove near & (mask <<% shift) == own <<% shift
}

proof fn spare_bits_are_ignored(far: u64, kept: u64, mask: u64, distance: Int) {
  require 0 <= distance < 8, kept == u64.max_value() >> (8 * distance), mask <= kept
  claim far & kept & mask == far & mask
}

// A branch compares a tag as it lies in memory.
pub proof fn tag_is_value(word: Word, value: u64, record: [u8]) {
  spec bits = value << word.mask.trailing_zeros()

  require bits <= u64.max_value()

  claim (word.in_memory_order(u64(bits))
      == loaded(record, word.offset) & word.in_memory_order(word.mask))
    == (value == word.value_in(record))

  swapping_twice(loaded(record, word.offset), word.mask, u64(bits))
}

// The next three are for a word that holds one integer, whose bits are therefore adjacent.

pub fn Word.largest_value(self) -> u64 { @mask >> @mask.trailing_zeros() }

// Returns the masked word in which the integer has this value.
pub fn Word.bits_of(self, value: u64) -> u64 { value << @mask.trailing_zeros() }

// Sets the integer, and leaves the bits around it alone.
pub fn Word.store(self, edit record: [u8], value: u64) {
  require value <= @largest_value()

  (mask, bits) = (@in_memory_order(@mask), @in_memory_order(@bits_of(value)))
  if record.size >= word_size {
    record.store_le64(@offset, (record.load_le64(@offset) & ~mask) | bits)
  } else {
    record.copy_from(((record.load_le64_padded() & ~mask) | bits).le_bytes()[..record.size])
  }
}
