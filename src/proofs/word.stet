// Why the same bits can be read from a byte, from an earlier load, or in memory order.

part of word

proof fn same_bytes(a: u64, b: u64) {
  require every k in 0..8 { byte_of(a, k) == byte_of(b, k) }
  claim a == b
}

proof fn swapping_twice(x: u64, mask: u64, bits: u64) {
  claim (x.swap_bytes() & mask == bits) == (x & mask.swap_bytes() == bits.swap_bytes())
  claim (bits & ~mask == 0) == (bits.swap_bytes() & ~mask.swap_bytes() == 0)

  prove (x.swap_bytes() & mask).swap_bytes() == x & mask.swap_bytes()

  swaps_back(x.swap_bytes() & mask)
  swaps_back(bits)
}

proof fn swapped_bytes(x: u64) {
  claim every k in 0..8 { byte_of(x.swap_bytes(), k) == byte_of(x, 7 - k) }
}

proof fn swaps_back(x: u64) { claim x.swap_bytes().swap_bytes() == x }

pub proof fn byte_has_value(word: Word, record: [u8]) {
  require word.is_in_one_byte()
  claim word.largest_value() < 256
  claim (byte_at(record, word.first_bit() / 8) >> (word.first_bit() % 8)) & word.largest_value()
    == word.value_in(record)

  first = word.in_memory_order(word.mask).trailing_zeros()
  prove word.first_bit() / 8 == word.offset + first / 8 and word.first_bit() % 8 == first % 8
  prove byte_at(record, word.offset + first / 8) == byte_of(loaded(record, word.offset), first / 8)
  whole = word.in_memory_order(loaded(record, word.offset))
  one_byte_is_enough(whole, word.mask)
  swapped_bytes(loaded(record, word.offset))
  prove byte_of(whole, word.mask.trailing_zeros() / 8)
    == byte_of(loaded(record, word.offset), first / 8)
}

proof fn one_byte_is_enough(x: u64, mask: u64) {
  require mask != 0, mask.trailing_zeros() / 8 == (mask.bit_width() - 1) / 8

  spec (low, first) = (mask.trailing_zeros(), mask.swap_bytes().trailing_zeros())
  claim mask >> low < 256 by { cases low }
  claim first == 56 - low / 8 * 8 + low % 8
  claim (u64(byte_of(x, low / 8)) >> (low % 8)) & (mask >> low) == (x & mask) >> low
}

pub proof fn earlier_load_has_same_bits(word: Word, offset: Size, bits: u64, record: [u8]) {
  require word.is_within_reach(offset), bits & ~word.mask == 0
  claim word.seen_from(offset, bits) & ~word.seen_from(offset, word.mask) == 0
  claim (loaded(record, offset) & word.seen_from(offset, word.mask) == word.seen_from(offset, bits))
    == (word.bits_in(record) == bits)

  (near, far, distance) =
    (loaded(record, offset), loaded(record, word.offset), word.offset - offset)
  (mask, own) = (word.in_memory_order(word.mask), word.in_memory_order(bits))
  swapping_twice(far, word.mask, bits)
  overlapping_loads(near, far, distance, mask, own)
}

proof fn overlapping_loads(near: u64, far: u64, distance: Int, mask: u64, bits: u64) {
  spec shift = 8 * distance

  require 0 <= distance < 8, mask <= u64.max_value() >> shift, bits & ~mask == 0
  require every k in 0..8 {
    k + distance >= 8 or byte_of(near, k + distance) == byte_of(far, k)
  }

  claim (bits <<% shift) & ~(mask <<% shift) == 0
  claim mask << shift <= u64.max_value() and bits << shift <= u64.max_value()
  claim (near & (mask <<% shift) == bits <<% shift) == (far & mask == bits)

  // Each of these is small enough to be proved by bits.
  shifted_load(near, far, distance)
  shifted_mask(near, distance, mask, bits)
  spare_bits_are_ignored(far, u64.max_value() >> shift, mask, distance)
}

proof fn shifted_load(near: u64, far: u64, distance: Int) {
  require 0 <= distance < 8
  require every k in 0..8 {
    k + distance >= 8 or byte_of(near, k + distance) == byte_of(far, k)
  }

  claim near >> (8 * distance) == far & (u64.max_value() >> (8 * distance))

  (a, b) = (near >> (8 * distance), far & (u64.max_value() >> (8 * distance)))
  prove every k in 0..8 {
    byte_of(a, k) == if k + distance < 8 { byte_of(near, k + distance) } else { 0 }
  }

  prove every k in 0..8 {
    byte_of(b, k) == if k + distance < 8 { byte_of(far, k) } else { 0 }
  }

  same_bytes(a, b)
}

proof fn shifted_mask(near: u64, distance: Int, mask: u64, bits: u64) {
  spec shift = 8 * distance

  require 0 <= distance < 8, mask << shift <= u64.max_value(), bits << shift <= u64.max_value()

  claim (near & (mask <<% shift) == bits <<% shift) == ((near >> shift) & mask == bits)

  own = (near >> shift) & mask
  prove near & (mask <<% shift) == own <<% shift
}

proof fn spare_bits_are_ignored(far: u64, kept: u64, mask: u64, distance: Int) {
  require 0 <= distance < 8, kept == u64.max_value() >> (8 * distance), mask <= kept
  claim far & kept & mask == far & mask
}

// A branch compares a tag as it lies in memory.
pub proof fn tag_is_value(word: Word, value: u64, record: [u8]) {
  spec bits = value << word.mask.trailing_zeros()

  require bits <= u64.max_value()

  claim (word.in_memory_order(u64(bits))
      == loaded(record, word.offset) & word.in_memory_order(word.mask))
    == (value == word.value_in(record))

  swapping_twice(loaded(record, word.offset), word.mask, u64(bits))
}
