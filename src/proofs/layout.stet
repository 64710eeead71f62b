// Why a masked word holds the same number as an integer's bytes do.

part of layout

// `count` bits of a word, from bit `low` up.
spec fn field_of(word: u64, low: Int, count: Int) -> Int {
  require low >= 0, count >= 0

  word / (1 << low) % (1 << count)
}

proof fn field_has_bytes(word: u64, below: Int, size: Int) {
  require below >= 0, size >= 1, below + size <= 8
  claim field_of(word, 8 * below, 8 * size)
    == byte_of(word, below) + 256 * field_of(word, 8 * below + 8, 8 * size - 8)
}

proof fn word_is_little_endian(word: u64, below: Int, bytes: [u8]) {
  require below >= 0, below + bytes.size <= 8
  require every i, byte in bytes { byte == byte_of(word, below + i) }
  decreases bytes.size
  claim little_endian(bytes) == field_of(word, 8 * below, 8 * bytes.size)

  if bytes.size > 0 {
    word_is_little_endian(word, below + 1, bytes[1..])
    field_has_bytes(word, below, bytes.size)
  }
}

pub proof fn word_is_big_endian(word: u64, below: Int, bytes: [u8]) {
  require below >= 0, below + bytes.size <= 8
  require every i, byte in bytes { byte == byte_of(word, below + bytes.size - 1 - i) }
  decreases bytes.size
  claim big_endian(bytes) == word / (1 << (8 * below)) % (1 << (8 * bytes.size))

  if bytes.size > 0 {
    word_is_big_endian(word, below + 1, bytes[..bytes.size - 1])
    field_has_bytes(word, below, bytes.size)
  }
}

proof fn fields_nest(word: u64, below: Int, size: Int, low: Int, count: Int) {
  require below >= 0, size >= 0, low >= 0, count >= 0, low + count <= size
  claim field_of(word, below, size) / (1 << low) % (1 << count)
    == field_of(word, below + low, count)

  (x, unit, limit, rest) = (word / (1 << below), 1 << low, 1 << count, 1 << (size - low - count))
  prove 1 << size == unit * limit * rest and 1 << (below + low) == (1 << below) * unit
  prove word / (1 << (below + low)) == x / unit
  (high, own) = (x / (1 << size), x % (1 << size))
  prove x / unit == limit * (rest * high) + own / unit
}

proof fn mask_selects_field(word: u64, low: Int, count: Int) {
  require low >= 0, count >= 1, low + count <= 64

  spec mask = low_bits(count) <<% low
  claim mask == ((1 << count) - 1) << low
  claim mask.trailing_zeros() == low and mask >> low == low_bits(count)
  claim (word & mask) >> low == (word >> low) & low_bits(count)
  claim (word >> low) & low_bits(count) == field_of(word, low, count)
}

proof fn word_reads_integer(integer: Integer, offset: Size, word: Word, below: Int, record: [u8]) {
  spec (bits, before) = (integer.own_bits(), offset - word.offset)

  require integer.is_valid(), offset + integer.size <= record.size
  require word.order == integer.order, 0 <= before <= 8 - integer.size
  require below == if integer.order is :big { 8 - before - integer.size } else { before }
  require word.mask == ((1 << bits.count) - 1) << (8 * below + bits.low)

  claim reads(word, integer, offset, record)

  bytes = record[offset..offset + integer.size]
  whole = word.in_memory_order(loaded(record, word.offset))
  if integer.order is :big {
    word_is_big_endian(whole, below, bytes)
  } else {
    word_is_little_endian(whole, below, bytes)
  }

  fields_nest(whole, 8 * below, 8 * integer.size, bits.low, bits.count)
  mask_selects_field(whole, 8 * below + bits.low, bits.count)
}
