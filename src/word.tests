// Returns the masked bits, in place. A record of under eight bytes reads as if zeros followed it.
fn Word.load(self, record: [u8]) -> u64 {
  @in_memory_order(record[@offset..].load_le64_padded()) & @mask
}

test "a word near the end of a record starts early" {
  expect covering(16, 2, 2, :little, 0xffff) == Word { offset: 2, order: :little, mask: 0xffff }
  expect covering(10, 4, 1, :little, 0x0f) == Word { offset: 2, order: :little, mask: 0x0f_0000 }
  expect covering(10, 8, 2, :big, 0xffff) == Word { offset: 2, order: :big, mask: 0xffff }
}

test "storing changes only the integer's own bits" {
  var record = List.filled(word_size, u8(0xff))
  covering(3, 1, 2, :big, 0x0ff0).store(edit record, 0x12)
  expect record == [0xff, 0xf1, 0x2f, 0xff, 0xff, 0xff, 0xff, 0xff]
  covering(3, 0, 2, :little, 0x0ff0).store(edit record, 0x34)
  expect record == [0x4f, 0xf3, 0x2f, 0xff, 0xff, 0xff, 0xff, 0xff]
}

test "what's stored is loaded, at every size and position" (bits: u64, order: ByteOrder) {
  for record_size in 1..=12 {
    for size in 1..=min(8, record_size) {
      for offset in 0..=record_size - size {
        word = covering(record_size, offset, size, order, low_bits(8 * size))
        value = bits & word.largest_value()
        var record = List.filled(max(record_size, word_size), u8(0xa5))
        word.store(edit record, value)
        expect word.load(record[..record_size]) == word.bits_of(value)
      }
    }
  }
}

test "a word is within reach if one load gets all its bits" {
  near = covering(32, 7, 2, :big, 0x0fff)
  expect near.is_within_reach(1) and near.seen_from(1, near.mask) == 0xff0f_0000_0000_0000
  expect not covering(32, each(0, 8, 9, 20), 2, :big, 0xffff).is_within_reach(1)
}

type SmallField { offset: u8, order: ByteOrder, mask: u16 } where offset <= 10, mask != 0

test "an earlier load has the same bits" (field: SmallField, record: [u8; 12]) {
  word = covering(12, field.offset, 2, field.order, field.mask)
  for at in 0..=4 {
    if word.is_within_reach(at) {
      expect record.load_le64(at) & word.seen_from(at, word.mask)
        == word.seen_from(at, word.load(record))
    }
  }
}
