// What a graph loads its words from. Each kind gets its own build of the walk.

import ./word { Load, load_word, loaded, word_size }

pub trait Readable {
  // The bytes as the graph sees them, which needn't be together in memory.
  spec bytes(self) -> [u8]

  size(self) -> Size
    claim result == @bytes().size

  word_at(self, offset: Size) -> u64
    require offset + word_size <= @size()
    claim result == loaded(@bytes(), offset)

  byte_at(self, offset: Size) -> u8
    require offset < @size()
    claim result == @bytes()[offset]
}

// Returns the masked bits, in place.
pub inline fn Readable.bits_of(self, load: Load) -> u64 {
  require load.offset + word_size <= @size()
  claim result == load.bits_in(@bytes())

  bits = @word_at(load.offset)
  (if load.is_big_endian { bits.swap_bytes() } else { bits }) & load.mask
}

// A record whose fields are all at fixed offsets.
pub data Flat { record: [u8] }

pub fn Flat.new(record: [u8]) -> Flat { Flat { record } }

pub Flat is Readable {
  spec fn bytes(self) -> [u8] { @record }
  fn size(self) -> Size { @record.size }
  inline fn word_at(self, offset: Size) -> u64 { load_word(@record, offset) }
  inline fn byte_at(self, offset: Size) -> u8 { @record[offset] }
}
