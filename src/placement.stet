// Reads a sequence's view straight from a record, without copying anything.

import ./captures { Span }
import ./readable { Readable }
import ./route { Starts }
import ./shape { Slot, Spot }
import ./word { word_from, word_size }

// `bases` says where each slot's stretch is in the view, and `slot_of` which one each of its bytes
// belongs to. The last bytes are markers, one for each of `bounds`.
pub data Placement { bases: Starts, slot_of: List<Slot>, bounds: List<(Spot, Spot)> }
  where slot_of.is_sorted(),
    every offset, slot in slot_of { bases[slot] <= offset },
    1 <= bounds.size < slot_of.size

pub fn Placement.offset_of(self, spot: Spot) -> Size { @bases[spot.slot] + spot.offset }

pub fn Placement.end_of(self, slot: Slot) -> Size { @slot_of.partition_point(each => each <= slot) }

// An accepted record, with nothing after it.
pub data Placed { placement: read Placement, record: [u8], starts: Starts }

inline fn Placed.position(self, offset: Size) -> Int {
  require offset < @placement.slot_of.size
  claim result >= 0

  slot = @placement.slot_of[offset]
  @starts[slot] + offset - @placement.bases[slot]
}

// A word or a prefix may reach past the record's end, and sees zeros there.
pub Placed is Readable {
  spec fn bytes(self) -> [u8] {
    range_list(0, @placement.slot_of.size).map(offset => @record.get(@position(offset)) else 0)
  }

  fn size(self) -> Size { @placement.slot_of.size }

  inline fn word_at(self, offset: Size) -> u64 {
    slots = @placement.slot_of
    if slots[offset] != slots[offset + word_size - 1] { return @word_across(offset) }
    word_from(@record, @position(offset))
  }

  inline fn byte_at(self, offset: Size) -> u8 { @record.get(@position(offset)) else 0 }
}

// The gaps between stretches keep a graph from needing this, but its proofs don't know that.
fn Placed.word_across(self, offset: Size) -> u64 {
  require offset + word_size <= @size()

  var bytes = [u8(0); word_size]
  for k in 0..word_size { bytes[k] = @byte_at(offset + k) }
  bytes.load_le64(0)
}

// Returns where a part of the view really lies. An inactive part lies nowhere, so it gives some
// other span of the record.
pub fn Placed.locate(self, part: Span) -> Span {
  require part.offset + part.size <= @size()
  claim result.offset + result.size <= @record.size

  bounds = @placement.bounds
  marker = part.offset + part.size - 1 - (@size() - bounds.size)
  (start, end) = if bounds.get(marker) is some((first, last)) {
    (@starts[first.slot] + first.offset, @starts[last.slot] + last.offset)
  } else {
    (@position(part.offset), @position(part.offset) + part.size)
  }

  if start <= end <= @record.size {
    Span { offset: start, size: end - start }
  } else {
    Span { offset: 0, size: 0 }
  }
}
