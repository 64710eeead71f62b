// A sieve chooses among hundreds of terms that overlap too much to be told apart by branching.
//
// It looks up each scalar once, which gives a bitmap of the terms that its value suits. The first
// term that's in all the bitmaps wins.

import ./lookup { Lookup }

pub const most_terms = 1024

// A bitmap has `stride` u64s.
pub type Stride = u8 where 1 <= it <= most_terms / 64

// There's a bitmap for each class. A vector reads on past the end of one, and those bits are
// ignored.
pub data Layer { lookup: Lookup, bitmaps: List<u64> }

pub fn Layer.new(take lookup: Lookup, take bitmaps: List<u64>, stride: Int) -> Layer {
  bitmaps.grow_to(stride * lookup.last_class + vector_size(stride), 0)
  bitmaps.shrink_to_fit()
  Layer { lookup, bitmaps }
}

// `reach` is how many bytes a record needs.
pub data Sieve { reach: Size, layers: List<Layer>, size: u16, stride: Stride }
  where every layer in layers { layer.lookup.reach() <= reach },
    every layer in layers {
      Int(stride) * layer.lookup.last_class + vector_size(stride) <= layer.bitmaps.size
    }

// Returns how many u64s are read at a time.
pub fn vector_size(stride: Int) -> Int {
  if stride <= 8 { 8 } else { 16 }
}

// Returns the position of the first term that passes, or the sieve's size if none does.
pub inline fn Sieve.first_passing(self, record: [u8]) -> Int {
  require record.size >= @reach

  first = if vector_size(@stride) == 8 { @sift<8>(record) } else { @sift<16>(record) }
  min(first, Int(@size))
}

simd fn Sieve.sift<width>(self, record: [u8]) -> Int {
  require record.size >= @reach, width <= vector_size(@stride)
  claim result >= 0

  stride = Int(@stride)
  var passed = [u64.max_value(); width]
  for i, layer in @layers {
    // A long sieve often has no term left well before its end.
    if i % 8 == 7 and first_set<width>(passed) >= @size { break }
    start = stride * layer.lookup.class(record)
    bitmap = layer.bitmaps[start..start + width]
    for k in 0..width { passed[k] &= bitmap[k] }
  }

  first_set<width>(passed)
}

inline fn first_set<width>(passed: [u64; width]) -> Int {
  var nonzero: u32 = 0
  for k in 0..width {
    nonzero |= if passed[k] != 0 { u32(1) << k } else { 0 }
  }

  lane = (nonzero | (u32(1) << (width - 1))).trailing_zeros()

  // Indexing needs the lanes in memory. With a plain copy, the compiler would test them there too.
  var stored = [u64(0); width]
  for k in 0..width { stored[k] = ~passed[k] }
  64 * lane + (~stored[lane]).trailing_zeros()
}
