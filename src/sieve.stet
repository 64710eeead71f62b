// A sieve chooses among hundreds of terms that overlap too much to be told apart by branching.
//
// It looks up each scalar once, which gives a bitmap of the terms that its value suits. The first
// term that's in all the bitmaps wins.

import ./lookup { Lookup }
import ./readable { Flat, Readable }

// How many terms one sieve can hold.
pub const sieve_capacity = 1024

// A bitmap has `stride` u64s.
pub type Stride = u8 where 1 <= it <= sieve_capacity / 64

// There's a bitmap for each class. A vector reads on past the end of one, and those bits are
// ignored.
pub data Layer { lookup: Lookup, bitmaps: List<u64> }

pub fn Layer.new(take lookup: Lookup, take bitmaps: List<u64>, stride: Int) -> Layer {
  claim identical(result.lookup, lookup) and bitmaps.is_prefix_of(result.bitmaps)

  bitmaps.grow_to(stride * lookup.last_class + vector_size(stride), 0)
  bitmaps.shrink_to_fit()
  Layer { lookup, bitmaps }
}

// Whether the bitmap that's at `start` in a list has the term at a position.
pub spec fn is_set(bitmaps: [u64], start: Int, position: Int) -> Bool {
  position >= 0 and has_bit(bitmaps.get(start + position / 64) else 0, position % 64)
}

pub spec fn Layer.suits(self, stride: Int, position: Int, record: [u8]) -> Bool {
  is_set(@bitmaps, stride * @lookup.class_in(record), position)
}

pub spec fn layers_suit(layers: [Layer], stride: Int, position: Int, record: [u8]) -> Bool {
  every layer in layers { layer.suits(stride, position, record) }
}

// `reach` is how many bytes a record needs.
pub data Sieve { reach: Size, layers: List<Layer>, size: u16, stride: Stride }
  where size <= 64 * Int(stride),
    every layer in layers { layer.lookup.reach() <= reach },
    every layer in layers {
      Int(stride) * layer.lookup.last_class + vector_size(stride) <= layer.bitmaps.size
    }

// Returns how many u64s are read at a time.
pub fn vector_size(stride: Int) -> Int {
  if stride <= 8 { 8 } else { 16 }
}

pub spec fn Sieve.passes(self, position: Int, record: [u8]) -> Bool {
  layers_suit(@layers, @stride, position, record)
}

// Whether `first` is the position of the first term that passes, or the sieve's size if none does.
pub spec fn Sieve.picks(self, record: [u8], first: Int) -> Bool {
  0 <= first <= @size
    and (first == @size or @passes(first, record))
    and every position in 0..first { not @passes(position, record) }
}

pub spec fn Sieve.first_term(self, record: [u8]) -> Int {
  opaque

  claim @picks(record, result)

  prove every position in 0..@size { range_list(0, @size)[position] == position }

  range_list(0, @size).find_where(position => @passes(position, record)) else @size
}

pub inline fn Sieve.first_passing(self, record: any Readable) -> Int {
  require record.size() >= @reach
  claim result == @first_term(record.bytes())
  claim 0 <= result <= @size

  first = if vector_size(@stride) == 8 { @sift<8>(record) } else { @sift<16>(record) }
  min(first, Int(@size))
}

// Returns about how many layers `first_passing` takes. A long term has a sieve to itself, which is
// left soon after it fails. Any other is counted in full.
pub fn Sieve.layers_taken(self, record: Flat) -> Int {
  if @size > 1 { return @layers.size }
  @layers.find_where(layer => layer.bitmaps[layer.lookup.class_alone(record)] & 1 == 0)
    else @layers.size
}

simd fn Sieve.sift<width>(self, record: any Readable) -> Int {
  require record.size() >= @reach, width == vector_size(@stride)
  claim result >= 0
  claim @picks(record.bytes(), min(result, Int(@size)))

  stride = Int(@stride)
  var passed = [u64.max_value(); width]
  for i, layer in @layers {
    invariant every position in 0..@size {
      is_set(passed, 0, position) == layers_suit(@layers[..i], stride, position, record.bytes())
    }

    // A long sieve often has no term left well before its end.
    if i % 8 == 7 and first_set<width>(passed) >= @size { break }
    start = stride * layer.lookup.class(record)
    bitmap = layer.bitmaps[start..start + width]
    spec before = passed
    for k in 0..width { passed[k] &= bitmap[k] }
    prove every k in 0..width { passed[k] == before[k] & layer.bitmaps[start + k] }
    prove every position in 0..@size {
      is_set(passed, 0, position)
        == (is_set(before, 0, position) and layer.suits(stride, position, record.bytes()))
    } by {
      both_have_bit(before[position / 64], layer.bitmaps[start + position / 64])
    }
  }

  first_set<width>(passed)
}

proof fn both_have_bit(a: u64, b: u64) {
  claim every bit in 0..64 { has_bit(a & b, bit) == (has_bit(a, bit) and has_bit(b, bit)) }
}

inline fn first_set<width>(passed: [u64; width]) -> Int {
  claim 0 <= result <= 64 * width
  claim result == 64 * width or is_set(passed, 0, result)
  claim every position in 0..result { not is_set(passed, 0, position) }

  var nonzero: u32 = 0
  for k in 0..width {
    invariant every j in 0..32 { has_bit32(nonzero, j) == (j < k and passed[j] != 0) }

    nonzero |= if passed[k] != 0 { u32(1) << k } else { 0 }
  }

  lane = (nonzero | (u32(1) << (width - 1))).trailing_zeros()
  prove every j in 0..32 { j >= lane or not has_bit32(nonzero, j) }

  // Indexing needs the lanes in memory. With a plain copy, the compiler would test them there too.
  var stored = [u64(0); width]
  for k in 0..width { stored[k] = ~passed[k] }
  64 * lane + (~stored[lane]).trailing_zeros()
}
