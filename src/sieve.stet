// A sieve chooses among hundreds of terms that overlap too much to be told apart by branching.
//
// It looks up each scalar once, which gives a bitmap of the terms that its value suits. The first
// term that's in all the bitmaps wins.

import ./cuckoo { Table }
import ./ladder { Ladder }
import ./ruler { Ruler }
import ./word { BitCount, Load, word_size }

pub const most_terms = 1024

// A bitmap has `stride` u64s.
pub type Stride = u8 where 1 <= it <= most_terms / 64

// `reach` is how many bytes a record needs.
pub data Sieve { reach: Size, lookups: List<Lookup>, size: u16, stride: Stride }
  where every lookup in lookups { lookup.reach() <= reach },
    every lookup in lookups {
      Int(stride) * lookup.last_class + vector_size(stride) <= lookup.bitmaps.size
    }

pub data ByteClasses { of_byte: List<u8>, last: u8 }
  where of_byte.size == 256, every class in of_byte { class <= last }

// Sorts values into classes, each of which suits the same terms.
pub type Classifier =
  | byte(ByteClasses)  // For all the scalars that lie in the first byte of a load.
  | ruler(Ruler)
  | constants(Table)
  | narrow(Box<Ladder<u32, 32>>, BitCount)  // The load is shifted down by that much.
  | wide(Box<Ladder<u64, 16>>)
  | search(List<u64>)

pub fn Classifier.last_class(self) -> Int {
  match self {
    :byte(classes) => classes.last
    :ruler(ruler) => ruler.highest_rank()
    :constants(table) => table.key_count
    :narrow(ladder, _) => ladder.value.count
    :wide(ladder) => ladder.value.count
    :search(ends) => ends.size
  }
}

pub fn Classifier.speed(self) -> Int {
  match self {
    :search(_) | :wide(_) | :narrow(_, _) => 0
    :ruler(_) => 1
    :constants(_) => 2
    :byte(_) => 3
  }
}

// There's a bitmap for each class. A vector reads on past the end of one, and those bits are
// ignored.
pub data Lookup { load: Load, classifier: Classifier, last_class: u32, bitmaps: List<u64> }
  where classifier.last_class() <= last_class

pub fn Lookup.new(
  load: Load,
  take classifier: Classifier,
  take bitmaps: List<u64>,
  stride: Int,
) -> Lookup {
  last_class = u32(classifier.last_class())
  bitmaps.grow_to(stride * last_class + vector_size(stride), 0)
  Lookup { load, classifier, last_class, bitmaps }
}

fn Lookup.reach(self) -> Int {
  @load.offset + if @classifier is :byte(_) { 1 } else { word_size }
}

// Returns how many u64s are read at a time.
pub fn vector_size(stride: Int) -> Int {
  if stride <= 8 { 8 } else { 16 }
}

// Returns the position of the first term that passes, or the sieve's size if none does.
pub inline fn Sieve.first_passing(self, record: [u8]) -> Int {
  require record.size >= @reach

  first = if vector_size(@stride) == 8 { @sift<8>(record) } else { @sift<16>(record) }
  min(first, Int(@size))
}

simd fn Sieve.sift<width>(self, record: [u8]) -> Int {
  require record.size >= @reach, width <= vector_size(@stride)
  claim result >= 0

  stride = Int(@stride)
  var passed = [u64.max_value(); width]
  for lookup in @lookups {
    start = stride * lookup.class(record)
    bitmap = lookup.bitmaps[start..start + width]
    for k in 0..width { passed[k] &= bitmap[k] }
  }

  var nonzero: u32 = 0
  for k in 0..width {
    nonzero |= if passed[k] != 0 { u32(1) << k } else { 0 }
  }

  lane = (nonzero | (u32(1) << (width - 1))).trailing_zeros()
  var stored = [u64(0); width]
  for k in 0..width { stored[k] = ~passed[k] }
  64 * lane + (~stored[lane]).trailing_zeros()
}

inline fn Lookup.class(self, record: [u8]) -> Int {
  require @reach() <= record.size
  claim 0 <= result <= @last_class

  match @classifier {
    :byte(classes) => classes.of_byte[record[@load.offset]]
    :ruler(ruler) => ruler.rank(@load.from(record))
    :constants(table) => table.find(@load.from(record))
    :narrow(ladder, shift) => ladder.value.rank(u32.wrap(@load.from(record) >> shift))
    :wide(ladder) => ladder.value.rank(@load.from(record))
    :search(ends) => {
      value = @load.from(record)
      ends.partition_point(end => end < value)
    }
  }
}
