// A sieve chooses among hundreds of terms that overlap too much to be told apart by branching.
//
// It looks up each scalar once, which gives a bitmap of the terms that its value suits. The first
// term that's in all the bitmaps wins.

import ./cuckoo { Entry, Table }
import ./ladder { Ladder }
import ./section { Section }
import ./word { Load }

pub const most_terms = 1024

// How many u64s the longest bitmap has.
pub const longest_bitmap = most_terms / 64

// A bitmap has `stride` u64s, and is known by the position of the first.
pub data Sieve { bytes: Section, constants: Section, intervals: Section, size: u16, stride: u8 }

// Looks up all the scalars that lie in one byte. Its bitmaps are in the order of their classes.
pub data ByteLookup { offset: Size, first_bitmap: u32, classes: [u8; 256] }

pub data ConstantLookup { load: Load, table: Table }

pub data IntervalLookup { load: Load, ladder: Ladder, first_bitmap: u32 }

// A vector reads on past the end of a bitmap, and those bits are ignored.
pub data Sieves {
  bytes: List<ByteLookup> = [],
  constants: List<ConstantLookup> = [],
  intervals: List<IntervalLookup> = [],
  entries: List<Entry> = [],
  ends: List<u64> = [],
  bitmaps: List<u64> = [],
}

// Returns the position of the first term that passes, or the sieve's size if none does.
pub inline fn Sieves.first_passing(self, sieve: Sieve, record: [u8]) -> Int {
  first = if sieve.stride <= 8 { @sift<8>(sieve, record) } else { @sift<16>(sieve, record) }
  min(first, Int(sieve.size))
}

inline fn Sieves.sift<width>(self, sieve: Sieve, record: [u8]) -> Int {
  stride = Int(sieve.stride)
  var passed = [u64.max_value(); width]
  for lookup in sieve.intervals.of(@intervals) {
    rank = lookup.ladder.rank(@ends, lookup.load.from(record))
    @keep<width>(lookup.first_bitmap + stride * rank, edit passed)
  }

  for lookup in sieve.constants.of(@constants) {
    @keep<width>(lookup.table.find(@entries, lookup.load.from(record)), edit passed)
  }

  for lookup in sieve.bytes.of(@bytes) {
    @keep<width>(lookup.first_bitmap + stride * lookup.classes[record[lookup.offset]], edit passed)
  }

  var nonzero: u32 = 0
  for k in 0..width {
    nonzero |= if passed[k] != 0 { u32(1) << k } else { 0 }
  }

  lane = (nonzero | (u32(1) << (width - 1))).trailing_zeros()
  var stored = [u64(0); width]
  for k in 0..width { stored[k] = passed[k] }
  64 * lane + stored[lane].trailing_zeros()
}

inline fn Sieves.keep<width>(self, start: Int, edit passed: [u64; width]) {
  bitmap = @bitmaps[start..start + width]
  for k in 0..width { passed[k] &= bitmap[k] }
}

// Call this after the last sieve, so that a vector has something to read beyond it.
pub fn Sieves.finish(edit self) { @bitmaps.grow_by(longest_bitmap, 0) }
