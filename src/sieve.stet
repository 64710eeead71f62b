// A sieve chooses among hundreds of terms that overlap too much to be told apart by branching.
//
// It looks up each scalar once, which gives a bitmap of the terms that its value suits. The first
// term that's in all the bitmaps wins.

import ./cuckoo { Entry, Table }
import ./ladder { Ladder, add_ladder }
import ./section { Section }
import ./word { Load }

pub const most_terms = 1024

// How many u64s the longest bitmap has.
pub const longest_bitmap = most_terms / 64

// A bitmap has `stride` u64s, and is known by the position of the first.
pub data Sieve { bytes: Section, constants: Section, intervals: Section, size: u16, stride: u8 }

// Looks up all the scalars that lie in one byte. Its bitmaps are in the order of their classes.
pub data ByteLookup { offset: Size, first_bitmap: u32, classes: [u8; 256] }

pub data ConstantLookup { load: Load, table: Table }

pub data IntervalLookup { load: Load, ladder: Ladder, first_bitmap: u32 }

// A vector reads on past the end of a bitmap, and those bits are ignored.
pub data Sieves {
  bytes: List<ByteLookup> = [],
  constants: List<ConstantLookup> = [],
  intervals: List<IntervalLookup> = [],
  entries: List<Entry> = [],
  ends: List<u64> = [],
  bitmaps: List<u64> = [],
  spare: (ConstantLookup, IntervalLookup)? = none,  // Lookups that every term passes.
}

// Returns the position of the first term that passes, or the sieve's size if none does.
pub simd fn Sieves.first_passing(self, sieve: Sieve, record: [u8]) -> Int {
  first = if sieve.stride <= 8 { @sift<8>(sieve, record) } else { @sift<16>(sieve, record) }
  min(first, Int(sieve.size))
}

inline fn Sieves.sift<width>(self, sieve: Sieve, record: [u8]) -> Int {
  stride = Int(sieve.stride)
  var passed = [u64.max_value(); width]
  for lookup in sieve.intervals.of(@intervals) {
    rank = lookup.ladder.rank(@ends, lookup.load.from(record))
    @keep<width>(lookup.first_bitmap + stride * rank, edit passed)
  }

  for lookup in sieve.constants.of(@constants) {
    @keep<width>(lookup.table.find(@entries, lookup.load.from(record)), edit passed)
  }

  for lookup in sieve.bytes.of(@bytes) {
    @keep<width>(lookup.first_bitmap + stride * lookup.classes[record[lookup.offset]], edit passed)
  }

  var nonzero: u32 = 0
  for k in 0..width {
    nonzero |= if passed[k] != 0 { u32(1) << k } else { 0 }
  }

  lane = (nonzero | (u32(1) << (width - 1))).trailing_zeros()
  var stored = [u64(0); width]
  for k in 0..width { stored[k] = passed[k] }
  64 * lane + stored[lane].trailing_zeros()
}

inline fn Sieves.keep<width>(self, start: Int, edit passed: [u64; width]) {
  bitmap = @bitmaps[start..start + width]
  for k in 0..width { passed[k] &= bitmap[k] }
}

// Gives a sieve at least this many lookups of each kind.
pub fn Sieves.pad(edit self, edit sieve: Sieve, bytes: Int, constants: Int, intervals: Int) {
  spare = @spare else @add_spare()
  @spare = spare
  pad(edit @bytes, edit sieve.bytes, bytes, ByteLookup {
    offset: 0,
    first_bitmap: spare.1.first_bitmap,
    classes: [0; 256],
  })

  pad(edit @constants, edit sieve.constants, constants, spare.0)
  pad(edit @intervals, edit sieve.intervals, intervals, spare.1)
}

fn Sieves.add_spare(edit self) -> (ConstantLookup, IntervalLookup) {
  full = u32(@bitmaps.size)
  @bitmaps.grow_by(longest_bitmap, u64.max_value())
  table = Table { multipliers: [0, 0], first_entry: u32(@entries.size), missing: full, shift: 63 }
  @entries.grow_by(2, Entry { key: 0, value: full })
  ladder = add_ladder(edit @ends, [])
  (
    ConstantLookup { load: Load {}, table },
    IntervalLookup { load: Load {}, ladder, first_bitmap: full },
  )
}

fn pad<T: Plain>(edit lookups: List<T>, edit section: Section, count: Int, spare: T) {
  if section.size() >= count { return }
  start = lookups.size
  lookups.append(copy section.of(lookups))
  lookups.grow_to(start + count, spare)
  section = Section(start, lookups.size)
}

// Call this after the last sieve, so that a vector has something to read beyond it.
pub fn Sieves.finish(edit self) { @bitmaps.grow_by(longest_bitmap, 0) }
