// Works out a sieve's lookups and bitmaps.

import ./cuckoo { Entry, add_table }
import ./ladder { add_ladder }
import ./section { Section }
import ./sieve { ByteLookup, ConstantLookup, IntervalLookup, Sieve, Sieves, most_terms }
import ./terms { Range, Terms, join_from }

// The term at a position in the sieve holds a scalar to some ranges.
type Use { position: u32, ranges: Section }

// At this value, a term starts or stops passing.
type Flip { value: u64, position: u32 }

// Adds sieves, and keeps its scratch space from one to the next.
pub data SieveMaker {
  sieves: Sieves = Sieves {},
  uses: List<List<Use>> = [],   // Of each scalar.
  indifferent: List<u64> = [],  // The bitmap of the terms that don't test the current scalar.
  flips: List<Flip> = [],
  joined: List<Range> = [],
  keys: Map<u64, u32> = Map(),
}

// The sieve tests the terms' values, and leaves their tags and choices to other steps.
pub fn SieveMaker.add(edit self, terms: Terms, listed: [u32]) -> Sieve {
  require 1 <= listed.size <= most_terms

  (bytes, constants, intervals) =
    (@sieves.bytes.size, @sieves.constants.size, @sieves.intervals.size)
  var in_bytes = List<u32>()
  for scalar in @collect_uses(terms, listed) {
    word = terms.word(scalar)
    if word.is_in_one_byte() {
      in_bytes.push(scalar)
      continue
    }

    @note_indifferent(scalar, listed.size)
    if not @add_constants(terms, scalar) {
      first_bitmap = u32(@sieves.bitmaps.size)
      ends = @sweep(terms, scalar).map(end => word.bits_of(end))
      ladder = add_ladder(edit @sieves.ends, ends)
      @sieves.intervals.push(IntervalLookup { load: word.as_load(), ladder, first_bitmap })
    }

    @uses[scalar].clear()
  }

  for scalar in in_bytes.sorted_by(each => terms.word(each).first_bit()) {
    @note_indifferent(scalar, listed.size)
    @add_to_byte(terms, scalar, bytes)
    @uses[scalar].clear()
  }

  Sieve {
    bytes: Section(bytes, @sieves.bytes.size),
    constants: Section(constants, @sieves.constants.size),
    intervals: Section(intervals, @sieves.intervals.size),
    size: u16(listed.size),
    stride: u8(listed.size.ceil_div(64)),
  }
}

// Returns the scalars that are used.
fn SieveMaker.collect_uses(edit self, terms: Terms, listed: [u32]) -> List<u32> {
  @uses.grow_to(terms.scalars.size, [])
  var scalars = List<u32>()
  for position, term in listed {
    for test in terms.tests_of(term) {
      if test.kind is not :value { continue }
      if @uses[test.scalar].is_empty() { scalars.push(test.scalar) }
      @uses[test.scalar].push(Use { position: u32(position), ranges: test.options })
    }
  }

  scalars
}

fn SieveMaker.note_indifferent(edit self, scalar: Size, size: Size) {
  @indifferent.clear()
  @indifferent.grow_by(size.ceil_div(64), u64.max_value())
  for use in @uses[scalar] { @indifferent[use.position / 64] ^= bit(use.position) }
}

fn bit(position: u32) -> u64 { u64(1) << (position % 64) }

// Adds a lookup if the scalar is only compared with constants, and says whether it did.
fn SieveMaker.add_constants(edit self, terms: Terms, scalar: Size) -> Bool {
  (word, start) = (terms.word(scalar), @sieves.bitmaps.size)
  @sieves.bitmaps.extend(@indifferent)
  @keys.clear()
  for use in @uses[scalar] {
    for range in use.ranges.of(terms.ranges) {
      if not range.is_constant() {
        @sieves.bitmaps.truncate(start)
        return false
      }

      bitmap = @keys.get_or_insert(range.low, u32(@sieves.bitmaps.size))
      if bitmap == @sieves.bitmaps.size { @sieves.bitmaps.extend(@indifferent) }
      @sieves.bitmaps[bitmap + use.position / 64] |= bit(use.position)
    }
  }

  entries = @keys.map((constant, bitmap) => Entry { key: word.bits_of(constant), value: bitmap })
  table = add_table(edit @sieves.entries, entries, missing: u32(start)) else {
    @sieves.bitmaps.truncate(start)
    return false
  }

  @sieves.constants.push(ConstantLookup { load: word.as_load(), table })
  true
}

// Adds a bitmap for each interval of the scalar's values, and returns where all but the last end.
fn SieveMaker.sweep(edit self, terms: Terms, scalar: Size) -> List<u64> {
  largest = terms.word(scalar).largest_value()
  @flips.clear()
  for use in @uses[scalar] {
    @joined.clear()
    @joined.extend(use.ranges.of(terms.ranges))
    join_from(edit @joined, 0)
    for range in @joined {
      @flips.push(Flip { value: range.low, position: use.position })
      if range.high < largest {
        @flips.push(Flip { value: range.high + 1, position: use.position })
      }
    }
  }

  @flips.sort_by(flip => flip.value)
  var ends = List<u64>(), passing = copy @indifferent, start: u64 = 0
  for flip in @flips {
    if flip.value > start {
      start = flip.value
      ends.push(start - 1)
      @sieves.bitmaps.extend(passing)
    }

    passing[flip.position / 64] ^= bit(flip.position)
  }

  @sieves.bitmaps.extend(passing)
  ends
}

// If the sieve's last lookup is of the same byte, each of its classes is split by this scalar.
fn SieveMaker.add_to_byte(edit self, terms: Terms, scalar: Size, first_lookup: Size) {
  (word, stride) = (terms.word(scalar), @indifferent.size)
  offset = word.first_bit() / 8
  if @sieves.bytes[first_lookup..].last()?.offset != offset {
    first_bitmap = u32(@sieves.bitmaps.size)
    @sieves.bytes.push(ByteLookup { offset, first_bitmap, classes: [0; 256] })
    @sieves.bitmaps.grow_by(stride, u64.max_value())
  }

  start = @sieves.bitmaps.size
  ends = @sweep(terms, scalar)
  edit lookup = @sieves.bytes[@sieves.bytes.size - 1]
  own = @sieves.bitmaps.split_off(start)
  earlier = @sieves.bitmaps.split_off(lookup.first_bitmap)
  for outer in 0..earlier.size by stride {
    for inner in 0..own.size by stride {
      for k in 0..stride { @sieves.bitmaps.push(earlier[outer + k] & own[inner + k]) }
    }
  }

  var interval_of = [u8(0); 256]
  for i, end in ends { interval_of[Int(end) + 1..].fill(u8(i + 1)) }
  (shift, largest) = (word.first_bit() % 8, Int(word.largest_value()))
  for byte, edit class in lookup.classes {
    class = u8(Int(class) * (ends.size + 1) + interval_of[(byte >> shift) & largest])
  }
}
