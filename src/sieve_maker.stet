// Works out a sieve's layers.

import ./cuckoo { Table }
import ./lookup { ByteClasses, Classifier, Lookup }
import ./section { Section }
import ./sieve { Layer, Sieve, most_terms }
import ./terms { Range, Terms, join_from }
import ./word { Load, Word, word_size }

// The term at a position in the sieve holds a scalar to some ranges.
type Use { position: u32, ranges: Section }

// Makes sieves, and keeps its list for each scalar from one to the next.
pub data SieveMaker { uses: List<List<Use>> = [] }

// The sieve tests the terms' values, and leaves their tags and choices to other steps.
pub fn SieveMaker.make(edit self, terms: Terms, listed: [u32]) -> Sieve {
  require 1 <= listed.size <= most_terms

  stride = listed.size.ceil_div(64)
  var layers = List<Layer>(), in_bytes = List<Intervals>()
  for scalar in @collect_uses(terms, listed) {
    column = Column { word: terms.word(scalar), uses: @uses[scalar], ranges: terms.ranges, stride }
    if column.word.is_in_one_byte() {
      in_bytes.push(column.intervals())
    } else if column.constant_layer() is some(layer) {
      layers.push(layer)
    } else {
      layers.push(column.intervals().into_layer(stride))
    }

    @uses[scalar].clear()
  }

  in_bytes.sort_by(each => each.word.first_bit())
  for neighbors in in_bytes.chunks_by(each => each.word.first_bit() / 8) {
    layers.push(byte_layer(neighbors, stride))
  }

  // The slowest start first. And sieves with the same kinds of lookup then take the same path.
  layers.sort_by(speed)
  Sieve {
    reach: max(terms.record_size, word_size),
    layers,
    size: u16(listed.size),
    stride: u8(stride),
  }
}

fn speed(layer: Layer) -> Int {
  match layer.lookup.classifier {
    :search(_) | :wide(_) | :narrow(_, _) => 0
    :ruler(_) => 1
    :constants(_) => 2
    :byte(_) => 3
  }
}

// Returns the scalars that are used.
fn SieveMaker.collect_uses(edit self, terms: Terms, listed: [u32]) -> List<u32> {
  @uses.grow_to(terms.scalars.size, [])
  var scalars = List<u32>()
  for position, term in listed {
    for test in terms.tests_of(term) {
      if test.kind is not :value { continue }
      if @uses[test.scalar].is_empty() { scalars.push(test.scalar) }
      @uses[test.scalar].push(Use { position: u32(position), ranges: test.options })
    }
  }

  scalars
}

// All that a sieve's terms ask of one integer.
type Column { word: Word, uses: [Use], ranges: [Range], stride: Size }

fn bit(position: u32) -> u64 { u64(1) << (position % 64) }

// Returns the bitmap of the terms that ask nothing.
fn Column.indifferent(self) -> List<u64> {
  var bitmap = List.filled(@stride, u64.max_value())
  for use in @uses { bitmap[use.position / 64] ^= bit(use.position) }
  bitmap
}

// Returns none unless the integer is only compared with constants.
fn Column.constant_layer(self) -> Layer? {
  indifferent = @indifferent()
  var keys = Map<u64, ()>(), bitmaps = List<u64>()
  for use in @uses {
    for range in use.ranges.of(@ranges) {
      if not range.is_constant() { return none }
      start = @stride * keys.position_or_insert(@word.bits_of(range.low), ())
      if start == bitmaps.size { bitmaps.extend(indifferent) }
      bitmaps[start + use.position / 64] |= bit(use.position)
    }
  }

  bitmaps.extend(indifferent)
  Layer(Lookup(@word.as_load(), :constants(try Table.of(keys.keys()))), bitmaps, @stride)
}

// A bitmap for each interval of an integer's values, and where all but the last interval end.
type Intervals { word: Word, ends: List<u64>, bitmaps: List<u64> }

// At this value, a term starts or stops passing.
type Flip { value: u64, position: u32 }

fn Column.intervals(self) -> Intervals {
  largest = @word.largest_value()
  var flips = List<Flip>(), joined = List<Range>()
  for use in @uses {
    joined.clear()
    joined.extend(use.ranges.of(@ranges))
    join_from(edit joined, 0)
    for range in joined {
      flips.push(Flip { value: range.low, position: use.position })
      if range.high < largest {
        flips.push(Flip { value: range.high + 1, position: use.position })
      }
    }
  }

  flips.sort_by(flip => flip.value)
  var found = Intervals { word: @word, ends: [], bitmaps: [] }
  var passing = @indifferent(), start: u64 = 0
  for flip in flips {
    if flip.value > start {
      start = flip.value
      found.ends.push(start - 1)
      found.bitmaps.extend(passing)
    }

    passing[flip.position / 64] ^= bit(flip.position)
  }

  found.bitmaps.extend(passing)
  found
}

fn Intervals.into_layer(take self, stride: Size) -> Layer {
  Layer(Lookup(@word.as_load(), Classifier.of_intervals(@word, @ends)), take @bitmaps, stride)
}

// Makes one layer for integers that share a byte, with a class for each combination of intervals.
fn byte_layer(neighbors: [Intervals], stride: Size) -> Layer {
  var load = Load { offset: neighbors[0].word.first_bit() / 8 }
  var classes = List.filled(256, u8(0)), bitmaps = List.filled(stride, u64.max_value())
  for own in neighbors {
    earlier = bitmaps.take()
    for outer in 0..earlier.size by stride {
      for inner in 0..own.bitmaps.size by stride {
        for k in 0..stride { bitmaps.push(earlier[outer + k] & own.bitmaps[inner + k]) }
      }
    }

    var interval_of = [u8(0); 256]
    for i, end in own.ends { interval_of[Int(end) + 1..].fill(u8(i + 1)) }
    (shift, largest) = (own.word.first_bit() % 8, Int(own.word.largest_value()))
    load.mask |= u64(largest << shift)
    for byte, edit class in classes {
      class = u8(Int(class) * (own.ends.size + 1) + interval_of[(byte >> shift) & largest])
    }
  }

  last = u8(bitmaps.size / stride - 1)
  Layer(Lookup(load, :byte(ByteClasses { of_byte: classes, last })), bitmaps, stride)
}
