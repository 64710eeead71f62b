// Works out a sieve's layers.

import ./cuckoo { Table }
import ./lookup { ByteClasses, Lookup }
import ./ranks { is_rising, rank_of }
import ./section { Section }
import ./sieve { Layer, Sieve, is_set, layers_suit, sieve_capacity }
import ./terms { Range, Terms, is_in, join_from }
import ./word { Load, Word, byte_at, byte_has_value, word_size }

part proofs/sieve_maker

// With more constants than this, those that suit the same terms share a bitmap.
const many_constants = 4096

// The term at a position in the sieve holds a scalar to some ranges.
type Use { position: u32, ranges: Section }

// Makes sieves, and keeps its list for each scalar from one to the next.
pub type SieveMaker { uses: List<List<Use>> = [] }
  claim every own in @uses { own.is_empty() }

pub fn SieveMaker.new() -> SieveMaker { SieveMaker {} }

// The sieve tests the terms' values, and leaves their tags and choices to other steps.
pub fn SieveMaker.make(edit self, terms: Terms, listed: [u32]) -> Sieve {
  require 1 <= listed.size <= sieve_capacity
  claim result.size == listed.size
  claim every position, term in listed {
    result.passes(position, terms.subject) == terms.values_pass(terms.tests_in(term))
  }

  (stride, subject) = (listed.size.ceil_div(64), terms.subject)
  var layers = List<Layer>(), in_bytes = List<Intervals>()
  scalars = collect_uses(edit @uses, terms, listed)
  for i, scalar in scalars {
    invariant every each, own in @uses {
      are_apart(own) and (own.is_empty() or any j in i..scalars.size { scalars[j] == each })
    }

    invariant every each in in_bytes { each.is_whole(stride) and each.word.is_in_one_byte() }
    invariant every position, term in listed {
      terms.values_pass(terms.tests_in(term))
        == (layers_suit(layers, stride, position, subject)
          and intervals_suit(in_bytes, stride, position, subject)
          and all_suit(@uses, terms, position))
    }

    column = Column {
      word: terms.word(scalar),
      uses: @uses[scalar],
      ranges: terms.ranges,
      stride,
      subject,
    }

    spec (uses, layers_before, bytes_before) = (@uses, layers, in_bytes)
    if column.word.is_in_one_byte() {
      in_bytes.push(column.intervals())
    } else if column.constant_layer() is some(layer) {
      layers.push(layer)
    } else {
      layers.push(column.intervals().into_layer(stride, subject))
    }

    prove every position in 0..listed.size {
      (layers_suit(layers, stride, position, subject)
          and intervals_suit(in_bytes, stride, position, subject))
        == (layers_suit(layers_before, stride, position, subject)
          and intervals_suit(bytes_before, stride, position, subject)
          and suit(uses[scalar], terms.ranges, terms.value_of(scalar), position))
    }

    @uses[scalar].clear()
    prove every position in 0..listed.size {
      all_suit(uses, terms, position)
        == (all_suit(@uses, terms, position)
          and suit(uses[scalar], terms.ranges, terms.value_of(scalar), position))
    }
  }

  add_byte_layers(edit layers, in_bytes, stride, subject)

  // The slowest start first. And sieves with the same kinds of lookup then take the same path.
  spec unsorted = layers
  layers.sort_by(speed)
  prove every position in 0..listed.size {
    layers_suit(layers, stride, position, subject)
      == layers_suit(unsorted, stride, position, subject)
  }

  Sieve {
    reach: max(terms.record_size, word_size),
    layers,
    size: u16(listed.size),
    stride: u8(stride),
  }
}

fn speed(layer: Layer) -> Int {
  match layer.lookup.classifier {
    :search(_) | :wide(_) | :narrow(_, _) => 0
    :ruler(_) => 1
    :constants(_) => 2
    :byte(_) => 3
  }
}

// Returns the scalars that are used.
fn collect_uses(edit uses: List<List<Use>>, terms: Terms, listed: [u32]) -> List<u32> {
  proved require every own in uses { own.is_empty() }
  claim every scalar, own in uses {
    are_apart(own) and (own.is_empty() or any used in result { used == scalar })
  }

  claim every position, term in listed {
    all_suit(uses, terms, position) == terms.values_pass(terms.tests_in(term))
  }

  uses.grow_to(terms.scalars.size, [])
  var scalars = List<u32>()
  for position, term in listed {
    tests = terms.tests_of(term)
    for at, test in tests {
      invariant every scalar, own in uses {
        are_apart(own) and (own.is_empty() or any used in scalars { used == scalar })
      }

      invariant every i, each in listed {
        i == position
          or all_suit(uses, terms, i) == (i > position or terms.values_pass(terms.tests_in(each)))
      }

      invariant all_suit(uses, terms, position) == terms.values_pass(tests[..at])

      if test.kind is not :value { continue }
      spec before = uses
      if uses[test.scalar].last() is some(last) {
        if last.position >= position { panic("a term tests each scalar only once") }
      } else {
        scalars.push(test.scalar)
      }

      uses[test.scalar].push(Use { position: u32(position), ranges: test.options })
      prove every i in 0..listed.size {
        suit(uses[test.scalar], terms.ranges, terms.value_of(test.scalar), i)
          == (suit(before[test.scalar], terms.ranges, terms.value_of(test.scalar), i)
            and (i != position or terms.passes(test)))
      }
    }
  }

  scalars
}

// All that a sieve's terms ask of one integer.
type Column { word: Word, uses: [Use], ranges: [Range], stride: Size, subject: ProofOnly<List<u8>> }

// Adds a term to the bitmap at `start`, or removes it.
inline fn set_bit(edit bitmaps: [u64], start: Size, position: u32, is_on: Bool) {
  claim bitmaps.size == old bitmaps.size
  claim every i in 0..bitmaps.size { i == start + position / 64 or bitmaps[i] == (old bitmaps)[i] }
  claim every each: Int {
    is_set(bitmaps, start, each)
      == if each == position { is_on } else { is_set(old bitmaps, start, each) }
  }

  (at, bit) = (start + position / 64, u64(1) << (position % 64))
  bitmaps[at] = if is_on { bitmaps[at] | bit } else { bitmaps[at] & ~bit }
}

// Returns the bitmap of the terms that ask nothing.
fn Column.indifferent(self) -> List<u64> {
  claim result.size == @stride and every use in @uses { use.position < 64 * @stride }
  claim every position in 0..64 * @stride { is_set(result, 0, position) == @ignores(position) }

  var bitmap = List.filled(@stride, u64.max_value())
  for i, use in @uses {
    invariant every position in 0..64 * @stride {
      is_set(bitmap, 0, position) == every j in 0..i { @uses[j].position != position }
    }

    set_bit(edit bitmap, 0, use.position, false)
  }

  bitmap
}

// Returns none unless the integer is only compared with constants.
fn Column.constant_layer(self) -> Layer? {
  proved require are_apart(@uses), @stride > 0
  claim if result is some(layer) {
    every position in 0..64 * @stride {
      layer.suits(@stride, position, @subject) == @suits(position)
    }
  }

  indifferent = @indifferent()
  var keys = Map<u64, ()>(), bitmaps = List<u64>()
  spec bits = @word.bits_in(@subject)
  for i, use in @uses {
    invariant bitmaps.size == @stride * keys.size
    invariant every position in 0..64 * @stride {
      @has_constant(keys, bitmaps, position) == (@ignores(position) or @has_allowed(i, position))
    }

    ranges = use.ranges.of(@ranges)
    for j, range in ranges {
      invariant bitmaps.size == @stride * keys.size
      invariant every position in 0..64 * @stride {
        @has_constant(keys, bitmaps, position)
          == (@ignores(position)
            or @has_allowed(i, position)
            or (position == use.position and is_in(ranges[..j], @value())))
      }

      if not range.is_constant() { return none }
      @add_constant(edit keys, edit bitmaps, indifferent, range.low, use.position)
    }
  }

  var table = try Table.of(keys.keys())
  spec before = bitmaps
  bitmaps.extend(indifferent)
  spec class = keys.position(bits) else keys.size
  prove table.find(bits) == class
  proof rows_are_apart(@stride, class, keys.size)
  proof bitmap_is_added(before, indifferent)
  proof if class < keys.size { bitmap_is_kept(before, bitmaps, @stride * class, @stride) }
  proof one_use_decides(self)
  prove every position in 0..64 * @stride {
    is_set(bitmaps, @stride * class, position) == @suits(position)
  }

  if keys.size > many_constants {
    share_bitmaps(edit table, edit bitmaps, @stride, proof_only(bits))
  }

  spec (whole, own) = (bitmaps, table.find(bits))
  layer = Layer(Lookup(@word.as_load(), :constants(table)), bitmaps, @stride)
  prove layer.lookup.class_in(@subject) == own
  proof bitmap_is_kept(whole, layer.bitmaps, @stride * own, @stride)
  layer
}

// Merges the classes whose bitmaps are equal, unless too few are. `key` is the subject's.
fn share_bitmaps(edit table: Table, edit bitmaps: List<u64>, stride: Size, key: ProofOnly<u64>) {
  proved require stride > 0, stride * table.find(key) + stride <= bitmaps.size
  claim stride * table.find(key) + stride <= bitmaps.size
  claim every position in 0..64 * stride {
    is_set(bitmaps, stride * table.find(key), position)
      == is_set(old bitmaps, stride * (old table).find(key), position)
  }

  var distinct = Set<List<u64>>(), shared = List<u64>(), merged = List<u32>()
  spec own = Int(table.find(key))
  spec wanted = copy bitmaps[stride * own..stride * own + stride]
  for class in 0..table.class_count {
    invariant merged.size == class and shared.size == stride * distinct.size
    invariant if distinct.position(wanted) is some(at) { has_bitmap(shared, stride * at, wanted) }
    invariant class <= own or distinct.position(wanted) == Int(merged[own])

    bitmap = bitmaps[stride * class..stride * class + stride]
    number = distinct.position(bitmap) else distinct.size
    if number == distinct.size {
      if 4 * number > table.class_count { return }
      distinct.add(copy bitmap)
      shared.extend(bitmap)
    }

    merged.push(u32(number))
  }

  shared.extend(bitmaps[stride * table.class_count..])
  (table, bitmaps) = (table.with_classes(merged, u32(distinct.size)), shared)
}

// Whether the bitmap for the subject's value has a term, or would start out with it.
spec fn Column.has_constant(self, keys: Map<u64, ()>, bitmaps: [u64], position: Int) -> Bool {
  class = keys.position(@word.bits_in(@subject)) else return @ignores(position)
  is_set(bitmaps, @stride * class, position)
}

inline fn Column.add_constant(
  self,
  edit keys: Map<u64, ()>,
  edit bitmaps: List<u64>,
  indifferent: [u64],
  value: u64,
  position: u32,
) {
  proved require bitmaps.size == @stride * keys.size,
    indifferent.size == @stride,
    position < 64 * @stride
  proved require every each in 0..64 * @stride { is_set(indifferent, 0, each) == @ignores(each) }
  claim bitmaps.size == @stride * keys.size
  claim every each in 0..64 * @stride {
    @has_constant(keys, bitmaps, each)
      == (@has_constant(old keys, old bitmaps, each) or (each == position and value == @value()))
  }

  key = @word.bits_of(value)
  class = keys.position_or_insert(key, ())
  start = @stride * class
  if start == bitmaps.size { bitmaps.extend(indifferent) }

  set_bit(edit bitmaps, start, position, true)
}

// A bitmap for each interval of an integer's values, and where all but the last interval end.
type Intervals { word: Word, ends: List<u64>, bitmaps: List<u64> }

fn Intervals.byte(self) -> Int { @word.first_bit() / 8 }

// At this value, a term starts or stops passing.
type Flip { value: u64, position: u32 }

// Returns the flips in the order of their values.
fn Column.flips(self) -> List<Flip> {
  proved require are_apart(@uses)
  claim result.is_sorted_by(flip => flip.value)
  claim every position: Int {
    flip_count(result, position, @value()) % 2 == Int(@has_allowed(@uses.size, position))
  }

  largest = @word.largest_value()
  var flips = List<Flip>(), joined = List<Range>()
  for i, use in @uses {
    invariant every position: Int {
      flip_count(flips, position, @value()) % 2 == Int(@has_allowed(i, position))
    }

    joined.clear()
    joined.extend(use.ranges.of(@ranges))
    join_from(edit joined, 0)
    for j, range in joined {
      invariant every position: Int {
        flip_count(flips, position, @value()) % 2 == Int(
          if position == use.position {
            is_in(joined[..j], @value())
          } else {
            @has_allowed(i, position)
          }
        )
      }

      flips.push(Flip { value: range.low, position: use.position })
      if range.high < largest {
        flips.push(Flip { value: range.high + 1, position: use.position })
      }
    }
  }

  flips.sort_by(flip => flip.value)
  flips
}

fn Column.intervals(self) -> Intervals {
  proved require are_apart(@uses), @stride > 0
  claim result.word == @word and result.is_whole(@stride)
  claim every position in 0..64 * @stride {
    result.suits(@stride, position, @subject) == @suits(position)
  }

  flips = @flips()
  var ends = List<u64>(), bitmaps = List<u64>()
  var passing = @indifferent(), start: u64 = 0
  spec value = @value()
  proof one_use_decides(self)
  for i, flip in flips {
    invariant passing.size == @stride and bitmaps.size == @stride * ends.size
    invariant is_rising(ends) and every end in ends { end < start }
    invariant (value < start) == (rank_of(ends, value) < ends.size)
    invariant every position in 0..64 * @stride {
      if value < start {
        is_set(bitmaps, @stride * rank_of(ends, value), position) == @suits(position)
      } else {
        is_set(passing, 0, position)
          == (@ignores(position) != (flip_count(flips[..i], position, value) % 2 == 1))
      }
    }

    if flip.value > start {
      proof if start <= value < flip.value { later_flips_are_ignored(flips, i, value) }

      start = flip.value
      ends.push(start - 1)
      bitmaps.extend(passing)
    }

    is_on = (passing[flip.position / 64] >> (flip.position % 64)) & 1 == 1
    set_bit(edit passing, 0, flip.position, not is_on)
  }

  proof bitmap_is_added(bitmaps, passing)
  proof if value < start {
    bitmap_is_kept(bitmaps, bitmaps + passing, @stride * rank_of(ends, value), @stride)
  }

  bitmaps.extend(passing)
  Intervals { word: @word, ends, bitmaps }
}

fn Intervals.into_layer(take self, stride: Size, subject: ProofOnly<List<u8>>) -> Layer {
  proved require @is_whole(stride), stride > 0
  claim every position in 0..64 * stride {
    result.suits(stride, position, subject) == @suits(stride, position, subject)
  }

  lookup = Lookup.of_intervals(@word, @ends, subject)
  Layer(lookup, take @bitmaps, stride)
}

// Adds a layer for each byte that has some of the integers.
fn add_byte_layers(
  edit layers: List<Layer>,
  take in_bytes: List<Intervals>,
  stride: Size,
  subject: ProofOnly<List<u8>>,
) {
  proved require stride > 0,
    every each in in_bytes { each.is_whole(stride) and each.word.is_in_one_byte() }
  claim every position in 0..64 * stride {
    layers_suit(layers, stride, position, subject)
      == (layers_suit(old layers, stride, position, subject)
        and intervals_suit(in_bytes, stride, position, subject))
  }

  spec unsorted = in_bytes
  in_bytes.sort_by(each => each.word.first_bit())
  prove every position in 0..64 * stride {
    intervals_suit(in_bytes, stride, position, subject)
      == intervals_suit(unsorted, stride, position, subject)
  }

  var start = 0
  while start < in_bytes.size {
    invariant every position in 0..64 * stride {
      layers_suit(layers, stride, position, subject)
        == (layers_suit(old layers, stride, position, subject)
          and intervals_suit(in_bytes[..start], stride, position, subject))
    }

    (rest, byte) = (in_bytes[start..], in_bytes[start].byte())
    neighbors = rest[..rest.find_where(each => each.byte() != byte) else rest.size]
    layers.push(byte_layer(neighbors, stride, subject))
    start += neighbors.size
  }
}

// Makes one layer for integers that share a byte, with a class for each combination of intervals.
fn byte_layer(neighbors: [Intervals], stride: Size, subject: ProofOnly<List<u8>>) -> Layer {
  proved require stride > 0,
    every each in neighbors {
      each.is_whole(stride) and each.word.is_in_one_byte() and each.byte() == neighbors[0].byte()
    }

  claim every position in 0..64 * stride {
    result.suits(stride, position, subject) == intervals_suit(neighbors, stride, position, subject)
  }

  var load = Load { offset: neighbors[0].byte() }
  var classes = List.filled(256, u8(0)), bitmaps = List.filled(stride, u64.max_value()), count = 1
  spec byte = Int(byte_at(subject, load.offset))
  for i, own in neighbors {
    invariant classes[byte] < count and bitmaps.size == stride * count
    invariant every position in 0..64 * stride {
      is_set(bitmaps, stride * classes[byte], position)
        == intervals_suit(neighbors[..i], stride, position, subject)
    }

    spec (outer, inner) = (Int(classes[byte]), rank_of(own.ends, own.word.value_in(subject)))
    own_count = own.ends.size + 1
    bitmaps =
      intersect_pairs(bitmaps, count, own.bitmaps, own_count, stride, proof_only((outer, inner)))
    own.refine(edit classes, subject)
    load.mask |= own.word.largest_value() << (own.word.first_bit() % 8)
    proof rows_are_apart(own_count, outer, count)
    count *= own_count
  }

  proof rows_are_apart(stride, classes[byte], count)
  spec class = classes[byte]
  layer = Layer(
    Lookup(load, :byte(ByteClasses { of_byte: classes, last: u8(count - 1) })),
    bitmaps,
    stride,
  )
  prove layer.lookup.class_in(subject) == class
  layer
}

// Divides each class of a byte's values into one for each of this integer's intervals.
fn Intervals.refine(self, edit classes: [u8], subject: ProofOnly<List<u8>>) {
  spec own = Int(byte_at(subject, @byte()))

  proved require classes.size == 256, is_rising(@ends), @word.is_in_one_byte()
  claim classes.size == 256
  claim classes[own]
    == (old classes)[own] * (@ends.size + 1) + rank_of(@ends, @word.value_in(subject))

  proof byte_has_value(@word, subject)
  var interval_of = [u8(0); 256]
  spec value = @word.value_in(subject)
  for i, end in @ends {
    invariant interval_of[value] == min(i, rank_of(@ends, value))

    interval_of[Int(end) + 1..].fill(u8(i + 1))
  }

  (shift, largest) = (@word.first_bit() % 8, @word.largest_value())
  for byte, edit class in classes {
    class = u8(Int(class) * (@ends.size + 1) + interval_of[(u64(byte) >> shift) & largest])
  }
}

// Intersects each of some bitmaps with each of some others, which vary faster.
fn intersect_pairs(
  outers: [u64],
  outer_count: Size,
  inners: [u64],
  inner_count: Size,
  stride: Size,
  pair: ProofOnly<(Int, Int)>,
) -> List<u64> {
  spec start = stride * (pair.0 * inner_count + pair.1)

  proved require 0 <= pair.0 < outer_count, 0 <= pair.1 < inner_count, stride > 0
  claim result.size == stride * (outer_count * inner_count)
  claim every position in 0..64 * stride {
    is_set(result, start, position)
      == (is_set(outers, stride * pair.0, position) and is_set(inners, stride * pair.1, position))
  }

  var both = List<u64>()
  for outer in 0..outer_count {
    invariant both.size == stride * (outer * inner_count)

    for inner in 0..inner_count {
      invariant both.size == stride * (outer * inner_count + inner)
      invariant (outer, inner) <= pair
        or is_intersection(both, start, outers, stride * pair.0, inners, stride * pair.1, stride)

      for k in 0..stride {
        both.push(outers[stride * outer + k] & inners[stride * inner + k])
      }
    }
  }

  prove every position in 0..64 * stride {
    is_set(both, start, position)
      == (is_set(outers, stride * pair.0, position) and is_set(inners, stride * pair.1, position))
  }

  both
}
