// Loads part of a record, and sorts its value into a class. The values in a class suit the same
// terms.

import ./cuckoo { Table }
import ./ladder { Ladder }
import ./ranks { is_rank, is_rising, rank_of }
import ./readable { Readable }
import ./ruler { Ruler }
import ./word { BitCount, Load, Word, word_size }

pub data ByteClasses { of_byte: List<u8>, last: u8 }
  where of_byte.size == 256, every class in of_byte { class <= last }

pub type Classifier =
  | byte(ByteClasses)  // For all the scalars that lie in the first byte of a load.
  | ruler(Ruler)
  | constants(Table)
  | narrow(Box<Ladder<u32, 32>>, BitCount)  // The load is shifted down by that much.
  | wide(Box<Ladder<u64, 16>>)
  | search(List<u64>)

// Returns the fastest way to find an integer's interval, given where all but the last one end.
pub fn Classifier.of_intervals(
  word: Word,
  ends: [u64],
  subject: ProofOnly<List<u8>>,
) -> Classifier {
  require every i in 1..ends.size { ends[i - 1] < ends[i] }
  claim result is not :byte(_)
  claim is_rising(ends)
    and is_rank(ends, word.value_in(subject), result.class_of(word.bits_in(subject)))

  unused_bits = word.mask.trailing_zeros()
  in_place = ends.map(end => word.bits_of(end))
  prove is_rising(ends)
  prove every i, end in ends { in_place[i] == end << unused_bits }

  if take Ruler.of(in_place, unused_bits) is some(ruler) { return :ruler(ruler) }
  if word.largest_value() <= u32.max_value()
      and Ladder<u32, 32>.of(ends.map(end => u32(end))) is some(ladder) {
    return :narrow(Box.of(ladder), u8(unused_bits))
  }

  if Ladder<u64, 16>.of(in_place) is some(ladder) { return :wide(Box.of(ladder)) }
  :search(in_place)
}

// A byte's classes are left to `Lookup.class_in`.
pub spec fn Classifier.class_of(self, bits: u64) -> Int {
  match self {
    :byte(_) => 0
    :ruler(ruler) => ruler.rank(bits)
    :constants(table) => table.find(bits)
    :narrow(ladder, shift) => ladder.value.rank(u32.wrap(bits >> shift))
    :wide(ladder) => ladder.value.rank(bits)
    :search(ends) => ends.partition_point(end => end < bits)
  }
}

pub fn Classifier.last_class(self) -> Int {
  match self {
    :byte(classes) => classes.last
    :ruler(ruler) => ruler.highest_rank()
    :constants(table) => table.class_count
    :narrow(ladder, _) => ladder.value.count
    :wide(ladder) => ladder.value.count
    :search(ends) => ends.size
  }
}

pub data Lookup { load: Load, classifier: Classifier, last_class: u32 }
  where classifier.last_class() <= last_class

pub fn Lookup.new(load: Load, take classifier: Classifier) -> Lookup {
  Lookup { load, last_class: u32(classifier.last_class()), classifier }
}

// A value's class is the number of its interval.
pub fn Lookup.of_intervals(word: Word, ends: [u64], subject: ProofOnly<List<u8>>) -> Lookup {
  claim is_rising(ends) and result.class_in(subject) == rank_of(ends, word.value_in(subject))

  Lookup(word.as_load(), Classifier.of_intervals(word, ends, subject))
}

// Returns how many bytes a record needs.
pub fn Lookup.reach(self) -> Int {
  @load.offset + if @classifier is :byte(_) { 1 } else { word_size }
}

pub spec fn Lookup.class_in(self, record: [u8]) -> Int {
  opaque

  claim 0 <= result <= @last_class

  :byte(classes) = @classifier else return @classifier.class_of(@load.bits_in(record))
  classes.of_byte[record.get(@load.offset) else 0]
}

pub inline fn Lookup.class(self, record: any Readable) -> Int {
  require @reach() <= record.size()
  claim 0 <= result <= @last_class
  claim result == @class_in(record.bytes())

  match @classifier {
    :byte(classes) => classes.of_byte[record.byte_at(@load.offset)]
    :ruler(ruler) => ruler.rank(record.bits_of(@load))
    :constants(table) => table.find(record.bits_of(@load))
    :narrow(ladder, shift) => ladder.value.rank(u32.wrap(record.bits_of(@load) >> shift))
    :wide(ladder) => ladder.value.rank(record.bits_of(@load))
    :search(ends) => {
      value = record.bits_of(@load)
      ends.partition_point(end => end < value)
    }
  }
}

// The same, for a caller that isn't vector code itself.
pub simd fn Lookup.class_alone(self, record: any Readable) -> Int {
  require @reach() <= record.size()
  claim 0 <= result <= @last_class
  claim result == @class_in(record.bytes())

  @class(record)
}
