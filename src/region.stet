// The records that probing still has to look at. They make a box, which has a range for each
// scalar, and one record inside it stands for them all.

import random
import ./terms { Range, Terms }
import ./word { Word, word_size }

// There are two records that a region can start from.
pub type Start =
  | zeros  // It goes back to all zeros each time.
  | kept   // It can be left where an earlier case took it.

// Which value a scalar gets, if its range is narrowed to leave out the one that it has.
pub type Pick = lowest | random

// Only scalars that are active throughout the box may be narrowed, so no two of those share a bit.
pub type Region {
  terms: read Terms,
  sides: List<Range>,
  trail: List<Narrowing> = [],
  records: [List<u8>; 2],  // There's one for each start.
  pub readonly start: Start = :zeros,
  rng: random.Rng = random.new(0),
}

// What a scalar's range and value were before it was narrowed.
type Narrowing { scalar: u32, side: Range, value: u64 }

// `kept` is an earlier region's, for the same cases.
pub fn Region.new(terms: Terms, take kept: List<u8>?) -> Region {
  sides = terms.scalars.map(scalar => Range { low: 0, high: scalar.word.largest_value() })
  size = max(terms.record_size, word_size)
  Region { terms, sides, records: [List.filled(size, u8(0)), kept else scrambled(terms, size)] }
}

// Cases often ask for zeros, so a random record starts clear of more of them.
fn scrambled(terms: Terms, size: Size) -> List<u8> {
  var record = List.filled(size, u8(0)), rng = random.new(1)
  for scalar in terms.scalars {
    scalar.word.store(edit record, rng.next() & scalar.word.largest_value())
  }

  record
}

pub fn Region.into_kept(take self) -> List<u8> {
  @widen(0)
  replace(edit @records[Int(Start.kept)], [])
}

// Undoes all the narrowing, and goes on with this start's record.
pub fn Region.restart(edit self, start: Start) {
  @widen(0)
  @start = start
}

pub fn Region.record(self) -> [u8] {
  from self

  @records[Int(@start)]
}

pub fn Region.side(self, scalar: u32) -> Range { @sides[scalar] }

// Returns a mark that `widen` can go back to.
pub fn Region.mark(self) -> Size { @trail.size }

pub fn Region.narrow(edit self, scalar: u32, side: Range, pick: Pick) {
  word = @terms.word(scalar)
  value = word.fetch(@record())
  @trail.push(Narrowing { scalar, side: replace(edit @sides[scalar], side), value })
  if not side.has(value) { @store(word, @value_from(side, pick)) }
}

// A random value is seldom one that a case asks for, and it gets past half of a list of tiers.
fn Region.value_from(edit self, side: Range, pick: Pick) -> u64 {
  if side.is_constant() or pick is :lowest { return side.low }
  side.low + @rng.next() % (side.high - side.low).saturating_add(1)
}

// Undoes the narrowing since a mark, in both the box and the record.
pub fn Region.widen(edit self, mark: Size) {
  while @trail.size > mark and @trail.pop() is some(last) {
    @sides[last.scalar] = last.side
    @store(@terms.word(last.scalar), last.value)
  }
}

// Undoes all the narrowing of the box, and leaves the record where that took it.
pub fn Region.keep_record(edit self) {
  while @trail.pop() is some(last) { @sides[last.scalar] = last.side }
}

// Moves the record to anywhere, which it can only do while the box is whole.
pub fn Region.move_record(edit self, values: [(Word, u64)]) {
  require @mark() == 0

  for (word, value) in values { @store(word, value) }
}

fn Region.store(edit self, word: Word, value: u64) { word.store(edit @records[Int(@start)], value) }
