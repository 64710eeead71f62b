// What patterns are turned into. A case is a few terms, any of which may hold, and a term is some
// tests that all have to pass. They're kept in flat lists, so that a case allocates nothing.

import ./captures { Capture }
import ./section { Section }
import ./spare { Spare }
import ./word { Word }

part proofs/terms

// An integer that can be tested. Two scalars that are active together never share a bit, so each
// can take any value whatever the other's is. `depth` counts the alternatives that enclose it.
pub data Scalar { word: Word, depth: Int }

// Both ends are included.
pub data Range { low: u64, high: u64 } where low <= high

pub fn Range.has(self, value: u64) -> Bool { @low <= value <= @high }

pub fn Range.is_constant(self) -> Bool { @low == @high }

pub fn Range.overlap(self, other: Range) -> Range? {
  (low, high) = (max(@low, other.low), min(@high, other.high))
  if low <= high { Range { low, high } } else { none }
}

// Whether the range fixes some upper bits, and leaves the rest free.
pub fn Range.is_prefix(self) -> Bool {
  free = @high - @low
  free & (@low | (free +% 1)) == 0
}

pub spec fn is_in(ranges: [Range], value: u64) -> Bool {
  any range in ranges { range.has(value) }
}

pub spec fn are_in_order(ranges: [Range]) -> Bool {
  every j in 0..ranges.size {
    every i in 0..j { ranges[i].high < ranges[j].low }
  }
}

// Replaces the ranges from `start` on with the same values, as ranges that rise and don't touch.
pub fn join_from(edit ranges: List<Range>, start: Size) {
  require start <= ranges.size
  claim start <= ranges.size and ranges[..start] == (old ranges)[..start]
  claim are_in_order(ranges[start..])
  claim every value: u64 {
    is_in(ranges[start..], value) == is_in((old ranges)[start..], value)
  }

  if ranges.size - start < 2 { return }
  ranges[start..].sort_by(range => range.low)
  spec sorted = ranges
  prove every value: u64 {
    is_in(sorted[start..], value) == is_in((old ranges)[start..], value)
  }

  var last = start
  for i in start + 1..ranges.size {
    invariant every j in i..ranges.size {
      ranges[j] == sorted[j] and ranges[last].low <= sorted[j].low
    }

    invariant every value: u64 {
      is_in(ranges[start..last + 1], value) == is_in(sorted[start..i], value)
    }

    range = ranges[i]
    if range.low == 0 or range.low - 1 <= ranges[last].high {
      ranges[last].high = max(ranges[last].high, range.high)
    } else {
      last += 1
      ranges[last] = range
    }
  }

  ranges.truncate(last + 1)
}

pub fn joined(take ranges: List<Range>) -> List<Range> {
  join_from(edit ranges, 0)
  ranges
}

// Leaves out those of some joined ranges that end below a value.
pub fn reaching(ranges: [Range], value: u64) -> [Range] {
  ranges[ranges.partition_point(range => range.high < value)..]
}

pub type TestKind =
  | value   // The scalar is in one of some ranges, which are in no order and may overlap.
  | tag     // The same for a tag, whose ranges are all constants.
  | choice  // One of some terms holds. There's no scalar.

// `options` is a section of the ranges, or of the terms for a choice. `depth` counts the
// alternatives that enclose the test. A tag's contents are the deeper tests that follow it.
pub data Test { kind: TestKind, depth: u32, scalar: u32 = 0, options: Section }

// `captures` is the number of a list of captures. `holds` says whether the subject passes the
// tests.
pub data Term { case: u32, tests: Section, captures: u32, holds: ProofOnly<Bool> }

// Of two terms that hold, the one with the lower number wins.
pub data Terms {
  record_size: Size,
  // The record that the proofs are about. It may be any, so what they show holds for them all.
  subject: ProofOnly<List<u8>> = proof_only([]),
  cases: List<Section> = [],  // Each case's terms.
  scalars: Set<Scalar> = Set(),
  ranges: List<Range> = [],
  tests: List<Test> = [],
  terms: List<Term> = [],
  names: Set<Text> = Set(),
  capture_lists: Set<List<Capture>> = Set(),
  spare: Spare = Spare(0, 0),  // What's left once the terms have been made.
}

pub fn Terms.tests_of(self, term: Size) -> [Test] { @terms[term].tests.of(@tests) }

pub fn Terms.ranges_of(self, test: Test) -> [Range] {
  from self

  test.options.of(@ranges)
}

// A term with more tests than this is long, as one that's made from a long sample is.
pub const many_tests = 128

// A test costs about as much again to build for each this many of its ranges.
const ranges_per_test = 8

// How a set of values is counted.
pub type Sets = in_full | as_one

// Returns how many plain tests would cost as much to build as this one, with all that it holds.
pub fn Terms.cost(self, test: Test, sets: Sets = :in_full) -> Int {
  if test.kind is not :choice {
    return if sets is :as_one { 1 } else { test.options.size().ceil_div(ranges_per_test) }
  }

  // allow(may-not-terminate): a choice only refers to earlier terms
  @cost_of(test.options, sets)
}

pub fn Terms.cost_of(self, terms: Section, sets: Sets = :in_full) -> Int {
  terms.of(@terms).sum(term => max(term.tests.of(@tests).sum(inner => @cost(inner, sets)), 1))
}

pub fn Terms.word(self, scalar: Size) -> Word { @scalars.key_at(scalar).word }

pub fn Terms.captures_of(self, term: Term) -> [Capture] {
  from self

  @capture_lists.key_at(term.captures)
}

pub spec fn Terms.value_of(self, scalar: Int) -> u64 {
  if 0 <= scalar < @scalars.size { @scalars.key_at(scalar).word.value_in(@subject) } else { 0 }
}

pub spec fn Terms.tests_in(self, term: Int) -> [Test] {
  if @terms.get(term) is some(found) { found.tests.within(@tests) } else { [] }
}

// Whether the subject passes a test of a value or a tag.
pub spec fn Terms.passes(self, test: Test) -> Bool { @allows(test, test.options.within(@ranges)) }

pub spec fn Terms.allows(self, test: Test, ranges: [Range]) -> Bool {
  value = @value_of(test.scalar)
  if test.kind is :tag {
    any range in ranges { range.low == value }
  } else {
    is_in(ranges, value)
  }
}

pub spec fn Terms.values_pass(self, tests: [Test]) -> Bool {
  every test in tests { test.kind is not :value or @passes(test) }
}

pub spec fn Terms.any_holds(self, options: Section) -> Bool {
  any term in options.within(@terms) { term.holds }
}

pub spec fn Terms.holds(self, test: Test) -> Bool {
  if test.kind is :choice { @any_holds(test.options) } else { @passes(test) }
}

pub spec fn Terms.all_hold(self, tests: [Test]) -> Bool {
  every test in tests { @holds(test) }
}

// Whether all that a test refers to is there, and any terms are before `limit`.
pub spec fn Test.fits(self, terms: Terms, limit: Int) -> Bool {
  @options.start <= @options.end
    and if @kind is :choice {
      @options.end <= limit
    } else {
      @options.end <= terms.ranges.size and @scalar < terms.scalars.size
    }
}

pub spec fn Term.is_sound(self, terms: Terms, limit: Int) -> Bool {
  tests = @tests.within(terms.tests)
  @tests.start <= @tests.end <= terms.tests.size
    and (every test in tests { test.fits(terms, limit) })
    and @holds == terms.all_hold(tests)
}

// Whether each term's `holds` is right.
pub spec fn Terms.is_sound(self) -> Bool {
  every i, term in @terms { term.is_sound(self, i) }
}

// Whether nothing has been lost, but perhaps the terms from `limit` on.
pub spec fn Terms.agrees_with(self, earlier: Terms, limit: Int) -> Bool {
  @subject == earlier.subject
    and @cases == earlier.cases
    and earlier.ranges.is_prefix_of(@ranges)
    and earlier.tests.is_prefix_of(@tests)
    and earlier.scalars.size <= @scalars.size
    and (every i in 0..earlier.scalars.size { @scalars.key_at(i) == earlier.scalars.key_at(i) })
    and 0 <= limit <= earlier.terms.size
    and earlier.terms[..limit].is_prefix_of(@terms)
}

pub spec fn Terms.extends(self, earlier: Terms) -> Bool {
  @agrees_with(earlier, earlier.terms.size)
}
