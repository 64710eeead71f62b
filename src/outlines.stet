// An outline of some terms has, for a few scalars, every value with which any of them can hold. A
// record that fails it fails them all. It has no choices, so a sieve can test hundreds at once.

import ./numbering { number_in }
import ./section { Section }
import ./sieve { Sieve, sieve_capacity }
import ./sieve_maker { SieveMaker }
import ./terms { Range, Scalar, Term, Terms, Test, all_are_kept, is_in }

// These keep outlines small, however long the terms' samples and sets are.
const most_scalars = 16
const most_ranges = 1024

pub type Outline { sets: List<(Scalar, List<Range>)> }

pub spec fn Outline.passes(self, record: [u8]) -> Bool {
  every set in @sets { is_in(set.1, set.0.word.value_in(record)) }
}

// Whether the subject passes all of a term's tests, but perhaps its tags.
pub spec fn holds_given_tags(terms: Terms, term: Int) -> Bool {
  every test in terms.tests_in(term) { test.kind is :tag or terms.holds(test) }
}

pub fn Outline.asks_nothing(self) -> Bool { @sets.is_empty() }

// Returns the scalars that the terms ask the most different things of.
pub fn telling_scalars(terms: Terms, listed: [u32]) -> List<u32> {
  var asked = Set<(u32, Range)>(), counts = Map<u32, Int>()
  for term in listed { add_asked(terms, term, edit asked) }
  for (scalar, _) in asked { counts.increment(scalar) }
  copy counts.keys().sorted_by(scalar => -counts[scalar]).first_items(most_scalars)
}

fn add_asked(terms: Terms, term: u32, edit asked: Set<(u32, Range)>) {
  for test in terms.tests_of(term) {
    match test.kind {
      :value => asked.add((test.scalar, terms.ranges[test.options.start]))
      :tag => {}
      // allow(may-not-terminate): a choice only refers to earlier terms
      :choice => for option in test.options.start..test.options.end {
        add_asked(terms, option, edit asked)
      }
    }
  }
}

// The terms' own tags have to be known to pass.
pub fn Outline.new(terms: Terms, listed: [u32], scalars: [u32]) -> Outline {
  proved require terms.is_sound()
  claim if any term in listed { holds_given_tags(terms, term) } { result.passes(terms.subject) }

  var sets = List<(Scalar, List<Range>)>()
  for scalar in scalars {
    if take allowed_by_any(terms, listed, scalar, u32.max_value()) is some(ranges) {
      sets.push((terms.scalars.key_at(scalar), ranges))
    }
  }

  Outline { sets }
}

// Returns the values with which any of some terms can hold, unless one leaves the scalar free or
// there are too many. A test below `depth` is under a tag that isn't known, so it can't be used.
fn allowed_by_any(terms: Terms, listed: [u32], scalar: u32, depth: u32) -> List<Range>? {
  proved require terms.is_sound()
  claim if result is some(ranges) and any term in listed { holds_given_tags(terms, term) } {
    is_in(ranges, terms.value_of(scalar))
  }

  var all = List<Range>()
  for term in listed {
    // allow(may-not-terminate): a choice only refers to earlier terms
    all.append(try allowed(terms, term, scalar, depth))
    if all.size > most_ranges { return none }
  }

  all
}

fn allowed(terms: Terms, term: u32, scalar: u32, depth: u32) -> List<Range>? {
  proved require terms.is_sound()
  claim if result is some(ranges) and holds_given_tags(terms, term) {
    is_in(ranges, terms.value_of(scalar))
  }

  for test in terms.tests_of(term) {
    if test.depth > depth { continue }
    if test.kind is :value and test.scalar == scalar { return terms.ranges_of(test) }
    if test.kind is :choice {
      options = List.filled_by(test.options.size(), i => test.options.start + u32(i))
      if take allowed_by_any(terms, options, scalar, test.depth) is some(ranges) { return ranges }
    }
  }

  none
}

// Finds the first outline that a record passes.
pub fn sieve_of(outlines: [Outline], record_size: Size, subject: ProofOnly<List<u8>>) -> Sieve {
  require 1 <= outlines.size <= sieve_capacity
  claim result.size == outlines.size
  claim every i, outline in outlines { result.passes(i, subject) == outline.passes(subject) }

  var terms = Terms { record_size, subject }
  for done, outline in outlines {
    invariant terms.is_sound() and terms.subject == subject and terms.terms.size == done
    invariant every i, term in terms.terms { term.holds == outlines[i].passes(subject) }

    outline.add_to(edit terms)
  }

  var maker = SieveMaker()
  maker.make(terms, List.filled_by(outlines.size, term => u32(term)))
}

fn Outline.add_to(self, edit terms: Terms) {
  proved require terms.is_sound(), every test in terms.tests { test.kind is :value }
  claim terms.is_sound()
    and terms.extends(old terms)
    and every test in terms.tests { test.kind is :value }
  claim terms.terms.size == old terms.terms.size + 1
    and terms.terms[terms.terms.size - 1].holds == @passes(terms.subject)

  start = terms.tests.size
  for done, (scalar, ranges) in @sets {
    invariant terms.extends(old terms) and terms.tests.size == start + done
    invariant every i in 0..done {
      test = terms.tests[start + i]
      test.kind is :value
        and test.fits(terms, 0)
        and terms.passes(test) == is_in(@sets[i].1, @sets[i].0.word.value_in(terms.subject))
    }

    options = Section(terms.ranges.size, terms.ranges.size + ranges.size)
    terms.ranges.extend(ranges)
    number = u32(number_in(edit terms.scalars, scalar))
    terms.tests.push(Test { kind: :value, depth: 0, scalar: number, options })
  }

  tests = Section(start, terms.tests.size)
  terms.terms.push(Term {
    case: 0,
    tests,
    captures: 0,
    holds: proof_only(terms.all_hold(terms.tests[start..])),
  })

  proof all_are_kept(old terms, terms)
}
