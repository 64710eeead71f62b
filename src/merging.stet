// Makes one test of those that a term has for the same scalar, since a graph can't take two.
//
// Only a sequence's terms have them. Its counts and tags are also fields, and may serve several
// parts.

import ./section { Section }
import ./terms { Range, Term, Terms, Test, all_are_kept, joined, reaching }

// The terms keep their numbers, so a graph of these gives the same answers as one of the originals.
pub fn merged(terms: Terms) -> Terms {
  proved require terms.is_sound()
  claim result.is_sound() and result.cases == terms.cases

  var out = Terms { ..terms, tests: [], terms: [] }
  for number, term in terms.terms {
    invariant out.terms.size == number and out.is_sound() and terms.ranges.is_prefix_of(out.ranges)

    spec before = out
    start = out.tests.size
    tests = merge(terms.tests_of(number), edit out.ranges)
    out.tests.extend(tests)
    out.terms.push(Term {
      ..term,
      tests: Section(start, out.tests.size),
      holds: proof_only(out.all_hold(tests)),
    })

    proof all_are_kept(before, out)
  }

  out
}

fn merge(tests: [Test], edit ranges: List<Range>) -> List<Test> {
  claim (old ranges).is_prefix_of(ranges)
  claim every test in result { is_from(test, tests, ranges) }

  var kept = List<Test>(), positions = Map<u32, Size>()
  for test in tests {
    invariant (old ranges).is_prefix_of(ranges)
      and every each in kept { is_from(each, tests, ranges) }
    invariant every _, position in positions {
      kept.get(position) is some(each) and each.kind is not :choice
    }

    if test.kind is :choice or not positions.has(test.scalar) {
      if test.kind is not :choice { positions[test.scalar] = kept.size }
      kept.push(test)
      continue
    }

    edit earlier = kept[positions[test.scalar]]
    start = ranges.size
    (first, second) = if test.kind is :tag {
      (test.options, earlier.options)
    } else {
      (earlier.options, test.options)
    }

    ranges.append(in_both(first.of(ranges), second.of(ranges)))
    earlier.options = Section(start, ranges.size)
    if test.kind is :tag { earlier.kind = :tag }

    // The rest may be of alternatives that share bits. A branch drops a tag that has no values.
    if start == ranges.size { return [Test { ..earlier, kind: :tag }] }
  }

  kept
}

// Whether a test is one of the originals, or else has the scalar of one and some new ranges.
spec fn is_from(test: Test, originals: [Test], ranges: [Range]) -> Bool {
  originals.has(test)
    or (test.kind is not :choice
      and test.options.start <= test.options.end <= ranges.size
      and any original in originals {
        original.kind is not :choice and original.scalar == test.scalar
      })
}

// Each range that it gives is part of one in `first`, so a tag's constants stay constants.
pub fn in_both(first: [Range], second: [Range]) -> List<Range> {
  var others = joined(second), both = List<Range>()
  for one in first {
    for other in reaching(others, one.low) { both.push(one.overlap(other) else break) }
  }

  both
}
