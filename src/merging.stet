// Makes one test of those that a term has for the same scalar, since a graph can't take two.
//
// Only a sequence's terms have them. Its counts and tags are also fields, and may serve several
// parts.

import ./section { Section }
import ./terms { Range, Term, Terms, Test }

// The terms keep their numbers, so a graph of these gives the same answers as one of the originals.
pub fn merged(terms: Terms) -> Terms {
  var out = Terms { ..terms, tests: [], terms: [] }
  for number, term in terms.terms {
    start = out.tests.size
    tests = merge(terms.tests_of(number), edit out.ranges)
    out.tests.extend(tests)
    out.terms.push(Term {
      ..term,
      tests: Section(start, out.tests.size),
      holds: proof_only(out.all_hold(tests)),
    })
  }

  out
}

fn merge(tests: [Test], edit ranges: List<Range>) -> List<Test> {
  var kept = List<Test>(), positions = Map<u32, Size>()
  for test in tests {
    if test.kind is :choice or not positions.has(test.scalar) {
      if test.kind is not :choice { positions[test.scalar] = kept.size }
      kept.push(test)
      continue
    }

    edit earlier = kept[positions[test.scalar]]
    start = ranges.size
    ranges.append(in_both(earlier.options.of(ranges), test.options.of(ranges)))
    earlier.options = Section(start, ranges.size)
    if test.kind is :tag { earlier.kind = :tag }

    // The rest may be of alternatives that share bits. A branch drops a tag that has no values.
    if start == ranges.size { return [Test { ..earlier, kind: :tag }] }
  }

  kept
}

fn in_both(first: [Range], second: [Range]) -> List<Range> {
  first.flat_map(one => second.filter_map(other => one.overlap(other)))
}
