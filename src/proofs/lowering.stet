// Why a pattern's terms hold just when it matches.

part of lowering

// The integer that a part's first scalar is, and where it is.
spec fn first_integer(part: Part) -> (Integer, Int)? {
  match part.layout {
    :integer(integer) => (integer, part.offset)
    :bytes(size) => (Integer { size: min(size, word_size), order: :big }, part.offset)
    :record(_) | :sequence(_) | :counted(_) | :selected(_) => none
    :union(union) => (union.tag, part.offset + union.tag_offset)
  }
}

spec fn is_read_by(
  integer: Integer,
  at: Int,
  scalars: Set<Scalar>,
  scalar: Int,
  subject: [u8],
) -> Bool {
  0 <= scalar < scalars.size and reads(scalars.key_at(scalar).word, integer, at, subject)
}

spec fn scalars_are_right(parts: [Part], scalars: Set<Scalar>, subject: [u8]) -> Bool {
  every part in parts {
    if part.scalar is some(scalar) {
      first_integer(part) is some((integer, at))
        and is_read_by(integer, at, scalars, scalar, subject)
    }
  }
}

spec fn Lowering.has_part(self, part: Int) -> Bool {
  @parts.parts.get(part) is some(found) and found.layout.fits(found.offset, @out.subject.size)
}

spec fn Lowering.matches(self, pattern: Pattern, part: Int) -> Bool {
  @parts.parts.get(part) is some(found)
    and matches(found.layout, found.offset, pattern, @out.subject)
}

spec fn Lowering.field_matches(self, entry: (Text, Pattern), part: Int) -> Bool {
  @parts.parts.get(part) is some(found)
    and found.layout is :record(record)
    and record.fields.first_where(each => each.name == entry.0) is some(field)
    and matches(field.layout, found.offset + field.offset, entry.1, @out.subject)
}

spec fn Lowering.is_same_as(self, bytes: [u8], at: Int, part: Int) -> Bool {
  @parts.parts.get(part) is some(found)
    and have_same_fields(found.layout, found.offset, @out.subject, at, bytes)
}

spec fn all_are_same(fields: [Field], a_at: Int, a: [u8], b_at: Int, b: [u8]) -> Bool {
  every field in fields {
    have_same_fields(field.layout, a_at + field.offset, a, b_at + field.offset, b)
  }
}

spec fn has_bits(ranges: [Range], bits: Int) -> Bool {
  any range in ranges { range.low <= bits <= range.high }
}

// Whether nothing has been lost but captures.
spec fn Lowering.extends(self, earlier: Lowering) -> Bool {
  @out.extends(earlier.out)
    and @parts.extends(earlier.parts)
    and earlier.tests.is_prefix_of(@tests)
    and earlier.closed.is_prefix_of(@closed)
}

// Whether a term belongs to the case that's being lowered, and only refers to terms before `limit`.
spec fn is_new(term: Term, out: Terms, limit: Int) -> Bool {
  term.case == out.cases.size and term.is_sound(out, limit)
}

spec fn are_new(terms: [Term], out: Terms, limit: Int) -> Bool {
  every term in terms { is_new(term, out, limit) }
}

spec fn any_holds(terms: [Term]) -> Bool {
  any term in terms { term.holds }
}

// Whether a test is fit for the stack. A choice's terms are from `base` on, and could be moved.
spec fn is_open(test: Test, out: Terms, base: Int) -> Bool {
  test.fits(out, out.terms.size)
    and (test.kind is not :choice
      or (base <= test.options.start
        and are_new(test.options.within(out.terms), out, test.options.start)))
}

spec fn are_open(tests: [Test], out: Terms, base: Int) -> Bool {
  every test in tests { is_open(test, out, base) }
}

// Whether all that's new on the stacks is tests, and they pass just if `wanted`.
spec fn Lowering.has_added(self, earlier: Lowering, wanted: Bool) -> Bool {
  @extends(earlier)
    and @out.is_sound()
    and @closed.size == earlier.closed.size
    and are_open(@tests[earlier.tests.size..], @out, earlier.out.terms.size)
    and @out.all_hold(@tests[earlier.tests.size..]) == wanted
}

// Whether all that's new on the stacks is terms, and one holds just if `wanted`.
spec fn Lowering.has_closed(self, earlier: Lowering, wanted: Bool) -> Bool {
  @extends(earlier)
    and @out.is_sound()
    and @tests.size == earlier.tests.size
    and are_new(@closed[earlier.closed.size..], @out, @out.terms.size)
    and any_holds(@closed[earlier.closed.size..]) == wanted
}

proof fn tests_stay_open(tests: [Test], a: Terms, b: Terms, base: Int) {
  require are_open(tests, a, base), b.extends(a)
  claim are_open(tests, b, base) and b.all_hold(tests) == a.all_hold(tests)

  tests_are_kept(tests, a, b, a.terms.size)
  prove every test in tests { is_open(test, b, base) } by {
    if test.kind is :choice {
      terms_stay_new(test.options.within(a.terms), a, b, test.options.start, test.options.start)
    }
  }
}

proof fn terms_stay_new(terms: [Term], a: Terms, b: Terms, limit: Int, new_limit: Int) {
  require are_new(terms, a, limit), b.agrees_with(a, limit), limit <= new_limit
  claim are_new(terms, b, new_limit)

  prove every term in terms { term.is_sound(b, new_limit) } by {
    term_is_kept(term, a, b, limit, new_limit)
  }
}

proof fn additions_combine(a: Lowering, b: Lowering, c: Lowering, first: Bool, second: Bool) {
  require b.has_added(a, first), c.has_added(b, second)
  claim c.has_added(a, first and second)

  tests_stay_open(b.tests[a.tests.size..], b.out, c.out, a.out.terms.size)
}

// Ranges and scalars can be added at any time.
proof fn nothing_is_added(a: Lowering, b: Lowering) {
  require a.out.is_sound(), b.extends(a), b.out.terms.size == a.out.terms.size
  require b.tests.size == a.tests.size, b.closed.size == a.closed.size
  claim b.has_added(a, true)

  all_are_kept(a.out, b.out)
}

spec fn choices_in(tests: [Test]) -> [Section] {
  last = tests.last() else return []
  choices_in(tests[..tests.size - 1]) + if last.kind is :choice { [last.options] } else { [] }
}

proof fn choices_come_in_order(tests: [Test], count: Int) {
  require 0 <= count <= tests.size
  claim choices_in(tests[..count]).is_prefix_of(choices_in(tests))

  if count < tests.size { choices_come_in_order(tests[..tests.size - 1], count) }
}

spec fn others_pass(out: Terms, tests: [Test]) -> Bool {
  every test in tests { test.kind is :choice or out.passes(test) }
}

proof fn choices_hold_apart(out: Terms, tests: [Test]) {
  claim out.all_hold(tests)
    == (others_pass(out, tests) and every choice in choices_in(tests) { out.any_holds(choice) })

  if tests.size > 0 { choices_hold_apart(out, tests[..tests.size - 1]) }
}

spec fn product_of(choices: [Section]) -> Int {
  claim result >= 0

  last = choices.last() else return 1
  product_of(choices[..choices.size - 1]) * max(last.size(), 0)
}

spec fn combination_holds(terms: [Term], choices: [Section], combination: Int) -> Bool {
  last = choices.last() else return true
  last.size() > 0
    and combination >= 0
    and terms.get(last.start + combination % last.size()) is some(term)
    and term.holds
    and combination_holds(terms, choices[..choices.size - 1], combination / last.size())
}

spec fn holding_combination(terms: [Term], choices: [Section]) -> Int {
  claim if every choice in choices { any_holds(choice.within(terms)) } {
    0 <= result < product_of(choices) and combination_holds(terms, choices, result)
  }

  last = choices.last() else return 0
  rest = holding_combination(terms, choices[..choices.size - 1])
  pick = last.within(terms).find_where(term => term.holds) else return 0
  prove rest < 0
    or ((rest * last.size() + pick) % last.size() == pick
      and (rest * last.size() + pick) / last.size() == rest)
  rest * last.size() + pick
}

proof fn a_combination_is_enough(terms: [Term], choices: [Section], combination: Int) {
  require combination_holds(terms, choices, combination),
    every choice in choices { choice.end <= terms.size }
  claim every choice in choices { any_holds(choice.within(terms)) }

  if choices.last() is some(last) {
    a_combination_is_enough(terms, choices[..choices.size - 1], combination / last.size())
  }
}

proof fn some_combination_holds(out: Terms, tests: [Test], base: Int) {
  spec choices = choices_in(tests)

  require are_open(tests, out, base)

  claim out.all_hold(tests)
    == (others_pass(out, tests)
      and any n in 0..product_of(choices) { combination_holds(out.terms, choices, n) })

  choices_hold_apart(out, tests)
  choices_are_tests(tests)
  prove every n in 0..product_of(choices) {
    if combination_holds(out.terms, choices, n) {
      every choice in choices { out.any_holds(choice) }
    }
  } by {
    a_combination_is_enough(out.terms, choices, n)
  }

  if out.all_hold(tests) {
    prove combination_holds(out.terms, choices, holding_combination(out.terms, choices))
  }
}

proof fn choices_are_tests(tests: [Test]) {
  claim every choice in choices_in(tests) {
    any test in tests { test.kind is :choice and test.options == choice }
  }

  if tests.size > 0 { choices_are_tests(tests[..tests.size - 1]) }
}

// The bytes that start with a prefix are a range of big-endian numbers.
proof fn prefix_is_a_range(prefix: [u8], bytes: [u8]) {
  spec unit = 1 << (8 * (bytes.size - prefix.size))

  require prefix.size <= bytes.size <= 8

  claim prefix.is_prefix_of(bytes)
    == (big_endian(prefix) * unit <= big_endian(bytes) < (big_endian(prefix) + 1) * unit)

  (start, rest) = (bytes[..prefix.size], bytes[prefix.size..])
  big_endian_join(start, rest)
  big_endian_order(prefix, start)
  prove pow256(rest.size) == unit
}

spec fn is_holding(terms: [Term], number: Int) -> Bool {
  terms.get(number) is some(term) and term.holds
}

spec fn Mark.is_of(self, lowering: Lowering) -> Bool {
  @tests == lowering.tests.size
    and @out_ranges == lowering.out.ranges.size
    and @out_tests == lowering.out.tests.size
    and @out_terms == lowering.out.terms.size
}

proof fn closings_combine(a: Lowering, b: Lowering, c: Lowering, first: Bool, second: Bool) {
  require b.has_closed(a, first), c.has_closed(b, second)
  claim c.has_closed(a, first or second)

  terms_stay_new(b.closed[a.closed.size..], b.out, c.out, b.out.terms.size, c.out.terms.size)
}

// Whether two terms' tests are of the same scalars, and have the same ranges but for one.
spec fn are_alike(out: Terms, tests: [Test], others: [Test], except: Int) -> Bool {
  tests.size == others.size and every i, test in tests {
    test.kind is not :choice
      and test.kind == others[i].kind
      and test.scalar == others[i].scalar
      and (i == except or test.options.within(out.ranges) == others[i].options.within(out.ranges))
  }
}

// Whether some tests would all hold if one of them allowed more ranges.
spec fn holds_with(out: Terms, tests: [Test], at: Int, added: [Range]) -> Bool {
  every i, test in tests { out.holds(test) or (i == at and out.allows(test, added)) }
}
