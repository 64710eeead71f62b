// Lowers a `one_of`, and multiplies it out into terms where that doesn't make too many.

part of lowering

// Terms run faster than a choice inside one does. But multiplying them out copies tests, so it's
// only done if several choices have at most `most_combinations`, and if that copies about
// `short_term` tests to each, give or take `spare_tests` in all. Long sets of values may also be
// paid for from the list's spare room.
const most_combinations = 64
const short_term = 16
const spare_tests = 128

// Leaves one test on the stack, and the captures in the order of the first choice.
fn Lowering.add_choices(edit self, choices: [Pattern], part: Size) fails BadPattern {
  proved require @has_part(part), @out.is_sound()
  claim if succeeds {
    @has_added(old self, (old self).matches(:one_of(choices), part))
  }

  (first_term, first_capture) = (@closed.size, @captures.size)
  var is_even = true
  for i, choice in choices {
    invariant @has_closed(old self, any earlier in choices[..i] {
      (old self).matches(earlier, part)
    })

    spec before = self
    spec (had_match, is_match) =
      (any_holds(@closed[first_term..]), (old self).matches(choice, part))
    mark = @mark()
    @add(choice, part)
    if i > 0 and not @align_captures(first_capture, mark.captures) { is_even = false }

    count = @closed.size
    @close(mark, proof_only(before))
    if i > 0 { @captures.truncate(mark.captures) }
    proof closings_combine(old self, before, self, had_match, is_match)
    if count > first_term and @closed.size == count + 1 {
      @merge_last_two(mark, proof_only(old self), proof_only(before))
    }
  }

  if not is_even { fail @error(:uneven_captures) }
  options = @keep_closed(first_term, proof_only(old self))
  @tests.push(Test { kind: :choice, depth: @parts.parts[part].depth, options })
  for position, edit capture in @captures[first_capture..] {
    is_fixed = capture.place is :fixed(_)
      and options.of(@out.terms).all(term => @out.captures_of(term)[position] == capture)
    if not is_fixed { capture.place = :chosen(options, u32(position)) }
  }
}

// Puts the captures from `second` on in the order of those from `first`, or returns false if their
// names differ.
fn Lowering.align_captures(edit self, first: Size, second: Size) -> Bool {
  if @captures.size - second != second - first { return false }
  for i in 0..second - first {
    name = @captures[first + i].name
    distance = @captures[second + i..].find_where(each => each.name == name) else return false
    @captures.swap(second + i, second + i + distance)
  }

  true
}

// Makes one term of two that differ only in the values of one test. The mark is the later one's.
fn Lowering.merge_last_two(
  edit self,
  mark: Mark,
  first: ProofOnly<Lowering>,
  marked: ProofOnly<Lowering>,
) {
  spec wanted = any_holds((old @closed)[first.closed.size..])

  proved require mark.is_of(marked),
    first.closed.size < marked.closed.size,
    @closed.size == marked.closed.size + 1
  proved require marked.has_closed(first, any_holds(marked.closed[first.closed.size..]))
  proved require @extends(marked), @has_closed(first, any_holds(@closed[first.closed.size..]))
  claim @has_closed(first, wanted)

  (earlier, later) = (@closed[@closed.size - 2], @closed[@closed.size - 1])
  if earlier.captures != later.captures { return }
  (tests, others) = (earlier.tests.of(@out.tests), later.tests.of(@out.tests))
  at = only_difference(@out, tests, others) else return
  added = if others.get(at) is some(test) { copy @out.ranges_of(test) } else { [] }
  proof tests_are_kept(
    earlier.tests.within(marked.out.tests),
    marked.out,
    @out,
    marked.out.terms.size,
  )
  prove earlier.tests.within(marked.out.tests) == tests
  prove (earlier.holds or later.holds) == holds_with(marked.out, tests, at, added)

  _ = @closed.pop()
  @out.tests.truncate(mark.out_tests)
  @out.ranges.truncate(mark.out_ranges)
  @out.terms.truncate(mark.out_terms)
  prove @out.extends(marked.out) and @closed == marked.closed
  spec cut = @out
  proof term_is_kept(earlier, marked.out, cut, cut.terms.size, cut.terms.size)
  proof tests_are_kept(earlier.tests.within(marked.out.tests), marked.out, cut, cut.terms.size)
  prove earlier.tests.within(cut.tests) == earlier.tests.within(marked.out.tests)
  prove (earlier.holds or later.holds)
    == holds_with(cut, earlier.tests.within(cut.tests), at, added)
  merged = if at < earlier.tests.size() { widened(edit @out, earlier, at, added) } else { earlier }
  @closed[@closed.size - 1] = merged
  proof extensions_combine(marked.out, cut, @out)
  proof all_are_kept(marked.out, @out)
  proof terms_stay_new(
    marked.closed[first.closed.size..],
    marked.out,
    @out,
    @out.terms.size,
    @out.terms.size,
  )
  prove @closed[first.closed.size..]
    == marked.closed[first.closed.size..marked.closed.size - 1] + [merged]
  prove (old @closed)[first.closed.size..]
    == marked.closed[first.closed.size..marked.closed.size - 1] + [earlier, later]
}

// Returns the position of the one test whose values differ, or the number of tests if none's do.
// Returns none if the two terms can't be merged.
fn only_difference(out: Terms, tests: [Test], others: [Test]) -> Size? {
  claim if result is some(at) { at <= tests.size and are_alike(out, tests, others, at) }

  if tests.size != others.size { return none }
  var difference = tests.size
  for i, test in tests {
    other = others[i]
    if test.kind is :choice or test.kind != other.kind or test.scalar != other.scalar {
      return none
    }

    if out.ranges_of(test) != out.ranges_of(other) {
      if difference < i { return none }
      difference = i
    } else if test.kind is :tag and test.options.size() > 1 {
      return none  // The builder would take the product of two sets of tags for runaway growth.
    }
  }

  difference
}

// Returns a copy of a term in which one test allows some more ranges.
fn widened(edit out: Terms, term: Term, at: Size, added: [Range]) -> Term {
  spec tests = term.tests.within(old out.tests)

  proved require term.is_sound(out, out.terms.size), at < tests.size, tests[at].kind is not :choice
  claim out.extends(old out)
    and out.terms == old out.terms
    and identical(out.scalars, old out.scalars)
  claim result.case == term.case and result.is_sound(out, out.terms.size)
  claim result.holds == holds_with(old out, tests, at, added)

  start = out.tests.size
  out.tests.append(copy term.tests.of(out.tests))
  options = out.tests[start + at].options
  count = options.size() + added.size
  if options.end != out.ranges.size { out.ranges.append(copy options.of(out.ranges)) }
  out.ranges.extend(added)
  out.tests[start + at].options = Section(out.ranges.size - count, out.ranges.size)
  proof tests_are_kept(tests, old out, out, out.terms.size)
  spec test = out.tests[start + at]
  prove out.passes(test) == ((old out).passes(tests[at]) or (old out).allows(tests[at], added))
  Term {
    ..term,
    tests: Section(start, out.tests.size),
    holds: proof_only(out.all_hold(out.tests[start..])),
  }
}

// Gives the closed terms from `start` on their numbers.
fn Lowering.keep_closed(edit self, start: Size, earlier: ProofOnly<Lowering>) -> Section {
  proved require start == earlier.closed.size,
    start <= @closed.size,
    @has_closed(earlier, any_holds(@closed[start..]))
  claim @has_added(earlier, true) and @tests.size == earlier.tests.size
  claim earlier.out.terms.size <= result.start <= result.end == @out.terms.size
  claim are_new(result.within(@out.terms), @out, result.start)
  claim @out.any_holds(result) == any_holds((old @closed)[start..])

  first = @out.terms.size
  spec kept = @closed[start..]
  @out.terms.extend(@closed[start..])
  @closed.truncate(start)
  proof terms_stay_new(kept, old @out, @out, first, first)
  Section(first, @out.terms.size)
}

// Takes the tests since a mark off their stack, and adds the terms that they make to `closed`.
fn Lowering.close(edit self, mark: Mark, marked: ProofOnly<Lowering>) {
  spec tests = (old @tests)[mark.tests..]

  proved require mark.is_of(marked),
    mark.tests <= @tests.size,
    @has_added(marked, @out.all_hold(tests))
  claim @has_closed(marked, (old @out).all_hold(tests))

  var choices = List<Section>(), product = 1
  for i, test in @tests[mark.tests..] {
    invariant choices == choices_in(tests[..i])
    invariant product == product_of(choices)
      or (choices.size > 1
        and product > most_combinations
        and product_of(choices) > most_combinations)

    if test.kind is :choice {
      choices.push(test.options)
      product = min(product, most_combinations + 1) * test.options.size()
    }
  }

  count = @tests.size - mark.tests
  are_few = choices.size == 1 or product <= most_combinations
  if count == 1 and choices is [only] and @has_only_captures_of(only, mark) {
    // The choice's own terms will do, and they were the last to be numbered.
    prove tests[0].kind is :choice and tests[0].options == only
    spec moved = only.within(@out.terms)
    @closed.extend(only.of(@out.terms))
    @out.terms.truncate(only.start)
    proof terms_stay_new(moved, old @out, @out, only.start, only.start)
  } else if choices.size > 0 and (product <= 1 or (are_few and @can_copy(mark, product))) {
    proof some_combination_holds(@out, tests, marked.out.terms.size)
    for combination in 0..product {
      invariant @tests == old @tests and @out.terms == old @out.terms and @out.extends(old @out)
      invariant any_holds(@closed[marked.closed.size..])
        == (others_pass(old @out, tests)
          and any n in 0..combination { combination_holds(@out.terms, choices, n) })

      spec before = self
      proof tests_stay_open(tests, old @out, @out, marked.out.terms.size)
      proof tests_are_kept(tests, old @out, @out, @out.terms.size)
      prove others_pass(@out, tests) == others_pass(old @out, tests)
      @close_combination(mark, choices, combination, proof_only(marked.out.terms.size))
      proof terms_stay_new(
        before.closed[marked.closed.size..],
        before.out,
        @out,
        @out.terms.size,
        @out.terms.size,
      )
      prove @closed[marked.closed.size..]
        == before.closed[marked.closed.size..] + [@closed[@closed.size - 1]]
    }
  } else {
    start = @out.tests.size
    @out.tests.extend(@tests[mark.tests..])
    @close_term(start, mark.captures)
  }

  @tests.truncate(mark.tests)
  proof all_are_kept(old @out, @out)
}

// Whether to multiply the tests since a mark out into this many terms. It pays for that if need be.
fn Lowering.can_copy(edit self, mark: Mark, term_count: Int) -> Bool {
  free = term_count * short_term + spare_tests
  price = @added_cost(mark, term_count, :in_full)
  if price <= free { return true }
  if @added_cost(mark, term_count, :as_one) > free { return false }
  @prices.push(price)
  price <= @highest_price and @out.spare.pay(price)
}

fn Lowering.added_cost(self, mark: Mark, term_count: Int, sets: Sets) -> Int {
  @tests[mark.tests..].sum(test => {
    uses = if test.kind is :choice { term_count / test.options.size() } else { term_count }
    (uses - 1) * @out.cost(test, sets)
  })
}

// The order counts too, since `align_captures` may have changed it.
fn Lowering.has_only_captures_of(self, choice: Section, mark: Mark) -> Bool {
  inner = @out.captures_of(choice.of(@out.terms).first() else return false)
  if inner.size != @captures.size - mark.captures { return false }
  for i, capture in inner {
    if capture.name != @captures[mark.captures + i].name { return false }
  }

  true
}

// Makes the term that takes one option of each choice. The last choice varies fastest, so the first
// combination that holds has the first option that holds of each.
fn Lowering.close_combination(
  edit self,
  mark: Mark,
  choices: [Section],
  combination: Size,
  base: ProofOnly<Int>,
) {
  spec tests = (old @tests)[mark.tests..]

  proved require mark.tests <= @tests.size,
    are_open(tests, @out, base),
    choices == choices_in(tests)
  claim @out.extends(old @out)
    and @closed.size == old @closed.size + 1
    and (old @closed).is_prefix_of(@closed)
  claim is_new(@closed[@closed.size - 1], @out, @out.terms.size)
  claim @closed[@closed.size - 1].holds
    == (others_pass(old @out, tests) and combination_holds(@out.terms, choices, combination))

  picks = options_in(choices, combination, proof_only(@out.terms))
  (first_test, first_capture) = (@out.tests.size, @captures.size)
  var used: Size = 0
  for i, test in @tests[mark.tests..] {
    invariant (old @out.tests).is_prefix_of(@out.tests) and used == choices_in(tests[..i]).size
    invariant (old @out).all_hold(@out.tests[first_test..])
      == (others_pass(old @out, tests[..i])
        and every j in 0..used { is_holding(@out.terms, picks.get(j) else -1) })

    if test.kind is :choice {
      proof choices_come_in_order(tests, i + 1)
      picked = @out.terms[picks[used]]
      prove picked == test.options.within(@out.terms)[picks[used] - test.options.start]
      prove picked.is_sound(old @out, test.options.start)
      @out.tests.append(copy picked.tests.of(@out.tests))
      used += 1
    } else {
      @out.tests.push(test)
    }
  }

  for i in mark.captures..first_capture {
    var capture = @captures[i]
    if capture.place is :chosen(choice, position) and choices.find(choice) is some(which) {
      capture = @out.captures_of(@out.terms[picks[which]])[position]
    }

    @captures.push(capture)
  }

  @close_term(first_test, first_capture)
  @captures.truncate(first_capture)
}

// Returns the term that a combination takes from each choice.
fn options_in(choices: [Section], combination: Size, terms: ProofOnly<List<Term>>) -> List<Int> {
  proved require every choice in choices { choice.start <= choice.end }
  claim result.size == choices.size
    and every i, choice in choices { choice.start <= result[i] < choice.end }
  claim combination_holds(terms, choices, combination)
    == every pick in result { is_holding(terms, pick) }

  var picks = List.filled(choices.size, 0), rest = combination
  for i, choice in reverse choices {
    invariant combination_holds(terms, choices, combination)
      == (combination_holds(terms, choices[..i], rest)
        and every j in i..choices.size { is_holding(terms, picks[j]) })

    picks[i] = choice.start + rest % choice.size()
    rest /= choice.size()
  }

  picks
}

fn Lowering.close_term(edit self, first_test: Size, first_capture: Size) {
  proved require first_test <= @out.tests.size,
    every test in @out.tests[first_test..] { test.fits(@out, @out.terms.size) }
  claim @closed.size == old @closed.size + 1 and (old @closed).is_prefix_of(@closed)
  claim is_new(@closed[@closed.size - 1], @out, @out.terms.size)
  claim @closed[@closed.size - 1].holds == (old @out).all_hold(@out.tests[first_test..])

  list = @out.capture_lists.position(@captures[first_capture..])
    else number_in(edit @out.capture_lists, copy @captures[first_capture..])
  @closed.push(Term {
    case: u32(@out.cases.size),
    tests: Section(first_test, @out.tests.size),
    captures: u32(list),
    holds: proof_only(@out.all_hold(@out.tests[first_test..])),
  })
}
