// Lowers a `one_of`, and multiplies it out into terms where that doesn't make too many.

part of lowering

// Terms run faster than a choice inside one does. But multiplying them out copies tests, so it's
// only done if several choices make at most `most_terms`, and if that copies about `short_term`
// tests to each, give or take `spare_tests` in all.
const most_terms = 64
const short_term = 16
const spare_tests = 128

// Leaves one test on the stack, and the captures in the order of the first choice.
fn Lowering.add_choices(edit self, choices: [Pattern], part: Size) fails BadPattern {
  (first_term, first_capture) = (@closed.size, @captures.size)
  var is_even = true
  for i, choice in choices {
    mark = Mark {
      tests: @tests.size,
      captures: @captures.size,
      ranges: @out.ranges.size,
      terms: @out.terms.size,
    }

    @add(choice, part)
    if i > 0 and not @align_captures(first_capture, mark.captures) { is_even = false }

    count = @closed.size
    @close(mark)
    if i > 0 { @captures.truncate(mark.captures) }
    if count > first_term and @closed.size == count + 1 { @merge_last_two(mark) }
  }

  if not is_even { fail @error(:uneven_captures) }
  options = @keep_closed(first_term)
  @tests.push(Test { kind: :choice, depth: @parts.parts[part].depth, options })
  for position, edit capture in @captures[first_capture..] {
    is_fixed = capture.place is :fixed(_)
      and options.of(@out.terms).all(term => @out.captures_of(term)[position] == capture)
    if not is_fixed { capture.place = :chosen(options, u32(position)) }
  }
}

// Puts the captures from `second` on in the order of those from `first`, or returns false if their
// names differ.
fn Lowering.align_captures(edit self, first: Size, second: Size) -> Bool {
  if @captures.size - second != second - first { return false }
  for i in 0..second - first {
    name = @captures[first + i].name
    distance = @captures[second + i..].find_where(each => each.name == name) else return false
    @captures.swap(second + i, second + i + distance)
  }

  true
}

// Makes one term of two that differ only in the values of one test. The mark is the later one's.
fn Lowering.merge_last_two(edit self, mark: Mark) {
  (earlier, later) = (@closed[@closed.size - 2], @closed[@closed.size - 1])
  if earlier.captures != later.captures or earlier.tests.size() != later.tests.size() { return }
  var difference: Int? = none
  for i, test in earlier.tests.of(@out.tests) {
    other = @out.tests[later.tests.start + i]
    if test.kind is :choice or test.kind != other.kind or test.scalar != other.scalar { return }
    if @out.ranges_of(test) != @out.ranges_of(other) {
      if difference is not none { return }
      difference = i
    } else if test.kind is :tag and test.options.size() > 1 {
      return  // The builder would take the product of two sets of tags for runaway growth.
    }
  }

  var added = List<Range>()
  if difference is some(i) {
    added.extend(@out.ranges_of(@out.tests[later.tests.start + i]))
  }

  _ = @closed.pop()
  @out.tests.truncate(later.tests.start)
  @out.ranges.truncate(mark.ranges)
  @out.terms.truncate(mark.terms)

  edit options = @out.tests[earlier.tests.start + (difference else return)].options
  count = options.size() + added.size
  if options.end != mark.ranges { @out.ranges.append(copy options.of(@out.ranges)) }
  @out.ranges.append(added)
  options = Section(@out.ranges.size - count, @out.ranges.size)
}

// Gives the closed terms from `start` on their numbers.
fn Lowering.keep_closed(edit self, start: Size) -> Section {
  first = @out.terms.size
  @out.terms.extend(@closed[start..])
  @closed.truncate(start)
  Section(first, @out.terms.size)
}

// Takes the tests since a mark off their stack, and adds the terms that they make to `closed`.
fn Lowering.close(edit self, mark: Mark) {
  var choices = List<Section>(), product = 1
  for test in @tests[mark.tests..] {
    if test.kind is :choice {
      choices.push(test.options)
      product = min(product, most_terms + 1) * test.options.size()
    }
  }

  count = @tests.size - mark.tests
  is_small =
    (choices.size == 1 or product <= most_terms) and product * (count - short_term) <= spare_tests
  if count == 1 and choices is [only] and @has_only_captures_of(only, mark) {
    // The choice's own terms will do, and they were the last to be numbered.
    @closed.extend(only.of(@out.terms))
    @out.terms.truncate(only.start)
  } else if choices.size > 0 and (is_small or product <= 1) {
    for combination in 0..product { @close_combination(mark, choices, combination) }
  } else {
    start = @out.tests.size
    @out.tests.extend(@tests[mark.tests..])
    @close_term(start, mark.captures)
  }

  @tests.truncate(mark.tests)
}

// The order counts too, since `align_captures` may have changed it.
fn Lowering.has_only_captures_of(self, choice: Section, mark: Mark) -> Bool {
  inner = @out.captures_of(choice.of(@out.terms).first() else return false)
  if inner.size != @captures.size - mark.captures { return false }
  for i, capture in inner {
    if capture.name != @captures[mark.captures + i].name { return false }
  }

  true
}

// Makes the term that takes one option of each choice. The last choice varies fastest, so the first
// combination that holds has the first option that holds of each.
fn Lowering.close_combination(edit self, mark: Mark, choices: [Section], combination: Int) {
  var picks = List.filled(choices.size, 0), rest = combination
  for i, choice in reverse choices {
    picks[i] = choice.start + rest % choice.size()
    rest /= choice.size()
  }

  (first_test, first_capture) = (@out.tests.size, @captures.size)
  var used = 0
  for test in @tests[mark.tests..] {
    if test.kind is :choice {
      picked = @out.terms[picks[used]].tests
      for i in picked.start..picked.end { @out.tests.push(@out.tests[i]) }
      used += 1
    } else {
      @out.tests.push(test)
    }
  }

  for i in mark.captures..first_capture {
    var capture = @captures[i]
    if capture.place is :chosen(choice, position) and choices.find(choice) is some(which) {
      capture = @out.captures_of(@out.terms[picks[which]])[position]
    }

    @captures.push(capture)
  }

  @close_term(first_test, first_capture)
  @captures.truncate(first_capture)
}

fn Lowering.close_term(edit self, first_test: Size, first_capture: Size) {
  list = @out.capture_lists.position(@captures[first_capture..])
    else number_in(edit @out.capture_lists, copy @captures[first_capture..])
  tests = Section(first_test, @out.tests.size)
  @closed.push(Term { case: u32(@out.cases.size), tests, captures: u32(list) })
}
