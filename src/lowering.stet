// Checks patterns against their layout, and turns them into terms.
//
// A pattern leaves its tests and captures on two stacks. At the end of a case, or of a choice in a
// `one_of`, they're taken off as terms.

import ./captures { Capture, Span }
import ./layout { Integer, Layout, Record }
import ./numbering { number_in }
import ./parts { Parts }
import ./pattern { BadPattern, Pattern, PatternProblem }
import ./section { Section }
import ./terms { Range, Scalar, Term, Terms, Test, TestKind, join_from }
import ./word { Word, covering, low_bits, word_size }

part choices

pub type Lowering {
  parts: Parts,
  pub readonly out: Terms,
  tests: List<Test> = [],
  captures: List<Capture> = [],
  closed: List<Term> = [],  // The terms so far of each `one_of` that's being lowered.
  mentions: Int = 0,        // How many `fields` patterns have been met.
}

// The layout has to be valid.
pub fn lower(layout: Layout, cases: [Pattern]) -> Lowering fails BadPattern {
  from layout

  var lowering = Lowering { parts: Parts(layout), out: Terms { record_size: layout.size() } }
  for pattern in cases {
    terms = lowering.terms_for(pattern)
    lowering.out.cases.push(terms)
  }

  lowering
}

pub fn Lowering.terms_for(edit self, pattern: Pattern) -> Section fails BadPattern {
  @add(pattern, 0)
  @close(Mark {})
  @captures.clear()
  @keep_closed(0)
}

// Where a pattern's tests, captures, ranges and terms start.
type Mark { tests: Size = 0, captures: Size = 0, ranges: Size = 0, terms: Size = 0 }

// The path is added as the failure passes up, so that a good pattern never pays for one.
fn Lowering.error(self, problem: PatternProblem) -> BadPattern {
  BadPattern { case: @out.cases.size, path: "", problem }
}

fn inside(name: Str, error: BadPattern) -> BadPattern {
  BadPattern { ..error, path: ".{name}{error.path}" }
}

fn Lowering.add(edit self, pattern: Pattern, part: Size) fails BadPattern {
  layout: read Layout = @parts.parts[part].layout
  match pattern {
    :anything => {}
    :equals(_) | :between(_, _) => {
      :integer(integer) = layout else fail @error(:wrong_kind)
      start = @out.ranges.size
      @add_values(pattern, integer)
      @add_test(:value, part, @integer_scalar(part, integer, 0), start)
    }
    :starts_with(prefix) => {
      :bytes(size) = layout else fail @error(:wrong_kind)
      if prefix.size > size { fail @error(:out_of_range) }
      for at in 0..prefix.size by word_size {
        @out.ranges.push(prefix_range(prefix[at..], size - at))
        @add_test(:value, part, @bytes_scalar(part, at, size), @out.ranges.size - 1)
      }
    }
    :fields(patterns) => {
      if layout is not :record(_) { fail @error(:wrong_kind) }
      @add_fields(patterns, part)
    }
    :alternative(name, contents) => {
      :union(union) = layout else fail @error(:wrong_kind)
      (position, child) = @parts.child(part, name) else fail inside(name, @error(:unknown_name))
      tag = union.tag.encode(union.alternatives[position].tag) else panic("the layout is valid")
      @out.ranges.push(Range { low: tag, high: tag })
      scalar = @integer_scalar(part, union.tag, union.tag_offset)
      @add_test(:tag, part, scalar, @out.ranges.size - 1)
      @add(contents, child) catch e { fail inside(name, e) }
    }
    :one_of(choices) => if not @add_value_set(choices, part) { @add_choices(choices, part) }
    :capture(name, contents) => {
      place = Span { offset: @parts.parts[part].offset, size: layout.size() }
      start = @captures.size
      number = @out.names.position(name) else number_in(edit @out.names, name)
      @captures.push(Capture { name: u32(number), place: :fixed(place) })
      @add(contents, part)
      @check_new_captures(start, start + 1)
    }
  }
}

fn Lowering.add_fields(edit self, patterns: [(Text, Pattern)], part: Size) fails BadPattern {
  @mentions += 1
  (mention, start) = (@mentions, @captures.size)
  for (name, pattern) in patterns {
    {
      (_, child) = @parts.child(part, name) else fail @error(:unknown_name)
      if not @parts.mention(child, mention) { fail @error(:repeated_field) }
      first_new = @captures.size
      @add(pattern, child)
      @check_new_captures(start, first_new)
    } catch e {
      fail inside(name, e)
    }
  }
}

fn Lowering.check_new_captures(self, start: Size, first_new: Size) fails BadPattern {
  for capture in @captures[first_new..] {
    if @captures[start..first_new].any(earlier => earlier.name == capture.name) {
      fail @error(:repeated_capture)
    }
  }
}

// Adds one test for all the choices if they're plain values of one scalar, and says whether it did.
fn Lowering.add_value_set(edit self, choices: [Pattern], part: Size) -> Bool fails BadPattern {
  if choices.is_empty() { return false }
  layout: read Layout = @parts.parts[part].layout
  start = @out.ranges.size
  scalar = match layout {
    :integer(integer) if choices.all(choice => choice is :equals(_) | :between(_, _)) => {
      for choice in choices { @add_values(choice, integer) }
      @integer_scalar(part, integer, 0)
    }
    :bytes(size) => {
      for choice in choices {
        if choice is :starts_with(prefix) and 1 <= prefix.size <= min(size, word_size) {
          @out.ranges.push(prefix_range(prefix, size))
        } else {
          @out.ranges.truncate(start)
          return false
        }
      }

      @bytes_scalar(part, 0, size)
    }
    else => return false
  }

  // Sorting a list of constants takes time, and seldom shortens it.
  if not @out.ranges[start..].all(range => range.is_constant()) {
    join_from(edit @out.ranges, start)
  }

  @add_test(:value, part, scalar, start)
  true
}

inline fn Lowering.add_values(edit self, pattern: Pattern, integer: Integer) fails BadPattern {
  (first, last) = match pattern {
    :equals(value) => (value, value)
    :between(low, high) => (low, high)
    else => panic("only these name values")
  }

  low = integer.encode(first) else fail @error(:out_of_range)
  high = integer.encode(last) else fail @error(:out_of_range)
  if first > last { fail @error(:backward_range) }
  if low <= high {
    @out.ranges.push(Range { low, high })
  } else {
    // In two's complement, a range that crosses zero is at both ends of the unsigned values.
    @out.ranges.push(Range { low: 0, high })
    @out.ranges.push(Range { low, high: low_bits(integer.own_bits().count) })
  }
}

// Read as big-endian, a scalar whose first bytes are fixed is in a range. `room` is how many bytes
// of the field are left.
fn prefix_range(prefix: [u8], room: Size) -> Range {
  if prefix.size >= word_size {
    return Range { low: prefix.load_be64(0), high: prefix.load_be64(0) }
  }

  size = min(word_size, room)
  low = prefix.load_le64_padded().swap_bytes() >> (8 * (word_size - size))
  Range {
    low,
    high: if size > prefix.size { low | low_bits(8 * (size - prefix.size)) } else { low },
  }
}

// Tests a scalar against the ranges from `start` on, unless every value would pass.
fn Lowering.add_test(edit self, kind: TestKind, part: Size, scalar: u32, start: Size) {
  first = @out.ranges[start]
  if first.high - first.low == @out.word(scalar).largest_value() { return }
  options = Section(start, @out.ranges.size)
  @tests.push(Test { kind, depth: @parts.parts[part].depth, scalar, options })
}

fn Lowering.integer_scalar(edit self, part: Size, integer: Integer, at: Size) -> u32 {
  if @parts.parts[part].scalar is some(known) { return known }
  scalar = @scalar(part, integer.word(@out.record_size, @parts.parts[part].offset + at))
  @parts.set_scalar(part, scalar)
  scalar
}

// Every pattern has to cut a field of bytes into the same scalars.
fn Lowering.bytes_scalar(edit self, part: Size, at: Size, field_size: Size) -> u32 {
  if at == 0 and @parts.parts[part].scalar is some(known) { return known }
  size = min(word_size, field_size - at)
  offset = @parts.parts[part].offset + at
  scalar = @scalar(part, covering(@out.record_size, offset, size, :big, low_bits(8 * size)))
  if at == 0 { @parts.set_scalar(part, scalar) }
  scalar
}

fn Lowering.scalar(edit self, part: Size, word: Word) -> u32 {
  u32(number_in(edit @out.scalars, Scalar { word, depth: @parts.parts[part].depth }))
}
