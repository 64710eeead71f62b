// Checks patterns against their layout, and turns them into terms.
//
// A pattern leaves its tests and captures on two stacks. At the end of a case, or of a choice in a
// `one_of`, they're taken off as terms.

import ./captures { Capture, Span }
import ./decoding { decode_integer }
import ./layout { Field, Integer, Layout, Record, Union, reads, word_is_big_endian }
import ./meaning { bits_at, have_same_fields, integer_at, limit_of, matches, value_of }
import ./numbering { number_in }
import ./parts { Part, Parts }
import ./pattern { BadPattern, Pattern, PatternProblem }
import ./section { Section }
import ./spare { Spare }
import ./terms {
  Range, Scalar, Sets, Term, Terms, Test, TestKind, all_are_kept, extensions_combine, is_in,
  join_from, term_is_kept, tests_are_kept,
}
import ./word { low_bits, padded, word_size }

part choices, samples, proofs/lowering

pub type Lowering {
  parts: Parts,
  pub readonly out: Terms,
  tests: List<Test> = [],
  captures: List<Capture> = [],
  closed: List<Term> = [],  // The terms so far of each `one_of` that's being lowered.
  mentions: Int = 0,        // How many `fields` patterns have been met.
  highest_price: Int,       // The most that's paid to copy one pattern's long sets.
  prices: List<Int> = [],   // What that would cost for each pattern that has them.
}
  claim scalars_are_right(@parts.parts, @out.scalars, @out.subject)

pub spec fn Lowering.is_ready(self) -> Bool {
  @has_part(0) and @out.is_sound() and @tests.is_empty() and @closed.is_empty()
}

// Whether the cases' terms are in order, and one of each holds just if its pattern matches.
pub spec fn stand_for(terms: Terms, layout: Layout, cases: [Pattern]) -> Bool {
  terms.cases.size == cases.size and every case, own in terms.cases {
    own.start <= own.end <= terms.terms.size
      and (every earlier in 0..case { terms.cases[earlier].end <= own.start })
      and (every term in own.within(terms.terms) { term.case == case })
      and terms.any_holds(own) == matches(layout, 0, cases[case], terms.subject)
  }
}

pub fn no_record() -> ProofOnly<List<u8>> { proof_only([]) }

pub fn lower(
  layout: Layout,
  cases: [Pattern],
  record: ProofOnly<List<u8>> = no_record(),
) -> Lowering fails BadPattern {
  from layout
  proved require layout.is_valid()
  claim if succeeds {
    result.is_ready()
      and result.out.subject == padded(record, layout.size())
      and stand_for(result.out, layout, cases)
  }

  // What's worth copying depends on the whole list, so one with long sets may be lowered twice.
  var thrifty = lower_at(0, Spare(0, 0), layout, cases, record)
  constants = thrifty.out.ranges.count(range => range.is_constant())
  spare = Spare(constants, thrifty.out.ranges.size - constants)
  thrifty.out.spare = spare
  highest_price = spare.highest_price(thrifty.prices) else return thrifty
  lower_at(highest_price, spare, layout, cases, record)
}

fn lower_at(
  highest_price: Int,
  spare: Spare,
  layout: Layout,
  cases: [Pattern],
  record: ProofOnly<List<u8>>,
) -> Lowering fails BadPattern {
  from layout
  proved require layout.is_valid()
  claim if succeeds {
    result.is_ready()
      and result.out.subject == padded(record, layout.size())
      and stand_for(result.out, layout, cases)
  }

  subject: ProofOnly<List<u8>> = proof_only(padded(record, layout.size()))
  var lowering = Lowering {
    parts: Parts(layout),
    out: Terms { record_size: layout.size(), subject, spare },
    highest_price,
  }

  for i, pattern in cases {
    // A case's terms are never touched again, so they go on standing for its pattern.
    invariant lowering.is_ready() and stand_for(lowering.out, layout, cases[..i])

    terms = lowering.terms_for(pattern)
    lowering.out.cases.push(terms)
  }

  lowering
}

pub fn Lowering.terms_for(edit self, pattern: Pattern) -> Section fails BadPattern {
  proved require @is_ready()
  claim if succeeds { @is_ready() and @extends(old self) }
  claim if succeeds {
    old @out.terms.size <= result.start <= result.end <= @out.terms.size
      and (every term in result.within(@out.terms) { term.case == @out.cases.size })
      and @out.any_holds(result) == (old self).matches(pattern, 0)
  }

  mark = @mark()
  @add(pattern, 0)
  @close(mark, proof_only(old self))
  @captures.clear()
  @keep_closed(0, proof_only(old self))
}

// Returns about what it costs to lower a pattern that names every part, and to go through the terms
// and a record.
pub fn Lowering.steps_per_pass(self) -> Int {
  100 * @parts.parts.size
    + 20 * @out.terms.size
    + 4 * (@out.tests.size + @out.ranges.size)
    + @out.record_size / 8
}

// Where a pattern's tests and captures start on their stacks, and how much had been put out.
type Mark { tests: Size, captures: Size, out_ranges: Size, out_tests: Size, out_terms: Size }

fn Lowering.mark(self) -> Mark {
  Mark {
    tests: @tests.size,
    captures: @captures.size,
    out_ranges: @out.ranges.size,
    out_tests: @out.tests.size,
    out_terms: @out.terms.size,
  }
}

// The path is added as the failure passes up, so that a good pattern never pays for one.
fn Lowering.error(self, problem: PatternProblem) -> BadPattern {
  BadPattern { case: @out.cases.size, path: "", problem }
}

pub fn inside(name: Str, error: BadPattern) -> BadPattern {
  BadPattern { ..error, path: ".{name}{error.path}" }
}

fn Lowering.add(edit self, pattern: Pattern, part: Size) fails BadPattern {
  proved require @has_part(part), @out.is_sound()
  claim if succeeds { @has_added(old self, (old self).matches(pattern, part)) }

  layout: read Layout = @parts.parts[part].layout
  match pattern {
    :anything => {}
    :equals(_) | :between(_, _) => {
      :integer(integer) = layout else fail @error(:wrong_kind)
      start = @out.ranges.size
      @add_values(pattern, integer, proof_only(@parts.parts[part].offset))
      @add_test(:value, part, @integer_scalar(part, integer, 0), start, proof_only(old self))
    }
    :starts_with(prefix) => {
      :bytes(size) = layout else fail @error(:wrong_kind)
      if prefix.size > size { fail @error(:out_of_range) }
      @add_prefix(prefix, part, size)
    }
    :same_as(bytes) => {
      if bytes.size != layout.size() { fail @error(:wrong_size) }
      @add_same_as(bytes, 0, part)
    }
    :fields(patterns) => {
      if layout is not :record(_) { fail @error(:wrong_kind) }
      @add_fields(patterns, part)
    }
    :alternative(name, contents) => {
      :union(union) = layout else fail @error(:wrong_kind)
      child = @add_tag(union, name, part, proof_only(contents))
      spec tagged = self
      @add(contents, child) catch e { fail inside(name, e) }
      proof additions_combine(
        old self,
        tagged,
        self,
        tagged.out.all_hold(tagged.tests[old @tests.size..]),
        tagged.matches(contents, child),
      )
    }
    :one_of(choices) => if not @add_value_set(choices, part) { @add_choices(choices, part) }
    :capture(name, contents) => {
      place = Span { offset: @parts.parts[part].offset, size: layout.size() }
      start = @captures.size
      number = @out.names.position(name) else number_in(edit @out.names, name)
      @captures.push(Capture { name: u32(number), place: :fixed(place) })
      @add(contents, part)
      @check_new_captures(start, start + 1)
    }
  }
}

fn Lowering.add_prefix(edit self, prefix: [u8], part: Size, size: Size) {
  spec bytes = old @out.subject[@parts.parts[part].offset..]

  proved require @has_part(part), @out.is_sound(), prefix.size <= size
  proved require @parts.parts[part].layout is :bytes(own) and own == size
  claim @has_added(old self, prefix.is_prefix_of(bytes))

  var at: Size = 0
  while at < prefix.size {
    invariant @has_added(old self, prefix[..min(at, prefix.size)].is_prefix_of(bytes))

    spec before = self
    spec (own, wanted) =
      (bytes[at..min(at + word_size, size)], prefix[at..min(at + word_size, prefix.size)])
    start = @out.ranges.size
    @out.ranges.push(prefix_range(prefix[at..], size - at, proof_only(own)))
    @add_test(:value, part, @bytes_scalar(part, at, size), start, proof_only(before))
    proof additions_combine(
      old self,
      before,
      self,
      prefix[..at].is_prefix_of(bytes),
      wanted.is_prefix_of(own),
    )
    at += word_size
  }
}

// Returns the alternative's number as a part.
inline fn Lowering.add_tag(
  edit self,
  union: Union,
  name: Str,
  part: Size,
  contents: ProofOnly<Pattern>,
) -> Size fails BadPattern {
  proved require @has_part(part), @out.is_sound()
  proved require @parts.parts[part].layout is :union(own) and identical(own, union)
  claim if succeeds {
    passes = @out.all_hold(@tests[min(old @tests.size, @tests.size)..])
    @has_added(old self, passes)
      and @has_part(result)
      and (old self).matches(:alternative(name, contents), part)
        == (passes and @matches(contents, result))
  }

  (position, child) = @parts.child(part, name) else fail inside(name, @error(:unknown_name))
  tag = union.tag.encode(union.alternatives[position].tag) else panic("the layout is valid")
  start = @out.ranges.size
  @out.ranges.push(Range { low: tag, high: tag })
  scalar = @integer_scalar(part, union.tag, union.tag_offset)
  spec is_active = @out.value_of(scalar) == tag
  prove (old self).matches(:alternative(name, contents), part)
    == (is_active and @matches(contents, child))
  @add_test(:tag, part, scalar, start, proof_only(old self))
  child
}

fn Lowering.add_fields(edit self, patterns: [(Text, Pattern)], part: Size) fails BadPattern {
  proved require @has_part(part), @out.is_sound(), @parts.parts[part].layout is :record(_)
  claim if succeeds {
    @has_added(old self, every entry in patterns { (old self).field_matches(entry, part) })
  }

  @mentions += 1
  (mention, start) = (@mentions, @captures.size)
  for i, (name, pattern) in patterns {
    invariant @has_added(old self, every entry in patterns[..i] {
      (old self).field_matches(entry, part)
    })

    {
      spec before = self
      (_, child) = @parts.child(part, name) else fail @error(:unknown_name)
      if not @parts.mention(child, mention) { fail @error(:repeated_field) }
      first_new = @captures.size
      spec is_match = (old self).field_matches(patterns[i], part)
      prove @has_part(child) and @matches(pattern, child) == is_match
      @add(pattern, child)
      proof additions_combine(
        old self,
        before,
        self,
        every entry in patterns[..i] { (old self).field_matches(entry, part) },
        is_match,
      )
      @check_new_captures(start, first_new)
    } catch e {
      fail inside(name, e)
    }
  }
}

fn Lowering.check_new_captures(self, start: Size, first_new: Size) fails BadPattern {
  for capture in @captures[first_new..] {
    if @captures[start..first_new].any(earlier => earlier.name == capture.name) {
      fail @error(:repeated_capture)
    }
  }
}

// Adds one test for all the choices if they're plain values of one scalar, and says whether it did.
fn Lowering.add_value_set(edit self, choices: [Pattern], part: Size) -> Bool fails BadPattern {
  proved require @has_part(part), @out.is_sound()
  claim if succeeds {
    if result {
      @has_added(old self, (old self).matches(:one_of(choices), part))
    } else {
      identical(self, old self)
    }
  }

  if choices.is_empty() { return false }
  layout: read Layout = @parts.parts[part].layout
  start = @out.ranges.size
  spec at = @parts.parts[part].offset
  scalar = match layout {
    :integer(integer)
        if choices.all(choice => choice is :equals(_) | :between(_, _) | :same_as(_)) => {
      for i, choice in choices {
        invariant has_bits(@out.ranges[start..], bits_at(integer, at, @out.subject))
          == any earlier in choices[..i] { matches(layout, at, earlier, @out.subject) }

        @add_values(choice, integer, proof_only(at))
      }

      @integer_scalar(part, integer, 0)
    }
    :bytes(size) if choices.all(choice => is_short_prefix(choice, size)) => {
      spec own = @out.subject[at..at + min(size, word_size)]
      for i, choice in choices {
        invariant has_bits(@out.ranges[start..], big_endian(own))
          == any earlier in choices[..i] { matches(layout, at, earlier, @out.subject) }

        :starts_with(prefix) | :same_as(prefix) = choice else panic("they're all prefixes")
        @out.ranges.push(prefix_range(prefix, size, proof_only(own)))
      }

      @bytes_scalar(part, 0, size)
    }
    else => return false
  }

  // Sorting a list of constants takes time, and seldom shortens it.
  if not @out.ranges[start..].all(range => range.is_constant()) {
    join_from(edit @out.ranges, start)
  }

  @add_test(:value, part, scalar, start, proof_only(old self))
  true
}

// Whether a pattern suits a field of this many bytes, and tests just its first scalar.
fn is_short_prefix(pattern: Pattern, size: Size) -> Bool {
  match pattern {
    :starts_with(prefix) => 1 <= prefix.size <= min(size, word_size)
    :same_as(bytes) => bytes.size == size and 1 <= size <= word_size
    else => false
  }
}

inline fn Lowering.add_values(edit self, pattern: Pattern, integer: Integer, at: ProofOnly<Int>)
    fails BadPattern {
  claim (old @out.ranges).is_prefix_of(@out.ranges)
  claim if succeeds {
    has_bits(@out.ranges[old @out.ranges.size..], bits_at(integer, at, @out.subject))
      == matches(:integer(integer), at, pattern, @out.subject)
  }

  (first, last) = match pattern {
    :equals(value) => (value, value)
    :between(low, high) => (low, high)
    :same_as(bytes) => {
      if bytes.size != integer.size { fail @error(:wrong_size) }
      value = decode_integer(integer, 0, bytes)
      (value, value)
    }
    else => panic("only these name values")
  }

  low = integer.encode(first) else fail @error(:out_of_range)
  high = integer.encode(last) else fail @error(:out_of_range)
  if first > last { fail @error(:backward_range) }
  if low <= high {
    @out.ranges.push(Range { low, high })
  } else {
    // In two's complement, a range that crosses zero is at both ends of the unsigned values.
    @out.ranges.push(Range { low: 0, high })
    @out.ranges.push(Range { low, high: low_bits(integer.own_bits().count) })
  }
}

// Read as big-endian, a scalar whose first bytes are fixed is in a range. `room` is how many bytes
// of the field are left, and `bytes` are the subject's.
fn prefix_range(prefix: [u8], room: Size, bytes: ProofOnly<List<u8>>) -> Range {
  proved require 1 <= prefix.size <= room, bytes.size == min(room, word_size)
  claim (result.low <= big_endian(bytes) <= result.high)
    == prefix[..min(prefix.size, word_size)].is_prefix_of(bytes)

  fixed = prefix.first_items(word_size)
  word = fixed.load_le64_padded()
  value = word.swap_bytes() >> (8 * (word_size - fixed.size))
  proof word_is_big_endian(word.swap_bytes(), word_size - fixed.size, fixed)
  prove value == big_endian(fixed)
  proof prefix_is_a_range(fixed, bytes)
  unit = u64(1) << (8 * (min(word_size, room) - fixed.size))
  Range { low: value * unit, high: value * unit + (unit - 1) }
}

// Tests a scalar against the ranges from `start` on, unless every value would pass.
fn Lowering.add_test(
  edit self,
  kind: TestKind,
  part: Size,
  scalar: u32,
  start: Size,
  earlier: ProofOnly<Lowering>,
) {
  proved require earlier.out.is_sound(),
    @extends(earlier),
    @out.terms.size == earlier.out.terms.size
  proved require @tests.size == earlier.tests.size, @closed.size == earlier.closed.size
  proved require start <= @out.ranges.size, scalar < @out.scalars.size
  proved require kind is :value
    or (kind is :tag and every range in @out.ranges[start..] { range.is_constant() })
  claim @has_added(earlier, is_in(@out.ranges[start..], @out.value_of(scalar)))

  proof nothing_is_added(earlier, self)
  first = @out.ranges[start]
  if first.low == 0 and first.high == @out.word(scalar).largest_value() { return }
  options = Section(start, @out.ranges.size)
  @tests.push(Test { kind, depth: @parts.parts[part].depth, scalar, options })
}

fn Lowering.integer_scalar(edit self, part: Size, integer: Integer, at: Size) -> u32 {
  spec offset = old @parts.parts[part].offset + at

  proved require @has_part(part), first_integer(@parts.parts[part]) == (integer, offset)
  proved require integer.is_valid(), offset + integer.size <= @out.subject.size
  claim @extends(old self) and is_read_by(integer, offset, @out.scalars, result, @out.subject)

  if @parts.parts[part].scalar is some(known) { return known }
  scalar = @scalar(part, integer, at)
  @parts.set_scalar(part, scalar)
  scalar
}

// Every pattern has to cut a field of bytes into the same scalars.
fn Lowering.bytes_scalar(edit self, part: Size, at: Size, field_size: Size) -> u32 {
  spec offset = old @parts.parts[part].offset

  proved require @has_part(part), at < field_size
  proved require @parts.parts[part].layout is :bytes(size) and size == field_size
  claim @extends(old self) and result < @out.scalars.size
  claim @out.value_of(result)
    == big_endian(@out.subject[offset + at..offset + min(at + word_size, field_size)])

  integer = Integer { size: min(word_size, field_size - at), order: :big }
  prove pow256(integer.size) == limit_of(integer)
  if at == 0 { @integer_scalar(part, integer, 0) } else { @scalar(part, integer, at) }
}

fn Lowering.scalar(edit self, part: Size, integer: Integer, at: Size) -> u32 {
  spec offset = old @parts.parts[part].offset + at

  proved require part < @parts.parts.size,
    integer.is_valid(),
    offset + integer.size <= @out.subject.size
  claim @extends(old self) and is_read_by(integer, offset, @out.scalars, result, @out.subject)

  word = integer.word(@out.record_size, @parts.parts[part].offset + at, @out.subject)
  u32(number_in(edit @out.scalars, Scalar { word, depth: @parts.parts[part].depth }))
}
