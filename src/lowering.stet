// Checks a pattern against its layout, and turns it into a condition on scalars, and places to
// capture.

import ./captures { Captures, Place }
import ./condition { Check, Condition, Conditions, yes }
import ./numbering { number_in }
import ./pattern { BadPattern, Pattern, PatternProblem }
import ./shape { Number, Scalar, Shape }
import ./word { covering, low_bits, word_size }

pub data Lowered { condition: Condition, captures: Captures = Map() }

// `choices` has the conditions of each `one_of` that some capture's place depends on.
pub data Lowering {
  conditions: Conditions = Conditions.new(),
  choices: Set<List<Condition>> = Set(),
}

pub fn Lowering.lower(edit self, case: Size, pattern: Pattern, root: Shape) -> Lowered {
  @part(pattern, root, Site { record_size: root.span.size, case, path: "" })
}

// Which part of which pattern is being lowered.
type Site { record_size: Size, case: Size, path: Text }

fn Site.inner(self, name: Str) -> Site { Site { ..self, path: "{@path}.{name}" } }

fn Site.error(self, problem: PatternProblem) -> BadPattern {
  BadPattern { case: @case, path: @path, problem }
}

fn Lowering.part(edit self, pattern: Pattern, shape: Shape, site: Site) -> Lowered
    fails BadPattern {
  match pattern {
    :anything => Lowered { condition: yes }
    :equals(value) => Lowered {
      condition: lower_range(edit @conditions, value, value, shape, site),
    }
    :between(low, high) => Lowered {
      condition: lower_range(edit @conditions, low, high, shape, site),
    }
    :starts_with(prefix) => Lowered {
      condition: lower_prefix(edit @conditions, prefix, shape, site),
    }
    :fields(patterns) => @fields(patterns, shape, site)
    :alternative(name, contents) => {
      :union(scalar, arms) = shape.form else fail site.error(:wrong_kind)
      arm = arms.get(name) else fail site.inner(name).error(:unknown_name)
      inner = @part(contents, arm.shape, site.inner(name))
      check = Check { scalar, low: arm.tag, high: arm.tag, then: inner.condition }
      Lowered { ..inner, condition: @conditions.check(check) }
    }
    :one_of(choices) => @one_of(choices, shape, site)
    :capture(name, contents) => {
      inner = @part(contents, shape, site)
      var captures = Captures()
      captures[name] = :fixed(shape.span)
      add_captures(edit captures, inner.captures, site)
      Lowered { condition: inner.condition, captures }
    }
  }
}

fn lower_range(
  edit conditions: Conditions,
  first: i128,
  last: i128,
  shape: Shape,
  site: Site,
) -> Condition {
  :number(number) = shape.form else fail site.error(:wrong_kind)
  low = number.encode(first) else fail site.error(:out_of_range)
  high = number.encode(last) else fail site.error(:out_of_range)
  if first > last { fail site.error(:backward_range) }
  scalar = number.scalar
  if low <= high { return conditions.check(Check { scalar, low, high }) }

  // In two's complement, a range that crosses zero is at both ends of the unsigned values.
  negative = conditions.check(Check { scalar, low, high: scalar.word.largest_value() })
  others = conditions.check(Check { scalar, low: 0, high })
  conditions.any_of([negative, others])
}

fn lower_prefix(edit conditions: Conditions, prefix: [u8], shape: Shape, site: Site) -> Condition {
  if shape.form is not :bytes { fail site.error(:wrong_kind) }
  if prefix.size > shape.span.size { fail site.error(:out_of_range) }

  // Every pattern has to cut the field into the same scalars. Read as big-endian, a scalar whose
  // first bytes are fixed is in a range.
  var parts = List<Condition>()
  for start in 0..prefix.size by word_size {
    size = min(word_size, shape.span.size - start)
    word = covering(site.record_size, shape.span.offset + start, size, :big, low_bits(8 * size))
    low = prefix[start..].load_le64_padded().swap_bytes() >> (8 * (word_size - size))
    free_bytes = start + size - prefix.size
    high = if free_bytes > 0 { low | low_bits(8 * free_bytes) } else { low }
    parts.push(conditions.check(Check { scalar: Scalar { word, depth: shape.depth }, low, high }))
  }

  conditions.all_of(parts)
}

fn Lowering.fields(edit self, patterns: [(Text, Pattern)], shape: Shape, site: Site) -> Lowered
    fails BadPattern {
  :record(fields) = shape.form else fail site.error(:wrong_kind)
  var parts = List<Condition>(), seen = Set<Text>(), captures = Captures()
  for (name, pattern) in patterns {
    inner = site.inner(name)
    field = fields.get(name) else fail inner.error(:unknown_name)
    if seen.has(name) { fail inner.error(:repeated_field) }
    seen.add(name)
    part = @part(pattern, field, inner)
    parts.push(part.condition)
    add_captures(edit captures, part.captures, inner)
  }

  Lowered { condition: @conditions.all_of(parts), captures }
}

fn add_captures(edit captures: Captures, more: Captures, site: Site) {
  for name, place in more {
    if captures.has(name) { fail site.error(:repeated_capture) }
    captures[name] = place
  }
}

fn Lowering.one_of(edit self, choices: [Pattern], shape: Shape, site: Site) -> Lowered
    fails BadPattern {
  parts = choices.map(choice => @part(choice, shape, site))
  conditions = parts.map(part => part.condition)
  var places_of = Map<Text, List<Place>>(), captures = Captures()
  for part in parts {
    for name, place in part.captures { places_of.get_or_insert(name, []).push(place) }
  }

  for name, places in places_of {
    if places.size < parts.size { fail site.error(:uneven_captures) }
    captures[name] = if places.all(place => place == places[0]) {
      places[0]
    } else {
      :chosen(number_in(edit @choices, conditions), places)
    }
  }

  Lowered { condition: @conditions.any_of(conditions), captures }
}
