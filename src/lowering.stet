// Checks a pattern against its layout, and turns it into a condition on scalars.

import ./condition { Check, Condition, Conditions, yes }
import ./pattern { BadPattern, Pattern, PatternProblem }
import ./shape { Number, Scalar, Shape }
import ./word { covering, low_bits, word_size }

pub fn lower(edit conditions: Conditions, case: Size, pattern: Pattern, root: Shape) -> Condition {
  lower_part(edit conditions, pattern, root, Site { record_size: root.span.size, case, path: "" })
}

// Which part of which pattern is being lowered.
type Site { record_size: Size, case: Size, path: Text }

fn Site.inner(self, name: Str) -> Site { Site { ..self, path: "{@path}.{name}" } }

fn Site.error(self, problem: PatternProblem) -> BadPattern {
  BadPattern { case: @case, path: @path, problem }
}

fn lower_part(edit conditions: Conditions, pattern: Pattern, shape: Shape, site: Site) -> Condition
    fails BadPattern {
  match pattern {
    :anything => yes
    :equals(value) => lower_range(edit conditions, value, value, shape, site)
    :between(low, high) => lower_range(edit conditions, low, high, shape, site)
    :starts_with(prefix) => lower_prefix(edit conditions, prefix, shape, site)
    :fields(patterns) => lower_fields(edit conditions, patterns, shape, site)
    :alternative(name, contents) => {
      :union(scalar, arms) = shape.form else fail site.error(:wrong_kind)
      arm = arms.get(name) else fail site.inner(name).error(:unknown_name)
      then = lower_part(edit conditions, contents, arm.shape, site.inner(name))
      conditions.check(Check { scalar, low: arm.tag, high: arm.tag, then })
    }
    :one_of(choices) => {
      parts = choices.map(choice => lower_part(edit conditions, choice, shape, site))
      conditions.any_of(parts)
    }
  }
}

fn lower_range(
  edit conditions: Conditions,
  first: i128,
  last: i128,
  shape: Shape,
  site: Site,
) -> Condition {
  :number(number) = shape.form else fail site.error(:wrong_kind)
  low = number.encode(first) else fail site.error(:out_of_range)
  high = number.encode(last) else fail site.error(:out_of_range)
  if first > last { fail site.error(:backward_range) }
  scalar = number.scalar
  if low <= high { return conditions.check(Check { scalar, low, high }) }

  // In two's complement, a range that crosses zero is at both ends of the unsigned values.
  negative = conditions.check(Check { scalar, low, high: scalar.word.largest_value() })
  others = conditions.check(Check { scalar, low: 0, high })
  conditions.any_of([negative, others])
}

fn lower_prefix(edit conditions: Conditions, prefix: [u8], shape: Shape, site: Site) -> Condition {
  if shape.form is not :bytes { fail site.error(:wrong_kind) }
  if prefix.size > shape.span.size { fail site.error(:out_of_range) }

  // Every pattern has to cut the field into the same scalars. Read as big-endian, a scalar whose
  // first bytes are fixed is in a range.
  var parts = List<Condition>()
  for start in 0..prefix.size by word_size {
    size = min(word_size, shape.span.size - start)
    word = covering(site.record_size, shape.span.offset + start, size, :big, low_bits(8 * size))
    low = prefix[start..].load_le64_padded().swap_bytes() >> (8 * (word_size - size))
    free_bytes = start + size - prefix.size
    high = if free_bytes > 0 { low | low_bits(8 * free_bytes) } else { low }
    parts.push(conditions.check(Check { scalar: Scalar { word, depth: shape.depth }, low, high }))
  }

  conditions.all_of(parts)
}

fn lower_fields(
  edit conditions: Conditions,
  patterns: [(Text, Pattern)],
  shape: Shape,
  site: Site,
) -> Condition fails BadPattern {
  :record(fields) = shape.form else fail site.error(:wrong_kind)
  var parts = List<Condition>(), seen = Set<Text>()
  for (name, pattern) in patterns {
    inner = site.inner(name)
    field = fields.get(name) else fail inner.error(:unknown_name)
    if seen.has(name) { fail inner.error(:repeated_field) }
    seen.add(name)
    parts.push(lower_part(edit conditions, pattern, field, inner))
  }

  conditions.all_of(parts)
}
