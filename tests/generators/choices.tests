// Makes nine-bit layouts, and cases that are full of choices. Their options overlap, and there are
// often too many to multiply out, which other random cases seldom reach.

import random
import rawmatch { Alternative, Bits, Field, Integer, Layout, Pattern, Record, Union }
import /support/shorthand { flag }

const groups = ["g0", "g1", "g2"]

// Each flag has a byte of its own, so that a capture shows which one it is.
fn three_flags() -> Layout {
  :record(Record { size: 3, fields: List.filled_by(3, i => Field("f{i}", i, flag(i))) })
}

fn small_union() -> Layout {
  alternatives = List.filled_by(3, i => {
    Alternative { name: "f{i}", tag: i, offset: 1 + i / 2, layout: flag(0) }
  })

  :union(Union { size: 3, tag: Integer { size: 1, bits: Bits { low: 0, count: 2 } }, alternatives })
}

pub fn any_layout(edit rng: random.Rng) -> Layout {
  fields = List.filled_by(3, i => {
    Field(groups[i], 3 * i, if rng.chance(0.3) { small_union() } else { three_flags() })
  })

  :record(Record { size: 9, fields })
}

// Tests some of a group's flags, and captures one of them under each name.
fn any_option(edit rng: random.Rng, layout: Layout, captured: [Text], is_narrow: Bool) -> Pattern {
  count = if layout is :union(_) { 1 } else if is_narrow { 3 } else { rng.between(1, 3) }
  var entries =
    rng.sample(["f0", "f1", "f2"], count).map(name => { (copy name, Pattern.equals(rng.below(2))) })

  for name in captured {
    edit entry = entries[rng.below(count)]
    entry.1 = :capture(name, entry.1)
  }

  if layout is :union(_) { :alternative(entries[0].0, entries[0].1) } else { :fields(entries) }
}

// Has a choice for each group, or is a choice among patterns that do.
pub fn any_case(
  edit rng: random.Rng,
  layout: Layout,
  has_captures: Bool,
  depth: Int = 0,
) -> Pattern {
  if depth < 2 and rng.chance(0.25) {
    count = rng.between(1, 3)
    return :one_of(List.filled_by(count, _ => any_case(edit rng, layout, has_captures, depth + 1)))
  }

  :record(record) = layout else panic("the layout is a record")
  (most_options, is_narrow) = ([1, 3, 7, 7][rng.below(4)], rng.chance(0.5))
  :fields(rng.sample(record.fields, 3).map(field => {
    if not has_captures and rng.chance(0.15) { return (field.name, Pattern.anything) }
    captured: List<Text> = if has_captures { [field.name] } else { [] }
    options = List.filled_by(rng.between(most_options / 2 + 1, most_options), _ => {
      any_option(edit rng, field.layout, captured, is_narrow)
    })

    (field.name, Pattern.one_of(options))
  }))
}

pub fn any_cases(edit rng: random.Rng, layout: Layout) -> List<Pattern> {
  List.filled_by(rng.between(2, 8), _ => any_case(edit rng, layout, rng.chance(0.5)))
}
