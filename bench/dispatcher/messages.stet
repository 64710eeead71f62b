// Handlers for 64-byte messages of 100 kinds, each with a nested tag.

import random
import rawmatch { Alternative, Field, Integer, Layout, Pattern, Record, Union }
import /support/shorthand { flag, little }
import ./traffic { Rules }

const flags: List<Text> = ["urgent", "reply", "retry", "signed"]

pub fn rules(edit rng: random.Rng, count: Size) -> Rules {
  form_counts = List.filled_by(100, _ => rng.between(1, 8))
  Rules(layout(form_counts), count, () => handler(edit rng, form_counts))
}

fn layout(form_counts: [Int]) -> Layout {
  alternatives = List.filled_by(form_counts.size, kind => Alternative {
    name: "kind{kind}",
    tag: kind + 1,
    offset: 4,
    layout: body(kind, form_counts[kind]),
  })

  var fields: List<Field> = [
    Field("version", 0, little(1)),
    Field("sender", 4, little(4)),
    Field("body", 8, :union(Union { size: 56, tag: Integer { size: 2 }, alternatives })),
  ]
  for bit, name in flags { fields.push(Field(name, 1, flag(bit))) }
  :record(Record { size: 64, fields })
}

// The nested tag and its contents lie at different places in different kinds.
fn body(kind: Int, form_count: Int) -> Layout {
  fields: List<Field> = [
    Field("final", 0, flag(0)),
    Field("cached", 0, flag(1)),
    Field("code", 1, little(1)),
    Field("unit", 2, little(2)),
    Field("amount", 8, little(4)),
    Field("payload", 12, :bytes(16)),
  ]
  alternatives = List.filled_by(form_count, form => Alternative {
    name: "form{form}",
    tag: form,
    offset: 4 + 4 * (form % 2),
    layout: :record(Record { size: 28, fields }),
  })

  detail: Layout = :union(Union { size: 36, tag: Integer { size: 1 }, alternatives })
  session = Field("session", 0, little(4))
  :record(Record { size: 52, fields: [session, Field("detail", 4 + 4 * (kind % 4), detail)] })
}

fn handler(edit rng: random.Rng, form_counts: [Int]) -> Pattern {
  var inner: List<(Text, Pattern)> = [("payload", :capture("payload", :anything))]
  if rng.chance(0.4) { inner.push(("final", :equals(rng.below(2)))) }
  if rng.chance(0.4) { inner.push(("cached", :equals(rng.below(2)))) }
  if rng.chance(0.8) { inner.push(("code", :equals(rng.below(8)))) }
  if rng.chance(0.5) { inner.push(("unit", :equals(rng.below(16)))) }
  if rng.chance(0.3) {
    low = rng.below(10_000)
    inner.push(("amount", :between(low, low + rng.below(5000))))
  }

  kind = rng.below(form_counts.size)
  detail: Pattern = :alternative("form{rng.below(form_counts[kind])}", :fields(inner))
  var contents: List<(Text, Pattern)> = [("detail", detail)]
  if rng.chance(0.5) { contents.push(("session", :capture("session", :anything))) }

  var outer: List<(Text, Pattern)> = [
    ("version", :equals(rng.between(1, 3))),
    ("sender", :capture("sender", :anything)),
    ("body", :alternative("kind{kind}", :fields(contents))),
  ]
  for name in rng.sample(flags, rng.below(3)) { outer.push((name, :equals(rng.below(2)))) }
  :fields(outer)
}
