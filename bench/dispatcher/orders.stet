// Subscriptions to 36-byte market orders.

import random
import rawmatch { Alternative, Field, Integer, Layout, Pattern, Record, Union }
import /support/shorthand { big }
import ./traffic { Rules }

const kinds: List<Text> = ["Add", "Cancel", "Execute", "Quote", "Replace", "Trade"]

pub fn rules(edit rng: random.Rng, count: Size) -> Rules {
  var symbols = Set<List<u8>>()
  while symbols.size < 500 {
    letters = rng.between(2, 5)
    symbols.add(List.filled_by(8, i => if i < letters { u8(rng.between('A', 'Z')) } else { ' ' }))
  }

  choices = symbols.map(symbol => Pattern.starts_with(symbol))
  Rules(layout(), count, () => subscription(edit rng, choices))
}

fn layout() -> Layout {
  fields: List<Field> = [
    Field("id", 0, big(8)),
    Field("side", 8, big(1)),
    Field("quantity", 12, big(4)),
    Field("symbol", 16, :bytes(8)),
    Field("price", 24, big(4)),
  ]
  order: Layout = :record(Record { size: 32, fields })
  alternatives = kinds.map(name => Alternative { name, tag: name[0], offset: 4, layout: order })
  :union(Union { size: 36, tag: Integer { size: 1 }, alternatives })
}

fn subscription(edit rng: random.Rng, symbols: [Pattern]) -> Pattern {
  low = rng.below(1_000_000)
  var fields: List<(Text, Pattern)> = [
    ("id", :capture("id", :anything)),
    ("price", :capture("price", :between(low, low + rng.between(1000, 300_000)))),
  ]
  if rng.chance(0.97) {
    fields.push(("symbol", :one_of(rng.sample(symbols, rng.between(1, 20)))))
  }

  match rng.below(4) {
    0 => fields.push(("side", :equals(if rng.chance(0.5) { 0x42 } else { 0x53 })))
    1 => {
      enough: Pattern = :between(100 * rng.between(1, 50), u32.max_value())
      fields.push(("quantity", :capture("quantity", enough)))
    }
    else => {}
  }

  :one_of(rng.sample(kinds, rng.between(1, 3)).map(kind => :alternative(kind, :fields(fields))))
}
