// Makes cases that have three long choices each, inside a union.

import random
import rawmatch { Alternative, Integer, Layout, Pattern, Union }
import /support/shorthand { byte, byte_fields, in_order, side_by_side }

// An option tests `width` of a group's `size` fields, each for up to `spread` values.
pub table Shape | size: Size | width: Size | spread: Size {
  few_constants | 30         | 3           | 1
  few_ranges    | 30         | 3           | 100
  all_ranges    | 5          | 5           | 100
}

// There's a kind, and then a union whose two alternatives each have three groups of fields.
pub fn layout(shape: Shape) -> Layout {
  groups = side_by_side(List.filled(3, byte_fields(shape.size)))
  alternatives =
    List.filled_by(2, i => Alternative { name: "a{i}", tag: i, offset: 1, layout: groups })
  body = Union { size: 1 + groups.size(), tag: Integer { size: 1 }, alternatives }
  side_by_side([byte, :union(body)])
}

// No option allows a value above 200.
pub fn any_choices(edit rng: random.Rng, shape: Shape, count: Size) -> List<List<Pattern>> {
  names = List.filled_by(shape.size, i => "f{i}")
  List.filled_by(3, _ => List.filled_by(count, _ => {
    Pattern.fields(rng.sample(names, shape.width).map(name => {
      low = rng.below(100)
      (name, Pattern.between(low, low + rng.below(shape.spread)))
    }))
  }))
}

pub fn case(kind: Pattern, tag_count: Size, choices: [List<Pattern>]) -> Pattern {
  groups = in_order(choices.map(options => Pattern.one_of(options)))
  in_order([kind, :one_of(List.filled_by(tag_count, i => :alternative("a{i}", groups)))])
}
