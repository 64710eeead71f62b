// Cases that share long choices, as they do once one has been copied and edited. There are far too
// many records to try, so each report is known from how its list was made.

import random
import rawmatch { Alternative, Integer, Layout, Pattern, Union, compile }
import /support/shorthand { byte, byte_fields, in_order, side_by_side }

// How the last case differs from the one or two before it.
type Change = same | fewer_options | more_options | joined_halves

// An option tests `width` of a group's `size` fields, each for up to `spread` values.
table Shape     | size: Size | width: Size | spread: Size {
  few_constants | 30         | 3           | 1
  few_ranges    | 30         | 3           | 100
  all_ranges    | 5          | 5           | 100
}

// There's a kind, and then a union whose two alternatives each have three groups of fields.
fn layout(shape: Shape) -> Layout {
  groups = side_by_side(List.filled(3, byte_fields(shape.size)))
  alternatives =
    List.filled_by(2, i => Alternative { name: "a{i}", tag: i, offset: 1, layout: groups })
  body = Union { size: 1 + groups.size(), tag: Integer { size: 1 }, alternatives }
  side_by_side([byte, :union(body)])
}

// No option allows a value above 200.
fn any_choices(edit rng: random.Rng, shape: Shape, count: Size) -> List<List<Pattern>> {
  names = List.filled_by(shape.size, i => "f{i}")
  List.filled_by(3, _ => List.filled_by(count, _ => {
    Pattern.fields(rng.sample(names, shape.width).map(name => {
      low = rng.below(100)
      (name, Pattern.between(low, low + rng.below(shape.spread)))
    }))
  }))
}

fn case(kind: Pattern, tag_count: Size, choices: [List<Pattern>]) -> Pattern {
  groups = in_order(choices.map(options => Pattern.one_of(options)))
  in_order([kind, :one_of(List.filled_by(tag_count, i => :alternative("a{i}", groups)))])
}

test "cases that share long choices are judged in good time" (
  seed: Int,
  shape: Shape,
  change: Change,
) {
  var rng = random.new(seed)
  tags = rng.between(1, 2)
  others = List.filled_by(rng.below(6), kind => {
    case(:equals(kind), 1, any_choices(edit rng, shape, 1))
  })

  choices = any_choices(edit rng, shape, 30)
  extra = in_order(List.filled(shape.width, Pattern.equals(255)))
  longer = choices.map(options => rng.sample(options, options.size) + [extra])
  (narrow, wide) = (case(:anything, tags, choices), case(:anything, tags, longer))
  related: List<Pattern> = match change {
    :same => [narrow, narrow]
    :fewer_options => [wide, narrow]
    :more_options => [narrow, wide]
    :joined_halves => [
      case(:between(0, 99), tags, choices),
      case(:between(100, 255), tags, choices),
      narrow,
    ]
  }

  last = others.size + related.size - 1
  matcher = compile(layout(shape), others + related)
  expect matcher.undecided_cases == [] and matcher.coverage is not :undecided
  dead = matcher.dead_cases
  if change is :more_options {
    expect dead == []
  } else {
    expect dead.map(each => Int(each.case)) == [last]
    for needed in others.size..last { expect dead[0].hidden_by.has(needed) }
  }
}
