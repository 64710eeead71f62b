// Cases that share long choices, as they do once one has been copied and edited. There are far too
// many records to try, so each report is known from how its list was made.

import random
import rawmatch { Pattern, compile }
import /support/shorthand { in_order }
import /tests/generators/long_choices { Shape, any_choices }

// How the last case differs from the one or two before it.
type Change = same | fewer_options | more_options | joined_halves

test "cases that share long choices are judged in good time" (
  seed: Int,
  shape: Shape,
  change: Change,
) {
  var rng = random.new(seed)
  tags = rng.between(1, 2)
  others = List.filled_by(rng.below(6), kind => {
    long_choices.case(:equals(kind), 1, any_choices(edit rng, shape, 1))
  })

  choices = any_choices(edit rng, shape, 30)
  extra = in_order(List.filled(shape.width, Pattern.equals(255)))
  longer = choices.map(options => rng.sample(options, options.size) + [extra])
  (narrow, wide) =
    (long_choices.case(:anything, tags, choices), long_choices.case(:anything, tags, longer))
  related: List<Pattern> = match change {
    :same => [narrow, narrow]
    :fewer_options => [wide, narrow]
    :more_options => [narrow, wide]
    :joined_halves => [
      long_choices.case(:between(0, 99), tags, choices),
      long_choices.case(:between(100, 255), tags, choices),
      narrow,
    ]
  }

  last = others.size + related.size - 1
  matcher = compile(long_choices.layout(shape), others + related)
  expect matcher.undecided_cases == [] and matcher.coverage is not :undecided
  dead = matcher.dead_cases
  if change is :more_options {
    expect dead == []
  } else {
    expect dead.map(each => Int(each.case)) == [last]
    for needed in others.size..last { expect dead[0].hidden_by.has(needed) }
  }
}
