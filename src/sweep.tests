import ./condition { Check }
import ./word { covering }

fn byte_at(offset: Size) -> Scalar {
  Scalar { word: covering(2, offset, 1, :little, 0xff), depth: 0 }
}

fn ranges(edit conditions: Conditions, swept: [Condition]) -> List<(u64, u64, List<Condition>)> {
  var sweep = Sweep(edit conditions, swept, byte_at(0)), found = List<(u64, u64, List<Condition>)>()
  while sweep.advance(edit conditions.budget) {
    found.push((sweep.low, sweep.high, sweep.remainders.map(each => each.condition)))
  }

  found
}

test "a sweep stops wherever a condition changes" {
  var conditions = Conditions.new()
  small = conditions.check(Check { scalar: byte_at(0), low: 0, high: 9 })
  large = conditions.check(Check { scalar: byte_at(0), low: 5, high: 255 })
  other = conditions.check(Check { scalar: byte_at(1), low: 1, high: 1 })
  both = conditions.all_of([large, other])
  expect ranges(edit conditions, [both, small])
    == [(0, 4, [yes]), (5, 9, [other, yes]), (10, 255, [other])]
  expect ranges(edit conditions, [other]) == [(0, 255, [other])]
}

test "choices that overlap make one range" {
  var conditions = Conditions.new()
  first = conditions.check(Check { scalar: byte_at(0), low: 3, high: 6 })
  second = conditions.check(Check { scalar: byte_at(0), low: 5, high: 9 })
  either = conditions.any_of([first, second])
  expect ranges(edit conditions, [either]) == [(0, 2, []), (3, 9, [yes]), (10, 255, [])]
}
