// Looks for a record that meets none of some conditions.
//
// That's as hard as SAT, so this is a small backtracking solver. It starts with the condition
// that's closest to holding, remembers its dead ends, and doesn't retry a choice that had no part
// in one.

import ./condition { Condition, Conditions, yes }
import ./sweep { Remainder, Sweep }
import ./word { Word }

pub type Finding =
  | avoided(List<(Word, u64)>)  // Any record with these values will do.
  | covered(List<Int>)          // Every record meets one of the conditions at these positions.

pub fn avoid_all(edit conditions: Conditions, listed: [Condition]) -> Finding {
  var dead_ends = DeadEnds()
  avoid(
    edit conditions,
    List.filled_by(listed.size, i => Remainder { index: i, condition: listed[i] }),
    edit dead_ends,
  )
}

// Lists that cover every record, each with the positions that are enough to do so.
type DeadEnds = Map<List<Condition>, List<Int>>

// A `covered` result has the indexes of the remainders.
fn avoid(
  edit conditions: Conditions,
  remainders: [Remainder],
  edit dead_ends: DeadEnds,
) -> Finding {
  var parts = List<Condition>(), sources = List<Int>()
  for remainder in remainders {
    if remainder.condition == yes { return :covered([remainder.index]) }
    if conditions.formula(remainder.condition) is :any_of(choices) {
      parts.extend(choices)
    } else {
      parts.push(remainder.condition)
    }

    sources.grow_to(parts.size, remainder.index)
  }

  if parts.is_empty() { return :avoided([]) }
  if not dead_ends.has(parts) {
    // allow(may-not-terminate): each level settles at least one check
    match take try_values(edit conditions, parts, edit dead_ends) {
      :avoided(values) => return :avoided(values)
      :covered(blamed) => dead_ends[parts] = blamed
    }
  }

  var blamed = dead_ends[parts].map(position => sources[position])
  blamed.sort()
  blamed.dedup()
  :covered(blamed)
}

// Picks a scalar, and tries one value for each different list of conditions that it can leave.
fn try_values(
  edit conditions: Conditions,
  parts: [Condition],
  edit dead_ends: DeadEnds,
) -> Finding {
  lightest = parts.min_by(part => conditions.weight(part)) else panic("there's a condition")
  scalar = conditions.most_awaited(lightest, parts)
  var waiting = List<Int>(), unaffected = List<Remainder>()
  for index, condition in parts {
    if conditions.is_waiting_for(condition, scalar) {
      waiting.push(index)
    } else {
      unaffected.push(Remainder { index, condition })
    }
  }

  var options = Map<List<Remainder>, u64>(), blamed = Set<Int>()
  var sweep = Sweep(edit conditions, waiting.map(index => parts[index]), scalar)
  while sweep.advance() {
    if sweep.remainders.first_where(each => each.condition == yes) is some(met) {
      // The fewer conditions are blamed, the more options their failure rules out.
      is_explained =
        sweep.remainders.any(each => each.condition == yes and blamed.has(waiting[each.index]))
      if not is_explained { blamed.add(waiting[met.index]) }
    } else {
      left = sweep.remainders.map(each => Remainder { ..each, index: waiting[each.index] })
      if not options.has(left) { options[left] = sweep.low }
    }
  }

  var easiest_first = options.into_list()
  easiest_first.sort_by(((left, _)) => left.size)

  // Each of these is a part of some option that was enough to make it fail.
  var fatal = List<List<Remainder>>()
  for (left, value) in easiest_first {
    if fatal.any(part => part.all(remainder => left.has(remainder))) { continue }
    match take avoid(edit conditions, left + copy unaffected, edit dead_ends) {
      :avoided(values) => return :avoided(values + [(scalar.word, value)])
      :covered(culprits) => {
        // If none of them depends on this scalar, its other values would fail in the same way.
        if not culprits.any(index => conditions.is_waiting_for(parts[index], scalar)) {
          return :covered(culprits)
        }

        blamed.extend(culprits)
        fatal.push(left.filter(remainder => culprits.has(remainder.index)))
      }
    }
  }

  :covered(blamed.keys())
}
