// Looks for a record that meets none of some conditions.
//
// That's as hard as SAT, so this is a small backtracking solver. It remembers its dead ends, and
// doesn't retry a choice that had no part in one.
//
// It has two orders. One goes by the scalars of the condition that's closest to holding. The other
// first tries each option of the case that's being judged, and so soon sees that an earlier case
// has the same ones. Either can be far slower, so they take longer and longer turns.

import ./budget { Budget }
import ./condition { Condition, Conditions, yes }
import ./sweep { Remainder, Sweep }
import ./terms { Scalar }
import ./word { Word }

const few_dead_ends = 32

pub type Finding =
  | avoided(List<(Word, u64)>)  // Any record with these values will do.
  | covered(List<Int>)          // Every record meets one of the conditions at these positions.

// The first condition should be the opposite of the case that's being judged, which only affects
// the order of the search. `patience` is how many dead ends it meets in its first turn.
//
// Returns none if the conditions' budget runs out. Whatever was found by then is thrown away, so
// the steps below can just stop.
pub fn avoid_all(
  edit conditions: Conditions,
  listed: [Condition],
  patience: Int = few_dead_ends,
) -> Finding? {
  claim conditions.budget.limit == old conditions.budget.limit
  claim (result is none) == conditions.budget.is_spent()

  remainders = List.filled_by(listed.size, i => Remainder { index: i, condition: listed[i] })
  var dead_ends = DeadEnds { limit: patience }, by_options = false

  // allow(may-not-terminate): the limit doubles, and there are only so many dead ends
  loop {
    is_own = List.filled_by(listed.size, i => by_options and i == 0)
    finding = avoid(edit conditions, remainders, is_own, edit dead_ends)
    if conditions.budget.is_spent() { return none }
    if not dead_ends.is_full() { return finding }
    by_options = not by_options
    dead_ends.limit = 2 * dead_ends.limit + few_dead_ends
  }
}

// Lists that cover every record, each with the positions that are enough to do so. A search that
// reaches the limit has given up, and its finding means nothing.
type DeadEnds { blame: Map<List<Condition>, List<Int>> = Map(), limit: Int }

fn DeadEnds.is_full(self) -> Bool { @blame.size >= @limit }

// A `covered` result has the indexes of the remainders, in order. `is_own` says for each index
// whether its options are to be tried first.
fn avoid(
  edit conditions: Conditions,
  remainders: [Remainder],
  is_own: [Bool],
  edit dead_ends: DeadEnds,
) -> Finding {
  // With nothing to blame, no caller tries another value.
  if dead_ends.is_full() or not conditions.budget.affords(100 + 5 * remainders.size) {
    return :covered([])
  }

  var parts = List<Condition>(), sources = List<Int>()
  for remainder in remainders {
    if remainder.condition == yes { return :covered([remainder.index]) }
    if conditions.formula(remainder.condition) is :any_of(choices) {
      parts.extend(choices)
    } else {
      parts.push(remainder.condition)
    }

    sources.grow_to(parts.size, remainder.index)
  }

  if parts.is_empty() { return :avoided([]) }
  conditions.budget.spend(2 * parts.size)
  if not dead_ends.blame.has(parts) {
    if not parts.all(part => conditions.affords_pass(part)) { return :covered([]) }
    is_own_part = sources.map(index => is_own[index])
    held = conditions.budget.held
    if not conditions.budget.hold(1000 + 100 * parts.size) { return :covered([]) }

    // allow(may-not-terminate): each level leaves fewer checks
    finding = explore(edit conditions, parts, is_own_part, edit dead_ends)
    conditions.budget.release_to(held)
    match take finding {
      :avoided(values) => return :avoided(values)
      :covered(_) if dead_ends.is_full() => return :covered([])
      :covered(blamed) => {
        conditions.budget.keep(100 + 8 * (parts.size + blamed.size))
        dead_ends.blame[parts] = blamed
      }
    }
  }

  var blamed = dead_ends.blame[parts].map(position => sources[position])
  blamed.sort()
  blamed.dedup()
  :covered(blamed)
}

// Picks a choice or a scalar to settle next.
fn explore(
  edit conditions: Conditions,
  parts: [Condition],
  is_own: [Bool],
  edit dead_ends: DeadEnds,
) -> Finding {
  var choice: Int? = none, plain: Condition? = none
  for index, part in parts {
    if not is_own[index] { continue }
    if is_tangled(edit conditions, part) {
      choice = choice else index
    } else {
      plain = plain else part
    }
  }

  // One option's tests are settled before the next choice, so that options meet the same dead ends.
  leader = if choice is some(index) {
    plain else return try_options(edit conditions, parts, is_own, index, edit dead_ends)
  } else {
    parts.min_by(part => conditions.weight(part)) else panic("there's a condition")
  }

  try_values(edit conditions, parts, is_own, conditions.most_awaited(leader, parts), edit dead_ends)
}

// Whether a part's options are best tried one at a time. They aren't if one scalar's values share
// them out with no copies, since a sweep then takes them all in one pass.
fn is_tangled(edit conditions: Conditions, part: Condition) -> Bool {
  :all_of(failures) = copy conditions.formula(part) else return false
  scalar = conditions.most_awaited(part, failures)
  if not failures.all(each => conditions.is_waiting_for(each, scalar)) { return true }

  var sweep = Sweep(edit conditions, [part], scalar), seen = Set<Condition>(), weight = 0
  while sweep.advance(edit conditions.budget) {
    if sweep.remainders is [left] and seen.add(left.condition) {
      weight += conditions.weight(left.condition)
      if weight > conditions.weight(part) { return true }
    }
  }

  false
}

// The part at `choice` says that all of some options fail, so it's avoided if any of them holds.
fn try_options(
  edit conditions: Conditions,
  parts: [Condition],
  is_own: [Bool],
  choice: Int,
  edit dead_ends: DeadEnds,
) -> Finding {
  :all_of(failures) = copy conditions.formula(parts[choice]) else panic("the part is tangled")
  var others = List.filled_by(parts.size, index => Remainder { index, condition: parts[index] })
  others.remove(choice)
  var suspects = copy others, blamed = Set<Int>()
  for condition in failures {
    option = Remainder { index: choice, condition }

    // What hid the last option often hides this one, and a short list's dead ends come up again.
    var finding = try_option(edit conditions, option, suspects, is_own, edit dead_ends)
    if finding is :avoided(_) and suspects.size < others.size {
      finding = try_option(edit conditions, option, others, is_own, edit dead_ends)
    }

    :covered(culprits) = finding else return finding
    if not culprits.has(choice) { return finding }
    blamed.extend(culprits)
    if not conditions.budget.affords(others.size * culprits.size / 8) { return :covered([]) }
    suspects = others.filter(other => culprits.has(other.index))
  }

  :covered(blamed.keys())
}

// The option's ranges are put in whole, where a sweep would cut them up by every other option's.
fn try_option(
  edit conditions: Conditions,
  option: Remainder,
  others: [Remainder],
  is_own: [Bool],
  edit dead_ends: DeadEnds,
) -> Finding {
  bounds = conditions.bounds_outside(option.condition)
  var left: List<Remainder> = [option], changed = Set<Int>()
  for other in others {
    if not conditions.affords_pass(other.condition) { return :covered([]) }
    condition = conditions.within(other.condition, bounds)
    if condition != other.condition { changed.add(other.index) }
    left.push(Remainder { ..other, condition })
  }

  var finding = avoid(edit conditions, left, is_own, edit dead_ends)
  if edit finding is :covered(culprits) and culprits.any(index => changed.has(index)) {
    culprits.push_unique(option.index)
  }

  finding
}

// Tries one value of a scalar for each different list of conditions that it can leave.
fn try_values(
  edit conditions: Conditions,
  parts: [Condition],
  is_own: [Bool],
  scalar: Scalar,
  edit dead_ends: DeadEnds,
) -> Finding {
  var waiting = List<Int>(), unaffected = List<Remainder>()
  for index, condition in parts {
    if conditions.is_waiting_for(condition, scalar) {
      waiting.push(index)
    } else {
      unaffected.push(Remainder { index, condition })
    }
  }

  var options = Map<List<Remainder>, u64>(), blamed = Set<Int>()
  var sweep = Sweep(edit conditions, waiting.map(index => parts[index]), scalar)
  while sweep.advance(edit conditions.budget) {
    if sweep.remainders.first_where(each => each.condition == yes) is some(met) {
      // The fewer conditions are blamed, the more options their failure rules out.
      is_explained =
        sweep.remainders.any(each => each.condition == yes and blamed.has(waiting[each.index]))
      if not is_explained { blamed.add(waiting[met.index]) }
    } else {
      left = sweep.remainders.map(each => Remainder { ..each, index: waiting[each.index] })
      conditions.budget.spend(3 * left.size)
      if not options.has(left) {
        if not conditions.budget.hold(100 + 16 * left.size) { return :covered([]) }
        options[left] = sweep.low
      }
    }
  }

  var easiest_first = options.into_list()
  easiest_first.sort_by(((left, _)) => left.size)

  // Each of these is a part of some option that was enough to make it fail.
  var fatal = List<List<Remainder>>()
  for (left, value) in easiest_first {
    if fatal.any(part => has_all(left, part, edit conditions.budget)) { continue }
    match take avoid(edit conditions, left + copy unaffected, is_own, edit dead_ends) {
      :avoided(values) => return :avoided(values + [(scalar.word, value)])
      :covered(culprits) => {
        // If none of them depends on this scalar, its other values would fail in the same way.
        if not culprits.any(index => is_among(index, waiting)) { return :covered(culprits) }
        blamed.extend(culprits)
        fatal.push(left.filter(remainder => is_among(remainder.index, culprits)))
      }
    }
  }

  :covered(blamed.keys())
}

fn is_among(index: Int, sorted: [Int]) -> Bool {
  sorted.get(sorted.partition_point(each => each < index)) == index
}

fn has_all(left: [Remainder], part: [Remainder], edit budget: Budget) -> Bool {
  part.all(remainder => budget.affords(1 + left.size / 8) and left.has(remainder))
}
