// Goes through a scalar's values from 0 upward, and says what's left of some conditions once the
// value is known. It stops only where a condition changes, so a 64-bit scalar costs no more than a
// flag does.

import ./budget { Budget }
import ./condition { Condition, Conditions, no, yes }
import ./terms { Scalar }

// What's left of the condition that was at `index` in the list being swept.
pub data Remainder { index: Int, condition: Condition }

type Change { at: u64, remainder: Remainder }

pub type Sweep {
  // For every value from `low` to `high`, these are left. They're in their original order.
  pub readonly low: u64 = 0,
  pub readonly high: u64 = 0,
  pub readonly remainders: List<Remainder>,
  omitted: Condition,
  largest: u64,
  has_started: Bool = false,
  changes: List<Change>,  // The next one is last.
}

// A remainder that equals `omitted` isn't listed. Call `advance` to reach the first range.
pub fn Sweep.new(
  edit conditions: Conditions,
  swept: [Condition],
  scalar: Scalar,
  omitted: Condition = no,
) -> Sweep {
  var remainders = List<Remainder>(), changes = List<Change>()
  for index, condition in swept {
    if not conditions.affords_pass(condition) { break }

    // allow(may-not-terminate): it only sweeps again for a part of the condition
    at_zero = add_changes(edit conditions, condition, index, scalar, edit changes)
    if at_zero != omitted { remainders.push(Remainder { index, condition: at_zero }) }
  }

  conditions.budget.spend(20 * changes.size)
  changes.sort_by(change => ~change.at)
  Sweep { remainders, omitted, largest: scalar.word.largest_value(), changes }
}

// Moves to the next range, or returns false if there's none. It also stops once the budget is
// spent, and the ranges so far may then be wrong.
pub fn Sweep.advance(edit self, edit budget: Budget) -> Bool {
  if @has_started {
    if @high == @largest { return false }
    @low = @high + 1
  }

  @has_started = true
  while @changes.last() is some(change) and change.at == @low {
    if not budget.affords(5 + @remainders.size / 32) { return false }
    @apply(change.remainder)
    _ = @changes.pop()
  }

  @high = if @changes.last() is some(next) { next.at - 1 } else { @largest }

  // This is for the caller, who reads the remainders.
  budget.affords(10 + @remainders.size)
}

fn Sweep.apply(edit self, remainder: Remainder) {
  at = @remainders.partition_point(each => each.index < remainder.index)
  is_listed = @remainders.get(at)?.index == remainder.index
  if remainder.condition == @omitted {
    if is_listed { @remainders.remove(at) }
  } else if is_listed {
    @remainders[at] = remainder
  } else {
    @remainders.insert(at, remainder)
  }
}

// Returns what's left of a condition when the scalar is 0, and adds each later change.
fn add_changes(
  edit conditions: Conditions,
  condition: Condition,
  index: Int,
  scalar: Scalar,
  edit changes: List<Change>,
) -> Condition {
  if not conditions.is_waiting_for(condition, scalar) { return condition }
  formula = copy conditions.formula(condition)
  match formula {
    :check(check) => {
      if check.low > 0 { changes.push(change_at(check.low, index, check.then)) }
      if check.high < scalar.word.largest_value() {
        changes.push(change_at(check.high + 1, index, no))
      }

      if check.low == 0 { check.then } else { no }
    }
    :all_of(parts) | :any_of(parts) => {
      needs_all = formula is :all_of(_)
      var inner = Sweep(edit conditions, parts, scalar, if needs_all { yes } else { no })
      var at_zero = no, previous = no
      while inner.advance(edit conditions.budget) {
        left = inner.remainders.map(remainder => remainder.condition)
        now = if needs_all { conditions.all_of(left) } else { conditions.any_of(left) }
        if inner.low == 0 {
          at_zero = now
        } else if now != previous {
          changes.push(change_at(inner.low, index, now))
        }

        previous = now
      }

      at_zero
    }
  }
}

fn change_at(at: u64, index: Int, condition: Condition) -> Change {
  Change { at, remainder: Remainder { index, condition } }
}
