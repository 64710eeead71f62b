// Turns an ordered list of conditions into branches.
//
// It picks a scalar, works out which rows are left for each range of its values, and does the same
// for those. It only picks one that a row is waiting for, so tags come before their contents.

import ./condition { Condition, Conditions, yes }
import ./decisions { Decisions, Edge, Target }
import ./numbering { number_in }
import ./shape { Scalar }
import ./sweep { Sweep }

pub data Row { condition: Condition, target: Target }

// Go to the target of the first row that holds, or else to the fallback.
type Choice { rows: List<Row>, fallback: Target }

pub type Builder {
  pub conditions: Conditions,
  pub readonly decisions: Decisions,
  built: Map<Choice, Target>,
}

pub fn Builder.new() -> Builder {
  Builder { conditions: Conditions.new(), decisions: Decisions.new(), built: Map() }
}

pub fn Builder.first_of(edit self, rows: [Row], fallback: Target) -> Target {
  choice = @simplified(rows, fallback)
  if choice.rows.is_empty() { return choice.fallback }
  if @built.get(choice) is some(known) { return known }
  target = @build(choice.rows, choice.fallback)
  @built[choice] = target
  target
}

// Gives each part of an `any_of` a row of its own, and stops at a row that always holds.
fn Builder.simplified(self, rows: [Row], fallback: Target) -> Choice {
  var choice = Choice { rows: [], fallback }
  for row in rows {
    if row.condition == yes {
      choice.fallback = row.target
      break
    }

    if @conditions.formula(row.condition) is :any_of(parts) {
      for condition in parts { choice.rows.push(Row { ..row, condition }) }
    } else {
      choice.rows.push(row)
    }
  }

  while choice.rows.last()?.target == choice.fallback { _ = choice.rows.pop() }
  choice
}

fn Builder.build(edit self, rows: [Row], fallback: Target) -> Target {
  scalar = @conditions.most_awaited(rows[0].condition, rows.map(row => row.condition))

  // The last rows needn't be copied into every branch if they don't care about this scalar.
  last = rows.find_last_where(row => @conditions.is_waiting_for(row.condition, scalar))
    else panic("the first row is waiting for it")
  rest = @first_of(rows[last + 1..], fallback)

  fork = @fork(rows[..last + 1], scalar)
  var targets = List<Target>()
  for outcome in fork.outcomes { targets.push(@first_of(outcome, rest)) }
  ranges = fork.ranges.map(((low, high, outcome)) => Edge { low, high, target: targets[outcome] })
  @decisions.branch_on(scalar, ranges, rest)
}

// The different lists of rows that can be left once a scalar is known. Each range of its values
// comes with the position of its list.
type Fork { outcomes: Set<List<Row>>, ranges: List<(u64, u64, Int)> }

fn Builder.fork(edit self, rows: [Row], scalar: Scalar) -> Fork {
  var fork = Fork { outcomes: Set(), ranges: [] }
  var sweep = Sweep(edit @conditions, rows.map(row => row.condition), scalar)
  while sweep.advance() {
    var left = List<Row>()
    for remainder in sweep.remainders {
      left.push(Row { condition: remainder.condition, target: rows[remainder.index].target })
      if remainder.condition == yes { break }
    }

    fork.ranges.push((sweep.low, sweep.high, number_in(edit fork.outcomes, left)))
  }

  fork
}
