// Turns an ordered list of conditions into branches.
//
// It picks a scalar, works out which rows are left for each range of its values, and does the same
// for those. It only picks one that a row is waiting for, so tags come before their contents.
//
// A row that ignores the scalar is left for every range, and such copies can multiply without end.
// So each list of rows has an allowance, the factor by which it may still grow. One that would grow
// by more is divided into two groups, which are searched one after the other. That may test a
// scalar twice, but it keeps the graph small.

import ./condition { Condition, Conditions, yes }
import ./decisions { Decisions, Edge, Target }
import ./numbering { number_in }
import ./terms { Scalar }
import ./sweep { Sweep }

// In the benchmark, larger allowances gave graphs that were far larger and no faster.
const starting_allowance = 4.0

// Rows are listed in the order of their answers. A row's target goes on to search every other group
// that could still hold a lower answer. Inside `chain`, all the rows have the same target, which
// tests the rest of the case.
type Row { condition: Condition, target: Target }

// Go to the target of the first row that holds, or else to the fallback.
type Choice { rows: List<Row>, fallback: Target }

// Returns the branches, and for each list of terms a target whose answer is the first that holds.
pub fn build_all(
  conditions: Conditions,
  of_term: [Condition],
  lists: [List<Size>],
) -> (Decisions, List<Target>) {
  var builder = Builder { conditions, decisions: Decisions.new(), built: Map() }
  roots = lists.map(list => {
    rows = list.map(term => Row { condition: of_term[term], target: Target { answer: term } })
    builder.first_of(rows, Target {}, starting_allowance)
  })

  (builder.decisions, roots)
}

type Builder { conditions: Conditions, decisions: Decisions, built: Map<Choice, Target> }

fn Builder.first_of(edit self, rows: [Row], fallback: Target, allowance: F64) -> Target {
  choice = @simplified(rows, fallback)
  if choice.rows.is_empty() { return choice.fallback }
  if @built.get(choice) is some(known) { return known }

  // allow(may-not-terminate): each call has fewer checks left
  target = @build(choice.rows, choice.fallback, allowance)
  @built[choice] = target
  target
}

// Gives each part of an `any_of` a row of its own, and stops at a row that always holds.
fn Builder.simplified(self, rows: [Row], fallback: Target) -> Choice {
  var choice = Choice { rows: [], fallback }
  for row in rows {
    if row.condition == yes {
      choice.fallback = row.target
      break
    }

    if @conditions.formula(row.condition) is :any_of(parts) {
      for condition in parts { choice.rows.push(Row { ..row, condition }) }
    } else {
      choice.rows.push(row)
    }
  }

  while choice.rows.last()?.target == choice.fallback { _ = choice.rows.pop() }
  choice
}

fn Builder.build(edit self, rows: [Row], fallback: Target, allowance: F64) -> Target {
  if rows is [only] and @conditions.formula(only.condition) is :all_of(parts) {
    return @chain(copy parts, only.target, fallback, allowance)
  }

  scalar = @conditions.most_awaited(rows[0].condition, rows.map(row => row.condition))

  // The last rows needn't be copied into every branch if they don't care about this scalar.
  last = rows.find_last_where(row => @conditions.is_waiting_for(row.condition, scalar))
    else panic("the first row is waiting for it")
  if last + 1 < rows.size { return @cut(rows, last + 1, fallback, allowance) }

  fork = @fork(rows, scalar, allowance) else return @divide(rows, scalar, fallback, allowance)
  var targets = List<Target>()
  for outcome in fork.outcomes {
    targets.push(@first_of(outcome, fallback, allowance / fork.growth))
  }

  ranges = fork.ranges.map(((low, high, outcome)) => Edge { low, high, target: targets[outcome] })
  @decisions.branch_on(scalar, ranges, fallback)
}

// Searches the rows before `at`, and the rest only if none of those holds.
fn Builder.cut(edit self, rows: [Row], at: Size, fallback: Target, allowance: F64) -> Target {
  search_rest = @first_of(rows[at..], fallback, allowance)
  @first_of(rows[..at], search_rest, allowance)
}

// Searches the rows that test a scalar, and then those that don't, so that none has to be copied.
fn Builder.divide(
  edit self,
  rows: [Row],
  scalar: Scalar,
  fallback: Target,
  allowance: F64,
) -> Target {
  require rows.size >= 2  // A single check never grows.

  var testers = List<Row>(), others = List<Row>()
  for row in rows {
    if @conditions.is_waiting_for(row.condition, scalar) {
      testers.push(row)
    } else {
      others.push(row)
    }
  }

  // If they all test it, the growth comes from ranges that overlap.
  lowest_other = others.first() else return @cut(rows, rows.size / 2, fallback, allowance)

  // A row that has moved ahead of a lower answer hasn't won until the others have been searched.
  search_others = @first_of(others, fallback, allowance)
  for edit row in testers {
    if lowest_other.target.beats(row.target) { row.target = row.target.followed_by(search_others) }
  }

  @first_of(testers, search_others, allowance)
}

// Tests one row's parts in turn. Constants go first, in the order of their bytes, so that they can
// be combined.
fn Builder.chain(
  edit self,
  take parts: List<Condition>,
  target: Target,
  fallback: Target,
  allowance: F64,
) -> Target {
  parts.sort_by(part => match @conditions.formula(part) {
    :check(check) if check.low == check.high =>
      (Int(check.then != yes), check.scalar.word.first_bit())
    else => (2, 0)
  })

  var next = target
  for condition in reverse parts {
    next = @first_of([Row { condition, target: next }], fallback, allowance)
  }

  next
}

type Fork {
  // The different lists of rows that can be left once a scalar is known.
  outcomes: Set<List<Row>>,

  // Each range of the scalar's values, with the position of its outcome.
  ranges: List<(u64, u64, Int)>,

  // How many times as many checks the outcomes have as the rows did, but at least 1.
  growth: F64,
}

// Returns none if the rows would grow by more than their allowance.
fn Builder.fork(edit self, rows: [Row], scalar: Scalar, allowance: F64) -> Fork? {
  weight_before = @weight(rows)
  var fork = Fork { outcomes: Set(), ranges: [], growth: 1.0 }, weight_after = 0
  var sweep = Sweep(edit @conditions, rows.map(row => row.condition), scalar)
  while sweep.advance() {
    var left = List<Row>()
    for remainder in sweep.remainders {
      left.push(Row { condition: remainder.condition, target: rows[remainder.index].target })
      if remainder.condition == yes { break }
    }

    if not fork.outcomes.has(left) { weight_after += @weight(left) }
    fork.growth = max(F64(weight_after) / F64(weight_before), 1.0)
    if fork.growth > allowance { return none }
    fork.ranges.push((sweep.low, sweep.high, number_in(edit fork.outcomes, left)))
  }

  fork
}

fn Builder.weight(self, rows: [Row]) -> Int { rows.sum(row => @conditions.weight(row.condition)) }
