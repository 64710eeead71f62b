// Conditions on a record's scalars. Each distinct one is stored once, so that comparing two is
// comparing two numbers.
//
// A scalar inside an alternative is only mentioned in the `then` of a check of that alternative's
// tag. So whatever a condition is waiting for is active, and no two such scalars share a bit.

import ./budget { Budget }
import ./section { Section }
import ./terms { Scalar, Terms, Test }

pub type Condition { index: Int }

pub const no = Condition { index: 0 }
pub const yes = Condition { index: 1 }

// `no` is an empty `any_of`, and `yes` is an empty `all_of`.
pub type Formula = check(Check) | all_of(List<Condition>) | any_of(List<Condition>)

// Holds if the scalar is from `low` to `high`, and `then` holds too.
pub data Check { scalar: Scalar, low: u64, high: u64, then: Condition = yes } where low <= high

// A condition's index is its formula's position here. The value is its weight. All work on the
// conditions is charged to the budget. Once that's spent, a sweep, a search, `opposite`, `given`
// and `within` all stop early, and what they return means nothing.
pub type Conditions { formulas: Map<Formula, Int>, pub budget: Budget = Budget(none) }

pub fn Conditions.new() -> Conditions {
  Conditions { formulas: Map.of_pairs([(Formula.any_of([]), 0), (Formula.all_of([]), 0)]) }
}

pub fn Conditions.formula(self, condition: Condition) -> read Formula {
  @formulas.key_at(condition.index)
}

// Returns how many checks a condition has.
pub fn Conditions.weight(self, condition: Condition) -> Int { @formulas.value_at(condition.index) }

// Pays for going once through a condition, and says whether there was enough left.
pub fn Conditions.affords_pass(edit self, condition: Condition) -> Bool {
  @budget.affords(2 + 4 * @weight(condition))
}

// Whether a condition tests a scalar without first testing some tag that encloses it.
pub fn Conditions.is_waiting_for(self, condition: Condition, scalar: Scalar) -> Bool {
  match @formula(condition) {
    :check(check) => check.scalar == scalar
    // allow(may-not-terminate): a formula only refers to earlier ones
    :all_of(parts) | :any_of(parts) => parts.any(part => @is_waiting_for(part, scalar))
  }
}

// Adds each scalar that a condition is waiting for, perhaps more than once.
pub fn Conditions.add_awaited(self, condition: Condition, edit scalars: List<Scalar>) {
  match @formula(condition) {
    :check(check) => scalars.push(check.scalar)
    // allow(may-not-terminate): a formula only refers to earlier ones
    :all_of(parts) | :any_of(parts) => for part in parts { @add_awaited(part, edit scalars) }
  }
}

// Of the scalars that `leader` is waiting for, returns the one that most of `others` are too.
pub fn Conditions.most_awaited(self, leader: Condition, others: [Condition]) -> Scalar {
  var scalars = List<Scalar>()
  @add_awaited(leader, edit scalars)
  var tallies = Map.of(scalars, scalar => (scalar, Tally {}))
  for index, other in others {
    scalars.clear()
    @add_awaited(other, edit scalars)
    for scalar in scalars {
      if edit tallies.get(scalar) is some(tally) and tally.last_voter != index {
        tally = Tally { votes: tally.votes + 1, last_voter: index }
      }
    }
  }

  // Of those that tie, the search settles the one that comes first in the record.
  entries = tallies.entry_list()
  best = entries.min_by(entry => (-entry.value.votes, entry.key.word.first_bit()))
  best?.key else panic("a condition that isn't yes or no has a check")
}

type Tally { votes: Int = 0, last_voter: Int? = none }

pub fn Conditions.check(edit self, check: Check) -> Condition {
  if check.then == no { no } else { @intern(:check(check), 1 + @weight(check.then)) }
}

pub fn Conditions.all_of(edit self, parts: [Condition]) -> Condition {
  if parts.has(no) { return no }
  var flat = List<Condition>()
  for part in parts {
    if @formula(part) is :all_of(inner) { flat.extend(inner) } else { flat.push(part) }
  }

  put_in_order(edit flat)
  if flat is [only] { return only }
  weight = flat.sum(part => @weight(part))
  @intern(:all_of(flat), weight)
}

pub fn Conditions.any_of(edit self, parts: [Condition]) -> Condition {
  if parts.has(yes) { return yes }
  var flat = List<Condition>()
  for part in parts {
    if @formula(part) is :any_of(inner) { flat.extend(inner) } else { flat.push(part) }
  }

  put_in_order(edit flat)
  if flat is [only] { return only }
  weight = flat.sum(part => @weight(part))
  @intern(:any_of(flat), weight)
}

// Returns the condition that one of some terms holds.
pub fn Conditions.any_term(edit self, terms: Terms, section: Section) -> Condition {
  // allow(may-not-terminate): a choice only refers to earlier terms
  @any_of(section.of(terms.terms).map(term => @all_tests(terms, term.tests.of(terms.tests))))
}

fn Conditions.all_tests(edit self, terms: Terms, tests: [Test]) -> Condition {
  var parts = List<Condition>(), rest = tests
  while rest is [test, ..] {
    count = if test.kind is :tag {
      rest[1..].find_where(later => later.depth <= test.depth) else (rest.size - 1)
    } else {
      0
    }

    if test.kind is :choice {
      parts.push(@any_term(terms, test.options))
    } else {
      then = @all_tests(terms, rest[1..1 + count])
      scalar = terms.scalars.key_at(test.scalar)
      ranges = terms.ranges_of(test)
      parts.push(@any_of(ranges.map(each => @check(Check {
        scalar,
        low: each.low,
        high: each.high,
        then,
      }))))
    }

    rest = rest[1 + count..]
  }

  @all_of(parts)
}

pub fn Conditions.opposite(edit self, condition: Condition) -> Condition {
  if @budget.is_spent() { return no }
  match copy @formula(condition) {
    :check(check) => {
      // allow(may-not-terminate): a formula only refers to earlier ones
      then = @opposite(check.then)
      var ways: List<Condition> = [@check(Check { ..check, then })]
      scalar = check.scalar
      largest = scalar.word.largest_value()
      if check.low > 0 {
        ways.push(@check(Check { scalar, low: 0, high: check.low - 1 }))
      }

      if check.high < largest {
        ways.push(@check(Check { scalar, low: check.high + 1, high: largest }))
      }

      @any_of(ways)
    }
    :all_of(parts) => @any_of(parts.map(part => @opposite(part)))
    :any_of(parts) => @all_of(parts.map(part => @opposite(part)))
  }
}

// Adds scalars that a condition holds to one value.
pub fn Conditions.add_constants(self, condition: Condition, edit constants: Map<Scalar, u64>) {
  match @formula(condition) {
    :check(check) => if check.low == check.high {
      constants[check.scalar] = check.low

      // allow(may-not-terminate): a formula only refers to earlier ones
      @add_constants(check.then, edit constants)
    }
    :all_of(parts) => for part in parts { @add_constants(part, edit constants) }
    :any_of(_) => {}
  }
}

// Adds the lowest and highest values that some scalars can have, if a condition holds.
pub fn Conditions.add_bounds(self, condition: Condition, edit bounds: Map<Scalar, (u64, u64)>) {
  match @formula(condition) {
    :check(check) => {
      bounds[check.scalar] = (check.low, check.high)

      // allow(may-not-terminate): a formula only refers to earlier ones
      @add_bounds(check.then, edit bounds)
    }
    :all_of(parts) => for part in parts { @add_bounds(part, edit bounds) }
    :any_of(_) => {}
  }
}

// Whether some bounds are plainly enough for a condition to hold. It's false once the budget is
// spent.
pub fn Conditions.follows_from(
  self,
  condition: Condition,
  bounds: Map<Scalar, (u64, u64)>,
  edit budget: Budget,
) -> Bool {
  if not budget.affords(8) { return false }
  match @formula(condition) {
    :check(check) => {
      (low, high) = bounds.get(check.scalar) else return false

      // allow(may-not-terminate): a formula only refers to earlier ones
      check.low <= low and high <= check.high and @follows_from(check.then, bounds, edit budget)
    }
    :all_of(parts) => parts.all(part => @follows_from(part, bounds, edit budget))
    :any_of(parts) => parts.any(part => @follows_from(part, bounds, edit budget))
  }
}

// Returns what's left of a condition once some scalars are known.
pub fn Conditions.given(edit self, condition: Condition, constants: Map<Scalar, u64>) -> Condition {
  if @budget.is_spent() { return no }
  match copy @formula(condition) {
    :check(check) => {
      value = constants.get(check.scalar) else return condition

      // allow(may-not-terminate): a formula only refers to earlier ones
      if check.low <= value <= check.high { @given(check.then, constants) } else { no }
    }
    :all_of(parts) => @all_of(parts.map(part => @given(part, constants)))
    :any_of(parts) => @any_of(parts.map(part => @given(part, constants)))
  }
}

// Returns the lowest and highest values that some scalars can have, if a condition doesn't hold.
pub fn Conditions.bounds_outside(self, condition: Condition) -> Map<Scalar, (u64, u64)> {
  var bounds = Map<Scalar, (u64, u64)>()
  ways: List<Condition> = if @formula(condition) is :any_of(parts) { parts } else { [condition] }
  for way in ways {
    :check(check) = @formula(way) else continue
    if check.then != yes { continue }
    edit bound = bounds.get_or_insert(check.scalar, (0, check.scalar.word.largest_value()))
    if check.low <= bound.0 <= check.high < bound.1 { bound.0 = check.high + 1 }
    if bound.0 < check.low <= bound.1 <= check.high { bound.1 = check.low - 1 }
  }

  bounds
}

// Leaves out the checks that some bounds settle. A tag's contents still wait for their tag.
pub fn Conditions.within(
  edit self,
  condition: Condition,
  bounds: Map<Scalar, (u64, u64)>,
) -> Condition {
  if @budget.is_spent() { return no }
  match copy @formula(condition) {
    :check(check) => {
      (low, high) = bounds.get(check.scalar) else return condition
      if high < check.low or check.high < low { return no }
      if check.low <= low and high <= check.high and check.then == yes { yes } else { condition }
    }
    // allow(may-not-terminate): a formula only refers to earlier ones
    :all_of(parts) => @all_of(parts.map(part => @within(part, bounds)))
    :any_of(parts) => @any_of(parts.map(part => @within(part, bounds)))
  }
}

// Gives equal sets of conditions equal lists.
fn put_in_order(edit parts: List<Condition>) {
  parts.sort_by(part => part.index)
  parts.dedup()
}

fn Conditions.intern(edit self, formula: Formula, weight: Int) -> Condition {
  size = if formula is :all_of(parts) | :any_of(parts) { parts.size } else { 0 }
  known = @formulas.size
  index = @formulas.position_or_insert(formula, weight)
  @budget.spend(20 + 4 * size)
  if index == known { @budget.keep(150 + 12 * size) }
  Condition { index }
}
