// Puts a question to the search, by turning the cases into conditions.

import ./budget { Budget }
import ./condition { Condition, Conditions, no, yes }
import ./probing { Question }
import ./search { Finding, avoid_all }
import ./section { Section }
import ./terms { Scalar, Terms }

// What it takes to turn a plain test into a condition.
const steps_per_test = 100

// The cases are only turned into conditions once a search needs them. A dead one's is `no`.
pub type CaseSearch {
  conditions: Conditions = Conditions.new(),
  of_case: List<Condition>,
  converted: Size = 0,  // Only this many cases have their own conditions yet.
}

pub fn CaseSearch.new(case_count: Size) -> CaseSearch {
  CaseSearch { of_case: List.filled(case_count, yes) }
}

// A dead case hides nothing that the cases before it don't.
pub fn CaseSearch.leave_out(edit self, dead: Size) { @of_case[dead] = no }

// This isn't counted, since it takes time in proportion to the terms.
pub fn CaseSearch.condition_for(edit self, terms: Terms, own: Section) -> Condition {
  @conditions.any_term(terms, own)
}

// A `covered` result lists cases. `refusal` holds for the records that are to be left out. Returns
// none if the budget runs out.
pub fn CaseSearch.judge(
  edit self,
  terms: Terms,
  question: Question,
  refusal: Condition,
  edit budget: Budget,
) -> Finding? {
  claim if budget.limit is none { result is not none }

  // A search starts by going through the case, so a large one waits for a large enough share.
  left = budget.left()
  if left is some(few) and few < steps_per_test * terms.cost_of(question.terms) {
    budget.spend(few)
    return none
  }

  @convert_first(terms, question.earlier_cases)
  condition = @condition_for(terms, question.terms)
  @conditions.budget.renew(left)
  finding = search_after(edit @conditions, condition, @of_case[..question.earlier_cases], refusal)
  budget.spend(@conditions.budget.spent)
  finding
}

fn CaseSearch.convert_first(edit self, terms: Terms, count: Size) {
  for case in @converted..count {
    if @of_case[case] != no { @of_case[case] = @condition_for(terms, terms.cases[case]) }
    @converted += 1
  }
}

// Judges a case's condition, given those of the cases before it and of the refused records. A
// `covered` result has positions in `earlier`.
fn search_after(
  edit conditions: Conditions,
  condition: Condition,
  earlier: [Condition],
  refusal: Condition,
) -> Finding? {
  claim if old conditions.budget.limit is none { result is not none }

  if condition == no { return :covered([]) }
  if plainly_wider(edit conditions, condition, earlier) is some(case) { return :covered([case]) }

  // The case's constants are put in all at once, where the search would take a level for each.
  var constants = Map<Scalar, u64>()
  conditions.add_constants(condition, edit constants)
  var obstacles = [condition] + earlier
  if refusal != no { obstacles.push(refusal) }
  for edit each in obstacles {
    if not conditions.affords_pass(each) { return none }
    each = conditions.given(each, constants)
  }

  obstacles[0] = conditions.opposite(obstacles[0])
  match try avoid_all(edit conditions, obstacles) {
    :avoided(values) => :avoided(constants.map((scalar, value) => (scalar.word, value)) + values)
    :covered(positions) => :covered(
      positions.filter(position => 0 < position <= earlier.size).map(position => position - 1)
    )
  }
}

// Returns an earlier case that a condition repeats, or that has all of its ranges. Among hard
// cases, a search could take very long to see that.
fn plainly_wider(edit conditions: Conditions, condition: Condition, earlier: [Condition]) -> Size? {
  if not conditions.budget.affords(earlier.size / 4) { return none }
  if earlier.find(condition) is some(case) { return case }

  var bounds = Map<Scalar, (u64, u64)>(), budget = conditions.budget
  conditions.add_bounds(condition, edit bounds)
  found = earlier.find_where(other => conditions.follows_from(other, bounds, edit budget))
  conditions.budget = budget
  found
}
