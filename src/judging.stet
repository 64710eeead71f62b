// Answers one question about a list, which is whether some terms can win after its first cases.
//
// Probing the graph settles nearly every question. The rest go to a search, which always answers if
// it's given enough steps.

import ./assembly { graph_of }
import ./budget { Budget }
import ./case_search { CaseSearch }
import ./condition { Condition, no }
import ./graph { Graph }
import ./lowering { Lowering }
import ./pattern { Pattern }
import ./probing { Prober, Question, Verdict }
import ./terms { Terms }

// The records that a run refuses before it tries any case. The reports leave them out.
pub type Refused { pub readonly graph: Graph, condition: Condition }

pub fn Refused.new(pattern: Pattern, edit lowering: Lowering, edit search: CaseSearch) -> Refused {
  proved require lowering.is_ready()
  claim lowering.is_ready() and lowering.out.cases == old lowering.out.cases

  own = lowering.terms_for(pattern) catch _ { panic("the pattern was made from the layout") }
  terms = lowering.out
  Refused { graph: graph_of(terms, [own]), condition: search.condition_for(terms, own) }
}

// Probing gets half of the steps, and the search gets all that it leaves. Returns none if they run
// out.
pub fn judge(
  question: Question,
  terms: Terms,
  refused: Refused?,
  edit prober: Prober,
  edit search: CaseSearch,
  edit budget: Budget,
) -> Verdict? {
  claim if budget.limit is none { result is not none }

  if budget.is_spent() { return none }
  var half = Budget(budget.share(2))
  probed = prober.judge(question, edit half)
  budget.spend(half.spent)
  if probed is not none { return probed }

  match try search.judge(terms, question, refused?.condition else no, edit budget) {
    :avoided(values) => {
      prober.adopt(question.plan.after_search, values, edit budget)
      :wins
    }
    :covered(cases) => :hidden(cases.map(each => Size(each)))
  }
}
