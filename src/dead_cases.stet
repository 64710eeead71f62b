// Finds the cases that can never win.

part of reports

// Every accepted record that matches this case also matches one of the earlier cases in
// `hidden_by`. That's empty if its pattern matches none.
pub data DeadCase { case: Size, hidden_by: List<Size> }

// Returns the dead cases and the undecided ones, both in order. It goes round the undecided cases,
// and gives each an equal share of steps, so that a hard one can't use up a plain one's. The shares
// grow with each round.
fn Reporter.judge_cases(
  edit self,
  terms: Terms,
  graph: Graph,
  refused: Refused?,
) -> (List<DeadCase>, List<Size>) {
  claim @budget.limit == old @budget.limit
  claim if @budget.limit is none { result.1.is_empty() }
  claim if old @budget.limit == 0 and old @budget.spent == 0 {
    @budget.is_spent()
      and result.0.is_empty()
      and result.1.size == terms.cases.size
      and every i, case in result.1 { case == i }
  }

  var dead = List<DeadCase>(), undecided = List.filled_by(terms.cases.size, case => Size(case))

  // A quarter is kept for the coverage, and the first round takes at most half of the rest.
  var budget = Budget(@budget.left().map(steps => steps - steps / 4))
  var steps_each = budget.share(2 * undecided.size)
  var prober = Prober(terms, graph, @probe_allowance, refused?.graph)

  // allow(may-not-terminate): each try uses some steps, and with no limit it settles its case
  while not undecided.is_empty() and not budget.is_spent() {
    for case in replace(edit undecided, []) {
      plan = plan_for_case(prober.efforts)
      question = Question { terms: terms.cases[case], earlier_cases: case, plan }
      var share = Budget(budget.up_to(steps_each))
      match take judge(question, terms, refused, edit prober, edit @search, edit share) {
        some(:wins) => check_win(terms, graph, refused, case, prober.record())
        some(:hidden(hidden_by)) => {
          dead.push(DeadCase { case, hidden_by })
          @search.leave_out(case)
        }
        none => undecided.push(case)
      }

      budget.spend(share.spent)
    }

    steps_each = larger_share(steps_each, budget.share(undecided.size))
  }

  @kept = prober.into_kept()
  @budget.spend(budget.spent)
  dead.sort_by(each => each.case)
  (dead, undecided)
}

// A try starts from nothing, so it's only worth repeating with far more steps.
fn larger_share(last: Int?, equal: Int?) -> Int? { max((try last).saturating_mul(4), try equal) }

// The graph is proved right, so this shows that the case can win, however it was judged.
fn check_win(terms: Terms, graph: Graph, refused: Refused?, case: Size, record: [u8]) {
  is_refused = refused is some(these) and these.graph.winner(record) is not none
  if is_refused or not (graph.winner(record) is some(term) and terms.terms[term].case == case) {
    panic("the search and the graph disagree about a case that can win")
  }
}
