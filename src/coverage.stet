// Finds the cases that can never win, and the records that no case handles.

import ./budget { Budget, short_length }
import ./case_search { CaseSearch }
import ./graph { Graph }
import ./judging { Refused, judge }
import ./layout { Layout }
import ./lowering { Lowering }
import ./pattern { Pattern }
import ./plans { plan_for_case, plan_for_coverage }
import ./probe_count { most_probes }
import ./probing { Prober, Question }
import ./search
import ./terms { Terms }

// Every accepted record that matches this case also matches one of the earlier cases in
// `hidden_by`. That's empty if its pattern matches none.
pub data DeadCase { case: Size, hidden_by: List<Size> }

pub type Coverage =
  | complete                     // Every record that a run accepts matches some case.
  | unknown_tags_only(List<u8>)  // Only records with an unlisted tag match none, as this one does.
  | unhandled(List<u8>)          // This record matches no case, though its tags are all listed.
  | undecided                    // The limit on the reports was reached first.

// Returns a record that matches no case, if one was found.
pub fn Coverage.example(self) -> [u8]? {
  claim (result is none) == (self is :complete | :undecided)
  claim if self is :unhandled(record) | :unknown_tags_only(record) { result == record[..] }

  match self {
    :complete | :undecided => none
    :unknown_tags_only(record) | :unhandled(record) => record
  }
}

// How much work the reports may do before they give up.
pub type ReportLimit =
  | usual        // `usual_steps`, and some more for a long list.
  | steps(Size)  // A step takes a few nanoseconds, and less than half a byte.
  | unlimited    // Nothing is undecided, however long that takes.
  | no_reports   // Everything is undecided.

pub const usual_steps = 500_000_000

// The usual limit grows by this much for each case, and for each constant or range in one.
const steps_per_item = 1000

pub fn steps_for(limit: ReportLimit, terms: Terms) -> Int? {
  match limit {
    :usual => usual_steps + steps_per_item * (terms.cases.size + terms.ranges.size)
    :steps(steps) => steps
    :unlimited => none
    :no_reports => 0
  }
}

pub data Reporter {
  budget: Budget,
  search: CaseSearch,
  probe_allowance: Int = most_probes,
  dead: List<DeadCase> = [],
  undecided: List<Size> = [],
  kept: List<u8>? = none,  // Where probing left off.
}

// Fills in `dead` and `undecided`. It goes round the undecided cases, and gives each an equal share
// of steps, so that a hard one can't use up a plain one's. The shares grow with each round.
pub fn Reporter.judge_cases(edit self, terms: Terms, graph: Graph, refused: Refused? = none) {
  claim @budget.limit == old @budget.limit
  claim if @budget.limit is none { @undecided.is_empty() }
  claim if old @budget.limit == 0 and old @budget.spent == 0 {
    @budget.is_spent()
      and @dead.size == old @dead.size
      and @undecided.size == terms.cases.size
      and every i, case in @undecided { case == i }
  }

  @undecided = List.filled_by(terms.cases.size, case => case)

  // A quarter is kept for the coverage, and the first round takes at most half of the rest.
  var budget = Budget(@budget.share(1).map(steps => steps - steps / 4))
  var steps_each = budget.share(2 * @undecided.size)
  var prober = Prober(terms, graph, @probe_allowance, refused?.graph)

  // allow(may-not-terminate): each try uses some steps, and with no limit it settles its case
  while not @undecided.is_empty() and not budget.is_spent() {
    for case in replace(edit @undecided, []) {
      plan = plan_for_case(prober.efforts)
      question = Question { terms: terms.cases[case], earlier_cases: case, plan }
      var share = Budget(budget.up_to(steps_each))
      match take judge(question, terms, refused, edit prober, edit @search, edit share) {
        some(:wins) => check_win(terms, graph, refused, case, prober.record())
        some(:hidden(hidden_by)) => {
          @dead.push(DeadCase { case, hidden_by })
          @search.leave_out(case)
        }
        none => @undecided.push(case)
      }

      budget.spend(share.spent)
    }

    steps_each = larger_share(steps_each, budget.share(@undecided.size))
  }

  @kept = prober.into_kept()
  @budget.spend(budget.spent)
  @dead.sort_by(dead => dead.case)
}

// A try starts from nothing, so it's only worth repeating with far more steps.
fn larger_share(last: Int?, equal: Int?) -> Int? { max((try last).saturating_mul(4), try equal) }

// The graph is proved right, so this shows that the case can win, however it was judged.
fn check_win(terms: Terms, graph: Graph, refused: Refused?, case: Size, record: [u8]) {
  is_refused = refused is some(these) and these.graph.winner(record) is not none
  if is_refused or not (graph.winner(record) is some(term) and terms.terms[term].case == case) {
    panic("the search and the graph disagree about a case that can win")
  }
}

// The cases have to be judged first.
pub fn Reporter.find_gap(
  edit self,
  layout: Layout,
  edit lowering: Lowering,
  graph: Graph,
  refused: Refused? = none,
) -> Coverage {
  proved require lowering.is_ready()
  claim if old @budget.limit is none { result is not :undecided }
  claim if (old @budget).is_spent() { result is :undecided }

  // This rests on the check at the end, and not on the search.
  claim if result.example() is some(example) {
    example.size >= graph.record_size and graph.winner(example) is none
  }

  gap = @judge_coverage(layout, edit lowering, graph, refused)
  if gap.example() is some(example) and graph.winner(example) is not none {
    panic("the search and the graph disagree about an unhandled record")
  }

  gap
}

fn Reporter.judge_coverage(
  edit self,
  layout: Layout,
  edit lowering: Lowering,
  graph: Graph,
  refused: Refused?,
) -> Coverage {
  proved require lowering.is_ready()
  claim if old @budget.limit is none { result is not :undecided }
  claim if (old @budget).is_spent() { result is :undecided }

  // The first alternatives usually have a gap, which saves listing the others.
  first = @judge_last(
    with_known_tags(layout, 1),
    if has_tags(layout) { 3 } else { 1 },
    edit lowering,
    graph,
    refused,
  )
  if first is :unhandled(_) or not has_tags(layout) { return first }

  listed = @judge_last(with_known_tags(layout, Int.max_value()), 2, edit lowering, graph, refused)
  if listed is :unhandled(_) { return listed }
  match take @judge_last(:anything, 1, edit lowering, graph, refused) {
    :complete => :complete
    :unhandled(example) if listed is :complete => :unknown_tags_only(example)
    else => :undecided
  }
}

// Judges the coverage of just the records that match a pattern, with one of `parts` shares of
// what's left. Any gap is given as `unhandled`.
fn Reporter.judge_last(
  edit self,
  pattern: Pattern,
  parts: Int,
  edit lowering: Lowering,
  graph: Graph,
  refused: Refused?,
) -> Coverage {
  proved require lowering.is_ready()
  claim lowering.is_ready() and @budget.limit == old @budget.limit
  claim if @budget.limit is none { result is not :undecided }
  claim if (old @budget).is_spent() { result is :undecided and @budget.is_spent() }

  if @budget.is_spent() { return :undecided }
  own = lowering.terms_for(pattern) catch _ { panic("the pattern was made from the layout") }
  terms = lowering.out
  var prober = Prober(terms, graph, @probe_allowance, refused?.graph, @kept.take())
  size = terms.record_size
  question = Question {
    terms: own,
    earlier_cases: terms.cases.size,
    plan: plan_for_coverage(terms),
  }

  var share = Budget(@budget.share(parts))
  verdict = judge(question, terms, refused, edit prober, edit @search, edit share)
  @budget.spend(share.spent)
  gap: Coverage = match verdict {
    some(:hidden(_)) => :complete
    some(:wins) => if size <= short_length or @budget.affords_example(size) {
      :unhandled(prober.record()[..size])
    } else {
      :undecided
    }
    none => :undecided
  }

  @kept = prober.into_kept()
  gap
}

fn has_tags(layout: Layout) -> Bool {
  match layout {
    :integer(_) | :bytes(_) => false
    :record(record) => record.fields.any(field => has_tags(field.layout))
    :union(_) => true
    :sequence(_) | :counted(_) | :selected(_) => panic("the layout is fixed")
  }
}

// Matches the records in which each active union has one of its first `count` alternatives.
fn with_known_tags(layout: Layout, count: Int) -> Pattern {
  match layout {
    :integer(_) | :bytes(_) => :anything
    :record(record) => :fields(record.fields.filter_map(field => {
      if field.layout is :integer(_) | :bytes(_) { return none }
      (field.name, with_known_tags(field.layout, count))
    }))
    :union(union) => :one_of(
      union.alternatives.first_items(count)
        .map(each => :alternative(each.name, with_known_tags(each.layout, count)))
    )
    :sequence(_) | :counted(_) | :selected(_) => panic("the layout is fixed")
  }
}
