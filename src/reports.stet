// Finds the cases that can never win, and a record that no case handles.
//
// Both come down to one kind of question, which src/judging.stet answers. This module decides which
// to ask, and how many of the limit's steps each may use.

import ./budget { Budget, short_length }
import ./case_search { CaseSearch }
import ./decoding { decode_integer }
import ./graph { Graph }
import ./judging { Refused, judge }
import ./layout { Layout }
import ./lowering { Lowering }
import ./pattern { Pattern }
import ./placement { Placement }
import ./plans { plan_for_case, plan_for_coverage }
import ./probe_count { most_probes }
import ./probing { Prober, Question }
import ./shape { Shape, Source }
import ./terms { Terms }
import ./view { View, malformed }

part coverage, dead_cases, examples

// How much work the reports may do before they give up.
pub type ReportLimit =
  | usual        // `usual_steps`, and some more for a long list.
  | steps(Size)  // A step takes a few nanoseconds, and less than half a byte.
  | unlimited    // Nothing is undecided, however long that takes.
  | no_reports   // Everything is undecided.

pub const usual_steps = 500_000_000

// The usual limit grows by this much for each case, and for each constant or range in one.
const steps_per_item = 1000

fn steps_for(limit: ReportLimit, terms: Terms) -> Int? {
  match limit {
    :usual => usual_steps + steps_per_item * (terms.cases.size + terms.ranges.size)
    :steps(steps) => steps
    :unlimited => none
    :no_reports => 0
  }
}

pub data Reports { dead_cases: List<DeadCase>, undecided_cases: List<Size>, coverage: Coverage }

spec fn Reports.are_all_decided(self) -> Bool {
  @undecided_cases.is_empty() and @coverage is not :undecided
}

spec fn Reports.are_all_undecided(self, case_count: Int) -> Bool {
  @dead_cases.is_empty()
    and @coverage is :undecided
    and @undecided_cases.size == case_count
    and every i, case in @undecided_cases { case == i }
}

// `graph` has to be the one for the lowered cases. The reports add terms of their own to those.
pub fn on_fixed(
  layout: Layout,
  edit lowering: Lowering,
  graph: Graph,
  limit: ReportLimit,
) -> Reports {
  proved require lowering.is_ready()
  claim if limit is :unlimited { result.are_all_decided() }
  claim if limit is :no_reports { result.are_all_undecided(old lowering.out.cases.size) }

  var reporter = Reporter(lowering.out, steps_for(limit, lowering.out))
  reporter.report(layout, edit lowering, graph)
}

// The same for a sequence, given the cases of its view.
pub fn on_sequence(
  shape: Shape,
  view: View,
  edit lowering: Lowering,
  graph: Graph,
  limit: ReportLimit,
) -> Reports {
  proved require lowering.is_ready()
  claim if limit is :unlimited { result.are_all_decided() }
  claim if limit is :no_reports { result.are_all_undecided(old lowering.out.cases.size) }

  var reporter = Reporter(lowering.out, steps_for(limit, lowering.out))
  var reports = reporter.report(view.layout, edit lowering, graph, malformed(shape))
  reports.coverage = reporter.with_real_example(reports.coverage, shape, view, edit lowering, graph)
  reports
}

// What's carried from one question to the next.
type Reporter {
  budget: Budget,
  search: CaseSearch,
  probe_allowance: Int,
  kept: List<u8>? = none,  // Where probing left off.
}

fn Reporter.new(terms: Terms, steps: Int?, probe_allowance: Int = most_probes) -> Reporter {
  Reporter { budget: Budget(steps), search: CaseSearch(terms.cases.size), probe_allowance }
}

// Reports on a layout of fixed size, without the records that match `refusal`. The cases come
// first, since the coverage gets the steps that they leave and needn't search the dead ones.
fn Reporter.report(
  edit self,
  layout: Layout,
  edit lowering: Lowering,
  graph: Graph,
  refusal: Pattern? = none,
) -> Reports {
  proved require lowering.is_ready()
  claim lowering.is_ready() and @budget.limit == old @budget.limit
  claim if @budget.limit is none { result.are_all_decided() }
  claim if old @budget.limit == 0 and old @budget.spent == 0 {
    result.are_all_undecided(old lowering.out.cases.size)
  }

  var refused: Refused? = none
  if refusal is some(pattern) { refused = Refused(pattern, edit lowering, edit @search) }
  (dead_cases, undecided_cases) = @judge_cases(lowering.out, graph, refused)
  coverage = @judge_coverage(layout, edit lowering, graph, refused)
  Reports { dead_cases, undecided_cases, coverage }
}
