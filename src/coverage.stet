// Looks for a gap, which is a record that no case handles.

part of reports

pub type Coverage =
  | complete                     // Every record that a run accepts matches some case.
  | unknown_tags_only(List<u8>)  // Only records with an unlisted tag match none, as this one does.
  | unhandled(List<u8>)          // This record matches no case, though its tags are all listed.
  | undecided                    // The limit on the reports was reached first.

// Returns a record that matches no case, if one was found.
pub fn Coverage.example(self) -> [u8]? {
  claim (result is none) == (self is :complete | :undecided)
  claim if self is :unhandled(record) | :unknown_tags_only(record) { result == record[..] }

  match self {
    :complete | :undecided => none
    :unknown_tags_only(record) | :unhandled(record) => record
  }
}

// The records among which a gap is looked for. A layout with tags takes up to three questions, in
// this order. Each shares the steps that are left equally with those that may come after it.
table Scope          | questions_left: Int {
  first_alternatives | 3
  listed_tags        | 2
  any_tags           | 1
  without_tags       | 1
}

type Gap = found(List<u8>) | absent | unknown

fn Reporter.judge_coverage(
  edit self,
  layout: Layout,
  edit lowering: Lowering,
  graph: Graph,
  refused: Refused?,
) -> Coverage {
  proved require lowering.is_ready()
  claim lowering.is_ready() and @budget.limit == old @budget.limit
  claim if @budget.limit is none { result is not :undecided }
  claim if (old @budget).is_spent() { result is :undecided }
  claim if result.example() is some(example) {
    example.size >= graph.record_size and graph.winner(example) is none
  }

  if not has_tags(layout) {
    return match take @find_gap(:without_tags, layout, edit lowering, graph, refused) {
      :found(example) => :unhandled(example)
      :absent => :complete
      :unknown => :undecided
    }
  }

  // The first alternatives usually have a gap, which saves listing the others.
  first = @find_gap(:first_alternatives, layout, edit lowering, graph, refused)
  if take first is :found(example) { return :unhandled(example) }

  listed = @find_gap(:listed_tags, layout, edit lowering, graph, refused)
  are_listed_handled = listed is :absent
  if take listed is :found(example) { return :unhandled(example) }

  match take @find_gap(:any_tags, layout, edit lowering, graph, refused) {
    :found(example) => if are_listed_handled { :unknown_tags_only(example) } else { :undecided }
    :absent => :complete
    :unknown => :undecided
  }
}

// A gap is a record that one more case would win, if that case matched the whole scope.
fn Reporter.find_gap(
  edit self,
  scope: Scope,
  layout: Layout,
  edit lowering: Lowering,
  graph: Graph,
  refused: Refused?,
) -> Gap {
  proved require lowering.is_ready()
  claim lowering.is_ready() and @budget.limit == old @budget.limit
  claim if @budget.limit is none { result is not :unknown }
  claim if (old @budget).is_spent() { result is :unknown and @budget.is_spent() }

  // This rests on the check at the end, and not on the search.
  claim if result is :found(example) {
    example.size >= graph.record_size and graph.winner(example) is none
  }

  if @budget.is_spent() { return :unknown }
  own = lowering.terms_for(scope.pattern(layout)) catch _ {
    panic("the pattern was made from the layout")
  }

  terms = lowering.out
  question = Question {
    terms: own,
    earlier_cases: terms.cases.size,
    plan: plan_for_coverage(terms),
  }

  var prober = Prober(terms, graph, @probe_allowance, refused?.graph, @kept.take())
  var share = Budget(@budget.share(scope.questions_left))
  verdict = judge(question, terms, refused, edit prober, edit @search, edit share)
  @budget.spend(share.spent)

  size = terms.record_size
  gap: Gap = match verdict {
    some(:wins) if size <= short_length or @budget.affords_example(size) =>
      :found(prober.record()[..size])
    some(:hidden(_)) => :absent
    some(:wins) | none => :unknown
  }

  @kept = prober.into_kept()
  if gap is :found(example) and graph.winner(example) is not none {
    panic("the search and the graph disagree about an unhandled record")
  }

  gap
}

fn Scope.pattern(self, layout: Layout) -> Pattern {
  match self {
    :first_alternatives => with_known_tags(layout, 1)
    :listed_tags | :without_tags => with_known_tags(layout, Int.max_value())
    :any_tags => :anything
  }
}

fn has_tags(layout: Layout) -> Bool {
  match layout {
    :integer(_) | :bytes(_) => false
    :record(record) => record.fields.any(field => has_tags(field.layout))
    :union(_) => true
    :sequence(_) | :counted(_) | :selected(_) => panic("the layout is fixed")
  }
}

// Matches the records in which each active union has one of its first `count` alternatives.
fn with_known_tags(layout: Layout, count: Int) -> Pattern {
  match layout {
    :integer(_) | :bytes(_) => :anything
    :record(record) => :fields(record.fields.filter_map(field => {
      if field.layout is :integer(_) | :bytes(_) { return none }
      (field.name, with_known_tags(field.layout, count))
    }))
    :union(union) => :one_of(
      union.alternatives.first_items(count)
        .map(each => :alternative(each.name, with_known_tags(each.layout, count)))
    )
    :sequence(_) | :counted(_) | :selected(_) => panic("the layout is fixed")
  }
}
