// Finds the cases that can never win, and the records that no case handles.
//
// Probing the graph settles nearly every question. The rest go to a search, which always answers.

import ./condition { Condition, Conditions }
import ./graph { Graph }
import ./layout { Layout }
import ./lowering { Lowering }
import ./pattern { Pattern }
import ./probing { Prober, Verdict, most_probes }
import ./search { avoid_all }
import ./section { Section }
import ./terms { Scalar, Terms }

// Every record that matches this case also matches one of the earlier cases in `hidden_by`. That's
// empty if its pattern matches nothing.
pub data DeadCase { case: Size, hidden_by: List<Size> }

pub type Coverage =
  | complete                     // Any bytes at all match some case.
  | unknown_tags_only(List<u8>)  // Only records with an unlisted tag match none, as this one does.
  | unhandled(List<u8>)          // This record matches no case, though its tags are all listed.

// Returns a record that matches no case, if there is one.
pub fn Coverage.example(self) -> [u8]? {
  claim (result is none) == (self is :complete)
  claim if self is :unhandled(record) | :unknown_tags_only(record) { result == record[..] }

  match self {
    :complete => none
    :unknown_tags_only(record) | :unhandled(record) => record
  }
}

// The live cases are only turned into conditions once a search needs them.
pub data Reporter {
  probes: Int = most_probes,
  live: List<Size> = [],
  of_live: List<Condition> = [],
  conditions: Conditions = Conditions.new(),
}

pub fn Reporter.find_dead_cases(edit self, terms: Terms, graph: Graph) -> List<DeadCase> {
  var dead = List<DeadCase>(), prober = Prober(terms, graph)
  for case, own in terms.cases {
    match take (prober.judge(case, own, @probes) else @search(terms, own, graph.record_size)) {
      :wins(record) => {
        // The graph is proved right, so this shows that the case can win, however it was judged.
        if not (graph.winner(record) is some(term) and terms.terms[term].case == case) {
          panic("the search and the graph disagree about a case that can win")
        }

        @live.push(case)
      }
      :hidden(hidden_by) => {
        dead.push(DeadCase { case, hidden_by })
        prober.dead.add(case)
      }
    }
  }

  dead
}

// The dead cases have to be found first.
pub fn Reporter.find_gap(
  edit self,
  layout: Layout,
  edit lowering: Lowering,
  graph: Graph,
) -> Coverage {
  proved require lowering.is_ready()

  // This rests on the check at the end, and not on the search.
  claim if result.example() is some(example) {
    example.size >= graph.record_size and graph.winner(example) is none
  }

  // The first alternatives usually have a gap, which saves listing the others.
  well_formed = @unhandled(with_known_tags(layout, 1), edit lowering, graph)
    else @unhandled(with_known_tags(layout, Int.max_value()), edit lowering, graph)
  gap: Coverage = if well_formed is some(example) {
    :unhandled(example)
  } else if @unhandled(:anything, edit lowering, graph) is some(example) {
    :unknown_tags_only(example)
  } else {
    :complete
  }

  if gap.example() is some(example) and graph.winner(example) is not none {
    panic("the search and the graph disagree about an unhandled record")
  }

  gap
}

// Returns a record that a pattern would win if it came after all the cases.
fn Reporter.unhandled(
  edit self,
  pattern: Pattern,
  edit lowering: Lowering,
  graph: Graph,
) -> List<u8>? {
  proved require lowering.is_ready()
  claim lowering.is_ready()

  own = lowering.terms_for(pattern) catch _ { panic("the pattern was made from the layout") }
  terms = lowering.out
  var prober = Prober(terms, graph)
  match take (prober.judge(terms.cases.size, own, @probes)
      else @search(terms, own, graph.record_size)) {
    :wins(record) => record
    :hidden(_) => none
  }
}

// Matches the records in which each active union has one of its first `count` alternatives.
fn with_known_tags(layout: Layout, count: Int) -> Pattern {
  match layout {
    :integer(_) | :bytes(_) => :anything
    :record(record) => :fields(record.fields.filter_map(field => {
      if field.layout is :integer(_) | :bytes(_) { return none }
      (field.name, with_known_tags(field.layout, count))
    }))
    :union(union) => :one_of(
      union.alternatives.first_items(count)
        .map(each => :alternative(each.name, with_known_tags(each.layout, count)))
    )
  }
}

// Judges some terms as if they came after the live cases so far.
fn Reporter.search(edit self, terms: Terms, own: Section, record_size: Size) -> Verdict {
  edit conditions = @conditions
  for case in @live[@of_live.size..] {
    @of_live.push(conditions.any_term(terms, terms.cases[case]))
  }

  condition = conditions.any_term(terms, own)

  // The case's constants are put in all at once, where the search would take a level for each.
  var constants = Map<Scalar, u64>()
  conditions.add_constants(condition, edit constants)
  var obstacles: List<Condition> = [conditions.opposite(conditions.given(condition, constants))]
  for earlier in @of_live { obstacles.push(conditions.given(earlier, constants)) }
  match avoid_all(edit conditions, obstacles) else panic("the budget has no limit") {
    :avoided(values) => {
      var record = List.filled(record_size, u8(0))
      for scalar, value in constants { scalar.word.store(edit record, value) }
      for (word, value) in values { word.store(edit record, value) }
      :wins(record)
    }
    :covered(positions) =>
      :hidden(positions.filter(position => position > 0).map(position => @live[position - 1]))
  }
}
