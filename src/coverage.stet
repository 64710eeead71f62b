// Finds the cases that can never win, and the records that no case handles.
//
// The graph alone can't say, since a path that tests a scalar twice may be one that no record
// takes.

import ./condition { Check, Condition, Conditions, yes }
import ./graph { Graph }
import ./search { avoid_all }
import ./layout { Layout }
import ./lowering { Lowering }
import ./pattern { Pattern }
import ./terms { Scalar, Terms }

// What to try in the bytes that a case ignores.
const backgrounds: [u8; 3] = [0x00, 0xff, 0xa5]

// Every record that matches this case also matches one of the earlier cases in `hidden_by`. That's
// empty if its pattern matches nothing.
pub data DeadCase { case: Size, hidden_by: List<Size> }

pub fn find_dead_cases(
  edit conditions: Conditions,
  cases: [Condition],
  terms: Terms,
  graph: Graph,
) -> List<DeadCase> {
  var dead = List<DeadCase>(), live = List<Size>(), record = List.filled(graph.record_size, u8(0))
  for case, condition in cases {
    // Most cases win one of the first records that we try, which saves a search.
    has_won = backgrounds.any(background => {
      record.fill(background)
      conditions.satisfy(condition, edit record)
      graph.winner(record) is some(term) and terms.terms[term].case == case
    })

    if has_won {
      live.push(case)
      continue
    }

    // The case's constants are put in all at once, where the search would take a level for each.
    var constants = Map<Scalar, u64>()
    conditions.add_constants(condition, edit constants)
    var obstacles: List<Condition> = [conditions.opposite(conditions.given(condition, constants))]
    for earlier in live { obstacles.push(conditions.given(cases[earlier], constants)) }
    match avoid_all(edit conditions, obstacles) {
      :avoided(_) => live.push(case)
      :covered(positions) => {
        hidden_by = positions.filter(position => position > 0).map(position => live[position - 1])
        dead.push(DeadCase { case, hidden_by })
      }
    }
  }

  dead
}

pub type Coverage =
  | complete                     // Any bytes at all match some case.
  | unknown_tags_only(List<u8>)  // Only records with an unlisted tag match none, as this one does.
  | unhandled(List<u8>)          // This record matches no case, though its tags are all listed.

// Returns a record that matches no case, if there is one.
pub fn Coverage.example(self) -> [u8]? {
  match self {
    :complete => none
    :unknown_tags_only(record) | :unhandled(record) => record
  }
}

pub fn find_gap(
  edit conditions: Conditions,
  cases: [Condition],
  layout: Layout,
  edit lowering: Lowering,
  graph: Graph,
) -> Coverage {
  // This rests on the check at the end, and not on the search.
  claim if result.example() is some(example) {
    example.size >= graph.record_size and graph.winner(example) is none
  }

  any_example = record_avoiding(edit conditions, cases, layout.size()) else return :complete
  known = lowering.terms_for(has_known_tags(layout)) catch _ { panic("it's made from the layout") }
  well_formed = conditions.any_term(lowering.out, known)
  obstacles = cases + [conditions.opposite(well_formed)]
  gap: Coverage = match take record_avoiding(edit conditions, obstacles, layout.size()) {
    some(example) => :unhandled(example)
    none => :unknown_tags_only(any_example)
  }

  if gap.example() is some(example) and graph.winner(example) is not none {
    panic("the search and the graph disagree about an unhandled record")
  }

  gap
}

fn record_avoiding(edit conditions: Conditions, obstacles: [Condition], size: Size) -> List<u8>? {
  :avoided(values) = avoid_all(edit conditions, obstacles) else return none
  var record = List.filled(size, u8(0))
  for (word, value) in values { word.store(edit record, value) }
  record
}

fn has_known_tags(layout: Layout) -> Pattern {
  match layout {
    :integer(_) | :bytes(_) => :anything
    :record(record) => :fields(record.fields.filter_map(field => {
      if field.layout is :integer(_) | :bytes(_) { return none }
      (field.name, has_known_tags(field.layout))
    }))
    :union(union) =>
      :one_of(union.alternatives.map(each => :alternative(each.name, has_known_tags(each.layout))))
  }
}
