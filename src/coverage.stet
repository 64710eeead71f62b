// Finds the cases that can never win.
//
// The graph alone can't say, since a path that tests a scalar twice may be one that no record
// takes.

import ./condition { Condition, Conditions }
import ./graph { Graph, Link }
import ./search { avoid_all }

// Every record that matches this case also matches one of the earlier cases in `hidden_by`. That's
// empty if its pattern matches nothing.
pub data DeadCase { case: Size, hidden_by: List<Size> }

pub fn find_dead_cases(
  edit conditions: Conditions,
  cases: [Condition],
  record_size: Size,
  graph: Graph,
  root: Link,
) -> List<DeadCase> {
  var dead = List<DeadCase>(), live = List<Size>(), record = List.filled(record_size, u8(0))
  for case, condition in cases {
    // Most cases win the first record that matches them, which saves a search.
    conditions.satisfy(condition, edit record)
    if graph.walk(root, record) == case {
      live.push(case)
      continue
    }

    var obstacles: List<Condition> = [conditions.opposite(condition)]
    for earlier in live { obstacles.push(cases[earlier]) }
    match avoid_all(edit conditions, obstacles) {
      :avoided(_) => live.push(case)
      :covered(positions) => {
        hidden_by = positions.filter(position => position > 0).map(position => live[position - 1])
        dead.push(DeadCase { case, hidden_by })
      }
    }
  }

  dead
}
