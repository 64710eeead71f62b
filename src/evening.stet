// Pads panels and sieves with tests that always pass, until most have as many of each kind.
//
// A processor can't predict a loop whose length depends on the record, and one wrong guess costs
// more than a few spare tests do.

import ./decisions { Decision, Decisions }
import ./panel { Panels }

// Longer steps are left as they are, and don't make the others longer.
const longest_padded = 8

pub fn even_out(edit decisions: Decisions) {
  all = decisions.all
  words = usual(all, each => if each is :panel(panel, _) { panel.words.size() } else { none })
  fields = usual(all, each => if each is :panel(panel, _) { panel.fields.size() } else { none })
  bytes = usual(all, each => if each is :sieve(sieve, _) { sieve.bytes.size() } else { none })
  constants =
    usual(all, each => if each is :sieve(sieve, _) { sieve.constants.size() } else { none })
  intervals =
    usual(all, each => if each is :sieve(sieve, _) { sieve.intervals.size() } else { none })

  uneven = replace(edit decisions.panels, Panels {})
  for edit decision in decisions.all {
    match edit decision {
      :branch(_, _, _) => {}
      :panel(panel, _) => panel = decisions.panels.add_padded(uneven, panel, words, fields)
      :sieve(sieve, _) => decisions.sieves.pad(edit sieve, bytes, constants, intervals)
    }
  }
}

// Returns a count that's enough for nine in ten terms.
fn usual(decisions: [Decision], count_of: fn(Decision) -> Int?) -> Int {
  var weights = [0; longest_padded + 1]
  for decision in decisions {
    if decision is :panel(_, targets) | :sieve(_, targets)
        and count_of(decision) is some(count)
        and count <= longest_padded {
      weights[count] += targets.size() - 1
    }
  }

  var uncovered = weights.sum()
  allowed = uncovered / 10
  for count, weight in weights {
    uncovered -= weight
    if uncovered <= allowed { return count }
  }

  panic("the last count covers them all")
}
