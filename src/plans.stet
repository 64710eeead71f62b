// Picks the record that probing starts from.
//
// Either start can be far quicker than the other, so they share the work. The kept record goes on
// from one case to the next. Once it has won, it's past all the cases before the winner, however
// many or large they are, so a plain case takes few probes.

import ./probe_count { most_probes }
import ./region { Start }
import ./terms { Terms }

// In choosing a start, a step that settled nothing counts as this many.
const waste_factor = 8

// Zeros meet fewer cases that have no part in hiding one, so they're tried first for this long.
const head_start = 500_000

pub data Plan {
  first: Start,
  second: Start,
  second_tries: Int,
  after_search: Start,  // If it takes a search to find the values, they go in this record.
}

// What each start has cost so far.
pub type Efforts { zeros: Int = 0, kept: Int = head_start }

pub fn Efforts.new() -> Efforts { Efforts {} }

pub fn Efforts.add(edit self, start: Start, steps: Int, is_wasted: Bool) {
  edit effort = if start is :zeros { @zeros } else { @kept }
  effort += if is_wasted { waste_factor * steps } else { steps }
}

// A case tries the cheaper start first, and leaves what a search finds for the next case.
pub fn plan_for_case(efforts: Efforts) -> Plan {
  if efforts.zeros <= efforts.kept {
    Plan { first: :zeros, second: :kept, second_tries: 1, after_search: :kept }
  } else {
    Plan { first: :kept, second: :zeros, second_tries: 1, after_search: :kept }
  }
}

// An example is easier to read if it's mostly zeros. The coverage has no later round, so the kept
// record gets enough tries at once to pass thousands of options.
pub fn plan_for_coverage(terms: Terms) -> Plan {
  second_tries = 1 + min(terms.scalars.size, terms.terms.size) / most_probes
  Plan { first: :zeros, second: :kept, second_tries, after_search: :zeros }
}
