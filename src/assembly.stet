// Puts a finished graph together from some terms.

import ./builder { build_all, is_first, sections_rise }
import ./captures { Captures, gather, options_to_test }
import ./graph { Graph, Link, no_term }
import ./packing { pack }
import ./section { Section }
import ./terms { Terms }

// Returns the graph that picks a case, and the captures. The graphs that locate those share its
// nodes.
pub fn graph_with_captures(terms: Terms, record_size: Size) -> (Graph, Captures) {
  proved require terms.is_sound(), sections_rise(terms.cases)
  claim result.0.record_size == record_size and finds_first(result.0, terms, terms.cases)

  (captures, links) = gather(terms)
  var lists: List<List<Section>> = captures.choosers.map(choice => [options_to_test(choice)])
  lists.insert(0, terms.cases)
  (assemble(terms, lists, links, record_size), captures)
}

// Returns a graph that only finds the first of some terms that holds, and can't locate captures.
pub fn graph_of(terms: Terms, list: [Section]) -> Graph {
  proved require terms.is_sound(), sections_rise(list)

  assemble(terms, [copy list], gather(terms).1, terms.record_size)
}

// The first list is the graph's own, and the rest are its choosers.
fn assemble(terms: Terms, lists: [List<Section>], links: [Link], record_size: Size) -> Graph {
  proved require terms.is_sound(), lists.size > 0, every list in lists { sections_rise(list) }
  proved require links.size == terms.terms.size,
    every i, link in links {
      link.term == i and link.case == terms.terms[i].case and link.node < 0
    }

  claim result.record_size == record_size and finds_first(result, terms, lists[0])

  (decisions, roots) = build_all(terms, lists)
  pack(decisions, record_size, roots, links)
}

// Whether a walk gives the first term of a list that holds, along with that term's case.
pub spec fn finds_first(graph: Graph, terms: Terms, list: [Section]) -> Bool {
  best = graph.best(graph.root, terms.subject)
  is_first(terms, list, best.term)
    and (best.term == no_term or terms.terms.get(best.term)?.case == best.case)
}
