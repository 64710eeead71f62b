// Where a term's captures lie.
//
// Nearly all are at a fixed place. One inside a choice that wasn't multiplied out may depend on
// which option matched. That's settled by a small graph of its own, since the main one would need
// an answer for every combination of options.

import ./graph { Graph, Link }
import ./section { Section }
import ./terms { Terms }

// A run of bytes, counted from the start of the whole record.
pub data Span { offset: Size, size: Size }

pub fn Span.bytes_in(self, record: [u8]) -> [u8] {
  from record
  require @offset + @size <= record.size

  record[@offset..@offset + @size]
}

// `chosen` has the terms of a choice, and the capture's position among those of each term.
pub type Place = fixed(Span) | chosen(Section, u32)

pub data Capture { name: u32, place: Place }

// A term's captures are a section of `all`, in the order that the pattern first names them.
pub data Captures {
  all: List<Capture>,
  names: List<Text>,
  choosers: Set<Section>,  // The choices that some capture's place depends on.
}

// Also returns a link for each term, which says where its captures are.
pub fn gather(terms: Terms) -> (Captures, List<Link>) {
  var all = List<Capture>(), choosers = Set<Section>()
  var placed = List<Section?>.filled(terms.capture_lists.size, none)
  links = List.filled_by(terms.terms.size, number => {
    term = terms.terms[number]
    captures = placed[term.captures] else Section(all.size, all.size + terms.captures_of(term).size)
    if placed[term.captures] is none {
      placed[term.captures] = captures
      for capture in terms.captures_of(term) {
        all.push(capture)
        if capture.place is :chosen(choice, _) { choosers.add(choice) }
      }
    }

    Link { term: u32(number), case: term.case, captures }
  })

  (Captures { all, names: terms.names.keys(), choosers }, links)
}

// The record has to match the capture's pattern.
pub inline fn Captures.locate(self, place: Place, graph: Graph, record: [u8]) -> Span {
  if place is :fixed(span) { span } else { @follow_choices(place, graph, record) }
}

// This is apart so that its walk isn't inlined into a caller's loop.
fn Captures.follow_choices(self, place: Place, graph: Graph, record: [u8]) -> Span {
  match place {
    :fixed(span) => span
    :chosen(choice, position) => {
      number = @choosers.position(choice) else panic("each such choice has a graph")
      link = graph.links[graph.walk(graph.choosers[number], record)]

      // allow(may-not-terminate): a choice only refers to earlier terms
      @follow_choices(link.captures.of(@all)[position].place, graph, record)
    }
  }
}
