// What a term stands for once it has won: its case, and where its captures lie.
//
// Nearly all are at a fixed place. One inside a choice that wasn't multiplied out may depend on
// which option matched. That's settled by a small graph of its own, since the main one would need
// an answer for every combination of options.

import hint
import ./graph { Graph }
import ./section { Section }
import ./terms { Terms }

// A run of bytes, counted from the start of the whole record.
pub data Span { offset: Size, size: Size }

pub fn Span.bytes_in(self, record: [u8]) -> [u8] {
  from record
  require @offset + @size <= record.size

  record[@offset..@offset + @size]
}

// `chosen` has the terms of a choice, and the capture's position among those of each term.
pub type Place = fixed(Span) | chosen(Section, u32)

pub data Capture { name: u32, place: Place }

// The captures are in the order that the pattern first names them.
pub data Outcome { case: u32, captures: Section }

pub data Outcomes {
  of_term: List<Outcome>,
  captures: List<Capture>,
  names: Set<Text>,
  choosers: Set<Section>,  // The choices that some capture's place depends on.
}
  where every outcome in of_term {
    outcome.captures.start <= outcome.captures.end <= captures.size
  }

pub fn Outcomes.new(terms: Terms) -> Outcomes {
  var captures = List<Capture>(), choosers = Set<Section>()
  var placed = List<Section?>.filled(terms.capture_lists.size, none)
  of_term = terms.terms.map(term => {
    if placed[term.captures] is some(known) { return Outcome { case: term.case, captures: known } }
    start = captures.size
    for capture in terms.captures_of(term) {
      captures.push(capture)
      if capture.place is :chosen(choice, _) { choosers.add(choice) }
    }

    placed[term.captures] = Section(start, captures.size)
    Outcome { case: term.case, captures: Section(start, captures.size) }
  })

  Outcomes { of_term, captures, names: terms.names, choosers }
}

// The record has to match the capture's pattern.
pub inline fn Outcomes.locate(self, place: Place, graph: Graph, record: [u8]) -> Span {
  if place is :fixed(span) { span } else { @follow_choices(place, graph, record) }
}

fn Outcomes.follow_choices(self, start: Place, graph: Graph, record: [u8]) -> Span {
  hint.no_inline()
  var place = start
  loop {
    match place {
      :fixed(span) => return span
      :chosen(choice, position) => {
        number = @choosers.position(choice) else panic("each such choice has a graph")
        term = graph.choice(number, record) else panic("the pattern has matched")
        place = @of_term[term].captures.of(@captures)[position].place
      }
    }
  }
}
