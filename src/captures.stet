// Where a term's captures lie.
//
// Nearly all are at a fixed place. One inside a choice that wasn't multiplied out may depend on
// which option matched. That's settled by a small graph of its own, since the main one would need
// an answer for every combination of options.

import ./graph { Graph, Link }
import ./placement { Placed }
import ./readable { Readable }
import ./section { Section }
import ./terms { Terms }

// A run of bytes, counted from the start of the whole record.
pub data Span { offset: Size, size: Size }

pub fn Span.bytes_in(self, record: [u8]) -> [u8] {
  from record
  require @offset + @size <= record.size

  record[@offset..@offset + @size]
}

// `chosen` has the terms of a choice, and the capture's position among those of each term.
pub type Place = fixed(Span) | chosen(Section, u32)

pub data Capture { name: u32, place: Place }

// A term's captures are a section of `all`, in the order that the pattern first names them. The
// `where` is checked once, and it's what makes finding any of them safe.
pub data Captures {
  record_size: Size,
  all: List<Capture>,
  of_term: List<Section>,
  names: List<Text>,
  choosers: Set<Section>,  // The choices that some capture's place depends on.
}
  where every capture in all { capture.name < names.size },
    every i, capture in all { capture.place.fits(record_size, of_term, choosers, i) }

// Whether a place is inside the record, or else leads only to captures before `limit`.
pub fn Place.fits(
  self,
  record_size: Size,
  of_term: [Section],
  choosers: Set<Section>,
  limit: Int,
) -> Bool {
  match self {
    :fixed(span) => span.offset + span.size <= record_size
    :chosen(choice, position) => choosers.has(choice)
      and choice.start < choice.end <= of_term.size
      and every term in choice.start..choice.end { Int(of_term[term].start) + position < limit }
  }
}

pub spec fn Captures.can_locate(self, place: Place) -> Bool {
  place.fits(@record_size, @of_term, @choosers, @all.size)
}

// Also returns a link for each term, which says where its captures are.
pub fn gather(terms: Terms) -> (Captures, List<Link>) {
  claim result.1.size == terms.terms.size
  claim every i, link in result.1 {
    link.term == i and link.case == terms.terms[i].case and link.node < 0
  }

  var all = List<Capture>(), choosers = Set<Section>()
  var placed = List<Section?>.filled(terms.capture_lists.size, none)
  var links = List<Link>()
  links.reserve_exact(terms.terms.size)
  for number, term in terms.terms {
    invariant links.size == number
    invariant every i, link in links {
      link.term == i and link.case == terms.terms[i].case and link.node < 0
    }

    captures = placed[term.captures] else Section(all.size, all.size + terms.captures_of(term).size)
    if placed[term.captures] is none {
      placed[term.captures] = captures
      for capture in terms.captures_of(term) {
        all.push(capture)
        if capture.place is :chosen(choice, _) { choosers.add(choice) }
      }
    }

    links.push(Link { term: u32(number), case: term.case, captures })
  }

  // Only a choice needs these.
  of_term = if choosers.is_empty() { [] } else { links.map(link => link.captures) }
  names = terms.names.keys()
  (Captures { record_size: terms.record_size, all, of_term, names, choosers }, links)
}

// A record that wins matches one of the options, so a choice's graph needn't test the last.
pub fn options_to_test(choice: Section) -> Section { Section(choice.start, choice.end - 1) }

spec fn can_walk(graph: Graph, record: [u8], placed: read Placed?) -> Bool {
  if placed is some(view) {
    view.size() >= graph.panels.reach
  } else {
    record.size >= graph.record_size
  }
}

// The answer is only the right one if the record matches the capture's pattern. A sequence is
// read from `placed`, and the answer is a span of its view.
pub inline fn Captures.locate(
  self,
  place: Place,
  graph: Graph,
  record: [u8],
  placed: read Placed?,
) -> Span {
  proved require @can_locate(place), @choosers.size == graph.choosers.size
  proved require can_walk(graph, record, placed)
  claim result.offset + result.size <= @record_size

  if place is :fixed(span) { span } else { @follow_choices(place, graph, record, placed) }
}

// A `simd fn` is never inlined, which keeps this walk and its setup out of a caller's loop.
simd fn Captures.follow_choices(
  self,
  first: Place,
  graph: Graph,
  record: [u8],
  placed: read Placed?,
) -> Span {
  proved require @can_locate(first), @choosers.size == graph.choosers.size
  proved require can_walk(graph, record, placed)
  claim result.offset + result.size <= @record_size
  claim never panics
  claim terminates

  var place = first
  spec var limit = @all.size

  // allow(may-not-terminate): `stet prove` shows that it ends
  loop {
    invariant 0 <= limit <= @all.size and place.fits(@record_size, @of_term, @choosers, limit)
    decreases limit

    match place {
      :fixed(span) => return span
      :chosen(choice, position) => {
        number = @choosers.position(choice) else panic("each such choice has a graph")
        root = graph.choosers[number]
        link = if placed is some(view) {
          graph.walk_over(root, view)
        } else {
          graph.walk(root, record)
        }

        term = graph.links[link].term
        option = if choice.start <= term < choice.end { term } else { choice.end - 1 }
        at = Int(@of_term[option].start) + position
        place = @all[at].place
        spec limit = at
      }
    }
  }
}
