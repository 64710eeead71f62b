// Where a case's captures lie.
//
// Nearly all are at a fixed place. One inside a `one_of` may depend on which choice matched. That's
// settled by a small graph of its own, since the main one would need an answer for every
// combination of choices.

import ./graph { Graph }
import ./shape { Span }

// `chosen` has the number of a `one_of`, and a place for each of its choices.
pub type Place = fixed(Span) | chosen(Size, List<Place>)

// They're in the order that the pattern first names them.
pub type Captures = Map<Text, Place>

// The record has to match the capture's pattern.
pub inline fn Place.locate(self, graph: Graph, record: [u8]) -> Span {
  var place: read Place = self
  loop {
    match place {
      :fixed(span) => return span
      :chosen(number, places) => {
        choice = graph.choice(number, record) else panic("the pattern has matched")
        place = places[choice]
      }
    }
  }
}
