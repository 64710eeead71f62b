// Turns a record of a sequence's view back into a real one.

import ./decoding { decode_integer }
import ./placement { Placement }
import ./shape { Shape, Source }

// The next `size` bytes of a record start with these, and the rest of them are zeros.
type Piece { start: [u8], size: Size }

pub type Example { pieces: List<Piece> = [] }

// The view's record can't be a malformed one.
pub fn Example.new(shape: Shape, placement: Placement, view: [u8]) -> Example {
  from view

  var example = Example {}
  example.add(shape, placement, view)
  example
}

fn Example.add(edit self, shape: Shape, placement: Placement, view: [u8]) {
  from view

  rest = view[placement.offset_of(shape.start)..placement.end_of(shape.start.slot)]
  match shape.form {
    :fixed(layout) => @pieces.push(Piece { start: rest[..layout.size()], size: layout.size() })
    :counted(length) => {
      size = length.given(u64(value_of(length.count, placement, view)))
        else panic("the reports leave out malformed records")
      @pieces.push(Piece { start: rest.first_items(size), size })
    }
    :selected(tag, tags, arms) => if tags.find(value_of(tag, placement, view)) is some(active) {
      @add(arms.value_at(active), placement, view)
    }
    :sequence(parts) => for _, part in parts { @add(part, placement, view) }
  }
}

fn value_of(source: Source, placement: Placement, view: [u8]) -> i128 {
  decode_integer(source.integer, placement.offset_of(source.spot), view)
}

pub fn Example.size(self) -> Int { @pieces.sum(piece => piece.size) }

pub fn Example.bytes(self) -> List<u8> {
  var record = List.filled(@size(), u8(0)), at = 0
  for piece in @pieces {
    record[at..at + piece.start.size].copy_from(piece.start)
    at += piece.size
  }

  record
}
