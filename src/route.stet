// Goes through the active parts of a record, to find its size and where its stretches start.

import ./shape { Length, Shape, Slot, Source, Spot, most_varying }
import ./word { Word, loaded, word_from, word_size }

part proofs/route

pub data TooShort { size: Size, needed: Int }

TooShort is Shown {
  fn text(self) -> Text {
    "the record has {@size} bytes, and its layout needs {@needed}"
  }
}

// The path leads to counted bytes whose length is below zero or above their greatest, as in
// ".packet.options". It's shared with the Matcher, so that a run needn't allocate it.
pub data Malformed { path: Frozen<Text> }

Malformed is Shown {
  fn text(self) -> Text { "record{@path.value}: the length is out of range" }
}

pub type Starts = [Size; most_varying + 1]

// What a route finds. The slots of inactive parts mean nothing.
pub data Extent { size: Size, starts: Starts }

// Some fixed parts in a row, and what comes after them. `opens` is the slot of the stretch that
// starts here, if one does. `sizes` has those of the parts from last to first.
data Leg { opens: Slot? = none, size: Size = 0, sizes: List<Size> = [], turn: Turn }

// Each Size is the number of a leg.
type Turn =
  | finish
  | go_to(Size)
  | skip(Reader, Length, Malformed, Size)
  | select(Reader, List<(u64, Size)>, Size)  // The tags rise, and the last leg is for any other.

data Reader { spot: Spot, word: Word }

fn Reader.new(source: Source) -> Reader {
  Reader { spot: source.spot, word: source.integer.word(word_size, 0, proof_only([])) }
}

inline fn Reader.read_from(self, taken: [u8], starts: Starts) -> u64 {
  claim result == @value_in(taken, starts)

  bits = @word.in_memory_order(word_from(taken, starts[@spot.slot] + @spot.offset))
  (bits & @word.mask) >> @word.mask.trailing_zeros()
}

// A record starts at the last leg. The `where` is checked once, and it's why every record ends.
pub type Route { legs: List<Leg> }
  where legs.size >= 1, every number, leg in legs { leg.turn.leads_below(number) }

fn Turn.leads_below(self, limit: Int) -> Bool {
  match self {
    :finish => true
    :go_to(next) | :skip(_, _, _, next) => next < limit
    :select(_, arms, otherwise) => otherwise < limit and arms.all(arm => arm.1 < limit)
  }
}

pub fn Route.new(shape: Shape) -> Route {
  var legs = List<Leg>()
  first = lead_to(Leg { turn: :finish }, shape, "", edit legs)
  legs.push(first)
  Route { legs }
}

// Returns the leg that starts with a shape, given the one that comes after it.
fn lead_to(take rest: Leg, shape: Shape, path: Str, edit legs: List<Leg>) -> Leg {
  match shape.form {
    :fixed(layout) => {
      rest.size += layout.size()
      rest.sizes.push(layout.size())
      rest
    }
    :sequence(parts) => {
      var leg = rest
      for i in reverse 0..parts.size {
        leg = lead_to(leg, parts.value_at(i), "{path}.{parts.key_at(i)}", edit legs)
      }

      leg
    }
    :counted(length) => {
      next = add(Leg { ..rest, opens: shape.end.slot }, edit legs)
      Leg { turn: :skip(Reader(length.count), length, Malformed { path: Frozen.of(path) }, next) }
    }
    :selected(tag, tags, arms) => {
      next = add(Leg { ..rest, opens: shape.end.slot }, edit legs)
      var ways = List<(u64, Size)>()
      for i, value in tags {
        leg = lead_to(
          Leg { turn: :go_to(next) },
          arms.value_at(i),
          "{path}.{arms.key_at(i)}",
          edit legs,
        )
        bits = tag.integer.encode(value) else panic("the layout is valid")
        ways.push((bits, add(leg, edit legs)))
      }

      ways.sort()
      Leg { turn: :select(Reader(tag), ways, next) }
    }
  }
}

fn add(take leg: Leg, edit legs: List<Leg>) -> Size {
  legs.push(leg)
  legs.size - 1
}

pub fn Route.follow(self, record: [u8]) -> Extent fails TooShort | Malformed {
  claim match @outcome(record) {
    :accepted(extent) => succeeds and result == extent and extent.size <= record.size
    :too_short => fails TooShort
    :malformed => fails Malformed
  }

  var starts: Starts = [0; most_varying + 1], at: Size = 0, number = @legs.size - 1
  loop {
    invariant @outcome(record) == @outcome_from(number, Extent { size: at, starts }, record)
    decreases number

    leg: read Leg = @legs[number]
    if leg.opens is some(slot) { starts[slot] = at }
    if at + leg.size > record.size { fail leg.shortfall(at, record.size) }
    at += leg.size
    match leg.turn {
      :finish => return Extent { size: at, starts }
      :go_to(next) => number = next
      :skip(count, length, malformed, next) => {
        size = length.given(count.read_from(record[..at], starts)) else fail malformed
        if at + size > record.size { fail TooShort { size: record.size, needed: at + size } }
        (at, number) = (at + size, next)
      }
      :select(tag, arms, otherwise) =>
        number = leg_for(tag.read_from(record[..at], starts), arms) else otherwise
    }
  }
}

// Says where the first part that doesn't fit would end.
fn Leg.shortfall(self, start: Size, size: Size) -> TooShort {
  var needed = Int(start)
  for part in reverse @sizes {
    if needed <= size { needed += part }
  }

  TooShort { size, needed }
}

inline fn leg_for(tag: u64, arms: [(u64, Size)]) -> Size? {
  (listed, leg) = try arms.get(arms.partition_point(arm => arm.0 < tag))
  if listed == tag { leg } else { none }
}
