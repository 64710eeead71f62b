// What the dispatcher's three lists have in common, and how records are made for one.

import random
import rawmatch { Bits, Integer, Layout, Pattern }

// `strays` are made as the cases are, but aren't compiled. They give the rest of the traffic.
pub data Rules { layout: Layout, cases: List<Pattern>, strays: List<Pattern> }

pub fn Rules.new(take layout: Layout, count: Size, make: fn() -> Pattern) -> Rules {
  cases = List.filled_by(count, _ => make())
  Rules { layout, cases, strays: List.filled_by(100, _ => make()) }
}

// Returns records end to end. Nine in ten suit some case, and each starts out as noise.
pub fn Rules.records(self, edit rng: random.Rng, count: Size) -> List<u8> {
  size = @layout.size()
  var bytes = rng.bytes(count * size)
  for i in 0..count {
    suit(edit rng, @layout, i * size, @strays[rng.below(@strays.size)], edit bytes)
    if rng.chance(0.9) {
      suit(edit rng, @layout, i * size, @cases[rng.below(@cases.size)], edit bytes)
    }
  }

  bytes
}

fn suit(edit rng: random.Rng, layout: Layout, at: Int, pattern: Pattern, edit bytes: [u8]) {
  match pattern {
    :anything => if layout is :union(union) {
      chosen = union.alternatives[rng.below(union.alternatives.size)]
      write(union.tag, at + union.tag_offset, u64(chosen.tag), edit bytes)
    }
    :equals(value) => if layout is :integer(integer) { write(integer, at, u64(value), edit bytes) }
    :between(low, high) => if layout is :integer(integer) {
      write(integer, at, u64(rng.between(Int(low), Int(high))), edit bytes)
    }
    :starts_with(wanted) | :same_as(wanted) => bytes[at..at + wanted.size].copy_from(wanted)
    :fields(patterns) => if layout is :record(record) {
      for (name, inner) in patterns {
        field = record.fields.first_where(each => each.name == name) else panic("no such field")
        suit(edit rng, field.layout, at + field.offset, inner, edit bytes)
      }
    }
    :alternative(name, inner) => if layout is :union(union) {
      chosen = union.alternatives.first_where(each => each.name == name) else panic("no such name")
      write(union.tag, at + union.tag_offset, u64(chosen.tag), edit bytes)
      suit(edit rng, chosen.layout, at + chosen.offset, inner, edit bytes)
    }
    :one_of(choices) => suit(edit rng, layout, at, choices[rng.below(choices.size)], edit bytes)
    :capture(_, inner) => suit(edit rng, layout, at, inner, edit bytes)
  }
}

fn write(integer: Integer, at: Int, value: u64, edit bytes: [u8]) {
  bits = integer.bits else Bits { low: 0, count: 8 * integer.size }
  mask = (u64.max_value() >> (64 - bits.count)) << bits.low
  for i in 0..integer.size {
    shift = 8 * (if integer.order is :little { i } else { integer.size - 1 - i })
    kept = bytes[at + i] & ~u8.wrap(mask >> shift)
    bytes[at + i] = kept | u8.wrap((value << bits.low) >> shift)
  }
}
