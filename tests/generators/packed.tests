// Makes layouts that are packed into a few bits. So a union's alternatives use the same bits, as
// the same fields or as different ones, which other random layouts seldom do.

import random
import rawmatch { Alternative, Bits, Field, Integer, Layout, Record, Union }

// Sizes vary, so that a capture's span shows which part it is.
fn any_integer(edit rng: random.Rng, bits: Bits, room: Size) -> Integer {
  Integer { size: rng.between(1, min(room, 8)), bits }
}

pub fn any_layout(edit rng: random.Rng, bits: Bits, room: Size) -> Layout {
  if bits.count == 1 or (bits.count <= 3 and rng.chance(0.5)) {
    return :integer(Integer { ..any_integer(edit rng, bits, room), is_signed: rng.chance(0.3) })
  }

  (size, is_union) = (max(room - rng.below(3), 1), rng.chance(0.5))
  count = rng.between(1, if is_union { min(bits.count - 1, 2) } else { bits.count - 1 })
  (first, rest) =
    (Bits { ..bits, count }, Bits { low: bits.low + count, count: bits.count - count })
  if not is_union {
    fields = [first, rest].map(own => Field("f{own.low}", 0, any_layout(edit rng, own, size)))
    return :record(Record { size, fields })
  }

  usual = any_layout(edit rng, rest, size)
  alternatives = List.filled_by((1 << count) - rng.below(2), tag => {
    layout = if rng.chance(0.5) { copy usual } else { any_layout(edit rng, rest, size) }
    Alternative { name: "a{tag}", tag, layout }
  })

  :union(Union { size, tag: any_integer(edit rng, first, size), alternatives })
}
