// Layouts that have the same fields under several names, as a sequence's view does.

import rawmatch { Alternative, Bits, Field, Integer, Layout, Record, Union }

fn two_bits(low: Size) -> Integer { Integer { size: 1, bits: Bits { low, count: 2 } } }

// Its tag is the field "kind". Each alternative is in the second byte, from one of these bits up.
fn union(lows: List<(Int, Size)>) -> Layout {
  alternatives = lows.map(((tag, low)) => {
    Alternative { name: "a{tag}", tag, offset: 1, layout: :integer(two_bits(low)) }
  })

  :union(Union { size: 2, tag: two_bits(0), alternatives })
}

// Alternatives with the same tag are apart, but others overlap, even in different unions.
pub fn aliased() -> Layout {
  :record(Record {
    size: 2,
    fields: [
      Field("kind", 0, :integer(two_bits(0))),
      Field("count", 0, :integer(two_bits(2))),
      Field("count_again", 0, :integer(two_bits(2))),
      Field("first", 0, union([(0, 0), (1, 0), (2, 1)])),
      Field("second", 0, union([(1, 2), (2, 3), (3, 0)])),
    ],
  })
}

// Every record of that layout, but for its padding.
pub fn aliased_records() -> List<List<u8>> { List.filled_by(512, n => [u8(n % 16), u8(n / 16)]) }
