// Short ways to write layouts and patterns, which the tests and the benchmarks share.

import rawmatch { Arm, Bits, Counted, Field, Integer, Layout, Part, Pattern, Record, Selected }

pub const byte: Layout = :integer(Integer { size: 1 })

pub fn little(size: Size) -> Layout { :integer(Integer { size }) }

pub fn big(size: Size) -> Layout { :integer(Integer { size, order: :big }) }

pub fn flag(bit: Size) -> Layout {
  :integer(Integer { size: 1, bits: Bits { low: bit, count: 1 } })
}

// A record of these parts with no padding, which are named f0, f1 and so on.
pub fn side_by_side(parts: [Layout]) -> Layout {
  var fields = List<Field>(), size = 0
  for i, part in parts {
    fields.push(Field("f{i}", size, part))
    size += part.size()
  }

  :record(Record { size, fields })
}

// A record of `count` bytes, which are named f0, f1 and so on.
pub fn byte_fields(count: Size) -> Layout { side_by_side(List.filled(count, byte)) }

// As many bytes as an earlier part says.
pub fn counted_by(count: Str, greatest: Size) -> Layout {
  :counted(Counted { count: [count], greatest })
}

pub fn selected_by(tag: Str, take arms: List<Arm>) -> Layout {
  :selected(Selected { tag: [tag], arms })
}

// A sequence of one-byte lengths n0, n1 and so on, each followed by its bytes f0, f1 and so on.
pub fn short_strings(count: Size) -> Layout {
  :sequence(List.filled_by(count, i => i).flat_map(i => {
    [Part("n{i}", big(1)), Part("f{i}", counted_by("n{i}", 255))]
  }))
}

// Returns a record of `short_strings`.
pub fn with_lengths(strings: [List<u8>]) -> List<u8> {
  strings.flat_map(string => concat([[u8(string.size)], string]))
}

// The counts are named n0, n1 and n2, and their bytes b0, b1 and b2. Each can be a gigabyte long.
pub fn three_blobs() -> Layout {
  :sequence(List.filled_by(3, i => i).flat_map(i => [
    Part("n{i}", big(8)),
    Part("b{i}", :counted(Counted { count: ["n{i}"], unit: 8, greatest: 1 << 30 })),
  ]))
}

pub fn field(name: Str, take pattern: Pattern) -> Pattern { :fields([(name, pattern)]) }

// Matches f0 with the first pattern, f1 with the second and so on.
pub fn in_order(patterns: [Pattern]) -> Pattern {
  :fields(List.filled_by(patterns.size, i => ("f{i}", patterns[i])))
}

// Matches if f0 or f1 does. Each gets a pattern that's made for it.
pub fn either(make: fn() -> Pattern) -> Pattern {
  :one_of([field("f0", make()), field("f1", make())])
}

pub fn any_sample(samples: [List<u8>]) -> Pattern { :one_of(samples.map(each => :same_as(each))) }
