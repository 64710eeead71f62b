// Fixed layouts that several tests use, and patterns for them.

import rawmatch { Alternative, Field, Integer, Layout, Pattern, Record, Union }
import /support/shorthand { byte, field }

// A tag and a byte of contents. The alternatives are named a0, a1 and so on.
pub fn tagged_byte(count: Size) -> Layout {
  alternatives =
    List.filled_by(count, i => Alternative { name: "a{i}", tag: i, offset: 1, layout: byte })
  :union(Union { size: 2, tag: Integer { size: 1 }, alternatives })
}

// Matches `byte_fields(count)` if any of its bytes is 1.
pub fn any_is_one(count: Size) -> Pattern {
  :one_of(List.filled_by(count, i => field("f{i}", :equals(1))))
}

// Byte 0 is the version, byte 1 the tag, and bytes 2 to 5 belong to the alternatives.
pub fn message() -> Layout {
  point = Record { size: 4, fields: [Field("x", 0, byte), Field("y", 2, byte)] }
  body = Union {
    size: 5,
    tag: Integer { size: 1 },
    alternatives: [
      Alternative { name: "stop", tag: 1 },
      Alternative { name: "move", tag: 2, offset: 1, layout: :record(point) },
      Alternative { name: "say", tag: 3, offset: 2, layout: :bytes(3) },
    ],
  }

  :record(Record { size: 6, fields: [Field("version", 0, byte), Field("body", 1, :union(body))] })
}

pub fn versions(low: Int, high: Int) -> Pattern { field("version", :between(low, high)) }

pub fn grab(name: Str) -> Pattern { :capture(name, :anything) }

pub fn body(name: Str, contents: Pattern = :anything) -> Pattern {
  field("body", :alternative(name, contents))
}
