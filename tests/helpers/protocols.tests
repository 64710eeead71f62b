// Sequences that several tests use, most of which are modeled on real protocols.

import rawmatch { Arm, Bits, Counted, Field, Integer, Layout, Part, Record, Selected }
import /support/shorthand { big, counted_by, selected_by }

pub fn feed() -> Layout {
  delete: Layout = :record(Record { size: 18, fields: [Field("ref", 10, big(8))] })
  :sequence([
    Part("kind", big(1)),
    Part("body", selected_by("kind", [Arm("order", 65, :bytes(35)), Arm("delete", 68, delete)])),
  ])
}

pub fn packet() -> Layout {
  ihl: Layout = :integer(Integer { size: 1, bits: Bits { low: 0, count: 4 } })
  header = Record { size: 20, fields: [Field("ihl", 0, ihl), Field("protocol", 9, big(1))] }
  fields: List<Field> = [Field("port", 2, big(2))]
  arms: List<Arm> = [
    Arm("tcp", 6, :record(Record { size: 20, fields })),
    Arm("udp", 17, :record(Record { size: 8, fields })),
  ]

  :sequence([
    Part("header", :record(header)),
    Part("options", :counted(Counted {
      count: ["header", "ihl"],
      unit: 4,
      plus: -20,
      greatest: 40,
    })),
    Part("transport", :selected(Selected { tag: ["header", "protocol"], arms })),
  ])
}

pub fn publication() -> Layout {
  :sequence([
    Part("length", big(2)),
    Part("topic", counted_by("length", 1000)),
    Part("priority", big(1)),
  ])
}

pub fn request() -> Layout {
  name: Layout = :sequence([Part("length", big(1)), Part("name", counted_by("length", 255))])
  :sequence([
    Part("kind", big(1)),
    Part("address", selected_by("kind", [Arm("ipv4", 1, :bytes(4)), Arm("domain", 3, name)])),
    Part("port", big(2)),
  ])
}

// A one-byte count, which serves this many parts.
pub fn many_counted(count: Size) -> Layout {
  parts = List.filled_by(count, i => Part("b{i}", counted_by("n", 255)))
  :sequence(List.filled(1, Part("n", big(1))) + parts)
}
