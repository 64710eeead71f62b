// Routes the messages of a sensor network. Each is a 16-bit station number and then a tagged body:
//
//   byte     0 1      2    3  4 5      6  7
//   reading  station  1    -  celsius  -  battery
//   command  station  2    -  text (4 bytes)
//   ping     station  3    -  -

import codec
import rawmatch { Alternative, Field, Integer, Layout, Pattern, Record, Union }

fn message() -> Layout {
  celsius = Field("celsius", 0, :integer(Integer { size: 2, order: :big, is_signed: true }))
  battery = Field("battery", 3, :integer(Integer { size: 1 }))
  reading = Record { size: 4, fields: [celsius, battery] }
  body = Union {
    size: 6,
    tag: Integer { size: 1 },
    alternatives: [
      Alternative { name: "reading", tag: 1, offset: 2, layout: :record(reading) },
      Alternative { name: "command", tag: 2, offset: 2, layout: :bytes(4) },
      Alternative { name: "ping", tag: 3 },
    ],
  }

  station = Field("station", 0, :integer(Integer { size: 2, order: :big }))
  :record(Record { size: 8, fields: [station, Field("body", 2, :union(body))] })
}

// Matches a message with this body, and captures its station.
fn sent(alternative: Str, contents: Pattern) -> Pattern {
  :fields([("station", :capture("from", :anything)), ("body", :alternative(alternative, contents))])
}

fn routes() -> List<(Text, Pattern)> {
  [
    ("frost", sent("reading", :fields([("celsius", :between(-273, 0))]))),
    ("low battery", sent("reading", :fields([("battery", :between(0, 9))]))),
    ("hard frost", sent("reading", :fields([("celsius", :between(-273, -10))]))),
    ("stop", sent("command", :one_of([:starts_with("stop".bytes), :starts_with("q".bytes)]))),
    ("reading", sent("reading", :anything)),
    ("command", sent("command", :anything)),
  ]
}

fn main() {
  names = routes().map(route => route.0)
  matcher = rawmatch.compile(message(), routes().map(route => route.1))
  for dead in matcher.dead_cases {
    rivals = dead.hidden_by.map(case => names[case]).join(", ")
    Console.print("{names[dead.case]} can never win, because of {rivals}")
  }

  for case in matcher.undecided_cases { Console.print("{names[case]} may never win") }
  if matcher.coverage is :unhandled(example) {
    Console.print("nothing handles {codec.hex(example)}")
  }

  records: List<List<u8>> = [
    [0, 7, 1, 0xaa, 0xff, 0xfb, 0xaa, 3],
    [0, 8, 1, 0xaa, 0, 21, 0xaa, 3],
    [1, 0, 2, 0xaa, 'q', 'u', 'i', 't'],
  ]

  for record in records {
    found = matcher.run(record) else continue
    station = record.load_be16(found.capture_at(0).offset)
    Console.print("station {station}: {names[found.case]}")
  }
}
