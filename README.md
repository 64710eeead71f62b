# rawmatch
A Stet package that chooses among hundreds of ordered patterns by looking straight at a record's bytes, without decoding it. You describe the record's layout and list the patterns. It compiles them to a decision graph of loads and comparisons, and reports the cases that can never win and a record that none handles.

Add it with `stet add DIR you/rawmatch`, where DIR is this folder.

```stet
import you/rawmatch { Alternative, Field, Integer, Layout, Record, Union }

fn main() {
  short: Layout = :integer(Integer { size: 2, order: :big })
  point = Record { size: 4, fields: [Field("x", 0, short), Field("y", 2, short)] }
  message = Union {
    size: 6,
    tag: Integer { size: 1 },
    alternatives: [
      Alternative { name: "stop", tag: 1 },
      Alternative { name: "move", tag: 2, offset: 2, layout: :record(point) },
    ],
  }

  matcher = rawmatch.compile(:union(message), [
    :alternative("move", :fields([("x", :between(0, 99)), ("y", :capture("y", :anything))])),
    :alternative("move", :fields([("x", :equals(7))])),
    :alternative("stop", :anything),
  ])

  for dead in matcher.dead_cases { Console.print("case {dead.case} can never win") }
  if matcher.coverage is :unhandled(example) {
    Console.print("nothing handles x = {example.load_be16(2)}")
  }

  record: List<u8> = [2, 0xaa, 0, 7, 1, 0]
  if matcher.run(record) is some(found) and found.capture("y") is some(y) {
    Console.print("case {found.case} wins, with y at byte {y.offset}")
  }
}
```
```text
case 1 can never win
nothing handles x = 100
case 0 wins, with y at byte 4
```
demo/main.stet is a small dispatcher: `stet build demo/main.stet -o tmp/demo && tmp/demo`.

## Layouts
A layout has a fixed size, and each offset is from the start of the enclosing record or union. Whatever no field covers is padding.

| Layout | What it is |
|-|-|
| `:integer(Integer { size, order, is_signed, bits })` | 1 to 8 bytes, little-endian and unsigned by default. `bits: Bits { low, count }` makes it a bit field. |
| `:bytes(size)` | Plain bytes |
| `:record(Record { size, fields })` | Each field is `Field(name, offset, layout)`. |
| `:union(Union { size, tag_offset, tag, alternatives })` | The tag is an Integer. Each alternative is `Alternative { name, tag, offset, layout }`. |

## Patterns
| Pattern | What it matches |
|-|-|
| `:anything` | Any bytes, even a union whose tag isn't listed |
| `:equals(n)`, `:between(low, high)` | An integer. Both ends are included. |
| `:starts_with(bytes)` | A field of bytes, by a prefix or in full |
| `:fields([(name, pattern), …])` | A record. Fields that are left out can hold anything. |
| `:alternative(name, pattern)` | A union with that tag, whose contents match |
| `:one_of([pattern, …])` | Any of the choices. Each captures the same names, and the first that matches gives their places. |
| `:capture(name, pattern)` | What the pattern does, and notes where that part is |

## Calls
| Call | What it gives |
|-|-|
| `compile(layout, cases)` | A Matcher. It fails with BadLayout or BadPattern, which say what's wrong and where. |
| `matcher.run(record)` | A Match, or none if no case matches. It fails with TooShort. |
| `found.case` | The winner's position in `cases` |
| `found.capture(name)` | A Span, with an `offset`, a `size` and `bytes_in(record)`, or none if the case has no such capture |
| `found.capture_at(i)`, `found.capture_count()` | The captures in the order that the pattern names them, with no lookup by name |
| `matcher.dead_cases` | Each `case` that can never win, with the earlier ones that it's `hidden_by` |
| `matcher.coverage` | `:complete`, `:unhandled(example)`, or `:unknown_tags_only(example)` if only records with unlisted tags are unhandled |
| `matcher.record_size()`, `matcher.node_count()` | The sizes of the layout and the graph |

## How it works
Each node loads eight bytes, masks them, hashes the result to a slot and makes one comparison, so choosing among hundreds of tags costs about as much as testing one. Constants that lie within one load are combined into one mask where they fail to the same place, but a tag is always checked before its contents. Equal branches are stored once. Cases that would multiply the graph are searched in groups, and the lowest match is kept.

These are the figures for 600 cases on 64-byte messages, on one x86-64 core, from `stet build bench/main.stet -o tmp/bench && tmp/bench 600`:

| Cases | Nodes | Compiling | A run | Trying them in order |
|-|-:|-:|-:|-:|
| 200 tags, with three cases each | 401 | 1 ms | 15 ns | 106 ns |
| Random 32-bit constants | 30 | under 1 ms | 8 ns | 577 ns |
| Overlapping ranges of one field | 396 | 6 ms | 11 ns | 385 ns |
| Firewall rules | 958 | 5 ms | 95 ns | 1,564 ns |
| Three random fields in each case | 1,994 | 3 ms | 675 ns | 1,669 ns |

Exact reports are as hard as SAT, so some lists of cases are slow to compile. 500 cases that each test three random flags out of 100 took 15 s. If strangers write the patterns, call `compile` under a limit, with `tasks.isolated`.

## What's proved
- `run` never panics or reads outside the record, always ends and never allocates, whatever the bytes. This rests on a check of the graph's links and offsets, which is made once in each `compile`.
- `run` fails exactly when the record is shorter than `record_size()`.

## What's checked at run time
- Each `compile` runs its unhandled example through the graph, and panics if a case wins it.

## What's only tested
These are compared with a plain model that reads a bit at a time, on random layouts, patterns and records.
- The first pattern that matches wins, and its captures are at the right offsets.
- Padding and inactive alternatives don't affect the answer, and no comparison on the way to the winner looks at them.
- An unhandled example matches no pattern.
- The reports are exact. That's tested on small layouts, by trying every value of their fields.
