# rawmatch
A Stet package that chooses among hundreds of ordered patterns by looking straight at a record's bytes, without decoding it. You describe the record's layout and list the patterns. It compiles them to a decision graph of loads and comparisons, and reports the cases that can never win and a record that none handles.

Add it with `stet add DIR you/rawmatch`, where DIR is this folder.

```stet
import you/rawmatch { Alternative, Field, Integer, Layout, Record, Union }

fn main() {
  short: Layout = :integer(Integer { size: 2, order: :big })
  point = Record { size: 4, fields: [Field("x", 0, short), Field("y", 2, short)] }
  message = Union {
    size: 6,
    tag: Integer { size: 1 },
    alternatives: [
      Alternative { name: "stop", tag: 1 },
      Alternative { name: "move", tag: 2, offset: 2, layout: :record(point) },
    ],
  }

  matcher = rawmatch.compile(:union(message), [
    :alternative("move", :fields([("x", :between(0, 99)), ("y", :capture("y", :anything))])),
    :alternative("move", :fields([("x", :equals(7))])),
    :alternative("stop", :anything),
  ])

  for dead in matcher.dead_cases { Console.print("case {dead.case} can never win") }
  for case in matcher.undecided_cases { Console.print("case {case} is undecided") }
  if matcher.coverage is :unhandled(example) {
    Console.print("nothing handles x = {example.load_be16(2)}")
  }

  record: List<u8> = [2, 0xaa, 0, 7, 1, 0]
  if matcher.run(record) is some(found) and found.capture("y") is some(y) {
    Console.print("case {found.case} wins, with y at byte {y.offset}")
  }
}
```
```text
case 1 can never win
nothing handles x = 100
case 0 wins, with y at byte 4
```
demo/main.stet is a small dispatcher: `stet build demo/main.stet -o tmp/demo && tmp/demo`.

## Layouts
A layout has a fixed size, and each offset is from the start of the enclosing record or union. Whatever no field covers is padding.

| Layout | What it is |
|-|-|
| `:integer(Integer { size, order, is_signed, bits })` | 1 to 8 bytes, little-endian and unsigned by default. `bits: Bits { low, count }` makes it a bit field. |
| `:bytes(size)` | Plain bytes |
| `:record(Record { size, fields })` | Each field is `Field(name, offset, layout)`. |
| `:union(Union { size, tag_offset, tag, alternatives })` | The tag is an Integer. Each alternative is `Alternative { name, tag, offset, layout }`. |

## Patterns
| Pattern | What it matches |
|-|-|
| `:anything` | Any bytes, even a union whose tag isn't listed |
| `:equals(n)`, `:between(low, high)` | An integer. Both ends are included. |
| `:starts_with(bytes)` | A field of bytes, by a prefix or in full |
| `:fields([(name, pattern), …])` | A record. Fields that are left out can hold anything. |
| `:alternative(name, pattern)` | A union with that tag, whose contents match |
| `:one_of([pattern, …])` | Any of the choices. Each captures the same names, and the first that matches gives their places. |
| `:capture(name, pattern)` | What the pattern does, and notes where that part is |

## Calls
| Call | What it gives |
|-|-|
| `compile(layout, cases)` | A Matcher. It fails with BadLayout or BadPattern, which say what's wrong and where. |
| `compile(layout, cases, limit: …)` | The same, with another limit on the work of the reports. See below. |
| `matcher.run(record)` | A Match, or none if no case matches. It fails with TooShort. |
| `found.case` | The winner's position in `cases` |
| `found.capture(name)` | A Span, with an `offset`, a `size` and `bytes_in(record)`, or none if the case has no such capture |
| `found.capture_at(i)`, `found.capture_count()` | The captures in the order that the pattern names them, with no lookup by name |
| `matcher.dead_cases` | Each `case` that can never win, with the earlier ones that it's `hidden_by` |
| `matcher.undecided_cases` | The cases that weren't settled within the limit, in order. A case in neither list can win. |
| `matcher.coverage` | `:complete`, `:unhandled(example)`, `:unknown_tags_only(example)` if only records with unlisted tags are unhandled, or `:undecided` |
| `matcher.record_size()`, `matcher.node_count()` | The size of the layout, and how many loads the graph has |

## The limit on the reports
Exact reports are as hard as SAT. A few hundred overlapping cases that cover nearly every record can take minutes and gigabytes to judge, so by default the reports give up, and say where they did.

| `limit:` | The work that the reports may do |
|-|-|
| `:usual` | The default. It's `usual_steps`, which is 500 million, and about 1,000 more for each case, constant and range. For up to a thousand small cases, that's at most about two seconds and 200 MB. |
| `:steps(n)` | That many steps. Each takes a few nanoseconds, and less than half a byte. |
| `:unlimited` | As much as it takes, so nothing is undecided |
| `:no_reports` | None, so every case and the coverage are undecided. Bad layouts and patterns are still refused. |

```stet
quick = rawmatch.compile(layout, cases, limit: :steps(rawmatch.usual_steps / 100))
```

The limit counts work and not time, so the same layout, cases and limit always give the same reports. The steps are shared out evenly among the cases that need them, and a quarter are kept for the coverage. Building the graph isn't counted, and nor are a few passes over the list.

**An undecided case isn't an error.** The matcher is whole, and the case wins whatever it should. It may or may not be dead, so keep it. To find out, compile the list with more steps or `:unlimited` somewhere that can wait, such as a test or a job that checks new rules, and not in a reload. If the coverage is undecided, handle a `run` that gives none, or end the list with `:anything`.

## How it works
Each case is turned into a few *terms*, which are lists of tests that all have to pass. The graph branches on tags first, with one hashed table for each, and tags that leave the same terms share a branch. Once the tags are known, one of three steps tests the contents for all the terms that are left:

| Step | When | What it does |
|-|-|-|
| A panel | A few terms | Combines neighboring constants into masked words, and compares each word and range for eight terms at once. |
| A switch | Many terms that test only one field | Looks the value up, which gives the winner. |
| A sieve | Up to 1,024 terms that overlap | Looks up each field once, for a bitmap of the terms that it suits, and takes the first that's in them all. Flags in one byte share a lookup. |

Longer lists are split by a field's values. Cases that would multiply the graph are searched in groups, and the lowest match is kept. The reports come from running chosen records through the graph, and from a full search where that doesn't settle it. Both count their steps.

## Speed
bench/dispatcher compiles each of three lists of 800 cases 20 times. After each compile it runs 500,000 records, picked at random from 50,000, and reads their captures. That takes 1.5 s and 7 MB, of which 6 MB is the program with its own records and patterns. To time it, run `stet build bench/dispatcher/main.stet -o tmp/dispatcher && tmp/dispatcher`.

| Cases | Compiling | A record |
|-|-:|-:|
| Handlers for 100 kinds of message, with nested tags | 0.8 ms | 36 ns |
| Overlapping rules for Ethernet frames | 1.0 ms | 68 ns |
| Subscriptions to market orders | 1.3 ms | 40 ns |

These are for 600 cases on 64-byte messages that are read in order, from `stet build bench/main.stet -o tmp/bench && tmp/bench 600`. Each list compiles in under 1 ms.

| Cases | Nodes | A run | Trying them in order |
|-|-:|-:|-:|
| 200 tags, with three cases each | 401 | 10 ns | 103 ns |
| Random 32-bit constants | 2 | 7 ns | 343 ns |
| Overlapping ranges of one field | 2 | 8 ns | 240 ns |
| Firewall rules | 5 | 25 ns | 1,094 ns |
| Three random fields in each case | 16 | 50 ns | 1,466 ns |

All are from one x86-64 core with AVX-512. With only AVX2, the dispatcher is about a tenth slower. Compiling has since gained the checks below, and takes about a sixth longer than shown.

Two shapes are slow to run. A sieve looks up its fields even if its first case wins, so 2,000 cases that each test their own field take 2.5 to 7 µs. And cases whose `one_of`s span several fields may be tried one after another, which took 5 µs for 300 of them. That happens if they have more than 64 combinations, or if a large part would be copied to each.

A long set of values, such as a case's senders, is the exception. If many cases have one beside a choice, it's copied to each option, up to about six million copied constants for the whole list, or a quarter as many ranges. That takes a few hundred MB. So 500 cases with 500 senders each run fast with 20 kinds of message each, but are tried one after another with 40.

bench/stress compiles hard and large lists with the usual limit, and test/stress.sh runs it on each shape. These are from a machine that's about half as fast, and the memory includes the patterns.

| Cases | Compiling | Memory | Undecided |
|-|-:|-:|-|
| 562 that leave no room for a catch-all, by the pigeonhole principle | 0.5 s | 50 MB | The catch-all |
| 640, each with an upper or lower limit on five of ten fields | 0.9 s | 10 MB | A fifth |
| 880, each with three choices among such limits | 1.5 s | 85 MB | Most |
| 880 that each test three flags | 0.8 s | 20 MB | Three fifths |
| 10,000 ranges that start at 0, and end higher and higher | 10 ms | 3 MB | None |
| 500, each with 500 senders and five kinds of message | 0.1 s | 65 MB | None |
| 500, each with 1,000 hosts and a port at either end | 0.4 s | 135 MB | None |

The limit is only on the reports, and a large enough list can still make a large graph. If strangers write the patterns, call `compile` with `tasks.isolated`, and limit both its time and its memory.

## What's proved
src/meaning.stet says what it means for a record to match a pattern, in terms of its bytes alone. The claims are in rawmatch.stet and proved.stet. For every layout and list of cases that `compile` accepts, every limit on the reports, and every record:
- The first pattern that matches wins, and `run` gives none only if no pattern matches.
- Padding, inactive alternatives and bytes past the layout's end never change which case wins.
- `run` fails exactly when the record is shorter than `record_size()`, which is the layout's size.
- `run`, `capture` and `capture_at` never panic or read outside the record, always end and never allocate. `capture_at` needs an index below `capture_count()`.
- A capture's span lies inside the record, so `bytes_in(record)` never panics.
- With `:unlimited`, no case is undecided, and nor is the coverage. With `:no_reports`, they all are, and no case is called dead.

The proofs stop here:
- They say nothing of a `compile` that fails, panics or doesn't end.
- They say that a span is inside the record, but not that it's the right one, or that `capture` finds a name that's there.
- They assume that two helpers, `Word.seen_from` and `Set.key_at`, return where a claim calls them.
- That nothing is allocated is checked in this package's own build, and not in an importer's.
- The first two follow one arbitrary record through `compile`, as its `record` argument. That's `ProofOnly`, so no code can read it, and the Matcher is the same for every record. To use them in a proof of your own, pass `proof_only(record)`, as proved.stet does.

## What's checked at run time
Each `compile` checks these, and panics if one is false. So a Matcher that you're given keeps them, but that the panic never happens is only tested.
- The unhandled example matches no pattern. It's decoded and tried on each pattern, without the graph, by code that's proved to follow src/meaning.stet.
- Each case that's neither dead nor undecided has a record that wins it.
- The graph's links and offsets, and the places of captures, are in bounds. The proofs of safety rest on this.
- A few steps of building the graph get what they expect, such as a term that tests each field only once. The proof of the winner rests on these.

## What's only tested
Most of these are compared with a plain model that reads a bit at a time, on random layouts, patterns and records.
- A capture is found by its name and is at the right offset, whatever the padding, and captures are numbered in the right order.
- A case that's reported dead can never win, and the cases in `hidden_by` do hide it.
- `:complete` means that every record is handled, and `:unknown_tags_only` that every record with listed tags is. These and the dead cases are tested on small layouts, by trying every value of their fields.
- A limit only turns verdicts into undecided, the undecided cases are in order, and captures don't depend on it.
- The reports keep to their time and memory (test/stress.sh), are the same each time, and judge plain cases that come after hard ones.
- `compile` accepts what's valid, and refuses the rest with the right error.
- No step on the way to the winner depends on padding or an inactive alternative.
- src/meaning.stet agrees with the model, which shares no code with it.
- The graph stays small, and a large part of a pattern is built only a few times.
- A run takes a few steps when many cases have long sets of values beside a choice.
- A case that repeats, narrows or widens another's long choices is judged in good time.
- Ranges that rise, fall, spread or slide in tiers take few probes each.
- The built vector code gives the same answers with and without AVX-512 (test/dispatcher.sh).
