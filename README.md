# rawmatch
A Stet package that chooses among hundreds of ordered patterns by looking straight at a record's bytes, without decoding it. You describe the record's layout and list the patterns. It compiles them to a decision graph of loads and comparisons, and reports the cases that can never win and a record that none handles.

Add it with `stet add DIR you/rawmatch`, where DIR is this folder.

```stet
import you/rawmatch { Alternative, Field, Integer, Layout, Record, Union }

fn main() {
  short: Layout = :integer(Integer { size: 2, order: :big })
  point = Record { size: 4, fields: [Field("x", 0, short), Field("y", 2, short)] }
  message = Union {
    size: 6,
    tag: Integer { size: 1 },
    alternatives: [
      Alternative { name: "stop", tag: 1 },
      Alternative { name: "move", tag: 2, offset: 2, layout: :record(point) },
    ],
  }

  matcher = rawmatch.compile(:union(message), [
    :alternative("move", :fields([("x", :between(0, 99)), ("y", :capture("y", :anything))])),
    :alternative("move", :fields([("x", :equals(7))])),
    :alternative("stop", :anything),
  ])

  for dead in matcher.dead_cases { Console.print("case {dead.case} can never win") }
  for case in matcher.undecided_cases { Console.print("case {case} is undecided") }
  if matcher.coverage is :unhandled(example) {
    Console.print("nothing handles x = {example.load_be16(2)}")
  }

  record: List<u8> = [2, 0xaa, 0, 7, 1, 0]
  if matcher.run(record) is some(found) and found.capture("y") is some(y) {
    Console.print("case {found.case} wins, with y at byte {y.offset}")
  }
}
```
```text
case 1 can never win
nothing handles x = 100
case 0 wins, with y at byte 4
```
demo/main.stet is a small dispatcher: `stet build demo/main.stet -o tmp/demo && tmp/demo`.

## Layouts
These layouts have a fixed size, and each offset is from the start of the enclosing record or union. Whatever no field covers is padding.

| Layout | What it is |
|-|-|
| `:integer(Integer { size, order, is_signed, bits })` | 1 to 8 bytes, little-endian and unsigned by default. `bits: Bits { low, count }` makes it a bit field. |
| `:bytes(size)` | Plain bytes |
| `:record(Record { size, fields })` | Each field is `Field(name, offset, layout)`. |
| `:union(Union { size, tag_offset, tag, alternatives })` | The tag is an Integer. Each alternative is `Alternative { name, tag, offset, layout }`. |

## Records of varying length
A *sequence* is named parts laid end to end, and ends with its last part. This dispatches a buffer of several messages:

```stet
import you/rawmatch { Arm, Counted, Integer, Layout, Malformed, Part, Selected, TooShort }

fn main() {
  byte: Layout = :integer(Integer { size: 1 })
  say: Layout = :sequence([
    Part("length", byte),
    Part("text", :counted(Counted { count: ["length"], greatest: 200 })),
  ])

  arms: List<Arm> = [Arm("stop", 1), Arm("say", 2, say)]
  message: Layout = :sequence([
    Part("kind", byte),
    Part("body", :selected(Selected { tag: ["kind"], arms })),
  ])

  matcher = rawmatch.compile(message, [
    :fields([("body", :alternative("say", :fields([("text", :capture("text", :anything))])))]),
  ])

  buffer: List<u8> = [2, 2, 'h', 'i', 1, 2, 3, 'b', 'y', 'e', 2, 9, 'm']
  var rest = buffer[..]
  while not rest.is_empty() {
    result = matcher.run(rest) catch e {
      match e {
        TooShort(short) => Console.print("waiting for at least {short.needed} bytes")
        Malformed(bad) => Console.print("{bad.path.value} has a false length")
      }

      break
    }

    if result is some(found) {
      Console.print("says {found.capture_at(0).bytes_in(rest).utf8_lossy()}")
    }

    rest = rest[result?.size else matcher.size_of(rest)..]
  }
}
```
```text
says hi
says bye
waiting for at least 11 bytes
```

| A part's layout | What it is |
|-|-|
| Any of the four above | A part of fixed size. It can't hold a sequence. |
| `:sequence([Part(name, layout), …])` | Another sequence |
| `:counted(Counted { count, unit, plus, greatest })` | Bytes whose length is `count * unit + plus`. The unit is 1 and `plus` is 0 by default, and the count has to be unsigned. |
| `:selected(Selected { tag, arms })` | A union that's as long as its active alternative. Each is `Arm(name, tag, layout)`, with a fixed layout or a sequence. |

`count` and `tag` name an earlier integer: a part of the same sequence, as in `["length"]`, or a field at any depth of a record that's such a part, as in `["header", "ihl"]`. It can't be inside an alternative. It may be a bit field, may serve several parts, and can be tested and captured like any other. One record can have at most 32 counted bytes and selected unions.

A run takes the active parts in order, whatever the cases ask about, and the first problem decides:
- **Malformed:** a length is below zero or above its greatest. The `path` names the part.
- **TooShort:** a part doesn't fit. `needed` is where that part would end, so later parts may need more.

**A selected union whose tag isn't listed counts as empty.** That isn't an error, but the layout can't know how long such contents really are. So the parts after it, the record's size, and the start of the next message are only right if there are none. If unknown kinds can have contents, stop at one, or frame your messages by a length of their own.

**An optional part needs an empty arm for each other known kind.** Suppose that a kind selects both a request, whose only arm has tag 1, and a reply, whose only arm has tag 2. Then every record has a tag that one of them doesn't list. If you forget to handle replies, the coverage is `:unknown_tags_only`, which hides the missing handler. Give the request an empty arm for tag 2 and the reply one for tag 1, and it's `:unhandled`, with a reply as the example.

The reports count only the records that a run accepts, and know that a count or a tag is also a field. So a case that only malformed records could match is dead. An example is an accepted record with no bytes to spare.

## Patterns
| Pattern | What it matches |
|-|-|
| `:anything` | Any bytes, even a union whose tag isn't listed |
| `:equals(n)`, `:between(low, high)` | An integer. Both ends are included. |
| `:starts_with(bytes)` | A field of bytes or counted bytes, by a prefix or in full. It has to fit in their actual length. |
| `:same_as(sample)` | Anything of fixed size, or counted bytes, if it's the same as these bytes. See below. |
| `:fields([(name, pattern), …])` | A record or a sequence. Fields that are left out can hold anything. |
| `:alternative(name, pattern)` | A union with that tag, whose contents match |
| `:one_of([pattern, …])` | Any of the choices. Each captures the same names, and the first that matches gives their places. |
| `:capture(name, pattern)` | What the pattern does, and notes where that part is |

## Making a case from a capture
A *sample* is the bytes of one part, just as a capture gives them. This gives a new topic its own case at the next reload:

```stet
import you/rawmatch { Counted, Integer, Layout, Part, Pattern }

fn main() {
  message: Layout = :sequence([
    Part("length", :integer(Integer { size: 1 })),
    Part("topic", :counted(Counted { count: ["length"], greatest: 200 })),
  ])

  var cases: List<Pattern> = [:fields([("topic", :capture("new", :anything))])]
  matcher = rawmatch.compile(message, cases)

  ab: List<u8> = [2, 'a', 'b']
  abc: List<u8> = [3, 'a', 'b', 'c']
  if matcher.run(ab) is some(found) and found.capture("new") is some(topic) {
    // It goes before the catch-all, which would hide it.
    cases.insert(0, :fields([("topic", :same_as(topic.bytes_in(ab)))]))
  }

  reloaded = rawmatch.compile(message, cases)
  if reloaded.run(ab) is some(found) { Console.print("ab goes to case {found.case}") }
  if reloaded.run(abc) is some(found) { Console.print("abc goes to case {found.case}") }
}
```
```text
ab goes to case 0
abc goes to case 1
```

| The part | Its sample |
|-|-|
| An integer, bytes, a record or a union, at any depth | Any bytes of exactly its size. Another size is a bad pattern. |
| Counted bytes | They have to be just as long as the sample. One above their greatest length is a bad pattern, and one of any other length that they can't have matches nothing. |
| A sequence or a selected union | It's a bad pattern. Use samples for its parts or arms. |

**Only active fields are compared.** Padding, inactive alternatives and the bits around a bit field may differ, so two samples that differ only there are the same case. If a union's tag isn't listed, only that tag is compared. If you want every byte to count, describe the part as plain bytes. A sample runs as fast as its fields would if they were written out.

## Calls
| Call | What it gives |
|-|-|
| `compile(layout, cases)` | A Matcher. It fails with BadLayout or BadPattern, which say what's wrong and where. |
| `compile(layout, cases, limit: …)` | The same, with another limit on the work of the reports. See below. |
| `matcher.run(record)` | A Match, or none if no case matches. It fails with TooShort, or for a sequence Malformed. |
| `matcher.size_of(record)` | Where the record ends, whether or not a case matches. It fails just as `run` does. |
| `found.case`, `found.size` | The winner's position in `cases`, and where the record ends |
| `found.capture(name)` | A Span, with an `offset`, a `size` and `bytes_in(record)`, or none if the case has no such capture |
| `found.capture_at(i)`, `found.capture_count()` | The captures in the order that the pattern names them, with no lookup by name |
| `matcher.dead_cases` | Each `case` that can never win, with the earlier ones that it's `hidden_by` |
| `matcher.undecided_cases` | The cases that weren't settled within the limit, in order. A case in neither list can win. |
| `matcher.coverage` | `:complete`, `:unhandled(example)`, `:unknown_tags_only(example)` if only records with unlisted tags are unhandled, or `:undecided` |
| `matcher.record_size()`, `matcher.node_count()` | The size of a fixed layout, or 0 for a sequence, and how many loads the graph has |

## The limit on the reports
Exact reports are as hard as SAT. A few hundred overlapping cases that cover nearly every record can take minutes and gigabytes to judge, so by default the reports give up, and say where they did.

| `limit:` | The work that the reports may do |
|-|-|
| `:usual` | The default. It's `usual_steps`, which is 500 million, and about 1,000 more for each case, constant and range. For up to a thousand small cases, that's at most about two seconds and 200 MB. |
| `:steps(n)` | That many steps. Each takes a few nanoseconds, and less than half a byte. |
| `:unlimited` | As much as it takes, so nothing is undecided |
| `:no_reports` | None, so every case and the coverage are undecided. Bad layouts and patterns are still refused. |

```stet
quick = rawmatch.compile(layout, cases, limit: :steps(rawmatch.usual_steps / 100))
```

The limit counts work and not time, so the same layout, cases and limit always give the same reports. The steps are shared out evenly among the cases that need them, and a quarter are kept for the coverage. So a large or hard case can't use up a plain one's steps.

Building the graph isn't counted, and nor are a few passes over the list and its layout. Those grow with the patterns, so a sample of 16 MB takes a second or two under any limit. Judging a case takes at least one run, so a list that's slow to run is slow to judge. Bytes that nothing tests only cost the reports anything in an example.

A long example is the one exception to these bounds on memory. A fixed layout's is a whole record, and a sequence's is only long if it has to be. Above 64 KB, a step pays for eight of its bytes, and can take 20 ns. So the default allows about 4 GB, and leaves the coverage undecided beyond that. A sequence pays in the same way for its fixed parts and its longest prefixes or samples.

**With `:unlimited`, such an example can use up the memory.** It's made whatever its size, and a 64-bit length can call for far more than any machine has. If your counted bytes can be that long, give a number of steps instead.

**An undecided case isn't an error.** The matcher is whole, and the case wins whatever it should. It may or may not be dead, so keep it. To find out, compile the list with more steps or `:unlimited` somewhere that can wait, such as a test or a job that checks new rules, and not in a reload. If the coverage is undecided, handle a `run` that gives none, or end the list with `:anything`.

## How it works
Each case is turned into a few *terms*, which are lists of tests that all have to pass. The graph branches on tags first, with one hashed table for each, and tags that leave the same terms share a branch. Once the tags are known, one of three steps tests the contents for all the terms that are left:

| Step | When | What it does |
|-|-|-|
| A panel | A few terms | Combines neighboring constants into masked words, and compares each word and range for eight terms at once. |
| A switch | Many terms that test only one field | Looks the value up, which gives the winner. |
| A sieve | Up to 1,024 terms that overlap | Looks up each field once, for a bitmap of the terms that it suits, and takes the first that's in them all. Flags in one byte share a lookup. |

Longer lists are split by a field's values. Cases that would multiply the graph are searched in groups, and the lowest match is kept. A term with a very long sample gets a step of its own.

A case whose `one_of`s have more than 64 combinations, or would copy a large part to each, keeps them as choices inside one term. Such cases are *screened*. A sieve holds the values that each allows a few fields, whichever options match, and leads to the first case that's worth trying.

The reports come from running chosen records through the graph, and from a full search where that doesn't settle it. Both count their steps.

A sequence is restated as a *view* of fixed size, with room for only as many counted bytes as the longest prefix or sample tests. The graph and the reports work on that. A run goes through the record's lengths and tags once, to find where its parts start, and the graph then loads from the record itself.

## Speed
bench/dispatcher compiles each of four lists of 800 cases 20 times. After each compile it runs 500,000 records, picked at random from 50,000, and reads their captures. The three with fixed layouts take 1.5 s and 7 MB, of which 6 MB is the program with its own records and patterns. To time it, run `stet build bench/dispatcher/main.stet -o tmp/dispatcher && tmp/dispatcher`.

| Cases | Compiling | A record |
|-|-:|-:|
| Handlers for 100 kinds of message, with nested tags | 0.8 ms | 36 ns |
| Overlapping rules for Ethernet frames | 1.0 ms | 68 ns |
| Subscriptions to market orders | 1.3 ms | 40 ns |

The fourth has the rules for Ethernet frames on a sequence, with each frame at its real length, and options in a tenth of the IPv4 ones. It takes about 1.5 times as long as the fixed layout to compile, and a little over twice as long for a record.

These are for 600 cases on 64-byte messages that are read in order, from `stet build bench/main.stet -o tmp/bench && tmp/bench 600`. Each list compiles in under 1 ms.

| Cases | Nodes | A run | Trying them in order |
|-|-:|-:|-:|
| 200 tags, with three cases each | 401 | 10 ns | 103 ns |
| Random 32-bit constants | 2 | 7 ns | 343 ns |
| Overlapping ranges of one field | 2 | 8 ns | 240 ns |
| Firewall rules | 5 | 25 ns | 1,094 ns |
| Three random fields in each case | 16 | 50 ns | 1,466 ns |

All are from one x86-64 core with AVX-512. With only AVX2, the dispatcher is about a tenth slower. Compiling has since gained the checks below, and takes about a sixth longer than shown.

bench/reloads has 500 subscriptions, each with a choice of topics and a choice of keys of about 40 bytes. On a machine that's about half as fast, a record takes under 1 µs with 8 or 9 samples in each choice, and 2 µs with 20. With 100, it takes 3 to 4 µs.

These shapes are still slow to run. The times for samples are from that slower machine.

| Shape | Why | A record |
|-|-|-|
| Cases that each test their own field | A sieve looks up its fields even if its first case wins. | 2.5 to 7 µs for 2,000 |
| Cases that keep their choices, where the options test different fields, or between them allow nearly every value | A screen can't tell them apart, so they're tried one after another. | 5 µs for 300 |
| The same, where the options only differ inside their own alternatives, as samples of a union do | A screen can't look there until the tag is known. | 11 µs for 500, with two choices of 20 |
| Thousands of screened cases | One screen holds at most 1,024. | 6 to 10 µs for 5,000 subscriptions |
| Cases that test many independent tags | They're searched in many groups. | 4 to 10 µs for 500, on 20 or 30 unions |
| Long samples | A sample's words are all compared before it wins. | 5 µs for those subscriptions with 20 samples of 200 bytes, and 20 µs among 1,000 of 4 KB |

If many cases have a long set of values beside a choice, such as their senders, it's copied to each option, up to about six million copied constants for the whole list, or a quarter as many ranges. That takes a few hundred MB. Beyond that the cases are screened, but a screen leaves out a field for which a case has over 1,024 values. So 500 cases with 40 kinds of message each run fast with 500 senders each, but are tried one after another with 2,000.

bench/stress compiles hard and large lists with the usual limit, and test/stress.sh runs it on each shape. These are from a machine that's about half as fast, and the memory includes the patterns.

| Cases | Compiling | Memory | Undecided |
|-|-:|-:|-|
| 562 that leave no room for a catch-all, by the pigeonhole principle | 0.5 s | 50 MB | The catch-all |
| 640, each with an upper or lower limit on five of ten fields | 1.2 s | 14 MB | A seventh |
| 880, each with three choices among such limits | 1.5 s | 85 MB | Most |
| 880 that each test three flags | 0.8 s | 20 MB | Half |
| 10,000 ranges that start at 0, and end higher and higher | 10 ms | 3 MB | None |
| 500, each with 500 senders and five kinds of message | 0.1 s | 65 MB | None |
| 500, each with 1,000 hosts and a port at either end | 0.4 s | 135 MB | None |
| 800, each with prefixes for three counted parts of up to 1 GB | 1 ms | 2 MB | None |
| 10,000, each with a sample for a key of three fields | 14 ms | 7 MB | None |

The limit is only on the reports, and a large enough list can still make a large graph. Two shapes with many unions are costly under any limit:
- A case that tests tens of thousands of unions can run out of stack. A sample of 80,000 unions compiles, and one of 90,000 doesn't.
- Cases that each test their own union need memory by the square of their number. That's 0.8 GB for 5,000, and 3.3 GB for 10,000.

If strangers write the patterns, call `compile` with `tasks.isolated`, and limit both its time and its memory.

## What's proved
src/meaning.stet says what it means for a record of fixed size to match a pattern, in terms of its bytes alone. The claims are in rawmatch.stet and proved.stet, and those just about samples are in src/proofs/meaning.stet. For every fixed layout and list of cases that `compile` accepts, every limit on the reports, and every record:
- The first pattern that matches wins, and `run` gives none only if no pattern matches.
- Padding, inactive alternatives and bytes past the layout's end never change which case wins.
- `run` fails exactly when the record is shorter than `record_size()`, which is the layout's size.
- A part's own bytes, given back as its sample, match it. That a capture gives just those bytes is only tested.
- The padding and inactive alternatives in a sample never change what it matches.

For every sequence, whatever its lengths and tags say:
- An accepted record gets the same winner, captures and size whatever follows it. Which records are accepted, and that the winner, captures and size are the right ones, is only tested.

For fixed layouts and sequences alike:
- Every shorter start of an accepted record is refused as too short.
- `run`, `size_of`, `capture` and `capture_at` never panic or read outside the bytes given, always end and never allocate. `capture_at` needs an index below `capture_count()`.
- A capture's span lies inside the record, so `bytes_in(record)` never panics. For a sequence this is checked on every call, and a span that didn't fit would be given as empty. Only tests show that this never happens.
- With `:unlimited`, no case is undecided, and nor is the coverage. With `:no_reports`, they all are, and no case is called dead.

The proofs stop here:
- They say nothing of a `compile` that fails, panics or doesn't end, nor that a limit bounds its time or memory.
- They don't say that a case that's called dead can never win, or that `:complete` is true.
- They say that a span is inside the record, but not that it's the right one, or that `capture` finds a name that's there.
- They assume that two helpers, `Word.seen_from` and `Set.key_at`, return where a claim calls them.
- That nothing is allocated is checked in this package's own build, and not in an importer's.

To use the rules about the winner and padding in a proof of your own, pass `proof_only(record)` as `compile`'s `record` argument, as proved.stet does. No code can read that argument, so the Matcher is the same for every record.

## What's checked at run time
Each `compile` checks these, and panics if one is false. So a Matcher that you're given keeps them, but that the panic never happens is only tested.
- A fixed layout's unhandled example matches no pattern. It's decoded and tried on each pattern, without the graph, by code that's proved to follow src/meaning.stet.
- The finished Matcher accepts a sequence's example, finds no bytes to spare and gives no case. That it matches no pattern is only tested.
- Each case that's neither dead nor undecided has a record that wins it. For a sequence, that's a record of its view.
- The graph's links and offsets, and the places of captures, are in bounds. The proofs of safety rest on this.
- A few steps of building the graph get what they expect, such as a term that tests each field only once. The proof of the winner rests on these.

## What's only tested
Most of these are compared with a plain model that reads a bit at a time, on random layouts, patterns and records.
- In a sequence, the first pattern that matches wins, and padding never affects the answer. A record's size, the choice between TooShort and Malformed, and what they say are the ones described above.
- A sequence's reports leave out malformed records, its example matches no pattern, and the example is short unless it has to be long.
- A capture is found by its name and is at the right offset, whatever the padding, and captures are numbered in the right order.
- A captured part, given back as a sample, matches its record, in a sequence too. Counted bytes match a sample only at its length.
- 10,000 samples of a key give the same winners and as many loads as their fields do. That they run as fast was timed by hand.
- A case that's reported dead can never win, and the cases in `hidden_by` do hide it.
- `:complete` means that every record is handled, and `:unknown_tags_only` that every record with listed tags is. These and the dead cases are tested on small layouts, by trying every value of their fields.
- A limit only turns verdicts into undecided, the undecided cases are in order, and captures don't depend on it.
- The reports keep to their time and memory. That's tested on the lists in test/stress.sh. Their time is also tested beside long samples and large fields in test/reloads.sh, and their steps on random lists with long sets.
- The reports are the same each time, and judge plain cases that come after large or hard ones.
- `compile` accepts what's valid, and refuses the rest with the right error.
- No step on the way to the winner depends on padding or an inactive alternative.
- src/meaning.stet agrees with the model, which shares no code with it.
- The graph stays small, and a large part of a pattern is built only a few times.
- A run takes a few steps when many cases have long sets of values beside a choice, or several choices of samples.
- A case that repeats, narrows or widens another's long choices is judged in good time.
- Ranges that rise, fall, spread or slide in tiers take few probes each.
- The built vector code gives the same answers with and without AVX-512 (test/dispatcher.sh).
