# rawmatch
rawmatch is a Stet package for programs that have to choose among hundreds of cases for each message, such as a dispatcher, a packet filter or a router of subscriptions. It looks straight at a message's bytes, and doesn't decode them first.

You describe how a *record* is laid out, and list your *cases* in order, each as a pattern. `compile` turns them into a Matcher, and `run` then gives the first case that a record matches, with the places of the fields that the case captures. Compiling also reports the cases that can never win, and gives an example of a record that no case handles.

## Getting started
Add the package with `stet add DIR you/rawmatch`, where DIR is this folder. The program below describes a message of six bytes, whose first byte says whether it's a "stop" or a "move". It compiles three cases, prints the reports on them, and runs one record.

```stet
import you/rawmatch { Alternative, Field, Integer, Layout, Record, Union }

fn main() {
  short: Layout = :integer(Integer { size: 2, order: :big })
  point = Record { size: 4, fields: [Field("x", 0, short), Field("y", 2, short)] }
  message = Union {
    size: 6,
    tag: Integer { size: 1 },
    alternatives: [
      Alternative { name: "stop", tag: 1 },
      Alternative { name: "move", tag: 2, offset: 2, layout: :record(point) },
    ],
  }

  matcher = rawmatch.compile(:union(message), [
    :alternative("move", :fields([("x", :between(0, 99)), ("y", :capture("y", :anything))])),
    :alternative("move", :fields([("x", :equals(7))])),
    :alternative("stop", :anything),
  ])

  for dead in matcher.dead_cases { Console.print("case {dead.case} can never win") }
  for case in matcher.undecided_cases { Console.print("case {case} is undecided") }
  if matcher.coverage is :unhandled(example) {
    Console.print("nothing handles x = {example.load_be16(2)}")
  }

  record: List<u8> = [2, 0xaa, 0, 7, 1, 0]
  if matcher.run(record) is some(found) and found.capture("y") is some(y) {
    Console.print("case {found.case} wins, with y at byte {y.offset}")
  }
}
```
```text
case 1 can never win
nothing handles x = 100
case 0 wins, with y at byte 4
```

Cases are numbered from 0. Case 1 is *dead*, because case 0 comes first and takes every record that it matches. The record's second byte is padding, so its value makes no difference.

Compile a list once, and keep the Matcher for as many records as you like. For a larger example, read demo/main.stet, and run it with `stet run demo/main.stet`.

## What's proved, and what's only tested
A layout either has a fixed size or is a *sequence*, whose length varies. More is proved about fixed layouts than about sequences.

### What's proved
These hold for every fixed layout and list of cases that `compile` accepts, every limit on the reports, and every record:
- The first pattern that matches wins, and `run` gives none only if no pattern matches.
- Padding, inactive alternatives and bytes past the layout's end never change which case wins.
- `run` fails exactly when the record is shorter than `record_size()`, which is the layout's size.
- A part's own bytes match it when they're given back as its sample, in a `:same_as` pattern. That a capture gives just those bytes is only tested.
- The padding and inactive alternatives in a sample never change what it matches.

This holds for every sequence, whatever its lengths and tags say:
- An accepted record gets the same winner, captures and size whatever follows it. Which records are accepted, and that the winner, captures and size are the right ones, is only tested.

These hold for both:
- Every shorter start of an accepted record is refused as too short.
- `run`, `size_of`, `capture` and `capture_at` never panic or read outside the bytes given, always end and never allocate. `capture_at` needs an index below `capture_count()`.
- A capture's span lies inside the record, so `bytes_in(record)` never panics. For a sequence this is checked on every call, and a span that didn't fit would be given as empty. Only tests show that this never happens.
- With the limit `:unlimited`, no case is undecided, and nor is the coverage. With `:no_reports`, they all are, and no case is called dead.

The proofs don't cover everything:
- They say nothing of a `compile` that fails, panics or doesn't end, nor that a limit bounds its time or memory.
- They don't say that a case that's called dead can never win, or that a coverage of `:complete` is true.
- They say that a span is inside the record, but not that it's the right one, or that `capture` finds a name that's there.
- They assume that two helpers, `Word.seen_from` and `Set.key_at`, return where a claim calls them.
- That nothing is allocated is checked in this package's own build, and not in an importer's.

src/meaning.stet says what it means for a record of fixed size to match a pattern, in terms of its bytes alone. The claims are in rawmatch.stet and proved.stet, and those just about samples are in src/proofs/meaning.stet. To use the rules about the winner and padding in a proof of your own, pass `proof_only(record)` as `compile`'s `record` argument, as proved.stet does. No code can read that argument, so the Matcher is the same for every record.

### What's checked on every compile
`compile` checks these, and panics if one is false. So a Matcher that you're given keeps them, but that the panic never happens is only tested.
- A fixed layout's unhandled example matches no pattern. It's decoded and tried on each pattern by code that's proved to follow src/meaning.stet.
- The finished Matcher accepts a sequence's example, finds no bytes to spare and gives no case. That it matches no pattern is only tested.
- Each case that's neither dead nor undecided has a record that wins it. For a sequence, that's a record of the fixed layout which stands in for it (see "How it works").
- The compiled graph's links and offsets, and the places of captures, are in bounds. The proofs of safety rest on this.
- A few steps of building the graph get the input that they expect. The proof of the winner rests on this.

### What's only tested
Most of these are compared with a plain model that reads a bit at a time, on random layouts, patterns and records.

These are tested of a run:
- In a sequence, the first pattern that matches wins, and padding never affects the answer. A record's size, the choice between TooShort and Malformed, and what those say are as described below.
- A capture is found by its name and is at the right offset, whatever the padding, and captures are numbered in the right order.
- A captured part, given back as a sample, matches its record, in a sequence too. Counted bytes match a sample only at its length.
- No step on the way to the winner depends on padding or an inactive alternative.
- The built vector code gives the same answers with and without AVX-512.

These are tested of `compile` and its reports:
- `compile` accepts what's valid, and refuses the rest with the right error.
- A case that's reported dead can never win, and the cases in `hidden_by` do hide it.
- `:complete` means that every record is handled, and `:unknown_tags_only` that every record with listed tags is. These and the dead cases are tested on small layouts, by trying every value of their fields.
- A sequence's reports leave out malformed records, its example matches no pattern, and the example is short unless it has to be long.
- A limit only turns verdicts into undecided, the undecided cases are in order, and captures don't depend on it. The reports are the same each time.
- src/meaning.stet agrees with the model, which shares no code with it.

These are tested of what it all costs:
- The reports keep to their time and memory on the lists in test/stress.sh. Their time is also tested beside long samples and large fields in test/reloads.sh, and their steps on random lists with long sets.
- Plain cases are judged after large or hard ones. Tiers of ranges take little work, and a case that repeats, narrows or widens another's long choices is judged in good time.
- The graph stays small, and a large part of a pattern is built only a few times.
- A run takes a few steps when many cases have long sets of values beside a choice, or several choices of samples.
- 10,000 samples of a key give the same winners and as many loads as their fields do. That they run as fast was timed by hand.

## Layouts
These layouts have a fixed size, as a C struct or union does, and there are no pointers. Each offset is from the start of the enclosing record or union. Whatever no field covers is padding.

| Layout | What it is |
|-|-|
| `:integer(Integer { size, order, is_signed, bits })` | 1 to 8 bytes, little-endian and unsigned by default. `bits: Bits { low, count }` makes it a bit field. |
| `:bytes(size)` | Plain bytes |
| `:record(Record { size, fields })` | Each field is `Field(name, offset, layout)`. |
| `:union(Union { size, tag_offset, tag, alternatives })` | The tag is an Integer. Each alternative is `Alternative { name, tag, offset, layout }`. |

## Patterns
| Pattern | What it matches |
|-|-|
| `:anything` | Any bytes, even a union whose tag isn't listed |
| `:equals(n)`, `:between(low, high)` | An integer. Both ends are included. |
| `:starts_with(bytes)` | A field of bytes or counted bytes, by a prefix or in full. It has to fit in their actual length. |
| `:same_as(sample)` | Anything of fixed size, or counted bytes, if it's the same as these bytes. See below. |
| `:fields([(name, pattern), …])` | A record or a sequence. Fields that are left out can hold anything. |
| `:alternative(name, pattern)` | A union with that tag, whose contents match |
| `:one_of([pattern, …])` | Any of the choices. Each captures the same names, and the first that matches gives their places. |
| `:capture(name, pattern)` | What the pattern does, and notes where that part is |

## Calls
| Call | What it gives |
|-|-|
| `compile(layout, cases)` | A Matcher. It fails with BadLayout or BadPattern, which say what's wrong and where. |
| `compile(layout, cases, limit: …)` | The same, with another limit on the work of the reports. See below. |
| `matcher.run(record)` | A Match, or none if no case matches. It fails with TooShort, or for a sequence Malformed. |
| `matcher.size_of(record)` | Where the record ends, whether or not a case matches. It fails just as `run` does. |
| `found.case`, `found.size` | The winner's position in `cases`, and where the record ends |
| `found.capture(name)` | A Span, with an `offset`, a `size` and `bytes_in(record)`, or none if the case has no such capture |
| `found.capture_at(i)`, `found.capture_count()` | The captures in the order that the pattern names them, with no lookup by name |
| `matcher.dead_cases` | Each `case` that can never win, with the earlier ones that it's `hidden_by` |
| `matcher.undecided_cases` | The cases that weren't settled within the limit, in order. A case in neither list can win. |
| `matcher.coverage` | `:complete`, `:unhandled(example)`, `:unknown_tags_only(example)` if only records with unlisted tags are unhandled, or `:undecided` |
| `matcher.record_size()`, `matcher.node_count()` | The size of a fixed layout, or 0 for a sequence, and how many loads the graph has |

## Records of varying length
A sequence is made of named parts that are laid end to end, and it ends with its last part. This program dispatches a buffer of several messages:

```stet
import you/rawmatch { Arm, Counted, Integer, Layout, Malformed, Part, Selected, TooShort }

fn main() {
  byte: Layout = :integer(Integer { size: 1 })
  say: Layout = :sequence([
    Part("length", byte),
    Part("text", :counted(Counted { count: ["length"], greatest: 200 })),
  ])

  arms: List<Arm> = [Arm("stop", 1), Arm("say", 2, say)]
  message: Layout = :sequence([
    Part("kind", byte),
    Part("body", :selected(Selected { tag: ["kind"], arms })),
  ])

  matcher = rawmatch.compile(message, [
    :fields([("body", :alternative("say", :fields([("text", :capture("text", :anything))])))]),
  ])

  buffer: List<u8> = [2, 2, 'h', 'i', 1, 2, 3, 'b', 'y', 'e', 2, 9, 'm']
  var rest = buffer[..]
  while not rest.is_empty() {
    result = matcher.run(rest) catch e {
      match e {
        TooShort(short) => Console.print("waiting for at least {short.needed} bytes")
        Malformed(bad) => Console.print("{bad.path.value} has a false length")
      }

      break
    }

    if result is some(found) {
      Console.print("says {found.capture_at(0).bytes_in(rest).utf8_lossy()}")
    }

    rest = rest[result?.size else matcher.size_of(rest)..]
  }
}
```
```text
says hi
says bye
waiting for at least 11 bytes
```

| A part's layout | What it is |
|-|-|
| Any of the four above | A part of fixed size. It can't hold a sequence. |
| `:sequence([Part(name, layout), …])` | Another sequence |
| `:counted(Counted { count, unit, plus, greatest })` | Bytes whose length is `count * unit + plus`. The unit is 1 and `plus` is 0 by default, and the count has to be unsigned. |
| `:selected(Selected { tag, arms })` | A union that's as long as its active alternative. Each is `Arm(name, tag, layout)`, with a fixed layout or a sequence. |

`count` and `tag` name an earlier integer: a part of the same sequence, as in `["length"]`, or a field at any depth of a record that's such a part, as in `["header", "ihl"]`. It can't be inside an alternative. It may be a bit field, may serve several parts, and can be tested and captured like any other. One record can have at most 32 counted bytes and selected unions.

A run takes the active parts in order, whatever the cases ask about, and the first problem decides:
- **Malformed:** a length is below zero or above its greatest. The `path` names the part.
- **TooShort:** a part doesn't fit. `needed` is where that part would end, so later parts may need more.

**A selected union whose tag isn't listed counts as empty.** That isn't an error, but the layout can't know how long such contents really are. So the parts after it, the record's size, and the start of the next message are only right if there are none. If unknown kinds can have contents, stop at one, or frame your messages by a length of their own.

**An optional part needs an empty arm for each other known kind.** Suppose that a kind selects both a request, whose only arm has tag 1, and a reply, whose only arm has tag 2. Then every record has a tag that one of them doesn't list. If you forget to handle replies, the coverage is `:unknown_tags_only`, which hides the missing handler. Give the request an empty arm for tag 2 and the reply one for tag 1, and it's `:unhandled`, with a reply as the example.

The reports count only the records that a run accepts, and know that a count or a tag is also a field. So a case that only malformed records could match is dead. An example is an accepted record with no bytes to spare.

## Making a case from a capture
A *sample* is the bytes of one part, just as a capture gives them. This program gives a new topic its own case, and compiles the list again:

```stet
import you/rawmatch { Counted, Integer, Layout, Part, Pattern }

fn main() {
  message: Layout = :sequence([
    Part("length", :integer(Integer { size: 1 })),
    Part("topic", :counted(Counted { count: ["length"], greatest: 200 })),
  ])

  var cases: List<Pattern> = [:fields([("topic", :capture("new", :anything))])]
  matcher = rawmatch.compile(message, cases)

  ab: List<u8> = [2, 'a', 'b']
  abc: List<u8> = [3, 'a', 'b', 'c']
  if matcher.run(ab) is some(found) and found.capture("new") is some(topic) {
    // It goes before the catch-all, which would hide it.
    cases.insert(0, :fields([("topic", :same_as(topic.bytes_in(ab)))]))
  }

  reloaded = rawmatch.compile(message, cases)
  if reloaded.run(ab) is some(found) { Console.print("ab goes to case {found.case}") }
  if reloaded.run(abc) is some(found) { Console.print("abc goes to case {found.case}") }
}
```
```text
ab goes to case 0
abc goes to case 1
```

| The part | Its sample |
|-|-|
| An integer, bytes, a record or a union, at any depth | Any bytes of exactly its size. Another size is a bad pattern. |
| Counted bytes | They have to be just as long as the sample. One above their greatest length is a bad pattern, and one of any other length that they can't have matches nothing. |
| A sequence or a selected union | It's a bad pattern. Use samples for its parts or arms. |

**Only active fields are compared.** Padding, inactive alternatives and the bits around a bit field may differ, so two samples that differ only there are the same case. If a union's tag isn't listed, only that tag is compared. If you want every byte to count, describe the part as plain bytes. A sample runs as fast as its fields would if they were written out.

## The limit on the reports
Exact reports can be very costly, since finding them is as hard as solving SAT. A few hundred overlapping cases that cover nearly every record can take minutes and gigabytes to judge. So by default the reports give up after a while, and call what's left *undecided*.

**An undecided case isn't an error.** The matcher is whole, and the case wins whatever it should. It may or may not be dead, so keep it. To find out, compile the list with more steps or `:unlimited` somewhere that can wait, such as a test or a job that checks new rules, and not in a reload. If the coverage is undecided, handle a `run` that gives none, or end the list with `:anything`.

| `limit:` | The work that the reports may do |
|-|-|
| `:usual` | This is the default. It's `usual_steps`, which is 500 million, and about 1,000 more for each case, constant and range. For up to a thousand small cases, that's at most about two seconds and 200 MB. |
| `:steps(n)` | That many steps. Each takes a few nanoseconds, and less than half a byte. |
| `:unlimited` | As much as it takes, so nothing is undecided |
| `:no_reports` | None, so every case and the coverage are undecided. Bad layouts and patterns are still refused. |

```stet
quick = rawmatch.compile(layout, cases, limit: :steps(rawmatch.usual_steps / 100))
```

The limit counts work and not time, so the same layout, cases and limit always give the same reports. The steps are shared out evenly among the cases that need them, and a quarter are kept for the coverage. So a large or hard case can't use up a plain one's steps.

Building the graph isn't counted, and nor are a few passes over the list and its layout. Those grow with the patterns, so a sample of 16 MB takes a second or two under any limit. Judging a case takes at least one run, so a list that's slow to run is slow to judge. Bytes that nothing tests only cost the reports anything in an example.

A long example is the one exception to these bounds on memory. A fixed layout's is a whole record, and a sequence's is only long if it has to be. Above 64 KB, a step pays for eight of its bytes, and can take 20 ns. So the default allows about 4 GB, and leaves the coverage undecided beyond that. A sequence pays in the same way for its fixed parts and its longest prefixes or samples.

**With `:unlimited`, such an example can use up the memory.** It's made whatever its size, and a 64-bit length can call for far more than any machine has. If your counted bytes can be that long, give a number of steps instead.

## Lists that are too large
The limit is only on the reports, and a large enough list can still make a large graph. Two shapes with many unions are costly under any limit:
- A case that tests tens of thousands of unions can run out of stack. A sample of 80,000 unions compiles, and one of 90,000 doesn't.
- Cases that each test their own union need memory by the square of their number. That's 0.8 GB for 5,000, and 3.3 GB for 10,000.

If strangers write the patterns, call `compile` with `tasks.isolated`, and limit both its time and its memory.

## How it works
Each case is turned into a few *terms*, which are lists of tests that all have to pass. The graph branches on tags first, with one hashed table for each, and tags that leave the same terms share a branch. Once the tags are known, one of three steps tests the contents for all the terms that are left:

| Step | When | What it does |
|-|-|-|
| A panel | A few terms | Combines neighboring constants into masked words, and compares each word and range for eight terms at once. |
| A switch | Many terms that test only one field | Looks the value up, which gives the winner. |
| A sieve | Up to 1,024 terms that overlap | Looks up each field once, for a bitmap of the terms that it suits, and takes the first that's in them all. Flags in one byte share a lookup. |

Longer lists are split by a field's values. Cases that would multiply the graph are searched in groups, and the lowest match is kept. A term with a very long sample gets a step of its own.

A case whose `one_of`s have more than 64 combinations, or would copy a large part to each, keeps them as choices inside one term. Such cases are *screened*. A sieve holds the values that each allows a few fields, whichever options match, and leads to the first case that's worth trying.

The reports come from *probing*, which runs chosen records through the graph, and from a full search where that doesn't settle a question. Both count their steps.

A sequence is restated as a *view* of fixed size, with room for only as many counted bytes as the longest prefix or sample tests. The graph and the reports work on that. A run goes through the record's lengths and tags once, to find where its parts start, and the graph then loads from the record itself.

## Speed
These times are from one x86-64 core with AVX-512. With only AVX2, bench/dispatcher is about a tenth slower.

bench/dispatcher compiles each of four lists of 800 cases 20 times. After each compile it runs 500,000 records, picked at random from 50,000, and reads their captures. To time it, run `stet build bench/dispatcher/main.stet -o tmp/dispatcher && tmp/dispatcher`.

| Cases | Compiling | A record |
|-|-:|-:|
| Handlers for 100 kinds of message, with nested tags | 1.4 ms | 59 ns |
| Subscriptions to market orders | 2.4 ms | 70 ns |
| Overlapping rules for Ethernet frames | 1.9 ms | 123 ns |
| The same rules on a sequence, with each frame at its real length | 2.9 ms | 226 ns |

The next table is for 600 cases on 64-byte messages that are read in order. It comes from `stet build bench/main.stet -o tmp/bench && tmp/bench 600`. Each list compiles in about 1 ms or less.

| Cases | Nodes | A run | Trying them in order |
|-|-:|-:|-:|
| 200 tags, with three cases each | 401 | 20 ns | 160 ns |
| Random 32-bit constants | 2 | 12 ns | 870 ns |
| Overlapping ranges of one field | 2 | 14 ns | 570 ns |
| Firewall rules | 5 | 43 ns | 2,400 ns |
| Three random fields in each case | 16 | 92 ns | 2,500 ns |

bench/reloads has 500 subscriptions, each with a choice of topics and a choice of keys of about 40 bytes. A record takes under 1 µs with 8 or 9 samples in each choice, under 2 µs with 20, and 3 to 4 µs with 100.

The shapes below are slow to run. Those without samples were timed on a machine that's about twice as fast.

| Shape | Why | A record |
|-|-|-|
| Cases that each test their own field | A sieve looks up its fields even if its first case wins. | 2.5 to 7 µs for 2,000 |
| Cases that keep their choices, where the options test different fields, or between them allow nearly every value | A screen can't tell them apart, so they're tried one after another. | 5 µs for 300 |
| The same, where the options only differ inside their own alternatives, as samples of a union do | A screen can't look there until the tag is known. | 11 µs for 500, with two choices of 20 |
| Thousands of screened cases | One screen holds at most 1,024. | 6 to 10 µs for 5,000 subscriptions |
| Cases that test many independent tags | They're searched in many groups. | 4 to 10 µs for 500, on 20 or 30 unions |
| Long samples | A sample's words are all compared before it wins. | 5 µs for those subscriptions with 20 samples of 200 bytes, and 20 µs among 1,000 of 4 KB |

If many cases have a long set of values beside a choice, such as their senders, it's copied to each option, up to about six million copied constants for the whole list, or a quarter as many ranges. That takes a few hundred MB. Beyond that the cases are screened, but a screen leaves out a field for which a case has over 1,024 values. So 500 cases with 40 kinds of message each run fast with 500 senders each, but are tried one after another with 2,000.

bench/stress compiles hard and large lists with the usual limit, and test/stress.sh runs it on each shape. The memory includes the patterns.

| Cases | Compiling | Memory | Undecided |
|-|-:|-:|-|
| 562 that leave no room for a catch-all, by the pigeonhole principle | 0.5 s | 50 MB | The catch-all |
| 640, each with an upper or lower limit on five of ten fields | 1.2 s | 14 MB | A seventh |
| 880, each with three choices among such limits | 1.5 s | 85 MB | Most |
| 880 that each test three flags | 0.8 s | 20 MB | Half |
| 10,000 ranges that start at 0, and end higher and higher | 10 ms | 3 MB | None |
| 500, each with 500 senders and five kinds of message | 0.1 s | 65 MB | None |
| 500, each with 1,000 hosts and a port at either end | 0.4 s | 135 MB | None |
| 800, each with prefixes for three counted parts of up to 1 GB | 1 ms | 2 MB | None |
| 10,000, each with a sample for a key of three fields | 14 ms | 7 MB | None |

## Working on the package
A change has to pass `stet prove --thorough`, and then `stet test --thorough --scripts`. NOTES.md lists the rules that must always hold.

| To find | Look in |
|-|-|
| The public calls | rawmatch.stet |
| How patterns become terms, and terms a graph | src/lowering.stet, and then src/assembly.stet and src/builder.stet |
| How a record is run | src/graph.stet, and for a sequence src/route.stet and src/view.stet |
| The reports | src/reports.stet, and then src/judging.stet |
| The tests of a rule | tests/runs and tests/reports, whose files each begin with the rule that they check |
| Tests that look inside the code | rawmatch.tests, and the .tests file beside each module in src |
| What the tests share | tests/models, tests/generators and tests/helpers |
| Shorthand for layouts and patterns, which the benchmarks use too | support/shorthand.stet |
| Tests of the built benchmarks | The scripts in test |

src/meaning.stet, src/decoding.stet, the spec functions and the models in tests/models look like copies of the code that they check. Keep them apart from it and from each other, or one slip would change both.
