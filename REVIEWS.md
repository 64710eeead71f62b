# Reviews

## 2027-01-08, at 8d782cf
No wrong winner, capture, size, error or report was found. There are three bugs, all in what `compile` costs.

### What was tried
Everything went through the public calls, from a built caller that isn't committed.
- About 60,000 random lists and 2.9 million records, on sequences and fixed layouts, against a new model that works out the reports exactly. They had samples, 64-bit fields, shared counts and tags, nested choices with captures, small limits, and records that were cut short, altered or followed by more.
- 5,000 patterns, of which half were bad, for the error's case, path and problem.
- Empty layouts, 32 and 33 counted parts, and the extremes of `unit`, `plus` and `greatest`.
- Large lists: 100,000 samples of keys or topics, samples of 16 MB, 65,536 arms, repeated cases, and choices nested 50,000 deep.

### Bugs
Integers are unsigned and big-endian. The limit is the default unless one is given.

**1. One case on a sequence can take minutes to compile, even under a small limit.**
- Input: a sequence of a one-byte `kind`, then `sender`, `receiver` and `channel` of 32 bits each, and then a `body` that `kind` selects. Its arms are "ping" (tag 1, empty) and "data" (tag 2, a one-byte integer). With `ids` as a `:one_of` the `:equals` of 0, 2, 4 … 3,998, the only case is:
  ```stet
  :fields([
    ("kind", :one_of([:equals(1), :equals(2)])),
    ("sender", ids), ("receiver", ids), ("channel", ids),
    ("body", :alternative("data", :anything)),
  ])
  ```
- Right answer: the case can win, and some record is unhandled. That should take about two seconds at most, since README.md says that the limit bounds the reports, at a few nanoseconds a step. With `:no_reports` it compiles in 1 ms.
- What it did: it took **269 s**, and left both the case and the coverage undecided. With 1,000 ids in each set it took 31 s, and still 27 s with `:steps(1000)`.
- A dead case does it too. With `kind` as `:equals(1)` it took 227 s, but under 1 ms once `body` was listed before the three sets. So does a small one: with that `kind`, and nine one-byte fields of ten even values each in place of the sets, it took 29 s. With ten fields it was stopped after 100 s.

**2. One long sample or large field slows the reports on all the other cases, past their limit.**
- Input: a sequence of a 32-bit length, a topic of that many bytes (2^30 at most) and a one-byte integer. 10,000 cases each have a different sample of about 40 bytes for the topic, and a last case has a random one of 16 MB.
- Right answer: the same reports, in a few seconds. README.md calls a long example the one exception to the limit's bounds, and the example here has 5 bytes. With `:no_reports` it compiles in 2.3 s.
- What it did: it took **81 s**. With a sample of 1 MB it took 2.9 s, against 0.16 s.
- It needs no sample. A record has a 32-bit `id` and 64 MB of bytes that nothing tests, and the cases are `id` equal to 0 … 999. That took 19 s, even with `:steps(100_000)`, against under 1 ms with `:no_reports`.

**3. `compile` runs out of stack well below the size that NOTES.md gives.** Few callers would meet this.
- Input: a record of 131,072 unions of two bytes, each with a one-byte tag, and a one-byte integer for tag 1. The only case is a sample of the whole record, which is 01 05 repeated (256 KB).
- Right answer: a Matcher. Any bytes of that size are a good sample, and NOTES.md warns only of a case that tests "millions of fields".
- What it did: with `:no_reports`, the program stopped with "The recursion is too deep". 100,000 such unions compile.

### Known gaps, for the owner to decide
README.md or NOTES.md names each of these, but they could hurt a user.
- **An unknown tag in a selected union can turn data into messages.** On README.md's stop and say layout, 03 01 61 (an unknown kind with one byte of text) has size 1. Its length byte, 01, is then dispatched as a "stop", with no error.
- **Two choices of samples in each case are far slower to run than the 5 µs that README.md quotes.** A sequence has two counted topics, and each case has a choice of 20 samples of about 40 bytes for each. A record took 107 µs with 300 cases, and 315 µs with 500. With just one such choice in each of 500 cases, it took 0.3 µs.
- **`:unlimited` can use up the memory with no long example.** A record has one-byte `a` and `b`, and 64 KB of bytes. Both cases ask for `a` = 1 or `b` = 1. For the bytes, case 0 has a choice of two random samples, and case 1 has those and a third. The default leaves case 1 undecided. `:unlimited`, which README.md suggests next, took 4 GB, and with samples of 128 KB it was stopped at 5 GB.
- **A sample with an unlisted tag takes every record with that tag.** For a union of 3 bytes that lists only tag 1, the sample 09 00 05 matches 09 ff ff. So a case that's made from one captured message of an unknown kind takes them all.

## 2027-01-08, a second review, at e99af95
Again no wrong winner, capture, size, error or verdict was found. There are three more bugs, in what `compile` costs and what it leaves undecided. They're numbered on from those above.

### What was tried
Everything went through the public calls, from a built program that took the package by `stet add` and isn't committed.
- About 63,000 random lists of up to 2,500 cases, against the tests' model, mostly without AVX-512. They had deep choices with captures, long sets, sets of tags, and arms with the same layout. For 17,000 of them every accepted record was tried. A few met bug 1, and four of those were stopped after a minute.
- 200,000 layouts whose bit fields, tags and nested unions are interleaved in six bytes, of which two thirds were bad. Each was accepted or refused as it should be, and the winners and reports were exact on 3 million records.
- Routing tables, blocklists, firewalls, repeated and narrowed choices, topics with a common start, many unions side by side, and 1,000 captures in each case.
- README.md's three programs, one Matcher on several threads with good, short and malformed records, and `compile` under `tasks.isolated`, whose limits on time and memory both stopped it.

### Bugs
Integers are unsigned and big-endian. The limit is the default unless one is given.

**4. A small layout can take minutes to compile with no cases at all, even under a small limit.** It resembles bug 1, but needs no pattern.
- Input: a sequence of a one-byte `kind`, nine fixed unions, and then `request` and `reply`, which `kind` selects. `request` has one arm, with tag 1, and `reply` has one, with tag 2. Each fixed union has a 16-bit tag that lists 0 … 9. Every arm and alternative is a 16-bit integer. The only case is `:anything`.
- Right answer: `:complete`, at once, and within README.md's two seconds at worst. With `:no_reports` the layout compiles in under 1 ms.
- What it did: it took **62 s**, and left the coverage undecided. With no cases it took 64 s, and still 61 s with `:steps(1000)`.

**5. One case with a long set leaves every plain case after it undecided.**
- Input: a record of a 32-bit `id` and a 16-bit `port`. Case 0 has a `:one_of` the `:equals` of 0 … 99,999 for `id`. Cases 1 to 500 have `port` equal to 0 … 499.
- Right answer: nothing is dead or undecided, since id 100,000 wins each of those. NOTES.md says that under the default limit "a hard case doesn't keep plain ones after it from being judged". `:unlimited` gives that answer in 41 ms.
- What it did: it took 0.6 s, and left **all 500 undecided**.
- A firewall does it too. Case 0 asks for a 32-bit host at either end in the 5,000 ranges from 512i to 512i + 255, and a 16-bit port at either end from 0 to 1,023. The next 500 cases have the destination ports 1 … 500, and all were undecided. `:unlimited` settled them in 1.1 s.

**6. Cases that each test a different union need memory by the square of their number.** Few callers would meet this.
- Input: a record of 10,000 unions of three bytes, each with a 16-bit tag, and a one-byte integer for tags 0 and 1. Case i asks for tag 0 in union i. The limit is `:no_reports`.
- Right answer: a Matcher, in tens of MB. README.md warns of large graphs, but this one has just one load for each case. With 20,000 plain integers in place of the unions, it takes 33 MB.
- What it did: it took **3 GB**, against 790 MB for 5,000 unions. With 20,000 and the default limit, it was stopped at 4.5 GB.

### Known gaps, for the owner to decide
- **`:unknown_tags_only` can hide a missing handler for a known kind.** Take just `kind`, `request` and `reply` from bug 4. Each part is left out by not listing its tag, so every record has an unlisted one. With a case for requests alone, or with no cases, the coverage is `:unknown_tags_only` with the example 00, though the good reply 02 00 05 is unhandled. README.md doesn't warn that an optional part needs an empty arm for each other known kind.
- **A third shape is slow to run, where README.md names two: cases that test independent tags.** A record has 30 unions of four alternatives, and each of 500 cases asks for a tag and a constant in three of them. A record took 4.3 µs, against 1.6 µs for a hand-written loop over the cases, and 0.5 µs with the tags described as plain fields. On a sequence with 20 optional parts that each have a flag, it took 10 µs.
