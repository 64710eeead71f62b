# Notes

## Rules that must always hold
1. The first pattern that matches wins, exactly as if the patterns were tried in order.
2. Padding and the bytes of inactive alternatives never affect the answer, whether they're in the record or in a sample.
3. A capture's span is that of the part which the winning pattern named, and lies inside the record. Its bytes, given back as that part's sample, match the record, wherever a sample suits that part.
4. No record, whatever its bytes or length, and however false a length or a tag in it, makes a run or the finding of a capture crash, hang or read outside it.
5. An accepted record gets the same winner, captures and size whatever follows it, and every shorter start of it is refused as too short.
6. A run allocates nothing, and takes no longer for longer counted bytes.
7. A report is never a guess, and counts only the records that a run accepts. A case that's called dead can never win, and one that can never win is either called dead or listed as undecided.
8. An example is offered whenever some record is unhandled, unless the coverage is undecided. It's an accepted record that matches no pattern and has no bytes to spare. It only has counted bytes of over 64 KB if every example of its kind has some that are at least half as long.
9. The limit on the reports never changes a winner or its captures. The same layout, cases and limit always give the same reports, and with no limit nothing is undecided.
10. The limit bounds the work of the reports, whatever the layout and the cases. Only the graph, a few passes over the list and the memory of a long example are outside it.
11. Under the default limit, one large or hard case doesn't keep plain ones from being judged. A case counts as hard if it can only win when some 10,000 fields each have one of a few values.

## Other rules
Layouts:
- Fields that can be active together may share a byte but not a bit. An alternative may have its union's tag in its padding.
- A union needs at least one alternative, and names and tags can't repeat within one record, sequence or union.
- Counted bytes and a selected union can only be parts of a sequence, and not a whole layout or an alternative.
- A sequence may be empty, and a selected union's tag may be signed.
- Counted bytes whose length can never be valid aren't a bad layout. Every record that has them is malformed.
- Alternatives that need different values of one tag aren't added together toward the 32 counted bytes and selected unions that one record can have.

Patterns:
- "Alternatives" in the spec means both the arms of a tagged union and a choice between patterns.
- A tag that the layout doesn't list isn't an error. It matches no named alternative, and does match a pattern that doesn't ask about it, or a sample with that tag. So a catch-all after every alternative can still win, and isn't reported.
- A constant that doesn't fit its field, a backward range, and a field or a capture name that's used twice are errors. An empty `one_of` is allowed, and matches nothing.
- A bit field's capture and its sample are the bytes of the whole integer that holds it.
- A bad sample is a `:wrong_size` for a fixed part, and an `:out_of_range` above the greatest length of counted bytes, as a prefix is. For a selected union or a sequence it's a `:wrong_kind`, even if all of its parts are fixed.

Compiling:
- Any example may be given, and any `hidden_by` whose cases are enough to hide the dead one. They may not be the fewest that do, and may include an undecided case, or one that was only found dead afterwards.
- Under the default limit, the lists in bench/main.stet, bench/dispatcher and bench/reloads are fully decided. So are tiers, cases that each test their own field, and repeated cases with long choices.
- Compiling holds a few whole records in memory, with only as much of any counted bytes as the longest prefix or sample tests. It recurses as deep as the layout and the patterns nest.
