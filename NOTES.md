# Notes

## Open questions
- Is a case still "plain", for rule 15, if it only wins a record in which some 10,000 fields each have one of a few values? That happens after one case with an option for nearly every value of each field. For now such a list counts as hard, and may be left undecided. With 6,000 fields it's decided.

## Rules that must always hold
1. The first pattern that matches wins, exactly as if the patterns were tried in order.
2. Padding and the bytes of inactive alternatives never affect the answer, whether they're in the record or in a sample.
3. A capture's offset is that of the field which the winning pattern named.
4. A report is never a guess. A case that's called dead can never win, and one that can never win is either called dead or listed as undecided.
5. An example of an unhandled record matches no pattern, and one is offered whenever there is one, unless the coverage is undecided.
6. No record, whatever its bytes or length, and however false a length or a tag in it, makes a run or the finding of a capture crash, hang or read outside it. A capture's span lies inside the record.
7. The winner and its captures are the same for every record, whatever the limit on the reports.
8. With no limit, nothing is undecided.
9. The same layout, cases and limit always give the same reports.
10. An accepted record gets the same winner, captures and size whatever follows it, and every shorter start of it is refused as too short.
11. The reports count only the records that a run accepts. An example is one of those, with no bytes to spare.
12. A run allocates nothing, and takes no longer for longer counted bytes.
13. A part's captured bytes, given back as its sample, match the record that they came from, wherever a sample suits that part.
14. The limit bounds the work of the reports, whatever the layout and the cases. Only the graph, a few passes over the list and the memory of a long example are outside it.
15. Under the default limit, one large or hard case doesn't keep plain ones from being judged.

## Other rules
- Only a sequence varies in length. Any other layout has one size, as a C struct or union does. There are no pointers.
- Counted bytes and a selected union can only be parts of a sequence, and not a whole layout or an alternative. Their length or tag can't come from a nested or an enclosing sequence.
- A sequence may be empty. A selected union's tag may be signed.
- Counted bytes whose length can never be valid aren't a bad layout. Every record that has them is malformed.
- A layout is refused if one record can have more than 32 counted bytes and selected unions. Alternatives that need different values of one tag aren't added together.
- A sequence's active parts are taken in order, whatever the cases ask about, and the first that's malformed or doesn't fit decides the failure.
- An example only has counted bytes of over 64 KB if every example of its kind has some that are at least half as long.
- A tag that the layout doesn't list isn't an error. It matches no named alternative, and does match a pattern that doesn't ask about it, or a sample with that tag. So a catch-all after every alternative can still win, and isn't reported.
- A sample is never compared byte for byte. A caller who wants every byte to count can describe the part as plain bytes.
- A union whose tag isn't listed has no active contents, so a sample of one asks only for that tag.
- "Alternatives" in the spec means both the arms of a tagged union and a choice between patterns.
- Under the default limit, the benchmarks' lists, tiers, cases that each test their own field, and repeated cases with long choices are fully decided.
- Bytes past a record's end are ignored. A record that's shorter than a fixed layout is refused, even if its active alternative would fit.
- Fields that can be active together may share a byte but not a bit. An alternative may have its union's tag in its padding.
- A union needs at least one alternative, and names and tags can't repeat within one record, sequence or union.
- A constant that doesn't fit its field, a backward range, and a field or a capture name that's used twice are errors. An empty `one_of` is allowed, and matches nothing.
- Capturing a bit field gives the bytes of the integer that holds it. Its sample is those bytes too, and only the field's own bits are compared.
- A sample of the wrong size for a fixed part is a `:wrong_size`. One above the greatest length of counted bytes is an `:out_of_range`, as a prefix is, and one for a selected union or a sequence is a `:wrong_kind`, even if all of its parts are fixed.
- The cases in `hidden_by` are enough to hide a dead case, but may not be the fewest that do. They may include an undecided case, or one that was only found dead afterwards.
- Where several lists would do for `hidden_by`, or several records as the unhandled example, any of them may be given.
- Compiling holds a few whole records in memory, with only as much of any counted bytes as the longest prefix or sample tests, and recurses as deep as the layout and the patterns nest. It may also recurse once for each field that's tested, so a case that tests millions of fields can run out of stack.
