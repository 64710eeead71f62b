# Notes

## Open questions
None.

## Rules that must always hold
1. The first pattern that matches wins, exactly as if the patterns were tried in order.
2. Padding and the bytes of inactive alternatives never affect the answer.
3. A capture's offset is that of the field which the winning pattern named.
4. A report is never a guess. A case that's called dead can never win, and one that can never win is either called dead or listed as undecided.
5. An example of an unhandled record matches no pattern, and one is offered whenever there is one, unless the coverage is undecided.
6. No record, whatever its bytes or length, makes a run or the finding of a capture crash, hang or read outside it. A capture's span lies inside the record.
7. The winner and its captures are the same for every record, whatever the limit on the reports.
8. With no limit, nothing is undecided.
9. The same layout, cases and limit always give the same reports.

## Other rules
- A layout has one size, as a C struct or union does. There are no length prefixes or pointers.
- A tag that the layout doesn't list isn't an error. It matches no named alternative, and does match a pattern that doesn't ask about it. So a catch-all after every alternative can still win, and isn't reported.
- "Alternatives" in the spec means both the arms of a tagged union and a choice between patterns.
- Under the default limit, a hard case doesn't keep plain ones after it from being judged. The benchmarks' lists, tiers, and repeated cases with long choices are fully decided.
- Bytes past the layout's size are ignored. A shorter record is refused, even if its active alternative would fit.
- Fields that can be active together may share a byte but not a bit. An alternative may have its union's tag in its padding.
- A union needs at least one alternative, and names and tags can't repeat within one record or union.
- A constant that doesn't fit its field, a backward range, and a field or a capture name that's used twice are errors. An empty `one_of` is allowed, and matches nothing.
- Capturing a bit field gives the bytes of the integer that holds it.
- The cases in `hidden_by` are enough to hide a dead case, but may not be the fewest that do. They may include an undecided case, or one that was only found dead afterwards.
- Where several lists would do for `hidden_by`, or several records as the unhandled example, any of them may be given.
- Compiling holds a few whole records in memory, and recurses as deep as the layout and the patterns nest. It may also recurse once for each field that's tested, so a case that tests millions of fields can run out of stack.
