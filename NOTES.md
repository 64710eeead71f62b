# Notes

## Open questions
- **May the reports give up?** The spec asks for the cases that can never win, so they're exact, and `compile` doesn't return until it has them. For some lists of a few hundred overlapping cases that takes minutes (see Speed in README.md), though the graph takes milliseconds. The alternative is a limit on the search, with a third verdict of "undecided", or a way to compile without reports.
- **Do records vary in length?** The spec speaks of padding and of the bytes of inactive alternatives, so a layout has one size, as a C struct or union does. There are no length prefixes or pointers.
- **Is a tag that the layout doesn't list an error?** Refusing one would mean decoding the whole message, so it isn't. It matches no named alternative, and does match a pattern that doesn't ask about it. So a catch-all after every alternative can still win, and isn't reported.
- **Does "alternatives" mean the arms of a tagged union, or a choice between patterns?** Both are offered.

## Rules that must always hold
1. The first pattern that matches wins, exactly as if the patterns were tried in order.
2. Padding and the bytes of inactive alternatives never affect the answer.
3. A capture's offset is that of the field which the winning pattern named.
4. A case is reported as never winning exactly when no record makes it win.
5. An example of an unhandled record matches no pattern, and one is offered whenever there is one.
6. No record, whatever its bytes or length, makes a run or the finding of a capture crash, hang or read outside it. A capture's span lies inside the record.

## Other rules
- Bytes past the layout's size are ignored. A shorter record is refused, even if its active alternative would fit.
- Fields that can be active together may share a byte but not a bit. An alternative may have its union's tag in its padding.
- A union needs at least one alternative, and names and tags can't repeat within one record or union.
- A constant that doesn't fit its field, a backward range, and a field or a capture name that's used twice are errors. An empty `one_of` is allowed, and matches nothing.
- Capturing a bit field gives the bytes of the integer that holds it.
- The cases in `hidden_by` are enough to hide a dead case, but may not be the fewest that do.
- Where several lists would do for `hidden_by`, or several records as the unhandled example, any of them may be given.
- Compiling holds a few whole records in memory, and recurses as deep as the layout and the patterns nest. It may also recurse once for each field that's tested, so a case that tests millions of fields can run out of stack.
