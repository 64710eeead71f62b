# Notes

## Open questions
- **Do records vary in length?** The spec speaks of padding and of the bytes of inactive alternatives, so a layout has one size, as a C struct or union does. There are no length prefixes or pointers.
- **Is a tag that the layout doesn't list an error?** Refusing one would mean decoding the whole message, so it isn't. It matches no named alternative, and does match a pattern that doesn't ask about it. So a catch-all after every alternative can still win, and isn't reported.
- **Does "alternatives" mean the arms of a tagged union, or a choice between patterns?** Both are offered.

## Rules that must always hold
1. The first pattern that matches wins, exactly as if the patterns were tried in order.
2. Padding and the bytes of inactive alternatives never affect the answer.
3. A capture's offset is that of the field which the winning pattern named.
4. A case is reported as never winning exactly when no record makes it win.
5. An example of an unhandled record matches no pattern, and one is offered whenever there is one.
6. No record, whatever its bytes or length, makes a run crash, hang or read outside it.
