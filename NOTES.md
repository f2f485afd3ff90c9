# Notes

## Open questions
None.

## Rules that must always hold
1. If the checker passes an operation, the service still accepts every request that my old client
   may send to it, and my old client can read every response that it may get, apart from accepted
   changes.
2. A change to a shared or recursive type is reported at every operation that it breaks, unless it's
   accepted there. A type that's used in both directions is judged both ways.
3. There are no false alarms: for each finding, some message really goes wrong at that path. So
   reordering fields, or renaming a shared type without changing its shape, gives no findings.
4. Each finding has its paths. If it lists fewer than the limit, it lists every path to that change
   that passes no field twice.
5. A description that can't be understood is refused, and never passed as compatible. That includes
   a choice in which a case that holds nothing runs straight into another on the same line, and one
   with a `#` straight after a case's unquoted name, which would hide the rest of its line.
6. Accepting one change never hides another. An operation passes only if each change that breaks it,
   at any depth, has a line for exactly that change and direction, which applies to that operation.
   Each finding that's left is just as the plain report gives it, with the same paths.
7. A file that has each change's full line makes the release pass, whatever else it has. So
   accepting everything that `--changes` lists makes it pass, and leaving any one change out of that
   list makes it fail.
8. If a release passes, and none of my lines has a `, now` part, it still passes after I rename a
   type in the proposed description.
9. If I name a file of accepted changes, it's read, or the run is refused.

## Other rules
These are the rules that neither SPEC.md nor README.md gives.

### Reading a description
- A description is refused if it has no operations, since an empty published file would pass any
  release. It's also refused for a name that's declared twice or not at all, limits that allow
  nothing, a choice with no cases, or a type that always contains itself, even in an unused type.
- No description is refused for its size. Types can be written inside one another 1,000 deep, and
  named types can nest to any depth.
- A length's limit has no decimal point, and has to fit in a signed 64-bit integer.
- Lines end with LF or CR LF. Unicode's other line breaks (a lone CR, a vertical tab, U+0085, U+2028
  and U+2029) are refused, since it's unclear whether they end a comment.
- Within a line, only spaces, tabs and form feeds count as white space. A form feed can look like a
  line break too, so it's refused after a `#` on its line.

### Judging and reporting
- No encoding is assumed. A choice that becomes text is breaking in both directions, though some
  encodings would write the two alike.
- A case that's only a name differs in kind from one that holds something, even `{}`.
- Where the kind of a value changes, nothing inside it is reported.
- A `number` whose limits allow just one whole value counts as an integer when it's sent.
- A change to a type that no operation uses gives no finding, and nor does one to the items of a
  list that the sender has to leave empty.
- The report has operations in their published order, each with its request's findings first.
- Of two `--max-paths`, the last counts.

### Accepting changes
- When several fields move from one named type to the same new one, that's one change, with one
  line.
- A short line that fits several changes still does when other lines accept all but one of them.
- In a file of accepted changes, only LF ends a line, and a `#` later in a line is part of it. An
  empty file is valid, and accepts nothing.
- A name is only printed in quotes if it needs them, so `only in "ping": ` accepts nothing.
- Each copy of a stale line gets its own warning. Warnings come in the file's order, before the
  report or the list, and there are none if a file is refused.
