# Notes

## Open questions
None.

## Rules that must always hold
1. If the checker passes an operation, the service still accepts every request that my old client
   may send to it, apart from accepted changes.
2. If the checker passes an operation, my old client can read every response that it may get, apart
   from accepted changes.
3. A change to a shared or recursive type is reported at every operation that it breaks, with its
   paths, unless it's accepted there. A type that's used in both directions is judged both ways.
4. There are no false alarms: for each finding, some message really goes wrong at that path.
5. Reordering fields, or renaming a shared type without changing its shape, gives no findings.
6. A description that can't be understood is refused, and never passed as compatible.
7. A choice in which a case that holds nothing runs straight into another on the same line is
   refused, and never passed as compatible.
8. If a finding lists fewer paths than the limit, it lists every path to that change that passes no
   field twice.
9. Accepting one change never hides another. An operation passes only if each change that breaks it,
   at any depth, has a line for exactly that change and direction, which applies to that operation.
10. Accepting everything that `--changes` lists makes the release pass, and leaving out any one
    change makes it fail.
11. If a release passes, and none of my lines has a `, now` part, it still passes after I rename a type
    in the proposed description.
12. A file that made a release pass before there were short lines still does.
13. A `#` straight after a case's unquoted name never hides the rest of its line: the description is
    refused.
14. With `--accept`, each finding that's left is just as the plain report gives it, with the same
    paths.
15. If I name a file of accepted changes, it's read, or the run is refused.

## Other rules
- Descriptions are in the checker's own language. It doesn't read OpenAPI or Protocol Buffers.
- No encoding is assumed. A choice that becomes text is breaking in both directions, though some
  encodings would write the two alike.
- Clients ignore fields that they don't know, and the service doesn't. So adding a response field is
  safe, and removing a request field is breaking, even an optional one.
- Removing or renaming an optional response field isn't breaking, since it was never promised.
- The limit is 20 paths, even if a type has more plain uses. A user can raise it.
- A case and a list's item count as fields, in "passes no field twice". With
  `T = { v: text, a?: L, b?: L }` and `L = list of T`, the path `a[].b[].v` passes L's item twice, so
  it's left to the line about more paths.
- A description needs no mark at its end, so one that's cut off between declarations can be valid.
- No description is refused for its size, and no change is ever left out to shorten a report.
- A description is refused if it has no operations, since an empty published file would pass any
  release.
- It's also refused for a name that's declared twice or not at all, limits that allow nothing, a
  choice with no cases, or a type that always contains itself. That goes for unused types too.
- Lines end with LF or CR LF. Unicode's other line breaks (a lone CR, a vertical tab, U+0085, U+2028
  and U+2029) are refused, since it's unclear whether they end a comment.
- Within a line, only spaces, tabs and form feeds count as white space. A form feed can look like a
  line break too, so it's refused after a `#` on its line.
- A change to a type that no operation uses gives no finding, and nor does one to the items of a
  list that the sender has to leave empty.
- A `number` whose limits allow just one whole value counts as an integer when it's sent.
- A case that's only a name differs in kind from one that holds something, even `{}`.
- Where the kind of a value changes, nothing inside it is reported.
- Operations are reported in their published order, each with its request's findings first.
- A length's limit has no decimal point, and has to fit in a signed 64-bit integer.
- Types can be written inside one another 1,000 deep. Named types can nest to any depth.
- When several fields move from one named type to the same new one, that's one change, with one line.
- A short line, which leaves out `, now PLACE`, accepts a change only if it fits no other: in the whole
  release, or with `only in`, in that operation. Changes that other lines accept count too.
- So if two uses of `Id` are each written out as an integer, `type Id (response): …` accepts neither,
  and gets the warning. The same goes for a type that's split.
- A change whose place reads the same in both descriptions has no `, now` part. Its line accepts it,
  and only it, whatever else those words fit.
- While the file needs such a line with no `only in`, the same words after `only in` accept no other
  change. Otherwise the release would pass until a rename made the first line short, against rule 11.
- In a file of accepted changes, only LF ends a line, and a `#` later in a line is part of it.
- `only in "ping": ` accepts nothing, since the report spells that name without quotes.
- Each copy of a stale line gets its own warning. Warnings come in the file's order, before the report
  or the list, and there are none if a file is refused.
- An empty file of accepted changes is valid, and accepts nothing.
- A second `--accept` is refused even if it names the same file. Of two `--max-paths`, the last counts.
