# Notes

## Open questions
SPEC.md is a short brief. These are the choices that its owner is likeliest to want changed.

- **Which format are descriptions in?** The spec names none, so the checker reads a small language
  of its own, which README.md describes. It doesn't read OpenAPI or Protocol Buffers.
- **What happens to a field that its reader doesn't know?** Clients are taken to ignore it, so adding
  a response field is safe. The service isn't, so removing a request field is breaking, even an
  optional one: old clients would be refused, or have their data dropped.
- **Is removing an optional response field breaking?** Here it isn't, since it was never promised.
  So renaming one gives no finding either.
- **Does the encoding matter?** None is assumed. A choice that becomes text is breaking in both
  directions, though some encodings would write the two alike.
- **Should every use of a changed type be listed, however many there are?** The spec says "every
  place", but paths can be endless, so the report stops at 20 and says that there are more. That
  leaves out 2 of 22 plain uses. Paths round a recursive type can also use up the limit before a
  deeper use is reached, even when they lead nowhere and just one path is listed. The alternative is
  to list a path through every use, which can mean thousands for one change in tangled types.
- **Should a description need commas, and a mark at its end?** It needs neither. So a missing colon
  makes `choice { ok Order }` two cases, and a file that's cut off between declarations can still be
  valid. Either can hide a breaking change. Requiring them would refuse files that are valid today.
- **How large may a description be?** No size is refused. Each broken operation searches all the
  broken types that it reaches, so 1,000 operations on 2,000 tangled types take 20 s, or 1.4 s with
  `--max-paths 1`. Cycles of 80 and 81 types that all differ make 6,480 changes, in a 43 MB report
  that takes 2 GB. The alternative is to list a shared change once, or to limit the changes listed.

## Rules that must always hold
1. If the checker passes an operation, the service still accepts every request that my old client
   may send to it.
2. If the checker passes an operation, my old client can read every response that it may get.
3. A change to a shared or recursive type is reported at every operation that it breaks, with its
   paths, and a type that's used in both directions is judged both ways.
4. There are no false alarms: for each finding, some message really goes wrong at that path.
5. Reordering fields, or renaming a shared type without changing its shape, gives no findings.
6. A description that can't be understood is refused, and never passed as compatible.

## Other rules
- A description is refused if it has no operations, since an empty published file would pass any
  release.
- It's also refused for a name that's declared twice or not at all, limits that allow nothing, a
  choice with no cases, or a type that always contains itself. That goes for unused types too.
- Lines end with LF or CR LF. Unicode's other line breaks (a lone CR, a vertical tab, U+0085, U+2028
  and U+2029) are refused, since it's unclear whether they end a comment.
- Within a line, only spaces, tabs and form feeds count as white space. A form feed can look like a
  line break too, so it's refused after a `#` on its line.
- A change to a type that no operation uses gives no finding, and nor does one to the items of a
  list that the sender has to leave empty.
- A `number` whose limits allow just one whole value counts as an integer when it's sent.
- A case that's only a name differs in kind from one that holds something, even `{}`.
- Where the kind of a value changes, nothing inside it is reported.
- Operations are reported in their published order, each with its request's findings first.
- A length's limit has no decimal point, and has to fit in a signed 64-bit integer.
- Types can be written inside one another 1,000 deep. Named types can nest to any depth.
