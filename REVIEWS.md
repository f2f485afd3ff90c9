# Reviews

## 2027-01-07, at 3f3fa61
I found one bug, in the use of memory, and no wrong verdict.

### What I tried
- 12,800 generated releases, against a model of my own, with awkward names and with types that are
  renamed, split, written out in place or moved into a name. The list, the exit code, the round trip
  through `--accept`, leaving out one line, and short lines with and without `only in` all agreed.
  22,500 passes with only short lines all survived a rename.
- 29,500 small recursive descriptions, against a plain search. The paths, their order, the limit and
  the line about more paths all agreed.
- By hand: odd limits and names, byte-order marks, line ends, UTF-16, a file cut short or doubled,
  links, pipes, the list piped into `--accept`, the report given to `--accept`, a full disk and bad
  options.
- 900 linked types in 600 operations, linked in four ways, with 30 to 900 edits.

### Bug: `--accept` runs out of memory on a release that should pass
The service has the size that README.md gives, 900 linked types and 600 operations, in a file of
97 KB. The release changes a `created` field from an integer to text in every type, and the team
accepts all of that.

    gen() { awk -v t="$1" 'BEGIN {
      for (i = 0; i < 900; i++) {
        printf "type T%d = { created: %s", i, t
        for (j = 1; j <= 3; j++) printf ", link%d?: T%d", j, (i * 3 + j) % 900
        print " }"
      }
      for (i = 0; i < 600; i++) printf "operation op%d { request: T%d, response: T%d }\n", i, i, i
    }'; }
    gen integer > old; gen text > new
    tmp/main old new --changes > all
    (ulimit -d 8000000; tmp/main old new --accept all)  # As on a machine with 8 GB.

**The right answer** is exit code 0, by rule 10 in NOTES.md, and

    Accepted changes in 600 of 600 operations.
    No other breaking changes.

That has no paths in it, and with `--max-paths 1` the program prints it in 2 s and 1.1 GB.

**The program** printed "The program ran out of memory" after 9 s, and exited with 102. With no limit
on memory, I stopped it at 14 GB. README.md mentions that exit code, but not that so small an input
can reach it, or that `--max-paths 1` helps. The plain report of this release runs out of memory
too, though it would have millions of lines.

Smaller releases pass, but need a lot for those two lines. Tightening a limit in 100, 300 and 900 of
these types took 1.1, 3.4 and 10 GB. With 900 types in a deep tree, each linked to its parent and its
children, 200 such edits took 11 GB.

### For the owner to decide
README.md or NOTES.md gives each of these, so I don't count them as bugs. In 1 to 4, the published
description has `type Id = text(..10)`, which the requests of operations `a` and `b` both use, and
LINE stands for `type Id (request): The maximum length was 10, and is now 8.`

1. **Writing a shared type out in place loses its sign-off.** Tighten `Id` to 8, and accept LINE. Then
   write `text(..8)` in both operations. No client can notice, but the exit code goes from 0 to 1,
   and LINE "accepts nothing". The ticket says that a short line still works if you "wrote it out in
   place". This is the open question in NOTES.md.
2. **Adding a line can undo another.** Tighten `Id` to 8, and write it out in `b` alone. LINE accepts
   the change in `a`, and `only in b: LINE` accepts the one in `b`. But a file with both exits with 1,
   and its second line "accepts nothing". The ticket says that short lines work after `only in`, and
   lines are meant to be able to overlap.
3. **A saved list can stop passing after a rename.** Save the list for the release in 2, and it
   passes. Rename `Id` to `Key`, and it fails: LINE "accepts nothing", though the only other change
   that it fits has its own full line. Rule 11 doesn't cover this, as that line has a `, now` part.
4. **A short line can move to a change that nobody signed off.** Leave `Id` alone, write `text(..8)`
   in `a`, and accept LINE. Undo that, and make the same edit in `b`. It passes, with no warning.
   `only in a` would have caught it, but not if both fields were in one operation.
5. **Three slips still pass, with no warning:** a published file that's cut off between declarations,
   a colon that's missing at the end of a line in a choice, and renaming an optional response field.
   You've already ruled on these.
6. **A second `--accept` drops the first without a word,** even if that file doesn't exist. This can
   only accept less.
