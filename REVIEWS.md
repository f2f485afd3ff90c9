# Reviews

## 2027-01-07, at 3f3fa61
I found one bug, in the use of memory, and no wrong verdict.

### What I tried
- 12,800 generated releases, against a model of my own, with awkward names and with types that are
  renamed, split, written out in place or moved into a name. The list, the exit code, the round trip
  through `--accept`, leaving out one line, and short lines with and without `only in` all agreed.
  22,500 passes with only short lines all survived a rename.
- 29,500 small recursive descriptions, against a plain search. The paths, their order, the limit and
  the line about more paths all agreed.
- By hand: odd limits and names, byte-order marks, line ends, UTF-16, a file cut short or doubled,
  links, pipes, the list piped into `--accept`, the report given to `--accept`, a full disk and bad
  options.
- 900 linked types in 600 operations, linked in four ways, with 30 to 900 edits.

### Bug: `--accept` runs out of memory on a release that should pass
The service has the size that README.md gives, 900 linked types and 600 operations, in a file of
97 KB. The release changes a `created` field from an integer to text in every type, and the team
accepts all of that.

    gen() { awk -v t="$1" 'BEGIN {
      for (i = 0; i < 900; i++) {
        printf "type T%d = { created: %s", i, t
        for (j = 1; j <= 3; j++) printf ", link%d?: T%d", j, (i * 3 + j) % 900
        print " }"
      }
      for (i = 0; i < 600; i++) printf "operation op%d { request: T%d, response: T%d }\n", i, i, i
    }'; }
    gen integer > old; gen text > new
    tmp/main old new --changes > all
    (ulimit -d 8000000; tmp/main old new --accept all)  # As on a machine with 8 GB.

**The right answer** is exit code 0, by rule 10 in NOTES.md, and

    Accepted changes in 600 of 600 operations.
    No other breaking changes.

That has no paths in it, and with `--max-paths 1` the program prints it in 2 s and 1.1 GB.

**The program** printed "The program ran out of memory" after 9 s, and exited with 102. With no limit
on memory, I stopped it at 14 GB. README.md mentions that exit code, but not that so small an input
can reach it, or that `--max-paths 1` helps. The plain report of this release runs out of memory
too, though it would have millions of lines.

Smaller releases pass, but need a lot for those two lines. Tightening a limit in 100, 300 and 900 of
these types took 1.1, 3.4 and 10 GB. With 900 types in a deep tree, each linked to its parent and its
children, 200 such edits took 11 GB.

### For the owner to decide
README.md or NOTES.md gives each of these, so I don't count them as bugs. In 1 to 4, the published
description has `type Id = text(..10)`, which the requests of operations `a` and `b` both use, and
LINE stands for `type Id (request): The maximum length was 10, and is now 8.`

1. **Writing a shared type out in place loses its sign-off.** Tighten `Id` to 8, and accept LINE. Then
   write `text(..8)` in both operations. No client can notice, but the exit code goes from 0 to 1,
   and LINE "accepts nothing". The ticket says that a short line still works if you "wrote it out in
   place". This is the open question in NOTES.md.
2. **Adding a line can undo another.** Tighten `Id` to 8, and write it out in `b` alone. LINE accepts
   the change in `a`, and `only in b: LINE` accepts the one in `b`. But a file with both exits with 1,
   and its second line "accepts nothing". The ticket says that short lines work after `only in`, and
   lines are meant to be able to overlap.
3. **A saved list can stop passing after a rename.** Save the list for the release in 2, and it
   passes. Rename `Id` to `Key`, and it fails: LINE "accepts nothing", though the only other change
   that it fits has its own full line. Rule 11 doesn't cover this, as that line has a `, now` part.
4. **A short line can move to a change that nobody signed off.** Leave `Id` alone, write `text(..8)`
   in `a`, and accept LINE. Undo that, and make the same edit in `b`. It passes, with no warning.
   `only in a` would have caught it, but not if both fields were in one operation.
5. **Three slips still pass, with no warning:** a published file that's cut off between declarations,
   a colon that's missing at the end of a line in a choice, and renaming an optional response field.
   You've already ruled on these.
6. **A second `--accept` drops the first without a word,** even if that file doesn't exist. This can
   only accept less.

## 2027-01-07, at 6378322
I found two bugs, both in the time that a run takes, and no wrong verdict. The program hasn't changed
since the review above, so its bug is still open. These two need only one edit, and no `--accept`.

### What I tried
- 8,000 generated releases, of which 5,700 were valid, each written twice: plainly, and with shuffled
  members, needless quotes, leading zeros, and comments and line ends between any two tokens. Both
  gave the same report and list. So did a build from before short lines (6c05394).
- On the 5,200 that break, the report under `--accept`. Accepting a random half, and then the other
  half, splits the plain report's findings exactly, in their order, with the right counts.
- By hand: odd forms of options, file names that aren't UTF-8, closed and full streams, invisible
  characters in names, and the deepest nesting, also with a small stack.
- Time: ten more layouts of 900 linked types, up to 3,000 types and 10,000 operations, large values
  of `--max-paths`, and edits that point a field at another type. Memory was limited to 6 GB.

### Bug 1: a large `--max-paths` takes minutes, or runs out of memory, to list one path
A report says "... and more paths", so the user raises the limit to see them all, as NOTES.md allows.
Here a profile leads to some linked types, and each of those names the account that owns it.

    gen() { awk -v max="$1" -v n="$2" 'BEGIN {
      print "operation save { request: Account, response: {} }"
      print "type Account = { profile: Profile }"
      print "type Profile = { bio: text(.." max "), home?: T0 }"
      for (i = 0; i < n; i++) {
        printf "type T%d = { owner?: Account", i
        for (j = 1; j <= 3; j++) printf ", link%d?: T%d", j, (i * 3 + j) % n
        print " }"
      }
    }'; }
    gen 10 20 > old; gen 5 20 > new  # 1.5 KB each.
    tmp/main old new --max-paths 1000000

**The right answer** is exit code 1 and the same seven lines at every limit, since any path but
`request.profile.bio` passes `profile` twice. With the default limit, they take under 0.1 s.

**The program** took:

| Linked types | `--max-paths` | Result |
|-|-|-|
| 20 | 1,000,000 | 52 s and 1.1 GB, for the seven lines |
| 20 | 1,000,000,000 | no report: it ran out of memory after 4 minutes, and exited with 102 |
| 900 | 10,000 | 28 s and 0.5 GB, for the seven lines |
| 900 | 100,000 | no report: I stopped it after 8 minutes, at 2.8 GB |

README.md gives no warning of this. It says that memory grows with changes times operations, and
here there's one of each.

### Bug 2: one edit takes over a minute in a service with thousands of operations
This is the lesser one, as it needs a very large service. It's the tangle of test/large.sh, with
10,000 operations in place of 200, in a file of 729 KB. One limit is tightened.

    gen() { awk -v max="$1" 'BEGIN {
      for (i = 0; i < 2000; i++) {
        printf "type T%d = { name: text(..%d)", i, i == 0 ? max : 10
        for (j = 1; j <= 5; j++) printf ", link%d?: T%d", j, (i * 5 + j) % 2000
        print " }"
      }
      for (i = 0; i < 10000; i++)
        printf "operation op%d { request: T%d, response: T%d }\n", i, i % 2000, i % 2000
    }'; }
    gen 10 > old; gen 5 > new
    tmp/main old new --changes > one
    tmp/main old new --accept one

**The right answer** is exit code 0 and two lines, in seconds. With `--max-paths 1` it takes 5 s.

**The program** gave that answer after 78 s, and the plain report after 86 s, in under 200 MB. With
3,000 types of five random links each, the report took 86 s for 3,000 operations, and I stopped it
after 2 minutes for 10,000. At README.md's size of 900 types and 600 operations, one edit takes 2 to
5 s, or 17 s if each type has 40 links.

### For the owner to decide
These follow from README.md's rules, so I don't count them as bugs.

1. **Pointing one field at another type can become thousands of changes.** The two types are compared,
   then the types of the fields whose names they share, and so on, and each pair counts separately.
   I gave each type a field of its own, and `parent`, `owner` and `next` links, and changed one
   `owner`. With 100 types (9 KB), `--changes` lists 9,900 changes, none of which names that `owner`,
   and the report runs out of memory. With 900 types, `--changes` and `--max-paths 1` run out too.
   The gate is rightly red, but doesn't say which edit did it.
2. **A `#` straight after a name starts a comment.** In a choice that's written over several lines,
   the line `C#, Go, Java` declares just the case `C`. Removing `Go` from a request then passes, with
   no warning. Quoting `"C#"` avoids it.
