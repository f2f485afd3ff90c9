# breakcheck

breakcheck tells a service's team whether its next release would break existing clients. You give it
two descriptions of the service: the published one, which clients rely on today, and the proposed
one. It reports each affected operation, the path to each field, and what old clients would run
into.

## Checking a release

A description lists a service's operations, and the types of what they take and return. This one is
examples/published.api:

    # A small shop, as its clients know it today.

    type Address = { street: text, postcode: text(..10) }
    type Line = { sku: text(1..20), quantity: integer(1..100) }
    type Status = choice { pending, shipped: { carrier: text, to: Address } }
    type Category = { name: text, children: list of Category }

    operation place_order {
      request: { lines: list(1..50) of Line, billing: Address, shipping?: Address }
      response: { id: text, total: number(0..) }
    }

    operation get_order {
      request: { id: text }
      response: { lines: list of Line, status: Status }
    }

    operation list_categories {
      request: {}
      response: list of Category
    }

The shop's next release is in examples/proposed.api. Along with some safe edits, it shortens
postcodes, allows larger quantities and adds a status. Build the program, and compare the two:

    stet build
    tmp/main examples/published.api examples/proposed.api

It prints this report:

    operation place_order
      request.billing.postcode
      request.shipping.postcode
        The maximum length was 10, and is now 8.
        Old clients may send text longer than 8 characters, which the service will refuse.

    operation get_order
      response.status
        The case refunded was added.
        Old clients may receive this case, which they don't expect.
      response.lines[].quantity
        The maximum was 100, and is now 500.
        Old clients may receive a number above 100, which they don't expect.

    Breaking changes in 2 of 3 operations.

The program exits with 0 if nothing breaks, 1 if something does, and 2 if it couldn't tell, such as
when a description has a mistake in it. If it runs out of memory, it exits with 102.

## Writing a description

A description is a UTF-8 file of types and operations, in any order. It's in the checker's own
language, and not OpenAPI or Protocol Buffers.

    # A comment runs to the end of the line.
    type Comment = {
      body: text(1..500)
      score?: number(0..4.5)
      state: choice { visible, hidden: { reason: text } }
      replies: list(..100) of Comment
    }

    operation "GET /comments" {
      request: { page?: integer(1..) }
      response: list of Comment
    }

| Type | Values |
|-|-|
| `boolean` | true or false |
| `integer`, `number` | a whole number, or any number |
| `text` | any text |
| `list of T` | any number of `T`s |
| `{ a: T, b?: U }` | a record, in which `b` is optional. Write `{}` for an empty request or response |
| `choice { a, b: T }` | one of the cases, where `b` holds a `T` |
| `Name` | whatever `type Name = …` says. Types may refer to themselves and to each other |

Limits such as `(1..100)`, `(0..)` or `(..9.99)` can follow `integer` and `number`, or `text` and
`list` to limit the length. Both ends are included. Numbers are plain decimals of any size, and are
compared exactly. A name is made of ASCII letters, digits, `_` and `-`. A field, a case or an
operation can have any other printable name in double quotes, with no escapes.

Commas are optional, except between a case that holds nothing and another case on the same line. So
`choice { ok Order }` is refused, where `ok: Order` was probably meant. A `#` can't come straight
after a case's unquoted name, since `C#, Go, Java` would then declare just `C`. Write `"C#"`, or put
a space before the comment. Any other `#` outside quotes starts a comment.

**Some slips leave a valid description, so the checker can't notice them:**

- A colon can go missing at the end of a line. `ok` on one line and `Order` on the next are two
  cases.
- An unquoted name that begins with `#` is a comment, and hides the rest of its line. So
  `red, #fff, blue` declares just `red`.
- A description has no mark at its end, so a file can lose its last operation and still be valid.

## What's breaking

Accepting less in a request is breaking, and so is promising less in a response. A type that's used
in both is judged both ways. Clients are taken to ignore fields that they don't know, but the
service isn't. An optional field of a response was never promised, so it can be removed or renamed.

| Change | In a request | In a response |
|-|-|-|
| Tightening a limit | **breaking** | safe |
| Loosening a limit | safe | **breaking** |
| `number` to `integer` | **breaking** | safe |
| `integer` to `number` | safe | **breaking** |
| Any other change of kind, such as `text` to `list` | **breaking** | **breaking** |
| Adding a required field, or making a field required | **breaking** | safe |
| Adding an optional field | safe | safe |
| Making a field optional | safe | **breaking** |
| Removing a required field | **breaking** | **breaking** |
| Removing an optional field | **breaking** | safe |
| Adding a case | safe | **breaking** |
| Removing a case | **breaking** | safe |
| Reordering, or renaming, sharing or inlining a type | safe | safe |

Removing an operation is breaking, and adding one is safe. Operations, fields and cases are matched
by name, so renaming one removes it and adds another.

**Pointing a field at another type compares the two types,** and all that they lead to. Among linked
types, that can list thousands of changes, none of which names that field.

## Reading the paths

In a path, `.name` is a field, `[]` is a list's item and `<name>` is what a choice's case holds, as
in `response.status<shipped>.to.postcode`. A change to a shared type is listed with each path that
leads to it, shortest first. At most 20 are listed for one change in one message, or N with
`--max-paths N`. If any path is left out, the report says so. It never leaves out an operation or a
change, unless you've accepted it.

- A path goes through each field of a recursive type only once. A choice's case and a list's item
  count as fields here. With `T = { v: text, a?: L, b?: L }` and `L = list of T`, the path
  `a[].b[].v` passes L's item twice, so it isn't listed.
- Of the paths that pass no field twice, a finding lists as many as the limit allows, or all of them
  if there are fewer.
- The shortest path is always listed. If there are more than fit, and types are recursive, the
  others aren't always the next shortest.
- A type that the other description splits into several, or writes out in place, is compared with
  each of those. They count as separate changes, and as separate fields on a path.

## Accepting the breaks that you intend

Say that the shop means to shorten its postcodes and to add refunds, and that the larger quantity is
an accident. First list each change once, in place of the report:

    tmp/main examples/published.api examples/proposed.api --changes

That prints a line for each change, under the operations that it breaks:

    # Breaks place_order
    type Address.postcode (request): The maximum length was 10, and is now 8.
    # Breaks get_order
    type Line.quantity (response): The maximum was 100, and is now 500.
    # Breaks get_order
    type Status (response): The case refunded was added.

Save that list, and delete what you don't intend. examples/accepted.txt is what's left:

    # The warehouse needs shorter postcodes.
    type Address.postcode (request): The maximum length was 10, and is now 8.
    # Every client of get_order already handles refunds.
    only in get_order: type Status (response): The case refunded was added.

Then have the release gate run

    tmp/main examples/published.api examples/proposed.api --accept examples/accepted.txt

It still exits with 1, and reports just the accident:

    operation get_order
      response.lines[].quantity
        The maximum was 100, and is now 500.
        Old clients may receive a number above 100, which they don't expect.

    Accepted changes in 2 of 3 operations.
    Other breaking changes in 1 of 3 operations.

If you add `--changes` to that command, it lists just what's left, and the operations that this
still breaks:

    # Breaks get_order
    type Line.quantity (response): The maximum was 100, and is now 500.

Put the quantity back, or add its line to the file, and the gate exits with 0:

    Accepted changes in 2 of 3 operations.
    No other breaking changes.

Once the release is published, empty the file. A line that's stale or mistyped gets a warning, which
doesn't alter the exit code:

    breakcheck: examples/accepted.txt:2: accepts nothing

### The list of changes

- A line has a change's place, its direction and the report's sentence. A change that breaks both
  directions has two lines. A removed operation's is `operation cancel: The operation was removed.`
- The place is the type or the operation whose published declaration writes the changed thing, and
  then the steps inside it, as in a path. With `type A = B`, it's in B. If the proposed place reads
  differently, it follows, as in `type Id, now type Order.id (response): …`.
- The list is sorted by its lines' bytes, and names operations in their published order.
  `--max-paths` doesn't affect it, and the exit code is the report's.

### The file of accepted changes

- A line in the file accepts the change whose line is exactly the same, in every operation. With
  `only in NAME: ` in front, it does so in that one alone. NAME is spelled as in the report. Lines
  may repeat or overlap.
- Blank lines and those that start with `#` are ignored. So are spaces and tabs at either end of a
  line, CR before LF, and a byte-order mark.
- `--accept` takes one file. If it's given more than once, or the file can't be read or isn't UTF-8,
  the exit code is 2, and there's no report.

### Short lines

If the shop now renames `Address` to `PostalAddress`, the list gives that change this full line:

    type Address.postcode, now type PostalAddress.postcode (request): The maximum length was 10, and is now 8.

The gate stays green, since a line in the file may leave out its `, now PLACE`. This short line
still accepts the change:

    type Address.postcode (request): The maximum length was 10, and is now 8.

The rest of a short line has to match exactly. It works with `only in` too, and whether the type was
renamed, written out in place, or something was moved into a type.

**A short line names only the published place.** So if you undo the edit, and make the same one at
another use of that type, the line still accepts it, with no warning. A full line doesn't.

**No line accepts two changes.** If you split a changed type, or write it out in two places, one
short line fits several. It then accepts none of them, or just the one whose full line it is. Give
each its full line, or if they're in different operations, give them all `only in`. Don't leave one
of them plain: while a change needs that as its full line, the same words after `only in` accept no
other change.

## Time and memory

Memory grows with the number of changes times the number of operations that they break, even if
they're all accepted. With 900 linked types that all change, in both directions of 600 operations,
`--changes` takes 0.6 GB and `--accept` takes 0.8 GB. The plain report also holds every path that it
prints.

Each change below a recursive type can need a search of its own, so that time can grow with the
square of their number.

## What's proved

The compiler proves these for any two descriptions, once they've been read. The proofs cover runs
that finish, with no panic and enough memory.

### The verdict

The claims are on `check` in src/verdict.stet, and src/meaning.stet and src/alarms.stet say what
they mean for real messages. With `--accept`, they hold apart from accepted changes.

- **A pass is safe.** If an operation isn't found to be affected, the proposed service accepts every
  request that the published description allows, and an old client can read every response that the
  proposed one allows.
- **There are no false alarms.** An affected operation was removed, or has at least one finding. For
  each path of each finding, some message that its sender may send goes wrong there, in that way.
- **No change is left out.** If a request or a response can have a wrong kind, number or length, a
  missing field, or a field or a case that its reader refuses, at any depth, there's a finding for
  that. It lists the path, or else lists another path to the same change and says that there are
  more.
- **A list with room is complete.** If a finding has fewer paths than the limit, it has every path
  to that change that passes no field twice.
- **Names and order don't matter.** If the descriptions differ only in how their types are named,
  ordered and shared, no operation is found to be affected.

### Accepted changes

The claims are in src/acceptance.stet, src/acceptance_promises.stet and src/changes.stet, and
src/sign_off.stet says which changes a file accepts. They take each change's line as given. That the
lines themselves are right is only tested, as the next section says.

- **Accepting one change hides no other.** An operation passes just if each change that breaks it,
  at any depth, has a line that accepts it there. Every other change keeps its findings, with the
  same paths as in the plain report.
- **A line has to single out its change.** A change is accepted just by its full line, or by a short
  line that fits no other change, and that no other change needs as its full line. With `only in`, a
  line applies to that operation alone, and only has to fit no other change there.
- **Full lines are always enough.** A file that has each change's full line makes the release pass,
  whatever else it has.
- **A pass survives a rename.** If a release passes with no `, now` part anywhere in the file, it
  still does whatever the proposed types are called.
- **The list is just what a release needs.** It has the line of each change, with just the
  operations that it breaks. A file of lines from the list passes if it has them all, and fails if
  it lacks any.

### Input and output

- **Numbers are exact.** A decimal is given its exact value, and is compared, and called whole, by
  that value (src/number.stet). Finding each limit in the text is only tested.
- **An impossible description is refused.** One that isn't refused has an operation, and each of its
  types has limits that make sense and allows some finite message (`read` in src/resolve.stet). The
  proof of no false alarms relies on that.
- **The exit code is the verdict.** A comparison exits with 0 just if every operation keeps working,
  or with `--accept`, just if each change is accepted wherever it breaks. Otherwise it exits with 1.
  If a file can't be read, a description is refused or the output can't be written, it exits with 2
  instead (src/main.stet).
- **The output is about the files that you named.** Both descriptions are read whole, in the order
  given. What's printed with a 0 or a 1 is the report, or the list, of their findings that aren't
  accepted. There's no verdict unless each file of accepted changes was read (src/main.stet and
  src/command_line.stet). Taking the files' names from the command line is only tested.

## What's only tested

`stet test --scripts` runs all the tests, and `stet prove` checks the proofs.

- **Reading a description.** A second, plain reader has to agree on thousands of damaged
  descriptions, both on which are refused and on what the others mean.
- **The whole way from text to findings.** A model builds real messages for generated releases, and
  validates them. It follows every path that's reported, and looks four steps deep for any that's
  missing.
- **The choice of paths.** A plain search has to agree that paths come shortest first, that none is
  repeated or passes a field twice, that they keep to `--max-paths`, and that "more paths" is only
  said when there are some.
- **The report.** Generated releases check that it prints every finding and path, and examples check
  its wording.
- **Each change's line.** The model checks that a line names the right place, direction and
  operation, and that no two changes have the same full line. It also judges releases before and
  after a rename, which has to alter only the type's name.
- **Printing the list and reading the file.** Tests cover the list's order, odd names, what's
  ignored in the file, the warnings, and the count of operations with something accepted.
- **Finishing in good time, without a panic.** The scripts in test/ run 2,000 linked types with
  10,000 operations, a chain of 100,000 types, and 2,000 changes below a recursive type. They list
  and accept 50,000 changes in one record, and edits to 900 linked types with 600 operations.
- **The cost of paths that aren't shown.** Room for paths that don't exist costs nothing, and nor do
  an accepted change's paths beyond the first.
