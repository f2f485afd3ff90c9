# breakcheck

Decides whether a service's next release would break existing clients. It compares the published
description of the service with the proposed one, and reports each affected operation, the path to
each field, and what old clients would run into.

    stet build
    tmp/main examples/published.api examples/proposed.api

prints

    operation place_order
      request.billing.postcode
      request.shipping.postcode
        The maximum length was 10, and is now 8.
        Old clients may send text longer than 8 characters, which the service will refuse.

    operation get_order
      response.status
        The case refunded was added.
        Old clients may receive this case, which they don't expect.
      response.lines[].quantity
        The maximum was 100, and is now 500.
        Old clients may receive a number above 100, which they don't expect.

    Breaking changes in 2 of 3 operations.

It exits with 0 if nothing breaks, 1 if something does, and 2 if it couldn't tell, such as when a
description has a mistake in it.

## Descriptions

A description is a UTF-8 file of types and operations, in any order.

    # A comment runs to the end of the line. Commas are optional.
    type Comment = {
      body: text(1..500)
      score?: number(0..4.5)
      state: choice { visible, hidden: { reason: text } }
      replies: list(..100) of Comment
    }

    operation "GET /comments" {
      request: { page?: integer(1..) }
      response: list of Comment
    }

| Type | Values |
|-|-|
| `boolean` | true or false |
| `integer`, `number` | a whole number, or any number |
| `text` | any text |
| `list of T` | any number of `T`s |
| `{ a: T, b?: U }` | a record, in which `b` is optional. Write `{}` for an empty request or response |
| `choice { a, b: T }` | one of the cases, where `b` holds a `T` |
| `Name` | whatever `type Name = …` says. Types may refer to themselves and to each other |

Limits such as `(1..100)`, `(0..)` or `(..9.99)` can follow `integer` and `number`, or `text` and
`list` to limit the length. Both ends are included. Numbers are plain decimals of any size, and are
compared exactly. A name is made of ASCII letters, digits, `_` and `-`. A field, a case or an
operation can have any other printable name in double quotes, with no escapes.

## What's breaking

Accepting less in a request is breaking, and so is promising less in a response. A type that's used
in both is judged both ways.

| Change | In a request | In a response |
|-|-|-|
| Tightening a limit | **breaking** | safe |
| Loosening a limit | safe | **breaking** |
| `number` to `integer` | **breaking** | safe |
| `integer` to `number` | safe | **breaking** |
| Any other change of kind, such as `text` to `list` | **breaking** | **breaking** |
| Adding a required field, or making a field required | **breaking** | safe |
| Adding an optional field | safe | safe |
| Making a field optional | safe | **breaking** |
| Removing a required field | **breaking** | **breaking** |
| Removing an optional field | **breaking** | safe |
| Adding a case | safe | **breaking** |
| Removing a case | **breaking** | safe |
| Reordering, or renaming, sharing or inlining a type | safe | safe |

Removing an operation is breaking, and adding one is safe. Operations, fields and cases are matched
by name, so renaming one removes it and adds another.

## Paths

In a path, `.name` is a field, `[]` is a list's item and `<name>` is what a choice's case holds, as in
`response.status<shipped>.to.postcode`. A change to a shared type is listed with each path that leads
to it, shortest first. A path goes through each field of a recursive type only once, and at most 20
are listed for one change in one message, or N with `--max-paths N`. If that leaves any out, the
report says so. It never leaves out an operation or a change.

## What's proved and what's tested

Two things are proved, for any two descriptions once they've been read. The claims are on `check` in
src/verdict.stet, and src/meaning.stet defines their terms.

- If an operation isn't found to be affected, the proposed service accepts every request that the
  published description allows. And an old client, if it ignores fields that it doesn't know, can
  read every response that the proposed description allows.
- If the descriptions differ only in how their types are named, ordered and shared, no operation is
  found to be affected.

The rest is only tested:

- Reading a description, including the order of its decimal numbers and which of them are whole.
- That there are no other false alarms, and that each finding has the right paths. A model checks
  both on generated releases, by building real messages and validating them, to a depth of three.
- The report's wording and the exit codes.
- That the checker finishes without a panic. A script runs it on 2,000 types that all lead to each
  other, and on a chain of 100,000.
