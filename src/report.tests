import ./resolve

fn report_on(published: Str, proposed: Str) -> Text {
  before = resolve.read(published)
  text(verdict.check(before, resolve.read(proposed), 20), before.operations.size)
}

// Returns the lines of the findings on one line, for a change to one side's type.
fn wording(side: Side, before: Str, after: Str) -> Text {
  other = if side is :request { "response" } else { "request" }
  start = "operation a \{ {other}: \{}, {side.name}:"
  lines = report_on("{start} {before} }", "{start} {after} }").lines().map(line => copy line)
  lines.filter(line => line.starts_with(" ")).map(line => line.trim()).join(" | ")
}

test "a request's findings say what the service will refuse" {
  expect wording(:request, "text", "integer")
    == "request | This was text, and is now an integer. | "
      + "Old clients may send text, which the service will refuse."
  expect wording(:request, "number", "integer")
    == "request | This was a number, and is now an integer. | "
      + "Old clients may send a number with a fraction, which the service will refuse."
  expect wording(:request, "number", "number(-0.50..)")
    == "request | The minimum was unlimited, and is now -0.5. | "
      + "Old clients may send a number below -0.5, which the service will refuse."
  expect wording(:request, "list of text", "list(1..) of text")
    == "request | The minimum length was 0, and is now 1. | "
      + "Old clients may send a list shorter than 1 item, which the service will refuse."
  expect wording(:request, `{}`, `{ id: text }`)
    == "request.id | This field is new, and required. | "
      + "Old clients may send a record without it, which the service will refuse."
  expect wording(:request, `{ id?: text }`, `{ id: text }`)
    == "request.id | This field was optional, and is now required. | "
      + "Old clients may send a record without it, which the service will refuse."
  expect wording(:request, `{ id?: text }`, `{}`)
    == "request.id | This field was removed. | "
      + "Old clients may send this field, which the service will refuse or drop."
  expect wording(:request, `choice { a, b }`, `choice { a }`)
    == "request | The case b was removed. | "
      + "Old clients may send this case, which the service will refuse."
}

test "a response's findings say what old clients don't expect" {
  expect wording(:response, `choice { a: text }`, `choice { a }`)
    == "response<a> | This was text, and is now a case with no value. | "
      + "Old clients may receive a case with no value, which they don't expect."
  expect wording(:response, "integer(..5)", "integer(..9)")
    == "response | The maximum was 5, and is now 9. | "
      + "Old clients may receive a number above 5, which they don't expect."
  expect wording(:response, "text(..5)", "text")
    == "response | The maximum length was 5, and is now unlimited. | "
      + "Old clients may receive text longer than 5 characters, which they don't expect."
  expect wording(:response, `{ id: text }`, `{}`)
    == "response.id | This field was removed. | "
      + "Old clients may receive a record without it, which they don't expect."
  expect wording(:response, `{ id: text }`, `{ id?: text }`)
    == "response.id | This field was required, and is now optional. | "
      + "Old clients may receive a record without it, which they don't expect."
  expect wording(:response, `choice { a }`, `choice { a, b }`)
    == "response | The case b was added. | "
      + "Old clients may receive this case, which they don't expect."
}

test "a report names each affected operation, and quotes names that aren't words" {
  shared =
    `type T = { "a.b": Flag, more: list of T } operation "GET /" { request: {}, response: T } `
  published = shared + `type Flag = boolean operation gone { request: {}, response: {} }`
  expect report_on(published, published) == "No breaking changes in 2 operations.\n"
  expect report_on(published, shared + "type Flag = text") == """
    operation "GET /"
      response."a.b"
      response.more[]."a.b"
      ... and more paths, through shared or recursive types
        This was a boolean, and is now text.
        Old clients may receive text, which they don't expect.

    operation gone
      The operation was removed.
      Every call from an old client will fail.

    Breaking changes in 2 of 2 operations.

    """
}
