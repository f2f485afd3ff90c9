import ./resolve

fn shape(written: Str) -> Shape {
  service = resolve.read("operation a \{ request: {written}, response: \{} }")
  service.shapes[service.operations["a"].request]
}

fn found(side: Side, sent: Str, read: Str) -> List<Problem> {
  problems(side, shape(sent), shape(read))
}

fn steps(sent: Str, read: Str) -> List<Step> {
  parts(shape(sent), shape(read)).map(part => part.step)
}

fn exactly(written: Str) -> Number { number.parse(written) else panic("not a number") }

test "the sender's numbers have to be within the reader's limits" {
  side = each(Side.all)
  expect found(side, "integer(1..5)", each("integer(1..5)", "integer(0..)", "number(0.5..5)")) == []
  expect found(side, "number(..5.5)", "number(1..5)") == [
    :too_low(Excess { sender_limit: none, reader_limit: exactly("1") }),
    :too_high(Excess { sender_limit: exactly("5.5"), reader_limit: exactly("5") }),
  ]
}

test "a number may have a fraction, unless it can only be one whole number" {
  expect found(:request, each("number", "number(1..2)", "number(1.5..1.5)"), "integer")
    == [:fraction]
  expect found(:request, "number(2..2.0)", "integer") == []
}

test "lengths are judged as numbers are" {
  expect found(:request, "text(1..5)", "text") == [] and found(:request, "text", "text(0..)") == []
  expect found(:request, "text", "text(1..)")
    == [:too_short(:text, Excess { sender_limit: 0, reader_limit: 1 })]
  expect found(:response, "list(..9) of text", "list(..8) of text")
    == [:too_long(:list, Excess { sender_limit: 9, reader_limit: 8 })]
}

test "a field that the reader requires has to be sent every time" {
  side = each(Side.all)
  expect found(side, `{}`, `{ a: text, b?: text }`) == [:absent_field("a")]
  expect found(side, `{ a?: text }`, `{ a: text }`) == [:optional_field("a")]
  expect found(side, `{ a: text }`, `{ a?: text }`) == []
}

test "only a client ignores a field that it doesn't know" {
  sent = each(`{ a: text }`, `{ a?: text }`)
  expect found(:request, sent, `{}`) == [:unknown_field("a")]
  expect found(:response, sent, `{}`) == []
}

test "nobody can ignore a case" {
  side = each(Side.all)
  expect found(side, `choice { a, b }`, `choice { b, c }`) == [:unknown_case("a")]
}

test "another kind of value is one problem, with nothing inside it to compare" {
  expect found(:request, `list of text`, `{ a: text }`) == [:other_kind(:list, :record)]
  expect steps(`choice { a: text }`, `{ a: text }`) == []
}

test "the parts are what both ends know, and can be sent" {
  expect steps(`{ a: text, b?: text }`, `{ b: text, c: text }`) == [:field("b")]
  expect steps(`choice { a, b }`, `choice { b, c }`) == [:case("b")]
  expect steps("list(..1) of text", "list of text") == [:item]
  expect steps("list(..0) of text", "list of text") == []
}
