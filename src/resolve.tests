const uses_a = `operation get { request: {}, response: A }`

fn error_in(text: Str) -> Text {
  _ = read(text) catch scan.ParseError(error) {
    return "{error.line}:{error.column}: {error.message}"
  }

  "no error"
}

test "every use of a type has the same shape, through any aliases" {
  service = read("""
    operation put \{ request: A, response: Node }
    type A = B
    type B = C
    type C = Node
    type Node = \{ next?: B }
    """)
  put = service.operations["put"]
  expect put.request == put.response
  expect service.shapes[put.request] is :record(fields) and fields["next"].shape == put.request
}

test "the order of fields and cases is forgotten" {
  one = read(`type A = { x: text, y: choice { a: integer, b } } ` + uses_a)
  other = read(`type A = { y: choice { b, a: integer }, x: text } ` + uses_a)
  expect one == other
}

test "every name has to lead to a type" {
  expect error_in(uses_a) == "1:40: the type `A` isn't declared"
  expect error_in("type A = B type B = C") == "1:21: the type `C` isn't declared"
  expect error_in("type Unused = list of C") == "1:23: the type `C` isn't declared"
  expect error_in("type A = A") == "1:10: the type `A` is only a name for itself"
  expect error_in("type A = B type B = C type C = B")
    == "1:32: the type `B` is only a name for itself"
}

test "a byte-order mark is accepted, and isn't counted in a mistake's column" {
  expect error_in("\u{feff}type A = text\r\n# B\r\n{uses_a}\r\n") == "no error"
  expect error_in("\u{feff}type A = B") == "1:10: the type `B` isn't declared"
}

test "a recursive type needs a way to end" {
  endless = each(`{ next: B }`, "list(1..) of B", `choice { left: B, right: { inner: B } }`)
  expect error_in("type A = \{ b: B }\ntype B = {endless}")
    == "2:6: the type `B` always contains itself, so no message can hold one"
}

test "an optional field, an empty list or another case ends a recursive type" {
  finite = each(`{ next?: A }`, "list of A", `choice { more: { left: A, right: A }, end }`)
  expect error_in("type A = {finite} {uses_a}") == "no error"
}

test "a description with no operations is refused" {
  expect error_in(each("", "type A = text")) == "1:1: there are no operations"
}
