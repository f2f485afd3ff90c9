import ./resolve

// Returns the place of every shape in a description, sorted.
fn places_in(text: Str) -> List<Text> {
  service = resolve.read(text)
  places = Places(service)
  List.filled_by(service.shapes.size, id => places.text(id)).sorted()
}

test "a place is a declaration, and then the steps inside it" {
  expect places_in(`
    type Order = { state: choice { open, "on hold": list of { "a.b": text } } }
    operation "GET /" { request: { id: text }, response: Order }
    `)
    == [
      `operation "GET /"`,
      `operation "GET /".id`,
      `type Order`,
      `type Order.state`,
      `type Order.state<"on hold">`,
      `type Order.state<"on hold">[]`,
      `type Order.state<"on hold">[]."a.b"`,
      `type Order.state<open>`,
    ]
}

test "a type's name leads on to its declaration, through any aliases and cycles" {
  expect places_in(`
    type A = B
    type Node = { id: Id, next?: A, more: list of Node }
    type B = Node
    type Id = text
    operation put { request: A, response: Id }
    `)
    == ["type Id", "type Node", "type Node.more"]
}
