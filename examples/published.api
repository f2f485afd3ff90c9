# A small shop, as its clients know it today.

type Address = { street: text, postcode: text(..10) }
type Line = { sku: text(1..20), quantity: integer(1..100) }
type Status = choice { pending, shipped: { carrier: text, to: Address } }
type Category = { name: text, children: list of Category }

operation place_order {
  request: { lines: list(1..50) of Line, billing: Address, shipping?: Address }
  response: { id: text, total: number(0..) }
}

operation get_order {
  request: { id: text }
  response: { lines: list of Line, status: Status }
}

operation list_categories {
  request: {}
  response: list of Category
}
