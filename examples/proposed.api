# The shop's next release.

# Breaking where it's sent: a postcode has to be shorter.
type Address = { street: text, postcode: text(..8) }

# Breaking where it's received: a quantity may be larger.
type Line = { sku: text(1..20), quantity: integer(1..500) }

# Breaking: there's a new case.
type Status = choice { pending, refunded, shipped: { carrier: text, to: Address } }

# Safe: the type is renamed, its fields are reordered, and clients get one more.
type Department = { children: list of Department, name: text, icon: text }

# Safe: the new request field is optional.
operation place_order {
  request: { lines: list(1..50) of Line, billing: Address, shipping?: Address, note?: text }
  response: { id: text, total: number(0..) }
}

operation get_order {
  request: { id: text }
  response: { lines: list of Line, status: Status }
}

operation list_categories {
  request: {}
  response: list of Department
}
