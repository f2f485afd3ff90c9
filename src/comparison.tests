import ./resolve

// Returns the sides that are broken, of an operation that sends and receives a T.
fn broken_sides(published_types: Str, proposed_types: Str) -> List<Side> {
  echo = ` operation echo { request: T, response: T }`
  published = resolve.read(published_types + echo)
  proposed = resolve.read(proposed_types + echo)
  Side.all.filter(side => {
    whole = root(side, published.operations["echo"], proposed.operations["echo"])
    Comparison(side, published, proposed).broken_pairs([whole]).has(whole)
  })
}

test "a type that's used in both directions is judged both ways" {
  expect broken_sides("type T = integer(1..9)", "type T = integer(1..5)") == [:request]
  expect broken_sides("type T = integer(1..5)", "type T = integer(1..9)") == [:response]
  expect broken_sides("type T = integer(1..5)", "type T = integer(2..9)") == [:request, :response]
  expect broken_sides("type T = integer(1..5)", "type T = integer(1..5)") == []
}

test "a problem inside a cycle breaks what leads to it" {
  cycle = `type T = { u?: U } type U = list of V type V = { t: T, flag: Flag } `
  expect broken_sides(cycle + `type Flag = choice { a }`, cycle + `type Flag = choice { a, b }`)
    == [:response]
}

test "a cycle has the same shape however far it's unrolled" {
  expect broken_sides(
    `type T = { next?: T }`,
    `type T = { next?: U } type U = { next?: { next?: T } }`,
  ) == []
}

test "a change is found that only shows the second time round a cycle" {
  expect broken_sides(`type T = { next?: T }`, `type T = { next?: { next?: { next: T } } }`)
    == [:request]
}

test "a type that no operation uses doesn't matter" {
  expect broken_sides("type T = text type U = text", "type T = text type U = boolean") == []
}
