import ./resolve

// Returns a line of paths for each finding in a request of type T, after the type Leaf has changed.
fn paths_to_leaf(types: Str, max_paths: MaxPaths = 20) -> List<Text> {
  rest = types + ` operation put { request: T, response: {} }`
  published = resolve.read("type Leaf = text {rest}")
  proposed = resolve.read("type Leaf = boolean {rest}")
  root = comparison.root(:request, published.operations["put"], proposed.operations["put"])
  requests = Comparison(:request, published, proposed)
  Breakage(requests, requests.broken_pairs([root])).findings(root, max_paths).map(finding => {
    paths = finding.paths.map(path => path.map(spell).join(".")).join(" ")
    if finding.has_more_paths { "{paths} ..." } else { paths }
  })
}

fn spell(step: Step) -> Text {
  match step {
    :field(name) | :case(name) => name
    :item => "item"
  }
}

test "a message that isn't broken has no findings" {
  expect paths_to_leaf(`type T = { a: text }`) == []
}

test "a shared type is reported at every place that it's used, shortest path first" {
  types = `type T = { a: list of U, b: U, c: choice { d: Leaf } } type U = { e: Leaf, f: text }`
  expect paths_to_leaf(types) == ["b.e c.d a.item.e"]
}

test "a path goes through each field of a recursive type once" {
  expect paths_to_leaf(`type T = { value: Leaf, left?: T, right?: T }`)
    == ["value left.value right.value left.right.value right.left.value ..."]
}

test "a cycle that doesn't lead back to the problem adds no paths" {
  expect paths_to_leaf(`type T = { a: Leaf, b: U } type U = { next?: U }`) == ["a"]
}

test "a finding says when the limit has left paths out" {
  types = `type T = { a: U, b: U, c: U } type U = { d: Leaf }`
  expect paths_to_leaf(types, 3) == ["a.d b.d c.d"]
  expect paths_to_leaf(types, 2) == ["a.d b.d ..."]
}

test "2^100 paths take no time" {
  var types = "type T = T0 type T100 = Leaf"
  for level in 0..100 {
    types.add(" type T{level} = \{ a: T{level + 1}, b: T{level + 1} }")
  }

  expect paths_to_leaf(types, 2) == ["{"a.".repeat(99)}a {"a.".repeat(99)}b ..."]
}
