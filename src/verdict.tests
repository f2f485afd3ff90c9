import ./resolve

fn damage(published: Str, proposed: Str) -> Map<Text, Damage> {
  check(resolve.read(published), resolve.read(proposed), 20)
}

fn sides(harm: Damage) -> List<Side> {
  :changed(found) = harm else panic("the operation was removed")
  found.map(finding => finding.side)
}

test "removing an operation is breaking, and adding one isn't" {
  one = `operation a { request: {}, response: {} } `
  two = one + `operation b { request: { id: text }, response: {} }`
  expect damage(two, one) == Map.of_pairs([("b", Damage.removed)])
  expect damage(one, two).is_empty()
}

test "a change is judged in each operation by how that one uses the type" {
  operations = `
    operation sends { request: T, response: {} }
    operation receives { request: {}, response: T }
    operation both { request: T, response: T }
    operation neither { request: {}, response: {} }
    `
  narrow = "type T = text(..5) " + operations
  wide = "type T = text " + operations
  expect damage(wide, narrow).keys() == ["sends", "both"]
  expect damage(narrow, wide).keys() == ["receives", "both"]
  expect sides(damage(narrow, "type T = text(1..) " + operations)["both"]) == [:request, :response]
}

test "renaming, reordering, sharing and inlining change nothing" {
  published = `
    type Point = { x: number, y: number }
    type Tree = choice { leaf: Point, fork: { left: Tree, right: Tree } }
    operation a { request: Tree, response: Point }
    `
  proposed = `
    operation a { response: { y: number, x: number }, request: Point }
    type Fork = { right: Point, left: Point }
    type Point = choice { fork: Fork, leaf: Tree }
    type Tree = { y: number, x: number }
    `
  expect damage(published, proposed).is_empty() and damage(proposed, published).is_empty()
}
