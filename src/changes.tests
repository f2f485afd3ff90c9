import ./resolve

fn listed(old_text: Str, new_text: Str) -> List<Text> {
  published = resolve.read(old_text)
  proposed = resolve.read(new_text)
  list(verdict.check(published, proposed, 1), Wording(published, proposed))
    .lines()
    .map(line => copy line)
}

test "a change that breaks both directions has a line for each" {
  expect listed(
    `operation put { request: { id: text }, response: { id: text } }`,
    `operation put { request: {}, response: {} }`,
  )
    == [
      "# Breaks put",
      "operation put.id (request): This field was removed.",
      "# Breaks put",
      "operation put.id (response): This field was removed.",
    ]
}

test "the published place comes first, in either direction" {
  expect listed(
    `operation put { request: { id: text }, response: { id: text } }`,
    `type Id = integer operation put { request: { id: Id }, response: { id: Id } }`,
  )
    == [
      "# Breaks put",
      "operation put.id, now type Id (request): This was text, and is now an integer.",
      "# Breaks put",
      "operation put.id, now type Id (response): This was text, and is now an integer.",
    ]
}

test "lines are sorted by their bytes, and their operations are in published order" {
  published = `
    type T = { "é": text, a: text, Z: text }
    operation z { request: {}, response: T }
    operation "a b" { request: {}, response: list of T }
    `
  expect listed(published, published.replace(": text", "?: text"))
    == [`."é"`, ".Z", ".a"].flat_map(field => [
      `# Breaks z, "a b"`,
      "type T{field} (response): This field was required, and is now optional.",
    ])
}
