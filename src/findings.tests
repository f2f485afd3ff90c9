import random { Rng }
import tasks
import ./resolve

// Returns the findings in a request of type T. If it's hasty, it takes detours as soon as it can,
// which types as small as these would seldom need.
fn findings_in(types: Str, new_types: Str, max_paths: MaxPaths, is_hasty: Bool) -> List<Finding> {
  operation = ` operation put { request: T, response: {} }`
  published = resolve.read(types + operation)
  proposed = resolve.read(new_types + operation)
  root = comparison.root(:request, published.operations["put"], proposed.operations["put"])
  requests = Comparison(:request, published, proposed)
  var breakage = Breakage(requests, requests.broken_pairs([root]))
  if is_hasty { breakage.patience = 0 }
  breakage.findings(root, :all, max_paths)
}

// Returns a line of paths for each finding, after the type Leaf has changed.
fn paths_to_leaf(types: Str, max_paths: MaxPaths = 20, is_hasty: Bool = false) -> List<Text> {
  found =
    findings_in("type Leaf = text {types}", "type Leaf = boolean {types}", max_paths, is_hasty)
  found.map(finding => {
    paths = finding.paths.map(path => path.map(spell).join(".")).join(" ")
    if finding.has_more_paths { "{paths} ..." } else { paths }
  })
}

fn spell(step: Step) -> Text {
  match step {
    :field(name) | :case(name) => name
    :item => "item"
  }
}

test "a message that isn't broken has no findings" {
  expect paths_to_leaf(`type T = { a: text }`) == []
}

test "a shared type is reported at every place that it's used, shortest path first" {
  types = `type T = { a: list of U, b: U, c: choice { d: Leaf } } type U = { e: Leaf, f: text }`
  expect paths_to_leaf(types) == ["b.e c.d a.item.e"]
}

test "a path goes through each field of a recursive type once" {
  expect paths_to_leaf(`type T = { value: Leaf, left?: T, right?: T }`)
    == ["value left.value right.value left.right.value right.left.value ..."]
}

test "a cycle that doesn't lead back to the problem adds no paths" {
  expect paths_to_leaf(`type T = { a: Leaf, b: U } type U = { next?: U }`) == ["a"]
}

test "a finding says when the limit has left paths out" {
  types = `type T = { a: U, b: U, c: U } type U = { d: Leaf }`
  expect paths_to_leaf(types, 3) == ["a.d b.d c.d"]
  expect paths_to_leaf(types, 2) == ["a.d b.d ..."]
}

test "2^100 paths take no time" {
  var types = "type T = T0 type T100 = Leaf"
  for level in 0..100 {
    types.add(" type T{level} = \{ a: T{level + 1}, b: T{level + 1} }")
  }

  expect paths_to_leaf(types, 2) == ["{"a.".repeat(99)}a {"a.".repeat(99)}b ..."]
}

// ## Generated types

// A record's fields, by name. Each holds the record with that number, or the leaf if there's none.
type Fields = List<(Text, Size)>

// Most records lead to the next, so the paths are long. A few other fields lead anywhere, or only
// onward if the types aren't to be recursive.
fn random_records(edit rng: Rng, is_recursive: Bool) -> List<Fields> {
  count = rng.between(1, 40)
  var records: List<Fields> = List.filled_by(count, id => [("a", id + 1)])
  for extra in 0..rng.below(7) {
    id = rng.below(count)
    records[id].push(("b{extra}", rng.between(if is_recursive { 0 } else { id + 1 }, count)))
  }

  records
}

fn written(records: [Fields]) -> Text {
  var types = "type T = T0 type T{records.size} = Leaf"
  for id, fields in records {
    types.add(" type T{id} = \{ {fields.map(((name, to)) => "{name}?: T{to}").join(", ")} }")
  }

  types
}

// Tries every path that passes no field twice. Returns those that reach `goal`, shortest first.
fn all_paths(records: [Fields], goal: Size) -> List<Text> {
  var paths = List<Text>(), waiting = Deque<(Size, List<(Size, Text)>)>()
  waiting.push_back((0, []))
  while waiting.pop_front() is some((id, passed)) {
    if id == goal { paths.push(passed.map(((_, name)) => copy name).join(".")) }
    for (name, to) in records.get(id) else [] {
      if not passed.has((id, name)) { waiting.push_back((to, passed + [(id, name)])) }
    }
  }

  paths
}

test "with room for them, the paths are just those that pass no field twice" (
  seed: u64,
  is_hasty: Bool,
) {
  var rng = random.new(seed)
  records = random_records(edit rng, is_recursive: true)
  [line] = paths_to_leaf(written(records), 1_000_000, is_hasty) else panic("there's one change")
  expect line.trim_suffix(" ...") == all_paths(records, records.size).join(" ")
}

test "without recursion, a limit keeps just the shortest paths, and says if there are more" (
  seed: u64,
) {
  var rng = random.new(seed)
  records = random_records(edit rng, is_recursive: false)
  limit = rng.between(1, 8)
  all = all_paths(records, records.size)
  more = if all.size > limit { " ..." } else { "" }
  expect paths_to_leaf(written(records), limit) == [all.first_items(limit).join(" ") + more]
}

// Each record has a few fields that lead a little way on, so many paths are equally long.
test "of paths that are equally long, a limit keeps those whose fields come first" (seed: u64) {
  var rng = random.new(seed)
  count = rng.between(1, 7)
  records: List<Fields> = List.filled_by(count, id => {
    List.filled_by(rng.between(1, 3), at => ("f{at}", min(id + rng.between(1, 3), count)))
  })

  all = all_paths(records, count)
  limit = rng.between(1, all.size)
  more = if all.size > limit { " ..." } else { "" }
  expect paths_to_leaf(written(records), limit) == [all[..limit].join(" ") + more]
}

test "with recursion, a limit keeps the shortest path, and as many others as fit, in order" (
  seed: u64,
  is_hasty: Bool,
) {
  var rng = random.new(seed)
  records = random_records(edit rng, is_recursive: true)
  limit = rng.between(1, 8)
  all = all_paths(records, records.size)
  [line] = paths_to_leaf(written(records), limit, is_hasty) else panic("there's one change")
  listed = line.trim_suffix(" ...").words().map(path => copy path)
  expect listed.size == min(limit, all.size) and listed[0] == all[0]
  expect listed == all.filter(path => listed.has(path))
  if listed.size < all.size { expect line.ends_with(" ...") }
}

// Some of the records also lead to a knot of others, with any number of paths inside it. Its only
// way out is to the top, whose one field every path has passed. So it adds none to the change.
fn with_knot(edit rng: Rng, records: [Fields]) -> Text {
  size = rng.between(1, 30)
  var types = written(records).replace("type T = T0", `type T = { top: T0 }`)
  for id in rng.sample(List.filled_by(records.size, id => id), min(records.size, 3)) {
    types = types.replace("T{id} = \{", "T{id} = \{ knot?: K{rng.below(size)}")
  }

  for id in 0..size {
    links = List.filled_by(rng.between(1, 5), at => "k{at}?: K{rng.below(size)}")
    types.add(" type K{id} = \{ out?: T, {links.join(", ")} }")
  }

  types
}

test "room for paths that don't exist costs nothing" (seed: u64) {
  var rng = random.new(seed)
  records = random_records(edit rng, is_recursive: rng.chance(0.5))
  types = with_knot(edit rng, records)
  limits = tasks.Limits { cpu: :total(1s), memory: 1 << 26 }
  expect tasks.isolated(limits: limits, () => paths_to_leaf(types, Int.max_value()))
    == [all_paths(records, records.size).map(path => "top.{path}").join(" ") + " ..."]
}

// A few records with up to ten fields between them, which lead anywhere.
fn random_tangle(edit rng: Rng) -> List<Fields> {
  var records: List<Fields> = List.filled(rng.between(2, 7), [])
  for at in 0..rng.between(1, 10) {
    records[min(at, rng.below(records.size))].push(("f{at}", rng.below(records.size)))
  }

  records
}

// Whether more than `count` paths reach `goal`, if they may pass a field any number of times. A
// cycle on the way adds at least one in each `records.size` steps.
fn has_more_paths_than(records: [Fields], goal: Size, count: Int) -> Bool {
  var ending_at = List.filled_by(records.size, id => if id == 0 { 1 } else { 0 }), total = 0
  for _ in 0..(count + 2) * records.size {
    total += ending_at[goal]
    var next = List.filled(records.size, 0)
    for id, fields in records {
      for (_, to) in fields { next[to] = min(next[to] + ending_at[id], count + 1) }
    }

    ending_at = next
  }

  total > count
}

// Each change is to a record, so a path may pass through it, and through the other changes.
test "each change in a tangle has as many paths as fit, and says just when there are more" (
  seed: u64,
  is_hasty: Bool,
) {
  set_time_limit(120s)
  var rng = random.new(seed)
  records = random_tangle(edit rng)
  changed = List.filled_by(records.size, id => id).filter(_ => rng.chance(0.7))
  before = "type Leaf = text {written(records)}"
  var after = copy before
  for id in changed {
    after = after.replace("T{id} = \{", "T{id} = \{ new{id}: text")
  }

  paths_to = List.filled_by(records.size, id => all_paths(records, id))
  for limit in [1, 2, 3, 4, 6, 20] {
    found = findings_in(before, after, limit, is_hasty)
    expect found.size == changed.count(id => not paths_to[id].is_empty())
    for id in changed {
      all = paths_to[id]
      finding = found.first_where(each => each.problem == :absent_field("new{id}")) else continue
      listed = finding.paths.map(path => path.map(spell).join("."))
      expect listed.size == min(limit, all.size) and listed[0] == all[0]
      expect listed == all.filter(path => listed.has(path))
      expect finding.has_more_paths == has_more_paths_than(records, id, listed.size)
    }
  }
}
