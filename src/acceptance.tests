import random
import tasks
import ./resolve
import ./report

// These look like parts of a line, or like what's dropped from one.
const awkward_names: List<Text> = [
  "",
  " ",
  "a ",
  "#",
  "a.b",
  ": text",
  "only in a: ",
  ", now type T",
  " (request): ",
  "[]",
  "<a>",
  "\u{a0}",
  "é",
]

fn named_everywhere(name: Str, leaf: Str, type_name: Str = "T") -> Description {
  member = "\"{name}\": {leaf}"
  resolve.read("""
    type {type_name} = \{ {member}, other: choice \{ {member} } }
    operation "{name}" \{ request: {type_name}, response: \{ {member} } }
    """)
}

fn expect_own_lines(name: Str) {
  published = named_everywhere(name, "text")
  proposed = named_everywhere(name, "boolean")
  saved = changes.list(verdict.check(published, proposed, 1), Wording(published, proposed))
  for file in [saved, saved.replace("\ntype", "\nonly in {report.spelled(name)}: type")] {
    lines = accepted_file.read(file)
    expect lines.size == 3

    // Once the type is renamed, its two lines are short ones.
    for next in [proposed, named_everywhere(name, "boolean", "Renamed")] {
      expect check(published, next, 1, lines) == Outcome { left: Map(), accepted_count: 1 }
      for omitted in lines {
        outcome = check(published, next, 1, lines.filter(line => line != omitted))
        expect outcome.left[name].changes(name).size == 1
      }
    }
  }
}

test "a saved line accepts just its own change, even with an awkward name" {
  expect_own_lines(each(awkward_names))
}

test "a saved line accepts just its own change, with any name that can be written" (name: Text) {
  is_writable = name.chars.all(c => c is not '"' | '\n' | '\u{2028}' | '\u{2029}')
    and not name.chars.any(c => c.is_unsafe_to_print())
  if is_writable and name != "other" { expect_own_lines(name) }
}

// ## Short lines that fit several changes

const id_line = "type Id (response): This was text, and is now an integer."

fn moved_id_line(place: Str) -> Text { id_line.replace(" (", ", now {place} (") }

// In the proposed description, Id and Key are integers, and the three fields have these types.
fn with_ids(id: Str, buyer: Str, seller: Str) -> (Description, Description) {
  operations = `
    operation a { request: {}, response: { id: ID } }
    operation b { request: {}, response: { buyer: BUYER, seller: SELLER } }
    `
  before = operations.replace("ID", "Id").replace("BUYER", "Id").replace("SELLER", "Id")
  after = operations.replace("ID", id).replace("BUYER", buyer).replace("SELLER", seller)
  (
    resolve.read("type Id = text {before}"),
    resolve.read("type Id = integer type Key = integer {after}"),
  )
}

// Returns the changes that are left, as their operations and lines, and the stale lines' numbers.
fn left_by(release: (Description, Description), file: [Text]) -> (List<Text>, List<Int>) {
  (published, proposed) = release
  outcome = check(published, proposed, 1, accepted_file.read(file.join("\n")))
  wording = Wording(published, proposed)
  var left = List<Text>()
  for name, damage in outcome.left {
    left += damage.changes(name).map(change => "{name}: {wording.line(change)}")
  }

  (left, outcome.stale_lines)
}

test "fields that move to the same new type are one change, which a short line accepts" {
  expect left_by(with_ids("Key", "Key", "Key"), [id_line]) == ([], [])
}

test "a short line that fits two changes accepts neither, even if one has its full line" {
  release = with_ids("text", "integer", "Key")
  buyer = moved_id_line("operation b.buyer")
  seller = moved_id_line("type Key")
  short: Text = each(id_line, "only in b: {id_line}")
  expect left_by(release, [short]) == (["b: {buyer}", "b: {seller}"], [1])
  expect left_by(release, [short, buyer]) == (["b: {seller}"], [1])
  expect left_by(release, [short, buyer, seller]) == ([], [1])
}

test "a change's full line doesn't accept another change as a short line" {
  release = with_ids("text", "Id", "Key")
  seller = moved_id_line("type Key")
  line: Text = each(id_line, "only in b: {id_line}")
  expect left_by(release, [line]) == (["b: {seller}"], [])
  expect left_by(release, [line, seller]) == ([], [])
}

test "`only in` tells apart changes that are in different operations" {
  release = with_ids("integer", "Key", "Key")
  id = "a: {moved_id_line("operation a.id")}"
  expect left_by(release, [id_line]) == ([id, "b: {moved_id_line("type Key")}"], [1])
  expect left_by(release, [id_line, "only in b: {id_line}"]) == ([id], [1])
  expect left_by(release, [id_line, "only in b: {id_line}", "only in a: {id_line}"]) == ([], [1])
}

// With `Id`, the line without `only in` is a's full line. With `Key`, it fits a's change and b's.
test "a file that would fail after a rename doesn't pass before it" {
  release = with_ids(each("Id", "Key"), "integer", "text")
  buyer = moved_id_line("operation b.buyer")
  (left, _) = left_by(release, [id_line, "only in b: {id_line}"])
  expect not left.is_empty()
  expect left_by(release, ["only in a: {id_line}", "only in b: {id_line}"]) == ([], [])
  expect left_by(release, ["only in a: {id_line}", "only in b: {id_line}", id_line]).0 == []
  expect left_by(release, ["only in a: {id_line}", buyer]) == ([], [])
}

test "a line that's needed as a full one isn't also read as a short one" {
  release = with_ids("Id", "integer", "text")
  buyer = moved_id_line("operation b.buyer")
  expect left_by(release, ["only in b: {id_line}"]) == (["a: {id_line}"], [])
  expect left_by(release, [id_line, "only in b: {id_line}"]) == (["b: {buyer}"], [2])
  expect left_by(release, [id_line, "only in b: {id_line}", buyer]) == ([], [2])
}

// ## What accepted changes cost

// 150 types that all lead to each other, and 100 operations.
fn linked(created: Str) -> Description {
  var text = ""
  for id in 0..150 {
    links = [1, 2, 3].map(at => "link{at}?: T{(id * 3 + at) % 150}").join(", ")
    text.add("type T{id} = \{ created: {created}, {links} }\n")
    if id < 100 {
      text.add("operation op{id} \{ request: T{id}, response: T{id} }\n")
    }
  }

  resolve.read(text)
}

test "accepting a change to every type takes no more memory than listing them" {
  published = linked("integer")
  proposed = linked("text")
  omitted = each(0, 1)
  outcome = tasks.isolated(limits: tasks.Limits { memory: 100 << 20 }, () => {
    saved = changes.list(verdict.check(published, proposed, 1), Wording(published, proposed))
    check(published, proposed, 20, accepted_file.read(saved)[omitted..])
  })

  expect outcome.accepted_count == 100 and outcome.left.size == 100 * omitted
  for _, damage in outcome.left { expect damage is :changed([left]) and left.paths.size == 20 }
}

// Each type uses the next twice, so a change to the nth has 2^n paths. Those near the top may be
// left, and the rest are accepted in one way or another.
test "an accepted change costs nothing for its paths, and those left keep all of theirs" (
  seed: u64,
) {
  var rng = random.new(seed), text = "", file = List<Text>(), left = List<Int>()
  depth = rng.between(30, 60)
  for id in 0..depth {
    is_changed = id == depth - 1 or rng.chance(0.5)
    text.add("type T{id} = \{ v: {if is_changed { "V" } else { "boolean" }}, ")
    text.add("a: T{id + 1}, b: T{id + 1} }\n")
    line = "type T{id}.v (request): This was text, and is now an integer."
    if is_changed and id < 6 and rng.chance(0.5) {
      left.push(id)
    } else if is_changed {
      file.push(if rng.chance(0.5) { line } else { "only in put: {line}" })
    }
  }

  text.add("type T{depth} = \{} operation put \{ request: T0, response: \{} }")
  published = resolve.read(text.replace("V", "text"))
  proposed = resolve.read(text.replace("V", "integer").replace("T", each("T", "Renamed")))
  outcome = tasks.isolated(limits: tasks.Limits { cpu: :total(1s), memory: 1 << 24 }, () => {
    check(published, proposed, Int.max_value(), accepted_file.read(file.join("\n")))
  })

  found = if outcome.left.get("put") is some(:changed(kept)) { kept } else { [] }
  expect found.map(finding => finding.paths.size) == left.map(id => 1 << id)
}
