// These tests run the real main on a simulated machine.
import tasks
import server/scenarios { CommandResult, run_command, start_command, write_file }
import ./reading

const published: Str = embed "../examples/published.api"
const proposed: Str = embed "../examples/proposed.api"
const accepted: Str = embed "../examples/accepted.txt"
const expected_report: Str = embed "../examples/report.txt"

// Runs `scene` on a machine that has these descriptions in the files old and new.
fn with_release(before: Str, after: Str, scene: fn()) {
  scenarios.run(main, autostart: false, files: [("old", before), ("new", after)], scene)
}

fn refusal(message: Str) -> CommandResult {
  CommandResult { exit_code: 2, stderr: "breakcheck: {message}\n" }
}

test "the exit code says whether the release is breaking" with scenarios {
  with_release(published, proposed, () => {
    expect run_command("old new") == CommandResult { exit_code: 1, stdout: expected_report }
    expect run_command("new new")
      == CommandResult { stdout: "No breaking changes in 3 operations.\n" }
  })
}

test "--max-paths limits the paths to each change" with scenarios {
  with_release(published, proposed, () => {
    shortened = expected_report.replace("request.shipping.postcode", more_paths)
    expect run_command("old new --max-paths 1") == CommandResult { exit_code: 1, stdout: shortened }
    expect run_command("old new --max-paths 0").exit_code == 2
  })
}

fn one_broken(operation: Str, findings: Str) -> CommandResult {
  CommandResult {
    exit_code: 1,
    stdout: "operation {operation}\n{findings}\nBreaking changes in 1 of 1 operation.\n",
  }
}

const more_paths: Text = "... and more paths, through shared or recursive types"

// The two sentences that a report has under a finding's paths.
data Explanation { change: Text, consequence: Text }

fn finding_text(paths: [Text], explanation: Explanation) -> Text {
  paths.map(path => "  {path}\n").join("")
    + "    {explanation.change}\n    {explanation.consequence}\n"
}

// A request's text could have 10 characters, and now can have `limit`.
fn shortened_to(limit: Int) -> Explanation {
  Explanation {
    change: "The maximum length was 10, and is now {limit}.",
    consequence: "Old clients may send text longer than {limit} characters, which the service will refuse.",
  }
}

const lengthened_to_12 = Explanation {
  change: "The maximum length was 10, and is now 12.",
  consequence: "Old clients may receive text longer than 10 characters, which they don't expect.",
}

test "paths round a recursive type don't crowd out a deeper use of it" with scenarios {
  ways_back = List.filled_by(19, at => "back{at + 1}?: P").join(", ")
  text = "type Q = \{ v: text(..10), {ways_back} }" + `
    type P = { q: Q }
    operation save { request: { near: P, far: { a: { b: { c: P } } } }, response: {} }
    `
  finding = finding_text(["request.near.q.v", "request.far.a.b.c.q.v", more_paths], shortened_to(8))
  with_release(text, text.replace("..10", "..8"), () => {
    expect run_command("old new") == one_broken("save", finding)
  })
}

test "a low limit is filled with paths through choices and lists" with scenarios {
  text = `
    type Customer = { profile: Profile }
    type Profile = { postcode: text(..10), referrer?: Customer }
    operation get_order {
      request: {}
      response: {
        buyer: Customer
        status: choice { pending, shipped: { parcels: list of { to: Customer } } }
      }
    }
    `
  paths: List<Text> = [
    "response.buyer.profile.postcode", "response.status<shipped>.parcels[].to.profile.postcode",
  ]
  limit = each(1, 2)
  finding = finding_text(paths[..limit] + [more_paths], lengthened_to_12)
  with_release(text, text.replace("..10", "..12"), () => {
    expect run_command("old new --max-paths {limit}") == one_broken("get_order", finding)
  })
}

test "every use is listed on both sides, when the limit has room for them" with scenarios {
  text = `
    type Customer = { profile: Profile }
    type Profile = {
      postcode: text(1..10), referrer?: Customer, partner?: Customer, manager?: Customer
    }
    type Order = {
      buyer: Customer
      gift?: { lines: list of { to: Customer } }
      return?: { boxes: list of { label: { from: Customer } } }
    }
    operation save_order { request: Order, response: Order }
    `
  uses: List<Text> = ["buyer", "gift.lines[].to", "return.boxes[].label.from"]
  requests = finding_text(
    uses.map(path => "request.{path}.profile.postcode") + [more_paths],
    Explanation {
      change: "The minimum length was 1, and is now 2.",
      consequence: "Old clients may send text shorter than 2 characters, which the service will refuse.",
    },
  )
  responses = finding_text(
    uses.map(path => "response.{path}.profile.postcode") + [more_paths],
    lengthened_to_12,
  )
  with_release(text, text.replace("1..10", "2..12"), () => {
    expect run_command("old new --max-paths 4") == one_broken("save_order", requests + responses)
  })
}

// A profile leads to some linked types, and they only lead back to it through its account.
fn linked_accounts(request: Str, count: Int) -> Text {
  var text = "operation save \{ request: {request}, response: \{} }\n"
    + `type Account = { profile: Profile } type Profile = { bio: text(..10), home?: T0 }`
  for id in 0..count {
    links = [1, 2, 3].map(at => "link{at}?: T{(id * 3 + at) % count}").join(", ")
    text.add("\ntype T{id} = \{ owner?: Account, {links} }")
  }

  text
}

test "a huge --max-paths lists the few paths that there are" with scenarios {
  count = each(20, 900)
  (request, uses): (Text, List<Text>) = each(
    ("Account", ["request"]),
    (`{ mine: Account, shared?: list of Account }`, ["request.mine", "request.shared[]"]),
  )
  text = linked_accounts(request, count)
  finding = finding_text(uses.map(path => "{path}.profile.bio") + [more_paths], shortened_to(5))
  with_release(text, text.replace("..10", "..5"), () => {
    expect run_command("old new --max-paths 1000000000") == one_broken("save", finding)
  })
}

test "a description that can't be read is refused, in either position" with scenarios {
  arguments = each("bad new", "old bad")
  with_release(published, proposed, () => {
    expect run_command(arguments) == refusal("bad: no such file or folder")
    write_file("bad", "")
    expect run_command(arguments) == refusal("bad:1:1: there are no operations")
    write_file("bad", "\ntype A = B")
    expect run_command(arguments) == refusal("bad:2:10: the type `B` isn't declared")
    write_file("bad", "type A = " + "list of ".repeat(5000))
    expect run_command(arguments)
      == refusal("bad: types are nested too deeply: give some of the inner ones names")
    write_file("bad", [u8(0xff)])
    expect run_command(arguments) == refusal("bad: it isn't UTF-8 text")
  })
}

test "a line separator after a comment doesn't hide a removed operation" with scenarios {
  kept = `operation a { request: {}, response: {} }`
  before = kept + "\n# Next\u{2028}" + `operation b { request: {}, response: {} }`
  with_release(before, kept, () => {
    expect run_command("old new") == refusal("old:2:7: a line has to end with LF or CR LF")
  })
}

test "a missing colon in a choice doesn't hide a break" with scenarios {
  published_order = """
    type Order = \{ id: text(..10) }
    operation get_order \{
      request: \{}
      response: choice \{ ok Order, missing }
    }
    """
  with_release(published_order, published_order.replace("..10", "..12"), () => {
    expect run_command("old new") == refusal("old:4:25: expected a colon or a comma")
  })
}

test "a missing colon is refused after a quoted name, in a type that isn't used" with scenarios {
  orders = """
    type Order = \{ id: text }
    type Unused = choice \{ empty, "some orders": list of Order }
    operation get_order \{ request: \{}, response: Order }
    """
  with_release(orders, orders.replace(": list", " list"), () => {
    expect run_command("old new") == refusal("new:2:45: expected a colon or a comma")
  })
}

test "commas are optional everywhere else" with scenarios {
  answers = """
    type Order = \{ id: text(..10) paid: boolean }
    type Answer = choice \{
      missing
      hidden  # by its buyer
      busy, ok: Order gone
      moved
        : text
      late }
    operation get_order \{ request: \{} response: Answer }
    """
  with_release(answers, answers.replace("..10", "..12"), () => {
    expect run_command("old new") == CommandResult {
      exit_code: 1,
      stdout: """
        operation get_order
          response<ok>.id
            The maximum length was 10, and is now 12.
            Old clients may receive text longer than 10 characters, which they don't expect.

        Breaking changes in 1 of 1 operation.

        """,
    }
  })
}

fn languages(line: Str) -> Text {
  """
    operation submit \{
      request: \{
        language: choice \{
          {line}
          Rust
        }
      }
      response: \{}
    }
    """
}

const glued_hash = "`#` can't come straight after a case's name: "
  + "quote the name, or put a space before the comment"

test "a `#` in a case's name doesn't hide the removal of the next case" with scenarios {
  with_release(languages("C#, Go, Java"), languages("C#, Java"), () => {
    expect run_command("old new") == refusal("old:4:8: {glued_hash}")
  })
}

test "a `#` is refused in the name of a case that holds something" with scenarios {
  before = "type Payment = choice \{\n  cash\n  card\n}\n"
    + `operation get { request: {}, response: Payment }`
  with_release(before, before.replace("card", "card#2: text"), () => {
    expect run_command("old new --changes") == refusal("new:3:7: {glued_hash}")
  })
}

test "any other `#` starts a comment, unless it's in quotes" with scenarios {
  before = """
    # C#, Go and Java
    type Note = text# Any length.
    type Language = choice \{
      "C#"# Quoted.
      Go, Java # Spaced.
      other: Note# Its name.
    }
    operation submit \{ request: \{ language: Language }, response: \{} }
    """
  with_release(before, before.replace("Go, ", ""), () => {
    expect run_command("old new") == one_broken(
      "submit",
      "  request.language\n    The case Go was removed.\n"
        + "    Old clients may send this case, which the service will refuse.\n",
    )
  })
}

test "both files have to be named" with scenarios {
  with_release(published, proposed, () => {
    expect run_command("old").exit_code == 2
    expect run_command("--help").stdout.contains("PUBLISHED PROPOSED")
  })
}

test "a report that can't be written isn't taken for a pass" with scenarios {
  with_release(published, proposed, () => {
    process = start_command("new new")
    process.close_output()
    expect process.wait_for_exit(1m) == 2
  })
}

// Changes one byte of a valid input, or truncates the input there.
fn damaged_input(position: u16, new_byte: u8?) -> List<u8> {
  var input = copy proposed.bytes
  index = Int(position) % input.size
  if new_byte is some(byte) { input[index] = byte } else { input.truncate(index) }
  input
}

// A loop that stops making progress runs into the limits and fails this test.
test "damaged input doesn't hang the program" (position: u16, new_byte: u8?) {
  input = damaged_input(position, new_byte)
  _ = tasks.isolated(limits: tasks.Limits { cpu: :total(1s), memory: 1 << 28 }, () => {
    damaged = resolve.read(input.utf8_lossy()) catch _ { return "" }
    report.text(verdict.check(resolve.read(published), damaged, 20), 3)
  })
}

// The other file is the undamaged one, so damage that went unnoticed would be a pass.
test "damaged input is refused with no report, or judged by what it now says" (
  position: u16,
  new_byte: u8?,
  is_published: Bool,
) with scenarios {
  input = damaged_input(position, new_byte)
  intact = reading.read_plainly(proposed) else panic("the example is valid")
  with_release(published, proposed, () => {
    write_file("bad", input)
    answer = run_command(if is_published { "bad new" } else { "new bad" })
    if reading.read_plainly(input) is some(damaged) {
      (before, after) = if is_published { (damaged, intact) } else { (intact, damaged) }
      affected = verdict.check(before, after, 20)
      expect answer.exit_code == if affected.is_empty() { 0 } else { 1 }
      expect answer.stdout.lines().last()
        == report.text(affected, before.operations.size).lines().last()
      expect answer.stderr == ""
    } else {
      expect answer.exit_code == 2 and answer.stdout == ""
      expect answer.stderr.starts_with("breakcheck: bad:") and answer.stderr.count("\n") == 1
    }
  })
}

// ## Listing and accepting changes

const old_shop = `
  type Address = { street: text, postcode: text(..10) }
  operation refund { request: { to: Address }, response: {} }
  operation place_order {
    request: { billing: Address, shipping?: Address }
    response: { total: number(0..) }
  }
  operation cancel { request: { id: text }, response: {} }
  operation ping { request: {}, response: {} }
  `

const new_shop = `
  type Address = { street: text, postcode: text(..8) }
  operation place_order {
    request: { billing: Address, shipping?: Address }
    response: { total: number }
  }
  operation refund { request: { to: Address }, response: {} }
  operation ping { request: {}, response: {} }
  `

const shop_changes = """
  # Breaks cancel
  operation cancel: The operation was removed.
  # Breaks place_order
  operation place_order.total (response): The minimum was 0, and is now unlimited.
  # Breaks refund, place_order
  type Address.postcode (request): The maximum length was 10, and is now 8.

  """

test "--changes lists each change once, and keeps the exit code" with scenarios {
  with_release(old_shop, new_shop, () => {
    expect run_command("old new --changes") == CommandResult { exit_code: 1, stdout: shop_changes }
    expect run_command("new new --changes") == CommandResult {}
    expect run_command("old bad --changes") == refusal("bad: no such file or folder")
  })
}

test "--changes names the place in both descriptions, whatever the limit on paths" with scenarios {
  before = `
    type Id = text
    type Key = Id
    type Order = {
      id: Key, buyer: Id, seller: Id
      state: choice { open, sent: { parcels: list of integer(1..9) } }
    }
    type Category = { name: text, children: list of Category }
    operation get { request: {}, response: { order: Order, top: Category } }
    `
  after = `
    type Id = text
    type Order = {
      id: integer, buyer: integer, seller: Id
      state: choice { open, lost, sent: { parcels: list of integer(1..99) } }
    }
    type Department = { name?: text, children: list of Department }
    operation get { request: {}, response: { order: Order, top: Department } }
    `
  lines: List<Text> = [
    "type Category.name, now type Department.name (response): "
      + "This field was required, and is now optional.",
    "type Id, now type Order.buyer (response): This was text, and is now an integer.",
    "type Id, now type Order.id (response): This was text, and is now an integer.",
    "type Order.state (response): The case lost was added.",
    "type Order.state<sent>.parcels[] (response): The maximum was 9, and is now 99.",
  ]
  limit = each(1, 1000)
  with_release(before, after, () => {
    expect run_command("old new --changes --max-paths {limit}") == CommandResult {
      exit_code: 1,
      stdout: lines.map(line => "# Breaks get\n{line}\n").join(""),
    }
  })
}

fn run_accepting(lines: Str, arguments: Str = "old new") -> CommandResult {
  write_file("accepted.txt", lines)
  run_command("{arguments} --accept accepted.txt")
}

fn warnings(numbers: [Int]) -> Text {
  numbers.map(number => "breakcheck: accepted.txt:{number}: accepts nothing\n").join("")
}

const shorter_postcode = "type Address.postcode (request): The maximum length was 10, and is now 8."

test "a saved list accepts the whole release, and is stale once that's published" with scenarios {
  with_release(old_shop, new_shop, () => {
    expect run_accepting(shop_changes) == CommandResult {
      stdout: "Accepted changes in 3 of 4 operations.\nNo other breaking changes.\n",
    }

    expect run_accepting(shop_changes, "old new --changes") == CommandResult {}
    expect run_accepting(shop_changes, "new new") == CommandResult {
      stdout: "No breaking changes in 3 operations.\n",
      stderr: warnings([2, 4, 6]),
    }
  })
}

test "a change can be accepted in one operation, and the rest is reported" with scenarios {
  lines = "\u{feff}# Agreed for this release\r\n\r\n"
    + "  operation cancel: The operation was removed.\t\r\n"
    + "only in place_order: {shorter_postcode}\r\n"
    + "operation cancel: The operation was removed.\r\n"
    + "only in ping: {shorter_postcode}"
  with_release(old_shop, new_shop, () => {
    expect run_accepting(lines) == CommandResult {
      exit_code: 1,
      stderr: warnings([6]),
      stdout: """
        operation refund
          request.to.postcode
            The maximum length was 10, and is now 8.
            Old clients may send text longer than 8 characters, which the service will refuse.

        operation place_order
          response.total
            The minimum was 0, and is now unlimited.
            Old clients may receive a number below 0, which they don't expect.

        Accepted changes in 2 of 4 operations.
        Other breaking changes in 2 of 4 operations.

        """,
    }
  })
}

test "a line accepts neither the other direction nor another limit" with scenarios {
  before = `
    type Node = { name: text(..10), size: integer, next?: Node }
    operation put { request: Node, response: Node }
    `
  after = before.replace("..10), size: integer", "..6)")
  lines = "type Node.size (request): This field was removed.\n"
    + "type Node.name (request): The maximum length was 10, and is now 8.\n"
  with_release(before, after, () => {
    expect run_accepting(lines) == CommandResult {
      exit_code: 1,
      stderr: warnings([2]),
      stdout: """
        operation put
          request.name
          request.next.name
          ... and more paths, through shared or recursive types
            The maximum length was 10, and is now 6.
            Old clients may send text longer than 6 characters, which the service will refuse.
          response.size
          response.next.size
          ... and more paths, through shared or recursive types
            This field was removed.
            Old clients may receive a record without it, which they don't expect.

        Accepted changes in 1 of 1 operation.
        Other breaking changes in 1 of 1 operation.

        """,
    }
  })
}

test "a finding that's left has all its paths, below changes that are accepted" with scenarios {
  before = `
    type Order = { created: integer, buyer?: Customer, payer?: Customer }
    type Customer = { created: integer, address?: Address }
    type Address = { created: integer }
    operation get { request: {}, response: Order }
    operation find { request: {}, response: Order }
    operation who { request: {}, response: Customer }
    `
  lines = """
    type Order.created (response): This was an integer, and is now text.
    type Customer.created (response): This was an integer, and is now text.
    only in get: type Address.created (response): This was an integer, and is now text.
    """
  with_release(before, before.replace("integer", "text"), () => {
    expect run_accepting(lines) == CommandResult {
      exit_code: 1,
      stdout: """
        operation find
          response.buyer.address.created
          response.payer.address.created
            This was an integer, and is now text.
            Old clients may receive text, which they don't expect.

        operation who
          response.address.created
            This was an integer, and is now text.
            Old clients may receive text, which they don't expect.

        Accepted changes in 3 of 3 operations.
        Other breaking changes in 2 of 3 operations.

        """,
    }
  })
}

test "with both options, the list has what's left, even with quoted names" with scenarios {
  before = `
    type Page = { "page #"?: integer }
    operation "GET /a#b: c" { request: Page, response: {} }
    operation list { request: Page, response: {} }
    `
  after = `
    type Page = { "page #"?: integer(1..), token: text }
    operation "GET /a#b: c" { request: Page, response: list of text }
    operation list { request: Page, response: {} }
    `
  minimum = `type Page."page #" (request): The minimum was unlimited, and is now 1.`
  lines = "only in \"GET /a#b: c\": {minimum}\n"
    + "type Page.token (request): This field is new, and required.\n"
  with_release(before, after, () => {
    expect run_accepting(lines, "old new --changes") == CommandResult {
      exit_code: 1,
      stdout: """
        # Breaks "GET /a#b: c"
        operation "GET /a#b: c" (response): This was a record, and is now a list.
        # Breaks list
        {minimum}

        """,
    }
  })
}

test "lines may repeat or overlap, and a removal can be accepted with `only in`" with scenarios {
  lines = shop_changes.replace("operation cancel", "only in cancel: operation cancel")
    + "only in refund: {shorter_postcode}\n".repeat(2)
  with_release(old_shop, new_shop, () => {
    expect run_accepting(lines, "old new --changes") == CommandResult {}
  })
}

test "a line that's nearly right gets a warning, and leaves the answer as it was" with scenarios {
  near_misses: List<Text> = [
    shorter_postcode.trim_suffix("."),
    shorter_postcode.trim_suffix("."),
    shorter_postcode.replace("request", "response"),
    shorter_postcode.replace(".postcode", ""),
    shorter_postcode.replace(": ", ":  "),
    shorter_postcode.lower_ascii(),
    "{shorter_postcode} # agreed",
    "only in refund:",
    "only in refund:{shorter_postcode}",
    "only in \"refund\": {shorter_postcode}",
    "only in refund, place_order: {shorter_postcode}",
    "only in refund: only in refund: {shorter_postcode}",
    "only in refund: operation cancel: The operation was removed.",
  ]
  arguments = each("old new", "old new --changes", "old new --max-paths 1")
  with_release(old_shop, new_shop, () => {
    expect run_accepting("", arguments) == run_command(arguments)
    expect run_accepting(near_misses.join("\n"), arguments) == CommandResult {
      ..run_command(arguments),
      stderr: warnings(List.filled_by(near_misses.size, at => at + 1)),
    }
  })
}

test "with --accept, any file that can't be read is refused, with no report" with scenarios {
  arguments = each("new new", "old new", "old new --changes")
  with_release(old_shop, new_shop, () => {
    expect run_command("{arguments} --accept accepted.txt")
      == refusal("accepted.txt: no such file or folder")
    write_file("bad", concat([shop_changes, "# ", [u8(0xff)]]))
    expect run_command("{arguments} --accept bad") == refusal("bad: it isn't UTF-8 text")
    write_file("new", "type A = B")
    expect run_accepting(shop_changes, arguments)
      == refusal("new:1:10: the type `B` isn't declared")
  })
}

const one_file_only = refusal("--accept takes one file")

test "a second --accept is refused, with no report" with scenarios {
  options = each(
    "--accept missing.txt --accept accepted.txt",
    "--accept accepted.txt --changes --accept empty.txt",
  )
  with_release(
    `type Id = text(..10) operation get { request: { id: Id }, response: {} }`,
    `type Id = text(..8) operation get { request: { id: Id }, response: {} }`,
    () => {
      write_file("accepted.txt", "type Id (request): The maximum length was 10, and is now 8.\n")
      write_file("empty.txt", "")
      expect run_command("old new {options}") == one_file_only
    },
  )
}

test "the help doesn't offer a second --accept" with scenarios {
  with_release(published, proposed, () => {
    answer = run_command("--help")
    expect answer.exit_code == 0
    expect answer.stdout.lines()
      .has("  --accept FILE  let the changes pass that FILE lists, in lines from --changes")
  })
}

type AcceptedFile = first | second
type Argument = accept(AcceptedFile) | accept_joined(AcceptedFile) | changes | max_paths

// Each file has a stale line, so a warning shows that it was read.
test "on any command line, a file of accepted changes is read, or the run is refused" (
  before: Argument?,
  between: Argument?,
  after: Argument?,
) with scenarios {
  var named = List<AcceptedFile>(), words = List<Text>()
  for (argument, operand) in [(before, "old"), (between, "new"), (after, "")] {
    if argument is some(:accept(file) | :accept_joined(file)) { named.push(file) }
    words.push(match argument {
      some(:accept(file)) => "--accept {file.name} {operand}"
      some(:accept_joined(file)) => "--accept={file.name} {operand}"
      some(:changes) => "--changes {operand}"
      some(:max_paths) => "--max-paths 3 {operand}"
      none => operand
    })
  }

  with_release(published, proposed, () => {
    for file in AcceptedFile.all { write_file(file.name, "stale") }
    answer = run_command(words.join(" "))
    if named.size > 1 {
      expect answer == one_file_only
    } else {
      expect answer.exit_code == 1
      expect answer.stderr
        == named.map(file => "breakcheck: {file.name}:1: accepts nothing\n").join("")
    }
  })
}

test "the release in README.md goes as it says" with scenarios {
  quantity =
    "# Breaks get_order\n" + "type Line.quantity (response): The maximum was 100, and is now 500.\n"
  count = "Accepted changes in 2 of 3 operations.\n"
  with_release(published, proposed, () => {
    expect run_command("old new --changes").stdout
      == "# Breaks place_order\n{shorter_postcode}\n{quantity}"
        + "# Breaks get_order\ntype Status (response): The case refunded was added.\n"
    expect run_accepting(accepted) == CommandResult {
      exit_code: 1,
      stdout: """
        operation get_order
          response.lines[].quantity
            The maximum was 100, and is now 500.
            Old clients may receive a number above 100, which they don't expect.

        {count}Other breaking changes in 1 of 3 operations.

        """,
    }

    expect run_accepting(accepted, "old new --changes")
      == CommandResult { exit_code: 1, stdout: quantity }
    passed = CommandResult { stdout: "{count}No other breaking changes.\n" }
    expect run_accepting(accepted + quantity) == passed
    write_file("new", proposed.replace("1..500", "1..100"))
    expect run_accepting(accepted) == passed
    write_file("new", proposed.replace("1..500", "1..100").replace("Address", "PostalAddress"))
    expect run_command("old new --changes").stdout
      .contains(shorter_postcode.replace(" (", ", now type PostalAddress.postcode ("))
    expect run_accepting(accepted) == passed
  })
}

// ## Short lines

const old_address = `
  type Address = { city: text, postcode: text(..10) }
  operation place_order { request: { to: Address }, response: {} }
  operation refund { request: { from: Address }, response: {} }
  operation ping { request: {}, response: {} }
  `

fn renamed_address(limit: Int) -> Text {
  old_address.replace("Address", "PostalAddress").replace("..10", "..{limit}")
}

test "a short line still accepts its change after the type is renamed" with scenarios {
  with_release(old_address, renamed_address(8), () => {
    expect run_accepting(shorter_postcode) == CommandResult {
      stdout: "Accepted changes in 2 of 3 operations.\nNo other breaking changes.\n",
    }

    expect run_accepting("only in refund: {shorter_postcode}") == CommandResult {
      exit_code: 1,
      stdout: "operation place_order\n{finding_text(["request.to.postcode"], shortened_to(8))}\n"
        + "Accepted changes in 1 of 3 operations.\nOther breaking changes in 1 of 3 operations.\n",
    }
  })
}

test "a short line accepts a change that's written out, or moved into a type" with scenarios {
  before = `
    type Id = text(1..20)
    type Line = { sku: text, quantity: integer(1..100) }
    operation get_order {
      request: { id: Id, note?: text(..500) }
      response: { lines: list of Line, status: choice { open, paid } }
    }
    `
  after = `
    type Item = { sku: text, quantity: integer(1..500) }
    type Status = choice { open, paid, refunded }
    operation get_order {
      request: { id: text(1..16), note?: text(..500) }
      response: { lines: list of Item, status: Status }
    }
    `
  lines = "type Id (request): The maximum length was 20, and is now 16.\n"
    + "operation get_order.status (response): The case refunded was added.\n"
  with_release(before, after, () => {
    expect run_accepting(lines, "old new --changes") == CommandResult {
      exit_code: 1,
      stdout: """
        # Breaks get_order
        type Line.quantity, now type Item.quantity (response): The maximum was 100, and is now 500.

        """,
    }
  })
}

test "the proposed place can't stand in, and has to match if it's given" with scenarios {
  lines = shorter_postcode.replace("Address", "PostalAddress")
    + "\n"
    + shorter_postcode.replace(" (", ", now type Location.postcode (")
  full_line = shorter_postcode.replace(" (", ", now type PostalAddress.postcode (")
  with_release(old_address, renamed_address(8), () => {
    expect run_accepting(lines, "old new --changes") == CommandResult {
      exit_code: 1,
      stdout: "# Breaks place_order, refund\n{full_line}\n",
      stderr: warnings([1, 2]),
    }
  })
}

test "a short line doesn't accept another limit" with scenarios {
  with_release(old_address, renamed_address(6), () => {
    expect run_accepting("# Agreed with the warehouse\n{shorter_postcode}\n") == CommandResult {
      exit_code: 1,
      stdout: "operation place_order\n{finding_text(["request.to.postcode"], shortened_to(6))}\n"
        + "operation refund\n{finding_text(["request.from.postcode"], shortened_to(6))}\n"
        + "Breaking changes in 2 of 3 operations.\n",
      stderr: warnings([2]),
    }
  })
}

test "a short line doesn't accept the other direction" with scenarios {
  before = `type Code = { value: text(..10) } operation swap { request: Code, response: Code }`
  after = before.replace("Code", "Token").replace("text(..10)", "integer")
  sentence = "This was text, and is now an integer."
  with_release(before, after, () => {
    expect run_accepting("type Code.value (request): {sentence}", "old new --changes")
      == CommandResult {
        exit_code: 1,
        stdout: "# Breaks swap\ntype Code.value, now type Token.value (response): {sentence}\n",
      }
  })
}

test "a short line gets no warning beside its full line" with scenarios {
  before = `
    type Node = { name: text, "size #"?: integer, children: list of Node }
    operation "PUT /tree" { request: Node, response: Node }
    `
  after = `
    type Tree = { name: text, children: list of Tree, kind: text }
    operation "PUT /tree" { request: Tree, response: Tree }
    `
  lines = """
    only in "PUT /tree": type Node."size #" (request): This field was removed.
    type Node.kind (request): This field is new, and required.
    type Node.kind, now type Tree.kind (request): This field is new, and required.
    """
  with_release(before, after, () => {
    expect run_accepting(lines) == CommandResult {
      stdout: "Accepted changes in 1 of 1 operation.\nNo other breaking changes.\n",
    }
  })
}
