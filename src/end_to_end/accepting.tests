// Listing changes with --changes, and accepting them with --accept.
import server/scenarios { CommandResult, run_command, write_file }
import ./helpers { published, refusal, run_accepting, shorter_postcode, warnings, with_release }

const old_shop = `
  type Address = { street: text, postcode: text(..10) }
  operation refund { request: { to: Address }, response: {} }
  operation place_order {
    request: { billing: Address, shipping?: Address }
    response: { total: number(0..) }
  }
  operation cancel { request: { id: text }, response: {} }
  operation ping { request: {}, response: {} }
  `

const new_shop = `
  type Address = { street: text, postcode: text(..8) }
  operation place_order {
    request: { billing: Address, shipping?: Address }
    response: { total: number }
  }
  operation refund { request: { to: Address }, response: {} }
  operation ping { request: {}, response: {} }
  `

const shop_changes = """
  # Breaks cancel
  operation cancel: The operation was removed.
  # Breaks place_order
  operation place_order.total (response): The minimum was 0, and is now unlimited.
  # Breaks refund, place_order
  type Address.postcode (request): The maximum length was 10, and is now 8.

  """

test "--changes lists each change once, and keeps the exit code" with scenarios {
  with_release(old_shop, new_shop, () => {
    expect run_command("old new --changes") == CommandResult { exit_code: 1, stdout: shop_changes }
    expect run_command("new new --changes") == CommandResult {}
    expect run_command("old bad --changes") == refusal("bad: no such file or folder")
  })
}

test "--changes names the place in both descriptions, whatever the limit on paths" with scenarios {
  before = `
    type Id = text
    type Key = Id
    type Order = {
      id: Key, buyer: Id, seller: Id
      state: choice { open, sent: { parcels: list of integer(1..9) } }
    }
    type Category = { name: text, children: list of Category }
    operation get { request: {}, response: { order: Order, top: Category } }
    `
  after = `
    type Id = text
    type Order = {
      id: integer, buyer: integer, seller: Id
      state: choice { open, lost, sent: { parcels: list of integer(1..99) } }
    }
    type Department = { name?: text, children: list of Department }
    operation get { request: {}, response: { order: Order, top: Department } }
    `
  lines: List<Text> = [
    "type Category.name, now type Department.name (response): "
      + "This field was required, and is now optional.",
    "type Id, now type Order.buyer (response): This was text, and is now an integer.",
    "type Id, now type Order.id (response): This was text, and is now an integer.",
    "type Order.state (response): The case lost was added.",
    "type Order.state<sent>.parcels[] (response): The maximum was 9, and is now 99.",
  ]
  limit = each(1, 1000)
  with_release(before, after, () => {
    expect run_command("old new --changes --max-paths {limit}") == CommandResult {
      exit_code: 1,
      stdout: lines.map(line => "# Breaks get\n{line}\n").join(""),
    }
  })
}

test "a saved list accepts the whole release, and is stale once that's published" with scenarios {
  with_release(old_shop, new_shop, () => {
    expect run_accepting(shop_changes) == CommandResult {
      stdout: "Accepted changes in 3 of 4 operations.\nNo other breaking changes.\n",
    }

    expect run_accepting(shop_changes, "old new --changes") == CommandResult {}
    expect run_accepting(shop_changes, "new new") == CommandResult {
      stdout: "No breaking changes in 3 operations.\n",
      stderr: warnings([2, 4, 6]),
    }
  })
}

test "a change can be accepted in one operation, and the rest is reported" with scenarios {
  lines = "\u{feff}# Agreed for this release\r\n\r\n"
    + "  operation cancel: The operation was removed.\t\r\n"
    + "only in place_order: {shorter_postcode}\r\n"
    + "operation cancel: The operation was removed.\r\n"
    + "only in ping: {shorter_postcode}"
  with_release(old_shop, new_shop, () => {
    expect run_accepting(lines) == CommandResult {
      exit_code: 1,
      stderr: warnings([6]),
      stdout: """
        operation refund
          request.to.postcode
            The maximum length was 10, and is now 8.
            Old clients may send text longer than 8 characters, which the service will refuse.

        operation place_order
          response.total
            The minimum was 0, and is now unlimited.
            Old clients may receive a number below 0, which they don't expect.

        Accepted changes in 2 of 4 operations.
        Other breaking changes in 2 of 4 operations.

        """,
    }
  })
}

test "a line accepts neither the other direction nor another limit" with scenarios {
  before = `
    type Node = { name: text(..10), size: integer, next?: Node }
    operation put { request: Node, response: Node }
    `
  after = before.replace("..10), size: integer", "..6)")
  lines = "type Node.size (request): This field was removed.\n"
    + "type Node.name (request): The maximum length was 10, and is now 8.\n"
  with_release(before, after, () => {
    expect run_accepting(lines) == CommandResult {
      exit_code: 1,
      stderr: warnings([2]),
      stdout: """
        operation put
          request.name
          request.next.name
          ... and more paths, through shared or recursive types
            The maximum length was 10, and is now 6.
            Old clients may send text longer than 6 characters, which the service will refuse.
          response.size
          response.next.size
          ... and more paths, through shared or recursive types
            This field was removed.
            Old clients may receive a record without it, which they don't expect.

        Accepted changes in 1 of 1 operation.
        Other breaking changes in 1 of 1 operation.

        """,
    }
  })
}

test "a finding that's left has all its paths, below changes that are accepted" with scenarios {
  before = `
    type Order = { created: integer, buyer?: Customer, payer?: Customer }
    type Customer = { created: integer, address?: Address }
    type Address = { created: integer }
    operation get { request: {}, response: Order }
    operation find { request: {}, response: Order }
    operation who { request: {}, response: Customer }
    `
  lines = """
    type Order.created (response): This was an integer, and is now text.
    type Customer.created (response): This was an integer, and is now text.
    only in get: type Address.created (response): This was an integer, and is now text.
    """
  with_release(before, before.replace("integer", "text"), () => {
    expect run_accepting(lines) == CommandResult {
      exit_code: 1,
      stdout: """
        operation find
          response.buyer.address.created
          response.payer.address.created
            This was an integer, and is now text.
            Old clients may receive text, which they don't expect.

        operation who
          response.address.created
            This was an integer, and is now text.
            Old clients may receive text, which they don't expect.

        Accepted changes in 3 of 3 operations.
        Other breaking changes in 2 of 3 operations.

        """,
    }
  })
}

test "with both options, the list has what's left, even with quoted names" with scenarios {
  before = `
    type Page = { "page #"?: integer }
    operation "GET /a#b: c" { request: Page, response: {} }
    operation list { request: Page, response: {} }
    `
  after = `
    type Page = { "page #"?: integer(1..), token: text }
    operation "GET /a#b: c" { request: Page, response: list of text }
    operation list { request: Page, response: {} }
    `
  minimum = `type Page."page #" (request): The minimum was unlimited, and is now 1.`
  lines = "only in \"GET /a#b: c\": {minimum}\n"
    + "type Page.token (request): This field is new, and required.\n"
  with_release(before, after, () => {
    expect run_accepting(lines, "old new --changes") == CommandResult {
      exit_code: 1,
      stdout: """
        # Breaks "GET /a#b: c"
        operation "GET /a#b: c" (response): This was a record, and is now a list.
        # Breaks list
        {minimum}

        """,
    }
  })
}

test "lines may repeat or overlap, and a removal can be accepted with `only in`" with scenarios {
  lines = shop_changes.replace("operation cancel", "only in cancel: operation cancel")
    + "only in refund: {shorter_postcode}\n".repeat(2)
  with_release(old_shop, new_shop, () => {
    expect run_accepting(lines, "old new --changes") == CommandResult {}
  })
}

test "a line that's nearly right gets a warning, and leaves the answer as it was" with scenarios {
  near_misses: List<Text> = [
    shorter_postcode.trim_suffix("."),
    shorter_postcode.trim_suffix("."),
    shorter_postcode.replace("request", "response"),
    shorter_postcode.replace(".postcode", ""),
    shorter_postcode.replace(": ", ":  "),
    shorter_postcode.lower_ascii(),
    "{shorter_postcode} # agreed",
    "only in refund:",
    "only in refund:{shorter_postcode}",
    "only in \"refund\": {shorter_postcode}",
    "only in refund, place_order: {shorter_postcode}",
    "only in refund: only in refund: {shorter_postcode}",
    "only in refund: operation cancel: The operation was removed.",
  ]
  arguments = each("old new", "old new --changes", "old new --max-paths 1")
  with_release(old_shop, new_shop, () => {
    expect run_accepting("", arguments) == run_command(arguments)
    expect run_accepting(near_misses.join("\n"), arguments) == CommandResult {
      ..run_command(arguments),
      stderr: warnings(List.filled_by(near_misses.size, at => at + 1)),
    }
  })
}

test "with --accept, any file that can't be read is refused, with no report" with scenarios {
  arguments = each("new new", "old new", "old new --changes")
  with_release(old_shop, new_shop, () => {
    expect run_command("{arguments} --accept accepted.txt")
      == refusal("accepted.txt: no such file or folder")
    write_file("bad", concat([shop_changes, "# ", [u8(0xff)]]))
    expect run_command("{arguments} --accept bad") == refusal("bad: it isn't UTF-8 text")
    write_file("new", "type A = B")
    expect run_accepting(shop_changes, arguments)
      == refusal("new:1:10: the type `B` isn't declared")
  })
}

test "what's left on both sides keeps to the limit on paths, beside a removal" with scenarios {
  before = `
    type Tree = { size: integer(1..9), tag: text, left?: Tree, right?: Tree }
    operation cancel { request: {}, response: {} }
    operation put { request: Tree, response: Tree }
    `
  after = `
    type Tree = { size: integer(2..99), tag: boolean, left?: Tree, right?: Tree }
    operation put { request: Tree, response: Tree }
    `
  lines = """
    type Tree.tag (request): This was text, and is now a boolean.
    only in put: type Tree.tag (response): This was text, and is now a boolean.
    """
  with_release(before, after, () => {
    write_file("accepted.txt", lines)
    expect run_command("old new --accept=accepted.txt --max-paths 2") == CommandResult {
      exit_code: 1,
      stdout: """
        operation cancel
          The operation was removed.
          Every call from an old client will fail.

        operation put
          request.size
          request.left.size
          ... and more paths, through shared or recursive types
            The minimum was 1, and is now 2.
            Old clients may send a number below 2, which the service will refuse.
          response.size
          response.left.size
          ... and more paths, through shared or recursive types
            The maximum was 9, and is now 99.
            Old clients may receive a number above 9, which they don't expect.

        Accepted changes in 1 of 2 operations.
        Other breaking changes in 2 of 2 operations.

        """,
    }
  })
}
