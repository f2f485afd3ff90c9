// Lines that leave out their `, now` part.
import server/scenarios { CommandResult }
import ./helpers {
  finding_text, proposed, run_accepting, shortened_to, shorter_postcode, warnings, with_release,
}

const old_address = `
  type Address = { city: text, postcode: text(..10) }
  operation place_order { request: { to: Address }, response: {} }
  operation refund { request: { from: Address }, response: {} }
  operation ping { request: {}, response: {} }
  `

fn renamed_address(limit: Int) -> Text {
  old_address.replace("Address", "PostalAddress").replace("..10", "..{limit}")
}

test "a short line still accepts its change after the type is renamed" with scenarios {
  with_release(old_address, renamed_address(8), () => {
    expect run_accepting(shorter_postcode) == CommandResult {
      stdout: "Accepted changes in 2 of 3 operations.\nNo other breaking changes.\n",
    }

    expect run_accepting("only in refund: {shorter_postcode}") == CommandResult {
      exit_code: 1,
      stdout: "operation place_order\n{finding_text(["request.to.postcode"], shortened_to(8))}\n"
        + "Accepted changes in 1 of 3 operations.\nOther breaking changes in 1 of 3 operations.\n",
    }
  })
}

test "a short line accepts a change that's written out, or moved into a type" with scenarios {
  before = `
    type Id = text(1..20)
    type Line = { sku: text, quantity: integer(1..100) }
    operation get_order {
      request: { id: Id, note?: text(..500) }
      response: { lines: list of Line, status: choice { open, paid } }
    }
    `
  after = `
    type Item = { sku: text, quantity: integer(1..500) }
    type Status = choice { open, paid, refunded }
    operation get_order {
      request: { id: text(1..16), note?: text(..500) }
      response: { lines: list of Item, status: Status }
    }
    `
  lines = "type Id (request): The maximum length was 20, and is now 16.\n"
    + "operation get_order.status (response): The case refunded was added.\n"
  with_release(before, after, () => {
    expect run_accepting(lines, "old new --changes") == CommandResult {
      exit_code: 1,
      stdout: """
        # Breaks get_order
        type Line.quantity, now type Item.quantity (response): The maximum was 100, and is now 500.

        """,
    }
  })
}

test "the proposed place can't stand in, and has to match if it's given" with scenarios {
  lines = shorter_postcode.replace("Address", "PostalAddress")
    + "\n"
    + shorter_postcode.replace(" (", ", now type Location.postcode (")
  full_line = shorter_postcode.replace(" (", ", now type PostalAddress.postcode (")
  with_release(old_address, renamed_address(8), () => {
    expect run_accepting(lines, "old new --changes") == CommandResult {
      exit_code: 1,
      stdout: "# Breaks place_order, refund\n{full_line}\n",
      stderr: warnings([1, 2]),
    }
  })
}

test "a short line doesn't accept another limit" with scenarios {
  with_release(old_address, renamed_address(6), () => {
    expect run_accepting("# Agreed with the warehouse\n{shorter_postcode}\n") == CommandResult {
      exit_code: 1,
      stdout: "operation place_order\n{finding_text(["request.to.postcode"], shortened_to(6))}\n"
        + "operation refund\n{finding_text(["request.from.postcode"], shortened_to(6))}\n"
        + "Breaking changes in 2 of 3 operations.\n",
      stderr: warnings([2]),
    }
  })
}

test "a short line doesn't accept the other direction" with scenarios {
  before = `type Code = { value: text(..10) } operation swap { request: Code, response: Code }`
  after = before.replace("Code", "Token").replace("text(..10)", "integer")
  sentence = "This was text, and is now an integer."
  with_release(before, after, () => {
    expect run_accepting("type Code.value (request): {sentence}", "old new --changes")
      == CommandResult {
        exit_code: 1,
        stdout: "# Breaks swap\ntype Code.value, now type Token.value (response): {sentence}\n",
      }
  })
}

test "a short line gets no warning beside its full line" with scenarios {
  before = `
    type Node = { name: text, "size #"?: integer, children: list of Node }
    operation "PUT /tree" { request: Node, response: Node }
    `
  after = `
    type Tree = { name: text, children: list of Tree, kind: text }
    operation "PUT /tree" { request: Tree, response: Tree }
    `
  lines = """
    only in "PUT /tree": type Node."size #" (request): This field was removed.
    type Node.kind (request): This field is new, and required.
    type Node.kind, now type Tree.kind (request): This field is new, and required.
    """
  with_release(before, after, () => {
    expect run_accepting(lines) == CommandResult {
      stdout: "Accepted changes in 1 of 1 operation.\nNo other breaking changes.\n",
    }
  })
}

test "a short line that fits changes in two operations accepts neither" with scenarios {
  before = `
    type Id = text
    operation a { request: {}, response: { id: Id } }
    operation b { request: {}, response: { buyer: Id } }
    `
  after = `
    type Key = integer
    operation a { request: {}, response: { id: Key } }
    operation b { request: {}, response: { buyer: integer } }
    `
  lines = """
    type Id (response): This was text, and is now an integer.
    """
  with_release(before, after, () => {
    expect run_accepting(lines, "old new --changes") == CommandResult {
      exit_code: 1,
      stderr: warnings([1]),
      stdout: """
        # Breaks b
        type Id, now operation b.buyer (response): This was text, and is now an integer.
        # Breaks a
        type Id, now type Key (response): This was text, and is now an integer.

        """,
    }
  })
}

test "a line that's needed in full isn't read as a short one after `only in`" with scenarios {
  before = `
    type Id = text
    operation a { request: {}, response: { id: Id } }
    operation b { request: {}, response: { buyer: Id } }
    `
  after = `
    type Id = integer
    operation a { request: {}, response: { id: Id } }
    operation b { request: {}, response: { buyer: integer } }
    `
  lines = """
    type Id (response): This was text, and is now an integer.
    only in b: type Id (response): This was text, and is now an integer.
    """
  with_release(before, after, () => {
    expect run_accepting(lines) == CommandResult {
      exit_code: 1,
      stderr: warnings([2]),
      stdout: """
        operation b
          response.buyer
            This was text, and is now an integer.
            Old clients may receive an integer, which they don't expect.

        Accepted changes in 1 of 2 operations.
        Other breaking changes in 1 of 2 operations.

        """,
    }
  })
}
