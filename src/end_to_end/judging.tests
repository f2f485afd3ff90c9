// Whole releases, each with several of the rules for what's breaking.
import server/scenarios { CommandResult, run_command }
import ./helpers { with_release }

test "renaming, reordering, and changes that no old client meets all pass" with scenarios {
  before = `
    type Node = { name: text, next?: Node }
    type Unused = text
    operation put {
      request: { top: Node, reserved: list(..0) of text }
      response: { id: text, note?: text }
    }
    `
  after = `
    operation ping { request: {}, response: {} }
    operation put {
      response: { etag: text, id: text(1..) }
      request: { reserved: list(..5) of integer, top: Item, dry_run?: boolean }
    }
    type Item = { next?: { next?: Item, name: text }, name: text(0..) }
    type Unused = boolean
    `
  with_release(before, after, () => {
    expect run_command("old new")
      == CommandResult { stdout: "No breaking changes in 1 operation.\n" }
  })
}

test "limits are compared by their exact values" with scenarios {
  before = `
    operation pay {
      request: { amount: number(0.50..), version: number(2..2.0), weight: number(1..2) }
      response: { id: integer(..9007199254740992) }
    }
    `
  after = `
    operation pay {
      request: { amount: number(00.5..), version: integer, weight: integer(2..) }
      response: { id: integer(..9007199254740993) }
    }
    `
  with_release(before, after, () => {
    expect run_command("old new") == CommandResult {
      exit_code: 1,
      stdout: """
        operation pay
          request.weight
            This was a number, and is now an integer.
            Old clients may send a number with a fraction, which the service will refuse.
          request.weight
            The minimum was 1, and is now 2.
            Old clients may send a number below 2, which the service will refuse.
          response.id
            The maximum was 9007199254740992, and is now 9007199254740993.
            Old clients may receive a number above 9007199254740992, which they don't expect.

        Breaking changes in 1 of 1 operation.

        """,
    }
  })
}
