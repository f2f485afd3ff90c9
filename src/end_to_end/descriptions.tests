// Descriptions that are refused, or nearly so.
import tasks
import server/scenarios { CommandResult, run_command, write_file }
import /src/reading
import /src/report
import /src/resolve
import /src/verdict
import ./helpers { one_broken, proposed, published, refusal, with_release }

test "a line separator after a comment doesn't hide a removed operation" with scenarios {
  kept = `operation a { request: {}, response: {} }`
  before = kept + "\n# Next\u{2028}" + `operation b { request: {}, response: {} }`
  with_release(before, kept, () => {
    expect run_command("old new") == refusal("old:2:7: a line has to end with LF or CR LF")
  })
}

test "a missing colon in a choice doesn't hide a break" with scenarios {
  published_order = """
    type Order = \{ id: text(..10) }
    operation get_order \{
      request: \{}
      response: choice \{ ok Order, missing }
    }
    """
  with_release(published_order, published_order.replace("..10", "..12"), () => {
    expect run_command("old new") == refusal("old:4:25: expected a colon or a comma")
  })
}

test "a missing colon is refused after a quoted name, in a type that isn't used" with scenarios {
  orders = """
    type Order = \{ id: text }
    type Unused = choice \{ empty, "some orders": list of Order }
    operation get_order \{ request: \{}, response: Order }
    """
  with_release(orders, orders.replace(": list", " list"), () => {
    expect run_command("old new") == refusal("new:2:45: expected a colon or a comma")
  })
}

test "commas are optional everywhere else" with scenarios {
  answers = """
    type Order = \{ id: text(..10) paid: boolean }
    type Answer = choice \{
      missing
      hidden  # by its buyer
      busy, ok: Order gone
      moved
        : text
      late }
    operation get_order \{ request: \{} response: Answer }
    """
  with_release(answers, answers.replace("..10", "..12"), () => {
    expect run_command("old new") == CommandResult {
      exit_code: 1,
      stdout: """
        operation get_order
          response<ok>.id
            The maximum length was 10, and is now 12.
            Old clients may receive text longer than 10 characters, which they don't expect.

        Breaking changes in 1 of 1 operation.

        """,
    }
  })
}

fn languages(line: Str) -> Text {
  """
    operation submit \{
      request: \{
        language: choice \{
          {line}
          Rust
        }
      }
      response: \{}
    }
    """
}

const glued_hash = "`#` can't come straight after a case's name: "
  + "quote the name, or put a space before the comment"

test "a `#` in a case's name doesn't hide the removal of the next case" with scenarios {
  with_release(languages("C#, Go, Java"), languages("C#, Java"), () => {
    expect run_command("old new") == refusal("old:4:8: {glued_hash}")
  })
}

test "a `#` is refused in the name of a case that holds something" with scenarios {
  before = "type Payment = choice \{\n  cash\n  card\n}\n"
    + `operation get { request: {}, response: Payment }`
  with_release(before, before.replace("card", "card#2: text"), () => {
    expect run_command("old new --changes") == refusal("new:3:7: {glued_hash}")
  })
}

test "any other `#` starts a comment, unless it's in quotes" with scenarios {
  before = """
    # C#, Go and Java
    type Note = text# Any length.
    type Language = choice \{
      "C#"# Quoted.
      Go, Java # Spaced.
      other: Note# Its name.
    }
    operation submit \{ request: \{ language: Language }, response: \{} }
    """
  with_release(before, before.replace("Go, ", ""), () => {
    expect run_command("old new") == one_broken(
      "submit",
      "  request.language\n    The case Go was removed.\n"
        + "    Old clients may send this case, which the service will refuse.\n",
    )
  })
}

// Changes one byte of a valid input, or truncates the input there.
fn damaged_input(position: u16, new_byte: u8?) -> List<u8> {
  var input = copy proposed.bytes
  index = Int(position) % input.size
  if new_byte is some(byte) { input[index] = byte } else { input.truncate(index) }
  input
}

// A loop that stops making progress runs into the limits and fails this test.
test "damaged input doesn't hang the program" (position: u16, new_byte: u8?) {
  input = damaged_input(position, new_byte)
  _ = tasks.isolated(limits: tasks.Limits { cpu: :total(1s), memory: 1 << 28 }, () => {
    damaged = resolve.read(input.utf8_lossy()) catch _ { return "" }
    report.text(verdict.check(resolve.read(published), damaged, 20), 3)
  })
}

// The other file is the undamaged one, so damage that went unnoticed would be a pass.
test "damaged input is refused with no report, or judged by what it now says" (
  position: u16,
  new_byte: u8?,
  is_published: Bool,
) with scenarios {
  input = damaged_input(position, new_byte)
  intact = reading.read_plainly(proposed) else panic("the example is valid")
  with_release(published, proposed, () => {
    write_file("bad", input)
    answer = run_command(if is_published { "bad new" } else { "new bad" })
    if reading.read_plainly(input) is some(damaged) {
      (before, after) = if is_published { (damaged, intact) } else { (intact, damaged) }
      affected = verdict.check(before, after, 20)
      expect answer.exit_code == if affected.is_empty() { 0 } else { 1 }
      expect answer.stdout.lines().last()
        == report.text(affected, before.operations.size).lines().last()
      expect answer.stderr == ""
    } else {
      expect answer.exit_code == 2 and answer.stdout == ""
      expect answer.stderr.starts_with("breakcheck: bad:") and answer.stderr.count("\n") == 1
    }
  })
}

test "a type that always contains itself is refused" with scenarios {
  before = """
    type Order = \{ top: Part }
    type Part = \{ parts: list of Part }
    operation get \{ request: \{}, response: Order }
    """
  with_release(before, before.replace("list of", "list(1..) of"), () => {
    expect run_command("old new")
      == refusal("new:2:6: the type `Part` always contains itself, so no message can hold one")
  })
}
