// The examples in README.md.
import server/scenarios { CommandResult, run_command, write_file }
import ./helpers { proposed, published, run_accepting, shorter_postcode, with_release }

const readme: Str = embed "../../README.md"
const accepted: Str = embed "../../examples/accepted.txt"

test "the release in README.md goes as it says" with scenarios {
  quantity =
    "# Breaks get_order\n" + "type Line.quantity (response): The maximum was 100, and is now 500.\n"
  count = "Accepted changes in 2 of 3 operations.\n"
  with_release(published, proposed, () => {
    expect run_command("old new --changes").stdout
      == "# Breaks place_order\n{shorter_postcode}\n{quantity}"
        + "# Breaks get_order\ntype Status (response): The case refunded was added.\n"
    expect run_accepting(accepted) == CommandResult {
      exit_code: 1,
      stdout: """
        operation get_order
          response.lines[].quantity
            The maximum was 100, and is now 500.
            Old clients may receive a number above 100, which they don't expect.

        {count}Other breaking changes in 1 of 3 operations.

        """,
    }

    expect run_accepting(accepted, "old new --changes")
      == CommandResult { exit_code: 1, stdout: quantity }
    passed = CommandResult { stdout: "{count}No other breaking changes.\n" }
    expect run_accepting(accepted + quantity) == passed
    write_file("new", proposed.replace("1..500", "1..100"))
    expect run_accepting(accepted) == passed
    write_file("new", proposed.replace("1..500", "1..100").replace("Address", "PostalAddress"))
    expect run_command("old new --changes").stdout
      .contains(shorter_postcode.replace(" (", ", now type PostalAddress.postcode ("))
    expect run_accepting(accepted) == passed
  })
}

fn is_shown(text: Str) -> Bool {
  block = text.lines().map(line => if line.is_empty() { "\n" } else { "    {line}\n" })
  readme.contains("\n\n{block.join("")}\n")
}

test "README.md shows the example files, and just what its commands print" with scenarios {
  expect is_shown(published) and is_shown(accepted)
  with_release(published, proposed, () => {
    expect is_shown(run_command("old new").stdout)
    expect is_shown(run_command("old new --changes").stdout)
    expect is_shown(run_accepting(accepted).stdout)
    left = run_accepting(accepted, "old new --changes").stdout
    expect is_shown(left) and is_shown(run_accepting(accepted + left).stdout)
  })
}
