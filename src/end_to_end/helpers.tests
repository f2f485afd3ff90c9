// What the tests in this folder share. They run the real main on a simulated machine.
import server/scenarios { CommandResult, run_command, write_file }
import /src/main

pub const published: Str = embed "../../examples/published.api"
pub const proposed: Str = embed "../../examples/proposed.api"
pub const expected_report: Str = embed "../../examples/report.txt"

// Runs `scene` on a machine that has these descriptions in the files old and new.
pub fn with_release(before: Str, after: Str, scene: fn()) {
  scenarios.run(main.main, autostart: false, files: [("old", before), ("new", after)], scene)
}

pub fn run_accepting(lines: Str, arguments: Str = "old new") -> CommandResult {
  write_file("accepted.txt", lines)
  run_command("{arguments} --accept accepted.txt")
}

pub fn refusal(message: Str) -> CommandResult {
  CommandResult { exit_code: 2, stderr: "breakcheck: {message}\n" }
}

pub fn warnings(numbers: [Int]) -> Text {
  numbers.map(number => "breakcheck: accepted.txt:{number}: accepts nothing\n").join("")
}

pub fn one_broken(operation: Str, findings: Str) -> CommandResult {
  CommandResult {
    exit_code: 1,
    stdout: "operation {operation}\n{findings}\nBreaking changes in 1 of 1 operation.\n",
  }
}

pub const more_paths: Text = "... and more paths, through shared or recursive types"

// The two sentences that a report has under a finding's paths.
pub data Explanation { change: Text, consequence: Text }

pub fn finding_text(paths: [Text], explanation: Explanation) -> Text {
  paths.map(path => "  {path}\n").join("")
    + "    {explanation.change}\n    {explanation.consequence}\n"
}

// A request's text could have 10 characters, and now can have `limit`.
pub fn shortened_to(limit: Int) -> Explanation {
  Explanation {
    change: "The maximum length was 10, and is now {limit}.",
    consequence: "Old clients may send text longer than {limit} characters, "
      + "which the service will refuse.",
  }
}

pub const shorter_postcode =
  "type Address.postcode (request): The maximum length was 10, and is now 8."
