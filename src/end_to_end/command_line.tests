// The operands, the options and the help.
import server/scenarios { CommandResult, run_command, write_file }
import ./helpers { expected_report, more_paths, proposed, published, refusal, with_release }

test "--max-paths limits the paths to each change" with scenarios {
  with_release(published, proposed, () => {
    shortened = expected_report.replace("request.shipping.postcode", more_paths)
    expect run_command("old new --max-paths 1") == CommandResult { exit_code: 1, stdout: shortened }
    expect run_command("old new --max-paths 0").exit_code == 2
  })
}

test "both files have to be named" with scenarios {
  with_release(published, proposed, () => {
    expect run_command("old").exit_code == 2
    expect run_command("--help").stdout.contains("PUBLISHED PROPOSED")
  })
}

const one_file_only = refusal("--accept takes one file")

test "a second --accept is refused, with no report" with scenarios {
  options = each(
    "--accept missing.txt --accept accepted.txt",
    "--accept accepted.txt --changes --accept empty.txt",
  )
  with_release(
    `type Id = text(..10) operation get { request: { id: Id }, response: {} }`,
    `type Id = text(..8) operation get { request: { id: Id }, response: {} }`,
    () => {
      write_file("accepted.txt", "type Id (request): The maximum length was 10, and is now 8.\n")
      write_file("empty.txt", "")
      expect run_command("old new {options}") == one_file_only
    },
  )
}

test "the help doesn't offer a second --accept" with scenarios {
  with_release(published, proposed, () => {
    answer = run_command("--help")
    expect answer.exit_code == 0
    expect answer.stdout.lines()
      .has("  --accept FILE  let the changes pass that FILE lists, in lines from --changes")
  })
}

type AcceptedFile = first | second
type Argument = accept(AcceptedFile) | accept_joined(AcceptedFile) | changes | max_paths

// Each file has a stale line, so a warning shows that it was read.
test "on any command line, a file of accepted changes is read, or the run is refused" (
  before: Argument?,
  between: Argument?,
  after: Argument?,
) with scenarios {
  var named = List<AcceptedFile>(), words = List<Text>()
  for (argument, operand) in [(before, "old"), (between, "new"), (after, "")] {
    if argument is some(:accept(file) | :accept_joined(file)) { named.push(file) }
    words.push(match argument {
      some(:accept(file)) => "--accept {file.name} {operand}"
      some(:accept_joined(file)) => "--accept={file.name} {operand}"
      some(:changes) => "--changes {operand}"
      some(:max_paths) => "--max-paths 3 {operand}"
      none => operand
    })
  }

  with_release(published, proposed, () => {
    for file in AcceptedFile.all { write_file(file.name, "stale") }
    answer = run_command(words.join(" "))
    if named.size > 1 {
      expect answer == one_file_only
    } else {
      expect answer.exit_code == 1
      expect answer.stderr
        == named.map(file => "breakcheck: {file.name}:1: accepts nothing\n").join("")
    }
  })
}

test "the help is whole, and word for word" with scenarios {
  with_release(published, proposed, () => {
    expect run_command("--help") == CommandResult {
      stdout: """
        usage: breakcheck [options] PUBLISHED PROPOSED
        Reports the changes in PROPOSED that would break clients written for PUBLISHED.
        Exits with 0 if there are none, 1 if there are some, and 2 if it couldn't tell.
          PUBLISHED      the description that clients rely on today
          PROPOSED       the description of the next release
          --max-paths N  list at most N paths to each change in a message (at least 1) (20 by default)
          --changes      list each change once, in place of the report
          --accept FILE  let the changes pass that FILE lists, in lines from --changes
          -h, --help

        """,
    }
  })
}

test "of two --max-paths, the last counts" with scenarios {
  before = `
    type Code = text(..10)
    type Pair = { second: Code, first: Code }
    operation put { request: { z: Code, right: Pair, left: Pair }, response: {} }
    `
  after = `
    type Code = text(..8)
    type Pair = { second: Code, first: Code }
    operation put { request: { z: Code, right: Pair, left: Pair }, response: {} }
    `
  with_release(before, after, () => {
    expect run_command("old new --max-paths 1 --max-paths 4") == CommandResult {
      exit_code: 1,
      stdout: """
        operation put
          request.z
          request.left.first
          request.left.second
          request.right.first
          ... and more paths, through shared or recursive types
            The maximum length was 10, and is now 8.
            Old clients may send text longer than 8 characters, which the service will refuse.

        Breaking changes in 1 of 1 operation.

        """,
    }
  })
}
