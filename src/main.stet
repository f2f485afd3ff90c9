// breakcheck PUBLISHED PROPOSED
//
// The command reads the files and prints the report. Only it and command_line.stet use ports.
import cli
import io
import scan
import ./acceptance { Outcome }
import ./accepted_file { Line }
import ./changes { Wording }
import ./command_line { Options }
import ./description { Description }
import ./meaning
import ./report
import ./resolve
import ./sign_off
import ./verdict

const compatible: u8 = 0
const breaking: u8 = 1
const trouble: u8 = 2

type Trouble { message: Text }

fn load(file: cli.File) -> Description {
  claim if succeeds { meaning.is_well_formed(result.shapes) }

  // The description is what the whole of this file says.
  claim if succeeds {
    any io.read_text(path, _) returned contents {
      any resolve.read(source) returned description {
        path == file.path() and source == contents and identical(result, description)
      }
    }
  }

  text = io.read_text(file.path()) catch e { fail Trouble { message: "{e.unquoted()}" } }
  resolve.read(text) catch e {
    fail Trouble {
      message: match e {
        scan.ParseError(error) => "{file.text()}:{error.line}:{error.column}: {error.message}"
        TooDeep(_) =>
          "{file.text()}: types are nested too deeply: give some of the inner ones names"
      },
    }
  }
}

fn load_accepted(file: cli.File) -> List<Line> {
  claim if succeeds {
    any io.read_text(path, _) returned contents {
      path == file.path() and result == accepted_file.read(contents)
    }
  }

  text = io.read_text(file.path()) catch e { fail Trouble { message: "{e.unquoted()}" } }
  accepted_file.read(text)
}

fn compare(options: Options, published: Description, proposed: Description) -> Outcome {
  proved require meaning.is_well_formed(published.shapes), meaning.is_well_formed(proposed.shapes)
  claim if succeeds {
    if options.accept is some(file) {
      any load_accepted(named) returned lines {
        named == file
          and result.left.is_empty() == sign_off.signs_off_all(published, proposed, lines)
      }
    } else {
      result.left.is_empty() == meaning.breaks_nothing(published, proposed)
    }
  }

  claim if succeeds {
    if options.accept is some(file) {
      any load_accepted(named) returned lines {
        named == file
          and identical(
            result,
            acceptance.check(published, proposed, options.paths_needed(), lines),
          )
      }
    } else {
      identical(result.left, verdict.check(published, proposed, options.paths_needed()))
        and result.accepted_count == 0
    }
  }

  file = options.accept
    else return Outcome { left: verdict.check(published, proposed, options.paths_needed()) }
  outcome = acceptance.check(published, proposed, options.paths_needed(), load_accepted(file))
  for number in outcome.stale_lines {
    io.print_error("breakcheck: {file.text()}:{number}: accepts nothing")
  }

  outcome
}

fn run(options: Options) -> u8 {
  // There's no verdict without both descriptions. It's 0 just if every operation keeps working, or
  // with --accept, just if each change that breaks one has a line in that file.
  claim if succeeds {
    any load(first) returned published {
      any load(second) returned proposed {
        first == options.published
          and second == options.proposed
          and if options.accept is some(file) {
            any load_accepted(third) returned lines {
              third == file
                and result == if sign_off.signs_off_all(published, proposed, lines) { 0 } else { 1 }
            }
          } else {
            result == if meaning.breaks_nothing(published, proposed) { 0 } else { 1 }
          }
      }
    }
  }

  // What's printed is the report, or the list, of that same comparison.
  claim if succeeds {
    any compare(given, before, after) returned outcome {
      (any load(first) returned published {
        first == options.published and identical(before, published)
      })
        and (any load(second) returned proposed {
          second == options.proposed and identical(after, proposed)
        })
        and given == options
        and if options.changes {
          any changes.list(listed, wording) returned words {
            identical(listed, outcome.left)
              and identical(wording, Wording(before, after))
              and io.printed() == words.bytes
          }
        } else {
          any report.text(reported, _, accepted_count) returned words {
            identical(reported, outcome.left)
              and accepted_count == outcome.accepted_count
              and io.printed() == words.bytes
          }
        }
    }
  }

  published = load(options.published)
  proposed = load(options.proposed)
  outcome = compare(options, published, proposed)
  output = if options.changes {
    changes.list(outcome.left, Wording(published, proposed))
  } else {
    report.text(outcome.left, published.operations.size, outcome.accepted_count)
  }

  io.write_stdout(output) catch e {
    fail Trouble { message: "the report is incomplete: {e.unquoted()}" }
  }

  if outcome.left.is_empty() { compatible } else { breaking }
}

fn main() -> u8 {
  claim after command_line.read() returned :compare(_) { run called }
  claim before run(given) {
    last command_line.read returned :compare(chosen) and given == chosen
  }

  claim every command_line.read() returned command {
    if command is :exit(code) { result == code }
  }

  claim every run(_) returned code { result == code }
  claim if run failed _ { result == 2 }

  match command_line.read() {
    :exit(code) => code
    :compare(options) => run(options) catch e {
      io.print_error("breakcheck: {e.message}")
      trouble
    }
  }
}
