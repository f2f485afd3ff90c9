// breakcheck PUBLISHED PROPOSED
//
// The command reads the files and prints the report. No other module uses a port.
import cli
import io
import scan
import ./acceptance { Outcome }
import ./accepted_file { Line }
import ./changes { Wording }
import ./description { Description }
import ./findings { MaxPaths, fewest_paths }
import ./meaning
import ./report
import ./resolve
import ./sign_off
import ./verdict

// Reports the changes in PROPOSED that would break clients written for PUBLISHED.
// Exits with 0 if there are none, 1 if there are some, and 2 if it couldn't tell.
data Options {
  published: cli.File,       // the description that clients rely on today
  proposed: cli.File,        // the description of the next release
  max_paths: MaxPaths = 20,  // list at most N paths to each change in a message
  changes: Bool,             // list each change once, in place of the report
  accept: List<cli.File>,    // let the changes pass that FILE lists, in lines from --changes
}

Options is cli.Cli {
  published as "PUBLISHED",
  proposed as "PROPOSED",
  max_paths as "--max-paths N",
  changes as "--changes",
  accept as "--accept FILE"
}

// The list of changes shows no paths.
fn Options.paths_needed(self) -> MaxPaths {
  claim @changes or result == @max_paths

  if @changes { fewest_paths } else { @max_paths }
}

const compatible: u8 = 0
const breaking: u8 = 1
const trouble: u8 = 2

type Trouble { message: Text }

fn load(file: cli.File) -> Description {
  claim if succeeds { meaning.is_well_formed(result.shapes) }

  // The description is what the whole of this file says.
  claim if succeeds {
    any io.read_text(path, _) returned contents {
      any resolve.read(source) returned description {
        path == file.path() and source == contents and identical(result, description)
      }
    }
  }

  text = io.read_text(file.path()) catch e { fail Trouble { message: "{e.unquoted()}" } }
  resolve.read(text) catch e {
    fail Trouble {
      message: match e {
        scan.ParseError(error) => "{file.text()}:{error.line}:{error.column}: {error.message}"
        TooDeep(_) =>
          "{file.text()}: types are nested too deeply: give some of the inner ones names"
      },
    }
  }
}

fn load_accepted(file: cli.File) -> List<Line> {
  claim if succeeds {
    any io.read_text(path, _) returned contents {
      path == file.path() and result == accepted_file.read(contents)
    }
  }

  text = io.read_text(file.path()) catch e { fail Trouble { message: "{e.unquoted()}" } }
  accepted_file.read(text)
}

fn compare(options: Options, published: Description, proposed: Description) -> Outcome {
  proved require meaning.is_well_formed(published.shapes), meaning.is_well_formed(proposed.shapes)
  claim if succeeds {
    if options.accept is [file] {
      any load_accepted(named) returned lines {
        named == file
          and result.left.is_empty() == sign_off.signs_off_all(published, proposed, lines)
      }
    } else {
      result.left.is_empty() == meaning.breaks_nothing(published, proposed)
    }
  }

  claim if succeeds {
    if options.accept is [file] {
      any load_accepted(named) returned lines {
        named == file
          and identical(
            result,
            acceptance.check(published, proposed, options.paths_needed(), lines),
          )
      }
    } else {
      identical(result.left, verdict.check(published, proposed, options.paths_needed()))
        and result.accepted_count == 0
    }
  }

  [file] = options.accept
    else return Outcome { left: verdict.check(published, proposed, options.paths_needed()) }
  outcome = acceptance.check(published, proposed, options.paths_needed(), load_accepted(file))
  for number in outcome.stale_lines {
    io.print_error("breakcheck: {file.text()}:{number}: accepts nothing")
  }

  outcome
}

fn run(options: Options) -> u8 {
  // There's no verdict without both descriptions. It's 0 just if every operation keeps working, or
  // with --accept, just if each change that breaks one has a line in that file.
  claim if succeeds {
    any load(first) returned published {
      any load(second) returned proposed {
        first == options.published
          and second == options.proposed
          and if options.accept is [file] {
            any load_accepted(third) returned lines {
              third == file
                and result == if sign_off.signs_off_all(published, proposed, lines) { 0 } else { 1 }
            }
          } else {
            result == if meaning.breaks_nothing(published, proposed) { 0 } else { 1 }
          }
      }
    }
  }

  // Nor is there one without each file of accepted changes that was named.
  claim if succeeds {
    every file in options.accept {
      any load_accepted(named) returned _ { named == file }
    }
  }

  // What's printed is the report, or the list, of that same comparison.
  claim if succeeds {
    any compare(given, before, after) returned outcome {
      (any load(first) returned published {
        first == options.published and identical(before, published)
      })
        and (any load(second) returned proposed {
          second == options.proposed and identical(after, proposed)
        })
        and given == options
        and if options.changes {
          any changes.list(listed, wording) returned words {
            identical(listed, outcome.left)
              and identical(wording, Wording(before, after))
              and io.printed() == words.bytes
          }
        } else {
          any report.text(reported, _, accepted_count) returned words {
            identical(reported, outcome.left)
              and accepted_count == outcome.accepted_count
              and io.printed() == words.bytes
          }
        }
    }
  }

  if options.accept.size > 1 { fail Trouble { message: "--accept takes one file" } }
  published = load(options.published)
  proposed = load(options.proposed)
  outcome = compare(options, published, proposed)
  output = if options.changes {
    changes.list(outcome.left, Wording(published, proposed))
  } else {
    report.text(outcome.left, published.operations.size, outcome.accepted_count)
  }

  io.write_stdout(output) catch e {
    fail Trouble { message: "the report is incomplete: {e.unquoted()}" }
  }

  if outcome.left.is_empty() { compatible } else { breaking }
}

fn main() -> u8 {
  claim after cli.read(_, _, _, _, _) returned _ { run called }
  claim before run(given) { last cli.read<Options> returned chosen and given == chosen }
  claim every run(_) returned code { result == code }
  claim if run failed _ { result == 2 }

  options = cli.read<Options>("breakcheck", prints_help: false) catch e {
    if e.reason is not :help { return cli.report(e) }

    // --accept is a list only so that a second one is noticed, and refused.
    for line in e.help { Console.print("{line}".trim_suffix(" (can be repeated)")) }
    return 0
  }

  run(options) catch e {
    io.print_error("breakcheck: {e.message}")
    trouble
  }
}
