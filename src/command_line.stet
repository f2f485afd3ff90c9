// Reads the command line, and answers it if it asks for help or has a mistake.
//
// --accept takes at most one file, and this is the only module that has to know it. std/cli would
// keep the last of two without a word, or else refuse a second --max-paths too. So it's asked for a
// list of files, which `read` turns into one or none.
import cli
import io
import ./findings { MaxPaths, fewest_paths }

// Reports the changes in PROPOSED that would break clients written for PUBLISHED.
// Exits with 0 if there are none, 1 if there are some, and 2 if it couldn't tell.
data Arguments {
  published: cli.File,       // the description that clients rely on today
  proposed: cli.File,        // the description of the next release
  max_paths: MaxPaths = 20,  // list at most N paths to each change in a message
  changes: Bool,             // list each change once, in place of the report
  accept: List<cli.File>,    // let the changes pass that FILE lists, in lines from --changes
}

Arguments is cli.Cli {
  published as "PUBLISHED",
  proposed as "PROPOSED",
  max_paths as "--max-paths N",
  changes as "--changes",
  accept as "--accept FILE"
}

pub data Options {
  published: cli.File,
  proposed: cli.File,
  max_paths: MaxPaths,
  changes: Bool,
  accept: cli.File?,
}

// The list of changes shows no paths.
pub fn Options.paths_needed(self) -> MaxPaths {
  claim @changes or result == @max_paths

  if @changes { fewest_paths } else { @max_paths }
}

// What's left for main to do.
pub type Command = compare(Options) | exit(code: u8)

// Whether the options say just what the arguments do, with each file that was named for --accept.
spec fn Options.are_from(self, given: Arguments) -> Bool {
  (@published, @proposed) == (given.published, given.proposed)
    and (@max_paths, @changes) == (given.max_paths, given.changes)
    and if @accept is some(file) { given.accept == [file] } else { given.accept.is_empty() }
}

pub fn read() -> Command {
  claim if result is :compare(options) {
    last cli.read<Arguments> returned given and options.are_from(given)
  }

  claim every cli.read<Arguments> returned given {
    if given.accept.size <= 1 { result is :compare(_) } else { result == :exit(2) }
  }

  Arguments { published, proposed, max_paths, changes, accept } = cli.read<Arguments>(
    "breakcheck",
    prints_help: false,
  ) catch e {
    return :exit(answer(e))
  }

  if accept.size > 1 {
    io.print_error("breakcheck: --accept takes one file")
    return :exit(2)
  }

  :compare(Options { published, proposed, max_paths, changes, accept: accept.first() })
}

// Prints the help or the mistake, and returns the exit code.
fn answer(stop: cli.Error) -> u8 {
  if stop.reason is not :help { return cli.report(stop) }

  // std/cli says this of any list, but it isn't true of --accept.
  for line in stop.help { Console.print("{line}".trim_suffix(" (can be repeated)")) }
  0
}
