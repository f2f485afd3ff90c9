// Takes the changes that a team has accepted out of a verdict. A file's lines are never parsed:
// each is only compared with the lines that would accept a real change, so a slip can't accept
// another.
import ./changes { Wording }
import ./description { Description }
import ./findings { MaxPaths }
import ./report
import ./verdict { Change, Damage }

pub data Line { number: Int, text: Text }

pub data Outcome {
  left: Map<Text, Damage>,      // The damage that isn't accepted, by operation.
  accepted_count: Size = 0,     // How many operations have something accepted.
  stale_lines: List<Int> = [],  // The numbers of the lines that accept nothing.
}

const margin = ascii_set(" \t")

// Returns the lines that aren't blank or comments.
pub fn read(contents: Str) -> List<Line> {
  var lines = List<Line>()
  for at, written in contents.lines() {
    text = written.trim_chars(margin)
    if not text.is_empty() and not text.starts_with("#") {
      lines.push(Line { number: at + 1, text })
    }
  }

  lines
}

pub fn check(
  published: Description,
  proposed: Description,
  max_paths: MaxPaths,
  lines: [Line],
) -> Outcome {
  affected = verdict.check(published, proposed, max_paths)
  wording = Wording(published, proposed)
  written = Set.of(lines.map(line => copy line.text))
  var accepted = Map<Text, Set<Change>>(), used = Set<Text>()
  for name, damage in affected {
    for change in damage.changes(name) {
      for line in lines_that_accept(change, name, wording) {
        if written.has(line) {
          accepted.get_or_insert(name, Set()).add(change)
          used.add(line)
        }
      }
    }
  }

  Outcome {
    left: without(affected, accepted),
    accepted_count: accepted.size,
    stale_lines: lines.filter(line => not used.has(line.text)).map(line => line.number),
  }
}

fn lines_that_accept(change: Change, operation: Text, wording: Wording) -> List<Text> {
  line = wording.line(change)
  ["only in {report.spelled(operation)}: {line}", line]
}

fn without(
  take affected: Map<Text, Damage>,
  accepted: Map<Text, Set<Change>>,
) -> Map<Text, Damage> {
  for name, gone in accepted {
    if edit affected[name] is :changed(found) {
      found.retain(finding => not gone.has(verdict.change_of(finding)))
    }
  }

  affected.retain((name, damage) => match damage {
    :removed => not accepted.has(name)
    :changed(found) => not found.is_empty()
  })

  affected
}
