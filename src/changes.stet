// Gives each change one line, which is the same in every operation that it breaks. Users keep these
// lines in files to accept changes, so no two changes may share one, and their wording has to last.
import ./description { Description }
import ./findings { Change }
import ./judge { Pair, Problem, Side }
import ./places { Places }
import ./report
import ./verdict { Damage }

pub type Wording { published: Places, proposed: Places }

pub fn Wording.new(published: Description, proposed: Description) -> Wording {
  Wording { published: Places(published), proposed: Places(proposed) }
}

pub fn Wording.line(self, change: Change) -> Text {
  claim result.starts_with("type ") or result.starts_with("operation ")

  :fault(side, pair, problem) = change else return @short_line(change)
  was = @published_place(side, pair, problem)
  now = @proposed_place(side, pair, problem)
  fault_line(if was == now { was } else { "{was}, now {now}" }, side, problem)
}

// The line without its `, now PLACE`. Several changes may share this one.
pub fn Wording.short_line(self, change: Change) -> Text {
  claim result.starts_with("type ") or result.starts_with("operation ")

  match change {
    :removal(operation) => "operation {report.spelled(operation)}: {report.removal}"
    :fault(side, pair, problem) => fault_line(@published_place(side, pair, problem), side, problem)
  }
}

fn fault_line(place: Str, side: Side, problem: Problem) -> Text {
  "{place} ({side.name}): {report.change(side, problem)}"
}

fn Wording.published_place(self, side: Side, pair: Pair, problem: Problem) -> Text {
  shape = if side is :request { pair.sent } else { pair.read }
  @published.text(shape) + report.field_suffix(problem)
}

fn Wording.proposed_place(self, side: Side, pair: Pair, problem: Problem) -> Text {
  shape = if side is :request { pair.read } else { pair.sent }
  @proposed.text(shape) + report.field_suffix(problem)
}

// Returns what `--changes` prints.
pub fn list(affected: Map<Text, Damage>, wording: Wording) -> Text {
  broken = operations_by_line(affected, wording)
  var text = ""
  for line in broken.keys().sorted() {
    text.add("# Breaks {broken[line].map(name => report.spelled(name)).join(", ")}\n{line}\n")
  }

  text
}

// Whether this is the line of a change in this operation.
pub spec fn is_line_in(
  line: Text,
  name: Text,
  affected: Map<Text, Damage>,
  wording: Wording,
) -> Bool {
  any change: Change {
    verdict.reports(affected, name, change) and wording.line(change) == line
  }
}

pub spec fn has_entry(broken: Map<Text, List<Text>>, line: Text, name: Text) -> Bool {
  broken.get(line) is some(names) and names.has(name)
}

pub fn operations_by_line(affected: Map<Text, Damage>, wording: Wording) -> Map<Text, List<Text>> {
  claim every line: Text {
    every name: Text {
      has_entry(result, line, name) == is_line_in(line, name, affected, wording)
    }
  }

  claim every line, names in result { names.size > 0 and not line.starts_with("only in ") }

  var broken = Map<Text, List<Text>>()
  for name, damage in affected {
    invariant every line: Text {
      every done: Text {
        has_entry(broken, line, done)
          == (not _rest.has(done) and is_line_in(line, done, affected, wording))
      }
    }

    spec before = broken
    all = damage.changes(name)
    for at, change in all {
      invariant every line: Text {
        every done: Text {
          has_entry(broken, line, done)
            == (has_entry(before, line, done)
              or (done == name and any earlier in all[..at] { wording.line(earlier) == line }))
        }
      }

      broken.get_or_insert(wording.line(change), []).push(name)
    }
  }

  broken
}
