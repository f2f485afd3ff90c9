// Gives each change one line, which is the same in every operation that it breaks. Users keep these
// lines in files to accept changes, so no two changes may share one, and their wording has to last.
import ./description { Description }
import ./places { Places }
import ./report
import ./verdict { Change, Damage }

pub type Wording { published: Places, proposed: Places }

pub fn Wording.new(published: Description, proposed: Description) -> Wording {
  Wording { published: Places(published), proposed: Places(proposed) }
}

pub fn Wording.line(self, change: Change) -> Text {
  match change {
    :removal(operation) => "operation {report.spelled(operation)}: {report.removal}"
    :fault(side, pair, problem) => {
      (before, after) = if side is :request {
        (pair.sent, pair.read)
      } else {
        (pair.read, pair.sent)
      }

      was = @published.text(before) + report.field_suffix(problem)
      now = @proposed.text(after) + report.field_suffix(problem)
      place = if was == now { was } else { "{was}, now {now}" }
      "{place} ({side.name}): {report.change(side, problem)}"
    }
  }
}

// Returns what `--changes` prints.
pub fn list(affected: Map<Text, Damage>, wording: Wording) -> Text {
  broken = operations_by_line(affected, wording)
  var text = ""
  for line in broken.keys().sorted() {
    text.add("# Breaks {broken[line].map(name => report.spelled(name)).join(", ")}\n{line}\n")
  }

  text
}

fn operations_by_line(affected: Map<Text, Damage>, wording: Wording) -> Map<Text, List<Text>> {
  var broken = Map<Text, List<Text>>()
  for name, damage in affected {
    for change in damage.changes(name) { broken.get_or_insert(wording.line(change), []).push(name) }
  }

  broken
}
