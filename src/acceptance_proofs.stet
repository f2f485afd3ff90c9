// Why the list is just what a release needs to pass, and some terms for the other proofs.
part of acceptance

// A file of lines from the list makes a release pass just if it has them all.
pub proof fn whole_list_is_needed(
  published: Description,
  proposed: Description,
  max_paths: MaxPaths,
  lines: [Line],
) {
  claim if Wording(published, proposed) returns wording
      and verdict.check(published, proposed, 1) returns affected
      and changes.operations_by_line(affected, wording) returns listed
      and check(published, proposed, max_paths, lines) returns outcome
      and (every line in lines { listed.has(line.text) }) {
    outcome.left.is_empty() == every text, _ in listed {
      any line in lines { line.text == text }
    }
  }

  if Wording(published, proposed) returns wording
      and verdict.check(published, proposed, 1) returns affected
      and changes.operations_by_line(affected, wording) returns listed {
    prove every text, names in listed { changes.is_line_in(text, names[0], affected, wording) }
    prove every name: Text {
      every change: Change {
        if change.breaks(published, proposed, name) {
          changes.is_line_in(wording.line(change), name, affected, wording)
            and listed.has(wording.line(change))
        }
      }
    }
  }
}

spec fn first_change(damage: Damage, name: Text) -> Change {
  if damage is :changed([first, ..]) { change_of(first) } else { :removal(name) }
}

spec fn is_among(accepted: Map<Text, Set<Change>>, name: Text, change: Change) -> Bool {
  accepted.get(name) is some(gone) and gone.has(change)
}
