// What a file of accepted changes can be relied on to do. README.md cites these.
part of acceptance

// A file of lines from the list makes a release pass just if it has them all.
pub proof fn whole_list_is_needed(
  published: Description,
  proposed: Description,
  max_paths: MaxPaths,
  lines: [Line],
) {
  claim if Wording(published, proposed) returns wording
      and verdict.check(published, proposed, fewest_paths) returns affected
      and changes.operations_by_line(affected, wording) returns listed
      and check(published, proposed, max_paths, lines) returns outcome
      and (every line in lines { listed.has(line.text) }) {
    outcome.left.is_empty() == every text, _ in listed {
      any line in lines { line.text == text }
    }
  }

  if Wording(published, proposed) returns wording
      and verdict.check(published, proposed, fewest_paths) returns affected
      and changes.operations_by_line(affected, wording) returns listed {
    prove every text, names in listed { changes.is_line_in(text, names[0], affected, wording) }
    prove every name: Text {
      every change: Change {
        if change.breaks(published, proposed, name) {
          changes.is_line_in(wording.line(change), name, affected, wording)
            and listed.has(wording.line(change))
        }
      }
    }

    if every line in lines { listed.has(line.text) } {
      prove every text: Text {
        if has_plain(lines, text) { is_needed_in_full(lines, text, published, proposed) }
      }

      prove every name: Text {
        every change: Change {
          if change.breaks(published, proposed, name) {
            accepts(lines, change, name, published, proposed)
              == has_plain(lines, wording.line(change))
          }
        }
      }
    }
  }
}

// A file with the full line of each change makes a release pass, whatever else it has.
pub proof fn full_lines_are_enough(
  published: Description,
  proposed: Description,
  max_paths: MaxPaths,
  lines: [Line],
) {
  claim if check(published, proposed, max_paths, lines) returns outcome
      and (every name: Text {
        every change: Change {
          if change.breaks(published, proposed, name) {
            has_line(lines, name, Wording(published, proposed).line(change))
          }
        }
      }) {
    outcome.left.is_empty()
  }
}

// A line that's signed for one change can't hide another, in any operation.
pub proof fn one_line_accepts_one_change(
  published: Description,
  proposed: Description,
  line: Line,
  first: Change,
  first_name: Text,
  second: Change,
  second_name: Text,
) {
  require first.breaks(published, proposed, first_name),
    second.breaks(published, proposed, second_name)
  claim if Wording(published, proposed) returns wording
      and not line.text.starts_with("only in ")
      and accepts([line], first, first_name, published, proposed)
      and accepts([line], second, second_name, published, proposed) {
    wording.line(first) == wording.line(second)
  }
}

// A release that passes with no `, now` part still does, whatever the proposed types are called.
pub proof fn renaming_keeps_a_pass(
  published: Description,
  proposed: Description,
  renamed: Description,
  lines: [Line],
) {
  require identical(renamed, Description { ..proposed, type_names: renamed.type_names })
  claim if Wording(published, proposed) returns _
      and Wording(published, renamed) returns _
      and are_lines_distinct(published, proposed)
      and has_no_now_part(lines, published, proposed)
      and has_no_now_part(lines, published, renamed)
      and signs_off_all(published, proposed, lines) {
    signs_off_all(published, renamed, lines)
  }

  if Wording(published, proposed) returns wording
      and Wording(published, renamed) returns reworded
      and are_lines_distinct(published, proposed)
      and has_no_now_part(lines, published, proposed)
      and has_no_now_part(lines, published, renamed)
      and signs_off_all(published, proposed, lines) {
    prove every change: Change { reworded.short_line(change) == wording.short_line(change) }
    prove every name: Text {
      every change: Change {
        change.breaks(published, renamed, name) == change.breaks(published, proposed, name)
      }
    }

    prove every name: Text {
      every change: Change {
        if change.breaks(published, proposed, name) {
          has_short_line(lines, change, name, published, proposed)
        }
      }
    }

    prove every name: Text {
      every change: Change {
        if change.breaks(published, renamed, name) {
          has_short_line(lines, change, name, published, renamed)
        }
      }
    }
  }
}

spec fn are_lines_distinct(published: Description, proposed: Description) -> Bool {
  wording = Wording(published, proposed)
  every first: Change {
    every second: Change {
      if (any name: Text { first.breaks(published, proposed, name) })
          and (any name: Text { second.breaks(published, proposed, name) })
          and wording.line(first) == wording.line(second) {
        first == second
      }
    }
  }
}

// Whether the file has no change's full line, except where that's the same as its short line.
spec fn has_no_now_part(lines: [Line], published: Description, proposed: Description) -> Bool {
  wording = Wording(published, proposed)
  every name: Text {
    every change: Change {
      if change.breaks(published, proposed, name) and has_line(lines, name, wording.line(change)) {
        wording.line(change) == wording.short_line(change)
      }
    }
  }
}
