// What a file of accepted changes can be relied on to do, and some terms for the other proofs.
part of acceptance

// A file of lines from the list makes a release pass just if it has them all.
pub proof fn whole_list_is_needed(
  published: Description,
  proposed: Description,
  max_paths: MaxPaths,
  lines: [Line],
) {
  claim if Wording(published, proposed) returns wording
      and verdict.check(published, proposed, fewest_paths) returns affected
      and changes.operations_by_line(affected, wording) returns listed
      and check(published, proposed, max_paths, lines) returns outcome
      and (every line in lines { listed.has(line.text) }) {
    outcome.left.is_empty() == every text, _ in listed {
      any line in lines { line.text == text }
    }
  }

  if Wording(published, proposed) returns wording
      and verdict.check(published, proposed, fewest_paths) returns affected
      and changes.operations_by_line(affected, wording) returns listed {
    prove every text, names in listed { changes.is_line_in(text, names[0], affected, wording) }
    prove every name: Text {
      every change: Change {
        if change.breaks(published, proposed, name) {
          changes.is_line_in(wording.line(change), name, affected, wording)
            and listed.has(wording.line(change))
        }
      }
    }

    if every line in lines { listed.has(line.text) } {
      prove every text: Text {
        if has_plain(lines, text) { is_needed_in_full(lines, text, published, proposed) }
      }

      prove every name: Text {
        every change: Change {
          if change.breaks(published, proposed, name) {
            accepts(lines, change, name, published, proposed)
              == has_plain(lines, wording.line(change))
          }
        }
      }
    }
  }
}

// A file with the full line of each change makes a release pass, whatever else it has.
pub proof fn full_lines_are_enough(
  published: Description,
  proposed: Description,
  max_paths: MaxPaths,
  lines: [Line],
) {
  claim if check(published, proposed, max_paths, lines) returns outcome
      and (every name: Text {
        every change: Change {
          if change.breaks(published, proposed, name) {
            has_line(lines, name, Wording(published, proposed).line(change))
          }
        }
      }) {
    outcome.left.is_empty()
  }
}

// A line that's signed for one change can't hide another, in any operation.
pub proof fn one_line_accepts_one_change(
  published: Description,
  proposed: Description,
  line: Line,
  first: Change,
  first_name: Text,
  second: Change,
  second_name: Text,
) {
  require first.breaks(published, proposed, first_name),
    second.breaks(published, proposed, second_name)
  claim if Wording(published, proposed) returns wording
      and not line.text.starts_with("only in ")
      and accepts([line], first, first_name, published, proposed)
      and accepts([line], second, second_name, published, proposed) {
    wording.line(first) == wording.line(second)
  }
}

// A release that passes with no `, now` part still does, whatever the proposed types are called.
pub proof fn renaming_keeps_a_pass(
  published: Description,
  proposed: Description,
  renamed: Description,
  lines: [Line],
) {
  require identical(renamed, Description { ..proposed, type_names: renamed.type_names })
  claim if Wording(published, proposed) returns _
      and Wording(published, renamed) returns _
      and are_lines_distinct(published, proposed)
      and has_no_now_part(lines, published, proposed)
      and has_no_now_part(lines, published, renamed)
      and signs_off_all(published, proposed, lines) {
    signs_off_all(published, renamed, lines)
  }

  if Wording(published, proposed) returns wording
      and Wording(published, renamed) returns reworded
      and are_lines_distinct(published, proposed)
      and has_no_now_part(lines, published, proposed)
      and has_no_now_part(lines, published, renamed)
      and signs_off_all(published, proposed, lines) {
    prove every change: Change { reworded.short_line(change) == wording.short_line(change) }
    prove every name: Text {
      every change: Change {
        change.breaks(published, renamed, name) == change.breaks(published, proposed, name)
      }
    }

    prove every name: Text {
      every change: Change {
        if change.breaks(published, proposed, name) {
          has_short_line(lines, change, name, published, proposed)
        }
      }
    }

    prove every name: Text {
      every change: Change {
        if change.breaks(published, renamed, name) {
          has_short_line(lines, change, name, published, renamed)
        }
      }
    }
  }
}

spec fn are_lines_distinct(published: Description, proposed: Description) -> Bool {
  wording = Wording(published, proposed)
  every first: Change {
    every second: Change {
      if (any name: Text { first.breaks(published, proposed, name) })
          and (any name: Text { second.breaks(published, proposed, name) })
          and wording.line(first) == wording.line(second) {
        first == second
      }
    }
  }
}

// Whether the file has no change's full line, except where that's the same as its short line.
spec fn has_no_now_part(lines: [Line], published: Description, proposed: Description) -> Bool {
  wording = Wording(published, proposed)
  every name: Text {
    every change: Change {
      if change.breaks(published, proposed, name) and has_line(lines, name, wording.line(change)) {
        wording.line(change) == wording.short_line(change)
      }
    }
  }
}

spec fn first_change(damage: Damage, name: Text) -> Change {
  if damage is :changed([first, ..]) { change_of(first) } else { :removal(name) }
}

spec fn is_among(accepted: Map<Text, Set<Change>>, name: Text, change: Change) -> Bool {
  accepted.get(name) is some(gone) and gone.has(change)
}

// Whether these are all changes in the verdict, with the right lines.
spec fn are_worded(
  worded: Map<Change, Lines>,
  affected: Map<Text, Damage>,
  wording: Wording,
) -> Bool {
  every change, both in worded {
    both.full == wording.line(change)
      and both.short == wording.short_line(change)
      and any name: Text { reports(affected, name, change) }
  }
}

spec fn relies_on(
  name: Text,
  text: Text,
  written: Set<Text>,
  affected: Map<Text, Damage>,
  worded: Map<Change, Lines>,
) -> Bool {
  written.has(text) and not is_written_in(written, name, text) and any change: Change {
    reports(affected, name, change) and worded.get(change) is some(both) and both.full == text
  }
}

spec fn is_written_in(written: Set<Text>, name: Text, text: Text) -> Bool {
  any line in written { line == "only in {report.spelled(name)}: {text}" }
}

spec fn are_shared(shared: Set<Text>, all: [Change], worded: Map<Change, Lines>) -> Bool {
  (every change in all { worded.has(change) }) and every change in all {
    shared.has(worded[change].short) == any other in all {
      other != change and worded[other].short == worded[change].short
    }
  }
}

spec fn Matcher.is_for(self, lines: [Line], published: Description, proposed: Description) -> Bool {
  wording = Wording(published, proposed)
  (every text: Text { @written.has(text) == has_plain(lines, text) })
    and (every name: Text {
      every text: Text {
        is_written_in(@written, name, text) == has_only_in(lines, name, text)
      }
    })
    and (every text: Text {
      @needed.has(text) == is_needed_in_full(lines, text, published, proposed)
    })
    and (every change: Change {
      @worded.has(change) == any name: Text { change.breaks(published, proposed, name) }
    })
    and (every change, both in @worded {
      both.full == wording.line(change) and both.short == wording.short_line(change)
    })
    and are_shared(@shared, @worded.keys(), @worded)
}

spec fn Matcher.accepts(self, change: Change, name: Text, shared_here: Set<Text>) -> Bool {
  both = @worded.get(change) else return false
  @written.has(both.full)
    or is_written_in(@written, name, both.full)
    or (not @needed.has(both.short)
      and ((is_written_in(@written, name, both.short) and not shared_here.has(both.short))
        or (@written.has(both.short) and not @shared.has(both.short))))
}

proof fn matcher_follows_rule(
  matcher: Matcher,
  change: Change,
  name: Text,
  all: [Change],
  shared_here: Set<Text>,
  lines: [Line],
  published: Description,
  proposed: Description,
) {
  require matcher.is_for(lines, published, proposed),
    every other: Change { all.has(other) == other.breaks(published, proposed, name) },
    are_shared(shared_here, all, matcher.worded),
    all.has(change)
  claim matcher.accepts(change, name, shared_here)
    == accepts(lines, change, name, published, proposed)

  short = matcher.worded[change].short
  prove shared_here.has(short) == not is_alone_in(name, change, published, proposed)
  prove matcher.shared.has(short)
    == not every other: Text { is_alone_in(other, change, published, proposed) }
}

// A change has just one finding in an operation, whichever others were worked out with it.
proof fn own_paths_make_a_part(
  rest: Damage,
  damage: Damage,
  published: Description,
  proposed: Description,
  name: Text,
  max_paths: MaxPaths,
) {
  require rest.has_own_paths(published, proposed, name, max_paths),
    damage.has_own_paths(published, proposed, name, max_paths)
  require rest is not :changed([])
  require every change: Change {
    if rest.has(name, change) { damage.has(name, change) }
  }

  claim is_part_of(rest, damage)

  prove damage.has(name, first_change(rest, name))

  if (rest, damage) is (:changed(kept), :changed(found)) {
    prove every finding in kept { damage.has(name, change_of(finding)) }
  }
}
