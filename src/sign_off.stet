// The rule for which changes a file's lines accept. It's only for claims: matching.stet is the code
// that's proved to follow it.
import ./accepted_file { Line }
import ./changes { Wording }
import ./description { Description }
import ./findings { Change }
import ./report

pub spec fn has_plain(lines: [Line], text: Text) -> Bool {
  any line in lines { line.text == text }
}

pub spec fn has_only_in(lines: [Line], operation: Text, text: Text) -> Bool {
  any line in lines { line.text == "only in {report.spelled(operation)}: {text}" }
}

// Whether one of the lines is this text, and applies to this operation.
pub spec fn has_line(lines: [Line], operation: Text, text: Text) -> Bool {
  has_plain(lines, text) or has_only_in(lines, operation, text)
}

// Whether the change's short line fits no other change that breaks this operation.
pub spec fn is_alone_in(
  operation: Text,
  change: Change,
  published: Description,
  proposed: Description,
) -> Bool {
  wording = Wording(published, proposed)
  every other: Change {
    if other.breaks(published, proposed, operation) and other != change {
      wording.short_line(other) != wording.short_line(change)
    }
  }
}

// Whether the text is the full line of a change, which some operation has only without `only in`.
pub spec fn is_needed_in_full(
  lines: [Line],
  text: Text,
  published: Description,
  proposed: Description,
) -> Bool {
  has_plain(lines, text) and any name: Text {
    any change: Change {
      change.breaks(published, proposed, name)
        and Wording(published, proposed).line(change) == text
        and not has_only_in(lines, name, text)
    }
  }
}

// Whether the change's short line applies to this operation, and fits no other change in any
// operation that it applies to.
pub spec fn has_short_line(
  lines: [Line],
  change: Change,
  operation: Text,
  published: Description,
  proposed: Description,
) -> Bool {
  short = Wording(published, proposed).short_line(change)
  (has_only_in(lines, operation, short) and is_alone_in(operation, change, published, proposed))
    or (has_plain(lines, short)
      and every name: Text { is_alone_in(name, change, published, proposed) })
}

// Whether one of the lines is for exactly this change and direction, and applies to this operation.
pub spec fn accepts(
  lines: [Line],
  change: Change,
  operation: Text,
  published: Description,
  proposed: Description,
) -> Bool {
  wording = Wording(published, proposed)
  has_line(lines, operation, wording.line(change))
    or (has_short_line(lines, change, operation, published, proposed)
      and not is_needed_in_full(lines, wording.short_line(change), published, proposed))
}

// Whether each change that breaks the operation, at any depth, has a line that accepts it there.
pub spec fn is_signed_off(
  published: Description,
  proposed: Description,
  name: Text,
  lines: [Line],
) -> Bool {
  every change: Change {
    if change.breaks(published, proposed, name) {
      accepts(lines, change, name, published, proposed)
    }
  }
}

pub spec fn signs_off_all(published: Description, proposed: Description, lines: [Line]) -> Bool {
  every name: Text { is_signed_off(published, proposed, name, lines) }
}
