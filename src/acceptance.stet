// Gives the verdict on a release, apart from the changes that its team has accepted.
part acceptance_promises, acceptance_proofs

import ./accepted_file { Line }
import ./changes { Wording }
import ./description { Description }
import ./findings { Change, MaxPaths, change_of, fewest_paths }
import ./matching
import ./sign_off {
  accepts, has_line, has_plain, has_short_line, is_needed_in_full, is_signed_off, signs_off_all,
}
import ./subtraction { is_part_of }
import ./verdict { Damage, reports }

pub data Outcome {
  left: Map<Text, Damage>,      // The damage that isn't accepted, by operation.
  accepted_count: Size = 0,     // How many operations have something accepted.
  stale_lines: List<Int> = [],  // The numbers of the lines that accept nothing.
}

pub fn check(
  published: Description,
  proposed: Description,
  max_paths: MaxPaths,
  lines: [Line],
) -> Outcome {
  claim result.left.is_empty() == signs_off_all(published, proposed, lines)
  claim every name: Text {
    result.left.has(name) == not is_signed_off(published, proposed, name, lines)
  }

  claim every name: Text {
    every change: Change {
      reports(result.left, name, change)
        == (change.breaks(published, proposed, name)
          and not accepts(lines, change, name, published, proposed))
    }
  }

  claim every name, rest in result.left {
    if verdict.check(published, proposed, max_paths) returns plain {
      plain.get(name) is some(damage) and is_part_of(rest, damage)
    }
  }

  // Lines don't depend on paths, and only the findings that are left will show any.
  affected = verdict.check(published, proposed, fewest_paths)
  matches = matching.match_lines(lines, affected, published, proposed)
  var left = subtraction.without(affected, matches.accepted)
  if max_paths > fewest_paths and not left.is_empty() {
    left = verdict.check_within(verdict.scope_of(left), published, proposed, max_paths)
  }

  proof left_is_as_reported(left, published, proposed, max_paths, lines)
  Outcome {
    left,
    accepted_count: matches.accepted.size,
    stale_lines: lines.filter(line => not matches.used.has(line.text)).map(line => line.number),
  }
}
