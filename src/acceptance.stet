// Takes the changes that a team has accepted out of a verdict. A file's lines are never parsed:
// each is only compared with the lines that would accept a real change, so a slip can't accept
// another.
part acceptance_proofs

import ./changes { Wording }
import ./description { Description }
import ./findings { MaxPaths }
import ./report
import ./verdict { Change, Damage, change_of, reports }

pub data Line { number: Int, text: Text }

pub data Outcome {
  left: Map<Text, Damage>,      // The damage that isn't accepted, by operation.
  accepted_count: Size = 0,     // How many operations have something accepted.
  stale_lines: List<Int> = [],  // The numbers of the lines that accept nothing.
}

const margin = ascii_set(" \t")

// Returns the lines that aren't blank or comments.
pub fn read(contents: Str) -> List<Line> {
  var lines = List<Line>()
  for at, written in contents.lines() {
    text = written.trim_chars(margin)
    if not text.is_empty() and not text.starts_with("#") {
      lines.push(Line { number: at + 1, text })
    }
  }

  lines
}

// Whether one of the lines is for exactly this change and direction, and applies to this operation.
pub spec fn accepts(lines: [Line], change: Change, operation: Text, wording: Wording) -> Bool {
  any line in lines {
    line.text == wording.line(change)
      or line.text == "only in {report.spelled(operation)}: {wording.line(change)}"
  }
}

// Whether each change that breaks the operation, at any depth, has a line that accepts it there.
pub spec fn is_signed_off(
  published: Description,
  proposed: Description,
  name: Text,
  lines: [Line],
) -> Bool {
  every change: Change {
    if change.breaks(published, proposed, name) {
      accepts(lines, change, name, Wording(published, proposed))
    }
  }
}

pub spec fn signs_off_all(published: Description, proposed: Description, lines: [Line]) -> Bool {
  every name: Text { is_signed_off(published, proposed, name, lines) }
}

// Whether `rest` has just the findings that `damage` has for some of its changes, unaltered.
pub spec fn is_part_of(rest: Damage, damage: Damage) -> Bool {
  (:changed(kept), :changed(found)) = (rest, damage) else return rest == damage
  (every finding in kept { found.has(finding) }) and every finding in found {
    kept.has(finding) or every other in kept { change_of(other) != change_of(finding) }
  }
}

pub fn check(
  published: Description,
  proposed: Description,
  max_paths: MaxPaths,
  lines: [Line],
) -> Outcome {
  claim result.left.is_empty() == signs_off_all(published, proposed, lines)
  claim every name: Text {
    result.left.has(name) == not is_signed_off(published, proposed, name, lines)
  }

  claim every name: Text {
    every change: Change {
      reports(result.left, name, change)
        == (change.breaks(published, proposed, name)
          and not accepts(lines, change, name, Wording(published, proposed)))
    }
  }

  claim every name, rest in result.left {
    verdict.check(published, proposed, max_paths).get(name) is some(damage)
      and is_part_of(rest, damage)
  }

  affected = verdict.check(published, proposed, max_paths)
  wording = Wording(published, proposed)
  matches = match_lines(lines, affected, wording)
  left = without(affected, matches.accepted)
  prove every name: Text {
    every change: Change {
      reports(left, name, change)
        == (change.breaks(published, proposed, name) and not accepts(lines, change, name, wording))
    }
  }

  prove every name, damage in left { reports(left, name, first_change(damage, name)) }
  Outcome {
    left,
    accepted_count: matches.accepted.size,
    stale_lines: lines.filter(line => not matches.used.has(line.text)).map(line => line.number),
  }
}

// The changes that are accepted in each operation, and the lines that accept any.
type Matches { accepted: Map<Text, Set<Change>> = Map(), used: Set<Text> = Set() }

fn match_lines(lines: [Line], affected: Map<Text, Damage>, wording: Wording) -> Matches {
  claim every name: Text {
    every change: Change {
      is_among(result.accepted, name, change)
        == (reports(affected, name, change) and accepts(lines, change, name, wording))
    }
  }

  written = Set.of(lines.map(line => copy line.text))
  worded = word_changes(affected, wording)
  shared = shared_short_lines(worded.keys(), worded)
  needed = needed_in_full(written, affected, worded)
  var matches = Matches {}
  for name, damage in affected {
    invariant every done: Text {
      every change: Change {
        is_among(matches.accepted, done, change)
          == (not _rest.has(done)
            and reports(affected, done, change)
            and accepts(lines, change, done, wording))
      }
    }

    var gone = Set<Change>()
    all = damage.changes(name)
    shared_here = shared_short_lines(all, worded)
    for at, change in all {
      invariant every done: Change {
        gone.has(done) == (all[..at].has(done) and accepts(lines, done, name, wording))
      }

      Lines { full, short } = worded[change]
      var used: List<Text> = [only_in(name, full), full]
      if not needed.has(short) {
        if not shared_here.has(short) { used.push(only_in(name, short)) }
        if not shared.has(short) { used.push(short) }
      }

      used.retain(line => written.has(line))
      if not used.is_empty() { gone.add(change) }
      matches.used.extend(used)
    }

    if not gone.is_empty() { matches.accepted[name] = gone }
  }

  matches
}

fn only_in(operation: Text, line: Text) -> Text { "only in {report.spelled(operation)}: {line}" }

type Lines { full: Text, short: Text }

// Words each change once, however many operations it breaks.
fn word_changes(affected: Map<Text, Damage>, wording: Wording) -> Map<Change, Lines> {
  var worded = Map<Change, Lines>()
  for name, damage in affected {
    for change in damage.changes(name) {
      if not worded.has(change) {
        worded[change] = Lines { full: wording.line(change), short: wording.short_line(change) }
      }
    }
  }

  worded
}

// Returns the short lines that fit more than one of these changes. Such a line doesn't say which
// was intended, so it would let one change hide another.
fn shared_short_lines(all: [Change], worded: Map<Change, Lines>) -> Set<Text> {
  var first = Map<Text, Change>(), shared = Set<Text>()
  for change in all {
    short = worded[change].short
    if first.get_or_insert(short, change) != change { shared.add(short) }
  }

  shared
}

// Returns the full lines that some operation relies on, since it has no `only in` copy of them.
fn needed_in_full(
  written: Set<Text>,
  affected: Map<Text, Damage>,
  worded: Map<Change, Lines>,
) -> Set<Text> {
  var needed = Set<Text>()
  for name, damage in affected {
    for change in damage.changes(name) {
      full = worded[change].full
      if written.has(full) and not written.has(only_in(name, full)) { needed.add(full) }
    }
  }

  needed
}

fn without(
  take affected: Map<Text, Damage>,
  accepted: Map<Text, Set<Change>>,
) -> Map<Text, Damage> {
  claim every name: Text {
    every change: Change {
      reports(result, name, change)
        == (reports(old affected, name, change) and not is_among(accepted, name, change))
    }
  }

  claim every _, damage in result { damage is not :changed([]) }
  claim every name, rest in result {
    (old affected).get(name) is some(damage) and is_part_of(rest, damage)
  }

  var left = Map<Text, Damage>()
  names = affected.keys()
  for at, name in names {
    invariant every later in names[at..] { affected.get(later) == (old affected).get(later) }
    invariant every done: Text {
      every change: Change {
        reports(left, done, change)
          == (names[..at].has(done)
            and reports(old affected, done, change)
            and not is_among(accepted, done, change))
      }
    }

    damage = affected.swap_remove(name) else panic("it's one of the keys")
    if remainder(damage, name, accepted.get(name) else Set()) is some(rest) { left[name] = rest }
  }

  left
}

fn remainder(take damage: Damage, name: Text, gone: Set<Change>) -> Damage? {
  claim every change: Change {
    (result is some(rest) and rest.has(name, change))
      == ((old damage).has(name, change) and not gone.has(change))
  }

  claim result is not some(:changed([]))
  claim if result is some(rest) { is_part_of(rest, old damage) }

  match take damage {
    :removed => if gone.has(:removal(name)) { none } else { :removed }
    :changed(found) => {
      var rest = found
      rest.retain(finding => not gone.has(change_of(finding)))
      if rest.is_empty() { none } else { :changed(rest) }
    }
  }
}
