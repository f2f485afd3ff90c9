// Takes the changes that a team has accepted out of a verdict. A file's lines are never parsed:
// each is only compared with the lines that would accept a real change, so a slip can't accept
// another.
part acceptance_proofs

import ./changes { Wording }
import ./description { Description }
import ./findings { Change, MaxPaths, change_of, fewest_paths }
import ./report
import ./verdict { Damage, reports }

pub data Line { number: Int, text: Text }

pub data Outcome {
  left: Map<Text, Damage>,      // The damage that isn't accepted, by operation.
  accepted_count: Size = 0,     // How many operations have something accepted.
  stale_lines: List<Int> = [],  // The numbers of the lines that accept nothing.
}

const margin = ascii_set(" \t")

// Returns the lines that aren't blank or comments.
pub fn read(contents: Str) -> List<Line> {
  var lines = List<Line>()
  for at, written in contents.lines() {
    text = written.trim_chars(margin)
    if not text.is_empty() and not text.starts_with("#") {
      lines.push(Line { number: at + 1, text })
    }
  }

  lines
}

pub spec fn has_plain(lines: [Line], text: Text) -> Bool {
  any line in lines { line.text == text }
}

pub spec fn has_only_in(lines: [Line], operation: Text, text: Text) -> Bool {
  any line in lines { line.text == "only in {report.spelled(operation)}: {text}" }
}

// Whether one of the lines is this text, and applies to this operation.
pub spec fn has_line(lines: [Line], operation: Text, text: Text) -> Bool {
  has_plain(lines, text) or has_only_in(lines, operation, text)
}

// Whether the change's short line fits no other change that breaks this operation.
pub spec fn is_alone_in(
  operation: Text,
  change: Change,
  published: Description,
  proposed: Description,
) -> Bool {
  wording = Wording(published, proposed)
  every other: Change {
    if other.breaks(published, proposed, operation) and other != change {
      wording.short_line(other) != wording.short_line(change)
    }
  }
}

// Whether the text is the full line of a change, which some operation has only without `only in`.
pub spec fn is_needed_in_full(
  lines: [Line],
  text: Text,
  published: Description,
  proposed: Description,
) -> Bool {
  has_plain(lines, text) and any name: Text {
    any change: Change {
      change.breaks(published, proposed, name)
        and Wording(published, proposed).line(change) == text
        and not has_only_in(lines, name, text)
    }
  }
}

// Whether the change's short line applies to this operation, and fits no other change in any
// operation that it applies to.
pub spec fn has_short_line(
  lines: [Line],
  change: Change,
  operation: Text,
  published: Description,
  proposed: Description,
) -> Bool {
  short = Wording(published, proposed).short_line(change)
  (has_only_in(lines, operation, short) and is_alone_in(operation, change, published, proposed))
    or (has_plain(lines, short)
      and every name: Text { is_alone_in(name, change, published, proposed) })
}

// Whether one of the lines is for exactly this change and direction, and applies to this operation.
pub spec fn accepts(
  lines: [Line],
  change: Change,
  operation: Text,
  published: Description,
  proposed: Description,
) -> Bool {
  wording = Wording(published, proposed)
  has_line(lines, operation, wording.line(change))
    or (has_short_line(lines, change, operation, published, proposed)
      and not is_needed_in_full(lines, wording.short_line(change), published, proposed))
}

// Whether each change that breaks the operation, at any depth, has a line that accepts it there.
pub spec fn is_signed_off(
  published: Description,
  proposed: Description,
  name: Text,
  lines: [Line],
) -> Bool {
  every change: Change {
    if change.breaks(published, proposed, name) {
      accepts(lines, change, name, published, proposed)
    }
  }
}

pub spec fn signs_off_all(published: Description, proposed: Description, lines: [Line]) -> Bool {
  every name: Text { is_signed_off(published, proposed, name, lines) }
}

// Whether `rest` has just the findings that `damage` has for some of its changes, unaltered.
pub spec fn is_part_of(rest: Damage, damage: Damage) -> Bool {
  (:changed(kept), :changed(found)) = (rest, damage) else return rest == damage
  (every finding in kept { found.has(finding) }) and every finding in found {
    kept.has(finding) or every other in kept { change_of(other) != change_of(finding) }
  }
}

pub fn check(
  published: Description,
  proposed: Description,
  max_paths: MaxPaths,
  lines: [Line],
) -> Outcome {
  claim result.left.is_empty() == signs_off_all(published, proposed, lines)
  claim every name: Text {
    result.left.has(name) == not is_signed_off(published, proposed, name, lines)
  }

  claim every name: Text {
    every change: Change {
      reports(result.left, name, change)
        == (change.breaks(published, proposed, name)
          and not accepts(lines, change, name, published, proposed))
    }
  }

  claim every name, rest in result.left {
    if verdict.check(published, proposed, max_paths) returns plain {
      plain.get(name) is some(damage) and is_part_of(rest, damage)
    }
  }

  // Lines don't depend on paths, and only the findings that are left will show any.
  affected = verdict.check(published, proposed, fewest_paths)
  matches = match_lines(lines, affected, published, proposed)
  var left = without(affected, matches.accepted)
  if max_paths > fewest_paths and not left.is_empty() {
    left = verdict.check_within(verdict.scope_of(left), published, proposed, max_paths)
  }

  prove every name: Text {
    every change: Change {
      reports(left, name, change)
        == (change.breaks(published, proposed, name)
          and not accepts(lines, change, name, published, proposed))
    }
  }

  prove every name, damage in left { reports(left, name, first_change(damage, name)) }
  prove every name, rest in left { rest.has_own_paths(published, proposed, name, max_paths) }

  prove every name, rest in left {
    if verdict.check(published, proposed, max_paths) returns plain {
      plain.get(name) is some(damage) and is_part_of(rest, damage)
    }
  } by {
    if verdict.check(published, proposed, max_paths) returns plain {
      prove reports(plain, name, first_change(rest, name))
      prove every change: Change {
        if reports(left, name, change) { reports(plain, name, change) }
      }

      own_paths_make_a_part(rest, plain[name], published, proposed, name, max_paths)
    }
  }

  Outcome {
    left,
    accepted_count: matches.accepted.size,
    stale_lines: lines.filter(line => not matches.used.has(line.text)).map(line => line.number),
  }
}

// The changes that are accepted in each operation, and the lines that accept any.
type Matches { accepted: Map<Text, Set<Change>> = Map(), used: Set<Text> = Set() }

fn match_lines(
  lines: [Line],
  affected: Map<Text, Damage>,
  published: Description,
  proposed: Description,
) -> Matches {
  proved require verdict.is_exact(affected, published, proposed)
  claim every name: Text {
    every change: Change {
      is_among(result.accepted, name, change)
        == (reports(affected, name, change) and accepts(lines, change, name, published, proposed))
    }
  }

  matcher = Matcher(lines, affected, published, proposed)
  var matches = Matches {}
  for name, damage in affected {
    invariant every done: Text {
      every change: Change {
        is_among(matches.accepted, done, change)
          == (not _rest.has(done)
            and reports(affected, done, change)
            and accepts(lines, change, done, published, proposed))
      }
    }

    var gone = Set<Change>()
    all = damage.changes(name)
    prove every change: Change { all.has(change) == change.breaks(published, proposed, name) }
    shared_here = shared_short_lines(all, matcher.worded)
    for at, change in all {
      invariant every done: Change {
        gone.has(done) == (all[..at].has(done) and accepts(lines, done, name, published, proposed))
      }

      used = matcher.lines_that_accept(change, name, shared_here)
      proof matcher_follows_rule(
        matcher, change, name, all, shared_here, lines, published, proposed,
      )
      if not used.is_empty() { gone.add(change) }
      matches.used.extend(used)
    }

    if not gone.is_empty() { matches.accepted[name] = gone }
  }

  matches
}

// What has to be known of the whole file and the whole release, to match any one change.
type Matcher {
  written: Set<Text>,
  worded: Map<Change, Lines>,
  shared: Set<Text>,  // The short lines that fit several changes.
  needed: Set<Text>,  // The lines that are needed as full ones, and so aren't read as short ones.
}

type Lines { full: Text, short: Text }

fn Matcher.new(
  lines: [Line],
  affected: Map<Text, Damage>,
  published: Description,
  proposed: Description,
) -> Matcher {
  proved require verdict.is_exact(affected, published, proposed)
  claim result.is_for(lines, published, proposed)

  written = Set.of(lines.map(line => copy line.text))
  prove every text: Text { written.has(text) == has_plain(lines, text) }
  prove every name: Text {
    every text: Text {
      is_written_in(written, name, text) == has_only_in(lines, name, text)
    }
  }

  worded = word_changes(affected, Wording(published, proposed))
  shared = shared_short_lines(worded.keys(), worded)
  needed = needed_in_full(written, affected, worded)
  prove every text: Text {
    needed.has(text) == is_needed_in_full(lines, text, published, proposed)
  }

  Matcher { written, worded, shared, needed }
}

// `shared_here` has the short lines that fit several changes in this operation.
fn Matcher.lines_that_accept(
  self,
  change: Change,
  operation: Text,
  shared_here: Set<Text>,
) -> List<Text> {
  claim result.is_empty() == not @accepts(change, operation, shared_here)

  Lines { full, short } = @worded[change]
  var fitting: List<Text> = [only_in(operation, full), full]
  if not @needed.has(short) {
    if not shared_here.has(short) { fitting.push(only_in(operation, short)) }
    if not @shared.has(short) { fitting.push(short) }
  }

  fitting.retain(line => @written.has(line))
  fitting
}

fn only_in(operation: Text, line: Text) -> Text { "only in {report.spelled(operation)}: {line}" }

// Words each change once, however many operations it breaks.
fn word_changes(affected: Map<Text, Damage>, wording: Wording) -> Map<Change, Lines> {
  claim every name: Text {
    every change: Change {
      if reports(affected, name, change) { result.has(change) }
    }
  }

  claim are_worded(result, affected, wording)

  var worded = Map<Change, Lines>()
  for name, damage in affected {
    invariant every done: Text {
      every change: Change {
        if not _rest.has(done) and reports(affected, done, change) { worded.has(change) }
      }
    }

    spec before = worded
    all = damage.changes(name)
    for at, change in all {
      invariant every done: Change {
        if before.has(done) or all[..at].has(done) { worded.has(done) }
      }

      if not worded.has(change) {
        worded[change] = Lines { full: wording.line(change), short: wording.short_line(change) }
      }
    }
  }

  worded
}

// Returns the short lines that fit more than one of these changes. Such a line doesn't say which
// was intended, so it would let one change hide another.
fn shared_short_lines(all: [Change], worded: Map<Change, Lines>) -> Set<Text> {
  proved require every change in all { worded.has(change) }
  claim are_shared(result, all, worded)

  var first = Map<Text, Change>(), shared = Set<Text>()
  for at, change in all {
    invariant every text, one in first { all.has(one) and worded[one].short == text }
    invariant every done in all[..at] {
      first.get(worded[done].short) is some(one) and (one == done or shared.has(worded[done].short))
    }

    invariant every text in shared {
      first.get(text) is some(one)
        and any other in all { other != one and worded[other].short == text }
    }

    short = worded[change].short
    if first.get_or_insert(short, change) != change { shared.add(short) }
  }

  shared
}

// Returns the full lines that some operation relies on, since it has no `only in` copy of them.
fn needed_in_full(
  written: Set<Text>,
  affected: Map<Text, Damage>,
  worded: Map<Change, Lines>,
) -> Set<Text> {
  claim every text: Text {
    result.has(text) == any name: Text { relies_on(name, text, written, affected, worded) }
  }

  var needed = Set<Text>()
  for name, damage in affected {
    invariant every text in needed {
      any done: Text { relies_on(done, text, written, affected, worded) }
    }

    invariant every done: Text {
      every text: Text {
        if not _rest.has(done) and relies_on(done, text, written, affected, worded) {
          needed.has(text)
        }
      }
    }

    spec before = needed
    all = damage.changes(name)
    for at, change in all {
      invariant every text in needed {
        before.has(text) or relies_on(name, text, written, affected, worded)
      }

      invariant every text in before { needed.has(text) }
      invariant every done in all[..at] {
        if worded.get(done) is some(both)
            and written.has(both.full)
            and not is_written_in(written, name, both.full) {
          needed.has(both.full)
        }
      }

      prove reports(affected, name, change)
      full = worded[change].full
      if written.has(full) and not written.has(only_in(name, full)) { needed.add(full) }
    }
  }

  needed
}

fn without(
  take affected: Map<Text, Damage>,
  accepted: Map<Text, Set<Change>>,
) -> Map<Text, Damage> {
  claim every name: Text {
    every change: Change {
      reports(result, name, change)
        == (reports(old affected, name, change) and not is_among(accepted, name, change))
    }
  }

  claim every _, damage in result { damage is not :changed([]) }
  claim every name, rest in result {
    (old affected).get(name) is some(damage) and is_part_of(rest, damage)
  }

  var left = Map<Text, Damage>()
  names = affected.keys()
  for at, name in names {
    invariant every later in names[at..] { affected.get(later) == (old affected).get(later) }
    invariant every done: Text {
      every change: Change {
        reports(left, done, change)
          == (names[..at].has(done)
            and reports(old affected, done, change)
            and not is_among(accepted, done, change))
      }
    }

    damage = affected.swap_remove(name) else panic("it's one of the keys")
    if remainder(damage, name, accepted.get(name) else Set()) is some(rest) { left[name] = rest }
  }

  left
}

fn remainder(take damage: Damage, name: Text, gone: Set<Change>) -> Damage? {
  claim every change: Change {
    (result is some(rest) and rest.has(name, change))
      == ((old damage).has(name, change) and not gone.has(change))
  }

  claim result is not some(:changed([]))
  claim if result is some(rest) { is_part_of(rest, old damage) }

  match take damage {
    :removed => if gone.has(:removal(name)) { none } else { :removed }
    :changed(found) => {
      var rest = found
      rest.retain(finding => not gone.has(change_of(finding)))
      if rest.is_empty() { none } else { :changed(rest) }
    }
  }
}
