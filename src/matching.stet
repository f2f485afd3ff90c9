// Finds the changes that a file's lines accept, by the rule in sign_off.stet.
part matching_proofs

import ./accepted_file { Line }
import ./changes { Wording }
import ./description { Description }
import ./findings { Change }
import ./report
import ./sign_off { accepts, has_only_in, has_plain, is_alone_in, is_needed_in_full }
import ./verdict { Damage, reports }

// The changes that are accepted in each operation, and the lines that accept any.
pub data Matches { accepted: Map<Text, Set<Change>> = Map(), used: Set<Text> = Set() }

pub spec fn is_accepted(accepted: Map<Text, Set<Change>>, name: Text, change: Change) -> Bool {
  accepted.get(name) is some(gone) and gone.has(change)
}

pub fn match_lines(
  lines: [Line],
  affected: Map<Text, Damage>,
  published: Description,
  proposed: Description,
) -> Matches {
  proved require verdict.is_exact(affected, published, proposed)
  claim every name: Text {
    every change: Change {
      is_accepted(result.accepted, name, change)
        == (reports(affected, name, change) and accepts(lines, change, name, published, proposed))
    }
  }

  matcher = Matcher(lines, affected, published, proposed)
  var matches = Matches {}
  for name, damage in affected {
    invariant every done: Text {
      every change: Change {
        is_accepted(matches.accepted, done, change)
          == (not _rest.has(done)
            and reports(affected, done, change)
            and accepts(lines, change, done, published, proposed))
      }
    }

    var gone = Set<Change>()
    all = damage.changes(name)
    prove every change: Change { all.has(change) == change.breaks(published, proposed, name) }
    shared_here = shared_short_lines(all, matcher.worded)
    for at, change in all {
      invariant every done: Change {
        gone.has(done) == (all[..at].has(done) and accepts(lines, done, name, published, proposed))
      }

      used = matcher.lines_that_accept(change, name, shared_here)
      proof matcher_follows_rule(
        matcher, change, name, all, shared_here, lines, published, proposed,
      )
      if not used.is_empty() { gone.add(change) }
      matches.used.extend(used)
    }

    if not gone.is_empty() { matches.accepted[name] = gone }
  }

  matches
}

// What has to be known of the whole file and the whole release, to match any one change.
type Matcher {
  written: Set<Text>,
  worded: Map<Change, Worded>,
  shared: Set<Text>,  // The short lines that fit several changes.
  needed: Set<Text>,  // The lines that are needed as full ones, and so aren't read as short ones.
}

// The two lines that could accept a change.
type Worded { full: Text, short: Text }

fn Matcher.new(
  lines: [Line],
  affected: Map<Text, Damage>,
  published: Description,
  proposed: Description,
) -> Matcher {
  proved require verdict.is_exact(affected, published, proposed)
  claim result.is_for(lines, published, proposed)

  written = Set.of(lines.map(line => copy line.text))
  prove every text: Text { written.has(text) == has_plain(lines, text) }
  prove every name: Text {
    every text: Text {
      is_written_in(written, name, text) == has_only_in(lines, name, text)
    }
  }

  worded = word_changes(affected, Wording(published, proposed))
  shared = shared_short_lines(worded.keys(), worded)
  needed = needed_in_full(written, affected, worded)
  prove every text: Text {
    needed.has(text) == is_needed_in_full(lines, text, published, proposed)
  }

  Matcher { written, worded, shared, needed }
}

// `shared_here` has the short lines that fit several changes in this operation.
fn Matcher.lines_that_accept(
  self,
  change: Change,
  operation: Text,
  shared_here: Set<Text>,
) -> List<Text> {
  claim result.is_empty() == not @accepts(change, operation, shared_here)

  Worded { full, short } = @worded[change]
  var fitting: List<Text> = [only_in(operation, full), full]
  if not @needed.has(short) {
    if not shared_here.has(short) { fitting.push(only_in(operation, short)) }
    if not @shared.has(short) { fitting.push(short) }
  }

  fitting.retain(line => @written.has(line))
  fitting
}

fn only_in(operation: Text, line: Text) -> Text { "only in {report.spelled(operation)}: {line}" }

// Words each change once, however many operations it breaks.
fn word_changes(affected: Map<Text, Damage>, wording: Wording) -> Map<Change, Worded> {
  claim every name: Text {
    every change: Change {
      if reports(affected, name, change) { result.has(change) }
    }
  }

  claim are_worded(result, affected, wording)

  var worded = Map<Change, Worded>()
  for name, damage in affected {
    invariant every done: Text {
      every change: Change {
        if not _rest.has(done) and reports(affected, done, change) { worded.has(change) }
      }
    }

    spec before = worded
    all = damage.changes(name)
    for at, change in all {
      invariant every done: Change {
        if before.has(done) or all[..at].has(done) { worded.has(done) }
      }

      if not worded.has(change) {
        worded[change] = Worded { full: wording.line(change), short: wording.short_line(change) }
      }
    }
  }

  worded
}

// Returns the short lines that fit more than one of these changes. Such a line doesn't say which
// was intended, so it would let one change hide another.
fn shared_short_lines(all: [Change], worded: Map<Change, Worded>) -> Set<Text> {
  proved require every change in all { worded.has(change) }
  claim are_shared(result, all, worded)

  var first = Map<Text, Change>(), shared = Set<Text>()
  for at, change in all {
    invariant every text, one in first { all.has(one) and worded[one].short == text }
    invariant every done in all[..at] {
      first.get(worded[done].short) is some(one) and (one == done or shared.has(worded[done].short))
    }

    invariant every text in shared {
      first.get(text) is some(one)
        and any other in all { other != one and worded[other].short == text }
    }

    short = worded[change].short
    if first.get_or_insert(short, change) != change { shared.add(short) }
  }

  shared
}

// Returns the full lines that some operation relies on, since it has no `only in` copy of them.
fn needed_in_full(
  written: Set<Text>,
  affected: Map<Text, Damage>,
  worded: Map<Change, Worded>,
) -> Set<Text> {
  claim every text: Text {
    result.has(text) == any name: Text { relies_on(name, text, written, affected, worded) }
  }

  var needed = Set<Text>()
  for name, damage in affected {
    invariant every text in needed {
      any done: Text { relies_on(done, text, written, affected, worded) }
    }

    invariant every done: Text {
      every text: Text {
        if not _rest.has(done) and relies_on(done, text, written, affected, worded) {
          needed.has(text)
        }
      }
    }

    spec before = needed
    all = damage.changes(name)
    for at, change in all {
      invariant every text in needed {
        before.has(text) or relies_on(name, text, written, affected, worded)
      }

      invariant every text in before { needed.has(text) }
      invariant every done in all[..at] {
        if worded.get(done) is some(both)
            and written.has(both.full)
            and not is_written_in(written, name, both.full) {
          needed.has(both.full)
        }
      }

      prove reports(affected, name, change)
      full = worded[change].full
      if written.has(full) and not written.has(only_in(name, full)) { needed.add(full) }
    }
  }

  needed
}
