// Why a Matcher's sets give the same answers as the rule.
part of matching

// Whether these are all changes in the verdict, with the right lines.
spec fn are_worded(
  worded: Map<Change, Worded>,
  affected: Map<Text, Damage>,
  wording: Wording,
) -> Bool {
  every change, both in worded {
    both.full == wording.line(change)
      and both.short == wording.short_line(change)
      and any name: Text { reports(affected, name, change) }
  }
}

spec fn relies_on(
  name: Text,
  text: Text,
  written: Set<Text>,
  affected: Map<Text, Damage>,
  worded: Map<Change, Worded>,
) -> Bool {
  written.has(text) and not is_written_in(written, name, text) and any change: Change {
    reports(affected, name, change) and worded.get(change) is some(both) and both.full == text
  }
}

spec fn is_written_in(written: Set<Text>, name: Text, text: Text) -> Bool {
  any line in written { line == "only in {report.spelled(name)}: {text}" }
}

spec fn are_shared(shared: Set<Text>, all: [Change], worded: Map<Change, Worded>) -> Bool {
  (every change in all { worded.has(change) }) and every change in all {
    shared.has(worded[change].short) == any other in all {
      other != change and worded[other].short == worded[change].short
    }
  }
}

spec fn Matcher.is_for(self, lines: [Line], published: Description, proposed: Description) -> Bool {
  wording = Wording(published, proposed)
  (every text: Text { @written.has(text) == has_plain(lines, text) })
    and (every name: Text {
      every text: Text {
        is_written_in(@written, name, text) == has_only_in(lines, name, text)
      }
    })
    and (every text: Text {
      @needed.has(text) == is_needed_in_full(lines, text, published, proposed)
    })
    and (every change: Change {
      @worded.has(change) == any name: Text { change.breaks(published, proposed, name) }
    })
    and (every change, both in @worded {
      both.full == wording.line(change) and both.short == wording.short_line(change)
    })
    and are_shared(@shared, @worded.keys(), @worded)
}

spec fn Matcher.accepts(self, change: Change, name: Text, shared_here: Set<Text>) -> Bool {
  both = @worded.get(change) else return false
  @written.has(both.full)
    or is_written_in(@written, name, both.full)
    or (not @needed.has(both.short)
      and ((is_written_in(@written, name, both.short) and not shared_here.has(both.short))
        or (@written.has(both.short) and not @shared.has(both.short))))
}

proof fn matcher_follows_rule(
  matcher: Matcher,
  change: Change,
  name: Text,
  all: [Change],
  shared_here: Set<Text>,
  lines: [Line],
  published: Description,
  proposed: Description,
) {
  require matcher.is_for(lines, published, proposed),
    every other: Change { all.has(other) == other.breaks(published, proposed, name) },
    are_shared(shared_here, all, matcher.worded),
    all.has(change)
  claim matcher.accepts(change, name, shared_here)
    == accepts(lines, change, name, published, proposed)

  short = matcher.worded[change].short
  prove shared_here.has(short) == not is_alone_in(name, change, published, proposed)
  prove matcher.shared.has(short)
    == not every other: Text { is_alone_in(other, change, published, proposed) }
}
