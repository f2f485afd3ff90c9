// Why what's left is just as the plain report gives it.
part of acceptance

spec fn first_change(damage: Damage, name: Text) -> Change {
  if damage is :changed([first, ..]) { change_of(first) } else { :removal(name) }
}

proof fn left_is_as_reported(
  left: Map<Text, Damage>,
  published: Description,
  proposed: Description,
  max_paths: MaxPaths,
  lines: [Line],
) {
  require every name: Text {
    every change: Change {
      reports(left, name, change)
        == (change.breaks(published, proposed, name)
          and not accepts(lines, change, name, published, proposed))
    }
  }

  require every _, rest in left { rest is not :changed([]) }
  require every name, rest in left { rest.has_own_paths(published, proposed, name, max_paths) }
  claim every name: Text {
    left.has(name) == not is_signed_off(published, proposed, name, lines)
  }

  claim every name, rest in left {
    if verdict.check(published, proposed, max_paths) returns plain {
      plain.get(name) is some(damage) and is_part_of(rest, damage)
    }
  } by {
    if verdict.check(published, proposed, max_paths) returns plain {
      prove reports(plain, name, first_change(rest, name))
      prove every change: Change {
        if reports(left, name, change) { reports(plain, name, change) }
      }

      own_paths_make_a_part(rest, plain[name], published, proposed, name, max_paths)
    }
  }

  prove every name, damage in left { reports(left, name, first_change(damage, name)) }
}

// A change has just one finding in an operation, whichever others were worked out with it.
proof fn own_paths_make_a_part(
  rest: Damage,
  damage: Damage,
  published: Description,
  proposed: Description,
  name: Text,
  max_paths: MaxPaths,
) {
  require rest.has_own_paths(published, proposed, name, max_paths),
    damage.has_own_paths(published, proposed, name, max_paths)
  require rest is not :changed([])
  require every change: Change {
    if rest.has(name, change) { damage.has(name, change) }
  }

  claim is_part_of(rest, damage)

  prove damage.has(name, first_change(rest, name))

  if (rest, damage) is (:changed(kept), :changed(found)) {
    prove every finding in kept { damage.has(name, change_of(finding)) }
  }
}
