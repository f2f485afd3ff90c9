// Why what's left is just as the plain report gives it.
part of acceptance

spec fn first_change(damage: Damage, name: Text) -> Change {
  if damage is :changed([first, ..]) { change_of(first) } else { :removal(name) }
}

// A change has just one finding in an operation, whichever others were worked out with it.
proof fn own_paths_make_a_part(
  rest: Damage,
  damage: Damage,
  published: Description,
  proposed: Description,
  name: Text,
  max_paths: MaxPaths,
) {
  require rest.has_own_paths(published, proposed, name, max_paths),
    damage.has_own_paths(published, proposed, name, max_paths)
  require rest is not :changed([])
  require every change: Change {
    if rest.has(name, change) { damage.has(name, change) }
  }

  claim is_part_of(rest, damage)

  prove damage.has(name, first_change(rest, name))

  if (rest, damage) is (:changed(kept), :changed(found)) {
    prove every finding in kept { damage.has(name, change_of(finding)) }
  }
}
