// Takes accepted changes out of a verdict, and leaves the other findings as they are.
import ./findings { Change, change_of }
import ./matching { is_accepted }
import ./verdict { Damage, reports }

// Whether `rest` has just the findings that `damage` has for some of its changes, unaltered.
pub spec fn is_part_of(rest: Damage, damage: Damage) -> Bool {
  (:changed(kept), :changed(found)) = (rest, damage) else return rest == damage
  (every finding in kept { found.has(finding) }) and every finding in found {
    kept.has(finding) or every other in kept { change_of(other) != change_of(finding) }
  }
}

pub fn without(
  take affected: Map<Text, Damage>,
  accepted: Map<Text, Set<Change>>,
) -> Map<Text, Damage> {
  claim every name: Text {
    every change: Change {
      reports(result, name, change)
        == (reports(old affected, name, change) and not is_accepted(accepted, name, change))
    }
  }

  claim every _, damage in result { damage is not :changed([]) }
  claim every name, rest in result {
    (old affected).get(name) is some(damage) and is_part_of(rest, damage)
  }

  var left = Map<Text, Damage>()
  names = affected.keys()
  for at, name in names {
    invariant every later in names[at..] { affected.get(later) == (old affected).get(later) }
    invariant every done: Text {
      every change: Change {
        reports(left, done, change)
          == (names[..at].has(done)
            and reports(old affected, done, change)
            and not is_accepted(accepted, done, change))
      }
    }

    damage = affected.swap_remove(name) else panic("it's one of the keys")
    if remainder(damage, name, accepted.get(name) else Set()) is some(rest) { left[name] = rest }
  }

  left
}

fn remainder(take damage: Damage, name: Text, gone: Set<Change>) -> Damage? {
  claim every change: Change {
    (result is some(rest) and rest.has(name, change))
      == ((old damage).has(name, change) and not gone.has(change))
  }

  claim result is not some(:changed([]))
  claim if result is some(rest) { is_part_of(rest, old damage) }

  match take damage {
    :removed => if gone.has(:removal(name)) { none } else { :removed }
    :changed(found) => {
      var rest = found
      rest.retain(finding => not gone.has(change_of(finding)))
      if rest.is_empty() { none } else { :changed(rest) }
    }
  }
}
