// Decides which operations a release would break.
import ./comparison { Comparison }
import ./description { Description }
import ./findings { Breakage, Finding, MaxPaths }
import ./judge { Pair, Side }
import ./meaning { Twins, is_same_service, keeps_working }

pub type Damage = removed | changed(List<Finding>)

// Returns the damage to each published operation that's affected, by name.
pub fn check(
  published: Description,
  proposed: Description,
  max_paths: MaxPaths,
) -> Map<Text, Damage> {
  claim every twins: Set<Twins> {
    if is_same_service(published, proposed, twins) { result.is_empty() }
  }

  claim every name, _ in published.operations {
    result.has(name) or keeps_working(published, proposed, name)
  }

  requests = check_side(:request, published, proposed, max_paths)
  responses = check_side(:response, published, proposed, max_paths)
  var affected = Map<Text, Damage>()
  for name, _ in published.operations {
    if not proposed.operations.has(name) {
      affected[name] = :removed
    } else if requests.has(name) or responses.has(name) {
      affected[name] = :changed((requests.get(name) else []) + (responses.get(name) else []))
    }
  }

  affected
}

// Returns the findings for each operation that's broken on this side.
fn check_side(
  side: Side,
  published: Description,
  proposed: Description,
  max_paths: MaxPaths,
) -> Map<Text, List<Finding>> {
  claim every twins: Set<Twins> {
    if is_same_service(published, proposed, twins) { result.is_empty() }
  }

  claim every name, operation in published.operations {
    if proposed.operations.get(name) is some(revised) and not result.has(name) {
      Comparison(side, published, proposed).is_safe(comparison.root(side, operation, revised))
    }
  }

  var roots = Map<Text, Pair>()
  for name, operation in published.operations {
    invariant every done, before in published.operations {
      if not _rest.has(done) and proposed.operations.get(done) is some(after) {
        roots.get(done) == comparison.root(side, before, after)
      }
    }

    invariant every known, pair in roots {
      published.operations.get(known) is some(before)
        and proposed.operations.get(known) is some(after)
        and pair == comparison.root(side, before, after)
    }

    if proposed.operations.get(name) is some(revised) {
      roots[name] = comparison.root(side, operation, revised)
    }
  }

  messages = Comparison(side, published, proposed)
  broken = messages.broken_pairs(roots.values())
  prove every _, root in roots { broken.has(root) or messages.is_safe(root) }
  prove every twins: Set<Twins> {
    if is_same_service(published, proposed, twins) {
      every _, root in roots { messages.are_twins(root, twins) and not broken.has(root) }
    }
  }

  breakage = Breakage(messages, broken)
  var found = Map<Text, List<Finding>>()
  for name, root in roots {
    invariant every done, top in roots {
      _rest.has(done) or found.has(done) or not breakage.broken.has(top)
    }

    invariant found.is_empty() or any _, top in roots { breakage.broken.has(top) }

    if breakage.broken.has(root) { found[name] = breakage.findings(root, max_paths) }
  }

  found
}
