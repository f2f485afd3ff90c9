// Decides which operations a release would break.
part verdict_proofs

import ./alarms
import ./comparison { Comparison, MessagePath }
import ./description { Description, Operation }
import ./findings { Breakage, Finding, MaxPaths }
import ./judge { Pair, Problem, Side }
import ./meaning { Twins, is_same_service, is_well_formed, keeps_working }

pub type Damage = removed | changed(List<Finding>)

// Something that breaks old clients, whichever operations and paths lead to it.
pub type Change = removal(operation: Text) | fault(Side, Pair, Problem)

pub fn change_of(finding: Finding) -> Change { :fault(finding.side, finding.pair, finding.problem) }

pub fn Damage.changes(self, operation: Text) -> List<Change> {
  claim every change: Change { result.has(change) == @has(operation, change) }

  match self {
    :removed => [:removal(operation)]
    :changed(found) => found.map(change_of)
  }
}

// Whether the change breaks this operation, at any depth.
pub spec fn Change.breaks(self, published: Description, proposed: Description, name: Text) -> Bool {
  before = published.operations.get(name) else return false
  after = proposed.operations.get(name) else return self == :removal(name)
  :fault(side, pair, problem) = self else return false
  Comparison(side, published, proposed).has_problem(pair, problem) and any path: MessagePath {
    Comparison(side, published, proposed).follow(comparison.root(side, before, after), path.steps)
      == pair
  }
}

pub spec fn Damage.has(self, operation: Text, change: Change) -> Bool {
  match self {
    :removed => change == :removal(operation)
    :changed(found) => any finding in found { change_of(finding) == change }
  }
}

// Whether a verdict has this change in this operation.
pub spec fn reports(affected: Map<Text, Damage>, name: Text, change: Change) -> Bool {
  affected.get(name) is some(damage) and damage.has(name, change)
}

// Whether a verdict has each change in just the operations that it breaks.
pub spec fn is_exact(
  affected: Map<Text, Damage>,
  published: Description,
  proposed: Description,
) -> Bool {
  every name: Text {
    every change: Change {
      reports(affected, name, change) == change.breaks(published, proposed, name)
    }
  }
}

// Whether an operation is called removed just if it was. Otherwise it has to have findings, which
// are all true, and leave out nothing in its request or its response.
pub spec fn Damage.is_right(
  self,
  published: Description,
  proposed: Description,
  name: Text,
) -> Bool {
  before = published.operations.get(name) else return false
  after = proposed.operations.get(name) else return self is :removed
  :changed(found) = self else return false
  found.size > 0
    and (every finding in found {
      finding.is_true(
        Comparison(finding.side, published, proposed),
        comparison.root(finding.side, before, after),
      )
    })
    and every side: Side {
      findings.are_complete(
        found,
        Comparison(side, published, proposed),
        comparison.root(side, before, after),
      )
    }
}

// Whether the operation really stops working, and its findings are just where messages go wrong.
pub spec fn Damage.is_real(
  self,
  published: Description,
  proposed: Description,
  name: Text,
) -> Bool {
  not keeps_working(published, proposed, name)
    and if self is :changed(found) {
      published.operations.get(name) is some(before)
        and proposed.operations.get(name) is some(after)
        and (every side: Side {
          alarms.miss_nothing(
            found,
            Comparison(side, published, proposed),
            comparison.root(side, before, after),
          )
        })
        and every finding in found {
          alarms.is_real(
            finding,
            Comparison(finding.side, published, proposed),
            comparison.root(finding.side, before, after),
          )
        }
    }
}

// Whether each finding with room for more paths lists all those that pass no field twice.
pub spec fn Damage.is_full(
  self,
  published: Description,
  proposed: Description,
  name: Text,
  max_paths: Int,
) -> Bool {
  :changed(found) = self else return true
  published.operations.get(name) is some(before)
    and proposed.operations.get(name) is some(after)
    and every finding in found {
      finding.is_full(
        Comparison(finding.side, published, proposed),
        comparison.root(finding.side, before, after),
        max_paths,
      )
    }
}

// Whether the finding has the paths that a search gives, in this operation and with this limit.
spec fn has_own_paths(
  finding: Finding,
  published: Description,
  proposed: Description,
  name: Text,
  max_paths: MaxPaths,
) -> Bool {
  roots = roots_of(finding.side, published, proposed)
  root = roots.get(name) else return false
  breakage_of(Comparison(finding.side, published, proposed), roots).gives(root, max_paths, finding)
}

pub spec fn Damage.has_own_paths(
  self,
  published: Description,
  proposed: Description,
  name: Text,
  max_paths: MaxPaths,
) -> Bool {
  :changed(found) = self else return true
  every finding in found { has_own_paths(finding, published, proposed, name, max_paths) }
}

// Returns the damage to each published operation that's affected, by name.
pub fn check(
  published: Description,
  proposed: Description,
  max_paths: MaxPaths,
) -> Map<Text, Damage> {
  claim every twins: Set<Twins> {
    if is_same_service(published, proposed, twins) { result.is_empty() }
  }

  claim every name, _ in published.operations {
    result.has(name) or keeps_working(published, proposed, name)
  }

  claim every name, damage in result { damage.is_right(published, proposed, name) }
  claim every name, damage in result { damage.is_full(published, proposed, name, max_paths) }
  claim if is_well_formed(published.shapes) and is_well_formed(proposed.shapes) {
    every name, damage in result { damage.is_real(published, proposed, name) }
  }

  claim is_exact(result, published, proposed)
  claim every name, damage in result { damage.has_own_paths(published, proposed, name, max_paths) }

  requests = check_side(:request, published, proposed, max_paths)
  responses = check_side(:response, published, proposed, max_paths)
  prove every name, _ in published.operations {
    if proposed.operations.has(name) and not requests.has(name) and not responses.has(name) {
      keeps_working(published, proposed, name)
    }
  } by {
    safe_sides_keep_working(published, proposed, name)
  }

  var affected = Map<Text, Damage>()
  for name, _ in published.operations {
    invariant every done, _ in published.operations {
      _rest.has(done) or affected.has(done) or keeps_working(published, proposed, done)
    }

    invariant every done, _ in published.operations {
      _rest.has(done)
        or affected.has(done)
        or (proposed.operations.has(done) and not requests.has(done) and not responses.has(done))
    }

    invariant every done, damage in affected { damage.is_right(published, proposed, done) }
    invariant every done, damage in affected {
      damage.is_full(published, proposed, done, max_paths)
    }

    invariant every done, damage in affected {
      damage.has_own_paths(published, proposed, done, max_paths)
    }

    if not proposed.operations.has(name) {
      affected[name] = :removed
    } else if requests.has(name) or responses.has(name) {
      found = (requests.get(name) else []) + (responses.get(name) else [])
      proof sides_add_up(
        published,
        proposed,
        name,
        requests.get(name) else [],
        responses.get(name) else [],
      )
      affected[name] = :changed(found)
    }
  }

  prove if is_well_formed(published.shapes) and is_well_formed(proposed.shapes) {
    every name, damage in affected { damage.is_real(published, proposed, name) }
  } by {
    prove every name, damage in affected { damage.is_real(published, proposed, name) } by {
      right_damage_is_real(damage, published, proposed, name)
    }
  }

  prove every name: Text {
    every change: Change {
      reports(affected, name, change) == change.breaks(published, proposed, name)
    }
  } by {
    if affected.get(name) is some(damage) {
      right_damage_has_each_change(damage, published, proposed, name, change)
    } else if published.operations.has(name) {
      no_findings_means_no_change(published, proposed, name, change)
    }
  }

  affected
}

// Returns the findings for each operation that's broken on this side.
fn check_side(
  side: Side,
  published: Description,
  proposed: Description,
  max_paths: MaxPaths,
) -> Map<Text, List<Finding>> {
  claim every twins: Set<Twins> {
    if is_same_service(published, proposed, twins) { result.is_empty() }
  }

  claim every name, operation in published.operations {
    if proposed.operations.get(name) is some(revised) and not result.has(name) {
      Comparison(side, published, proposed).is_safe(comparison.root(side, operation, revised))
    }
  }

  claim every _, found in result { found.size > 0 }
  claim every name, operation in published.operations {
    if proposed.operations.get(name) is some(revised) {
      are_right(
        result.get(name) else [],
        Comparison(side, published, proposed),
        comparison.root(side, operation, revised),
      )
    }
  }

  claim every name, found in result {
    Damage.changed(found).is_full(published, proposed, name, max_paths)
  }

  claim every name, found in result {
    every finding in found { has_own_paths(finding, published, proposed, name, max_paths) }
  }

  roots = roots_of(side, published, proposed)
  messages = Comparison(side, published, proposed)
  breakage = breakage_of(messages, roots)
  spec broken = breakage.broken
  prove every _, root in roots { broken.has(root) or messages.is_safe(root) }
  prove every twins: Set<Twins> {
    if is_same_service(published, proposed, twins) {
      every _, root in roots { messages.are_twins(root, twins) and not broken.has(root) }
    }
  }

  prove every _, root in roots { messages.is_covered(root, broken) }
  prove every _, root in roots { broken.has(root) or are_right([], messages, root) } by {
    unbroken_needs_no_findings(messages, root, broken)
  }

  var found = Map<Text, List<Finding>>()
  for name, root in roots {
    invariant every done, top in roots {
      _rest.has(done) or found.has(done) or not breakage.broken.has(top)
    }

    invariant found.is_empty() or any _, top in roots { breakage.broken.has(top) }

    invariant every done, listed in found {
      roots.get(done) is some(top) and listed.size > 0 and are_right(listed, messages, top)
    }

    invariant every done, listed in found {
      roots.get(done) is some(top) and every finding in listed {
        finding.side == side and finding.is_full(messages, top, max_paths)
      }
    }

    invariant every done, listed in found {
      every finding in listed { has_own_paths(finding, published, proposed, done, max_paths) }
    }

    if breakage.broken.has(root) {
      listed = breakage.findings(root, max_paths)
      prove messages.is_broken(root) and are_right(listed, messages, root)
      found[name] = listed
    }
  }

  found
}

// Returns the top of this side's message, for each operation that hasn't been removed.
fn roots_of(side: Side, published: Description, proposed: Description) -> Map<Text, Pair> {
  claim every name, before in published.operations {
    if proposed.operations.get(name) is some(after) {
      result.get(name) == comparison.root(side, before, after)
    }
  }

  claim every name, pair in result {
    published.operations.get(name) is some(before)
      and proposed.operations.get(name) is some(after)
      and pair == comparison.root(side, before, after)
  }

  var roots = Map<Text, Pair>()
  for name, operation in published.operations {
    invariant every done, before in published.operations {
      if not _rest.has(done) and proposed.operations.get(done) is some(after) {
        roots.get(done) == comparison.root(side, before, after)
      }
    }

    invariant every known, pair in roots {
      published.operations.get(known) is some(before)
        and proposed.operations.get(known) is some(after)
        and pair == comparison.root(side, before, after)
    }

    if proposed.operations.get(name) is some(revised) {
      roots[name] = comparison.root(side, operation, revised)
    }
  }

  roots
}

fn breakage_of(messages: Comparison, roots: Map<Text, Pair>) -> Breakage {
  claim identical(result.comparison, messages)

  Breakage(messages, messages.broken_pairs(roots.values()))
}

pub spec fn have_same_changes(first: Damage, second: Damage, name: Text) -> Bool {
  (first is :removed) == (second is :removed)
    and (first is :changed([])) == (second is :changed([]))
    and every change: Change { first.has(name, change) == second.has(name, change) }
}

// Returns some of a verdict's findings as `check` gives them with this limit, without looking for
// paths to any others.
pub fn relisted(
  affected: Map<Text, Damage>,
  published: Description,
  proposed: Description,
  max_paths: MaxPaths,
) -> Map<Text, Damage> {
  claim every name: Text { result.has(name) == affected.has(name) }

  claim every name, damage in result {
    damage.has_own_paths(published, proposed, name, max_paths)
      and affected.get(name) is some(before)
      and have_same_changes(damage, before, name)
  }

  request_roots = roots_of(:request, published, proposed)
  response_roots = roots_of(:response, published, proposed)
  requests = breakage_of(Comparison(:request, published, proposed), request_roots)
  responses = breakage_of(Comparison(:response, published, proposed), response_roots)
  var listed = Map<Text, Damage>()
  for name, damage in affected {
    invariant every done: Text {
      listed.has(done) == (affected.has(done) and not _rest.has(done))
    }

    invariant every done, after in listed {
      after.has_own_paths(published, proposed, done, max_paths)
        and affected.get(done) is some(before)
        and have_same_changes(after, before, done)
    }

    :changed(found) = damage else {
      listed[name] = damage
      continue
    }

    sent = requests.relisted(request_roots[name], found, max_paths)
    received = responses.relisted(response_roots[name], found, max_paths)
    prove every finding in sent { has_own_paths(finding, published, proposed, name, max_paths) }
    prove every finding in received { has_own_paths(finding, published, proposed, name, max_paths) }
    both = sent + received
    proof findings_keep_changes(both, found, name)
    listed[name] = :changed(both)
  }

  listed
}
