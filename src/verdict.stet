// Decides which operations a release would break.
part verdict_proofs

import ./alarms
import ./comparison { Comparison, MessagePath }
import ./description { Description, Operation }
import ./findings { Breakage, Change, Finding, MaxPaths, Wanted, change_of }
import ./judge { Pair, Problem, Side }
import ./meaning { Twins, is_same_service, is_well_formed, keeps_working }

pub type Damage = removed | changed(List<Finding>)

pub fn Damage.changes(self, operation: Text) -> List<Change> {
  claim every change: Change { result.has(change) == @has(operation, change) }

  match self {
    :removed => [:removal(operation)]
    :changed(found) => found.map(change_of)
  }
}

pub spec fn Damage.has(self, operation: Text, change: Change) -> Bool {
  match self {
    :removed => change == :removal(operation)
    :changed(found) => any finding in found { change_of(finding) == change }
  }
}

// Whether a verdict has this change in this operation.
pub spec fn reports(affected: Map<Text, Damage>, name: Text, change: Change) -> Bool {
  affected.get(name) is some(damage) and damage.has(name, change)
}

// Whether a verdict has each change in just the operations that it breaks.
pub spec fn is_exact(
  affected: Map<Text, Damage>,
  published: Description,
  proposed: Description,
) -> Bool {
  every name: Text {
    every change: Change {
      reports(affected, name, change) == change.breaks(published, proposed, name)
    }
  }
}

// Whether an operation is called removed just if it was. Otherwise it has to have findings, which
// are all true, and leave out nothing in its request or its response.
pub spec fn Damage.is_right(
  self,
  published: Description,
  proposed: Description,
  name: Text,
) -> Bool {
  before = published.operations.get(name) else return false
  after = proposed.operations.get(name) else return self is :removed
  :changed(found) = self else return false
  found.size > 0
    and (every finding in found {
      finding.is_true(
        Comparison(finding.side, published, proposed),
        comparison.root(finding.side, before, after),
      )
    })
    and every side: Side {
      findings.are_complete(
        found,
        Comparison(side, published, proposed),
        comparison.root(side, before, after),
      )
    }
}

// Whether the operation really stops working, and its findings are just where messages go wrong.
pub spec fn Damage.is_real(
  self,
  published: Description,
  proposed: Description,
  name: Text,
) -> Bool {
  not keeps_working(published, proposed, name)
    and if self is :changed(found) {
      published.operations.get(name) is some(before)
        and proposed.operations.get(name) is some(after)
        and (every side: Side {
          alarms.miss_nothing(
            found,
            Comparison(side, published, proposed),
            comparison.root(side, before, after),
          )
        })
        and every finding in found {
          alarms.is_real(
            finding,
            Comparison(finding.side, published, proposed),
            comparison.root(finding.side, before, after),
          )
        }
    }
}

// Whether each finding with room for more paths lists all those that pass no field twice.
pub spec fn Damage.is_full(
  self,
  published: Description,
  proposed: Description,
  name: Text,
  max_paths: Int,
) -> Bool {
  :changed(found) = self else return true
  published.operations.get(name) is some(before)
    and proposed.operations.get(name) is some(after)
    and every finding in found {
      finding.is_full(
        Comparison(finding.side, published, proposed),
        comparison.root(finding.side, before, after),
        max_paths,
      )
    }
}

// Whether the finding has the paths that a search gives, in this operation and with this limit.
spec fn has_own_paths(
  finding: Finding,
  published: Description,
  proposed: Description,
  name: Text,
  max_paths: MaxPaths,
) -> Bool {
  roots = roots_of(finding.side, published, proposed)
  root = roots.get(name) else return false
  breakage_of(Comparison(finding.side, published, proposed), roots).gives(root, max_paths, finding)
}

pub spec fn Damage.has_own_paths(
  self,
  published: Description,
  proposed: Description,
  name: Text,
  max_paths: MaxPaths,
) -> Bool {
  :changed(found) = self else return true
  every finding in found { has_own_paths(finding, published, proposed, name, max_paths) }
}

// The changes that a verdict is to have, by operation.
pub type Scope = Map<Text, Wanted>

pub spec fn is_in_scope(scope: Scope, name: Text, change: Change) -> Bool {
  scope.get(name) is some(wanted) and wanted.has(change)
}

fn whole_scope(published: Description) -> Scope {
  claim every name, _ in published.operations { result.get(name) is some(:all) }

  var scope = Scope()
  for name, _ in published.operations { scope[name] = :all }
  scope
}

// Returns the changes in part of a verdict. It takes that, so that its findings are freed.
pub fn scope_of(take affected: Map<Text, Damage>) -> Scope {
  claim every name: Text {
    every change: Change {
      is_in_scope(result, name, change) == reports(old affected, name, change)
    }
  }

  var scope = Scope()
  for name, damage in affected {
    invariant every done: Text {
      every change: Change {
        is_in_scope(scope, done, change)
          == (not _rest.has(done) and reports(affected, done, change))
      }
    }

    scope[name] = :only(Set.of(damage.changes(name)))
  }

  scope
}

// Returns the damage to each published operation that's affected, by name.
pub fn check(
  published: Description,
  proposed: Description,
  max_paths: MaxPaths,
) -> Map<Text, Damage> {
  claim every twins: Set<Twins> {
    if is_same_service(published, proposed, twins) { result.is_empty() }
  }

  claim every name, _ in published.operations {
    result.has(name) or keeps_working(published, proposed, name)
  }

  claim every name, damage in result { damage.is_right(published, proposed, name) }
  claim every name, damage in result { damage.is_full(published, proposed, name, max_paths) }
  claim if is_well_formed(published.shapes) and is_well_formed(proposed.shapes) {
    every name, damage in result { damage.is_real(published, proposed, name) }
  }

  claim is_exact(result, published, proposed)
  claim every name, damage in result { damage.has_own_paths(published, proposed, name, max_paths) }

  affected = check_within(whole_scope(published), published, proposed, max_paths)
  prove if is_well_formed(published.shapes) and is_well_formed(proposed.shapes) {
    every name, damage in affected { damage.is_real(published, proposed, name) }
  } by {
    prove every name, damage in affected { damage.is_real(published, proposed, name) } by {
      right_damage_is_real(damage, published, proposed, name)
    }
  }

  affected
}

// Returns the part of `check`'s verdict that's in scope, without looking for paths to the rest.
pub fn check_within(
  scope: Scope,
  published: Description,
  proposed: Description,
  max_paths: MaxPaths,
) -> Map<Text, Damage> {
  claim every twins: Set<Twins> {
    if is_same_service(published, proposed, twins) { result.is_empty() }
  }

  claim every name, _ in published.operations {
    if scope.get(name) is some(:all) {
      if result.get(name) is some(damage) {
        damage.is_right(published, proposed, name)
      } else {
        keeps_working(published, proposed, name)
      }
    }
  }

  claim every name: Text {
    every change: Change {
      reports(result, name, change)
        == (change.breaks(published, proposed, name) and is_in_scope(scope, name, change))
    }
  }

  claim every name, damage in result {
    damage is not :changed([]) and damage.is_full(published, proposed, name, max_paths)
  }

  claim every name, damage in result { damage.has_own_paths(published, proposed, name, max_paths) }

  var requests = check_side(scope, :request, published, proposed, max_paths)
  var responses = check_side(scope, :response, published, proposed, max_paths)
  spec all_requests = requests
  spec all_responses = responses
  var affected = Map<Text, Damage>()
  for name, _ in published.operations {
    invariant every later: Text {
      if _rest.has(later) {
        requests.get(later) == all_requests.get(later)
          and responses.get(later) == all_responses.get(later)
          and not affected.has(later)
      }
    }

    invariant every done, _ in affected { published.operations.has(done) }
    invariant every done, _ in published.operations {
      _rest.has(done)
        or is_joined(affected.get(done), all_requests, all_responses, scope, proposed, done)
    }

    if proposed.operations.has(name) {
      // The findings are moved, since a copy would double the memory that they take.
      var found = requests.swap_remove(name) else []
      found.append(responses.swap_remove(name) else [])
      found.shrink_to_fit()
      if not found.is_empty() { affected[name] = :changed(found) }
    } else if scope.get(name) is some(wanted) and wanted.includes(:removal(name)) {
      affected[name] = :removed
    }
  }

  prove every name, _ in published.operations {
    is_verdict_on(affected.get(name), scope, published, proposed, name, max_paths)
  } by {
    sides_add_up(
      affected.get(name),
      all_requests,
      all_responses,
      scope,
      published,
      proposed,
      name,
      max_paths,
    )
  }

  affected
}

// Returns the findings that are in scope, for each operation that has any on this side.
fn check_side(
  scope: Scope,
  side: Side,
  published: Description,
  proposed: Description,
  max_paths: MaxPaths,
) -> Map<Text, List<Finding>> {
  claim every twins: Set<Twins> {
    if is_same_service(published, proposed, twins) { result.is_empty() }
  }

  claim every name, _ in published.operations {
    is_side_of(result.get(name) else [], scope, side, published, proposed, name, max_paths)
  }

  claim every name, found in result {
    every finding in found { has_own_paths(finding, published, proposed, name, max_paths) }
  }

  roots = roots_of(side, published, proposed)
  messages = Comparison(side, published, proposed)
  breakage = breakage_of(messages, roots)
  spec broken = breakage.broken
  prove every _, root in roots { broken.has(root) or messages.is_safe(root) }
  prove every twins: Set<Twins> {
    if is_same_service(published, proposed, twins) {
      every _, root in roots { messages.are_twins(root, twins) and not broken.has(root) }
    }
  }

  prove every _, root in roots { messages.is_covered(root, broken) }
  prove every _, root in roots {
    broken.has(root) or findings.are_complete([], messages, root)
  } by {
    unbroken_needs_no_findings(messages, root, broken)
  }

  var found = Map<Text, List<Finding>>()
  for name, root in roots {
    invariant found.is_empty() or any _, top in roots { breakage.broken.has(top) }
    invariant every done, _ in found { not _rest.has(done) }
    invariant every done, _ in roots {
      _rest.has(done)
        or is_side_of(found.get(done) else [], scope, side, published, proposed, done, max_paths)
    }

    invariant every done, listed in found {
      every finding in listed { has_own_paths(finding, published, proposed, done, max_paths) }
    }

    if not breakage.broken.has(root) { continue }
    wanted = scope.get(name) else continue
    listed = breakage.findings(root, wanted, max_paths)
    prove messages.is_broken(root) and are_right(listed, wanted, messages, root)
    prove every finding in listed { has_own_paths(finding, published, proposed, name, max_paths) }
    prove is_side_of(listed, scope, side, published, proposed, name, max_paths)
    if not listed.is_empty() { found[name] = listed }
  }

  found
}

// Returns the top of this side's message, for each operation that hasn't been removed.
fn roots_of(side: Side, published: Description, proposed: Description) -> Map<Text, Pair> {
  claim every name, before in published.operations {
    if proposed.operations.get(name) is some(after) {
      result.get(name) == comparison.root(side, before, after)
    }
  }

  claim every name, pair in result {
    published.operations.get(name) is some(before)
      and proposed.operations.get(name) is some(after)
      and pair == comparison.root(side, before, after)
  }

  var roots = Map<Text, Pair>()
  for name, operation in published.operations {
    invariant every done, before in published.operations {
      if not _rest.has(done) and proposed.operations.get(done) is some(after) {
        roots.get(done) == comparison.root(side, before, after)
      }
    }

    invariant every known, pair in roots {
      published.operations.get(known) is some(before)
        and proposed.operations.get(known) is some(after)
        and pair == comparison.root(side, before, after)
    }

    if proposed.operations.get(name) is some(revised) {
      roots[name] = comparison.root(side, operation, revised)
    }
  }

  roots
}

fn breakage_of(messages: Comparison, roots: Map<Text, Pair>) -> Breakage {
  claim identical(result.comparison, messages)

  Breakage(messages, messages.broken_pairs(roots.values()))
}
