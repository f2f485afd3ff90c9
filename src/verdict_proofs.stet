// Why an operation's findings are right, given that each side's are.
part of verdict

// Whether the findings are all true and wanted, and leave out no change that's wanted.
spec fn are_right(found: [Finding], wanted: Wanted, messages: Comparison, root: Pair) -> Bool {
  (every finding in found {
    finding.is_true(messages, root) and wanted.has(change_of(finding))
  }) and findings.cover_wanted(found, messages, root, wanted)
}

// All that's known of one side's findings in an operation, unless that was removed.
spec fn is_side_of(
  found: [Finding],
  scope: Scope,
  side: Side,
  published: Description,
  proposed: Description,
  name: Text,
  max_paths: MaxPaths,
) -> Bool {
  before = published.operations.get(name) else return true
  after = proposed.operations.get(name) else return true
  wanted = scope.get(name) else return found.size == 0
  messages = Comparison(side, published, proposed)
  root = comparison.root(side, before, after)
  are_right(found, wanted, messages, root)
    and (if wanted is :all and found.size == 0 { messages.is_safe(root) })
    and every finding in found { finding.is_full(messages, root, max_paths) }
}

// Whether an operation's damage is its removal, or else its request's findings and its response's.
spec fn is_joined(
  damage: Damage?,
  requests: Map<Text, List<Finding>>,
  responses: Map<Text, List<Finding>>,
  scope: Scope,
  proposed: Description,
  name: Text,
) -> Bool {
  found = (requests.get(name) else []) + (responses.get(name) else [])
  match damage {
    some(:removed) => not proposed.operations.has(name) and is_in_scope(scope, name, :removal(name))
    some(:changed(both)) => proposed.operations.has(name) and both == found and found.size > 0
    none => if proposed.operations.has(name) {
      found.size == 0
    } else {
      not is_in_scope(scope, name, :removal(name))
    }
  }
}

// What `check_within` claims of each published operation.
spec fn is_verdict_on(
  damage: Damage?,
  scope: Scope,
  published: Description,
  proposed: Description,
  name: Text,
  max_paths: MaxPaths,
) -> Bool {
  (every change: Change {
    (damage is some(harm) and harm.has(name, change))
      == (change.breaks(published, proposed, name) and is_in_scope(scope, name, change))
  })
    and if damage is some(harm) {
      harm.is_full(published, proposed, name, max_paths)
        and (if scope.get(name) is some(:all) { harm.is_right(published, proposed, name) })
    } else {
      if scope.get(name) is some(:all) { keeps_working(published, proposed, name) }
    }
}

proof fn unbroken_needs_no_findings(messages: Comparison, root: Pair, broken: Set<Pair>) {
  require messages.is_covered(root, broken), not broken.has(root)
  claim findings.are_complete([], messages, root)
}

proof fn sides_add_up(
  damage: Damage?,
  requests: Map<Text, List<Finding>>,
  responses: Map<Text, List<Finding>>,
  scope: Scope,
  published: Description,
  proposed: Description,
  name: Text,
  max_paths: MaxPaths,
) {
  require published.operations.has(name),
    is_joined(damage, requests, responses, scope, proposed, name)
  require is_side_of(
    requests.get(name) else [],
    scope,
    :request,
    published,
    proposed,
    name,
    max_paths,
  )
  require is_side_of(
    responses.get(name) else [],
    scope,
    :response,
    published,
    proposed,
    name,
    max_paths,
  )
  claim is_verdict_on(damage, scope, published, proposed, name, max_paths)

  if proposed.operations.has(name) {
    sent = requests.get(name) else []
    received = responses.get(name) else []
    side_has_each_change(sent, scope, :request, published, proposed, name, max_paths)
    side_has_each_change(received, scope, :response, published, proposed, name, max_paths)
  }
}

proof fn side_has_each_change(
  found: [Finding],
  scope: Scope,
  side: Side,
  published: Description,
  proposed: Description,
  name: Text,
  max_paths: MaxPaths,
) {
  require published.operations.has(name), proposed.operations.has(name)
  require is_side_of(found, scope, side, published, proposed, name, max_paths)
  claim every finding in found {
    finding.side == side
      and change_of(finding).breaks(published, proposed, name)
      and is_in_scope(scope, name, change_of(finding))
  }

  claim every change: Change {
    if change is :fault(at, _, _)
        and at == side
        and change.breaks(published, proposed, name)
        and is_in_scope(scope, name, change) {
      any finding in found { change_of(finding) == change }
    }
  }
}

proof fn right_damage_is_real(
  damage: Damage,
  published: Description,
  proposed: Description,
  name: Text,
) {
  require is_well_formed(published.shapes), is_well_formed(proposed.shapes)
  require damage.is_right(published, proposed, name)
  claim damage.is_real(published, proposed, name)

  if damage is :changed(found)
      and published.operations.get(name) is some(before)
      and proposed.operations.get(name) is some(after) {
    prove every finding in found {
      alarms.is_real(
        finding,
        Comparison(finding.side, published, proposed),
        comparison.root(finding.side, before, after),
      )
    } by {
      alarms.true_finding_is_real(
        finding,
        Comparison(finding.side, published, proposed),
        comparison.root(finding.side, before, after),
      )
    }

    prove every side: Side {
      alarms.miss_nothing(
        found,
        Comparison(side, published, proposed),
        comparison.root(side, before, after),
      )
    } by {
      alarms.complete_findings_miss_nothing(
        found,
        Comparison(side, published, proposed),
        comparison.root(side, before, after),
      )
    }

    // The first finding's first path has a message that no longer works.
    side = found[0].side
    prove alarms.can_go_wrong(
      Comparison(side, published, proposed),
      comparison.root(side, before, after),
      found[0].paths[0],
      found[0].problem,
    )
  }
}
