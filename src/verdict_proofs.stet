// Why an operation's findings are right, given that each side's are.
part of verdict

spec fn are_right(found: [Finding], messages: Comparison, root: Pair) -> Bool {
  (every finding in found { finding.is_true(messages, root) })
    and findings.are_complete(found, messages, root)
}

proof fn unbroken_needs_no_findings(messages: Comparison, root: Pair, broken: Set<Pair>) {
  require messages.is_covered(root, broken), not broken.has(root)
  claim are_right([], messages, root)
}

proof fn sides_add_up(
  published: Description,
  proposed: Description,
  name: Text,
  requests: [Finding],
  responses: [Finding],
) {
  require published.operations.get(name) is some(before)
    and proposed.operations.get(name) is some(after)
    and are_right(
      requests,
      Comparison(:request, published, proposed),
      comparison.root(:request, before, after),
    )
    and are_right(
      responses,
      Comparison(:response, published, proposed),
      comparison.root(:response, before, after),
    )
  claim published.operations.get(name) is some(before)
    and proposed.operations.get(name) is some(after)
    and (every finding in requests + responses {
      finding.is_true(
        Comparison(finding.side, published, proposed),
        comparison.root(finding.side, before, after),
      )
    })
    and every side: Side {
      findings.are_complete(
        requests + responses,
        Comparison(side, published, proposed),
        comparison.root(side, before, after),
      )
    }
}

proof fn safe_sides_keep_working(published: Description, proposed: Description, name: Text) {
  require published.operations.get(name) is some(before)
    and proposed.operations.get(name) is some(after)
    and Comparison(:request, published, proposed).is_safe(comparison.root(:request, before, after))
    and Comparison(:response, published, proposed)
      .is_safe(comparison.root(:response, before, after))
  claim keeps_working(published, proposed, name)
}

proof fn right_damage_is_real(
  damage: Damage,
  published: Description,
  proposed: Description,
  name: Text,
) {
  require is_well_formed(published.shapes), is_well_formed(proposed.shapes)
  require damage.is_right(published, proposed, name)
  claim damage.is_real(published, proposed, name)

  if damage is :changed(found)
      and published.operations.get(name) is some(before)
      and proposed.operations.get(name) is some(after) {
    prove every finding in found {
      alarms.is_real(
        finding,
        Comparison(finding.side, published, proposed),
        comparison.root(finding.side, before, after),
      )
    } by {
      alarms.true_finding_is_real(
        finding,
        Comparison(finding.side, published, proposed),
        comparison.root(finding.side, before, after),
      )
    }

    prove every side: Side {
      alarms.miss_nothing(
        found,
        Comparison(side, published, proposed),
        comparison.root(side, before, after),
      )
    } by {
      alarms.complete_findings_miss_nothing(
        found,
        Comparison(side, published, proposed),
        comparison.root(side, before, after),
      )
    }

    // The first finding's first path has a message that no longer works.
    side = found[0].side
    prove alarms.can_go_wrong(
      Comparison(side, published, proposed),
      comparison.root(side, before, after),
      found[0].paths[0],
      found[0].problem,
    )
  }
}

proof fn right_damage_has_each_change(
  damage: Damage,
  published: Description,
  proposed: Description,
  name: Text,
  change: Change,
) {
  require damage.is_right(published, proposed, name)
  claim damage.has(name, change) == change.breaks(published, proposed, name)

  if damage is :changed(found)
      and change is :fault(side, pair, problem)
      and published.operations.get(name) is some(before)
      and proposed.operations.get(name) is some(after) {
    prove every finding in found {
      if change_of(finding) == change { change.breaks(published, proposed, name) }
    }
  }
}

proof fn no_findings_means_no_change(
  published: Description,
  proposed: Description,
  name: Text,
  change: Change,
) {
  require published.operations.get(name) is some(before)
    and proposed.operations.get(name) is some(after)
    and every side: Side {
      are_right([], Comparison(side, published, proposed), comparison.root(side, before, after))
    }

  claim not change.breaks(published, proposed, name)
}

proof fn findings_keep_changes(first: List<Finding>, second: List<Finding>, name: Text) {
  require every finding in first {
    any other in second { findings.is_same_change(finding, other) }
  }

  require every other in second {
    any finding in first { findings.is_same_change(finding, other) }
  }

  claim have_same_changes(:changed(first), :changed(second), name)
}
