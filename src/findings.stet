// Lists the problems inside a broken message, with the paths that lead to each.
//
// Shared types can multiply the paths to a problem without bound, and a recursive type makes them
// endless. So a path never passes through the same field twice, and only the first few are listed.
// The limit never hides a problem, and a finding says if it has more paths.
//
// breakage.stet makes a graph of the broken pairs, and search.stet searches it once for each
// message. From that, joins.stet tries the routes to a problem in order, and routes.stet lists
// them. If too many turn out to pass a field twice, detours.stet takes over.
part breakage, search, joins, routes, detours
part breakage_proofs, search_proofs, joins_proofs, detours_proofs, findings_proofs, fullness_proofs

import ./comparison { Comparison, MessagePath }
import ./description { Description }
import ./judge { Pair, Problem, Side, Step }

pub type MaxPaths = Int where it >= 1

// The limit to use when no paths will be shown. A finding always has its shortest one.
pub const fewest_paths: MaxPaths = 1

// Each path leads from the top of the message to `pair`, which has the problem.
pub data Finding {
  side: Side,
  pair: Pair,
  problem: Problem,
  paths: List<List<Step>>,
  has_more_paths: Bool,
}

// Something that breaks old clients, whichever operations and paths lead to it.
pub type Change = removal(operation: Text) | fault(Side, Pair, Problem)

pub fn change_of(finding: Finding) -> Change { :fault(finding.side, finding.pair, finding.problem) }

// Whether the change breaks this operation, at any depth.
pub spec fn Change.breaks(self, published: Description, proposed: Description, name: Text) -> Bool {
  before = published.operations.get(name) else return false
  after = proposed.operations.get(name) else return self == :removal(name)
  :fault(side, pair, problem) = self else return false
  Comparison(side, published, proposed).has_problem(pair, problem) and any path: MessagePath {
    Comparison(side, published, proposed).follow(comparison.root(side, before, after), path.steps)
      == pair
  }
}

// The changes that findings are wanted for.
pub type Wanted = all | only(Set<Change>)

pub spec fn Wanted.has(self, change: Change) -> Bool {
  if self is :only(changes) { changes.has(change) }
}

pub fn Wanted.includes(self, change: Change) -> Bool {
  claim result == @has(change)

  if self is :only(changes) { changes.has(change) } else { true }
}

fn Wanted.has_any_on(self, side: Side) -> Bool {
  :only(changes) = self else return true
  changes.any(change => change is :fault(its_side, _, _) and its_side == side)
}

// Whether the finding has paths, and they all lead from `root` to `pair`, which has its problem.
pub spec fn Finding.is_about(self, messages: Comparison, root: Pair, pair: Pair) -> Bool {
  @side == messages.side
    and @pair == pair
    and messages.has_problem(pair, @problem)
    and @paths.size > 0
    and every path in @paths { messages.follow(root, path) == pair }
}

pub spec fn Finding.is_true(self, messages: Comparison, root: Pair) -> Bool {
  any pair: Pair { @is_about(messages, root, pair) }
}

// Whether this is the finding for a problem at the end of `path`. It has to list that path, or say
// that there are more.
pub spec fn Finding.covers(
  self,
  messages: Comparison,
  root: Pair,
  path: MessagePath,
  problem: Problem,
) -> Bool {
  @problem == problem
    and messages.follow(root, path.steps) is some(pair)
    and @is_about(messages, root, pair)
    and (@has_more_paths or any listed in @paths { listed == path.steps })
}

// A field here is any step from one pair, so a case or a list's item counts too.
pub spec fn passes_no_field_twice(messages: Comparison, root: Pair, path: [Step]) -> Bool {
  every later in 0..path.size {
    every earlier in 0..later {
      path[earlier] != path[later]
        or messages.follow(root, path[..earlier]) != messages.follow(root, path[..later])
    }
  }
}

// Whether the finding has `max_paths` paths, or else each one to its change that passes no field
// twice.
pub spec fn Finding.is_full(self, messages: Comparison, root: Pair, max_paths: Int) -> Bool {
  @paths.size >= max_paths
    or (@paths.size > 0 and every path: MessagePath {
      if messages.follow(root, path.steps) == messages.follow(root, @paths[0])
          and passes_no_field_twice(messages, root, path.steps) {
        any listed in @paths { listed == path.steps }
      }
    })
}

// Whether no problem in the message is left out, at any depth.
pub spec fn are_complete(found: [Finding], messages: Comparison, root: Pair) -> Bool {
  every path: MessagePath {
    every problem: Problem {
      if messages.leads_to(root, path, problem) {
        any finding in found { finding.covers(messages, root, path, problem) }
      }
    }
  }
}

// Whether none of the wanted changes in the message is left out, at any depth.
pub spec fn cover_wanted(
  found: [Finding],
  messages: Comparison,
  root: Pair,
  wanted: Wanted,
) -> Bool {
  every path: MessagePath {
    every problem: Problem {
      if messages.follow(root, path.steps) is some(pair)
          and messages.has_problem(pair, problem)
          and wanted.has(:fault(messages.side, pair, problem)) {
        any finding in found { finding.covers(messages, root, path, problem) }
      }
    }
  }
}

// Whether the finding has just the paths that a search for its pair gives. Those can't depend on
// which other findings were asked for.
pub spec fn Breakage.gives(self, root: Pair, max_paths: MaxPaths, finding: Finding) -> Bool {
  start = @broken.position(root) else return false
  id = @broken.position(finding.pair) else return false
  search = @search(start)
  search.visits_to.has(id)
    and finding == @finding(id, finding.problem, @routes_to(search, start, id, max_paths))
}

// Returns the wanted findings in the message whose top is `root`, shallowest first. The others cost
// nothing for their paths.
pub fn Breakage.findings(self, root: Pair, wanted: Wanted, max_paths: MaxPaths) -> List<Finding> {
  claim every finding in result { finding.is_true(@comparison, root) }
  claim every finding in result { wanted.has(change_of(finding)) }
  claim if @broken.has(root) and @comparison.is_covered(root, @broken) {
    cover_wanted(result, @comparison, root, wanted)
  }

  claim if @comparison.is_covered(root, @broken) {
    every finding in result { finding.is_full(@comparison, root, max_paths) }
  }

  claim every finding in result { @gives(root, max_paths, finding) }

  if not wanted.has_any_on(@comparison.side) { return [] }
  start = @broken.position(root) else return []
  search = @search(start)
  var findings = List<Finding>()
  for id, _ in search.visits_to {
    invariant if @comparison.is_covered(root, @broken) {
      every done, _ in search.visits_to {
        _rest.has(done) or @are_reported(root, done, wanted, findings)
      }
    }

    invariant every finding in findings { @gives(root, max_paths, finding) }
    invariant every finding in findings { wanted.has(change_of(finding)) }

    problems = @nodes[id].problems
    if not problems.any(problem => @is_wanted(id, problem, wanted)) { continue }
    routes = @routes_to(search, start, id, max_paths)
    added = problems.filter_map(problem => {
      if @is_wanted(id, problem, wanted) { @finding(id, problem, routes) } else { none }
    })

    prove every route in routes.listed {
      @comparison.follow(root, @steps(route)) == @broken.keys()[id]
    } by {
      route_is_path(self, start, route, id)
    }

    prove every finding in added { finding.is_about(@comparison, root, @broken.keys()[id]) }
    prove every finding in added { finding.is_true(@comparison, root) }
    prove every finding in added { @gives(root, max_paths, finding) }
    prove every finding in added {
      if @comparison.is_covered(root, @broken) {
        @is_finding_at(root, id, finding) and finding.is_full(@comparison, root, max_paths)
      }
    } by {
      routes_cover_finding(self, start, root, id, routes.listed, finding)
      trails_fill_finding(self, start, root, id, routes.listed, finding, max_paths)
    }

    findings.append(added)
  }

  prove if @comparison.is_covered(root, @broken) {
    cover_wanted(findings, @comparison, root, wanted)
  } by {
    visits_cover_wanted(self, search, start, root, wanted, findings)
  }

  findings
}

// The change is only built if it has to be looked up.
fn Breakage.is_wanted(self, id: NodeId, problem: Problem, wanted: Wanted) -> Bool {
  wanted is :all or wanted.includes(:fault(@comparison.side, @broken.key_at(id), problem))
}

fn Breakage.finding(self, id: NodeId, problem: Problem, routes: Routes) -> Finding {
  Finding {
    side: @comparison.side,
    pair: @broken.key_at(id),
    problem,
    paths: routes.listed.map(route => @path_along(route)),
    has_more_paths: routes.has_more,
  }
}

fn Breakage.path_along(self, route: [LinkId]) -> List<Step> {
  claim result == @steps(route)

  route.map(link => @links[link].step)
}
