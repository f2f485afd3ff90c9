// Lists the problems inside a broken message, with the paths that lead to each.
//
// Shared types can multiply the paths to a problem without bound, and a recursive type makes them
// endless. So a path never passes through the same field twice, and only the first few are listed.
// The limit never hides a problem, and a finding says if it has more paths.
//
// breakage.stet makes a graph of the broken pairs, and search.stet searches it once for each
// message. From that, joins.stet tries the routes to a problem in order, and routes.stet lists
// them. If too many turn out to pass a field twice, detours.stet takes over.
part breakage, search, joins, routes, detours
part breakage_proofs, search_proofs, joins_proofs, detours_proofs, findings_proofs, fullness_proofs

import ./comparison { Comparison, MessagePath }
import ./judge { Pair, Problem, Side, Step }

pub type MaxPaths = Int where it >= 1

// Each path leads from the top of the message to `pair`, which has the problem.
pub data Finding {
  side: Side,
  pair: Pair,
  problem: Problem,
  paths: List<List<Step>>,
  has_more_paths: Bool,
}

// Whether the finding has paths, and they all lead from `root` to `pair`, which has its problem.
pub spec fn Finding.is_about(self, messages: Comparison, root: Pair, pair: Pair) -> Bool {
  @side == messages.side
    and @pair == pair
    and messages.has_problem(pair, @problem)
    and @paths.size > 0
    and every path in @paths { messages.follow(root, path) == pair }
}

pub spec fn Finding.is_true(self, messages: Comparison, root: Pair) -> Bool {
  any pair: Pair { @is_about(messages, root, pair) }
}

// Whether this is the finding for a problem at the end of `path`. It has to list that path, or say
// that there are more.
pub spec fn Finding.covers(
  self,
  messages: Comparison,
  root: Pair,
  path: MessagePath,
  problem: Problem,
) -> Bool {
  @problem == problem
    and messages.follow(root, path.steps) is some(pair)
    and @is_about(messages, root, pair)
    and (@has_more_paths or any listed in @paths { listed == path.steps })
}

// A field here is any step from one pair, so a case or a list's item counts too.
pub spec fn passes_no_field_twice(messages: Comparison, root: Pair, path: [Step]) -> Bool {
  every later in 0..path.size {
    every earlier in 0..later {
      path[earlier] != path[later]
        or messages.follow(root, path[..earlier]) != messages.follow(root, path[..later])
    }
  }
}

// Whether the finding has `max_paths` paths, or else each one to its change that passes no field
// twice.
pub spec fn Finding.is_full(self, messages: Comparison, root: Pair, max_paths: Int) -> Bool {
  @paths.size >= max_paths
    or (@paths.size > 0 and every path: MessagePath {
      if messages.follow(root, path.steps) == messages.follow(root, @paths[0])
          and passes_no_field_twice(messages, root, path.steps) {
        any listed in @paths { listed == path.steps }
      }
    })
}

// Whether no problem in the message is left out, at any depth.
pub spec fn are_complete(found: [Finding], messages: Comparison, root: Pair) -> Bool {
  every path: MessagePath {
    every problem: Problem {
      if messages.leads_to(root, path, problem) {
        any finding in found { finding.covers(messages, root, path, problem) }
      }
    }
  }
}

pub spec fn is_same_change(first: Finding, second: Finding) -> Bool {
  first.side == second.side and first.pair == second.pair and first.problem == second.problem
}

// Whether the finding has just the paths that a search for its pair gives. Those can't depend on
// which other findings were asked for.
pub spec fn Breakage.gives(self, root: Pair, max_paths: MaxPaths, finding: Finding) -> Bool {
  start = @broken.position(root) else return false
  id = @broken.position(finding.pair) else return false
  search = @search(start)
  search.visits_to.has(id)
    and finding == @finding(id, finding.problem, @routes_to(search, start, id, max_paths))
}

// Returns the findings in the message whose top is `root`, shallowest first.
pub fn Breakage.findings(self, root: Pair, max_paths: MaxPaths) -> List<Finding> {
  claim every finding in result { finding.is_true(@comparison, root) }
  claim if @broken.has(root) and @comparison.is_covered(root, @broken) {
    are_complete(result, @comparison, root)
  }

  claim if @comparison.is_covered(root, @broken) {
    every finding in result { finding.is_full(@comparison, root, max_paths) }
  }

  claim every finding in result { @gives(root, max_paths, finding) }

  start = @broken.position(root) else return []
  search = @search(start)
  var findings = List<Finding>()
  for id, _ in search.visits_to {
    invariant if @comparison.is_covered(root, @broken) {
      every done, _ in search.visits_to {
        _rest.has(done)
          or (done < @nodes.size and every problem in @nodes[done].problems {
            @is_reported(root, done, problem, findings)
          })
      }
    }

    invariant every finding in findings { @gives(root, max_paths, finding) }

    if @nodes[id].problems.is_empty() { continue }
    routes = @routes_to(search, start, id, max_paths)
    added = @nodes[id].problems.map(problem => @finding(id, problem, routes))

    prove every route in routes.listed {
      @comparison.follow(root, @steps(route)) == @broken.keys()[id]
    } by {
      route_is_path(self, start, route, id)
    }

    prove every finding in added { finding.is_about(@comparison, root, @broken.keys()[id]) }
    prove every finding in added { finding.is_true(@comparison, root) }
    prove every finding in added { @gives(root, max_paths, finding) }
    prove every finding in added {
      if @comparison.is_covered(root, @broken) {
        @is_finding_at(root, id, finding) and finding.is_full(@comparison, root, max_paths)
      }
    } by {
      routes_cover_finding(self, start, root, id, routes.listed, finding)
      trails_fill_finding(self, start, root, id, routes.listed, finding, max_paths)
    }

    findings.append(added)
  }

  prove if @comparison.is_covered(root, @broken) { are_complete(findings, @comparison, root) } by {
    prove every path: MessagePath {
      every problem: Problem {
        if @comparison.leads_to(root, path, problem) {
          any finding in findings { finding.covers(@comparison, root, path, problem) }
        }
      }
    } by {
      problem_is_reported(self, search, start, root, findings, path, problem)
    }
  }

  findings
}

// Returns those of a message's findings that are on this side, as they'd be with another limit.
pub fn Breakage.relisted(self, root: Pair, found: [Finding], max_paths: MaxPaths) -> List<Finding> {
  claim every finding in result { finding.side == @comparison.side }
  claim every finding in result {
    @gives(root, max_paths, finding) and any other in found { is_same_change(finding, other) }
  }

  claim every other in found {
    other.side != @comparison.side or any finding in result { is_same_change(finding, other) }
  }

  if not found.any(finding => finding.side == @comparison.side) { return [] }
  start = @broken.position(root) else panic("a message with findings is broken")
  search = @search(start)
  var findings = List<Finding>(), routes = Map<NodeId, Routes>()
  for at, finding in found {
    invariant every id, known in routes {
      search.visits_to.has(id) and identical(known, @routes_to(search, start, id, max_paths))
    }

    invariant every done in findings {
      @gives(root, max_paths, done) and any other in found { is_same_change(done, other) }
    }

    invariant every other in found[..at] {
      other.side != @comparison.side or any done in findings { is_same_change(done, other) }
    }

    if finding.side != @comparison.side { continue }
    id = @broken.position(finding.pair) else panic("a pair with a problem is broken")
    if not routes.has(id) { routes[id] = @routes_to(search, start, id, max_paths) }
    findings.push(@finding(id, finding.problem, routes[id]))
  }

  findings
}

fn Breakage.finding(self, id: NodeId, problem: Problem, routes: Routes) -> Finding {
  Finding {
    side: @comparison.side,
    pair: @broken.key_at(id),
    problem,
    paths: routes.listed.map(route => @path_along(route)),
    has_more_paths: routes.has_more,
  }
}

fn Breakage.path_along(self, route: [LinkId]) -> List<Step> {
  claim result == @steps(route)

  route.map(link => @links[link].step)
}
