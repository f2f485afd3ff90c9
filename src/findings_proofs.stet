// Why no problem is left out. Each path to a problem is a route, so its node is visited, and gets
// findings that list the path or say that there are more.
part of findings

// Whether a problem at the node `id` has a finding, which covers each path that leads there.
spec fn Breakage.is_reported(
  self,
  root: Pair,
  id: NodeId,
  problem: Problem,
  found: [Finding],
) -> Bool {
  any finding in found {
    finding.problem == problem and @is_finding_at(root, id, finding)
  }
}

spec fn Breakage.are_reported(
  self,
  root: Pair,
  id: NodeId,
  wanted: Wanted,
  found: [Finding],
) -> Bool {
  id < @nodes.size and every problem in @nodes[id].problems {
    if wanted.has(:fault(@comparison.side, @broken.keys()[id], problem)) {
      @is_reported(root, id, problem, found)
    }
  }
}

spec fn Breakage.is_finding_at(self, root: Pair, id: NodeId, finding: Finding) -> Bool {
  @broken.keys().get(id) is some(pair)
    and finding.is_about(@comparison, root, pair)
    and (finding.has_more_paths or every path: MessagePath {
      if @comparison.follow(root, path.steps) == pair {
        any listed in finding.paths { listed == path.steps }
      }
    })
}

proof fn routes_cover_finding(
  breakage: Breakage,
  start: NodeId,
  root: Pair,
  goal: NodeId,
  routes: [List<LinkId>],
  finding: Finding,
) {
  require breakage.broken.keys().get(start) == root
  require breakage.comparison.is_covered(root, breakage.broken)
  require breakage.broken.keys().get(goal) is some(pair)
    and finding.is_about(breakage.comparison, root, pair)
  require finding.has_more_paths or every route: Route {
    if breakage.is_route(start, route.links, goal) { is_among(route.links, routes) }
  }

  require finding.paths.size == routes.size
  require every at, route in routes { finding.paths[at] == breakage.steps(route) }
  claim breakage.is_finding_at(root, goal, finding)

  pair = breakage.broken.keys()[goal]
  prove every path: MessagePath {
    if not finding.has_more_paths and breakage.comparison.follow(root, path.steps) == pair {
      any listed in finding.paths { listed == path.steps }
    }
  } by {
    path_is_route(breakage, start, root, path.steps, goal)
  }
}

proof fn visits_cover_wanted(
  breakage: Breakage,
  search: Search,
  start: NodeId,
  root: Pair,
  wanted: Wanted,
  found: [Finding],
) {
  require breakage.is_whole_search(search, start), breakage.broken.keys().get(start) == root
  require breakage.comparison.is_covered(root, breakage.broken)
  require every id, _ in search.visits_to { breakage.are_reported(root, id, wanted, found) }
  claim cover_wanted(found, breakage.comparison, root, wanted)

  messages = breakage.comparison
  prove every path: MessagePath {
    every problem: Problem {
      if messages.follow(root, path.steps) is some(pair)
          and messages.has_problem(pair, problem)
          and wanted.has(:fault(messages.side, pair, problem)) {
        any finding in found { finding.covers(messages, root, path, problem) }
      }
    }
  } by {
    if messages.follow(root, path.steps) is some(end) {
      comparison.problem_breaks(messages, end, problem)
      if breakage.broken.position(end) is some(id) {
        path_is_route(breakage, start, root, path.steps, id)
        route_has_a_visit(breakage, search, start, breakage.route_along(start, path.steps), id)
        prove breakage.is_reported(root, id, problem, found)
      }
    }
  }
}
