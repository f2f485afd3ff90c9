// Why a finding with room lists every path that passes no field twice. Each such path is a trail,
// and `routes_to` misses no trail while it has room.
part of findings

// A link that's followed twice is the same step from the same pair.
proof fn route_is_trail(
  breakage: Breakage,
  start: NodeId,
  root: Pair,
  route: [LinkId],
  goal: NodeId,
) {
  require breakage.broken.keys().get(start) == root, breakage.is_route(start, route, goal)
  require passes_no_field_twice(breakage.comparison, root, breakage.steps(route))
  claim breakage.is_trail(start, route, goal)

  prove every at in 0..route.size {
    breakage.comparison.follow(root, breakage.steps(route)[..at])
      == breakage.broken.keys()[breakage.links[route[at]].from]
  } by {
    route_is_path(breakage, start, route[..at], breakage.links[route[at]].from)
    prove breakage.steps(route[..at]) == breakage.steps(route)[..at]
  }
}

proof fn trails_fill_finding(
  breakage: Breakage,
  start: NodeId,
  root: Pair,
  goal: NodeId,
  routes: [List<LinkId>],
  finding: Finding,
  max_paths: Int,
) {
  require breakage.broken.keys().get(start) == root
  require breakage.comparison.is_covered(root, breakage.broken)
  require breakage.broken.keys().get(goal) is some(pair)
    and finding.is_about(breakage.comparison, root, pair)
  require routes.size >= max_paths or breakage.has_trails(start, goal, [], routes, [])
  require finding.paths.size == routes.size
  require every at, route in routes { finding.paths[at] == breakage.steps(route) }
  claim finding.is_full(breakage.comparison, root, max_paths)

  pair = breakage.broken.keys()[goal]
  comparison.problem_breaks(breakage.comparison, pair, finding.problem)
  prove every path: MessagePath {
    if routes.size < max_paths
        and breakage.comparison.follow(root, path.steps) == pair
        and passes_no_field_twice(breakage.comparison, root, path.steps) {
      any listed in finding.paths { listed == path.steps }
    }
  } by {
    route = Route { links: breakage.route_along(start, path.steps) }
    path_is_route(breakage, start, root, path.steps, goal)
    route_is_trail(breakage, start, root, route.links, goal)
  }
}
