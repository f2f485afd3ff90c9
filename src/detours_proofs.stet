// Why detours miss no trail. Each has either been found, or belongs to a branch that's still
// waiting.
part of findings

spec fn begins_with(route: [LinkId], other: [LinkId], count: Int) -> Bool {
  count <= route.size and count <= other.size and every at in 0..count { route[at] == other[at] }
}

spec fn is_in_branches(route: [LinkId], branches: [Branch]) -> Bool {
  any branch in branches { begins_with(route, branch.route, branch.fixed) }
}

// Whether each trail that begins with `prefix` is one of `routes`, or belongs to one of `branches`.
spec fn Breakage.has_trails(
  self,
  start: NodeId,
  goal: NodeId,
  prefix: [LinkId],
  routes: [List<LinkId>],
  branches: [Branch],
) -> Bool {
  every route: Route {
    if @is_trail(start, route.links, goal) and begins_with(route.links, prefix, prefix.size) {
      is_among(route.links, routes) or is_in_branches(route.links, branches)
    }
  }
}

spec fn Breakage.are_found(
  self,
  start: NodeId,
  branches: [Branch],
  goal: NodeId,
  found: Set<List<LinkId>>,
) -> Bool {
  (every route in found { @is_route(start, route, goal) }) and every branch in branches {
    @is_branch(start, branch.route, branch.fixed, goal) and found.has(branch.route)
  }
}

// After its fixed links, a branch stops as soon as it reaches the goal.
spec fn Breakage.is_branch(self, start: NodeId, route: [LinkId], fixed: Int, goal: NodeId) -> Bool {
  @is_route(start, route, goal)
    and 0 <= fixed <= route.size
    and every at in fixed..route.size { @node_at(start, route, at) != goal }
}

spec fn Breakage.is_true_approach(self, approach: Approach, goal: NodeId) -> Bool {
  approach.goal == goal
    and approach.onward.size == @nodes.size
    and approach.is_closed.size == @links.size
    and every from, onward in approach.onward {
      if onward is some(link) {
        from != goal and @leaves(from, link) and approach.arrives(@links[link].to)
      }
    }
}

spec fn Approach.arrives(self, node: NodeId) -> Bool {
  node == @goal or (node < @onward.size and @onward[node] is not none)
}

// Whether each open link that would add a node to the approach is one of `waiting`.
spec fn Breakage.is_widest(self, approach: Approach, waiting: [LinkId]) -> Bool {
  approach.is_closed.size == @links.size and every id, link in @links {
    if not approach.is_closed[id] and approach.arrives(link.to) {
      approach.arrives(link.from) or waiting.has(id)
    }
  }
}

spec fn Approach.closes_only(self, route: [LinkId], count: Int) -> Bool {
  every link, is_closed in @is_closed {
    if is_closed {
      any at in 0..min(count, route.size) { route[at] == link }
    }
  }
}

// The rest of a trail is open, so the approach has each node on it.
proof fn trail_arrives(
  breakage: Breakage,
  approach: Approach,
  start: NodeId,
  trail: [LinkId],
  closed: Int,
  at: Int,
) {
  require breakage.is_trail(start, trail, approach.goal), breakage.is_widest(approach, [])
  require approach.closes_only(trail, closed), 0 <= closed <= at <= trail.size
  claim approach.arrives(breakage.node_at(start, trail, at))
  decreases trail.size - at

  if at < trail.size {
    trail_arrives(breakage, approach, start, trail, closed, at + 1)
  }
}

proof fn fork_is_branch(
  breakage: Breakage,
  start: NodeId,
  route: [LinkId],
  at: Int,
  turn: LinkId,
  way: [LinkId],
  goal: NodeId,
) {
  require breakage.is_route(start, route, goal), 0 <= at <= route.size
  require breakage.leaves(breakage.node_at(start, route, at), turn)
  require breakage.is_route(breakage.links[turn].to, way, goal)
  require every count in 0..way.size {
    breakage.node_at(breakage.links[turn].to, way, count) != goal
  }

  claim breakage.is_branch(start, route[..at] + [turn] + way, at + 1, goal)
}

// A trail that follows a branch for `at` links ends with it, stays on it, or takes one of `turns`.
proof fn turns_have_trails(
  breakage: Breakage,
  start: NodeId,
  branch: Branch,
  at: Int,
  approach: Approach,
  turns: [LinkId],
  forks: [Branch],
) {
  require breakage.is_branch(start, branch.route, branch.fixed, approach.goal),
    branch.fixed <= at <= branch.route.size
  require breakage.is_widest(approach, []), approach.closes_only(branch.route, at)
  require every turn, link in breakage.links {
    if link.from == breakage.node_at(start, branch.route, at) and turn != branch.route.get(at) {
      approach.is_closed[turn] or not approach.arrives(link.to) or turns.has(turn)
    }
  }

  require every turn in turns { is_in_branches(branch.route[..at] + [turn], forks) }
  require at == branch.route.size
    or breakage.has_trails(start, approach.goal, branch.route[..at + 1], [branch.route], forks)
  claim breakage.has_trails(start, approach.goal, branch.route[..at], [branch.route], forks)

  prove every route: Route {
    if breakage.is_trail(start, route.links, approach.goal)
        and begins_with(route.links, branch.route, at) {
      route.links == branch.route or is_in_branches(route.links, forks)
    }
  } by {
    if at < route.links.size {
      trail_arrives(breakage, approach, start, route.links, at, at + 1)
    }
  }
}
