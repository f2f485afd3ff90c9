// Why the graph is true to the descriptions: each route is a path, and each path to a broken pair
// is a route.
part of findings

// Whether this link goes where its step really leads from `pair`.
spec fn is_link_from(
  messages: Comparison,
  broken: Set<Pair>,
  links: [Link],
  pair: Pair,
  id: LinkId,
) -> Bool {
  id < links.size
    and links[id].to < broken.size
    and messages.inside(pair, links[id].step) == broken.keys()[links[id].to]
}

spec fn has_step(links: [Link], ids: [LinkId], step: Step) -> Bool {
  any id in ids { id < links.size and links[id].step == step }
}

spec fn are_links_from(
  messages: Comparison,
  broken: Set<Pair>,
  links: [Link],
  pair: Pair,
  ids: [LinkId],
) -> Bool {
  (every id in ids { is_link_from(messages, broken, links, pair, id) }) and every step: Step {
    if messages.inside(pair, step) is some(inner) and broken.has(inner) {
      has_step(links, ids, step)
    }
  }
}

spec fn are_nodes_of(
  messages: Comparison,
  broken: Set<Pair>,
  links: [Link],
  nodes: [Node],
) -> Bool {
  nodes.size <= broken.size and every at, node in nodes {
    messages.are_problems_at(broken.keys()[at], node.problems)
      and are_links_from(messages, broken, links, broken.keys()[at], node.links)
  }
}

// Whether each node lists just the links that leave it.
spec fn are_exits_of(nodes: [Node], links: [Link]) -> Bool {
  (every id, link in links { link.from < nodes.size and nodes[link.from].links.has(id) })
    and every from, node in nodes {
      every id in node.links { id < links.size and links[id].from == from }
    }
}

spec fn are_entrances_of(node_count: Int, links: [Link], entrances: [List<LinkId>]) -> Bool {
  entrances.size == node_count
    and (every id, link in links { link.to < node_count and entrances[link.to].has(id) })
}

// A route of any length, for an `every` to range over.
spec data Route { links: List<LinkId> }

spec fn Breakage.leaves(self, from: NodeId, link: LinkId) -> Bool {
  link < @links.size and @links[link].from == from
}

// Where a route has got to after `count` links.
spec fn Breakage.node_at(self, start: NodeId, route: [LinkId], count: Int) -> NodeId {
  link = route.get(count - 1) else return start
  @links.get(link)?.to else start
}

spec fn Breakage.is_route(self, start: NodeId, route: [LinkId], goal: NodeId) -> Bool {
  @node_at(start, route, route.size) == goal
    and every at, link in route { @leaves(@node_at(start, route, at), link) }
}

spec fn Breakage.are_routes(self, start: NodeId, routes: [List<LinkId>], goal: NodeId) -> Bool {
  every route in routes { @is_route(start, route, goal) }
}

// A trail is a route that follows no link twice.
spec fn Breakage.is_trail(self, start: NodeId, route: [LinkId], goal: NodeId) -> Bool {
  @is_route(start, route, goal) and every later in 0..route.size {
    every earlier in 0..later { route[earlier] != route[later] }
  }
}

spec fn is_among(route: [LinkId], routes: [List<LinkId>]) -> Bool {
  any each in routes { each == route }
}

spec fn Breakage.steps(self, route: [LinkId]) -> [Step] {
  route.map(link => @links.get(link)?.step else Step.item)
}

// The links that a path follows from `start`.
spec fn Breakage.route_along(self, start: NodeId, path: [Step]) -> [LinkId] {
  decreases path.size

  step = path.last() else return []
  earlier = @route_along(start, path[..path.size - 1])
  node = @nodes.get(@node_at(start, earlier, earlier.size)) else return []
  earlier + [node.links.first_where(id => @links.get(id)?.step == step) else 0]
}

proof fn route_is_path(breakage: Breakage, start: NodeId, route: [LinkId], goal: NodeId) {
  require breakage.is_route(start, route, goal), start < breakage.nodes.size
  claim goal < breakage.nodes.size
    and breakage.comparison.follow(breakage.broken.keys()[start], breakage.steps(route))
      == breakage.broken.keys()[goal]
  decreases route.size

  if route.last() is some(link) {
    last = route.size - 1
    earlier = breakage.steps(route[..last])
    step = breakage.links[link].step
    route_is_path(breakage, start, route[..last], breakage.node_at(start, route, last))
    comparison.follow_further(breakage.comparison, breakage.broken.keys()[start], earlier, step)
  }
}

proof fn path_is_route(breakage: Breakage, start: NodeId, root: Pair, path: [Step], goal: NodeId) {
  require breakage.broken.keys().get(start) == root
  require breakage.comparison.is_covered(root, breakage.broken)
  require breakage.broken.keys().get(goal) is some(pair)
    and breakage.comparison.follow(root, path) == pair
    and breakage.comparison.is_broken(pair)
  claim breakage.is_route(start, breakage.route_along(start, path), goal)
    and breakage.steps(breakage.route_along(start, path)) == path
  decreases path.size

  if path.last() is some(step) {
    messages = breakage.comparison
    earlier = path[..path.size - 1]
    comparison.follow_further(messages, root, earlier, step)
    if messages.follow(root, earlier) is some(outer) {
      comparison.broken_part_breaks(messages, outer, step, breakage.broken.keys()[goal])
      prove breakage.broken.has(outer)
      if breakage.broken.position(outer) is some(from) {
        path_is_route(breakage, start, root, earlier, from)
        prove has_step(breakage.links, breakage.nodes[from].links, step)
      }
    }
  }
}
