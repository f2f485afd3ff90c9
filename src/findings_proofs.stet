// Why the findings are right. Each visit ends a true path, and every link from a visited node is
// tried. So each node that a path leads to is visited, and gets its findings.
part of findings

// Whether this link goes where its step really leads from `pair`.
spec fn is_link_from(
  messages: Comparison,
  broken: Set<Pair>,
  links: [Link],
  pair: Pair,
  id: LinkId,
) -> Bool {
  id < links.size
    and links[id].to < broken.size
    and messages.inside(pair, links[id].step) == broken.keys()[links[id].to]
}

spec fn has_step(links: [Link], ids: [LinkId], step: Step) -> Bool {
  any id in ids { id < links.size and links[id].step == step }
}

spec fn are_links_from(
  messages: Comparison,
  broken: Set<Pair>,
  links: [Link],
  pair: Pair,
  ids: [LinkId],
) -> Bool {
  (every id in ids { is_link_from(messages, broken, links, pair, id) }) and every step: Step {
    if messages.inside(pair, step) is some(inner) and broken.has(inner) {
      has_step(links, ids, step)
    }
  }
}

spec fn are_nodes_of(
  messages: Comparison,
  broken: Set<Pair>,
  links: [Link],
  nodes: [Node],
) -> Bool {
  nodes.size <= broken.size and every at, node in nodes {
    messages.are_problems_at(broken.keys()[at], node.problems)
      and are_links_from(messages, broken, links, broken.keys()[at], node.links)
  }
}

spec fn Breakage.leaves(self, from: NodeId, link: LinkId) -> Bool {
  link < @links.size and @links[link].from == from
}

// Where a route has got to after `count` links.
spec fn Breakage.node_at(self, start: NodeId, route: [LinkId], count: Int) -> NodeId {
  link = route.get(count - 1) else return start
  @links.get(link)?.to else start
}

spec fn Breakage.is_route(self, start: NodeId, route: [LinkId], goal: NodeId) -> Bool {
  @node_at(start, route, route.size) == goal
    and every at, link in route { @leaves(@node_at(start, route, at), link) }
}

// Whether each node lists just the links that leave it.
spec fn are_exits_of(nodes: [Node], links: [Link]) -> Bool {
  (every id, link in links { link.from < nodes.size and nodes[link.from].links.has(id) })
    and every from, node in nodes {
      every id in node.links { id < links.size and links[id].from == from }
    }
}

spec fn are_entrances_of(node_count: Int, links: [Link], entrances: [List<LinkId>]) -> Bool {
  entrances.size == node_count
    and (every id, link in links { link.to < node_count and entrances[link.to].has(id) })
}

spec fn Search.route(self, visit: Size) -> [LinkId] { route_to(@visits, visit) }

spec fn route_to(visits: [Visit], visit: Size) -> [LinkId] {
  decreases visit

  arrival = visits.get(visit)?.arrival else return []
  if arrival.previous_visit >= visit { return [] }
  route_to(visits, arrival.previous_visit) + [arrival.link]
}

spec fn Breakage.steps(self, route: [LinkId]) -> [Step] {
  route.map(link => @links.get(link)?.step else Step.item)
}

spec fn Breakage.is_true_visit(self, search: Search, start: NodeId, visit: Visit) -> Bool {
  visit.node < @nodes.size
    and if visit.arrival is some(arrival) {
      search.visits.get(arrival.previous_visit) is some(previous)
        and search.visits_to[previous.node][0] == arrival.previous_visit
        and previous.node < @nodes.size
        and @nodes[previous.node].links.has(arrival.link)
        and @links.get(arrival.link)?.to == visit.node
    } else {
      visit.node == start
    }
}

spec fn Breakage.is_true_search(self, search: Search, start: NodeId) -> Bool {
  search.visits.size > 0
    and search.visits[0].arrival is none
    and every visit in search.visits { @is_true_visit(search, start, visit) }
}

// Whether a visit arrives at the end of `link` by it.
spec fn Breakage.is_tried(self, search: Search, link: LinkId) -> Bool {
  link < @links.size
    and search.visits_to.get(@links[link].to) is some(listed)
    and any at in listed { search.last_link(at) == link }
}

spec fn Search.last_link(self, visit: Size) -> LinkId? { @visits.get(visit)?.arrival?.link }

// Whether the search has tried each link from its first `count` nodes.
spec fn Breakage.is_explored(self, search: Search, count: Int) -> Bool {
  count <= search.visits_to.size and every at in 0..count {
    @nodes.get(search.visits_to.keys()[at]) is some(node)
      and every link in node.links { @is_tried(search, link) }
  }
}

spec fn Breakage.is_whole_search(self, search: Search, start: NodeId) -> Bool {
  @is_true_search(search, start) and @is_explored(search, search.visits_to.size)
}

proof fn visit_ends_its_route(breakage: Breakage, search: Search, start: NodeId, at: Size) {
  require breakage.is_true_search(search, start), at < search.visits.size
  claim breakage.is_route(start, search.route(at), search.visits[at].node)
  decreases at

  if search.visits[at].arrival is some(arrival) {
    visit_ends_its_route(breakage, search, start, arrival.previous_visit)
  }
}

proof fn route_is_path(breakage: Breakage, start: NodeId, route: [LinkId], goal: NodeId) {
  require breakage.is_route(start, route, goal), start < breakage.nodes.size
  claim goal < breakage.nodes.size
    and breakage.comparison.follow(breakage.broken.keys()[start], breakage.steps(route))
      == breakage.broken.keys()[goal]
  decreases route.size

  if route.last() is some(link) {
    last = route.size - 1
    earlier = breakage.steps(route[..last])
    step = breakage.links[link].step
    route_is_path(breakage, start, route[..last], breakage.node_at(start, route, last))
    comparison.follow_further(breakage.comparison, breakage.broken.keys()[start], earlier, step)
  }
}

// Whether a problem at the node `id` has a finding, which covers each path that leads there.
spec fn Breakage.is_reported(
  self,
  root: Pair,
  id: NodeId,
  problem: Problem,
  found: [Finding],
) -> Bool {
  any finding in found {
    finding.problem == problem and @is_finding_at(root, id, finding)
  }
}

spec fn Breakage.is_finding_at(self, root: Pair, id: NodeId, finding: Finding) -> Bool {
  @broken.keys().get(id) is some(pair)
    and finding.is_about(@comparison, root, pair)
    and (finding.has_more_paths or every path: MessagePath {
      if @comparison.follow(root, path.steps) == pair {
        any listed in finding.paths { listed == path.steps }
      }
    })
}

proof fn routes_cover_finding(
  breakage: Breakage,
  start: NodeId,
  root: Pair,
  goal: NodeId,
  routes: [List<LinkId>],
  finding: Finding,
) {
  require breakage.broken.keys().get(start) == root
  require breakage.comparison.is_covered(root, breakage.broken)
  require breakage.broken.keys().get(goal) is some(pair)
    and finding.is_about(breakage.comparison, root, pair)
  require finding.has_more_paths or every route: Route {
    if breakage.is_route(start, route.links, goal) { is_among(route.links, routes) }
  }

  require finding.paths.size == routes.size
  require every at, route in routes { finding.paths[at] == breakage.steps(route) }
  claim breakage.is_finding_at(root, goal, finding)

  pair = breakage.broken.keys()[goal]
  comparison.problem_breaks(breakage.comparison, pair, finding.problem)
  prove every path: MessagePath {
    if not finding.has_more_paths and breakage.comparison.follow(root, path.steps) == pair {
      any listed in finding.paths { listed == path.steps }
    }
  } by {
    path_is_route(breakage, start, root, path.steps, goal)
  }
}

proof fn problem_is_reported(
  breakage: Breakage,
  search: Search,
  start: NodeId,
  root: Pair,
  found: [Finding],
  path: MessagePath,
  problem: Problem,
) {
  require breakage.is_whole_search(search, start), breakage.broken.keys().get(start) == root
  require breakage.comparison.is_covered(root, breakage.broken)
  require every id, _ in search.visits_to {
    id < breakage.nodes.size
      and every each in breakage.nodes[id].problems { breakage.is_reported(root, id, each, found) }
  }

  require breakage.comparison.leads_to(root, path, problem)
  claim any finding in found { finding.covers(breakage.comparison, root, path, problem) }

  if breakage.comparison.follow(root, path.steps) is some(pair) {
    comparison.problem_breaks(breakage.comparison, pair, problem)
    if breakage.broken.position(pair) is some(id) {
      path_is_route(breakage, start, root, path.steps, id)
      route_has_a_visit(breakage, search, start, breakage.route_along(start, path.steps), id)
      prove breakage.is_reported(root, id, problem, found)
    }
  }
}
