// Why a search is right. Each visit ends a true route, and every link from a visited node is tried.
// So each node that a route leads to is visited.
part of findings

spec fn Search.route(self, visit: Size) -> [LinkId] { route_to(@visits, visit) }

spec fn route_to(visits: [Visit], visit: Size) -> [LinkId] {
  decreases visit

  arrival = visits.get(visit)?.arrival else return []
  if arrival.previous_visit >= visit { return [] }
  route_to(visits, arrival.previous_visit) + [arrival.link]
}

spec fn Search.is_first_route(self, route: [LinkId], goal: NodeId) -> Bool {
  @visits_to.get(goal) is some(listed) and route == @route(listed[0])
}

spec fn Search.last_link(self, visit: Size) -> LinkId? { @visits.get(visit)?.arrival?.link }

spec fn Breakage.is_true_visit(self, search: Search, start: NodeId, visit: Visit) -> Bool {
  visit.node < @nodes.size
    and if visit.arrival is some(arrival) {
      search.visits.get(arrival.previous_visit) is some(previous)
        and search.visits_to[previous.node][0] == arrival.previous_visit
        and previous.node < @nodes.size
        and @nodes[previous.node].links.has(arrival.link)
        and @links.get(arrival.link)?.to == visit.node
    } else {
      visit.node == start
    }
}

spec fn Breakage.is_true_search(self, search: Search, start: NodeId) -> Bool {
  search.visits.size > 0
    and search.visits[0].arrival is none
    and every visit in search.visits { @is_true_visit(search, start, visit) }
}

// Whether a visit arrives at the end of `link` by it.
spec fn Breakage.is_tried(self, search: Search, link: LinkId) -> Bool {
  link < @links.size
    and search.visits_to.get(@links[link].to) is some(listed)
    and any at in listed { search.last_link(at) == link }
}

// Whether the search has tried each link from its first `count` nodes.
spec fn Breakage.is_explored(self, search: Search, count: Int) -> Bool {
  count <= search.visits_to.size and every at in 0..count {
    @nodes.get(search.visits_to.keys()[at]) is some(node)
      and every link in node.links { @is_tried(search, link) }
  }
}

spec fn Breakage.is_whole_search(self, search: Search, start: NodeId) -> Bool {
  @is_true_search(search, start) and @is_explored(search, search.visits_to.size)
}

// Whether a route enters its first `count` nodes as their first visits do.
spec fn Breakage.is_direct(
  self,
  search: Search,
  start: NodeId,
  route: [LinkId],
  count: Int,
) -> Bool {
  every at in 0..count {
    search.visits_to.get(@node_at(start, route, at)) is some(listed)
      and search.last_link(listed[0]) == route.get(at - 1)
  }
}

proof fn visit_ends_its_route(breakage: Breakage, search: Search, start: NodeId, at: Size) {
  require breakage.is_true_search(search, start), at < search.visits.size
  claim breakage.is_route(start, search.route(at), search.visits[at].node)
  decreases at

  if search.visits[at].arrival is some(arrival) {
    visit_ends_its_route(breakage, search, start, arrival.previous_visit)
  }
}

proof fn visit_is_direct(breakage: Breakage, search: Search, start: NodeId, at: Size) {
  require breakage.is_true_search(search, start), at < search.visits.size
  claim breakage.is_direct(search, start, search.route(at), search.route(at).size)
  claim search.last_link(at) == search.route(at).last()
  decreases at

  if search.visits[at].arrival is some(arrival) {
    visit_is_direct(breakage, search, start, arrival.previous_visit)
  }
}

// The nodes on a route were all visited before its end was.
proof fn first_route_stops_at_goal(
  breakage: Breakage,
  search: Search,
  start: NodeId,
  at: Size,
  goal: NodeId,
) {
  require breakage.is_true_search(search, start), at < search.visits.size
  require every earlier in 0..at { search.visits[earlier].node != goal }
  claim every count in 0..search.route(at).size {
    breakage.node_at(start, search.route(at), count) != goal
  }

  decreases at

  if search.visits[at].arrival is some(arrival) {
    first_route_stops_at_goal(breakage, search, start, arrival.previous_visit, goal)
  }
}

proof fn route_has_a_visit(
  breakage: Breakage,
  search: Search,
  start: NodeId,
  route: [LinkId],
  goal: NodeId,
) {
  require breakage.is_whole_search(search, start), breakage.is_route(start, route, goal)
  claim search.visits_to.get(goal) is some(listed)
    and any at in listed { search.last_link(at) == route.last() }
  decreases route.size

  if route.last() is some(link) {
    route_has_a_visit(breakage, search, start, route[..route.size - 1], breakage.links[link].from)
    prove breakage.is_tried(search, link)
  }
}
