// Why no route is missed. Each has been listed, or has a Join that's waiting, or was skipped since
// it follows a link twice.
part of findings

// Whether `route` ends with `known` from its link `at`, and has `link` just before that.
spec fn ends_as(route: [LinkId], link: LinkId?, known: [LinkId], at: Int) -> Bool {
  cut = route.size - known.size + at
  0 <= at <= known.size and cut >= 0 and route[cut..] == known[at..] and route.get(cut - 1) == link
}

// Whether `route` is one of the routes that a Join with these fields stands for.
spec fn Search.joins(
  self,
  route: [LinkId],
  known: [LinkId],
  at: Int,
  node: NodeId,
  nth: Size,
) -> Bool {
  @visits_to.get(node) is some(listed)
    and any later in nth..listed.size { ends_as(route, @last_link(listed[later]), known, at) }
}

spec fn Search.is_waiting(self, route: [LinkId], waiting: [Join]) -> Bool {
  any join in waiting {
    @joins(route, join.known.route, join.at, join.node, join.nth)
  }
}

// Whether the route is still to be tried, or else it's no trail, and a skip has been noted.
spec fn Breakage.accounts_for(
  self,
  search: Search,
  start: NodeId,
  goal: NodeId,
  untried: Untried,
  route: [LinkId],
) -> Bool {
  search.is_waiting(route, untried.waiting.items())
    or (untried.has_skipped and not @is_trail(start, route, goal))
}

spec fn Breakage.are_joins(self, start: NodeId, waiting: [Join], goal: NodeId) -> Bool {
  every join in waiting {
    @is_route(start, join.known.route, goal)
      and join.at <= join.known.route.size
      and join.node == @node_at(start, join.known.route, join.at)
  }
}

// Whether `route` joins `known` after `from..to` of its links.
spec fn Breakage.joins_within(
  self,
  search: Search,
  start: NodeId,
  route: [LinkId],
  known: [LinkId],
  from: Int,
  to: Int,
) -> Bool {
  any at in from..to {
    search.joins(route, known, at, @node_at(start, known, at), 1)
  }
}

// Going backward, a route either keeps to a direct one, or leaves it as some later visit arrived.
proof fn route_joins_known(
  breakage: Breakage,
  search: Search,
  start: NodeId,
  route: [LinkId],
  known: [LinkId],
  at: Int,
  goal: NodeId,
) {
  require breakage.is_whole_search(search, start)
  require breakage.is_route(start, route, goal), breakage.is_route(start, known, goal)
  require breakage.is_direct(search, start, known, at), ends_as(route, known.get(at - 1), known, at)
  claim route == known or breakage.joins_within(search, start, route, known, 0, at)
  decreases at

  if at > 0 {
    head = route[..route.size - known.size + at - 1]
    node = breakage.node_at(start, known, at - 1)
    route_has_a_visit(breakage, search, start, head, node)
    if head.last() == known.get(at - 2) {
      route_joins_known(breakage, search, start, route, known, at - 1, goal)
    } else {
      // Some visit arrived as the route does, and it isn't the first, which `known` follows.
      prove search.joins(route, known, at - 1, node, 1)
    }
  }
}

// Every other route to the goal joins the shortest somewhere.
proof fn all_join_shortest(
  breakage: Breakage,
  search: Search,
  start: NodeId,
  shortest: [LinkId],
  goal: NodeId,
) {
  require breakage.is_whole_search(search, start), search.is_first_route(shortest, goal)
  claim every route: Route {
    if breakage.is_route(start, route.links, goal) {
      route.links == shortest
        or breakage.joins_within(search, start, route.links, shortest, 0, shortest.size + 1)
    }
  } by {
    visit_is_direct(breakage, search, start, search.visits_to[goal][0])
    visit_ends_its_route(breakage, search, start, search.visits_to[goal][0])
    route_has_a_visit(breakage, search, start, route.links, goal)
    if route.links.last() == shortest.last() {
      route_joins_known(breakage, search, start, route.links, shortest, shortest.size, goal)
    }
  }
}

// What a Join stands for is its own route, the next Join at its node, and those before that node.
proof fn join_is_split(
  breakage: Breakage,
  search: Search,
  start: NodeId,
  route: [LinkId],
  join: Join,
  head: [LinkId],
  tried: [LinkId],
  goal: NodeId,
) {
  require breakage.is_whole_search(search, start)
  require breakage.is_route(start, route, goal), breakage.is_route(start, tried, goal)
  require search.joins(route, join.known.route, join.at, join.node, join.nth)
  require head == search.route(search.visits_to[join.node][join.nth])
  require tried == head + join.known.route[join.at..]
  claim route == tried
    or search.joins(route, join.known.route, join.at, join.node, join.nth + 1)
    or breakage.joins_within(search, start, route, tried, 0, head.size)

  visit = search.visits_to[join.node][join.nth]
  if ends_as(route, search.last_link(visit), join.known.route, join.at) {
    visit_is_direct(breakage, search, start, visit)

    route_joins_known(breakage, search, start, route, tried, head.size, goal)
  }
}

// Whether the link before `at` comes again.
spec fn is_repeated(route: [LinkId], at: Int) -> Bool {
  at > 0 and any later in at..route.size { route[later] == route[at - 1] }
}

proof fn repeat_is_no_trail(
  breakage: Breakage,
  search: Search,
  start: NodeId,
  route: [LinkId],
  tried: [LinkId],
  repeated: Int,
  goal: NodeId,
) {
  require is_repeated(tried, repeated)
  require route == tried or breakage.joins_within(search, start, route, tried, 0, repeated)
  claim not breakage.is_trail(start, route, goal)
}

// Of the routes that a Join stands for, each is its own, or is offered again, or is no trail.
proof fn trying_loses_no_trail(
  breakage: Breakage,
  search: Search,
  start: NodeId,
  join: Join,
  head: [LinkId],
  tried: [LinkId],
  repeated: Int,
  goal: NodeId,
) {
  require breakage.is_whole_search(search, start), breakage.are_joins(start, [join], goal)
  require search.visits_to.get(join.node) is some(listed)
    and join.nth < listed.size
    and head == search.route(listed[join.nth])
  require tried == head + join.known.route[join.at..], repeated == 0 or is_repeated(tried, repeated)
  claim breakage.is_route(start, tried, goal)
  claim every route: Route {
    if breakage.is_route(start, route.links, goal)
        and search.joins(route.links, join.known.route, join.at, join.node, join.nth) {
      search.joins(route.links, join.known.route, join.at, join.node, join.nth + 1)
        or breakage.joins_within(search, start, route.links, tried, repeated, head.size)
        or if repeated == 0 {
          route.links == tried
        } else {
          not breakage.is_trail(start, route.links, goal)
        }
    }
  } by {
    join_is_split(breakage, search, start, route.links, join, head, tried, goal)
    if repeated > 0
        and (route.links == tried
          or breakage.joins_within(search, start, route.links, tried, 0, repeated)) {
      repeat_is_no_trail(breakage, search, start, route.links, tried, repeated, goal)
    }
  }

  visit_ends_its_route(breakage, search, start, search.visits_to[join.node][join.nth])
}
