// Why no route is missed. Each has been listed, or has a Join that's waiting, or was skipped since
// it follows a link twice.
part of findings

// Whether `walk` ends with `route` from its link `at`, and has `link` just before that.
spec fn ends_as(walk: [LinkId], link: LinkId?, route: [LinkId], at: Int) -> Bool {
  cut = walk.size - route.size + at
  0 <= at <= route.size and cut >= 0 and walk[cut..] == route[at..] and walk.get(cut - 1) == link
}

// Whether `walk` is one of the routes that a Join with these fields stands for.
spec fn Search.joins(
  self,
  walk: [LinkId],
  route: [LinkId],
  at: Int,
  place: PlaceId,
  nth: Size,
) -> Bool {
  @visits_to.get(place) is some(listed)
    and any later in nth..listed.size { ends_as(walk, @last_link(listed[later]), route, at) }
}

spec fn Search.is_waiting(self, walk: [LinkId], waiting: [Join]) -> Bool {
  any join in waiting {
    @joins(walk, join.known.route, join.at, join.place, join.nth)
  }
}

spec fn Breakage.are_joins(self, start: PlaceId, waiting: [Join], goal: PlaceId) -> Bool {
  every join in waiting {
    @is_route(start, join.known.route, goal)
      and join.at <= join.known.route.size
      and join.place == @place_at(start, join.known.route, join.at)
  }
}

// Whether `walk` joins `route` after `from..to` of its links.
spec fn Breakage.joins_within(
  self,
  search: Search,
  start: PlaceId,
  walk: [LinkId],
  route: [LinkId],
  from: Int,
  to: Int,
) -> Bool {
  any at in from..to {
    search.joins(walk, route, at, @place_at(start, route, at), 1)
  }
}

// Whether a route enters its first `count` places as their first visits do.
spec fn Breakage.is_direct(
  self,
  search: Search,
  start: PlaceId,
  route: [LinkId],
  count: Int,
) -> Bool {
  every at in 0..count {
    search.visits_to.get(@place_at(start, route, at)) is some(listed)
      and search.last_link(listed[0]) == route.get(at - 1)
  }
}

proof fn visit_is_direct(breakage: Breakage, search: Search, start: PlaceId, at: Size) {
  require breakage.is_true_search(search, start), at < search.visits.size
  claim breakage.is_direct(search, start, search.route(at), search.route(at).size)
  claim search.last_link(at) == search.route(at).last()
  decreases at

  if search.visits[at].arrival is some(arrival) {
    visit_is_direct(breakage, search, start, arrival.previous_visit)
  }
}

proof fn route_has_a_visit(
  breakage: Breakage,
  search: Search,
  start: PlaceId,
  route: [LinkId],
  goal: PlaceId,
) {
  require breakage.is_whole_search(search, start), breakage.is_route(start, route, goal)
  claim search.visits_to.get(goal) is some(listed)
    and any at in listed { search.last_link(at) == route.last() }
  decreases route.size

  if route.last() is some(link) {
    route_has_a_visit(breakage, search, start, route[..route.size - 1], breakage.links[link].from)
    prove breakage.is_tried(search, link)
  }
}

// Going backward, a walk either keeps to a direct route, or leaves it as some later visit arrived.
proof fn walk_joins_route(
  breakage: Breakage,
  search: Search,
  start: PlaceId,
  walk: [LinkId],
  route: [LinkId],
  at: Int,
  goal: PlaceId,
) {
  require breakage.is_whole_search(search, start)
  require breakage.is_route(start, walk, goal), breakage.is_route(start, route, goal)
  require breakage.is_direct(search, start, route, at), ends_as(walk, route.get(at - 1), route, at)
  claim walk == route or breakage.joins_within(search, start, walk, route, 0, at)
  decreases at

  if at > 0 {
    head = walk[..walk.size - route.size + at - 1]
    place = breakage.place_at(start, route, at - 1)
    route_has_a_visit(breakage, search, start, head, place)
    if head.last() == route.get(at - 2) {
      walk_joins_route(breakage, search, start, walk, route, at - 1, goal)
    } else {
      // Some visit arrived as the walk does, and it isn't the first, which the route follows.
      prove search.joins(walk, route, at - 1, place, 1)
    }
  }
}

// Every other route to the goal joins the shortest somewhere.
proof fn walk_joins_shortest(
  breakage: Breakage,
  search: Search,
  start: PlaceId,
  walk: [LinkId],
  route: [LinkId],
  goal: PlaceId,
) {
  require breakage.is_whole_search(search, start), breakage.is_route(start, walk, goal)
  require search.visits_to.get(goal) is some(listed) and route == search.route(listed[0])
  claim walk == route or breakage.joins_within(search, start, walk, route, 0, route.size + 1)

  visit_is_direct(breakage, search, start, search.visits_to[goal][0])
  visit_ends_its_route(breakage, search, start, search.visits_to[goal][0])
  route_has_a_visit(breakage, search, start, walk, goal)
  if walk.last() == route.last() {
    walk_joins_route(breakage, search, start, walk, route, route.size, goal)
  }
}

proof fn join_is_route(
  breakage: Breakage,
  start: PlaceId,
  head: [LinkId],
  known: [LinkId],
  at: Int,
  goal: PlaceId,
) {
  require breakage.is_route(start, known, goal), 0 <= at <= known.size
  require breakage.is_route(start, head, breakage.place_at(start, known, at))
  claim breakage.is_route(start, head + known[at..], goal)
}

// What a Join stands for is its own route, the next Join at its place, and those before that place.
proof fn join_is_split(
  breakage: Breakage,
  search: Search,
  start: PlaceId,
  walk: [LinkId],
  join: Join,
  head: [LinkId],
  route: [LinkId],
  goal: PlaceId,
) {
  require breakage.is_whole_search(search, start)
  require breakage.is_route(start, walk, goal), breakage.is_route(start, route, goal)
  require search.joins(walk, join.known.route, join.at, join.place, join.nth)
  require head == search.route(search.visits_to[join.place][join.nth])
  require route == head + join.known.route[join.at..]
  claim walk == route
    or search.joins(walk, join.known.route, join.at, join.place, join.nth + 1)
    or breakage.joins_within(search, start, walk, route, 0, head.size)

  visit = search.visits_to[join.place][join.nth]
  if ends_as(walk, search.last_link(visit), join.known.route, join.at) {
    visit_is_direct(breakage, search, start, visit)

    walk_joins_route(breakage, search, start, walk, route, head.size, goal)
  }
}

// Whether the link before `at` comes again.
spec fn is_repeated(route: [LinkId], at: Int) -> Bool {
  at > 0 and any later in at..route.size { route[later] == route[at - 1] }
}

proof fn repeat_is_no_trail(
  breakage: Breakage,
  search: Search,
  start: PlaceId,
  walk: [LinkId],
  route: [LinkId],
  repeated: Int,
  goal: PlaceId,
) {
  require is_repeated(route, repeated)
  require walk == route or breakage.joins_within(search, start, walk, route, 0, repeated)
  claim not breakage.is_trail(start, walk, goal)
}
