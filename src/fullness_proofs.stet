// Why a finding with room lists every path that passes no field twice. Each such path is a trail,
// and the first search only misses a trail if it's been through a place that's full.
part of findings

// Whether the path to each visit has all the links of the path to its shortcut.
spec fn are_shortcuts_true(visits: [Visit]) -> Bool {
  every at, visit in visits {
    visit.shortcut <= at
      and every link in route_to(visits, visit.shortcut) { route_to(visits, at).has(link) }
  }
}

spec fn is_true_shortcut(visits: [Visit], next: Visit) -> Bool {
  arrival = next.arrival else return next.shortcut == visits.size
  arrival.previous_visit < visits.size
    and next.shortcut < visits.size
    and every link in route_to(visits, next.shortcut) {
      route_to(visits, arrival.previous_visit).has(link)
    }
}

proof fn shortcuts_are_kept(visits: [Visit], next: Visit) {
  require are_shortcuts_true(visits), is_true_shortcut(visits, next)
  claim are_shortcuts_true(visits + [next])

  prove every at in 0..visits.size { route_to(visits + [next], at) == route_to(visits, at) }
}

spec fn Search.is_full(self, place: PlaceId, max_paths: Int) -> Bool {
  @turned_away.has(place) and @visits_to.get(place) is some(visits) and visits.size >= max_paths
}

spec fn Search.has_no_room(self, max_paths: Int) -> Bool {
  every _, visits in @visits_to { visits.size >= max_paths }
}

// Whether the search followed `link` from a visit, or had one of its two reasons not to.
spec fn Breakage.is_fairly_tried(
  self,
  search: Search,
  max_paths: Int,
  from: Size,
  link: LinkId,
) -> Bool {
  (any visit in search.visits { visit.arrival == Arrival { previous_visit: from, link } })
    or search.route(from).has(link)
    or (link < @links.size and search.is_full(@links[link].to, max_paths))
}

spec fn Breakage.is_fairly_explored(self, search: Search, max_paths: Int, count: Int) -> Bool {
  count <= search.visits.size and every from in 0..count {
    every link, exit in @links {
      if exit.from == search.visits[from].place { @is_fairly_tried(search, max_paths, from, link) }
    }
  }
}

// Whether `crowded` has each place that's full, and all that they lead to.
spec fn Breakage.is_crowding(self, search: Search, max_paths: Int, crowded: Set<PlaceId>) -> Bool {
  (every id in search.turned_away {
    if search.is_full(id, max_paths) { crowded.has(id) }
  }) and every id in crowded { @is_passed_on(id, crowded.keys()) }
}

proof fn trail_has_a_visit(
  breakage: Breakage,
  search: Search,
  max_paths: Int,
  crowded: Set<PlaceId>,
  start: PlaceId,
  trail: [LinkId],
  goal: PlaceId,
) {
  require breakage.is_true_search(search, start), breakage.is_crowding(search, max_paths, crowded)
  require breakage.is_fairly_explored(search, max_paths, search.visits.size)
  require breakage.is_trail(start, trail, goal), not crowded.has(goal)
  claim any at in 0..search.visits.size {
    search.visits[at].place == goal and search.route(at) == trail
  }

  decreases trail.size

  if trail.last() is some(link) {
    earlier = trail[..trail.size - 1]
    outer = breakage.links[link].from
    prove not crowded.has(outer) and not earlier.has(link)
    trail_has_a_visit(breakage, search, max_paths, crowded, start, earlier, outer)
    prove every from in 0..search.visits.size {
      if search.visits[from].place == outer and search.route(from) == earlier {
        any at in 0..search.visits.size {
          search.visits[at].place == goal and search.route(at) == trail
        }
      }
    } by {
      prove breakage.is_fairly_tried(search, max_paths, from, link)
      if search.visits.find_where(visit => visit.arrival == Arrival { previous_visit: from, link })
          is some(at) {
        prove search.visits[at].place == goal and search.route(at) == trail
      }
    }
  } else {
    prove search.visits[0].place == goal and search.route(0) == trail
  }
}

// The links that a path follows from `start`.
spec fn Breakage.route_along(self, start: PlaceId, path: [Step]) -> [LinkId] {
  decreases path.size

  step = path.last() else return []
  earlier = @route_along(start, path[..path.size - 1])
  place = @places.get(@place_at(start, earlier, earlier.size)) else return []
  earlier + [place.links.first_where(id => @links.get(id)?.step == step) else 0]
}

proof fn path_is_route(
  breakage: Breakage,
  start: PlaceId,
  root: Pair,
  path: [Step],
  goal: PlaceId,
) {
  require breakage.broken.keys().get(start) == root
  require breakage.comparison.is_covered(root, breakage.broken)
  require breakage.broken.keys().get(goal) is some(pair)
    and breakage.comparison.follow(root, path) == pair
    and breakage.comparison.is_broken(pair)
  claim breakage.is_route(start, breakage.route_along(start, path), goal)
    and breakage.steps(breakage.route_along(start, path)) == path
  decreases path.size

  if path.last() is some(step) {
    messages = breakage.comparison
    earlier = path[..path.size - 1]
    comparison.follow_further(messages, root, earlier, step)
    if messages.follow(root, earlier) is some(outer) {
      comparison.broken_part_breaks(messages, outer, step, breakage.broken.keys()[goal])
      prove breakage.broken.has(outer)
      if breakage.broken.position(outer) is some(from) {
        path_is_route(breakage, start, root, earlier, from)
        prove has_step(breakage.links, breakage.places[from].links, step)
      }
    }
  }
}

// A link that's followed twice is the same step from the same pair.
proof fn route_is_trail(
  breakage: Breakage,
  start: PlaceId,
  root: Pair,
  route: [LinkId],
  goal: PlaceId,
) {
  require breakage.broken.keys().get(start) == root, breakage.is_route(start, route, goal)
  require passes_no_field_twice(breakage.comparison, root, breakage.steps(route))
  claim breakage.is_trail(start, route, goal)

  prove every at in 0..route.size {
    breakage.comparison.follow(root, breakage.steps(route)[..at])
      == breakage.broken.keys()[breakage.links[route[at]].from]
  } by {
    route_is_path(breakage, start, route[..at], breakage.links[route[at]].from)
    prove breakage.steps(route[..at]) == breakage.steps(route)[..at]
  }
}

proof fn trails_fill_finding(
  breakage: Breakage,
  start: PlaceId,
  root: Pair,
  goal: PlaceId,
  routes: [List<LinkId>],
  finding: Finding,
  max_paths: Int,
) {
  require breakage.broken.keys().get(start) == root
  require breakage.comparison.is_covered(root, breakage.broken)
  require breakage.broken.keys().get(goal) is some(pair)
    and finding.is_about(breakage.comparison, root, pair)
  require routes.size >= max_paths or breakage.has_trails(start, goal, [], routes, [])
  require finding.paths.size == routes.size
  require every at, route in routes { finding.paths[at] == breakage.steps(route) }
  claim finding.is_full(breakage.comparison, root, max_paths)

  pair = breakage.broken.keys()[goal]
  comparison.problem_breaks(breakage.comparison, pair, finding.problem)
  prove every route: Route {
    if routes.size < max_paths
        and breakage.comparison.follow(root, route.steps) == pair
        and passes_no_field_twice(breakage.comparison, root, route.steps) {
      any path in finding.paths { path == route.steps }
    }
  } by {
    walk = Walk { links: breakage.route_along(start, route.steps) }
    path_is_route(breakage, start, root, route.steps, goal)
    route_is_trail(breakage, start, root, walk.links, goal)
  }
}
