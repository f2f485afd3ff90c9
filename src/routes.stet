// Finds the shortest routes to one node.
//
// A Search has the shortest route to every node, and each other way into it. Any other route to a
// goal joins a known one by such a way, and follows it from there. So the work for one goal depends
// on the routes that are tried, and not on how many more the limit has room for.
part of findings

// A route that's been tried, after `number` others.
type Tried { number: Int, route: Frozen<List<LinkId>> }

// The route that enters `node` as its `nth` visit does, and then follows `known` from its link
// `at`. It stands for all those that end in that way, or that enter as a later visit does.
type Join { known: Tried, at: Size, node: NodeId, nth: Size, order: (Int, Int, Int) }

fn is_before(a: Join, b: Join) -> Bool { a.order < b.order }

// Adds a Join to `waiting`, if the node has that many visits.
fn Search.offer(self, edit waiting: Heap<Join>, known: Tried, at: Size, node: NodeId, nth: Size) {
  claim every join in waiting.items() {
    (old waiting).items().has(join)
      or (join.known.route == known.route and join.at == at and join.node == node)
  }

  claim every route: Route {
    if @is_waiting(route.links, (old waiting).items())
        or @joins(route.links, known.route, at, node, nth) {
      @is_waiting(route.links, waiting.items())
    }
  }

  visit = @visits_to[node].get(nth) else return

  // This is the order by length and then by links, without building the route. Two that begin with
  // the same visit are in the order of the routes that they join.
  order = (@visits[visit].depth + known.route.size - at, @ranks[visit], known.number)
  waiting.push(Join { known, at, node, nth, order }, is_before)
}

// Offers the other ways into each node that `known` reaches after `from..to` links.
fn Breakage.offer_joins(
  self,
  search: Search,
  start: NodeId,
  edit waiting: Heap<Join>,
  known: Tried,
  from: Size,
  to: Size,
) {
  proved require to <= known.route.size + 1
  claim every goal: NodeId {
    if @is_route(start, known.route, goal) and @are_joins(start, (old waiting).items(), goal) {
      @are_joins(start, waiting.items(), goal)
    }
  }

  claim every route: Route {
    if search.is_waiting(route.links, (old waiting).items())
        or @joins_within(search, start, route.links, known.route, from, to) {
      search.is_waiting(route.links, waiting.items())
    }
  }

  for at in from..to {
    node = if at == 0 { start } else { @links[known.route[at - 1]].to }
    search.offer(edit waiting, known, at, node, 1)
  }
}

// Returns how many links have to be cut from the start of a route, to leave none that's repeated.
fn repeated_part(route: [LinkId]) -> Size {
  claim result == 0 or is_repeated(route, result)

  var passed = Set<LinkId>()
  for at, link in reverse route {
    invariant every each in passed { route[at..].has(each) }

    if not passed.add(link) { return at + 1 }
  }

  0
}

// `has_more` counts the routes that follow a link twice, though those are never listed.
type Routes { listed: List<List<LinkId>>, has_more: Bool }

// On a cycle, any number of the next shortest routes may follow a link twice. So if it takes too
// long to find one that doesn't, the rest are left to detours.stet.
fn Breakage.routes_to(
  self,
  search: Search,
  start: NodeId,
  goal: NodeId,
  max_paths: MaxPaths,
) -> Routes {
  require search.visits_to.has(goal)
  proved require @is_whole_search(search, start)
  claim result.listed.size > 0 and @are_routes(start, result.listed, goal)
  claim result.listed.size >= max_paths or @has_trails(start, goal, [], result.listed, [])
  claim result.has_more or every route: Route {
    if @is_route(start, route.links, goal) { is_among(route.links, result.listed) }
  }

  proof visit_ends_its_route(self, search, start, search.visits_to[goal][0])
  proof first_route_stops_at_goal(self, search, start, search.visits_to[goal][0], goal)
  var listed: List<List<LinkId>> = [search.links_to(search.visits_to[goal][0])]
  var waiting = Heap<Join>(), number = 0, has_skipped = false, wasted = 0
  shortest = Tried { number, route: Frozen.of(listed[0]) }
  @offer_joins(search, start, edit waiting, shortest, 0, shortest.route.size + 1)
  prove every route: Route {
    if @is_route(start, route.links, goal) {
      route.links == listed[0] or search.is_waiting(route.links, waiting.items())
    }
  } by {
    route_joins_shortest(self, search, start, route.links, listed[0], goal)
  }

  while listed.size < max_paths and waiting.pop(is_before) is some(join) {
    invariant listed.size > 0 and @is_branch(start, listed[0], 0, goal)
    invariant @are_routes(start, listed, goal) and @are_joins(start, waiting.items(), goal)
    invariant every route: Route {
      if @is_route(start, route.links, goal) {
        is_among(route.links, listed)
          or search.is_waiting(route.links, waiting.items())
          or (has_skipped and not @is_trail(start, route.links, goal))
      }
    }

    if wasted > @patience {
      return Routes { listed: @with_detours(start, goal, listed, max_paths), has_more: true }
    }

    head = search.links_to(search.visits_to[join.node][join.nth])
    number += 1
    tried = Tried { number, route: Frozen.of(head + join.known.route[join.at..]) }
    proof visit_ends_its_route(self, search, start, search.visits_to[join.node][join.nth])
    proof join_is_route(self, start, head, join.known.route, join.at, goal)
    repeated = repeated_part(tried.route)
    search.offer(edit waiting, join.known, join.at, join.node, join.nth + 1)
    @offer_joins(search, start, edit waiting, tried, repeated, head.size)
    prove every route: Route {
      if @is_route(start, route.links, goal)
          and search.joins(route.links, join.known.route, join.at, join.node, join.nth) {
        search.is_waiting(route.links, waiting.items())
          or if repeated == 0 {
            route.links == tried.route
          } else {
            not @is_trail(start, route.links, goal)
          }
      }
    } by {
      join_is_split(self, search, start, route.links, join, head, tried.route, goal)
      if repeated > 0
          and (route.links == tried.route
            or @joins_within(search, start, route.links, tried.route, 0, repeated)) {
        repeat_is_no_trail(self, search, start, route.links, tried.route, repeated, goal)
      }
    }

    if repeated == 0 {
      listed.push(tried.route)
      wasted = 0
    } else {
      has_skipped = true
      wasted += tried.route.size
    }
  }

  Routes { listed, has_more: has_skipped or not waiting.is_empty() }
}
