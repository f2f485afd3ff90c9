// Tries the routes to one goal, shortest first.
//
// A Search has the shortest route to every node, and each other way into it. Any other route to a
// goal joins a known one by such a way, and follows it from there. So the work for one goal depends
// on the routes that are tried, and not on how many more the limit has room for.
part of findings

// A route that's been tried, after `number` others.
type Tried { number: Int, route: Frozen<List<LinkId>> }

// The route that enters `node` as its `nth` visit does, and then follows `known` from its link
// `at`. It stands for all those that end in that way, or that enter as a later visit does.
type Join { known: Tried, at: Size, node: NodeId, nth: Size, order: RouteOrder }

// Orders routes by length and then by their links, without building them. Fields are compared in
// turn, so two routes that begin with the same visit are in the order of those that they join.
type RouteOrder { length: Int, visit_rank: Int, known_number: Int }

RouteOrder is Ordered

fn is_before(a: Join, b: Join) -> Bool { a.order < b.order }

// The routes to a goal that haven't been tried.
type Untried {
  waiting: Heap<Join> = Heap(),
  tried_count: Int = 1,
  has_skipped: Bool = false,  // Whether any route has been dropped, for following a link twice.
}

// What a route turned out to be. A trail is one that follows no link twice.
type Attempt = trail(List<LinkId>) | skipped(length: Size)

// Returns every route to the goal but the shortest.
fn Breakage.untried_after(
  self,
  search: Search,
  start: NodeId,
  goal: NodeId,
  shortest: [LinkId],
) -> Untried {
  proved require @is_whole_search(search, start) and search.is_first_route(shortest, goal)
  proved require @is_route(start, shortest, goal)
  claim @are_joins(start, result.waiting.items(), goal)
  claim every route: Route {
    if @is_route(start, route.links, goal) {
      route.links == shortest or @accounts_for(search, start, goal, result, route.links)
    }
  }

  var untried = Untried {}
  known = Tried { number: 0, route: Frozen.of(copy shortest) }
  @offer_joins(search, start, edit untried.waiting, known, 0, shortest.size + 1)
  proof all_join_shortest(self, search, start, shortest, goal)
  untried
}

// Builds the first of the untried routes, and leaves those that join it to be tried in their turn.
fn Breakage.try_next(
  self,
  search: Search,
  start: NodeId,
  goal: NodeId,
  edit untried: Untried,
) -> Attempt {
  proved require @is_whole_search(search, start), @are_joins(start, untried.waiting.items(), goal)
  claim @are_joins(start, untried.waiting.items(), goal)
  claim if result is :trail(trail) { @is_route(start, trail, goal) }
  claim every route: Route {
    if @is_route(start, route.links, goal)
        and @accounts_for(search, start, goal, old untried, route.links) {
      @accounts_for(search, start, goal, untried, route.links)
        or (result is :trail(trail) and trail == route.links)
    }
  }

  join = untried.waiting.pop(is_before) else panic("a route is waiting")
  var links = search.links_to(search.visits_to[join.node][join.nth])
  spec head = links
  joins_at = links.size
  links.extend(join.known.route[join.at..])
  tried = Tried { number: untried.tried_count, route: Frozen.of(links) }
  untried.tried_count += 1

  // A route that joins this one in its repeated part would repeat that link too.
  repeated = repeated_part(tried.route)
  proof trying_loses_no_trail(self, search, start, join, head, tried.route, repeated, goal)
  search.offer(edit untried.waiting, join.known, join.at, join.node, join.nth + 1)
  @offer_joins(search, start, edit untried.waiting, tried, repeated, joins_at)
  if repeated == 0 { return :trail(tried.route) }
  untried.has_skipped = true
  :skipped(tried.route.size)
}

// Adds a Join to `waiting`, if the node has that many visits.
fn Search.offer(self, edit waiting: Heap<Join>, known: Tried, at: Size, node: NodeId, nth: Size) {
  claim every join in waiting.items() {
    (old waiting).items().has(join)
      or (join.known.route == known.route and join.at == at and join.node == node)
  }

  claim every route: Route {
    if @is_waiting(route.links, (old waiting).items())
        or @joins(route.links, known.route, at, node, nth) {
      @is_waiting(route.links, waiting.items())
    }
  }

  visit = @visits_to[node].get(nth) else return
  order = RouteOrder {
    length: @visits[visit].depth + known.route.size - at,
    visit_rank: @ranks[visit],
    known_number: known.number,
  }

  waiting.push(Join { known, at, node, nth, order }, is_before)
}

// Offers the other ways into each node that `known` reaches after `from..to` links.
fn Breakage.offer_joins(
  self,
  search: Search,
  start: NodeId,
  edit waiting: Heap<Join>,
  known: Tried,
  from: Size,
  to: Size,
) {
  proved require to <= known.route.size + 1
  claim every goal: NodeId {
    if @is_route(start, known.route, goal) and @are_joins(start, (old waiting).items(), goal) {
      @are_joins(start, waiting.items(), goal)
    }
  }

  claim every route: Route {
    if search.is_waiting(route.links, (old waiting).items())
        or @joins_within(search, start, route.links, known.route, from, to) {
      search.is_waiting(route.links, waiting.items())
    }
  }

  for at in from..to {
    node = if at == 0 { start } else { @links[known.route[at - 1]].to }
    search.offer(edit waiting, known, at, node, 1)
  }
}

// Returns how many links have to be cut from the start of a route, to leave none that's repeated.
fn repeated_part(route: [LinkId]) -> Size {
  claim result == 0 or is_repeated(route, result)

  var passed = Set<LinkId>()
  for at, link in reverse route {
    invariant every each in passed { route[at..].has(each) }

    if not passed.add(link) { return at + 1 }
  }

  0
}
