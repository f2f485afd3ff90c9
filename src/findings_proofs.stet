// Why the findings are right. Each visit ends a true path. And from each visit, every link is
// either followed, or leads to a place that's been visited and is marked as having more paths.
part of findings

// Whether this link goes where its step really leads from `pair`.
spec fn is_link_from(
  messages: Comparison,
  broken: Set<Pair>,
  links: [Link],
  pair: Pair,
  id: LinkId,
) -> Bool {
  id < links.size
    and links[id].to < broken.size
    and messages.inside(pair, links[id].step) == broken.keys()[links[id].to]
}

spec fn has_step(links: [Link], ids: [LinkId], step: Step) -> Bool {
  any id in ids { id < links.size and links[id].step == step }
}

spec fn are_links_from(
  messages: Comparison,
  broken: Set<Pair>,
  links: [Link],
  pair: Pair,
  ids: [LinkId],
) -> Bool {
  (every id in ids { is_link_from(messages, broken, links, pair, id) }) and every step: Step {
    if messages.inside(pair, step) is some(inner) and broken.has(inner) {
      has_step(links, ids, step)
    }
  }
}

spec fn are_places_of(
  messages: Comparison,
  broken: Set<Pair>,
  links: [Link],
  places: [Place],
) -> Bool {
  places.size <= broken.size and every at, place in places {
    messages.are_problems_at(broken.keys()[at], place.problems)
      and are_links_from(messages, broken, links, broken.keys()[at], place.links)
  }
}

spec fn Breakage.leaves(self, from: PlaceId, link: LinkId) -> Bool {
  link < @links.size and @links[link].from == from
}

// Where a route has got to after `count` links.
spec fn Breakage.place_at(self, start: PlaceId, route: [LinkId], count: Int) -> PlaceId {
  link = route.get(count - 1) else return start
  @links.get(link)?.to else start
}

spec fn Breakage.is_route(self, start: PlaceId, route: [LinkId], goal: PlaceId) -> Bool {
  @place_at(start, route, route.size) == goal
    and every at, link in route { @leaves(@place_at(start, route, at), link) }
}

// Whether each place lists just the links that leave it.
spec fn are_exits_of(places: [Place], links: [Link]) -> Bool {
  (every id, link in links { link.from < places.size and places[link.from].links.has(id) })
    and every from, place in places {
      every id in place.links { id < links.size and links[id].from == from }
    }
}

spec fn are_entrances_of(place_count: Int, links: [Link], entrances: [List<LinkId>]) -> Bool {
  entrances.size == place_count
    and (every id, link in links { link.to < place_count and entrances[link.to].has(id) })
}

spec fn Search.route(self, visit: Size) -> [LinkId] { route_to(@visits, visit) }

spec fn route_to(visits: [Visit], visit: Size) -> [LinkId] {
  decreases visit

  arrival = visits.get(visit)?.arrival else return []
  if arrival.previous_visit >= visit { return [] }
  route_to(visits, arrival.previous_visit) + [arrival.link]
}

spec fn Breakage.steps(self, route: [LinkId]) -> [Step] {
  route.map(link => @links.get(link)?.step else Step.item)
}

spec fn Breakage.is_true_visit(self, visits: [Visit], start: PlaceId, visit: Visit) -> Bool {
  visit.place < @places.size
    and if visit.arrival is some(arrival) {
      visits.get(arrival.previous_visit) is some(previous)
        and previous.place < @places.size
        and @places[previous.place].links.has(arrival.link)
        and @links.get(arrival.link)?.to == visit.place
    } else {
      visit.place == start
    }
}

spec fn Breakage.is_true_search(self, search: Search, start: PlaceId) -> Bool {
  search.visits.size > 0
    and search.visits[0].arrival is none
    and (every id in search.turned_away { id < @places.size })
    and every visit in search.visits { @is_true_visit(search.visits, start, visit) }
}

spec fn Breakage.is_tried(self, search: Search, from: Size, link: LinkId) -> Bool {
  (any visit in search.visits { visit.arrival == Arrival { previous_visit: from, link } })
    or (link < @links.size
      and search.turned_away.has(@links[link].to)
      and search.visits_to.has(@links[link].to))
}

spec fn Breakage.is_explored(self, search: Search, count: Int) -> Bool {
  count <= search.visits.size and every from in 0..count {
    search.visits[from].place < @places.size
      and every link in @places[search.visits[from].place].links { @is_tried(search, from, link) }
  }
}

spec fn Breakage.is_marked(self, search: Search, marked: Set<PlaceId>) -> Bool {
  (every id in search.turned_away { marked.has(id) })
    and every id in marked { @is_passed_on(id, marked.keys()) }
}

spec fn Breakage.is_passed_on(self, id: PlaceId, marked: [PlaceId]) -> Bool {
  if @places.get(id) is some(place) {
    every link in place.links { link < @links.size and marked.has(@links[link].to) }
  }
}

proof fn visit_ends_its_route(breakage: Breakage, search: Search, start: PlaceId, at: Size) {
  require breakage.is_true_search(search, start), at < search.visits.size
  claim breakage.is_route(start, search.route(at), search.visits[at].place)
  decreases at

  if search.visits[at].arrival is some(arrival) {
    visit_ends_its_route(breakage, search, start, arrival.previous_visit)
  }
}

proof fn route_is_path(breakage: Breakage, start: PlaceId, route: [LinkId], goal: PlaceId) {
  require breakage.is_route(start, route, goal), start < breakage.places.size
  claim goal < breakage.places.size
    and breakage.comparison.follow(breakage.broken.keys()[start], breakage.steps(route))
      == breakage.broken.keys()[goal]
  decreases route.size

  if route.last() is some(link) {
    last = route.size - 1
    earlier = breakage.steps(route[..last])
    step = breakage.links[link].step
    route_is_path(breakage, start, route[..last], breakage.place_at(start, route, last))
    comparison.follow_further(breakage.comparison, breakage.broken.keys()[start], earlier, step)
  }
}

// Whether a visit is to `pair`, and either ends `path` or is to a marked place.
spec fn Breakage.stands_for(
  self,
  search: Search,
  marked: Set<PlaceId>,
  at: Size,
  path: [Step],
  pair: Pair,
) -> Bool {
  search.visits.get(at) is some(visit)
    and @broken.keys().get(visit.place) == pair
    and (marked.has(visit.place) or @steps(search.route(at)) == path)
}

proof fn link_extends_visit(
  breakage: Breakage,
  search: Search,
  start: PlaceId,
  marked: Set<PlaceId>,
  from: Size,
  path: [Step],
  outer: Pair,
  step: Step,
  inner: Pair,
) {
  require breakage.is_true_search(search, start), breakage.is_explored(search, search.visits.size)
  require breakage.is_marked(search, marked), breakage.stands_for(search, marked, from, path, outer)
  require breakage.comparison.inside(outer, step) == inner, breakage.broken.has(inner)
  claim any at in 0..search.visits.size {
    breakage.stands_for(search, marked, at, path + [step], inner)
  }

  ids = breakage.places[search.visits[from].place].links
  if ids.first_where(id => breakage.links.get(id)?.step == step) is some(link) {
    to = breakage.links[link].to
    if search.visits.find_where(visit => visit.arrival == Arrival { previous_visit: from, link })
        is some(at) {
      prove if marked.has(search.visits[from].place) { marked.has(to) }

      // The link was followed, and that visit ends the longer path.
      prove breakage.stands_for(search, marked, at, path + [step], inner)
    } else {
      prove breakage.stands_for(search, marked, search.visits_to[to][0], path + [step], inner)
    }
  }
}

proof fn path_has_a_visit(
  breakage: Breakage,
  search: Search,
  start: PlaceId,
  marked: Set<PlaceId>,
  root: Pair,
  path: [Step],
  pair: Pair,
) {
  require breakage.is_true_search(search, start), breakage.is_explored(search, search.visits.size)
  require breakage.is_marked(search, marked), breakage.broken.keys().get(start) == root
  require breakage.comparison.is_covered(root, breakage.broken)
  require breakage.comparison.follow(root, path) == pair, breakage.comparison.is_broken(pair)
  claim any at in 0..search.visits.size { breakage.stands_for(search, marked, at, path, pair) }
  decreases path.size

  if path.size == 0 {
    // The first visit ends the empty path.
    prove breakage.stands_for(search, marked, 0, path, pair)
  } else {
    messages = breakage.comparison
    earlier = path[..path.size - 1]
    step = path[path.size - 1]
    comparison.follow_further(messages, root, earlier, step)
    if messages.follow(root, earlier) is some(outer) {
      comparison.broken_part_breaks(messages, outer, step, pair)
      path_has_a_visit(breakage, search, start, marked, root, earlier, outer)
      prove every from in 0..search.visits.size {
        if breakage.stands_for(search, marked, from, earlier, outer) {
          any at in 0..search.visits.size { breakage.stands_for(search, marked, at, path, pair) }
        }
      } by {
        link_extends_visit(breakage, search, start, marked, from, earlier, outer, step, pair)
      }
    }
  }
}

// Whether `finding` is about the place `id`, and has all the paths that the search found to it.
spec fn Breakage.is_finding_at(
  self,
  search: Search,
  start: PlaceId,
  marked: Set<PlaceId>,
  id: PlaceId,
  finding: Finding,
) -> Bool {
  search.visits_to.get(id) is some(visits)
    and @broken.keys().get(start) is some(root)
    and @broken.keys().get(id) is some(pair)
    and finding.is_about(@comparison, root, pair)
    and finding.has_more_paths == marked.has(id)
    and every visit in visits {
      any path in finding.paths { path == @steps(search.route(visit)) }
    }
}

spec fn Breakage.is_reported(
  self,
  search: Search,
  start: PlaceId,
  marked: Set<PlaceId>,
  id: PlaceId,
  problem: Problem,
  found: [Finding],
) -> Bool {
  any finding in found {
    finding.problem == problem and @is_finding_at(search, start, marked, id, finding)
  }
}

proof fn problem_is_reported(
  breakage: Breakage,
  search: Search,
  start: PlaceId,
  marked: Set<PlaceId>,
  root: Pair,
  found: [Finding],
  route: Route,
  problem: Problem,
) {
  require breakage.is_true_search(search, start), breakage.is_explored(search, search.visits.size)
  require breakage.is_marked(search, marked), breakage.broken.keys().get(start) == root
  require breakage.comparison.is_covered(root, breakage.broken)
  require every id, _ in search.visits_to {
    id < breakage.places.size and every each in breakage.places[id].problems {
      breakage.is_reported(search, start, marked, id, each, found)
    }
  }

  require breakage.comparison.leads_to(root, route, problem)
  claim any finding in found { finding.covers(breakage.comparison, root, route, problem) }

  if breakage.comparison.follow(root, route.steps) is some(pair) {
    comparison.problem_breaks(breakage.comparison, pair, problem)
    path_has_a_visit(breakage, search, start, marked, root, route.steps, pair)
    prove every at in 0..search.visits.size {
      if breakage.stands_for(search, marked, at, route.steps, pair) {
        any finding in found { finding.covers(breakage.comparison, root, route, problem) }
      }
    } by {
      id = search.visits[at].place
      prove breakage.is_reported(search, start, marked, id, problem, found)
      prove every finding in found {
        if finding.problem == problem
            and breakage.is_finding_at(search, start, marked, id, finding) {
          finding.covers(breakage.comparison, root, route, problem)
        }
      } by {
        prove search.visits_to[id].has(at)
      }
    }
  }
}
