// Why the findings are right. Each visit ends a true path. And from each visit, every link is
// either followed, or leads to a place that's been visited and is marked as having more paths.
part of findings

// Whether this link goes where its step really leads from `pair`.
spec fn is_link_from(
  messages: Comparison,
  broken: Set<Pair>,
  links: [Link],
  pair: Pair,
  id: LinkId,
) -> Bool {
  id < links.size
    and links[id].to < broken.size
    and messages.inside(pair, links[id].step) == broken.keys()[links[id].to]
}

spec fn has_step(links: [Link], ids: [LinkId], step: Step) -> Bool {
  any id in ids { id < links.size and links[id].step == step }
}

spec fn are_links_from(
  messages: Comparison,
  broken: Set<Pair>,
  links: [Link],
  pair: Pair,
  ids: [LinkId],
) -> Bool {
  (every id in ids { is_link_from(messages, broken, links, pair, id) }) and every step: Step {
    if messages.inside(pair, step) is some(inner) and broken.has(inner) {
      has_step(links, ids, step)
    }
  }
}

spec fn are_places_of(
  messages: Comparison,
  broken: Set<Pair>,
  links: [Link],
  places: [Place],
) -> Bool {
  places.size <= broken.size and every at, place in places {
    messages.are_problems_at(broken.keys()[at], place.problems)
      and are_links_from(messages, broken, links, broken.keys()[at], place.links)
  }
}

spec fn Breakage.leaves(self, from: PlaceId, link: LinkId) -> Bool {
  link < @links.size and @links[link].from == from
}

// Where a route has got to after `count` links.
spec fn Breakage.place_at(self, start: PlaceId, route: [LinkId], count: Int) -> PlaceId {
  link = route.get(count - 1) else return start
  @links.get(link)?.to else start
}

spec fn Breakage.is_route(self, start: PlaceId, route: [LinkId], goal: PlaceId) -> Bool {
  @place_at(start, route, route.size) == goal
    and every at, link in route { @leaves(@place_at(start, route, at), link) }
}

// Whether each place lists just the links that leave it.
spec fn are_exits_of(places: [Place], links: [Link]) -> Bool {
  (every id, link in links { link.from < places.size and places[link.from].links.has(id) })
    and every from, place in places {
      every id in place.links { id < links.size and links[id].from == from }
    }
}

spec fn are_entrances_of(place_count: Int, links: [Link], entrances: [List<LinkId>]) -> Bool {
  entrances.size == place_count
    and (every id, link in links { link.to < place_count and entrances[link.to].has(id) })
}

spec fn Search.route(self, visit: Size) -> [LinkId] { route_to(@visits, visit) }

spec fn route_to(visits: [Visit], visit: Size) -> [LinkId] {
  decreases visit

  arrival = visits.get(visit)?.arrival else return []
  if arrival.previous_visit >= visit { return [] }
  route_to(visits, arrival.previous_visit) + [arrival.link]
}

spec fn Breakage.steps(self, route: [LinkId]) -> [Step] {
  route.map(link => @links.get(link)?.step else Step.item)
}

spec fn Breakage.is_true_visit(self, visits: [Visit], start: PlaceId, visit: Visit) -> Bool {
  visit.place < @places.size
    and if visit.arrival is some(arrival) {
      visits.get(arrival.previous_visit) is some(previous)
        and previous.place < @places.size
        and @places[previous.place].links.has(arrival.link)
        and @links.get(arrival.link)?.to == visit.place
    } else {
      visit.place == start
    }
}

spec fn Breakage.is_true_search(self, search: Search, start: PlaceId) -> Bool {
  search.visits.size > 0
    and search.visits[0].arrival is none
    and every visit in search.visits { @is_true_visit(search.visits, start, visit) }
}

// Whether a visit arrives at the end of `link` by it.
spec fn Breakage.is_tried(self, search: Search, link: LinkId) -> Bool {
  link < @links.size
    and search.visits_to.get(@links[link].to) is some(listed)
    and any at in listed { search.last_link(at) == link }
}

spec fn Search.last_link(self, visit: Size) -> LinkId? { @visits.get(visit)?.arrival?.link }

// Whether the search has tried each link from its first `count` places.
spec fn Breakage.is_explored(self, search: Search, count: Int) -> Bool {
  count <= search.visits_to.size and every at in 0..count {
    @places.get(search.visits_to.keys()[at]) is some(place)
      and every link in place.links { @is_tried(search, link) }
  }
}

proof fn visit_ends_its_route(breakage: Breakage, search: Search, start: PlaceId, at: Size) {
  require breakage.is_true_search(search, start), at < search.visits.size
  claim breakage.is_route(start, search.route(at), search.visits[at].place)
  decreases at

  if search.visits[at].arrival is some(arrival) {
    visit_ends_its_route(breakage, search, start, arrival.previous_visit)
  }
}

proof fn route_is_path(breakage: Breakage, start: PlaceId, route: [LinkId], goal: PlaceId) {
  require breakage.is_route(start, route, goal), start < breakage.places.size
  claim goal < breakage.places.size
    and breakage.comparison.follow(breakage.broken.keys()[start], breakage.steps(route))
      == breakage.broken.keys()[goal]
  decreases route.size

  if route.last() is some(link) {
    last = route.size - 1
    earlier = breakage.steps(route[..last])
    step = breakage.links[link].step
    route_is_path(breakage, start, route[..last], breakage.place_at(start, route, last))
    comparison.follow_further(breakage.comparison, breakage.broken.keys()[start], earlier, step)
  }
}
