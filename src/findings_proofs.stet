// Why the findings are right. Each visit ends a true path. And from each visit, every link is
// either followed, or leads to a place that's been visited and is marked as having more paths.
part of findings

// Whether this link goes where its step really leads from `pair`.
spec fn is_link_from(
  messages: Comparison,
  broken: Set<Pair>,
  links: [Link],
  pair: Pair,
  id: LinkId,
) -> Bool {
  id < links.size
    and links[id].to < broken.size
    and messages.inside(pair, links[id].step) == broken.keys()[links[id].to]
}

spec fn has_step(links: [Link], ids: [LinkId], step: Step) -> Bool {
  any id in ids { id < links.size and links[id].step == step }
}

spec fn are_links_from(
  messages: Comparison,
  broken: Set<Pair>,
  links: [Link],
  pair: Pair,
  ids: [LinkId],
) -> Bool {
  (every id in ids { is_link_from(messages, broken, links, pair, id) }) and every step: Step {
    if messages.inside(pair, step) is some(inner) and broken.has(inner) {
      has_step(links, ids, step)
    }
  }
}

spec fn are_places_of(
  messages: Comparison,
  broken: Set<Pair>,
  links: [Link],
  places: [Place],
) -> Bool {
  places.size <= broken.size and every at, place in places {
    messages.are_problems_at(broken.keys()[at], place.problems)
      and are_links_from(messages, broken, links, broken.keys()[at], place.links)
  }
}

spec fn Search.route(self, visit: Size) -> [LinkId] {
  decreases visit

  arrival = @visits.get(visit)?.arrival else return []
  @route(arrival.previous_visit) + [arrival.link]
}

spec fn Breakage.steps(self, route: [LinkId]) -> [Step] {
  route.map(link => @links.get(link)?.step else Step.item)
}

spec fn Breakage.is_true_visit(self, visits: [Visit], start: PlaceId, visit: Visit) -> Bool {
  visit.place < @places.size
    and if visit.arrival is some(arrival) {
      visits.get(arrival.previous_visit) is some(previous)
        and previous.place < @places.size
        and @places[previous.place].links.has(arrival.link)
        and @links.get(arrival.link)?.to == visit.place
    } else {
      visit.place == start
    }
}

spec fn Breakage.is_true_search(self, search: Search, start: PlaceId) -> Bool {
  search.visits.size > 0
    and search.visits[0].arrival is none
    and (every id in search.turned_away { id < @places.size })
    and every visit in search.visits { @is_true_visit(search.visits, start, visit) }
}

spec fn Breakage.is_tried(self, search: Search, from: Size, link: LinkId) -> Bool {
  (any visit in search.visits { visit.arrival == Arrival { previous_visit: from, link } })
    or (link < @links.size
      and search.turned_away.has(@links[link].to)
      and search.visits_to.has(@links[link].to))
}

spec fn Breakage.is_explored(self, search: Search, count: Int) -> Bool {
  count <= search.visits.size and every from in 0..count {
    search.visits[from].place < @places.size
      and every link in @places[search.visits[from].place].links { @is_tried(search, from, link) }
  }
}

spec fn Breakage.is_marked(self, search: Search, marked: Set<PlaceId>) -> Bool {
  (every id in search.turned_away { marked.has(id) })
    and every id in marked { @is_passed_on(id, marked.keys()) }
}

spec fn Breakage.is_passed_on(self, id: PlaceId, marked: [PlaceId]) -> Bool {
  if @places.get(id) is some(place) {
    every link in place.links { link < @links.size and marked.has(@links[link].to) }
  }
}

proof fn visit_ends_its_path(breakage: Breakage, search: Search, start: PlaceId, at: Size) {
  require breakage.is_true_search(search, start), at < search.visits.size
  claim breakage.comparison.follow(breakage.broken.keys()[start], breakage.steps(search.route(at)))
    == breakage.broken.keys()[search.visits[at].place]
  decreases at

  if search.visits[at].arrival is some(arrival) {
    earlier = breakage.steps(search.route(arrival.previous_visit))
    step = breakage.links[arrival.link].step
    visit_ends_its_path(breakage, search, start, arrival.previous_visit)
    prove breakage.steps(search.route(at)) == earlier + [step]
    comparison.follow_further(breakage.comparison, breakage.broken.keys()[start], earlier, step)
  }
}

// Whether a visit is to `pair`, and either ends `path` or is to a marked place.
spec fn Breakage.stands_for(
  self,
  search: Search,
  marked: Set<PlaceId>,
  at: Size,
  path: [Step],
  pair: Pair,
) -> Bool {
  search.visits.get(at) is some(visit)
    and @broken.keys().get(visit.place) == pair
    and (marked.has(visit.place) or @steps(search.route(at)) == path)
}

proof fn link_extends_visit(
  breakage: Breakage,
  search: Search,
  start: PlaceId,
  marked: Set<PlaceId>,
  from: Size,
  path: [Step],
  outer: Pair,
  step: Step,
  inner: Pair,
) {
  require breakage.is_true_search(search, start), breakage.is_explored(search, search.visits.size)
  require breakage.is_marked(search, marked), breakage.stands_for(search, marked, from, path, outer)
  require breakage.comparison.inside(outer, step) == inner, breakage.broken.has(inner)
  claim any at in 0..search.visits.size {
    breakage.stands_for(search, marked, at, path + [step], inner)
  }

  ids = breakage.places[search.visits[from].place].links
  if ids.first_where(id => breakage.links.get(id)?.step == step) is some(link) {
    to = breakage.links[link].to
    if search.visits.find_where(visit => visit.arrival == Arrival { previous_visit: from, link })
        is some(at) {
      prove if marked.has(search.visits[from].place) { marked.has(to) }

      // The link was followed, and that visit ends the longer path.
      prove breakage.stands_for(search, marked, at, path + [step], inner)
    } else {
      prove breakage.stands_for(search, marked, search.visits_to[to][0], path + [step], inner)
    }
  }
}

proof fn path_has_a_visit(
  breakage: Breakage,
  search: Search,
  start: PlaceId,
  marked: Set<PlaceId>,
  root: Pair,
  path: [Step],
  pair: Pair,
) {
  require breakage.is_true_search(search, start), breakage.is_explored(search, search.visits.size)
  require breakage.is_marked(search, marked), breakage.broken.keys().get(start) == root
  require breakage.comparison.is_covered(root, breakage.broken)
  require breakage.comparison.follow(root, path) == pair, breakage.comparison.is_broken(pair)
  claim any at in 0..search.visits.size { breakage.stands_for(search, marked, at, path, pair) }
  decreases path.size

  if path.size == 0 {
    // The first visit ends the empty path.
    prove breakage.stands_for(search, marked, 0, path, pair)
  } else {
    messages = breakage.comparison
    earlier = path[..path.size - 1]
    step = path[path.size - 1]
    comparison.follow_further(messages, root, earlier, step)
    if messages.follow(root, earlier) is some(outer) {
      comparison.broken_part_breaks(messages, outer, step, pair)
      path_has_a_visit(breakage, search, start, marked, root, earlier, outer)
      prove every from in 0..search.visits.size {
        if breakage.stands_for(search, marked, from, earlier, outer) {
          any at in 0..search.visits.size { breakage.stands_for(search, marked, at, path, pair) }
        }
      } by {
        link_extends_visit(breakage, search, start, marked, from, earlier, outer, step, pair)
      }
    }
  }
}

// Whether `finding` is the one that the search gives for a problem at the place `id`.
spec fn Breakage.is_finding_at(
  self,
  search: Search,
  marked: Set<PlaceId>,
  id: PlaceId,
  finding: Finding,
) -> Bool {
  search.visits_to.get(id) is some(visits)
    and @places.get(id) is some(place)
    and finding.side == @comparison.side
    and place.problems.has(finding.problem)
    and finding.has_more_paths == marked.has(id)
    and finding.paths.size == visits.size
    and every at, visit in visits { finding.paths[at] == @steps(search.route(visit)) }
}

proof fn finding_is_true(
  breakage: Breakage,
  search: Search,
  start: PlaceId,
  marked: Set<PlaceId>,
  id: PlaceId,
  finding: Finding,
) {
  require breakage.is_true_search(search, start),
    breakage.is_finding_at(search, marked, id, finding)
  claim finding.is_about(
    breakage.comparison,
    breakage.broken.keys()[start],
    breakage.broken.keys()[id],
  )

  prove every at, path in finding.paths {
    breakage.comparison.follow(breakage.broken.keys()[start], path) == breakage.broken.keys()[id]
  } by {
    visit_ends_its_path(breakage, search, start, search.visits_to[id][at])
  }
}

spec fn Breakage.is_reported(
  self,
  search: Search,
  marked: Set<PlaceId>,
  id: PlaceId,
  problem: Problem,
  found: [Finding],
) -> Bool {
  any finding in found {
    finding.problem == problem and @is_finding_at(search, marked, id, finding)
  }
}

proof fn problem_is_reported(
  breakage: Breakage,
  search: Search,
  start: PlaceId,
  marked: Set<PlaceId>,
  root: Pair,
  found: [Finding],
  route: Route,
  problem: Problem,
) {
  require breakage.is_true_search(search, start), breakage.is_explored(search, search.visits.size)
  require breakage.is_marked(search, marked), breakage.broken.keys().get(start) == root
  require breakage.comparison.is_covered(root, breakage.broken)
  require every id, _ in search.visits_to {
    id < breakage.places.size and every each in breakage.places[id].problems {
      breakage.is_reported(search, marked, id, each, found)
    }
  }

  require breakage.comparison.leads_to(root, route, problem)
  claim any finding in found { finding.covers(breakage.comparison, root, route, problem) }

  if breakage.comparison.follow(root, route.steps) is some(pair) {
    comparison.problem_breaks(breakage.comparison, pair, problem)
    path_has_a_visit(breakage, search, start, marked, root, route.steps, pair)
    prove every at in 0..search.visits.size {
      if breakage.stands_for(search, marked, at, route.steps, pair) {
        any finding in found { finding.covers(breakage.comparison, root, route, problem) }
      }
    } by {
      id = search.visits[at].place
      prove breakage.is_reported(search, marked, id, problem, found)
      prove every finding in found {
        if finding.problem == problem and breakage.is_finding_at(search, marked, id, finding) {
          finding.covers(breakage.comparison, root, route, problem)
        }
      } by {
        finding_is_true(breakage, search, start, marked, id, finding)
        prove search.visits_to[id].has(at)
      }
    }
  }
}
