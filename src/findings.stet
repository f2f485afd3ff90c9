// Lists the problems inside a broken message, with the paths that lead to each.
//
// Shared types can multiply the paths to a problem without bound, and a recursive type makes them
// endless. So a path never passes through the same field twice, and one search keeps only the first
// few to reach each place. On a cycle, those may be unable to go on, so a place that's left with
// fewer gets a search of its own, in detours.stet. The limit never hides a problem, and a finding
// says if it has more paths.
part detours, detours_proofs, findings_proofs, fullness_proofs

import graph
import ./comparison { Comparison, Route }
import ./judge { Pair, Problem, Side, Step }

pub type MaxPaths = Int where it >= 1

// Each path leads from the top of the message to `pair`, which has the problem.
pub data Finding {
  side: Side,
  pair: Pair,
  problem: Problem,
  paths: List<List<Step>>,
  has_more_paths: Bool,
}

// Whether the finding has paths, and they all lead from `root` to `place`, which has its problem.
pub spec fn Finding.is_about(self, messages: Comparison, root: Pair, place: Pair) -> Bool {
  @side == messages.side
    and @pair == place
    and messages.has_problem(place, @problem)
    and @paths.size > 0
    and every path in @paths { messages.follow(root, path) == place }
}

pub spec fn Finding.is_true(self, messages: Comparison, root: Pair) -> Bool {
  any place: Pair { @is_about(messages, root, place) }
}

// Whether this is the finding for a problem at the end of `route`. It has to list that path, or say
// that there are more.
pub spec fn Finding.covers(
  self,
  messages: Comparison,
  root: Pair,
  route: Route,
  problem: Problem,
) -> Bool {
  @problem == problem
    and messages.follow(root, route.steps) is some(place)
    and @is_about(messages, root, place)
    and (@has_more_paths or any path in @paths { path == route.steps })
}

// A field here is any step from one pair, so a case or a list's item counts too.
pub spec fn passes_no_field_twice(messages: Comparison, root: Pair, path: [Step]) -> Bool {
  every later in 0..path.size {
    every earlier in 0..later {
      path[earlier] != path[later]
        or messages.follow(root, path[..earlier]) != messages.follow(root, path[..later])
    }
  }
}

// Whether the finding has `max_paths` paths, or else each one to its change that passes no field
// twice.
pub spec fn Finding.is_full(self, messages: Comparison, root: Pair, max_paths: Int) -> Bool {
  @paths.size >= max_paths
    or (@paths.size > 0 and every route: Route {
      if messages.follow(root, route.steps) == messages.follow(root, @paths[0])
          and passes_no_field_twice(messages, root, route.steps) {
        any path in @paths { path == route.steps }
      }
    })
}

// Whether no problem in the message is left out, at any depth.
pub spec fn are_complete(found: [Finding], messages: Comparison, root: Pair) -> Bool {
  every route: Route {
    every problem: Problem {
      if messages.leads_to(root, route, problem) {
        any finding in found { finding.covers(messages, root, route, problem) }
      }
    }
  }
}

// One side's broken pairs, and the steps between them. `places` is in the order of `broken`.
pub type Breakage {
  pub readonly comparison: Comparison,
  pub readonly broken: Set<Pair>,
  places: List<Place>,
  links: List<Link>,
  entrances: List<List<LinkId>>,  // The links that lead to each place.
}
  claim @places.size == @broken.size and are_places_of(@comparison, @broken, @links, @places)
  claim are_exits_of(@places, @links) and are_entrances_of(@places.size, @links, @entrances)

// A position in `places` or `links`.
type PlaceId = Size
type LinkId = Size

type Place { problems: List<Problem>, links: List<LinkId> }
type Link { from: PlaceId, step: Step, to: PlaceId }

// The end of one path, which extends the path of an earlier visit. `depth` is the path's length,
// and `shortcut` is a visit further back on it.
type Visit { place: PlaceId, arrival: Arrival? = none, depth: Int = 0, shortcut: Size = 0 }
type Arrival { previous_visit: Size, link: LinkId }

pub fn Breakage.new(comparison: Comparison, take broken: Set<Pair>) -> Breakage {
  claim identical(result.comparison, comparison) and identical(result.broken, old broken)

  var places = List<Place>(), links = List<Link>()
  for at, pair in broken.keys() {
    invariant places.size == at and are_places_of(comparison, broken, links, places)
    invariant are_exits_of(places, links)

    ids = add_links(comparison, broken, at, pair, edit links)
    places.push(Place { problems: comparison.problems(pair), links: ids })
  }

  entrances = entrances_of(places.size, links)
  Breakage { comparison, broken, places, links, entrances }
}

// Adds a link to each broken part of `pair`, whose place is `from`, and returns their ids.
fn add_links(
  comparison: Comparison,
  broken: Set<Pair>,
  from: PlaceId,
  pair: Pair,
  edit links: List<Link>,
) -> List<LinkId> {
  claim (old links).is_prefix_of(links)
  claim are_links_from(comparison, broken, links, pair, result)
  claim every id in result { links[id].from == from }
  claim every id in old links.size..links.size { result.has(id) }

  var ids = List<LinkId>()
  parts = comparison.parts(pair)
  for at, part in parts {
    invariant every done in parts[..at] {
      if broken.has(done.pair) { has_step(links, ids, done.step) }
    }

    to = broken.position(part.pair) else continue
    ids.push(links.size)
    links.push(Link { from, step: part.step, to })
  }

  ids
}

// Returns the findings in the message whose top is `root`, shallowest first.
pub fn Breakage.findings(self, root: Pair, max_paths: MaxPaths) -> List<Finding> {
  claim every finding in result { finding.is_true(@comparison, root) }
  claim if @broken.has(root) and @comparison.is_covered(root, @broken) {
    are_complete(result, @comparison, root)
  }

  claim if @comparison.is_covered(root, @broken) {
    every finding in result { finding.is_full(@comparison, root, max_paths) }
  }

  start = @broken.position(root) else return []
  search = @search(start, max_paths)
  has_more_paths = @places_below(search.turned_away.keys())
  crowded = @crowded_places(search, max_paths)
  var findings = List<Finding>()
  for id, _ in search.visits_to {
    invariant every done, _ in search.visits_to {
      _rest.has(done)
        or (done < @places.size and every problem in @places[done].problems {
          @is_reported(search, start, has_more_paths, done, problem, findings)
        })
    }

    if @places[id].problems.is_empty() { continue }
    routes = @routes_to(search, start, id, crowded, max_paths)
    added = @places[id].problems.map(problem => Finding {
      side: @comparison.side,
      pair: @broken.key_at(id),
      problem,
      paths: routes.map(route => @path_along(route)),
      has_more_paths: has_more_paths.has(id),
    })

    prove every route in routes {
      @comparison.follow(root, @steps(route)) == @broken.keys()[id]
    } by {
      route_is_path(self, start, route, id)
    }

    prove every finding in added { @is_finding_at(search, start, has_more_paths, id, finding) }
    prove every finding in added { finding.is_true(@comparison, root) }

    prove every finding in added {
      if @comparison.is_covered(root, @broken) { finding.is_full(@comparison, root, max_paths) }
    } by {
      trails_fill_finding(self, start, root, id, routes, finding, max_paths)
    }

    findings.append(added)
  }

  prove if @comparison.is_covered(root, @broken) { are_complete(findings, @comparison, root) } by {
    prove every route: Route {
      every problem: Problem {
        if @comparison.leads_to(root, route, problem) {
          any finding in findings { finding.covers(@comparison, root, route, problem) }
        }
      }
    } by {
      problem_is_reported(self, search, start, has_more_paths, root, findings, route, problem)
    }
  }

  findings
}

// Returns the places at which the limit cut a path off, and those below them. The search has missed
// no route to any other. If no place has room for more, that isn't worth working out.
fn Breakage.crowded_places(self, search: Search, max_paths: MaxPaths) -> Set<PlaceId> {
  proved require every id in search.turned_away { id < @places.size }
  claim search.has_no_room(max_paths) or @is_crowding(search, max_paths, result)

  if search.visits_to.all((_, visits) => visits.size >= max_paths) { return Set() }
  @places_below(search.turned_away.keys().filter(id => search.visits_to[id].size >= max_paths))
}

fn Breakage.routes_to(
  self,
  search: Search,
  start: PlaceId,
  goal: PlaceId,
  crowded: Set<PlaceId>,
  max_paths: MaxPaths,
) -> List<List<LinkId>> {
  proved require @is_true_search(search, start), search.visits_to.has(goal)
  proved require @is_fairly_explored(search, max_paths, search.visits.size)
  proved require search.has_no_room(max_paths) or @is_crowding(search, max_paths, crowded)
  claim @are_routes(start, result, goal)
  claim result.size >= max_paths or @has_trails(start, goal, [], result, [])
  claim every visit in search.visits_to[goal] {
    any route in result { route == search.route(visit) }
  }

  prove every visit in search.visits_to[goal] { @is_route(start, search.route(visit), goal) } by {
    visit_ends_its_route(self, search, start, visit)
  }

  routes = search.visits_to[goal].map(visit => search.links_to(visit))
  if crowded.has(goal) and routes.size < max_paths {
    proof first_route_is_direct(self, search, start, search.visits_to[goal][0], goal)
    @with_detours(start, goal, routes, max_paths)
  } else {
    prove every walk: Walk {
      if @is_trail(start, walk.links, goal) and routes.size < max_paths {
        is_among(walk.links, routes)
      }
    } by {
      trail_has_a_visit(self, search, max_paths, crowded, start, walk.links, goal)
    }

    routes
  }
}

// Returns `starts` and all the places that they lead to.
fn Breakage.places_below(self, starts: [PlaceId]) -> Set<PlaceId> {
  proved require every id in starts { id < @places.size }
  claim every id in starts { result.has(id) }
  claim every id in result { @is_passed_on(id, result.keys()) }

  below = graph.reachable(starts, id => @next_places(id))
  prove every id in below { id < @places.size }
  prove every id in below {
    every next in @next_places(id) { below.has(next) }
  }

  prove every id in below { @is_passed_on(id, @next_places(id)) }
  below
}

fn Breakage.next_places(self, id: PlaceId) -> List<PlaceId> {
  require id < @places.size
  claim never panics
  claim @is_passed_on(id, result) and every next in result { next < @places.size }

  @places[id].links.map(link => @links[link].to)
}

fn Breakage.path_along(self, route: [LinkId]) -> List<Step> {
  claim result == @steps(route)

  route.map(link => @links[link].step)
}

type Search {
  visits: List<Visit> = [],
  visits_to: Map<PlaceId, List<Size>> = Map(),
  // The places at which a path was cut off.
  turned_away: Set<PlaceId> = Set(),
}
  claim every at, visit in @visits {
    @visits_to.get(visit.place) is some(listed)
      and listed.has(at)
      and listed[0] <= at
      and (if visit.arrival is some(arrival) { arrival.previous_visit < at })
  }
  claim every id, listed in @visits_to {
    listed.size > 0 and every at in listed { at < @visits.size and @visits[at].place == id }
  }
  claim are_shortcuts_true(@visits)

// This is a breadth-first search that may visit each place up to `max_paths` times.
fn Breakage.search(self, start: PlaceId, max_paths: MaxPaths) -> Search {
  proved require start < @places.size
  claim @is_true_search(result, start) and @is_explored(result, result.visits.size)
  claim @is_fairly_explored(result, max_paths, result.visits.size)

  var search = Search {}, next = 0
  search.add(Visit { place: start })
  while next < search.visits.size {
    from = search.visits[next].place
    for at, link in @places[from].links {
      invariant next < search.visits.size and search.visits[next].place == from
      invariant @is_true_search(search, start) and @is_explored(search, next)
      invariant every done in @places[from].links[..at] { @is_tried(search, next, done) }
      invariant @is_fairly_explored(search, max_paths, next)
      invariant every done in @places[from].links[..at] {
        @is_fairly_tried(search, max_paths, next, done)
      }

      place = @links[link].to
      if search.visits_to.get(place) is some(earlier)
          and (earlier.size >= max_paths or search.has_followed(next, link, earlier)) {
        _ = search.turned_away.add(place)
      } else {
        search.add(search.visit_after(next, link, place))
      }
    }

    next += 1
  }

  search
}

fn Search.add(edit self, visit: Visit) {
  proved require if visit.arrival is some(arrival) { arrival.previous_visit < @visits.size }
  proved require is_true_shortcut(@visits, visit)
  claim @visits == old @visits + [visit] and identical(@turned_away, old @turned_away)
  claim every id, listed in old @visits_to {
    @visits_to.get(id) is some(now) and now.size >= listed.size
  }

  claim every at in 0..old @visits.size { @route(at) == route_to(old @visits, at) }

  proof shortcuts_are_kept(@visits, visit)
  @visits_to.get_or_insert(visit.place, []).push(@visits.size)
  @visits.push(visit)
}

// A shortcut goes back one step, or over two shortcuts of equal length and the step after them. So
// their lengths are 1, 3, 7, 15 and so on, and any visit on a path is a few of them away.
fn Search.visit_after(self, previous_visit: Size, link: LinkId, place: PlaceId) -> Visit {
  claim is_true_shortcut(@visits, result)

  previous = @visits[previous_visit]
  middle = @visits[previous.shortcut]
  are_equal = previous.depth - middle.depth == middle.depth - @visits[middle.shortcut].depth
  Visit {
    place,
    arrival: Arrival { previous_visit, link },
    depth: previous.depth + 1,
    shortcut: if are_equal { middle.shortcut } else { previous_visit },
  }
}

// Whether the path to `visit` has `link`. Only `suspects`, the visits to the link's place, can have
// arrived by it, so the walk back takes any shortcut that skips none of them. They're in order.
fn Search.has_followed(self, visit: Size, link: LinkId, suspects: [Size]) -> Bool {
  claim if result { @route(visit).has(link) }

  var at = visit
  while @visits[at].arrival is some(arrival) {
    invariant every passed in @route(at) { @route(visit).has(passed) }

    if arrival.link == link { return true }
    next_suspect = suspects[..suspects.partition_point(each => each < at)].last() else return false
    shortcut = @visits[at].shortcut
    at = if next_suspect <= shortcut { shortcut } else { arrival.previous_visit }
  }

  false
}

fn Search.links_to(self, visit: Size) -> List<LinkId> {
  claim result == @route(visit)

  var links = List<LinkId>(), at = visit
  while @visits[at].arrival is some(arrival) {
    invariant @route(at) + links.reversed() == @route(visit)

    links.push(arrival.link)
    at = arrival.previous_visit
  }

  links.reverse()
  links
}
