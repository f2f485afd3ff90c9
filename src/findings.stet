// Lists the problems inside a broken message, with the paths that lead to each.
//
// Shared types can multiply the paths to a problem without bound, and a recursive type makes them
// endless. So a path never passes through the same field twice, and only the shortest few to each
// place are kept. The limit never hides a problem, and a finding says if it has more paths.
import graph
import ./comparison { Comparison }
import ./judge { Pair, Problem, Side, Step }

pub type MaxPaths = Int where it >= 1

// Each path leads from the top of the message to the value that has the problem.
pub data Finding { side: Side, problem: Problem, paths: List<List<Step>>, has_more_paths: Bool }

// One side's broken pairs, and the steps between them.
pub type Breakage { side: Side, places: Map<Pair, Place>, links: List<Link> }

// A position in `places` or `links`.
type PlaceId = Size
type LinkId = Size

type Place { problems: List<Problem>, links: List<LinkId> }
type Link { step: Step, to: PlaceId }

// The end of one path, which extends the path of an earlier visit.
type Visit { place: PlaceId, arrival: Arrival? }
type Arrival { previous_visit: Size, link: LinkId }

pub fn Breakage.new(comparison: Comparison, broken: Set<Pair>) -> Breakage {
  var places = Map<Pair, Place>(), links = List<Link>()
  for pair in broken {
    places[pair] = Place { problems: comparison.problems(pair), links: [] }
  }

  for pair in broken {
    for part in comparison.parts(pair) {
      to = places.position(part.pair) else continue
      places[pair].links.push(links.size)
      links.push(Link { step: part.step, to })
    }
  }

  Breakage { side: comparison.side, places, links }
}

// Returns the findings in the message whose top is `root`, shallowest first.
pub fn Breakage.findings(self, root: Pair, max_paths: MaxPaths) -> List<Finding> {
  start = @places.position(root) else return []
  search = @search(start, max_paths)
  has_more_paths = graph.reachable(search.turned_away.keys(), id => {
    @places.value_at(id).links.map(link => @links[link].to)
  })

  var findings = List<Finding>()
  for id, visits in search.visits_to {
    for problem in @places.value_at(id).problems {
      paths = visits.map(visit => search.links_to(visit).map(link => @links[link].step))
      findings.push(Finding { side: @side, problem, paths, has_more_paths: has_more_paths.has(id) })
    }
  }

  findings
}

type Search {
  visits: List<Visit> = [],
  visits_to: Map<PlaceId, List<Size>> = Map(),
  // The places at which a path was cut off.
  turned_away: Set<PlaceId> = Set(),
}

// This is a breadth-first search that may visit each place up to `max_paths` times.
fn Breakage.search(self, start: PlaceId, max_paths: MaxPaths) -> Search {
  var search = Search {}, next = 0
  search.add(Visit { place: start, arrival: none })
  while next < search.visits.size {
    for link in @places.value_at(search.visits[next].place).links {
      place = @links[link].to
      if search.visits_to.get(place) is some(earlier)
          and (earlier.size >= max_paths or search.has_followed(next, link)) {
        _ = search.turned_away.add(place)
      } else {
        search.add(Visit { place, arrival: Arrival { previous_visit: next, link } })
      }
    }

    next += 1
  }

  search
}

fn Search.add(edit self, visit: Visit) {
  @visits_to.get_or_insert(visit.place, []).push(@visits.size)
  @visits.push(visit)
}

fn Search.has_followed(self, visit: Size, link: LinkId) -> Bool { @links_to(visit).has(link) }

fn Search.links_to(self, visit: Size) -> List<LinkId> {
  var links = List<LinkId>(), at = visit
  while @visits[at].arrival is some(arrival) {
    links.push(arrival.link)
    at = arrival.previous_visit
  }

  links.reverse()
  links
}
