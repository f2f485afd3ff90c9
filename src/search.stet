// Searches one message, for the shortest route to every node and each other way into it.
part of findings

// The end of one route, which extends the route of an earlier visit. `depth` is its length.
type Visit { node: NodeId, arrival: Arrival? = none, depth: Size = 0 }
type Arrival { previous_visit: Size, link: LinkId }

// The visits are in the order of their routes: shortest first, and then by their links.
type Search {
  visits: List<Visit> = [],
  visits_to: Map<NodeId, List<Size>> = Map(),
  ranks: List<Int> = [],  // The order by links alone, of the visits that no other extends.
}
  claim every at, visit in @visits {
    @visits_to.get(visit.node) is some(listed)
      and listed.has(at)
      and listed[0] <= at
      and (if visit.arrival is some(arrival) { arrival.previous_visit < at })
  }
  claim every id, listed in @visits_to {
    listed.size > 0 and every at in listed { at < @visits.size and @visits[at].node == id }
  }

// This is a breadth-first search, which only goes on from its first visit to each node.
fn Breakage.search(self, start: NodeId) -> Search {
  proved require start < @nodes.size
  claim @is_whole_search(result, start)

  var search = Search {}, next = 0
  search.add(Visit { node: start })
  while next < search.visits_to.size {
    from = search.visits_to.key_at(next)
    previous_visit = search.visits_to[from][0]
    depth = search.visits[previous_visit].depth + 1
    for at, link in @nodes[from].links {
      invariant search.visits_to.keys().get(next) == from
      invariant @is_true_search(search, start) and @is_explored(search, next)
      invariant every done in @nodes[from].links[..at] { @is_tried(search, done) }

      search.add(Visit { node: @links[link].to, arrival: Arrival { previous_visit, link }, depth })
    }

    next += 1
  }

  search.ranks = ranks_of(search.visits)
  search
}

fn Search.add(edit self, visit: Visit) {
  proved require if visit.arrival is some(arrival) { arrival.previous_visit < @visits.size }
  claim @visits == old @visits + [visit]
  claim (old @visits_to).keys().is_prefix_of(@visits_to.keys())
  claim every id, listed in old @visits_to {
    @visits_to.get(id) is some(now) and listed.is_prefix_of(now)
  }

  @visits_to.get_or_insert(visit.node, []).push(@visits.size)
  @visits.push(visit)
}

// Each visit gets a range of ranks that's wide enough for all that extend it, and shares it out.
fn ranks_of(visits: [Visit]) -> List<Int> {
  var widths = List.filled(visits.size, 1), ranks = List.filled(visits.size, 0)
  for at, visit in reverse visits {
    if visit.arrival is some(arrival) { widths[arrival.previous_visit] += widths[at] }
  }

  for at, visit in visits {
    arrival = visit.arrival else continue
    ranks[at] = ranks[arrival.previous_visit]
    ranks[arrival.previous_visit] += widths[at]
  }

  ranks
}

fn Search.links_to(self, visit: Size) -> List<LinkId> {
  claim result == @route(visit)

  var links = List<LinkId>(), at = visit
  while @visits[at].arrival is some(arrival) {
    invariant @route(at) + links.reversed() == @route(visit)

    links.push(arrival.link)
    at = arrival.previous_visit
  }

  links.reverse()
  links
}
