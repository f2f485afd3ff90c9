// Finds the routes to one place that the shared search has missed. A route is a list of links.
//
// Any other route follows a known one for a while, and then turns off. So each route is walked
// backward, looking for a turn from which the goal can be reached without the links before it. That
// takes one pass over the links above the goal, however long the route is.
part of findings

// A route to the goal. It stands for all those that begin with its first `fixed` links.
type Branch { route: List<LinkId>, fixed: Size }

// The ways to a goal that use no closed link. `onward` has the first link of one for each place.
type Approach { goal: PlaceId, onward: List<LinkId?>, is_closed: List<Bool> }

fn entrances_of(place_count: Size, links: [Link]) -> List<List<LinkId>> {
  claim are_entrances_of(place_count, links, result)

  var entrances = List.filled(place_count, List<LinkId>())
  for id, link in links { entrances[link.to].push(id) }
  entrances
}

// Adds to the `known` routes from `start` to `goal`, until there are `max_paths` or there's no
// other that follows no link twice. They're returned in the order that the search would give.
fn Breakage.with_detours(
  self,
  start: PlaceId,
  goal: PlaceId,
  known: [List<LinkId>],
  max_paths: MaxPaths,
) -> List<List<LinkId>> {
  proved require every route in known { @is_route(start, route, goal) }
  claim every route in result { @is_route(start, route, goal) }
  claim every route in known { result.has(route) }

  var found = Set.of(known)
  var branches = List.filled(1, Branch { route: known[0], fixed: 0 })
  var next = 0
  while found.size < max_paths and next < branches.size {
    invariant every route in found { @is_route(start, route, goal) }
    invariant every branch in branches { @is_route(start, branch.route, goal) }
    invariant every route in known { found.has(route) }

    forks = @forks(start, goal, branches[next], edit found, max_paths)
    branches.append(forks)
    next += 1
  }

  found.keys().sorted_by(route => (route.size, route[..]))
}

// Returns a branch for each turn off this one that can reach the goal, and adds their routes to
// `found`. It stops when that's full.
fn Breakage.forks(
  self,
  start: PlaceId,
  goal: PlaceId,
  branch: Branch,
  edit found: Set<List<LinkId>>,
  max_paths: MaxPaths,
) -> List<Branch> {
  proved require @is_route(start, branch.route, goal)
  proved require every route in found { @is_route(start, route, goal) }
  claim every route in found { @is_route(start, route, goal) }
  claim every route in old found { found.has(route) }
  claim every fork in result { @is_route(start, fork.route, goal) }

  route = branch.route
  var forks = List<Branch>(), approach = @approach(goal, route)
  for at in reverse branch.fixed..route.size + 1 {
    from = if at == 0 { start } else { @links[route[at - 1]].to }
    if route.get(at) is some(link) {
      approach.is_closed[link] = false
      @widen(edit approach, [link])
    }

    for turn in @places[from].links {
      if turn != route.get(at) and approach.can_take(turn, @links[turn].to) {
        detour = route[..at] + [turn] + @way_from(@links[turn].to, approach)
        found.add(detour)
        if found.size >= max_paths { return forks }
        forks.push(Branch { route: detour, fixed: at + 1 })
      }
    }
  }

  forks
}

fn Breakage.approach(self, goal: PlaceId, closed: [LinkId]) -> Approach {
  claim @is_true_approach(result, goal)

  var approach = Approach {
    goal,
    onward: List.filled(@places.size, none),
    is_closed: List.filled(@links.size, false),
  }

  for link in closed { approach.is_closed[link] = true }
  @widen(edit approach, @entrances[goal])
  approach
}

// Adds the places that can reach the goal by one of `links`, and those above them in turn.
fn Breakage.widen(self, edit approach: Approach, links: [LinkId]) {
  proved require @is_true_approach(approach, approach.goal)
  claim @is_true_approach(approach, old approach.goal)

  var waiting = copy links, next = 0
  while next < waiting.size {
    invariant @is_true_approach(approach, old approach.goal)

    link = waiting[next]
    from = @links[link].from
    if not approach.reaches_goal(from) and approach.can_take(link, @links[link].to) {
      approach.onward[from] = link
      waiting.extend(@entrances[from])
    }

    next += 1
  }
}

fn Approach.reaches_goal(self, place: PlaceId) -> Bool {
  place == @goal or @onward[place] is not none
}

fn Approach.can_take(self, link: LinkId, to: PlaceId) -> Bool {
  not @is_closed[link] and @reaches_goal(to)
}

fn Breakage.way_from(self, start: PlaceId, approach: Approach) -> List<LinkId> {
  proved require @is_true_approach(approach, approach.goal), approach.arrives(start)
  claim @is_route(start, result, approach.goal)

  var route = List<LinkId>(), place = start
  while approach.onward[place] is some(link) {
    invariant @is_route(start, route, place) and approach.arrives(place)

    route.push(link)
    place = @links[link].to
  }

  route
}
