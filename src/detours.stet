// Finds the routes to one node that routes.stet gave up on, though not always the shortest first.
//
// Any other route follows a known one for a while, and then turns off. So each route is walked
// backward, looking for a turn from which the goal can be reached without the links before it. That
// takes one pass over the links above the goal, however long the route is.
part of findings

// A route to the goal. It stands for all those that begin with its first `fixed` links.
type Branch { route: List<LinkId>, fixed: Size }

// The ways to a goal that use no closed link. `onward` has the first link of one for each node.
type Approach { goal: NodeId, onward: List<LinkId?>, is_closed: List<Bool> }

// Adds to the `known` routes from `start` to `goal`, until there are `max_paths` or there's no
// other that follows no link twice. They're returned shortest first, and then by their links.
fn Breakage.with_detours(
  self,
  start: NodeId,
  goal: NodeId,
  known: [List<LinkId>],
  max_paths: MaxPaths,
) -> List<List<LinkId>> {
  proved require @are_routes(start, known, goal)
  proved require known.size > 0 and @is_branch(start, known[0], 0, goal)
  claim @are_routes(start, result, goal) and every route in known { result.has(route) }
  claim result.size >= max_paths or @has_trails(start, goal, [], result, [])

  var found = Set.of(known)
  var branches: List<Branch> = [Branch { route: known[0], fixed: 0 }]
  var next = 0
  while found.size < max_paths and next < branches.size {
    invariant @are_found(start, branches, goal, found) and every route in known { found.has(route) }
    invariant 0 <= next <= branches.size
    invariant found.size >= max_paths
      or @has_trails(start, goal, [], found.keys(), branches[next..])

    forks = @forks(start, goal, branches[next], edit found, max_paths)
    branches.append(forks)
    next += 1
  }

  found.keys().sorted_by(route => (route.size, route[..]))
}

// Returns a branch for each turn off this one that can reach the goal, and adds their routes to
// `found`. It stops when that's full.
fn Breakage.forks(
  self,
  start: NodeId,
  goal: NodeId,
  branch: Branch,
  edit found: Set<List<LinkId>>,
  max_paths: MaxPaths,
) -> List<Branch> {
  proved require @are_found(start, [branch], goal, found)
  claim @are_found(start, result, goal, found) and every route in old found { found.has(route) }
  claim found.size >= max_paths
    or @has_trails(start, goal, branch.route[..branch.fixed], [branch.route], result)

  route = branch.route
  var forks = List<Branch>(), approach = @approach(goal, route)
  for at in reverse branch.fixed..route.size + 1 {
    invariant @is_true_approach(approach, goal) and @is_widest(approach, [])
    invariant approach.closes_only(route, at) and @are_found(start, forks, goal, found)
    invariant at > route.size or @has_trails(start, goal, route[..at], [route], forks)

    if route.get(at) is some(link) {
      approach.is_closed[link] = false
      @widen(edit approach, [link])
    }

    from = if at == 0 { start } else { @links[route[at - 1]].to }
    turns = @nodes[from].links.filter(turn => turn != route.get(at) and @can_take(turn, approach))
    for done, turn in turns {
      invariant @are_found(start, forks, goal, found)
      invariant at == route.size or @has_trails(start, goal, route[..at + 1], [route], forks)
      invariant every taken in turns[..done] { is_in_branches(route[..at] + [taken], forks) }

      way = @way_from(@links[turn].to, approach)
      proof fork_is_branch(self, start, route, at, turn, way, goal)
      fork = Branch { route: route[..at] + [turn] + way, fixed: at + 1 }
      found.add(fork.route)
      if found.size >= max_paths { return forks }
      forks.push(fork)
    }

    proof turns_have_trails(self, start, branch, at, approach, turns, forks)
  }

  forks
}

fn Breakage.approach(self, goal: NodeId, closed: [LinkId]) -> Approach {
  claim @is_true_approach(result, goal) and @is_widest(result, [])
  claim result.closes_only(closed, closed.size)

  var approach = Approach {
    goal,
    onward: List.filled(@nodes.size, none),
    is_closed: List.filled(@links.size, false),
  }

  for link in closed { approach.is_closed[link] = true }
  @widen(edit approach, @entrances[goal])
  approach
}

// Adds the nodes that can reach the goal by one of `links`, and those above them in turn.
fn Breakage.widen(self, edit approach: Approach, links: [LinkId]) {
  proved require @is_true_approach(approach, approach.goal)
  proved require @is_widest(approach, links)
  claim @is_true_approach(approach, old approach.goal) and @is_widest(approach, [])
  claim approach.is_closed == old approach.is_closed

  var waiting = copy links, next = 0
  while next < waiting.size {
    invariant 0 <= next <= waiting.size and @is_widest(approach, waiting[next..])

    link = waiting[next]
    from = @links[link].from
    if not approach.reaches_goal(from) and @can_take(link, approach) {
      approach.onward[from] = link
      waiting.extend(@entrances[from])
    }

    next += 1
  }
}

fn Approach.reaches_goal(self, node: NodeId) -> Bool { node == @goal or @onward[node] is not none }

fn Breakage.can_take(self, link: LinkId, approach: Approach) -> Bool {
  not approach.is_closed[link] and approach.reaches_goal(@links[link].to)
}

fn Breakage.way_from(self, start: NodeId, approach: Approach) -> List<LinkId> {
  proved require @is_true_approach(approach, approach.goal), approach.arrives(start)
  claim @is_route(start, result, approach.goal)
  claim every at in 0..result.size { @node_at(start, result, at) != approach.goal }

  var route = List<LinkId>(), node = start
  while approach.onward[node] is some(link) {
    invariant @is_route(start, route, node) and approach.arrives(node)

    route.push(link)
    node = @links[link].to
  }

  route
}
