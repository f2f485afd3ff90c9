// Lists the routes to one goal, shortest first for as long as that's quick.
//
// On a cycle, any number of the next shortest routes may follow a link twice. So if it takes too
// long to find one that doesn't, the rest are left to detours.stet.
part of findings

// `has_more` counts the routes that follow a link twice, though those are never listed.
type Routes { listed: List<List<LinkId>>, has_more: Bool }

fn Breakage.routes_to(
  self,
  search: Search,
  start: NodeId,
  goal: NodeId,
  max_paths: MaxPaths,
) -> Routes {
  require search.visits_to.has(goal)
  proved require @is_whole_search(search, start)
  claim result.listed.size > 0 and @are_routes(start, result.listed, goal)
  claim result.listed.size >= max_paths or @has_trails(start, goal, [], result.listed, [])
  claim result.has_more or every route: Route {
    if @is_route(start, route.links, goal) { is_among(route.links, result.listed) }
  }

  proof visit_ends_its_route(self, search, start, search.visits_to[goal][0])
  proof first_route_stops_at_goal(self, search, start, search.visits_to[goal][0], goal)
  var listed: List<List<LinkId>> = [search.links_to(search.visits_to[goal][0])]
  var untried = @untried_after(search, start, goal, listed[0])
  while listed.size < max_paths {
    invariant every route: Route {
      if @is_route(start, route.links, goal) {
        is_among(route.links, listed) or @accounts_for(search, start, goal, untried, route.links)
      }
    }

    match @next_trail(search, start, goal, edit untried) {
      :found(trail) => listed.push(trail)
      :none_left => break
      :gave_up => {
        return Routes { listed: @with_detours(start, goal, listed, max_paths), has_more: true }
      }
    }
  }

  Routes { listed, has_more: untried.has_skipped or not untried.waiting.is_empty() }
}

type NextTrail = found(List<LinkId>) | none_left | gave_up

// Tries routes until one is a trail, or those that aren't have used up the patience.
fn Breakage.next_trail(
  self,
  search: Search,
  start: NodeId,
  goal: NodeId,
  edit untried: Untried,
) -> NextTrail {
  proved require @is_whole_search(search, start), @are_joins(start, untried.waiting.items(), goal)
  claim @are_joins(start, untried.waiting.items(), goal)
  claim if result is :found(trail) { @is_route(start, trail, goal) }
  claim if result is :none_left { untried.waiting.is_empty() }
  claim every route: Route {
    if @is_route(start, route.links, goal)
        and @accounts_for(search, start, goal, old untried, route.links) {
      @accounts_for(search, start, goal, untried, route.links)
        or (result is :found(trail) and trail == route.links)
    }
  }

  var wasted = 0
  while not untried.waiting.is_empty() {
    if wasted > @patience { return :gave_up }
    match @try_next(search, start, goal, edit untried) {
      :trail(trail) => return :found(trail)
      :skipped(length) => wasted += length
    }
  }

  :none_left
}

// Detours lose the order of shortest first. A small graph would take them after a skip or two, to
// save next to no time, so any graph gets this much patience. It's a round number, which is enough
// for a few recursive types, and few enough links to try in well under a millisecond.
const least_patience = 1000

// A detour takes a pass over all the links, which is quick beside trying them in routes. This is a
// rough rate of exchange between the two.
const links_passed_per_try = 8

// Returns how many links may be tried in vain before taking detours. Altering this would alter
// which paths are listed for recursive types.
fn patience_for(link_count: Size) -> Int { least_patience + link_count / links_passed_per_try }
