// The broken pairs of one side, as a graph that routes can be found in.
part of findings

// One side's broken pairs, and the steps between them. `nodes` is in the order of `broken`.
pub type Breakage {
  pub readonly comparison: Comparison,
  pub readonly broken: Set<Pair>,
  nodes: List<Node>,
  links: List<Link>,
  entrances: List<List<LinkId>>,  // The links that lead to each node.
  patience: Int,                  // How many links may be tried in vain, before taking detours.
}
  claim @nodes.size == @broken.size and are_nodes_of(@comparison, @broken, @links, @nodes)
  claim are_exits_of(@nodes, @links) and are_entrances_of(@nodes.size, @links, @entrances)

// A position in `nodes` or `links`.
type NodeId = Size
type LinkId = Size

// A node is a broken pair, and a link is a step from one to another. A route is a list of links. It
// becomes a path, which is a list of steps, when it's put in a finding.
type Node { problems: List<Problem>, links: List<LinkId> }
type Link { from: NodeId, step: Step, to: NodeId }

pub fn Breakage.new(comparison: Comparison, take broken: Set<Pair>) -> Breakage {
  claim identical(result.comparison, comparison) and identical(result.broken, old broken)

  var nodes = List<Node>(), links = List<Link>()
  for at, pair in broken.keys() {
    invariant nodes.size == at and are_nodes_of(comparison, broken, links, nodes)
    invariant are_exits_of(nodes, links)

    ids = add_links(comparison, broken, at, pair, edit links)
    nodes.push(Node { problems: comparison.problems(pair), links: ids })
  }

  entrances = entrances_of(nodes.size, links)
  patience = patience_for(links.size)
  Breakage { comparison, broken, nodes, links, entrances, patience }
}

// Adds a link to each broken part of `pair`, whose node is `from`, and returns their ids.
fn add_links(
  comparison: Comparison,
  broken: Set<Pair>,
  from: NodeId,
  pair: Pair,
  edit links: List<Link>,
) -> List<LinkId> {
  claim (old links).is_prefix_of(links)
  claim are_links_from(comparison, broken, links, pair, result)
  claim every id in result { links[id].from == from }
  claim every id in old links.size..links.size { result.has(id) }

  var ids = List<LinkId>()
  parts = comparison.parts(pair)
  for at, part in parts {
    invariant every done in parts[..at] {
      if broken.has(done.pair) { has_step(links, ids, done.step) }
    }

    to = broken.position(part.pair) else continue
    ids.push(links.size)
    links.push(Link { from, step: part.step, to })
  }

  ids
}

fn entrances_of(node_count: Size, links: [Link]) -> List<List<LinkId>> {
  claim are_entrances_of(node_count, links, result)

  var entrances = List.filled(node_count, List<LinkId>())
  for id, link in links { entrances[link.to].push(id) }
  entrances
}
