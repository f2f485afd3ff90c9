// Compares whole messages, by following both descriptions down through their shared and recursive
// types. Each pair of shapes is judged once, however many paths lead to it.
import graph
import ./description { Description, Operation, Shape }
import ./judge { Pair, Part, Problem, Side }

// The two descriptions' shapes, in the roles that they have on one side.
pub data Comparison { side: Side, sender: [Shape], reader: [Shape] }

pub fn Comparison.new(side: Side, published: Description, proposed: Description) -> Comparison {
  match side {
    :request => Comparison { side, sender: published.shapes, reader: proposed.shapes }
    :response => Comparison { side, sender: proposed.shapes, reader: published.shapes }
  }
}

// The pair for the whole of an operation's request or response.
pub fn root(side: Side, published: Operation, proposed: Operation) -> Pair {
  match side {
    :request => Pair { sent: published.request, read: proposed.request }
    :response => Pair { sent: proposed.response, read: published.response }
  }
}

pub fn Comparison.problems(self, pair: Pair) -> List<Problem> {
  judge.problems(@side, @sender[pair.sent], @reader[pair.read])
}

pub fn Comparison.parts(self, pair: Pair) -> List<Part> {
  judge.parts(@sender[pair.sent], @reader[pair.read])
}

// Returns the pairs at or below `roots` that have a problem, or have one anywhere inside them.
pub fn Comparison.broken_pairs(self, roots: [Pair]) -> Set<Pair> {
  pairs = graph.reachable(roots, pair => @parts(pair).map(part => part.pair)).keys()
  var users = Map<Pair, List<Pair>>()
  for pair in pairs {
    for part in @parts(pair) { users.get_or_insert(part.pair, []).push(pair) }
  }

  faulty = pairs.filter(pair => not @problems(pair).is_empty())
  graph.reachable(faulty, pair => users.get(pair) else [])
}
