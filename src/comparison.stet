// Compares whole messages, by following both descriptions down through their shared and recursive
// types. Each pair of shapes is judged once, however many paths lead to it.
part comparison_proofs

import graph
import ./description { Description, Operation, Shape }
import ./fraction { Fraction }
import ./judge { Pair, Part, Problem, Side, Step }
import ./limits { Limits }
import ./meaning { Twins, UnknownFields, Value, fits }
import ./number { Number }

// The two descriptions' shapes, in the roles that they have on one side.
pub data Comparison { side: Side, sender: [Shape], reader: [Shape] }

pub fn Comparison.new(side: Side, published: Description, proposed: Description) -> Comparison {
  match side {
    :request => Comparison { side, sender: published.shapes, reader: proposed.shapes }
    :response => Comparison { side, sender: proposed.shapes, reader: published.shapes }
  }
}

// The pair for the whole of an operation's request or response.
pub fn root(side: Side, published: Operation, proposed: Operation) -> Pair {
  match side {
    :request => Pair { sent: published.request, read: proposed.request }
    :response => Pair { sent: proposed.response, read: published.response }
  }
}

pub fn Comparison.problems(self, pair: Pair) -> List<Problem> {
  claim @are_problems_at(pair, result)

  judge.problems(@side, @sender[pair.sent], @reader[pair.read])
}

pub fn Comparison.parts(self, pair: Pair) -> List<Part> {
  claim every part in result { @inside(pair, part.step) == part.pair }
  claim every step: Step {
    if @inside(pair, step) is some(inner) { result.has(Part { step, pair: inner }) }
  }

  judge.parts(@sender[pair.sent], @reader[pair.read])
}

pub spec fn Comparison.has_problem(self, pair: Pair, problem: Problem) -> Bool {
  opaque
  @is_valid(pair) and judge.has_problem(@side, @sender[pair.sent], @reader[pair.read], problem)
}

pub spec fn Comparison.are_problems_at(self, pair: Pair, problems: [Problem]) -> Bool {
  (every problem in problems { @has_problem(pair, problem) }) and every problem: Problem {
    if @has_problem(pair, problem) { problems.has(problem) }
  }
}

pub spec fn Comparison.inside(self, pair: Pair, step: Step) -> Pair? {
  opaque
  if @is_valid(pair) { judge.inside(@sender[pair.sent], @reader[pair.read], step) } else { none }
}

// The pair that a path leads to, if both descriptions have it and the sender may use it.
pub spec fn Comparison.follow(self, pair: Pair, path: [Step]) -> Pair? {
  decreases path.size

  if path.size == 0 { return pair }
  @follow(try @inside(pair, path[0]), path[1..])
}

// A path of any length, for an `every` or an `any` to range over.
pub spec data MessagePath { steps: List<Step> }

pub spec fn Comparison.leads_to(self, pair: Pair, path: MessagePath, problem: Problem) -> Bool {
  @follow(pair, path.steps) is some(end) and @has_problem(end, problem)
}

pub spec fn Comparison.is_broken(self, pair: Pair) -> Bool {
  any path: MessagePath {
    any problem: Problem { @leads_to(pair, path, problem) }
  }
}

// Whether `pairs` has each broken pair that's at or below `root`.
pub spec fn Comparison.is_covered(self, root: Pair, pairs: Set<Pair>) -> Bool {
  every path: MessagePath {
    if @follow(root, path.steps) is some(pair) and @is_broken(pair) { pairs.has(pair) }
  }
}

// Whether the reader can read every value that the sender may send at this point.
pub spec fn Comparison.is_safe(self, pair: Pair) -> Bool {
  every value: Value {
    if fits(value, @sender, pair.sent, :refused) {
      fits(value, @reader, pair.read, unknown_fields(@side))
    }
  }
}

pub spec fn unknown_fields(side: Side) -> UnknownFields {
  if side is :request { :refused } else { :ignored }
}

// Whether `twins` shows that the sender and the reader have the same shape here, all the way down.
pub spec fn Comparison.are_twins(self, pair: Pair, twins: Set<Twins>) -> Bool {
  match @side {
    :request => meaning.are_twins(@sender, @reader, twins)
      and twins.has(Twins { before: pair.sent, after: pair.read })
    :response => meaning.are_twins(@reader, @sender, twins)
      and twins.has(Twins { before: pair.read, after: pair.sent })
  }
}

// Returns the pairs at or below `roots` that have a problem, or have one anywhere inside them.
pub fn Comparison.broken_pairs(self, roots: [Pair]) -> Set<Pair> {
  claim every root in roots { result.has(root) or @is_safe(root) }
  claim every root in roots { @is_covered(root, result) }
  claim every pair in result { @is_broken(pair) }
  claim every twins: Set<Twins> {
    every pair in result { not @are_twins(pair, twins) }
  }

  pairs = graph.reachable(roots, pair => @parts(pair).map(part => part.pair))
  faulty = pairs.keys().filter(pair => not @problems(pair).is_empty())
  users = @users(pairs.keys())
  broken = graph.reachable(faulty, pair => users.get(pair) else [])
  prove every pair in pairs { broken.has(pair) or @agrees(pair) }

  prove every outer in pairs {
    every inner: Pair {
      if @contains(outer, inner) and broken.has(inner) { broken.has(outer) }
    }
  }

  // The pairs that are left all agree, and have nothing broken inside them.
  prove @is_closed(pairs, broken)
  prove every root in roots {
    if not broken.has(root) { @is_safe(root) }
  } by {
    unbroken_is_safe(self, pairs, broken, root)
  }

  prove @holds_parts(pairs)
  prove every root in roots { @is_covered(root, broken) } by {
    broken_are_covered(self, pairs, broken, root)
  }

  // Nothing is marked as broken without a reason.
  prove @is_explained(broken.keys())
  prove every pair in faulty {
    any problem: Problem { @has_problem(pair, problem) }
  } by {
    prove @has_problem(pair, @problems(pair)[0])
  }

  prove every at in 0..broken.size { @is_broken(broken.keys()[at]) } by {
    traced_is_broken(self, broken.keys(), at)
  }

  prove every twins: Set<Twins> {
    every at in 0..broken.size { not @are_twins(broken.keys()[at], twins) }
  } by {
    twins_are_unbroken(self, twins, broken.keys(), at)
  }

  broken
}

// Returns, for each part of any of `pairs`, those of them that it's a part of.
fn Comparison.users(self, pairs: [Pair]) -> Map<Pair, List<Pair>> {
  claim every outer in pairs { @is_recorded(outer, result) }
  claim every inner, outers in result {
    every outer in outers { @contains(outer, inner) }
  }

  var users = Map<Pair, List<Pair>>()
  for done, outer in pairs {
    invariant every earlier in pairs[..done] { @is_recorded(earlier, users) }
    invariant every inner, outers in users {
      every user in outers { @contains(user, inner) }
    }

    parts = @parts(outer)
    for at, part in parts {
      invariant every earlier in pairs[..done] { @is_recorded(earlier, users) }
      invariant every inner, outers in users {
        every user in outers { @contains(user, inner) }
      }

      invariant every added in parts[..at] {
        users.get(added.pair) is some(outers) and outers.has(outer)
      }

      users.get_or_insert(part.pair, []).push(outer)
    }
  }

  users
}
