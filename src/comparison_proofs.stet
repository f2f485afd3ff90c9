// Why a pair that isn't broken is safe. The pairs that aren't broken all agree, and so do all the
// pairs inside them, so by induction on a value, no part of it can go wrong.
part of comparison

spec fn Comparison.is_valid(self, pair: Pair) -> Bool {
  pair.sent < @sender.size and pair.read < @reader.size
}

spec fn Comparison.agrees(self, pair: Pair) -> Bool {
  @is_valid(pair) and judge.agree(@side, @sender[pair.sent], @reader[pair.read])
}

spec fn Comparison.contains(self, outer: Pair, inner: Pair) -> Bool {
  @is_valid(outer) and judge.is_inside(inner, @sender[outer.sent], @reader[outer.read])
}

spec fn Comparison.is_recorded(self, outer: Pair, users: Map<Pair, List<Pair>>) -> Bool {
  every inner: Pair {
    if @contains(outer, inner) { users.get(inner) is some(outers) and outers.has(outer) }
  }
}

spec fn Comparison.is_closed(self, pairs: Set<Pair>, broken: Set<Pair>) -> Bool {
  every outer in pairs {
    if not broken.has(outer) {
      @agrees(outer) and every inner: Pair {
        if @contains(outer, inner) { pairs.has(inner) and not broken.has(inner) }
      }
    }
  }
}

proof fn unbroken_is_safe(messages: Comparison, pairs: Set<Pair>, broken: Set<Pair>, pair: Pair) {
  require messages.is_closed(pairs, broken), pairs.has(pair), not broken.has(pair)
  claim messages.is_safe(pair)

  prove every value: Value {
    if fits(value, messages.sender, pair.sent, :refused) {
      fits(value, messages.reader, pair.read, unknown_fields(messages.side))
    }
  } by {
    value_is_read(messages, pairs, broken, pair, value)
  }
}

proof fn value_is_read(
  messages: Comparison,
  pairs: Set<Pair>,
  broken: Set<Pair>,
  pair: Pair,
  value: Value,
) {
  require messages.is_closed(pairs, broken), pairs.has(pair), not broken.has(pair)
  require fits(value, messages.sender, pair.sent, :refused)
  claim fits(value, messages.reader, pair.read, unknown_fields(messages.side))

  unknown = unknown_fields(messages.side)
  sent = messages.sender[pair.sent]
  read = messages.reader[pair.read]
  match value {
    :number(amount) => if sent is :integer(from) | :number(from)
        and read is :integer(to) | :number(to) {
      number_is_read(amount, from, to)
    }
    :list(items) => if sent is :list(_, from) and read is :list(_, to) {
      prove every item in items { fits(item, messages.reader, to, unknown) } by {
        inner = Pair { sent: from, read: to }
        prove messages.contains(pair, inner)
        value_is_read(messages, pairs, broken, inner, item)
      }
    }
    :record(entries) => if sent is :record(from) and read is :record(to) {
      prove every entry in entries {
        if to.has(entry.name) {
          fits(entry.value, messages.reader, to[entry.name].shape, unknown)
        }
      } by {
        inner = Pair { sent: from[entry.name].shape, read: to[entry.name].shape }
        prove messages.contains(pair, inner)
        value_is_read(messages, pairs, broken, inner, entry.value)
      }
    }
    :case(name, held) => if sent is :choice(from) and read is :choice(to) {
      inner = Pair { sent: from[name], read: to[name] }
      prove messages.contains(pair, inner)
      value_is_read(messages, pairs, broken, inner, held)
    }
    else => {}
  }
}

proof fn number_is_read(amount: Fraction, from: Limits<Number>, to: Limits<Number>) {
  require meaning.is_in_range(amount, from), from.are_within(to)
  claim meaning.is_in_range(amount, to)
  claim if from.low is some(only) and from.high == only and only.is_whole() { amount.is_whole() }

  if from.low is some(low) and to.low is some(limit) { number.order_is_numeric(low, limit) }

  if from.high is some(high) and to.high is some(limit) { number.order_is_numeric(limit, high) }

  if from.low is some(only) and from.high == only and only.is_whole() {
    fraction.equal_to_whole_is_whole(only.value(), amount)
  }
}

// Why twins are never broken. They agree, and all that's inside them is twins too. The first twins
// to be found broken would have had a problem, or had twins inside them that were found earlier.

// Whether each pair has a problem, or contains an earlier one.
spec fn Comparison.is_explained(self, broken: [Pair]) -> Bool {
  every at in 0..broken.size {
    not @agrees(broken[at]) or any earlier in 0..at { @contains(broken[at], broken[earlier]) }
  }
}

proof fn twins_are_unbroken(messages: Comparison, twins: Set<Twins>, broken: [Pair], at: Int) {
  require messages.is_explained(broken), 0 <= at < broken.size
  claim not messages.are_twins(broken[at], twins)
  decreases at

  if messages.are_twins(broken[at], twins) {
    prove every earlier in 0..at { not messages.are_twins(broken[earlier], twins) } by {
      twins_are_unbroken(messages, twins, broken, earlier)
    }
  }
}

// Why the pairs that are found are just those from which a path leads to a problem.

pub proof fn follow_further(messages: Comparison, pair: Pair, path: [Step], step: Step) {
  claim messages.follow(pair, path + [step])
    == if messages.follow(pair, path) is some(end) { messages.inside(end, step) } else { none }
  decreases path.size

  if path.size > 0 and messages.inside(pair, path[0]) is some(inner) {
    follow_further(messages, inner, path[1..], step)
  }
}

pub proof fn problem_breaks(messages: Comparison, pair: Pair, problem: Problem) {
  require messages.has_problem(pair, problem)
  claim messages.is_broken(pair)
}

pub proof fn broken_part_breaks(messages: Comparison, outer: Pair, step: Step, inner: Pair) {
  require messages.inside(outer, step) == inner, messages.is_broken(inner)
  claim messages.is_broken(outer)

  prove every path: MessagePath {
    every problem: Problem {
      if messages.leads_to(inner, path, problem) { messages.is_broken(outer) }
    }
  } by {
    prove messages.leads_to(outer, MessagePath { steps: [step] + path.steps }, problem)
  }
}

proof fn part_has_step(messages: Comparison, outer: Pair, inner: Pair) {
  require messages.contains(outer, inner)
  claim any step: Step { messages.inside(outer, step) == inner }

  match (messages.sender[outer.sent], messages.reader[outer.read]) {
    (:record(from), :record(to)) => {
      prove every name, field in from {
        if to.get(name) is some(other) {
          messages.inside(outer, :field(name)) == Pair { sent: field.shape, read: other.shape }
        }
      }
    }
    (:choice(from), :choice(to)) => {
      prove every name, sent in from {
        if to.get(name) is some(read) { messages.inside(outer, :case(name)) == Pair { sent, read } }
      }
    }
    else => { prove messages.inside(outer, :item) == inner }
  }
}

spec fn Comparison.is_traced(self, broken: [Pair]) -> Bool {
  every at in 0..broken.size {
    (any problem: Problem { @has_problem(broken[at], problem) })
      or any earlier in 0..at { @contains(broken[at], broken[earlier]) }
  }
}

proof fn traced_is_broken(messages: Comparison, broken: [Pair], at: Int) {
  require messages.is_traced(broken), 0 <= at < broken.size
  claim messages.is_broken(broken[at])
  decreases at

  pair = broken[at]

  prove every earlier in 0..at {
    if messages.contains(pair, broken[earlier]) { messages.is_broken(pair) }
  } by {
    traced_is_broken(messages, broken, earlier)
    part_has_step(messages, pair, broken[earlier])
    prove every step: Step {
      if messages.inside(pair, step) == broken[earlier] { messages.is_broken(pair) }
    } by {
      broken_part_breaks(messages, pair, step, broken[earlier])
    }
  }
}

spec fn Comparison.holds_parts(self, pairs: Set<Pair>) -> Bool {
  every outer in pairs {
    every inner: Pair {
      if @contains(outer, inner) { pairs.has(inner) }
    }
  }
}

proof fn paths_stay_within(
  messages: Comparison,
  pairs: Set<Pair>,
  broken: Set<Pair>,
  pair: Pair,
  path: [Step],
) {
  require messages.holds_parts(pairs), messages.is_closed(pairs, broken), pairs.has(pair)
  claim if messages.follow(pair, path) is some(end) {
    pairs.has(end) and (broken.has(pair) or not broken.has(end))
  }

  decreases path.size

  if path.size > 0 and messages.inside(pair, path[0]) is some(inner) {
    paths_stay_within(messages, pairs, broken, inner, path[1..])
  }
}

proof fn agreeing_has_no_problem(messages: Comparison, pair: Pair, problem: Problem) {
  require messages.agrees(pair)
  claim not messages.has_problem(pair, problem)
}

proof fn broken_are_covered(messages: Comparison, pairs: Set<Pair>, broken: Set<Pair>, root: Pair) {
  require messages.holds_parts(pairs), messages.is_closed(pairs, broken), pairs.has(root)
  claim messages.is_covered(root, broken)

  prove every path: MessagePath {
    if messages.follow(root, path.steps) is some(pair) and not broken.has(pair) {
      not messages.is_broken(pair)
    }
  } by {
    paths_stay_within(messages, pairs, broken, root, path.steps)
    if messages.follow(root, path.steps) is some(end) {
      unmarked_is_unbroken(messages, pairs, broken, end)
    }
  }
}

proof fn unmarked_is_unbroken(
  messages: Comparison,
  pairs: Set<Pair>,
  broken: Set<Pair>,
  pair: Pair,
) {
  require messages.holds_parts(pairs), messages.is_closed(pairs, broken)
  require pairs.has(pair), not broken.has(pair)
  claim not messages.is_broken(pair)

  prove every path: MessagePath {
    every problem: Problem { not messages.leads_to(pair, path, problem) }
  } by {
    paths_stay_within(messages, pairs, broken, pair, path.steps)
    if messages.follow(pair, path.steps) is some(end) {
      agreeing_has_no_problem(messages, end, problem)
    }
  }
}
