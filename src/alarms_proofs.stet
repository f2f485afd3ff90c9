// Builds an example for a problem, and then wraps it in a message, one step of its path at a time.
// Whatever else the message needs exists, since every shape of a well-formed description has a
// value.
part of alarms

// ## Numbers

// Whole numbers that lie beyond both of two others.
spec fn far_above(first: Fraction, second: Fraction) -> Fraction {
  claim result.is_whole() and first.is_below(result) and second.is_below(result) by {
    scaling_keeps_order(0, first.bottom - 1, first.top.abs() + second.top.abs() + 1)
    scaling_keeps_order(0, second.bottom - 1, first.top.abs() + second.top.abs() + 1)
  }

  Fraction { top: first.top.abs() + second.top.abs() + 1 }
}

spec fn far_below(first: Fraction, second: Fraction) -> Fraction {
  claim result.is_whole() and result.is_below(first) and result.is_below(second)

  Fraction { top: -far_above(negated(first), negated(second)).top }
}

spec fn negated(amount: Fraction) -> Fraction {
  Fraction { top: -amount.top, bottom: amount.bottom }
}

// A fraction that's above `whole` by less than `next` is.
proof fn fraction_lies_between(whole: Fraction, next: Fraction, range: Limits<Number>) {
  require whole.is_whole(), whole.is_below(next)
  require if range.low is some(low) { low.value() == whole }
  require if range.high is some(high) { high.value() == next }
  claim any amount: Fraction { is_in_range(amount, range) and not amount.is_whole() }

  count = whole.top / whole.bottom
  prove whole.top == count * whole.bottom
  scaling_keeps_order(next.top, count * next.bottom, whole.bottom)
  prove count * next.bottom < next.top
  between = Fraction { top: count * (2 * next.bottom) + 1, bottom: 2 * next.bottom }
  scaling_keeps_order(count * next.bottom, next.top, next.bottom)
  prove not next.is_below(between)
  prove not between.is_below(whole)
  quotient = between.top / between.bottom
  scaling_keeps_order(quotient, count, between.bottom)
  scaling_keeps_order(count, quotient, between.bottom)
  prove between.top != quotient * between.bottom
  prove is_in_range(between, range) and not between.is_whole()
}

proof fn range_has_fraction(range: Limits<Number>) {
  require range.are_in_order()
  require not (range.low is some(only) and range.high == only and only.is_whole())
  claim any amount: Fraction { is_in_range(amount, range) and not amount.is_whole() }

  meaning.ends_are_in_range(range)
  match (range.low, range.high) {
    (some(low), some(high)) => if low.is_whole() {
      number.order_is_numeric(low, high)
      fraction_lies_between(low.value(), high.value(), range)
    }
    (some(low), none) => if low.is_whole() {
      fraction_lies_between(low.value(), far_above(low.value(), low.value()), range)
    }
    (none, some(high)) =>
      fraction_lies_between(far_below(high.value(), high.value()), high.value(), range)
    (none, none) => fraction_lies_between(Fraction { top: 0 }, Fraction { top: 1 }, range)
  }
}

proof fn number_has_example(
  messages: Comparison,
  pair: Pair,
  problem: Problem,
  from: Limits<Number>,
) {
  require has_local_problem(messages, pair, problem)
  require messages.sender[pair.sent] is :integer(range) | :number(range) and range == from
  require problem is :fraction | :too_low(_) | :too_high(_)
  claim can_go_wrong(messages, pair, [], problem)

  prove meaning.is_sensible(messages.sender[pair.sent], messages.sender.size)

  meaning.ends_are_in_range(from)
  match problem {
    :too_low(excess) => if from.low is some(low) {
      number.order_is_numeric(low, excess.reader_limit)
      prove is_example(:number(low.value()), messages, pair, [], problem)
    } else {
      amount = far_below(excess.reader_limit.value(), (from.high else excess.reader_limit).value())
      prove is_example(:number(amount), messages, pair, [], problem)
    }
    :too_high(excess) => if from.high is some(high) {
      number.order_is_numeric(excess.reader_limit, high)
      prove is_example(:number(high.value()), messages, pair, [], problem)
    } else {
      amount = far_above(excess.reader_limit.value(), (from.low else excess.reader_limit).value())
      prove is_example(:number(amount), messages, pair, [], problem)
    }
    else => {
      range_has_fraction(from)
      prove every amount: Fraction {
        if is_in_range(amount, from) and not amount.is_whole() {
          is_example(:number(amount), messages, pair, [], problem)
        }
      }
    }
  }
}

// ## Other problems

spec fn has_local_problem(messages: Comparison, pair: Pair, problem: Problem) -> Bool {
  is_well_formed(messages.sender)
    and pair.sent < messages.sender.size
    and pair.read < messages.reader.size
    and judge.has_problem(
      messages.side,
      messages.sender[pair.sent],
      messages.reader[pair.read],
      problem,
    )
}

// The shortest length that's allowed, or one that's too long for the reader.
spec fn odd_length(lengths: Limits<Int>, problem: Problem) -> Int {
  low = lengths.low else 0
  if problem is :too_long(_, excess) { max(low, excess.reader_limit + 1) } else { low }
}

spec fn without(entries: [Entry], name: Text) -> [Entry] {
  claim every entry in result { entry.name != name and entries.has(entry) }
  claim every entry in entries {
    entry.name == name or result.any(kept => kept.name == entry.name)
  }

  entries.filter(entry => entry.name != name)
}

// Sets one field of a record.
proof fn field_can_be_set(shapes: [Shape], id: Size, entries: [Entry], name: Text, held: Value) {
  require fits(:record(entries), shapes, id, :refused)
  require shapes.get(id) is some(:record(fields))
    and fields.get(name) is some(field)
    and fits(held, shapes, field.shape, :refused)
  claim fits(:record(without(entries, name) + [Entry { name, value: held }]), shapes, id, :refused)
}

// `plain` is any value of the sender's shape, and `held` is one of the part that the problem needs.
proof fn example_from(
  messages: Comparison,
  pair: Pair,
  problem: Problem,
  plain: Value,
  held: Value,
) {
  require has_local_problem(messages, pair, problem),
    problem is not :fraction | :too_low(_) | :too_high(_)
  require fits(plain, messages.sender, pair.sent, :refused)
  require fits(
    held,
    messages.sender,
    needed_part(messages.sender[pair.sent], problem) else pair.sent,
    :refused,
  )
  claim can_go_wrong(messages, pair, [], problem)

  sent = messages.sender[pair.sent]
  match (problem, sent, plain) {
    (:too_short(_, _) | :too_long(_, _), :text(lengths), _) => {
      prove is_example(:text(odd_length(lengths, problem)), messages, pair, [], problem)
    }
    (:too_short(_, _) | :too_long(_, _), :list(lengths, _), _) => {
      items = meaning.copies(held, odd_length(lengths, problem))
      prove is_example(:list(items), messages, pair, [], problem)
    }
    (:absent_field(name) | :optional_field(name), _, :record(entries)) => {
      prove is_example(:record(without(entries, name)), messages, pair, [], problem)
    }
    (:unknown_field(name), _, :record(entries)) => {
      field_can_be_set(messages.sender, pair.sent, entries, name, held)
    }
    (:unknown_case(name), _, _) => {
      prove is_example(:case(name, held), messages, pair, [], problem)
    }
    else => {
      // Any value will do to show another kind.
      prove is_example(plain, messages, pair, [], problem)
    }
  }
}

spec fn needed_part(sent: Shape, problem: Problem) -> Int? {
  match (sent, problem) {
    (:list(_, item), _) => item
    (:record(fields), :unknown_field(name)) => (try fields.get(name)).shape
    (:choice(cases), :unknown_case(name)) => try cases.get(name)
    else => none
  }
}

proof fn problem_has_example(messages: Comparison, pair: Pair, problem: Problem) {
  require is_well_formed(messages.sender), messages.has_problem(pair, problem)
  claim can_go_wrong(messages, pair, [], problem)

  sent = messages.sender[pair.sent]
  if problem is :fraction | :too_low(_) | :too_high(_) {
    if sent is :integer(range) | :number(range) {
      number_has_example(messages, pair, problem, range)
    }
  } else {
    part = needed_part(sent, problem) else pair.sent
    prove every plain: Value {
      every held: Value {
        if fits(plain, messages.sender, pair.sent, :refused)
            and fits(held, messages.sender, part, :refused) {
          can_go_wrong(messages, pair, [], problem)
        }
      }
    } by {
      example_from(messages, pair, problem, plain, held)
    }
  }
}

// ## Wrapping an example

proof fn example_is_wrapped(
  messages: Comparison,
  outer: Pair,
  inner: Pair,
  path: [Step],
  problem: Problem,
  plain: Value,
  held: Value,
) {
  require is_well_formed(messages.sender), path.size > 0, messages.inside(outer, path[0]) == inner
  require fits(plain, messages.sender, outer.sent, :refused)
  require is_example(held, messages, inner, path[1..], problem)
  claim can_go_wrong(messages, outer, path, problem)

  sent = messages.sender[outer.sent]
  match (path[0], sent, plain) {
    (:item, :list(lengths, _), _) => {
      items = meaning.copies(held, max(1, lengths.low else 0))
      prove is_example(:list(items), messages, outer, path, problem)
    }
    (:field(name), _, :record(entries)) => {
      field_can_be_set(messages.sender, outer.sent, entries, name, held)
    }
    (:case(name), _, _) => {
      prove is_example(:case(name, held), messages, outer, path, problem)
    }
    else => {}
  }
}

proof fn path_has_example(messages: Comparison, pair: Pair, path: [Step], problem: Problem) {
  require is_well_formed(messages.sender)
  require messages.follow(pair, path) is some(end) and messages.has_problem(end, problem)
  claim can_go_wrong(messages, pair, path, problem)
  decreases path.size

  if path.size == 0 {
    problem_has_example(messages, pair, problem)
  } else if messages.inside(pair, path[0]) is some(inner) {
    path_has_example(messages, inner, path[1..], problem)
    prove every plain: Value {
      every held: Value {
        if fits(plain, messages.sender, pair.sent, :refused)
            and is_example(held, messages, inner, path[1..], problem) {
          can_go_wrong(messages, pair, path, problem)
        }
      }
    } by {
      example_is_wrapped(messages, pair, inner, path, problem, plain, held)
    }
  }
}

// ## The other way: from a message that goes wrong to the problem

spec fn leads_to_alike(messages: Comparison, pair: Pair, path: [Step], problem: Problem) -> Bool {
  messages.follow(pair, path) is some(end) and any actual: Problem {
    is_alike(actual, problem) and messages.has_problem(end, actual)
  }
}

// The same problem, with what the sender's shape really says.
spec fn as_judged(problem: Problem, sent: Shape, read: Shape) -> Problem {
  match (problem, sent) {
    (:other_kind(_, _), _) => :other_kind(judge.kind_of(sent), judge.kind_of(read))
    (:too_low(excess), :integer(from) | :number(from)) =>
      :too_low(Excess { ..excess, sender_limit: from.low })
    (:too_high(excess), :integer(from) | :number(from)) =>
      :too_high(Excess { ..excess, sender_limit: from.high })
    (:too_short(kind, excess), :text(from) | :list(from, _)) =>
      :too_short(kind, Excess { ..excess, sender_limit: from.low })
    (:too_long(kind, excess), :text(from) | :list(from, _)) =>
      :too_long(kind, Excess { ..excess, sender_limit: from.high })
    (:absent_field(name) | :optional_field(name), :record(fields)) => if fields.has(name) {
      :optional_field(name)
    } else {
      :absent_field(name)
    }
    else => problem
  }
}

proof fn shown_problem_is_judged(value: Value, messages: Comparison, pair: Pair, problem: Problem) {
  require fits(value, messages.sender, pair.sent, :refused), matters(problem, messages)
  require messages.reader.get(pair.read) is some(shape) and shows(value, shape, problem)
  claim leads_to_alike(messages, pair, [], problem)

  sent = messages.sender[pair.sent]
  read = messages.reader[pair.read]
  if value is :number(amount) and sent is :integer(from) | :number(from) {
    if from.low is some(low) {
      if problem is :too_low(excess) { number.order_is_numeric(low, excess.reader_limit) }
      if from.high == low and low.is_whole() {
        fraction.equal_to_whole_is_whole(low.value(), amount)
      }
    }

    if from.high is some(high) and problem is :too_high(excess) {
      number.order_is_numeric(excess.reader_limit, high)
    }
  }

  actual = as_judged(problem, sent, read)
  prove judge.has_problem(messages.side, sent, read, actual) by { cases problem }
  prove is_alike(actual, problem) and messages.has_problem(pair, actual)
}

proof fn fault_has_problem(
  value: Value,
  messages: Comparison,
  pair: Pair,
  path: [Step],
  problem: Problem,
) {
  require fits(value, messages.sender, pair.sent, :refused), matters(problem, messages)
  require goes_wrong(value, messages.reader, pair.read, path, problem)
  claim leads_to_alike(messages, pair, path, problem)
  decreases path.size

  if path.size == 0 {
    shown_problem_is_judged(value, messages, pair, problem)
  } else if messages.inside(pair, path[0]) is some(inner) {
    prove every held: Value {
      if fits(held, messages.sender, inner.sent, :refused)
          and goes_wrong(held, messages.reader, inner.read, path[1..], problem) {
        leads_to_alike(messages, inner, path[1..], problem)
      }
    } by {
      fault_has_problem(held, messages, inner, path[1..], problem)
    }
  }
}
