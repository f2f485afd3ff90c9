// What it means for findings to match real messages. Some message that the sender may send goes
// wrong in just the way that each says, at just its path, and no message goes wrong in a way that
// none says. This is only for claims.
part alarms_proofs

import ./comparison { Comparison, MessagePath }
import ./description { Shape }
import ./findings { Finding }
import ./fraction { Fraction }
import ./judge { Excess, Kind, Pair, Problem, Step }
import ./limits { Limits }
import ./meaning { Entry, UnknownFields, Value, fits, is_in_range, is_length_in, is_well_formed }
import ./number { Number }

pub spec fn is_real(finding: Finding, messages: Comparison, root: Pair) -> Bool {
  every path in finding.paths { can_go_wrong(messages, root, path, finding.problem) }
}

// Whether each way in which any message can go wrong has a finding, which lists the path or says
// that there are more.
pub spec fn miss_nothing(found: [Finding], messages: Comparison, root: Pair) -> Bool {
  every path: MessagePath {
    every problem: Problem {
      if can_go_wrong(messages, root, path.steps, problem) and matters(problem, messages) {
        any finding in found {
          is_alike(finding.problem, problem)
            and finding.covers(messages, root, path, finding.problem)
        }
      }
    }
  }
}

spec fn matters(problem: Problem, messages: Comparison) -> Bool {
  problem is not :unknown_field(_) or comparison.unknown_fields(messages.side) is :refused
}

// Whether two problems are the same to a reader, which doesn't know the sender's description.
spec fn is_alike(one: Problem, other: Problem) -> Bool {
  match (one, other) {
    (:other_kind(_, _), :other_kind(_, _)) => true
    (:too_low(a), :too_low(b)) | (:too_high(a), :too_high(b)) => a.reader_limit == b.reader_limit
    (:too_short(_, a), :too_short(_, b)) | (:too_long(_, a), :too_long(_, b)) =>
      a.reader_limit == b.reader_limit
    (:absent_field(a) | :optional_field(a), :absent_field(b) | :optional_field(b)) => a == b
    else => one == other
  }
}

pub spec fn can_go_wrong(messages: Comparison, pair: Pair, path: [Step], problem: Problem) -> Bool {
  any value: Value { is_example(value, messages, pair, path, problem) }
}

// Whether the sender may send `value`, and the reader can't read it, for the reason given.
spec fn is_example(
  value: Value,
  messages: Comparison,
  pair: Pair,
  path: [Step],
  problem: Problem,
) -> Bool {
  fits(value, messages.sender, pair.sent, :refused)
    and not fits(value, messages.reader, pair.read, comparison.unknown_fields(messages.side))
    and goes_wrong(value, messages.reader, pair.read, path, problem)
}

// Follows a path through a value, as its reader would, and looks for the problem at the end.
spec fn goes_wrong(value: Value, shapes: [Shape], id: Int, path: [Step], problem: Problem) -> Bool {
  decreases path.size

  shape = shapes.get(id) else return false
  step = path.first() else return shows(value, shape, problem)
  match (step, value, shape) {
    (:item, :list(items), :list(_, item_id)) => any item in items {
      goes_wrong(item, shapes, item_id, path[1..], problem)
    }
    (:field(name), :record(entries), :record(fields)) => fields.get(name) is some(field)
      and any entry in entries {
        entry.name == name and goes_wrong(entry.value, shapes, field.shape, path[1..], problem)
      }
    (:case(name), :case(chosen, held), :choice(cases)) => chosen == name
      and cases.get(name) is some(case)
      and goes_wrong(held, shapes, case, path[1..], problem)
    else => false
  }
}

// Whether `value` is what the report warns of, and the reader's shape rules that out.
spec fn shows(value: Value, shape: Shape, problem: Problem) -> Bool {
  match (problem, value, shape) {
    (:other_kind(sent, _), _, _) => is_of_kind(value, sent) and not takes_kind(shape, value)
    (:fraction, :number(amount), :integer(_)) => not amount.is_whole()
    (:too_low(excess), :number(amount), :integer(range) | :number(range)) =>
      range.low == excess.reader_limit and amount.is_below(excess.reader_limit.value())
    (:too_high(excess), :number(amount), :integer(range) | :number(range)) =>
      range.high == excess.reader_limit and excess.reader_limit.value().is_below(amount)
    (:too_short(kind, excess), _, :text(lengths) | :list(lengths, _)) => is_of_kind(value, kind)
      and takes_kind(shape, value)
      and lengths.low == excess.reader_limit
      and length_of(value) < excess.reader_limit
    (:too_long(kind, excess), _, :text(lengths) | :list(lengths, _)) => is_of_kind(value, kind)
      and takes_kind(shape, value)
      and lengths.high == excess.reader_limit
      and length_of(value) > excess.reader_limit
    (:absent_field(name) | :optional_field(name), :record(entries), :record(fields)) => fields.get(
      name
    ) is some(field)
      and not field.is_optional
      and every entry in entries { entry.name != name }
    (:unknown_field(name), :record(entries), :record(fields)) => not fields.has(name)
      and any entry in entries { entry.name == name }
    (:unknown_case(name), :case(chosen, _), :choice(cases)) =>
      chosen == name and not cases.has(name)
    else => false
  }
}

spec fn is_of_kind(value: Value, kind: Kind) -> Bool {
  (value, kind) is (:nothing, :nothing)
    | (:boolean(_), :boolean)
    | (:number(_), :integer | :number)
    | (:text(_), :text)
    | (:list(_), :list)
    | (:record(_), :record)
    | (:case(_, _), :choice)
}

spec fn takes_kind(shape: Shape, value: Value) -> Bool {
  (value, shape) is (:nothing, :nothing)
    | (:boolean(_), :boolean)
    | (:number(_), :integer(_) | :number(_))
    | (:text(_), :text(_))
    | (:list(_), :list(_, _))
    | (:record(_), :record(_))
    | (:case(_, _), :choice(_))
}

spec fn length_of(value: Value) -> Int {
  match value {
    :text(length) => length
    :list(items) => items.size
    else => 0
  }
}

pub proof fn true_finding_is_real(finding: Finding, messages: Comparison, root: Pair) {
  require is_well_formed(messages.sender), finding.is_true(messages, root)
  claim is_real(finding, messages, root)

  prove every path in finding.paths { can_go_wrong(messages, root, path, finding.problem) } by {
    path_has_example(messages, root, path, finding.problem)
  }
}

pub proof fn complete_findings_miss_nothing(found: [Finding], messages: Comparison, root: Pair) {
  require findings.are_complete(found, messages, root)
  claim miss_nothing(found, messages, root)

  prove every path: MessagePath {
    every problem: Problem {
      every value: Value {
        if is_example(value, messages, root, path.steps, problem) and matters(problem, messages) {
          any actual: Problem {
            is_alike(actual, problem) and messages.leads_to(root, path, actual)
          }
        }
      }
    }
  } by {
    fault_has_problem(value, messages, root, path.steps, problem)
  }
}
