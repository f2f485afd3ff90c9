// The rules for one point in a message. They're all one rule: whatever the sender may send, the
// reader has to be able to read. Requests and responses get opposite standards because the two
// descriptions swap those roles.
import ./description { Field, Shape, ShapeId }
import ./limits { Limits }
import ./number { Number }

// A request is sent as the published description says, and read as the proposed one says. A
// response is sent as the proposed one says, and read as the published one says.
pub type Side = request | response

// The shapes that the sender and the reader have for the same point in a message.
pub data Pair { sent: ShapeId, read: ShapeId }

pub type Step = field(Text) | case(Text) | item

// A point that's one step inside another.
pub data Part { step: Step, pair: Pair }

pub type Kind = nothing | boolean | integer | number | text | list | record | choice

// The sender's limit is looser than the reader's, or it has none.
pub data Excess<T> { sender_limit: T?, reader_limit: T }

// Something that the sender may do, and the reader can't cope with.
pub type Problem =
  | other_kind(sent: Kind, read: Kind)
  | fraction
  | too_low(Excess<Number>)
  | too_high(Excess<Number>)
  | too_short(Kind, Excess<Int>)
  | too_long(Kind, Excess<Int>)
  | absent_field(Text)    // The reader requires it, and the sender has no such field.
  | optional_field(Text)  // The reader requires it, and the sender may leave it out.
  | unknown_field(Text)
  | unknown_case(Text)

// Returns the problems at this point, but not those inside its parts.
pub fn problems(side: Side, sent: Shape, read: Shape) -> List<Problem> {
  claim result.is_empty() == agree(side, sent, read)
  claim every problem in result { has_problem(side, sent, read, problem) }
  claim every problem: Problem {
    if has_problem(side, sent, read, problem) { result.has(problem) }
  }

  match (sent, read) {
    (:nothing, :nothing) | (:boolean, :boolean) => []
    (:integer(from), :integer(to) | :number(to)) | (:number(from), :number(to)) =>
      range_problems(from, to)
    (:number(from), :integer(to)) => {
      if is_one_whole_number(from) {
        range_problems(from, to)
      } else {
        [:fraction] + range_problems(from, to)
      }
    }
    (:text(from), :text(to)) => length_problems(:text, from, to)
    (:list(from, _), :list(to, _)) => length_problems(:list, from, to)
    (:record(from), :record(to)) => missing_fields(from, to) + unknown_fields(side, from, to)
    (:choice(from), :choice(to)) => unknown_cases(from, to)
    else => [:other_kind(kind_of(sent), kind_of(read))]
  }
}

// Returns the parts that the sender may send and the reader will look at.
pub fn parts(sent: Shape, read: Shape) -> List<Part> {
  claim every part in result { is_inside(part.pair, sent, read) }
  claim every pair: Pair {
    if is_inside(pair, sent, read) { result.any(part => part.pair == pair) }
  }

  claim every part in result { inside(sent, read, part.step) == part.pair }
  claim every step: Step {
    if inside(sent, read, step) is some(pair) { result.has(Part { step, pair }) }
  }

  match (sent, read) {
    (:list(length, from), :list(_, to)) if length.high != 0 => {
      [Part { step: :item, pair: Pair { sent: from, read: to } }]
    }
    (:record(from), :record(to)) => from.filter_map((name, field) => {
      Part { step: :field(name), pair: Pair { sent: field.shape, read: (try to.get(name)).shape } }
    })
    (:choice(from), :choice(to)) => from.filter_map((name, shape) => {
      Part { step: :case(name), pair: Pair { sent: shape, read: try to.get(name) } }
    })
    else => []
  }
}

fn range_problems(sent: Limits<Number>, read: Limits<Number>) -> List<Problem> {
  var found = List<Problem>()
  if sent.passed_low(read) is some(reader_limit) {
    found.push(:too_low(Excess { sender_limit: sent.low, reader_limit }))
  }

  if sent.passed_high(read) is some(reader_limit) {
    found.push(:too_high(Excess { sender_limit: sent.high, reader_limit }))
  }

  found
}

fn length_problems(kind: Kind, sent: Limits<Int>, read: Limits<Int>) -> List<Problem> {
  var found = List<Problem>()
  if sent.passed_low(read) is some(reader_limit) {
    found.push(:too_short(kind, Excess { sender_limit: sent.low, reader_limit }))
  }

  if sent.passed_high(read) is some(reader_limit) {
    found.push(:too_long(kind, Excess { sender_limit: sent.high, reader_limit }))
  }

  found
}

fn is_one_whole_number(range: Limits<Number>) -> Bool {
  range.low is some(only) and range.high == only and only.is_whole()
}

fn missing_fields(sent: Map<Text, Field>, read: Map<Text, Field>) -> List<Problem> {
  read.filter_map((name, wanted) => {
    if wanted.is_optional { return none }
    offered = sent.get(name) else return Problem.absent_field(name)
    if offered.is_optional { Problem.optional_field(name) } else { none }
  })
}

// Clients ignore fields that they don't know. A service that did so would lose its callers' data.
fn unknown_fields(side: Side, sent: Map<Text, Field>, read: Map<Text, Field>) -> List<Problem> {
  if side is :response { return [] }
  sent.filter_map((name, _) => if read.has(name) { none } else { Problem.unknown_field(name) })
}

fn unknown_cases(sent: Map<Text, ShapeId>, read: Map<Text, ShapeId>) -> List<Problem> {
  sent.filter_map((name, _) => if read.has(name) { none } else { Problem.unknown_case(name) })
}

pub table kind_of(shape: Shape) -> Kind {
  :nothing    => :nothing
  :boolean    => :boolean
  :integer(_) => :integer
  :number(_)  => :number
  :text(_)    => :text
  :list(_, _) => :list
  :record(_)  => :record
  :choice(_)  => :choice
}

// Whether the sender and the reader agree about one point, leaving aside what's inside it.
pub spec fn agree(side: Side, sent: Shape, read: Shape) -> Bool {
  match (sent, read) {
    (:nothing, :nothing) | (:boolean, :boolean) => true
    (:integer(from), :integer(to) | :number(to)) | (:number(from), :number(to)) =>
      from.are_within(to)
    (:number(from), :integer(to)) => {
      from.are_within(to) and from.low is some(only) and from.high == only and only.is_whole()
    }
    (:text(from), :text(to)) | (:list(from, _), :list(to, _)) => from.are_within(to)
    (:record(from), :record(to)) => {
      (every name, wanted in to {
        wanted.is_optional or (from.get(name) is some(offered) and not offered.is_optional)
      }) and (side is :response or every name, _ in from { to.has(name) })
    }
    (:choice(from), :choice(to)) => every name, _ in from { to.has(name) }
    else => false
  }
}

// Whether `pair` is one step inside this point.
pub spec fn is_inside(pair: Pair, sent: Shape, read: Shape) -> Bool {
  match (sent, read) {
    (:list(length, from), :list(_, to)) =>
      length.high != 0 and pair.sent == from and pair.read == to
    (:record(from), :record(to)) => any name, field in from {
      field.shape == pair.sent and to.get(name) is some(other) and other.shape == pair.read
    }
    (:choice(from), :choice(to)) => any name, shape in from {
      shape == pair.sent and to.get(name) == pair.read
    }
    else => false
  }
}

// The pair that one step leads to, if the sender may send it and the reader will look at it.
pub spec fn inside(sent: Shape, read: Shape, step: Step) -> Pair? {
  match (sent, read, step) {
    (:list(length, from), :list(_, to), :item) if length.high != 0 => Pair { sent: from, read: to }
    (:record(from), :record(to), :field(name)) => Pair {
      sent: (try from.get(name)).shape,
      read: (try to.get(name)).shape,
    }
    (:choice(from), :choice(to), :case(name)) => Pair {
      sent: try from.get(name),
      read: try to.get(name),
    }
    else => none
  }
}

// Whether all that `problem` says of the two shapes is so.
pub spec fn has_problem(side: Side, sent: Shape, read: Shape, problem: Problem) -> Bool {
  match (sent, read) {
    (:integer(from) | :number(from), :integer(to) | :number(to)) => match problem {
      :fraction => sent is :number(_)
        and read is :integer(_)
        and not (from.low is some(only) and from.high == only and only.is_whole())
      :too_low(excess) => excess.is_below(from, to)
      :too_high(excess) => excess.is_above(from, to)
      else => false
    }
    (:text(from), :text(to)) | (:list(from, _), :list(to, _)) => match problem {
      :too_short(kind, excess) => kind == kind_of(sent) and excess.is_below(from, to)
      :too_long(kind, excess) => kind == kind_of(sent) and excess.is_above(from, to)
      else => false
    }
    (:record(from), :record(to)) => match problem {
      :absent_field(name) => is_required(to, name) and not from.has(name)
      :optional_field(name) =>
        is_required(to, name) and from.has(name) and not is_required(from, name)
      :unknown_field(name) => side is :request and from.has(name) and not to.has(name)
      else => false
    }
    (:choice(from), :choice(to)) =>
      problem is :unknown_case(name) and from.has(name) and not to.has(name)
    else => kind_of(sent) != kind_of(read) and problem == :other_kind(kind_of(sent), kind_of(read))
  }
}

pub spec fn is_required(fields: Map<Text, Field>, name: Text) -> Bool {
  fields.get(name) is some(field) and not field.is_optional
}

pub spec fn Excess.is_below<T: Ordered>(self, sent: Limits<T>, read: Limits<T>) -> Bool {
  @sender_limit == sent.low
    and read.low == @reader_limit
    and (if sent.low is some(low) { low < @reader_limit })
}

pub spec fn Excess.is_above<T: Ordered>(self, sent: Limits<T>, read: Limits<T>) -> Bool {
  @sender_limit == sent.high
    and read.high == @reader_limit
    and (if sent.high is some(high) { @reader_limit < high })
}
