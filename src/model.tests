// Checks the whole checker against a model that never compares two types. It builds messages that
// the sender's description allows, and has the reader's description validate each one.
import random { Rng }
import scan
import ./findings { Finding }
import ./judge { Problem, Side }
import ./report
import ./resolve
import ./verdict { Damage }

// Limits are 0, 1 or 2, so a few values are enough to fall on each side of every one.
data Span { low: Int?, high: Int? }
data Member { name: Text, form: Form, is_optional: Bool }

type Form =
  | bare
  | boolean
  | integer(Span)
  | number(Span)
  | text(Span)
  | list(Span, Form)
  | record(List<Member>)
  | choice(List<Member>)
  | named(Size)

// A service has this many types, and for each an operation that sends and receives it.
const type_count = 3
type Service = List<Form>

type Message =
  | bare
  | boolean
  | number(halves: Int)
  | text(length: Int)
  | list(List<Message>)
  | record(List<(Text, Message)>)
  | case(Text, Message)

// ## Making services

fn random_span(edit rng: Rng) -> Span {
  low = rng.below(3)
  high = rng.between(low, 2)
  Span {
    low: if rng.chance(0.5) { low } else { none },
    high: if rng.chance(0.5) { high } else { none },
  }
}

fn random_member(edit rng: Rng, name: Str, depth: Int, is_case: Bool) -> Member {
  form: Form = if is_case and rng.chance(0.4) { :bare } else { random_form(edit rng, depth + 1) }
  Member { name, form, is_optional: not is_case and rng.chance(0.6) }
}

fn random_members(edit rng: Rng, depth: Int, is_case: Bool) -> List<Member> {
  names = rng.sample(["a", "b", "c"], rng.between(1, 3))
  names.map(name => random_member(edit rng, name, depth, is_case))
}

// The top of a type is usually a container, and its depths never are.
fn random_form(edit rng: Rng, depth: Int) -> Form {
  match rng.between(if depth == 0 { 5 } else { 0 }, if depth >= 2 { 5 } else { 9 }) {
    0 => :boolean
    1 => :integer(random_span(edit rng))
    2 => :number(random_span(edit rng))
    3 => :text(random_span(edit rng))
    4 | 5 => :named(rng.below(type_count))
    6 => :list(random_span(edit rng), random_form(edit rng, depth + 1))
    7 => :choice(random_members(edit rng, depth, true))
    else => :record(random_members(edit rng, depth, false))
  }
}

fn revised(edit rng: Rng, form: Form) -> Form {
  if rng.chance(0.04) { return random_form(edit rng, 1) }
  match form {
    :integer(span) | :number(span) if rng.chance(0.3) => {
      next = revised_span(edit rng, span)
      if rng.chance(0.5) { :integer(next) } else { :number(next) }
    }
    :text(span) => :text(revised_span(edit rng, span))
    :list(span, item) => :list(revised_span(edit rng, span), revised(edit rng, item))
    :record(fields) => :record(revised_members(edit rng, fields, false))
    :choice(cases) => :choice(revised_members(edit rng, cases, true))
    else => form
  }
}

fn revised_span(edit rng: Rng, span: Span) -> Span {
  if rng.chance(0.3) { random_span(edit rng) } else { span }
}

fn revised_members(edit rng: Rng, members: [Member], is_case: Bool) -> List<Member> {
  var next = members.map(member => Member {
    name: member.name,
    form: revised(edit rng, member.form),
    is_optional: member.is_optional != (not is_case and rng.chance(0.08)),
  })

  if next.size > 1 and rng.chance(0.1) { _ = next.pop() }
  if rng.chance(0.1) { next.push(random_member(edit rng, "d", 1, is_case)) }
  next
}

// ## Writing them out

// Each call has new names for the types, and a new order for everything.
fn written(edit rng: Rng, service: Service) -> Text {
  var names: List<Text> = ["A", "B", "C", "D"], lines = List<Text>()
  rng.shuffle(edit names)
  for id, form in service {
    lines.push("type {names[id]} = {written_form(edit rng, names, form)}")
    lines.push("operation op{id} \{ request: {names[id]}, response: {names[id]} }")
  }

  rng.shuffle(edit lines)
  lines.join("\n")
}

fn written_form(edit rng: Rng, names: [Text], form: Form) -> Text {
  match form {
    :bare => ""
    :boolean => "boolean"
    :integer(span) => "integer{span.written()}"
    :number(span) => "number{span.written()}"
    :text(span) => "text{span.written()}"
    :list(span, item) => "list{span.written()} of {written_form(edit rng, names, item)}"
    :named(id) => names[id]
    :record(members) | :choice(members) => {
      var parts = members.map(member => {
        mark = if member.form is :bare { "" } else if member.is_optional { "?: " } else { ": " }
        "{member.name}{mark}{written_form(edit rng, names, member.form)}"
      })

      rng.shuffle(edit parts)
      "{if form is :choice(_) { "choice" } else { "" }} \{ {parts.join(", ")} }"
    }
  }
}

fn Span.written(self) -> Text {
  "({@low.map(n => "{n}") else ""}..{@high.map(n => "{n}") else ""})"
}

// ## Sending messages

fn Span.is_over(self, halves: Int) -> Bool { @low is some(low) and halves < 2 * low }
fn Span.is_under(self, halves: Int) -> Bool { @high is some(high) and halves > 2 * high }

// The numbers from `first` to 3 that are in the span, in halves.
fn Span.samples(self, first: Int, step: Int) -> List<Int> {
  var found = List<Int>()
  for halves in 2 * first..=6 by step {
    if not @is_over(halves) and not @is_under(halves) { found.push(halves) }
  }

  found
}

// Returns some message of this form, if there's one. A smallest one never repeats a named type
// inside itself, so `names_left` can start at `type_count`.
fn simplest(service: Service, form: Form, names_left: Int = type_count) -> Message? {
  match form {
    :bare => :bare
    :boolean => :boolean
    :integer(span) | :number(span) => :number(span.samples(-1, 2)[0])
    :text(span) => :text(span.low else 0)
    :list(span, item) => {
      length = span.low else 0
      if length == 0 {
        :list([])
      } else {
        :list(List.filled(length, try simplest(service, item, names_left)))
      }
    }
    :record(members) => {
      var fields = List<(Text, Message)>()
      for member in members.filter(each => not each.is_optional) {
        fields.push((member.name, try simplest(service, member.form, names_left)))
      }

      :record(fields)
    }
    :choice(cases) => {
      for case in cases {
        if simplest(service, case.form, names_left) is some(held) { return :case(case.name, held) }
      }

      none
    }
    :named(id) => if names_left == 0 {
      none
    } else {
      simplest(service, service[id], names_left - 1)
    }
  }
}

// Returns messages that between them try everything the form allows, down to `depth` steps.
fn samples(service: Service, form: Form, depth: Int) -> List<Message> {
  plain = simplest(service, form) else panic("the service is valid")
  if depth < 0 { return [plain] }
  match form {
    :bare | :boolean => [plain]
    :integer(span) => span.samples(-1, 2).map(halves => Message.number(halves))
    :number(span) => span.samples(-1, 1).map(halves => Message.number(halves))
    :text(span) => span.samples(0, 2).map(halves => Message.text(halves / 2))
    :list(span, item) => samples(service, item, depth - 1).flat_map(sample => {
      span.samples(0, 2).map(halves => Message.list(List.filled(halves / 2, sample)))
    })
    :record(members) => {
      :record(required) = plain else panic("a record's message is a record")
      [plain] + members.flat_map(member => {
        others = required.filter(field => field.0 != member.name)
        samples(service, member.form, depth - 1)
          .map(held => Message.record(others + [(member.name, held)]))
      })
    }
    :choice(cases) => cases.flat_map(case => {
      samples(service, case.form, depth - 1).map(held => Message.case(case.name, held))
    })
    :named(id) => samples(service, service[id], depth)
  }
}

// ## Reading them

// `path` has a letter for each step: a field's or a case's name, or * for an item.
data Complaint { path: Text, about: Text }
type Reader { service: Service, side: Side, complaints: Set<Complaint> = Set() }

fn Reader.complain(edit self, path: Str, about: Str) {
  _ = @complaints.add(Complaint { path, about })
}

fn Reader.check_span(edit self, path: Str, span: Span, halves: Int) {
  if span.is_over(halves) { @complain(path, "too little") }
  if span.is_under(halves) { @complain(path, "too much") }
}

fn Reader.validate(edit self, path: Str, form: Form, message: Message) {
  match (form, message) {
    (:named(id), _) => @validate(path, @service[id], message)
    (:bare, :bare) | (:boolean, :boolean) => {}
    (:integer(span) | :number(span), :number(halves)) => {
      if form is :integer(_) and halves % 2 != 0 { @complain(path, "fraction") }
      @check_span(path, span, halves)
    }
    (:text(span), :text(length)) => @check_span(path, span, 2 * length)
    (:list(span, item), :list(items)) => {
      @check_span(path, span, 2 * items.size)
      for each in items { @validate("{path}*", item, each) }
    }
    (:record(members), :record(fields)) => {
      for member in members {
        is_sent = fields.any(field => field.0 == member.name)
        if not is_sent and not member.is_optional { @complain(path, "missing {member.name}") }
      }

      for (name, held) in fields {
        if members.first_where(each => each.name == name) is some(member) {
          @validate(path + name, member.form, held)
        } else if @side is :request {
          @complain(path, "unknown {name}")
        }
      }
    }
    (:choice(cases), :case(name, held)) => {
      case =
        cases.first_where(each => each.name == name) else return @complain(path, "unknown {name}")
      @validate(path + name, case.form, held)
    }
    else => @complain(path, "kind")
  }
}

// ## Comparing that with the findings

const max_steps = 3

fn complaints(side: Side, sender: Service, receiver: Service, id: Size) -> List<Complaint> {
  var reader = Reader { service: receiver, side }
  for message in samples(sender, :named(id), max_steps) { reader.validate("", :named(id), message) }
  reader.complaints.keys().filter(complaint => complaint.path.size <= max_steps)
}

fn subject(problem: Problem) -> Text {
  match problem {
    :other_kind(_, _) => "kind"
    :fraction => "fraction"
    :too_low(_) | :too_short(_, _) => "too little"
    :too_high(_) | :too_long(_, _) => "too much"
    :absent_field(name) | :optional_field(name) => "missing {name}"
    :unknown_field(name) | :unknown_case(name) => "unknown {name}"
  }
}

fn as_complaints(finding: Finding) -> List<Complaint> {
  finding.paths.map(steps => {
    letters = steps.map(step => if step is :field(name) | :case(name) { name } else { "*" })
    Complaint { path: letters.join(""), about: subject(finding.problem) }
  })
}

fn expect_agreement(found: [Finding], real: [Complaint]) {
  listed = found.flat_map(as_complaints)
  for complaint in listed {
    expect complaint.path.size > max_steps or real.has(complaint)
  }

  // A path may only be left out if it repeats a step, and then a finding has to say so.
  for complaint in real.filter(each => not listed.has(each)) {
    expect Set.of(complaint.path.bytes).size < complaint.path.size
    expect found.any(
      finding => finding.has_more_paths and subject(finding.problem) == complaint.about
    )
  }
}

fn damage(published: Str, proposed: Str) -> Map<Text, Damage> {
  verdict.check(resolve.read(published), resolve.read(proposed), 1000)
}

fn is_valid(service: Service) -> Bool { service.all(form => simplest(service, form) is not none) }

fn random_service(edit rng: Rng) -> Service {
  List.filled_by(type_count, _ => random_form(edit rng, 0))
}

// Returns a published service and a proposed one, which are both valid.
fn random_release(edit rng: Rng) -> (Service, Service) {
  loop {
    published = random_service(edit rng)
    proposed = published.map(form => if form is :named(_) { form } else { revised(edit rng, form) })
    if is_valid(published) and is_valid(proposed) { return (published, proposed) }
  }
}

test "the findings are exactly where real messages go wrong" (seed: u64) {
  var rng = random.new(seed)
  (published, proposed) = random_release(edit rng)
  affected = damage(written(edit rng, published), written(edit rng, proposed))
  for id in 0..type_count {
    found: List<Finding> = if affected.get("op{id}") is some(:changed(all)) { all } else { [] }
    expect affected.has("op{id}") == not found.is_empty()
    requests = found.filter(finding => finding.side is :request)
    responses = found.filter(finding => finding.side is :response)
    expect_agreement(requests, complaints(:request, published, proposed, id))
    expect_agreement(responses, complaints(:response, proposed, published, id))
  }
}

test "renaming and reordering give no findings, and don't change the report of a release" (
  seed: u64,
) {
  var rng = random.new(seed)
  (published, proposed) = random_release(edit rng)
  before = written(edit rng, published)
  expect damage(before, written(edit rng, published)).is_empty()
  expect report.text(damage(before, written(edit rng, proposed)), type_count)
    == report.text(damage(before, written(edit rng, proposed)), type_count)
}

test "a description is refused just when one of its types has no message" (seed: u64) {
  var rng = random.new(seed)
  service = random_service(edit rng)
  text = written(edit rng, service)
  if is_valid(service) {
    _ = resolve.read(text)
  } else {
    expect resolve.read(text) fails scan.ParseError { .. }
  }
}

test "a limit on paths hides no finding, and owns up to the paths that it leaves out" (seed: u64) {
  var rng = random.new(seed)
  (published, proposed) = random_release(edit rng)
  before = written(edit rng, published)
  after = written(edit rng, proposed)
  limited = verdict.check(resolve.read(before), resolve.read(after), 1)
  for name, harm in damage(before, after) {
    (:changed(full), :changed(short)) = (harm, limited[name]) else panic("nothing is removed")
    expect short == full.map(finding => Finding {
      ..finding,
      paths: [finding.paths[0]],
      has_more_paths: finding.has_more_paths or finding.paths.size > 1,
    })
  }
}
