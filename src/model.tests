// Checks the whole checker against a model that never compares two types. It builds messages that
// the sender's description allows, and has the reader's description validate each one.
import random { Rng }
import scan
import ./acceptance { Outcome }
import ./accepted_file
import ./changes { Wording }
import ./description { Description }
import ./findings { Finding }
import ./judge { Problem, Side, Step }
import ./report
import ./resolve
import ./verdict { Damage }

// A number or a length, counted in units of 10^-12. The model compares these as integers, so it
// shares nothing with the checker's decimals. A limit is a whole count of `finest_step`.
type Amount = i128
const one: Amount = 1_000_000_000_000
const finest_step: Amount = 10
const beyond_limits: Amount = one * one * one * 10

// What a span limits.
type Scale = length | integer | number

data Span { low: Amount?, high: Amount? }
data Member { name: Text, form: Form, is_optional: Bool }

type Form =
  | bare
  | boolean
  | integer(Span)
  | number(Span)
  | text(Span)
  | list(Span, Form)
  | record(List<Member>)
  | choice(List<Member>)
  | named(Size)

// A service has this many types, and for each an operation that sends and receives it.
const type_count = 3
type Service = List<Form>

type Message =
  | bare
  | boolean
  | number(Amount)
  | text(length: Amount)
  | empty_list
  | list(length: Amount, each_item: Message)
  | record(List<(Text, Message)>)
  | case(Text, Message)

// ## Making services

// Small limits often tie. The rest have up to 24 digits before the point and 11 after it.
fn random_limit(edit rng: Rng, scale: Scale) -> Amount {
  if scale is :length and rng.chance(0.05) { return one * Int.max_value() }
  var size = one * rng.below(3)
  if rng.chance(0.4) {
    size = one * random_digits(edit rng, if scale is :length { 18 } else { 24 })
  }

  if scale is :number and rng.chance(0.5) { size += finest_step * random_digits(edit rng, 11) }
  if scale is not :length and rng.chance(0.4) { -size } else { size }
}

// Zeros and nines are common, since that's where digits are trimmed or carried.
fn random_digits(edit rng: Rng, max_count: Int) -> i128 {
  var digits: i128 = 0
  for _ in 0..min(rng.between(1, 2 * max_count), max_count) {
    digits = 10 * digits + [0, 9, rng.below(10)][rng.below(3)]
  }

  digits
}

fn random_span(edit rng: Rng, scale: Scale) -> Span {
  first = random_limit(edit rng, scale)
  second = if rng.chance(0.2) { first } else { random_limit(edit rng, scale) }
  Span {
    low: if rng.chance(0.5) { min(first, second) } else { none },
    high: if rng.chance(0.5) { max(first, second) } else { none },
  }
}

fn Span.is_valid(self, scale: Scale) -> Bool {
  if @low is some(low) and @ends_below(low) { return false }
  [@low, @high].filter_map(limit => limit).all(limit => match scale {
    :length => 0 <= limit <= one * Int.max_value()
    :integer => limit % one == 0
    :number => true
  })
}

fn random_member(edit rng: Rng, name: Str, depth: Int, is_case: Bool) -> Member {
  form: Form = if is_case and rng.chance(0.4) { :bare } else { random_form(edit rng, depth + 1) }
  Member { name, form, is_optional: not is_case and rng.chance(0.6) }
}

fn random_members(edit rng: Rng, depth: Int, is_case: Bool) -> List<Member> {
  names = rng.sample(["a", "b", "c"], rng.between(1, 3))
  names.map(name => random_member(edit rng, name, depth, is_case))
}

// The top of a type is usually a container, and its depths never are.
fn random_form(edit rng: Rng, depth: Int) -> Form {
  match rng.between(if depth == 0 { 5 } else { 0 }, if depth >= 2 { 5 } else { 9 }) {
    0 => :boolean
    1 => :integer(random_span(edit rng, :integer))
    2 => :number(random_span(edit rng, :number))
    3 => :text(random_span(edit rng, :length))
    4 | 5 => :named(rng.below(type_count))
    6 => :list(random_span(edit rng, :length), random_form(edit rng, depth + 1))
    7 => :choice(random_members(edit rng, depth, true))
    else => :record(random_members(edit rng, depth, false))
  }
}

fn revised(edit rng: Rng, form: Form) -> Form {
  if rng.chance(0.04) { return random_form(edit rng, 1) }
  match form {
    :integer(span) | :number(span) if rng.chance(0.5) => {
      if rng.chance(0.5) {
        :integer(revised_span(edit rng, span, :integer))
      } else {
        :number(revised_span(edit rng, span, :number))
      }
    }
    :text(span) => :text(revised_span(edit rng, span, :length))
    :list(span, item) => :list(revised_span(edit rng, span, :length), revised(edit rng, item))
    :record(fields) => :record(revised_members(edit rng, fields, false))
    :choice(cases) => :choice(revised_members(edit rng, cases, true))
    else => form
  }
}

// A limit is often moved by the least that it can be, which a rounded comparison would miss.
fn revised_span(edit rng: Rng, span: Span, scale: Scale) -> Span {
  step = if scale is :number and rng.chance(0.7) { finest_step } else { one }
  next = if rng.chance(0.6) {
    span
  } else {
    Span {
      low: span.low.map(low => low + step * rng.between(-1, 1)),
      high: span.high.map(high => high + step * rng.between(-1, 1)),
    }
  }

  if rng.chance(0.25) or not next.is_valid(scale) { random_span(edit rng, scale) } else { next }
}

fn revised_members(edit rng: Rng, members: [Member], is_case: Bool) -> List<Member> {
  var next = members.map(member => Member {
    name: member.name,
    form: revised(edit rng, member.form),
    is_optional: member.is_optional != (not is_case and rng.chance(0.08)),
  })

  if next.size > 1 and rng.chance(0.1) { _ = next.pop() }
  if rng.chance(0.1) { next.push(random_member(edit rng, "d", 1, is_case)) }
  next
}

// ## Writing them out

// Each call has new names for the types, a new order for everything, and new spellings of limits.
fn written(edit rng: Rng, service: Service) -> Text {
  var names: List<Text> = ["A", "B", "C", "D"], lines = List<Text>()
  rng.shuffle(edit names)
  for id, form in service {
    lines.push("type {names[id]} = {written_form(edit rng, names, form)}")
    lines.push("operation op{id} \{ request: {names[id]}, response: {names[id]} }")
  }

  rng.shuffle(edit lines)
  lines.join("\n")
}

fn written_form(edit rng: Rng, names: [Text], form: Form) -> Text {
  match form {
    :bare => ""
    :boolean => "boolean"
    :integer(span) => "integer{span.written(edit rng, :integer)}"
    :number(span) => "number{span.written(edit rng, :number)}"
    :text(span) => "text{span.written(edit rng, :length)}"
    :list(span, item) =>
      "list{span.written(edit rng, :length)} of {written_form(edit rng, names, item)}"
    :named(id) => names[id]
    :record(members) | :choice(members) => {
      var parts = members.map(member => {
        mark = if member.form is :bare { "" } else if member.is_optional { "?: " } else { ": " }
        "{member.name}{mark}{written_form(edit rng, names, member.form)}"
      })

      rng.shuffle(edit parts)
      "{if form is :choice(_) { "choice" } else { "" }} \{ {parts.join(", ")} }"
    }
  }
}

fn Span.written(self, edit rng: Rng, scale: Scale) -> Text {
  ends =
    [@low, @high].map(limit => limit.map(amount => written_limit(edit rng, amount, scale)) else "")
  "({ends.join("..")})"
}

// Any zeros that don't matter may be there or not.
fn written_limit(edit rng: Rng, amount: Amount, scale: Scale) -> Text {
  sign = if amount < 0 or (amount == 0 and rng.chance(0.2)) { "-" } else { "" }
  whole = "{sign}{"0".repeat(rng.below(2))}{amount.abs() / one}"
  var places = "{amount.abs() % one}".pad_start(12, '0')
  while places.ends_with("0") and (scale is :length or rng.chance(0.95)) { _ = places.pop() }
  if places.is_empty() { whole } else { "{whole}.{places}" }
}

// ## Sending messages

fn Span.starts_above(self, amount: Amount) -> Bool { @low is some(low) and amount < low }
fn Span.ends_below(self, amount: Amount) -> Bool { @high is some(high) and amount > high }

// If any amount in the span is too little, too much or not whole, then one of these is.
fn Span.samples(self, scale: Scale) -> List<Amount> {
  lowest = @low else if scale is :length { 0 } else { -beyond_limits }
  highest = @high else beyond_limits
  if scale is :number and lowest < highest {
    [lowest, lowest + 1, highest]
  } else {
    [lowest, highest]
  }
}

// Returns some message of this form, if there's one. A smallest one never repeats a named type
// inside itself, so `names_left` can start at `type_count`.
fn simplest(service: Service, form: Form, names_left: Int = type_count) -> Message? {
  match form {
    :bare => :bare
    :boolean => :boolean
    :integer(span) | :number(span) => :number(span.low else span.high else 0)
    :text(span) => :text(span.low else 0)
    :list(span, item) => {
      length = span.low else 0
      if length == 0 { :empty_list } else { :list(length, try simplest(service, item, names_left)) }
    }
    :record(members) => {
      var fields = List<(Text, Message)>()
      for member in members.filter(each => not each.is_optional) {
        fields.push((member.name, try simplest(service, member.form, names_left)))
      }

      :record(fields)
    }
    :choice(cases) => {
      for case in cases {
        if simplest(service, case.form, names_left) is some(held) { return :case(case.name, held) }
      }

      none
    }
    :named(id) => if names_left == 0 {
      none
    } else {
      simplest(service, service[id], names_left - 1)
    }
  }
}

// Returns messages that between them try everything the form allows, down to `depth` steps. They
// start by following `path`, which is written as a Complaint's path is.
fn samples(service: Service, form: Form, depth: Int, path: Str) -> List<Message> {
  plain = simplest(service, form) else panic("the service is valid")
  if depth < 0 { return [plain] }
  rest = path[min(1, path.size)..]
  match form {
    :bare | :boolean => [plain]
    :integer(span) => span.samples(:integer).map(amount => Message.number(amount))
    :number(span) => span.samples(:number).map(amount => Message.number(amount))
    :text(span) => span.samples(:length).map(length => Message.text(length))
    :list(span, item) => {
      [_, longest] = span.samples(:length) else panic("a length has two samples")
      if longest == 0 { return [plain] }
      [plain] + samples(service, item, depth - 1, rest).map(sample => Message.list(longest, sample))
    }
    :record(members) => {
      :record(required) = plain else panic("a record's message is a record")
      [plain] + on_path(members, path).flat_map(member => {
        others = required.filter(field => field.0 != member.name)
        samples(service, member.form, depth - 1, rest)
          .map(held => Message.record(others + [(member.name, held)]))
      })
    }
    :choice(cases) => on_path(cases, path).flat_map(case => {
      samples(service, case.form, depth - 1, rest).map(held => Message.case(case.name, held))
    })
    :named(id) => samples(service, service[id], depth, path)
  }
}

fn on_path(members: [Member], path: Str) -> List<Member> {
  members.filter(member => path.is_empty() or path.starts_with(member.name))
}

// ## Reading them

// `path` has a letter for each step: a field's or a case's name, or * for an item.
data Complaint { path: Text, about: Text }
type Reader { service: Service, side: Side, complaints: Set<Complaint> = Set() }

fn Reader.complain(edit self, path: Str, about: Str) {
  _ = @complaints.add(Complaint { path, about })
}

fn Reader.check_span(edit self, path: Str, span: Span, amount: Amount) {
  if span.starts_above(amount) { @complain(path, "too little") }
  if span.ends_below(amount) { @complain(path, "too much") }
}

fn Reader.validate(edit self, path: Str, form: Form, message: Message) {
  match (form, message) {
    (:named(id), _) => @validate(path, @service[id], message)
    (:bare, :bare) | (:boolean, :boolean) => {}
    (:integer(span) | :number(span), :number(amount)) => {
      if form is :integer(_) and amount % one != 0 { @complain(path, "fraction") }
      @check_span(path, span, amount)
    }
    (:text(span), :text(length)) => @check_span(path, span, length)
    (:list(span, _), :empty_list) => @check_span(path, span, 0)
    (:list(span, item), :list(length, each_item)) => {
      @check_span(path, span, length)
      @validate("{path}*", item, each_item)
    }
    (:record(members), :record(fields)) => {
      for member in members {
        is_sent = fields.any(field => field.0 == member.name)
        if not is_sent and not member.is_optional { @complain(path, "missing {member.name}") }
      }

      for (name, held) in fields {
        if members.first_where(each => each.name == name) is some(member) {
          @validate(path + name, member.form, held)
        } else if @side is :request {
          @complain(path, "unknown {name}")
        }
      }
    }
    (:choice(cases), :case(name, held)) => {
      case =
        cases.first_where(each => each.name == name) else return @complain(path, "unknown {name}")
      @validate(path + name, case.form, held)
    }
    else => @complain(path, "kind")
  }
}

// ## Comparing that with the findings

// How deep the model looks for what the checker has missed.
const max_steps = 4

// One side of the operation that sends and receives the type `id`.
data Exchange { side: Side, sender: Service, receiver: Service, id: Size }

fn Exchange.complaints(self, depth: Int, path: Str = "") -> List<Complaint> {
  var reader = Reader { service: @receiver, side: @side }
  for message in samples(@sender, :named(@id), depth, path) {
    reader.validate("", :named(@id), message)
  }

  reader.complaints.keys().filter(complaint => complaint.path.size <= depth)
}

fn subject(problem: Problem) -> Text {
  match problem {
    :other_kind(_, _) => "kind"
    :fraction => "fraction"
    :too_low(_) | :too_short(_, _) => "too little"
    :too_high(_) | :too_long(_, _) => "too much"
    :absent_field(name) | :optional_field(name) => "missing {name}"
    :unknown_field(name) | :unknown_case(name) => "unknown {name}"
  }
}

fn as_complaints(finding: Finding) -> List<Complaint> {
  finding.paths.map(steps => {
    letters = steps.map(step => if step is :field(name) | :case(name) { name } else { "*" })
    Complaint { path: letters.join(""), about: subject(finding.problem) }
  })
}

fn expect_agreement(all_found: [Finding], exchange: Exchange) {
  found = all_found.filter(finding => finding.side == exchange.side)
  for finding in found {
    expect not finding.paths.is_empty() and finding.paths.map(path => path.size).is_sorted()
  }

  // However long a path is, some message goes wrong at the end of it.
  listed = found.flat_map(as_complaints)
  expect Set.of(listed).size == listed.size
  for complaint in listed {
    expect exchange.complaints(complaint.path.size, complaint.path).has(complaint)
  }

  // A path may only be left out if it repeats a step, and then a finding has to say so.
  for complaint in exchange.complaints(max_steps).filter(each => not listed.has(each)) {
    expect Set.of(complaint.path.bytes).size < complaint.path.size
    expect found.any(
      finding => finding.has_more_paths and subject(finding.problem) == complaint.about
    )
  }
}

fn damage(published: Str, proposed: Str) -> Map<Text, Damage> {
  verdict.check(resolve.read(published), resolve.read(proposed), 1000)
}

fn is_valid(service: Service) -> Bool { service.all(form => simplest(service, form) is not none) }

fn random_service(edit rng: Rng) -> Service {
  List.filled_by(type_count, _ => random_form(edit rng, 0))
}

// Returns a published service and a proposed one, which are both valid.
fn random_release(edit rng: Rng) -> (Service, Service) {
  loop {
    published = random_service(edit rng)
    proposed = published.map(form => if form is :named(_) { form } else { revised(edit rng, form) })
    if is_valid(published) and is_valid(proposed) { return (published, proposed) }
  }
}

test "the findings are exactly where real messages go wrong" (seed: u64) {
  var rng = random.new(seed)
  (published, proposed) = random_release(edit rng)
  affected = damage(written(edit rng, published), written(edit rng, proposed))
  for id in 0..type_count {
    found: List<Finding> = if affected.get("op{id}") is some(:changed(all)) { all } else { [] }
    expect affected.has("op{id}") == not found.is_empty()
    expect_agreement(found, Exchange { side: :request, sender: published, receiver: proposed, id })
    expect_agreement(found, Exchange { side: :response, sender: proposed, receiver: published, id })
  }
}

test "renaming and reordering give no findings, and don't change the report of a release" (
  seed: u64,
) {
  var rng = random.new(seed)
  (published, proposed) = random_release(edit rng)
  before = written(edit rng, published)
  expect damage(before, written(edit rng, published)).is_empty()
  expect report.text(damage(before, written(edit rng, proposed)), type_count)
    == report.text(damage(before, written(edit rng, proposed)), type_count)
}

test "a description is refused just when one of its types has no message" (seed: u64) {
  var rng = random.new(seed)
  service = random_service(edit rng)
  text = written(edit rng, service)
  if is_valid(service) {
    _ = resolve.read(text)
  } else {
    expect resolve.read(text) fails scan.ParseError { .. }
  }
}

// Each declaration is written on one line.
test "a description that has lost any one colon is refused" (seed: u64) {
  var rng = random.new(seed)
  (published, _) = random_release(edit rng)
  text = written(edit rng, published)
  for at, byte in text.bytes {
    if byte == ':' {
      expect resolve.read(text[..at] + text[at + 1..]) fails scan.ParseError { .. }
    }
  }
}

test "a limit on paths hides no finding, and owns up to the paths that it leaves out" (seed: u64) {
  var rng = random.new(seed)
  (published, proposed) = random_release(edit rng)
  before = written(edit rng, published)
  after = written(edit rng, proposed)
  limited = verdict.check(resolve.read(before), resolve.read(after), 1)
  for name, harm in damage(before, after) {
    (:changed(full), :changed(short)) = (harm, limited[name]) else panic("nothing is removed")
    expect short == full.map(finding => Finding {
      ..finding,
      paths: [finding.paths[0]],
      has_more_paths: finding.has_more_paths or finding.paths.size > 1,
    })
  }
}

// What follows a path or a place, if the problem is with one field of the record there. The report
// has its own way to work this out, which this checks.
fn named_field(problem: Problem) -> Text {
  match problem {
    :absent_field(name) | :optional_field(name) | :unknown_field(name) => ".{name}"
    else => ""
  }
}

// Returns the lines that a finding should have in a report, with * for each line of explanation.
fn outline(finding: Finding) -> List<Text> {
  field = named_field(finding.problem)
  var lines = finding.paths.map(path => {
    steps = path.map(step => match step {
      :field(name) => ".{name}"
      :case(name) => "<{name}>"
      :item => "[]"
    })

    "  {finding.side.name}{steps.join("")}{field}"
  })

  if finding.has_more_paths {
    lines.push("  ... and more paths, through shared or recursive types")
  }

  lines + ["*", "*"]
}

// The proofs stop at the findings, so this checks that none is lost on its way to the reader.
test "the report has every affected operation, with each finding and each of its paths" (
  seed: u64,
) {
  var rng = random.new(seed), expected = List<Text>()
  (published, proposed) = random_release(edit rng)
  affected = damage(written(edit rng, published), written(edit rng, proposed))
  for name, harm in affected {
    :changed(found) = harm else panic("nothing is removed")
    expected += ["operation {name}"] + found.flat_map(outline) + [""]
  }

  summary = if affected.is_empty() {
    "No breaking changes in"
  } else {
    "Breaking changes in {affected.size} of"
  }

  expected.push("{summary} 3 operations.")
  lines = report.text(affected, type_count).lines().map(line => copy line)
  expect lines.map(line => if line.starts_with("    ") { "*" } else { copy line }) == expected
}

// ## Listing and accepting changes

// A service, and how it's written. An operation that's inlined writes out its type in place.
data Layout { service: Service, names: List<Text>, is_inlined: List<Bool>, operations: List<Size> }

fn random_layout(edit rng: Rng, service: Service) -> Layout {
  var names: List<Text> = ["A", "B", "C", "D"]
  if rng.chance(0.3) { rng.shuffle(edit names) }
  Layout {
    service,
    names,
    is_inlined: List.filled_by(type_count, _ => rng.chance(0.3)),
    operations: rng.sample([0, 1, 2], if rng.chance(0.3) { 2 } else { 3 }),
  }
}

fn Layout.message(self, id: Size) -> Form {
  if @is_inlined[id] { @service[id] } else { :named(id) }
}

fn Layout.read(self, edit rng: Rng) -> Description {
  var text = ""
  for id, form in @service {
    text.add("type {@names[id]} = {written_form(edit rng, @names, form)}\n")
  }

  for id in @operations {
    message = written_form(edit rng, @names, @message(id))
    text.add("operation op{id} \{ request: {message}, response: {message} }\n")
  }

  resolve.read(text)
}

// Follows a path from `form`, which is written at `place`, and starts afresh at each type's name.
fn Layout.place_after(self, place: Str, form: Form, path: [Step]) -> Text {
  if form is :named(id) { return @place_after("type {@names[id]}", @service[id], path) }
  step = path.first() else return place
  match (form, step) {
    (:list(_, item), :item) => @place_after("{place}[]", item, path[1..])
    (:record(members), :field(name)) | (:choice(members), :case(name)) => {
      member = members.first_where(each => each.name == name) else panic("the path is real")
      inner = if step is :case(_) { "{place}<{name}>" } else { "{place}.{name}" }
      @place_after(inner, member.form, path[1..])
    }
    else => panic("the path is real")
  }
}

// Works a finding's line out from its paths, which all have to give the same one.
fn line_of(finding: Finding, id: Size, before: Layout, after: Layout) -> Text {
  field = named_field(finding.problem)
  places = Set.of(finding.paths.map(path => {
    was = before.place_after("operation op{id}", before.message(id), path) + field
    now = after.place_after("operation op{id}", after.message(id), path) + field
    if was == now { was } else { "{was}, now {now}" }
  }))

  [place] = places.keys() else panic("a change has one place")
  "{place} ({finding.side.name}): {report.change(finding.side, finding.problem)}"
}

// A finding in one operation, or that operation's removal.
data Break { operation: Text, finding: Finding?, line: Text }
data Release { published: Description, proposed: Description, breaks: List<Break> }

fn random_breaks(edit rng: Rng) -> Release {
  (old_service, new_service) = random_release(edit rng)
  before = random_layout(edit rng, old_service)
  release_of(edit rng, before, random_layout(edit rng, new_service))
}

fn release_of(edit rng: Rng, before: Layout, after: Layout) -> Release {
  published = before.read(edit rng)
  proposed = after.read(edit rng)
  affected = verdict.check(published, proposed, 20)
  var breaks = List<Break>()
  for id in before.operations {
    operation = "op{id}"
    if not after.operations.has(id) {
      line = "operation {operation}: The operation was removed."
      breaks.push(Break { operation, finding: none, line })
    } else if affected.get(operation) is some(:changed(found)) {
      for finding in found {
        breaks.push(Break { operation, finding, line: line_of(finding, id, before, after) })
      }
    }
  }

  Release { published, proposed, breaks }
}

fn Release.accepting(self, file: Str) -> Outcome {
  acceptance.check(@published, @proposed, 20, accepted_file.read(file))
}

fn Release.list(self, file: Str = "") -> Text {
  changes.list(@accepting(file).left, Wording(@published, @proposed))
}

fn plain_list(breaks: [Break]) -> Text {
  lines = Set.of(breaks.map(each => copy each.line)).keys().sorted_by(line => copy line.bytes)
  entries = lines.map(line => {
    operations = breaks.filter(each => each.line == line).map(each => copy each.operation)
    "# Breaks {operations.join(", ")}\n{line}\n"
  })

  entries.join("")
}

test "the list has a line for each change, at the place that its paths lead to" (seed: u64) {
  var rng = random.new(seed)
  release = random_breaks(edit rng)
  expect release.list() == plain_list(release.breaks)

  // If two changes shared a line, accepting one would hide the other.
  for first in release.breaks {
    for second in release.breaks {
      if (first.finding, second.finding) is (some(a), some(b)) {
        expect (first.line == second.line)
          == (a.side == b.side and a.pair == b.pair and a.problem == b.problem)
      }
    }
  }
}

test "the whole list makes a release pass, and without any one line it fails on that" (seed: u64) {
  var rng = random.new(seed)
  release = random_breaks(edit rng)
  saved = release.list()
  outcome = release.accepting(saved)
  expect outcome.left.is_empty() and outcome.stale_lines.is_empty()
  for line in Set.of(release.breaks.map(each => copy each.line)) {
    expect release.list(saved.replace("\n{line}\n", "\n"))
      == plain_list(release.breaks.filter(each => each.line == line))
  }
}

// No name here is quoted, so the line can just be cut.
fn Break.short_line(self) -> Text {
  (was, some(rest)) = @line.cut_text(", now ") else return @line
  (_, some(change)) = rest.cut('(') else panic("a direction follows the place")
  "{was} ({change}"
}

fn Break.fits(self, line: Str) -> Bool {
  bare = line.trim_prefix("only in {@operation}: ")
  bare == @line or bare == @short_line()
}

fn Release.accepts(self, file: [Text], line: Str, target: Break) -> Bool {
  if line.trim_prefix("only in {target.operation}: ") == target.line { return true }
  target.fits(line) and @breaks.filter(other => other.line != target.line).all(other => {
    needs_these_words = other.line == target.short_line()
      and file.has(other.line)
      and not file.has("only in {other.operation}: {other.line}")
    not other.fits(line) and not needs_these_words
  })
}

// Some of the lines come from another release, or name an operation that their change doesn't
// break.
test "a file takes out just what its lines accept, and the other lines are stale" (seed: u64) {
  var rng = random.new(seed), lines = List<Text>()
  release = random_breaks(edit rng)
  for each in release.breaks + random_breaks(edit rng).breaks {
    for line in Set.of([copy each.line, each.short_line()]) {
      if rng.chance(0.2) { lines.push(line) }
      if rng.chance(0.4) { lines.push("only in op{rng.below(type_count)}: {line}") }
    }
  }

  rng.shuffle(edit lines)
  accepted = release.breaks.filter(each => lines.any(line => release.accepts(lines, line, each)))
  left = release.breaks.filter(each => not accepted.has(each))
  outcome = release.accepting(lines.join("\n"))
  expect outcome.accepted_count == Set.of(accepted.map(each => copy each.operation)).size
  expect outcome.left.keys() == Set.of(left.map(each => copy each.operation)).keys()
  for name, harm in outcome.left {
    found = left.filter(each => each.operation == name).filter_map(each => each.finding)
    expect harm == if found.is_empty() { Damage.removed } else { :changed(found) }
  }

  expect outcome.stale_lines == List.filled_by(lines.size, at => at + 1).filter(number => {
    not release.breaks.any(each => release.accepts(lines, lines[number - 1], each))
  })
}

// Each short line is in the file with `only in`, without it, or both ways.
test "renaming types doesn't alter whether short lines make a release pass" (seed: u64) {
  var rng = random.new(seed)
  (old_service, new_service) = random_release(edit rng)
  before = random_layout(edit rng, old_service)
  after = random_layout(edit rng, new_service)
  var names = after.names
  rng.shuffle(edit names)
  release = release_of(edit rng, before, after)
  renamed = release_of(edit rng, before, Layout { ..after, names })
  for _ in 0..10 {
    lines = release.breaks.flat_map(each => {
      forms: List<Text> = [each.short_line(), "only in {each.operation}: {each.short_line()}"]
      rng.sample(forms, if rng.chance(0.2) { 2 } else { 1 })
    })

    file = lines.join("\n")
    expect release.accepting(file).left.is_empty() == renamed.accepting(file).left.is_empty()
  }
}

test "a short line takes at most one change out of the list" (seed: u64) {
  var rng = random.new(seed)
  release = random_breaks(edit rng)
  for each in release.breaks {
    for line in [each.short_line(), "only in {each.operation}: {each.short_line()}"] {
      fitted =
        Set.of(release.breaks.filter(other => other.fits(line)).map(other => copy other.line))
      without = release.breaks.filter(other => not other.fits(line))
      without_exact =
        release.breaks.filter(other => not other.fits(line) or other.line != each.short_line())
      expect release.list(line)
        == plain_list(if fitted.size == 1 { without } else { without_exact })
    }
  }
}
