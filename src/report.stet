// Words a verdict for the service's team: where each change is, and what old clients would run
// into.
import ./findings { Finding }
import ./judge { Excess, Kind, Problem, Side, Step }
import ./syntax
import ./verdict { Damage }

pub const removal = "The operation was removed."

pub fn text(affected: Map<Text, Damage>, operation_count: Size, accepted_count: Size = 0) -> Text {
  var report = ""
  for name, damage in affected {
    report.add("operation {spelled(name)}\n")
    match damage {
      :removed => report.add("  {removal}\n  Every call from an old client will fail.\n")
      :changed(found) => for finding in found { report.add(paragraph(finding)) }
    }

    report.add("\n")
  }

  report + summary(affected.size, accepted_count, operation_count)
}

fn summary(broken_count: Size, accepted_count: Size, operation_count: Size) -> Text {
  total = operation_count.with_noun("operation", "operations")
  broken = "{broken_count.with_commas()} of {total}"
  accepted = "Accepted changes in {accepted_count.with_commas()} of {total}."
  match (accepted_count, broken_count) {
    (0, 0) => "No breaking changes in {total}.\n"
    (0, _) => "Breaking changes in {broken}.\n"
    (_, 0) => "{accepted}\nNo other breaking changes.\n"
    else => "{accepted}\nOther breaking changes in {broken}.\n"
  }
}

fn paragraph(finding: Finding) -> Text {
  side = finding.side
  problem = finding.problem
  var lines = ""
  for path in finding.paths {
    lines.add("  {side.name}{path.map(step_text).join("")}{field_suffix(problem)}\n")
  }

  if finding.has_more_paths {
    lines.add("  ... and more paths, through shared or recursive types\n")
  }

  lines + "    {change(side, problem)}\n    {consequence(side, problem)}\n"
}

pub fn spelled(name: Str) -> Text {
  if syntax.is_word(name) { name } else { "\"{name}\"" }
}

pub fn step_text(step: Step) -> Text {
  match step {
    :field(name) => ".{spelled(name)}"
    :case(name) => "<{spelled(name)}>"
    :item => "[]"
  }
}

// A field that's missing or unknown is a problem of its record, but the path should name the field.
pub fn field_suffix(problem: Problem) -> Text {
  match problem {
    :absent_field(name) | :optional_field(name) | :unknown_field(name) => step_text(:field(name))
    else => ""
  }
}

pub fn change(side: Side, problem: Problem) -> Text {
  is_request = side is :request
  match problem {
    :other_kind(sent, read) => "This {history(side, noun(sent), noun(read))}."
    :fraction => "This {history(side, noun(:number), noun(:integer))}."
    :too_low(excess) => limit_change(side, "minimum", excess, limit => limit.text)
    :too_high(excess) => limit_change(side, "maximum", excess, limit => limit.text)
    :too_short(_, excess) => limit_change(side, "minimum length", excess, limit => "{limit}")
    :too_long(_, excess) => limit_change(side, "maximum length", excess, limit => "{limit}")
    :absent_field(_) if is_request => "This field is new, and required."
    :absent_field(_) | :unknown_field(_) => "This field was removed."
    :optional_field(_) => "This field {history(side, "optional", "required")}."
    :unknown_case(name) =>
      "The case {spelled(name)} was {if is_request { "removed" } else { "added" }}."
  }
}

fn limit_change<T>(side: Side, title: Str, excess: Excess<T>, show: fn(T) -> Text) -> Text {
  sent: Text = if excess.sender_limit is some(limit) { show(limit) } else { "unlimited" }
  "The {title} {history(side, sent, show(excess.reader_limit))}."
}

// Turns what the sender and the reader say back into what was published and what's proposed.
fn history(side: Side, sent: Str, read: Str) -> Text {
  match side {
    :request => "was {sent}, and is now {read}"
    :response => "was {read}, and is now {sent}"
  }
}

fn consequence(side: Side, problem: Problem) -> Text {
  match side {
    :request if problem is :unknown_field(_) => {
      "Old clients may send {offender(problem)}, which the service will refuse or drop."
    }
    :request => "Old clients may send {offender(problem)}, which the service will refuse."
    :response => "Old clients may receive {offender(problem)}, which they don't expect."
  }
}

// The value that the sender may send, and the reader can't cope with.
fn offender(problem: Problem) -> Text {
  match problem {
    :other_kind(sent, _) => noun(sent)
    :fraction => "a number with a fraction"
    :too_low(excess) => "a number below {excess.reader_limit.text}"
    :too_high(excess) => "a number above {excess.reader_limit.text}"
    :too_short(kind, excess) => "{noun(kind)} shorter than {length(kind, excess.reader_limit)}"
    :too_long(kind, excess) => "{noun(kind)} longer than {length(kind, excess.reader_limit)}"
    :absent_field(_) | :optional_field(_) => "a record without it"
    :unknown_field(_) => "this field"
    :unknown_case(_) => "this case"
  }
}

fn length(kind: Kind, count: Int) -> Text {
  unit = if kind is :list { "item" } else { "character" }
  "{count} {unit}{if count == 1 { "" } else { "s" }}"
}

table noun(kind: Kind) -> Str {
  :nothing => "a case with no value"
  :boolean => "a boolean"
  :integer => "an integer"
  :number  => "a number"
  :text    => "text"
  :list    => "a list"
  :record  => "a record"
  :choice  => "a choice"
}
