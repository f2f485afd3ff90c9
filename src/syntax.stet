// Parses the text of a description. README.md describes the language.
import scan { Scanner }
import ./description { Shape }
import ./limits { Limits }
import ./meaning
import ./number { Number }

// `at` is the name's byte offset in the text, for errors.
pub data Name { text: Text, at: Size }

pub type Type =
  | named(Name)
  | simple(Shape)  // A shape that has no others inside it.
  | list(length: Limits<Int>, item: Type)
  | record(List<Member>)
  | choice(List<Member>)

// A record's field, or a choice's case.
pub data Member { name: Name, holds: Type, is_optional: Bool = false }
pub data Definition { name: Name, body: Type }
pub data Operation { name: Name, request: Type, response: Type }
pub data Document { definitions: List<Definition> = [], operations: List<Operation> = [] }

// Whether all the limits in a type make sense.
pub spec fn is_sensible(written: Type) -> Bool {
  match written {
    :named(_) => true
    :simple(shape) => meaning.is_sensible(shape, 0)
    :list(length, item) => meaning.are_lengths(length) and is_sensible(item)
    :record(members) | :choice(members) => every member in members { is_sensible(member.holds) }
  }
}

pub spec fn Document.is_sensible(self) -> Bool {
  (every definition in @definitions { is_sensible(definition.body) })
    and every operation in @operations {
      is_sensible(operation.request) and is_sensible(operation.response)
    }
}

const word_bytes = ascii_set_where(c => c is 'a'..='z' | 'A'..='Z' | '0'..='9' | '_' | '-')

const reserved: List<Text> = [
  "boolean", "integer", "number", "text", "list", "choice", "type", "operation",
]

// Whether a field, a case or an operation can have this name without quotes.
pub fn is_word(name: Str) -> Bool {
  not name.is_empty() and name.skip(0, word_bytes) == name.size
}

pub fn parse(text: Str) -> Document {
  claim if succeeds { result.is_sensible() }

  var input = scan.new(text, scan.Comments { line: "#" }), document = Document {}
  reject_other_line_ends(input, text)
  while input.skip_to_token() is not none {
    if input.eat_keyword("type", word_bytes) {
      document.definitions.push(parse_definition(edit input))
    } else if input.eat_keyword("operation", word_bytes) {
      document.operations.push(parse_operation(edit input))
    } else {
      fail input.error("expected `type` or `operation`")
    }
  }

  reject_repeats(input, "type", document.definitions.map(definition => definition.name))
  reject_repeats(input, "operation", document.operations.map(operation => operation.name))
  document
}

// Editors and terminals start a new line at these characters, but a comment doesn't end there. It
// would swallow the operations after it, and then nobody would be told that a release breaks them.
fn reject_other_line_ends(input: Scanner, text: Str) {
  var at = 0, may_be_comment = false
  for c in text.chars {
    is_other_line_end = match c {
      '\r' => text.get(at + 1) != '\n'
      '\u{c}' => may_be_comment  // Elsewhere, a form feed is white space.
      else => c is '\u{b}' | '\u{85}' | '\u{2028}' | '\u{2029}'
    }

    if is_other_line_end {
      fail input.error_at(at, "a line has to end with LF or CR LF")
    }

    if c is '#' | '\n' { may_be_comment = c == '#' }
    at += c.utf8_size()
  }
}

fn parse_definition(edit input: Scanner) -> Definition {
  claim if succeeds { is_sensible(result.body) }

  name = parse_word(edit input, "a type's name")
  if reserved.has(name.text) {
    fail input.error_at(name.at, "`{name.text}` is a reserved word")
  }

  input.expect_token("=")
  Definition { name, body: parse_type(edit input) }
}

// An operation's body is written as a record with two fields.
fn parse_operation(edit input: Scanner) -> Operation {
  claim if succeeds { is_sensible(result.request) and is_sensible(result.response) }

  name = parse_name(edit input, "an operation's name")
  parts = parse_members(edit input, :field)
  if parts.first_where(part => part.is_optional or part.name.text is not "request" | "response")
      is some(other) {
    fail input.error_at(other.name.at, "expected `request:` or `response:`")
  }

  [first, second] = parts else fail input.error_at(
    name.at,
    "an operation needs a request and a response: write \{} for an empty one",
  )

  if first.name.text == "request" {
    Operation { name, request: first.holds, response: second.holds }
  } else {
    Operation { name, request: second.holds, response: first.holds }
  }
}

fn parse_type(edit input: Scanner) -> Type {
  max_depth 1000  // This only protects the stack. Named types can nest to any depth.
  claim if succeeds { is_sensible(result) }

  if input.skip_to_token() == '{' { return :record(parse_members(edit input, :field)) }
  word = parse_word(edit input, "a type")
  match word.text {
    "boolean" => :simple(:boolean)
    "integer" => :simple(:integer(parse_limits(edit input, "a whole number", whole_number)))
    "number" => :simple(:number(parse_limits(edit input, "a number", number.parse)))
    "text" => :simple(:text(parse_length(edit input)))
    "list" => {
      length = parse_length(edit input)
      if not input.eat_keyword("of", word_bytes) { fail input.error("expected `of`") }
      :list(length, parse_type(edit input))
    }
    "choice" => {
      cases = parse_members(edit input, :case)
      if cases.is_empty() {
        fail input.error_at(word.at, "a choice needs at least one case")
      }

      :choice(cases)
    }
    "type" | "operation" => fail input.error_at(word.at, "expected a type")
    else => :named(word)
  }
}

type MemberKind = field | case

fn parse_members(edit input: Scanner, kind: MemberKind) -> List<Member> {
  claim if succeeds {
    every member in result { is_sensible(member.holds) }
  }

  input.expect_token("\{")
  var members = List<Member>()
  while not input.eat_token("}") {
    name = parse_name(edit input, "a {kind.name}'s name or `}`")
    if kind is :case { reject_hash_in_name(input, name) }
    is_optional = kind is :field and input.eat_token("?")
    if input.eat_token(":") {
      members.push(Member { name, holds: parse_type(edit input), is_optional })
    } else if kind is :case {
      reject_run_on(edit input, name)
      members.push(Member { name, holds: :simple(:nothing) })
    } else {
      fail input.error("expected `:` and the field's type")
    }

    _ = input.eat_token(",")
  }

  reject_repeats(input, kind.name, members.map(member => member.name))
  members
}

// Without this, `C#, Go` would be the case C and a comment, and removing Go would pass.
fn reject_hash_in_name(input: Scanner, case: Name) {
  is_quoted = input.text_since(case.at).starts_with("\"")
  if not is_quoted and input.peek_byte() == '#' {
    fail input.error(
      "`#` can't come straight after a case's name: "
        + "quote the name, or put a space before the comment"
    )
  }
}

// Without this, `ok Order` for `ok: Order` would be two cases, and a change to Order would pass.
fn reject_run_on(edit input: Scanner, empty_case: Name) {
  is_at_name = input.skip_to_token() is some(next) and (next == '"' or word_bytes.has(next))
  if is_at_name and not input.text_since(empty_case.at).has('\n') {
    fail input.error("expected a colon or a comma")
  }
}

fn reject_repeats(input: Scanner, kind: Str, names: [Name]) {
  var seen = Set<Text>()
  for name in names {
    if not seen.add(name.text) {
      fail input.error_at(name.at, "the {kind} `{name.text}` is declared twice")
    }
  }
}

fn parse_word(edit input: Scanner, expected: Str) -> Name {
  word = input.eat_word(word_bytes)
  if word.is_empty() { fail input.error("expected {expected}") }
  Name { text: word, at: input.offset() - word.size }
}

// Names are printed in reports, so a quoted one can't hold anything that a terminal would act on.
fn parse_name(edit input: Scanner, expected: Str) -> Name {
  if not input.eat_token("\"") { return parse_word(edit input, expected) }
  at = input.offset() - 1
  text = input.eat_chars_while(c => c != '"' and c != '\n' and not c.is_unsafe_to_print())
  if not input.eat("\"") { fail input.error("expected a closing quote") }
  Name { text, at }
}

// No length is below 0, so `text` and `text(0..)` get the same limits.
fn parse_length(edit input: Scanner) -> Limits<Int> {
  claim if succeeds { meaning.are_lengths(result) }

  written = parse_limits(edit input, "a length from 0 to {Int.max_value()}", text => {
    length = try text.to_int()
    if length >= 0 { length } else { none }
  })

  Limits { low: written.low else 0, high: written.high }
}

fn whole_number(text: Str) -> Number? {
  value = try number.parse(text)
  if value.is_whole() { value } else { none }
}

// Parses `(LOW..HIGH)`, if it comes next. Either end may be left out.
fn parse_limits<T: Ordered + Copy + Owned>(
  edit input: Scanner,
  expected: Str,
  convert: fn(Str) -> T?,
) -> Limits<T> {
  if not input.eat_token("(") { return Limits {} }
  at = input.offset()
  low = parse_limit(edit input, expected, convert)
  input.expect_token("..")
  high = parse_limit(edit input, expected, convert)
  input.expect_token(")")
  if low is some(lowest) and high is some(highest) and highest < lowest {
    fail input.error_at(at, "the low limit is above the high one")
  }

  Limits { low, high }
}

fn parse_limit<T: Owned>(edit input: Scanner, expected: Str, convert: fn(Str) -> T?) -> T? {
  _ = input.skip_to_token()
  if input.rest.starts_with("..") or input.rest.starts_with(")") { return none }
  at = input.offset()
  input.skip_while(word_bytes)
  if not input.rest.starts_with("..") and input.eat(".") { input.skip_while(word_bytes) }
  limit = convert(input.text_since(at)) else fail input.error_at(at, "expected {expected}")
  limit
}
