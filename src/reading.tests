// Checks the reading of descriptions against a plain reader that's written from README.md and
// NOTES.md. Damaged text has to be refused by both, or mean the same to both.
import random { Rng }
import ./description { Description, Field, Operation, Shape, ShapeId }
import ./limits { Limits }
import ./number { Number }
import ./resolve

// ## The plain reader

type Refused {}

fn insist(is_allowed: Bool) {
  if not is_allowed { fail Refused {} }
}

fn is_word_char(c: Char) -> Bool { c is 'a'..='z' | 'A'..='Z' | '0'..='9' | '_' | '-' }

fn is_word(token: Str) -> Bool { not token.is_empty() and token.chars.all(is_word_char) }

// Returns each line's tokens. A token is a word, a quoted name, `..` or any other one character. A
// word may have a point in it, as a decimal does, and keeps a `#` that comes straight after it.
fn tokens_in(text: Str) -> List<List<Text>> {
  var lines = List<List<Text>>()
  for line in text.trim_prefix("\u{feff}").replace("\r\n", "\n").split('\n') {
    insist(not line.chars.any(c => c is '\r' | '\u{b}' | '\u{85}' | '\u{2028}' | '\u{2029}'))
    if line.cut('#').1 is some(after_hash) { insist(not after_hash.has('\u{c}')) }
    var tokens = List<Text>(), token = ""
    chars = line.char_list()
    for at, c in chars {
      is_quoted = token.starts_with("\"") and token.count("\"") == 1
      insist(not (is_quoted and c.is_unsafe_to_print()))
      is_in_word = token.chars.first() is some(first) and is_word_char(first)
      if c == '#' and not is_quoted {
        if is_in_word { token.push('#') }
        break
      }

      is_point = c == '.' and chars.get(at + 1) != '.'
      if not (is_quoted
          or (is_in_word and (is_word_char(c) or is_point))
          or (token == "." and c == '.')) {
        tokens.push(replace(edit token, ""))
      }

      token.push_char(c)
    }

    insist(token.count("\"") != 1)
    tokens.push(token)
    lines.push(tokens.filter(each => each is not "" | " " | "\t" | "\u{c}"))
  }

  lines
}

// A use of a type's name has a node of its own, which refers to that name.
type Node = shape(Shape) | reference(Text)

type Reader {
  tokens: Deque<Text> = Deque(),
  // How many tokens are left at the end of each line.
  line_ends: Set<Size> = Set(),
  // How many are left after each word that runs into a `#`.
  hashes: Set<Size> = Set(),
  nodes: List<Node> = [],
  types: Map<Text, ShapeId> = Map(),
  operations: Map<Text, Operation> = Map(),
}

fn Reader.next(edit self) -> Text { @tokens.pop_front() else fail Refused {} }

fn Reader.eat(edit self, token: Str) -> Bool {
  if @tokens.first() != token { return false }
  _ = @tokens.pop_front()
  true
}

fn Reader.name(edit self) -> Text {
  token = @next()
  insist(is_word(token) or token.starts_with("\""))
  token.replace("\"", "")
}

fn Reader.type_name(edit self) -> Text {
  name = @next()
  insist(is_word(name))
  insist(not "boolean integer number text list choice type operation".words().has(name))
  name
}

fn Reader.limits(edit self) -> Limits<Number> {
  if not @eat("(") { return Limits {} }
  low = @limit_before("..")
  high = @limit_before(")")
  if (low, high) is (some(lowest), some(highest)) { insist(lowest <= highest) }
  Limits { low, high }
}

// number.tests checks what's taken for a number.
fn Reader.limit_before(edit self, end: Str) -> Number? {
  if @eat(end) { return none }
  limit = number.parse(@next()) else fail Refused {}
  insist(@eat(end))
  limit
}

// A length is written without a point, even one that only has zeros after it.
fn Reader.lengths(edit self) -> Limits<Int> {
  var ahead = 0
  while @tokens.first() == "(" and @tokens.get(ahead) is some(token) and token != ")" {
    insist(token == ".." or not token.has('.'))
    ahead += 1
  }

  written = @limits()
  var lengths = Limits<Int> { low: 0 }
  if written.low is some(low) { lengths.low = as_length(low) }
  if written.high is some(high) { lengths.high = as_length(high) }
  lengths
}

fn as_length(limit: Number) -> Int { limit.text.parse_digits(10) else fail Refused {} }

fn Reader.members(edit self, are_cases: Bool) -> Map<Text, Field> {
  insist(@eat("\{"))
  var members = Map<Text, Field>()
  while not @eat("}") {
    name = @name()
    insist(not members.has(name) and not (are_cases and @hashes.has(@tokens.size)))
    is_optional = not are_cases and @eat("?")
    holds_something = @eat(":")
    insist(holds_something or are_cases)
    shape = if holds_something { @type() } else { @add(:shape(:nothing)) }
    members[name] = Field { shape, is_optional }
    insist(@eat(",") or holds_something or @tokens.first() == "}" or @line_ends.has(@tokens.size))
  }

  members
}

fn Reader.type(edit self) -> ShapeId {
  shape: Shape = if @tokens.first() == "\{" {
    :record(@members(are_cases: false))
  } else if @eat("choice") {
    cases = @members(are_cases: true)
    :choice(Map.of_pairs(cases.map((name, case) => (copy name, case.shape))))
  } else if @eat("list") {
    lengths = @lengths()
    insist(@eat("of"))
    :list(lengths, @type())
  } else if @eat("integer") {
    range = @limits()
    insist([range.low, range.high].all(limit => limit?.text.has('.') != true))
    :integer(range)
  } else if @eat("number") {
    :number(@limits())
  } else if @eat("text") {
    :text(@lengths())
  } else if @eat("boolean") {
    :boolean
  } else {
    return @add(:reference(@type_name()))
  }

  @add(:shape(shape))
}

fn Reader.add(edit self, node: Node) -> ShapeId {
  @nodes.push(node)
  @nodes.size - 1
}

fn Reader.declaration(edit self) {
  if @eat("type") {
    name = @type_name()
    insist(not @types.has(name) and @eat("="))
    id = @type()
    @types[name] = id
  } else {
    insist(@eat("operation"))
    name = @name()
    parts = @members(are_cases: false)
    insist(not @operations.has(name) and parts.keys().sorted() == ["request", "response"])
    insist(parts.all((_, part) => not part.is_optional))
    @operations[name] = Operation {
      request: parts["request"].shape,
      response: parts["response"].shape,
    }
  }
}

fn Reader.shape_of(self, start: Node) -> Shape {
  var node = start
  for _ in 0..=@nodes.size {
    match node {
      :shape(shape) => return shape
      :reference(name) => node = @nodes[@types.get(name) else fail Refused {}]
    }
  }

  fail Refused {}
}

fn all_can_end(shapes: [Shape]) -> Bool {
  var can_end = List.filled(shapes.size, false)
  loop {
    next = shapes.map(shape => match shape {
      :list(lengths, item) => lengths.low == 0 or can_end[item]
      :record(fields) => fields.all((_, field) => field.is_optional or can_end[field.shape])
      :choice(cases) => cases.any((_, case) => can_end[case])
      else => true
    })

    if next == can_end { return not next.has(false) }
    can_end = next
  }
}

fn read_or_refuse(text: Str) -> Description {
  var reader = Reader {}
  for line in reverse tokens_in(text) {
    _ = reader.line_ends.add(reader.tokens.size)
    for token in reverse line {
      if token.ends_with("#") { _ = reader.hashes.add(reader.tokens.size) }
      reader.tokens.push_front(token.trim_suffix("#"))
    }
  }

  while not reader.tokens.is_empty() { reader.declaration() }
  shapes = reader.nodes.map(node => reader.shape_of(node))
  insist(all_can_end(shapes) and not reader.operations.is_empty())
  Description { operations: reader.operations, shapes }
}

// Returns none for a description that has to be refused.
pub fn read_plainly(bytes: [u8]) -> Description? {
  read_or_refuse(try bytes.utf8()) catch Refused(_) { none }
}

// ## Comparing the two readers

// Returns a shape without its ids, and those ids, with any members in order of name.
fn taken_apart(shape: Shape) -> (Shape, List<ShapeId>) {
  match shape {
    :list(lengths, item) => (:list(lengths, 0), [item])
    :record(fields) => (
      :record(Map.of(fields.keys(), name => (copy name, Field { ..fields[name], shape: 0 }))),
      fields.keys().sorted().map(name => fields[name].shape),
    )
    :choice(cases) => (
      :choice(Map.of(cases.keys(), name => (copy name, 0))),
      cases.keys().sorted().map(name => cases[name]),
    )
    else => (shape, [])
  }
}

fn expect_same_meaning(real: Description, plain: Description) {
  expect real.operations.keys() == plain.operations.keys()
  var waiting = List<(ShapeId, ShapeId)>(), seen = Set<(ShapeId, ShapeId)>()
  for name, operation in real.operations {
    waiting.push((operation.request, plain.operations[name].request))
    waiting.push((operation.response, plain.operations[name].response))
  }

  while waiting.pop() is some(ids) {
    if not seen.add(ids) { continue }
    (real_shape, real_parts) = taken_apart(real.shapes[ids.0])
    (plain_shape, plain_parts) = taken_apart(plain.shapes[ids.1])
    expect real_shape == plain_shape
    for at, part in real_parts { waiting.push((part, plain_parts[at])) }
  }
}

// Returns whether the text was accepted.
fn expect_same_reading(text: Str) -> Bool {
  plain = read_plainly(text)
  real = resolve.read(text) catch _ {
    expect (text, plain is none) == (text, true)
    return false
  }

  expect (text, plain is none) == (text, false)
  expect_same_meaning(real, plain else panic("it was accepted"))
  true
}

// This has every part of the language, and little else.
const sample = """
  type A = \{ a?: A, "b #": list(1..20) of B } # c
  type B = C
  type C = choice \{ d, e: A f: boolean k
    l }
  type D = \{ g: number(-0.5..1.50), h: text(..3) }
  operation i \{ request: A, response: D }
  operation j \{ response: integer(-2..) request: \{} }
  """

// Each of these is put where it doesn't belong.
const stray_chars = " \n\r\t\u{b}\u{c}\0\u{feff}\u{2028}é#\"\{}(),:?=.-+09aABCDi"
const stray_words = ".. of type operation request response boolean integer number text list choice"

const strays: List<Text> =
  [""] + stray_chars.chars.map(c => "{c}") + stray_words.words().map(word => copy word)

test "the sample is accepted" { expect expect_same_reading(sample) }

test "a description that's cut off at either end is refused, or means what's left" {
  for at in 0..sample.size {
    _ = expect_same_reading(sample[..at])
    _ = expect_same_reading(sample[at..])
  }
}

fn complaint_about(text: Str) -> Text? {
  _ = resolve.read(text) catch e { return "{e}" }
  none
}

test "a byte-order mark or CR LF changes nothing that's said of a description" {
  for at in 0..sample.size {
    for text in [sample[..at], sample[at..]] {
      expect complaint_about("\u{feff}{text}") == complaint_about(text)
      expect complaint_about(text.replace("\n", "\r\n")) == complaint_about(text)
    }
  }
}

test "any one slip is refused, or means what it says" {
  set_time_limit(120s)
  stray = each(strays)
  for at in 0..sample.size {
    _ = expect_same_reading(sample[..at] + stray + sample[at..])
    _ = expect_same_reading(sample[..at] + stray + sample[at + 1..])
  }
}

// Removes, replaces, repeats or moves some of the pieces.
fn damage(edit rng: Rng, edit pieces: List<Text>) {
  at = rng.below(pieces.size)
  other = rng.below(pieces.size)
  match rng.below(4) {
    0 => pieces[at] = ""
    1 => pieces[at] = strays[rng.below(strays.size)]
    2 => pieces[at] = pieces[other]
    else => pieces.swap(at, other)
  }
}

test "misplaced words and lines are refused, or mean what they say" (seed: u64) {
  var rng = random.new(seed)
  separator = if rng.chance(0.8) { " " } else { "\n" }
  var pieces = sample.split_text(separator).map(piece => copy piece)
  for _ in 0..rng.between(1, 3) { damage(edit rng, edit pieces) }
  _ = expect_same_reading(pieces.join(separator))
}
