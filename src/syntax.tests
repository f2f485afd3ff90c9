import unicode

fn type_of(text: Str) -> Type { parse("type T = {text}").definitions[0].body }

fn error_in(text: Str) -> Text {
  _ = parse(text) catch e {
    return match e {
      scan.ParseError(error) => "{error.line}:{error.column}: {error.message}"
      TooDeep(_) => "too deep"
    }
  }

  "no error"
}

test "a description has types and operations, with comments anywhere" {
  document = parse("""
    # Orders
    type Line = \{ sku: text, "gift wrap"?: boolean }  # One product.
    operation "POST /orders" \{
      response: choice \{ refused, placed: integer, }
      request: list(1..50) of Line
    }
    """)
  [Definition { body: :record([sku, wrap]), .. }] = document.definitions else panic("one record")
  expect sku.name.text == "sku" and not sku.is_optional
  expect wrap.name.text == "gift wrap" and wrap.is_optional and wrap.holds == :simple(:boolean)

  [operation] = document.operations else panic("one operation")
  expect operation.name.text == "POST /orders"
  expect operation.request is :list(Limits { low: some(1), high: some(50) }, :named(_))
  expect operation.response is :choice([refused, _]) and refused.holds == :simple(:nothing)
}

test "either limit may be left out" {
  expect type_of("integer") == :simple(:integer(Limits {}))
  expect type_of("integer(-5..)") == :simple(:integer(Limits { low: number.parse("-5") }))
  expect type_of("number( .. 2.5 )") == :simple(:number(Limits { high: number.parse("2.5") }))
  expect type_of("number(0.5..0.5)")
    == :simple(:number(Limits { low: number.parse("0.5"), high: number.parse("0.5") }))
  expect type_of(each("text", "text(..)", "text(0..)")) == :simple(:text(Limits { low: 0 }))
}

test "CR LF is accepted" {
  expect parse("type A = text\r\n# B\r\ntype C = A\r\n").definitions.size == 2
}

test "a lone CR is refused, so that a comment can't hide the lines after it" {
  expect error_in("type A = text\r\n# B\rtype B = text\r\n")
    == "2:4: a line has to end with LF or CR LF"
  expect error_in("type A = text\r") == "1:14: a line has to end with LF or CR LF"
}

// Returns how many types are declared, or none if the text is refused.
fn type_count(text: Str) -> Size? {
  document = parse(text) catch _ { return none }
  document.definitions.size
}

// Unicode's line breaks are all of its white space, apart from spaces and the tab.
test "a comment never runs past the end of a line, and may hold any other character" {
  set_time_limit(120s)
  var misread = List<Text>()
  for code in 0..=0x10ffff {
    c = Char.of(u32(code)) else continue
    is_white_space = unicode.trim("{c}").is_empty()
    ends_line = is_white_space and c != '\t' and unicode.category(c) is not :space_separator
    expected: Size? = if c == '\n' { 1 } else if ends_line { none } else { 0 }
    if type_count("# a{c}type A = text") != expected { misread.push(code.hex(4)) }
  }

  expect misread == []
}

test "a mistake is reported with its position" {
  expect error_in("record A") == "1:1: expected `type` or `operation`"
  expect error_in("type A =\ntype B = text") == "2:1: expected a type"
  expect error_in("type text = boolean") == "1:6: `text` is a reserved word"
  expect error_in("type A = list text") == "1:15: expected `of`"
  expect error_in(`type A = { a text }`) == "1:14: expected `:` and the field's type"
  expect error_in(`type A = { a: text`) == "1:19: expected a field's name or `}`"
  expect error_in(`type A = choice {}`) == "1:10: a choice needs at least one case"
  expect error_in(`type A = choice { a?: text }`) == "1:20: expected a case's name or `}`"
  expect error_in("type A = \{ \"a\u{1b}[0m\": text }") == "1:14: expected a closing quote"
  expect error_in(`operation a { request?: {} }`) == "1:15: expected `request:` or `response:`"
  expect error_in(`operation a { reply: {} }`) == "1:15: expected `request:` or `response:`"
  expect error_in(`operation a { request: {} }`)
    == `1:11: an operation needs a request and a response: write {} for an empty one`
  expect error_in("type A = {"list of ".repeat(5000)}text") == "too deep"
}

test "two cases need a comma just when the first holds nothing, and they share a line" {
  first = each("a", `"a b"`, `"a:#"`, "a: text", `a: choice { z }`, "a\n: B")
  gap = each(" ", "\t", "\u{c}", ",", " , ", "\n", "\r\n", " # c, d\n", "\n, ")
  second = each("c", "C", "9", "-c", `"é"`, `""`, "c: text", "c\n: text", "list")
  before = "type A = choice \{{each("", "y, ", "y\n", "y: text ")}{first}{gap}"
  holds_nothing = not first.contains(": ")
  if first.has('#') and gap == "\u{c}" {
    expect error_in("{before}{second}}").ends_with("a line has to end with LF or CR LF")
  } else if holds_nothing and not gap.has(',') and not gap.has('\n') {
    lines = before.lines()
    position = "{lines.size}:{lines[lines.size - 1].size + 1}"
    expect error_in("{before}{second}}") == "{position}: expected a colon or a comma"
  } else {
    expect error_in("{before}{second}}") == "no error"
  }
}

// People put all sorts of characters in names, and may not know that those need quotes.
test "whatever an unquoted case's name goes on with, the cases after it aren't lost" {
  before = each("", "a, ", "a: text ", "a\n")
  after = each("", "2", ": text", "2: text")
  var lost = List<Text>()
  for code in 0..0x180 {
    c = Char.of(u32(code)) else panic("it's below the surrogates")
    cases = "{before}C{c}{after}, last"
    document = parse("type T = choice \{\n{cases}\n}") catch _ { continue }
    :choice(members) = document.definitions[0].body else panic("it's a choice")
    if not members.any(member => member.name.text == "last") { lost.push(cases) }
  }

  expect lost == []
}

test "limits have to make sense" {
  expect error_in("type A = integer(2..1)") == "1:18: the low limit is above the high one"
  expect error_in("type A = integer(0.5..)") == "1:18: expected a whole number"
  expect error_in("type A = number(1e3..)") == "1:17: expected a number"
  expect error_in("type A = number(1...5)") == "1:20: expected a number"
  expect error_in("type A = text({each("-1", "1.5", "9223372036854775808")}..)")
    == "1:15: expected a length from 0 to 9223372036854775807"
}

test "a name can't be declared twice" {
  expect error_in("type A = text type A = text") == "1:20: the type `A` is declared twice"
  expect error_in(`type A = { a: text, "a"?: text }`) == "1:21: the field `a` is declared twice"
  expect error_in(`type A = choice { a, a }`) == "1:22: the case `a` is declared twice"
  expect error_in("operation a \{ request: \{}, response: \{} }\n".repeat(2))
    == "2:11: the operation `a` is declared twice"
}
