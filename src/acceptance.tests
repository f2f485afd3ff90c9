import ./resolve

test "only spaces, tabs, CR before LF and a first byte-order mark are dropped from a line" {
  contents = "\u{feff} a\t\r\n\n \t# note\nb # c\n\u{c}d\u{a0}\n\u{feff}e\nf\r\r\ng\rh\ni\r"
  expect read(contents).map(line => (line.number, copy line.text)) == [
    (1, "a"),
    (4, "b # c"),
    (5, "\u{c}d\u{a0}"),
    (6, "\u{feff}e"),
    (7, "f\r"),
    (8, "g\rh"),
    (9, "i\r"),
  ]
}

// These look like parts of a line, or like what's dropped from one.
const awkward_names: List<Text> = [
  "",
  " ",
  "a ",
  "#",
  "a.b",
  ": text",
  "only in a: ",
  ", now type T",
  " (request): ",
  "[]",
  "<a>",
  "\u{a0}",
  "é",
]

fn named_everywhere(name: Str, leaf: Str) -> Description {
  member = "\"{name}\": {leaf}"
  resolve.read("""
    type T = \{ {member}, other: choice \{ {member} } }
    operation "{name}" \{ request: T, response: \{ {member} } }
    """)
}

fn expect_own_lines(name: Str) {
  published = named_everywhere(name, "text")
  proposed = named_everywhere(name, "boolean")
  saved = changes.list(verdict.check(published, proposed, 1), Wording(published, proposed))
  for file in [saved, saved.replace("\ntype", "\nonly in {report.spelled(name)}: type")] {
    lines = read(file)
    expect lines.size == 3
    expect check(published, proposed, 1, lines) == Outcome { left: Map(), accepted_count: 1 }
    for omitted in lines {
      outcome = check(published, proposed, 1, lines.filter(line => line != omitted))
      expect outcome.left[name].changes(name).size == 1
    }
  }
}

test "a saved line accepts just its own change, even with an awkward name" {
  expect_own_lines(each(awkward_names))
}

test "a saved line accepts just its own change, with any name that can be written" (name: Text) {
  is_writable = name.chars.all(c => c is not '"' | '\n' | '\u{2028}' | '\u{2029}')
    and not name.chars.any(c => c.is_unsafe_to_print())
  if is_writable and name != "other" { expect_own_lines(name) }
}
