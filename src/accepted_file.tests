test "only spaces, tabs, CR before LF and a first byte-order mark are dropped from a line" {
  contents = "\u{feff} a\t\r\n\n \t# note\nb # c\n\u{c}d\u{a0}\n\u{feff}e\nf\r\r\ng\rh\ni\r"
  expect read(contents).map(line => (line.number, copy line.text)) == [
    (1, "a"),
    (4, "b # c"),
    (5, "\u{c}d\u{a0}"),
    (6, "\u{feff}e"),
    (7, "f\r"),
    (8, "g\rh"),
    (9, "i\r"),
  ]
}
