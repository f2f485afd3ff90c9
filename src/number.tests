fn read(written: Str) -> Number { parse(written) else panic("not a number") }

test "a number has one shortest form" {
  expect read("007.500").text == "7.5" and read("007.500") == read("7.5")
  expect read("-0.0").text == "0" and read("-0.0") == read("0")
  expect read("-0.050").text == "-0.05"
  expect read("100").text == "100"
  expect read("3.000").is_whole() and not read("3.001").is_whole()
}

test "anything but a plain decimal is refused" {
  expect parse(each("", "-", "--1", "+1", ".5", "5.", "1.2.3", "1e3", "1 ", "é")) is none
}

test "numbers that a float can't tell apart keep their order" {
  expect read("18446744073709551614") < read("18446744073709551615")
  expect read("0.1") < read("0.10000000000000000000000000000000000000001")
  expect read("-1{"0".repeat(400)}") < read("-{"9".repeat(400)}")
}

fn from_hundredths(count: Int) -> Number {
  sign = if count < 0 { "-" } else { "" }
  read("{sign}{count.abs() / 100}.{(count.abs() % 100).zero_pad(2)}")
}

test "every small number is below the next" {
  for count in -12_000..12_000 { expect from_hundredths(count) < from_hundredths(count + 1) }
}

test "numbers are ordered as integers are" (a: i32, b: i32) {
  expect (from_hundredths(a) < from_hundredths(b)) == (a < b)
  expect (from_hundredths(a) == from_hundredths(b)) == (a == b)
}
