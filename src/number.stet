// Exact decimal numbers of any size. Limits are only ever compared, so there's no arithmetic, and
// two limits that a float would round to the same value stay apart.

// Numbers are ordered by their fields, first to last, and `parse` fills those in so that this is
// their numeric order.
pub type Number {
  // One more than the count of digits before the point, negated for a negative number.
  magnitude: Int,
  // The digits without the point. A negative number's are mirrored, to sort in reverse.
  digits: Text,
  // The shortest way to write the number, so that 1.50 and 01.5 are equal.
  pub readonly text: Text,
}

Number is Ordered

// Reads a number such as 12, -0.5 or 1000.25.
pub fn parse(written: Str) -> Number? {
  (before_point, after_point) = written.trim_prefix("-").cut('.')
  if not is_digits(before_point) { return none }
  if after_point is some(places) and not is_digits(places) { return none }

  whole = before_point[before_point.skip(0, "0")..]
  fraction = without_trailing_zeros(after_point else "")
  digits = whole + fraction
  var text: Text = if whole.is_empty() { "0" } else { whole }
  if not fraction.is_empty() { text.add(".{fraction}") }

  if written.starts_with("-") and not digits.is_empty() {
    return Number { magnitude: -(whole.size + 1), digits: mirrored(digits), text: "-{text}" }
  }

  Number { magnitude: whole.size + 1, digits, text }
}

pub fn Number.is_whole(self) -> Bool { not @text.has('.') }

fn is_digits(text: Str) -> Bool {
  not text.is_empty() and text.bytes.all(byte => byte.is_digit())
}

fn without_trailing_zeros(digits: Str) -> Str {
  last = digits.bytes.find_last_where(digit => digit != '0') else return ""
  digits[..last + 1]
}

// Swaps 0 with 9, 1 with 8 and so on. The final ~ sorts after any digit, which puts -1 above -1.5.
fn mirrored(digits: Str) -> Text {
  var mirror = ""
  for digit in digits.bytes { mirror.add_int('9' - digit) }
  mirror + "~"
}
