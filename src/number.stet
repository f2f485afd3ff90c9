// Exact decimal numbers of any size. Limits are only ever compared, so there's no arithmetic, and
// two limits that a float would round to the same value stay apart.
part number_proofs

import ./fraction { Fraction }

// Numbers are ordered by their fields, first to last, and `parse` fills those in so that this is
// their numeric order.
pub type Number {
  // One more than the count of digits before the point, negated for a negative number.
  magnitude: Int,
  // The digits without the point. A negative number's are mirrored, to sort in reverse.
  digits: Text,
  // The shortest way to write the number, so that 1.50 and 01.5 are equal.
  pub readonly text: Text,
}
  claim any parts: Parts { stores(@magnitude, @digits, @text, parts) }

Number is Ordered

pub spec fn Number.value(self) -> Fraction {
  opaque
  fraction.of_decimal(@text)
}

pub proof fn order_is_numeric(a: Number, b: Number) {
  claim (a < b) == a.value().is_below(b.value())
  claim (a == b) == a.value().equals(b.value())

  // Unless they're equal, one of them is the lower.
  if a < b { lower_is_below(a, b) }
  if b < a { lower_is_below(b, a) }
}

// An optional minus sign and some digits, and then perhaps a point and some more.
pub spec fn is_decimal(written: [u8]) -> Bool {
  (before_point, after_point) = unsigned(written).cut('.')
  before_point.size > 0
    and are_digits(before_point)
    and (if after_point is some(places) { places.size > 0 and are_digits(places) })
}

spec fn unsigned(written: [u8]) -> [u8] {
  if written.size > 0 and written[0] == '-' { written[1..] } else { written }
}

spec fn are_digits(text: [u8]) -> Bool {
  every byte in text { '0' <= byte <= '9' }
}

// Reads a number such as 12, -0.5 or 1000.25.
pub fn parse(written: Str) -> Number? {
  claim (result is not none) == is_decimal(written)
  claim if result is some(number) { number.value().equals(fraction.of_decimal(written)) }

  (before_point, after_point) = written.trim_prefix("-").cut('.')
  if not is_digits(before_point) { return none }
  if after_point is some(rest) and not is_digits(rest) { return none }

  whole = before_point[before_point.skip(0, "0")..]
  places = without_trailing_zeros(after_point else "")
  digits = whole + places
  var text: Text = if whole.is_empty() { "0" } else { whole }
  if not places.is_empty() { text.add(".{places}") }

  spec parts = Parts {
    is_negative: written.starts_with("-") and not digits.is_empty(),
    whole: whole.bytes,
    places: places.bytes,
  }

  spec leading = before_point.bytes[..before_point.skip(0, "0")]
  spec trailing = (after_point else "").bytes[places.size..]
  proof parts_keep_value(written, parts, leading, trailing)
  prove if parts.is_negative {
    stores(-(whole.size + 1), mirror_of(digits) + ['~'], ['-'] + text, parts)
  } else {
    stores(whole.size + 1, digits, text, parts)
  }

  if written.starts_with("-") and not digits.is_empty() {
    return Number { magnitude: -(whole.size + 1), digits: mirrored(digits), text: "-{text}" }
  }

  Number { magnitude: whole.size + 1, digits, text }
}

pub fn Number.is_whole(self) -> Bool {
  claim result == @value().is_whole()

  prove every parts: Parts {
    if stores(@magnitude, @digits, @text, parts) { @text.has('.') != @value().is_whole() }
  } by {
    text_has_value(parts)
    whole_has_no_places(parts)
  }

  not @text.has('.')
}

fn is_digits(text: Str) -> Bool {
  not text.is_empty() and text.bytes.all(byte => byte.is_digit())
}

fn without_trailing_zeros(digits: Str) -> Str {
  last = digits.bytes.find_last_where(digit => digit != '0') else return ""
  digits[..last + 1]
}

// Swaps 0 with 9, 1 with 8 and so on. The final ~ sorts after any digit, which puts -1 above -1.5.
fn mirrored(digits: Str) -> Text {
  proved require are_digits(digits)
  claim result == mirror_of(digits) + ['~']

  var mirror = ""
  for digit in digits.bytes { mirror.add_int('9' - digit) }

  mirror + "~"
}
