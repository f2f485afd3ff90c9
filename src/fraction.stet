// Exact fractions, which are what claims mean by a number. This is only for claims, and it shares
// nothing with the way that the checker stores and compares its limits.

pub spec data Fraction { top: Int, bottom: Int = 1 } where bottom > 0

pub spec fn Fraction.is_below(self, other: Fraction) -> Bool {
  @top * other.bottom < other.top * @bottom
}

pub spec fn Fraction.equals(self, other: Fraction) -> Bool {
  not @is_below(other) and not other.is_below(self)
}

pub spec fn Fraction.is_whole(self) -> Bool { @top % @bottom == 0 }

// What a decimal such as -01.50 stands for: its digits, over a power of ten.
pub spec fn of_decimal(written: [u8]) -> Fraction {
  is_negative = written.size > 0 and written[0] == '-'
  (whole, after_point) = (if is_negative { written[1..] } else { written }).cut('.')
  places = after_point else []
  size = value_of_digits(whole + places, 10)
  Fraction { top: if is_negative { -size } else { size }, bottom: Int(10).power(places.size) }
}

// Wherever a third number lies, it's above the lower of two, or below the higher.
pub proof fn lies_somewhere(low: Fraction, high: Fraction, third: Fraction) {
  claim if low.is_below(high) { low.is_below(third) or third.is_below(high) }
}

pub proof fn equal_to_whole_is_whole(whole: Fraction, other: Fraction) {
  require whole.is_whole(), whole.equals(other)
  claim other.is_whole()

  count = whole.top / whole.bottom
  prove whole.top == count * whole.bottom
}
