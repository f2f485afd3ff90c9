// The lowest and highest values that something may have: a number, or the length of a text or list.

// Both ends are included. An end that's none has no limit.
pub data Limits<T> { low: T? = none, high: T? = none }

pub spec fn Limits.are_in_order<T: Ordered>(self) -> Bool {
  if @low is some(low) and @high is some(high) { low <= high }
}

pub spec fn Limits.are_within<T: Ordered>(self, other: Limits<T>) -> Bool {
  (if other.low is some(limit) { @low is some(low) and limit <= low })
    and (if other.high is some(limit) { @high is some(high) and high <= limit })
}

// Returns the low end of `other`, if these limits allow anything below it.
pub fn Limits.passed_low<T: Ordered + Copy>(self, other: Limits<T>) -> T? {
  limit = try other.low
  if @low is some(low) and limit <= low { none } else { limit }
}

// Returns the high end of `other`, if these limits allow anything above it.
pub fn Limits.passed_high<T: Ordered + Copy>(self, other: Limits<T>) -> T? {
  limit = try other.high
  if @high is some(high) and high <= limit { none } else { limit }
}

test "a limit is passed by a looser one or by none, and not by an equal one" {
  one_to_five = Limits<Int> { low: 1, high: 5 }
  expect one_to_five.passed_low(one_to_five) is none
  expect one_to_five.passed_high(one_to_five) is none
  expect Limits<Int> { low: 0, high: 6 }.passed_low(one_to_five) == 1
  expect Limits<Int> { low: 0, high: 6 }.passed_high(one_to_five) == 5
  expect Limits<Int> {}.passed_low(one_to_five) == 1
  expect Limits<Int> {}.passed_high(one_to_five) == 5
  expect one_to_five.passed_low(Limits<Int> {}) is none
  expect one_to_five.passed_high(Limits<Int> {}) is none
}
