// Why a Number's fields sort in numeric order. More digits before the point make a larger size, and
// with as many, sizes compare as their digits do in a dictionary.
part of number

// A number's digits, without the zeros that don't matter.
spec data Parts { is_negative: Bool, whole: List<u8>, places: List<u8> }

spec fn Parts.are_trimmed(self) -> Bool {
  are_digits(@whole)
    and are_digits(@places)
    and (@whole.size == 0 or @whole[0] != '0')
    and (@places.size == 0 or @places[@places.size - 1] != '0')
    and (not @is_negative or @whole.size + @places.size > 0)
}

spec fn Parts.before_point(self) -> [u8] {
  if @whole.size == 0 { ['0'] } else { @whole }
}

spec fn Parts.unsigned(self) -> [u8] {
  if @places.size == 0 { @before_point() } else { @before_point() + ['.'] + @places }
}

spec fn Parts.text(self) -> [u8] {
  if @is_negative { ['-'] + @unsigned() } else { @unsigned() }
}

spec fn Parts.size(self) -> Fraction {
  Fraction { top: amount(@whole + @places), bottom: ten_to(@places.size) }
}

spec fn Parts.value(self) -> Fraction {
  if @is_negative { Fraction { top: -@size().top, bottom: @size().bottom } } else { @size() }
}

spec fn stores(magnitude: Int, digits: [u8], text: [u8], parts: Parts) -> Bool {
  parts.are_trimmed()
    and text == parts.text()
    and if parts.is_negative {
      magnitude == -(parts.whole.size + 1)
        and digits == mirror_of(parts.whole + parts.places) + ['~']
    } else {
      magnitude == parts.whole.size + 1 and digits == parts.whole + parts.places
    }
}

spec fn mirror_of(digits: [u8]) -> [u8] { digits.map(digit => mirror_digit(digit)) }

spec fn mirror_digit(digit: u8) -> u8 {
  if '0' <= digit <= '9' { u8(105 - digit) } else { digit }
}

spec fn amount(digits: [u8]) -> Int { value_of_digits(digits, 10) }

spec fn ten_to(count: Int) -> Int { Int(10).power(count) }

// ## What digits add up to

proof fn amount_of_joined(front: [u8], back: [u8]) {
  claim amount(front + back) == amount(front) * ten_to(back.size) + amount(back)
  decreases back.size

  if back.size > 0 {
    rest = back[..back.size - 1]
    amount_of_joined(front, rest)
  }
}

proof fn amount_is_bounded(digits: [u8]) {
  require are_digits(digits)
  claim amount(digits) < ten_to(digits.size)
  decreases digits.size

  if digits.size > 0 { amount_is_bounded(digits[..digits.size - 1]) }
}

proof fn zeros_are_nothing(zeros: [u8]) {
  require every digit in zeros { digit == '0' }
  claim amount(zeros) == 0
  decreases zeros.size

  if zeros.size > 0 { zeros_are_nothing(zeros[..zeros.size - 1]) }
}

proof fn amount_by_first_digit(digits: [u8]) {
  require are_digits(digits), digits.size > 0
  claim amount(digits) == (digits[0] - 48) * ten_to(digits.size - 1) + amount(digits[1..])
  claim amount(digits[1..]) < ten_to(digits.size - 1)
}

// ## Reading

proof fn trimming_keeps_value(parts: Parts, leading: [u8], trailing: [u8]) {
  require every digit in leading { digit == '0' }, every digit in trailing { digit == '0' }
  claim amount((leading + parts.whole) + (parts.places + trailing))
    == parts.size().top * ten_to(trailing.size)
  claim ten_to(parts.places.size + trailing.size) == parts.size().bottom * ten_to(trailing.size)

  digits = parts.whole + parts.places
  zeros_are_nothing(trailing)
  amount_of_joined(leading, digits)
  power_of_sum(10, parts.places.size, trailing.size)
}

proof fn text_has_value(parts: Parts) {
  require parts.are_trimmed()
  claim fraction.of_decimal(parts.text()) == parts.value()
  claim parts.text().has('.') == (parts.places.size > 0)

  amount_of_joined(['0'], parts.places)
}

proof fn parts_keep_value(written: [u8], parts: Parts, leading: [u8], trailing: [u8]) {
  require parts.are_trimmed()
  require every digit in leading { digit == '0' }, every digit in trailing { digit == '0' }
  require unsigned(written).cut('.').0 == leading + parts.whole
  require (unsigned(written).cut('.').1 else []) == parts.places + trailing
  require parts.is_negative
    == (written.size > 0 and written[0] == '-' and parts.whole.size + parts.places.size > 0)
  claim fraction.of_decimal(parts.text()).equals(fraction.of_decimal(written))

  text_has_value(parts)
  trimming_keeps_value(parts, leading, trailing)
  prove fraction.of_decimal(written).top == parts.value().top * ten_to(trailing.size)
}

// ## Whole numbers

proof fn whole_has_no_places(parts: Parts) {
  require parts.are_trimmed()
  claim parts.value().is_whole() == (parts.places.size == 0)
}

// ## Order

// Compares two runs of digits as if each came after a point.
proof fn digits_sort_by_value(low: [u8], high: [u8]) {
  require are_digits(low), are_digits(high), low.less(high)
  require high.size <= low.size or high[high.size - 1] != '0'
  claim amount(low) * ten_to(high.size) < amount(high) * ten_to(low.size)
  decreases low.size

  if low.size == 0 {
    prove amount(high) > 0
  } else {
    amount_by_first_digit(low)
    amount_by_first_digit(high)
    low_unit = ten_to(low.size - 1)
    high_unit = ten_to(high.size - 1)
    prove ten_to(low.size) == 10 * low_unit and ten_to(high.size) == 10 * high_unit
    if low[0] == high[0] {
      digits_sort_by_value(low[1..], high[1..])
    } else {
      scaling_keeps_order(amount(low[1..]), low_unit, high_unit)
      scaling_keeps_order(Int(low[0]), Int(high[0]), low_unit * high_unit)
      scaling_keeps_order(0, amount(high[1..]), low_unit)
    }

    prove amount(low) * high_unit < amount(high) * low_unit
  }
}

proof fn mirrors_sort_in_reverse(first: [u8], second: [u8]) {
  require are_digits(first), are_digits(second)
  claim (mirror_of(first) + ['~']).less(mirror_of(second) + ['~']) == second.less(first)
  decreases first.size

  if first.size > 0 and second.size > 0 { mirrors_sort_in_reverse(first[1..], second[1..]) }
}

proof fn shorter_is_smaller(small: Parts, large: Parts) {
  require small.are_trimmed(), large.are_trimmed(), small.whole.size < large.whole.size
  claim small.size().is_below(large.size())

  // This power of ten lies between them.
  between = ten_to(large.whole.size - 1)
  amount_is_bounded(small.whole + small.places)
  power_grows_with_exponent(
    10,
    small.whole.size + small.places.size,
    large.whole.size - 1 + small.places.size,
  )
  power_of_sum(10, large.whole.size - 1, small.places.size)
  digits = large.whole + large.places
  amount_by_first_digit(digits)
  power_of_sum(10, large.whole.size - 1, large.places.size)
  fraction.lies_somewhere(small.size(), Fraction { top: between }, large.size())
}

proof fn earlier_is_smaller(small: Parts, large: Parts) {
  require small.are_trimmed(), large.are_trimmed(), small.whole.size == large.whole.size
  require (small.whole + small.places).less(large.whole + large.places)
  claim small.size().is_below(large.size())

  digits_sort_by_value(small.whole + small.places, large.whole + large.places)
  power_of_sum(10, small.whole.size, small.places.size)
  power_of_sum(10, small.whole.size, large.places.size)
  scaling_keeps_order(
    small.size().top * large.size().bottom,
    large.size().top * small.size().bottom,
    ten_to(small.whole.size),
  )
}

proof fn negative_is_smaller(negative: Parts, other: Parts) {
  require negative.are_trimmed(), negative.is_negative, not other.is_negative
  claim negative.value().is_below(other.value())

  zero = Parts { is_negative: false, whole: [], places: [] }

  // Its size is above zero's, by its digits before the point or else by those after it.
  if negative.whole.size > 0 {
    shorter_is_smaller(zero, negative)
  } else {
    earlier_is_smaller(zero, negative)
  }
}

proof fn parts_sort_by_value(low: Number, high: Number, low_parts: Parts, high_parts: Parts) {
  require stores(low.magnitude, low.digits, low.text, low_parts)
  require stores(high.magnitude, high.digits, high.text, high_parts)
  require low < high
  claim low_parts.value().is_below(high_parts.value())

  low_digits = low_parts.whole + low_parts.places
  high_digits = high_parts.whole + high_parts.places
  if low.magnitude == high.magnitude and low_digits == high_digits {
    // Then their texts are the same too, so this can't happen.
    prove low_parts == high_parts
  } else if not low_parts.is_negative {
    if low.magnitude < high.magnitude {
      shorter_is_smaller(low_parts, high_parts)
    } else {
      earlier_is_smaller(low_parts, high_parts)
    }
  } else if not high_parts.is_negative {
    negative_is_smaller(low_parts, high_parts)
  } else if low.magnitude < high.magnitude {
    shorter_is_smaller(high_parts, low_parts)
  } else {
    mirrors_sort_in_reverse(high_digits, low_digits)

    // Of two negative numbers, the higher has the smaller size.
    earlier_is_smaller(high_parts, low_parts)
  }
}

proof fn lower_is_below(low: Number, high: Number) {
  require low < high
  claim low.value().is_below(high.value())

  prove every low_parts: Parts {
    every high_parts: Parts {
      if stores(low.magnitude, low.digits, low.text, low_parts)
          and stores(high.magnitude, high.digits, high.text, high_parts) {
        low.value().is_below(high.value())
      }
    }
  } by {
    text_has_value(low_parts)
    text_has_value(high_parts)
    parts_sort_by_value(low, high, low_parts, high_parts)
  }
}
