part of arithmetic

spec fn are_operands(unit: Arithmetic, large: Float, small: Float) -> Bool {
  large != zero
    and is_normal(large, unit.base, unit.digits)
    and small != zero
    and is_normal(small, unit.base, unit.digits)
    and large.exponent >= small.exponent
}

spec fn widened_by_guard(unit: Arithmetic, number: Float) -> Int {
  number.significand * unit.base.radix.power(unit.guard.count)
}

spec fn full_shift(unit: Arithmetic, large: Float, small: Float) -> Int {
  claim result >= 1

  unit.base.radix.power(large.exponent - small.exponent)
}

// Shifting as far as the register's end does what the whole shift would.
proof fn shift_may_stop_short(unit: Arithmetic, large: Float, small: Float, aligned: Int) {
  spec gap = large.exponent - small.exponent
  spec short = unit.base.radix.power(min(gap, unit.digits + unit.guard.count))
  spec widened = widened_by_guard(unit, small)

  require are_operands(unit, large, small), aligned == widened / short

  claim aligned == widened / full_shift(unit, large, small)
  claim aligned * short == aligned * full_shift(unit, large, small)

  if gap > unit.digits + unit.guard.count {
    power_of_sum(unit.base.radix, unit.digits, unit.guard.count)
    power_grows_with_exponent(unit.base.radix, unit.digits + unit.guard.count, gap)
    prove widened.abs() < short <= full_shift(unit, large, small)
  }
}

proof fn fixed_guard_sum(
  unit: Arithmetic,
  large: Float,
  small: Float,
  aligned: Int,
  total: Unrounded,
) {
  spec shift = full_shift(unit, large, small)
  spec whole = widened_by_guard(unit, large) + aligned

  require aligned == widened_by_guard(unit, small) / shift
  require total.digits == whole.abs(), total.is_negative == (whole < 0), not total.has_tail
  require total.exponent == large.exponent - unit.guard.count

  claim if unit.guard is not :exact or aligned * shift == widened_by_guard(unit, small) {
    is_aligned_sum(total, unit, large, small)
  }
}

proof fn sticky_sum(unit: Arithmetic, large: Float, small: Float, aligned: Int, sticky: Unrounded) {
  spec shift = full_shift(unit, large, small)
  spec whole = widened_by_guard(unit, large) + aligned
  spec lost = widened_by_guard(unit, small) - aligned * shift

  require are_operands(unit, large, small), unit.guard is :exact
  require aligned == widened_by_guard(unit, small) / shift, lost != 0
  require sticky.digits == whole.abs() - if (small.significand < 0) == (whole < 0) { 0 } else { 1 }
  require sticky.is_negative == (whole < 0), sticky.has_tail, sticky.exponent == large.exponent - 2

  claim is_aligned_sum(sticky, unit, large, small)
    and sticky.digits >= unit.base.radix.power(unit.digits)

  little_cancels(
    unit.base.radix,
    unit.digits,
    large.exponent - small.exponent,
    large.significand,
    small.significand,
    aligned,
  )
  prove (large.significand * shift + small.significand) * unit.base.radix.power(2)
    == whole * shift + lost
  prove is_fraction(sticky, whole * shift + lost, shift, large.exponent - 2)
}

// Digits are only lost past two guard digits if the operands are so far apart that at most one of
// the larger one's digits cancels.
proof fn little_cancels(radix: Int, digits: Int, gap: Int, large: Int, small: Int, aligned: Int) {
  require radix >= 2, digits >= 1, gap >= 0
  require radix.power(digits - 1) <= large.abs(), small.abs() < radix.power(digits)
  require aligned == small * radix.power(2) / radix.power(gap)
  require aligned * radix.power(gap) != small * radix.power(2)

  claim (large * radix.power(2) + aligned).abs() > radix.power(digits)

  if gap <= 2 {
    power_of_sum(radix, 2 - gap, gap)
    prove false
  }

  power_grows_with_exponent(radix, 2, gap)
  prove radix.power(digits) == radix * radix.power(digits - 1)
  prove aligned.abs() * radix.power(gap) <= small.abs() * radix.power(2)
  prove aligned.abs() <= small.abs()
}

proof fn long_quotient(radix: Int, digits: Int, left: Int, right: Int) {
  spec dividend = left * radix.power(digits + 1)
  spec whole = dividend / right

  require radix >= 2, digits >= 1, 0 < right.abs() < radix.power(digits)
  require left == 0 or radix.power(digits - 1) <= left.abs()

  claim left == 0
    or whole.abs() >= radix.power(digits) and (whole < 0) == (dividend * right.sign() < 0)
  claim whole.abs() * right.abs() <= dividend.abs() < (whole.abs() + 1) * right.abs()
  claim (whole * right == dividend) == (whole.abs() * right.abs() == dividend.abs())

  power_of_sum(radix, digits - 1, digits + 1)
  power_of_sum(radix, digits, digits)
}

// A fraction, and its digits with a half for its tail, are on the same side of any whole number.
proof fn compares_alike(number: Unrounded, numerator: Int, denominator: Int, whole: Int) {
  require is_fraction(number, numerator, denominator, number.exponent)

  claim (halves(number) < 2 * whole) == (numerator.abs() < whole * denominator)
  claim (halves(number) > 2 * whole) == (numerator.abs() > whole * denominator)
}

// A number is in range just if its first digit is.
proof fn range_goes_by_first_digit(unit: Arithmetic, number: Float) {
  spec places_below = unit.min_exponent - number.exponent

  require is_normal(number, unit.base, unit.digits)

  claim is_in_range(number, unit) == (number == zero or places_below < unit.digits)

  if places_below >= unit.digits {
    power_grows_with_exponent(unit.base.radix, unit.digits, places_below)
  } else if places_below > 0 {
    power_grows_with_exponent(unit.base.radix, places_below, unit.digits - 1)
  }
}
