// A software float. An operation fills a wide register, and `store` then rounds that and applies
// the rules for underflow and overflow.
part proofs/arithmetic

import ./digits { Base, Float, Rounding, Unrounded, halves, is_normal, is_rounding, zero }

// How many digits of the smaller operand the adder keeps, below the larger one's last digit.
pub table Guard | word: Str | count: Int {
  no_digits     | "0"       | 0
  one           | "1"       | 1
  two           | "2"       | 2
  three         | "3"       | 3
  // Two digits, and a note of whether any more were lost, round just as the exact sum would.
  exact         | "exact"   | 2
}

pub Guard is Shown, FromText {
  misfit = "must be 0, 1, 2, 3 or exact"
  fn text(self) -> Text { @word }
  fn read(text: Str) -> Guard? { Guard.all.first_where(guard => guard.word == text) }
}

// A product is rounded from its exact value, or else cut short by a multiplier with no guard digit.
pub type ProductRounding = from_exact(Rounding) | no_guard

pub ProductRounding is Shown, FromText {
  misfit = "must be no-guard, or one of the roundings that --rounding takes"

  fn text(self) -> Text {
    if self is :from_exact(rounding) { rounding.word } else { "no-guard" }
  }

  fn read(text: Str) -> ProductRounding? {
    if text == "no-guard" { return :no_guard }
    :from_exact(try Rounding.all.first_where(rounding => rounding.word == text))
  }
}

pub table Underflow | meaning: Str {
  flush             | "becomes 0"
  gradual           | "loses digits one by one"
  error             | "is an error"
}

// Every candidate holds the whole numbers up to this exactly, so questions are built from them.
pub const max_small_integer = 1000

// The product of two significands, with a digit to spare, has to fit in an i128.
const max_significand = 1 << 60

// This takes in the 11-bit exponents of binary machines, and the 1e-999 of decimal ones.
pub const lowest_min_exponent = -1100

pub type Digits = Int where 1 <= it <= 60
pub type MinExponent = Int where lowest_min_exponent <= it <= 0

pub fn is_precision(base: Base, count: Int) -> Bool {
  base.digit_count(max_small_integer - 1) <= count < base.digit_count(max_significand)
}

// The number significand * base^exponent. Every candidate holds one, so it takes less room than a
// Float.
pub data Threshold { significand: Significand, exponent: i32 }

type Significand = Int where 1 <= it < max_significand

pub data Arithmetic {
  base: Base,
  digits: Digits,
  guard: Guard,
  rounding: Rounding,  // This is for sums and differences.
  product_rounding: ProductRounding,
  quotient_rounding: Rounding,
  key_rounding: Rounding,
  underflow: Underflow,
  // The smallest number that has all its digits is base^min_exponent.
  min_exponent: MinExponent,
  // The smallest of its numbers that's too large, if any is.
  overflow: Threshold? = none,
}

pub fn Arithmetic.with_min_exponent(self, min_exponent: MinExponent) -> Arithmetic {
  Arithmetic { ..self, min_exponent }
}

pub type Operator = add | subtract | multiply | divide

// How the operator's result is rounded as it's stored.
pub fn Arithmetic.rounding_of(self, operator: Operator) -> Rounding {
  match operator {
    :add | :subtract => @rounding
    :multiply => if @product_rounding is :from_exact(rounding) { rounding } else { :chop }
    :divide => @quotient_rounding
  }
}

// Whether the number is numerator / denominator * base^exponent, cut off after a whole digit, with
// a tail just if something was cut off.
pub spec fn is_fraction(
  number: Unrounded,
  numerator: Int,
  denominator: Int,
  exponent: Int,
) -> Bool {
  number.exponent == exponent
    and (numerator == 0 or number.is_negative == (numerator < 0))
    and number.digits * denominator <= numerator.abs() < (number.digits + 1) * denominator
    and number.has_tail == (number.digits * denominator != numerator.abs())
}

// What an adder's description means.
pub spec fn is_sum(number: Unrounded, unit: Arithmetic, left: Float, right: Float) -> Bool {
  if left == zero {
    return is_fraction(number, right.significand, 1, right.exponent)
  }

  if right == zero {
    return is_fraction(number, left.significand, 1, left.exponent)
  }

  if left.exponent >= right.exponent {
    is_aligned_sum(number, unit, left, right)
  } else {
    is_aligned_sum(number, unit, right, left)
  }
}

pub spec fn is_aligned_sum(
  number: Unrounded,
  unit: Arithmetic,
  large: Float,
  small: Float,
) -> Bool {
  radix = unit.base.radix
  shift = radix.power(large.exponent - small.exponent)
  kept = match unit.guard {
    :no_digits => 0
    :one => 1
    :two => 2
    :three => 3
    :exact => {
      exact = large.significand * shift + small.significand
      return is_fraction(number, exact * radix.power(2), shift, large.exponent - 2)
    }
  }

  // The smaller operand is cut off toward zero, `kept` digits below the larger one's last.
  cut = small.significand * radix.power(kept) / shift
  is_fraction(number, large.significand * radix.power(kept) + cut, 1, large.exponent - kept)
}

// What a multiplier's description means.
pub spec fn is_product(number: Unrounded, unit: Arithmetic, left: Float, right: Float) -> Bool {
  exact = left.significand * right.significand
  exponent = left.exponent + right.exponent
  if unit.product_rounding is not :no_guard { return is_fraction(number, exact, 1, exponent) }

  // As 0.ddd times 0.ddd, it has twice the machine's places. The first half are kept, even if they
  // start with a zero.
  is_fraction(number, exact / unit.base.radix.power(unit.digits), 1, exponent + unit.digits)
}

pub spec fn is_quotient(number: Unrounded, unit: Arithmetic, left: Float, right: Float) -> Bool {
  extra = left.exponent - right.exponent - number.exponent
  numerator = left.significand * right.significand.sign() * unit.base.radix.power(extra)
  extra >= 0 and is_fraction(number, numerator, right.significand.abs(), number.exponent)
}

// A tail is below the first digit that rounding drops.
pub spec fn can_be_rounded(number: Unrounded, unit: Arithmetic) -> Bool {
  not number.has_tail or number.digits >= unit.base.radix.power(unit.digits)
}

// So rounding an exact sum or a quotient gives what rounding its true value would.
pub proof fn tail_rounds_alike(
  number: Unrounded,
  numerator: Int,
  denominator: Int,
  unit: Int,
  rounding: Rounding,
  units: Int,
) {
  require is_fraction(number, numerator, denominator, number.exponent), unit >= 2, unit % 2 == 0
  require is_rounding(halves(number), 2 * unit, number.is_negative, rounding, units)

  claim is_rounding(numerator.abs(), denominator * unit, number.is_negative, rounding, units)

  // Every rounding rule only compares the number with these five, which are all whole numbers.
  spec half = unit / 2
  compares_alike(number, numerator, denominator, units * unit - unit)
  compares_alike(number, numerator, denominator, units * unit - half)
  compares_alike(number, numerator, denominator, units * unit)
  compares_alike(number, numerator, denominator, units * unit + half)
  compares_alike(number, numerator, denominator, units * unit + unit)
}

// Returns none for a division by zero.
pub fn Arithmetic.operate(self, left: Float, operator: Operator, right: Float) -> Unrounded? {
  proved require is_normal(left, @base, @digits), is_normal(right, @base, @digits)

  claim (result is none) == (operator is :divide and right.significand == 0)
  claim if result is some(number) {
    can_be_rounded(number, self) and match operator {
      :add => is_sum(number, self, left, right)
      :subtract => is_sum(number, self, left, Float { ..right, significand: -right.significand })
      :multiply => is_product(number, self, left, right)
      :divide => is_quotient(number, self, left, right)
    }
  }

  match operator {
    :add => @sum(left, right)
    :subtract => @sum(left, right.negated())
    :multiply => @product(left, right)
    :divide => if right == zero { none } else { @quotient(left, right) }
  }
}

fn signed(number: i128, exponent: Int) -> Unrounded {
  Unrounded { is_negative: number < 0, digits: number.abs(), exponent }
}

fn Arithmetic.sum(self, left: Float, right: Float) -> Unrounded {
  proved require is_normal(left, @base, @digits), is_normal(right, @base, @digits)

  claim is_sum(result, self, left, right) and can_be_rounded(result, self)

  if left == zero { return signed(right.significand, right.exponent) }
  if right == zero { return signed(left.significand, left.exponent) }

  (large, small) = if left.exponent >= right.exponent { (left, right) } else { (right, left) }
  guard_unit = @base.power(@guard.count)

  // A shift past the end of the register loses everything, however long it is.
  shift_unit = @base.power(min(large.exponent - small.exponent, @digits + @guard.count))
  widened = small.significand * guard_unit
  aligned = widened / shift_unit
  total = signed(large.significand * guard_unit + aligned, large.exponent - @guard.count)
  proof shift_may_stop_short(self, large, small, aligned)
  proof fixed_guard_sum(self, large, small, aligned, total)
  if @guard is not :exact or aligned * shift_unit == widened { return total }

  // If the digits that were lost should have been subtracted, they borrow from the last one.
  borrow = if (small.significand < 0) == total.is_negative { 0 } else { 1 }
  sticky = Unrounded { ..total, digits: total.digits - borrow, has_tail: true }
  proof sticky_sum(self, large, small, aligned, sticky)
  sticky
}

fn Arithmetic.product(self, left: Float, right: Float) -> Unrounded {
  claim is_product(result, self, left, right) and not result.has_tail

  exact = left.significand * right.significand
  exponent = left.exponent + right.exponent
  match @product_rounding {
    :from_exact(_) => signed(exact, exponent)
    :no_guard => signed(exact / @base.power(@digits), exponent + @digits)
  }
}

// The quotient has at least one digit more than the arithmetic keeps.
fn Arithmetic.quotient(self, left: Float, right: Float) -> Unrounded {
  proved require is_normal(left, @base, @digits), is_normal(right, @base, @digits), right != zero

  claim is_quotient(result, self, left, right) and can_be_rounded(result, self)

  dividend = left.significand * @base.power(@digits + 1)
  whole = dividend / right.significand
  proof long_quotient(@base.radix, @digits, left.significand, right.significand)
  Unrounded {
    ..signed(whole, left.exponent - right.exponent - @digits - 1),
    has_tail: whole * right.significand != dividend,
  }
}

// A result, which is none for an error. It would be the same with any lower min_exponent, as far
// as `same_down_to`. That lets one calculation speak for hundreds of candidates.
pub data Outcome { value: Float?, same_down_to: MinExponent = lowest_min_exponent }

// Whether the number is zero, or at least base^min_exponent in magnitude.
spec fn is_in_range(number: Float, unit: Arithmetic) -> Bool {
  number == zero
    or number.exponent >= unit.min_exponent
    or number.significand.abs() >= unit.base.radix.power(unit.min_exponent - number.exponent)
}

// Whether the number is at least the threshold in magnitude.
pub spec fn is_too_large(number: Float, unit: Arithmetic) -> Bool {
  threshold = unit.overflow else return false
  place = min(number.exponent, threshold.exponent)
  Int(number.significand).abs() * unit.base.radix.power(number.exponent - place)
    >= threshold.significand * unit.base.radix.power(threshold.exponent - place)
}

// Whether the threshold, if there is one, has just as many digits as the machine.
pub spec fn has_normal_threshold(unit: Arithmetic) -> Bool {
  threshold = unit.overflow else return true
  unit.base.radix.power(unit.digits - 1)
    <= threshold.significand
    < unit.base.radix.power(unit.digits)
}

pub fn Arithmetic.store(self, number: Unrounded, rounding: Rounding) -> Outcome {
  claim result.same_down_to <= @min_exponent
  claim if result.value is some(value) { is_normal(value, @base, @digits) }
  claim if has_normal_threshold(self) and result.value is some(value) {
    not is_too_large(value, self)
  }

  // Overflow judges a number after it's rounded, and changes nothing else.
  spec unlimited = @store_without_limit(number, rounding).value
  claim if has_normal_threshold(self) {
    if unlimited is some(value) and is_too_large(value, self) {
      result.value is none
    } else {
      result.value == unlimited
    }
  }

  outcome = @store_without_limit(number, rounding)
  if outcome.value is some(value) and @overflows(value) {
    return Outcome { ..outcome, value: none }
  }

  outcome
}

// The threshold has as many digits as the number, so the exponents decide unless they're equal.
pub fn Arithmetic.overflows(self, number: Float) -> Bool {
  proved require is_normal(number, @base, @digits)

  claim if has_normal_threshold(self) { result == is_too_large(number, self) }

  threshold = @overflow else return false
  if number == zero { return false }
  if number.exponent != threshold.exponent { return number.exponent > threshold.exponent }
  number.significand.abs() >= threshold.significand
}

fn Arithmetic.store_without_limit(self, number: Unrounded, rounding: Rounding) -> Outcome {
  claim result.same_down_to <= @min_exponent
  claim if result.value is some(value) {
    is_normal(value, @base, @digits)
  } else {
    @underflow is :error
  }

  // A number that's in range is only rounded.
  claim if number.digits == 0 or number.leading_place(@base) >= @min_exponent {
    result.value == number.round_to(@base, @digits, rounding)
  }

  // `flush` and `error` judge a number after it's rounded, which may have brought it into range.
  spec once_rounded = number.round_to(@base, @digits, rounding)
  claim match @underflow {
    :flush => result.value == if is_in_range(once_rounded, self) { once_rounded } else { zero }
    :error => if is_in_range(once_rounded, self) {
      result.value == once_rounded
    } else {
      result.value is none
    }
    :gradual => true
  }

  if @underflow is :gradual { return @store_gradually(number, rounding) }

  rounded = number.round_to(@base, @digits, rounding)
  proof range_goes_by_first_digit(self, rounded)
  leading = rounded.exponent + @digits - 1
  if rounded == zero or leading >= @min_exponent { return Outcome { value: rounded } }

  Outcome {
    value: if @underflow is :flush { zero } else { none },
    same_down_to: max(leading + 1, lowest_min_exponent),
  }
}

// The exponent of the smallest number above zero.
pub fn Arithmetic.smallest_place(self) -> Int {
  if @underflow is :gradual { @min_exponent - @digits + 1 } else { @min_exponent }
}

fn Arithmetic.store_gradually(self, number: Unrounded, rounding: Rounding) -> Outcome {
  leading = number.leading_place(@base)
  place = @smallest_place()
  loses_nothing = number.digits == 0
    or leading >= @min_exponent
    or (not number.has_tail and leading >= place and number.trailing_place(@base) >= place)
  if loses_nothing {
    return Outcome { value: number.round_to(@base, @digits, rounding) }
  }

  // What's two places below the smallest number is less than half of it, and so rounds alike.
  rounded = number.round_at(@base, place, rounding)
  if rounded.digits == 0 and leading + 2 <= place {
    return Outcome { value: zero, same_down_to: max(leading + @digits + 1, lowest_min_exponent) }
  }

  Outcome { value: rounded.round_to(@base, @digits, :chop), same_down_to: @min_exponent }
}

// Candidates are eliminated a range at a time, so this is what keeps that from taking a wrong one.
pub proof fn same_down_to_is_true(
  unit: Arithmetic,
  number: Unrounded,
  rounding: Rounding,
  lower: MinExponent,
) {
  require unit.store(number, rounding).same_down_to <= lower <= unit.min_exponent

  claim unit.with_min_exponent(lower).store(number, rounding).value
    == unit.store(number, rounding).value
}
