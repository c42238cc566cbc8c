// Whole numbers as digits in a base, and the ways to drop the last few of them.
part proofs/digits

// Every radix is 2^twos * 5^fives. They're all even, so half of a unit is a whole digit.
pub table Base | radix: Int | twos: Int | fives: Int {
  binary       | 2          | 1         | 0
  quaternary   | 4          | 2         | 0
  octal        | 8          | 3         | 0
  decimal      | 10         | 1         | 1
  hexadecimal  | 16         | 4         | 0
  centesimal   | 100        | 2         | 2
}

pub Base is Shown, FromText {
  misfit = "must be 2, 4, 8, 10, 16 or 100"
  fn text(self) -> Text { "{@radix}" }
  fn read(text: Str) -> Base? { Base.all.first_where(base => base.text() == text) }
}

// Whether it's a power of 10. The others are powers of 2.
pub fn Base.is_decimal(self) -> Bool { @fives > 0 }

// For each base, all of its powers that fit in an i128.
const powers: List<List<i128>> = Base.all.map(base => powers_of(base.radix))

pub fn powers_of(radix: Int) -> List<i128> {
  var found = List<i128>(), power = i128(1)
  loop {
    found.push(power)
    power = power.checked_mul(radix) else return found
  }
}

pub fn Base.power(self, exponent: Int) -> i128 {
  claim exponent >= 0 and result == @radix.power(exponent)

  proof table_has_power(self, exponent)
  powers[Int(self)][exponent]
}

// Zero has no digits.
pub fn Base.digit_count(self, number: i128) -> Int {
  claim result >= 0 and number < @radix.power(result)
  claim result == 0 or @radix.power(result - 1) <= number

  count = powers[Int(self)].partition_point(power => power <= number)
  proof table_has_power(self, count - 1)
  proof table_is_full(self)
  count
}

pub table Rounding | word: Str      | meaning: Str {
  chop             | "chop"         | "toward zero"
  half_up          | "half-up"      | "to nearest, with ties away from zero"
  half_even        | "half-even"    | "to nearest, with ties to an even digit"
  floor            | "floor"        | "toward minus infinity"
  ceiling          | "ceiling"      | "toward plus infinity"
  to_odd           | "to-odd"       | "to the neighbor whose last digit is odd"
  half_down        | "half-down"    | "to nearest, with ties toward zero"
  half_ceiling     | "half-ceiling" | "to nearest, with ties toward plus infinity"
}

// The number digits * base^exponent, with a sign. If it has a tail, its true magnitude is larger
// than that, by less than one in the last digit.
pub data Unrounded { is_negative: Bool, digits: i128, exponent: Int, has_tail: Bool = false }
  where digits >= 0

// The number significand * base^exponent.
pub data Float { significand: i128, exponent: Int }

pub const zero = Float { significand: 0, exponent: 0 }

pub fn Float.negated(self) -> Float { Float { significand: -@significand, exponent: @exponent } }

// Whether the number is `zero`, or has exactly `count` digits.
pub spec fn is_normal(number: Float, base: Base, count: Int) -> Bool {
  number == zero
    or base.radix.power(count - 1) <= number.significand.abs() < base.radix.power(count)
}

// What each rounding means: whether it takes magnitude / unit to the whole number `units`.
pub spec fn is_rounding(
  magnitude: Int,
  unit: Int,
  is_negative: Bool,
  rounding: Rounding,
  units: Int,
) -> Bool {
  error = units * unit - magnitude

  // The result is a neighbor of the true value, so a value that fits isn't changed.
  -unit < error < unit and match rounding {
    :chop => error <= 0
    :half_up => -unit < 2 * error <= unit
    :half_even => -unit <= 2 * error <= unit and (2 * error.abs() != unit or units % 2 == 0)
    :floor => if is_negative { error >= 0 } else { error <= 0 }
    :ceiling => if is_negative { error <= 0 } else { error >= 0 }
    :to_odd => error == 0 or units % 2 == 1
    :half_down => -unit <= 2 * error < unit
    :half_ceiling => if is_negative { -unit <= 2 * error < unit } else { -unit < 2 * error <= unit }
  }
}

// The magnitude, in halves of its last digit. A tail counts as one half, which is on the same side
// of every whole unit and half unit as the real tail is.
pub spec fn halves(number: Unrounded) -> Int {
  2 * number.digits + if number.has_tail { 1 } else { 0 }
}

// Whether the number's magnitude rounds to units * base^place.
pub spec fn rounds_to(
  number: Unrounded,
  base: Base,
  place: Int,
  rounding: Rounding,
  units: Int,
) -> Bool {
  if place > number.exponent {
    unit = base.radix.power(place - number.exponent)
    is_rounding(halves(number), 2 * unit, number.is_negative, rounding, units)
  } else {
    not number.has_tail and units == number.digits * base.radix.power(number.exponent - place)
  }
}

// Returns how many whole units the number's magnitude rounds to.
fn count_units(number: Unrounded, unit: i128, rounding: Rounding) -> i128 {
  require unit >= 2, unit % 2 == 0

  claim is_rounding(halves(number), 2 * unit, number.is_negative, rounding, result)

  kept = number.digits / unit
  dropped = number.digits - kept * unit
  if dropped == 0 and not number.has_tail { return kept }

  half = unit / 2
  goes_up = match rounding {
    :chop => false
    :half_up => dropped >= half
    :half_even => dropped > half or (dropped == half and (number.has_tail or kept % 2 == 1))
    :floor => number.is_negative
    :ceiling => not number.is_negative
    :to_odd => kept % 2 == 0
    :half_down => dropped > half or (dropped == half and number.has_tail)
    :half_ceiling =>
      dropped > half or (dropped == half and (number.has_tail or not number.is_negative))
  }

  if goes_up { kept + 1 } else { kept }
}

// The exponent of the first digit of a number that isn't zero.
pub fn Unrounded.leading_place(self, base: Base) -> Int {
  @exponent + base.digit_count(@digits) - 1
}

// The exponent of the last digit that isn't 0, in a number that has one.
pub fn Unrounded.trailing_place(self, base: Base) -> Int {
  require @digits != 0

  var place = @exponent, rest = @digits
  for stride in [8, 1] {
    while rest % base.power(stride) == 0 {
      rest /= base.power(stride)
      place += stride
    }
  }

  place
}

// Rounds to a multiple of base^place. A number that has a tail needs a digit below that place.
pub fn Unrounded.round_at(self, base: Base, place: Int, rounding: Rounding) -> Unrounded {
  require not @has_tail or place > @exponent

  claim result.is_negative == @is_negative and not result.has_tail
  claim result.exponent == max(place, @exponent)
  claim rounds_to(
    self,
    base,
    place,
    rounding,
    result.digits * base.radix.power(result.exponent - place),
  )

  dropped_count = place - @exponent
  if dropped_count <= 0 { return self }

  proof power_grows_with_exponent(base.radix, base.digit_count(@digits), dropped_count)
  units = if dropped_count <= base.digit_count(@digits) {
    count_units(self, base.power(dropped_count), rounding)
  } else {
    // The unit may not fit in an i128. All that matters is that this is less than half of one.
    count_units(Unrounded { ..self, digits: 0, has_tail: @has_tail or @digits > 0 }, 2, rounding)
  }

  Unrounded { is_negative: @is_negative, digits: units, exponent: place }
}

// Returns zero, or a Float of exactly `count` digits. So equal numbers are equal Floats.
pub fn Unrounded.round_to(self, base: Base, count: Int, rounding: Rounding) -> Float {
  require count >= 1

  // The place of the last digit that's kept, unless rounding carries into a new one.
  spec last = @exponent + base.digit_count(@digits) - count

  claim is_normal(result, base, count) and (result == zero) == (@digits == 0)
  claim if @digits > 0 {
    (result.significand < 0) == @is_negative
      and last <= result.exponent <= last + 1
      and rounds_to(
        self,
        base,
        last,
        rounding,
        result.significand.abs() * base.radix.power(result.exponent - last),
      )
  }

  if @digits == 0 { return zero }

  var place = @leading_place(base) - count + 1
  rounded = @round_at(base, place, rounding)
  var magnitude = rounded.digits * base.power(rounded.exponent - place)
  proof keeps_its_length(self, base, count, base.digit_count(@digits), rounding, magnitude)
  if magnitude == base.power(count) {  // Rounding carried into a new digit.
    magnitude = base.power(count - 1)
    place += 1
  }

  Float { significand: if @is_negative { -magnitude } else { magnitude }, exponent: place }
}
