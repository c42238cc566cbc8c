// Exact conversion between bases, for the numbers that go into a device and those that come out.
import big
import ./digits { Base, Unrounded, powers_of }

// Logarithms to base 2 are in fixed point, with this as 1.
const log_one = i128(1) << 64
const log_five: i128 = 42_832_013_323_943_160_825

const powers_of_five = powers_of(5)

// Multiplying by 2^twos * 5^fives gives the new digits, the last of which is at `place`.
data Scale { twos: Int, fives: Int, place: Int }

// Chooses a scale that leaves from count + 1 to count + 3 digits.
fn find_scale(bit_count: Int, exponent: Int, from: Base, to: Base, count: Int) -> Scale {
  (twos, fives) = (from.twos * exponent, from.fives * exponent)

  // The margin covers the error in log_five, so this is never above the number's logarithm.
  log = (bit_count - 1 + twos) * log_one + fives * log_five - log_one / 16
  place = Int(log.floor_div(to.twos * log_one + to.fives * log_five)) - count
  Scale { twos: twos - to.twos * place, fives: fives - to.fives * place, place }
}

// Rewrites whole * from^exponent in the base `to`, ready to be rounded to `count` digits.
pub fn convert(whole: i128, exponent: Int, from: Base, to: Base, count: Int) -> Unrounded {
  if whole == 0 or from == to {
    return Unrounded { is_negative: whole < 0, digits: whole.abs(), exponent }
  }

  scale = find_scale(Base.binary.digit_count(whole.abs()), exponent, from, to, count)
  scale_small(whole, scale) else scale_big(big.Integer.from_i128(whole), scale)
}

// The same, for a number of any length.
pub fn convert_big(
  whole: big.Integer,
  exponent: Int,
  from: Base,
  to: Base,
  count: Int,
) -> Unrounded {
  if whole.magnitude.to_u64() is not none and whole.to_i128() is some(small) {
    return convert(small, exponent, from, to, count)
  }

  scale_big(whole, find_scale(whole.magnitude.bit_length(), exponent, from, to, count))
}

// Returns none if a step doesn't fit in an i128.
fn scale_small(whole: i128, scale: Scale) -> Unrounded? {
  numerator = try whole.abs().checked_mul(try small_factor(scale.twos, scale.fives))
  denominator = try small_factor(-scale.twos, -scale.fives)
  digits = numerator / denominator
  has_tail = digits * denominator != numerator
  Unrounded { is_negative: whole < 0, digits, exponent: scale.place, has_tail }
}

// The part of 2^twos * 5^fives that's above the fraction's line.
fn small_factor(twos: Int, fives: Int) -> i128? {
  if twos > 126 { return none }
  (try powers_of_five.get(max(fives, 0))).checked_mul(Base.binary.power(max(twos, 0)))
}

// The power of five may be far too long to write out. So this works from bounds on it, and tightens
// them until both give the same digits. That nearly always takes one round.
fn scale_big(whole: big.Integer, scale: Scale) -> Unrounded {
  var bit_count = 4096  // Shorter powers are quicker to write out than to bound.
  loop {
    bounds = bound_power_of_five(scale.fives.abs(), bit_count)
    number = scale_with(whole, scale, bounds.low, bounds.shift)
    if bounds.low == bounds.high or number == scale_with(whole, scale, bounds.high, bounds.shift) {
      return number
    }

    bit_count *= 2
  }
}

// A number is from low * 2^shift to high * 2^shift.
data Bounds { low: big.Nat, high: big.Nat, shift: Int }

// The bounds have about this many bits, and are equal if that's plenty for the power itself.
fn bound_power_of_five(exponent: Int, bit_count: Int) -> Bounds {
  five = big.Nat.from_u64(5)
  if 3 * exponent <= bit_count {
    power = five.pow(exponent)
    return Bounds { low: power, high: power, shift: 0 }
  }

  root = bound_power_of_five(exponent / 2, bit_count)
  odd_factor = five.pow(exponent % 2)
  low = root.low.mul(root.low).mul(odd_factor)
  high = root.high.mul(root.high).mul(odd_factor)
  excess = max(high.bit_length() - bit_count, 0)
  Bounds {
    low: low.shr(excess),
    high: high.shr(excess).add(big.Nat.from_u64(1)),
    shift: 2 * root.shift + excess,
  }
}

// Applies the scale, with power * 2^shift in place of its power of five.
fn scale_with(whole: big.Integer, scale: Scale, power: big.Nat, shift: Int) -> Unrounded {
  twos = scale.twos + scale.fives.sign() * shift
  var numerator = whole.magnitude.shl(max(twos, 0))
  var denominator = big.Nat.from_u64(1).shl(max(-twos, 0))
  edit side = if scale.fives >= 0 { numerator } else { denominator }
  side = side.mul(power)

  division = numerator.div_rem(denominator) else panic("a power isn't zero")
  Unrounded {
    is_negative: whole.negative,
    has_tail: not division.remainder.is_zero(),
    digits: division.quotient.to_integer().to_i128() else panic("the scale leaves few digits"),
    exponent: scale.place,
  }
}
