type Exponent = Int where -2200 <= it <= 2200
type Count = Int where 1 <= it <= 12

// Returns whole * base^exponent, times a constant that makes it a whole number.
fn magnified(whole: i128, base: Base, exponent: Int) -> big.Integer {
  big.Integer.from_i128(whole)
    .mul(big.Integer.from_int(5).pow(8000 + base.fives * exponent))
    .shl(16000 + base.twos * exponent)
}

test "the new digits are the number's first ones" (
  whole: Int,
  exponent: Exponent,
  from: Base,
  to: Base,
  count: Count,
) {
  converted = convert(whole, exponent, from, to, count)
  original = magnified(i128(whole).abs(), from, exponent)
  below = magnified(converted.digits, to, converted.exponent)
  above = magnified(converted.digits + 1, to, converted.exponent)
  expect below.compare(original) <= 0 and original.compare(above) < 0
  expect converted.has_tail == (below != original) and converted.is_negative == (whole < 0)
  expect not converted.has_tail or to.digit_count(converted.digits) > count
}

test "a number of fifty digits keeps its tail" {
  whole = big.Integer.from_int(10).pow(49).add_int(1)
  converted = convert_big(whole, -49, :decimal, :binary, 4)
  expect converted.round_to(:binary, 4, :ceiling).significand == 9
  expect converted.round_to(:binary, 4, :floor).significand == 8
}

type Positive = Int where it > 0
type FarExponent = Int where -(1 << 58) <= it <= 1 << 58

// These are too large to write out, so this extends the test above to them by halves.
test "at any exponent, a product's digits are those of its factors' product" (
  whole: Positive,
  exponent: FarExponent,
  from: Base,
  to: Base,
  count: Count,
) {
  product = convert(whole, exponent, from, to, count)
  left = convert(whole, exponent / 2, from, to, count + 3)
  right = convert(1, exponent - exponent / 2, from, to, count + 3)

  // `step` is 0 for what a number is at least, and 1 for what it's at most.
  bounds = [0, 1].map(step => {
    factor = big.Integer.from_i128(right.digits + if right.has_tail { step } else { 0 })
    digits = left.digits + if left.has_tail { step } else { 0 }
    magnified(digits, to, left.exponent + right.exponent - product.exponent).mul(factor)
  })

  expect magnified(product.digits, to, 0).compare(bounds[1]) <= 0
  expect bounds[0].compare(magnified(product.digits + 1, to, 0)) < 0
  expect from == to or count < to.digit_count(product.digits) <= count + 3
}

// Only a bound of thousands of bits tells these from the power of two that they're so close to.
test "a long number is on the right side of a boundary" {
  exponent = each(-5000, 5000)
  power = big.Integer.from_int(if exponent < 0 { 5 } else { 2 }).pow(5000)
  places = min(exponent, 0)
  exact = convert_big(power, places, :decimal, :binary, 10)
  expect not exact.has_tail and exact.leading_place(:binary) == exponent

  for (step, leading) in [(-1, exponent - 1), (1, exponent)] {
    near = convert_big(power.add_int(step), places, :decimal, :binary, 10)
    expect near.has_tail and near.leading_place(:binary) == leading
  }
}
