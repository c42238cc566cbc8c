import random

const three_digits = Arithmetic {
  base: :decimal,
  digits: 3,
  guard: :exact,
  rounding: :half_even,
  product_rounding: :from_exact(:half_even),
  quotient_rounding: :half_even,
  key_rounding: :half_even,
  underflow: :gradual,
  min_exponent: -9,
}

fn float(significand: Int, exponent: Int) -> Float { Float { significand, exponent } }

fn Arithmetic.result(self, left: Float, operator: Operator, right: Float) -> Float? {
  @store(try @operate(left, operator, right), @rounding_of(operator)).value
}

test "10.1 - 9.93 needs a guard digit" {
  (left, right) = (float(101, -1), float(993, -2))
  expect Arithmetic { ..three_digits, guard: :no_digits }.result(left, :subtract, right)
    == float(200, -3)
  expect Arithmetic { ..three_digits, guard: :one }.result(left, :subtract, right) == float(170, -3)
}

test "a chopped 1 - 0.00001 shows how far the adder looks" {
  results = Guard.all.map(guard => {
    arithmetic = Arithmetic { ..three_digits, guard, rounding: :chop }
    arithmetic.result(float(100, -2), :subtract, float(100, -7))?.significand else 0
  })

  expect results == [100, 100, 100, 999, 999]
}

test "the three kinds of underflow, and a division by zero" {
  (smallest, third) = (float(100, -11), float(333, -3))
  expect three_digits.result(smallest, :multiply, third) == float(330, -12)
  expect Arithmetic { ..three_digits, underflow: :flush }.result(smallest, :multiply, third) == zero
  expect Arithmetic { ..three_digits, underflow: :error }.result(smallest, :multiply, third) is none
  expect three_digits.result(third, :divide, zero) is none
}

// Where a number is between its two neighbors.
type Between = under_half | half | over_half

// Whether a number whose last digit is odd is rounded away from zero.
table grows(rounding: Rounding, is_negative: Bool, between: Between) -> Bool {
  :chop or :to_odd       | _ | _           => false
  :floor                 | _ | _           => is_negative
  :ceiling               | _ | _           => not is_negative
  _                      | _ | :under_half => false
  _                      | _ | :over_half  => true
  :half_up or :half_even | _ | :half       => true
  :half_down             | _ | :half       => false
  :half_ceiling          | _ | :half       => not is_negative
}

test "a number just below the range underflows unless it's rounded up into it" {
  (base, rounding, is_negative) = (each(Base.all), each(Rounding.all), each(false, true))
  unit = Arithmetic { ..three_digits, base, digits: base.digit_count(999) }
  smallest = Float { significand: base.power(unit.digits - 1), exponent: -8 - unit.digits }
  for between in Between.all {
    // The machine's digits are all the highest, and two more follow them.
    shortfall = base.power(2) / 2 + 1 - Int(between)
    digits = base.power(unit.digits + 2) - shortfall
    number = Unrounded { is_negative, digits, exponent: -11 - unit.digits }
    flushed = Arithmetic { ..unit, underflow: :flush }.store(number, rounding).value
    refused = Arithmetic { ..unit, underflow: :error }.store(number, rounding).value
    if grows(rounding, is_negative, between) {
      expect flushed == refused
        and flushed == if is_negative { smallest.negated() } else { smallest }
    } else {
      expect flushed == zero and refused is none
    }
  }
}

// Favors the runs of high and low digits that make carries and ties.
fn draw_float(edit rng: random.Rng, arithmetic: Arithmetic, leading: Int) -> Float {
  radix = arithmetic.base.radix
  var significand = i128(rng.between(1, radix - 1))
  for _ in 1..arithmetic.digits {
    significand = significand * radix + [0, 0, radix / 2, radix - 1, rng.below(radix)][rng.below(5)]
  }

  sign = if rng.chance(0.5) { -1 } else { 1 }
  Float { significand: significand * sign, exponent: leading - arithmetic.digits + 1 }
}

fn to_f64(number: Float) -> F64 { F64(Int(number.significand)) * F64(2).powi(number.exponent) }

test "24 bits agree with the processor's floats" (seed: Int) {
  single = Arithmetic { ..three_digits, base: :binary, digits: 24, min_exponent: -126 }
  var rng = random.new(seed)
  for _ in 0..100 {
    leading = rng.between(-80, 0)
    left = draw_float(edit rng, single, leading)
    right = draw_float(edit rng, single, leading + rng.between(-30, 30))
    (x, y) = (F32(to_f64(left)), F32(to_f64(right)))
    results = Operator.all.filter_map(operator => single.result(left, operator, right))
    expect results.map(to_f64) == [F64(x + y), F64(x - y), F64(x * y), F64(x / y)]
  }
}

test "a result is the same as far down as it says" (
  seed: Int,
  base: Base,
  guard: Guard,
  rounding: Rounding,
  product_rounding: ProductRounding,
  quotient_rounding: Rounding,
  underflow: Underflow,
) {
  var rng = random.new(seed)
  digits = rng.between(base.digit_count(999), base.digit_count(max_significand) - 1)
  arithmetic = Arithmetic {
    ..three_digits,
    base,
    digits,
    guard,
    rounding,
    product_rounding,
    quotient_rounding,
    underflow,
    min_exponent: 0,
  }

  for operator in Operator.all {
    left = draw_float(edit rng, arithmetic, -rng.below(digits + 3))
    right = draw_float(edit rng, arithmetic, -rng.below(digits + 3))
    number = arithmetic.operate(left, operator, right) else panic("no zero")
    outcome = arithmetic.store(number, arithmetic.rounding_of(operator))
    for min_exponent in max(outcome.same_down_to, -3 * digits - 9)..0 {
      expect Arithmetic { ..arithmetic, min_exponent }.result(left, operator, right)
        == outcome.value
    }
  }
}
