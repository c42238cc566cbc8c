test "counts digits on both sides of a power" {
  base = each(Base.all)
  expect base.digit_count(0) == 0
  expect base.digit_count(base.power(7) - 1) == 7 and base.digit_count(base.power(7)) == 8
}

test "each radix is made of its twos and fives" {
  expect Base.all.all(base => base.radix == 2.pow(base.twos) * 5.pow(base.fives))
}

// Rounds to two decimal digits in each way, in the order of the Rounding table.
fn two_digits(number: Int, has_tail: Bool) -> List<i128> {
  unrounded = Unrounded { is_negative: number < 0, digits: number.abs(), exponent: 0, has_tail }
  Rounding.all.map(rounding => {
    float = unrounded.round_to(:decimal, 2, rounding)
    float.significand * Base.decimal.power(float.exponent)
  })
}

test two_digits {
  120, false  => [120, 120, 120, 120, 120, 120, 120, 120]
  120, true   => [120, 120, 120, 120, 130, 130, 120, 120]
  124, true   => [120, 120, 120, 120, 130, 130, 120, 120]
  125, false  => [120, 130, 120, 120, 130, 130, 120, 130]
  125, true   => [120, 130, 130, 120, 130, 130, 130, 130]
  135, false  => [130, 140, 140, 130, 140, 130, 130, 140]
  -125, false => [-120, -130, -120, -130, -120, -130, -120, -120]
  -125, true  => [-120, -130, -130, -130, -120, -130, -130, -130]
  995, false  => [990, 1000, 1000, 990, 1000, 990, 990, 1000]
}

test "a short number is padded, and a carry moves the point" {
  seven = Unrounded { is_negative: false, digits: 7, exponent: 0 }
  expect seven.round_to(:decimal, 3, :chop) == Float { significand: 700, exponent: -2 }
  expect seven.round_to(:binary, 2, :half_up) == Float { significand: 2, exponent: 2 }
}

test "a number far below the unit rounds to none or one" {
  tiny = Unrounded { is_negative: false, digits: 9, exponent: -500 }
  expect Rounding.all.map(way => tiny.round_at(:decimal, 0, way).digits) == [0, 0, 0, 0, 1, 1, 0, 0]
}
