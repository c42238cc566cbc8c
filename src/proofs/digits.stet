part of digits

proof fn table_has_power(base: Base, exponent: Int) {
  claim if 0 <= exponent < powers[Int(base)].size {
    powers[Int(base)][exponent] == base.radix.power(exponent)
  } by {
    cases base
  }
}

proof fn table_is_full(base: Base) { claim base.radix.power(powers[Int(base)].size) >= 1 << 127 }

// Rounding to `count` digits leaves that many, or else a 1 and that many zeros.
proof fn keeps_its_length(
  number: Unrounded,
  base: Base,
  count: Int,
  length: Int,
  rounding: Rounding,
  units: Int,
) {
  spec radix = base.radix

  require count >= 1, length >= 1, radix.power(length - 1) <= number.digits < radix.power(length)
  require rounds_to(number, base, number.exponent + length - count, rounding, units)

  claim radix.power(count - 1) <= units <= radix.power(count)

  if length > count {
    power_of_sum(radix, count - 1, length - count)
  } else {
    power_of_sum(radix, length - 1, count - length)
  }
}
