import random
import ./samples { described, draw_machine, hp, options_of }

test "a machine's options describe that machine" (seed: Int, other: Arithmetic) {
  var rng = random.new(seed)
  var device = draw_machine(edit rng)
  if rng.chance(0.5) { device.arithmetic.product_rounding = other.product_rounding }
  if rng.chance(0.5) {
    device.arithmetic.quotient_rounding = other.quotient_rounding
  }

  if rng.chance(0.5) { device.arithmetic.key_rounding = other.key_rounding }
  line = options_of(device)
  expect cli.parse<MachineOptions>("whatfloat", line.words().list()).machine() == device
}

test "a rounding is named only where it differs from the sums'" {
  before = "--base 2 --digits 24 --guard 1 --rounding chop"
  after = "--underflow flush --min-exponent -99 --display 7"
  (given, named) = each(
    ("--product-rounding chop --quotient-rounding chop --key-rounding chop", ""),
    ("--product-rounding no-guard --key-rounding chop", " --product-rounding no-guard"),
    (
      "--key-rounding floor --quotient-rounding half-up",
      " --quotient-rounding half-up --key-rounding floor",
    ),
  )
  expect options_of(described("{before} {given} {after}")) == "{before}{named} {after}"
}

test "a machine can be written down with its own limit, and no other" {
  limits = [none, Limit.read("1e100"), Limit.read("2^127")]
  (own, given) = (each(limits), each(limits))
  machine = described(options_of(hp) + if own is some(typed) { " --overflow {typed}" } else { "" })
  expect has_limit(machine.arithmetic, given) == (given == own)
}
