import random
import ./arithmetic { Arithmetic, Guard, ProductRounding }
import ./conversations { answer_all, expect_to_find, start }
import ./digits { Rounding }
import ./family
import ./machine { Machine }
import ./samples { alone, described, draw_machine, visible_roundings, with_rounding }
import ./session { Session }

// Answers truly for the candidate, and returns those of the others that would answer alike.
fn passing_for(candidate: Machine, others: [Machine]) -> List<Machine> {
  var session = start(candidate)
  expect_to_find(edit session, candidate)
  var passing = others.map(alone)
  for entry in session.evidence.entries { passing = family.sift(passing, entry.answer).agreeing }
  passing.map(group => group.top)
}

// The device, with each mixture that `simulate` accepts for its other operations.
fn every_mixture(device: Machine) -> List<Machine> {
  products = Rounding.all.map(rounding => ProductRounding.from_exact(rounding)) + [:no_guard]
  products.flat_map(product_rounding => Rounding.all.flat_map(quotient_rounding => {
    Rounding.all.map(key_rounding => {
      unit = Arithmetic { ..device.arithmetic, product_rounding, quotient_rounding, key_rounding }
      Machine { ..device, arithmetic: unit }
    })
  }))
}

test "sums aren't given the rule of the other operations" {
  set_time_limit(120s)
  binary = "--base 2 --digits 32 --guard exact --product-rounding half-up"
    + " --quotient-rounding half-up --key-rounding half-up"
    + " --underflow flush --min-exponent -128 --display 10"
  hexadecimal = "--base 16 --digits 4 --guard 0 --product-rounding no-guard"
    + " --quotient-rounding ceiling --key-rounding chop"
    + " --underflow gradual --min-exponent -1100 --display 28"

  // Its step above 1 is that of 39 bits, and it's much like those with `chop`.
  quaternary = "--base 4 --digits 20 --guard 0 --product-rounding ceiling"
    + " --quotient-rounding floor --key-rounding ceiling"
    + " --underflow flush --min-exponent -19 --display 3 --display-rounding chop"
  (others, sums) = each(
    (binary, "half-even"),
    (binary, "half-down"),
    (hexadecimal, "half-ceiling"),
    (quaternary, "half-down"),
  )
  device = described("{others} --rounding {sums}")
  var session = Session.from_whole_family(device.display.width, none)
  _ = answer_all(edit session, device)
  expect session.ending() == :contradicted
}

// Rule 7 in NOTES.md. A device is described as a candidate just if it gives all of that one's
// answers, so one session tries thousands of devices.
test "sums that round to nearest never pass for another rule, whatever the rest does" (
  rounding: Rounding,
  guard: Guard,
) {
  set_time_limit(120s)
  var rng = random.new(10 * Int(rounding) + Int(guard))
  var candidate = with_rounding(draw_machine(edit rng), rounding)
  candidate.arithmetic.guard = guard
  adders = Guard.all.flat_map(other_guard => {
    [Rounding.half_up, :half_even, :half_down, :half_ceiling].map(sums => {
      Arithmetic { ..candidate.arithmetic, guard: other_guard, rounding: sums }
    })
  })

  others = adders
    .filter(unit => unit.rounding != rounding)
    .flat_map(arithmetic => every_mixture(Machine { ..candidate, arithmetic }))
  for device in passing_for(candidate, others) {
    expect visible_roundings(device).sums == visible_roundings(candidate).sums
  }
}
