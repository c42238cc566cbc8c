import random
import ./samples {
  alone, described, double, draw_machine, has_machine, hp, members, options_of, parsed, pocket,
  split_all, system_360, with_rounding,
}

test "the family has each well-known machine once" {
  device = each(hp, pocket, system_360, double)
  groups = whole(device.display.width)
  exponent = device.arithmetic.min_exponent
  homes = groups.filter(group => group.member(exponent) == device)
  expect homes.size == 1 and homes[0].lowest <= exponent <= homes[0].highest()
}

// The other tests draw their devices from the family, so they wouldn't miss one that it lacks.
test "the family has each machine that README.md promises, once" (
  device: Machine,
  depth: u16,
  mixture: u8,
) {
  (fewest, most) = match device.arithmetic.base {
    :binary => (10, 60)
    :quaternary => (5, 30)
    :octal => (4, 20)
    :decimal => (3, 18)
    :hexadecimal => (3, 15)
    :centesimal => (2, 9)
  }

  digits = device.arithmetic.digits.clamp(fewest, most)
  highest = if device.arithmetic.underflow is :gradual { 0 } else { 1 - digits }
  min_exponent = max(highest - Int(depth), -1100)
  var promised = Machine {
    ..device,
    arithmetic: Arithmetic { ..device.arithmetic, digits, min_exponent, overflow: none },
  }

  sums = device.arithmetic.rounding
  second: Rounding = if sums is :chop { :half_up } else { :chop }
  promised = with_rounding(promised, sums)
  if mixture % 3 == 1 { promised.arithmetic.product_rounding = :from_exact(second) }
  if mixture % 3 == 2 { promised.arithmetic.product_rounding = :no_guard }
  if mixture % 2 == 1 { promised.arithmetic.quotient_rounding = second }
  if mixture % 4 >= 2
      and device.arithmetic.base is not :decimal | :centesimal
      and sums is not :floor {
    promised.arithmetic.key_rounding = second
  }

  if not promised.hides_digits() { promised.display.shortening = :half_up }
  expect whole(device.display.width).count(group => has_machine([group], promised)) == 1
}

test "a limit gives each candidate the one that its own command would" {
  limit = Limit.read("1.7e38") else panic("it's a number")
  plain = whole(10).chunks(997).map(batch => batch[0])
  for at, group in Candidates.new(plain, limit).groups {
    expect group
      == Group { ..plain[at], top: described("{options_of(plain[at].top)} --overflow 1.7e38") }
  }
}

test "the family's size" {
  // Six bases have 131 precisions, and a display of ten shows every digit of 12 of them. The 107
  // that aren't decimal have a second choice for keyed numbers, with seven of the roundings.
  expect whole(10).size == ((131 * 3 - 12 * 2) * 8 + 107 * 3 * 7) * 5 * 3 * 3 * 2

  // The 16 decimal precisions have 1,101 ranges each. Without gradual underflow, p digits lose
  // p - 1.
  expect count(in_base(:decimal, 18)) == 5 * 8 * 3 * 2 * (16 * 3 * 1101 - 2 * 152)
}

table Probe | text: Str {
  cancel    | "(4/3 - 1)*3 - 1"
  shrink    | "-2/999/997/991/983/977"
  recover   | "1e-7*1e-9/1e-9 + 2^-20*2^-30/2^-30"
  subtract  | "1.0001e-9 - 1e-9"
  by_zero   | "1/(2e-8/3e4) + 1/(1 - 1/3*3)"
}

test "sifting keeps just the candidates that give the answer, tried one by one" (
  base: Base,
  precision: u8,
  variant: u16,
  probe: Probe,
  chosen: u8,
) {
  precisions = List.filled_by(61, digits => digits).filter(digits => is_precision(base, digits))
  var variants = List<Group>()
  add_variants(edit variants, base, precisions[Int(precision) % precisions.size], 8)
  groups = [0, 1, 2].map(step => {
    Group { ..variants[(Int(variant) + 31 * step) % variants.size], lowest: -70 }
  })

  everyone = members(groups)
  calculation = parsed(probe.text)
  reading = everyone[Int(chosen) % everyone.size].answer(calculation)
  agreeing = everyone.filter(candidate => candidate.answer(calculation) == reading)
  sifted = sift(groups, Answer { calculation, reading })
  expect members(sifted.agreeing) == agreeing
  expect members(sifted.differing) == everyone.filter(other => other.answer(calculation) != reading)

  counts = tally(groups, calculation)
  expect counts.get(reading) == agreeing.size and counts.values().sum() == everyone.size
}

// Its numbers are as small as base^-600, so that products underflow anywhere in the range.
fn draw_calculation(edit rng: random.Rng, base: Base, depth: Int) -> Text {
  if depth == 0 {
    place = -rng.below([3, 30, 600][rng.below(3)])
    return ["{base}^{place}", "{rng.below(1000)}e{place}", "-{rng.below(10)}"][rng.below(3)]
  }

  left = draw_calculation(edit rng, base, depth - 1)
  right = draw_calculation(edit rng, base, rng.below(depth))
  "({left} {["+", "-", "*", "*", "/"][rng.below(5)]} {right})"
}

test "any calculation divides a whole range as its members do, tried one by one" (seed: Int) {
  set_time_limit(120s)
  var rng = random.new(seed)
  device = draw_machine(edit rng)
  groups = in_base(device.arithmetic.base, device.display.width)
    .filter(group => { group.member(device.arithmetic.min_exponent) == device })

  calculation = parsed(draw_calculation(edit rng, device.arithmetic.base, 3))
  reading = device.answer(calculation)
  var expected = Sifted {}, counts = Map<Reading, Int>()
  for member in members(groups) {
    shown = member.answer(calculation)
    edit side = if shown == reading { expected.agreeing } else { expected.differing }
    side.push(alone(member))
    counts.increment(shown)
  }

  sifted = sift(groups, Answer { calculation, reading })
  expect members(sifted.agreeing) == members(expected.agreeing)
  expect members(sifted.differing) == members(expected.differing)
  expect tally(groups, calculation) == counts
}

test "a product at the end of the range splits off the last candidate" {
  group = Group { top: hp, lowest: -1100 }
  sizes = split_all([group], parsed("1e-550*1e-550"))
    .map(part => (part.reading.text(), part.group.size()))
  expect sizes == [("0", 1001), ("1e-1100", 1)]
}

test "neighbors that differ in one rounding are tallied and split as each would be alone" (
  seed: Int,
  other: Machine,
) {
  var rng = random.new(seed)
  var top = draw_machine(edit rng)
  var tops: List<Machine> = [top]
  top.display = other.display
  tops.push(top)
  top.arithmetic.key_rounding = other.arithmetic.key_rounding
  tops.push(top)
  top.arithmetic.quotient_rounding = other.arithmetic.quotient_rounding
  tops.push(top)
  top.arithmetic.product_rounding = other.arithmetic.product_rounding
  tops.push(top)

  (base, highest) = (top.arithmetic.base, top.arithmetic.min_exponent)
  groups =
    tops.map(device => Group { top: device, lowest: max(highest - 70, -1100) }) + [alone(top)]
  one_digit_more =
    "{base.power(top.arithmetic.digits + 1) - 1} - {base}^{top.arithmetic.digits + 1}"
  below_range = "{base}^{top.arithmetic.smallest_place() - 1}"
  for text in [draw_calculation(edit rng, base, rng.below(3)), one_digit_more, below_range] {
    question = parsed(text)
    readings = members(groups).map(member => member.answer(question))
    var counts = Map<Reading, Int>()
    for reading in readings { counts.increment(reading) }
    expect tally(groups, question) == counts
    expect split_all(groups, question)
        .flat_map(part => List.filled(part.group.size(), part.reading))
      == readings
  }
}
