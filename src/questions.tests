import ./arithmetic { Underflow }
import ./calculation { Calculation }
import ./display { Display, Reading }
import ./digits { Rounding }
import ./samples {
  alone, described, holds_every_number, options_of, parsed, split_all, visible_roundings,
  with_rounding,
}

// Every arithmetic in the base that has this rounding for everything, with its shortest range.
fn shortest_ranges(base: Base, rounding: Rounding) -> List<Machine> {
  family.in_base(base, 3).map(group => group.top).filter(device => {
    device == with_rounding(device, rounding) and device.display.shortening is :half_up
  })
}

// For each precision, every arithmetic that has this kind of underflow, with its shortest range.
fn shortest_by_precision(base: Base, underflow: Underflow) -> List<List<Machine>> {
  devices = family.in_base(base, 3).map(group => group.top).filter(device => {
    device.arithmetic.underflow == underflow and device.display.shortening is :half_up
  })

  devices.group_by(device => device.arithmetic.digits).values()
}

// Splits the devices by their answers, and returns the classes that still need to be split.
fn left_alike(
  devices: [Machine],
  asked: [Draft],
  needs_split: fn([Machine]) -> Bool,
) -> List<List<Machine>> {
  var alike: List<List<Machine>> = [copy devices]
  for draft in asked {
    question = draft.calculation()
    alike = alike
      .flat_map(class => class.group_by(device => device.answer(question)).values())
      .filter(class => needs_split(class))
  }

  alike
}

// Otherwise there would be no keypad for them, and the questions would run out at once.
test "the questions for any base tell every binary candidate from every decimal one" {
  set_time_limit(120s)
  var classes: List<List<Group>> = [family.whole(each(3, 30))]
  for text in for_any_base {
    calculation = parsed(text)
    classes = classes.flat_map(groups => {
      var by_reading = Map<Reading, List<Group>>()
      for part in split_all(groups, calculation) {
        by_reading.get_or_insert(part.reading, []).push(part.group)
      }

      by_reading.values().filter(class => shared_keypad(class) is none)
    })
  }

  expect classes.size == 0
}

test "the questions tell every two roundings apart, at every precision and with any guard" {
  set_time_limit(120s)
  for device in shortest_ranges(each(Base.all), :chop) {
    devices = Rounding.all.map(rounding => with_rounding(device, rounding))
    expect left_alike(devices, on_operations(devices.map(alone)), class => class.size > 1) == []
  }
}

fn are_mixed(devices: [Machine]) -> Bool {
  first = visible_roundings(devices[0])
  devices.any(device => visible_roundings(device) != first)
}

// Rule 7 in NOTES.md.
test "the questions tell every two mixtures apart, at every precision and with any guards" (
  base: Base,
  underflow: Underflow,
) {
  set_time_limit(120s)
  for peers in shortest_by_precision(base, underflow) {
    asked = on_operations(peers.map(alone)) + on_keyed_numbers(peers.map(alone))
    expect left_alike(peers, asked, are_mixed) == []
  }
}

// The base, the precision, and what can be seen of the rounding for sums.
fn visible_adder(device: Machine) -> (Base, Int, Rounding) {
  unit = device.arithmetic
  (unit.base, unit.digits, visible_roundings(device).sums)
}

test "sums alone tell each base, precision and rounding from the rest" (base: Base) {
  set_time_limit(120s)
  adders = family.whole(3).map(group => group.member(group.lowest)).filter(device => {
    device == with_rounding(device, device.arithmetic.rounding)
      and device.arithmetic.underflow is :flush
      and device.arithmetic.base.is_decimal() == base.is_decimal()
  })

  own = adders.filter(device => device.arithmetic.base == base)
  for digits, peers in own.group_by(device => device.arithmetic.digits) {
    alike = left_alike(adders, adder_checks([alone(peers[0])]), class => {
      kinds = Set.of(class.map(visible_adder))
      kinds.size > 1 and kinds.any(kind => kind.0 == base and kind.1 == digits)
    })

    expect alike == []
  }
}

// The same device, with this rounding wherever it has its sums'.
fn Machine.with_sums(self, rounding: Rounding) -> Machine {
  var unit = @arithmetic
  if unit.product_rounding == :from_exact(unit.rounding) {
    unit.product_rounding = :from_exact(rounding)
  }

  if unit.quotient_rounding == unit.rounding { unit.quotient_rounding = rounding }
  if unit.key_rounding == unit.rounding { unit.key_rounding = rounding }
  Machine { ..self, arithmetic: Arithmetic { ..unit, rounding } }
}

// What a half-up device would show if it took ties as floor or to-odd does, for a question in which
// just one step is rounded.
fn outside_answer(device: Machine, ties: Rounding, question: Calculation) -> Reading {
  is_tie = device.answer(question) != device.with_sums(:half_down).answer(question)
  if is_tie { device.with_sums(ties).answer(question) } else { device.answer(question) }
}

// The others only ever round a tie, so they're the candidates floor and to-odd by another name.
fn shows_nearest(unit: Arithmetic) -> Bool {
  unit.base is not :binary
    or unit.guard is not :no_digits
    or unit.product_rounding == :from_exact(unit.rounding)
    or unit.quotient_rounding == unit.rounding
    or unit.key_rounding == unit.rounding
}

test "every candidate has a check that the two rules for ties outside the family fail" (
  base: Base,
  underflow: Underflow,
) {
  set_time_limit(120s)
  for peers in shortest_by_precision(base, underflow) {
    outside = peers.filter(
      device => device.arithmetic.rounding is :half_up and shows_nearest(device.arithmetic)
    )
    keypad = shared_keypad([alone(peers[0])]) else panic("there's one base")
    keyed = on_keyed_numbers([alone(peers[0])])
    by_checks = peers.group_by(device => {
      drafts(:operations, for_outside_ties(keypad, device.arithmetic))
        + drafts(:keyed_numbers, keyed_for_outside_ties(device.arithmetic))
    })

    for wanted, devices in by_checks {
      expect wanted.all(
        draft => holds_every_number(alone(peers[0]), draft.calculation()) or keyed.has(draft)
      )
      checks = wanted.map(draft => draft.calculation())
      failing = Set.of([Rounding.floor, Rounding.to_odd].flat_map(ties => {
        outside.map(device => checks.map(check => outside_answer(device, ties, check)))
      }))

      for device in devices {
        expect Set.of(outsider_checks([alone(device)])).has_all(Set.of(wanted))
        expect not failing.has(checks.map(check => device.answer(check)))
      }
    }
  }
}

// A longer range only makes a question's numbers smaller.
test "only a question on the widest displays gets as far as 1e18" {
  set_time_limit(120s)
  (width, limit) = each((25, "1e18"), (30, "1e23"))
  for shortest in shortest_ranges(each(Base.all), :ceiling) {
    if shortest.arithmetic.guard is not :exact or shortest.arithmetic.underflow is :error {
      continue
    }

    device = Machine { ..shortest, display: Display { ..shortest.display, width } }
    limited = described("{options_of(device)} --overflow {limit}")
    for draft in on_operations([alone(device)]) + on_keyed_numbers([alone(device)]) {
      expect limited.answer(draft.calculation()) is not :error
    }
  }
}
