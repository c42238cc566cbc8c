import random
import ./arithmetic { Arithmetic }
import ./display { Display, Shortening }
import ./family { Answer }
import ./machine { Machine }
import ./samples {
  alone, double, draw_machine, has_machine, holds_every_number, hp, near, parsed, pocket,
  system_360, texts, with_rounding,
}

// Asks until nothing divides the candidates, and returns those that are left.
fn interrogate(device: Machine, take candidates: List<Group>) -> List<Group> {
  var groups = candidates, asked = 0
  while best_division(groups, []) is some(question) {
    expect groups.all(group => holds_every_number(group, question.calculation))
      or texts(questions.on_keyed_numbers(groups)).has(question.calculation.text)
    before = family.count(groups)
    groups = family.sift(groups, Answer {
      calculation: question.calculation,
      reading: device.answer(question.calculation),
    }).agreeing

    asked += 1
    expect family.count(groups) < before and asked <= 23
  }

  groups
}

test "a well-known machine is singled out" {
  device = each(hp, pocket, system_360, double)
  expect interrogate(device, near(device)) == [alone(device)]
}

test "the device is never eliminated" (seed: Int) {
  set_time_limit(120s)
  var rng = random.new(seed)
  device = draw_machine(edit rng)
  expect has_machine(interrogate(device, near(device)), device)
}

test "a skipped question gives way to the next best" {
  groups = near(hp)
  first = best_division(groups, [])?.calculation else panic("these can be divided")
  second = best_division(groups, [first.text])?.calculation else panic("in more than one way")
  expect second.text != first.text and pairs_left(groups, first) <= pairs_left(groups, second)
}

test "of the questions that divide equally well, the shortest is asked first" {
  floor = with_rounding(hp, :floor)
  groups = [hp, floor].map(alone)
  separating = texts(questions.on_operations(groups))
    .filter(text => hp.answer(parsed(text)) != floor.answer(parsed(text)))
  expect not separating.map(text => text.size).is_sorted()

  var asked = List<Text>()
  while best_division(groups, asked) is some(question) { asked.push(question.calculation.text) }
  expect Set.of(asked) == Set.of(separating) and asked.map(text => text.size).is_sorted()
}

test "there's nothing to ask about no candidates" { expect best_division([], []) is none }

test "related bases are separated even if every question for any base misses the difference" {
  device = Machine {
    arithmetic: Arithmetic {
      base: :quaternary,
      digits: 5,
      guard: :no_digits,
      rounding: :floor,
      product_rounding: :from_exact(:floor),
      quotient_rounding: :floor,
      key_rounding: :floor,
      underflow: :gradual,
      min_exponent: -180,
    },
    display: Display { width: 3, shortening: :chop },
  }

  binary = family.in_base(:binary, 3).filter(group => group.top.arithmetic.digits == 10)
  expect interrogate(device, binary + near(device)) == [alone(device)]
}

test "a display's ties are found even if the range is short" {
  device = Machine {
    arithmetic: Arithmetic {
      ..system_360.arithmetic,
      digits: 5,
      underflow: :gradual,
      min_exponent: 0,
    },
    display: Display { width: each(8, 16), shortening: each(Shortening.all) },
  }

  expect interrogate(device, near(device)) == [alone(device)]
}
