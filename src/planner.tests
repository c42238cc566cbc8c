import random
import ./arithmetic { Arithmetic }
import ./conversations { open_question, says_keyed, skip_all, start_among }
import ./display { Display, Reading, Shortening }
import ./family { Answer }
import ./machine { Machine }
import ./report
import ./samples {
  alone, double, draw_candidates, draw_machine, has_machine, holds_every_number, hp, near, parsed,
  pocket, split_all, system_360, texts, with_rounding,
}
import ./session { Session }
import ./users { User, draw_action }

// Asks until nothing divides the candidates, and returns those that are left.
fn interrogate(device: Machine, take candidates: List<Group>) -> List<Group> {
  var groups = candidates, asked = 0
  while best_division(groups, []) is some(question) {
    expect groups.all(group => holds_every_number(group, question.calculation))
      or texts(questions.on_keyed_numbers(groups)).has(question.calculation.text)
    before = family.count(groups)
    groups = family.sift(groups, Answer {
      calculation: question.calculation,
      reading: device.answer(question.calculation),
    }).agreeing

    asked += 1
    expect family.count(groups) < before and asked <= 23
  }

  groups
}

// How many candidates a question would leave, added up over each one that the device might be.
fn total_left(groups: [Group], text: Str) -> Int {
  question = parsed(text)
  parts = split_all(groups, question)
  var alike = Map<Reading, Int>()
  for part in parts { alike.get_or_insert(part.reading, 0) += part.group.size() }
  parts.sum(part => part.group.size() * (alike.get(part.reading) else panic("it was counted")))
}

// Rule 5 in NOTES.md.
fn User.judge(self, session: Session) {
  question = session.question else return
  text = question.calculation.text
  survivors = session.evidence.survivors
  expect not @skipped.has(text)
  if says_keyed(session) {
    expect not @has_skipped_keyed
      and not survivors.any(group => group.top.arithmetic.base.is_decimal())
    expect text.split_in(ascii_set("+-*/() ")).all(number => {
      digits = number.replace(".", "")
      digits.size <= 3 and digits.bytes.all(digit => digit.is_digit())
    })
  } else {
    expect @volunteered.has(text)
      or survivors.all(group => holds_every_number(group, question.calculation))
  }

  var built = texts(questions.on_operations(survivors)).filter(other => not @skipped.has(other))
  var ranks = built.map(other => (total_left(survivors, other), other.size))
  undivided = family.count(survivors).pow(2)
  if ranks.all(rank => rank.0 == undivided) and not @has_skipped_keyed {
    built = texts(questions.on_keyed_numbers(survivors))
    ranks = built.map(other => (total_left(survivors, other), other.size))
  }

  match question.purpose {
    :divide => {
      rank = (total_left(survivors, text), text.size)
      expect built.has(text) and rank.0 < undivided and rank == ranks.min()
    }
    :catch_outsider | :check_answers | :check_adder =>
      expect total_left(survivors, text) == undivided and ranks.all(rank => rank.0 == undivided)
  }
}

test "a well-known machine is singled out" {
  device = each(hp, pocket, system_360, double)
  expect interrogate(device, near(device)) == [alone(device)]
}

test "the device is never eliminated" (seed: Int) {
  set_time_limit(120s)
  var rng = random.new(seed)
  device = draw_machine(edit rng)
  expect has_machine(interrogate(device, near(device)), device)
}

test "a skipped question gives way to the next best" {
  groups = near(hp)
  first = best_division(groups, [])?.calculation else panic("these can be divided")
  second = best_division(groups, [first.text])?.calculation else panic("in more than one way")
  expect second.text != first.text and pairs_left(groups, first) <= pairs_left(groups, second)
}

test "of the questions that divide equally well, the shortest is asked first" {
  floor = with_rounding(hp, :floor)
  groups = [hp, floor].map(alone)
  separating = texts(questions.on_operations(groups))
    .filter(text => hp.answer(parsed(text)) != floor.answer(parsed(text)))
  expect not separating.map(text => text.size).is_sorted()

  var asked = List<Text>()
  while best_division(groups, asked) is some(question) { asked.push(question.calculation.text) }
  expect Set.of(asked) == Set.of(separating) and asked.map(text => text.size).is_sorted()
}

test "there's nothing to ask about no candidates" { expect best_division([], []) is none }

test "related bases are separated even if every question for any base misses the difference" {
  device = Machine {
    arithmetic: Arithmetic {
      base: :quaternary,
      digits: 5,
      guard: :no_digits,
      rounding: :floor,
      product_rounding: :from_exact(:floor),
      quotient_rounding: :floor,
      key_rounding: :floor,
      underflow: :gradual,
      min_exponent: -180,
    },
    display: Display { width: 3, shortening: :chop },
  }

  binary = family.in_base(:binary, 3).filter(group => group.top.arithmetic.digits == 10)
  expect interrogate(device, binary + near(device)) == [alone(device)]
}

test "a display's ties are found even if the range is short" {
  device = Machine {
    arithmetic: Arithmetic {
      ..system_360.arithmetic,
      digits: 5,
      underflow: :gradual,
      min_exponent: 0,
    },
    display: Display { width: each(8, 16), shortening: each(Shortening.all) },
  }

  expect interrogate(device, near(device)) == [alone(device)]
}

test "whatever is skipped or dropped, each question is the best one, and its numbers are exact" (
  seed: Int,
) {
  set_time_limit(120s)
  var rng = random.new(seed)
  device = draw_machine(edit rng)
  var user = User { device }
  var session = start_among(draw_candidates(edit rng, device))
  for _ in 0..rng.below(12) {
    user.judge(session)
    user.act(edit session, draw_action(edit rng), edit rng)
  }

  for number in user.slips { _ = session.reply("drop {number}") }

  // Skipping most questions gets down to the last choices, which are the repeats.
  skip_chance = if rng.chance(0.25) { 0.9 } else { 0.0 }
  while session.question is not none {
    user.judge(session)
    user.act(edit session, if rng.chance(skip_chance) { :skip } else { :answer }, edit rng)
  }

  expect has_machine(session.evidence.survivors, device)
}

test "a question for a base that a slip led to isn't repeated, unless the user supplied it" {
  device = Machine { ..double, display: hp.display }
  candidates = (near(hp) + near(device)).filter(
    group => group.top.arithmetic.guard is :exact
      and group.top.arithmetic.rounding is :half_up | :half_even
  )
  var session = start_among(candidates)
  _ = session.reply(hp.answer(open_question(session)).text())

  stale = open_question(session)
  expect not holds_every_number(alone(device), stale)
  is_volunteered = each(false, true)
  shown = device.answer(stale).text()
  _ = session.reply(if is_volunteered { "{stale.text} = {shown}" } else { shown })
  _ = session.reply("drop 1")
  expect has_machine(session.evidence.survivors, device)

  expect skip_all(edit session).has(stale.text) == is_volunteered
  expect report.conclusion(session.evidence, true).contains("may be hidden:\n\n  2. {stale.text}")
}
