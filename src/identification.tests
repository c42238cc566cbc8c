// Whole sessions find a device that's a candidate, and notice any one slip on the way.
import random
import ./conversations { expect_to_find, expect_to_notice, open_question, start }
import ./digits { Base }
import ./family
import ./machine { Machine }
import ./samples { draw_in_base, draw_machine }
import ./session { Session }

test "true answers end with the device among the candidates, and every answer checked" (seed: Int) {
  set_time_limit(120s)
  var rng = random.new(seed)
  device = draw_machine(edit rng)
  var session = start(device)
  expect_to_find(edit session, device)
}

// The mistake is the hardest kind to notice: an answer that another candidate would give.
fn Session.slip_later(edit self, device: Machine, edit rng: random.Rng) {
  for _ in 0..rng.below(12) {
    if @question is some(question) and question.purpose is :divide {
      _ = @reply(device.answer(question.calculation).text())
    }
  }

  truth = device.answer(open_question(self))
  others =
    family.tally(@evidence.survivors, open_question(self)).keys().filter(other => other != truth)
  expect_to_notice(edit self, device, rng.choice(others)?.text() else "777")
}

test "any one wrong answer is noticed, and is among those pointed out" (seed: Int) {
  set_time_limit(120s)
  var rng = random.new(seed)
  device = draw_machine(edit rng)
  var session = start(device)
  session.slip_later(device, edit rng)
}

// A session that starts as a user's does takes seconds, so these tests have few inputs to draw
// from.
type FewSeeds = Int where 0 <= it < 3

test "from the whole family, a device is found, and a wrong answer is noticed" (
  base: Base,
  seed: FewSeeds,
) {
  set_time_limit(120s)
  var rng = random.new(10 * base.radix + seed)
  width = rng.between(3, 30)
  device = draw_in_base(edit rng, base, width)
  var truthful = Session.from_whole_family(width, none)
  var careless = copy truthful
  expect_to_find(edit truthful, device)
  careless.slip_later(device, edit rng)
}

test "a first answer that leads to any base is noticed" (base: Base, other_base: Base) {
  set_time_limit(120s)
  var rng = random.new(1000 * base.radix + other_base.radix)
  width = rng.between(3, 30)
  device = draw_in_base(edit rng, base, width)
  var session = Session.from_whole_family(width, none), other = device
  while other.answer(open_question(session)) == device.answer(open_question(session)) {
    other = draw_in_base(edit rng, other_base, width)
  }

  expect_to_notice(edit session, device, other.answer(open_question(session)).text())
}
