// A device whose range is outside the family's doesn't pass for a candidate. The scripts in test/
// try the outsiders that a Machine can't hold.
import random
import ./arithmetic { Arithmetic }
import ./conversations { answer_all, start }
import ./machine { Machine }
import ./samples { described, draw_machine, hp }
import ./session { Session }

test "a device whose range is beyond the family's isn't mistaken for the deepest candidate" {
  var session = start(hp)
  deepest = Machine { ..hp, arithmetic: Arithmetic { ..hp.arithmetic, min_exponent: -1100 } }
  while session.question is some(question) {
    is_below = question.calculation.text == "1e-1100*5/7"
    _ = session.reply(
      if is_below { "7.142857143e-1101" } else { deepest.answer(question.calculation).text() }
    )
  }

  expect session.ending() == :contradicted
}

test "a device whose range is shorter than any candidate's isn't mistaken for the shortest" {
  device = described(
    "--base 4 --digits 5 --guard exact --rounding to-odd --underflow error --min-exponent -3"
      + " --display 3"
  )
  var session = Session.from_whole_family(3, none)
  _ = answer_all(edit session, device)
  expect session.ending() == :contradicted
}

test "no device passes for a candidate with a longer range" (seed: Int, is_error: Bool) {
  set_time_limit(120s)
  var rng = random.new(seed)
  var device = draw_machine(edit rng)
  device.arithmetic.underflow = if is_error { :error } else { :flush }
  device.arithmetic.min_exponent = 2 - device.arithmetic.digits
  var session = start(device)
  _ = answer_all(edit session, device)
  expect session.ending() == :contradicted
}
