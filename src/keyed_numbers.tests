// Sessions that get as far as the questions on keyed numbers.
import ./conversations {
  answer_all, expect_to_notice, open_question, says_keyed, skip_all, start, start_among,
}
import ./family { Group }
import ./machine { Machine }
import ./samples { described, double, hp }
import ./session { Session }

const single = "--base 2 --digits 24 --guard exact --rounding half-even"
const single_range = "--underflow flush --min-exponent -126 --display 9"

// Answers truly, as far as the first question on keyed numbers.
fn start_at_keyed_numbers(device: Machine) -> Session {
  var session = start(device)
  while not says_keyed(session) {
    _ = session.reply(device.answer(open_question(session)).text())
  }

  session
}

test "chopped keyed numbers are found" {
  options = "{single} --key-rounding chop {single_range}"
  var session = start_at_keyed_numbers(described(options))
  expect session.prompt().contains(", to divide 2 candidates, with keyed numbers:\n")
  ending = answer_all(edit session, described(options))
  expect ending.contains("One candidate is left") and ending.ends_with("imitate {options}\n")
}

test "a slip that would change only the keyed numbers is noticed" {
  devices = ["", "--key-rounding chop"].map(option => described("{single} {option} {single_range}"))
  (device, other) = each((devices[0], devices[1]), (devices[1], devices[0]))
  var session = start_at_keyed_numbers(device)
  expect_to_notice(edit session, device, other.answer(open_question(session)).text())
}

test "a device that converts strangely gets an imitation, after one skip" {
  device = described("{single} {single_range}")
  var session = start_at_keyed_numbers(device)
  number = session.evidence.next_number
  expect session.reply("3e-5").contains("contradictory")
  expect session.reply("drop {number}") == "" and says_keyed(session)

  var ending = session.reply("skip")
  while session.question is some(question) {
    expect not says_keyed(session)
    ending = session.reply(device.answer(question.calculation).text())
  }

  expect ending.starts_with("\n2 candidates are left") and ending.contains(" half-even,chop ")
  expect ending.ends_with("imitate {single} {single_range}\n")
    and not ending.contains("Nothing has checked")
}

test "skipping a check of keyed numbers leaves their answer unchecked" {
  device = described("{single} --key-rounding chop {single_range}")
  var session = start_at_keyed_numbers(device), skips = 0
  (number, first) = (session.evidence.next_number, open_question(session))
  var ending = session.reply(device.answer(first).text())
  while session.question is some(question) {
    if says_keyed(session) { skips += 1 }
    ending = session.reply(
      if says_keyed(session) { "skip" } else { device.answer(question.calculation).text() }
    )
  }

  expect skips == 1 and ending.contains("One candidate is left")
  expect ending.contains("may be hidden:\n\n  {number}. {first.text} = ")
}

test "a pasted question on keyed numbers is still one when it's repeated" {
  device = described("{single} {single_range}")
  var session = start_at_keyed_numbers(device), headed = List<Text>()
  pasted = open_question(session)
  _ = session.reply("{pasted.text} = {device.answer(pasted)}")
  while session.question is some(question) {
    if says_keyed(session) { headed.push(question.calculation.text) }
    _ = session.reply("skip")
  }

  expect headed == [pasted.text]
}

test "keyed numbers wait until no decimal candidate is left" {
  device = Machine { ..double, display: hp.display }
  var chopping = device
  chopping.arithmetic.key_rounding = :chop
  var session = start_among([device, chopping, hp].map(top => Group { top, lowest: -1100 }))
  expect skip_all(edit session).all(text => not text.contains("."))
}
