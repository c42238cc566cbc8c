import random
import ./arithmetic { Arithmetic }
import ./machine { Machine }
import ./samples { draw_machine, has_machine, hp, near }

fn start(device: Machine) -> Session { Session.new(near(device), device.display.width) }

// Answers truthfully until the questions run out, and returns the last reply.
fn Session.answer_all(edit self, device: Machine) -> Text {
  var reply = ""
  while @question is some(question) { reply = @reply(device.answer(question.calculation).text()) }
  reply
}

test "ends with a description, and then works as the imitation" {
  var session = start(hp)
  expect session.answer_all(hp).contains("One candidate is left")
  expect session.ending() == :identified and session.farewell() == ""
  expect session.reply("1/3*3") == "0.9999999999\n"
  expect session.reply("1/") == "That isn't a calculation: expected a number.\n"
}

test "a line that's refused changes nothing" {
  var session = start(hp)
  before = session.prompt()
  (line, reply) = each(
    ("", ""),
    ("what", "Type a number"),
    ("1.2345678901", "That's more than 10 significant digits"),
    ("1 + = 2", "That isn't a calculation"),
    ("1 + 1 = ", "Type a number"),
    ("drop 1", "Say which answer"),
    ("drop", "Say which answer"),
  )
  expect session.reply(line).starts_with(reply)
  expect session.prompt() == before and session.evidence.entries.is_empty()
}

test "dropping an answer brings its candidates back" {
  var session = start(hp)
  expect session.reply("2/3 = 0.6666666666") == "" and session.reply("1e-99/2 = 0") == ""
  expect session.reply("drop 1") == ""

  var other = start(hp)
  _ = other.reply("1e-99/2 = 0")
  expect session.evidence.survivors == other.evidence.survivors
  expect session.prompt().contains("Question 3,")
  expect session.answer_all(hp).contains("One candidate is left")
}

test "skipping every question leaves every candidate, and says where they differ" {
  var session = start(hp), reply = ""
  while session.question is not none { reply = session.reply("skip") }
  expect reply.starts_with("\n{family.count(near(hp)).with_commas()} candidates are left")
  expect session.reply("1 + 1") == "2\n"
  expect session.reply("2/3").starts_with("0.6666666666  (other candidates differ")
}

test "stopping early lists what's left" {
  var session = start(hp)
  _ = session.reply("2/3 = 0.6666666667")
  expect session.ending() == :stopped_early
  expect session.farewell().contains("which haven't been separated yet")
  expect session.farewell().contains("\n  2/3 = 0.6666666667\n")
}

test "points out the answers that conflict, and goes on once one is dropped" {
  var session = start(hp)
  _ = session.reply("1e-50*1e-50 = 0")
  _ = session.reply("2/3 = 0.6666666667")
  expect session.reply("1e-60*1e-60 = 1e-120") == """

    The answers are contradictory. No candidate gives them all:

      1. 1e-50*1e-50 = 0
      2. 2/3 = 0.6666666667
      3. 1e-60*1e-60 = 1e-120

    If just one of them is wrong, it's among these:

      1. 1e-50*1e-50 = 0, where the other answers allow 1e-100
      3. 1e-60*1e-60 = 1e-120, where the other answers allow 0

    If the device gives the same answers again, its arithmetic isn't in this program's family.

    """
  expect session.ending() == :contradicted
  expect session.reply(each("1 + 1", "1 + 1 = 2", "skip")).starts_with("That wasn't used")
  expect session.reply("drop 2").contains("contradictory")
  expect session.reply("drop 3") == "" and session.answer_all(hp).contains("One candidate is left")
}

test "true answers end with the device among the candidates, and every answer checked" (seed: Int) {
  set_time_limit(120s)
  var rng = random.new(seed)
  device = draw_machine(edit rng)
  var session = start(device)
  expect not session.answer_all(device).contains("Nothing has checked")
  expect session.ending() == :identified and has_machine(session.evidence.survivors, device)
}

// The mistake is the hardest kind to notice: an answer that another candidate would give.
test "any one wrong answer is noticed, and is among those pointed out" (seed: Int) {
  set_time_limit(120s)
  var rng = random.new(seed)
  device = draw_machine(edit rng)
  var session = start(device)
  for _ in 0..rng.below(12) {
    if session.question is some(question) and question.purpose is :divide {
      _ = session.reply(device.answer(question.calculation).text())
    }
  }

  calculation = (session.question else panic("the checks are still to come")).calculation
  truth = device.answer(calculation)
  others =
    family.tally(session.evidence.survivors, calculation).keys().filter(other => other != truth)
  mistake = rng.choice(others)?.text() else "777"
  number = session.evidence.next_number
  ending = session.reply(mistake) + session.answer_all(device)
  expect session.ending() == :contradicted
  expect ending.contains("{number}. {calculation.text} = {mistake}, where the other answers allow")

  _ = session.reply("drop {number}")
  _ = session.answer_all(device)
  expect session.ending() == :identified and has_machine(session.evidence.survivors, device)
}

test "a device whose range is beyond the family's isn't mistaken for the deepest candidate" {
  var session = start(hp)
  deepest = Machine { ..hp, arithmetic: Arithmetic { ..hp.arithmetic, min_exponent: -1100 } }
  while session.question is some(question) {
    is_below = question.calculation.text == "1e-1100*5/7"
    _ = session.reply(
      if is_below { "7.142857143e-1101" } else { deepest.answer(question.calculation).text() }
    )
  }

  expect session.ending() == :contradicted
}
