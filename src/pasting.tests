// Pasting a report's answers into a session, with their labels and repeats.
import random
import ./conversations { answer_all, open_question, start, start_among }
import ./evidence { Entry }
import ./family { Answer }
import ./report
import ./samples { draw_candidates, draw_machine, hp, parsed, system_360 }
import ./session { Session, record_directly }
import ./users { User, draw_action }

// What a new session records for the line, or else its reply.
fn taken_as(line: Str) -> Text {
  var session = start(hp)
  reply = session.reply(line)
  entry = session.evidence.entries.first() else return reply.trim()
  "answer {entry.number}: {entry.answer}"
}

// A calculation that may well start as a label does.
fn draw_spelling(edit rng: random.Rng) -> Text {
  ["2.", "12.", "2", "2.5"][rng.below(4)] + ["", " - 1", "-1", " / 3", " * 3. + 1"][rng.below(5)]
}

// A session that's stopped anywhere, and may be contradictory.
fn draw_session(edit rng: random.Rng) -> Session {
  device = draw_machine(edit rng)
  var user = User { device }
  var session = start_among(draw_candidates(edit rng, device))
  own = parsed(draw_spelling(edit rng))
  record_directly(edit session, Answer { calculation: own, reading: device.answer(own) })
  for _ in 0..rng.below(12) { user.act(edit session, draw_action(edit rng), edit rng) }
  if rng.chance(0.2) { _ = session.reply("777") }
  session
}

fn Session.restarted(self) -> Session { start_among(@evidence.candidates.groups) }

fn Session.answers(self) -> List<Text> { @evidence.entries.map(entry => entry.answer.text()) }

fn Session.unchecked(self) -> List<Entry> {
  @evidence.entries.filter(entry => not entry.rivals.is_empty())
}

// The report's paragraphs of answers. The first has them all, and a second has the unchecked ones.
fn Session.reported_lists(self) -> List<Text> {
  paragraphs = report.conclusion(@evidence, false).split_text("\n\n").map(lines => "{lines}")
  paragraphs.filter(lines => lines.contains(" = ") and not lines.contains(", where"))
}

fn Session.paste(edit self, lines: Str) {
  for line in lines.lines() { _ = @reply(line) }
}

fn Session.unchecked_numbers(self) -> List<Int> { @unchecked().map(entry => entry.number) }

test "an answer that a report shows can be pasted back" {
  var session = start(hp)
  _ = session.reply("1e9999*10 = 10e9999")
  expect session.farewell().contains("\n  1e9999*10 = 1e10000\n")

  var resumed = start(hp)
  expect resumed.reply("  1e9999*10 = 1e10000") == ""
  expect resumed.evidence.survivors == session.evidence.survivors
}

test taken_as {
  "12. 1/0 = error" => "answer 1: 1/0 = error"
  "2. -1 = -1"      => "answer 1: -1 = -1"
  "7. 2. - 1 = 1"   => "answer 1: 2. - 1 = 1"
  "2.-1 = 1"        => "answer 1: 2.-1 = 1"
  "2.5 - 1 = 1.5"   => "answer 1: 2.5 - 1 = 1.5"
  "-2. + 1 = -1"    => "answer 1: -2. + 1 = -1"
  "1 + 2. - 1 = 2"  => "answer 1: 1 + 2. - 1 = 2"
  ". 1 = 1"         => "That isn't a calculation: expected a number."
  "1. 2. 3 = 3"     => "That isn't a calculation: expected one of + - * /."
  "1. 0"            => "Type a number, error, skip, drop N, done or CALCULATION = ANSWER."
}

test "each list of answers in any report pastes back as just those answers" (seed: Int) {
  set_time_limit(120s)
  var rng = random.new(seed)
  session = draw_session(edit rng)
  meant = [session.answers(), session.unchecked().map(entry => entry.answer.text())]
  for at, list in session.reported_lists() {
    var resumed = session.restarted()
    resumed.paste(list)
    expect Set.of(resumed.answers()) == Set.of(meant[at])
  }
}

test "pasting a report with its numbers, or more than once, is the same as pasting it once" (
  seed: Int,
) {
  set_time_limit(120s)
  var rng = random.new(seed)
  session = draw_session(edit rng)
  var once = session.restarted(), often = session.restarted()
  for answer in session.answers() {
    unspaced = answer.replace(" ", "")
    once.paste(unspaced)
    for _ in 0..rng.between(1, 3) {
      often.paste(if rng.chance(0.5) { "{rng.below(30)}. {answer}" } else { unspaced })
    }
  }

  for list in session.reported_lists() { often.paste(list) }
  expect often.unchecked_numbers() == once.unchecked_numbers()
  expect often.evidence.survivors == once.evidence.survivors

  // Nor does it change the session that gave the report.
  var continued = copy session
  for list in session.reported_lists() { continued.paste(list) }
  expect continued == session
}

test "a finished session's answers leave nothing to ask, not even about the adder" {
  device = each(hp, system_360)
  var finished = start(device), resumed = start(device)
  _ = answer_all(edit finished, device)
  resumed.paste(finished.reported_lists()[0])
  expect resumed.ending() == :identified
}

test "a slip that's supplied twice is still noticed" {
  var session = start(hp)
  session.paste("10 + 5e-9 = 10\n10 + 5e-9 = 10")
  ending = answer_all(edit session, hp)
  expect session.ending() == :contradicted
  expect ending.contains("1. 10 + 5e-9 = 10, where the other answers allow 10.00000001")
}

test "a repeat may be spaced and written differently, but another answer isn't one" {
  var session = start(hp)
  _ = session.reply("10 + 5e-9 = 10")
  repeat = each("10+5e-9=1.0e1", "4.  10 \t+ 5e-9 = 10.0")
  expect session.reply(repeat) == "That's answer 1 already.\n"
  expect session.reply("17. 10 + 5e-9 = 10.00000001").contains("\n  2. 10 + 5e-9 = 10.00000001\n")

  expect session.ending() == :contradicted
  expect session.reply(repeat) == "That's answer 1 already.\n"
  expect session.reply("10 + = 10").starts_with("That wasn't used")
}

test "an answer that was dropped can be supplied again" {
  var session = start(hp)
  session.paste("12. 1/0 = error\ndrop 1")
  expect session.reply("1. 1/0 = error") == ""
  expect session.reply("1/0 = error") == "That's answer 2 already.\n"
}

test "when a calculation is asked again, only the answer by itself is a check" {
  var session = start(hp)
  _ = session.reply("2/3 = 0.6666666667")
  while open_question(session).text != "2/3" { _ = session.reply("skip") }
  expect session.reply("2/3 = 0.6666666667") == "That's answer 1 already.\n"
  expect session.unchecked_numbers() == [1]

  _ = session.reply("0.6666666667")
  expect session.unchecked_numbers() == [] and session.evidence.entries.size == 2
  expect session.reply("2. 2/3 = 0.6666666667") == "That's answer 1 already.\n"
}
