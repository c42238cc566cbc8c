import random
import ./conversations {
  answer_all, expect_to_notice, open_question, says_keyed, skip_all, start, start_among,
}
import ./evidence { Entry }
import ./family { Group }
import ./machine { Machine }
import ./samples { described, double, draw_candidates, draw_machine, has_machine, hp, near, parsed }
import ./users { User, draw_action }

test "ends with a description, and then works as the imitation" {
  var session = start(hp)
  expect answer_all(edit session, hp).contains("One candidate is left")
  expect session.ending() == :identified and session.farewell() == ""
  expect session.reply("1/3*3") == "0.9999999999\n"
  expect session.reply("2. - 1") == "1\n"
  expect session.reply("1/") == "That isn't a calculation: expected a number.\n"
}

test "a line that's refused changes nothing" {
  var session = start(hp)
  before = session.prompt()
  (line, reply) = each(
    ("", ""),
    ("what", "Type a number"),
    ("1.2345678901", "That's more than 10 significant digits"),
    ("1 + = 2", "That isn't a calculation"),
    ("1 + 1 = ", "Type a number"),
    ("drop 1", "Say which answer"),
    ("drop", "Say which answer"),
  )
  expect session.reply(line).starts_with(reply)
  expect session.prompt() == before and session.evidence.entries.is_empty()
}

test "dropping an answer brings its candidates back" {
  var session = start(hp)
  expect session.reply("2/3 = 0.6666666666") == "" and session.reply("1e-99/2 = 0") == ""
  expect session.reply("drop 1") == ""

  var other = start(hp)
  _ = other.reply("1e-99/2 = 0")
  expect session.evidence.survivors == other.evidence.survivors
  expect session.prompt().contains("Question 3,")
  expect answer_all(edit session, hp).contains("One candidate is left")
}

test "skipping every question leaves every candidate, and says where they differ" {
  var session = start(hp), reply = ""
  while session.question is not none { reply = session.reply("skip") }
  expect reply.starts_with("\n{family.count(near(hp)).with_commas()} candidates are left")
  expect session.reply("1 + 1") == "2\n"
  expect session.reply("2/3").starts_with("0.6666666666  (other candidates differ")
}

test "stopping early lists what's left" {
  var session = start(hp)
  _ = session.reply("2/3 = 0.6666666667")
  expect session.ending() == :stopped_early
  expect session.farewell().contains("which haven't been separated yet")
  expect session.farewell().contains("\n  2/3 = 0.6666666667\n")
}

test "points out the answers that conflict, and goes on once one is dropped" {
  var session = start(hp)
  _ = session.reply("1e-50*1e-50 = 0")
  _ = session.reply("2/3 = 0.6666666667")
  expect session.reply("1e-60*1e-60 = 1e-120") == """

    The answers are contradictory. No candidate gives them all:

      1. 1e-50*1e-50 = 0
      2. 2/3 = 0.6666666667
      3. 1e-60*1e-60 = 1e-120

    If just one of them is wrong, it's among these:

      1. 1e-50*1e-50 = 0, where the other answers allow 1e-100
      3. 1e-60*1e-60 = 1e-120, where the other answers allow 0

    If the device gives the same answers again, its arithmetic isn't in this program's family.

    """
  expect session.ending() == :contradicted
  expect session.reply(each("1 + 1", "1 + 1 = 2", "skip")).starts_with("That wasn't used")
  expect session.reply("drop 2").contains("contradictory")
  expect session.reply("drop 3") == ""
    and answer_all(edit session, hp).contains("One candidate is left")
}

test "an answer that a report shows can be pasted back" {
  var session = start(hp)
  _ = session.reply("1e9999*10 = 10e9999")
  expect session.farewell().contains("\n  1e9999*10 = 1e10000\n")

  var resumed = start(hp)
  expect resumed.reply("  1e9999*10 = 1e10000") == ""
  expect resumed.evidence.survivors == session.evidence.survivors
}

// What a new session records for the line, or else its reply.
fn taken_as(line: Str) -> Text {
  var session = start(hp)
  reply = session.reply(line)
  entry = session.evidence.entries.first() else return reply.trim()
  "answer {entry.number}: {entry.answer}"
}

test taken_as {
  "12. 1/0 = error" => "answer 1: 1/0 = error"
  "2. -1 = -1"      => "answer 1: -1 = -1"
  "7. 2. - 1 = 1"   => "answer 1: 2. - 1 = 1"
  "2.-1 = 1"        => "answer 1: 2.-1 = 1"
  "2.5 - 1 = 1.5"   => "answer 1: 2.5 - 1 = 1.5"
  "-2. + 1 = -1"    => "answer 1: -2. + 1 = -1"
  "1 + 2. - 1 = 2"  => "answer 1: 1 + 2. - 1 = 2"
  ". 1 = 1"         => "That isn't a calculation: expected a number."
  "1. 2. 3 = 3"     => "That isn't a calculation: expected one of + - * /."
  "1. 0"            => "Type a number, error, skip, drop N, done or CALCULATION = ANSWER."
}

// A calculation that may well start as a label does.
fn draw_spelling(edit rng: random.Rng) -> Text {
  ["2.", "12.", "2", "2.5"][rng.below(4)] + ["", " - 1", "-1", " / 3", " * 3. + 1"][rng.below(5)]
}

// A session that's stopped anywhere, and may be contradictory.
fn draw_session(edit rng: random.Rng) -> Session {
  device = draw_machine(edit rng)
  var user = User { device }
  var session = start_among(draw_candidates(edit rng, device))
  own = parsed(draw_spelling(edit rng))
  _ = session.record(Answer { calculation: own, reading: device.answer(own) })
  for _ in 0..rng.below(12) { user.act(edit session, draw_action(edit rng), edit rng) }
  if rng.chance(0.2) { _ = session.reply("777") }
  session
}

fn Session.restarted(self) -> Session { Session.new(@evidence.candidates, @width) }

fn Session.answers(self) -> List<Text> { @evidence.entries.map(entry => entry.answer.text()) }

fn Session.unchecked(self) -> List<Entry> {
  @evidence.entries.filter(entry => not entry.rivals.is_empty())
}

// The report's paragraphs of answers. The first has them all, and a second has the unchecked ones.
fn Session.reported_lists(self) -> List<Text> {
  paragraphs = report.conclusion(@evidence, false).split_text("\n\n").map(lines => "{lines}")
  paragraphs.filter(lines => lines.contains(" = ") and not lines.contains(", where"))
}

fn Session.paste(edit self, lines: Str) {
  for line in lines.lines() { _ = @reply(line) }
}

test "each list of answers in any report pastes back as just those answers" (seed: Int) {
  set_time_limit(120s)
  var rng = random.new(seed)
  session = draw_session(edit rng)
  meant = [session.answers(), session.unchecked().map(entry => entry.answer.text())]
  for at, list in session.reported_lists() {
    var resumed = session.restarted()
    resumed.paste(list)
    expect Set.of(resumed.answers()) == Set.of(meant[at])
  }
}

fn Session.unchecked_numbers(self) -> List<Int> { @unchecked().map(entry => entry.number) }

test "pasting a report with its numbers, or more than once, is the same as pasting it once" (
  seed: Int,
) {
  set_time_limit(120s)
  var rng = random.new(seed)
  session = draw_session(edit rng)
  var once = session.restarted(), often = session.restarted()
  for answer in session.answers() {
    unspaced = answer.replace(" ", "")
    once.paste(unspaced)
    for _ in 0..rng.between(1, 3) {
      often.paste(if rng.chance(0.5) { "{rng.below(30)}. {answer}" } else { unspaced })
    }
  }

  for list in session.reported_lists() { often.paste(list) }
  expect often.unchecked_numbers() == once.unchecked_numbers()
  expect often.evidence.survivors == once.evidence.survivors

  // Nor does it change the session that gave the report.
  var continued = copy session
  for list in session.reported_lists() { continued.paste(list) }
  expect continued == session
}

test "a slip that's supplied twice is still noticed" {
  var session = start(hp)
  session.paste("10 + 5e-9 = 10\n10 + 5e-9 = 10")
  ending = answer_all(edit session, hp)
  expect session.ending() == :contradicted
  expect ending.contains("1. 10 + 5e-9 = 10, where the other answers allow 10.00000001")
}

test "a repeat may be spaced and written differently, but another answer isn't one" {
  var session = start(hp)
  _ = session.reply("10 + 5e-9 = 10")
  repeat = each("10+5e-9=1.0e1", "4.  10 \t+ 5e-9 = 10.0")
  expect session.reply(repeat) == "That's answer 1 already.\n"
  expect session.reply("17. 10 + 5e-9 = 10.00000001").contains("\n  2. 10 + 5e-9 = 10.00000001\n")

  expect session.ending() == :contradicted
  expect session.reply(repeat) == "That's answer 1 already.\n"
  expect session.reply("10 + = 10").starts_with("That wasn't used")
}

test "an answer that was dropped can be supplied again" {
  var session = start(hp)
  session.paste("12. 1/0 = error\ndrop 1")
  expect session.reply("1. 1/0 = error") == ""
  expect session.reply("1/0 = error") == "That's answer 2 already.\n"
}

test "when a calculation is asked again, only the answer by itself is a check" {
  var session = start(hp)
  _ = session.reply("2/3 = 0.6666666667")
  while open_question(session).text != "2/3" { _ = session.reply("skip") }
  expect session.reply("2/3 = 0.6666666667") == "That's answer 1 already.\n"
  expect session.unchecked_numbers() == [1]

  _ = session.reply("0.6666666667")
  expect session.unchecked_numbers() == [] and session.evidence.entries.size == 2
  expect session.reply("2. 2/3 = 0.6666666667") == "That's answer 1 already.\n"
}

const single = "--base 2 --digits 24 --guard exact --rounding half-even"
const single_range = "--underflow flush --min-exponent -126 --display 9"

// Answers truly, as far as the first question on keyed numbers.
fn start_at_keyed_numbers(device: Machine) -> Session {
  var session = start(device)
  while not says_keyed(session) {
    _ = session.reply(device.answer(open_question(session)).text())
  }

  session
}

test "chopped keyed numbers are found" {
  options = "{single} --key-rounding chop {single_range}"
  var session = start_at_keyed_numbers(described(options))
  expect session.prompt().contains(", to divide 2 candidates, with keyed numbers:\n")
  ending = answer_all(edit session, described(options))
  expect ending.contains("One candidate is left") and ending.ends_with("imitate {options}\n")
}

test "a slip that would change only the keyed numbers is noticed" {
  devices = ["", "--key-rounding chop"].map(option => described("{single} {option} {single_range}"))
  (device, other) = each((devices[0], devices[1]), (devices[1], devices[0]))
  var session = start_at_keyed_numbers(device)
  expect_to_notice(edit session, device, other.answer(open_question(session)).text())
}

test "a device that converts strangely gets an imitation, after one skip" {
  device = described("{single} {single_range}")
  var session = start_at_keyed_numbers(device)
  number = session.evidence.next_number
  expect session.reply("3e-5").contains("contradictory")
  expect session.reply("drop {number}") == "" and says_keyed(session)

  var ending = session.reply("skip")
  while session.question is some(question) {
    expect not says_keyed(session)
    ending = session.reply(device.answer(question.calculation).text())
  }

  expect ending.starts_with("\n2 candidates are left") and ending.contains(" half-even,chop ")
  expect ending.ends_with("imitate {single} {single_range}\n")
    and not ending.contains("Nothing has checked")
}

test "skipping a check of keyed numbers leaves their answer unchecked" {
  device = described("{single} --key-rounding chop {single_range}")
  var session = start_at_keyed_numbers(device), skips = 0
  (number, first) = (session.evidence.next_number, open_question(session))
  var ending = session.reply(device.answer(first).text())
  while session.question is some(question) {
    if says_keyed(session) { skips += 1 }
    ending = session.reply(
      if says_keyed(session) { "skip" } else { device.answer(question.calculation).text() }
    )
  }

  expect skips == 1 and ending.contains("One candidate is left")
  expect ending.contains("may be hidden:\n\n  {number}. {first.text} = ")
}

test "keyed numbers wait until no decimal candidate is left" {
  device = Machine { ..double, display: hp.display }
  var chopping = device
  chopping.arithmetic.key_rounding = :chop
  var session = start_among([device, chopping, hp].map(top => Group { top, lowest: -1100 }))
  expect skip_all(edit session).all(text => not text.contains("."))
}

fn start_with_limit(device: Machine, limit: Str) -> Session {
  candidates = Candidates.new(near(device), Limit.read(limit) else panic("a bad sample"))
  Session.new(candidates, device.display.width)
}

test "an answer that overflows eliminates nothing, and the imitation gives it" {
  var session = start_with_limit(hp, "1e100")
  before = session.evidence.survivors
  expect session.reply("1e60*1e60 = error") == "" and session.evidence.survivors == before

  ending = answer_all(edit session, hp)
  expect ending.contains("One candidate is left") and ending.contains("\n  1e60*1e60 = error\n")
  command = ending.lines().last()?.trim().strip_prefix("whatfloat imitate ") else panic("it's last")
  expect described(command).answer(parsed("1e60*1e60")) == :error
}

test "an answer that's past the limit gets no imitation" {
  var session = start_with_limit(hp, "1e100")
  ending = session.reply("1e60*1e60 = 1e120")
  expect session.ending() == :contradicted and not ending.contains("whatfloat imitate")
  expect ending.contains("1. 1e60*1e60 = 1e120, where the other answers allow error\n")
}

test "candidates differ at the prompt only if some of them stay below the limit" {
  var session = start_with_limit(hp, "1e100")
  _ = skip_all(edit session)
  expect session.reply("2e60*1e60/3") == "error\n"
  expect session.reply("9.999999999e99 + 9e89").starts_with("9.999999999e99  (other candidates")
}

test "stopping early gives the limit in the description and the command, but not the table" {
  var farewell = start_with_limit(hp, "2^127").farewell()
  for added in ["  Overflow       a result of 2^127 or more is an error\n", " --overflow 2^127"] {
    expect farewell.contains(added)
    farewell = farewell.replace(added, "")
  }

  expect farewell == start(hp).farewell()
}

// Returns the prompts, up to the end of the questions.
fn Session.prompts_for(edit self, device: Machine) -> List<Text> {
  var prompts = List<Text>()
  while @question is some(question) {
    prompts.push(@prompt())
    _ = @reply(device.answer(question.calculation).text())
  }

  prompts
}

test "a limit that no question reaches leaves the questions as they were" (seed: Int) {
  set_time_limit(120s)
  var rng = random.new(seed)
  device = draw_machine(edit rng)
  var plain = start(device)
  var limited = start_with_limit(device, if device.display.width < 26 { "1e18" } else { "1e23" })
  expect limited.prompts_for(device) == plain.prompts_for(device)
}

const short_and_wide = "--base 4 --digits 5 --guard exact --rounding chop --underflow flush"
  + " --min-exponent -4 --display 30"

test "a device is found even if a question would have reached its limit" {
  limit = each("1e18", "4^37", "1.89e22")
  device = described("{short_and_wide} --overflow {limit}")
  var session = start_with_limit(device, limit)
  _ = answer_all(edit session, device)
  expect session.ending() == :identified
  expect has_machine(session.evidence.survivors, device)
}

// The decimal rival chops 4^37 to just under that limit, so the question would make a check.
test "a question isn't asked if one of its numbers overflows" {
  (limit, is_asked) = each(("4^37", false), ("1.89e22", true))
  device = described(short_and_wide)
  rival = described(short_and_wide.replace("base 4", "base 10"))
  groups = [device, rival].map(top => Group { top, lowest: -4 })
  var session = Session.new(Candidates.new(groups, Limit.read(limit)), 30)
  _ = session.reply("1/3 = {device.answer(parsed("1/3"))}")
  expect skip_all(edit session).has("4^37 + 4^-4") == is_asked
}
