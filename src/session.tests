import ./conversations { answer_all, start }
import ./samples { hp, near }

// For a test that mustn't depend on how a line is read.
pub fn record_directly(edit session: Session, answer: Answer) { _ = session.record(answer) }

test "ends with a description, and then works as the imitation" {
  var session = start(hp)
  expect answer_all(edit session, hp).contains("One candidate is left")
  expect session.ending() == :identified and session.farewell() == ""
  expect session.reply("1/3*3") == "0.9999999999\n"
  expect session.reply("2. - 1") == "1\n"
  expect session.reply("1/") == "That isn't a calculation: expected a number.\n"
}

test "a line that's refused changes nothing" {
  var session = start(hp)
  before = session.prompt()
  (line, reply) = each(
    ("", ""),
    ("what", "Type a number"),
    ("1.2345678901", "That's more than 10 significant digits"),
    ("1 + = 2", "That isn't a calculation"),
    ("1 + 1 = ", "Type a number"),
    ("drop 1", "Say which answer"),
    ("drop", "Say which answer"),
  )
  expect session.reply(line).starts_with(reply)
  expect session.prompt() == before and session.evidence.entries.is_empty()
}

test "dropping an answer brings its candidates back" {
  var session = start(hp)
  expect session.reply("2/3 = 0.6666666666") == "" and session.reply("1e-99/2 = 0") == ""
  expect session.reply("drop 1") == ""

  var other = start(hp)
  _ = other.reply("1e-99/2 = 0")
  expect session.evidence.survivors == other.evidence.survivors
  expect session.prompt().contains("Question 3,")
  expect answer_all(edit session, hp).contains("One candidate is left")
}

test "skipping every question leaves every candidate, and says where they differ" {
  var session = start(hp), reply = ""
  while session.question is not none { reply = session.reply("skip") }
  expect reply.starts_with("\n{family.count(near(hp)).with_commas()} candidates are left")
  expect session.reply("1 + 1") == "2\n"
  expect session.reply("2/3").starts_with("0.6666666666  (other candidates differ")
}

test "stopping early lists what's left" {
  var session = start(hp)
  _ = session.reply("2/3 = 0.6666666667")
  expect session.ending() == :stopped_early
  expect session.farewell().contains("which haven't been separated yet")
  expect session.farewell().contains("\n  2/3 = 0.6666666667\n")
}

test "points out the answers that conflict, and goes on once one is dropped" {
  var session = start(hp)
  _ = session.reply("1e-50*1e-50 = 0")
  _ = session.reply("2/3 = 0.6666666667")
  expect session.reply("1e-60*1e-60 = 1e-120") == """

    The answers are contradictory. No candidate gives them all:

      1. 1e-50*1e-50 = 0
      2. 2/3 = 0.6666666667
      3. 1e-60*1e-60 = 1e-120

    If just one of them is wrong, it's among these:

      1. 1e-50*1e-50 = 0, where the other answers allow 1e-100
      3. 1e-60*1e-60 = 1e-120, where the other answers allow 0

    If the device gives the same answers again, its arithmetic isn't in this program's family.

    """
  expect session.ending() == :contradicted
  expect session.reply(each("1 + 1", "1 + 1 = 2", "skip")).starts_with("That wasn't used")
  expect session.reply("drop 2").contains("contradictory")
  expect session.reply("drop 3") == ""
    and answer_all(edit session, hp).contains("One candidate is left")
}
