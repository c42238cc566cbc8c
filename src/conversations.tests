// Ways to start a session and to answer it, which several files' tests use.
import ./calculation { Calculation }
import ./family { Candidates, Group }
import ./machine { Machine }
import ./samples { has_machine, near }
import ./session { Session }

pub fn start(device: Machine) -> Session { start_among(near(device)) }

pub fn start_among(take groups: List<Group>) -> Session {
  width = groups[0].top.display.width
  Session.new(Candidates.new(groups, none), width)
}

pub fn open_question(session: Session) -> Calculation {
  (session.question else panic("a question is open")).calculation
}

pub fn says_keyed(session: Session) -> Bool { session.prompt().contains("keyed numbers") }

// Answers truthfully until the questions run out, and returns the last reply.
pub fn answer_all(edit session: Session, device: Machine) -> Text {
  var reply = ""
  while session.question is some(question) {
    reply = session.reply(device.answer(question.calculation).text())
  }

  reply
}

// Returns the questions that are offered to a user who skips them all.
pub fn skip_all(edit session: Session) -> List<Text> {
  var offered = List<Text>()
  while session.question is some(question) {
    offered.push(question.calculation.text)
    _ = session.reply("skip")
  }

  offered
}

pub fn expect_to_find(edit session: Session, device: Machine) {
  expect not answer_all(edit session, device).contains("Nothing has checked")
  expect session.ending() == :identified and has_machine(session.evidence.survivors, device)
}

// Mistypes the next answer, and gives all the others truly.
pub fn expect_to_notice(edit session: Session, device: Machine, mistake: Str) {
  text = open_question(session).text
  number = session.evidence.next_number
  ending = session.reply(mistake) + answer_all(edit session, device)
  expect session.ending() == :contradicted and not ending.contains("whatfloat imitate")
  expect ending.contains("{number}. {text} = {mistake}, where the other answers allow")

  _ = session.reply("drop {number}")
  _ = answer_all(edit session, device)
  expect session.ending() == :identified and has_machine(session.evidence.survivors, device)
}
