// The conversation. It takes the user's lines and returns text, and does no input or output.
import ./calculation { Problem }
import ./display { Misread, Width, parse_reading }
import ./evidence { Evidence }
import ./family { Answer, Candidates }
import ./input { Line }
import ./overflow { Limit }
import ./planner { Question }
import ./questions
import ./report

pub const instructions = """
  Do each calculation on the device, with * and / before + and -, and otherwise from left to right.
  Build a power such as 2^-24 exactly, by halving and squaring, and not with a power key.
  A few questions may test how a number such as 8.2 is converted. Skipping one skips them all.
  Type what the display shows in scientific mode, such as -3e-9, or one of these:

    error                  the device showed an error
    skip                   ask something else
    CALCULATION = ANSWER   supply an answer of your own
    drop N                 take back answer N
    done                   stop, and say what's known
  """

pub type Session {
  width: Width,
  pub readonly evidence: Evidence,
  skipped: List<Text> = [],
  // The calculations that the user chose.
  volunteered: List<Text> = [],
  // This is none once there's nothing more to ask.
  pub readonly question: Question? = none,
}

pub type Ending = identified | contradicted | stopped_early

pub fn Session.from_whole_family(width: Width, limit: Limit?) -> Session {
  Session.new(Candidates.new(family.whole(width), limit), width)
}

pub fn Session.new(take candidates: Candidates, width: Width) -> Session {
  var session = Session { width, evidence: Evidence.new(candidates) }
  session.plan()
  session
}

fn Session.plan(edit self) {
  @question = planner.next_question(@evidence, @skipped, @volunteered)
}

pub fn Session.prompt(self) -> Text {
  if @ending() is :contradicted {
    return "\nTake back a wrong answer with `drop N`, or type `done`: "
  }

  question = @question else return "\nType a calculation for the imitation, or `done`: "
  purpose = match question.purpose {
    :divide => "to divide {family.count(@evidence.survivors).with_commas()} candidates"
    :catch_outsider | :check_answers | :check_adder => "to check the answers so far"
  }

  topic = if question.topic is :keyed_numbers { ", with keyed numbers" } else { "" }
  "\nQuestion {@evidence.next_number}, {purpose}{topic}:\n  {question.calculation.text} = "
}

// Stopping at the first contradiction means that dropping one answer can always end it.
const not_used = "That wasn't used, since the answers are contradictory.\n"

// Returns whole lines, or nothing. A line that's refused changes nothing.
pub fn Session.reply(edit self, typed: Str) -> Text {
  @obey(input.read(typed, @width)) catch e {
    // Correcting the line wouldn't get it used.
    if @ending() is :contradicted { return not_used }

    match e {
      Problem(problem) => "That isn't a calculation: {problem.message}.\n"
      Misread(:not_a_number) =>
        "Type a number, error, skip, drop N, done or CALCULATION = ANSWER.\n"
      Misread(:too_many_digits) =>
        "That's more than {@width} significant digits. If the device shows more, raise --display.\n"
    }
  }
}

fn Session.obey(edit self, line: Line) -> Text {
  match line {
    :blank => ""
    :drop(number) => @drop_answer(number)
    :own_answer(answer) => @volunteer(answer)
    :response(text) => @respond(text)
  }
}

fn Session.drop_answer(edit self, number: Int?) -> Text {
  if number is some(given) and @evidence.remove(given) { return @move_on() }
  "Say which answer to drop, by its number.\n"
}

fn Session.volunteer(edit self, answer: Answer) -> Text {
  // A whole line may just have been pasted again, so recording it would let a slip check itself.
  if @evidence.entries.first_where(entry => is_repeat(answer, entry.answer)) is some(first) {
    return "That's answer {first.number} already.\n"
  }

  if @ending() is :contradicted { return not_used }

  @volunteered.push(answer.calculation.text)
  @record(answer)
}

fn is_repeat(answer: Answer, earlier: Answer) -> Bool {
  answer.reading == earlier.reading
    and unspaced(answer.calculation.text) == unspaced(earlier.calculation.text)
}

fn unspaced(text: Str) -> Text { text.words().list().join("") }

// Takes the text as what the prompt asked for.
fn Session.respond(edit self, text: Str) -> Text {
  if @ending() is :contradicted { return not_used }

  question = @question else return @calculate(text)
  if text == "skip" { return @skip(question) }
  @record(Answer { calculation: question.calculation, reading: parse_reading(text, @width) })
}

fn Session.skip(edit self, question: Question) -> Text {
  match question.topic {
    :operations => @skipped.push(question.calculation.text)
    :keyed_numbers => @skipped.extend(questions.for_keyed_numbers)
  }

  @move_on()
}

fn Session.record(edit self, answer: Answer) -> Text {
  @evidence.add(answer)
  @move_on()
}

// Chooses the next question, or else concludes.
fn Session.move_on(edit self) -> Text {
  @plan()
  if @question is none { "\n{report.conclusion(@evidence, true)}\n" } else { "" }
}

fn Session.calculate(self, line: Str) -> Text {
  device = report.imitation(@evidence) else panic("a contradiction was dealt with first")
  parsed = calculation.parse(line)
  is_disputed = family.tally(@evidence.survivors, parsed).size > 1
  note = if is_disputed {
    "  (other candidates differ, so the device's answer would help)"
  } else {
    ""
  }

  "{device.answer(parsed)}{note}\n"
}

pub fn Session.ending(self) -> Ending {
  if @evidence.survivors.is_empty() { return :contradicted }
  if @question is none { :identified } else { :stopped_early }
}

// What's left to say if the user stops now.
pub fn Session.farewell(self) -> Text {
  question = @question else return ""
  "\n{report.conclusion(@evidence, question.purpose is not :divide)}\n"
}
