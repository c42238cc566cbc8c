import random
import server/scenarios
import ./conversations { answer_all, skip_all, start }
import ./family { Candidates, Group }
import ./machine { Machine }
import ./main { expect_answers, hp_options, three_digits }
import ./samples { described, draw_machine, has_machine, hp, near, parsed }
import ./session { Session }

fn start_with_limit(device: Machine, limit: Str) -> Session {
  candidates = Candidates.new(near(device), Limit.read(limit) else panic("a bad sample"))
  Session.new(candidates, device.display.width)
}

// Returns the prompts, up to the end of the questions.
fn Session.prompts_for(edit self, device: Machine) -> List<Text> {
  var prompts = List<Text>()
  while @question is some(question) {
    prompts.push(@prompt())
    _ = @reply(device.answer(question.calculation).text())
  }

  prompts
}

const short_and_wide = "--base 4 --digits 5 --guard exact --rounding chop --underflow flush"
  + " --min-exponent -4 --display 30"

test "a limit is shown as it was typed" {
  text = each("1", "1.", "01.0", ".1e1", "2^0", "1.7E+38", "100^9999", "9".repeat(5000))
  expect Limit.read(text)?.text() == text
}

test "a limit is one unsigned number" {
  text = each("", "x", "+5", "-5", "(5)", " 5", "5 ", "2*5", "1,000", "3^9", "1e", "1e10000")
  expect Limit.read(text) is none
}

test "a limit is at least 1" {
  expect Limit.read(each("0", "0e100", "2^-1", "1e-9999", "0.{"9".repeat(99)}")) is none
}

test "a number or a step that reaches the limit is an error" with scenarios {
  expect_answers("{hp_options} --overflow 1e100", [
    ("1e60*1e60", "error"),
    ("-1e60*1e40", "error"),
    ("9.999999999e99", "9.999999999e99"),
    ("1e100", "error"),
    ("9.9999999995e99", "error"),
    ("9.999999999e99 + 4e89", "9.999999999e99"),
    ("9.999999999e99 + 5e89", "error"),
    ("1e60*1e60/1e60", "error"),
    ("1e60*(1e60/1e60)", "1e60"),
    ("0*1e100", "error"),
    ("1e50/1e-50", "error"),
    ("1e-60*1e-60", "0"),
  ])
}

test "overflow goes by each step's own rounding, and not the display's" with scenarios {
  expect_answers(
    "{hp_options.replace("digits 10", "digits 13")} --product-rounding chop --overflow 1e100",
    [
      ("9.999999999999e99", "1e100"),
      ("9.999999999999e99 + 1e87", "error"),
      ("9.999999999999e99*1.000000000001", "error"),
      ("1.000000000001e50*9.99999999999e49", "1e100"),
      ("1.000000000001e50/1e-50", "error"),
    ],
  )
}

test "a limit can be a power" with scenarios {
  binary = "--base 2 --digits 24 --guard exact --min-exponent -126 --display 7"
  expect_answers("{binary} --rounding half-even --underflow gradual --overflow 2^128", [
    ("2^127", "1.701412e38"),
    ("2^127*2", "error"),
    ("3.4028235e38", "3.402823e38"),
    ("3.4028236e38", "error"),
    ("3.4028235e38 + 2^102", "3.402823e38"),
    ("3.4028235e38 + 2^103", "error"),
    ("-2^127 - 2^127", "error"),
  ])
}

test "a limit is taken exactly, even if the machine can't hold it" with scenarios {
  limit = each("1005", "1000.{"0".repeat(99)}1", "1010")
  expect_answers("{three_digits} --rounding floor --underflow flush --overflow {limit}", [
    ("1009", "1e3"),
    ("1010", "error"),
    ("1000 + 9", "1e3"),
    ("-1000 - 1", "error"),
    ("-1009", "-1e3"),
    ("2^10", "error"),
  ])
}

test "gradual underflow can round up to the lowest limit" with scenarios {
  fixed_point = three_digits.replace("-9", "0")
  expect_answers("{fixed_point} --rounding half-up --underflow gradual --overflow 1", [
    ("0.994", "0.99"),
    ("0.995", "error"),
    ("0", "0"),
  ])
}

test "an answer that overflows eliminates nothing, and the imitation gives it" {
  var session = start_with_limit(hp, "1e100")
  before = session.evidence.survivors
  expect session.reply("1e60*1e60 = error") == "" and session.evidence.survivors == before

  ending = answer_all(edit session, hp)
  expect ending.contains("One candidate is left") and ending.contains("\n  1e60*1e60 = error\n")
  command = ending.lines().last()?.trim().strip_prefix("whatfloat imitate ") else panic("it's last")
  expect described(command).answer(parsed("1e60*1e60")) == :error
}

test "an answer that's past the limit gets no imitation" {
  var session = start_with_limit(hp, "1e100")
  ending = session.reply("1e60*1e60 = 1e120")
  expect session.ending() == :contradicted and not ending.contains("whatfloat imitate")
  expect ending.contains("1. 1e60*1e60 = 1e120, where the other answers allow error\n")
}

test "candidates differ at the prompt only if some of them stay below the limit" {
  var session = start_with_limit(hp, "1e100")
  _ = skip_all(edit session)
  expect session.reply("2e60*1e60/3") == "error\n"
  expect session.reply("9.999999999e99 + 9e89").starts_with("9.999999999e99  (other candidates")
}

test "stopping early gives the limit in the description and the command, but not the table" {
  var farewell = start_with_limit(hp, "2^127").farewell()
  for added in ["  Overflow       a result of 2^127 or more is an error\n", " --overflow 2^127"] {
    expect farewell.contains(added)
    farewell = farewell.replace(added, "")
  }

  expect farewell == start(hp).farewell()
}

test "a limit that no question reaches leaves the questions as they were" (seed: Int) {
  set_time_limit(120s)
  var rng = random.new(seed)
  device = draw_machine(edit rng)
  var plain = start(device)
  var limited = start_with_limit(device, if device.display.width < 26 { "1e18" } else { "1e23" })
  expect limited.prompts_for(device) == plain.prompts_for(device)
}

test "a device is found even if a question would have reached its limit" {
  limit = each("1e18", "4^37", "1.89e22")
  device = described("{short_and_wide} --overflow {limit}")
  var session = start_with_limit(device, limit)
  _ = answer_all(edit session, device)
  expect session.ending() == :identified
  expect has_machine(session.evidence.survivors, device)
}

// The decimal rival chops 4^37 to just under that limit, so the question would make a check.
test "a question isn't asked if one of its numbers overflows" {
  (limit, is_asked) = each(("4^37", false), ("1.89e22", true))
  device = described(short_and_wide)
  rival = described(short_and_wide.replace("base 4", "base 10"))
  groups = [device, rival].map(top => Group { top, lowest: -4 })
  var session = Session.new(Candidates.new(groups, Limit.read(limit)), 30)
  _ = session.reply("1/3 = {device.answer(parsed("1/3"))}")
  expect skip_all(edit session).has("4^37 + 4^-4") == is_asked
}
