// These tests run the real main on a simulated machine.
import server/scenarios { CommandResult, run_command }

pub fn with_tool(scene: fn()) { scenarios.run(main, autostart: false, scene) }

pub const hp_options = "--base 10 --digits 10 --guard exact --rounding half-up --underflow flush "
  + "--min-exponent -99 --display 10"

pub const three_digits = "--base 10 --digits 3 --guard exact --min-exponent -9 --display 3"

// Expects each calculation's answer from the machine that has these options.
pub fn expect_answers(options: Str, cases: [(Str, Str)]) {
  input = cases.map(case => "{case.0}\n").join("")
  stdout = cases.map(case => "{case.1}\n").join("")
  with_tool(() => {
    expect run_command("imitate {options}", input: input) == CommandResult { stdout }
  })
}

test "imitates the calculations that it's given, or else its input" with scenarios {
  with_tool(() => {
    expected = CommandResult { stdout: "0.6666666667\n-1e-9\nerror\n" }
    expect run_command("imitate {hp_options} 2/3 (4/3-1)*3-1 1/0") == expected
    expect run_command("imitate {hp_options}", input: "2/3\n\n(4/3 - 1)*3 - 1\r\n1/0") == expected
  })
}

test "a calculation after -- may start with a minus sign, and the input is ignored" with scenarios {
  options = "--base 16 --digits 6 --guard 1 --rounding chop --underflow flush --min-exponent -65"
    + " --display 7 --display-rounding chop"
  with_tool(() => {
    expect run_command("imitate {options} -- 0.1 '-(4/3 - 1)*3 + 1' 16^-65/2", input: "1 + 1\n")
      == CommandResult { stdout: "0.09999996\n9.536743e-7\n0\n" }
  })
}

test "nothing that's given to imitate has a label" with scenarios {
  expect_answers(hp_options, [("2. - 1", "1"), ("2. -3e5", "-299998"), ("12. * 2", "24")])
}

test "a display has neither half-down nor half-ceiling" with scenarios {
  rounding = each("half-down", "half-ceiling")
  options = "{three_digits} --rounding {rounding} --underflow flush --display-rounding {rounding}"
  with_tool(() => {
    refusal = run_command("imitate {options}", input: "1\n")
    expect refusal.exit_code == 2 and refusal.stdout == ""
    expect refusal.stderr.contains("display-rounding")
  })
}

test "only products can be no-guard" with scenarios {
  (others, option, word) = each(
    ("", "--rounding", "no-guard"),
    ("--rounding half-up", "--quotient-rounding", "no-guard"),
    ("--rounding half-up", "--key-rounding", "no-guard"),
    ("--rounding half-up", "--display-rounding", "no-guard"),
    ("--rounding half-up", "--product-rounding", "unguarded"),
  )
  with_tool(() => {
    refusal =
      run_command("imitate {three_digits} --underflow flush {option} {word} {others}", input: "1\n")
    expect refusal.exit_code == 2 and refusal.stdout == "" and refusal.stderr.contains(option)
  })
}

test "imitate refuses a limit that isn't one unsigned number of at least 1" with scenarios {
  limit = each("2*1e99", "-1e100", "0.5", "")
  with_tool(() => {
    refusal = run_command("imitate {hp_options} --overflow {limit}", input: "1\n")
    expect refusal.exit_code == 2 and refusal.stdout == "" and refusal.stderr.contains("--overflow")
  })
}

test "stops at a calculation that it can't read" with scenarios {
  with_tool(() => {
    expect run_command("imitate {hp_options}", input: "1\n2 +\n3\n") == CommandResult {
      exit_code: 2,
      stdout: "1\n",
      stderr: "whatfloat: \"2 +\": expected a number\n",
    }
  })
}

test "passes over a blank line and an error, but not a power of 3" with scenarios {
  options = "--base 2 --digits 24 --guard exact --rounding half-even --underflow gradual"
    + " --min-exponent -126 --display 4 --display-rounding half-even"
  with_tool(() => {
    result = run_command("imitate {options}", input: "2^-6\n\n3*2^-6\n1/0\n3^2\n1\n")
    expect result.exit_code == 2 and result.stdout == "0.01562\n0.04688\nerror\n"
    expect result.stderr.contains("power")
  })
}

test "refuses a machine that's outside the family" with scenarios {
  (good, bad) =
    each(("base 10", "base 7"), ("digits 10", "digits 19"), ("digits 10", "digits 2"), ("-99", "1"))
  with_tool(() => {
    refusal = run_command("imitate {hp_options.replace(good, bad)} 1")
    expect refusal.exit_code == 2 and refusal.stdout == ""
  })
}

test "identifies a simulated device, from the whole family" with scenarios {
  set_time_limit(120s)
  with_tool(() => {
    result = run_command("simulate {hp_options}")
    expect result.exit_code == 0 and result.stdout.contains("One candidate is left")
    expect result.stdout.contains("whatfloat imitate {hp_options}\n")
  })
}

test "asks, and says what's known when the user stops" with scenarios {
  set_time_limit(120s)
  input = each("-3e-9\ndone\nunread\n", "-3e-9")
  with_tool(() => {
    result = run_command("ask --display 10", input: input)
    expect result.exit_code == 3 and not result.stdout.contains("unread")
    expect result.stdout.contains(" candidates:\n  (-10/7 + 1)*7 + 3 = -3e-9\n\nQuestion 2,")
    expect result.stdout.contains("haven't been separated yet")
  })
}

test "an impossible answer gets no imitation" with scenarios {
  set_time_limit(120s)
  with_tool(() => {
    result = run_command("ask --display 10", input: "1 + 1 = 3\n")
    expect result.exit_code == 1 and not result.stdout.contains("whatfloat imitate")
    expect result.stdout.contains("1. 1 + 1 = 3, where the other answers allow 2\n")
  })
}

// What hp shows for its first four questions, as a report gives them.
const first_answers: List<Text> = [
  "(-10/7 + 1)*7 + 3 = -3e-9",
  "-3e5 - (5e-5 + 1e-5) - (5e-5 + 1e-6) - (5e-5 + 1e-7) - (5e-5 + 1e-8) + 3e5 = -4e-4",
  "-3e5 + (5e-5 + 1e-5) + (5e-5 + 1e-6) + (5e-5 + 1e-7) + (5e-5 + 1e-8) + 3e5 = 4e-4",
  "7/4*(1 + 1e-9) - 7/4 = 2e-9",
]

const plain_list = first_answers.map(answer => "  {answer}").join("\n")
const numbered_list = List.filled_by(4, at => "  {at + 1}. {first_answers[at]}").join("\n")

// Expects the report on just those four answers, with none of them checked.
fn expect_first_answers(result: CommandResult) {
  expect result.exit_code == 3 and result.stdout.contains("\n16,425 candidates are left")
  expect result.stdout.contains("that was supplied:\n\n{plain_list}\n\n")
  expect result.stdout.contains("may be hidden:\n\n{numbered_list}\n\n")
}

test "a contradiction's answers can be pasted, apart from the one that it doubts" with scenarios {
  set_time_limit(120s)
  doubted = "= 2e-8, where the other answers allow 2e-9 or 1e-9 or 0"
  input = "{numbered_list.replace("= 2e-9", doubted)}\n2e-9\ndone\n"
  with_tool(() => {
    result = run_command("ask --display 10", input: input)
    expect_first_answers(result)
    expect result.stdout.contains("{doubted}\nType a number, error, skip,")
  })
}

test "pasting both of a report's lists checks nothing" with scenarios {
  set_time_limit(120s)
  with_tool(() => {
    result = run_command("ask --display 10", input: "{plain_list}\n{numbered_list}\ndone\n")
    expect_first_answers(result)
    for at, answer in first_answers {
      expect result.stdout.contains("{answer}\nThat's answer {at + 1} already.\n\nQuestion 5,")
    }
  })
}

test "simulate takes a limit of 1e18, and gives it last, as it was typed" with scenarios {
  set_time_limit(120s)
  options =
    "{hp_options.replace("digits 10", "digits 13")} --display-rounding chop --overflow 10.0E+17"
  with_tool(() => {
    result = run_command("simulate {options}")
    expect result.exit_code == 0 and result.stdout.ends_with("whatfloat imitate {options}\n")
    expect result.stdout.contains("  Overflow       a result of 10.0E+17 or more is an error\n")
  })
}

test "ask and simulate refuse a limit that isn't a number of at least 1e18" with scenarios {
  command = each("ask --display 8", "simulate {hp_options}")
  limit = each("1e8", "2^59", "999999999999999999.9", "2*1e99")
  with_tool(() => {
    refusal = run_command("{command} --overflow {limit}", input: "done\n")
    expect refusal.exit_code == 2 and refusal.stdout == "" and refusal.stderr.contains("--overflow")
  })
}
