// These tests run the real main on a simulated machine.
import server/scenarios { CommandResult, run_command }

pub fn with_tool(scene: fn()) { scenarios.run(main, autostart: false, scene) }

const hp = "--base 10 --digits 10 --guard exact --rounding half-up --underflow flush "
  + "--min-exponent -99 --display 10"

test "imitates the calculations that it's given, or else its input" with scenarios {
  with_tool(() => {
    expected = CommandResult { stdout: "0.6666666667\n-1e-9\nerror\n" }
    expect run_command("imitate {hp} 2/3 (4/3-1)*3-1 1/0") == expected
    expect run_command("imitate {hp}", input: "2/3\n\n(4/3 - 1)*3 - 1\r\n1/0") == expected
  })
}

test "a calculation after -- may start with a minus sign, and the input is ignored" with scenarios {
  options = "--base 16 --digits 6 --guard 1 --rounding chop --underflow flush --min-exponent -65"
    + " --display 7 --display-rounding chop"
  with_tool(() => {
    expect run_command("imitate {options} -- 0.1 '-(4/3 - 1)*3 + 1' 16^-65/2", input: "1 + 1\n")
      == CommandResult { stdout: "0.09999996\n9.536743e-7\n0\n" }
  })
}

// Expects each calculation's answer from the machine that has these options.
fn expect_answers(options: Str, cases: [(Str, Str)]) {
  input = cases.map(case => "{case.0}\n").join("")
  stdout = cases.map(case => "{case.1}\n").join("")
  with_tool(() => {
    expect run_command("imitate {options}", input: input) == CommandResult { stdout }
  })
}

test "nothing that's given to imitate has a label" with scenarios {
  expect_answers(hp, [("2. - 1", "1"), ("2. -3e5", "-299998"), ("12. * 2", "24")])
}

const three_digits = "--base 10 --digits 3 --guard exact --min-exponent -9 --display 3"

test "half-down takes a tie toward zero" with scenarios {
  expect_answers("{three_digits} --rounding half-down --underflow flush", [
    ("1 + 0.005", "1"),
    ("1.01 + 0.005", "1.01"),
    ("-1.01 - 0.005", "-1.01"),
    ("1 + 0.00501", "1.01"),
    ("1.5*1.01", "1.51"),
    ("2.03/2", "1.01"),
    ("1.015", "1.01"),
    ("9.99 + 0.005", "9.99"),
  ])
}

test "half-ceiling takes a tie upward, and a keyed one before its minus sign" with scenarios {
  expect_answers("{three_digits} --rounding half-ceiling --underflow flush", [
    ("1 + 0.005", "1.01"),
    ("-1 - 0.005", "-1"),
    ("-1.01 - 0.005", "-1.01"),
    ("-1 - 0.00501", "-1.01"),
    ("1.5*1.01", "1.52"),
    ("-1.5*1.01", "-1.51"),
    ("2.03/-2", "-1.01"),
    ("1.015", "1.02"),
    ("-1.015", "-1.02"),
  ])
}

test "half-ceiling sees a tie in what a guard digit leaves" with scenarios {
  binary = "--base 2 --digits 24 --guard 1 --min-exponent -128 --display 7"
  expect_answers("{binary} --rounding half-ceiling --underflow flush", [
    ("1 + 2^-24 - 1", "1.192093e-7"),
    ("1 + 3*2^-24 - 1", "2.384186e-7"),
    ("-1 - 2^-24 + 1", "0"),
    ("-1 - 3*2^-24 + 1", "-1.192093e-7"),
    ("-1 - (2^-24 + 2^-30) + 1", "0"),
  ])
}

test "half-ceiling takes a tie upward in gradual underflow" with scenarios {
  expect_answers("{three_digits} --rounding half-ceiling --underflow gradual", [
    ("1e-11/2", "1e-11"),
    ("-1e-11/2", "0"),
    ("3e-11/2", "2e-11"),
    ("-3e-11/2", "-1e-11"),
    ("-1e-11*0.501", "-1e-11"),
  ])
}

test "half-down leaves a tie below the range" with scenarios {
  expect_answers("{three_digits} --rounding half-down --underflow error", [
    ("9.995e-10", "error"),
    ("9.9951e-10", "1e-9"),
  ])
}

test "a product that rounds up into the range doesn't underflow" with scenarios {
  (underflow, below) = each(("flush", "0"), ("error", "error"))
  expect_answers("{three_digits} --rounding half-up --underflow {underflow}", [
    ("2.15e-5*4.65e-5", "1e-9"),
    ("2.14e-5*4.67e-5", below),
  ])
}

test "a display has neither half-down nor half-ceiling" with scenarios {
  rounding = each("half-down", "half-ceiling")
  options = "{three_digits} --rounding {rounding} --underflow flush --display-rounding {rounding}"
  with_tool(() => {
    refusal = run_command("imitate {options}", input: "1\n")
    expect refusal.exit_code == 2 and refusal.stdout == ""
    expect refusal.stderr.contains("display-rounding")
  })
}

test "products can be chopped while the rest is rounded" with scenarios {
  roundings = "--rounding half-up --product-rounding chop"
  expect_answers("{three_digits} {roundings} --underflow flush", [
    ("1.5*1.05", "1.57"),
    ("-1.5*1.05", "-1.57"),
    ("2/3", "0.667"),
    ("1 + 0.005", "1.01"),
    ("1.005", "1.01"),
    ("2/3*7", "4.66"),
    ("2.15e-5*4.65e-5", "0"),
  ])
}

test "sums, products and quotients each have their own rounding" with scenarios {
  roundings = "--rounding chop --product-rounding half-up --quotient-rounding floor"
  expect_answers("{three_digits} {roundings} --underflow error", [
    ("1.5*1.05", "1.58"),
    ("2/3", "0.666"),
    ("-1/3", "-0.334"),
    ("1 + 0.009", "1"),
    ("1.009", "1"),
    ("2.15e-5*4.65e-5", "1e-9"),
    ("2.14e-5*4.67e-5", "error"),
  ])
}

test "no-guard chops a product before its leading zero is shifted out" with scenarios {
  roundings = "--rounding half-up --product-rounding no-guard"
  expect_answers("{three_digits} {roundings} --underflow flush", [
    ("1*1.23", "1.2"),
    ("1.23*10", "12"),
    ("9*1.23", "11"),
    ("4.56*7.89", "35.9"),
    ("-2*4.99", "-9.9"),
    ("2*5.09", "10.1"),
    ("1.23/1", "1.23"),
    ("0*1.23", "0"),
  ])
}

test "no-guard loses a whole digit of the machine's base" with scenarios {
  hexadecimal = "--base 16 --digits 14 --guard 0 --min-exponent -65 --display 7"
  roundings = "--rounding chop --product-rounding no-guard"
  expect_answers("{hexadecimal} {roundings} --underflow flush", [
    ("1 + 16^-13 - 1", "2.220446e-16"),
    ("(1 + 16^-13)*1 - 1", "0"),
    ("(1 + 16^-12)*1 - 1", "3.552714e-15"),
    ("(8 + 16^-13)*2 - 16", "0"),
    ("(8 + 8*16^-13)*2 - 16", "3.552714e-15"),
  ])
}

test "keyed numbers can be chopped while results are rounded" with scenarios {
  binary = "--base 2 --digits 24 --guard exact --min-exponent -126 --display 9"
  roundings = "--rounding half-even --key-rounding chop"
  expect_answers("{binary} {roundings} --underflow gradual", [
    ("0.1", "0.099999994"),
    ("-0.1", "-0.099999994"),
    ("1/10", "0.100000001"),
    ("1.1 - 11/10", "-1.1920929e-7"),
    ("16777219", "16777218"),
    ("16777216 + 3", "16777220"),
  ])
}

test "gradual underflow loses digits by the operation's own rounding" with scenarios {
  roundings = "--rounding half-up --quotient-rounding chop --key-rounding ceiling"
  expect_answers("{three_digits} {roundings} --underflow gradual", [
    ("3e-11/2", "1e-11"),
    ("3e-11*0.5", "2e-11"),
    ("1.1e-11", "2e-11"),
    ("-1.1e-11", "-2e-11"),
    ("1.001", "1.01"),
    ("2/3", "0.666"),
  ])
}

test "no-guard chops in gradual underflow" with scenarios {
  roundings = "--rounding ceiling --product-rounding no-guard"
  expect_answers("{three_digits} {roundings} --underflow gradual", [
    ("3e-11*0.5", "1e-11"),
    ("3e-11/2", "2e-11"),
    ("1.29e-9*1", "1.2e-9"),
    ("1.29e-9*0.9", "1.16e-9"),
    ("-1.29e-9*0.9", "-1.16e-9"),
  ])
}

test "only products can be no-guard" with scenarios {
  (others, option, word) = each(
    ("", "--rounding", "no-guard"),
    ("--rounding half-up", "--quotient-rounding", "no-guard"),
    ("--rounding half-up", "--key-rounding", "no-guard"),
    ("--rounding half-up", "--display-rounding", "no-guard"),
    ("--rounding half-up", "--product-rounding", "unguarded"),
  )
  with_tool(() => {
    refusal =
      run_command("imitate {three_digits} --underflow flush {option} {word} {others}", input: "1\n")
    expect refusal.exit_code == 2 and refusal.stdout == "" and refusal.stderr.contains(option)
  })
}

test "a number or a step that reaches the limit is an error" with scenarios {
  expect_answers("{hp} --overflow 1e100", [
    ("1e60*1e60", "error"),
    ("-1e60*1e40", "error"),
    ("9.999999999e99", "9.999999999e99"),
    ("1e100", "error"),
    ("9.9999999995e99", "error"),
    ("9.999999999e99 + 4e89", "9.999999999e99"),
    ("9.999999999e99 + 5e89", "error"),
    ("1e60*1e60/1e60", "error"),
    ("1e60*(1e60/1e60)", "1e60"),
    ("0*1e100", "error"),
    ("1e50/1e-50", "error"),
    ("1e-60*1e-60", "0"),
  ])
}

test "overflow goes by each step's own rounding, and not the display's" with scenarios {
  expect_answers(
    "{hp.replace("digits 10", "digits 13")} --product-rounding chop --overflow 1e100",
    [
      ("9.999999999999e99", "1e100"),
      ("9.999999999999e99 + 1e87", "error"),
      ("9.999999999999e99*1.000000000001", "error"),
      ("1.000000000001e50*9.99999999999e49", "1e100"),
      ("1.000000000001e50/1e-50", "error"),
    ],
  )
}

test "a limit can be a power" with scenarios {
  binary = "--base 2 --digits 24 --guard exact --min-exponent -126 --display 7"
  expect_answers("{binary} --rounding half-even --underflow gradual --overflow 2^128", [
    ("2^127", "1.701412e38"),
    ("2^127*2", "error"),
    ("3.4028235e38", "3.402823e38"),
    ("3.4028236e38", "error"),
    ("3.4028235e38 + 2^102", "3.402823e38"),
    ("3.4028235e38 + 2^103", "error"),
    ("-2^127 - 2^127", "error"),
  ])
}

test "a limit is taken exactly, even if the machine can't hold it" with scenarios {
  limit = each("1005", "1000.{"0".repeat(99)}1", "1010")
  expect_answers("{three_digits} --rounding floor --underflow flush --overflow {limit}", [
    ("1009", "1e3"),
    ("1010", "error"),
    ("1000 + 9", "1e3"),
    ("-1000 - 1", "error"),
    ("-1009", "-1e3"),
    ("2^10", "error"),
  ])
}

test "gradual underflow can round up to the lowest limit" with scenarios {
  fixed_point = three_digits.replace("-9", "0")
  expect_answers("{fixed_point} --rounding half-up --underflow gradual --overflow 1", [
    ("0.994", "0.99"),
    ("0.995", "error"),
    ("0", "0"),
  ])
}

test "imitate refuses a limit that isn't one unsigned number of at least 1" with scenarios {
  limit = each("2*1e99", "-1e100", "0.5", "")
  with_tool(() => {
    refusal = run_command("imitate {hp} --overflow {limit}", input: "1\n")
    expect refusal.exit_code == 2 and refusal.stdout == "" and refusal.stderr.contains("--overflow")
  })
}

test "stops at a calculation that it can't read" with scenarios {
  with_tool(() => {
    expect run_command("imitate {hp}", input: "1\n2 +\n3\n") == CommandResult {
      exit_code: 2,
      stdout: "1\n",
      stderr: "whatfloat: \"2 +\": expected a number\n",
    }
  })
}

test "passes over a blank line and an error, but not a power of 3" with scenarios {
  options = "--base 2 --digits 24 --guard exact --rounding half-even --underflow gradual"
    + " --min-exponent -126 --display 4 --display-rounding half-even"
  with_tool(() => {
    result = run_command("imitate {options}", input: "2^-6\n\n3*2^-6\n1/0\n3^2\n1\n")
    expect result.exit_code == 2 and result.stdout == "0.01562\n0.04688\nerror\n"
    expect result.stderr.contains("power")
  })
}

test "refuses a machine that's outside the family" with scenarios {
  (good, bad) =
    each(("base 10", "base 7"), ("digits 10", "digits 19"), ("digits 10", "digits 2"), ("-99", "1"))
  with_tool(() => {
    refusal = run_command("imitate {hp.replace(good, bad)} 1")
    expect refusal.exit_code == 2 and refusal.stdout == ""
  })
}

test "identifies a simulated device, from the whole family" with scenarios {
  set_time_limit(120s)
  with_tool(() => {
    result = run_command("simulate {hp}")
    expect result.exit_code == 0 and result.stdout.contains("One candidate is left")
    expect result.stdout.contains("whatfloat imitate {hp}\n")
  })
}

test "asks, and says what's known when the user stops" with scenarios {
  set_time_limit(120s)
  input = each("-3e-9\ndone\nunread\n", "-3e-9")
  with_tool(() => {
    result = run_command("ask --display 10", input: input)
    expect result.exit_code == 3 and not result.stdout.contains("unread")
    expect result.stdout.contains(" candidates:\n  (-10/7 + 1)*7 + 3 = -3e-9\n\nQuestion 2,")
    expect result.stdout.contains("haven't been separated yet")
  })
}

test "an impossible answer gets no imitation" with scenarios {
  set_time_limit(120s)
  with_tool(() => {
    result = run_command("ask --display 10", input: "1 + 1 = 3\n")
    expect result.exit_code == 1 and not result.stdout.contains("whatfloat imitate")
    expect result.stdout.contains("1. 1 + 1 = 3, where the other answers allow 2\n")
  })
}

// What hp shows for its first four questions, as a report gives them.
const first_answers: List<Text> = [
  "(-10/7 + 1)*7 + 3 = -3e-9",
  "-3e5 - (5e-5 + 1e-5) - (5e-5 + 1e-6) - (5e-5 + 1e-7) - (5e-5 + 1e-8) + 3e5 = -4e-4",
  "-3e5 + (5e-5 + 1e-5) + (5e-5 + 1e-6) + (5e-5 + 1e-7) + (5e-5 + 1e-8) + 3e5 = 4e-4",
  "7/4*(1 + 1e-9) - 7/4 = 2e-9",
]

const plain_list = first_answers.map(answer => "  {answer}").join("\n")
const numbered_list = List.filled_by(4, at => "  {at + 1}. {first_answers[at]}").join("\n")

// Expects the report on just those four answers, with none of them checked.
fn expect_first_answers(result: CommandResult) {
  expect result.exit_code == 3 and result.stdout.contains("\n16,425 candidates are left")
  expect result.stdout.contains("that was supplied:\n\n{plain_list}\n\n")
  expect result.stdout.contains("may be hidden:\n\n{numbered_list}\n\n")
}

test "a contradiction's answers can be pasted, apart from the one that it doubts" with scenarios {
  set_time_limit(120s)
  doubted = "= 2e-8, where the other answers allow 2e-9 or 1e-9 or 0"
  input = "{numbered_list.replace("= 2e-9", doubted)}\n2e-9\ndone\n"
  with_tool(() => {
    result = run_command("ask --display 10", input: input)
    expect_first_answers(result)
    expect result.stdout.contains("{doubted}\nType a number, error, skip,")
  })
}

test "pasting both of a report's lists checks nothing" with scenarios {
  set_time_limit(120s)
  with_tool(() => {
    result = run_command("ask --display 10", input: "{plain_list}\n{numbered_list}\ndone\n")
    expect_first_answers(result)
    for at, answer in first_answers {
      expect result.stdout.contains("{answer}\nThat's answer {at + 1} already.\n\nQuestion 5,")
    }
  })
}

test "simulate takes a limit of 1e18, and gives it last, as it was typed" with scenarios {
  set_time_limit(120s)
  options = "{hp.replace("digits 10", "digits 13")} --display-rounding chop --overflow 10.0E+17"
  with_tool(() => {
    result = run_command("simulate {options}")
    expect result.exit_code == 0 and result.stdout.ends_with("whatfloat imitate {options}\n")
    expect result.stdout.contains("  Overflow       a result of 10.0E+17 or more is an error\n")
  })
}

test "ask and simulate refuse a limit that isn't a number of at least 1e18" with scenarios {
  command = each("ask --display 8", "simulate {hp}")
  limit = each("1e8", "2^59", "999999999999999999.9", "2*1e99")
  with_tool(() => {
    refusal = run_command("{command} --overflow {limit}", input: "done\n")
    expect refusal.exit_code == 2 and refusal.stdout == "" and refusal.stderr.contains("--overflow")
  })
}
