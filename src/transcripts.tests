// Whole sessions of the real main, whose output has to match a file in transcripts/ exactly.
import server/scenarios { CommandResult, run_command }
import ./main { with_tool }

const transcripts = embed "transcripts/"

fn expect_transcript(name: Str, command: Str, exit_code: u8, typed: [Str] = []) {
  file = transcripts.first_where(file => file.0 == name) else panic("there's no {name}")
  input = typed.map(line => "{line}\n").join("")
  with_tool(() => {
    expect run_command(command, input: input)
      == CommandResult { exit_code, stdout: file.1.utf8_lossy() }
  })
}

test "ask hands the limit on to the description, the command and the prompt" with scenarios {
  set_time_limit(120s)
  expect_transcript("calculator.txt", "ask --display 10 --overflow 1e100", exit_code: 0, typed: [
    "-3e-9", "-4e-4", "4e-4", "2e-9", "10.00000001", "0", "3.333333333e-37", "0", "3.333333333e-94",
    "0", "0", "3e-94", "0", "0", "2e-8", "-1e-10", "2e-7", "1.666666667e-99", "-1e-9", "1e60*1e60",
    "1e60*1e39", "done",
  ])
}

test "ask refuses, drops and records answers, and then stops early" with scenarios {
  set_time_limit(120s)
  command = "ask --display 10 --overflow 1e100"
  expect_transcript("dropped_answer.txt", command, exit_code: 3, typed: [
    "-3e-9", "-4e-4", "4e-4", "2e-9", "10.000000001", "10.00000001", "1e60*1e60 = 1e120", "skip",
    "drop 6", "1e60*1e60 = error", "1. 2. - 1 = 1", "done",
  ])
}

test "ask lists both ways to key a number, if that question is skipped" with scenarios {
  set_time_limit(120s)
  expect_transcript("skipped_keys.txt", "ask --display 9", exit_code: 0, typed: [
    "-2.38418579e-7", "-6.10351563e-5", "5.96046448e-7", "2.28881836e-5", "0", "0", "2.38418579e-7",
    "6.73161326e-29", "0", "0", "5.04870979e-29", "3.1346517e-38", "0", "2.3509887e-38", "skip",
    "0", "4.76837158e-7", "-5.96046448e-8", "6.10351563e-5", "0", "3.52648305e-38", "0.1", "1/10",
    "done",
  ])
}

test "simulate asks about keyed numbers last, both to divide and to check" with scenarios {
  set_time_limit(120s)
  command = "simulate --base 2 --digits 24 --guard exact --rounding half-even --underflow gradual"
    + " --min-exponent -126 --display 9 --display-rounding half-up --key-rounding chop"
    + " --overflow 3.40E+38"
  expect_transcript("chopped_keys.txt", command, exit_code: 0)
}

test "simulate ends with a sum that the other operations can't disguise" with scenarios {
  set_time_limit(120s)
  command = "simulate --base 2 --digits 32 --guard exact --rounding half-even --underflow flush"
    + " --min-exponent -128 --display 10 --display-rounding half-up --product-rounding half-up"
    + " --quotient-rounding half-up --key-rounding half-up"
  expect_transcript("disguised_sums.txt", command, exit_code: 1)
}

test "simulate checks that digits are lost below the longest range" with scenarios {
  set_time_limit(120s)
  command = "simulate --base 16 --digits 5 --guard exact --rounding chop --underflow gradual"
    + " --min-exponent -1097 --display 10 --display-rounding half-up"
  expect_transcript("deepest_range.txt", command, exit_code: 0)
}
