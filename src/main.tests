// These tests run the real main on a simulated machine.
import server/scenarios { CommandResult, run_command }

fn with_tool(scene: fn()) { scenarios.run(main, autostart: false, scene) }

const hp = "--base 10 --digits 10 --guard exact --rounding half-up --underflow flush "
  + "--min-exponent -99 --display 10"

test "imitates the calculations that it's given, or else its input" with scenarios {
  with_tool(() => {
    expected = CommandResult { stdout: "0.6666666667\n-1e-9\nerror\n" }
    expect run_command("imitate {hp} 2/3 (4/3-1)*3-1 1/0") == expected
    expect run_command("imitate {hp}", input: "2/3\n\n(4/3 - 1)*3 - 1\r\n1/0") == expected
  })
}

test "stops at a calculation that it can't read" with scenarios {
  with_tool(() => {
    expect run_command("imitate {hp}", input: "1\n2 +\n3\n") == CommandResult {
      exit_code: 2,
      stdout: "1\n",
      stderr: "whatfloat: \"2 +\": expected a number\n",
    }
  })
}

test "refuses a machine that's outside the family" with scenarios {
  (good, bad) =
    each(("base 10", "base 7"), ("digits 10", "digits 19"), ("digits 10", "digits 2"), ("-99", "1"))
  with_tool(() => {
    refusal = run_command("imitate {hp.replace(good, bad)} 1")
    expect refusal.exit_code == 2 and refusal.stdout == ""
  })
}

test "identifies a simulated device, from the whole family" with scenarios {
  set_time_limit(120s)
  with_tool(() => {
    result = run_command("simulate {hp}")
    expect result.exit_code == 0 and result.stdout.contains("One candidate is left")
    expect result.stdout.contains("whatfloat imitate {hp}\n")
  })
}

test "asks, and says what's known when the user stops" with scenarios {
  set_time_limit(120s)
  input = each("-3e-9\ndone\nunread\n", "-3e-9")
  with_tool(() => {
    result = run_command("ask --display 10", input: input)
    expect result.exit_code == 3 and not result.stdout.contains("unread")
    expect result.stdout.contains(" candidates:\n  (-10/7 + 1)*7 + 3 = -3e-9\n\nQuestion 2,")
    expect result.stdout.contains("haven't been separated yet")
  })
}

test "an impossible answer gets no imitation" with scenarios {
  set_time_limit(120s)
  with_tool(() => {
    result = run_command("ask --display 10", input: "1 + 1 = 3\n")
    expect result.exit_code == 1 and not result.stdout.contains("whatfloat imitate")
    expect result.stdout.contains("1. 1 + 1 = 3, where the other answers allow 2\n")
  })
}
