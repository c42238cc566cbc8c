import cli
import io
import system
import ./calculation
import ./display { Width }
import ./machine { Machine }
import ./options { MachineOptions }
import ./overflow { Limit }
import ./session { Ending, Session }

// Works out the arithmetic of a calculating device, and imitates it.
type Command =
  | ask(AskOptions)  // question a real device, whose answers you type
  | simulate(SimulateOptions)  // question a simulated device
  | imitate(calculations: List<Text>, MachineOptions)  // do these, or each line of input

data AskOptions {
  display: Width,    // how many significant decimal digits the device shows
  overflow: Limit?,  // a number of this size or more is an error
} where leaves_room(overflow), "--overflow has to be at least 1e18"

type SimulateOptions = MachineOptions
  where leaves_room(it.overflow), "--overflow has to be at least 1e18"

// Whether there's room below the limit for the questions.
fn leaves_room(limit: Limit?) -> Bool { limit?.reaches_place(18) else true }

AskOptions is cli.Cli { overflow as "--overflow LIMIT" }
Command is cli.Cli

const exit_bad_input: u8 = 2

table exit_code(ending: Ending) -> u8 {
  :identified    => 0
  :contradicted  => 1
  :stopped_early => 3
}

fn ask(width: Width, limit: Limit?) -> Ending {
  io.write_stdout("{session.instructions}\n")
  var conversation = Session.from_whole_family(width, limit), input = io.stdin()
  is_echoed = Terminal.is_terminal(:input) and Terminal.is_terminal(:output)
  loop {
    io.write_stdout(conversation.prompt())
    bytes = input.read_line() else {
      io.write_stdout("\n")
      break
    }

    line = bytes.utf8_lossy()
    if not is_echoed { io.write_stdout("{line}\n") }
    if line.trim() == "done" { break }
    io.write_stdout(conversation.reply(line))
  }

  io.write_stdout(conversation.farewell())
  conversation.ending()
}

// The session learns only what a user would tell it: the display's width, the limit, and each
// answer's text.
fn simulate_device(described: MachineOptions) -> Ending {
  device = described.machine()
  var conversation = Session.from_whole_family(described.display, described.overflow)
  while conversation.question is some(question) {
    line = device.answer(question.calculation).text()
    io.write_stdout("{conversation.prompt()}{line}\n")
    io.write_stdout(conversation.reply(line))
  }

  conversation.ending()
}

type BadCalculation { text: Text, problem: calculation.Problem }

fn print_answer(device: Machine, text: Str, print: fn([u8]) fails io.Error) {
  parsed = calculation.parse(text) catch problem { fail BadCalculation { text, problem } }
  print("{device.answer(parsed)}\n")
}

fn imitate(device: Machine, calculations: [Text], print: fn([u8]) fails io.Error) {
  for text in calculations { print_answer(device, text, print) }
  if not calculations.is_empty() { return }

  io.stdin().each_line(f: line => {
    text = line.utf8_lossy()
    if not text.is_blank() { print_answer(device, text, print) }
  })
}

fn run(print: fn([u8]) fails io.Error) -> u8 {
  // If `read` printed the help itself, it would end the program before main checks the output.
  command = cli.read<Command>("whatfloat", prints_help: false) catch e { return cli.report(e) }
  match command {
    :ask(chosen) => exit_code(ask(chosen.display, chosen.overflow))
    :simulate(described) => exit_code(simulate_device(described))
    :imitate(calculations, described) => {
      imitate(described.machine(), calculations, print)
      0
    }
  }
}

fn main() -> u8 {
  var code: u8 = 0

  // This fails if any output was lost, however it was printed.
  io.with_stdout(print => { code = run(print) }) catch e {
    return match e {
      BadCalculation(bad) => {
        message = system.unquoted_line(bad.problem.message)
        io.report(exit_bad_input, "whatfloat: {bad.text}: {message}")
      }
      io.Error(reason) => io.report(exit_bad_input, "whatfloat: {reason}")
    }
  }

  code
}
