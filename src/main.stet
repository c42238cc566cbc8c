import cli
import io
import system
import ./calculation
import ./evidence { Evidence }
import ./family { Answer }
import ./machine { Machine }
import ./options { MachineOptions }
import ./planner
import ./report

// Works out the arithmetic of a calculating device, and imitates it.
type Command =
  | simulate(MachineOptions)                           // question a simulated device
  | imitate(calculations: List<Text>, MachineOptions)  // do these, or each line of input

Command is cli.Cli

const exit_bad_input: u8 = 2

type BadCalculation { text: Text, problem: calculation.Problem }

fn print_answer(device: Machine, text: Str) {
  parsed = calculation.parse(text) catch problem { fail BadCalculation { text, problem } }
  Console.print(device.answer(parsed).text())
}

fn imitate(device: Machine, calculations: [Text]) {
  for text in calculations { print_answer(device, text) }
  if not calculations.is_empty() { return }

  io.stdin().each_line(f: line => {
    text = line.utf8_lossy()
    if not text.is_blank() { print_answer(device, text) }
  })
}

// Only the device's answers, and the width of its display, reach the evidence.
fn simulate_device(device: Machine) {
  var evidence = Evidence.new(family.whole(device.display.width))
  while planner.best_division(evidence.survivors, []) is some(question) {
    reading = device.answer(question)
    Console.print("{evidence.next_number}. {question.text} = {reading}")
    evidence.add(Answer { calculation: question, reading })
  }

  Console.print(report.conclusion(evidence, true))
}

fn run(command: Command) -> u8 {
  match command {
    :simulate(described) => simulate_device(described.machine())
    :imitate(calculations, described) => imitate(described.machine(), calculations)
  }

  0
}

fn main() -> u8 {
  command = cli.read<Command>("whatfloat") catch e { return cli.report(e) }
  run(command) catch e {
    match e {
      BadCalculation(bad) => {
        message = system.unquoted_line(bad.problem.message)
        io.report(exit_bad_input, "whatfloat: {bad.text}: {message}")
      }
      io.Error(reason) => io.report(exit_bad_input, "whatfloat: {reason}")
    }
  }
}
