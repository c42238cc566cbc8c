// The options that describe a machine on a command line.
import cli
import ./arithmetic { Arithmetic, Digits, Guard, MinExponent, Underflow, is_precision }
import ./digits { Base, Rounding }
import ./display { Display, Shortening, Width }
import ./machine { Machine }

pub data MachineOptions {
  base: Base,                               // 2, 4, 8, 10, 16 or 100
  digits: Digits,                           // how many digits it keeps, in that base
  guard: Guard,                             // the adder's guard digits: 0, 1, 2, 3 or exact
  rounding: Rounding,                       // how a result is rounded
  underflow: Underflow,                     // what happens to a result below base^min-exponent
  min_exponent: MinExponent,                // the smallest number with all its digits is base^N
  display: Width,                           // how many significant decimal digits it shows
  display_rounding: Shortening = :half_up,  // how the display drops the other digits
} where is_precision(base, digits), "--digits has to be worth from 3 to 18 decimal digits"

pub MachineOptions is cli.Cli {
  base as "--base BASE"
  guard as "--guard N"
  rounding as "--rounding"
  underflow as "--underflow"
  display_rounding as "--display-rounding"
}

pub fn MachineOptions.machine(self) -> Machine {
  Machine {
    arithmetic: Arithmetic {
      base: @base,
      digits: @digits,
      guard: @guard,
      rounding: @rounding,
      underflow: @underflow,
      min_exponent: @min_exponent,
    },
    display: Display { width: @display, shortening: @display_rounding },
  }
}

// The options that describe this machine.
pub fn format(device: Machine) -> Text {
  unit = device.arithmetic
  shortening = device.display.shortening
  "--base {unit.base} --digits {unit.digits} --guard {unit.guard} --rounding {unit.rounding.word}"
    + " --underflow {unit.underflow.name} --min-exponent {unit.min_exponent}"
    + " --display {device.display.width}"
    + if shortening is :half_up { "" } else { " --display-rounding {shortening.rounding.word}" }
}
