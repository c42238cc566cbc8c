// The options that describe a machine on a command line.
import cli
import ./arithmetic {
  Arithmetic, Digits, Guard, MinExponent, ProductRounding, Underflow, is_precision,
}
import ./digits { Base, Rounding }
import ./display { Display, Shortening, Width }
import ./machine { Machine }
import ./overflow { Limit }

pub data MachineOptions {
  base: Base,                               // 2, 4, 8, 10, 16 or 100
  digits: Digits,                           // how many digits it keeps, in that base
  guard: Guard,                             // the adder's guard digits: 0, 1, 2, 3 or exact
  rounding: Rounding,                       // how a sum is rounded, and by default the next three
  product_rounding: ProductRounding?,       // how a product is rounded: any rounding, or no-guard
  quotient_rounding: Rounding?,             // how a quotient is rounded
  key_rounding: Rounding?,                  // how a number that's keyed in is rounded
  underflow: Underflow,                     // what happens to a result below base^min-exponent
  min_exponent: MinExponent,                // the smallest number with all its digits is base^N
  display: Width,                           // how many significant decimal digits it shows
  display_rounding: Shortening = :half_up,  // how the display drops the other digits
  overflow: Limit?,                         // a number of this size or more is an error
} where is_precision(base, digits), "--digits has to be worth from 3 to 18 decimal digits"

pub MachineOptions is cli.Cli {
  base as "--base BASE"
  guard as "--guard N"
  rounding as "--rounding"
  product_rounding as "--product-rounding NAME"
  quotient_rounding as "--quotient-rounding"
  key_rounding as "--key-rounding"
  underflow as "--underflow"
  display_rounding as "--display-rounding"
  overflow as "--overflow LIMIT"
}

pub fn MachineOptions.machine(self) -> Machine {
  Machine {
    arithmetic: Arithmetic {
      base: @base,
      digits: @digits,
      guard: @guard,
      rounding: @rounding,
      product_rounding: @product_rounding else :from_exact(@rounding),
      quotient_rounding: @quotient_rounding else @rounding,
      key_rounding: @key_rounding else @rounding,
      underflow: @underflow,
      min_exponent: @min_exponent,
      overflow: @overflow?.threshold(@base, @digits),
    },
    display: Display { width: @display, shortening: @display_rounding },
  }
}

// All that it takes to write a machine down. The machine has only its own rounding of the limit, so
// this keeps the limit as it was typed.
pub data Description { machine: Machine, limit: Limit? } where has_limit(machine.arithmetic, limit)

fn has_limit(unit: Arithmetic, limit: Limit?) -> Bool {
  unit.overflow == limit?.threshold(unit.base, unit.digits)
}

// The options that give this machine.
pub fn format(description: Description) -> Text {
  device = description.machine
  unit = device.arithmetic
  shortening = device.display.shortening
  own_roundings: List<(Text, Text)> = [
    ("product", unit.product_rounding.text()),
    ("quotient", unit.quotient_rounding.word),
    ("key", unit.key_rounding.word),
  ]
  differing = own_roundings.filter(((_, word)) => word != unit.rounding.word)
  "--base {unit.base} --digits {unit.digits} --guard {unit.guard} --rounding {unit.rounding.word}"
    + differing.map(((name, word)) => " --{name}-rounding {word}").join("")
    + " --underflow {unit.underflow.name} --min-exponent {unit.min_exponent}"
    + " --display {device.display.width}"
    + (if shortening is :half_up { "" } else { " --display-rounding {shortening.rounding.word}" })
    + if description.limit is some(typed) { " --overflow {typed}" } else { "" }
}
