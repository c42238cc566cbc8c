// Which roundings a calculation can depend on. Machines that differ only in the others give it the
// same result, so they can share the work.
import ./arithmetic { Arithmetic }
import ./calculation { Calculation }
import ./machine { Instruction }

pub type Needs {
  pub readonly multiplies: Bool,
  pub readonly divides: Bool,
  // No keyed number is rounded with this min_exponent or a lower one. If it's none, any may be.
  pub readonly holds_up_to: Int?,
}

// What the calculation needs on any machine. That includes the rounding of keyed numbers, since
// whether a number fits depends on the base and the precision.
pub fn Needs.new(calculation: Calculation) -> Needs {
  Needs {
    multiplies: calculation.steps.any(step => step is :apply(:multiply)),
    divides: calculation.steps.any(step => step is :apply(:divide)),
    holds_up_to: none,
  }
}

// What it needs in just the unit's base and precision, for which the program was keyed in.
pub fn Needs.narrowed_to(self, unit: Arithmetic, program: [Instruction]) -> Needs {
  numbers = program.filter_map(instruction => {
    :load(number) = instruction else return none
    if number.digits == 0 { none } else { some(number) }
  })

  are_short = numbers.all(number => {
    not number.has_tail
      and number.leading_place(unit.base) - number.trailing_place(unit.base) < unit.digits
  })

  if not are_short { return self }
  Needs { ..self, holds_up_to: numbers.map(number => number.leading_place(unit.base)).min() }
}

// Puts `chop` for each rounding that isn't needed, which leaves the calculation's result as it is.
pub fn Needs.simplify(self, unit: Arithmetic) -> Arithmetic {
  var simple = unit
  if not @multiplies { simple.product_rounding = :from_exact(:chop) }
  if not @divides { simple.quotient_rounding = :chop }
  if @holds_up_to is some(highest) and unit.min_exponent <= highest { simple.key_rounding = :chop }
  simple
}
