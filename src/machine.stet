// A whole device: an arithmetic, and the display that it's seen through.
import ./arithmetic { Arithmetic, Outcome, lowest_min_exponent }
import ./calculation { Calculation }
import ./convert { convert_big }
import ./digits { Float }
import ./display { Display, Reading }

pub data Machine { arithmetic: Arithmetic, display: Display }

pub fn Machine.answer(self, calculation: Calculation) -> Reading {
  @display.show(evaluate(@arithmetic, calculation).value, @arithmetic.base)
}

// Whether some of its numbers have more decimal digits than it can show.
pub fn Machine.hides_digits(self) -> Bool {
  base = @arithmetic.base
  not base.is_decimal() or base.fives * @arithmetic.digits > @display.width
}

// Every number that's keyed in, and every step's result, is rounded and may underflow.
pub fn evaluate(unit: Arithmetic, calculation: Calculation) -> Outcome {
  var stack = List<Float>(), same_down_to = lowest_min_exponent
  for step in calculation.steps {
    unrounded = match step {
      :enter(number) =>
        convert_big(number.whole, number.exponent, number.base, unit.base, unit.digits)
      :negate => {
        top = pop(edit stack)
        stack.push(top.negated())
        continue
      }
      :apply(operator) => {
        right = pop(edit stack)
        left = pop(edit stack)
        unit.operate(left, operator, right) else return Outcome { value: none, same_down_to }
      }
    }

    stored = unit.store(unrounded)
    same_down_to = max(same_down_to, stored.same_down_to)
    stack.push(stored.value else return Outcome { value: none, same_down_to })
  }

  Outcome { value: pop(edit stack), same_down_to }
}

fn pop(edit stack: List<Float>) -> Float { stack.pop() else panic("the parser gives each operand") }
