// A whole device: an arithmetic, and the display that it's seen through.
part proofs/machine

import ./arithmetic {
  Arithmetic, MinExponent, Operator, Outcome, has_normal_threshold, is_too_large,
  lowest_min_exponent,
}
import ./calculation { Calculation }
import ./convert { convert_big }
import ./digits { Float, Rounding, Unrounded, is_normal }
import ./display { Display, Reading }

pub data Machine { arithmetic: Arithmetic, display: Display }

pub fn Machine.answer(self, calculation: Calculation) -> Reading {
  outcome = evaluate(@arithmetic, key_in(@arithmetic, calculation))
  @display.show(outcome.value, @arithmetic.base)
}

// Whether some of its numbers have more decimal digits than it can show.
pub fn Machine.hides_digits(self) -> Bool {
  base = @arithmetic.base
  not base.is_decimal() or base.fives * @arithmetic.digits > @display.width
}

// Whether each of the calculation's numbers goes in unchanged.
pub fn Machine.holds_numbers(self, calculation: Calculation) -> Bool {
  unit = @arithmetic
  key_in(unit, calculation).all(instruction => {
    :load(number) = instruction else return true
    unit.store(number, :chop).value == number.round_to(unit.base, unit.digits, :ceiling)
  })
}

// A calculation's step, with its number already in the machine's base.
pub type Instruction = load(Unrounded) | negate | apply(Operator)

// Converting can cost far more than calculating, and doesn't depend on min_exponent. So it's done
// once for a whole range of candidates.
pub fn key_in(unit: Arithmetic, calculation: Calculation) -> List<Instruction> {
  claim result.size == calculation.steps.size
  claim every at, instruction in result {
    if instruction is :apply(operator) {
      calculation.steps[at] is :apply(written) and written == operator
    }
  }

  calculation.steps.map(step => match step {
    :enter(number) => Instruction.load(
      convert_big(number.whole, number.exponent, number.base, unit.base, unit.digits)
    )
    :negate => :negate
    :apply(operator) => :apply(operator)
  })
}

// Every number that's keyed in, and every step's result, is rounded and may underflow or overflow.
pub fn evaluate(unit: Arithmetic, program: [Instruction]) -> Outcome {
  claim result.same_down_to <= unit.min_exponent

  var stack = List<Float>(), same_down_to = lowest_min_exponent
  for instruction in program {
    // The adder and the divider rely on this.
    invariant every number in stack { is_normal(number, unit.base, unit.digits) }

    unrounded = match instruction {
      :load(number) => number
      :negate => {
        top = pop(edit stack)
        stack.push(top.negated())
        continue
      }
      :apply(operator) => {
        right = pop(edit stack)
        left = pop(edit stack)
        unit.operate(left, operator, right) else return Outcome { value: none, same_down_to }
      }
    }

    rounding = if instruction is :apply(operator) {
      unit.rounding_of(operator)
    } else {
      unit.key_rounding
    }

    stored = unit.store(unrounded, rounding)
    same_down_to = max(same_down_to, stored.same_down_to)
    stack.push(stored.value else return Outcome { value: none, same_down_to })
  }

  Outcome { value: pop(edit stack), same_down_to }
}

fn pop(edit stack: List<Float>) -> Float { stack.pop() else panic("the parser gives each operand") }

// The rounding that a description gives for the operator's results.
spec fn is_described_rounding(unit: Arithmetic, operator: Operator, rounding: Rounding) -> Bool {
  match operator {
    :add | :subtract => rounding == unit.rounding
    :multiply => unit.product_rounding == :from_exact(rounding)
      or (unit.product_rounding is :no_guard and rounding is :chop)
    :divide => rounding == unit.quotient_rounding
  }
}

// Two numbers are keyed in by their own rounding, and the result is stored by its operator's.
pub proof fn rounds_as_described(
  unit: Arithmetic,
  first: Unrounded,
  second: Unrounded,
  operator: Operator,
  rounding: Rounding,
) {
  spec program = [Instruction.load(first), :load(second), :apply(operator)]

  require is_described_rounding(unit, operator, rounding), evaluate(unit, program) returns _

  claim evaluate(unit, [:load(first)]).value == unit.store(first, unit.key_rounding).value
  claim if unit.store(first, unit.key_rounding).value is some(left)
      and unit.store(second, unit.key_rounding).value is some(right)
      and unit.operate(left, operator, right) is some(number) {
    evaluate(unit, program).value == unit.store(number, rounding).value
  } else {
    evaluate(unit, program).value is none
  }

  prove evaluate.given(unit, program).reaches(0)
  if evaluate.given(unit, program).reaches(1) {
    prove evaluate.given(unit, program).after(1).stack.last()
      == unit.store(first, unit.key_rounding).value
    if evaluate.given(unit, program).reaches(2) {
      prove evaluate.given(unit, program).after(2).stack.last()
        == unit.store(second, unit.key_rounding).value
      if evaluate.given(unit, program).reaches(3) {
        prove evaluate.given(unit, program).after(3).stack.last() == evaluate(unit, program).value
      }
    }
  }
}

// Whether the two differ only in min_exponent, and in how they round what the program never does.
pub spec fn share_roundings(unit: Arithmetic, other: Arithmetic, program: [Instruction]) -> Bool {
  other == Arithmetic {
    ..unit,
    product_rounding: other.product_rounding,
    quotient_rounding: other.quotient_rounding,
    min_exponent: other.min_exponent,
  }
    and every instruction in program {
      match instruction {
        :apply(:multiply) => other.product_rounding == unit.product_rounding
        :apply(:divide) => other.quotient_rounding == unit.quotient_rounding
        else => true
      }
    }
}

// Carries `same_down_to_is_true` from one rounded result through a whole calculation.
pub proof fn evaluates_alike(unit: Arithmetic, program: [Instruction], other: Arithmetic) {
  require evaluate(unit, program) returns _, evaluate(other, program) returns _
  require evaluate(unit, program).same_down_to <= other.min_exponent <= unit.min_exponent
  require share_roundings(unit, other, program)

  claim evaluate(other, program).value == evaluate(unit, program).value

  ends_alike(unit, program, other, 0)
}

// If the two have the same stack after `done` instructions, they have it after the next one too.
proof fn ends_alike(unit: Arithmetic, program: [Instruction], other: Arithmetic, done: Int) {
  require evaluate(unit, program) returns _, evaluate(other, program) returns _
  require evaluate(unit, program).same_down_to <= other.min_exponent <= unit.min_exponent
  require share_roundings(unit, other, program)
  require evaluate.given(unit, program).reaches(done), evaluate.given(other, program).reaches(done)
  require evaluate.given(unit, program).after(done).stack
    == evaluate.given(other, program).after(done).stack
  decreases program.size - done

  claim evaluate(other, program).value == evaluate(unit, program).value

  if evaluate.given(unit, program).reaches(done + 1) {
    same_down_to_only_rises(unit, program, done + 1)
    ends_alike(unit, program, other, done + 1)
  }
}

proof fn same_down_to_only_rises(unit: Arithmetic, program: [Instruction], done: Int) {
  require evaluate(unit, program) returns _, evaluate.given(unit, program).reaches(done)
  decreases program.size - done

  claim evaluate.given(unit, program).after(done).same_down_to
    <= evaluate(unit, program).same_down_to

  if evaluate.given(unit, program).reaches(done + 1) {
    same_down_to_only_rises(unit, program, done + 1)
  }
}

// Whether, with no limit, instruction number `count` gives a number that's too large for the unit.
spec fn step_is_too_large(unit: Arithmetic, program: [Instruction], count: Int) -> Bool {
  evaluate(Arithmetic { ..unit, overflow: none }, program[..count]).value is some(number)
    and is_too_large(number, unit)
}

// A calculation is an error if any of its numbers or steps would reach the threshold. Otherwise it
// gives the same digits as with no limit.
pub proof fn overflows_as_described(unit: Arithmetic, program: [Instruction]) {
  spec unlimited = Arithmetic { ..unit, overflow: none }

  require has_normal_threshold(unit)
  require evaluate(unit, program) returns _, evaluate(unlimited, program) returns _
  require every count in 1..program.size + 1 { evaluate(unlimited, program[..count]) returns _ }

  claim if every count in 1..program.size + 1 { not step_is_too_large(unit, program, count) } {
    evaluate(unit, program).value == evaluate(unlimited, program).value
  } else {
    evaluate(unit, program).value is none
  }

  overflows_later(unit, program, 0)
}
