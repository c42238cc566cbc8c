// Remembers the work on one calculation, much of which neighboring candidates would repeat.
import ./arithmetic { Arithmetic, MinExponent, Outcome }
import ./calculation { Calculation }
import ./digits { Base, Float }
import ./display { Display, Reading }
import ./machine { Instruction, evaluate, evaluates_alike, key_in }

pub type Memo {
  pub readonly calculation: Calculation,
  multiplies: Bool,
  divides: Bool,
  outcomes: Map<Arithmetic, Outcome> = Map(),
  readings: Map<(Display, Float?, Base), Reading> = Map(),
}
  claim @multiplies == @calculation.steps.any(step => step is :apply(:multiply))
  claim @divides == @calculation.steps.any(step => step is :apply(:divide))
  claim every unit, outcome in @outcomes { is_outcome(outcome, unit, @calculation) }
  claim every shown, reading in @readings { reading == shown.0.show(shown.1, shown.2) }

spec fn is_outcome(outcome: Outcome, unit: Arithmetic, calculation: Calculation) -> Bool {
  key_in(unit, calculation) returns _
    and evaluate(unit, key_in(unit, calculation)) returns _
    and evaluate(unit, key_in(unit, calculation)) == outcome
}

pub fn Memo.new(calculation: Calculation) -> Memo {
  claim result.calculation == calculation

  Memo {
    calculation,
    multiplies: calculation.steps.any(step => step is :apply(:multiply)),
    divides: calculation.steps.any(step => step is :apply(:divide)),
  }
}

pub fn Memo.evaluate(edit self, unit: Arithmetic, program: [Instruction]) -> Outcome {
  proved require key_in(unit, @calculation) returns _,
    identical(program, key_in(unit, @calculation))

  claim identical(@calculation, old @calculation) and result.same_down_to <= unit.min_exponent
  claim every lower in result.same_down_to..=unit.min_exponent {
    if evaluate(unit.with_min_exponent(lower), program) returns own { own.value == result.value }
  }

  var simple = unit
  if not @multiplies { simple.product_rounding = :from_exact(:chop) }
  if not @divides { simple.quotient_rounding = :chop }
  outcome = if @outcomes.get(simple) is some(known) {
    known
  } else {
    found = evaluate(simple, program)
    @outcomes[simple] = found
    found
  }

  prove identical(key_in(simple, @calculation), program)
  prove machine.share_roundings(simple, unit, program)
  prove every lower in outcome.same_down_to..=unit.min_exponent {
    if evaluate(unit.with_min_exponent(lower), program) returns own { own.value == outcome.value }
  } by {
    evaluates_alike(simple, program, unit.with_min_exponent(lower))
  }

  outcome
}

pub fn Memo.show(edit self, screen: Display, value: Float?, base: Base) -> Reading {
  claim result == screen.show(value, base) and identical(@calculation, old @calculation)

  if @readings.get((screen, value, base)) is some(known) { return known }

  reading = screen.show(value, base)
  @readings[(screen, value, base)] = reading
  reading
}
