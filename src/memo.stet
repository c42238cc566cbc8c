// Remembers the work on one calculation, much of which neighboring candidates would repeat.
import ./arithmetic { Arithmetic, MinExponent, Outcome }
import ./calculation { Calculation }
import ./digits { Base, Float }
import ./display { Display, Reading }
import ./machine { Instruction, evaluate, evaluates_alike, key_in }
import ./needs { Needs }

pub type Memo {
  pub readonly calculation: Calculation,
  // These are never narrowed, since one memo serves several bases and precisions. It also
  // eliminates candidates, and `evaluates_alike` proves nothing of machines that key numbers
  // differently.
  needs: Needs,
  outcomes: Map<Arithmetic, Outcome> = Map(),
  readings: Map<(Display, Float?, Base), Reading> = Map(),
}
  claim @needs.multiplies == @calculation.steps.any(step => step is :apply(:multiply))
  claim @needs.divides == @calculation.steps.any(step => step is :apply(:divide))
  claim @needs.holds_up_to is none
  claim every unit, outcome in @outcomes { is_outcome(outcome, unit, @calculation) }
  claim every shown, reading in @readings { reading == shown.0.show(shown.1, shown.2) }

spec fn is_outcome(outcome: Outcome, unit: Arithmetic, calculation: Calculation) -> Bool {
  key_in(unit, calculation) returns _
    and evaluate(unit, key_in(unit, calculation)) returns _
    and evaluate(unit, key_in(unit, calculation)) == outcome
}

pub fn Memo.new(calculation: Calculation) -> Memo {
  claim result.calculation == calculation

  Memo { calculation, needs: Needs.new(calculation) }
}

pub fn Memo.evaluate(edit self, unit: Arithmetic, program: [Instruction]) -> Outcome {
  proved require key_in(unit, @calculation) returns _,
    identical(program, key_in(unit, @calculation))

  claim identical(@calculation, old @calculation) and result.same_down_to <= unit.min_exponent
  claim every lower in result.same_down_to..=unit.min_exponent {
    if evaluate(unit.with_min_exponent(lower), program) returns own { own.value == result.value }
  }

  simple = @needs.simplify(unit)
  outcome = if @outcomes.get(simple) is some(known) {
    known
  } else {
    found = evaluate(simple, program)
    @outcomes[simple] = found
    found
  }

  prove identical(key_in(simple, @calculation), program)
  prove machine.share_roundings(simple, unit, program)
  prove every lower in outcome.same_down_to..=unit.min_exponent {
    if evaluate(unit.with_min_exponent(lower), program) returns own { own.value == outcome.value }
  } by {
    evaluates_alike(simple, program, unit.with_min_exponent(lower))
  }

  outcome
}

pub fn Memo.show(edit self, screen: Display, value: Float?, base: Base) -> Reading {
  claim result == screen.show(value, base) and identical(@calculation, old @calculation)

  if @readings.get((screen, value, base)) is some(known) { return known }

  reading = screen.show(value, base)
  @readings[(screen, value, base)] = reading
  reading
}
