part of machine

// Whether each number is one that the unit could have stored.
spec fn are_stored(stack: [Float], unit: Arithmetic) -> Bool {
  every number in stack {
    is_normal(number, unit.base, unit.digits) and not is_too_large(number, unit)
  }
}

// The two have the same stack for as long as nothing is too large.
proof fn overflows_later(unit: Arithmetic, program: [Instruction], done: Int) {
  spec unlimited = Arithmetic { ..unit, overflow: none }

  require has_normal_threshold(unit)
  require evaluate(unit, program) returns _, evaluate(unlimited, program) returns _
  require every count in 1..program.size + 1 { evaluate(unlimited, program[..count]) returns _ }
  require evaluate.given(unit, program).reaches(done),
    evaluate.given(unlimited, program).reaches(done)
  require evaluate.given(unit, program).after(done).stack
    == evaluate.given(unlimited, program).after(done).stack
  require are_stored(evaluate.given(unit, program).after(done).stack, unit)
  require every count in 1..done + 1 { not step_is_too_large(unit, program, count) }
  decreases program.size - done

  claim if every count in 1..program.size + 1 { not step_is_too_large(unit, program, count) } {
    evaluate(unit, program).value == evaluate(unlimited, program).value
  } else {
    evaluate(unit, program).value is none
  }

  if done == program.size { return }

  prefix_gives_step(unlimited, program, done + 1, 0)
  steps_alike(unit, program, done)
  if evaluate.given(unit, program).reaches(done + 1) {
    stays_stored(unit, program, done)
    prove not step_is_too_large(unit, program, done + 1)
    overflows_later(unit, program, done + 1)
  } else if evaluate.given(unlimited, program).reaches(done + 1) {
    prove step_is_too_large(unit, program, done + 1)
  }
}

// From the same stack, the limit either changes nothing, or refuses a number that's too large.
proof fn steps_alike(unit: Arithmetic, program: [Instruction], done: Int) {
  spec unlimited = Arithmetic { ..unit, overflow: none }

  require has_normal_threshold(unit), 0 <= done < program.size
  require evaluate(unit, program) returns _, evaluate(unlimited, program) returns _
  require evaluate.given(unit, program).reaches(done),
    evaluate.given(unlimited, program).reaches(done)
  require evaluate.given(unit, program).after(done).stack
    == evaluate.given(unlimited, program).after(done).stack
  require are_stored(evaluate.given(unit, program).after(done).stack, unit)

  claim if evaluate.given(unit, program).reaches(done + 1) {
    evaluate.given(unlimited, program).reaches(done + 1)
      and evaluate.given(unit, program).after(done + 1).stack
        == evaluate.given(unlimited, program).after(done + 1).stack
  } else {
    evaluate(unit, program).value is none
  }

  claim if evaluate.given(unlimited, program).reaches(done + 1) {
    evaluate.given(unlimited, program).after(done + 1).stack.size > 0
  } else {
    evaluate(unlimited, program).value is none
  }

  claim if evaluate.given(unlimited, program).reaches(done + 1)
      and not evaluate.given(unit, program).reaches(done + 1) {
    evaluate.given(unlimited, program).after(done + 1).stack.last() is some(number)
      and is_too_large(number, unit)
  } by {
    cases program[done]
  }
}

proof fn stays_stored(unit: Arithmetic, program: [Instruction], done: Int) {
  require has_normal_threshold(unit), 0 <= done < program.size
  require evaluate.given(unit, program).reaches(done),
    evaluate.given(unit, program).reaches(done + 1)
  require are_stored(evaluate.given(unit, program).after(done).stack, unit)

  claim are_stored(evaluate.given(unit, program).after(done + 1).stack, unit) by {
    cases program[done]
  }
}

// A program's first instructions give the number that they leave on top in the whole program.
proof fn prefix_gives_step(unit: Arithmetic, program: [Instruction], count: Int, done: Int) {
  require 0 <= done <= count <= program.size
  require evaluate(unit, program) returns _, evaluate(unit, program[..count]) returns _
  require evaluate.given(unit, program).reaches(done),
    evaluate.given(unit, program[..count]).reaches(done)
  require evaluate.given(unit, program).after(done).stack
    == evaluate.given(unit, program[..count]).after(done).stack
  decreases count - done

  claim if evaluate.given(unit, program).reaches(count) {
    evaluate(unit, program[..count]).value
      == evaluate.given(unit, program).after(count).stack.last()
  }

  if done < count and evaluate.given(unit, program).reaches(done + 1) {
    prefix_gives_step(unit, program, count, done + 1)
  }
}
