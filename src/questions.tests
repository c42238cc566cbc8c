import ./calculation { Calculation }
import ./display { Reading }
import ./digits { Rounding }
import ./samples { holds_every_number, parsed, with_rounding }

// Otherwise there would be no keypad for them, and the questions would run out at once.
test "the questions for any base tell every binary candidate from every decimal one" {
  set_time_limit(120s)
  var classes: List<List<Group>> = [family.whole(each(3, 30))]
  for text in for_any_base {
    calculation = parsed(text)
    classes = classes.flat_map(groups => {
      var by_reading = Map<Reading, List<Group>>()
      for part in groups.flat_map(group => group.split(calculation)) {
        by_reading.get_or_insert(part.reading, []).push(part.group)
      }

      by_reading.values().filter(class => shared_keypad(class) is none)
    })
  }

  expect classes.size == 0
}

// Every arithmetic in the base that has this rounding, with its shortest range.
fn shortest_ranges(base: Base, rounding: Rounding) -> List<Machine> {
  family.in_base(base, 3).map(group => group.top).filter(device => {
    device.arithmetic.rounding == rounding and device.display.shortening is :half_up
  })
}

fn alone(device: Machine) -> Group {
  Group { top: device, lowest: device.arithmetic.min_exponent }
}

test "the questions tell every two roundings apart, at every precision and with any guard" {
  set_time_limit(120s)
  for device in shortest_ranges(each(Base.all), :chop) {
    var alike: List<List<Machine>> = [Rounding.all.map(rounding => with_rounding(device, rounding))]
    for text in build(alike[0].map(alone)) {
      question = parsed(text)
      alike = alike
        .flat_map(class => class.group_by(other => other.answer(question)).values())
        .filter(class => class.size > 1)
    }

    expect alike == []
  }
}

// What a device would show whose ties go toward minus infinity, or to an odd digit, for a question
// in which just one step is rounded. On a tie, those are the rules of floor and of to-odd.
fn outside_answers(device: Machine, question: Calculation) -> List<Reading> {
  ways: List<Rounding> = [:half_up, :half_down, :floor, :to_odd]
  answers = ways.map(rounding => with_rounding(device, rounding).answer(question))
  is_tie = answers[0] != answers[1]
  copy if is_tie { answers[2..] } else { answers[..1] }
}

test "every candidate has a check that the two rules for ties outside the family fail" {
  set_time_limit(120s)
  base = each(Base.all)
  for device in Rounding.all.flat_map(rounding => shortest_ranges(base, rounding)) {
    keypad = shared_keypad([alone(device)]) else panic("there's one base")
    check = parsed(for_outside_ties(keypad, device.arithmetic))
    expect final_checks([alone(device)]).has(check.text)
      and holds_every_number(alone(device), check)
    expect not outside_answers(device, check).has(device.answer(check))
  }
}
