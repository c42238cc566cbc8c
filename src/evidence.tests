import ./machine { Machine }
import ./samples { hp, members, near, parsed }

table Probe | text: Str {
  third     | "2/3"
  negative  | "-2/3"
  cancel    | "1 - 1e-11 - 1"
  tiny      | "1e-6*1e-6/3"
}

type Action = add(Probe, u16) | remove(u8)
type Actions = List<Action> where it.size <= 8

// The numbers of the answers that this machine doesn't give.
fn missed(device: Machine, answers: [(Int, Answer)]) -> List<Int> {
  answers
    .filter(((_, answer)) => device.answer(answer.calculation) != answer.reading)
    .map(pair => pair.0)
}

test "survivors miss no answer, and an answer's rivals miss only that one" (actions: Actions) {
  var groups = List<Group>()
  for index, group in near(hp) {
    if index % 17 == 0 { groups.push(Group { ..group, lowest: -14 }) }
  }

  everyone = members(groups)

  var evidence = Evidence.new(Candidates.new(groups, none))
  var answers = List<(Int, Answer)>(), added = 0
  for action in actions {
    match action {
      :add(probe, source) => {
        calculation = parsed(probe.text)
        reading = everyone[Int(source) % everyone.size].answer(calculation)
        evidence.add(Answer { calculation, reading })
        added += 1
        answers.push((added, Answer { calculation, reading }))
      }
      :remove(number) => {
        expect evidence.remove(number % 5) == answers.any(pair => pair.0 == number % 5)
        answers.retain(pair => pair.0 != number % 5)
      }
    }
  }

  expect evidence.entries.map(entry => (entry.number, entry.answer)) == answers
  expect members(evidence.survivors) == everyone.filter(device => missed(device, answers) == [])
  for entry in evidence.entries {
    expect members(entry.rivals)
      == everyone.filter(device => missed(device, answers) == [entry.number])
  }
}
