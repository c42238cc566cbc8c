// Chooses what to ask next.
import parallel
import ./calculation { Calculation }
import ./evidence { Evidence }
import ./family { Group }
import ./machine { Machine }
import ./questions

pub type Purpose = divide | check
pub data Question { calculation: Calculation, purpose: Purpose }

// Returns none if there's nothing more to ask.
pub fn next_question(evidence: Evidence, skipped: [Text], volunteered: [Text]) -> Question? {
  if best_division(evidence.survivors, skipped) is some(calculation) {
    return Question { calculation, purpose: :divide }
  }

  check = best_check(evidence, skipped, volunteered) else best_check_of_adder(evidence, skipped)
  Question { calculation: try check, purpose: :check }
}

// The calculations that haven't been skipped, shortest first.
fn pool(texts: [Text], skipped: [Text]) -> List<Calculation> {
  wanted = Set.of(texts).keys().filter(text => not skipped.has(text))
  wanted.sorted_by(text => text.size).map(text => {
    calculation.parse(text) catch _ { panic("a question is a calculation") }
  })
}

// The ordered pairs of candidates that answer alike. Divided by the number of candidates, it's how
// many would be left on average.
fn pairs_left(groups: [Group], question: Calculation) -> Int {
  family.tally(groups, question).values().sum(count => count * count)
}

// Returns the question that leaves the fewest candidates on average, or none if none divides them.
fn best_division(groups: [Group], skipped: [Text]) -> Calculation? {
  if best_divider(groups, pool(questions.build(groups), skipped)) is some(best) { return best }

  // Keyed numbers come last, so that a device that converts them strangely misleads nothing else.
  best_divider(groups, pool(questions.for_keyed_numbers(groups), skipped))
}

fn best_divider(groups: [Group], choices: [Calculation]) -> Calculation? {
  scores = parallel.map(choices, question => pairs_left(groups, question))
  undivided = family.count(groups).pow(2)
  choices[try first_lowest(scores, undivided)]
}

// Good divisions leave no redundancy, so a mistyped answer would lead quietly to the wrong machine.
// Checks go on until a second answer has ruled out each candidate that only one had. The survivors
// all agree on them, so an answer to one either confirms them or is a contradiction.
fn best_check(evidence: Evidence, skipped: [Text], volunteered: [Text]) -> Calculation? {
  survivor = (try evidence.survivors.first()).top
  asked = evidence.entries.map(entry => entry.answer.calculation.text)
  if pool(questions.final_checks(evidence.survivors), skipped + asked).first() is some(unasked) {
    return unasked
  }

  // A question was built for the candidates of its time. If an earlier answer has been dropped
  // since, those that are left now may not hold its numbers.
  repeats = pool(asked, skipped).filter(repeat => {
    volunteered.has(repeat.text) or evidence.survivors.all(group => group.top.holds_numbers(repeat))
  })

  // A repeat always rules out its own rivals, but a new question is preferred if it does as well.
  choices = pool(questions.build(evidence.survivors), skipped + asked) + repeats
  rivals = evidence.entries.flat_map(entry => entry.rivals)
  if best_against(rivals, survivor, choices) is some(check) { return check }

  keyed = pool(questions.for_keyed_numbers(evidence.survivors), skipped)
  best_against(rivals, survivor, keyed.sorted_by(check => asked.has(check.text)))
}

// Among the candidates, a product or a quotient can settle how sums are done. But a device may mix
// its roundings in any way, so these checks go on until sums alone have ruled out the other adders.
fn best_check_of_adder(evidence: Evidence, skipped: [Text]) -> Calculation? {
  survivor = (try evidence.survivors.first()).top
  sums = questions.for_sums(evidence.survivors)
  counted = sums + questions.early_sums(survivor.arithmetic)
  var rivals = family.other_adders(survivor)
  for entry in evidence.entries {
    if counted.has(entry.answer.calculation.text) {
      rivals = family.sift(rivals, entry.answer).agreeing
    }
  }

  choices = pool(sums, skipped).filter(check => family.tally(evidence.survivors, check).size == 1)
  best_against(rivals, survivor, choices)
}

// Returns the choice on which the fewest rivals agree with the survivor, unless they all always do.
fn best_against(rivals: [Group], survivor: Machine, choices: [Calculation]) -> Calculation? {
  scores =
    parallel.map(choices, check => family.tally(rivals, check).get(survivor.answer(check)) else 0)
  choices[try first_lowest(scores, family.count(rivals))]
}

// Returns the position of the lowest score, if that's below the limit.
fn first_lowest(scores: [Int], limit: Int) -> Int? {
  claim (result is none) == scores.all(score => score >= limit)
  claim if result is some(at) {
    0 <= at < scores.size and scores[at] < limit and scores.all(score => scores[at] <= score)
  }

  // A tie goes to the first.
  claim if result is some(at) {
    every earlier in 0..at { scores[earlier] > scores[at] }
  }

  at = try scores.find_min_by(score => score)
  if scores[at] < limit { at } else { none }
}
