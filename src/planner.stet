// Chooses what to ask next.
import parallel
import ./adders
import ./calculation { Calculation }
import ./evidence { Evidence }
import ./family { Group }
import ./machine { Machine }
import ./questions { Draft, Topic }

// Why a question is asked. Each kind comes only once none of an earlier kind is left.
pub type Purpose =
  | divide          // The candidates that are left would give different answers.
  | catch_outsider  // They all agree, but a device that's outside the family may not.
  | check_answers   // It rules out candidates that only one answer has ruled out so far.
  | check_adder     // It rules out adders that no sum has ruled out so far.

pub data Question { calculation: Calculation, purpose: Purpose, topic: Topic }

fn Question.new(draft: Draft, purpose: Purpose) -> Question {
  Question { calculation: draft.calculation(), purpose, topic: draft.topic }
}

// Returns none if there's nothing more to ask.
pub fn next_question(evidence: Evidence, skipped: [Text], volunteered: [Text]) -> Question? {
  if evidence.survivors.is_empty() { return none }

  best_division(evidence.survivors, skipped)
    else next_outsider_check(evidence, skipped)
    else best_check_of_answers(evidence, skipped, volunteered)
    else best_check_of_adder(evidence, skipped)
}

// The drafts that aren't excluded, each once, and shortest first.
fn pool(drafts: [Draft], excluded: [Text]) -> List<Draft> {
  wanted = Set.of(drafts).keys().filter(draft => not excluded.has(draft.text))
  wanted.sorted_by(draft => draft.text.size)
}

fn answered(evidence: Evidence) -> List<Text> {
  evidence.entries.map(entry => entry.answer.calculation.text)
}

// Returns the question that leaves the fewest candidates on average, or none if none divides them.
// Keyed numbers come last, so that a device that converts them strangely misleads nothing else.
fn best_division(groups: [Group], skipped: [Text]) -> Question? {
  best = best_divider(groups, pool(questions.on_operations(groups), skipped))
    else best_divider(groups, pool(questions.on_keyed_numbers(groups), skipped))
  Question.new(try best, :divide)
}

fn best_divider(groups: [Group], choices: [Draft]) -> Draft? {
  scores = parallel.map(choices, draft => pairs_left(groups, draft.calculation()))
  undivided = family.count(groups).pow(2)
  choices[try first_lowest(scores, undivided)]
}

// The ordered pairs of candidates that answer alike. Divided by the number of candidates, it's how
// many would be left on average.
fn pairs_left(groups: [Group], question: Calculation) -> Int {
  family.tally(groups, question).values().sum(count => count * count)
}

// No candidate is a rival here, so there's nothing to score, and every one of these is asked.
fn next_outsider_check(evidence: Evidence, skipped: [Text]) -> Question? {
  unasked = pool(questions.outsider_checks(evidence.survivors), skipped + answered(evidence))
  Question.new(try unasked.first(), :catch_outsider)
}

// Good divisions leave no redundancy, so a mistyped answer would lead quietly to the wrong machine.
// Checks go on until a second answer has ruled out each candidate that only one had. The survivors
// all agree on them, so an answer to one either confirms them or is a contradiction.
fn best_check_of_answers(evidence: Evidence, skipped: [Text], volunteered: [Text]) -> Question? {
  survivors = evidence.survivors
  asked = answered(evidence)
  unasked = pool(questions.on_operations(survivors), skipped + asked)
  keyed = pool(questions.on_keyed_numbers(survivors), skipped)

  // A question was built for the candidates of its time. If an earlier answer has been dropped
  // since, those that are left now may not hold its numbers.
  repeats = pool(questions.repeats(survivors, asked), skipped).filter(repeat => {
    volunteered.has(repeat.text) or all_hold_numbers(survivors, repeat.calculation())
  })

  // A repeat always rules out its own rivals, but a new question is preferred if it does as well.
  rivals = evidence.entries.flat_map(entry => entry.rivals)
  best = best_against(rivals, survivors[0].top, unasked + repeats)
    else best_against(rivals, survivors[0].top, keyed.sorted_by(draft => asked.has(draft.text)))
  Question.new(try best, :check_answers)
}

fn all_hold_numbers(groups: [Group], question: Calculation) -> Bool {
  groups.all(group => group.top.holds_numbers(question))
}

// Among the candidates, a product or a quotient can settle how sums are done. But a device may mix
// its roundings in any way, so these checks go on until sums alone have ruled out the other adders.
fn best_check_of_adder(evidence: Evidence, skipped: [Text]) -> Question? {
  survivors = evidence.survivors
  rivals = adders.rivals(evidence)
  choices = pool(questions.adder_checks(survivors), skipped)
    .filter(check => family.tally(survivors, check.calculation()).size == 1)
  Question.new(try best_against(rivals, survivors[0].top, choices), :check_adder)
}

// Returns the choice on which the fewest rivals agree with the survivor, unless they all always do.
fn best_against(rivals: [Group], survivor: Machine, choices: [Draft]) -> Draft? {
  scores = parallel.map(choices, draft => {
    check = draft.calculation()
    family.tally(rivals, check).get(survivor.answer(check)) else 0
  })

  choices[try first_lowest(scores, family.count(rivals))]
}

// Returns the position of the lowest score, if that's below the bound.
fn first_lowest(scores: [Int], bound: Int) -> Int? {
  claim (result is none) == scores.all(score => score >= bound)
  claim if result is some(at) {
    0 <= at < scores.size and scores[at] < bound and scores.all(score => scores[at] <= score)
  }

  // A tie goes to the first.
  claim if result is some(at) {
    every earlier in 0..at { scores[earlier] > scores[at] }
  }

  at = try scores.find_min_by(score => score)
  if scores[at] < bound { at } else { none }
}
