// Chooses what to ask next.
import parallel
import ./calculation { Calculation }
import ./family { Group }
import ./questions

// The calculations that could be asked about these candidates, shortest first.
fn pool(groups: [Group], skipped: [Text]) -> List<Calculation> {
  texts = Set.of(questions.build(groups)).keys().filter(text => not skipped.has(text))
  texts.sorted_by(text => text.size).map(text => {
    calculation.parse(text) catch _ { panic("a question is a calculation") }
  })
}

// The ordered pairs of candidates that answer alike. Divided by the number of candidates, it's how
// many would be left on average.
fn pairs_left(groups: [Group], question: Calculation) -> Int {
  family.tally(groups, question).values().sum(count => count * count)
}

// Returns the question that leaves the fewest candidates on average, or none if none divides them.
pub fn best_division(groups: [Group], skipped: [Text]) -> Calculation? {
  choices = pool(groups, skipped)
  scores = parallel.map(choices, question => pairs_left(groups, question))
  undivided = family.count(groups).pow(2)
  choices[try first_lowest(scores, undivided)]
}

// Returns the position of the lowest score, if that's below the limit.
fn first_lowest(scores: [Int], limit: Int) -> Int? {
  claim (result is none) == scores.all(score => score >= limit)
  claim if result is some(at) {
    0 <= at < scores.size and scores[at] < limit and scores.all(score => scores[at] <= score)
  }

  at = try scores.find_min_by(score => score)
  if scores[at] < limit { at } else { none }
}
