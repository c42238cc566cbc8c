// The answers so far, and the candidates that they leave.
import ./family { Answer, Group }

pub data Entry {
  // An answer keeps its number when another is removed.
  number: Int,
  answer: Answer,
  // The candidates that give every answer but this one, and so would be left if it were a mistake.
  rivals: List<Group>,
}

pub type Evidence {
  candidates: List<Group>,
  pub readonly entries: List<Entry> = [],
  pub readonly survivors: List<Group>,
  pub readonly next_number: Int = 1,
}

pub fn Evidence.new(take candidates: List<Group>) -> Evidence {
  Evidence { survivors: candidates, candidates }
}

pub fn Evidence.add(edit self, answer: Answer) {
  @apply(@next_number, answer)
  @next_number += 1
}

fn Evidence.apply(edit self, number: Int, answer: Answer) {
  for edit entry in @entries { entry.rivals = family.sift(entry.rivals, answer).agreeing }
  sifted = family.sift(@survivors, answer)
  @survivors = sifted.agreeing
  @entries.push(Entry { number, answer, rivals: sifted.differing })
}

// Brings back the candidates that only this answer eliminated. Returns false if there's no such
// one.
pub fn Evidence.remove(edit self, number: Int) -> Bool {
  if not @entries.any(entry => entry.number == number) { return false }

  @survivors = @candidates
  for entry in replace(edit @entries, []) {
    if entry.number != number { @apply(entry.number, entry.answer) }
  }

  true
}
