// The answers so far, and the candidates that they leave.
import ./family { Answer, Candidates, Group, gives, is_among, misses }
import ./machine { Machine }

pub data Entry {
  // An answer keeps its number when another is removed.
  number: Int,
  answer: Answer,
  // The candidates that give every answer but this one, and so would be left if it were a mistake.
  rivals: List<Group>,
}

pub type Evidence {
  pub readonly candidates: Candidates,
  pub readonly entries: List<Entry> = [],
  pub readonly survivors: List<Group>,
  pub readonly next_number: Int = 1,
}
  // A candidate is eliminated only by an answer that it can't give.
  claim every device: Machine {
    if is_among(device, @candidates.groups)
        and every entry in @entries { gives(device, entry.answer) } {
      is_among(device, @survivors)
    }
  }

  // No other is left.
  claim every device: Machine {
    if is_among(device, @survivors) {
      is_among(device, @candidates.groups)
        and every entry in @entries { not misses(device, entry.answer) }
    }
  }

  // If just one answer is wrong for a candidate, it's among that answer's rivals.
  claim every at in 0..@entries.size {
    every device: Machine {
      if is_among(device, @candidates.groups) and misses_only(device, @entries, at) {
        is_among(device, @entries[at].rivals)
      }
    }
  }

  // No other is.
  claim every at in 0..@entries.size {
    every device: Machine {
      if is_among(device, @entries[at].rivals) {
        is_among(device, @candidates.groups) and may_miss_only(device, @entries, at)
      }
    }
  }

spec fn misses_only(device: Machine, entries: [Entry], wrong: Int) -> Bool {
  every at, entry in entries {
    if at == wrong { misses(device, entry.answer) } else { gives(device, entry.answer) }
  }
}

// The same, except that it allows for a calculation that panics.
spec fn may_miss_only(device: Machine, entries: [Entry], wrong: Int) -> Bool {
  every at, entry in entries {
    if at == wrong { not gives(device, entry.answer) } else { not misses(device, entry.answer) }
  }
}

// The answers as they were supplied, with their numbers.
pub spec fn supplied(entries: [Entry]) -> [(Int, Answer)] {
  entries.map(entry => (entry.number, entry.answer))
}

pub fn Evidence.new(take candidates: Candidates) -> Evidence {
  claim result.candidates == old candidates and result.entries.is_empty()

  Evidence { survivors: candidates.groups, candidates }
}

pub fn Evidence.add(edit self, answer: Answer) {
  claim supplied(@entries) == supplied(old @entries) + [(old @next_number, answer)]
  claim @candidates == old @candidates

  @apply(@next_number, answer)
  @next_number += 1
}

fn Evidence.apply(edit self, number: Int, answer: Answer) {
  claim supplied(@entries) == supplied(old @entries) + [(number, answer)]

  spec before = @entries
  for edit entry in @entries { entry.rivals = family.sift(entry.rivals, answer).agreeing }

  // An earlier answer keeps just those of its rivals that give the new one.
  prove every at in 0..before.size {
    every device: Machine {
      if is_among(device, before[at].rivals) and gives(device, answer) {
        is_among(device, @entries[at].rivals)
      }
    }
  }

  prove every at in 0..before.size {
    every device: Machine {
      if is_among(device, @entries[at].rivals) {
        is_among(device, before[at].rivals) and not misses(device, answer)
      }
    }
  }

  sifted = family.sift(@survivors, answer)
  @survivors = sifted.agreeing
  @entries.push(Entry { number, answer, rivals: sifted.differing })

  // To miss only an earlier answer, a machine has to give the new one, and the other way around.
  prove every at in 0..before.size {
    every device: Machine {
      if misses_only(device, @entries, at) {
        misses_only(device, before, at) and gives(device, @entries[before.size].answer)
      }
    }
  }

  prove every device: Machine {
    if misses_only(device, @entries, before.size) {
      misses(device, @entries[before.size].answer)
        and every at in 0..before.size { gives(device, before[at].answer) }
    }
  }
}

// Brings back the candidates that only this answer eliminated. Returns false if there's no such
// one.
pub fn Evidence.remove(edit self, number: Int) -> Bool {
  claim supplied(@entries) == supplied(old @entries).filter(pair => pair.0 != number)
  claim @candidates == old @candidates

  if not @entries.any(entry => entry.number == number) { return false }

  @survivors = @candidates.groups
  for entry in replace(edit @entries, []) {
    if entry.number != number { @apply(entry.number, entry.answer) }
  }

  true
}
