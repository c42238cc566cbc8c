// The answers so far, and the candidates that they leave.
import ./family { Answer, Group }

pub data Entry { number: Int, answer: Answer }

pub type Evidence {
  pub readonly entries: List<Entry> = [],
  pub readonly survivors: List<Group>,
  pub readonly next_number: Int = 1,
}

pub fn Evidence.new(take candidates: List<Group>) -> Evidence { Evidence { survivors: candidates } }

pub fn Evidence.add(edit self, answer: Answer) {
  @survivors = family.narrow(@survivors, answer)
  @entries.push(Entry { number: @next_number, answer })
  @next_number += 1
}
