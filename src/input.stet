// Reads the lines that a user types or pastes into a session.
import ./calculation
import ./display { Width, parse_reading }
import ./family { Answer }

pub type Line =
  | blank
  | drop(Int?)          // This holds none if no number follows the word.
  | own_answer(Answer)  // CALCULATION = ANSWER
  | response(Text)      // What it means depends on the prompt: a reading, `skip` or a calculation.

// Fails if the line has an equals sign, and either side of that can't be read.
pub fn read(typed: Str, width: Width) -> Line {
  line = typed.trim()
  if line.is_empty() { return :blank }
  if line.strip_prefix("drop") is some(number) { return :drop(number.trim().to_int()) }

  (asked, some(shown)) = without_label(line).cut('=') else return :response(line)
  :own_answer(Answer {
    calculation: calculation.parse(asked),
    reading: parse_reading(shown, width),
  })
}

// A label is the number that a report puts before an answer, as in `4. 2/3 = 0.667`.
pub fn has_label(line: Str) -> Bool { without_label(line) != line }

fn without_label(line: Str) -> Str {
  (label, some(rest)) = line.cut_text(". ") else return line
  if not label.is_empty() and label.bytes.all(byte => byte.is_digit()) { rest } else { line }
}
