// What the program concludes.
import unicode
import ./arithmetic { Arithmetic }
import ./digits { Float }
import ./evidence { Entry, Evidence }
import ./family
import ./input
import ./listing
import ./machine { Machine }
import ./options { Description }

// Returns the first candidate that's left, if any is.
pub fn imitation(evidence: Evidence) -> Machine? {
  claim (result is none) == evidence.survivors.is_empty()
  claim if result is some(device) { reproduces(device, evidence.entries) }
  claim if result is some(device) { family.is_among(device, evidence.survivors) }

  device = (try evidence.survivors.first()).top

  // So the check below never finds a different reading.
  prove every entry in evidence.entries { not family.misses(device, entry.answer) }

  // Sifting deals in ranges, so this does each calculation again on the one machine.
  if not reproduces(device, evidence.entries) { panic("a survivor gives every answer") }
  device
}

fn reproduces(device: Machine, entries: [Entry]) -> Bool {
  entries.all(entry => device.answer(entry.answer.calculation) == entry.answer.reading)
}

// `is_finished` says that no question is left that would divide the candidates.
pub fn conclusion(evidence: Evidence, is_finished: Bool) -> Text {
  device = imitation(evidence) else return contradiction(evidence.entries)
  description = Description { machine: device, limit: evidence.candidates.limit }
  count = family.count(evidence.survivors)
  heading = if count == 1 {
    "One candidate is left:"
  } else {
    why = if is_finished { "the questions couldn't separate" } else { "haven't been separated yet" }
    """
      {count.with_commas()} candidates are left, which {why}.
      A row stands for every combination of its choices.

      {indent(listing.format(evidence.survivors))}

      The imitation is the first of them:
      """
  }

  """
    {heading}

    {indent(describe(description))}

    It gives every answer that was supplied:

    {indent(format_entries(evidence.entries))}
    {caution(evidence.entries)}
    To run the imitation:

      whatfloat imitate {options.format(description)}
    """
}

// A paragraph of warning, with a blank line on each side, if one slip could change the conclusion.
fn caution(entries: [Entry]) -> Text {
  unchecked = entries.filter(entry => not entry.rivals.is_empty()).map(numbered)
  if unchecked.is_empty() { return "" }
  "\nNothing has checked these, so a mistake in one may be hidden:\n\n{indent(unchecked.join("\n"))}\n"
}

fn contradiction(entries: [Entry]) -> Text {
  suspects = entries.filter(entry => not entry.rivals.is_empty()).map(entry => {
    "{numbered(entry)}, where the other answers allow {allowed_readings(entry)}"
  })

  """
    The answers are contradictory. No candidate gives them all:

    {indent(entries.map(numbered).join("\n"))}

    If just one of them is wrong, it's among these:

    {indent(suspects.join("\n"))}

    If the device gives the same answers again, its arithmetic isn't in this program's family.
    """
}

fn numbered(entry: Entry) -> Text { "{entry.number}. {entry.answer}" }

// Names the likeliest few.
fn allowed_readings(entry: Entry) -> Text {
  counts = family.tally(entry.rivals, entry.answer.calculation).entry_list()
  likeliest = counts.sorted_by(count => -count.value)
  named = likeliest.first_items(3).map(count => count.key.text()).join(" or ")
  if counts.size > 3 { "{named}, among {counts.size.with_commas()} readings" } else { named }
}

fn indent(text: Str) -> Text { text.lines().map(line => "  {line}").join("\n") }

fn format_entries(entries: [Entry]) -> Text {
  if entries.is_empty() { return "(none)" }
  entries.map(plain).join("\n")
}

// An answer such as `2. - 1 = 1` keeps its number, or it would lose its start when it's pasted.
fn plain(entry: Entry) -> Text {
  line = entry.answer.text()
  if input.has_label(line) { numbered(entry) } else { line }
}

fn describe(description: Description) -> Text {
  device = description.machine
  unit = device.arithmetic
  smallest = device.display.show(Float { significand: 1, exponent: unit.min_exponent }, unit.base)
  least = "{unit.base}^{unit.min_exponent}"
    + if unit.base.is_decimal() { "" } else { " (about {smallest})" }
  shortening = if device.hides_digits() {
    "rounded {device.display.shortening.rounding.meaning}"
  } else {
    "with none hidden"
  }

  var rows: List<List<Text>> = [
    ["Base", "{unit.base}"],
    ["Precision", "{unit.digits} digits"],
    ["Guard digits", describe_guard(unit)],
    ["Sums", unit.rounding.meaning],
    ["Products", describe_products(unit)],
    ["Quotients", unit.quotient_rounding.meaning],
    ["Keyed numbers", describe_keyed_numbers(unit)],
    ["Underflow", "a result below {least} {unit.underflow.meaning}"],
  ]
  if description.limit is some(typed) {
    rows.push(["Overflow", "a result of {typed} or more is an error"])
  }

  rows.push(["Display", "{device.display.width} decimal digits, {shortening}"])
  unicode.format_table(rows, [])
}

fn describe_guard(unit: Arithmetic) -> Text {
  match unit.guard {
    :no_digits => "none"
    :one | :two | :three => "{unit.guard}"
    :exact => "enough to round every sum from its exact value"
  }
}

fn describe_products(unit: Arithmetic) -> Text {
  match unit.product_rounding {
    :from_exact(rounding) => rounding.meaning
    :no_guard => "toward zero, with no guard digit"
  }
}

// If there was only one choice, no question was asked about it.
fn describe_keyed_numbers(unit: Arithmetic) -> Text {
  is_assumed = family.key_choices(unit.base, unit.rounding).size == 1
  unit.key_rounding.meaning + if is_assumed { " (assumed from the sums)" } else { "" }
}
