// The adders that a device could have in place of the surviving candidates'. These machines needn't
// be candidates, since they mix their roundings in any way, so they only ever guide the checks.
import ./arithmetic { Arithmetic, Guard, lowest_min_exponent }
import ./digits { Base, Rounding }
import ./evidence { Evidence }
import ./family { Group }
import ./machine { Machine }
import ./questions

// The other adders that no sum has ruled out yet.
pub fn rivals(evidence: Evidence) -> List<Group> {
  require not evidence.survivors.is_empty()

  sums = questions.known_sums(evidence.survivors)
  var groups = other_adders(evidence.survivors[0].top)
  for entry in evidence.entries {
    if sums.has(entry.answer.calculation.text) {
      groups = family.sift(groups, entry.answer).agreeing
    }
  }

  groups
}

// A machine for each adder that has another base, precision or rounding than the device's, but can
// hold the same numbers. Each comes with every display, since that could make up for its rounding.
fn other_adders(device: Machine) -> List<Group> {
  own = Arithmetic { ..device.arithmetic, min_exponent: lowest_min_exponent, overflow: none }
  var groups = List<Group>()
  for base in Base.all.filter(other => other.is_decimal() == own.base.is_decimal()) {
    for digits in family.precisions(base) {
      for rounding in Rounding.all {
        if (base, digits, rounding) == (own.base, own.digits, own.rounding) { continue }
        for guard in Guard.all {
          adder = Arithmetic { ..own, base, digits, guard, rounding }
          family.add_displays(edit groups, device.display.width, adder)
        }
      }
    }
  }

  groups
}
