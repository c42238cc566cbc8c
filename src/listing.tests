import random
import ./samples { double, hp, near }

// Reads the table as a person would, and returns a line for each combination in each row.
fn expand(table: Str) -> List<Text> {
  table.lines()[1..].flat_map(line => {
    var combinations: List<Text> = [""]
    for cell in line.words() {
      combinations = combinations.flat_map(start => cell.split(',').map(word => "{start} {word}"))
    }

    combinations
  })
}

test "every candidate is listed once, and no other" (seed: Int, percent: u8) {
  var rng = random.new(seed), chosen = List<Group>()
  for group in near(hp) + near(double) {
    if rng.below(100) < percent { chosen.push(Group { ..group, lowest: -60 - rng.below(2) }) }
  }

  expect expand(format(chosen)).sorted()
    == chosen.map(group => " " + row_of(group).join(" ")).sorted()
}

test "candidates that are alike share a row" {
  other = Group { top: double, lowest: -1030 }
  groups = near(hp).filter(group => {
    unit = group.top.arithmetic
    unit.digits == 10 and unit.rounding is :chop | :floor and unit.underflow is :flush
  })

  expect format(groups + [other]) == """
    base  digits  guard          rounding    underflow  min-exponent  display-rounding
    10    10      0,1,2,3,exact  chop,floor  flush      -1100..-9     any
    2     53      exact          half-even   gradual    -1030..-1022  half-even

    """
}
