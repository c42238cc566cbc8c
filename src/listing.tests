import random
import ./digits { Rounding }
import ./machine { Machine }
import ./samples { are_same_groups, double, draw_machine, hp, near, read_table, with_rounding }

test "every candidate is listed once, and no other" (seed: Int, percent: u8) {
  set_time_limit(120s)
  var rng = random.new(seed), chosen = List<Group>()
  device = draw_machine(edit rng)
  width = device.display.width
  other = Machine { ..draw_machine(edit rng), display: device.display }
  for group in Set.of(near(device) + near(other)) {
    if rng.below(100) >= percent { continue }

    // A range, a single candidate, or a range with a gap in it.
    kind = rng.below(4)
    lowest = [-60, -61, group.highest(), -62][kind]
    chosen.push(Group { ..group, lowest })
    if kind == 3 { chosen.push(Group { top: group.member(-64), lowest: -1100 }) }
  }

  expect are_same_groups(read_table(format(chosen), width), chosen)
}

test "the roundings are listed in the order that README.md gives them" {
  groups = near(hp).map(group => {
    var top = with_rounding(group.top, :chop)
    top.arithmetic.rounding = group.top.arithmetic.rounding
    Group { ..group, top }
  })

  expect format(Set.of(groups).keys())
    .contains(" chop,half-up,half-even,floor,ceiling,to-odd,half-down,half-ceiling ")
}

test "the other roundings are listed with the sums' own first" {
  (sums, cells) = each(
    (Rounding.chop, "chop chop,half-up,no-guard chop,half-up chop,half-up"),
    (Rounding.to_odd, "to-odd to-odd,chop,no-guard to-odd,chop to-odd,chop"),
    (Rounding.floor, "floor floor,chop,no-guard floor,chop floor"),
  )
  table = format(near(double).filter(group => group.top.arithmetic.rounding == sums))
  expect table.lines()[1].words().list()[3..7].join(" ") == cells
}

test "candidates that are alike share a row" {
  other = Group { top: double, lowest: -1030 }
  groups = near(hp).filter(group => {
    unit = group.top.arithmetic
    unit.digits == 10
      and unit.rounding is :chop | :floor
      and unit.underflow is :flush
      and unit.product_rounding == :from_exact(unit.rounding)
      and unit.quotient_rounding == unit.rounding
  })

  expect format(groups + [other]) == """
    base  digits  guard          rounding   product-rounding  quotient-rounding  key-rounding  underflow  min-exponent  display-rounding
    10    10      0,1,2,3,exact  chop       chop              chop               chop          flush      -1100..-9     any
    10    10      0,1,2,3,exact  floor      floor             floor              floor         flush      -1100..-9     any
    2     53      exact          half-even  half-even         half-even          half-even     gradual    -1030..-1022  half-even

    """
}
