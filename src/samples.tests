// Machines and calculations that several modules' tests use.
import cli
import random
import ./arithmetic { Arithmetic, ProductRounding }
import ./calculation { Calculation }
import ./convert { convert_big }
import ./display { Display, Width }
import ./digits { Base, Rounding }
import ./family { Group, Part }
import ./machine { Machine }
import ./memo { Memo }
import ./options { Description, MachineOptions }
import ./questions { Draft }

pub fn parsed(text: Str) -> Calculation {
  calculation.parse(text) catch _ { panic("a bad sample") }
}

pub fn texts(drafts: [Draft]) -> List<Text> { drafts.map(draft => draft.text) }

pub const hp = Machine {
  arithmetic: Arithmetic {
    base: :decimal,
    digits: 10,
    guard: :exact,
    rounding: :half_up,
    product_rounding: :from_exact(:half_up),
    quotient_rounding: :half_up,
    key_rounding: :half_up,
    underflow: :flush,
    min_exponent: -99,
  },
  display: Display { width: 10, shortening: :half_up },
}

pub const pocket = Machine {
  arithmetic: Arithmetic {
    base: :decimal,
    digits: 8,
    guard: :no_digits,
    rounding: :chop,
    product_rounding: :from_exact(:chop),
    quotient_rounding: :chop,
    key_rounding: :chop,
    underflow: :gradual,
    min_exponent: 0,
  },
  display: Display { width: 8, shortening: :half_up },
}

pub const system_360 = Machine {
  arithmetic: Arithmetic {
    base: :hexadecimal,
    digits: 6,
    guard: :one,
    rounding: :chop,
    product_rounding: :from_exact(:chop),
    quotient_rounding: :chop,
    key_rounding: :chop,
    underflow: :error,
    min_exponent: -65,
  },
  display: Display { width: 7, shortening: :chop },
}

pub const double = Machine {
  arithmetic: Arithmetic {
    base: :binary,
    digits: 53,
    guard: :exact,
    rounding: :half_even,
    product_rounding: :from_exact(:half_even),
    quotient_rounding: :half_even,
    key_rounding: :half_even,
    underflow: :gradual,
    min_exponent: -1022,
  },
  display: Display { width: 17, shortening: :half_even },
}

// The same machine, with this rounding for everything.
pub fn with_rounding(device: Machine, rounding: Rounding) -> Machine {
  arithmetic = Arithmetic {
    ..device.arithmetic,
    rounding,
    product_rounding: :from_exact(rounding),
    quotient_rounding: rounding,
    key_rounding: rounding,
  }

  Machine { ..device, arithmetic }
}

pub data Roundings {
  sums: Rounding,
  products: ProductRounding,
  quotients: Rounding,
  keyed_numbers: Rounding,
}

// In base 2, an adder with no guard digits only ever rounds a tie. But a quotient that's in range
// is never one, and nor is a keyed number of three digits. This names each rounding by what can be
// seen of it.
pub fn visible_roundings(device: Machine) -> Roundings {
  unit = device.arithmetic
  var seen = Roundings {
    sums: unit.rounding,
    products: unit.product_rounding,
    quotients: unit.quotient_rounding,
    keyed_numbers: unit.key_rounding,
  }

  if unit.base is :binary and unit.guard is :no_digits {
    if seen.sums is :half_down { seen.sums = :chop }
    if seen.sums is :half_ceiling { seen.sums = :ceiling }
    if seen.quotients is :half_down and unit.underflow is not :gradual { seen.quotients = :half_up }
    if seen.keyed_numbers is :half_down { seen.keyed_numbers = :half_up }
  }

  seen
}

// A part of the family that's quick to search: the device's base, and its precision or one more.
pub fn near(device: Machine) -> List<Group> {
  groups = family.in_base(device.arithmetic.base, device.display.width)
  groups.filter(group => 0 <= group.top.arithmetic.digits - device.arithmetic.digits <= 1)
}

pub fn alone(device: Machine) -> Group {
  Group { top: device, lowest: device.arithmetic.min_exponent }
}

pub fn has_machine(groups: [Group], device: Machine) -> Bool {
  exponent = device.arithmetic.min_exponent
  groups.any(group => {
    group.lowest <= exponent <= group.highest() and group.member(exponent) == device
  })
}

pub fn members(groups: [Group]) -> List<Machine> {
  groups.flat_map(group => {
    List.filled_by(group.size(), below => group.member(group.highest() - below))
  })
}

pub fn split_all(groups: [Group], question: Calculation) -> List<Part> {
  var parts = List<Part>()
  for batch in groups.chunks(100) {
    var remembered = Memo.new(question)
    for group in batch { parts.append(group.split(question, edit remembered)) }
  }

  parts
}

// Any member of the family, though often one at an end of the range of exponents.
pub fn draw_machine(edit rng: random.Rng) -> Machine {
  base = Base.all[rng.below(Base.all.size)]
  width = rng.between(3, 30)
  draw_in_base(edit rng, base, width)
}

pub fn draw_in_base(edit rng: random.Rng, base: Base, width: Width) -> Machine {
  groups = family.in_base(base, width)
  group = groups[rng.below(groups.size)]
  exponents = [
    group.highest(),
    group.highest() - 9,
    rng.between(group.lowest, group.highest()),
    -1100,
  ]
  group.member(exponents[rng.below(exponents.size)])
}

// The device's own range, and a few others from every base.
pub fn draw_candidates(edit rng: random.Rng, device: Machine) -> List<Group> {
  all = near(device)
    + Base.all.flat_map(base => rng.sample(family.in_base(base, device.display.width), 12))
  Set.of(all).keys().filter(group => has_machine([group], device) or rng.chance(0.2))
}

// Whether the machine with the least range in the group takes each number in unchanged.
pub fn holds_every_number(group: Group, question: Calculation) -> Bool {
  unit = group.top.arithmetic
  question.steps.all(step => {
    :enter(number) = step else return true
    keyed = convert_big(number.whole, number.exponent, number.base, unit.base, unit.digits)
    last_held = max(keyed.leading_place(unit.base) - unit.digits + 1, unit.smallest_place())
    not keyed.has_tail and keyed.trailing_place(unit.base) >= last_held
  })
}

// The options for a machine that has no limit.
pub fn options_of(machine: Machine) -> Text { options.format(Description { machine, limit: none }) }

// The machine that `imitate` would run, given these options.
pub fn described(options: Str) -> Machine {
  chosen = cli.parse<MachineOptions>("whatfloat", options.words().list()) catch e {
    panic("{options}: {e}")
  }

  chosen.machine()
}

// Reads a table of candidates as a user would, who passes one choice from each of a row's cells to
// the option that its heading names.
pub fn read_table(table: Str, width: Width) -> List<Group> {
  headings = table.lines()[0].words().list()
  table.lines()[1..].flat_map(row => {
    var combinations: List<Map<Text, Text>> = [Map()]
    for column, cell in row.words().list() {
      combinations = combinations.flat_map(chosen => {
        cell.split(',').map(word => {
          var more = copy chosen
          more[headings[column]] = word
          more
        })
      })
    }

    combinations.map(chosen => read_choices(chosen, width))
  })
}

fn read_choices(take chosen: Map<Text, Text>, width: Width) -> Group {
  range = chosen.swap_remove("min-exponent") else panic("there's a column for the range")
  (lowest, highest) = range.cut_text("..")
  is_any = chosen.get("display-rounding") == "any"
  if is_any { _ = chosen.swap_remove("display-rounding") }
  options = chosen.map((heading, word) => "--{heading} {word}").join(" ")
  top = described("{options} --min-exponent {highest else lowest} --display {width}")

  // A display's rounding doesn't matter just if it shows every digit.
  unit = top.arithmetic
  expect is_any
    == (unit.base is :decimal and unit.digits <= width
      or unit.base is :centesimal and 2 * unit.digits <= width)
  Group { top, lowest: lowest.to_int() else panic("a range starts with a number") }
}

// Whether the lists have the same groups, each once, in any order.
pub fn are_same_groups(some_groups: [Group], others: [Group]) -> Bool {
  distinct = Set.of(some_groups)
  distinct.size == some_groups.size
    and some_groups.size == others.size
    and distinct == Set.of(others)
}
