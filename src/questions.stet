// Builds the calculations that are worth asking. Apart from those for keyed numbers, every number
// in one is held exactly by every remaining candidate, so it doesn't matter how the device converts
// what's keyed in. Most end by subtracting what the result would be without rounding, which brings
// hidden digits into view. planner.stet chooses among them, and its `Purpose` gives their order.
import ./arithmetic { Arithmetic, is_precision, lowest_min_exponent, max_small_integer }
import ./calculation { Calculation }
import ./convert { convert }
import ./digits { Base }
import ./display { format_decimal }
import ./family { Group, highest_min_exponent }
import ./machine { Machine }

// What a question tests: how the device calculates, or how it converts a number that it can't hold.
pub type Topic = operations | keyed_numbers

// A question that could be asked.
pub data Draft { text: Text, topic: Topic }

pub fn Draft.calculation(self) -> Calculation {
  calculation.parse(@text) catch _ { panic("a question is a calculation") }
}

fn drafts(topic: Topic, texts: [Text]) -> List<Draft> { texts.map(text => Draft { text, topic }) }

// Each leaves the rounding error of one division, which is a few units in the last place. The
// quotients lie between different powers of 2 and of 10, since that's what tells the bases apart.
const for_any_base: List<Text> = [
  "(4/3 - 1)*3 - 1",
  "(8/3 - 2)*3 - 2",
  "(-10/7 + 1)*7 + 3",
  "(30/7 - 4)*7 - 2",
  "(-80/9 + 8)*9 + 8",
  "(200/13 - 15)*13 - 5",
  "(-400/11 + 36)*11 + 4",
  "(900/7 - 128)*7 - 4",
]

// These show one quotient's error. Enough digits cancel that even no-guard's product is exact.
const for_divider: List<Text> = [
  "(13/3 - 4)*3 - 1",
  "(14/3 - 4)*3 - 2",
  "(-13/3 + 4)*3 + 1",
  "(-14/3 + 4)*3 + 2",
]

// At any precision, these lose 1/5, 2/5, 3/5 and 4/5 of the last digit, in some order.
pub const for_keyed_numbers: List<Text> = [1, 2, 3, 4].map(keyed_fifths)

// The most factors that a person should have to multiply, to reach a small number.
const max_factors = 4

// How far below a result's last digit it takes to tell three guard digits from more.
const guard_depth = 4

// Writes numbers in a base whose powers every candidate holds exactly, down to base^safe_place.
data Keypad { base: Base, safe_place: Int }

// There's none while both binary and decimal candidates remain, as they share only whole numbers.
fn shared_keypad(groups: [Group]) -> Keypad? {
  base = (try groups.first()).top.arithmetic.base
  if groups.any(group => group.top.arithmetic.base.is_decimal() != base.is_decimal()) {
    return none
  }

  Keypad { base, safe_place: try groups.map(group => smallest_place(group.top, base)).max() }
}

// The exponent of the smallest power of `base` that the device holds.
fn smallest_place(device: Machine, base: Base) -> Int {
  (device.arithmetic.smallest_place() * device.arithmetic.base.twos).ceil_div(base.twos)
}

// Writes multiple * base^place. If it's too small to be safe, it's a product of safe numbers.
fn Keypad.number(self, multiple: Int, place: Int) -> Text {
  if place < @safe_place {
    return "{@number(multiple, @safe_place)}*{@number(1, place - @safe_place)}"
  }

  if 0 <= place < 10 and multiple * @base.power(place) <= max_small_integer {
    return "{multiple * @base.power(place)}"
  }

  if @base.is_decimal() { return format_decimal(multiple, place * @base.fives) }
  if multiple == 1 { "{@base}^{place}" } else { "{multiple}*{@base}^{place}" }
}

// Where small numbers might underflow, a whole sum is moved up by this many places.
fn Keypad.lift(self, digits: Int) -> Int { max(@safe_place + digits + guard_depth, 0) }

// Every question but those on keyed numbers.
pub fn on_operations(groups: [Group]) -> List<Draft> {
  keypad = shared_keypad(groups) else return drafts(:operations, for_any_base)
  device = groups[0].top
  texts = for_any_base
    + for_outsiders(keypad, device.arithmetic)
    + for_underflow(keypad, groups)
    + for_display(keypad, device)
    + for_adder(keypad, device.arithmetic.digits)
    + for_multiplier(keypad, device.arithmetic.digits)
    + for_divider
  drafts(:operations, texts)
}

// There are none while a decimal candidate is left.
pub fn on_keyed_numbers(groups: [Group]) -> List<Draft> {
  if groups.any(group => group.top.arithmetic.base.is_decimal()) { return [] }
  drafts(:keyed_numbers, for_keyed_numbers)
}

// The questions that catch a device that's outside the family. They have either topic.
pub fn outsider_checks(groups: [Group]) -> List<Draft> {
  keypad = shared_keypad(groups) else return []
  unit = groups[0].top.arithmetic
  drafts(:operations, for_outsiders(keypad, unit))
    + drafts(:keyed_numbers, keyed_for_outside_ties(unit))
}

// The questions in which nothing but a sum is rounded.
pub fn adder_checks(groups: [Group]) -> List<Draft> {
  keypad = shared_keypad(groups) else return []
  digits = groups[0].top.arithmetic.digits
  drafts(:operations, for_adder(keypad, digits) + [longest_sum(keypad, digits)])
}

// The calculations whose answers are known to depend on the adder alone. They go by their text,
// since that's all that a pasted answer has, and it has to count as it did when it was asked.
//
// A sum is written for the range that's known at the time, so two spellings matter. The checks are
// written for the range that's left now. The sums that divided the candidates mostly came before
// any question on underflow, when the range could still be the shortest. A sum that was written any
// other way isn't recognized, which can only add checks.
pub fn known_sums(groups: [Group]) -> List<Text> {
  unit = groups[0].top.arithmetic
  shortest_range = Keypad { base: unit.base, safe_place: 1 - unit.digits }
  adder_checks(groups).map(check => check.text) + for_adder(shortest_range, unit.digits)
}

// Earlier calculations, to be asked again. One may have been pasted, so it has only its text, and
// gets the topic that it would have if it were built now.
pub fn repeats(groups: [Group], texts: [Text]) -> List<Draft> {
  keyed = on_keyed_numbers(groups)
  texts.map(text => {
    keyed.first_where(draft => draft.text == text) else Draft { text, topic: :operations }
  })
}

// Shows the error in keying 8 and so many fifths. Enough digits cancel that every step is exact.
fn keyed_fifths(fifths: Int) -> Text { "(8.{2 * fifths} - 8)*5 - {fifths}" }

// A device may differ from every candidate in a long calculation, just below its range, in its rule
// for ties, or by being just past an edge of the family.
fn for_outsiders(keypad: Keypad, unit: Arithmetic) -> List<Text> {
  ["(10/7*(11/13) - 2/9)*819 - 808", "{keypad.number(1, keypad.safe_place)}*5/7"]
    + for_outside_ties(keypad, unit)
    + for_edges(keypad, unit)
}

// No candidate rounds to nearest with ties toward minus infinity or to an odd digit. Those rules
// agree on a tie whose lower neighbor is odd, so this asks about one that the candidate takes up.
fn for_outside_ties(keypad: Keypad, unit: Arithmetic) -> List<Text> {
  if is_like_outside_adder(unit) { return for_outside_twins(keypad, unit.digits) }

  radix = unit.base.radix
  (multiple, span) = match unit.rounding {
    :half_up | :half_even | :half_ceiling | :ceiling => (3 * radix / 2, radix)
    :half_down | :chop => (-radix / 2, radix)
    // These two take no such tie up, but they round a sum away from its nearest neighbor.
    :to_odd => (1, span_without_tie(unit.base))
    :floor => (-1, span_without_tie(unit.base))
  }

  [carrying_sum(keypad, unit.digits, multiple, span)]
}

// An adder that only ever rounds ties can't show which neighbor it would take otherwise.
fn is_like_outside_adder(unit: Arithmetic) -> Bool {
  unit.base is :binary and unit.guard is :no_digits and unit.rounding is :floor | :to_odd
}

// Two sums rule out a guard digit and the other rule for ties. Then a product and a quotient show
// whether anything else goes to nearest.
fn for_outside_twins(keypad: Keypad, bits: Int) -> List<Text> {
  lift = keypad.lift(bits)
  one = keypad.number(1, lift)
  fifths = fifths_past_half(bits)
  [
    "-{one} - {keypad.number(1, lift - bits)} + {one}",
    carrying_sum(keypad, bits, 1, 2),
    long_product(keypad, bits, 1),
    "({40 + fifths}/5 - 8)*5 - {fifths}",
  ]
}

// With such an adder, a keyed number may be all that goes to nearest.
fn keyed_for_outside_ties(unit: Arithmetic) -> List<Text> {
  if is_like_outside_adder(unit) { [keyed_fifths(fifths_past_half(unit.digits))] } else { [] }
}

// With this many bits, 8 and so many fifths is 3/5 of the way from an odd last bit to the next. So
// it goes up to its nearest neighbor, but down by chop, floor and to-odd.
fn fifths_past_half(bits: Int) -> Int { [3, 4, 2, 1][bits % 4] }

// A candidate at an edge of the family has no rival just beyond it, so nothing else tells it from a
// device that has fewer digits, a shorter or longer range, or more than three guard digits.
fn for_edges(keypad: Keypad, unit: Arithmetic) -> List<Text> {
  var questions = List<Text>()
  if not is_precision(unit.base, unit.digits - 1) {
    questions.push(longest_sum(keypad, unit.digits))
  }

  if unit.min_exponent == highest_min_exponent(unit.digits, unit.underflow) {
    questions.push(keypad.number(1, keypad.safe_place))
  }

  if unit.min_exponent == lowest_min_exponent {
    questions.push(keypad.number(1, keypad.safe_place - 1))
  }

  // No candidate keeps all its digits this far down, so this shows that the device does lose them.
  if unit.smallest_place() < lowest_min_exponent {
    questions.push("{keypad.number(1, keypad.safe_place)}*5/3")
  }

  last = keypad.lift(unit.digits) + 1 - unit.digits
  if unit.guard is :three { questions.push(deep_sum(keypad, unit, last - guard_depth)) }
  if unit.guard is :exact { questions.push(deep_sum(keypad, unit, keypad.safe_place)) }
  questions
}

// This sum only just fits. A device with fewer digits has to round it, and so does one that has the
// same step above 1 in a smaller base.
fn longest_sum(keypad: Keypad, digits: Int) -> Text {
  largest_digit = keypad.base.radix - 1
  "{largest_digit} + {keypad.number(1, 1 - digits)} - {largest_digit}"
}

// A sum that shows whether the adder looks down to this place, or as near to it as can matter.
fn deep_sum(keypad: Keypad, unit: Arithmetic, place: Int) -> Text {
  lift = keypad.lift(unit.digits)
  one = keypad.number(1, lift)
  match unit.rounding {
    :half_up | :half_even | :half_ceiling => {
      half = keypad.number(unit.base.radix / 2, lift - unit.digits - 1)
      speck = keypad.number(1, max(place, lift - 2 * unit.digits))
      "{one} - ({half} + {speck}) - {one}"
    }
    // Without its speck, the difference above is a tie, which this rule would take down as well.
    :half_down => {
      half = keypad.number(unit.base.radix / 2, lift - unit.digits)
      speck = keypad.number(1, max(place, lift + 1 - 2 * unit.digits))
      "{one} + ({half} + {speck}) - {one}"
    }
    :chop | :floor | :ceiling | :to_odd => {
      speck = keypad.number(1, place)
      "{one} - {speck} + {speck} - {one}"
    }
  }
}

// Products that may underflow, spread over the places where they first might.
fn for_underflow(keypad: Keypad, groups: [Group]) -> List<Text> {
  safe = keypad.safe_place
  deepest = groups.map(group => smallest_place(group.member(group.lowest), keypad.base)).min()
  choices = safe - (deepest else panic("there's a candidate")) + 1
  smallest = keypad.number(1, safe)

  // In base 2, a quotient can only be a tie if it underflows, as the last of these does.
  var questions: List<Text> = ["{smallest}*5/3", "{smallest}*4/3", "{smallest}/2"]
  for place in quarters(safe, choices) {
    product = keypad.number(1, max(place, max_factors * safe))
    questions.extend([product, "{product}/3"])
  }

  // Each term is the smallest safe number again, unless it was lost on the way.
  terms = quarters(safe, min(choices, -safe)).map(place => {
    factor = keypad.number(1, place - safe)
    "{smallest}*{factor}/{factor}"
  })

  questions + [terms.join(" + ")]
}

// The places that cut `count` places, from `top` down, into quarters.
fn quarters(top: Int, count: Int) -> List<Int> {
  var places = [1, 2, 3].map(quarter => top - max(quarter * count / 4, 1))
  places.dedup()
  places
}

// Numbers that are too long for the display, and some that are halfway between two readings.
fn for_display(keypad: Keypad, device: Machine) -> List<Text> {
  (base, width) = (keypad.base, device.display.width)
  if base.is_decimal() {
    place = (1 - width).floor_div(base.fives)
    return ["200/3", "10 + {keypad.number(5 * 10.pow(1 - width - place * base.fives), place)}"]
  }

  ["2/3"]
    + binary_ties(keypad, device)
    + [3, 5, 7, 9].map(multiple => keypad.number(multiple, keypad.safe_place))
}

// An odd multiple of 2^-n has the decimal digits of that multiple of 5^n, which end in 25 or 75.
// So it's a tie if it has one digit more than the display.
fn binary_ties(keypad: Keypad, device: Machine) -> List<Text> {
  width = device.display.width
  too_long = Base.decimal.power(width)
  var halvings = 0, fives = i128(1)
  while fives < too_long and halvings < -keypad.safe_place * keypad.base.twos {
    halvings += 1
    fives *= 5
  }

  small = power_of_two(keypad, -halvings)
  if fives > too_long {
    last = power_of_two(keypad, -width)
    return [small, "1 + {last}", "1 + 3*{last}"]
  }

  // The range is too short for a power by itself, so a larger one supplies the missing digits.
  doublings = max(Base.binary.digit_count(too_long / fives), 2)
  if power_of_two_overflows(device.arithmetic, doublings - halvings) { return [] }

  large = power_of_two(keypad, doublings - halvings)
  ["{large} + {small}", "{large} + 3*{small}"]
}

// Every binary candidate holds the power exactly, so one speaks for them all.
fn power_of_two_overflows(unit: Arithmetic, exponent: Int) -> Bool {
  power = convert(1, exponent, :binary, unit.base, unit.digits)
  unit.overflows(power.round_to(unit.base, unit.digits, :chop))
}

fn power_of_two(keypad: Keypad, exponent: Int) -> Text {
  keypad.number(1 << exponent.floor_mod(keypad.base.twos), exponent.floor_div(keypad.base.twos))
}

// Sums whose results depend on digits below the last one.
fn for_adder(keypad: Keypad, digits: Int) -> List<Text> {
  lift = keypad.lift(digits)
  one = keypad.number(1, lift)
  three = keypad.number(3, lift)
  var questions = List<Text>()
  for terms in small_terms(keypad, lift + keypad.base.digit_count(3) - digits) {
    (added, subtracted) = (terms.join(" + "), terms.join(" - "))
    questions.extend([
      "{three} + {added} - {three}",
      "{three} - {subtracted} - {three}",
      "-{three} + {added} + {three}",
      "-{three} - {subtracted} + {three}",
    ])
  }

  // A difference that's just below 1 has room for one of the guard digits.
  for terms in small_terms(keypad, lift - digits) {
    questions.push("{one} - {terms.join(" - ")} - {one}")
  }

  span = span_without_tie(keypad.base)
  questions.extend([1, span - 1].map(multiple => carrying_sum(keypad, digits, multiple, span)))

  // These are ties. It takes both parities and both signs to tell their rules apart.
  radix = keypad.base.radix
  questions + [1, 3, -1].map(halves => carrying_sum(keypad, digits, halves * radix / 2, radix))
}

// One bit that's pushed out is always a tie, so base 2 has to push out two, and needs a guard
// digit.
fn span_without_tie(base: Base) -> Int { max(base.radix, 4) }

// A carry pushes a digit out, which has to be rounded even with no guard digits. The sum is past a
// power of the base by multiple / span of its last digit, and has the multiple's sign.
fn carrying_sum(keypad: Keypad, digits: Int, multiple: Int, span: Int) -> Text {
  lift = keypad.lift(digits)
  one = keypad.number(1, lift)
  small = keypad.number(multiple.abs(), lift + 1 - digits)
  (almost, carried) = (keypad.number(span - 1, lift), keypad.number(span, lift))
  if multiple < 0 {
    "-{one} - {small} - {almost} + {carried}"
  } else {
    "{one} + {small} + {almost} - {carried}"
  }
}

// Lists of terms to apply to a number whose last digit is at `last`. A term only has its full
// effect if the adder looks deep enough, so a list of several counts the guard digits.
fn small_terms(keypad: Keypad, last: Int) -> List<List<Text>> {
  half = keypad.number(keypad.base.radix / 2, last - 1)
  specks = List.filled_by(guard_depth, depth => keypad.number(1, last - 1 - depth))
  over_half = specks.map(speck => "({half} + {speck})")
  singles = specks + over_half + [half, keypad.number(3 * keypad.base.radix / 2, last - 1)]
  singles.map(term => [term]) + [specks, over_half, copy over_half[1..]]
}

// The first tells most roundings from both chop and no-guard. Then come a tie, less than a half, an
// even last digit and a negative product.
fn for_multiplier(keypad: Keypad, digits: Int) -> List<Text> {
  [1, 2, 3, 5, -1].map(multiple => long_product(keypad, digits, multiple))
}

// The product is past 7/4 by 7/4 of `multiple` in its last place, and has the multiple's sign. It
// has a leading zero, so no-guard loses that place. Nothing else is rounded, in any base.
fn long_product(keypad: Keypad, digits: Int, multiple: Int) -> Text {
  small = keypad.number(multiple.abs(), 1 - digits)
  if multiple < 0 { "7/4*(-1 - {small}) + 7/4" } else { "7/4*(1 + {small}) - 7/4" }
}
