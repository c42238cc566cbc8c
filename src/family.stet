// The candidates. A ten-digit display has over 500 million, so those that differ only in
// min_exponent are kept together as a range, which is split when a calculation underflows for only
// a part of it.
import parallel
import ./arithmetic {
  Arithmetic, Guard, MinExponent, ProductRounding, Threshold, Underflow, is_precision,
  lowest_min_exponent,
}
import ./calculation { Calculation }
import ./digits { Base, Float, Rounding }
import ./display { Display, Reading, Shortening, Width }
import ./machine { Machine, evaluate, key_in }
import ./memo { Memo }
import ./needs { Needs }
import ./overflow { Limit }

// The machine `top`, and its like with each lower min_exponent as far as `lowest`.
pub data Group { top: Machine, lowest: MinExponent } where lowest <= top.arithmetic.min_exponent

pub fn Group.highest(self) -> MinExponent { @top.arithmetic.min_exponent }

pub fn Group.size(self) -> Int { @highest() - @lowest + 1 }

pub fn Group.member(self, min_exponent: MinExponent) -> Machine {
  Machine { ..@top, arithmetic: @top.arithmetic.with_min_exponent(min_exponent) }
}

// Whether the device is one of the group's members.
pub spec fn is_member(device: Machine, group: Group) -> Bool {
  group.lowest <= device.arithmetic.min_exponent <= group.highest() and is_like(device, group.top)
}

pub spec fn is_among(device: Machine, groups: [Group]) -> Bool {
  any group in groups { is_member(device, group) }
}

// Whether the two differ in nothing but their min_exponent.
pub spec fn is_like(one: Machine, other: Machine) -> Bool {
  one.display == other.display
    and Arithmetic { ..one.arithmetic, min_exponent: 0 }
      == Arithmetic { ..other.arithmetic, min_exponent: 0 }
}

pub fn count(groups: [Group]) -> Int { groups.sum(group => group.size()) }

// Every candidate that has a display of this width.
pub fn whole(width: Width) -> List<Group> { Base.all.flat_map(base => in_base(base, width)) }

pub fn in_base(base: Base, width: Width) -> List<Group> {
  var groups = List<Group>()
  for digits in precisions(base) { add_variants(edit groups, base, digits, width) }
  groups
}

// Each number of digits that a candidate in this base can have.
pub fn precisions(base: Base) -> List<Int> {
  List.filled_by(60, at => at + 1).filter(digits => is_precision(base, digits))
}

// What a session starts from. The limit for overflow is known from the start, so it adds no
// candidates. They all just have it, each as a threshold in its own digits.
pub type Candidates { pub readonly groups: List<Group>, pub readonly limit: Limit? }

pub fn Candidates.new(take groups: List<Group>, limit: Limit?) -> Candidates {
  // An answer may reach the limit, and the imitation has to give that one too.
  if limit is some(known) { set_thresholds(edit groups, known) }

  Candidates { groups, limit }
}

fn set_thresholds(edit groups: [Group], limit: Limit) {
  var thresholds = Map<(Base, Int), Threshold>()
  for edit group in groups {
    (base, digits) = (group.top.arithmetic.base, group.top.arithmetic.digits)
    group.top.arithmetic.overflow =
      thresholds.get_or_insert_by((base, digits), () => limit.threshold(base, digits))
  }
}

// Every candidate can hold the step between 1 and the next number above it.
pub fn highest_min_exponent(digits: Int, underflow: Underflow) -> Int {
  if underflow is :gradual { 0 } else { 1 - digits }
}

// The sums' own rounding, and the other one that's found beside it.
fn choices_beside(sums: Rounding) -> List<Rounding> {
  [sums, if sums is :chop { :half_up } else { :chop }]
}

// A keyed number has no sign yet, so floor already chops it.
pub fn key_choices(base: Base, sums: Rounding) -> List<Rounding> {
  if base.is_decimal() or sums is :floor { [sums] } else { choices_beside(sums) }
}

// The choices for products, quotients and keyed numbers. What a calculation is least likely to need
// varies fastest, so that `tally` can share the work.
fn mixtures(base: Base, sums: Rounding) -> List<(ProductRounding, Rounding, Rounding)> {
  products = choices_beside(sums).map(choice => ProductRounding.from_exact(choice)) + [:no_guard]
  var found = List<(ProductRounding, Rounding, Rounding)>()
  for product in products {
    for quotient in choices_beside(sums) {
      for key in key_choices(base, sums) { found.push((product, quotient, key)) }
    }
  }

  found
}

fn add_variants(edit groups: List<Group>, base: Base, digits: Int, width: Width) {
  for guard in Guard.all {
    for rounding in Rounding.all {
      for underflow in Underflow.all {
        for (product_rounding, quotient_rounding, key_rounding) in mixtures(base, rounding) {
          add_displays(edit groups, width, Arithmetic {
            base,
            digits,
            guard,
            rounding,
            product_rounding,
            quotient_rounding,
            key_rounding,
            underflow,
            min_exponent: highest_min_exponent(digits, underflow),
          })
        }
      }
    }
  }
}

// Adds a group for each display that the arithmetic could be seen through.
pub fn add_displays(edit groups: List<Group>, width: Width, arithmetic: Arithmetic) {
  for shortening in Shortening.all {
    top = Machine { arithmetic, display: Display { width, shortening } }

    // A display that shows every digit never rounds, so there's only one kind of it.
    if top.hides_digits() or shortening is :half_up {
      groups.push(Group { top, lowest: lowest_min_exponent })
    }
  }
}

// Some neighboring candidates, which all show the same reading.
pub data Part { group: Group, reading: Reading }

// Divides the group by what its members answer, from the highest min_exponent down.
pub fn Group.split(self, calculation: Calculation, edit memo: Memo) -> List<Part> {
  proved require identical(memo.calculation, calculation)

  claim identical(memo.calculation, calculation)

  // The parts follow on from each other, so each member is in exactly one.
  claim tiles(result, @highest(), @lowest)

  // A part is the same machine as the group, and its reading is what each of its members shows.
  claim every part in result { is_like(part.group.top, @top) }
  claim every part in result { speaks_for_members(part, calculation) }

  program = key_in(@top.arithmetic, calculation)
  var parts = List<Part>(), highest: Int = @highest()
  while highest >= @lowest {
    invariant if parts.is_empty() {
      highest == @highest()
    } else {
      tiles(parts, @highest(), highest + 1)
    }

    invariant every part in parts { is_like(part.group.top, @top) }
    invariant every part in parts { speaks_for_members(part, calculation) }

    top = @member(highest)
    outcome = memo.evaluate(top.arithmetic, program)
    lowest = max(outcome.same_down_to, @lowest)
    reading = memo.show(top.display, outcome.value, top.arithmetic.base)
    prove every device: Machine {
      if is_member(device, Group { top, lowest }) and device.answer(calculation) returns shown {
        shown == reading
      }
    }

    if parts.last()?.reading == reading {
      parts[parts.size - 1].group.lowest = lowest
    } else {
      parts.push(Part { group: Group { top, lowest }, reading })
    }

    highest = lowest - 1
  }

  parts
}

spec fn speaks_for_members(part: Part, calculation: Calculation) -> Bool {
  every device: Machine {
    if is_member(device, part.group) and device.answer(calculation) returns shown {
      shown == part.reading
    }
  }
}

spec fn tiles(parts: [Part], highest: Int, lowest: Int) -> Bool {
  parts.size > 0
    and parts[0].group.highest() == highest
    and parts[parts.size - 1].group.lowest == lowest
    and (every i in 1..parts.size { parts[i].group.highest() == parts[i - 1].group.lowest - 1 })
}

// What the device showed for a calculation.
pub data Answer { calculation: Calculation, reading: Reading }

pub Answer is Shown {
  fn text(self) -> Text { "{@calculation.text} = {@reading}" }
}

// What the device shows when it does the calculation by itself. Neither holds if that panics.
pub spec fn gives(device: Machine, answer: Answer) -> Bool {
  device.answer(answer.calculation) returns _
    and device.answer(answer.calculation) == answer.reading
}

pub spec fn misses(device: Machine, answer: Answer) -> Bool {
  device.answer(answer.calculation) returns _
    and device.answer(answer.calculation) != answer.reading
}

// Each candidate that was there is on one side or the other, and never on the wrong one.
pub spec fn is_sifted(device: Machine, was_there: Bool, answer: Answer, sifted: Sifted) -> Bool {
  agrees = is_among(device, sifted.agreeing)
  differs = is_among(device, sifted.differing)
  was_there == (agrees or differs)
    and not (differs and gives(device, answer))
    and not (agrees and misses(device, answer))
}

pub data Sifted { agreeing: List<Group> = [], differing: List<Group> = [] }

// How many neighboring groups share a thread and a memo.
const batch_size = 360

// Separates the candidates that give this answer from those that don't.
pub fn sift(groups: [Group], answer: Answer) -> Sifted {
  claim every device: Machine { is_sifted(device, is_among(device, groups), answer, result) }

  // So none is repeated.
  claim total(result.agreeing) + total(result.differing) == total(groups)

  batches = parallel.filled_by(groups.size.ceil_div(batch_size), at => {
    sift_batch(groups[at * batch_size..min((at + 1) * batch_size, groups.size)], answer)
  })

  var all = Sifted {}
  for at, sifted in batches {
    invariant total(all.agreeing) + total(all.differing)
      == total(groups[..min(at * batch_size, groups.size)])
    invariant every device: Machine {
      is_sifted(device, is_among(device, groups[..min(at * batch_size, groups.size)]), answer, all)
    }

    all.agreeing.extend(sifted.agreeing)
    all.differing.extend(sifted.differing)
  }

  all
}

fn sift_batch(groups: [Group], answer: Answer) -> Sifted {
  claim every device: Machine { is_sifted(device, is_among(device, groups), answer, result) }
  claim total(result.agreeing) + total(result.differing) == total(groups)

  var all = Sifted {}, memo = Memo.new(answer.calculation)
  for at, group in groups {
    invariant total(all.agreeing) + total(all.differing) == total(groups[..at])
    invariant every device: Machine {
      is_sifted(device, is_among(device, groups[..at]), answer, all)
    }

    sifted = group.sift(answer, edit memo)
    all.agreeing.extend(sifted.agreeing)
    all.differing.extend(sifted.differing)
  }

  all
}

fn Group.sift(self, answer: Answer, edit memo: Memo) -> Sifted {
  proved require identical(memo.calculation, answer.calculation)

  claim identical(memo.calculation, answer.calculation)
  claim every device: Machine { is_sifted(device, is_member(device, self), answer, result) }
  claim total(result.agreeing) + total(result.differing) == @size()

  var sifted = Sifted {}
  parts = @split(answer.calculation, edit memo)
  for at, part in parts {
    invariant every group in sifted.agreeing { is_like(group.top, @top) }
    invariant every group in sifted.differing { is_like(group.top, @top) }
    invariant total(sifted.agreeing) + total(sifted.differing)
      == if at == 0 { 0 } else { @highest() - parts[at - 1].group.lowest + 1 }
    invariant every device: Machine {
      is_sifted(
        device,
        at > 0
          and is_member(device, self)
          and device.arithmetic.min_exponent >= parts[at - 1].group.lowest,
        answer,
        sifted,
      )
    }

    edit side = if part.reading == answer.reading { sifted.agreeing } else { sifted.differing }
    if side.last()?.lowest == part.group.highest() + 1 {
      side[side.size - 1].lowest = part.group.lowest
    } else {
      side.push(part.group)
    }
  }

  sifted
}

pub spec fn total(groups: [Group]) -> Int { groups.sum(group => group.size()) }

// Counts the candidates that give each reading. Planning spends nearly all of its time here. So
// neighbors that must calculate alike share one calculation, and each result is shown only once.
pub fn tally(groups: [Group], calculation: Calculation) -> Map<Reading, Int> {
  var counts = Map<Reading, Int>()
  for peers in groups.chunks_by(group => (group.top.arithmetic.base, group.top.arithmetic.digits)) {
    for (value, screen), size in tally_results(peers, calculation) {
      counts.get_or_insert(screen.show(value, peers[0].top.arithmetic.base), 0) += size
    }
  }

  counts
}

// Counts the candidates that send each result to each display. They have one base and precision.
fn tally_results(peers: [Group], calculation: Calculation) -> Map<(Float?, Display), Int> {
  program = key_in(peers[0].top.arithmetic, calculation)
  needs = Needs.new(calculation).narrowed_to(peers[0].top.arithmetic, program)
  var counts = Map<(Float?, Display), Int>()
  for alike in peers.chunks_by(group => (needs.simplify(group.top.arithmetic), group.lowest)) {
    var highest: Int = alike[0].highest()
    while highest >= alike[0].lowest {
      outcome = evaluate(alike[0].top.arithmetic.with_min_exponent(highest), program)
      size = highest - max(outcome.same_down_to, alike[0].lowest) + 1
      for group in alike {
        counts.get_or_insert((outcome.value, group.top.display), 0) += size
      }

      highest -= size
    }
  }

  counts
}
