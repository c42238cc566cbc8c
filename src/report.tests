import random
import ./digits { Base }
import ./family { Answer, Candidates, Group }
import ./samples {
  are_same_groups, described, draw_machine, hp, near, parsed, read_table, system_360,
}

fn unanswered(take groups: List<Group>) -> Evidence { Evidence.new(Candidates.new(groups, none)) }

test "describes the one candidate that's left" {
  var evidence = unanswered([Group { top: system_360, lowest: -66 }])
  evidence.add(Answer { calculation: parsed("16^-65/2"), reading: :error })
  expect conclusion(evidence, true) == """
    One candidate is left:

      Base           16
      Precision      6 digits
      Guard digits   1
      Sums           toward zero
      Products       toward zero
      Quotients      toward zero
      Keyed numbers  toward zero
      Underflow      a result below 16^-65 (about 5.397605e-79) is an error
      Display        7 decimal digits, rounded toward zero

    It gives every answer that was supplied:

      16^-65/2 = error

    Nothing has checked these, so a mistake in one may be hidden:

      1. 16^-65/2 = error

    To run the imitation:

      whatfloat imitate --base 16 --digits 6 --guard 1 --rounding chop --underflow error --min-exponent -65 --display 7 --display-rounding chop
    """
}

test "lists all the candidates that are left, and says why there are several" {
  evidence = unanswered([Group { top: hp, lowest: -1100 }])
  finished = conclusion(evidence, true)
  expect finished.starts_with("1,002 candidates are left, which the questions couldn't separate.")
  expect finished.contains("-1100..-99") and finished.contains("--min-exponent -99 ")
  expect conclusion(evidence, false).contains("which haven't been separated yet.")
}

test "a report's table, count and command read back as the survivors" (seed: Int) {
  set_time_limit(120s)
  var rng = random.new(seed)
  device = draw_machine(edit rng)
  tiny = "{device.arithmetic.base}^-{rng.below(1100)}"
  var evidence = unanswered(near(device))
  for text in rng.sample(["2/3", "(4/3 - 1)*3 - 1", "{tiny}/3", "{tiny}*7"], rng.below(4)) {
    evidence.add(Answer { calculation: parsed(text), reading: device.answer(parsed(text)) })
  }

  paragraphs = conclusion(evidence, false).split_text("\n\n").list()
  listed = read_table(paragraphs[1], device.display.width)
  expect are_same_groups(listed, evidence.survivors)

  count = listed.sum(group => group.highest() - group.lowest + 1)
  expect paragraphs[0].starts_with("{count.with_commas()} candidates are left")
  command = paragraphs[paragraphs.size - 1].trim()
  expect described(command.trim_prefix("whatfloat imitate ")) == listed[0].top
}

fn row_of(device: Machine, name: Str) -> Text {
  rows = describe(Description { machine: device, limit: none })
  rows.lines().filter_map(line => line.strip_prefix(name)).join("").trim()
}

// What the description says of the machine whose option has this value.
fn says(option: Str, value: Str, row: Str) -> Text {
  others =
    "--base 10 --digits 12 --guard 0 --rounding chop --underflow flush --display-rounding chop"
      + " --product-rounding floor --quotient-rounding floor --key-rounding floor"
  words = others.split_text("--")
    .map(pair => if pair.starts_with("{option} ") { "{option} {value} " } else { "{pair}" })
  row_of(described("{words.join("--")} --min-exponent -99 --display 10"), row)
}

test says {
  "guard", "0", "Guard digits"                => "none"
  "guard", "1", "Guard digits"                => "1"
  "guard", "2", "Guard digits"                => "2"
  "guard", "3", "Guard digits"                => "3"
  "guard", "exact", "Guard digits"            => "enough to round every sum from its exact value"
  "rounding", "chop", "Sums"                  => "toward zero"
  "rounding", "half-up", "Sums"               => "to nearest, with ties away from zero"
  "rounding", "half-even", "Sums"             => "to nearest, with ties to an even digit"
  "rounding", "floor", "Sums"                 => "toward minus infinity"
  "rounding", "ceiling", "Sums"               => "toward plus infinity"
  "rounding", "to-odd", "Sums"                => "to the neighbor whose last digit is odd"
  "rounding", "half-down", "Sums"             => "to nearest, with ties toward zero"
  "rounding", "half-ceiling", "Sums"          => "to nearest, with ties toward plus infinity"
  "product-rounding", "chop", "Products"      => "toward zero"
  "product-rounding", "no-guard", "Products"  => "toward zero, with no guard digit"
  "product-rounding", "ceiling", "Products"   => "toward plus infinity"
  "quotient-rounding", "ceiling", "Quotients" => "toward plus infinity"
  "key-rounding", "ceiling", "Keyed numbers"  => "toward plus infinity (assumed from the sums)"
  "underflow", "flush", "Underflow"           => "a result below 10^-99 becomes 0"
  "underflow", "gradual", "Underflow"         => "a result below 10^-99 loses digits one by one"
  "underflow", "error", "Underflow"           => "a result below 10^-99 is an error"
  "display-rounding", "half-up", "Display"    => "10 decimal digits, rounded to nearest, with ties away from zero"
  "digits", "10", "Display"                   => "10 decimal digits, with none hidden"
}

fn keyed_row(options: Str) -> Text {
  device = described("{options} --guard 1 --underflow flush --min-exponent -99 --display 7")
  row_of(device, "Keyed numbers")
}

test keyed_row {
  "--base 100 --digits 5 --rounding chop" => "toward zero (assumed from the sums)"
  "--base 2 --digits 24 --rounding floor" => "toward minus infinity (assumed from the sums)"
  "--base 16 --digits 6 --rounding chop"  => "toward zero"
}

test "a rounding is called assumed just if no candidate differs in it alone" (base: Base) {
  all = family.in_base(base, 3).map(group => group.top)
  peers = all.filter(device => device.arithmetic.digits == all[0].arithmetic.digits)
  row = each("Products", "Quotients", "Keyed numbers")
  by_the_rest = peers.group_by(device => {
    var rest = device
    match row {
      "Products" => rest.arithmetic.product_rounding = :no_guard
      "Quotients" => rest.arithmetic.quotient_rounding = :chop
      else => rest.arithmetic.key_rounding = :chop
    }

    rest
  })

  for _, choices in by_the_rest {
    for device in choices {
      expect row_of(device, row).ends_with(" (assumed from the sums)") == (choices.size == 1)
    }
  }
}
