// What a device shows: a few decimal digits of its result, or an error.
import scan
import ./calculation
import ./convert { convert, convert_big }
import ./digits { Base, Float, Rounding, zero }

// The most is all that a conversion can hold, and more than it takes to tell any two numbers apart.
pub type Width = Int where 3 <= it <= 30

pub table Shortening | rounding: Rounding {
  chop               | :chop
  half_up            | :half_up
  half_even          | :half_even
}

pub data Display { width: Width, shortening: Shortening }

// A number is decimal, with exactly as many digits as the display, unless it's zero.
pub type Reading = number(Float) | error

pub fn Display.show(self, value: Float?, base: Base) -> Reading {
  number = value else return :error
  decimal = convert(number.significand, number.exponent, base, :decimal, @width)
  :number(decimal.round_to(:decimal, @width, @shortening.rounding))
}

// Results go beyond what can be keyed in, but it would take billions of factors to get this far.
const max_shown_exponent = 1_000_000_000_000_000

pub type Misread = not_a_number | too_many_digits

// Reads what the user copied from a display. 1.50, 1.5 and 15e-1 are the same reading.
pub fn parse_reading(text: Str, width: Width) -> Reading {
  if text.trim().equals_no_case_ascii("error") { return :error }

  var scanner = scan.new(text.trim())
  is_negative = not scanner.eat("+") and scanner.eat("-")
  numeral = calculation.read_numeral(edit scanner, max_shown_exponent) catch _ {
    fail Misread.not_a_number
  }

  if not scanner.is_at_end() { fail Misread.not_a_number }

  decimal = convert_big(numeral.whole, numeral.exponent, numeral.base, :decimal, width)
  number = decimal.round_to(:decimal, width, :chop)
  if number != decimal.round_to(:decimal, width, :ceiling) { fail Misread.too_many_digits }
  :number(if is_negative { number.negated() } else { number })
}

pub Reading is Shown {
  fn text(self) -> Text {
    :number(number) = self else return "error"
    if number == zero { return "0" }
    sign = if number.significand < 0 { "-" } else { "" }
    "{sign}{format_decimal(number.significand.abs(), number.exponent)}"
  }
}

// Writes magnitude * 10^exponent in scientific notation, unless it's as easy to read without.
pub fn format_decimal(magnitude: i128, exponent: Int) -> Text {
  var significant = magnitude.text()
  leading = exponent + significant.size - 1
  if -3 <= leading < 0 { significant = "0".repeat(-leading) + significant }

  is_plain = leading >= -3 and exponent <= 0
  point = if is_plain { max(leading, 0) + 1 } else { 1 }
  while significant.size > point and significant.ends_with("0") { _ = significant.pop() }
  if significant.size > point { significant.insert(point, ".") }
  if is_plain { significant } else { "{significant}e{leading}" }
}
