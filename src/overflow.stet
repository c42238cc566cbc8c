// The size at which a device overflows. The user reads it off the device, so it's never deduced.
import scan
import ./arithmetic { Threshold }
import ./calculation { Numeral }
import ./convert { convert_big }
import ./digits { Base }

pub type Limit { typed: Text, number: Numeral }

pub Limit is Shown, FromText {
  misfit = "must be one unsigned number, such as 1e100 or 2^127, and at least 1"

  fn text(self) -> Text { @typed }

  fn read(text: Str) -> Limit? {
    var scanner = scan.new(text)
    number = calculation.read_numeral(edit scanner, calculation.max_keyed_exponent) catch _ {
      return none
    }

    limit = Limit { typed: text, number }
    if scanner.is_at_end() and limit.reaches_place(0) { limit } else { none }
  }
}

// Whether it's at least 10^place.
pub fn Limit.reaches_place(self, place: Int) -> Bool {
  decimal = convert_big(@number.whole, @number.exponent, @number.base, :decimal, 1)
  decimal.digits != 0 and decimal.leading_place(:decimal) >= place
}

// The smallest number with this many digits that isn't below the limit. A machine's number reaches
// the limit just if it reaches this one, so nothing is lost by rounding.
pub fn Limit.threshold(self, base: Base, count: Int) -> Threshold {
  claim base.radix.power(count - 1) <= result.significand < base.radix.power(count)

  rounded = convert_big(@number.whole, @number.exponent, @number.base, base, count)
    .round_to(base, count, :ceiling)
  Threshold { significand: Int(rounded.significand), exponent: i32(rounded.exponent) }
}
