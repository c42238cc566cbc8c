// Reads calculations, such as (4/3 - 1)*3 - 1.
import big
import scan
import ./arithmetic { Operator }
import ./digits { Base }

// This is far beyond any candidate's range, and keeps a product's exponent well inside an Int.
pub const max_keyed_exponent = 9999

// The number whole * base^exponent, as it was written: 1.5e-9, or 2^-24.
pub data Numeral { whole: big.Integer, base: Base, exponent: Int }

pub type Step = enter(Numeral) | negate | apply(Operator)

// The steps are in postfix order, and leave exactly one number.
pub type Calculation { pub readonly text: Text, pub readonly steps: List<Step> }

pub table Problem | message: Str {
  no_number       | "expected a number"
  no_operator     | "expected one of + - * /"
  unbalanced      | "the parentheses don't match"
  bad_exponent    | "an exponent has to be a whole number from -9999 to 9999"
  bad_power       | "only 2, 4, 8, 10, 16 and 100 can be raised to a power"
  too_long        | "a number can have at most 5,000 digits"
}

const decimal_digits = ascii_set("0123456789")

// Reads a number that has no sign.
pub fn read_numeral(edit scanner: scan.Scanner, max_exponent: Int) -> Numeral {
  integer = scanner.eat_while(decimal_digits)
  if not integer.is_empty() and scanner.eat("^") {
    base = Base.read(integer) else fail Problem.bad_power
    exponent = read_exponent(edit scanner, max_exponent)
    return Numeral { whole: big.Integer.from_int(1), base, exponent }
  }

  fraction = if scanner.eat(".") { scanner.eat_while(decimal_digits) } else { "" }
  if integer.is_empty() and fraction.is_empty() { fail Problem.no_number }
  whole = big.Integer.parse_decimal("{integer}{fraction}") else fail Problem.too_long
  exponent = if scanner.eat("e") or scanner.eat("E") {
    read_exponent(edit scanner, max_exponent)
  } else {
    0
  }

  Numeral { whole, base: :decimal, exponent: exponent - fraction.size }
}

fn read_exponent(edit scanner: scan.Scanner, max_exponent: Int) -> Int {
  is_negative = not scanner.eat("+") and scanner.eat("-")
  size = scanner.eat_while(decimal_digits).parse_digits(10) else fail Problem.bad_exponent
  if size > max_exponent { fail Problem.bad_exponent }
  if is_negative { -size } else { size }
}

fn read_operator(edit scanner: scan.Scanner) -> Operator {
  if scanner.eat_token("+") { return :add }
  if scanner.eat_token("-") { return :subtract }
  if scanner.eat_token("*") { return :multiply }
  if scanner.eat_token("/") { return :divide }
  fail Problem.no_operator
}

// Something that's been read, and waits for the operand on its right to end.
type Pending = parenthesis | minus_sign | operator(Operator)

const loosest = 1

table precedence(pending: Pending) -> Int {
  :parenthesis                   => 0
  :operator(:add | :subtract)    => loosest
  :operator(:multiply | :divide) => 2
  :minus_sign                    => 3
}

// Emits what's pending and binds at least this tightly.
fn emit(edit pending: List<Pending>, edit steps: List<Step>, tightness: Int) {
  while pending.last() is some(last) and precedence(last) >= tightness {
    steps.push(if last is :operator(operator) { :apply(operator) } else { :negate })
    _ = pending.pop()
  }
}

pub fn parse(text: Str) -> Calculation {
  var scanner = scan.new(text), steps = List<Step>(), pending = List<Pending>()
  loop {
    if scanner.eat_token("(") {
      pending.push(:parenthesis)
      continue
    }

    if scanner.eat_token("-") {
      pending.push(:minus_sign)
      continue
    }

    _ = scanner.skip_to_token()
    steps.push(:enter(read_numeral(edit scanner, max_keyed_exponent)))
    while scanner.eat_token(")") {
      emit(edit pending, edit steps, loosest)
      if pending.pop() is none { fail Problem.unbalanced }
    }

    if scanner.skip_to_token() is none { break }
    next = Pending.operator(read_operator(edit scanner))
    emit(edit pending, edit steps, precedence(next))
    pending.push(next)
  }

  emit(edit pending, edit steps, loosest)
  if not pending.is_empty() { fail Problem.unbalanced }
  Calculation { text: text.trim(), steps }
}
