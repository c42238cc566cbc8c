import server/scenarios
import ./main { expect_answers, hp_options, three_digits }

test "a limit is shown as it was typed" {
  text = each("1", "1.", "01.0", ".1e1", "2^0", "1.7E+38", "100^9999", "9".repeat(5000))
  expect Limit.read(text)?.text() == text
}

test "a limit is one unsigned number" {
  text = each("", "x", "+5", "-5", "(5)", " 5", "5 ", "2*5", "1,000", "3^9", "1e", "1e10000")
  expect Limit.read(text) is none
}

test "a limit is at least 1" {
  expect Limit.read(each("0", "0e100", "2^-1", "1e-9999", "0.{"9".repeat(99)}")) is none
}

test "a number or a step that reaches the limit is an error" with scenarios {
  expect_answers("{hp_options} --overflow 1e100", [
    ("1e60*1e60", "error"),
    ("-1e60*1e40", "error"),
    ("9.999999999e99", "9.999999999e99"),
    ("1e100", "error"),
    ("9.9999999995e99", "error"),
    ("9.999999999e99 + 4e89", "9.999999999e99"),
    ("9.999999999e99 + 5e89", "error"),
    ("1e60*1e60/1e60", "error"),
    ("1e60*(1e60/1e60)", "1e60"),
    ("0*1e100", "error"),
    ("1e50/1e-50", "error"),
    ("1e-60*1e-60", "0"),
  ])
}

test "overflow goes by each step's own rounding, and not the display's" with scenarios {
  expect_answers(
    "{hp_options.replace("digits 10", "digits 13")} --product-rounding chop --overflow 1e100",
    [
      ("9.999999999999e99", "1e100"),
      ("9.999999999999e99 + 1e87", "error"),
      ("9.999999999999e99*1.000000000001", "error"),
      ("1.000000000001e50*9.99999999999e49", "1e100"),
      ("1.000000000001e50/1e-50", "error"),
    ],
  )
}

test "a limit can be a power" with scenarios {
  binary = "--base 2 --digits 24 --guard exact --min-exponent -126 --display 7"
  expect_answers("{binary} --rounding half-even --underflow gradual --overflow 2^128", [
    ("2^127", "1.701412e38"),
    ("2^127*2", "error"),
    ("3.4028235e38", "3.402823e38"),
    ("3.4028236e38", "error"),
    ("3.4028235e38 + 2^102", "3.402823e38"),
    ("3.4028235e38 + 2^103", "error"),
    ("-2^127 - 2^127", "error"),
  ])
}

test "a limit is taken exactly, even if the machine can't hold it" with scenarios {
  limit = each("1005", "1000.{"0".repeat(99)}1", "1010")
  expect_answers("{three_digits} --rounding floor --underflow flush --overflow {limit}", [
    ("1009", "1e3"),
    ("1010", "error"),
    ("1000 + 9", "1e3"),
    ("-1000 - 1", "error"),
    ("-1009", "-1e3"),
    ("2^10", "error"),
  ])
}

test "gradual underflow can round up to the lowest limit" with scenarios {
  fixed_point = three_digits.replace("-9", "0")
  expect_answers("{fixed_point} --rounding half-up --underflow gradual --overflow 1", [
    ("0.994", "0.99"),
    ("0.995", "error"),
    ("0", "0"),
  ])
}
