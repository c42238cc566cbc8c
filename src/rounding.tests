// Worked examples of each rounding, with underflow and without, run through `imitate`.
import server/scenarios
import ./main { expect_answers, three_digits }

test "half-down takes a tie toward zero" with scenarios {
  expect_answers("{three_digits} --rounding half-down --underflow flush", [
    ("1 + 0.005", "1"),
    ("1.01 + 0.005", "1.01"),
    ("-1.01 - 0.005", "-1.01"),
    ("1 + 0.00501", "1.01"),
    ("1.5*1.01", "1.51"),
    ("2.03/2", "1.01"),
    ("1.015", "1.01"),
    ("9.99 + 0.005", "9.99"),
  ])
}

test "half-ceiling takes a tie upward, and a keyed one before its minus sign" with scenarios {
  expect_answers("{three_digits} --rounding half-ceiling --underflow flush", [
    ("1 + 0.005", "1.01"),
    ("-1 - 0.005", "-1"),
    ("-1.01 - 0.005", "-1.01"),
    ("-1 - 0.00501", "-1.01"),
    ("1.5*1.01", "1.52"),
    ("-1.5*1.01", "-1.51"),
    ("2.03/-2", "-1.01"),
    ("1.015", "1.02"),
    ("-1.015", "-1.02"),
  ])
}

test "half-ceiling sees a tie in what a guard digit leaves" with scenarios {
  binary = "--base 2 --digits 24 --guard 1 --min-exponent -128 --display 7"
  expect_answers("{binary} --rounding half-ceiling --underflow flush", [
    ("1 + 2^-24 - 1", "1.192093e-7"),
    ("1 + 3*2^-24 - 1", "2.384186e-7"),
    ("-1 - 2^-24 + 1", "0"),
    ("-1 - 3*2^-24 + 1", "-1.192093e-7"),
    ("-1 - (2^-24 + 2^-30) + 1", "0"),
  ])
}

test "half-ceiling takes a tie upward in gradual underflow" with scenarios {
  expect_answers("{three_digits} --rounding half-ceiling --underflow gradual", [
    ("1e-11/2", "1e-11"),
    ("-1e-11/2", "0"),
    ("3e-11/2", "2e-11"),
    ("-3e-11/2", "-1e-11"),
    ("-1e-11*0.501", "-1e-11"),
  ])
}

test "half-down leaves a tie below the range" with scenarios {
  expect_answers("{three_digits} --rounding half-down --underflow error", [
    ("9.995e-10", "error"),
    ("9.9951e-10", "1e-9"),
  ])
}

test "a product that rounds up into the range doesn't underflow" with scenarios {
  (underflow, below) = each(("flush", "0"), ("error", "error"))
  expect_answers("{three_digits} --rounding half-up --underflow {underflow}", [
    ("2.15e-5*4.65e-5", "1e-9"),
    ("2.14e-5*4.67e-5", below),
  ])
}

test "products can be chopped while the rest is rounded" with scenarios {
  roundings = "--rounding half-up --product-rounding chop"
  expect_answers("{three_digits} {roundings} --underflow flush", [
    ("1.5*1.05", "1.57"),
    ("-1.5*1.05", "-1.57"),
    ("2/3", "0.667"),
    ("1 + 0.005", "1.01"),
    ("1.005", "1.01"),
    ("2/3*7", "4.66"),
    ("2.15e-5*4.65e-5", "0"),
  ])
}

test "sums, products and quotients each have their own rounding" with scenarios {
  roundings = "--rounding chop --product-rounding half-up --quotient-rounding floor"
  expect_answers("{three_digits} {roundings} --underflow error", [
    ("1.5*1.05", "1.58"),
    ("2/3", "0.666"),
    ("-1/3", "-0.334"),
    ("1 + 0.009", "1"),
    ("1.009", "1"),
    ("2.15e-5*4.65e-5", "1e-9"),
    ("2.14e-5*4.67e-5", "error"),
  ])
}

test "no-guard chops a product before its leading zero is shifted out" with scenarios {
  roundings = "--rounding half-up --product-rounding no-guard"
  expect_answers("{three_digits} {roundings} --underflow flush", [
    ("1*1.23", "1.2"),
    ("1.23*10", "12"),
    ("9*1.23", "11"),
    ("4.56*7.89", "35.9"),
    ("-2*4.99", "-9.9"),
    ("2*5.09", "10.1"),
    ("1.23/1", "1.23"),
    ("0*1.23", "0"),
  ])
}

test "no-guard loses a whole digit of the machine's base" with scenarios {
  hexadecimal = "--base 16 --digits 14 --guard 0 --min-exponent -65 --display 7"
  roundings = "--rounding chop --product-rounding no-guard"
  expect_answers("{hexadecimal} {roundings} --underflow flush", [
    ("1 + 16^-13 - 1", "2.220446e-16"),
    ("(1 + 16^-13)*1 - 1", "0"),
    ("(1 + 16^-12)*1 - 1", "3.552714e-15"),
    ("(8 + 16^-13)*2 - 16", "0"),
    ("(8 + 8*16^-13)*2 - 16", "3.552714e-15"),
  ])
}

test "keyed numbers can be chopped while results are rounded" with scenarios {
  binary = "--base 2 --digits 24 --guard exact --min-exponent -126 --display 9"
  roundings = "--rounding half-even --key-rounding chop"
  expect_answers("{binary} {roundings} --underflow gradual", [
    ("0.1", "0.099999994"),
    ("-0.1", "-0.099999994"),
    ("1/10", "0.100000001"),
    ("1.1 - 11/10", "-1.1920929e-7"),
    ("16777219", "16777218"),
    ("16777216 + 3", "16777220"),
  ])
}

test "gradual underflow loses digits by the operation's own rounding" with scenarios {
  roundings = "--rounding half-up --quotient-rounding chop --key-rounding ceiling"
  expect_answers("{three_digits} {roundings} --underflow gradual", [
    ("3e-11/2", "1e-11"),
    ("3e-11*0.5", "2e-11"),
    ("1.1e-11", "2e-11"),
    ("-1.1e-11", "-2e-11"),
    ("1.001", "1.01"),
    ("2/3", "0.666"),
  ])
}

test "no-guard chops in gradual underflow" with scenarios {
  roundings = "--rounding ceiling --product-rounding no-guard"
  expect_answers("{three_digits} {roundings} --underflow gradual", [
    ("3e-11*0.5", "1e-11"),
    ("3e-11/2", "2e-11"),
    ("1.29e-9*1", "1.2e-9"),
    ("1.29e-9*0.9", "1.16e-9"),
    ("-1.29e-9*0.9", "-1.16e-9"),
  ])
}
