test "a limit is shown as it was typed" {
  text = each("1", "1.", "01.0", ".1e1", "2^0", "1.7E+38", "100^9999", "9".repeat(5000))
  expect Limit.read(text)?.text() == text
}

test "a limit is one unsigned number" {
  text = each("", "x", "+5", "-5", "(5)", " 5", "5 ", "2*5", "1,000", "3^9", "1e", "1e10000")
  expect Limit.read(text) is none
}

test "a limit is at least 1" {
  expect Limit.read(each("0", "0e100", "2^-1", "1e-9999", "0.{"9".repeat(99)}")) is none
}
