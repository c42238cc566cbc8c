fn postfix(text: Str) -> Text {
  words = parse(text).steps.map(step => match step {
    :enter(numeral) => "{numeral.whole}x{numeral.base}^{numeral.exponent}".replace("x10^0", "")
    :negate => "negate"
    :apply(operator) => "{operator.name}"
  })

  words.join(" ")
}

test postfix {
  "1 - 2 - 3"        => "1 2 subtract 3 subtract"
  "1+2*3/4"          => "1 2 3 multiply 4 divide add"
  " ( 4/3 - 1 )*3 "  => "4 3 divide 1 subtract 3 multiply"
  "-1*-(2 + 3)"      => "1 negate 2 3 add negate multiply"
  "1.50E-09 + .5e+2" => "150x10^-11 5x10^1 add"
  "3*2^-24 - 1."     => "3 1x2^-24 multiply 1 subtract"
}

test "says what's wrong with a calculation" {
  expect parse(each("", "1 +", "()", ".", "x", "1 ** 2")) fails Problem.no_number
  expect parse(each("1 2", "2(3)", "1.2.3", "1,5")) fails Problem.no_operator
  expect parse(each("(1", "1)", "(1))")) fails Problem.unbalanced
  expect parse(
    each("1e", "1e10000", "2^x", "1e+-1", "1e99999999999999999999")
  ) fails Problem.bad_exponent
  expect parse("3^2") fails Problem.bad_power
  expect parse("1".repeat(5001)) fails Problem.too_long
}

test "nesting has no limit" {
  expect parse("(".repeat(50_000) + "1" + ")".repeat(50_000)).steps.size == 1
}
