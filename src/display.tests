fn reread(text: Str) -> Text { parse_reading(text, 5).text() }

test reread {
  "1.500"      => "1.5"
  " +15e-1 "   => "1.5"
  "-0.00"      => "0"
  "12000"      => "12000"
  "120000"     => "1.2e5"
  "-.0012345"  => "-0.0012345"
  "0.0001"     => "1e-4"
  "2.2204E-16" => "2.2204e-16"
  "Error"      => "error"
}

test "refuses what a display can't have shown" {
  expect reread(each("", "-", "1+1", "1 2", "--1", "one")) fails Misread.not_a_number
  expect reread(
    each("1.00001", "123456", "1." + "0".repeat(60) + "1")
  ) fails Misread.too_many_digits
}

test "a tie shows how the display rounds" {
  sixty_fourth = Float { significand: 1, exponent: -6 }
  shown = Shortening.all.map(shortening => {
    Display { width: 4, shortening }.show(sixty_fourth, :binary).text()
  })

  expect shown == ["0.01562", "0.01563", "0.01562"]
}

// A calculation would need billions of factors to go beyond these.
type Reachable = Int where -(1 << 48) <= it <= 1 << 48

test "what's shown reads back the same" (
  display: Display,
  base: Base,
  whole: Int,
  near: i8,
  far: Reachable,
) {
  exponent = each(Int(near), far)
  reading = display.show(Float { significand: whole, exponent }, base)
  expect parse_reading(reading.text(), display.width) == reading
}

test "a result of any size is shown" {
  huge = Float { significand: 1, exponent: 3_000_000_000 }
  expect Display { width: 10, shortening: :half_up }.show(huge, :binary).text()
    == "9.816204234e903089986"
}
