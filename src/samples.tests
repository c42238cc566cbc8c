// Machines and calculations that several modules' tests use.
import ./arithmetic { Arithmetic }
import ./calculation { Calculation }
import ./display { Display }
import ./machine { Machine }

pub fn parsed(text: Str) -> Calculation {
  calculation.parse(text) catch _ { panic("a bad sample") }
}

pub const hp = Machine {
  arithmetic: Arithmetic {
    base: :decimal,
    digits: 10,
    guard: :exact,
    rounding: :half_up,
    underflow: :flush,
    min_exponent: -99,
  },
  display: Display { width: 10, shortening: :half_up },
}

pub const pocket = Machine {
  arithmetic: Arithmetic {
    base: :decimal,
    digits: 8,
    guard: :no_digits,
    rounding: :chop,
    underflow: :gradual,
    min_exponent: 0,
  },
  display: Display { width: 8, shortening: :half_up },
}

pub const system_360 = Machine {
  arithmetic: Arithmetic {
    base: :hexadecimal,
    digits: 6,
    guard: :one,
    rounding: :chop,
    underflow: :error,
    min_exponent: -65,
  },
  display: Display { width: 7, shortening: :chop },
}

pub const double = Machine {
  arithmetic: Arithmetic {
    base: :binary,
    digits: 53,
    guard: :exact,
    rounding: :half_even,
    underflow: :gradual,
    min_exponent: -1022,
  },
  display: Display { width: 17, shortening: :half_even },
}
