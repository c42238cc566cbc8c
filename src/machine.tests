import ./samples { double, hp, parsed, pocket, system_360 }

fn shown(device: Machine, text: Str) -> Text { device.answer(parsed(text)).text() }

test shown {
  double, "0.1 + 0.2"        => "0.30000000000000004"
  double, "(4/3 - 1)*3 - 1"  => "-2.2204460492503131e-16"
  double, "2^-1022/2^52"     => "4.9406564584124654e-324"
  double, "2^-1022/2^53"     => "0"
  hp, "2/3"                  => "0.6666666667"
  hp, "-1/3*3"               => "-0.9999999999"
  hp, "1e-99/2"              => "0"
  hp, "1/(1 - 1)"            => "error"
  pocket, "2/3"              => "0.6666666"
  pocket, "1/3000"           => "3.333e-4"
  system_360, "0.1"          => "0.09999996"
  system_360, "16^-65/2 + 1" => "error"
}

fn holds(device: Machine, text: Str) -> Bool { device.holds_numbers(parsed(text)) }

test holds {
  double, "1/3 - 0.125 + 0" => true
  double, "1 + 0.1"         => false
  double, "-2^-1074"        => true
  double, "2^-1075"         => false
  hp, "1.000000001*1e-99"   => true
  hp, "1.0000000001"        => false
  hp, "1e-100"              => false
  system_360, "16^-66"      => false
}
