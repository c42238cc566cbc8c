import ./family { Answer, Group }
import ./samples { hp, parsed, system_360 }

test "describes the one candidate that's left" {
  var evidence = Evidence.new([Group { top: system_360, lowest: -66 }])
  evidence.add(Answer { calculation: parsed("16^-65/2"), reading: :error })
  expect conclusion(evidence, true) == """
    One candidate is left:

      Base          16
      Precision     6 digits
      Guard digits  1
      Rounding      toward zero
      Underflow     a result below 16^-65 (about 5.397605e-79) is an error
      Display       7 decimal digits, rounded toward zero

    It gives every answer that was supplied:

      16^-65/2 = error

    Nothing has checked these, so a mistake in one may be hidden:

      1. 16^-65/2 = error

    To run the imitation:

      whatfloat imitate --base 16 --digits 6 --guard 1 --rounding chop --underflow error --min-exponent -65 --display 7 --display-rounding chop
    """
}

test "lists all the candidates that are left, and says why there are several" {
  evidence = Evidence.new([Group { top: hp, lowest: -1100 }])
  finished = conclusion(evidence, true)
  expect finished.starts_with("1,002 candidates are left, which the questions couldn't separate.")
  expect finished.contains("-1100..-99") and finished.contains("--min-exponent -99 ")
  expect conclusion(evidence, false).contains("which haven't been separated yet.")
}
