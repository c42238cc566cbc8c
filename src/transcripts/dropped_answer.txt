Do each calculation on the device, with * and / before + and -, and otherwise from left to right.
Build a power such as 2^-24 exactly, by halving and squaring, and not with a power key.
A few questions may test how a number such as 8.2 is converted. Skipping one skips them all.
Type what the display shows in scientific mode, such as -3e-9, or one of these:

  error                  the device showed an error
  skip                   ask something else
  CALCULATION = ANSWER   supply an answer of your own
  drop N                 take back answer N
  done                   stop, and say what's known

Question 1, to divide 508,324,230 candidates:
  (-10/7 + 1)*7 + 3 = -3e-9

Question 2, to divide 344,925 candidates:
  -3e5 - (5e-5 + 1e-5) - (5e-5 + 1e-6) - (5e-5 + 1e-7) - (5e-5 + 1e-8) + 3e5 = -4e-4

Question 3, to divide 118,260 candidates:
  -3e5 + (5e-5 + 1e-5) + (5e-5 + 1e-6) + (5e-5 + 1e-7) + (5e-5 + 1e-8) + 3e5 = 4e-4

Question 4, to divide 49,275 candidates:
  7/4*(1 + 1e-9) - 7/4 = 2e-9

Question 5, to divide 16,425 candidates:
  10 + 5e-9 = 10.000000001
That's more than 10 significant digits. If the device shows more, raise --display.

Question 5, to divide 16,425 candidates:
  10 + 5e-9 = 10.00000001

Question 6, to divide 6,570 candidates:
  -3e5 + 5e-5 + 3e5 = 1e60*1e60 = 1e120

The answers are contradictory. No candidate gives them all:

  1. (-10/7 + 1)*7 + 3 = -3e-9
  2. -3e5 - (5e-5 + 1e-5) - (5e-5 + 1e-6) - (5e-5 + 1e-7) - (5e-5 + 1e-8) + 3e5 = -4e-4
  3. -3e5 + (5e-5 + 1e-5) + (5e-5 + 1e-6) + (5e-5 + 1e-7) + (5e-5 + 1e-8) + 3e5 = 4e-4
  4. 7/4*(1 + 1e-9) - 7/4 = 2e-9
  5. 10 + 5e-9 = 10.00000001
  6. 1e60*1e60 = 1e120

If just one of them is wrong, it's among these:

  6. 1e60*1e60 = 1e120, where the other answers allow error

If the device gives the same answers again, its arithmetic isn't in this program's family.

Take back a wrong answer with `drop N`, or type `done`: skip
That wasn't used, since the answers are contradictory.

Take back a wrong answer with `drop N`, or type `done`: drop 6

Question 7, to divide 6,570 candidates:
  -3e5 + 5e-5 + 3e5 = 1e60*1e60 = error

Question 8, to divide 6,570 candidates:
  -3e5 + 5e-5 + 3e5 = 1. 2. - 1 = 1

Question 9, to divide 6,570 candidates:
  -3e5 + 5e-5 + 3e5 = done

6,570 candidates are left, which haven't been separated yet.
A row stands for every combination of its choices.

  base  digits  guard  rounding      product-rounding  quotient-rounding  key-rounding  underflow    min-exponent  display-rounding
  10    10      exact  half-up       half-up           half-up            half-up       flush,error  -1100..-9     any
  10    10      exact  half-up       half-up           half-up            half-up       gradual      -1100..0      any
  10    10      exact  half-ceiling  half-ceiling      half-ceiling       half-ceiling  flush,error  -1100..-9     any
  10    10      exact  half-ceiling  half-ceiling      half-ceiling       half-ceiling  gradual      -1100..0      any

The imitation is the first of them:

  Base           10
  Precision      10 digits
  Guard digits   enough to round every sum from its exact value
  Sums           to nearest, with ties away from zero
  Products       to nearest, with ties away from zero
  Quotients      to nearest, with ties away from zero
  Keyed numbers  to nearest, with ties away from zero (assumed from the sums)
  Underflow      a result below 10^-9 becomes 0
  Overflow       a result of 1e100 or more is an error
  Display        10 decimal digits, with none hidden

It gives every answer that was supplied:

  (-10/7 + 1)*7 + 3 = -3e-9
  -3e5 - (5e-5 + 1e-5) - (5e-5 + 1e-6) - (5e-5 + 1e-7) - (5e-5 + 1e-8) + 3e5 = -4e-4
  -3e5 + (5e-5 + 1e-5) + (5e-5 + 1e-6) + (5e-5 + 1e-7) + (5e-5 + 1e-8) + 3e5 = 4e-4
  7/4*(1 + 1e-9) - 7/4 = 2e-9
  10 + 5e-9 = 10.00000001
  1e60*1e60 = error
  8. 2. - 1 = 1

Nothing has checked these, so a mistake in one may be hidden:

  1. (-10/7 + 1)*7 + 3 = -3e-9
  2. -3e5 - (5e-5 + 1e-5) - (5e-5 + 1e-6) - (5e-5 + 1e-7) - (5e-5 + 1e-8) + 3e5 = -4e-4
  3. -3e5 + (5e-5 + 1e-5) + (5e-5 + 1e-6) + (5e-5 + 1e-7) + (5e-5 + 1e-8) + 3e5 = 4e-4
  4. 7/4*(1 + 1e-9) - 7/4 = 2e-9
  5. 10 + 5e-9 = 10.00000001

To run the imitation:

  whatfloat imitate --base 10 --digits 10 --guard exact --rounding half-up --underflow flush --min-exponent -9 --display 10 --overflow 1e100
