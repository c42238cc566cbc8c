Do each calculation on the device, with * and / before + and -, and otherwise from left to right.
Build a power such as 2^-24 exactly, by halving and squaring, and not with a power key.
A few questions may test how a number such as 8.2 is converted. Skipping one skips them all.
Type what the display shows in scientific mode, such as -3e-9, or one of these:

  error                  the device showed an error
  skip                   ask something else
  CALCULATION = ANSWER   supply an answer of your own
  drop N                 take back answer N
  done                   stop, and say what's known

Question 1, to divide 511,482,630 candidates:
  (-10/7 + 1)*7 + 3 = -2.38418579e-7

Question 2, to divide 3,481,845 candidates:
  -192 - (2^-17 + 2^-17) - (2^-17 + 2^-18) - (2^-17 + 2^-19) - (2^-17 + 2^-20) + 192 = -6.10351563e-5

Question 3, to divide 411,810 candidates:
  7/4*(1 + 3*2^-22*2^-1) - 7/4 = 5.96046448e-7

Question 4, to divide 149,810 candidates:
  -96 + (2^-18 + 2^-19) + (2^-18 + 2^-20) + (2^-18 + 2^-21) + 96 = 2.28881836e-5

Question 5, to divide 52,112 candidates:
  96 + 2^-18 - 96 = 0

Question 6, to divide 26,056 candidates:
  96 - 2^-18 - 96 = 0

Question 7, to divide 13,028 candidates:
  7/4*(1 + 2^-23) - 7/4 = 2.38418579e-7

Question 8, to divide 6,514 candidates:
  2^-23*2^-23*2^-23*2^-23/3 = 6.73161326e-29

Question 9, to divide 6,042 candidates:
  2^-94*2^-94*2^-94*2^-94/3 = 0

Question 10, to divide 1,088 candidates:
  2^-94*2^-94*2^-48/3 = 0

Question 11, to divide 528 candidates:
  2^-94*2^-23/2^-23 + 2^-94*2^-47/2^-47 + 2^-94*2^-70/2^-70 = 5.04870979e-29

Question 12, to divide 96 candidates:
  2^-117*2^-6/3 = 3.1346517e-38

Question 13, to divide 32 candidates:
  2^-125*2^-4/2^-4 + 2^-125*2^-8/2^-8 + 2^-125*2^-12/2^-12 = 0

Question 14, to divide 8 candidates:
  2^-125*2^-1/2^-1 + 2^-125*2^-2/2^-2 + 2^-125*2^-3/2^-3 = 2.3509887e-38

Question 15, to divide 2 candidates, with keyed numbers:
  (8.6 - 8)*5 - 3 = skip

Question 15, to check the answers so far:
  2^-126*5/7 = 0

Question 16, to check the answers so far:
  1 + 3*2^-23 + 1 - 2 = 4.76837158e-7

Question 17, to check the answers so far:
  1 - (2^-25 + 2^-48) - 1 = -5.96046448e-8

Question 18, to check the answers so far:
  (10/7*(11/13) - 2/9)*819 - 808 = 6.10351563e-5

Question 19, to check the answers so far:
  3 + 2^-23 - 3 = 0

Question 20, to check the answers so far:
  3*2^-126 = 3.52648305e-38

2 candidates are left, which the questions couldn't separate.
A row stands for every combination of its choices.

  base  digits  guard  rounding   product-rounding  quotient-rounding  key-rounding    underflow  min-exponent  display-rounding
  2     24      exact  half-even  half-even         half-even          half-even,chop  flush      -126          half-up

The imitation is the first of them:

  Base           2
  Precision      24 digits
  Guard digits   enough to round every sum from its exact value
  Sums           to nearest, with ties to an even digit
  Products       to nearest, with ties to an even digit
  Quotients      to nearest, with ties to an even digit
  Keyed numbers  to nearest, with ties to an even digit
  Underflow      a result below 2^-126 (about 1.17549435e-38) becomes 0
  Display        9 decimal digits, rounded to nearest, with ties away from zero

It gives every answer that was supplied:

  (-10/7 + 1)*7 + 3 = -2.38418579e-7
  -192 - (2^-17 + 2^-17) - (2^-17 + 2^-18) - (2^-17 + 2^-19) - (2^-17 + 2^-20) + 192 = -6.10351563e-5
  7/4*(1 + 3*2^-22*2^-1) - 7/4 = 5.96046448e-7
  -96 + (2^-18 + 2^-19) + (2^-18 + 2^-20) + (2^-18 + 2^-21) + 96 = 2.28881836e-5
  96 + 2^-18 - 96 = 0
  96 - 2^-18 - 96 = 0
  7/4*(1 + 2^-23) - 7/4 = 2.38418579e-7
  2^-23*2^-23*2^-23*2^-23/3 = 6.73161326e-29
  2^-94*2^-94*2^-94*2^-94/3 = 0
  2^-94*2^-94*2^-48/3 = 0
  2^-94*2^-23/2^-23 + 2^-94*2^-47/2^-47 + 2^-94*2^-70/2^-70 = 5.04870979e-29
  2^-117*2^-6/3 = 3.1346517e-38
  2^-125*2^-4/2^-4 + 2^-125*2^-8/2^-8 + 2^-125*2^-12/2^-12 = 0
  2^-125*2^-1/2^-1 + 2^-125*2^-2/2^-2 + 2^-125*2^-3/2^-3 = 2.3509887e-38
  2^-126*5/7 = 0
  1 + 3*2^-23 + 1 - 2 = 4.76837158e-7
  1 - (2^-25 + 2^-48) - 1 = -5.96046448e-8
  (10/7*(11/13) - 2/9)*819 - 808 = 6.10351563e-5
  3 + 2^-23 - 3 = 0
  3*2^-126 = 3.52648305e-38

To run the imitation:

  whatfloat imitate --base 2 --digits 24 --guard exact --rounding half-even --underflow flush --min-exponent -126 --display 9

Type a calculation for the imitation, or `done`: 0.1
0.100000001  (other candidates differ, so the device's answer would help)

Type a calculation for the imitation, or `done`: 1/10
0.100000001

Type a calculation for the imitation, or `done`: done
