
Question 1, to divide 511,482,630 candidates:
  (-10/7 + 1)*7 + 3 = -2.38418579e-7

Question 2, to divide 3,481,845 candidates:
  -192 - (2^-17 + 2^-17) - (2^-17 + 2^-18) - (2^-17 + 2^-19) - (2^-17 + 2^-20) + 192 = -6.10351563e-5

Question 3, to divide 411,810 candidates:
  7/4*(1 + 3*2^-22*2^-1) - 7/4 = 5.96046448e-7

Question 4, to divide 149,810 candidates:
  -96 + (2^-18 + 2^-19) + (2^-18 + 2^-20) + (2^-18 + 2^-21) + 96 = 2.28881836e-5

Question 5, to divide 52,112 candidates:
  96 + 2^-18 - 96 = 0

Question 6, to divide 26,056 candidates:
  96 - 2^-18 - 96 = 0

Question 7, to divide 13,028 candidates:
  7/4*(1 + 2^-23) - 7/4 = 2.38418579e-7

Question 8, to divide 6,514 candidates:
  2^-23*2^-23*2^-23*2^-23/3 = 6.73161326e-29

Question 9, to divide 6,042 candidates:
  2^-94*2^-94*2^-94*2^-94/3 = 0

Question 10, to divide 1,088 candidates:
  2^-94*2^-94*2^-48/3 = 0

Question 11, to divide 528 candidates:
  2^-94*2^-23/2^-23 + 2^-94*2^-47/2^-47 + 2^-94*2^-70/2^-70 = 1.00974196e-28

Question 12, to divide 92 candidates:
  2^-141*2^-5/3 = 4.20389539e-45

Question 13, to divide 2 candidates, with keyed numbers:
  (8.6 - 8)*5 - 3 = -2.86102295e-6

Question 14, to check the answers so far:
  2^-149*5/7 = 1.40129846e-45

Question 15, to check the answers so far:
  1 + 3*2^-23 + 1 - 2 = 4.76837158e-7

Question 16, to check the answers so far:
  1 - (2^-25 + 2^-48) - 1 = -5.96046448e-8

Question 17, to check the answers so far:
  (10/7*(11/13) - 2/9)*819 - 808 = 6.10351563e-5

Question 18, to check the answers so far:
  2^-149/2 = 0

Question 19, to check the answers so far, with keyed numbers:
  (8.8 - 8)*5 - 4 = -3.81469727e-6

One candidate is left:

  Base           2
  Precision      24 digits
  Guard digits   enough to round every sum from its exact value
  Sums           to nearest, with ties to an even digit
  Products       to nearest, with ties to an even digit
  Quotients      to nearest, with ties to an even digit
  Keyed numbers  toward zero
  Underflow      a result below 2^-126 (about 1.17549435e-38) loses digits one by one
  Overflow       a result of 3.40E+38 or more is an error
  Display        9 decimal digits, rounded to nearest, with ties away from zero

It gives every answer that was supplied:

  (-10/7 + 1)*7 + 3 = -2.38418579e-7
  -192 - (2^-17 + 2^-17) - (2^-17 + 2^-18) - (2^-17 + 2^-19) - (2^-17 + 2^-20) + 192 = -6.10351563e-5
  7/4*(1 + 3*2^-22*2^-1) - 7/4 = 5.96046448e-7
  -96 + (2^-18 + 2^-19) + (2^-18 + 2^-20) + (2^-18 + 2^-21) + 96 = 2.28881836e-5
  96 + 2^-18 - 96 = 0
  96 - 2^-18 - 96 = 0
  7/4*(1 + 2^-23) - 7/4 = 2.38418579e-7
  2^-23*2^-23*2^-23*2^-23/3 = 6.73161326e-29
  2^-94*2^-94*2^-94*2^-94/3 = 0
  2^-94*2^-94*2^-48/3 = 0
  2^-94*2^-23/2^-23 + 2^-94*2^-47/2^-47 + 2^-94*2^-70/2^-70 = 1.00974196e-28
  2^-141*2^-5/3 = 4.20389539e-45
  (8.6 - 8)*5 - 3 = -2.86102295e-6
  2^-149*5/7 = 1.40129846e-45
  1 + 3*2^-23 + 1 - 2 = 4.76837158e-7
  1 - (2^-25 + 2^-48) - 1 = -5.96046448e-8
  (10/7*(11/13) - 2/9)*819 - 808 = 6.10351563e-5
  2^-149/2 = 0
  (8.8 - 8)*5 - 4 = -3.81469727e-6

To run the imitation:

  whatfloat imitate --base 2 --digits 24 --guard exact --rounding half-even --key-rounding chop --underflow gradual --min-exponent -126 --display 9 --overflow 3.40E+38
