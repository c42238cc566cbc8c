Do each calculation on the device, with * and / before + and -, and otherwise from left to right.
Build a power such as 2^-24 exactly, by halving and squaring, and not with a power key.
A few questions may test how a number such as 8.2 is converted. Skipping one skips them all.
Type what the display shows in scientific mode, such as -3e-9, or one of these:

  error                  the device showed an error
  skip                   ask something else
  CALCULATION = ANSWER   supply an answer of your own
  drop N                 take back answer N
  done                   stop, and say what's known

Question 1, to divide 508,324,230 candidates:
  (-10/7 + 1)*7 + 3 = -3e-9

Question 2, to divide 344,925 candidates:
  -3e5 - (5e-5 + 1e-5) - (5e-5 + 1e-6) - (5e-5 + 1e-7) - (5e-5 + 1e-8) + 3e5 = -4e-4

Question 3, to divide 118,260 candidates:
  -3e5 + (5e-5 + 1e-5) + (5e-5 + 1e-6) + (5e-5 + 1e-7) + (5e-5 + 1e-8) + 3e5 = 4e-4

Question 4, to divide 49,275 candidates:
  7/4*(1 + 1e-9) - 7/4 = 2e-9

Question 5, to divide 16,425 candidates:
  10 + 5e-9 = 10.00000001

Question 6, to divide 6,570 candidates:
  -3e5 + 5e-5 + 3e5 = 0

Question 7, to divide 3,285 candidates:
  1e-9*1e-9*1e-9*1e-9/3 = 3.333333333e-37

Question 8, to divide 3,192 candidates:
  1e-37*1e-37*1e-37*1e-37/3 = 0

Question 9, to divide 215 candidates:
  1e-37*1e-37*1e-19/3 = 3.333333333e-94

Question 10, to divide 101 candidates:
  1e-94*1e-13/1e-13 + 1e-94*1e-27/1e-27 + 1e-94*1e-41/1e-41 = 0

Question 11, to divide 17 candidates:
  1e-94*1e-6/3 = 0

Question 12, to divide 7 candidates:
  1e-94*0.1/0.1 + 1e-94*0.001/0.001 + 1e-94*1e-5/1e-5 = 3e-94

Question 13, to divide 2 candidates:
  1e-99/2 = 0

Question 14, to check the answers so far:
  1e-99*5/7 = 0

Question 15, to check the answers so far:
  1 + 1.5e-8 + 9 - 10 = 2e-8

Question 16, to check the answers so far:
  1 - (5e-11 + 1e-20) - 1 = -1e-10

Question 17, to check the answers so far:
  (10/7*(11/13) - 2/9)*819 - 808 = 2e-7

Question 18, to check the answers so far:
  1e-99*5/3 = 1.666666667e-99

Question 19, to check the answers so far:
  -3 - 5e-10 + 3 = -1e-9

One candidate is left:

  Base           10
  Precision      10 digits
  Guard digits   enough to round every sum from its exact value
  Sums           to nearest, with ties away from zero
  Products       to nearest, with ties away from zero
  Quotients      to nearest, with ties away from zero
  Keyed numbers  to nearest, with ties away from zero (assumed from the sums)
  Underflow      a result below 10^-99 becomes 0
  Overflow       a result of 1e100 or more is an error
  Display        10 decimal digits, with none hidden

It gives every answer that was supplied:

  (-10/7 + 1)*7 + 3 = -3e-9
  -3e5 - (5e-5 + 1e-5) - (5e-5 + 1e-6) - (5e-5 + 1e-7) - (5e-5 + 1e-8) + 3e5 = -4e-4
  -3e5 + (5e-5 + 1e-5) + (5e-5 + 1e-6) + (5e-5 + 1e-7) + (5e-5 + 1e-8) + 3e5 = 4e-4
  7/4*(1 + 1e-9) - 7/4 = 2e-9
  10 + 5e-9 = 10.00000001
  -3e5 + 5e-5 + 3e5 = 0
  1e-9*1e-9*1e-9*1e-9/3 = 3.333333333e-37
  1e-37*1e-37*1e-37*1e-37/3 = 0
  1e-37*1e-37*1e-19/3 = 3.333333333e-94
  1e-94*1e-13/1e-13 + 1e-94*1e-27/1e-27 + 1e-94*1e-41/1e-41 = 0
  1e-94*1e-6/3 = 0
  1e-94*0.1/0.1 + 1e-94*0.001/0.001 + 1e-94*1e-5/1e-5 = 3e-94
  1e-99/2 = 0
  1e-99*5/7 = 0
  1 + 1.5e-8 + 9 - 10 = 2e-8
  1 - (5e-11 + 1e-20) - 1 = -1e-10
  (10/7*(11/13) - 2/9)*819 - 808 = 2e-7
  1e-99*5/3 = 1.666666667e-99
  -3 - 5e-10 + 3 = -1e-9

To run the imitation:

  whatfloat imitate --base 10 --digits 10 --guard exact --rounding half-up --underflow flush --min-exponent -99 --display 10 --overflow 1e100

Type a calculation for the imitation, or `done`: 1e60*1e60
error

Type a calculation for the imitation, or `done`: 1e60*1e39
1e99

Type a calculation for the imitation, or `done`: done
