
Question 1, to divide 508,324,230 candidates:
  (-10/7 + 1)*7 + 3 = 9.155273438e-5

Question 2, to divide 7,331,150 candidates:
  (10/7*(11/13) - 2/9)*819 - 808 = -0.01953125

Question 3, to divide 1,237,560 candidates:
  -3*4^5 + (2*4^-4 + 4^-5) + (2*4^-4 + 4^-6) + (2*4^-4 + 4^-7) + 3*4^5 = 0.03515625

Question 4, to divide 158,112 candidates:
  3*16^5 + 1 + 16^-1 + 16^-2 + 16^-3 - 3*16^5 = 0

Question 5, to divide 79,056 candidates:
  3*16^5 - 1 - 16^-1 - 16^-2 - 16^-3 - 3*16^5 = -64

Question 6, to divide 26,352 candidates:
  2*16^-4 = 3.051757813e-5

Question 7, to divide 13,176 candidates:
  7/4*(1 + 16^-4) - 7/4 = 1.525878906e-5

Question 8, to divide 6,588 candidates:
  16^-4*16^-4*16^-4*16^-4/3 = 1.807001898e-20

Question 9, to divide 6,504 candidates:
  16^-17*16^-17*16^-17*16^-17/3 = 4.392578287e-83

Question 10, to divide 6,192 candidates:
  16^-69*16^-69*16^-69*16^-69/3 = 1.533780168e-333

Question 11, to divide 4,944 candidates:
  16^-277*16^-277*16^-277*16^-67/3 = 1.671605941e-1082

Question 12, to divide 1,212 candidates:
  16^-899*16^-51/16^-51 + 16^-899*16^-103/16^-103 + 16^-899*16^-154/16^-154 = 9.402792387e-1083

Question 13, to divide 296 candidates:
  16^-1053*16^-13/16^-13 + 16^-1053*16^-26/16^-26 + 16^-1053*16^-39/16^-39 = 3.457637964e-1268

Question 14, to divide 62 candidates:
  16^-1092*16^-3/16^-3 + 16^-1092*16^-6/16^-6 + 16^-1092*16^-9/16^-9 = 3.785299039e-1315

Question 15, to divide 8 candidates:
  16^-1101*5/7 = 0

Question 16, to divide 2 candidates, with keyed numbers:
  (8.6 - 8)*5 - 3 = -4.577636719e-5

Question 17, to check the answers so far:
  16^-1101*5/3 = 1.836111691e-1326

Question 18, to check the answers so far:
  -1 - 8*16^-4 - 15 + 16 = 0

Question 19, to check the answers so far:
  1 - 16^-1101 + 16^-1101 - 1 = -9.536743164e-7

Question 20, to check the answers so far:
  1 + 4*16^-3 = 1.000976563

Question 21, to check the answers so far:
  7/4*(-1 - 16^-4) + 7/4 = -1.525878906e-5

Question 22, to check the answers so far, with keyed numbers:
  (8.8 - 8)*5 - 4 = -6.103515625e-5

Question 23, to check the answers so far:
  1 - 16^-6 - 1 = -9.536743164e-7

One candidate is left:

  Base           16
  Precision      5 digits
  Guard digits   enough to round every sum from its exact value
  Sums           toward zero
  Products       toward zero
  Quotients      toward zero
  Keyed numbers  toward zero
  Underflow      a result below 16^-1097 (about 1.203314158e-1321) loses digits one by one
  Display        10 decimal digits, rounded to nearest, with ties away from zero

It gives every answer that was supplied:

  (-10/7 + 1)*7 + 3 = 9.155273438e-5
  (10/7*(11/13) - 2/9)*819 - 808 = -0.01953125
  -3*4^5 + (2*4^-4 + 4^-5) + (2*4^-4 + 4^-6) + (2*4^-4 + 4^-7) + 3*4^5 = 0.03515625
  3*16^5 + 1 + 16^-1 + 16^-2 + 16^-3 - 3*16^5 = 0
  3*16^5 - 1 - 16^-1 - 16^-2 - 16^-3 - 3*16^5 = -64
  2*16^-4 = 3.051757813e-5
  7/4*(1 + 16^-4) - 7/4 = 1.525878906e-5
  16^-4*16^-4*16^-4*16^-4/3 = 1.807001898e-20
  16^-17*16^-17*16^-17*16^-17/3 = 4.392578287e-83
  16^-69*16^-69*16^-69*16^-69/3 = 1.533780168e-333
  16^-277*16^-277*16^-277*16^-67/3 = 1.671605941e-1082
  16^-899*16^-51/16^-51 + 16^-899*16^-103/16^-103 + 16^-899*16^-154/16^-154 = 9.402792387e-1083
  16^-1053*16^-13/16^-13 + 16^-1053*16^-26/16^-26 + 16^-1053*16^-39/16^-39 = 3.457637964e-1268
  16^-1092*16^-3/16^-3 + 16^-1092*16^-6/16^-6 + 16^-1092*16^-9/16^-9 = 3.785299039e-1315
  16^-1101*5/7 = 0
  (8.6 - 8)*5 - 3 = -4.577636719e-5
  16^-1101*5/3 = 1.836111691e-1326
  -1 - 8*16^-4 - 15 + 16 = 0
  1 - 16^-1101 + 16^-1101 - 1 = -9.536743164e-7
  1 + 4*16^-3 = 1.000976563
  7/4*(-1 - 16^-4) + 7/4 = -1.525878906e-5
  (8.8 - 8)*5 - 4 = -6.103515625e-5
  1 - 16^-6 - 1 = -9.536743164e-7

To run the imitation:

  whatfloat imitate --base 16 --digits 5 --guard exact --rounding chop --underflow gradual --min-exponent -1097 --display 10
