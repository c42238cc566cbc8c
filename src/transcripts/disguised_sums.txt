
Question 1, to divide 508,324,230 candidates:
  (-10/7 + 1)*7 + 3 = -9.313225746e-10

Question 2, to divide 340,305 candidates:
  32 - (2^-28 + 2^-28) - (2^-28 + 2^-29) - (2^-28 + 2^-30) - (2^-28 + 2^-31) - 32 = -2.980232239e-8

Question 3, to divide 90,748 candidates:
  96 - 2^-26 - 2^-27 - 2^-28 - 2^-29 - 96 = 0

Question 4, to divide 12,964 candidates:
  2^-15 = 3.051757813e-5

Question 5, to divide 6,482 candidates:
  2^-31*2^-31*2^-31*2^-31/3 = 1.567325801e-38

Question 6, to divide 5,852 candidates:
  2^-126*2^-126*2^-126*2^-126/3 = 0

Question 7, to divide 1,458 candidates:
  2^-126*2^-126*2^-64/3 = 0

Question 8, to divide 706 candidates:
  2^-126*2^-31/2^-31 + 2^-126*2^-63/2^-63 + 2^-126*2^-94/2^-94 = 0

Question 9, to divide 62 candidates:
  2^-126*2^-7/2^-7 + 2^-126*2^-15/2^-15 + 2^-126*2^-23/2^-23 = 0

Question 10, to divide 14 candidates:
  2^-126*2^-1/2^-1 + 2^-126*2^-3/2^-3 + 2^-126*2^-5/2^-5 = 1.175494351e-38

Question 11, to divide 4 candidates:
  2^-127/2 = 2.938735877e-39

Question 12, to divide 2 candidates, with keyed numbers:
  (8.6 - 8)*5 - 3 = 7.450580597e-9

Question 13, to check the answers so far:
  2^-128*5/7 = 0

Question 14, to check the answers so far:
  1 + 3*2^-31 + 1 - 2 = 1.862645149e-9

Question 15, to check the answers so far:
  1 - (2^-33 + 2^-64) - 1 = -2.328306437e-10

Question 16, to check the answers so far:
  (10/7*(11/13) - 2/9)*819 - 808 = 0

Question 17, to check the answers so far:
  (-10/7 + 1)*7 + 3 = -9.313225746e-10

Question 18, to check the answers so far:
  3*2^-128 = 8.816207631e-39

Question 19, to check the answers so far:
  1 + 2^-10 = 1.000976563

Question 20, to check the answers so far, with keyed numbers:
  (8.8 - 8)*5 - 4 = 3.725290298e-9

Question 21, to check the answers so far:
  1 - 3*2^-33 - 1 = -4.656612873e-10

The answers are contradictory. No candidate gives them all:

  1. (-10/7 + 1)*7 + 3 = -9.313225746e-10
  2. 32 - (2^-28 + 2^-28) - (2^-28 + 2^-29) - (2^-28 + 2^-30) - (2^-28 + 2^-31) - 32 = -2.980232239e-8
  3. 96 - 2^-26 - 2^-27 - 2^-28 - 2^-29 - 96 = 0
  4. 2^-15 = 3.051757813e-5
  5. 2^-31*2^-31*2^-31*2^-31/3 = 1.567325801e-38
  6. 2^-126*2^-126*2^-126*2^-126/3 = 0
  7. 2^-126*2^-126*2^-64/3 = 0
  8. 2^-126*2^-31/2^-31 + 2^-126*2^-63/2^-63 + 2^-126*2^-94/2^-94 = 0
  9. 2^-126*2^-7/2^-7 + 2^-126*2^-15/2^-15 + 2^-126*2^-23/2^-23 = 0
  10. 2^-126*2^-1/2^-1 + 2^-126*2^-3/2^-3 + 2^-126*2^-5/2^-5 = 1.175494351e-38
  11. 2^-127/2 = 2.938735877e-39
  12. (8.6 - 8)*5 - 3 = 7.450580597e-9
  13. 2^-128*5/7 = 0
  14. 1 + 3*2^-31 + 1 - 2 = 1.862645149e-9
  15. 1 - (2^-33 + 2^-64) - 1 = -2.328306437e-10
  16. (10/7*(11/13) - 2/9)*819 - 808 = 0
  17. (-10/7 + 1)*7 + 3 = -9.313225746e-10
  18. 3*2^-128 = 8.816207631e-39
  19. 1 + 2^-10 = 1.000976563
  20. (8.8 - 8)*5 - 4 = 3.725290298e-9
  21. 1 - 3*2^-33 - 1 = -4.656612873e-10

If just one of them is wrong, it's among these:

  21. 1 - 3*2^-33 - 1 = -4.656612873e-10, where the other answers allow -2.328306437e-10

If the device gives the same answers again, its arithmetic isn't in this program's family.
