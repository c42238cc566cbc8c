# Reviews

## 2027-01-08, a second review, of 27b500f

No new bug was found. The code hasn't changed since the review below, so its two bugs stand. Its bug 2
also reaches past one step: base 16, 3 digits, 2 guard digits, `half-down`, `no-guard` products, `chop`
quotients and `flush` below 16^-1102, on a chopping display of 23 digits, is described as `gradual`.

### For the owner to decide

- **A mixture that's outside the family can get its sums described wrongly, with no warning.** README.md
  says that such a device can pass for a candidate. But rule 7 in NOTES.md says that it holds "with any
  choices for products, quotients and keyed numbers", and that's true only of the family's choices.

      whatfloat simulate --base 2 --digits 32 --guard exact --rounding half-even --product-rounding half-up --quotient-rounding half-up --key-rounding half-up --underflow flush --min-exponent -128 --display 10

  This ends with one candidate, whose sums take "ties away from zero", and exit code 0. For
  `1 + 2^-32 - 1`, the device gives 0 and the imitation 4.656612873e-10. They differ on 135 of 2,000
  sums of two prices. With `--rounding half-down`, the sums are called "toward zero", with 1 guard
  digit, and the imitation gives 846.2299998 for `756.57 + 89.66`, where the device gives 846.23. Sums
  were misnamed for 6 of 1,161 devices that had nearest sums and freely drawn other roundings.
  Should sums be right whatever the other operations do, or should rule 7 say less?
- **An answer that's kept after a drop can make a false contradiction.** NOTES.md says that such an
  answer may depend on how the device rounds a keyed number. But the instructions say to build a power
  by halving and squaring, and a decimal device then rounds at each step. Take 7 decimal digits, an
  `exact` adder, `half-up`, `no-guard` products, `chop` quotients and `error` below 1e-99, at
  `ask --display 7`. The slip `1.74623e-10` on question 1 leads to `2^-11`, which it builds as
  4.88281e-4. After `drop 1`, true answers end in a contradiction, which points out that one. This
  happened in 2 of 174 sessions that a slip led to a power of 2, and none ended with a wrong machine.
  Should a drop also take back the answers whose numbers the device can't hold?
- **A device that overflows early can be called contradictory, and `ask` can't be given its limit.**
  With 6 decimal digits, no guard digits, `chop`, `flush` below 1e-5 and overflow at 1e6, the true
  answer to `1e5 + 5 + 9e5 - 1e6` is `error`, which ends in a contradiction. Skipping that question,
  and the four like it that follow, gets the right machine, but nothing suggests it. IEEE half
  precision, and like devices with 8, 10 and 12 digits, ended without a contradiction.
- **A long list of recorded results is slow to paste at the start.** 500 lines such as
  `756.57 + 89.66 = 846.23` took 30 to 40 seconds on four cores at `ask --display 10`, since they leave
  190 million candidates. Once the device is identified, 1,000 take a second, but the whole report is
  printed after each one, which made 540,000 lines.

### What else was tried, with no bug found

- Rule 9, against builds of 10fc038, 3e68e28, 84fedcb and b077cee: 240,000 drawn calculations gave the
  same digits. Without `--overflow`, 100 simulated sessions matched b077cee's byte for byte.
- 360 reports after an early `done`. Each table added up to its count, had the device just once, and
  started with the imitation. 40 candidates from each gave every answer in test/model.py.
- About 1,000 true sessions, mostly at the family's corners, half of them opened by answers of the
  user's own. None ended in a contradiction or left an answer unchecked.
- 681 devices with ties toward minus infinity or an odd digit, and the family's choices otherwise, half
  of them opened the same way. All ended in a contradiction.
- 584 devices that are well outside the family, with ranges down to an exponent of -16382, too many or
  too few digits, 4 to 8 guard digits, or bases from 32 to 65536. All but the one above ended in a
  contradiction.
- Skipping every question after the first, and first answers that leave every binary precision. On an
  idle machine, the longest wait was 3.6 seconds, after five answers of my own.
- `ask` and `imitate` on a terminal, with Ctrl-D in the middle of a line, misspelled answers and bad
  numbers for `drop`. Also `imitate` driven a line at a time through pipes, and a folder as input.

## 2027-01-08, of 8ded9ec

Below, DEVICE is `--base 10 --digits 10 --guard exact --rounding half-up --underflow flush
--min-exponent -99 --display 10`.

### Bugs, worst first

**1. A numbered answer that's pasted from a report is taken for another calculation.** README.md says
"Paste a report's answers to resume a session". A contradiction gives its answers only with numbers,
and the report after an early `done` repeats its unchecked answers that way.

- Input: give `ask --display 10` the lines `-3e-9`, `-4e-4`, `4e-4`, `2e-8` and `done`. The first three
  are DEVICE's answers, and the fourth is a slip. Paste the report's three true answers into a new
  `ask --display 10`. The second of them shows the bug by itself:

        2. -3e5 - (5e-5 + 1e-5) - (5e-5 + 1e-6) - (5e-5 + 1e-7) - (5e-5 + 1e-8) + 3e5 = -4e-4

- Right answer: the session resumes with those three, as README.md promises. At the least, it
  shouldn't call them contradictory, since DEVICE gives them all.
- What it did: it refused line 1 with "That isn't a calculation". It recorded line 2 as the sum
  `2 - 3e5 - …`, said "The answers are contradictory", and blamed that answer, "where the other
  answers allow 2 or 1.99978889 or 0". It didn't use line 3, and exited with 1.
- Pasting both lists from the report of `-3e-9`, `-4e-4`, `4e-4`, `2e-9`, `done`, where every answer is
  true, ends in a false contradiction too.

**2. A device that's one step past the longest range can be described as a candidate.** This is minor,
since few devices have such a range.

- Input: answer `ask --display 10` truly, skipping nothing, for a device with base 16, 5 digits, an
  `exact` adder, `chop` for everything, and `flush` below 16^-1101. `simulate` refuses that range, so
  it takes a model, such as the one in test/model.py.
- Right answer: a contradiction, and exit code 1. README.md says that "a device that's just past its
  digits, its range or its guard digits ends in a contradiction".
- What it did: it said "One candidate is left", gave `--underflow gradual --min-exponent -1097` with no
  warning, and exited with 0. For `16^-1101*3/2`, the device shows 2.754167536e-1326, and the imitation
  1.836111691e-1326. This happened for 3 of 228 drawn devices with that range, all in base 16 with
  `flush`, and `chop` or `floor`.

### For the owner to decide

- **An answer that's pasted twice counts as its own check.** DEVICE gives 10.00000001 for `10 + 5e-9`.
  Supply the slip `10 + 5e-9 = 10` once, then answer truly, and it's caught. Supply it twice, and the
  session ends with `half-even`, exit code 0 and no "Nothing has checked these". When a whole session
  with one slip was pasted twice, 17 of 77 ended that way, with a wrong machine. Should a repeat count
  as a check only if the program asked for it?
- **The report describes roundings that no question tested.** README.md names this gap, but the report
  doesn't. `simulate DEVICE --key-rounding chop` ends with one candidate, and "Keyed numbers: to
  nearest". That device shows 3.141592653 for `3.14159265359`, and its imitation 3.141592654. Any
  calculator that ignores extra keyed digits is like it. `--product-rounding half-even` passes too, and
  differs on `1.000000003*1.5`. Should the report say what it assumed?
- **More than 3 guard digits can be called `exact`,** as README.md says. With `chop`, 10 decimal digits,
  5 guard digits and `flush` below 1e-9, the device gives 1 for `1e9 - 1e-6 - 999999999`, and the
  imitation 0.9. The report has no warning.
- **`--overflow` can change the questions,** which the ticket didn't want. This is the open question in
  NOTES.md. With 1e18, a question such as `2^67 + 2^-10` was left out for 4 of 120 small machines with
  24 to 30 digits shown. As many candidates were left either way, so I saw no harm.
- **Without `--overflow`, `1e60*1e60 = error` is a contradiction,** and the report says that the device
  may be outside the family. Should it mention the option?

### What else was tried, with no bug found

- 580,000 drawn calculations on `imitate` agreed with a new model in exact fractions, with every
  rounding, and at the edges of underflow and overflow.
- Whole sessions, half of them with a limit: 372 with true answers, 381 that drew a question to slip
  on, and 143 with skips, drops and answers of the user's own. 673 more devices were just past an edge
  of the family, or had another rule for ties. Apart from bug 2, those that passed for a candidate had
  4 guard digits and too few digits to show it, or were the exception in base 2.
- Odd spellings and the bounds of LIMIT, calculations and answers, CRLF, invalid UTF-8, a full disk,
  closed input, and `imitate` piped into itself.
- Numbers of 5,000 digits, a million parentheses and five million terms. The slowest input was a first
  answer of my own, with 98 terms that each underflow at another place, which took 46 seconds.
