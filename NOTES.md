# Notes

## Rules that must always hold
1. The imitation gives every answer that I supplied, digit for digit.
2. A candidate is eliminated only by an answer that it can't produce.
3. Every candidate that's left is listed, and no other.
4. If my answers contradict each other, I'm told which ones, and I'm given no imitation.
5. Each question divides the remaining candidates as well as any that was built, or is marked as a
   check, which may repeat an earlier calculation. Unless it repeats one of mine, or its heading says
   "keyed numbers", every remaining candidate holds its numbers. So after a drop, a question from
   another base isn't asked again unless they do.
6. Each candidate does the arithmetic that its description says, in integers alone.
7. If I answer truly and skip nothing, my device is described with its own roundings:
   - Sums that round to nearest get their own rule for ties, or the session ends in a contradiction.
     That goes for all six rules: away from zero, toward zero, to an even or an odd digit, and toward
     plus or minus infinity. It holds with every mixture that `simulate` accepts for products,
     quotients and keyed numbers.
   - If my device is a candidate, every candidate that's left has its choices for products, quotients
     and keyed numbers.

   The one exception to both is base 2 with no guard digits, where a sum is only ever rounded on a
   tie, and I get every candidate that fits. `half-down` may then be listed with `chop`, and
   `half-ceiling` with `ceiling`. The first two can both fit if products are `chop` or `no-guard`,
   though one has `half-down` for quotients or keyed numbers and the other `half-up`. A device that
   gives just the answers of `floor` or `to-odd` is described as that.
8. If I answer truly and skip nothing, a device whose range is past the family's ends in a
   contradiction.
9. An `imitate` command that once worked always gives the same digits.
10. With a limit for overflow, a calculation is an error if any of its numbers or steps reaches it.
    Otherwise it gives the same digits as with no limit.
11. Pasting a report's answers with their numbers, or more than once, leaves the same candidates and
    the same unchecked answers as pasting them plainly, once.

## Other rules

### Questions
- The best division leaves the fewest candidates on average, among some dozens of calculations that
  are built for those that remain.
- A question on keyed numbers is built only when no other divides the candidates, so that a strange
  conversion misleads nothing else. What a candidate can't hold in it is a plain decimal of at most
  three digits.
- A skipped question is never asked again, and candidates that only it would divide are listed as
  ones that the questions couldn't separate.

### Answers
- Answers are compared as numbers, so 1.50 is 1.5 and -0 is 0. One with more significant digits than
  the display is refused, and the question is asked again.
- An answer keeps its number when another is dropped.
- While the answers are contradictory, no more are accepted until one is dropped. A repeat is still
  told its number.

### Reports
- A contradiction lists every answer, and points out each one whose removal would end it, and no
  more. So if one answer conflicts with two that agree, only it is pointed out.
- An answer that starts as a label does, such as `2. - 1 = 1`, has its number in every list of a
  report, so that it can be pasted back.
- Candidates are listed with each option's choices in the order that README.md gives them.
- A decimal display that hides no digits never rounds, so its rounding is listed as `any`.
- If several candidates are left, the imitation is the first one listed, with its highest
  min-exponent. At the prompt, it says when the others would answer differently.
- The imitation's command names the rounding of products, quotients or keyed numbers only where it
  differs from `--rounding`.
- The command and the description's `Overflow` row give the limit as I typed it, and the table has no
  column for it.

### Calculations
- A minus sign applies after its number is keyed in and rounded, and before `*` and `/`.
- Dividing by zero is an error, and an error anywhere in a calculation is its answer.
- `gradual` loses digits by the operation's own rounding, and `no-guard` chops there.

### Input and output
- A display has from 3 to 30 digits. A number has at most 5,000, and an exponent from -9999 to 9999
  in a calculation, or from -10^15 to 10^15 in an answer.
- The limit for overflow has no spaces or parentheses around it.
- Output that's lost ends any command with a message, except that a closed pipe ends `imitate` and
  `--help` quietly, with exit code 141.
