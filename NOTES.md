# Notes

## Rules that must always hold
1. The imitation gives every answer that I supplied, digit for digit.
2. A candidate is eliminated only by an answer that it can't produce.
3. Every candidate that's left is listed, and no other.
4. If my answers contradict each other, I'm told which ones, and I'm given no imitation.
5. Each question divides the remaining candidates as well as any that was built, or is marked as a
   check. Unless it repeats one of mine, or its heading says "keyed numbers", every remaining
   candidate holds its numbers.
6. Each candidate does the arithmetic that its description says, in integers alone.
7. Sums that round to nearest are never described with another rule for ties, if I answer truly and
   skip nothing. That goes for all six: away from zero, toward zero, to an even or an odd digit, and
   toward plus or minus infinity. It holds with every mixture that `simulate` accepts for products,
   quotients and keyed numbers: sums get their own rule, or the session ends in a contradiction.
   The exception is base 2 with no guard digits, where a sum is only ever rounded on a tie. Every
   candidate that fits is then listed, with `half-down` after `chop` and `half-ceiling` after
   `ceiling`. A device that gives just the answers of `floor` or `to-odd` is described as that.
8. If my device is a candidate, and I answer truly and skip nothing, every candidate that's left has
   its choices for products, quotients and keyed numbers. The exception is again base 2 with no guard
   digits, where `half-down` sums equal `chop` sums. If products are `chop` or `no-guard`, both may be
   listed, though one has `half-down` for quotients or keyed numbers and the other `half-up`.
9. An `imitate` command that once worked always gives the same digits.
10. With a limit for overflow, a calculation is an error if any of its numbers or steps reaches it.
    Otherwise it gives the same digits as with no limit.
11. If I answer truly and skip nothing, a device whose range is past the family's ends in a
    contradiction.
12. Pasting a report's answers with their numbers, or more than once, leaves the same candidates and
    the same unchecked answers as pasting them plainly, once.

## Other rules
- An answer is the number on the display, in scientific notation. I say how many significant digits
  that has, and how the display rounds is one more unknown.
- Guard digits are the adder's. Products, quotients and keyed numbers are rounded from their exact
  values, each by its own rounding, unless products are `no-guard`.
- Candidates are listed with each option's choices in the order that README.md gives them.
- A question on keyed numbers comes only once no decimal candidate is left. What a candidate can't
  hold in it is a plain decimal of at most three digits. Skipping one skips them all, checks included.
- Questions on keyed numbers are built only when no other question divides the candidates, so that a
  strange conversion misleads nothing else. To get past one that's contradictory, I drop it and skip.
- The imitation's command names the rounding of products, quotients or keyed numbers only where it
  differs from `--rounding`.
- The best division leaves the fewest candidates on average, among some dozens of calculations that
  are built for those that remain. A tie goes to the shortest.
- A contradiction lists every answer, and points out each one whose removal would end it, and no
  more. So if one answer conflicts with two that agree, only it is pointed out.
- The answers that followed one that I drop are kept, even if their questions were built for another
  base, and so depend on how my device rounds a keyed number. Such a question isn't asked again.
- Answers are compared as numbers, so 1.50 is 1.5 and -0 is 0. One with more significant digits than
  the display is refused, and the question is asked again.
- A display has from 3 to 30 digits. A number has at most 5,000, and an exponent from -9999 to 9999
  in a calculation, or from -10^15 to 10^15 in an answer.
- A check may repeat a calculation that I volunteered, a question on keyed numbers, or one whose
  numbers every remaining candidate holds. The report names any answer that nothing has checked.
- While the answers are contradictory, no more are accepted until one is dropped. A repeat is still
  told its number.
- An answer keeps its number when another is dropped. A skipped question is never asked again,
  and candidates that only it would divide are listed as ones that the questions couldn't separate.
- An answer that starts as a label does, such as `2. - 1 = 1`, has its number in every list of a
  report, so that it can be pasted back.
- If several candidates are left, the imitation is the first one listed, with its highest
  min-exponent. At the prompt, it says when the others would answer differently.
- A decimal display that hides no digits never rounds, so its rounding is listed as `any`.
- A minus sign applies after its number is keyed in and rounded, and before `*` and `/`.
- Dividing by zero is an error, and an error anywhere in a calculation is its answer.
- `gradual` loses digits by the operation's own rounding, and `no-guard` chops there. `flush` and
  `error` judge a result after that rounding.
- The limit for overflow is the number alone, with no spaces or parentheses around it. The command
  and the description's `Overflow` row give it as I typed it, and the table has no column for it.
- Every candidate has the limit, so my own answers have to obey it. With 1e100, `1e60*1e60 = error` is
  accepted, and `1e60*1e60 = 1e120` is a contradiction, since the imitation couldn't give it.
- A question isn't asked if one of its numbers would overflow. Only one on the display can pass 1e18,
  as `4^37 + 4^-4` does, and that takes 26 digits or more shown, on a device of about 13 bits or fewer.
- `imitate` stops with exit code 2 at the first calculation that it can't read.
- Output that's lost, as on a full disk, ends any command with a message and exit code 2. But a
  closed pipe ends `imitate` and `--help` quietly, with 141.
