# Notes

## Open questions about the spec
- **What is an answer "digit for digit", when a device hides digits or isn't decimal?** We take it
  to be the number on the display, in scientific notation. The user says how many significant
  digits that has, and how the display rounds is one more unknown.
- **Where do guard digits count?** We take them to be the adder's. Products, quotients and keyed
  numbers are rounded from their exact values.
- **Overflow isn't among the spec's unknowns,** so no candidate overflows.

## Rules that must always hold
1. The imitation gives every answer that I supplied, digit for digit.
2. A candidate is eliminated only by an answer that it can't produce.
3. Every candidate that's left is listed, and no other.
4. If my answers contradict each other, I'm told which ones, and I'm given no imitation.
5. Each question divides the remaining candidates as well as any that was built, or is marked as a
   check. It never depends on how my device rounds a number that I key in.
6. Each candidate does the arithmetic that its description says, in integers alone.
