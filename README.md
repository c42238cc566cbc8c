# whatfloat

Works out the arithmetic of an undocumented calculating device, by asking for a few sums. It ends
with a description and a working imitation.

Build it with `stet release -o out/whatfloat`, and put out/ on your PATH.

## Question a device

    whatfloat ask --display 10

`--display` is how many significant digits the device shows in scientific mode. Do each calculation
on the device, and type what it shows.

    Question 1, to divide 36,095,130 candidates:
      (-10/7 + 1)*7 + 3 = -3e-9

    Question 2, to divide 65,700 candidates:
      3e5 - (5e-5 + 1e-5) - (5e-5 + 1e-6) - (5e-5 + 1e-7) - (5e-5 + 1e-8) - 3e5 =

About a dozen questions divide the candidates, and about four more check your answers.

| Type | To |
|-|-|
| `error` | say that the device showed an error |
| `skip` | get another question |
| `2/3 = 0.6666666667` | supply an answer of your own. Paste a report's answers to resume a session |
| `drop 4` | take back answer 4 |
| `done`, or end the input | stop, and see what's known |

The report describes the device, and gives the command that imitates it. You can also try
calculations on the imitation at the prompt. If several candidates are left, all are listed. If no
candidate gives all the answers, it shows which one may be wrong, and what the others allow there.

To watch a whole session, have a simulated device answer:

    whatfloat simulate --base 16 --digits 6 --guard 1 --rounding chop --underflow flush --min-exponent -65 --display 7

Both exit with 0 if the questions ran out, 1 if the answers are contradictory, 2 for a bad command
line or failed input or output, and 3 if you stopped early.

## Imitate it

    $ whatfloat imitate --base 16 --digits 6 --guard 1 --rounding chop --underflow flush --min-exponent -65 --display 7 0.1 '(4/3 - 1)*3 - 1'
    0.09999996
    -9.536743e-7

With no calculations, it does each line of its input. A calculation has `+ - * /`, parentheses,
numbers such as `1.5e-9`, and powers of the bases below, such as `2^-24`.

## The candidates

| Option | Values |
|-|-|
| `--base` | 2, 4, 8, 10, 16 or 100 |
| `--digits` | from 10 to 60 bits, 3 to 18 decimal digits, or their worth in the other bases |
| `--guard` | 0 to 3 digits that the adder keeps below the larger operand's last, or `exact` |
| `--rounding` | `chop`, `half-up`, `half-even`, `floor`, `ceiling` or `to-odd` |
| `--underflow` | a result below base^min-exponent becomes 0 (`flush`), loses digits (`gradual`) or is an `error` |
| `--min-exponent` | from -1100 to 0. Unless underflow is gradual, a candidate's is at most 1 - digits |
| `--display-rounding` | `chop`, `half-up` or `half-even` |

Overflow, signed zeros and functions such as square roots aren't modeled. The questions don't test
how a device converts a number that it can't hold, such as 0.1 in binary, so the imitation assumes
that it's rounded like any result. If you'll rely on that, supply such an answer of your own.

## What's proved, and what's tested

Proved, for the calls that return:
- Rounding keeps a number's first digits, as many as were asked for, and picks the neighbor that its
  rule calls for.
- The adder keeps the guard digits that its description names. Products, quotients and `exact` sums
  are rounded as their true values would be. A result that's in range is only rounded.
- When a calculation's result is said to hold for a range of min-exponents, it's the same for each.
- When a calculation splits a range of candidates, each is in exactly one part, and gives that
  part's reading.
- However answers are added and dropped, the candidates that are left are just those that give them
  all. An answer's rivals are just those that give all the others, but not that one.
- Of the scores that it's given, the planner picks the first lowest. Working them out is only tested.

Checked on every run: before an imitation is offered, it does every supplied calculation again, and
has to give the same digits.

Only tested:
- The arithmetic agrees with a model in exact fractions, and with IEEE and Python's decimal floats.
- All the candidates that are left are listed.
- A device in the family is never eliminated. If any one of its answers is mistyped, and nothing
  is skipped or dropped first, that's noticed and the answer is among those pointed out.
- Each question is the best that was built, or a check. Every candidate that's left holds its numbers
  exactly, unless it repeats a calculation of your own.
