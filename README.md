# whatfloat

Works out the arithmetic of an undocumented calculating device, by asking for a few sums. It ends
with a description and a working imitation.

Build it with `stet release -o out/whatfloat`, and put out/ on your PATH.

## Question a device

    whatfloat ask --display 10

`--display` is how many significant digits the device shows in scientific mode. Do each calculation
on the device, and type what it shows.

    Question 1, to divide 508,324,230 candidates:
      (-10/7 + 1)*7 + 3 = -3e-9

    Question 2, to divide 344,925 candidates:
      -3e5 - (5e-5 + 1e-5) - (5e-5 + 1e-6) - (5e-5 + 1e-7) - (5e-5 + 1e-8) + 3e5 =

About fourteen questions divide the candidates, and about seven more check your answers.

If the device isn't decimal, a question or two may be headed "with keyed numbers". These test how it
converts a number that it can't hold, such as 8.2. If it does that in some stranger way, skip one,
which skips them all. If you've already answered, drop that answer first.

| Type | To |
|-|-|
| `error` | say that the device showed an error |
| `skip` | get another question |
| `2/3 = 0.6666666667` | supply an answer of your own. Paste a report's answers to resume a session |
| `drop 4` | take back answer 4 |
| `done`, or end the input | stop, and see what's known |

A `CALCULATION = ANSWER` line may start with one label of digits, a full stop and a space, as in
`4. 2/3 = 0.6666666667`. The label is ignored, and the answer takes the session's next number.
`2.-1 = 1` has no label, and neither has a line without `=`, or anything given to `imitate`. A line
that ends ", where the other answers allow …" is refused.

If a `CALCULATION = ANSWER` line repeats an answer that hasn't been dropped, the reply is "That's
answer N already.", and nothing changes. A repeat has the same calculation, apart from spaces, and an
equal answer. N is the first such answer. So when a calculation is asked again, only the answer by
itself counts as the check.

The report describes the device, and gives the command that imitates it. You can also try
calculations on the imitation at the prompt. If several candidates are left, all are listed. If no
candidate gives all the answers, it shows which one may be wrong, and what the others allow there.

In bases 10 and 100, or with `floor` sums, a candidate has only one choice for keyed numbers. No
question tests it, so the description's row for them ends with "(assumed from the sums)".

To watch a whole session, have a simulated device answer:

    whatfloat simulate --base 16 --digits 6 --guard 1 --rounding chop --underflow flush --min-exponent -65 --display 7

Both exit with 0 if the questions ran out, 1 if the answers are contradictory, 2 for a bad command
line or failed input or output, and 3 if you stopped early.

## Imitate it

    $ whatfloat imitate --base 16 --digits 6 --guard 1 --rounding chop --underflow flush --min-exponent -65 --display 7 0.1 '(4/3 - 1)*3 - 1'
    0.09999996
    -9.536743e-7

With no calculations, it does each line of its input. A calculation has `+ - * /`, parentheses,
numbers such as `1.5e-9`, and powers of the bases below, such as `2^-24`. On the command line, put
`--` before a calculation that starts with `-(`. It exits with 2 for a bad command line, a
calculation that it can't read, or failed input or output.

## Overflow

`ask`, `simulate` and `imitate` take `--overflow LIMIT`, for a device that shows an error from some
size up. The limit is never deduced, so without the option nothing overflows.

    $ whatfloat imitate --base 10 --digits 10 --guard exact --rounding half-up --underflow flush --min-exponent -99 --display 10 --overflow 1e100 '1e60*1e39' '1e60*1e60'
    1e99
    error

LIMIT is one unsigned number, such as `1e100`, `1.7e38` or `2^127`, and is taken exactly. `imitate`
needs at least 1, and the other two at least 1e18. A keyed number, or the result of any step, is an
error if its size is LIMIT or more after its own rounding. The display's rounding doesn't count.

`ask` and `simulate` give the limit in the description and the command, and calculations at the
prompt obey it. So must any answer of your own. The questions are the same as without it, except that
one on a display of 26 digits or more is left out if its large number would overflow.

## The candidates

| Option | Values |
|-|-|
| `--base` | 2, 4, 8, 10, 16 or 100 |
| `--digits` | from 10 to 60 bits, 3 to 18 decimal digits, or their worth in the other bases |
| `--guard` | 0 to 3 digits that the adder keeps below the larger operand's last, or `exact` |
| `--rounding` | `chop`, `half-up`, `half-even`, `floor`, `ceiling`, `to-odd`, `half-down` or `half-ceiling` |
| `--product-rounding` | the sums' rounding, `chop` or `no-guard` |
| `--quotient-rounding` | the sums' rounding or `chop` |
| `--key-rounding` | the sums' rounding or `chop`. Only the first in bases 10 and 100, or if it's `floor` |
| `--underflow` | a result below base^min-exponent becomes 0 (`flush`), loses digits (`gradual`) or is an `error` |
| `--min-exponent` | from -1100 to 0. Unless underflow is gradual, a candidate's is at most 1 - digits |
| `--display-rounding` | `chop`, `half-up` or `half-even` |

The four `half-` roundings go to the nearest number, and take a tie away from zero (`half-up`), to
an even digit (`half-even`), toward zero (`half-down`) or toward plus infinity (`half-ceiling`).

`--rounding` is for sums and differences. Where it's `chop`, the second choice for the next three
options is `half-up`. `imitate` and `simulate` take any of the eight roundings for each of those, in
any base, and use `--rounding` for one that's left out. `no-guard` writes each factor as 0.ddd, and
chops their product after `--digits` places, before a leading zero is shifted out. So with three
decimal digits, `1*1.23` is 1.2.

Signed zeros and functions such as square roots aren't modeled.

A device that's outside this table can pass for a candidate that gives the same answers. That goes
for any other mixture of roundings, such as a decimal device that chops keyed numbers but rounds
sums. One with more than 3 guard digits is told from `exact` only as far down as its range lets a
question look. So try a few results that matter to you on the imitation.

If you skip nothing, sums that round to nearest get their own rule or a contradiction, however the
other operations round. The last checks see to that, by sums alone. A device whose sums take ties
toward minus infinity, or to an odd digit, ends in a contradiction.

Base 2 with no guard digits is the exception, since its sums are only ever rounded on a tie. Those
two rules then add just as `floor` and `to-odd` do, `half-down` as `chop` does, and `half-ceiling` as
`ceiling` does. If no other operation shows the difference, you get every candidate that fits. Of a
`chop` and a `half-down` one, the first may have `half-up` quotients or keyed numbers where the second
has `half-down`.

## What's proved, and what's tested

The proofs cover the arithmetic inside a machine, and which candidates are kept. The way in and the way
out are only tested: reading the options and what you type, converting a number into the machine's
digits, rounding a result for the display, and printing a report and its `imitate` command. It's also
only tested that no calculation crashes the program.

Proved:
- However answers are added and dropped, the candidates that are left are just those that give every
  answer, and the imitation is one of them. That a session starts with the whole family is only tested.
- For each answer, the program knows just which candidates miss that one and give all the others.
  Working out from this which answers may be wrong, or are unchecked, is only tested.
- Rounding keeps a number's first digits, as many as the machine has, and picks the neighbor that
  its rule calls for.
- An adder with 0 to 3 guard digits cuts off the smaller operand just that far below the larger
  one's last digit. A `no-guard` product is cut off as described above. Other products, quotients and
  `exact` sums round as their true values would.
- Keyed numbers, sums, products and quotients each go by their own rounding. That's proved for one
  number, or one operation on two. Longer calculations, and a minus sign before a number, are only
  tested.
- A result that neither underflows nor overflows is only rounded. With `flush` or `error`, a result
  underflows just if it's still below the range once it's rounded. How `gradual` loses digits is only
  tested.
- A calculation is an error if any of its numbers or steps, once rounded, reaches the machine's limit.
  Otherwise it gives the same digits as with no limit. That each machine gets the LIMIT that you typed
  is only tested.
- Once the possible questions are scored, the first with the best score is picked. Building them, and
  scoring how well each divides the candidates, are only tested.

Checked on every run: before an imitation is offered, it does every supplied calculation again, and
has to give the same digits.

Only tested:
- Whole calculations agree with a model in exact fractions, and single operations with IEEE and
  Python's decimal floats. A result with any exponent is shown, and can be typed back as an answer.
- The family has each machine in the table above, once. A device that's just past its digits, its
  range or its guard digits ends in a contradiction. So do longer ranges, drawn as far as -5000.
- Each list of a report's answers pastes back as those answers. Labels and repeats change neither the
  candidates that are left, nor which answers are unchecked.
- If nothing is skipped, sums that round to nearest are left with just their own rule for ties, or
  end in a contradiction if that rule is outside the family. A candidate is left with just its own
  choices for products, quotients and keyed numbers. Both have the exception in base 2 that's given
  above. Whole sessions try all six rules in each base, and the questions that separate the rules and
  the choices are tried at every precision and guard.
- With any other mixture, such sums get their own rule or a contradiction, with the same exception.
  All 576 mixtures are tried against one session for each rounding and guard. The sums that tell each
  base, precision and rounding from the rest are tried at every precision, on a display of 3 digits.
- Drawn devices take at most 22.5 questions on average, and none waits over two seconds for one.
  That's checked by slow/question_count.py, which has to be run by hand.
- A limit that no question reaches leaves a session's questions as they were.
- On a full disk, every command says so and exits with 2.
- A report's table, count and command read back as just the candidates that are left, and its
  description has the right words for each option. A rounding is called assumed just if it had no rival.
- A session with true answers ends with the device among the candidates. If any one answer is
  mistyped, even so that it leads to another base, that's noticed and the answer is among those
  pointed out. After a skip or a drop, the report may only name it as unchecked. A few dozen of these
  sessions start from the whole family, and hundreds from the device's neighbors.
- Whatever is skipped or dropped, each question divides the candidates as well as any that was built,
  or is a check, and a tie goes to the shortest. Every candidate that's left holds its numbers
  exactly, unless it repeats a calculation of your own or is headed "with keyed numbers". Those come
  only once no decimal candidate is left, and never after one was skipped.
