# whatfloat

whatfloat is for reproducing the results of an old calculator or computer whose arithmetic was never
documented. It asks you to do about twenty calculations on the device. From your answers it works
out the device's base, precision, guard digits, rounding and underflow. It ends with a description,
and a command that imitates the device digit for digit.

Build it with `stet build -o out/whatfloat`, and put out/ on your PATH.

## From a device to its imitation

Put the device in scientific mode, and count the significant digits that it shows. Give that number
to `whatfloat ask` as `--display`. Then do each calculation on the device, and type what it shows.

Here is a session with a ten-digit calculator. In each question, the user typed what follows the `=`.

    $ whatfloat ask --display 10
    Do each calculation on the device, with * and / before + and -, and otherwise from left to right.
    Build a power such as 2^-24 exactly, by halving and squaring, and not with a power key.
    A few questions may test how a number such as 8.2 is converted. Skipping one skips them all.
    Type what the display shows in scientific mode, such as -3e-9, or one of these:

      error                  the device showed an error
      skip                   ask something else
      CALCULATION = ANSWER   supply an answer of your own
      drop N                 take back answer N
      done                   stop, and say what's known

    Question 1, to divide 508,324,230 candidates:
      (-10/7 + 1)*7 + 3 = -3e-9

    Question 2, to divide 344,925 candidates:
      -3e5 - (5e-5 + 1e-5) - (5e-5 + 1e-6) - (5e-5 + 1e-7) - (5e-5 + 1e-8) + 3e5 = -4e-4

    Question 3, to divide 118,260 candidates:
      -3e5 + (5e-5 + 1e-5) + (5e-5 + 1e-6) + (5e-5 + 1e-7) + (5e-5 + 1e-8) + 3e5 = 4e-4

    Question 4, to divide 49,275 candidates:
      7/4*(1 + 1e-9) - 7/4 = 2e-9

    Question 5, to divide 16,425 candidates:
      10 + 5e-9 = 10.00000001

    Question 6, to divide 6,570 candidates:
      -3e5 + 5e-5 + 3e5 = 0

    Question 7, to divide 3,285 candidates:
      1e-9*1e-9*1e-9*1e-9/3 = 3.333333333e-37

    Question 8, to divide 3,192 candidates:
      1e-37*1e-37*1e-37*1e-37/3 = 0

    Question 9, to divide 215 candidates:
      1e-37*1e-37*1e-19/3 = 3.333333333e-94

    Question 10, to divide 101 candidates:
      1e-94*1e-13/1e-13 + 1e-94*1e-27/1e-27 + 1e-94*1e-41/1e-41 = 0

    Question 11, to divide 17 candidates:
      1e-94*1e-6/3 = 0

    Question 12, to divide 7 candidates:
      1e-94*0.1/0.1 + 1e-94*0.001/0.001 + 1e-94*1e-5/1e-5 = 3e-94

    Question 13, to divide 2 candidates:
      1e-99/2 = 0

    Question 14, to check the answers so far:
      1e-99*5/7 = 0

    Question 15, to check the answers so far:
      1 + 1.5e-8 + 9 - 10 = 2e-8

    Question 16, to check the answers so far:
      1 - (5e-11 + 1e-20) - 1 = -1e-10

    Question 17, to check the answers so far:
      (10/7*(11/13) - 2/9)*819 - 808 = 2e-7

    Question 18, to check the answers so far:
      1e-99*5/3 = 1.666666667e-99

    Question 19, to check the answers so far:
      -3 - 5e-10 + 3 = -1e-9

    One candidate is left:

      Base           10
      Precision      10 digits
      Guard digits   enough to round every sum from its exact value
      Sums           to nearest, with ties away from zero
      Products       to nearest, with ties away from zero
      Quotients      to nearest, with ties away from zero
      Keyed numbers  to nearest, with ties away from zero (assumed from the sums)
      Underflow      a result below 10^-99 becomes 0
      Display        10 decimal digits, with none hidden

The report then lists the nineteen answers, and ends with the command:

    To run the imitation:

      whatfloat imitate --base 10 --digits 10 --guard exact --rounding half-up --underflow flush --min-exponent -99 --display 10

You can now try calculations at the prompt, or type `done`. From then on, that command stands in for
the device:

    $ whatfloat imitate --base 10 --digits 10 --guard exact --rounding half-up --underflow flush --min-exponent -99 --display 10 2/3 '1/3*3'
    0.6666666667
    0.9999999999

A *candidate* is one arithmetic that the device might have. About fourteen questions divide the
candidates, and about seven more check your answers. If several candidates are left, the report lists
them all, and it names any answer that nothing has checked. If no candidate gives all your answers,
the report shows which one may be wrong, and what the others allow there.

A device that isn't a candidate can still pass for one, so try a few results that matter to you on
the imitation, and see [Limits](#limits).

## The commands

### ask

`ask` questions a real device. In place of a number, you can type any of these.

| Type | To |
|-|-|
| `error` | say that the device showed an error |
| `skip` | get another question |
| `2/3 = 0.6666666667` | supply an answer of your own. Paste a report's answers to resume a session |
| `drop 4` | take back answer 4 |
| `done`, or end the input | stop, and see what's known |

It exits with 0 if the questions ran out, 1 if the answers are contradictory, 2 for a bad command
line or failed input or output, and 3 if you stopped early.

### simulate

`simulate` has a simulated device answer, so that you can watch a whole session. Its exit codes are
those of `ask`.

    whatfloat simulate --base 16 --digits 6 --guard 1 --rounding chop --underflow flush --min-exponent -65 --display 7

### imitate

`imitate` does the calculations on its command line. If there are none, it does each line of its
input. A calculation has `+ - * /`, parentheses, numbers such as `1.5e-9`, and powers of the bases
below, such as `2^-24`. On the command line, put `--` before a calculation that starts with `-(`.

It stops with exit code 2 at the first calculation that it can't read. It also exits with 2 for a bad
command line, or failed input or output.

### Overflow

All three commands take `--overflow LIMIT`, for a device that shows an error from some size up. The
limit is never deduced, so without the option nothing overflows.

    $ whatfloat imitate --base 10 --digits 10 --guard exact --rounding half-up --underflow flush --min-exponent -99 --display 10 --overflow 1e100 '1e60*1e39' '1e60*1e60'
    1e99
    error

LIMIT is one unsigned number, such as `1e100`, `1.7e38` or `2^127`, and is taken exactly. `imitate`
needs at least 1, and the other two at least 1e18. A keyed number, or the result of any step, is an
error if its size is LIMIT or more after its own rounding. The display's rounding doesn't count.

`ask` and `simulate` give the limit in the description and the command, and calculations at the
prompt obey it. So must any answer of your own: with a limit of 1e100, `1e60*1e60 = error` is
accepted, and `1e60*1e60 = 1e120` is a contradiction.

## The candidates

`imitate` and `simulate` describe a machine by these options, along with `--display`. The candidates
are every combination of the values here, and together they're called the *family*.

| Option | Values |
|-|-|
| `--base` | 2, 4, 8, 10, 16 or 100 |
| `--digits` | from 10 to 60 bits, 3 to 18 decimal digits, or their worth in the other bases |
| `--guard` | 0 to 3 digits that the adder keeps below the larger operand's last, or `exact` |
| `--rounding` | `chop`, `half-up`, `half-even`, `floor`, `ceiling`, `to-odd`, `half-down` or `half-ceiling` |
| `--product-rounding` | the sums' rounding, `chop` or `no-guard` |
| `--quotient-rounding` | the sums' rounding or `chop` |
| `--key-rounding` | the sums' rounding or `chop`. Only the first in bases 10 and 100, or if it's `floor` |
| `--underflow` | a result below base^min-exponent becomes 0 (`flush`), loses digits (`gradual`) or is an `error` |
| `--min-exponent` | from -1100 to 0. Unless underflow is gradual, a candidate's is at most 1 - digits |
| `--display-rounding` | `chop`, `half-up` or `half-even` |

The four `half-` roundings go to the nearest number, and take a tie away from zero (`half-up`), to
an even digit (`half-even`), toward zero (`half-down`) or toward plus infinity (`half-ceiling`).

`--rounding` is for sums and differences. Where it's `chop`, the second choice for the next three
options is `half-up`. `imitate` and `simulate` take any of the eight roundings for each of those, in
any base, and use `--rounding` for one that's left out.

A *keyed number* is one that you enter on the device. Products, quotients and keyed numbers are
rounded from their exact values, unless products are `no-guard`. That writes each factor as 0.ddd,
and chops their product after `--digits` places, before a leading zero is shifted out. So with three
decimal digits, `1*1.23` is 1.2.

## Limits

- Signed zeros and functions such as square roots aren't modeled.
- A device that's outside the family can pass for a candidate that gives the same answers. That goes
  for any other mixture of roundings, such as a decimal device that chops keyed numbers but rounds
  sums. One with more than 3 guard digits is told from `exact` only as far down as its range lets a
  question look.
- A device that overflows below 1e18 can be called contradictory, since `ask` can't be given so low
  a limit. To avoid that, skip each question that overflows on it. Without `--overflow`,
  `1e60*1e60 = error` is a contradiction too.
- When you drop an answer, the later ones are kept. If one of those was asked for another base, such
  as `2^-11` on a decimal device, it can make a false contradiction. Drop it too.
- Hundreds of recorded results are slow to paste before the first question. They're quick after the
  last, but each prints the report again.

## Fine points

### Labels and repeats

A `CALCULATION = ANSWER` line may start with one label of digits, a full stop and a space, as in
`4. 2/3 = 0.6666666667`. The label is ignored, and the answer takes the session's next number.
`2.-1 = 1` has no label, and neither has a line without `=`, or anything given to `imitate`. A line
that ends ", where the other answers allow …" is refused.

If a `CALCULATION = ANSWER` line repeats an answer that hasn't been dropped, the reply is "That's
answer N already.", and nothing changes. A repeat has the same calculation, apart from spaces, and an
equal answer. N is the first such answer. So when a calculation is asked again, only the answer by
itself counts as the check.

### Keyed numbers

Once no decimal candidate is left, a question or two may be headed "with keyed numbers". These test
how the device converts a number that it can't hold, such as 8.2. If it does that in a way that no
candidate does, skip one, which skips them all, checks included. If you've already answered, drop
that answer first.

In bases 10 and 100, or with `floor` sums, a candidate has only one choice for keyed numbers. No
question tests it, so the description's row for them ends with "(assumed from the sums)".

### Questions that would overflow

`--overflow` changes the questions in one way: a question is left out if one of its numbers would
overflow. Only a question on how the display rounds can pass 1e18, as `4^37 + 4^-4` does. That takes
a display of 26 digits or more, on a device of about 13 bits or fewer.

### Ties, and the exception in base 2

If you skip nothing, sums that round to nearest get their own rule or a contradiction, however the
other operations round. The last checks see to that, by sums alone. A device whose sums take ties
toward minus infinity, or to an odd digit, ends in a contradiction.

Base 2 with no guard digits is the exception, since its sums are only ever rounded on a tie. Those
two rules then add just as `floor` and `to-odd` do, `half-down` as `chop` does, and `half-ceiling` as
`ceiling` does. If no other operation shows the difference, you get every candidate that fits. Of a
`chop` and a `half-down` one, the first may have `half-up` quotients or keyed numbers where the second
has `half-down`.

## What's proved, and what's tested

The proofs cover the arithmetic inside a machine, and which candidates are kept. The way in and the way
out are only tested: reading the options and what you type, converting a number into the machine's
digits, rounding a result for the display, and printing a report and its `imitate` command. It's also
only tested that no calculation crashes the program.

These are proved:
- However answers are added and dropped, the candidates that are left are just those that give every
  answer, and the imitation is one of them. That a session starts with the whole family is only tested.
- For each answer, the program knows just which candidates miss that one and give all the others.
  Working out from this which answers may be wrong, or are unchecked, is only tested.
- Rounding keeps a number's first digits, as many as the machine has, and picks the neighbor that
  its rule calls for.
- An adder with 0 to 3 guard digits cuts off the smaller operand just that far below the larger
  one's last digit. A `no-guard` product is cut off as described above. Other products, quotients and
  `exact` sums round as their true values would.
- Keyed numbers, sums, products and quotients each go by their own rounding. That's proved for one
  number, or one operation on two. Longer calculations, and a minus sign before a number, are only
  tested.
- A result that neither underflows nor overflows is only rounded. With `flush` or `error`, a result
  underflows just if it's still below the range once it's rounded. How `gradual` loses digits is only
  tested.
- A calculation is an error if any of its numbers or steps, once rounded, reaches the machine's limit.
  Otherwise it gives the same digits as with no limit. That each machine gets the LIMIT that you typed
  is only tested.
- Once the possible questions are scored, the first with the best score is picked. Building them, and
  scoring how well each divides the candidates, are only tested.

One rule is also checked on every run. Before an imitation is offered, it does every supplied
calculation again, and has to give the same digits.

These are only tested:
- Whole calculations agree with a model in exact fractions, and single operations with IEEE and
  Python's decimal floats. A result with any exponent is shown, and can be typed back as an answer.
- The family has each machine in the table above, once. A device that's just past its digits, its
  range or its guard digits ends in a contradiction. So do longer ranges, drawn as far as -5000.
- Each list of a report's answers pastes back as those answers. Labels and repeats change neither the
  candidates that are left, nor which answers are unchecked.
- If nothing is skipped, sums that round to nearest are left with just their own rule for ties, or
  end in a contradiction if that rule is outside the family. A candidate is left with just its own
  choices for products, quotients and keyed numbers. Both have the exception in base 2 that's given
  above. Whole sessions try all six rules in each base, and the questions that separate the rules and
  the choices are tried at every precision and guard.
- With any other mixture, such sums get their own rule or a contradiction, with the same exception.
  All 576 mixtures are tried against one session for each rounding and guard. The sums that tell each
  base, precision and rounding from the rest are tried at every precision, on a display of 3 digits.
- Drawn devices take at most 22.5 questions on average, and none waits over two seconds for one.
  That's checked by slow/question_count.py, which has to be run by hand.
- A limit that no question reaches doesn't change a session's questions.
- On a full disk, every command says so and exits with 2.
- A report's table, count and command read back as just the candidates that are left, and its
  description has the right words for each option. A rounding is called assumed just if it had no rival.
- A session with true answers ends with the device among the candidates. If any one answer is
  mistyped, even so that it leads to another base, that's noticed and the answer is among those
  pointed out. After a skip or a drop, the report may only name it as unchecked. A few dozen of these
  sessions start from the whole family, and hundreds from the device's neighbors.
- Whatever is skipped or dropped, each question divides the candidates as well as any that was built,
  or is a check, and a tie goes to the shortest. Every candidate that's left holds its numbers
  exactly, unless it repeats a calculation of your own or is headed "with keyed numbers". Those come
  only once no decimal candidate is left, and never after one was skipped.

## Working on the code

NOTES.md has the rules that a change has to keep. The modules in src/ fall into four layers.

| Layer | Modules |
|-|-|
| One machine does a calculation | `digits`, `convert`, `arithmetic`, `overflow`, `calculation`, `display`, `machine` |
| Answers eliminate candidates | `family`, `evidence`, and for speed `needs` and `memo` |
| The next question is chosen | `questions`, `adders`, `planner` |
| The user talks to the program | `input`, `session`, `report`, `listing`, `options`, `main` |

Each .tests file is named for its module or its subject, and their shared helpers are in
samples.tests, conversations.tests and users.tests. The scripts in test/ run the built program, mostly
against the model in test/model.py. Check a change with `stet prove --thorough`, and then
`stet test --thorough --scripts`. To ship the program, run `stet release -o out/whatfloat`.
