#!/bin/sh
# With its output sent to a full disk, a command says what failed, and exits with 2.
set -e

expect_failure() {
  code=0
  timeout 60 "$PROGRAM" "$@" > /dev/full 2> errors || code=$?
  test "$code" = 2 || { echo "$* exited with $code"; exit 1; }
  echo 'whatfloat: "standard output": the disk is full' | diff - errors
}

hp='--base 10 --digits 10 --guard exact --rounding half-up --underflow flush'
hp="$hp --min-exponent -99 --display 10"

expect_failure imitate $hp 2/3
echo 2/3 | expect_failure imitate $hp
expect_failure simulate $hp
expect_failure ask --display 10 < /dev/null

for command in '' ask simulate imitate; do
  expect_failure $command --help
done

# It has to stop when output is first lost, and not only when its input ends.
yes 2/3 | expect_failure imitate $hp

# A reader that has seen enough is no failure, so there's no message.
yes 2/3 | { "$PROGRAM" imitate $hp 2> errors || echo $? > code; } | head -n 1 > out
printf '0.6666666667\n141\n' > expected
cat out errors code | diff expected -
