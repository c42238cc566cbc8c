#!/bin/sh
# The largest inputs, through the built program.
set -e

# The deepest exponents, before any other answer has narrowed the family.
code=0
printf '1e-9999*1e-9999 = 0\n1e9999*1e9999/7 = 1\n' | "$PROGRAM" ask --display 30 > out || code=$?
test "$code" = 1
grep -q '2\. 1e9999\*1e9999/7 = 1, where the other answers allow' out

widest='--base 16 --digits 15 --guard exact --rounding ceiling --underflow gradual'
widest="$widest --min-exponent -1100 --display 30"
"$PROGRAM" simulate $widest > out
grep -qF "whatfloat imitate $widest" out

# One calculation with a million steps, and then a number with 5,000 digits.
{ yes '1+' | head -n 499999 | tr -d '\n'; echo 1; printf '0.'; yes 9 | head -n 4999 | tr -d '\n'; } > in
"$PROGRAM" imitate $widest < in > out
printf '500000\n1\n' | diff - out

# A product of 500,000 factors, whose exponent doesn't fit in 32 bits.
{ yes '2^9999*' | head -n 499999 | tr -d '\n'; echo 2^9999; } > in
"$PROGRAM" imitate $widest < in > out
echo 2.09929748495354720345010890867e1504999463 | diff - out

# The longest and highest limit, which a long product stays under, and then just reaches.
limit=$(yes 9 | head -n 5000 | tr -d '\n')e9999
{ yes '1*' | head -n 499999 | tr -d '\n'; echo '9e9999*1e4999'; echo '1e9999*1e5000'; } > in
"$PROGRAM" imitate --base 10 --digits 18 --guard exact --rounding chop --underflow flush \
  --min-exponent -1100 --display 30 --overflow "$limit" < in > out
printf '9e14998\nerror\n' | diff - out

# The same limit, which a session works out in every base and precision.
"$PROGRAM" simulate $widest --overflow "$limit" > out
grep -qF "whatfloat imitate $widest --overflow $limit" out

code=0
echo '1e9999*1e9999 = error' | "$PROGRAM" ask --display 30 --overflow "$limit" > out || code=$?
test "$code" = 3
grep -qF "a result of $limit or more is an error" out
