#!/bin/sh
# Runs the built program on the deepest and the largest `let`s, to try its real stack and speed.
set -eu

printf 'pipe,kind,into\nA,tile,\nB,tile,A\n' > plan

# Explains x = a$1$2, where a0$2 is 1 and each later `let` is $3, with @ for the one before it.
explain_chain() {
  awk -v count="$1" -v parameters="$2" -v body="$3" 'BEGIN {
    print "catalog pe\n  size\n  1\nkind tile\n  n = 1\n  x = a" count parameters
    print "let a0" parameters " = 1"
    split(body, around, "@")
    for (i = 1; i <= count; i++) {
      print "let a" i parameters " = " around[1] "a" (i - 1) parameters around[2]
    }
  }' > rules
  "$PROGRAM" explain rules plan A x > out 2> err
}

explain_chain 200000 '' '@ + 1'
grep -qx 'A.x = 200001' out

count_opened() { grep -Ec '^ +[a-z0-9]+\([0-9]+\): ' out; }

# A chain of $1 functions that are each $2 comes to $3 and opens $4 calls. One more is refused.
try_deepest() {
  explain_chain "$1" '(n)' "$2"
  grep -qx "A.x = $3" out
  [ "$(count_opened)" = "$4" ]
  code=0
  explain_chain $(($1 + 1)) '(n)' "$2" || code=$?
  [ "$code" = 2 ]
  grep -q 'is nested more than 10,000 deep' err
}

try_deepest 9999 '@' 1 3
try_deepest 4999 '@ + 1' 5000 3
try_deepest 4999 'abs(@)' 1 3
try_deepest 4999 'pe[@].size' 1 3
try_deepest 3333 'smallest pe where @ > 0' 1 1  # The second call is a number on the line of a size.

# Writes $1 inside itself $2 times, around $3. The @ in $1 is where the next one goes.
nest() {
  awk -v outer="$1" -v count="$2" -v inner="$3" 'BEGIN {
    split(outer, around, "@")
    for (i = 0; i < count; i++) printf "%s", around[1]
    printf "%s", inner
    for (i = 0; i < count; i++) printf "%s", around[2]
  }'
}

# Explains x = $1, with the `let`s on standard input. It comes to $2, and opens $3 calls.
try_opening() {
  { cat; printf 'kind tile\n  x = %s\n' "$1"; } > rules
  "$PROGRAM" explain rules plan A x > out
  grep -qx "A.x = $2" out
  [ "$(count_opened)" = "$3" ]
}

# These two have nearly as many steps as a function may.
try_opening 'c(1)' 331776 $((1 + 576 + 576 * 576)) <<END
let a(n) = n
let b(n) = $(nest '@ + a(n)' 575 'a(n)')
let c(n) = $(nest '@ + b(n)' 575 'b(n)')
END
try_opening 'a(1)' 999999 1 <<END
let a(n) = $(nest '@ + n' 999998 n)
END

# Calls in one another's arguments are each opened once, and the time doesn't double with each.
try_opening "$(nest 'a(@)' 160 0)" 160 160 <<END
let a(n) = n + 1
END

# Each formula that's set out is nearly as deep as one may be, and so is the whole function.
{
  echo 'let a0(n) = n'
  for i in 1 2 3 4 5 6 7 8 9 10; do echo "let a$i(n) = $(nest '1 ^ @' 980 "a$((i - 1))(n)")"; done
} | try_opening "$(nest '1 ^ @' 980 'a10(1)')" 1 3
