#!/bin/sh
# Runs the built program on long chains of `let`s, to try them on its real stack.
set -eu

printf 'pipe,kind,into\nA,tile,\nB,tile,A\n' > plan

# Explains x = a$1$2, where a0$2 is 1 and each later `let` is $3, with @ for the one before it.
explain_chain() {
  awk -v count="$1" -v parameters="$2" -v body="$3" 'BEGIN {
    print "catalog pe\n  size\n  1\nkind tile\n  n = 1\n  x = a" count parameters
    print "let a0" parameters " = 1"
    split(body, around, "@")
    for (i = 1; i <= count; i++) {
      print "let a" i parameters " = " around[1] "a" (i - 1) parameters around[2]
    }
  }' > rules
  "$PROGRAM" explain rules plan A x > out 2> err
}

explain_chain 200000 '' '@ + 1'
grep -qx 'A.x = 200001' out

# A chain of $1 functions that are each $2 comes to $3, and one more is refused.
try_deepest() {
  explain_chain "$1" '(n)' "$2"
  grep -qx "A.x = $3" out
  code=0
  explain_chain $(($1 + 1)) '(n)' "$2" || code=$?
  [ "$code" = 2 ]
  grep -q 'is nested more than 10,000 deep' err
}

try_deepest 9999 '@' 1
try_deepest 4999 '@ + 1' 5000
try_deepest 4999 'abs(@)' 1
try_deepest 4999 'pe[@].size' 1
try_deepest 3333 'smallest pe where @ > 0' 1
