#!/bin/sh
# Runs the built program on long chains of `let`s, to try them on its real stack.
set -eu

printf 'pipe,kind,into\nA,tile,\nB,tile,A\n' > plan

# Explains x = a$1$2, where a0$2 is 1 and each later `let` is $3, with @ for the one before it.
explain_chain() {
  awk -v count="$1" -v parameters="$2" -v body="$3" 'BEGIN {
    print "catalog pe\n  size\n  1\nkind tile\n  n = 1\n  x = a" count parameters
    print "let a0" parameters " = 1"
    split(body, around, "@")
    for (i = 1; i <= count; i++) {
      print "let a" i parameters " = " around[1] "a" (i - 1) parameters around[2]
    }
  }' > rules
  "$PROGRAM" explain rules plan A x > out 2> err
}

explain_chain 200000 '' '@ + 1'
grep -qx 'A.x = 200001' out
