#!/bin/sh
# Runs `quote` on the greatest needs, the longest price lists, and the most awkward packs.
set -eu

# Quotes for $1 materials that each need $2 m. The awk in $3 lists each one's packs, by `pack`.
quote() {
  printf 'kind tile\n  material "{pipe}" in m = %s\n' "$2" > rules
  awk -v count="$1" 'BEGIN {
    print "pipe,kind,into\nP1,tile,"
    for (i = 2; i <= count; i++) print "P" i ",tile,P1"
  }' > plan
  awk -v count="$1" '
    function pack(name, holds, price) { printf "P%d,m,%s,%.1f,%.2f\n", i, name, holds, price }
    BEGIN {
      print "material,unit,pack,holds,price"
      for (i = 1; i <= count; i++) { '"$3"' }
    }' > prices
  "$PROGRAM" quote rules plan prices > out
}

expect_lines() { [ "$(grep -cxF -- "$2" out)" = "$1" ]; }

# The total is more cents than 64 bits can count.
quote 100000 1000000 'pack("bit", 0.1, 999999.99)'
expect_lines 100000 '  10000000 x bit at 999999.99 = 9999999900000.00'
expect_lines 1 'TOTAL 999999990000000000.00'
"$PROGRAM" quote rules plan prices --csv > out
[ "$(grep -cx 'P[0-9]*,m,bit,10000000,999999.99,9999999900000.00' out)" = 100000 ]
[ "$(wc -l < out)" -eq 100001 ]

# These two are so alike that the search can't stop short of the need.
quote 20 999996.3 'pack("long", 10000, 10000); pack("short", 9999.9, 9999.91)'
expect_lines 20 '  63 x long at 10000.00 = 630000.00'
expect_lines 20 '  37 x short at 9999.91 = 369996.67'
expect_lines 1 'TOTAL 19999933.40'

# There's a pack of every size, and each costs 1.00 a metre and 5.00 besides.
quote 1 999999.9 'for (n = 1; n <= 100000; n++) pack("size " n, n / 10, n / 10 + 5)'
expect_lines 1 '  1 x size 99999 at 10004.90 = 10004.90'
expect_lines 1 '  99 x size 100000 at 10005.00 = 990495.00'
expect_lines 1 'TOTAL 1000499.90'
