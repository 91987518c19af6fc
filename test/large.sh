#!/bin/sh
# Runs the built program on fields that are far longer and wider than any real one.
set -eu

count=100000

# Writes a plan in which pipe i drains into the pipe that the awk expression $1 gives.
write_plan() {
  awk -v count=$count 'BEGIN {
    print "pipe,kind,into,length"
    for (i = count - 1; i > 0; i--) print "P" i ",tile,P" ('"$1"') ",0.1"
    print "P0,tile,,0.1"
  }' > plan
}

cat > rules <<'END'
catalog pe
  size  serves
  100   100
  600   10000
kind tile
  input length
  upstream = length + sum(above.upstream)
  whole = if at_outlet then upstream else below.whole
  size = smallest pe where pe.serves >= upstream
  check "sees the whole field": whole == 10000
  material "tile" in m = length
END

for shape in 'i - 1' '0' 'int((i - 1) / 2)'; do
  write_plan "$shape"
  "$PROGRAM" report rules plan > out
  grep -Eq '^P0 +tile +\(outlet\) +0.1 +10000 +10000 +600$' out
  grep -qx 'tile  10000  m' out
  grep -qx '100,000 pipes. Checks: 100,000 passed, 0 failed.' out
  "$PROGRAM" explain rules plan P7 whole --all > out
  grep -qx 'P7.whole = 10000' out
done

# Blank rows and spaces change nothing, and ditto marks at the very end are refused at their line.
"$PROGRAM" report rules plan > plain
awk -v count=$count '
  BEGIN { for (i = 0; i < count; i++) print ",," }
  { gsub(/,/, "\" , \""); print " \"" $0 "\" \n " }' plan > spaced
"$PROGRAM" report rules spaced > out
cmp plain out
printf 'A,tile,P0,"\nB,tile,P0,"\n' >> spaced
code=0
"$PROGRAM" report rules spaced > out 2> err || code=$?
[ "$code" = 2 ]
grep -q "spaced:$((3 * count + 3)): .* a cell has to be on one line" err

# A circle that could go the whole length of a main and back is shown in a few lines.
write_plan 'i - 1'
sed 's/upstream = length/upstream = whole + length/' rules > circular
code=0
"$PROGRAM" report circular plan > out 2> err || code=$?
[ "$code" = 2 ]
[ ! -s out ]
grep -q 'go round in a circle' err
[ "$(wc -l < err)" -le 5 ]

# A check that fails at every pipe opens its call at each.
cat > failing <<'END'
let is_long(metres) = metres > 1
kind tile
  input length
  check "long enough": is_long(length)
END
code=0
"$PROGRAM" report failing plan > out || code=$?
[ "$code" = 1 ]
[ "$(grep -cxF '    is_long(0.1): metres > 1 -> 0.1 > 1 -> no' out)" = $count ]
