#!/bin/sh
# Tests the output and exit codes of the built program, $PROGRAM. It runs in an empty folder.
set -eu

# Runs a command, saves what it prints in the files out and err, and checks its exit code.
expect_exit() {
  expected_code=$1
  shift
  code=0
  "$@" > out 2> err || code=$?
  if [ "$code" != "$expected_code" ]; then
    echo "$*: expected exit code $expected_code, but got $code: $(cat err)"
    exit 1
  fi
}

expect_text() {
  grep -qF -- "$2" "$1" || { echo "expected '$2' in $1, but got: $(cat "$1")"; exit 1; }
}

printf 'kind tile\n  pipes = 1 + sum(above.pipes)\n' > rules
printf 'pipe,kind,into\nA,tile,\nB,tile,A\n' > plan
expect_exit 0 "$PROGRAM" report rules plan
expect_text out '(outlet)      2'

expect_exit 2 "$PROGRAM" report missing plan
expect_text err 'no such file or folder'

if [ -w /dev/full ]; then
  expect_exit 3 sh -c '"$PROGRAM" report rules plan > /dev/full'
  expect_text err 'the output is incomplete'

  echo material,unit,pack,holds,price > prices
  expect_exit 3 sh -c '"$PROGRAM" quote rules plan prices --csv > /dev/full'
  expect_text err 'the output is incomplete'
fi

expect_exit 0 "$PROGRAM" --help
expect_text out usage
