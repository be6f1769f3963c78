#!/bin/sh
# Tests the output and exit codes of the built program, $PROGRAM. It runs in an empty folder.
set -eu

# Runs a command, saves what it prints in the files out and err, and checks its exit code.
expect_exit() {
  expected_code=$1
  shift
  code=0
  "$@" > out 2> err || code=$?
  if [ "$code" != "$expected_code" ]; then
    echo "$*: expected exit code $expected_code, but got $code: $(cat err)"
    exit 1
  fi
}

expect_text() {
  grep -qF -- "$2" "$1" || { echo "expected '$2' in $1, but it ends: $(tail -c 500 "$1")"; exit 1; }
}

expect_exit 2 "$PROGRAM" tracks missing
expect_text err 'no such file or folder'

expect_exit 0 "$PROGRAM" --help
expect_text out usage

# A report that can't be written isn't taken for a success.
if [ -w /dev/full ]; then
  expect_exit 3 sh -c 'echo --- | "$PROGRAM" tracks - > /dev/full'
  expect_text err 'output was lost'
fi

# A single line with 5,000 loops. Every fifth has room for two 1,500 m trains.
awk 'BEGIN {
  printf "     "
  for (i = 0; i < 5000; i++) printf "   /[L%04d %dm]\\   ", i, 1100 + i % 5 * 100
  printf "\nWest "
  for (i = 0; i < 5000; i++) printf "--/-[M%04d %dm]-\\--", i, 1100 + i % 5 * 100
  print " East"
}' > line

expect_exit 0 "$PROGRAM" loops line --train 1500
expect_text out 'can pass at 1,000 of 5,000 loops'

expect_exit 0 "$PROGRAM" routes line West:L4999 East:M4999 East:West --train 1500
expect_text out 'routes 2 and 3 share T5001, M4999'
if grep -q 'routes 1 and 2' out; then echo "routes into the two roads of a loop conflict"; exit 1; fi

# From one road of the first loop to the other, the train has to draw forward into the second.
expect_exit 0 "$PROGRAM" routes - L0000:M0000 --train 1100 < line
expect_text out 'reverse on T2 + M0001 (1200 m)'

expect_exit 1 "$PROGRAM" loops line --train 1501

# A yard with 100 roads, every two of which make a loop. Its line ends at buffer stops.
awk 'BEGIN {
  for (i = 0; i < 100; i++) {
    printf "%s\\-[R%02d 900m]-\\%s\n", (i == 0 ? "--" : indent), i, (i == 99 ? "--" : "")
    indent = (i == 0 ? "   " : indent " ")
  }
}' > yard

expect_exit 1 "$PROGRAM" loops yard --train 900
expect_text out 'can pass at 0 of 4,950 loops'

sed -e '1s/^/West /' -e '2,$s/^/     /' -e '$s/$/ East/' yard > open_yard
expect_exit 0 "$PROGRAM" loops open_yard --train 900
expect_text out 'can pass at 4,950 of 4,950 loops'

# A double line with 100 crossovers and no open end has far too many ways to try each one. It has
# 100 m before each crossover and after the last, so every way is too short for the longer train.
awk 'BEGIN {
  for (i = 0; i < 50; i++) printf "-[100m]-\\----[100m]---/-"
  print "-[100m]-"
  for (i = 0; i < 50; i++) printf "         \\           /  "
  print ""
  for (i = 0; i < 50; i++) printf "-[100m]---\\--[100m]-/---"
  print "-[100m]-"
}' > double

expect_exit 1 "$PROGRAM" loops double --train 100 --train 20000
expect_text out 'the 20000 m train has only 9900 m beyond switch 4,'
