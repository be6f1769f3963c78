#!/bin/sh
# Tests the output and exit codes of the built program, $PROGRAM. It runs in an empty folder.
set -eu

# Runs a command, saves what it prints in the files out and err, and checks its exit code.
expect_exit() {
  expected_code=$1
  shift
  code=0
  "$@" > out 2> err || code=$?
  if [ "$code" != "$expected_code" ]; then
    echo "$*: expected exit code $expected_code, but got $code: $(cat err)"
    exit 1
  fi
}

expect_text() {
  grep -qF -- "$2" "$1" || { echo "expected '$2' in $1, but it ends: $(tail -c 500 "$1")"; exit 1; }
}

# Checks all the set lines in the file out, joined by semicolons.
expect_settings() {
  listed=$(sed -n 's/^  set //p' out | paste -sd ';' -)
  [ "$listed" = "$1" ] || { echo "expected the settings '$1', but got: $listed" | cut -c -500; exit 1; }
}

expect_exit 2 "$PROGRAM" tracks missing
expect_text err 'no such file or folder'

expect_exit 0 "$PROGRAM" --help
expect_text out usage

for command in routes meet; do
  expect_exit 0 "$PROGRAM" "$command" --help
  expect_text out --brief
done

# A report that can't be written isn't taken for a success.
if [ -w /dev/full ]; then
  expect_exit 3 sh -c 'echo --- | "$PROGRAM" tracks - > /dev/full'
  expect_text err 'output was lost'
fi

# A single line with 5,000 loops. Every fifth has room for two 1,500 m trains.
awk 'BEGIN {
  printf "     "
  for (i = 0; i < 5000; i++) printf "   /[L%04d %dm]\\   ", i, 1100 + i % 5 * 100
  printf "\nWest "
  for (i = 0; i < 5000; i++) printf "--/-[M%04d %dm]-\\--", i, 1100 + i % 5 * 100
  print " East"
}' > line

expect_exit 0 "$PROGRAM" loops line --train 1500
expect_text out 'can pass at 1,000 of 5,000 loops'

expect_exit 0 "$PROGRAM" routes line West:L4999 East:M4999 East:West --train 1500
expect_text out 'routes 2 and 3 share T5001, M4999'
if grep -q 'routes 1 and 2' out; then echo "routes into the two roads of a loop conflict"; exit 1; fi

# Of the 9,999 switches on the way into the last loop, only one has to be thrown.
expect_exit 0 "$PROGRAM" routes line West:L4999 East:West --train 1500 --brief
expect_settings '9999 left'

# From one road of the first loop to the other, the train has to draw forward into the second.
expect_exit 0 "$PROGRAM" routes - L0000:M0000 --train 1100 < line
expect_text out 'reverse on T2 + M0001 (1200 m)'

expect_exit 1 "$PROGRAM" loops line --train 1501

# A yard with 100 roads, every two of which make a loop. Its line ends at buffer stops.
awk 'BEGIN {
  for (i = 0; i < 100; i++) {
    printf "%s\\-[R%02d 900m]-\\%s\n", (i == 0 ? "--" : indent), i, (i == 99 ? "--" : "")
    indent = (i == 0 ? "   " : indent " ")
  }
}' > yard

expect_exit 1 "$PROGRAM" loops yard --train 900
expect_text out 'can pass at 0 of 4,950 loops'

sed -e '1s/^/West /' -e '2,$s/^/     /' -e '$s/$/ East/' yard > open_yard
expect_exit 0 "$PROGRAM" loops open_yard --train 900
expect_text out 'can pass at 4,950 of 4,950 loops'

# It's far too wide to sweep, but it has few waiting places.
expect_exit 0 timeout 30 "$PROGRAM" meet open_yard West:East East:West --train 900 --at R50
expect_text out 'wait on R50 (900 m)'
expect_exit 1 timeout 30 "$PROGRAM" meet open_yard West:East East:West --train 901

# A double line with 100 crossovers and no open end has far too many ways to try each one. It has
# 100 m before each crossover and after the last, so every way is too short for the longer train.
awk 'BEGIN {
  for (i = 0; i < 50; i++) printf "-[100m]-\\----[100m]---/-"
  print "-[100m]-"
  for (i = 0; i < 50; i++) printf "         \\           /  "
  print ""
  for (i = 0; i < 50; i++) printf "-[100m]---\\--[100m]-/---"
  print "-[100m]-"
}' > double

expect_exit 1 "$PROGRAM" loops double --train 100 --train 20000
expect_text out 'the 20000 m train has only 9900 m beyond switch 4,'

# A line with 200 loops. The last is the only one that holds a 1,500 m train.
awk 'BEGIN {
  printf "     "
  for (i = 1; i <= 200; i++) printf "          /[L%03d %dm]\\   ", i, (i == 200 ? 1500 : 1000 + i)
  printf "\nWest "
  for (i = 1; i <= 200; i++) printf "-[400m]--/-[M%03d 1200m]-\\--", i
  print " East"
}' > loops

expect_exit 0 timeout 30 "$PROGRAM" meet loops West:East East:West --train 1500
expect_text out 'wait on L200 (1500 m)'
expect_exit 0 timeout 30 "$PROGRAM" meet loops West:East East:West --train 1500 --brief
expect_settings '399 left;399 straight;400 right'
expect_exit 1 timeout 30 "$PROGRAM" meet loops West:East East:West --train 1501
expect_exit 1 timeout 30 "$PROGRAM" meet loops West:East East:West --train 150000

# A double line with 100 crossovers has far too many waiting places to try each one. Its tracks have
# 100 m each, but for 50 m in the first on each line.
awk 'BEGIN {
  printf "UW -[U000  50m]-"
  for (i = 1; i < 100; i += 2) printf "\\---[U%03d 100m]---/-[U%03d 100m]-", i, i + 1
  printf " UE\n                "
  for (i = 1; i < 100; i += 2) printf " \\               /              "
  printf "\nDW -[D000  50m]-"
  for (i = 1; i < 100; i += 2) printf "--\\-[D%03d 100m]-/---[D%03d 100m]-", i, i + 1
  print " DE"
}' > weave

meet() {
  wanted_code=$1
  shift
  expect_exit "$wanted_code" timeout 30 "$PROGRAM" meet weave "$@"
}

meet 0 UW:UE UE:UW --train 5000
expect_text out 'UW to D001 + D002 + D003'
meet 1 UW:UE UE:UW --train 10000

# The other train keeps to one end, so the one that waits is free to weave.
meet 0 UW:UE DE:D099 --train 5000 --train 100 --at U090
meet 1 UW:UE DE:U098 --train 5000 --train 100 --at T99

# Every place that begins with 50 m has that track to spare, and none is longer than the line.
meet 1 UW:UE DE:D099 --train 5000 --train 100 --at U000
meet 1 UW:UE DE:D099 --train 10100 --train 100 --at T50

# A train that has to turn back, with barely the room to draw clear of a switch, or just too little.
meet 0 UW:DW U074:UE --train 9650 --train 100 --at D058
meet 1 DW:UW D021:DE --train 9900 --train 100 --at T58
