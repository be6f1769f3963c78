#!/bin/sh
# Tests that the commands are quick and right on large sketches. Every check on a large sketch
# belongs here, and sketches.sh draws them.
set -eu
here=$(dirname "$0")
. "$here/checks.sh"
. "$here/sketches.sh"

five_thousand_loops > line
expect_exit 0 loops line --train 1500
expect_text out 'can pass at 1,000 of 5,000 loops'
expect_exit 1 loops line --train 1501

expect_exit 0 routes line West:L4999 East:M4999 East:West --train 1500
expect_text out 'routes 2 and 3 share T5001, M4999'
if grep -q 'routes 1 and 2' out; then fail "routes into the two roads of a loop conflict"; fi

# Of the 9,999 switches on the way into the last loop, only one has to be thrown.
expect_exit 0 routes line West:L4999 East:West --train 1500 --brief
expect_settings '9999 left'

# From one road of the first loop to the other, the train has to draw forward into the second.
expect_exit 0 routes - L0000:M0000 --train 1100 < line
expect_text out 'reverse on T2 + M0001 (1200 m)'

closed_yard > closed_yard
expect_exit 1 loops closed_yard --train 900
expect_text out 'can pass at 0 of 4,950 loops'

open_yard > open_yard
expect_exit 0 loops open_yard --train 900
expect_text out 'can pass at 4,950 of 4,950 loops'

# It's far too wide to sweep, but it has few waiting places.
expect_exit 0 meet open_yard West:East East:West --train 900 --at R50
expect_text out 'wait on R50 (900 m)'
expect_exit 1 meet open_yard West:East East:West --train 901

# There are far too many ways to try each one, and all are too short for the longer train.
closed_double > closed_double
expect_exit 1 loops closed_double --train 100 --train 20000
expect_text out 'the 20000 m train has only 9900 m beyond switch 4,'

two_hundred_loops > loops
expect_exit 0 meet loops West:East East:West --train 1500
expect_text out 'wait on L200 (1500 m)'
expect_exit 0 meet loops West:East East:West --train 1500 --brief
expect_settings '399 left;399 straight;400 right'
expect_exit 1 meet loops West:East East:West --train 1501
expect_exit 1 meet loops West:East East:West --train 150000

# From here on, each sketch has far too many waiting places to try each one.
even_double > even
expect_exit 0 meet even UW:UE UE:UW --train 5000
expect_text out 'UW to D001 + D002 + D003'
expect_exit 1 meet even UW:UE UE:UW --train 10000

# The other train keeps to one end, so the one that waits is free to weave.
expect_exit 0 meet even UW:UE DE:D099 --train 5000 --train 100 --at U090
expect_exit 1 meet even UW:UE DE:U098 --train 5000 --train 100 --at T99

# Every place that begins with 50 m has that track to spare, and none is longer than the line.
expect_exit 1 meet even UW:UE DE:D099 --train 5000 --train 100 --at U000
expect_exit 1 meet even UW:UE DE:D099 --train 10100 --train 100 --at T50

# A train that has to turn back, with barely the room to draw clear of a switch, or just too little.
expect_exit 0 meet even UW:DW U074:UE --train 9650 --train 100 --at D058
expect_exit 1 meet even DW:UW D021:DE --train 9900 --train 100 --at T58

uneven_double > uneven
expect_exit 0 meet uneven UE:DW U33:D30 --train 3500 --train 50 --at U32
expect_text out 'Step 1: train 2 (50 m), U33 to U32'
expect_checksum '3685201787 2146'
expect_exit 0 meet uneven UE:DW U29:D26 --train 3000 --train 50 --at U28
expect_text out 'Step 1: train 2 (50 m), U29 to U28'
expect_exit 0 meet uneven UE:DW U47:D44 --train 5000 --train 50 --at U32
expect_text out 'Step 1: train 1 (5000 m), UE to U45 + U44'
expect_checksum '1883696176 4481'
expect_exit 0 meet uneven UE:DW U47:D44 --train 5000 --train 50 --at U46
expect_text out 'Step 1: train 2 (50 m), U47 to U46'

# Both trains need most of a line to reverse on.
triple > triple
expect_exit 0 meet triple BE:AE AE:BE --train 5500 --train 6000
expect_checksum '1866340777 6796'
expect_exit 0 meet triple BE:AE AE:BE --train 6000
expect_text out 'Step 3: train 1 (6000 m)'
headings=$(sed -n 's/^  run \([a-z]*\):.*/\1/p' out | paste -sd ' ' -)
[ "$headings" = 'west west east west east' ] || fail "expected two reversals: $headings"
expect_exit 1 meet triple BE:AE AE:BE --train 6500
expect_text out 'There is no plan'

# Three lines with a few very long tracks, and a train that has to stop in one of them.
expect_exit 0 meet "$here/long-roads.txt" BE:N16 N166:N157 --train 5798 --train 98 --at N12
expect_text out 'wait on N12 (113 m)'

# A random request may or may not have a plan.
for lines in 1 2 3; do
  for seed in 1 2 3 4 5 6 7 8; do
    random_line "$seed" "$lines" > "random-$lines-$seed"
    while read -r request; do expect_exit '[01]' meet "random-$lines-$seed" $request; done < requests
  done
done
