#!/bin/sh
# Tests that `meet` is quick on lines with far too many waiting places to try each one.
set -eu

# A request should take a few seconds at most. The limit allows for a slow and busy machine.
meet() {
  code=0
  timeout 20 "$PROGRAM" meet "$@" > out 2> err || code=$?
  [ "$code" -le 1 ] || { echo "meet $*: exit code $code (124 is a timeout): $(cat err)"; exit 1; }
}

expect_text() {
  grep -qF -- "$1" out || { echo "expected '$1', but got: $(cut -c -100 out)"; exit 1; }
}

# A plan here takes several kilobytes, so the whole of it is compared by its checksum.
expect_checksum() {
  [ "$(cksum < out)" = "$1" ] || { echo "the plan has changed: $(cut -c -100 out)"; exit 1; }
}

# A double line with 100 crossovers, and 50 m to 150 m in each track.
awk 'BEGIN {
  a = "UW -[U0 100m]-"; m = "              "; b = "DW -[D0 100m]-"
  for (i = 1; i <= 100; i++) {
    a = a (i % 2 ? "\\--" : "--/") sprintf("-[U%-3d %3dm]-", i, 50 + i * 37 % 101)
    m = m (i % 2 ? " \\ " : " / ") "             "
    b = b (i % 2 ? "--\\" : "/--") sprintf("-[D%-3d %3dm]-", i, 50 + i * 59 % 101)
  }
  print a " UE"; print m; print b " DE"
}' > double

meet double UE:DW U33:D30 --train 3500 --train 50 --at U32
expect_text 'Step 1: train 2 (50 m), U33 to U32'
expect_checksum '3685201787 2146'
meet double UE:DW U29:D26 --train 3000 --train 50 --at U28
expect_text 'Step 1: train 2 (50 m), U29 to U28'
meet double UE:DW U47:D44 --train 5000 --train 50 --at U32
expect_text 'Step 1: train 1 (5000 m), UE to U45 + U44'
expect_checksum '1883696176 4481'
meet double UE:DW U47:D44 --train 5000 --train 50 --at U46
expect_text 'Step 1: train 2 (50 m), U47 to U46'

# Three lines with 80 crossovers, where both trains need most of a line to reverse on.
awk 'BEGIN {
  split("AW -,    ,BW -,    ,CW -", row, ",")
  for (i = 0; i < 80; i++) {
    kind = (i + 1) % 4; top = kind < 2 ? 1 : 3
    split(kind % 2 ? "--/, / ,/--" : "\\--, \\ ,--\\", piece, ",")
    for (r = 1; r <= 5; r++) {
      if (r < top || r > top + 2) row[r] = row[r] (r % 2 ? "---------" : "         ")
      else row[r] = row[r] piece[r - top + 1] (r % 2 ? sprintf("[%3dm]", 50 + ++k * 37 % 101) : "      ")
    }
  }
  print row[1] "- AE"; print row[2]; print row[3] "- BE"; print row[4]; print row[5] "- CE"
}' > triple

meet triple BE:AE AE:BE --train 5500 --train 6000
expect_checksum '1866340777 6796'
meet triple BE:AE AE:BE --train 6000
expect_text 'Step 3: train 1 (6000 m)'
headings=$(sed -n 's/^  run \([a-z]*\):.*/\1/p' out | paste -sd ' ' -)
[ "$headings" = 'west west east west east' ] || { echo "expected two reversals: $headings"; exit 1; }
meet triple BE:AE AE:BE --train 6500
expect_text 'There is no plan'

# Three lines with a few very long tracks, and a train that has to stop in one of them.
meet "$(dirname "$0")/long-roads.txt" BE:N16 N166:N157 --train 5798 --train 98 --at N12
expect_text 'wait on N12 (113 m)'

# Prints a random sketch of one line with 200 loops, or of two or three lines with 100 crossovers,
# and saves some requests for it. It has its own random numbers, since those of awks differ.
draw() {
  awk -v seed="$1" -v lines="$2" '
    function below(n) { seed = seed * 16807 % 2147483647; return seed % n }

    function label(line) {
      room[++count] = shortest + below(spread)
      total[line] += room[count]
      return sprintf("[N%-3d %4dm]", count, room[count])
    }

    function near(track) { track += below(13) - 6; return track < 1 || track > count ? 1 : track }

    function open_end() { return substr("ABC", 1 + below(lines), 1) (below(2) ? "W" : "E") }

    # Sets from, to and train. A long train runs between open ends, and a short one from a track.
    function trip() {
      if (below(3)) {
        from = open_end()
        do to = open_end(); while (to == from)
        train = 1 + below(total[1])
      } else {
        do track = 1 + below(count); while (track in taken)
        do other = near(track); while (other == track || other in taken)
        taken[track]; taken[other]
        from = "N" track; to = "N" other; train = shortest
      }
    }

    BEGIN {
      below(1); below(1)
      if (below(2)) { shortest = 50; spread = 101 } else { shortest = 1 + below(500); spread = 2000 }
      rows = lines == 1 ? 2 : 2 * lines - 1
      if (lines == 1) {
        row[1] = "    "; row[2] = "AW -"
        for (i = 0; i < 200; i++) {
          row[1] = row[1] "              /" label(2) "\\  "
          row[2] = row[2] label(1) "-/-" label(1) "-\\-"
        }
        row[2] = row[2] "- AE"
      } else {
        for (r = 1; r <= rows; r++) row[r] = r % 2 ? substr("A B C", r, 1) "W -" : "    "
        for (i = 0; i < 100; i++) {
          top = 1 + 2 * below(lines - 1)
          split(below(2) ? "--/, / ,/--" : "\\--, \\ ,--\\", piece, ",")
          for (r = 1; r <= rows; r++) {
            if (r < top || r > top + 2) row[r] = row[r] (r % 2 ? "---------------" : "               ")
            else row[r] = row[r] piece[r - top + 1] (r % 2 ? label(r == 3 ? 1 : 2) : "            ")
          }
        }
        for (r = 1; r <= rows; r += 2) row[r] = row[r] "- " substr("A B C", r, 1) "E"
      }
      for (r = 1; r <= rows; r++) print row[r]

      for (i = 0; i < 20; i++) {
        split("", taken); track = 1 + below(count)
        trip(); request = from ":" to " -t " train
        if (from !~ /N/ && below(2)) request = request " " to ":" from " -t " (1 + below(total[1]))
        else { trip(); request = request " " from ":" to " -t " train }
        at = near(track)
        print request (below(3) && !(at in taken) ? " --at N" at : "") > "requests"
      }
    }'
}

for lines in 1 2 3; do
  for seed in 1 2 3 4 5 6 7 8; do
    draw "$seed" "$lines" > "random-$lines-$seed"
    while read -r request; do meet "random-$lines-$seed" $request; done < requests
  done
done
