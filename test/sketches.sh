# Each of these prints a large sketch, for speed.sh.

# A single line with 5,000 loops. Every fifth has room for two 1,500 m trains.
five_thousand_loops() {
  awk 'BEGIN {
    printf "     "
    for (i = 0; i < 5000; i++) printf "   /[L%04d %dm]\\   ", i, 1100 + i % 5 * 100
    printf "\nWest "
    for (i = 0; i < 5000; i++) printf "--/-[M%04d %dm]-\\--", i, 1100 + i % 5 * 100
    print " East"
  }'
}

# A line with 200 loops. The last is the only one that holds a 1,500 m train.
two_hundred_loops() {
  awk 'BEGIN {
    printf "     "
    for (i = 1; i <= 200; i++) printf "          /[L%03d %dm]\\   ", i, (i == 200 ? 1500 : 1000 + i)
    printf "\nWest "
    for (i = 1; i <= 200; i++) printf "-[400m]--/-[M%03d 1200m]-\\--", i
    print " East"
  }'
}

# A yard with 100 roads, every two of which make a loop. Its line ends at buffer stops.
closed_yard() {
  awk 'BEGIN {
    for (i = 0; i < 100; i++) {
      printf "%s\\-[R%02d 900m]-\\%s\n", (i == 0 ? "--" : indent), i, (i == 99 ? "--" : "")
      indent = (i == 0 ? "   " : indent " ")
    }
  }'
}

# The same yard, between the open ends West and East.
open_yard() {
  closed_yard | sed -e '1s/^/West /' -e '2,$s/^/     /' -e '$s/$/ East/'
}

# A double line with 100 crossovers and no open end. It has 100 m before each crossover and after
# the last.
closed_double() {
  awk 'BEGIN {
    for (i = 0; i < 50; i++) printf "-[100m]-\\----[100m]---/-"
    print "-[100m]-"
    for (i = 0; i < 50; i++) printf "         \\           /  "
    print ""
    for (i = 0; i < 50; i++) printf "-[100m]---\\--[100m]-/---"
    print "-[100m]-"
  }'
}

# A double line with 100 crossovers. Its tracks have 100 m each, but for 50 m in the first on each
# line.
even_double() {
  awk 'BEGIN {
    printf "UW -[U000  50m]-"
    for (i = 1; i < 100; i += 2) printf "\\---[U%03d 100m]---/-[U%03d 100m]-", i, i + 1
    printf " UE\n                "
    for (i = 1; i < 100; i += 2) printf " \\               /              "
    printf "\nDW -[D000  50m]-"
    for (i = 1; i < 100; i += 2) printf "--\\-[D%03d 100m]-/---[D%03d 100m]-", i, i + 1
    print " DE"
  }'
}

# A double line with 100 crossovers, and 50 m to 150 m in each track.
uneven_double() {
  awk 'BEGIN {
    a = "UW -[U0 100m]-"; m = "              "; b = "DW -[D0 100m]-"
    for (i = 1; i <= 100; i++) {
      a = a (i % 2 ? "\\--" : "--/") sprintf("-[U%-3d %3dm]-", i, 50 + i * 37 % 101)
      m = m (i % 2 ? " \\ " : " / ") "             "
      b = b (i % 2 ? "--\\" : "/--") sprintf("-[D%-3d %3dm]-", i, 50 + i * 59 % 101)
    }
    print a " UE"; print m; print b " DE"
  }'
}

# Three lines with 80 crossovers, and 50 m to 150 m in each track.
triple() {
  awk 'BEGIN {
    split("AW -,    ,BW -,    ,CW -", row, ",")
    for (i = 0; i < 80; i++) {
      kind = (i + 1) % 4; top = kind < 2 ? 1 : 3
      split(kind % 2 ? "--/, / ,/--" : "\\--, \\ ,--\\", piece, ",")
      for (r = 1; r <= 5; r++) {
        if (r < top || r > top + 2) row[r] = row[r] (r % 2 ? "---------" : "         ")
        else row[r] = row[r] piece[r - top + 1] (r % 2 ? sprintf("[%3dm]", 50 + ++k * 37 % 101) : "      ")
      }
    }
    print row[1] "- AE"; print row[2]; print row[3] "- BE"; print row[4]; print row[5] "- CE"
  }'
}

# Prints a random sketch of one line with 200 loops, or of two or three lines with 100 crossovers,
# given a seed and the number of lines. It saves some requests for it in the file requests. It has
# its own random numbers, since those of awks differ.
random_line() {
  awk -v seed="$1" -v lines="$2" '
    function below(n) { seed = seed * 16807 % 2147483647; return seed % n }

    function label(line) {
      room[++count] = shortest + below(spread)
      total[line] += room[count]
      return sprintf("[N%-3d %4dm]", count, room[count])
    }

    function near(track) { track += below(13) - 6; return track < 1 || track > count ? 1 : track }

    function open_end() { return substr("ABC", 1 + below(lines), 1) (below(2) ? "W" : "E") }

    # Sets from, to and train. A long train runs between open ends, and a short one from a track.
    function trip() {
      if (below(3)) {
        from = open_end()
        do to = open_end(); while (to == from)
        train = 1 + below(total[1])
      } else {
        do track = 1 + below(count); while (track in taken)
        do other = near(track); while (other == track || other in taken)
        taken[track]; taken[other]
        from = "N" track; to = "N" other; train = shortest
      }
    }

    BEGIN {
      below(1); below(1)
      if (below(2)) { shortest = 50; spread = 101 } else { shortest = 1 + below(500); spread = 2000 }
      rows = lines == 1 ? 2 : 2 * lines - 1
      if (lines == 1) {
        row[1] = "    "; row[2] = "AW -"
        for (i = 0; i < 200; i++) {
          row[1] = row[1] "              /" label(2) "\\  "
          row[2] = row[2] label(1) "-/-" label(1) "-\\-"
        }
        row[2] = row[2] "- AE"
      } else {
        for (r = 1; r <= rows; r++) row[r] = r % 2 ? substr("A B C", r, 1) "W -" : "    "
        for (i = 0; i < 100; i++) {
          top = 1 + 2 * below(lines - 1)
          split(below(2) ? "--/, / ,/--" : "\\--, \\ ,--\\", piece, ",")
          for (r = 1; r <= rows; r++) {
            if (r < top || r > top + 2) row[r] = row[r] (r % 2 ? "---------------" : "               ")
            else row[r] = row[r] piece[r - top + 1] (r % 2 ? label(r == 3 ? 1 : 2) : "            ")
          }
        }
        for (r = 1; r <= rows; r += 2) row[r] = row[r] "- " substr("A B C", r, 1) "E"
      }
      for (r = 1; r <= rows; r++) print row[r]

      for (i = 0; i < 20; i++) {
        split("", taken); track = 1 + below(count)
        trip(); request = from ":" to " -t " train
        if (from !~ /N/ && below(2)) request = request " " to ":" from " -t " (1 + below(total[1]))
        else { trip(); request = request " " from ":" to " -t " train }
        at = near(track)
        print request (below(3) && !(at in taken) ? " --at N" at : "") > "requests"
      }
    }'
}
