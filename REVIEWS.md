# Reviews

## 2027-01-09, of commit 2b3af27

One bug was found: `meet` can be far too slow. No panic was seen, and no wrong answer for a sketch
that's saved as UTF-8.

### Bug: `meet --at` can run for many minutes on a double line with 100 crossovers

**Input.** This makes a double line whose tracks hold 50 m to 150 m each.

```sh
awk 'BEGIN {
  a = "UW -[U0 100m]-"; m = "              "; b = "DW -[D0 100m]-"
  for (i = 1; i <= 100; i++) {
    a = a (i % 2 ? "\\--" : "--/") sprintf("-[U%-3d %3dm]-", i, 50 + i * 37 % 101)
    m = m (i % 2 ? " \\ " : " / ") "             "
    b = b (i % 2 ? "--\\" : "/--") sprintf("-[D%-3d %3dm]-", i, 50 + i * 59 % 101)
  }
  print a " UE"; print m; print b " DE"
}' > double.txt

tmp/main meet double.txt UE:DW U33:D30 --train 3500 --train 50 --at U32
```

**The right answer,** within a few seconds, is that the 50 m engine runs from U33 to U32 and waits,
the coal train goes by, and the engine goes on to D30. Neither reverses. With the trips and trains
given in the other order, the program finds that plan in under 0.1 s. The ticket for `meet` (commit
e781351) says that "a double line with 100 crossovers should take a few seconds at most". README.md
warns that the time has no bound, but this is the very size that the owner asked for.

**What it did.** It had printed nothing when it was stopped after 400 s. Others on the same sketch:

| Request | Time |
|-|-|
| `UE:DW U29:D26 --train 3000 --train 50 --at U28` | 55 s |
| `UE:DW U47:D44 --train 5000 --train 50 --at U32` | 16 s |
| `UE:DW U47:D44 --train 5000 --train 50 --at U46` | stopped after 400 s |

It's rare: of about 42,000 random requests on other double lines with 100 crossovers, three took over
10 s. They took 29 s, 133 s, and over 9 minutes and 0.9 GB before it was stopped. In the last, two
trains of 4,000 m and 2,500 m just ran between two open ends in opposite directions. Every slow
request that was seen had `--at`.

### For the owner to decide

- **A few sketches saved as GBK still send a train round a crossing.** NOTES.md only says that their
  names come out garbled. Saved as UTF-8, this has no route `W:N`. Saved as GBK, it's accepted, the
  crossing becomes two switches, and `routes` says `set 1 left`.
  ```
  --[煤山 900m]--       /--- N
  W ------------------------- E
  S ------------------/
  ```
- **With `--brief`, a later route can rely on a switch that an earlier one threw.** For
  `routes examples/colliery.txt Port:Loop Port:Main --train 1200 --brief`, route 1 says `set 1 left`,
  and route 2 has no `set` line. That's what the ticket asks for, and README.md warns of it, but a crew
  that only has the printout isn't told to put switch 1 back.
- **An invisible character counts as part of a name.** If a pasted label has a zero-width space
  (U+200B) after `Loop`, `Port:Loop` is refused with `no track or open end is called "Loop"`. A second
  track may then be called `Loop`, and the two look the same in every report.
- **If `--at` is given twice, the first is dropped without a word.**

### What was tried

- `meet` against a separate model that tries every waiting place: 108,000 requests on yards of two to
  four lines, with crossings, gaps and unlabeled tracks, about half with `--at`. They agreed on whether
  there's a plan, its reversals, its steps, who moves first and where the waiting place begins. In each
  plan, `--brief` left every switch as the full report did.
- The time that `meet` takes, on about 430,000 requests with two to six lines. With no plan to find,
  200 loops took 0.2 s and 2,000 took 24 s, as README.md says. `loops` took 0.1 s on the sketch above.
- By hand: odd lengths and options, names in several scripts, words between lines, CR LF, a byte-order
  mark, an empty file, a folder, a sketch given twice over, and `tracks` piped into itself.
- The three slips that README.md warns of, and roads that cross. Each is read as the owner settled.

## 2027-01-09, second review, of commit 018a4a4

One bug was found: `meet` can be far too slow without `--at` too. No panic was seen, and no wrong
answer. The code hasn't changed since the first review, so its bug is still open.

### Bug: a plain `meet` can run for many minutes on three lines with 80 crossovers

**Input.** This makes three lines whose tracks hold 50 m to 150 m each.

```sh
awk 'BEGIN {
  split("AW -,    ,BW -,    ,CW -", row, ",")
  for (i = 0; i < 80; i++) {
    kind = (i + 1) % 4; top = kind < 2 ? 1 : 3
    split(kind % 2 ? "--/, / ,/--" : "\\--, \\ ,--\\", piece, ",")
    for (r = 1; r <= 5; r++) {
      if (r < top || r > top + 2) row[r] = row[r] (r % 2 ? "---------" : "         ")
      else row[r] = row[r] piece[r - top + 1] (r % 2 ? sprintf("[%3dm]", 50 + ++k * 37 % 101) : "      ")
    }
  }
  print row[1] "- AE"; print row[2]; print row[3] "- BE"; print row[4]; print row[5] "- CE"
}' > triple.txt

tmp/main meet triple.txt BE:AE AE:BE --train 6000
```

**The right answer,** within a few seconds, is a plan of three steps with two reversals: train 1 comes
in and waits, train 2 comes in, reverses and leaves, and then train 1 does the same. On the sketch's
mirror image, which is the same railway seen from the other side, the program finds such a plan in
0.03 s. README.md warns that the time has no bound, and the ticket for `meet` only sets a limit for one
line or two. But this sketch has fewer crossovers than the ticket's, and seconds would plainly do.

**What it did.** It had printed nothing when it was stopped after 500 s, and had taken 0.4 GB. A small
change in a train's length makes the difference:

| Trains | Time |
|-|-|
| `--train 5500` | under 0.1 s |
| `--train 5500 --train 6000` | 128 s, and under 0.1 s on the mirror image |
| `--train 6500` | stopped after 60 s |

Unlike the first review's bug, it needs no `--at`, so try both inputs after mending either. It's rare:
39 of about 74,000 random requests on three lines took over 10 s. In each, both trains ran between two
open ends on one side, and one of them was 5,000 m or longer. Shorter trains can do it too. On another
sketch of three lines, with 60 crossovers, trains of 2,644 m and 2,963 m took 255 s to be told that
there's no plan.

### For the owner to decide

- **A no-break space before a label's length is refused, with a message that doesn't help.** A pasted
  `[Loop 900m]` that has U+00A0 for its space gets "a label ends with 1 to 1000000000 whole metres, as
  in [Loop 900m]", which is just what the planner sees on the line. Inside a name, that space is fine.
- **A length in two parts loses the first, without a word.** `[Loop 1km 500m]` and `[Loop 800 + 500m]`
  are both read as 500 m, with the rest in the name, so `loops` would call them too short. It's the slip
  that README.md warns of for `[Loop 1 500m]`, but these could be told from a real name.

### What was tried

- A separate model, which knows each yard from how it was drawn and not from `tracks`, on 22,000
  freehand yards. They had bends, zigzags, sidings, crossings and wide characters in their names. It
  agreed on 136,000 routes, with their reversals, conflicts and longest trains, on 78,000 loops, with
  their advice and dead ends, on 22,000 pictures, and on 124,000 requests to `meet`. Each printed route
  and plan was followed switch by switch, half of them with `--brief`. No switch moved under a train.
- `meet` on large sketches and their mirror images, for 36,000 requests. Wherever both finished, they
  agreed on whether there's a plan, its reversals, its steps and who moves first.
- The time that `meet` takes. Without `--at`, none of 184,000 requests on lines with 200 loops or double
  lines with up to 100 crossovers, scissors included, took over 3 s. With `--at`, the first review's bug
  shows on a single line too: one of 43,000 requests on random lines of 200 loops and sidings took 42 s.
- The time that `loops` takes on two to four lines with 100 crossovers and uneven lengths: 0.2 s at most.
- Slips of a character or two in ten small drawings of crossings, scissors, crossovers, ladders and
  loops. None of those that were looked at was read as anything but what it showed.
- By hand: a sketch cut short at every byte, or reached through a link or a pipe, closed input and output,
  UTF-16, control characters, Indic, Thai and Arabic names, and names that look like options.
