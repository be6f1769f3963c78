# Reviews

## 2027-01-09, of commit 2b3af27

One bug was found: `meet` can be far too slow. No panic was seen, and no wrong answer for a sketch
that's saved as UTF-8.

### Bug: `meet --at` can run for many minutes on a double line with 100 crossovers

**Input.** This makes a double line whose tracks hold 50 m to 150 m each.

```sh
awk 'BEGIN {
  a = "UW -[U0 100m]-"; m = "              "; b = "DW -[D0 100m]-"
  for (i = 1; i <= 100; i++) {
    a = a (i % 2 ? "\\--" : "--/") sprintf("-[U%-3d %3dm]-", i, 50 + i * 37 % 101)
    m = m (i % 2 ? " \\ " : " / ") "             "
    b = b (i % 2 ? "--\\" : "/--") sprintf("-[D%-3d %3dm]-", i, 50 + i * 59 % 101)
  }
  print a " UE"; print m; print b " DE"
}' > double.txt

tmp/main meet double.txt UE:DW U33:D30 --train 3500 --train 50 --at U32
```

**The right answer,** within a few seconds, is that the 50 m engine runs from U33 to U32 and waits,
the coal train goes by, and the engine goes on to D30. Neither reverses. With the trips and trains
given in the other order, the program finds that plan in under 0.1 s. The ticket for `meet` (commit
e781351) says that "a double line with 100 crossovers should take a few seconds at most". README.md
warns that the time has no bound, but this is the very size that the owner asked for.

**What it did.** It had printed nothing when it was stopped after 400 s. Others on the same sketch:

| Request | Time |
|-|-|
| `UE:DW U29:D26 --train 3000 --train 50 --at U28` | 55 s |
| `UE:DW U47:D44 --train 5000 --train 50 --at U32` | 16 s |
| `UE:DW U47:D44 --train 5000 --train 50 --at U46` | stopped after 400 s |

It's rare: of about 42,000 random requests on other double lines with 100 crossovers, three took over
10 s. They took 29 s, 133 s, and over 9 minutes and 0.9 GB before it was stopped. In the last, two
trains of 4,000 m and 2,500 m just ran between two open ends in opposite directions. Every slow
request that was seen had `--at`.

### For the owner to decide

- **A few sketches saved as GBK still send a train round a crossing.** NOTES.md only says that their
  names come out garbled. Saved as UTF-8, this has no route `W:N`. Saved as GBK, it's accepted, the
  crossing becomes two switches, and `routes` says `set 1 left`.
  ```
  --[煤山 900m]--       /--- N
  W ------------------------- E
  S ------------------/
  ```
- **With `--brief`, a later route can rely on a switch that an earlier one threw.** For
  `routes examples/colliery.txt Port:Loop Port:Main --train 1200 --brief`, route 1 says `set 1 left`,
  and route 2 has no `set` line. That's what the ticket asks for, and README.md warns of it, but a crew
  that only has the printout isn't told to put switch 1 back.
- **An invisible character counts as part of a name.** If a pasted label has a zero-width space
  (U+200B) after `Loop`, `Port:Loop` is refused with `no track or open end is called "Loop"`. A second
  track may then be called `Loop`, and the two look the same in every report.
- **If `--at` is given twice, the first is dropped without a word.**

### What was tried

- `meet` against a separate model that tries every waiting place: 108,000 requests on yards of two to
  four lines, with crossings, gaps and unlabeled tracks, about half with `--at`. They agreed on whether
  there's a plan, its reversals, its steps, who moves first and where the waiting place begins. In each
  plan, `--brief` left every switch as the full report did.
- The time that `meet` takes, on about 430,000 requests with two to six lines. With no plan to find,
  200 loops took 0.2 s and 2,000 took 24 s, as README.md says. `loops` took 0.1 s on the sketch above.
- By hand: odd lengths and options, names in several scripts, words between lines, CR LF, a byte-order
  mark, an empty file, a folder, a sketch given twice over, and `tracks` piped into itself.
- The three slips that README.md warns of, and roads that cross. Each is read as the owner settled.
