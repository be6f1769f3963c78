# trains

`trains` is a command for railway planners who draw their yards and passing loops with dashes and
slashes. It reads such a sketch, and finds a route for a train of a given length, with its switch
settings and reversals. It also lists the routes that conflict and the loops where two trains can
pass, and it plans who waits where, so that two trains get past each other.

## A first route and a first plan

Build the program from this folder, and put it on your PATH.

```sh
stet build -o tmp/trains
export PATH="$PWD/tmp:$PATH"
```

A sketch is a text file, such as examples/colliery.txt. A label in brackets gives a track's name and
its usable length. Port and Inland are open ends, where trains come and go, and east is to the right.

```
$ cat examples/colliery.txt
# A single line with a passing loop, and two sidings at a mine.

           /---[Loop 1500m]---\   ---[Bin 1400m]-------\
          /                    \                        \
         /                      \ ---[Empties 1100m]-----\
        /                        \                        \
Port --/-------[Main 1800m]-------\------------------------\--[Neck 1200m]-- Inland
```

This finds a route from Port into the Bin siding, for a train that's 1200 m long. The train can't turn
straight into the siding, so it runs past and reverses. Switches are numbered from west to east, and
the tracks with no name are called T1, T2 and so on.

```
$ trains routes examples/colliery.txt Port:Bin --train 1200
Route 1: Port to Bin, 1200 m train
  set 1 straight, 2 straight, 4 straight
  run east: T1, Main, T2, Neck
  reverse on Neck (1200 m)
  set 4 right, 3 straight
  run west: Neck, T3, Bin
```

This plans how two trains get past each other, when they come from opposite ends of the line. Steps
that conflict just have to be taken in turn.

```
$ trains meet examples/colliery.txt Port:Inland Inland:Port --train 1400 --train 1700
Step 1: train 1 (1400 m), Port to Loop
  set 1 left
  run east: T1, Loop
  wait on Loop (1500 m)

Step 2: train 2 (1700 m), Inland to Port
  set 4 straight, 2 straight, 1 straight
  run west: Neck, T2, Main, T1

Step 3: train 1 (1400 m), Loop to Inland
  set 2 right, 4 straight
  run east: Loop, T2, Neck

Conflicts
  steps 1 and 2 share T1
  steps 2 and 3 share Neck, T2
```

## Drawing a sketch

- Draw track with `-`, `/` and `\`. A slash joins a dash that's beside it, and a dash or a like slash
  that it points at. Where three tracks meet there's a switch, and where two go straight through each
  other there's a plain crossing. Two diagonals cross at an `X`.
- A label stands in its track, and gives the usable length in whole metres, with or without a name:
  `---[Road 2 900m]---` or `---[900m]---`. A track runs from one switch, crossing or end to the next.
  One with no label is taken to have no room for a train to stand.
- A word next to the end of a line, as in `Port ---`, makes an open end, where trains come and go.
  Any other end is a buffer stop.
- `#` begins a comment, even inside a label. Use spaces, and not tabs, and save the sketch as UTF-8.

```
   A switch, drawn two ways        A crossing, drawn three ways

       /----          ----         /---        /---      --\ /--
   ---/-----         /         ---/----    --------         X
                 ---------     --/         --/           --/ \--
```

**Beware of three slips that can't be refused,** since each makes a sound sketch of something else.
`tracks` shows how yours was read.

- A crossing's slashes have to be in line. Two that are in the same column, above and below a track,
  are two switches, so a route may turn there.
- A ladder's road has to stop at the ladder. With a dash too many it crosses the ladder, so no train
  can turn into it.
- Write a length with no space in it. `[Loop 1 500m]` is Loop 1, of 500 m, and not a 1,500 m loop.

```
   Two switches, and not a crossing        B crosses the ladder

          /---                             --\---[A 700m]--
      --------                                \
       ---/                                   -\---[B 800m]--
                                                \
                                                 \---[C 900m]--
```

A drawing that's unclear is refused, with its line and column. Leaving a row between parallel
tracks avoids most of those. NOTES.md has the finer rules.

## The commands

Each command takes a sketch, which may be `-` for standard input. The exit code is 1 if a route can't
be made, the trains can pass nowhere or there's no plan. It's 2 for a mistake in the sketch or the
command, and 3 if the output couldn't be written.

### `tracks`

`tracks` shows how a sketch was read, so run it first on one of your own. It numbers the switches and
crossings, and lists the tracks. A switch is set straight, left or right, as a driver sees it from its
toe, which is its single end.

```
$ trains tracks examples/colliery.txt
           /---[Loop 1500m]---\   ---[Bin 1400m]-------\
          /                    \                        \
         /                      \ ---[Empties 1100m]-----\
        /                        \                        \
Port --/-------[Main 1800m]-------\------------------------\--[Neck 1200m]-- Inland
       1                          2                      3 4

Track    Usable  West end     East end
T1            -  Port (open)  switch 1
Loop     1500 m  switch 1     switch 2
Main     1800 m  switch 1     switch 2
Bin      1400 m  buffer stop  switch 3
Empties  1100 m  buffer stop  switch 3
T2            -  switch 2     switch 4
T3            -  switch 3     switch 4
Neck     1200 m  switch 4     Inland (open)

Switch  At    Splits    Toe   Branches
1       7:8   eastward  T1    left to Loop, straight to Main
2       7:35  westward  T2    right to Loop, straight to Main
3       5:58  westward  T3    straight to Bin, left to Empties
4       7:60  westward  Neck  straight to T2, right to T3
```

### `routes`

`routes` takes one or more routes as FROM:TO, where each is a track or an open end. Give `--train`
in metres, once for all the routes or once for each. `--draw` shows each route on the sketch.

```
$ trains routes examples/colliery.txt Port:Bin Inland:Loop Port:Empties --train 1200
Route 1: Port to Bin, 1200 m train
  set 1 straight, 2 straight, 4 straight
  run east: T1, Main, T2, Neck
  reverse on Neck (1200 m)
  set 4 right, 3 straight
  run west: Neck, T3, Bin

Route 2: Inland to Loop, 1200 m train
  set 4 straight, 2 right
  run west: Neck, T2, Loop

Route 3: Port to Empties, 1200 m train
  no route
  Empties only holds 1100 m
  the longest train that can make this trip is 1100 m

Conflicts
  routes 1 and 2 share T2, Neck
```

### `loops`

`loops` takes the lengths of two trains, or one length for both.

```
$ trains loops examples/colliery.txt --train 1600 --train 1700
Between switches 1 and 2
  long road: Main (1800 m)
  short road: Loop (1500 m)
  can pass: the first to arrive waits on the long road, and the other doesn't stop

Trains of 1700 m and 1600 m can pass at 1 of 1 loop.
```

Trains can pass at a loop only if the longer one has somewhere to be beyond each of its two switches.
Going on from the switch, away from the loop, some way has to reach an open end, or have usable
lengths that add up to at least that train's length. A way keeps to the rails as a route does, and
doesn't reverse. It may run through switches, crossings and other loops. A track with no label adds
nothing, and nor do the loop's own roads.

**So name the open ends of your line,** as in `Port ---`. An end with no name is a buffer stop.

A loop that fails is still listed, but isn't counted as a place to pass. For each side that fails,
west first, it gives the most room on any one way. If neither train fits in the loop, it only says
"too short".

```
$ trains loops examples/terminal.txt --train 900
Between switches 1 and 2
  long road: Main (1000 m)
  short road: Round (900 m)
  dead end: the 900 m train has only 50 m beyond switch 2, and no open end

Trains of 900 m and 900 m can pass at 0 of 1 loop.
```

### `meet`

`meet` plans two trips, with one train moving at a time. Trips, `--train` and `--draw` are as for
`routes`, and the first trip is train 1's. A plan has two whole trips, or three steps with one wait,
as in the example above.

- A train stands on its starting track until it moves, and on its destination track afterward. The
  other keeps off those, off its waiting place and off any crossing that it stands across.
- A train that has yet to come in by an open end occupies nothing, but the other can't leave by that
  end. If both come in by one end, train 1 moves first. They can't both start, or both stop, in one
  track.
- A waiting place is one track, or several in a row that together hold the train, with none to spare
  at either end. It needn't be in a loop. The train may leave either way, and going back counts as a
  reversal, though it has no `reverse` line.
- `--at TRACK` allows only plans whose waiting place includes that track. It can't be one where a trip
  starts or stops, and `--at` can only be given once.

The plan with the fewest reversals is chosen. After that come two steps before three, train 1 moving
first, the fewest left or right branches in step 2, the waiting place that `tracks` lists first, and
the fewest reversals in step 1. If there's no plan, it says why for any trip that has no route even
alone.

### `--brief`

`--brief` shortens the `set` lines of `routes` and `meet`, and changes no route. It takes it that
every switch with a straight branch lies straight when a route or a plan begins, and then stays as it
was last set. So a `straight` is only listed where it puts back a switch that was thrown earlier in
that route or plan, for either train. Every `left` and `right` is listed, and a `set` line with nothing
in it is dropped.

```
$ trains routes examples/colliery.txt Bin:Loop --train 1200 --brief
Route 1: Bin to Loop, 1200 m train
  set 4 right
  run east: Bin, T3, Neck
  reverse on Neck (1200 m)
  set 4 straight, 2 right
  run west: Neck, T2, Loop
```

Given two or more requests, `routes --brief` ends each route that leaves switches thrown with a line
such as `afterward set 3 straight, 4 straight`, so the routes may be worked in any order. A single
request or a plan has no such line, so **put the switches back to straight between printouts.**

## Limits

### What a sketch can hold

- Track only runs from side to side, so balloon loops and triangles can't be drawn.
- A sketch in another encoding is usually refused, but can pass for UTF-8, as GBK's 煤山 does. Its
  columns then shift, so a crossing can be read as two switches.
- Only a label's last number is its length, so `[Loop 1km 500m]` and `[Loop 800 + 500m]` are 500 m.
- A no-break space before a label's length is refused, with the general message about lengths.
- A label can't hold the invisible characters U+00AD, U+200B, U+2060 or U+FEFF, which can come with
  pasted text. Only those four are refused for being invisible, since some scripts need joiners such
  as U+200D. So two names that differ by another may still look the same.

### Slow requests

On a line with 200 loops, or two or three lines with 100 crossovers, `meet` usually takes under a
tenth of a second. It never gives up to save time, so **a few kinds of request are still slow:**

- It can be slow on three lines, if both trains are long and one has to reverse beside the other, so
  that there's barely the room for both. About 1 in 3,500 random requests on sketches of those sizes
  took over 3 s, and all of those were on three lines. Most took under 15 s, and the slowest that's
  known takes about 20 s.
- On four to six lines with 100 crossovers, about 1 in 100 requests took over 3 s, and half of those
  took over 10 s.
- A sketch with more than seven tracks side by side anywhere, counting crossovers, is searched another
  way. That's quick for a wide yard, but can take many minutes for a long train if the same sketch also
  has dozens of loops or crossovers in a row.

## What's proved, and what isn't

Some rules are proved for every input, some are checked each time that the program runs, and the rest
are only tested. Reading the sketch is among those that are only tested, so look at what `tracks`
prints before you rely on a route.

### Proved

All of this is about the tracks as they were read, and stops short of the report's words. Nothing is
proved about how long a search takes. A leg is a part of a route that runs in one direction.

- With the switches set as a leg lists them in full, a train can roll from each of its
  tracks into the next, and into no other. A leg lists only the switches that it runs through, and each
  just once.
- Given how the switches lie before a leg, `--brief` leaves out just the `straight` settings of those
  that are straight already, and never a `left` or a `right`. The rest keep their order, and leave each
  switch as the full list would.
- Given how a route leaves the switches, one that has a straight branch is listed to be put back if,
  and only if, it lies left or right.
- A branch is called straight if it's in line with the toe, and otherwise left or right of the other
  branch, as a driver sees them. Every junction that's accepted is a two-way switch or a plain crossing.
- If a train can make its trip by the rules under "Checked on every run", a route is found, with no
  more reversals than it needs.
- Each trip has the two places that its request names, and its own train.
- In `routes`, any two routes that share a track or a crossing are listed as conflicting, and no others
  are.
- On the two roads that are listed for a loop, no train is told to wait where it doesn't fit, and no
  train that could wait there is overlooked.
- Trains are told that they can pass at a listed loop if, and only if, one of them fits on its long
  road and neither side is a dead end.
- A side of a loop is a dead end if, and only if, no way there reaches an open end or holds the longer
  train. The room that's given for it is the most on any one way.
- If two trips can be made with no wait, and there's no `--at`, `meet` finds a plan, and no plan
  without a wait has fewer reversals. Adding up a plan's reversals is only tested.
- No switch that step 2 sets is under the train that's waiting.

### Checked on every run

The program stops if one of these checks fails, so a slip here would show as a crash, and not as a
wrong plan. The checks on routes, loops and plans are proved to pass exactly those that keep these
rules:

- A route begins and ends at its trip's places, and a loop's roads run between its two switches.
- No route or road makes the sharp turn between a switch's branches, or changes track at a crossing.
- A train reverses or waits only on tracks whose labels add up to its whole length, and fits in any
  track that was named as its start or its destination.
- A loop's two roads share no track or crossing, and the advice on who may wait suits their lengths.
- A plan makes both trips, and each of its steps keeps the rules of a route.
- No step takes a train onto a track or crossing where the other stands, or out by an end where the
  other has yet to come in. If both come in by one end, train 1 moves first.
- A waiting place has no track to spare. Step 1 ends with all of its tracks, and step 3 begins with
  them.

The proofs about settings, the searches and dead ends rely on those, and on three more checks: that the
tracks and junctions that were read fit together, that a route has as many reversals as the search
counted, and that just one track leads on from each end of a loop.

### Only tested

Tests check each of these, but no proof does:

- The sketch is read as it was drawn, which all of the above relies on, and an unclear one is refused
  at the right place.
- A name is the same however its accents and spaces are typed, and a label with one of the four
  invisible characters is refused.
- A conflict names everything that its two routes share.
- The best route is chosen from those with equally few reversals. The order in which their costs are
  compared is proved, but counting the branches and tracks isn't.
- A train draws forward only as far as it has to, to reverse. When there's no route, the train that's
  offered is the longest that has one.
- A train's own settings move no switch under it, as it sets off after a reversal or a wait.
- No loop is missed, and each has the two roads that suit the trains best.
- A plan with a wait is found whenever there is one, with no more reversals than it needs, and its
  waiting place includes the `--at` track.
- The best plan is chosen from those with equally few reversals, and the conflicts that are listed are
  those between different trains' steps.
- `--brief` follows the switches through the legs and steps in order, starts afresh for each route,
  and changes no route, plan or conflict. Without it, no setting is left out.
- A crew can work a brief printout's routes in any order, and no switch without a straight branch is
  listed to be put back.
- The report has the right words in the right order, and the exit code and the pictures are right.
- The checks above never stop the program.

Besides examples, the tests use slow models on random yards, which have ladders, bent loops, every
shape of switch and crossing, and tracks on adjacent rows. One of them drives a train over the
drawing with the switches set as the report prints them. Another tries both trains of a plan in
every position that they can reach. The two searches for a waiting place are also compared with each
other, and `meet` is timed on random requests on large sketches.

## Working on it

A change has to pass `stet prove --thorough`, and then `stet test --thorough --scripts`. NOTES.md has
the rules that must always hold.

| To find | Look in |
|-|-|
| the command line, and what each command does | src/main.stet and src/commands.stet |
| how a sketch is read | src/sketch.stet, src/joins.stet and src/tracing.stet |
| the rules of a route, and the search for one | src/routes.stet and src/search.stet |
| the rules of a plan, and the search for one | src/plans.stet and src/planner.stet |
| the two searches for a waiting place | src/waiting.stet, which leads to src/waiting/ |
| the words and pictures that are printed | src/report.stet and src/picture.stet |
| examples of each command, as tests | src/cases/ |
| the slow models, and the tests that use them | src/models/ and src/random_yards/ |
| the checks on large sketches | test/speed.sh |
