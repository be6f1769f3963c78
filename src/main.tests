// These tests run the real main on a simulated machine.
import unicode
import server/scenarios { CommandResult, run_command, start_command }

// Runs a test's commands on a machine where the file "sketch" holds this sketch.
fn with_sketch(sketch: Str, scene: fn()) {
  scenarios.run(main, autostart: false, files: [("sketch", sketch)], scene)
}

fn refusal(message: Str) -> CommandResult {
  CommandResult { exit_code: 2, stderr: "trains: {message}\n" }
}

test "a mistake is shown in its line" with scenarios {
  with_sketch("\u{feff}---\n--[Loop--\n", () => {
    expect run_command("tracks sketch")
      == refusal("sketch:2:3: this label has no ]\n--[Loop--\n  ^")
  })
}

test "a label that's cut off by a comment is refused at the #" with scenarios {
  line = "Port ---[Road #2 900m]--- Inland"
  with_sketch("{line}\n", () => {
    expect run_command("tracks sketch")
      == refusal("sketch:1:15: # begins a comment, even inside a label\n{line}\n              ^")
  })
}

// Port to Pit can't be done, since the lines only cross. The name takes six columns.
fn crossing_after(name: [u8]) -> List<u8> {
  concat([
    "                     /--[B 900m]-- Pit\n",
    "Port ------------------------------- Inland\n",
    "SW --[",
    name,
    " 900m]-/\n",
  ])
}

test "a sketch that was saved as GBK isn't read with its columns out of line" with scenarios {
  in_gbk: List<u8> = [0xc3, 0xba, 0xcc, 0xbf, 0xb3, 0xa1]
  with_sketch("", () => {
    expect run_command("routes - Port:Pit -t 900", input: crossing_after("煤炭场")).exit_code == 1
    outcome = run_command("routes - Port:Pit -t 900", input: crossing_after(in_gbk))
    expect outcome.exit_code == 2 and outcome.stdout == ""
    expect outcome.stderr.starts_with("trains: -:3:8: this isn't UTF-8")
  })
}

test "an emoji that screens show at different widths is refused" with scenarios {
  // A worker with a skin tone takes two columns on some screens, and four on others.
  sketch = crossing_after("Gang\u{1f477}\u{1f3fd}")
  with_sketch("", () => {
    outcome = run_command("routes - Port:Pit -t 900", input: sketch)
    expect outcome.exit_code == 2 and outcome.stdout == ""
    expect outcome.stderr.starts_with("trains: -:3:11: screens differ")
  })
}

test "a label with a zero-width space is refused, and doesn't make a second Loop" with scenarios {
  with_sketch("W --[Loop\u{200b} 900m]-- E\n\nA --[Loop 400m]-- B\n", () => {
    outcome = run_command("tracks sketch")
    expect outcome.exit_code == 2 and outcome.stdout == ""
    expect outcome.stderr.starts_with("trains: sketch:1:10: U+200B is invisible")
  })
}

test "a sketch is refused where it stops being UTF-8, in a name or a comment" (noise: List<u8>)
    with scenarios {
  // Every byte is made one that isn't ASCII, so that none of them draws anything.
  bytes = noise.map(byte => byte | 0x80)
  at = bytes.find_invalid_utf8() else return

  // A U+FFFD that's really in the file is refused too, so it may come first.
  sound = bytes[..at].cut_bytes("\u{fffd}").0
  (before, after) = each(("--[A", " 9m]--"), ("--- A", ""), ("--- # ", ""))
  column = unicode.display_width(before + sound.utf8_lossy()) + 1
  with_sketch("", () => {
    outcome = run_command("tracks -", input: concat(["---\n\n", before, bytes, after]))
    expect outcome.exit_code == 2 and outcome.stdout == ""
    expect outcome.stderr.starts_with("trains: -:3:{column}: this isn't UTF-8")
  })
}

test "a missing file is refused" with scenarios {
  with_sketch("", () => {
    expect run_command("tracks other") == refusal("other: no such file or folder")
  })
}

const scissors: [u8] = embed "../examples/scissors.txt"

test "tracks lists what was recovered, from a file or from standard input" with scenarios {
  expected = `
      UpWest --[A 800m]--\---/--[B 800m]-- UpEast
                          \ /
                           X
                          / \
    DownWest --[C 800m]--/---\--[D 800m]-- DownEast
                         1 3 4
                         2   5

    Track  Usable  West end         East end
    A       800 m  UpWest (open)    switch 1
    C       800 m  DownWest (open)  switch 2
    T1          -  switch 1         switch 4
    T2          -  switch 1         crossing 3
    T3          -  switch 2         crossing 3
    T4          -  switch 2         switch 5
    T5          -  crossing 3       switch 4
    T6          -  crossing 3       switch 5
    B       800 m  switch 4         UpEast (open)
    D       800 m  switch 5         DownEast (open)

    Switch  At    Splits    Toe  Branches
    1       3:22  eastward  A    straight to T1, right to T2
    2       7:22  eastward  C    left to T3, straight to T4
    4       3:26  westward  B    straight to T1, left to T5
    5       7:26  westward  D    straight to T4, right to T6

    Crossing  At    One way   The other
    3         5:24  T2 to T6  T3 to T5

    `
  with_sketch(scissors.utf8_lossy(), () => {
    expect run_command("tracks sketch") == CommandResult { stdout: expected }
    expect run_command("tracks -", input: scissors) == CommandResult { stdout: expected }
  })
}

test "a sketch with no track is refused" with scenarios {
  with_sketch("# To do\n", () => {
    expect run_command("tracks sketch") == refusal("sketch has no track in it")
  })
}

const colliery: [u8] = embed "../examples/colliery.txt"

fn with_colliery(scene: fn()) { with_sketch(colliery.utf8_lossy(), scene) }

test "a route lists its switch settings, tracks and reversals" with scenarios {
  expected = """
    Route 1: Port to Bin, 1200 m train
      set 1 straight, 2 straight, 4 straight
      run east: T1, Main, T2, Neck
      reverse on Neck (1200 m)
      set 4 right, 3 straight
      run west: Neck, T3, Bin

    """
  with_colliery(() => {
    expect run_command("routes sketch Port:Bin --train 1200") == CommandResult { stdout: expected }
  })
}

test "where there's no route, it says what would work" with scenarios {
  expected = """
    Route 1: Port to Bin, 1201 m train
      no route
      the longest train that can make this trip is 1200 m

    Route 2: Loop to T2, 1501 m train
      no route
      Loop only holds 1500 m
      T2 has no usable length
      no train can make this trip

    """
  with_colliery(() => {
    expect run_command("routes sketch Port:Bin Loop:T2 -t 1201 -t 1501")
      == CommandResult { exit_code: 1, stdout: expected }
  })
}

test "a request that makes no sense is refused" with scenarios {
  with_colliery(() => {
    expect run_command("routes sketch -t 9") == refusal("name a route, as FROM:TO")
    expect run_command("routes sketch Port -t 9") == refusal(`write the route "Port" as FROM:TO`)
    expect run_command("routes sketch Port:Pit -t 9")
      == refusal(`no track or open end is called "Pit"`)
    expect run_command("routes sketch Bin:Bin -t 9")
      == refusal(`the route "Bin:Bin" ends where it starts`)
    expect run_command("routes sketch Port:Bin -t 9 -t 8")
      == refusal("give --train once, or once for each route")
    expect run_command("routes sketch Port:Bin {each("", "-t 0", "-t 1000000001")}").exit_code == 2
  })
}

test "a name is the same whether its accent is typed with its letter or after it" with scenarios {
  with_sketch("Port --[Go\u{301}ra 9m]--", () => {
    expect run_command("routes sketch Port:G\u{f3}ra -t 9").exit_code == 0
    expect run_command("tracks -", input: "G\u{f3}ra --[Go\u{301}ra 9m]--").stderr
      .contains("this name is used twice")
  })
}

// Returns the end of the report on some routes, where the conflicts are.
fn conflicts_among(requests: Str) -> Text {
  run_command("routes sketch -t 800 {requests}").stdout.split_text("\n\n").last() else ""
}

test "routes conflict if they share a track, or only a crossing" with scenarios {
  with_sketch(scissors.utf8_lossy(), () => {
    expect conflicts_among("UpWest:UpEast DownEast:DownWest") == "No routes conflict.\n"
    expect conflicts_among("A:D C:B") == "Conflicts\n  routes 1 and 2 share crossing 3\n"

    // The second has no route, and keeps its number.
    expect conflicts_among("A:B A:T1 D:A B:A") == """
      Conflicts
        routes 1 and 3 share A
        routes 1 and 4 share A, T1, B
        routes 3 and 4 share A

      """
  })
}

test "one route that can't be made sets the exit code, and the others still conflict"
    with scenarios {
  with_sketch(scissors.utf8_lossy(), () => {
    outcome = run_command("routes sketch A:D A:B C:B -t 800 -t 801 -t 800")
    expect outcome.exit_code == 1
    expect outcome.stdout.ends_with("Conflicts\n  routes 1 and 3 share crossing 3\n")
  })
}

test "the track where a train reverses is part of its route" with scenarios {
  with_colliery(() => {
    expect conflicts_among("Bin:Empties Inland:Neck") == "Conflicts\n  routes 1 and 2 share Neck\n"
    expect conflicts_among("Bin:Empties Port:Loop") == "No routes conflict.\n"
  })
}

test "loops says how two trains can pass" with scenarios {
  with_colliery(() => {
    expect run_command("loops sketch -t 1500 -t 1800") == CommandResult {
      stdout: """
        Between switches 1 and 2
          long road: Main (1800 m)
          short road: Loop (1500 m)
          can pass: both can wait, with the 1800 m train on the long road

        Trains of 1800 m and 1500 m can pass at 1 of 1 loop.

        """,
    }

    expect run_command("loops sketch -t 1600").stdout
      .contains("the first to arrive waits on the long road")
    expect run_command("loops sketch -t 2000 -t 1700").stdout
      .contains("only if the 1700 m train waits on the long road")

    too_long = run_command("loops sketch -t 1801")
    expect too_long.exit_code == 1 and too_long.stdout.contains("too short")
    expect run_command("loops sketch -t 1 -t 2 -t 3") == refusal("give --train once or twice")
    expect run_command("loops - -t 9", input: "---")
      == CommandResult { exit_code: 1, stdout: "There are no loops.\n" }
  })
}

test "a run-round at the buffers isn't a passing place" with scenarios {
  sketch = `
              /--[Round 900m]--\
             /                  \
    Port ---/---[Main 1000m]-----\--[Neck 50m]--
    `
  expected = """
    Between switches 1 and 2
      long road: Main (1000 m)
      short road: Round (900 m)
      dead end: the 900 m train has only 50 m beyond switch 2, and no open end

    Trains of 900 m and 900 m can pass at 0 of 1 loop.

    """
  with_sketch(sketch, () => {
    expect run_command("loops sketch --train 900")
      == CommandResult { exit_code: 1, stdout: expected }
  })
}

test "the room beyond a loop is that of its best way, and has to hold the longer train"
    with scenarios {
  sketch = `
              /--[Round 950m]--\                     /--[Bin 400m]--
             /                  \                   /
    Port ---/---[Main 1000m]-----\---[Neck 500m]---/---[Spur 300m]--
    `
  fits = """
    Between switches 1 and 2
      long road: Main (1000 m)
      short road: Round (950 m)
      can pass: both can wait, with the 900 m train on the long road

    Trains of 900 m and 900 m can pass at 1 of 1 loop.

    """
  too_long = """
    Between switches 1 and 2
      long road: Main (1000 m)
      short road: Round (950 m)
      dead end: the 901 m train has only 900 m beyond switch 2, and no open end

    Trains of 901 m and 600 m can pass at 0 of 1 loop.

    """
  with_sketch(sketch, () => {
    expect run_command("loops sketch --train 900") == CommandResult { stdout: fits }
    expect run_command("loops sketch --train 600 --train 901")
      == CommandResult { exit_code: 1, stdout: too_long }
  })
}

test "an open end is no help if the train would have to turn at a crossing, or reverse"
    with scenarios {
  crossing = `
                                         West ---\
              /--[Round 900m]--\                  \
             /                  \                  \
    Port ---/---[Main 1000m]-----\---[Neck 200m]----\---[Stub 100m]--
                                                     \
                                                      \--- East
    `
  trailing = `
              /--[Round 900m]--\      Mine ---\
             /                  \              \
    Port ---/---[Main 1000m]-----\--[Neck 200m]-\---[Stub 100m]--
    `
  expected = """
    Between switches 1 and 2
      long road: Main (1000 m)
      short road: Round (900 m)
      dead end: the 900 m train has only 300 m beyond switch 2, and no open end

    Trains of 900 m and 900 m can pass at 0 of 1 loop.

    """
  with_sketch(each(crossing, trailing), () => {
    expect run_command("loops sketch --train 900")
      == CommandResult { exit_code: 1, stdout: expected }
  })
}

test "a loop on a line with no named ends has two dead ends, west first" with scenarios {
  sketch = `
         /--[Round 900m]--\
        /                  \
    ---/---[Main 1000m]-----\---
    `
  expected = """
    Between switches 1 and 2
      long road: Main (1000 m)
      short road: Round (900 m)
      dead end: the 900 m train has only 0 m beyond switch 1, and no open end
      dead end: the 900 m train has only 0 m beyond switch 2, and no open end

    Trains of 900 m and 900 m can pass at 0 of 1 loop.

    """
  with_sketch(sketch, () => {
    expect run_command("loops sketch --train 900")
      == CommandResult { exit_code: 1, stdout: expected }
  })
}

test "a way beyond may run through other loops, and one that's too short says only that"
    with scenarios {
  sketch = `
              /--[Loop 1000m]--\                    /--[Round 900m]--\        /--[Cripple 80m]--\
             /                  \                  /                  \      /                   \
    Port ---/---[Main 1100m]-----\--[Line 2000m]--/---[Bin 1000m]------\----/---[Shed 100m]-------\--[Neck 50m]--
    `
  expected = """
    Between switches 1 and 2
      long road: Main (1100 m)
      short road: Loop (1000 m)
      can pass: both can wait, with the 900 m train on the long road

    Between switches 3 and 4
      long road: Bin (1000 m)
      short road: Round (900 m)
      dead end: the 900 m train has only 150 m beyond switch 4, and no open end

    Between switches 5 and 6
      long road: Shed (100 m)
      short road: Cripple (80 m)
      too short: neither train can wait here

    Trains of 900 m and 900 m can pass at 1 of 3 loops.

    """
  with_sketch(sketch, () => {
    expect run_command("loops sketch --train 900") == CommandResult { stdout: expected }
  })
}

test "--draw shows the route, and the rest of the track in dots" with scenarios {
  sketch = `
               /--[大同 900m]--\      # a wide name
    West -----/---[Main 950m]---\----- East
    `
  expected = `
    Route 1: West to Main, 900 m train
      set 1 straight
      run east: T1, Main

               .................
    West -----/---[Main 950m]---\..... East
              1                 2

    `
  with_sketch(sketch, () => {
    expect run_command("routes sketch West:Main -t 900 --draw")
      == CommandResult { stdout: expected }
  })
}

test "a reader that goes away ends the command with 141" with scenarios {
  with_colliery(() => {
    process = start_command("tracks sketch")
    process.close_output()
    expect process.wait_for_exit(1m) == 141
  })
}

test "a train leaves a track before the other comes into it" with scenarios {
  expected = """
    Step 1: train 2 (1200 m), Bin to Port
      set 3 straight, 4 right
      run east: Bin, T3, Neck
      reverse on Neck (1200 m)
      set 4 straight, 2 straight, 1 straight
      run west: Neck, T2, Main, T1

    Step 2: train 1 (1200 m), Inland to Bin
      set 4 right, 3 straight
      run west: Neck, T3, Bin

    Conflicts
      steps 1 and 2 share Bin, T3, Neck

    """
  with_colliery(() => {
    expect run_command("meet sketch Inland:Bin Bin:Port --train 1200")
      == CommandResult { stdout: expected }
  })
}

test "trains that keep apart go in order, and their steps don't conflict" with scenarios {
  expected = """
    Step 1: train 1 (800 m), UpWest to UpEast
      set 1 straight, 4 straight
      run east: A, T1, B

    Step 2: train 2 (700 m), D to C
      set 5 straight, 2 straight
      run west: D, T4, C

    No steps conflict.

    """
  with_sketch(scissors.utf8_lossy(), () => {
    expect run_command("meet sketch UpWest:UpEast D:C -t 800 -t 700")
      == CommandResult { stdout: expected }
  })
}

test "of two trains that come in by one end, train 2 can't go first" with scenarios {
  with_sketch("Port --[Flat 900m]-- Inland", () => {
    expect run_command("meet sketch Port:Inland Port:Flat -t 900").exit_code == 0
    expect run_command("meet sketch Port:Flat Port:Inland -t 900")
      == CommandResult { exit_code: 1, stdout: "There is no plan with at most one wait.\n" }
  })
}

test "with no plan, each trip that has no route even alone is explained" with scenarios {
  expected = """
    There is no plan with at most one wait.

    Route 1: Port to Bin, 1201 m train
      no route
      the longest train that can make this trip is 1200 m

    Route 2: Port to Empties, 1201 m train
      no route
      Empties only holds 1100 m
      the longest train that can make this trip is 1100 m

    """
  with_colliery(() => {
    expect run_command("meet sketch Port:Bin Port:Empties -t 1201")
      == CommandResult { exit_code: 1, stdout: expected }
  })
}

test "a meeting that makes no sense is refused" with scenarios {
  with_colliery(() => {
    expect run_command("meet sketch -t 9 {each("", "Port:Bin", "Port:Bin Bin:Port Loop:Main")}")
      == refusal("name two trips, each as FROM:TO")
    expect run_command("meet sketch Port:Bin Inland:Bin --train 600")
      == refusal("both trains stop in Bin")
    expect run_command("meet sketch Bin:Port Bin:Inland -t 600")
      == refusal("both trains start in Bin")
    expect run_command("meet sketch Port:Bin Pit:Port -t 9")
      == refusal(`no track or open end is called "Pit"`)
    expect run_command("meet sketch Port:Bin Loop:Loop -t 9")
      == refusal(`the route "Loop:Loop" ends where it starts`)
    expect run_command("meet sketch Port:Bin Bin:Port -t 9 -t 8 -t 7")
      == refusal("give --train once, or once for each route")
    expect run_command("meet sketch Port:Bin Bin:Port").exit_code == 2
  })
}

test "one train waits in a loop while the other goes by" with scenarios {
  expected = """
    Step 1: train 1 (1400 m), Port to Loop
      set 1 left
      run east: T1, Loop
      wait on Loop (1500 m)

    Step 2: train 2 (1700 m), Inland to Port
      set 4 straight, 2 straight, 1 straight
      run west: Neck, T2, Main, T1

    Step 3: train 1 (1400 m), Loop to Inland
      set 2 right, 4 straight
      run east: Loop, T2, Neck

    Conflicts
      steps 1 and 2 share T1
      steps 2 and 3 share Neck, T2

    """
  with_colliery(() => {
    expect run_command("meet sketch Port:Inland Inland:Port --train 1400 --train 1700")
      == CommandResult { stdout: expected }
  })
}

test "trains swap sidings, with a wait and a reversal in every step" with scenarios {
  expected = """
    Step 1: train 1 (1000 m), Bin to Loop
      set 3 straight, 4 right
      run east: Bin, T3, Neck
      reverse on Neck (1200 m)
      set 4 straight, 2 right
      run west: Neck, T2, Loop
      wait on Loop (1500 m)

    Step 2: train 2 (1000 m), Empties to Bin
      set 3 left, 4 right
      run east: Empties, T3, Neck
      reverse on T3 + Neck (1200 m)
      set 4 right, 3 straight
      run west: Neck, T3, Bin

    Step 3: train 1 (1000 m), Loop to Empties
      set 2 right, 4 straight
      run east: Loop, T2, Neck
      reverse on Neck (1200 m)
      set 4 right, 3 left
      run west: Neck, T3, Empties

    Conflicts
      steps 1 and 2 share Bin, T3, Neck
      steps 2 and 3 share Empties, T3, Neck

    """
  with_colliery(() => {
    expect run_command("meet sketch Bin:Empties Empties:Bin --train 1000")
      == CommandResult { stdout: expected }
  })
}

test "a train backs into a spur, if the other is too long to" with scenarios {
  sketch = `
                           /--[Spur 800m]--
                          /
    Port --[Flat 900m]---/---[Line 1000m]--- Inland
    `
  expected = """
    Step 1: train 2 (800 m), Inland to Spur
      set 1 straight
      run west: Line, Flat
      reverse on Flat (900 m)
      set 1 left
      run east: Flat, Spur
      wait on Spur (800 m)

    Step 2: train 1 (801 m), Port to Inland
      set 1 straight
      run east: Flat, Line

    Step 3: train 2 (800 m), Spur to Port
      set 1 left
      run west: Spur, Flat

    Conflicts
      steps 1 and 2 share Line, Flat
      steps 2 and 3 share Flat

    """
  with_sketch(sketch, () => {
    expect run_command("meet sketch Port:Inland Inland:Port --train 801 --train 800")
      == CommandResult { stdout: expected }
  })
}

test "--at picks the waiting place, which may be several tracks" with scenarios {
  sketch = `
                                                      /--[Cripple 60m]--
                                                     /
              /--[Ash 1500m]--\        /--[La 700m]-----[Lb 900m]--\
             /                 \      /                             \
    Port ---/-------------------\----/-------------------------------\--- Mine
    `
  expected = """
    Step 1: train 1 (1500 m), Mine to Lb + La
      set 5 right, 4 straight
      run west: T5, Lb, La
      wait on Lb + La (1600 m)

    Step 2: train 2 (1500 m), Port to Mine
      set 1 straight, 2 straight, 3 straight, 5 straight
      run east: T1, T2, T3, T4, T5

    Step 3: train 1 (1500 m), Lb + La to Port
      set 4 straight, 3 left, 2 straight, 1 straight
      run west: Lb, La, T3, T2, T1

    Conflicts
      steps 1 and 2 share T5
      steps 2 and 3 share T1, T2, T3

    """
  with_sketch(sketch, () => {
    expect run_command("meet sketch Mine:Port Port:Mine --train 1500 --at La")
      == CommandResult { stdout: expected }
  })
}

test "there's no plan if every place that's long enough blocks the line" with scenarios {
  sketch = `
              /--[A 500m]--\
             /              \
    Port ---/---[C 500m]-----\-----[D 500m]---/--- Mine
                              \              /
                               \--[B 500m]--/
    `
  expected = """
    There is no plan with at most one wait.

    """
  with_sketch(sketch, () => {
    expect run_command("meet sketch Port:Mine Mine:Port --train 900")
      == CommandResult { exit_code: 1, stdout: expected }
  })
}

test "with --at and no plan, it names the track" with scenarios {
  expected = """
    There is no plan with a wait on Loop.

    Route 2: Port to Empties, 1200 m train
      no route
      Empties only holds 1100 m
      the longest train that can make this trip is 1100 m

    """
  with_colliery(() => {
    expect run_command("meet sketch Inland:Port Port:Empties --train 1200 --at Loop")
      == CommandResult { exit_code: 1, stdout: expected }
  })
}

test "a train that goes back has no reverse line, and its place keeps its name" with scenarios {
  sketch = `
                                    /-- Quarry
                       /--[A 500m]-/--[B 500m]--
                      /
    Port --[N 900m]--/-------------- Mine
    `
  expected = """
    Step 1: train 1 (900 m), Port to A + B
      set 1 left, 2 straight
      run east: N, A, B
      wait on A + B (1000 m)

    Step 2: train 2 (900 m), Mine to Port
      set 1 straight
      run west: T1, N

    Step 3: train 1 (900 m), A + B to Mine
      set 2 straight, 1 left
      run west: B, A, N
      reverse on N (900 m)
      set 1 straight
      run east: N, T1

    Conflicts
      steps 1 and 2 share N
      steps 2 and 3 share T1, N

    """
  with_sketch(sketch, () => {
    expect run_command("meet sketch Port:Mine Mine:Port -t 900")
      == CommandResult { stdout: expected }
  })
}

test "--draw shows each step after its directions" with scenarios {
  sketch = `
               /--[Loop 900m]--\
    West -----/---[Main 800m]---\----- East
    `
  expected = `
    Step 1: train 1 (900 m), West to Loop
      set 1 left
      run east: T1, Loop
      wait on Loop (900 m)

               /--[Loop 900m]--\
    West -----/.................\..... East
              1                 2

    Step 2: train 2 (900 m), West to East
      set 1 straight, 2 straight
      run east: T1, Main, T2

               .................
    West -----/---[Main 800m]---\----- East
              1                 2

    Step 3: train 1 (900 m), Loop to East
      set 2 right
      run east: Loop, T2

               /--[Loop 900m]--\
    West ...../.................\----- East
              1                 2

    Conflicts
      steps 1 and 2 share T1
      steps 2 and 3 share T2

    `
  with_sketch(sketch, () => {
    expect run_command("meet sketch West:East West:East -t 900 --at Loop --draw")
      == CommandResult { stdout: expected }
  })
}

test "--at has to be a track where no trip starts or stops" with scenarios {
  with_colliery(() => {
    command = "meet sketch Bin:Main Loop:Empties -t 900 --at"
    unknown = each("Pit", "Port")
    expect run_command("{command} {unknown}") == refusal("no track is called \"{unknown}\"")
    taken = each("Bin", "Main", "Loop", "Empties")
    expect run_command("{command} {taken}")
      == refusal("--at can't be {taken}, where a trip starts or stops")
  })
}

test "a second --at doesn't replace the first" with scenarios {
  with_colliery(() => {
    twice = each("--at Loop --at Main", "--at Nowhere --at Main", "--at Loop --at Loop")
    outcome = run_command("meet sketch Port:Inland Inland:Port --train 1400 {twice}")
    expect outcome.exit_code == 2 and outcome.stdout == "" and outcome.stderr.contains("--at")
  })
}

test "a flag may be given twice, since that loses nothing" with scenarios {
  with_colliery(() => {
    flag = each("--brief", "--draw")
    once = "{each("meet", "routes")} sketch Port:Inland Inland:Port --train 1400 {flag}"
    expect run_command("{once} {flag}") == CommandResult { stdout: run_command(once).stdout }
  })
}

test "--brief drops a set line that has nothing left in it" with scenarios {
  expected = """
    Route 1: Port to Inland, 1700 m train
      run east: T1, Main, T2, Neck

    """
  with_colliery(() => {
    expect run_command("routes sketch Port:Inland --train 1700 --brief")
      == CommandResult { stdout: expected }
  })
}

test "--brief lists a switch that's thrown after a reversal" with scenarios {
  expected = """
    Route 1: Port to Bin, 1200 m train
      run east: T1, Main, T2, Neck
      reverse on Neck (1200 m)
      set 4 right
      run west: Neck, T3, Bin

    """
  with_colliery(() => {
    expect run_command("routes sketch Port:Bin --train 1200 --brief")
      == CommandResult { stdout: expected }
  })
}

test "--brief keeps a straight that puts a switch back, and takes each route on its own"
    with scenarios {
  expected = """
    Route 1: Bin to Loop, 1200 m train
      set 4 right
      run east: Bin, T3, Neck
      reverse on Neck (1200 m)
      set 4 straight, 2 right
      run west: Neck, T2, Loop
      afterward set 2 straight

    Route 2: Inland to Main, 1200 m train
      run west: Neck, T2, Main

    Conflicts
      routes 1 and 2 share Neck, T2

    """
  with_colliery(() => {
    expect run_command("routes sketch Bin:Loop Inland:Main --train 1200 --brief")
      == CommandResult { stdout: expected }
  })
}

test "--brief leaves the conflicts, a missing route and the exit code as they are" with scenarios {
  expected = """
    Route 1: Inland to Loop, 1200 m train
      set 2 right
      run west: Neck, T2, Loop
      afterward set 2 straight

    Route 2: Port to Empties, 1200 m train
      no route
      Empties only holds 1100 m
      the longest train that can make this trip is 1100 m

    Route 3: Inland to Empties, 1100 m train
      set 4 right, 3 left
      run west: Neck, T3, Empties
      afterward set 3 straight, 4 straight

    Conflicts
      routes 1 and 3 share Neck

    """
  requests = "Inland:Loop Port:Empties Inland:Empties --train 1200 --train 1200 --train 1100"
  with_colliery(() => {
    expect run_command("routes sketch {requests} --brief")
      == CommandResult { exit_code: 1, stdout: expected }
  })
}

const fork = `
             /--[Spur 400m]--
            /
           /               /--[North 900m]--
          /               /
  Port --/--[A 500m]------
                          \
                           \--[South 900m]--
  `

test "--brief lists a switch with no straight branch, and leaves the picture as it is"
    with scenarios {
  expected = `
    Route 1: Port to South, 900 m train
      set 2 right
      run east: T1, A, South

               ................
              .
             .               .................
            .               .
    Port --/--[A 500m]------
                            \
                             \--[South 900m]--
           1               2

    `
  with_sketch(fork, () => {
    expect run_command("routes sketch Port:South --train 900 --draw --brief")
      == CommandResult { stdout: expected }
  })
}

test "--brief has a switch put back, so that the next train doesn't follow into the loop"
    with scenarios {
  expected = """
    Route 1: Port to Loop, 1200 m train
      set 1 left
      run east: T1, Loop
      afterward set 1 straight

    Route 2: Port to Main, 1200 m train
      run east: T1, Main

    Conflicts
      routes 1 and 2 share T1

    """
  with_colliery(() => {
    expect run_command("routes sketch Port:Loop Port:Main --train 1200 --brief")
      == CommandResult { stdout: expected }
  })
}

test "--brief puts back just the switches that a route leaves thrown, even after the last route"
    with scenarios {
  expected = """
    Route 1: Bin to Loop, 1200 m train
      set 4 right
      run east: Bin, T3, Neck
      reverse on Neck (1200 m)
      set 4 straight, 2 right
      run west: Neck, T2, Loop
      afterward set 2 straight

    Route 2: Port to Bin, 1200 m train
      run east: T1, Main, T2, Neck
      reverse on Neck (1200 m)
      set 4 right
      run west: Neck, T3, Bin
      afterward set 4 straight

    Conflicts
      routes 1 and 2 share Bin, T3, Neck, T2

    """
  with_colliery(() => {
    expect run_command("routes sketch Bin:Loop Port:Bin --train 1200 --brief")
      == CommandResult { stdout: expected }
  })
}

test "--brief doesn't put back a switch with no straight branch, and draws a route afterward"
    with scenarios {
  expected = """
    Route 1: Port to South, 400 m train
      set 2 right
      run east: T1, A, South

    Route 2: Port to Spur, 400 m train
      set 1 left
      run east: T1, Spur
      afterward set 1 straight

    Conflicts
      routes 1 and 2 share T1

    """
  with_sketch(fork, () => {
    command = "routes sketch Port:South Port:Spur --train 400 --brief"
    expect run_command(command) == CommandResult { stdout: expected }
    expect run_command("{command} --draw").stdout.contains("Spur\n  afterward set 1 straight\n\n ")
  })
}

test "tracks and loops refuse --brief" with scenarios {
  with_colliery(() => {
    outcome = run_command("{each("tracks sketch", "loops sketch --train 1400")} --brief")
    expect outcome.exit_code == 2 and outcome.stdout == "" and outcome.stderr.contains("--brief")
  })
}

test "--brief shortens both steps of a plan with no wait" with scenarios {
  expected = """
    Step 1: train 1 (1400 m), Port to Loop
      set 1 left
      run east: T1, Loop

    Step 2: train 2 (1700 m), Inland to Main
      run west: Neck, T2, Main

    No steps conflict.

    """
  with_colliery(() => {
    expect run_command("meet sketch Port:Loop Inland:Main --train 1400 --train 1700 --brief")
      == CommandResult { stdout: expected }
  })
}

test "--brief lists no straight for a switch that's only thrown in a later step" with scenarios {
  expected = """
    Step 1: train 1 (1700 m), Port to Main
      run east: T1, Main
      wait on Main (1800 m)

    Step 2: train 2 (1400 m), Port to Loop
      set 1 left
      run east: T1, Loop

    Step 3: train 1 (1700 m), Main to Inland
      run east: Main, T2, Neck

    Conflicts
      steps 1 and 2 share T1

    """
  with_colliery(() => {
    expect run_command("meet sketch Port:Inland Port:Loop -t 1700 -t 1400 --at Main --brief")
      == CommandResult { stdout: expected }
  })
}

// Without "set 1 straight", train 2 would run through a switch that's still set for the loop.
test "--brief puts back a switch that was thrown for the other train" with scenarios {
  expected = """
    Step 1: train 1 (1400 m), Port to Loop
      set 1 left
      run east: T1, Loop
      wait on Loop (1500 m)

    Step 2: train 2 (1700 m), Inland to Port
      set 1 straight
      run west: Neck, T2, Main, T1

    Step 3: train 1 (1400 m), Loop to Inland
      set 2 right
      run east: Loop, T2, Neck

    Conflicts
      steps 1 and 2 share T1
      steps 2 and 3 share Neck, T2

    """
  with_colliery(() => {
    expect run_command("meet sketch Port:Inland Inland:Port --train 1400 --train 1700 --brief")
      == CommandResult { stdout: expected }
  })
}

test "--brief repeats a left or a right, and puts a switch back as often as it has to"
    with scenarios {
  expected = """
    Step 1: train 1 (1000 m), Bin to Loop
      set 4 right
      run east: Bin, T3, Neck
      reverse on Neck (1200 m)
      set 4 straight, 2 right
      run west: Neck, T2, Loop
      wait on Loop (1500 m)

    Step 2: train 2 (1000 m), Empties to Bin
      set 3 left, 4 right
      run east: Empties, T3, Neck
      reverse on T3 + Neck (1200 m)
      set 4 right, 3 straight
      run west: Neck, T3, Bin

    Step 3: train 1 (1000 m), Loop to Empties
      set 2 right, 4 straight
      run east: Loop, T2, Neck
      reverse on Neck (1200 m)
      set 4 right, 3 left
      run west: Neck, T3, Empties

    Conflicts
      steps 1 and 2 share Bin, T3, Neck
      steps 2 and 3 share Empties, T3, Neck

    """
  with_colliery(() => {
    expect run_command("meet sketch Bin:Empties Empties:Bin --train 1000 --brief")
      == CommandResult { stdout: expected }
  })
}
