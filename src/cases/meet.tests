// What `meet` prints, and the requests that it refuses.
import server/scenarios { CommandResult, run_command }
import ../main { refusal, with_colliery, with_scissors, with_sketch }

test "a train leaves a track before the other comes into it" with scenarios {
  expected = """
    Step 1: train 2 (1200 m), Bin to Port
      set 3 straight, 4 right
      run east: Bin, T3, Neck
      reverse on Neck (1200 m)
      set 4 straight, 2 straight, 1 straight
      run west: Neck, T2, Main, T1

    Step 2: train 1 (1200 m), Inland to Bin
      set 4 right, 3 straight
      run west: Neck, T3, Bin

    Conflicts
      steps 1 and 2 share Bin, T3, Neck

    """
  with_colliery(() => {
    expect run_command("meet sketch Inland:Bin Bin:Port --train 1200")
      == CommandResult { stdout: expected }
  })
}

test "trains that keep apart go in order, and their steps don't conflict" with scenarios {
  expected = """
    Step 1: train 1 (800 m), UpWest to UpEast
      set 1 straight, 4 straight
      run east: A, T1, B

    Step 2: train 2 (700 m), D to C
      set 5 straight, 2 straight
      run west: D, T4, C

    No steps conflict.

    """
  with_scissors(() => {
    expect run_command("meet sketch UpWest:UpEast D:C -t 800 -t 700")
      == CommandResult { stdout: expected }
  })
}

test "of two trains that come in by one end, train 2 can't go first" with scenarios {
  with_sketch("Port --[Flat 900m]-- Inland", () => {
    expect run_command("meet sketch Port:Inland Port:Flat -t 900").exit_code == 0
    expect run_command("meet sketch Port:Flat Port:Inland -t 900")
      == CommandResult { exit_code: 1, stdout: "There is no plan with at most one wait.\n" }
  })
}

test "with no plan, each trip that has no route even alone is explained" with scenarios {
  expected = """
    There is no plan with at most one wait.

    Route 1: Port to Bin, 1201 m train
      no route
      the longest train that can make this trip is 1200 m

    Route 2: Port to Empties, 1201 m train
      no route
      Empties only holds 1100 m
      the longest train that can make this trip is 1100 m

    """
  with_colliery(() => {
    expect run_command("meet sketch Port:Bin Port:Empties -t 1201")
      == CommandResult { exit_code: 1, stdout: expected }
  })
}

test "a meeting that makes no sense is refused" with scenarios {
  with_colliery(() => {
    expect run_command("meet sketch -t 9 {each("", "Port:Bin", "Port:Bin Bin:Port Loop:Main")}")
      == refusal("name two trips, each as FROM:TO")
    expect run_command("meet sketch Port:Bin Inland:Bin --train 600")
      == refusal("both trains stop in Bin")
    expect run_command("meet sketch Bin:Port Bin:Inland -t 600")
      == refusal("both trains start in Bin")
    expect run_command("meet sketch Port:Bin Pit:Port -t 9")
      == refusal(`no track or open end is called "Pit"`)
    expect run_command("meet sketch Port:Bin Loop:Loop -t 9")
      == refusal(`the route "Loop:Loop" ends where it starts`)
    expect run_command("meet sketch Port:Bin Bin:Port -t 9 -t 8 -t 7")
      == refusal("give --train once, or once for each route")
    expect run_command("meet sketch Port:Bin Bin:Port").exit_code == 2
  })
}

test "one train waits in a loop while the other goes by" with scenarios {
  expected = """
    Step 1: train 1 (1400 m), Port to Loop
      set 1 left
      run east: T1, Loop
      wait on Loop (1500 m)

    Step 2: train 2 (1700 m), Inland to Port
      set 4 straight, 2 straight, 1 straight
      run west: Neck, T2, Main, T1

    Step 3: train 1 (1400 m), Loop to Inland
      set 2 right, 4 straight
      run east: Loop, T2, Neck

    Conflicts
      steps 1 and 2 share T1
      steps 2 and 3 share Neck, T2

    """
  with_colliery(() => {
    expect run_command("meet sketch Port:Inland Inland:Port --train 1400 --train 1700")
      == CommandResult { stdout: expected }
  })
}

test "trains swap sidings, with a wait and a reversal in every step" with scenarios {
  expected = """
    Step 1: train 1 (1000 m), Bin to Loop
      set 3 straight, 4 right
      run east: Bin, T3, Neck
      reverse on Neck (1200 m)
      set 4 straight, 2 right
      run west: Neck, T2, Loop
      wait on Loop (1500 m)

    Step 2: train 2 (1000 m), Empties to Bin
      set 3 left, 4 right
      run east: Empties, T3, Neck
      reverse on T3 + Neck (1200 m)
      set 4 right, 3 straight
      run west: Neck, T3, Bin

    Step 3: train 1 (1000 m), Loop to Empties
      set 2 right, 4 straight
      run east: Loop, T2, Neck
      reverse on Neck (1200 m)
      set 4 right, 3 left
      run west: Neck, T3, Empties

    Conflicts
      steps 1 and 2 share Bin, T3, Neck
      steps 2 and 3 share Empties, T3, Neck

    """
  with_colliery(() => {
    expect run_command("meet sketch Bin:Empties Empties:Bin --train 1000")
      == CommandResult { stdout: expected }
  })
}

test "a train backs into a spur, if the other is too long to" with scenarios {
  sketch = `
                           /--[Spur 800m]--
                          /
    Port --[Flat 900m]---/---[Line 1000m]--- Inland
    `
  expected = """
    Step 1: train 2 (800 m), Inland to Spur
      set 1 straight
      run west: Line, Flat
      reverse on Flat (900 m)
      set 1 left
      run east: Flat, Spur
      wait on Spur (800 m)

    Step 2: train 1 (801 m), Port to Inland
      set 1 straight
      run east: Flat, Line

    Step 3: train 2 (800 m), Spur to Port
      set 1 left
      run west: Spur, Flat

    Conflicts
      steps 1 and 2 share Line, Flat
      steps 2 and 3 share Flat

    """
  with_sketch(sketch, () => {
    expect run_command("meet sketch Port:Inland Inland:Port --train 801 --train 800")
      == CommandResult { stdout: expected }
  })
}

test "--at picks the waiting place, which may be several tracks" with scenarios {
  sketch = `
                                                      /--[Cripple 60m]--
                                                     /
              /--[Ash 1500m]--\        /--[La 700m]-----[Lb 900m]--\
             /                 \      /                             \
    Port ---/-------------------\----/-------------------------------\--- Mine
    `
  expected = """
    Step 1: train 1 (1500 m), Mine to Lb + La
      set 5 right, 4 straight
      run west: T5, Lb, La
      wait on Lb + La (1600 m)

    Step 2: train 2 (1500 m), Port to Mine
      set 1 straight, 2 straight, 3 straight, 5 straight
      run east: T1, T2, T3, T4, T5

    Step 3: train 1 (1500 m), Lb + La to Port
      set 4 straight, 3 left, 2 straight, 1 straight
      run west: Lb, La, T3, T2, T1

    Conflicts
      steps 1 and 2 share T5
      steps 2 and 3 share T1, T2, T3

    """
  with_sketch(sketch, () => {
    expect run_command("meet sketch Mine:Port Port:Mine --train 1500 --at La")
      == CommandResult { stdout: expected }
  })
}

test "there's no plan if every place that's long enough blocks the line" with scenarios {
  sketch = `
              /--[A 500m]--\
             /              \
    Port ---/---[C 500m]-----\-----[D 500m]---/--- Mine
                              \              /
                               \--[B 500m]--/
    `
  expected = """
    There is no plan with at most one wait.

    """
  with_sketch(sketch, () => {
    expect run_command("meet sketch Port:Mine Mine:Port --train 900")
      == CommandResult { exit_code: 1, stdout: expected }
  })
}

test "with --at and no plan, it names the track" with scenarios {
  expected = """
    There is no plan with a wait on Loop.

    Route 2: Port to Empties, 1200 m train
      no route
      Empties only holds 1100 m
      the longest train that can make this trip is 1100 m

    """
  with_colliery(() => {
    expect run_command("meet sketch Inland:Port Port:Empties --train 1200 --at Loop")
      == CommandResult { exit_code: 1, stdout: expected }
  })
}

test "a train that goes back has no reverse line, and its place keeps its name" with scenarios {
  sketch = `
                                    /-- Quarry
                       /--[A 500m]-/--[B 500m]--
                      /
    Port --[N 900m]--/-------------- Mine
    `
  expected = """
    Step 1: train 1 (900 m), Port to A + B
      set 1 left, 2 straight
      run east: N, A, B
      wait on A + B (1000 m)

    Step 2: train 2 (900 m), Mine to Port
      set 1 straight
      run west: T1, N

    Step 3: train 1 (900 m), A + B to Mine
      set 2 straight, 1 left
      run west: B, A, N
      reverse on N (900 m)
      set 1 straight
      run east: N, T1

    Conflicts
      steps 1 and 2 share N
      steps 2 and 3 share T1, N

    """
  with_sketch(sketch, () => {
    expect run_command("meet sketch Port:Mine Mine:Port -t 900")
      == CommandResult { stdout: expected }
  })
}

test "--draw shows each step after its directions" with scenarios {
  sketch = `
               /--[Loop 900m]--\
    West -----/---[Main 800m]---\----- East
    `
  expected = `
    Step 1: train 1 (900 m), West to Loop
      set 1 left
      run east: T1, Loop
      wait on Loop (900 m)

               /--[Loop 900m]--\
    West -----/.................\..... East
              1                 2

    Step 2: train 2 (900 m), West to East
      set 1 straight, 2 straight
      run east: T1, Main, T2

               .................
    West -----/---[Main 800m]---\----- East
              1                 2

    Step 3: train 1 (900 m), Loop to East
      set 2 right
      run east: Loop, T2

               /--[Loop 900m]--\
    West ...../.................\----- East
              1                 2

    Conflicts
      steps 1 and 2 share T1
      steps 2 and 3 share T2

    `
  with_sketch(sketch, () => {
    expect run_command("meet sketch West:East West:East -t 900 --at Loop --draw")
      == CommandResult { stdout: expected }
  })
}

test "--at has to be a track where no trip starts or stops" with scenarios {
  with_colliery(() => {
    command = "meet sketch Bin:Main Loop:Empties -t 900 --at"
    unknown = each("Pit", "Port")
    expect run_command("{command} {unknown}") == refusal("no track is called \"{unknown}\"")
    taken = each("Bin", "Main", "Loop", "Empties")
    expect run_command("{command} {taken}")
      == refusal("--at can't be {taken}, where a trip starts or stops")
  })
}

test "a second --at doesn't replace the first" with scenarios {
  with_colliery(() => {
    twice = each("--at Loop --at Main", "--at Nowhere --at Main", "--at Loop --at Loop")
    outcome = run_command("meet sketch Port:Inland Inland:Port --train 1400 {twice}")
    expect outcome.exit_code == 2 and outcome.stdout == "" and outcome.stderr.contains("--at")
  })
}

test "a train waits in the one road that holds it, in a yard that's too wide to sweep"
    with scenarios {
  sketch = `
    West --\-[R1 820m]-\
            \-[R2 830m]-\
             \-[R3 840m]-\
              \-[R4 850m]-\
               \-[R5 860m]-\
                \-[R6 870m]-\
                 \-[R7 880m]-\
                  \-[R8 890m]-\
                   \-[R9 900m]-\-- East
    `
  expected = """
    Step 1: train 2 (900 m), East to R9
      set 16 straight
      run west: T16, R9
      wait on R9 (900 m)

    Step 2: train 1 (1000 m), West to East
      set 1 straight, 9 straight, 10 straight, 11 straight, 12 straight, 13 straight, 14 straight, 15 straight, 16 right
      run east: T1, R1, T9, T10, T11, T12, T13, T14, T15, T16

    Step 3: train 2 (900 m), R9 to West
      set 8 straight, 7 straight, 6 straight, 5 straight, 4 straight, 3 straight, 2 straight, 1 right
      run west: R9, T8, T7, T6, T5, T4, T3, T2, T1

    Conflicts
      steps 1 and 2 share T16
      steps 2 and 3 share T1

    """
  with_sketch(sketch, () => {
    expect run_command("meet sketch West:East East:West --train 1000 --train 900")
      == CommandResult { stdout: expected }
  })
}

test "a train shunts to and fro to get clear of a switch in its waiting place" with scenarios {
  sketch = `
    --[West 900m]--\                  /-- Out     /--[East 300m]--
    In ---[A 300m]--\--[B 300m]------/--[C 400m]--------

    Far --- Away
    `
  expected = """
    Step 1: train 1 (1000 m), In to A + B + C
      set 1 straight, 2 straight
      run east: A, B, C
      wait on A + B + C (1000 m)

    Step 2: train 2 (50 m), Far to Away
      run east: T1

    Step 3: train 1 (1000 m), A + B + C to Out
      set 1 straight, 2 straight, 3 left
      run east: A, B, C, East
      reverse on B + C + East (1000 m)
      set 3 left, 2 straight, 1 right
      run west: East, C, B, West
      reverse on B + West (1200 m)
      set 1 right, 2 left
      run east: West, B, T2

    No steps conflict.

    """
  with_sketch(sketch, () => {
    expect run_command("meet sketch In:Out Far:Away --train 1000 --train 50 --at C")
      == CommandResult { stdout: expected }
  })
}
