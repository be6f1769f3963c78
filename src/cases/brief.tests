// What `--brief` does to `routes` and `meet`.
import server/scenarios { CommandResult, run_command }
import ../main { with_colliery, with_sketch }

test "--brief drops a set line that has nothing left in it" with scenarios {
  expected = """
    Route 1: Port to Inland, 1700 m train
      run east: T1, Main, T2, Neck

    """
  with_colliery(() => {
    expect run_command("routes sketch Port:Inland --train 1700 --brief")
      == CommandResult { stdout: expected }
  })
}

test "--brief lists a switch that's thrown after a reversal" with scenarios {
  expected = """
    Route 1: Port to Bin, 1200 m train
      run east: T1, Main, T2, Neck
      reverse on Neck (1200 m)
      set 4 right
      run west: Neck, T3, Bin

    """
  with_colliery(() => {
    expect run_command("routes sketch Port:Bin --train 1200 --brief")
      == CommandResult { stdout: expected }
  })
}

test "--brief keeps a straight that puts a switch back, and takes each route on its own"
    with scenarios {
  expected = """
    Route 1: Bin to Loop, 1200 m train
      set 4 right
      run east: Bin, T3, Neck
      reverse on Neck (1200 m)
      set 4 straight, 2 right
      run west: Neck, T2, Loop
      afterward set 2 straight

    Route 2: Inland to Main, 1200 m train
      run west: Neck, T2, Main

    Conflicts
      routes 1 and 2 share Neck, T2

    """
  with_colliery(() => {
    expect run_command("routes sketch Bin:Loop Inland:Main --train 1200 --brief")
      == CommandResult { stdout: expected }
  })
}

test "--brief leaves the conflicts, a missing route and the exit code as they are" with scenarios {
  expected = """
    Route 1: Inland to Loop, 1200 m train
      set 2 right
      run west: Neck, T2, Loop
      afterward set 2 straight

    Route 2: Port to Empties, 1200 m train
      no route
      Empties only holds 1100 m
      the longest train that can make this trip is 1100 m

    Route 3: Inland to Empties, 1100 m train
      set 4 right, 3 left
      run west: Neck, T3, Empties
      afterward set 3 straight, 4 straight

    Conflicts
      routes 1 and 3 share Neck

    """
  requests = "Inland:Loop Port:Empties Inland:Empties --train 1200 --train 1200 --train 1100"
  with_colliery(() => {
    expect run_command("routes sketch {requests} --brief")
      == CommandResult { exit_code: 1, stdout: expected }
  })
}

const fork = `
             /--[Spur 400m]--
            /
           /               /--[North 900m]--
          /               /
  Port --/--[A 500m]------
                          \
                           \--[South 900m]--
  `

test "--brief lists a switch with no straight branch, and leaves the picture as it is"
    with scenarios {
  expected = `
    Route 1: Port to South, 900 m train
      set 2 right
      run east: T1, A, South

               ................
              .
             .               .................
            .               .
    Port --/--[A 500m]------
                            \
                             \--[South 900m]--
           1               2

    `
  with_sketch(fork, () => {
    expect run_command("routes sketch Port:South --train 900 --draw --brief")
      == CommandResult { stdout: expected }
  })
}

test "--brief has a switch put back, so that the next train doesn't follow into the loop"
    with scenarios {
  expected = """
    Route 1: Port to Loop, 1200 m train
      set 1 left
      run east: T1, Loop
      afterward set 1 straight

    Route 2: Port to Main, 1200 m train
      run east: T1, Main

    Conflicts
      routes 1 and 2 share T1

    """
  with_colliery(() => {
    expect run_command("routes sketch Port:Loop Port:Main --train 1200 --brief")
      == CommandResult { stdout: expected }
  })
}

test "--brief puts back just the switches that a route leaves thrown, even after the last route"
    with scenarios {
  expected = """
    Route 1: Bin to Loop, 1200 m train
      set 4 right
      run east: Bin, T3, Neck
      reverse on Neck (1200 m)
      set 4 straight, 2 right
      run west: Neck, T2, Loop
      afterward set 2 straight

    Route 2: Port to Bin, 1200 m train
      run east: T1, Main, T2, Neck
      reverse on Neck (1200 m)
      set 4 right
      run west: Neck, T3, Bin
      afterward set 4 straight

    Conflicts
      routes 1 and 2 share Bin, T3, Neck, T2

    """
  with_colliery(() => {
    expect run_command("routes sketch Bin:Loop Port:Bin --train 1200 --brief")
      == CommandResult { stdout: expected }
  })
}

test "--brief doesn't put back a switch with no straight branch, and draws a route afterward"
    with scenarios {
  expected = """
    Route 1: Port to South, 400 m train
      set 2 right
      run east: T1, A, South

    Route 2: Port to Spur, 400 m train
      set 1 left
      run east: T1, Spur
      afterward set 1 straight

    Conflicts
      routes 1 and 2 share T1

    """
  with_sketch(fork, () => {
    command = "routes sketch Port:South Port:Spur --train 400 --brief"
    expect run_command(command) == CommandResult { stdout: expected }
    expect run_command("{command} --draw").stdout.contains("Spur\n  afterward set 1 straight\n\n ")
  })
}

test "tracks and loops refuse --brief" with scenarios {
  with_colliery(() => {
    outcome = run_command("{each("tracks sketch", "loops sketch --train 1400")} --brief")
    expect outcome.exit_code == 2 and outcome.stdout == "" and outcome.stderr.contains("--brief")
  })
}

test "--brief shortens both steps of a plan with no wait" with scenarios {
  expected = """
    Step 1: train 1 (1400 m), Port to Loop
      set 1 left
      run east: T1, Loop

    Step 2: train 2 (1700 m), Inland to Main
      run west: Neck, T2, Main

    No steps conflict.

    """
  with_colliery(() => {
    expect run_command("meet sketch Port:Loop Inland:Main --train 1400 --train 1700 --brief")
      == CommandResult { stdout: expected }
  })
}

test "--brief lists no straight for a switch that's only thrown in a later step" with scenarios {
  expected = """
    Step 1: train 1 (1700 m), Port to Main
      run east: T1, Main
      wait on Main (1800 m)

    Step 2: train 2 (1400 m), Port to Loop
      set 1 left
      run east: T1, Loop

    Step 3: train 1 (1700 m), Main to Inland
      run east: Main, T2, Neck

    Conflicts
      steps 1 and 2 share T1

    """
  with_colliery(() => {
    expect run_command("meet sketch Port:Inland Port:Loop -t 1700 -t 1400 --at Main --brief")
      == CommandResult { stdout: expected }
  })
}

// Without "set 1 straight", train 2 would run through a switch that's still set for the loop.
test "--brief puts back a switch that was thrown for the other train" with scenarios {
  expected = """
    Step 1: train 1 (1400 m), Port to Loop
      set 1 left
      run east: T1, Loop
      wait on Loop (1500 m)

    Step 2: train 2 (1700 m), Inland to Port
      set 1 straight
      run west: Neck, T2, Main, T1

    Step 3: train 1 (1400 m), Loop to Inland
      set 2 right
      run east: Loop, T2, Neck

    Conflicts
      steps 1 and 2 share T1
      steps 2 and 3 share Neck, T2

    """
  with_colliery(() => {
    expect run_command("meet sketch Port:Inland Inland:Port --train 1400 --train 1700 --brief")
      == CommandResult { stdout: expected }
  })
}

test "--brief repeats a left or a right, and puts a switch back as often as it has to"
    with scenarios {
  expected = """
    Step 1: train 1 (1000 m), Bin to Loop
      set 4 right
      run east: Bin, T3, Neck
      reverse on Neck (1200 m)
      set 4 straight, 2 right
      run west: Neck, T2, Loop
      wait on Loop (1500 m)

    Step 2: train 2 (1000 m), Empties to Bin
      set 3 left, 4 right
      run east: Empties, T3, Neck
      reverse on T3 + Neck (1200 m)
      set 4 right, 3 straight
      run west: Neck, T3, Bin

    Step 3: train 1 (1000 m), Loop to Empties
      set 2 right, 4 straight
      run east: Loop, T2, Neck
      reverse on Neck (1200 m)
      set 4 right, 3 left
      run west: Neck, T3, Empties

    Conflicts
      steps 1 and 2 share Bin, T3, Neck
      steps 2 and 3 share Empties, T3, Neck

    """
  with_colliery(() => {
    expect run_command("meet sketch Bin:Empties Empties:Bin --train 1000 --brief")
      == CommandResult { stdout: expected }
  })
}
