// What `routes` prints, and the requests that it refuses.
import server/scenarios { CommandResult, run_command }
import ../main { refusal, with_colliery, with_scissors, with_sketch }

test "a route lists its switch settings, tracks and reversals" with scenarios {
  expected = """
    Route 1: Port to Bin, 1200 m train
      set 1 straight, 2 straight, 4 straight
      run east: T1, Main, T2, Neck
      reverse on Neck (1200 m)
      set 4 right, 3 straight
      run west: Neck, T3, Bin

    """
  with_colliery(() => {
    expect run_command("routes sketch Port:Bin --train 1200") == CommandResult { stdout: expected }
  })
}

test "where there's no route, it says what would work" with scenarios {
  expected = """
    Route 1: Port to Bin, 1201 m train
      no route
      the longest train that can make this trip is 1200 m

    Route 2: Loop to T2, 1501 m train
      no route
      Loop only holds 1500 m
      T2 has no usable length
      no train can make this trip

    """
  with_colliery(() => {
    expect run_command("routes sketch Port:Bin Loop:T2 -t 1201 -t 1501")
      == CommandResult { exit_code: 1, stdout: expected }
  })
}

test "a request that makes no sense is refused" with scenarios {
  with_colliery(() => {
    expect run_command("routes sketch -t 9") == refusal("name a route, as FROM:TO")
    expect run_command("routes sketch Port -t 9") == refusal(`write the route "Port" as FROM:TO`)
    expect run_command("routes sketch Port:Pit -t 9")
      == refusal(`no track or open end is called "Pit"`)
    expect run_command("routes sketch Bin:Bin -t 9")
      == refusal(`the route "Bin:Bin" ends where it starts`)
    expect run_command("routes sketch Port:Bin -t 9 -t 8")
      == refusal("give --train once, or once for each route")
    expect run_command("routes sketch Port:Bin {each("", "-t 0", "-t 1000000001")}").exit_code == 2
  })
}

test "a name is the same whether its accent is typed with its letter or after it" with scenarios {
  with_sketch("Port --[Go\u{301}ra 9m]--", () => {
    expect run_command("routes sketch Port:G\u{f3}ra -t 9").exit_code == 0
    expect run_command("tracks -", input: "G\u{f3}ra --[Go\u{301}ra 9m]--").stderr
      .contains("this name is used twice")
  })
}

// Returns the end of the report on some routes, where the conflicts are.
fn conflicts_among(requests: Str) -> Text {
  run_command("routes sketch -t 800 {requests}").stdout.split_text("\n\n").last() else ""
}

test "routes conflict if they share a track, or only a crossing" with scenarios {
  with_scissors(() => {
    expect conflicts_among("UpWest:UpEast DownEast:DownWest") == "No routes conflict.\n"
    expect conflicts_among("A:D C:B") == "Conflicts\n  routes 1 and 2 share crossing 3\n"

    // The second has no route, and keeps its number.
    expect conflicts_among("A:B A:T1 D:A B:A") == """
      Conflicts
        routes 1 and 3 share A
        routes 1 and 4 share A, T1, B
        routes 3 and 4 share A

      """
  })
}

test "one route that can't be made sets the exit code, and the others still conflict"
    with scenarios {
  with_scissors(() => {
    outcome = run_command("routes sketch A:D A:B C:B -t 800 -t 801 -t 800")
    expect outcome.exit_code == 1
    expect outcome.stdout.ends_with("Conflicts\n  routes 1 and 3 share crossing 3\n")
  })
}

test "the track where a train reverses is part of its route" with scenarios {
  with_colliery(() => {
    expect conflicts_among("Bin:Empties Inland:Neck") == "Conflicts\n  routes 1 and 2 share Neck\n"
    expect conflicts_among("Bin:Empties Port:Loop") == "No routes conflict.\n"
  })
}

test "--draw shows the route, and the rest of the track in dots" with scenarios {
  sketch = `
               /--[大同 900m]--\      # a wide name
    West -----/---[Main 950m]---\----- East
    `
  expected = `
    Route 1: West to Main, 900 m train
      set 1 straight
      run east: T1, Main

               .................
    West -----/---[Main 950m]---\..... East
              1                 2

    `
  with_sketch(sketch, () => {
    expect run_command("routes sketch West:Main -t 900 --draw")
      == CommandResult { stdout: expected }
  })
}

test "no train turns at a crossing, and the routes over it conflict" with scenarios {
  sketch = `
    West --[A 600m]--\ /--[B 700m]-- Pit
                      X
    Port --[C 800m]--/ \--[D 900m]--
    `
  expected = """
    Route 1: West to D, 900 m train
      run east: A, D

    Route 2: Pit to Port, 900 m train
      run west: B, C

    Route 3: West to Pit, 900 m train
      no route
      no train can make this trip

    Conflicts
      routes 1 and 2 share crossing 1

    """
  with_sketch(sketch, () => {
    expect run_command("routes sketch West:D Pit:Port West:Pit --train 900")
      == CommandResult { exit_code: 1, stdout: expected }
  })
}

test "a longer train reverses on a roomier branch, until none has the room" with scenarios {
  sketch = `
    --[A 900m]--\               /--[Spur 400m]--
                 \             /
    --[B 900m]----\--[N 300m]-/--[Far 200m]--
    `
  expected = """
    Route 1: A to B, 500 m train
      set 1 right, 2 straight
      run east: A, N, Far
      reverse on N + Far (500 m)
      set 2 straight, 1 straight
      run west: Far, N, B

    Route 2: A to B, 501 m train
      set 1 right, 2 left
      run east: A, N, Spur
      reverse on N + Spur (700 m)
      set 2 left, 1 straight
      run west: Spur, N, B

    Route 3: A to B, 701 m train
      no route
      the longest train that can make this trip is 700 m

    Conflicts
      routes 1 and 2 share A, N, B

    """
  with_sketch(sketch, () => {
    expect run_command("routes sketch A:B A:B A:B --train 500 --train 501 --train 701")
      == CommandResult { exit_code: 1, stdout: expected }
  })
}
