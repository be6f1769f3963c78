// What `loops` prints.
import server/scenarios { CommandResult, run_command }
import ../main { refusal, with_colliery, with_sketch }

test "loops says how two trains can pass" with scenarios {
  with_colliery(() => {
    expect run_command("loops sketch -t 1500 -t 1800") == CommandResult {
      stdout: """
        Between switches 1 and 2
          long road: Main (1800 m)
          short road: Loop (1500 m)
          can pass: both can wait, with the 1800 m train on the long road

        Trains of 1800 m and 1500 m can pass at 1 of 1 loop.

        """,
    }

    expect run_command("loops sketch -t 1600").stdout
      .contains("the first to arrive waits on the long road")
    expect run_command("loops sketch -t 2000 -t 1700").stdout
      .contains("only if the 1700 m train waits on the long road")

    too_long = run_command("loops sketch -t 1801")
    expect too_long.exit_code == 1 and too_long.stdout.contains("too short")
    expect run_command("loops sketch -t 1 -t 2 -t 3") == refusal("give --train once or twice")
    expect run_command("loops - -t 9", input: "---")
      == CommandResult { exit_code: 1, stdout: "There are no loops.\n" }
  })
}

test "a run-round at the buffers isn't a passing place" with scenarios {
  sketch = `
              /--[Round 900m]--\
             /                  \
    Port ---/---[Main 1000m]-----\--[Neck 50m]--
    `
  expected = """
    Between switches 1 and 2
      long road: Main (1000 m)
      short road: Round (900 m)
      dead end: the 900 m train has only 50 m beyond switch 2, and no open end

    Trains of 900 m and 900 m can pass at 0 of 1 loop.

    """
  with_sketch(sketch, () => {
    expect run_command("loops sketch --train 900")
      == CommandResult { exit_code: 1, stdout: expected }
  })
}

test "the room beyond a loop is that of its best way, and has to hold the longer train"
    with scenarios {
  sketch = `
              /--[Round 950m]--\                     /--[Bin 400m]--
             /                  \                   /
    Port ---/---[Main 1000m]-----\---[Neck 500m]---/---[Spur 300m]--
    `
  fits = """
    Between switches 1 and 2
      long road: Main (1000 m)
      short road: Round (950 m)
      can pass: both can wait, with the 900 m train on the long road

    Trains of 900 m and 900 m can pass at 1 of 1 loop.

    """
  too_long = """
    Between switches 1 and 2
      long road: Main (1000 m)
      short road: Round (950 m)
      dead end: the 901 m train has only 900 m beyond switch 2, and no open end

    Trains of 901 m and 600 m can pass at 0 of 1 loop.

    """
  with_sketch(sketch, () => {
    expect run_command("loops sketch --train 900") == CommandResult { stdout: fits }
    expect run_command("loops sketch --train 600 --train 901")
      == CommandResult { exit_code: 1, stdout: too_long }
  })
}

test "an open end is no help if the train would have to turn at a crossing, or reverse"
    with scenarios {
  crossing = `
                                         West ---\
              /--[Round 900m]--\                  \
             /                  \                  \
    Port ---/---[Main 1000m]-----\---[Neck 200m]----\---[Stub 100m]--
                                                     \
                                                      \--- East
    `
  trailing = `
              /--[Round 900m]--\      Mine ---\
             /                  \              \
    Port ---/---[Main 1000m]-----\--[Neck 200m]-\---[Stub 100m]--
    `
  expected = """
    Between switches 1 and 2
      long road: Main (1000 m)
      short road: Round (900 m)
      dead end: the 900 m train has only 300 m beyond switch 2, and no open end

    Trains of 900 m and 900 m can pass at 0 of 1 loop.

    """
  with_sketch(each(crossing, trailing), () => {
    expect run_command("loops sketch --train 900")
      == CommandResult { exit_code: 1, stdout: expected }
  })
}

test "a loop on a line with no named ends has two dead ends, west first" with scenarios {
  sketch = `
         /--[Round 900m]--\
        /                  \
    ---/---[Main 1000m]-----\---
    `
  expected = """
    Between switches 1 and 2
      long road: Main (1000 m)
      short road: Round (900 m)
      dead end: the 900 m train has only 0 m beyond switch 1, and no open end
      dead end: the 900 m train has only 0 m beyond switch 2, and no open end

    Trains of 900 m and 900 m can pass at 0 of 1 loop.

    """
  with_sketch(sketch, () => {
    expect run_command("loops sketch --train 900")
      == CommandResult { exit_code: 1, stdout: expected }
  })
}

test "a way beyond may run through other loops, and one that's too short says only that"
    with scenarios {
  sketch = `
              /--[Loop 1000m]--\                    /--[Round 900m]--\        /--[Cripple 80m]--\
             /                  \                  /                  \      /                   \
    Port ---/---[Main 1100m]-----\--[Line 2000m]--/---[Bin 1000m]------\----/---[Shed 100m]-------\--[Neck 50m]--
    `
  expected = """
    Between switches 1 and 2
      long road: Main (1100 m)
      short road: Loop (1000 m)
      can pass: both can wait, with the 900 m train on the long road

    Between switches 3 and 4
      long road: Bin (1000 m)
      short road: Round (900 m)
      dead end: the 900 m train has only 150 m beyond switch 4, and no open end

    Between switches 5 and 6
      long road: Shed (100 m)
      short road: Cripple (80 m)
      too short: neither train can wait here

    Trains of 900 m and 900 m can pass at 1 of 3 loops.

    """
  with_sketch(sketch, () => {
    expect run_command("loops sketch --train 900") == CommandResult { stdout: expected }
  })
}

test "only a label's last number is its length" with scenarios {
  sketch = `
              /--[Loop 1km 500m]--\
             /                     \
    Port ---/---[Main 800 + 600m]---\--- Mine
    `
  expected = """
    Between switches 1 and 2
      long road: Main 800 + (600 m)
      short road: Loop 1km (500 m)
      too short: neither train can wait here

    Trains of 900 m and 900 m can pass at 0 of 1 loop.

    """
  with_sketch(sketch, () => {
    expect run_command("loops sketch --train 900")
      == CommandResult { exit_code: 1, stdout: expected }
  })
}
