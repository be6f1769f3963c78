// How a sketch is read or refused, and what `tracks` prints.
import unicode
import server/scenarios { CommandResult, run_command }
import ../main { refusal, scissors, with_scissors, with_sketch }

test "a mistake is shown in its line" with scenarios {
  with_sketch("\u{feff}---\n--[Loop--\n", () => {
    expect run_command("tracks sketch")
      == refusal("sketch:2:3: this label has no ]\n--[Loop--\n  ^")
  })
}

test "a label that's cut off by a comment is refused at the #" with scenarios {
  line = "Port ---[Road #2 900m]--- Inland"
  with_sketch("{line}\n", () => {
    expect run_command("tracks sketch")
      == refusal("sketch:1:15: # begins a comment, even inside a label\n{line}\n              ^")
  })
}

// Port to Pit can't be done, since the lines only cross. The name takes six columns.
fn crossing_after(name: [u8]) -> List<u8> {
  concat([
    "                     /--[B 900m]-- Pit\n",
    "Port ------------------------------- Inland\n",
    "SW --[",
    name,
    " 900m]-/\n",
  ])
}

test "a sketch that was saved as GBK isn't read with its columns out of line" with scenarios {
  in_gbk: List<u8> = [0xc3, 0xba, 0xcc, 0xbf, 0xb3, 0xa1]
  with_sketch("", () => {
    expect run_command("routes - Port:Pit -t 900", input: crossing_after("煤炭场")).exit_code == 1
    outcome = run_command("routes - Port:Pit -t 900", input: crossing_after(in_gbk))
    expect outcome.exit_code == 2 and outcome.stdout == ""
    expect outcome.stderr.starts_with("trains: -:3:8: this isn't UTF-8")
  })
}

test "an emoji that screens show at different widths is refused" with scenarios {
  // A worker with a skin tone takes two columns on some screens, and four on others.
  sketch = crossing_after("Gang\u{1f477}\u{1f3fd}")
  with_sketch("", () => {
    outcome = run_command("routes - Port:Pit -t 900", input: sketch)
    expect outcome.exit_code == 2 and outcome.stdout == ""
    expect outcome.stderr.starts_with("trains: -:3:11: screens differ")
  })
}

test "a label with a zero-width space is refused, and doesn't make a second Loop" with scenarios {
  with_sketch("W --[Loop\u{200b} 900m]-- E\n\nA --[Loop 400m]-- B\n", () => {
    outcome = run_command("tracks sketch")
    expect outcome.exit_code == 2 and outcome.stdout == ""
    expect outcome.stderr.starts_with("trains: sketch:1:10: U+200B is invisible")
  })
}

test "a sketch is refused where it stops being UTF-8, in a name or a comment" (noise: List<u8>)
    with scenarios {
  // Every byte is made one that isn't ASCII, so that none of them draws anything.
  bytes = noise.map(byte => byte | 0x80)
  at = bytes.find_invalid_utf8() else return

  // A U+FFFD that's really in the file is refused too, so it may come first.
  sound = bytes[..at].cut_bytes("\u{fffd}").0
  (before, after) = each(("--[A", " 9m]--"), ("--- A", ""), ("--- # ", ""))
  column = unicode.display_width(before + sound.utf8_lossy()) + 1
  with_sketch("", () => {
    outcome = run_command("tracks -", input: concat(["---\n\n", before, bytes, after]))
    expect outcome.exit_code == 2 and outcome.stdout == ""
    expect outcome.stderr.starts_with("trains: -:3:{column}: this isn't UTF-8")
  })
}

test "tracks lists what was recovered, from a file or from standard input" with scenarios {
  expected = `
      UpWest --[A 800m]--\---/--[B 800m]-- UpEast
                          \ /
                           X
                          / \
    DownWest --[C 800m]--/---\--[D 800m]-- DownEast
                         1 3 4
                         2   5

    Track  Usable  West end         East end
    A       800 m  UpWest (open)    switch 1
    C       800 m  DownWest (open)  switch 2
    T1          -  switch 1         switch 4
    T2          -  switch 1         crossing 3
    T3          -  switch 2         crossing 3
    T4          -  switch 2         switch 5
    T5          -  crossing 3       switch 4
    T6          -  crossing 3       switch 5
    B       800 m  switch 4         UpEast (open)
    D       800 m  switch 5         DownEast (open)

    Switch  At    Splits    Toe  Branches
    1       3:22  eastward  A    straight to T1, right to T2
    2       7:22  eastward  C    left to T3, straight to T4
    4       3:26  westward  B    straight to T1, left to T5
    5       7:26  westward  D    straight to T4, right to T6

    Crossing  At    One way   The other
    3         5:24  T2 to T6  T3 to T5

    `
  with_scissors(() => {
    expect run_command("tracks sketch") == CommandResult { stdout: expected }
    expect run_command("tracks -", input: scissors) == CommandResult { stdout: expected }
  })
}

test "a sketch with no track is refused" with scenarios {
  with_sketch("# To do\n", () => {
    expect run_command("tracks sketch") == refusal("sketch has no track in it")
  })
}

test "tracks lists no switches for a sketch that only has a crossing" with scenarios {
  sketch = `
    West --[A 600m]--\ /--[B 700m]-- Pit
                      X
    Port --[C 800m]--/ \--[D 900m]--
    `
  expected = `
    West --[A 600m]--\ /--[B 700m]-- Pit
                      X
    Port --[C 800m]--/ \--[D 900m]--
                      1

    Track  Usable  West end     East end
    A       600 m  West (open)  crossing 1
    C       800 m  Port (open)  crossing 1
    B       700 m  crossing 1   Pit (open)
    D       900 m  crossing 1   buffer stop

    Crossing  At    One way  The other
    1         2:19  A to D   C to B

    `
  with_sketch("", () => {
    expect run_command("tracks -", input: sketch + "\n") == CommandResult { stdout: expected }
  })
}

test "a no-break space before a label's length gets the message about lengths" with scenarios {
  line = "Port ---[Loop\u{a0}900m]--- Mine"
  message = "a label ends with 1 to 1000000000 whole metres, as in [Loop 900m]"
  with_sketch("{line}\n", () => {
    expect run_command("tracks sketch") == refusal("sketch:1:9: {message}\n{line}\n        ^")
  })
}

test "a three-way switch is refused" with scenarios {
  sketch = `
            /--[A 500m]--
    Port -------[B 500m]--
            \--[C 500m]--
    `
  with_sketch(sketch, () => {
    outcome = run_command("tracks sketch")
    expect outcome.exit_code == 2 and outcome.stdout == ""
    expect outcome.stderr.starts_with("trains: sketch:2:8: this is neither a switch")
  })
}

// README.md gives this as a limit.
test "a name in GBK that passes for UTF-8 shifts its row, so a crossing becomes two switches"
    with scenarios {
  in_gbk: List<u8> = [0xc3, 0xba, 0xc9, 0xbd]
  rest = " 900m]--       /--- N\nW ------------------------- E\nS ------------------/\n"
  with_sketch("", () => {
    expect run_command("routes - W:N -t 900", input: "--[煤山{rest}").exit_code == 1
    expect run_command("routes - W:N -t 900", input: concat(["--[", in_gbk, rest])).stdout
      .contains("set 1 left")
  })
}
