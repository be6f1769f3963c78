fn joins_at(text: Str, column: Int, row: Int) -> Joins {
  find(sketch.read(text).marks)[Cell { column, row }]
}

fn problem_in(text: Str) -> Problem? {
  _ = find(sketch.read(text).marks) catch mistake { return mistake.problem }
  none
}

test "a switch is a slash in a line, or the dash that a slash points at" {
  in_line = `
       /--
    --/---
    `
  pointed_at = `
        --
       /
    ------
    `
  facing_east = Joins { west: [:level], east: [:rising, :level] }
  expect joins_at(in_line, 2, 1) == facing_east
  expect joins_at(pointed_at, 2, 2) == facing_east
}

test "a diagonal that goes on past a track crosses it, however it's drawn" {
  in_line = `
       /--
    --/---
    -/
    `
  unbroken = `
       /--
    ------
    -/----
    `
  diagonals = `
    -\ /-
      X
    -/ \-
    `
  expect joins_at(each(in_line, unbroken, diagonals), 2, 1).is_crossing()
}

test "an X between two lines is a scissors, though it's joined to the same dashes as they are" {
  sketch = `
    -----
      X
    -----
    `
  expect joins_at(sketch, 2, 1).is_crossing() and joins_at(sketch, 1, 0).is_switch()
}

test "diagonals that run side by side aren't joined" {
  sketch = `
         /--
        /
       //---
    --//
      /
    -/
    `
  expect joins_at(sketch, 3, 2) == Joins { west: [:rising], east: [:rising] }
  expect joins_at(sketch, 3, 3) == Joins { west: [:rising], east: [:rising] }
}

test "a slash that misses is refused" {
  too_far = `
         --
    ---/
    `
  at_label = `
    -[90m]-
    --/
    `
  expect problem_in(each("---/---", too_far)) == :loose_slash
  expect problem_in(at_label) == :cannot_join
}

test "what may be a switch or a crossing is refused" {
  close_lines = `
    -------
    ---/---
    --/----
    `
  pair = `
           /--
          /
         //--
    ----//----
      -//
      -/
    `
  between = `
    -\  /-
      \/
      /\
    -/  \-
    `
  expect problem_in(close_lines) == :may_join
  expect problem_in(pair) == :crowded_slashes
  expect problem_in(between) == :hidden_crossing
}

test "any number of slashes side by side in a line are refused" {
  sketch = `
          /--
         /
    ---///---
    `
  expect problem_in(sketch) == :crowded_slashes
}

test "an X is only ever a crossing of two diagonals" {
  three_corners = `
    -\ /-
      X
    -/
    `
  across_a_line = `
       /-
    --X--
    -/
    `
  expect problem_in(each(three_corners, across_a_line)) == :bad_cross
}

test "a junction of any other shape is refused" {
  star = `
    -\ /-
    --X--
    -/ \-
    `
  back_to_back = `
    -\ /-
    -----
    `
  three_way = `
       /-
    -----
       \-
    `
  no_toe = `
       /-
      -
       \-
    `
  expect problem_in(star) == :bad_cross
  expect problem_in(each(back_to_back, three_way, no_toe)) == :unclear_junction
}
