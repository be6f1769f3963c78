import random
import ./drawings { Drawing, east }
import ./notation
import ./shapes

fn problem_in(text: Str) -> sketch.Problem? {
  _ = read(text) catch mistake { return mistake.problem }
  none
}

// Lists each move from one track into another.
fn moves(sketch: Str, heading: Heading) -> List<Text> {
  layout = read(sketch)
  var found = List<Text>()
  for id: TrackId, track in layout.tracks {
    for next in layout.onward(id, heading) { found.push("{track.name}>{layout.tracks[next].name}") }
  }

  found
}

const one_loop = `
             /--[Loop 900m]--\
  West -----/----[Main 950m]--\----- East
  `

test "a loop has four tracks" {
  tracks = read(one_loop).tracks
  expect tracks.map(track => track.name) == ["T1", "Loop", "Main", "T2"]
  expect tracks.map(track => track.usable else 0) == [0, 900, 950, 0]
  expect tracks[0].west == :open("West") and tracks[3].east == :open("East")
}

test "a switch joins its toe to each branch, and not one branch to the other" {
  expect moves(one_loop, :east) == ["T1>Loop", "T1>Main", "Loop>T2", "Main>T2"]
  expect moves(one_loop, :west) == ["Loop>T1", "Main>T1", "T2>Loop", "T2>Main"]
}

test "a crossing only leads straight on" {
  sketch = `
    -[A 9m]-\ /-[B 9m]-
             X
    -[C 9m]-/ \-[D 9m]-
    `
  expect moves(sketch, :east) == ["A>D", "C>B"]
  expect moves(sketch, :west) == ["B>C", "D>A"]
}

test "left and right are as a driver sees them from the toe" {
  tracks = read(one_loop).tracks
  expect tracks[1].west is :junction(_, :branch(:left))
  expect tracks[1].east is :junction(_, :branch(:right))
  expect tracks[2].west is :junction(_, :branch(:straight))

  wye = `
        /--
    ----
        \--
    `
  expect read(wye).tracks[1].west is :junction(_, :branch(:left))
  expect read(wye).tracks[2].west is :junction(_, :branch(:right))
}

// Lists the settings for the named tracks, at the switches that they branch from.
fn settings_in(sketch: Str) -> Text {
  named =
    read(sketch).tracks.filter(track => track.usable is not none).sorted_by(track => track.name)
  settings = named.flat_map(track => {
    [track.west, track.east].filter_map(end => {
      :junction(_, :branch(setting)) = end else return none
      "{track.name} {setting.name}"
    })
  })

  settings.join(", ")
}

test "a ladder's switches are straight along the ladder, and turn off into its roads" {
  rising = `
        /-[A 9m]-\
       /--[B 9m]--\
    --/---[C 9m]---\--
    `
  falling = `
    --\---[A 9m]---/--
       \--[B 9m]--/
        \-[C 9m]-/
    `
  expect settings_in(rising) == "A straight, A straight, B right, B left, C straight, C straight"
  expect settings_in(falling) == "A straight, A straight, B left, B right, C straight, C straight"
}

test "where neither branch goes straight on, they're left and right of each other" {
  sketch = `
       --[A 9m]-
      / \
    -/   \-[B 9m]-
    `
  expect settings_in(sketch) == "A left, B right"
}

test "a made-up name is never one that the sketch uses" {
  expect read("T1 ---\n\n--[T2 5m]--\n\n-").tracks.map(track => track.name) == ["T2", "T3", "T4"]
}

test "a word or a label that isn't plainly part of one track is refused" {
  expect problem_in(each("--- Main ---", "---Main---", "West   ---", "Main\n----", "- A B"))
    == :stray_word
  expect problem_in("  [Main 90m]\n------------") == :loose_label
  expect problem_in("-[A 90m]-[B 90m]-") == :second_label
  expect problem_in(each("A --- A", "A -[A 90m]-")) == :repeated_name
}

test "an open end's name has at most one space between it and the line" {
  track = read(each("Up_2---Down", "Up_2 --- Down")).tracks[0]
  expect track.west == :open("Up_2") and track.east == :open("Down")
  expect problem_in(each("Up  ---", "---  Down")) == :stray_word
}

test "a mistake in a name or a label is shown where that begins" {
  (sketch, column) = each(
    ("---   Down", 6),
    ("---   [Main 90m]", 6),
    ("-[A 90m]-[B 90m]-", 9),
    ("Up --- Up", 7),
    ("--\t--", 2),
    ("--[A[B 90m]--", 2),
  )
  expect read("\n{sketch}") fails Mistake { at: Cell { column, row: 1 }, .. }
}

test "a crossing that's a column out isn't taken for two switches" {
  above = `
         /--
    --------
    `
  expect problem_in(above + "\n---/") is none
  expect problem_in(above + each("\n--/", "\n----/")) == :close_switches
}

test "slashes in one column are two switches, so a train can turn at them" {
  sketch = `
        /---
    --------
     ---/
    `
  expect read(sketch).junctions.map(junction => (junction.west.size, junction.east.size))
    == [(1, 2), (2, 1)]
}

test "a ladder's road with a dash too many crosses the ladder" {
  sketch = `
    --\---[A 700m]--
       \
       -\---[B 800m]--
         \
          \---[C 900m]--
    `
  expect moves(sketch, :east) == ["T1>A", "T1>T2", "T2>C", "T3>B"]
}

test "a bend that overshoots isn't taken for a switch" {
  sketch = `
       -----
       /
    -------
    `
  expect read(sketch) fails Mistake { at: Cell { column: 3, row: 0 }, problem: :overhang }
}

test "a bend with one slash above the other isn't taken for a loop" {
  sketch = `
    West ---\
            \--- East
    `
  expect read(sketch) fails Mistake { at: Cell { column: 8, row: 0 }, problem: :doubled_bend }
}

test "two crossings that touch are a word, so their slashes are refused" {
  sketch = `
    ---\---/----
        \\//
         XX
        //\\
    ---/--------
    `
  expect read(sketch) fails Mistake { at: Cell { column: 4, row: 1 }, problem: :loose_slash }
}

expect read("").tracks.is_empty()

test "any scribble is either read or refused" (seed: u32) {
  var rng = random.new(seed)
  marks = ["-", "-", "--", "--", " ", " ", "  ", "/", "\\", "X", "[5m]", "A"]
  for _ in 0..100 {
    rows = List.filled_by(rng.between(1, 4), _ => {
      List.filled_by(rng.between(1, 5), _ => marks[rng.below(marks.size)]).join("")
    })

    railway = read(rows.join("\n")) catch _ { continue }
    for junction in railway.junctions {
      expect (junction.west.size, junction.east.size) is (1, 2) | (2, 1) | (2, 2)
    }
  }
}

test "a mistake in any text is on one of its lines" (text: Text) {
  _ = read(text) catch mistake {
    expect 0 <= mistake.at.row < text.lines().size and mistake.at.column >= 0
  }
}

test "a shape that makes a clear yard unclear is refused, at the place" (seed: u32) {
  var rng = random.new(seed)
  clear = shapes.freehand(edit rng)
  for _ in 0..20 {
    drawing = shapes.with_shape(clear, edit rng) else continue
    cells = drawing.marks.keys()
    if cells.any(at => notation.is_misdrawn(drawing, at)) { continue }

    unclear = cells.filter(at => notation.is_unclear(drawing, at))
    _ = read(drawing.text()) catch Mistake { at, .. } {
      expect unclear.has(at)
      continue
    }

    expect unclear.is_empty()
  }
}

// A line with four bends, each end of which is a slash or a dash.
fn winding_line(edit rng: random.Rng) -> Drawing {
  var drawing = Drawing {}
  var at = drawing.stroke(Cell { column: 2, row: 12 }, east, 0, 4)
  for _ in 0..4 {
    rows = rng.between(1, 3)
    at = drawing.stroke(at, east, if rng.chance(0.5) { -1 } else { 1 }, rows)
    at = drawing.stroke(at, east, 0, rng.between(4, 6))

    // A bend of one row needs a slash at one end, or it's a gap.
    var inked = copy drawing
    inked.ink(edit rng, 0.5)
    if notation.is_clear(inked) { drawing = inked } else { drawing.ink(edit rng, 1.0) }
  }

  drawing
}

test "a line with a bend that's typed a column out is refused, and not given switches" (seed: u32) {
  var rng = random.new(seed)
  drawing = winding_line(edit rng)
  expect read(drawing.text()).tracks.size == 1

  // All that follows one change of row slips to the left or the right.
  for (last, _) in drawing.steps.filter(((_, drop)) => drop != 0) {
    for slip in [-1, 1] {
      marks = drawing.marks.map((cell, mark) => {
        (if cell.column > last.column { cell.moved(slip, 0) } else { cell }, mark)
      })

      expect read(Drawing { marks: Map.of_pairs(marks) }.text()) fails Mistake { .. }
    }
  }
}

// Turns a sketch over, from west to east or from top to bottom. Its rows are all as wide.
fn flipped(rows: [Text], is_sideways: Bool) -> List<Text> {
  turned = if is_sideways {
    rows.map(row => row.bytes.reversed().utf8_lossy().replace("]m5[", "[5m]"))
  } else {
    rows.reversed()
  }

  turned.map(row => row.replace("/", "|").replace("\\", "/").replace("|", "\\"))
}

// Lists each track's cells, once `place` has moved them. It's none if the sketch is refused.
fn outline(rows: [Text], place: fn(Cell) -> Cell) -> List<List<Cell>>? {
  railway = read(rows.join("\n")) catch _ { return none }
  railway.tracks.map(track => track.cells.map(place).sorted()).sorted()
}

test "a scribble and its mirror images are read alike, or all refused" (seed: u32) {
  var rng = random.new(seed)
  marks = ["-", "-", "--", "---", " ", " ", "  ", "/", "\\", "X", "[5m]"]
  for _ in 0..200 {
    rows = List.filled_by(3, _ => {
      List.filled_by(rng.between(0, 4), _ => marks[rng.below(marks.size)]).join("").pad_end(16)
    })

    original = outline(rows, at => at)
    expect outline(flipped(rows, true), at => Cell { ..at, column: 15 - at.column }) == original
    expect outline(flipped(rows, false), at => Cell { ..at, row: 2 - at.row }) == original
  }
}
