// The shapes that random yards are made of.
import random { Rng }
import ./drawings { Drawing, beside, drops, east, west }
import ./notation
import ./sketch { Cell }

// The columns before this one are left for the names of open ends.
const margin = 6

// Three level lines that are four rows apart, with crossovers, crossings and gaps.
pub fn three_lines(edit rng: Rng) -> Drawing {
  var drawing = Drawing {}, column = margin
  for _ in 0..rng.between(1, 7) {
    gap = if rng.below(7) < 2 { some(4 * rng.below(3)) } else { none }
    for row in [0, 4, 8] {
      at = drawing.stroke(Cell { column, row }, east, 0, 7)
      start = if row == gap { at.moved(2, 0) } else { at }
      drawing.stroke(start, east, 0, column + 17 - start.column)
    }

    if gap is none {
      for (from, to) in diagonals(edit rng) {
        drawing.stroke(
          Cell { column: column + 8, row: from },
          east,
          (to - from).sign(),
          (to - from).abs(),
        )
      }
    }

    drawing.ink(edit rng, F64(rng.below(2)))
    column += 17
  }

  for row in [0, 4, 8] { drawing.stroke(Cell { column, row }, east, 0, 7) }
  drawing.ink(edit rng, 0.0)
  drawing
}

// The rows that a crossover, a longer one or a scissors runs from and to.
fn diagonals(edit rng: Rng) -> List<(Int, Int)> {
  upper = 4 * rng.below(2)
  match rng.below(5) {
    0 => [(upper, upper + 4)]
    1 => [(upper + 4, upper)]
    2 => [(0, 8)]
    3 => [(8, 0)]
    else => [(upper, upper + 4), (upper + 4, upper)]
  }
}

// Three lines that join at both ends, so that a loop's roads have many ways to choose from.
pub fn station(edit rng: Rng) -> Drawing {
  var drawing = Drawing {}
  at = drawing.stroke(Cell { column: margin, row: 4 }, east, 0, 7)
  crossovers = rng.between(2, 6)
  length = 9 + 12 * crossovers
  drawing.stroke(at, east, 0, length + 18)
  for (start, drop) in [(at, -1), (at.moved(3, 0), 1)] {
    bend = drawing.stroke(start, east, drop, 4)
    drawing.stroke(drawing.stroke(bend, east, 0, length), east, -drop, 4)
  }

  for i in 1..=crossovers {
    outer = 8 * rng.below(2)
    (from, to) = if rng.chance(0.5) { (outer, 4) } else { (4, outer) }
    drawing.stroke(Cell { column: at.column + 1 + 12 * i, row: from }, east, (to - from).sign(), 4)
  }

  drawing.ink(edit rng, 0.5)
  drawing
}

// Up to three level lines that may be on adjacent rows, and any shapes that can be added clearly.
pub fn freehand(edit rng: Rng) -> Drawing {
  var drawing = Drawing {}, row = 4, wanted = rng.between(2, 6)
  for _ in 0..rng.between(1, 3) {
    drawing.stroke(Cell { column: margin + rng.below(8), row }, east, 0, rng.between(30, 45))
    row += rng.between(1, 4)
  }

  drawing.ink(edit rng, 0.0)
  for _ in 0..40 {
    larger = with_shape(drawing, edit rng) else continue
    if not notation.is_clear(larger) { continue }
    drawing = larger
    wanted -= 1
    if wanted == 0 { break }
  }

  drawing
}

// Adds a shape, however it lies among the rest. Returns none if it would run off the page.
pub fn with_shape(take before: Drawing, edit rng: Rng) -> Drawing? {
  var drawing = before
  cells = drawing.marks.keys()
  from = cells[rng.below(cells.size)]
  side = if rng.chance(0.5) { west } else { east }
  drop = if rng.chance(0.5) { -1 } else { 1 }
  match rng.below(6) {
    0 => add_loop(edit drawing, edit rng, from, side, drop)
    1 => add_ladder(edit drawing, edit rng, from, side, drop)
    2 => add_fork(edit drawing, edit rng, from, side, drop)
    3 => add_scissors(edit drawing, from, 2 * rng.between(1, 2))
    else => wander(edit drawing, edit rng, from, side, drop)
  }

  drawing.ink(edit rng, F64(rng.below(3)) / 2.0)
  if drawing.marks.any((at, _) => at.row < 0 or at.column < margin) { none } else { drawing }
}

// Bends away from a line, and comes back to the same row.
fn add_loop(edit drawing: Drawing, edit rng: Rng, from: Cell, side: Int, drop: Int) {
  depth = rng.between(1, 3)
  bend = drawing.stroke(from, side, drop, depth)
  drawing.stroke(drawing.stroke(bend, side, 0, rng.between(5, 12)), side, -drop, depth)
}

// A diagonal that leads to several roads. They end in buffers, or in a second ladder that slopes
// either way.
fn add_ladder(edit drawing: Drawing, edit rng: Rng, from: Cell, side: Int, drop: Int) {
  spacing = rng.between(1, 2)
  depth = spacing * rng.between(2, 3)
  far_drop = drop * rng.between(-1, 1)
  shortest = rng.between(5, 9)
  var start = from, end = from
  for rows in 0..=depth by spacing {
    if rows > 0 { start = drawing.stroke(start, side, drop, spacing) }
    end = drawing.stroke(
      start,
      side,
      0,
      shortest + if far_drop == -drop { 2 * (depth - rows) } else { 0 },
    )
  }

  if far_drop == -drop { drawing.stroke(end, side, far_drop, depth) }
  if far_drop == drop {
    drawing.stroke(end, -side, far_drop, depth)
    drawing.stroke(end, side, 0, 7)
  }
}

// Leads to a switch whose toe and branches may each have any slope.
fn add_fork(edit drawing: Drawing, edit rng: Rng, from: Cell, side: Int, drop: Int) {
  var at = drawing.stroke(from, side, drop, rng.between(2, 3))
  if rng.chance(0.3) { at = drawing.stroke(at, side, 0, 6) }
  for branch in rng.sample(drops, 2) { wander(edit drawing, edit rng, at, side, branch) }
}

fn add_scissors(edit drawing: Drawing, from: Cell, rows: Int) {
  drawing.stroke(from, east, 1, rows)
  drawing.stroke(from.moved(0, rows), east, -1, rows)
}

// Bends about until it joins another track, or ends in a siding. It may cross others on the way.
fn wander(edit drawing: Drawing, edit rng: Rng, from: Cell, side: Int, first_drop: Int) {
  var at = from, drop = first_drop
  for _ in 0..rng.between(1, 3) {
    for _ in 0..if drop == 0 { rng.between(2, 9) } else { rng.between(1, 4) } {
      is_meeting = drawing.marks.has(beside(at, side, drop))
      at = drawing.stroke(at, side, drop, 1)
      if is_meeting and rng.chance(0.7) { return }
    }

    drop = rng.choice(drops.filter(other => other != drop)) else panic("there are three drops")
  }

  drawing.stroke(at, side, 0, rng.between(2, 8))
}
