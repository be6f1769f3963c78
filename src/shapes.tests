// The shapes that random yards are made of.
import random { Rng }
import ./drawings { Drawing, east }
import ./sketch { Cell }

// The columns before this one are left for the names of open ends.
const margin = 6

// Three level lines that are four rows apart, with crossovers, crossings and gaps.
pub fn three_lines(edit rng: Rng) -> Drawing {
  var drawing = Drawing {}, column = margin
  for _ in 0..rng.between(1, 7) {
    gap = if rng.below(7) < 2 { some(4 * rng.below(3)) } else { none }
    for row in [0, 4, 8] {
      at = drawing.stroke(Cell { column, row }, east, 0, 7)
      start = if row == gap { at.moved(2, 0) } else { at }
      drawing.stroke(start, east, 0, column + 17 - start.column)
    }

    if gap is none {
      for (from, to) in diagonals(edit rng) {
        drawing.stroke(
          Cell { column: column + 8, row: from },
          east,
          (to - from).sign(),
          (to - from).abs(),
        )
      }
    }

    drawing.ink(edit rng, F64(rng.below(2)))
    column += 17
  }

  for row in [0, 4, 8] { drawing.stroke(Cell { column, row }, east, 0, 7) }
  drawing.ink(edit rng, 0.0)
  drawing
}

// The rows that a crossover, a longer one or a scissors runs from and to.
fn diagonals(edit rng: Rng) -> List<(Int, Int)> {
  upper = 4 * rng.below(2)
  match rng.below(5) {
    0 => [(upper, upper + 4)]
    1 => [(upper + 4, upper)]
    2 => [(0, 8)]
    3 => [(8, 0)]
    else => [(upper, upper + 4), (upper + 4, upper)]
  }
}
