// Draws track in strokes, and remembers what each stroke was meant to join. Nothing here uses the
// program's own idea of which marks are joined.
import random { Rng }
import ./sketch { Cell }

// A side is the way that the column changes.
pub const west = -1
pub const east = 1

// A drop is how many rows lower a track is in the next column east.
pub const drops: List<Int> = [-1, 0, 1]

// Stands in a cell whose mark hasn't been chosen yet.
const blank: u8 = '?'

// A step is the cell at its west end, and its drop.
pub data Drawing { steps: Set<(Cell, Int)> = Set(), marks: Map<Cell, u8> = Map() }

pub fn beside(at: Cell, side: Int, drop: Int) -> Cell { at.moved(side, side * drop) }

fn step(at: Cell, side: Int, drop: Int) -> (Cell, Int) {
  (if side == east { at } else { beside(at, west, drop) }, drop)
}

// The drops of the tracks that leave one side of a cell.
pub fn Drawing.exits(self, at: Cell, side: Int) -> List<Int> {
  drops.filter(drop => @steps.has(step(at, side, drop)))
}

pub fn Drawing.is_junction(self, at: Cell) -> Bool {
  @exits(at, west).size > 1 or @exits(at, east).size > 1
}

// Lays straight track for some columns, and returns where it ends. `ink` then chooses its marks.
pub fn Drawing.stroke(edit self, from: Cell, side: Int, drop: Int, columns: Int) -> ignorable Cell {
  var at = from
  for _ in 0..columns {
    @steps.add(step(at, side, drop))
    @marks[at] = blank
    at = beside(at, side, drop)
    @marks[at] = blank
  }

  at
}

// Where a diagonal meets a level track, either one's mark will do. This is the chance of the slash.
pub fn Drawing.ink(edit self, edit rng: Rng, slash_chance: F64) {
  for at in @marks.keys().filter(cell => @marks[cell] == blank) {
    @marks[at] = match (@exits(at, west), @exits(at, east)) {
      ([-1], [-1]) => '/'
      ([1], [1]) => '\\'
      ([-1, 1], [-1, 1]) => 'X'
      (before, after) => match drops.filter(drop => before.has(drop) or after.has(drop)) {
        [-1, 0] if rng.chance(slash_chance) => '/'
        [0, 1] if rng.chance(slash_chance) => '\\'
        else => '-'
      }
    }
  }
}

pub fn Drawing.write(edit self, from: Cell, text: Str) {
  for i, byte in text.bytes { @marks[from.moved(i, 0)] = byte }
}

pub fn Drawing.text(self) -> Text {
  var rows = List<List<u8>>()
  for at, mark in @marks {
    if rows.size <= at.row { rows.grow_to(at.row + 1, []) }
    if rows[at.row].size <= at.column { rows[at.row].grow_to(at.column + 1, ' ') }
    rows[at.row][at.column] = mark
  }

  rows.join("\n").utf8_lossy()
}
