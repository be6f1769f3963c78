// Says whether a drawing shows what it was meant to, by the rules in README.md and NOTES.md.
import ./drawings { Drawing, beside, drops, east, west }
import ./sketch { Cell }

pub fn is_clear(drawing: Drawing) -> Bool {
  drawing.marks.all((at, _) => not is_misdrawn(drawing, at) and not is_unclear(drawing, at))
}

fn mark(drawing: Drawing, at: Cell) -> u8 { drawing.marks.get(at) else ' ' }

fn lies_along(drawing: Drawing, at: Cell, drop: Int) -> Bool {
  (mark(drawing, at), drop) is ('-', 0) | ('/' | 'X', -1) | ('\\' | 'X', 1)
}

fn is_slash(drawing: Drawing, at: Cell) -> Bool { mark(drawing, at) is '/' | '\\' | 'X' }

// Whether a mark is joined where that wasn't meant, or isn't where it was. No reader could tell.
pub fn is_misdrawn(drawing: Drawing, at: Cell) -> Bool {
  // XX is a word, and not two crossings.
  if mark(drawing, at) == 'X' and mark(drawing, beside(at, east, 0)) == 'X' { return true }

  drops.any(drop => {
    is_shown(drawing, at, drop) != drawing.steps.has((at, drop))
      and not is_in_doubt(drawing, at, east, drop)
  })
}

// Whether this mark and one in the next column east look joined.
fn is_shown(drawing: Drawing, at: Cell, drop: Int) -> Bool {
  ends = [at, beside(at, east, drop)]
  ends.all(end => drawing.marks.has(end)) and ends.any(end => lies_along(drawing, end, drop))
}

// Whether the join between two cells is put in doubt by either of them.
fn is_in_doubt(drawing: Drawing, at: Cell, side: Int, drop: Int) -> Bool {
  is_doubtful(drawing, at, side, drop) or is_doubtful(drawing, beside(at, side, drop), -side, drop)
}

// Whether this is a slash that points at the other kind, or that carries on along its own row and
// also points into the middle of a line, with no slash beyond that.
fn is_doubtful(drawing: Drawing, at: Cell, side: Int, drop: Int) -> Bool {
  if drop == 0 or not lies_along(drawing, at, drop) { return false }
  target = beside(at, side, drop)
  if is_slash(drawing, target) { return not lies_along(drawing, target, drop) }

  mark(drawing, target) == '-'
    and mark(drawing, beside(at, side, 0)) == '-'
    and drawing.marks.has(beside(target, -side, 0))
    and not lies_along(drawing, beside(target, side, drop), drop)
}

fn is_switch(drawing: Drawing, at: Cell) -> Bool {
  (drawing.exits(at, west).size, drawing.exits(at, east).size) is (1, 2) | (2, 1)
}

// Whether NOTES.md says that the drawing is refused for what's in this cell.
pub fn is_unclear(drawing: Drawing, at: Cell) -> Bool {
  (before, after) = (drawing.exits(at, west), drawing.exits(at, east))
  if is_shown(drawing, at, 1) and is_shown(drawing, at.moved(0, 1), -1) { return true }
  if is_slash(drawing, at) and is_crowded(drawing, at) { return true }
  if [west, east].any(side => drops.any(drop => is_in_doubt(drawing, at, side, drop))) {
    return true
  }

  match (before.size, after.size) {
    (1, 1) => is_doubled(drawing, at, before[0], after[0])
    (0, 1) => is_branch(drawing, beside(at, east, after[0]), west)
    (1, 0) => is_branch(drawing, beside(at, west, before[0]), east)
    (1, 2) | (2, 1) => [west, east].any(side => {
      drawing.exits(at, side).has(0) and is_switch(drawing, beside(at, side, 0))
    })
    (2, 2) => before != after
    else => true
  }
}

// Whether this is part of a bend, and the cell below takes the same two steps in the other order.
fn is_doubled(drawing: Drawing, at: Cell, before: Int, after: Int) -> Bool {
  below = at.moved(0, 1)
  (before, after) is (0, 1) | (-1, 0)
    and drawing.exits(below, west) == [after]
    and drawing.exits(below, east) == [before]
}

// Whether there's a switch here whose branches are on this side.
fn is_branch(drawing: Drawing, at: Cell, side: Int) -> Bool {
  is_switch(drawing, at) and drawing.exits(at, side).size == 2
}

// Whether this slash is one of several that stand side by side between two dashes.
fn is_crowded(drawing: Drawing, at: Cell) -> Bool {
  var before = at, after = at
  while is_slash(drawing, before) { before = beside(before, west, 0) }
  while is_slash(drawing, after) { after = beside(after, east, 0) }
  after.column - before.column > 2 and [before, after].all(end => mark(drawing, end) == '-')
}
