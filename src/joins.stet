// Works out which marks of a sketch are joined, and refuses any that could be read in two ways.
//
// Every join leads from one column to the next, so each mark has a west side and an east side, and
// a train that enters by one leaves by the other.
import ./sketch { Cell, Mark, Mistake, Problem }

// East is to the right.
pub type Heading = east | west

pub fn Heading.opposite(self) -> Heading {
  if self == :east { :west } else { :east }
}

// How a track lies, as it's read from west to east.
pub table Slope | drop: Int {
  rising        | -1
  level         | 0
  falling       | 1
}

// The tracks that leave each side of a mark. Left and right are told apart by their order.
pub data Joins { west: List<Slope>, east: List<Slope> }
  where is_in_order(west) and is_in_order(east)

fn is_in_order(slopes: [Slope]) -> Bool {
  every i in 1..slopes.size { slopes[i - 1].drop < slopes[i].drop }
}

pub fn Joins.toward(self, heading: Heading) -> [Slope] {
  if heading == :east { @east } else { @west }
}

pub fn Joins.is_switch(self) -> Bool { (@west.size, @east.size) is (1, 2) | (2, 1) }

// Two tracks that each go straight on.
pub fn Joins.is_crossing(self) -> Bool { @west.size == 2 and @west == @east }

pub fn Joins.is_junction(self) -> Bool { @west.size > 1 or @east.size > 1 }

pub fn neighbour(cell: Cell, heading: Heading, slope: Slope) -> Cell {
  if heading == :east { cell.moved(1, slope.drop) } else { cell.moved(-1, -slope.drop) }
}

type Marks = Map<Cell, Mark>

// Returns the joins of every mark. Each is plain track, a switch or a crossing.
pub fn find(marks: Marks) -> Map<Cell, Joins> {
  claim if succeeds {
    every _, joins in result {
      (joins.west.size, joins.east.size) is (0 | 1, 0 | 1) | (1, 2) | (2, 1)
        or (joins.west.size == 2 and joins.west == joins.east)
    }
  }

  var found = Map<Cell, Joins>()
  for at, mark in marks {
    joins = Joins {
      west: Slope.all.filter(slope => is_joined(marks, at, :west, slope)),
      east: Slope.all.filter(slope => is_joined(marks, at, :east, slope)),
    }

    if problem_at(marks, at, mark, joins) is some(problem) { fail Mistake { at, problem } }
    found[at] = joins
  }

  found
}

table runs_along(mark: Mark?, slope: Slope) -> Bool {
  some(:dash) or some(:label)      | :level   => true
  some(:slash) or some(:cross)     | :rising  => true
  some(:backslash) or some(:cross) | :falling => true
  _                                | _        => false
}

fn mark_at(marks: Marks, cell: Cell) -> Mark? { try marks.get(cell) }

// A dash or a label joins what's beside it, and a slash joins a dash or a slash that it points at.
fn is_joined(marks: Marks, at: Cell, heading: Heading, slope: Slope) -> Bool {
  here = marks[at]
  there = mark_at(marks, neighbour(at, heading, slope)) else return false
  takes = [here, there].all(mark => slope == :level or mark == :dash or runs_along(mark, slope))
  takes and (runs_along(here, slope) or runs_along(there, slope))
}

fn problem_at(marks: Marks, at: Cell, mark: Mark, joins: Joins) -> Problem? {
  if not runs_along(mark, :level) and slash_problem(marks, at, mark, joins) is some(problem) {
    return problem
  }

  below = at.moved(0, 1)
  if joins.east.has(:falling) and marks.has(below) and is_joined(marks, below, :east, :rising) {
    return :hidden_crossing
  }

  if joins.is_junction() and not joins.is_switch() and not joins.is_crossing() {
    return :unclear_junction
  }

  if marks.has(below) and is_doubled_bend(marks, at, below) { return :doubled_bend }

  none
}

// Whether a track changes row through both of these marks, as it does if a bend has one slash above
// the other. That would be read as a loop.
fn is_doubled_bend(marks: Marks, upper: Cell, lower: Cell) -> Bool {
  [before] = joined_cells(marks, upper, :west) else return false
  [after] = joined_cells(marks, upper, :east) else return false
  before.row != after.row
    and joined_cells(marks, lower, :west) == [before]
    and joined_cells(marks, lower, :east) == [after]
}

fn joined_cells(marks: Marks, at: Cell, heading: Heading) -> List<Cell> {
  slopes = Slope.all.filter(slope => is_joined(marks, at, heading, slope))
  slopes.map(slope => neighbour(at, heading, slope))
}

fn slash_problem(marks: Marks, at: Cell, mark: Mark, joins: Joins) -> Problem? {
  if is_crowded(marks, at) { return :crowded_slashes }
  if mark == :cross and (joins.west != [:rising, :falling] or not joins.is_crossing()) {
    return :bad_cross
  }

  for heading in Heading.all {
    for slope in Slope.all.filter(slope => runs_along(mark, slope)) {
      if not marks.has(neighbour(at, heading, slope)) { continue }
      if not joins.toward(heading).has(slope) { return :cannot_join }
      if may_only_be_near(marks, at, heading, slope) { return :may_join }
    }
  }

  is_aimless = joins.west == [:level] and joins.east == [:level]
  if joins.west.is_empty() or joins.east.is_empty() or is_aimless { :loose_slash } else { none }
}

// Whether this is the first of several slashes in a line of dashes, as in --//--. They aren't
// joined to each other, so what was meant as two crossings would be read as two switches.
fn is_crowded(marks: Marks, at: Cell) -> Bool {
  if not runs_along(mark_at(marks, at.moved(-1, 0)), :level) { return false }

  var width = 1
  while mark_at(marks, at.moved(width, 0)) is some(:slash | :backslash | :cross) { width += 1 }
  width > 1 and marks.has(at.moved(width, 0))
}

// Whether a slash already carries on along its own row, and points into the middle of a line in the
// next, with no slash beyond that to show that it was meant to reach so far.
fn may_only_be_near(marks: Marks, at: Cell, heading: Heading, slope: Slope) -> Bool {
  target = neighbour(at, heading, slope)
  marks[target] == :dash
    and is_joined(marks, at, heading, :level)
    and is_joined(marks, target, heading.opposite(), :level)
    and not runs_along(mark_at(marks, neighbour(target, heading, slope)), slope)
}
