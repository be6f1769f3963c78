// Makes random yards, and notes what was drawn, so that tests know it without reading the sketch.
import random { Rng }
import ./drawings { Drawing, beside, east, west }
import ./joins { Heading }
import ./shapes
import ./sketch { Cell }

// A stretch of track, with its cells from west to east. Its room is 0 if it has no label.
pub data Piece { cells: List<Cell>, room: Int = 0 }

// A train can run east from one piece into the other, through the switch or crossing in a cell. It
// needs a switch to have this setting, which is none at a crossing.
pub data Link { west: Int, east: Int, at: Cell, setting: Text? }

pub data OpenEnd { name: Text, piece: Int, side: Heading }

pub data Yard {
  drawing: Drawing,
  pieces: List<Piece> = [],
  links: List<Link> = [],
  open_ends: List<OpenEnd> = [],
}

pub type Style = three_lines | station | freehand

// `open_chance` is how likely the end of a line is to be named, and not left as a buffer stop.
pub fn draw(edit rng: Rng, style: Style, open_chance: F64 = 0.9) -> Yard {
  drawing = match style {
    :three_lines => shapes.three_lines(edit rng)
    :station => shapes.station(edit rng)
    :freehand => shapes.freehand(edit rng)
  }

  var yard = Yard { drawing }
  yard.cut_into_pieces()
  yard.link_pieces()
  for piece in 0..yard.pieces.size {
    if rng.chance(0.8) { yard.add_label(edit rng, piece) }
    for side in Heading.all {
      if rng.chance(open_chance) { yard.add_open_end(piece, side) }
    }
  }

  yard
}

fn Yard.cut_into_pieces(edit self) {
  for (start, drop) in @drawing.steps.keys() {
    if not @drawing.is_junction(start) and @drawing.exits(start, west).size == 1 { continue }
    var at = beside(start, east, drop)
    var cells: List<Cell> = [start, at]
    while not @drawing.is_junction(at) and @drawing.exits(at, east) is [next] {
      at = beside(at, east, next)
      cells.push(at)
    }

    @pieces.push(Piece { cells })
  }
}

// The cell that's this many steps from one end of a piece.
pub fn Piece.cell(self, side: Heading, steps: Int = 0) -> Cell {
  @cells[if side == :west { steps } else { @cells.size - 1 - steps }]
}

// The columns and rows from one end of a piece to the cell after it.
pub fn Piece.direction(self, side: Heading) -> (Int, Int) {
  (end, next) = (@cell(side), @cell(side, 1))
  (next.column - end.column, next.row - end.row)
}

fn is_in_line(before: Piece, after: Piece) -> Bool {
  before.direction(:east).1 == -after.direction(:west).1
}

// The pieces that have one of their ends in a cell.
pub fn Yard.ending_at(self, at: Cell, side: Heading) -> List<Int> {
  var found = List<Int>()
  for i, piece in @pieces {
    if piece.cell(side) == at { found.push(i) }
  }

  found
}

fn Yard.link_pieces(edit self) {
  for before in 0..@pieces.size {
    at = @pieces[before].cell(:east)
    (arriving, leaving) = (@ending_at(at, :east), @ending_at(at, :west))
    for after in leaving {
      is_straight = is_in_line(@pieces[before], @pieces[after])
      if arriving.size == leaving.size and not is_straight { continue }

      setting: Text? = if arriving.size == leaving.size {
        none
      } else if is_straight {
        "straight"
      } else if leaving.size == 2 {
        @hand(after, leaving, :west)
      } else {
        @hand(before, arriving, :east)
      }

      @links.push(Link { west: before, east: after, at, setting })
    }
  }
}

// Which side of the other branch this one is on, for a driver who looks along them from this end.
fn Yard.hand(self, branch: Int, both: [Int], end: Heading) -> Text {
  other = if both[0] == branch { both[1] } else { both[0] }
  (columns, rows) = @pieces[branch].direction(end)
  (other_columns, other_rows) = @pieces[other].direction(end)

  // Rows count downward, so this is positive if the other is clockwise from it.
  if columns * other_rows - rows * other_columns > 0 { "left" } else { "right" }
}

// A label needs four level cells, which may be right next to a slash or a junction.
fn Yard.add_label(edit self, edit rng: Rng, piece: Int) {
  cells = copy @pieces[piece].cells
  var starts = List<Cell>()
  for i in 1..cells.size - 4 {
    if cells[i - 1..i + 5].all(cell => cell.row == cells[i].row) { starts.push(cells[i]) }
  }

  start = rng.choice(starts) else return
  @pieces[piece].room = rng.between(1, 5)
  @drawing.write(start, "[{@pieces[piece].room}m]")
}

// Names the end of a line, if there's room for a space on each side of the name and one more.
fn Yard.add_open_end(edit self, piece: Int, side: Heading) {
  end = @pieces[piece].cell(side)
  if @drawing.is_junction(end) { return }

  name = "{if side == :west { "W" } else { "E" }}{piece}"
  outward = if side == :west { west } else { east }
  for i in 1..name.size + 4 {
    if @drawing.marks.has(end.moved(outward * i, 0)) { return }
  }

  @drawing.write(end.moved(if side == :west { -1 - name.size } else { 2 }, 0), name)
  @open_ends.push(OpenEnd { name, piece, side })
}

// If a change to the shapes loses one of these, every test that draws a yard is weaker.
test "freehand yards have every kind of switch and crossing, in both styles, and tight spots" {
  var junctions = Set<(List<Int>, List<Int>, u8)>(), ladders = 0, close_lines = 0, bent_loops = 0
  for seed in 0..200 {
    var rng = random.new(seed)
    yard = draw(edit rng, :freehand)
    drawing = yard.drawing
    for link in yard.links {
      junctions.add(
        (drawing.exits(link.at, west), drawing.exits(link.at, east), drawing.marks[link.at])
      )
    }

    joining =
      yard.pieces.filter(piece => Heading.all.all(side => drawing.is_junction(piece.cell(side))))
    if joining.any(piece => piece.cells.size == 2 and piece.direction(:west).1 != 0) {
      ladders += 1
    }

    if joining.any(piece => piece.direction(:west).1 * piece.direction(:east).1 > 0) {
      bent_loops += 1
    }

    if drawing.marks.any((at, mark) => mark == 'm' and drawing.marks.has(at.moved(0, 1))) {
      close_lines += 1
    }
  }

  // There are 18 switches and 3 crossings. The 8 and the 2 that have one slope and a level track
  // can be a slash or a dash.
  expect junctions.size == 18 + 3 + 8 + 2
  expect ladders >= 40 and close_lines >= 40 and bent_loops >= 40
}
