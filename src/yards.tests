// Draws random yards, and notes what was drawn, so that tests know it without reading the sketch.
import random { Rng }

// A stretch of track. No other has the cell at (column, row). Its room is 0 if it has no label.
pub data Piece { column: Int, row: Int, room: Int = 0 }

// A train can run east from one piece into the other, perhaps over the crossing in some cell.
pub data Link { west: Int, east: Int, crossing: (Int, Int)? = none }

// Three lines, whose open ends are W0 to W2 and E0 to E2. `first` and `last` have the piece at each
// end of each line.
pub data Yard {
  rows: List<List<u8>>,
  pieces: List<Piece> = [],
  links: List<Link> = [],
  first: List<Int> = [],
  last: List<Int> = [],
}

const line_spacing = 4

pub fn Yard.text(self) -> Text { @rows.join("\n").utf8_lossy() }

pub fn draw(edit rng: Rng) -> Yard {
  var yard = Yard { rows: List.filled(2 * line_spacing + 1, []) }
  for line in 0..3 {
    yard.rows[line * line_spacing].extend("W{line} --")
    yard.first.push(yard.add_piece(3, line * line_spacing))
  }

  yard.last = yard.first
  for _ in 0..rng.between(1, 7) {
    yard.add_labels(edit rng)
    yard.add_feature(edit rng)
  }

  yard.add_labels(edit rng)
  for line in 0..3 { yard.rows[line * line_spacing].extend(" E{line}") }
  yard
}

// Lengthens the lines, and returns the first new column.
fn Yard.widen(edit self, columns: Size) -> Int {
  start = @rows[0].size
  for row in 0..@rows.size {
    @rows[row].grow_to(start + columns, if row % line_spacing == 0 { '-' } else { ' ' })
  }

  start
}

fn Yard.add_piece(edit self, column: Int, row: Int) -> Int {
  @pieces.push(Piece { column, row })
  @pieces.size - 1
}

fn Yard.add_labels(edit self, edit rng: Rng) {
  start = @widen(6)
  for line, piece in copy @last {
    if @pieces[piece].room > 0 or rng.chance(0.3) { continue }
    @pieces[piece].room = rng.between(1, 5)
    for i, byte in "[{@pieces[piece].room}m]".bytes {
      @rows[line * line_spacing][start + 1 + i] = byte
    }
  }
}

fn Yard.add_feature(edit self, edit rng: Rng) {
  start = @widen(13) + 2
  upper = rng.below(2)
  is_in_line = rng.chance(0.5)
  match rng.below(7) {
    0 => @add_diagonal(start, upper, upper + 1, is_in_line)
    1 => @add_diagonal(start, upper + 1, upper, is_in_line)
    2 => @add_diagonal(start, 0, 2, is_in_line)
    3 => @add_diagonal(start, 2, 0, is_in_line)
    4 => @add_scissors(start, upper, is_in_line)
    else => {
      line = rng.below(3)
      @rows[line * line_spacing][start] = ' '
      @last[line] = @add_piece(start + 1, line * line_spacing)
    }
  }
}

// Starts a new piece of a line after this column, and returns the one before it.
fn Yard.cut(edit self, line: Int, column: Int, crossing: (Int, Int)? = none) -> Int {
  west = @last[line]
  @last[line] = @add_piece(column + 1, line * line_spacing)
  @links.push(Link { west, east: @last[line], crossing })
  west
}

// Where it meets a line, it has a slash if `is_in_line`, and otherwise leaves the dash.
fn Yard.draw_slashes(edit self, start: Int, from: Int, to: Int, is_in_line: Bool) {
  for i in 0..=(to - from).abs() * line_spacing {
    row = from * line_spacing + i * (to - from).sign()
    if is_in_line or row % line_spacing != 0 {
      @rows[row][start + i] = if to > from { '\\' } else { '/' }
    }
  }
}

fn Yard.add_diagonal(edit self, start: Int, from: Int, to: Int, is_in_line: Bool) {
  @draw_slashes(start, from, to, is_in_line)
  step = (to - from).sign()
  var west = @cut(from, start), crossing: (Int, Int)? = none
  for i in 0..(to - from).abs() {
    column = start + i * line_spacing
    line = from + i * step
    if i > 0 {
      crossing = (column, line * line_spacing)
      _ = @cut(line, column, crossing)
    }

    east = @add_piece(column + 1, line * line_spacing + step)
    @links.push(Link { west, east, crossing })
    west = east
  }

  _ = @cut(to, start + (to - from).abs() * line_spacing)
  @links.push(Link { west, east: @last[to] })
}

fn Yard.add_scissors(edit self, start: Int, upper: Int, is_in_line: Bool) {
  middle = (start + 2, upper * line_spacing + 2)
  toes = [upper, upper + 1].map(line => @cut(line, start))
  for line in [upper, upper + 1] { _ = @cut(line, start + line_spacing) }
  for i, (from, to) in [(upper, upper + 1), (upper + 1, upper)] {
    @draw_slashes(start, from, to, is_in_line)
    before = @add_piece(middle.0 - 1, middle.1 - (to - from))
    after = @add_piece(middle.0 + 1, middle.1 + (to - from))
    @links.push(Link { west: toes[i], east: before })
    @links.push(Link { west: before, east: after, crossing: middle })
    @links.push(Link { west: after, east: @last[to] })
  }

  @rows[middle.1][middle.0] = 'X'
}
