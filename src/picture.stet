// Draws a sketch again, with the numbers of its switches and crossings, and perhaps one route.
import ./layout { JunctionId, Layout }
import ./routes { Route }
import ./sketch { Cell }

// Returns the sketch without its comments, and with each junction's number below its column.
pub fn numbered(text: Str, railway: Layout) -> Text {
  rows = text.lines().map(line => "{line.cut('#').0.trim_end()}")
  first = rows.find_where(row => not row.is_empty()) else return ""
  last = rows.find_last_where(row => not row.is_empty()) else panic("some row isn't empty")
  (rows[first..=last] + number_rows(railway)).join("\n") + "\n"
}

// Like `numbered`, with the track that a route doesn't use drawn in dots.
pub fn of_route(text: Str, railway: Layout, route: Route) -> Text {
  used = route.legs.flat_map(leg => leg.tracks).flat_map(id => railway.tracks[id].cells)
  unused = Set.of(railway.tracks.flat_map(track => track.cells)).difference(Set.of(used))
  var dotted = ""
  for row, line in text.lines() {
    var is_dotted = false
    for glyph in sketch.glyphs(line) {
      // An accent goes with the letter before it.
      if glyph.width > 0 { is_dotted = unused.has(Cell { column: glyph.column, row }) }
      if is_dotted { dotted.add(".".repeat(glyph.width)) } else { dotted.push_char(glyph.char) }
    }

    dotted.add("\n")
  }

  numbered(dotted, railway)
}

// A number that would run into the one before it goes on a lower row.
fn number_rows(railway: Layout) -> List<Text> {
  var rows = List<Text>()
  for id: JunctionId, junction in railway.junctions {
    column = junction.at.column
    free = rows.find_where(row => row.size < column) else rows.size
    if free == rows.size { rows.push("") }
    rows[free].add(" ".repeat(column - rows[free].size) + "{layout.number(id)}")
  }

  rows
}
