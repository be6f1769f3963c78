// Draws a sketch again, with the numbers of its switches and crossings.
import ./layout { JunctionId, Layout }

// Returns the sketch without its comments, and with each junction's number below its column.
pub fn numbered(text: Str, railway: Layout) -> Text {
  rows = text.lines().map(line => "{line.cut('#').0.trim_end()}")
  first = rows.find_where(row => not row.is_empty()) else return ""
  last = rows.find_last_where(row => not row.is_empty()) else panic("some row isn't empty")
  (rows[first..=last] + number_rows(railway)).join("\n") + "\n"
}

// A number that would run into the one before it goes on a lower row.
fn number_rows(railway: Layout) -> List<Text> {
  var rows = List<Text>()
  for id: JunctionId, junction in railway.junctions {
    column = junction.at.column
    free = rows.find_where(row => row.size < column) else rows.size
    if free == rows.size { rows.push("") }
    rows[free].add(" ".repeat(column - rows[free].size) + "{layout.number(id)}")
  }

  rows
}
