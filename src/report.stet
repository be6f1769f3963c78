// Words the program's findings.
import unicode
import ./joins { Heading }
import ./layout { End, JunctionId, Layout }

// Lists the tracks, and then any switches and crossings.
pub fn inventory(railway: Layout) -> Text {
  var tracks = List<List<Text>>(), switches = List<List<Text>>(), crossings = List<List<Text>>()
  for track in railway.tracks {
    usable = track.usable.map(metres => "{metres} m") else "-"
    tracks.push([track.name, usable, end_text(track.west), end_text(track.east)])
  }

  for id: JunctionId, junction in railway.junctions {
    place: List<Text> = ["{layout.number(id)}", "{junction.at.row + 1}:{junction.at.column + 1}"]
    if junction.west.size == junction.east.size {
      crossings.push(place + crossing_columns(railway, id))
    } else {
      switches.push(place + switch_columns(railway, id))
    }
  }

  section(["Track", "Usable", "West end", "East end"], tracks, [:left, :right])
    + section(["Switch", "At", "Splits", "Toe", "Branches"], switches, [])
    + section(["Crossing", "At", "One way", "The other"], crossings, [])
}

fn section(take titles: List<Text>, rows: [List<Text>], alignments: [unicode.Align]) -> Text {
  if rows.is_empty() { return "" }
  var all: List<List<Text>> = [titles]
  all.extend(rows)
  "\n" + unicode.format_table(all, alignments)
}

fn end_text(end: End) -> Text {
  match end {
    :buffer => "buffer stop"
    :open(name) => "{name} (open)"
    :junction(id, :crossing(_)) => "crossing {layout.number(id)}"
    :junction(id, _) => "switch {layout.number(id)}"
  }
}

fn switch_columns(railway: Layout, id: JunctionId) -> List<Text> {
  junction = railway.junctions[id]
  splits: Heading = if junction.east.size == 2 { :east } else { :west }
  toe = junction.toward(splits.opposite())[0]
  branches = junction.toward(splits).map(branch => {
    track = railway.tracks[branch]
    :junction(_, :branch(setting)) = track.end(splits.opposite()) else panic("this is a branch")
    "{setting.name} to {track.name}"
  })

  ["{splits.name}ward", railway.tracks[toe].name, branches.join(", ")]
}

fn crossing_columns(railway: Layout, id: JunctionId) -> List<Text> {
  railway.junctions[id].west.map(from => {
    "{railway.tracks[from].name} to {railway.names(railway.onward(from, :east)).join("")}"
  })
}
