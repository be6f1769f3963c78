// Follows a sketch's lines to recover its tracks, switches and crossings.
import ./joins { Heading, Joins, Slope, neighbour }
import ./layout { Arm, End, Junction, JunctionId, Layout, Track, TrackId }
import ./sketch { Cell, Label, Mistake, Sketch, Word }

// What's known of a sketch's cells, for following its tracks.
type Tracer {
  joins: Map<Cell, Joins>,
  junction_ids: Map<Cell, JunctionId>,
  labels: Map<Cell, Label>,
  end_names: Map<(Cell, Heading), Text>,
}

pub fn read(text: Str) -> Layout {
  claim if succeeds { result.is_well_formed() }

  drawn = sketch.read(text)
  check_names(drawn)
  all_joins = joins.find(drawn.marks)
  cells = all_joins.keys().sorted()
  junctions =
    cells.filter(at => all_joins[at].is_junction()).map(at => Junction { at, west: [], east: [] })

  var layout = Layout { tracks: [], junctions }
  var tracer = Tracer {
    end_names: Map.of(drawn.words, word => (named_end(all_joins, word), word.text)),
    labels: Map.of(drawn.labels, label => (label.at, label)),
    junction_ids: Map(),
    joins: all_joins,
  }

  for id: JunctionId, junction in layout.junctions { tracer.junction_ids[junction.at] = id }

  for at in cells {
    here = tracer.joins[at]
    if here.is_junction() {
      for slope in here.east { add_track(edit layout, tracer.follow(at, slope)) }
    } else if here.west.is_empty() {
      add_track(edit layout, tracer.follow(at, here.east.first()))
    }
  }

  name_other_tracks(edit layout, drawn)
  if not layout.fits_together() {
    panic("the tracks that were traced don't fit their junctions")
  }

  layout
}

fn written_names(drawn: Sketch) -> List<(Cell, Text)> {
  drawn.words.map(word => (word.at, word.text))
    + drawn.labels.filter_map(label => (label.at, try label.name))
}

fn check_names(drawn: Sketch) {
  var seen = Set<Text>()
  for (at, name) in written_names(drawn) {
    if seen.has(name) { fail Mistake { at, problem: :repeated_name } }
    seen.add(name)
  }
}

// Returns the end of a line that a word stands next to, with at most a space between them.
fn named_end(all_joins: Map<Cell, Joins>, word: Word) -> (Cell, Heading) {
  var ends = List<(Cell, Heading)>()
  for (edge, step, heading) in [(word.at, -1, Heading.east), (word.last, 1, Heading.west)] {
    cell = [edge.moved(step, 0), edge.moved(2 * step, 0)].first_where(near => all_joins.has(near))
      else continue
    if all_joins[cell].toward(heading).is_empty() { ends.push((cell, heading)) }
  }

  [end] = ends else fail Mistake { at: word.at, problem: :stray_word }
  end
}

// Follows a track east to its other end. It has no first slope if it's a single dash.
fn Tracer.follow(self, start: Cell, first_slope: Slope?) -> Track {
  var cells: List<Cell> = [start], at = start, next = first_slope, last_slope = first_slope
  while next is some(slope) {
    at = neighbour(at, :east, slope)
    cells.push(at)
    last_slope = slope
    next = if @joins[at].is_junction() { none } else { @joins[at].east.first() }
  }

  labels = cells.filter_map(cell => try @labels.get(cell))
  if labels.size > 1 { fail Mistake { at: labels[1].at, problem: :second_label } }
  track = Track {
    name: labels.first()?.name else "",
    usable: labels.first()?.usable,
    west: @end_at(start, :west, first_slope),
    east: @end_at(at, :east, last_slope),
    cells,
  }

  // A label that's written above or beside its track would otherwise become a track of its own.
  if labels.first() is some(label) and label.at == start and label.last == at {
    fail Mistake { at: start, problem: :loose_label }
  }

  // A diagonal that's a column out as it crosses a line would otherwise become two switches.
  if at == start.moved(1, 0) and [start, at].all(cell => @joins[cell].is_switch()) {
    fail Mistake { at, problem: :close_switches }
  }

  // A bend that's drawn a column too long would otherwise become a switch.
  if track.cells.size == 2 and (track.west == :buffer) != (track.east == :buffer) {
    (stub, other) = if track.west == :buffer { (start, track.east) } else { (at, track.west) }
    if other is :junction(_, :branch(_)) { fail Mistake { at: stub, problem: :overhang } }
  }

  track
}

// What a track ends in, if a train on it reaches this cell with this heading and slope.
fn Tracer.end_at(self, at: Cell, heading: Heading, slope: Slope?) -> End {
  if @junction_ids.get(at) is some(id) {
    arriving = slope else panic("a track that meets a junction has a slope")
    return :junction(id, arm(@joins[at], heading, arriving))
  }

  if @end_names.get((at, heading)) is some(name) { :open(name) } else { :buffer }
}

// Whether one track is to the left of another, for a driver who looks along both from where they
// part. Rows count downward, so the cross product is positive if the other is clockwise from it.
spec fn is_left_of(one: Slope, other: Slope, looking: Heading) -> Bool {
  forward = if looking == :east { 1 } else { -1 }
  (columns, rows) = (forward, forward * one.drop)
  (other_columns, other_rows) = (forward, forward * other.drop)
  columns * other_rows - rows * other_columns > 0
}

// How a track meets a junction, if a train on it gets there with this heading and slope.
fn arm(junction: Joins, heading: Heading, slope: Slope) -> Arm {
  spec near = if heading == :east { junction.west } else { junction.east }
  spec far = if heading == :east { junction.east } else { junction.west }
  claim if near.size == 1 and far.size == 2 { result == :toe }
  claim if near.size == 2 and near == far { result == :crossing(slope) }

  // A branch is straight if it's in line with the toe, and otherwise on its side of the other one.
  claim if far is [toe] and near.size == 2 and near.has(slope) {
    other = if near[0] == slope { near[1] } else { near[0] }
    looking: Heading = if heading == :east { :west } else { :east }
    result is :branch(setting)
      and (setting == :straight) == (slope == toe)
      and (setting == :left) == (slope != toe and is_left_of(slope, other, looking))
  }

  if junction.is_crossing() { return :crossing(slope) }
  [first_branch, _] = junction.toward(heading.opposite()) else return :toe
  if junction.toward(heading) == [slope] { return :branch(:straight) }

  // Whichever way a driver faces, a rising track is to the left of a level or a falling one.
  :branch(if slope == first_branch { :left } else { :right })
}

fn add_track(edit layout: Layout, take track: Track) {
  (west, east) = (track.west, track.east)
  layout.tracks.push(track)
  id = TrackId.at(layout.tracks, layout.tracks.size - 1)
  if west is :junction(junction, _) { layout.junctions[junction].east.push(id) }
  if east is :junction(junction, _) { layout.junctions[junction].west.push(id) }
}

// Calls them T1, T2 and so on, apart from any such names that the sketch uses.
fn name_other_tracks(edit layout: Layout, drawn: Sketch) {
  taken = Set.of(written_names(drawn).map(((_, name)) => name))
  var number = 1
  for edit track in layout.tracks {
    if not track.name.is_empty() { continue }
    while taken.has("T{number}") { number += 1 }
    track.name = "T{number}"
    number += 1
  }
}
