// The railway that a sketch shows, and which way a train can go on it.
import ./joins { Heading, Slope }
import ./sketch { Cell, Metres }

pub type TrackId = index of Layout.tracks
pub type JunctionId = index of Layout.junctions

// A switch's branch, as a driver sees it from the toe.
pub type Setting = straight | left | right

// How a track meets a junction. The toe is a switch's single end.
pub type Arm = toe | branch(Setting) | crossing(Slope)

// At an open end the line leads off the sketch, so trains can come and go there.
pub type End = buffer | open(Text) | junction(JunctionId, Arm)

// A stretch of line with no switch or crossing in it.
pub data Track {
  name: Text,
  usable: Metres?,
  west: End,
  east: End,
  cells: List<Cell>,  // These run from west to east, and include the junctions at its ends.
}

// A switch or a crossing, and the tracks on each side of it.
pub data Junction { at: Cell, west: List<TrackId>, east: List<TrackId> }

// Junctions are in order from west to east, and so are tracks, by their west ends. So a train
// that's heading east meets rising ids, and can't come back to a place without reversing.
pub data Layout { tracks: List<Track>, junctions: List<Junction> }

pub fn Track.end(self, heading: Heading) -> read End {
  if heading == :east { @east } else { @west }
}

pub fn Junction.toward(self, heading: Heading) -> [TrackId] {
  if heading == :east { @east } else { @west }
}

// Whether a train that enters a junction by one arm can leave it by the other.
table connects(entry: Arm, exit: Arm) -> Bool {
  :toe         | :branch(_)   => true
  :branch(_)   | :toe         => true
  :crossing(a) | :crossing(b) => a == b
  _            | _            => false
}

// Whether a train can run straight from one track into another.
pub fn Layout.leads_to(self, from: TrackId, to: TrackId, heading: Heading) -> Bool {
  :junction(reached, entry) = @tracks[from].end(heading) else return false
  :junction(left, exit) = @tracks[to].end(heading.opposite()) else return false
  reached == left and connects(entry, exit)
}

// The tracks that a train can take next.
pub fn Layout.onward(self, from: TrackId, heading: Heading) -> List<TrackId> {
  :junction(id, _) = @tracks[from].end(heading) else return []
  @junctions[id].toward(heading).filter(to => @leads_to(from, to, heading))
}

// Switches and crossings are numbered together, from 1.
pub fn number(id: JunctionId) -> Int { Int(id) + 1 }

pub fn Layout.names(self, tracks: [TrackId]) -> List<Text> { tracks.map(id => @tracks[id].name) }

// The switch between two tracks that follow each other, and how it's set. It's none at a crossing.
pub fn Layout.switch_between(
  self,
  from: TrackId,
  to: TrackId,
  heading: Heading,
) -> (JunctionId, Setting)? {
  match (@tracks[from].end(heading), @tracks[to].end(heading.opposite())) {
    (:junction(id, :branch(setting)), _) | (_, :junction(id, :branch(setting))) => (id, setting)
    else => none
  }
}

// A track with no label is taken to have no room.
pub fn Track.room(self) -> Int { @usable else 0 }

// The room for a train that stands on all of these tracks.
pub fn Layout.room(self, tracks: [TrackId]) -> Int { tracks.sum(id => @tracks[id].room()) }

// Whether a train can run through these tracks in turn.
pub fn Layout.is_run(self, tracks: [TrackId], heading: Heading) -> Bool {
  for i in 1..tracks.size {
    if not @leads_to(tracks[i - 1], tracks[i], heading) { return false }
  }

  true
}
