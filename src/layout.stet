// The railway that a sketch shows, and which way a train can go on it.
import ./joins { Heading, Slope }
import ./sketch { Cell, Metres }

pub type TrackId = index of Layout.tracks
pub type JunctionId = index of Layout.junctions

// A switch's branch, as a driver sees it from the toe.
pub type Setting = straight | left | right

// How a track meets a junction. The toe is a switch's single end.
pub type Arm = toe | branch(Setting) | crossing(Slope)

// At an open end the line leads off the sketch, so trains can come and go there.
pub type End = buffer | open(Text) | junction(JunctionId, Arm)

// A stretch of line with no switch or crossing in it.
pub data Track {
  name: Text,
  usable: Metres?,
  west: End,
  east: End,
  cells: List<Cell>,  // These run from west to east, and include the junctions at its ends.
}

// A switch or a crossing, and the tracks on each side of it.
pub data Junction { at: Cell, west: List<TrackId>, east: List<TrackId> }

// Junctions are in order from west to east, and so are tracks, by their west ends. So a train
// that's heading east meets rising ids, and can't come back to a place without reversing.
pub data Layout { tracks: List<Track>, junctions: List<Junction> }

pub fn Track.end(self, heading: Heading) -> read End {
  if heading == :east { @east } else { @west }
}

pub fn Junction.toward(self, heading: Heading) -> [TrackId] {
  if heading == :east { @east } else { @west }
}

// Whether a train that enters a junction by one arm can leave it by the other.
table connects(entry: Arm, exit: Arm) -> Bool {
  :toe         | :branch(_)   => true
  :branch(_)   | :toe         => true
  :crossing(a) | :crossing(b) => a == b
  _            | _            => false
}

// The junction at one end of a track, and the arm by which the track meets it.
pub spec fn Layout.meeting(self, id: TrackId, is_east_end: Bool) -> (JunctionId, Arm)? {
  track = try @tracks.get(Int(id))
  :junction(junction, arm) = (if is_east_end { track.east } else { track.west }) else return none
  (junction, arm)
}

// No two tracks meet a junction by the same arm, so a setting picks out one branch.
pub spec fn Layout.has_distinct_arms(self) -> Bool {
  every a: TrackId {
    every b: TrackId {
      every is_east_end: Bool {
        if @meeting(a, is_east_end) is some(met) and @meeting(b, is_east_end) == met { a == b }
      }
    }
  }
}

// Each track leads to a later junction than it comes from, so a run meets no switch twice.
pub spec fn Layout.is_numbered_eastward(self) -> Bool {
  every id: TrackId {
    if @meeting(id, false) is some((west, _)) and @meeting(id, true) is some((east, _)) {
      west < east
    }
  }
}

// Each junction lists the tracks that meet it, so no way on is overlooked.
pub spec fn Layout.lists_every_track(self) -> Bool {
  every id: TrackId {
    every is_east_end: Bool {
      if @meeting(id, is_east_end) is some((at, _)) {
        @junctions.get(Int(at)) is some(junction)
          and (if is_east_end { junction.west } else { junction.east }).has(id)
      }
    }
  }
}

// What the proofs about settings and searches take for granted.
pub spec fn Layout.is_well_formed(self) -> Bool {
  @has_distinct_arms() and @is_numbered_eastward() and @lists_every_track()
}

// Whether the tracks and the junctions agree with each other.
pub fn Layout.fits_together(self) -> Bool {
  claim if result { @is_well_formed() }

  for id: TrackId, track in @tracks {
    if not @has_own_arm(id, :west) or not @has_own_arm(id, :east) { return false }
    if track.west is :junction(west, _) and track.east is :junction(east, _) and west >= east {
      return false
    }
  }

  true
}

// Whether any junction at this end of a track lists it, and no other track with the same arm.
fn Layout.has_own_arm(self, id: TrackId, side: Heading) -> Bool {
  end = @tracks[id].end(side)
  :junction(at, _) = end else return true
  listed = @junctions[at].toward(side.opposite())
  listed.has(id) and listed.all(other => other == id or @tracks[other].end(side) != end)
}

// The tracks meet, and not toe to toe. The move doesn't turn from one branch of a switch into the
// other, and at a crossing it goes straight on.
pub spec fn Layout.stays_on_rails(self, from: TrackId, to: TrackId, heading: Heading) -> Bool {
  (reached, entry) = @meeting(from, heading == :east) else return false
  (left, exit) = @meeting(to, heading == :west) else return false
  is_sharp_turn = entry is :branch(_) and exit is :branch(_)
  changes_at_crossing = (entry is :crossing(_) or exit is :crossing(_)) and entry != exit
  is_toe_to_toe = entry == :toe and exit == :toe
  reached == left and not is_sharp_turn and not changes_at_crossing and not is_toe_to_toe
}

pub spec fn Layout.follows_rails(self, tracks: [TrackId], heading: Heading) -> Bool {
  every i in 1..tracks.size { @stays_on_rails(tracks[i - 1], tracks[i], heading) }
}

// The sum of the lengths on these tracks' labels.
pub spec fn Layout.labeled_length(self, tracks: [TrackId]) -> Int {
  tracks.sum(id => @tracks.get(Int(id))?.usable else 0)
}

// Whether a train can run straight from one track into another.
pub fn Layout.leads_to(self, from: TrackId, to: TrackId, heading: Heading) -> Bool {
  claim result == @stays_on_rails(from, to, heading)

  :junction(reached, entry) = @tracks[from].end(heading) else return false
  :junction(left, exit) = @tracks[to].end(heading.opposite()) else return false
  reached == left and connects(entry, exit)
}

// The tracks that a train can take next.
pub fn Layout.onward(self, from: TrackId, heading: Heading) -> List<TrackId> {
  claim if @lists_every_track() {
    every to: TrackId { result.has(to) == @stays_on_rails(from, to, heading) }
  }

  :junction(id, _) = @tracks[from].end(heading) else return []
  @junctions[id].toward(heading).filter(to => @leads_to(from, to, heading))
}

// Switches and crossings are numbered together, from 1.
pub fn number(id: JunctionId) -> Int { Int(id) + 1 }

pub fn Layout.names(self, tracks: [TrackId]) -> List<Text> { tracks.map(id => @tracks[id].name) }

// The switch between two tracks that follow each other, and how it's set. It's none at a crossing.
pub fn Layout.switch_between(
  self,
  from: TrackId,
  to: TrackId,
  heading: Heading,
) -> (JunctionId, Setting)? {
  match (@tracks[from].end(heading), @tracks[to].end(heading.opposite())) {
    (:junction(id, :branch(setting)), _) | (_, :junction(id, :branch(setting))) => (id, setting)
    else => none
  }
}

// A track with no label is taken to have no room.
pub fn Track.room(self) -> Int { @usable else 0 }

// The room for a train that stands on all of these tracks.
pub fn Layout.room(self, tracks: [TrackId]) -> Int {
  claim result == @labeled_length(tracks)

  tracks.sum(id => @tracks[id].room())
}

// Whether a train can run through these tracks in turn.
pub fn Layout.is_run(self, tracks: [TrackId], heading: Heading) -> Bool {
  claim result == @follows_rails(tracks, heading)

  for i in 1..tracks.size {
    if not @leads_to(tracks[i - 1], tracks[i], heading) { return false }
  }

  true
}
