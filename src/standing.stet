// What a standing train occupies, and how another gets around it.
import ./joins { Heading }
import ./layout { JunctionId, Layout, TrackId }
import ./routes { Place, Route, Trip }
import ./search

// The tracks under a train, from its tail to its front. It has none if it's off the sketch.
pub data Stand { heading: Heading, tracks: List<TrackId> }

// A train that starts or stops in a track has no front, so either heading will do.
pub fn at(place: Place) -> Stand {
  Stand { heading: :east, tracks: if place is :track(id) { [id] } else { [] } }
}

// The tracks are given from west to east.
pub fn on(tracks: [TrackId], heading: Heading) -> Stand {
  Stand { heading, tracks: if heading == :east { tracks } else { tracks.reversed() } }
}

pub fn Stand.reversed(self) -> Stand {
  Stand { heading: @heading.opposite(), tracks: @tracks.reversed() }
}

// The switches and crossings between the tracks of a run.
fn junctions_along(railway: Layout, tracks: [TrackId], heading: Heading) -> Set<JunctionId> {
  var passed = Set<JunctionId>()
  for i in 1..tracks.size {
    if railway.tracks[tracks[i - 1]].end(heading) is :junction(id, _) { passed.add(id) }
  }

  passed
}

// Whether a route uses any track, switch or crossing that's under the train.
pub fn Stand.blocks(self, railway: Layout, route: Route) -> Bool {
  tracks = Set.of(@tracks)
  junctions = junctions_along(railway, @tracks, @heading)
  route.legs.any(leg => {
    leg.tracks.any(track => tracks.has(track))
      or junctions_along(railway, leg.tracks, leg.heading).has_any(junctions)
  })
}

// The railway as another train finds it. There are buffers at each end of the tracks under this
// one, and all around the switches and crossings between them.
pub fn Stand.close_off(self, railway: Layout) -> Layout {
  proved require railway.is_well_formed()
  claim result.is_well_formed()

  tracks = Set.of(@tracks)
  junctions = junctions_along(railway, @tracks, @heading)
  var rest = railway
  for id: TrackId, edit track in rest.tracks {
    if tracks.has(id) or (track.west is :junction(west, _) and junctions.has(west)) {
      track.west = :buffer
    }

    if tracks.has(id) or (track.east is :junction(east, _) and junctions.has(east)) {
      track.east = :buffer
    }
  }

  rest
}

// The best route for another train, of those that keep clear of this one.
pub fn Stand.route_around(self, railway: Layout, trip: Trip) -> Route? {
  proved require railway.is_well_formed()

  route = try search.best_route(@close_off(railway), trip)

  // Buffers don't stop a trip that begins and ends on one of the tracks under the train.
  if @blocks(railway, route) { none } else { route }
}
