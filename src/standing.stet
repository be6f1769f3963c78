// What a standing train occupies, and how another gets around it.
part proofs/standing

import ./joins { Heading }
import ./layout { JunctionId, Layout, TrackId }
import ./routes { Leg, Place, Route, Trip }
import ./search

// The tracks under a train, from its tail to its front. It has none if it's off the sketch.
pub data Stand { heading: Heading, tracks: List<TrackId> }

// A train that starts or stops in a track has no front, so either heading will do.
pub fn at(place: Place) -> Stand {
  Stand { heading: :east, tracks: if place is :track(id) { [id] } else { [] } }
}

// The tracks are given from west to east.
pub fn on(tracks: [TrackId], heading: Heading) -> Stand {
  Stand { heading, tracks: if heading == :east { tracks } else { tracks.reversed() } }
}

pub fn Stand.reversed(self) -> Stand {
  Stand { heading: @heading.opposite(), tracks: @tracks.reversed() }
}

// The switch or crossing lies between two of a run's tracks.
pub spec fn is_along(railway: Layout, tracks: [TrackId], heading: Heading, id: JunctionId) -> Bool {
  any i in 1..tracks.size {
    railway.meeting(tracks[i - 1], heading == :east) is some((reached, _)) and reached == id
  }
}

pub spec fn Stand.covers(self, railway: Layout, id: JunctionId) -> Bool {
  is_along(railway, @tracks, @heading, id)
}

spec fn Stand.is_clear_of_leg(self, railway: Layout, leg: Leg) -> Bool {
  (every track in leg.tracks { not @tracks.has(track) }) and every id: JunctionId {
    not (@covers(railway, id) and is_along(railway, leg.tracks, leg.heading, id))
  }
}

// The route uses no track, switch or crossing that's under the train.
pub spec fn Stand.is_clear_of(self, railway: Layout, route: Route) -> Bool {
  every leg in route.legs { @is_clear_of_leg(railway, leg) }
}

fn junctions_along(railway: Layout, tracks: [TrackId], heading: Heading) -> Set<JunctionId> {
  claim every id: JunctionId { result.has(id) == is_along(railway, tracks, heading, id) }

  var passed = Set<JunctionId>()
  for i in 1..tracks.size {
    if railway.tracks[tracks[i - 1]].end(heading) is :junction(id, _) { passed.add(id) }
  }

  passed
}

pub fn Stand.blocks(self, railway: Layout, route: Route) -> Bool {
  claim result == not @is_clear_of(railway, route)

  tracks = Set.of(@tracks)
  junctions = junctions_along(railway, @tracks, @heading)
  route.legs.any(leg => {
    leg.tracks.any(track => tracks.has(track))
      or junctions_along(railway, leg.tracks, leg.heading).has_any(junctions)
  })
}

// The railway as another train finds it. There are buffers at each end of the tracks under this
// one, and all around the switches and crossings between them.
pub fn Stand.close_off(self, railway: Layout) -> Layout {
  proved require railway.is_well_formed()
  claim result.is_well_formed() and @is_closed_off(railway, result)

  tracks = Set.of(@tracks)
  junctions = junctions_along(railway, @tracks, @heading)
  var rest = railway
  for id: TrackId, edit track in rest.tracks {
    if tracks.has(id) or (track.west is :junction(west, _) and junctions.has(west)) {
      track.west = :buffer
    }

    if tracks.has(id) or (track.east is :junction(east, _) and junctions.has(east)) {
      track.east = :buffer
    }
  }

  rest
}

// The best route for another train, of those that keep clear of this one.
pub fn Stand.route_around(self, railway: Layout, trip: Trip) -> Route? {
  proved require railway.is_well_formed()
  claim every other: Route {
    if other.keeps_rules(railway, trip) and @is_clear_of(railway, other) {
      result is some(route) and route.legs.size <= other.legs.size
    }
  }

  // Buffers wouldn't stop a trip that begins and ends on one of the tracks under the train.
  if @tracks.has(trip.from.track_id()) { return none }

  rest = @close_off(railway)
  prove every other: Route {
    if other.keeps_rules(railway, trip) and @is_clear_of(railway, other) {
      other.keeps_rules(rest, trip)
    }
  } by {
    clear_route_remains(railway, rest, self, trip, other)
  }

  search.best_route(rest, trip)
}
