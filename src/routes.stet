// What a route is, and the rules that one has to keep.
import ./joins { Heading }
import ./layout { Layout, TrackId }
import ./sketch { Metres }

// Where a route starts or stops: standing in a track, or off the sketch past a track's open end.
pub type Place = track(TrackId) | open_end(TrackId, Heading)

pub spec fn Place.is_called(self, railway: Layout, name: [u8]) -> Bool {
  match self {
    :track(id) => railway.tracks.get(Int(id)) is some(track) and track.name.bytes == name
    :open_end(id, side) => railway.tracks.get(Int(id)) is some(track)
      and (if side == :east { track.east } else { track.west }) is :open(end_name)
      and end_name.bytes == name
  }
}

pub fn place_named(railway: Layout, name: Str) -> Place? {
  claim if result is some(place) { place.is_called(railway, name.bytes) }
  claim if result is none {
    every place: Place { not place.is_called(railway, name.bytes) }
  }

  for id: TrackId, track in railway.tracks {
    invariant every place: Place {
      if place is :track(earlier) | :open_end(earlier, _) and Int(earlier) < id {
        not place.is_called(railway, name.bytes)
      }
    }

    if track.name == name { return :track(id) }
    for side in Heading.all {
      if track.end(side) is :open(end_name) and end_name == name { return :open_end(id, side) }
    }
  }

  none
}

// The track that a route from or to this place begins or ends on.
pub fn Place.track_id(self) -> TrackId {
  match self {
    :track(id) | :open_end(id, _) => id
  }
}

// Treats one end of any track as an open end, for a part of a trip. The train needn't fit there.
pub fn beyond(track: TrackId, side: Heading) -> Place { :open_end(track, side) }

// Whether a train can wait here. The line beyond an open end is off the sketch.
pub fn Place.holds(self, railway: Layout, train: Metres) -> Bool {
  match self {
    :track(id) => railway.tracks[id].room() >= train
    :open_end(_, _) => true
  }
}

// Whether a train on this track, heading this way, has come to the place.
pub fn Place.is_reached(self, track: TrackId, heading: Heading) -> Bool {
  self == :track(track) or self == :open_end(track, heading)
}

pub data Trip { from: Place, to: Place, train: Metres }

// A run in one direction. Unless it's the last, the train then stands on its last `standing`
// tracks to reverse, and the next leg begins by going back over those.
pub data Leg { heading: Heading, tracks: List<TrackId>, standing: Size = 0 }

pub fn Leg.stand(self) -> [TrackId] { @tracks[@tracks.size - @standing..] }

pub data Route { legs: List<Leg> }

pub fn Route.reversals(self) -> Int { @legs.size - 1 }

// The same route, run from its end to its start.
pub fn Route.reversed(self) -> Route {
  var legs = List<Leg>()
  for i, leg in reverse @legs {
    standing = if i == 0 { 0 } else { @legs[i - 1].standing }
    legs.push(Leg { heading: leg.heading.opposite(), tracks: leg.tracks.reversed(), standing })
  }

  Route { legs }
}

// The train stands on enough labeled track, and then goes back over those very tracks.
spec fn reverses_with_room(railway: Layout, before: Leg, after: Leg, train: Int) -> Bool {
  size = before.tracks.size
  before.standing <= size
    and before.standing <= after.tracks.size
    and before.heading != after.heading
    and railway.labeled_length(before.tracks[size - before.standing..]) >= train
    and every i in 0..before.standing { after.tracks[i] == before.tracks[size - 1 - i] }
}

spec fn fits_at(railway: Layout, place: Place, train: Int) -> Bool {
  :track(id) = place else return true
  railway.tracks.get(Int(id))?.usable is some(metres) and metres >= train
}

// At an open end, the train comes in from beyond it.
spec fn starts_at(leg: Leg, place: Place) -> Bool {
  match place {
    :track(id) => leg.tracks.first() == id
    :open_end(id, side) => leg.tracks.first() == id and leg.heading != side
  }
}

// At an open end, the train goes out past it. It doesn't reverse once it has arrived.
spec fn stops_at(leg: Leg, place: Place) -> Bool {
  leg.standing == 0 and match place {
    :track(id) => leg.tracks.last() == id
    :open_end(id, side) => leg.tracks.last() == id and leg.heading == side
  }
}

// It makes the trip, and keeps rules 1 to 3 of NOTES.md.
pub spec fn Route.keeps_rules(self, railway: Layout, trip: Trip) -> Bool {
  @legs.size > 0
    and starts_at(@legs[0], trip.from)
    and stops_at(@legs[@legs.size - 1], trip.to)
    and (every leg in @legs { railway.follows_rails(leg.tracks, leg.heading) })
    and (every i in 1..@legs.size {
      reverses_with_room(railway, @legs[i - 1], @legs[i], trip.train)
    })
    and fits_at(railway, trip.from, trip.train)
    and fits_at(railway, trip.to, trip.train)
}

// Whether a route makes this trip, and keeps every rule on the way.
pub fn Route.is_safe(self, railway: Layout, trip: Trip) -> Bool {
  claim result == @keeps_rules(railway, trip)

  for i in 1..@legs.size {
    if not can_reverse(railway, @legs[i - 1], @legs[i], trip.train) { return false }
  }

  @legs.all(leg => railway.is_run(leg.tracks, leg.heading))
    and @goes_between(trip.from, trip.to)
    and trip.from.holds(railway, trip.train)
    and trip.to.holds(railway, trip.train)
}

fn can_reverse(railway: Layout, before: Leg, after: Leg, train: Metres) -> Bool {
  claim result == reverses_with_room(railway, before, after, train)

  if before.standing > min(before.tracks.size, after.tracks.size) { return false }
  for i in 0..before.standing {
    if after.tracks[i] != before.tracks[before.tracks.size - 1 - i] { return false }
  }

  after.heading != before.heading and railway.room(before.stand()) >= train
}

fn Route.goes_between(self, from: Place, to: Place) -> Bool {
  first = @legs.first() else return false
  last = @legs.last() else return false
  start = first.tracks.first() else return false
  stop = last.tracks.last() else return false
  from.is_reached(start, first.heading.opposite())
    and to.is_reached(stop, last.heading)
    and last.standing == 0
}
