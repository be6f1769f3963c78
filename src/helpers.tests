// Lets tests speak of tracks, places and routes by name, or choose them at random.
import random { Rng }
import ./joins { Heading }
import ./layout { Layout, TrackId }
import ./routes { Place, Route, Trip }
import ./sketch { Metres }

pub fn ids(railway: Layout, names: Str) -> List<TrackId> {
  names.words().map(name => {
    some(:track(id)) = routes.place_named(railway, name) else panic("no such track")
    id
  })
}

pub fn trip(railway: Layout, from: Str, to: Str, train: Metres) -> Trip {
  Trip {
    from: routes.place_named(railway, from) else panic("no such place"),
    to: routes.place_named(railway, to) else panic("no such place"),
    train,
  }
}

// Writes a route's tracks, with a bar at each reversal.
pub fn written(railway: Layout, route: Route) -> Text {
  route.legs.map(leg => railway.names(leg.tracks).join(" ")).join(" | ")
}

fn places(railway: Layout) -> List<Place> {
  var found = List<Place>()
  for id: TrackId, track in railway.tracks {
    found.push(:track(id))
    for side in Heading.all {
      if track.end(side) is :open(_) { found.push(:open_end(id, side)) }
    }
  }

  found
}

pub fn random_track(edit rng: Rng, railway: Layout) -> TrackId {
  TrackId.at(railway.tracks, rng.below(railway.tracks.size))
}

// The train fits at both ends, and it's at most `longest` metres.
pub fn random_trip(edit rng: Rng, railway: Layout, longest: Int) -> Trip? {
  train: Metres = rng.between(1, longest)
  roomy = places(railway).filter(place => place.holds(railway, train))
  [from, to] = rng.sample(roomy, 2) else return none
  Trip { from, to, train }
}

// Mostly between open ends, since those suit a train of any length. The rest have a 1 m train, and
// start or stop in a track that may have no room for it.
pub fn random_through_trip(edit rng: Rng, railway: Layout, longest: Int) -> Trip {
  open_ends = places(railway).filter(place => place is :open_end(_, _))
  track: Place = :track(random_track(edit rng, railway))
  [from, to] = rng.sample(open_ends + [track], 2) else panic("the line has an open end")
  Trip { from, to, train: if [from, to].has(track) { 1 } else { rng.between(1, longest) } }
}

// A run of up to this many tracks, from west to east.
pub fn random_run(edit rng: Rng, railway: Layout, most: Int) -> List<TrackId> {
  var run = List<TrackId>()
  var choices: List<TrackId> = [random_track(edit rng, railway)]
  while run.size < most and rng.choice(choices) is some(track) {
    run.push(track)
    choices = railway.onward(track, :east)
  }

  run
}
