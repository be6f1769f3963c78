// Lets tests speak of tracks and places by name, or choose them at random.
import random { Rng }
import ./joins { Heading }
import ./layout { Layout, TrackId }
import ./routes { Place, Trip }
import ./sketch { Metres }

pub fn ids(railway: Layout, names: Str) -> List<TrackId> {
  names.words().map(name => {
    some(:track(id)) = routes.place_named(railway, name) else panic("no such track")
    id
  })
}

pub fn trip(railway: Layout, from: Str, to: Str, train: Metres) -> Trip {
  Trip {
    from: routes.place_named(railway, from) else panic("no such place"),
    to: routes.place_named(railway, to) else panic("no such place"),
    train,
  }
}

// The train fits at both ends, and it's at most `longest` metres.
pub fn random_trip(edit rng: Rng, railway: Layout, longest: Int) -> Trip? {
  train: Metres = rng.between(1, longest)
  var places = List<Place>()
  for id: TrackId, track in railway.tracks {
    if track.room() >= train { places.push(:track(id)) }
    for side in Heading.all {
      if track.end(side) is :open(_) { places.push(:open_end(id, side)) }
    }
  }

  [from, to] = rng.sample(places, 2) else return none
  Trip { from, to, train }
}

// A run of up to this many tracks, from west to east.
pub fn random_run(edit rng: Rng, railway: Layout, most: Int) -> List<TrackId> {
  var run = List<TrackId>()
  var choices: List<TrackId> = [TrackId.at(railway.tracks, rng.below(railway.tracks.size))]
  while run.size < most and rng.choice(choices) is some(track) {
    run.push(track)
    choices = railway.onward(track, :east)
  }

  run
}
