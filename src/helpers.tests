// Lets tests speak of tracks and places by name.
import ./layout { Layout, TrackId }
import ./routes { Trip }
import ./sketch { Metres }

pub fn ids(railway: Layout, names: Str) -> List<TrackId> {
  names.words().map(name => {
    some(:track(id)) = routes.place_named(railway, name) else panic("no such track")
    id
  })
}

pub fn trip(railway: Layout, from: Str, to: Str, train: Metres) -> Trip {
  Trip {
    from: routes.place_named(railway, from) else panic("no such place"),
    to: routes.place_named(railway, to) else panic("no such place"),
    train,
  }
}
