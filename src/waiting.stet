// Finds the best place for one train to wait while the other makes its whole trip.
//
// There are two searches, which give the same answers but are quick on different sketches. This
// file chooses between them, and neither imports it or the other.
// - waiting/sweep/ is for a line with few tracks side by side, however long it is.
// - waiting/growth/ is for a wider yard.
// - waiting/encounter.stet has what they share.
import ./layout { TrackId }
import ./routes { Route }
import ./search
import ./standing
import ./waiting/encounter { Found, Encounter }
import ./waiting/growth/growth
import ./waiting/sweep/survey
import ./waiting/sweep/sweep

// Returns none if there's no place that needs fewer reversals than a plan that's known already.
pub fn best_place(encounter: Encounter, known_reversals: Int?) -> Found? {
  proved require encounter.railway.is_well_formed()

  alone = try search.best_route(encounter.railway, encounter.passing)
  line = survey.of(encounter.railway)
  if not sweep.suits(line) { return growth.best_place(encounter, alone, known_reversals) }

  tracks = try sweep.best_place(encounter, line, known_reversals)
  Found { tracks, passing: route_past(encounter, tracks, alone) }
}

// The passing train's route past a place that the sweep chose. One search around the whole place
// would find as good a route, but perhaps not the same one. So this breaks ties as growth.stet
// does: it lays the place again a track at a time, and keeps each route until it's blocked.
fn route_past(encounter: Encounter, tracks: [TrackId], take alone: Route) -> Route {
  proved require encounter.railway.is_well_formed()

  var passing = alone
  for count in 1..=tracks.size {
    stand = standing.on(tracks[..count], :east)
    if not stand.blocks(encounter.railway, passing) { continue }
    passing = stand.route_around(encounter.railway, encounter.passing)
      else panic("there's a way past the whole")
  }

  passing
}
