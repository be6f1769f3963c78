// Why closing off a standing train's tracks loses no route that keeps clear of it.
part of standing

// The rest has the same labels, and still joins any two tracks that the train leaves clear.
spec fn Stand.is_closed_off(self, railway: Layout, rest: Layout) -> Bool {
  (every id: TrackId {
    rest.tracks.get(Int(id))?.usable == railway.tracks.get(Int(id))?.usable
  })
    and every id: TrackId {
      every is_east_end: Bool {
        if railway.meeting(id, is_east_end) is some((reached, _))
            and not @tracks.has(id)
            and not @covers(railway, reached) {
          rest.meeting(id, is_east_end) == railway.meeting(id, is_east_end)
        }
      }
    }
}

proof fn clear_leg_remains(railway: Layout, rest: Layout, stand: Stand, leg: Leg) {
  require stand.is_closed_off(railway, rest), stand.is_clear_of_leg(railway, leg)
  require railway.follows_rails(leg.tracks, leg.heading)
  claim rest.follows_rails(leg.tracks, leg.heading)

  prove every i in 1..leg.tracks.size {
    rest.stays_on_rails(leg.tracks[i - 1], leg.tracks[i], leg.heading)
  } by {
    prove railway.meeting(leg.tracks[i - 1], leg.heading == :east) is some((reached, _))
      and is_along(railway, leg.tracks, leg.heading, reached)
  }
}

proof fn clear_route_remains(
  railway: Layout,
  rest: Layout,
  stand: Stand,
  trip: Trip,
  route: Route,
) {
  require stand.is_closed_off(railway, rest)
  claim if route.keeps_rules(railway, trip) and stand.is_clear_of(railway, route) {
    route.keeps_rules(rest, trip)
  }

  if route.keeps_rules(railway, trip) and stand.is_clear_of(railway, route) {
    prove every leg in route.legs { rest.follows_rails(leg.tracks, leg.heading) } by {
      clear_leg_remains(railway, rest, stand, leg)
    }
  }
}
