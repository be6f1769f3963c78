// Why the search finds a route whenever there is one, with no more reversals than it needs.
//
// Every move that can follow a settled one is settled too, or is in the queue. So any route has to
// leave the settled moves by way of a candidate in the queue, and the cheapest is taken first.
part of search

spec fn is_settled(settled: Settled, track: TrackId, heading: Heading, reversals: Int) -> Bool {
  settled.get(Move { track, heading }) is some(best) and best.cost.reversals <= reversals
}

spec fn is_queued(queue: [Candidate], track: TrackId, heading: Heading, reversals: Int) -> Bool {
  any queued in queue {
    queued.move.track == track
      and queued.move.heading == heading
      and queued.cost.reversals <= reversals
  }
}

// The queue has lost nothing, and what it has gained has at least this many reversals.
spec fn only_gains(before: [Candidate], after: [Candidate], reversals: Int) -> Bool {
  (every queued in before { after.has(queued) })
    and every queued in after { before.has(queued) or queued.cost.reversals >= reversals }
}

spec fn is_offered(
  settled: Settled,
  queue: [Candidate],
  track: TrackId,
  heading: Heading,
  reversals: Int,
) -> Bool {
  is_settled(settled, track, heading, reversals) or is_queued(queue, track, heading, reversals)
}

spec fn offers_remain(
  was_settled: Settled,
  old_queue: [Candidate],
  settled: Settled,
  queue: [Candidate],
) -> Bool {
  every track: TrackId {
    every heading: Heading {
      every reversals: Int {
        if is_offered(was_settled, old_queue, track, heading, reversals) {
          is_offered(settled, queue, track, heading, reversals)
        }
      }
    }
  }
}

spec fn is_started(trip: Trip, settled: Settled, queue: [Candidate]) -> Bool {
  match trip.from {
    :track(track) =>
      is_offered(settled, queue, track, :east, 0) and is_offered(settled, queue, track, :west, 0)
    :open_end(track, side) => is_offered(settled, queue, track, side.opposite(), 0)
  }
}

// This move doesn't end the trip, and every move that can follow it has been offered.
spec fn is_followed(
  railway: Layout,
  trip: Trip,
  room: Map<Move, Int>,
  settled: Settled,
  queue: [Candidate],
  move: Move,
  reversals: Int,
) -> Bool {
  not trip.to.is_reached(move.track, move.heading)
    and (every next: TrackId {
      if railway.stays_on_rails(move.track, next, move.heading) {
        is_offered(settled, queue, next, move.heading, reversals)
      }
    })
    and if room_at(room, move.track, move.heading) >= trip.train {
      is_offered(settled, queue, move.track, move.heading.opposite(), reversals + 1)
    }
}

spec fn is_all_followed(
  railway: Layout,
  trip: Trip,
  room: Map<Move, Int>,
  settled: Settled,
  queue: [Candidate],
) -> Bool {
  every move, best in settled {
    is_followed(railway, trip, room, settled, queue, move, best.cost.reversals)
  }
}

proof fn room_covers_stand(railway: Layout, room: Map<Move, Int>, leg: Leg, first: Int) {
  require misses_no_room(railway, room), railway.follows_rails(leg.tracks, leg.heading)
  require 0 <= first < leg.tracks.size
  claim room_at(room, leg.tracks[first], leg.heading) >= railway.labeled_length(leg.tracks[first..])
  decreases leg.tracks.size - first

  if first + 1 < leg.tracks.size { room_covers_stand(railway, room, leg, first + 1) }
}

// Suppose that there's a route with fewer reversals than anything in the queue.
spec fn beats_queue(
  railway: Layout,
  trip: Trip,
  room: Map<Move, Int>,
  settled: Settled,
  queue: [Candidate],
  route: Route,
) -> Bool {
  misses_no_room(railway, room)
    and is_started(trip, settled, queue)
    and is_all_followed(railway, trip, room, settled, queue)
    and route.keeps_rules(railway, trip)
    and every queued in queue { queued.cost.reversals >= route.legs.size }
}

// Then once one track of a leg is settled, so are the rest.
proof fn rest_is_settled(
  railway: Layout,
  trip: Trip,
  room: Map<Move, Int>,
  settled: Settled,
  queue: [Candidate],
  route: Route,
  k: Int,
  first: Int,
  i: Int,
) {
  require beats_queue(railway, trip, room, settled, queue, route)
  require 0 <= k < route.legs.size, 0 <= first <= i < route.legs[k].tracks.size
  require is_settled(settled, route.legs[k].tracks[first], route.legs[k].heading, k)
  claim is_settled(settled, route.legs[k].tracks[i], route.legs[k].heading, k)
  decreases i

  if i > first {
    leg = route.legs[k]
    rest_is_settled(railway, trip, room, settled, queue, route, k, first, i - 1)
    move = Move { track: leg.tracks[i - 1], heading: leg.heading }
    prove is_followed(railway, trip, room, settled, queue, move, settled[move].cost.reversals)
  }
}

// Where the search takes up a leg: at the last track that the train stood on to reverse.
spec fn entry(route: Route, k: Int) -> Int {
  if k <= 0 or k > route.legs.size { 0 } else { route.legs[k - 1].standing - 1 }
}

// And every track of every leg is settled, though those before the entry may be the other way
// round.
proof fn leg_is_settled(
  railway: Layout,
  trip: Trip,
  room: Map<Move, Int>,
  settled: Settled,
  queue: [Candidate],
  route: Route,
  k: Int,
) {
  require beats_queue(railway, trip, room, settled, queue, route), 0 <= k < route.legs.size
  claim 0 <= entry(route, k) < route.legs[k].tracks.size
  claim every i, track in route.legs[k].tracks {
    is_settled(settled, track, route.legs[k].heading, k)
      or (i < entry(route, k) and is_settled(settled, track, route.legs[k].heading.opposite(), k))
  }

  decreases k

  leg = route.legs[k]
  if k > 0 {
    leg_is_settled(railway, trip, room, settled, queue, route, k - 1)
    before = route.legs[k - 1]
    tail = before.tracks.size - before.standing
    room_covers_stand(railway, room, before, tail)
    move = Move { track: before.tracks[tail], heading: before.heading }
    if is_settled(settled, move.track, move.heading, k - 1) {
      prove is_followed(railway, trip, room, settled, queue, move, settled[move].cost.reversals)
    }
  }

  prove every i in entry(route, k)..leg.tracks.size {
    is_settled(settled, leg.tracks[i], leg.heading, k)
  } by {
    rest_is_settled(railway, trip, room, settled, queue, route, k, entry(route, k), i)
  }
}

// But no settled move ends the trip, so there's no such route.
proof fn no_route_beats_queue(
  railway: Layout,
  trip: Trip,
  room: Map<Move, Int>,
  settled: Settled,
  queue: [Candidate],
  route: Route,
) {
  claim not beats_queue(railway, trip, room, settled, queue, route)

  if beats_queue(railway, trip, room, settled, queue, route) {
    leg_is_settled(railway, trip, room, settled, queue, route, route.legs.size - 1)
  }
}
