// Finds the best route for a trip.
//
// A train that reverses leaves by the end where it entered the first track that it stands on,
// however far its front went. So the search treats a reversal as turning back on that one track,
// which is allowed if there's enough room from there onward.
part proofs/search

import ./joins { Heading }
import ./layout { Layout, TrackId }
import ./routes { Leg, Place, Route, Trip }
import ./sketch { Metres }
import ./ways { Move, misses_no_room, room_at }

// Routes are compared field by field. A usable length isn't a distance, so it plays no part.
pub data Cost { reversals: Int = 0, turnouts: Int = 0, tracks: Int = 0 }

pub Cost is Ordered

data Candidate { cost: Cost, move: Move, previous: Move? }

// The cheapest way to make each move.
type Settled = Map<Move, Candidate>

// The moves that the search chose, before they're split into legs.
data Course { moves: List<Move>, reversals: Int }

// Returns none if there's no route, or if the train doesn't fit where it starts or stops.
pub fn best_route(railway: Layout, trip: Trip) -> Route? {
  proved require railway.is_well_formed()
  claim if result is some(route) { route.keeps_rules(railway, trip) }

  // If any route keeps the rules, one is found, and it has no more reversals.
  claim every other: Route {
    if other.keeps_rules(railway, trip) {
      result is some(route) and route.legs.size <= other.legs.size
    }
  }

  if not trip.from.holds(railway, trip.train) or not trip.to.holds(railway, trip.train) {
    return none
  }

  room_ahead = ways.measure_room(railway, off_sketch: 0)
  course = try cheapest_course(railway, trip, room_ahead)
  route = Route { legs: split_into_legs(railway, course.moves, trip.train, room_ahead) }
  if not route.is_safe(railway, trip) { panic("the search proposed a route that breaks a rule") }
  if route.legs.size != course.reversals + 1 {
    panic("the route isn't the one that the search chose")
  }

  route
}

// The longest train that has a route, up to the trip's own. Any shorter one has a route too.
pub fn longest_train(railway: Layout, trip: Trip) -> Metres? {
  proved require railway.is_well_formed()

  var possible = 0, impossible = trip.train + 1
  while impossible - possible > 1 {
    train = (possible + impossible) / 2
    if best_route(railway, Trip { ..trip, train }) is none {
      impossible = train
    } else {
      possible = train
    }
  }

  Metres.of(possible)
}

// What the search would count for a route, whose train begins on this many of its tracks. Drawing
// forward to reverse isn't counted, and nor is coming back over those tracks.
pub fn cost_of(railway: Layout, route: Route, first_standing: Size = 1) -> Cost {
  var total = Cost { reversals: route.reversals() }, standing = first_standing
  for leg in route.legs {
    for i in standing..leg.tracks.size - max(leg.standing - 1, 0) {
      total.tracks += 1
      if takes_turnout(railway, leg.tracks[i - 1], leg.tracks[i], leg.heading) {
        total.turnouts += 1
      }
    }

    standing = leg.standing
  }

  total
}

// The fewest reversals that it takes to make each move, for a train that starts at this place.
pub fn fewest_reversals(
  railway: Layout,
  from: Place,
  train: Metres,
  room_ahead: Map<Move, Int>,
) -> Map<Move, Int> {
  proved require railway.is_well_formed()

  var queue = Heap<Candidate>(), fewest = Map<Move, Int>()
  if not from.holds(railway, train) { return fewest }
  for move in first_moves(from) {
    offer(edit queue, Candidate { cost: Cost {}, move, previous: none })
  }

  while take_cheapest(edit queue) is some(best) {
    if fewest.has(best.move) { continue }
    fewest[best.move] = best.cost.reversals
    offer_next_moves(edit queue, railway, train, room_ahead, best)
  }

  fewest
}

fn first_moves(from: Place) -> List<Move> {
  match from {
    :track(track) => Heading.all.map(heading => Move { track, heading })
    :open_end(track, side) => [Move { track, heading: side.opposite() }]
  }
}

// Whether a train takes a left or right branch to get from one track into the other.
fn takes_turnout(railway: Layout, from: TrackId, to: TrackId, heading: Heading) -> Bool {
  railway.switch_between(from, to, heading) is some((_, :left | :right))
}

// Dijkstra's algorithm. graph.Search isn't used because its costs are single numbers.
fn cheapest_course(railway: Layout, trip: Trip, room_ahead: Map<Move, Int>) -> Course? {
  proved require railway.is_well_formed() and misses_no_room(railway, room_ahead)
  claim every route: Route {
    if route.keeps_rules(railway, trip) {
      result is some(course) and course.reversals < route.legs.size
    }
  }

  var queue = Heap<Candidate>(), settled = Settled()
  starts = first_moves(trip.from)
  for i, move in starts {
    invariant is_heap(queue.items(), is_cheaper)
    invariant every j in 0..i {
      is_queued(queue.items(), starts[j].track, starts[j].heading, 0)
    }

    offer(edit queue, Candidate { cost: Cost {}, move, previous: none })
  }

  loop {
    invariant is_heap(queue.items(), is_cheaper)
    invariant is_started(trip, settled, queue.items())
    invariant is_all_followed(railway, trip, room_ahead, settled, queue.items())
    invariant every _, best in settled {
      every queued in queue.items() { best.cost.reversals <= queued.cost.reversals }
    }

    // Whatever comes off the queue next has no more reversals than any route.
    spec old_queue = queue.items()
    spec was_settled = settled
    prove every route: Route {
      not beats_queue(railway, trip, room_ahead, settled, old_queue, route)
    } by {
      no_route_beats_queue(railway, trip, room_ahead, settled, old_queue, route)
    }

    best = try take_cheapest(edit queue)
    if settled.has(best.move) {
      prove offers_remain(was_settled, old_queue, settled, queue.items())
      continue
    }

    settled[best.move] = best
    if trip.to.is_reached(best.move.track, best.move.heading) {
      return Course { moves: moves_up_to(best.move, settled), reversals: best.cost.reversals }
    }

    offer_next_moves(edit queue, railway, trip.train, room_ahead, best)
    prove offers_remain(was_settled, old_queue, settled, queue.items())
    prove is_followed(
      railway,
      trip,
      room_ahead,
      settled,
      queue.items(),
      best.move,
      best.cost.reversals,
    )
  }
}

fn offer_next_moves(
  edit queue: Heap<Candidate>,
  railway: Layout,
  train: Metres,
  room_ahead: Map<Move, Int>,
  last: Candidate,
) {
  proved require railway.is_well_formed() and is_heap(queue.items(), is_cheaper)
  claim is_heap(queue.items(), is_cheaper)
  claim only_gains(old queue.items(), queue.items(), last.cost.reversals)
  claim every next: TrackId {
    if railway.stays_on_rails(last.move.track, next, last.move.heading) {
      is_queued(queue.items(), next, last.move.heading, last.cost.reversals)
    }
  }

  claim if room_at(room_ahead, last.move.track, last.move.heading) >= train {
    is_queued(queue.items(), last.move.track, last.move.heading.opposite(), last.cost.reversals + 1)
  }

  Candidate { cost, move, .. } = last
  choices = railway.onward(move.track, move.heading)
  for i, track in choices {
    // The queue stays a heap, so its cheapest candidate is still taken first.
    invariant is_heap(queue.items(), is_cheaper)

    // It loses nothing, and gains nothing with fewer reversals than the last move.
    invariant only_gains(old queue.items(), queue.items(), cost.reversals)
    invariant every j in 0..i {
      is_queued(queue.items(), choices[j], move.heading, cost.reversals)
    }

    turnouts = cost.turnouts
      + if takes_turnout(railway, move.track, track, move.heading) { 1 } else { 0 }
    onward = Cost { ..cost, turnouts, tracks: cost.tracks + 1 }
    offer(edit queue, Candidate { cost: onward, move: Move { ..move, track }, previous: move })
  }

  if room_ahead[move] >= train {
    back = Cost { ..cost, reversals: cost.reversals + 1 }
    offer(edit queue, Candidate { cost: back, move: move.reversed(), previous: move })
  }
}

fn offer(edit queue: Heap<Candidate>, candidate: Candidate) {
  proved require is_heap(queue.items(), is_cheaper)
  claim is_heap(queue.items(), is_cheaper)
  claim every each: Candidate {
    queue.items().has(each) == ((old queue.items()).has(each) or each == candidate)
  }

  claim queue.items().has(candidate)

  queue.push(candidate, is_cheaper)
}

fn take_cheapest(edit queue: Heap<Candidate>) -> Candidate? {
  proved require is_heap(queue.items(), is_cheaper)
  claim is_heap(queue.items(), is_cheaper)
  claim (result is none) == (old queue.items()).is_empty()
  claim if result is some(best) {
    (old queue.items()).has(best)
      and (every each in queue.items() { (old queue.items()).has(each) })
      and every each in old queue.items() {
        best.cost.reversals <= each.cost.reversals and (each == best or queue.items().has(each))
      }
  }

  queue.pop(is_cheaper)
}

fn is_cheaper(a: Candidate, b: Candidate) -> Bool {
  // Fewer reversals come first, then fewer left or right branches, and then fewer tracks.
  claim result
    == ((a.cost.reversals, a.cost.turnouts, a.cost.tracks)
      < (b.cost.reversals, b.cost.turnouts, b.cost.tracks))

  a.cost < b.cost
}

fn moves_up_to(last: Move, settled: Settled) -> List<Move> {
  var moves: List<Move> = [last]
  while settled[moves[moves.size - 1]].previous is some(previous) { moves.push(previous) }
  moves.reversed()
}

fn split_into_legs(
  railway: Layout,
  moves: [Move],
  train: Metres,
  room_ahead: Map<Move, Int>,
) -> List<Leg> {
  var legs = List<Leg>(), tracks: List<TrackId> = [moves[0].track], heading = moves[0].heading
  for move in moves[1..] {
    if move.heading == heading {
      tracks.push(move.track)
      continue
    }

    stand = draw_forward(railway, move.reversed(), train, room_ahead)
    tracks.extend(stand[1..])
    legs.push(Leg { heading, tracks, standing: stand.size })
    tracks = stand.reversed()
    heading = move.heading
  }

  legs.push(Leg { heading, tracks })
  legs
}

// Returns the tracks that a train stands on once its tail is inside the first. At each switch it
// goes straight on, if there's room that way.
pub fn draw_forward(
  railway: Layout,
  first: Move,
  train: Metres,
  room_ahead: Map<Move, Int>,
) -> List<TrackId> {
  var stand = List<TrackId>(), track = first.track, needed: Int = train
  loop {
    stand.push(track)
    needed -= railway.tracks[track].room()
    if needed <= 0 { return stand }

    roomy = railway.onward(track, first.heading)
      .filter(next => room_ahead[Move { ..first, track: next }] >= needed)
    track = roomy.min_by(next => takes_turnout(railway, track, next, first.heading))
      else panic("the room ahead was measured")
  }
}
