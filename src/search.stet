// Finds the best route for a trip.
//
// A train that reverses leaves by the end where it entered the first track that it stands on,
// however far its front went. So the search treats a reversal as turning back on that one track,
// which is allowed if there's enough room from there onward.
import ./joins { Heading }
import ./layout { Layout, TrackId }
import ./routes { Leg, Place, Route, Trip }
import ./sketch { Metres }

data Move { track: TrackId, heading: Heading }

fn Move.reversed(self) -> Move { Move { track: @track, heading: @heading.opposite() } }

// Routes are compared field by field. A usable length isn't a distance, so it plays no part.
data Cost { reversals: Int = 0, turnouts: Int = 0, tracks: Int = 0 }

Cost is Ordered

data Candidate { cost: Cost, move: Move, previous: Move? }

// Returns none if there's no route, or if the train doesn't fit where it starts or stops.
pub fn best_route(railway: Layout, trip: Trip) -> Route? {
  claim if result is some(route) { route.keeps_rules(railway, trip) }

  if not trip.from.holds(railway, trip.train) or not trip.to.holds(railway, trip.train) {
    return none
  }

  room_ahead = measure_room(railway)
  moves = try cheapest_moves(railway, trip, room_ahead)
  route = Route { legs: split_into_legs(railway, moves, trip.train, room_ahead) }
  if not route.is_safe(railway, trip) { panic("the search proposed a route that breaks a rule") }
  route
}

// The longest train that has a route, up to the trip's own. Any shorter one has a route too.
pub fn longest_train(railway: Layout, trip: Trip) -> Metres? {
  var possible = 0, impossible = trip.train + 1
  while impossible - possible > 1 {
    train = (possible + impossible) / 2
    if best_route(railway, Trip { ..trip, train }) is none {
      impossible = train
    } else {
      possible = train
    }
  }

  Metres.of(possible)
}

// For each move, the most room on any run that begins with it.
fn measure_room(railway: Layout) -> Map<Move, Int> {
  var room = Map<Move, Int>()
  count = railway.tracks.size
  for heading in Heading.all {
    // The tracks that lie ahead have to be measured first.
    for i in 0..count {
      track = TrackId.at(railway.tracks, if heading == :west { i } else { count - 1 - i })
      beyond = railway.onward(track, heading).map(next => room[Move { track: next, heading }])
      room[Move { track, heading }] = railway.tracks[track].room() + (beyond.max() else 0)
    }
  }

  room
}

fn first_moves(from: Place) -> List<Move> {
  match from {
    :track(track) => Heading.all.map(heading => Move { track, heading })
    :open_end(track, side) => [Move { track, heading: side.opposite() }]
  }
}

fn is_turnout(railway: Layout, from: TrackId, to: TrackId, heading: Heading) -> Bool {
  railway.switch_between(from, to, heading) is some((_, :left | :right))
}

// Dijkstra's algorithm. graph.Search isn't used because its costs are single numbers.
fn cheapest_moves(railway: Layout, trip: Trip, room_ahead: Map<Move, Int>) -> List<Move>? {
  var queue = Heap<Candidate>(), came_from = Map<Move, Move?>()
  for move in first_moves(trip.from) {
    queue.push(Candidate { cost: Cost {}, move, previous: none }, is_cheaper)
  }

  while queue.pop(is_cheaper) is some(Candidate { cost, move, previous }) {
    if came_from.has(move) { continue }
    came_from[move] = previous
    if trip.to.is_reached(move.track, move.heading) { return moves_up_to(move, came_from) }

    for track in railway.onward(move.track, move.heading) {
      turnouts = cost.turnouts
        + if is_turnout(railway, move.track, track, move.heading) { 1 } else { 0 }
      onward = Cost { ..cost, turnouts, tracks: cost.tracks + 1 }
      queue.push(
        Candidate { cost: onward, move: Move { ..move, track }, previous: move },
        is_cheaper,
      )
    }

    if room_ahead[move] >= trip.train {
      back = Cost { ..cost, reversals: cost.reversals + 1 }
      queue.push(Candidate { cost: back, move: move.reversed(), previous: move }, is_cheaper)
    }
  }

  none
}

fn is_cheaper(a: Candidate, b: Candidate) -> Bool { a.cost < b.cost }

fn moves_up_to(last: Move, came_from: Map<Move, Move?>) -> List<Move> {
  var moves: List<Move> = [last]
  while came_from[moves[moves.size - 1]] is some(previous) { moves.push(previous) }
  moves.reversed()
}

fn split_into_legs(
  railway: Layout,
  moves: [Move],
  train: Metres,
  room_ahead: Map<Move, Int>,
) -> List<Leg> {
  var legs = List<Leg>(), tracks: List<TrackId> = [moves[0].track], heading = moves[0].heading
  for move in moves[1..] {
    if move.heading == heading {
      tracks.push(move.track)
      continue
    }

    stand = draw_forward(railway, move.reversed(), train, room_ahead)
    tracks.extend(stand[1..])
    legs.push(Leg { heading, tracks, standing: stand.size })
    tracks = stand.reversed()
    heading = move.heading
  }

  legs.push(Leg { heading, tracks })
  legs
}

// Returns the tracks that a train stands on once its tail is inside the first. At each switch it
// goes straight on, if there's room that way.
fn draw_forward(
  railway: Layout,
  first: Move,
  train: Metres,
  room_ahead: Map<Move, Int>,
) -> List<TrackId> {
  var stand = List<TrackId>(), track = first.track, needed: Int = train
  loop {
    stand.push(track)
    needed -= railway.tracks[track].room()
    if needed <= 0 { return stand }

    roomy = railway.onward(track, first.heading)
      .filter(next => room_ahead[Move { ..first, track: next }] >= needed)
    track = roomy.min_by(next => is_turnout(railway, track, next, first.heading))
      else panic("the room ahead was measured")
  }
}
