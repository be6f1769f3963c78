// The model of routes, which drives a whole train everywhere that it can go.
import ../joins { Heading }
import ../routes { Route }
import ./sample { Sample, Spot }

// The pieces that a train is on, from its tail to its front, and the way that it's heading.
pub data Position { pieces: List<Int>, heading: Heading }

pub fn Position.west_to_east(self) -> List<Int> {
  if @heading == :east { @pieces } else { @pieces.reversed() }
}

// Drives trains everywhere that they can go, and then everywhere after one more reversal, and so
// on. Returns the fewest reversals for each position.
pub fn drive(drawn: Sample, take starts: List<Position>, length: Int) -> Map<Position, Int> {
  var seen = Map<Position, Int>(), reversals = 0, trains = starts
  while not trains.is_empty() {
    var reversed = List<Position>()
    while trains.pop() is some(train) {
      if seen.has(train) { continue }
      seen[train] = reversals
      if drawn.room(train.pieces) >= length {
        reversed.push(Position {
          pieces: train.pieces.reversed(),
          heading: train.heading.opposite(),
        })
      }

      for next in drawn.next(train.pieces[train.pieces.size - 1], train.heading) {
        var pieces = train.pieces + [next]
        while drawn.room(pieces[1..]) >= length { _ = pieces.remove(0) }
        trains.push(Position { pieces, heading: train.heading })
      }
    }

    trains = reversed
    reversals += 1
  }

  seen
}

pub fn drive_from(drawn: Sample, from: Spot, length: Int) -> Map<Position, Int> {
  headings = Heading.all.filter(heading => heading != from.side and drawn.fits(from, length))
  drive(drawn, headings.map(heading => Position { pieces: [from.piece], heading }), length)
}

pub fn reversals_to(drawn: Sample, driven: Map<Position, Int>, to: Spot, length: Int) -> Int? {
  if not drawn.fits(to, length) { return none }
  driven
    .filter_map((train, reversals) => {
      has_arrived =
        train.pieces.last() == to.piece and (to.side is none or to.side == train.heading)
      if has_arrived { some(reversals) } else { none }
    })
    .min()
}

pub fn fewest_reversals(drawn: Sample, from: Spot, to: Spot, length: Int) -> Int? {
  reversals_to(drawn, drive_from(drawn, from, length), to, length)
}

pub fn has_room_from(drawn: Sample, run: [Int], heading: Heading, length: Int) -> Bool {
  drawn.room(run) >= length
    or drawn.next(run[run.size - 1], heading)
      .any(next => has_room_from(drawn, run + [next], heading, length))
}

// Reversals, then left or right branches, and then moves from one track into the next.
pub type RouteCost = (Int, Int, Int)

// Improves on the cost of bringing a train to each piece, until nothing changes.
pub fn least_cost(drawn: Sample, from: Spot, to: Spot, length: Int) -> RouteCost? {
  var least = Map<(Int, Heading), RouteCost>()
  var offers: List<(Int, Heading, RouteCost)> = Heading.all
    .filter(heading => heading != from.side)
    .map(heading => (from.piece, heading, (0, 0, 0)))
  while offers.pop() is some((piece, heading, cost)) {
    if least.get((piece, heading)) is some(known) and known <= cost { continue }
    least[(piece, heading)] = cost
    (reversals, turnouts, moves) = cost
    if has_room_from(drawn, [piece], heading, length) {
      offers.push((piece, heading.opposite(), (reversals + 1, turnouts, moves)))
    }

    for next in drawn.next(piece, heading) {
      offers.push(
        (next, heading, (reversals, turnouts + drawn.turnouts([piece, next], heading), moves + 1))
      )
    }
  }

  arrivals = Heading.all.filter(heading => to.side is none or to.side == heading)
  arrivals.filter_map(heading => try least.get((to.piece, heading))).min()
}

// Drawing forward to reverse isn't counted, and nor is coming back over those tracks.
pub fn cost(drawn: Sample, route: Route) -> RouteCost {
  var turnouts = 0, moves = 0, retraced = 0
  for leg in route.legs {
    drawn_forward = max(leg.standing - 1, 0)
    run = drawn.pieces_of(leg.tracks[retraced..leg.tracks.size - drawn_forward])
    turnouts += drawn.turnouts(run, leg.heading)
    moves += run.size - 1
    retraced = drawn_forward
  }

  (route.legs.size - 1, turnouts, moves)
}
