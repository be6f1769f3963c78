// The model of plans, which tries both trains in every position that they can reach.
import ../layout { TrackId }
import ./driving
import ./sample { Request, Sample, Spot }

// Two requests, and perhaps a piece that the waiting place has to include.
pub data Meeting { requests: [Request; 2], at: Int? }

pub fn occupied(spot: Spot) -> List<Int> {
  if spot.side is none { [spot.piece] } else { [] }
}

// The yard without a standing train's pieces, which run from west to east, or any crossing between
// them. There's none if the other train would have to start on one of them.
pub fn around(drawn: Sample, pieces: [Int], start: Int) -> Sample? {
  if pieces.has(start) { return none }

  var rest = drawn
  rest.yard.links.retain(link => not pieces.has(link.west) and not pieces.has(link.east))
  for i in 1..pieces.size {
    under = drawn.link(pieces[i - 1], pieces[i], :east)
    if under.setting is none { rest.yard.links.retain(link => link.at != under.at) }
  }

  rest
}

// The reversals and the left or right branches of a whole trip past a standing train.
fn cost_around(drawn: Sample, pieces: [Int], request: Request) -> (Int, Int)? {
  rest = try around(drawn, pieces, request.from.piece)
  reversals = try driving.fewest_reversals(rest, request.from, request.to, request.length)
  (reversals, (try driving.least_cost(rest, request.from, request.to, request.length)).1)
}

// Plans are compared by these, in the order that README.md gives.
pub data Merit {
  reversals: Int,
  steps: Int,
  first: Int,
  turnouts: Int,
  place: List<TrackId>,
  first_reversals: Int,
}

pub Merit is Ordered

fn is_waiting_place(drawn: Sample, pieces: [Int], length: Int) -> Bool {
  drawn.room(pieces) >= length
    and drawn.room(pieces[1..]) < length
    and drawn.room(pieces[..pieces.size - 1]) < length
}

// Tries both orders, with no wait and with a wait in every position that the first train can reach.
pub fn all_plans(drawn: Sample, meeting: Meeting) -> List<Merit> {
  var found = List<Merit>()
  for first in 0..2 {
    (one, other) = (meeting.requests[first], meeting.requests[1 - first])
    if first == 1 and one.from == other.from { continue }
    before = around(drawn, occupied(other.from), one.from.piece) else continue
    driven = driving.drive_from(before, one.from, one.length)
    if meeting.at is none
        and (one.to.side is none or one.to != other.from)
        and driving.reversals_to(before, driven, one.to, one.length) is some(first_reversals)
        and cost_around(drawn, occupied(one.to), other) is some((second, turnouts)) {
      reversals = first_reversals + second
      found.push(Merit { reversals, steps: 2, first, turnouts, place: [], first_reversals })
    }

    for train, first_reversals in driven {
      if not is_waiting_place(drawn, train.pieces, one.length) { continue }
      if meeting.at is some(piece) and not train.pieces.has(piece) { continue }
      (second, turnouts) = cost_around(drawn, train.west_to_east(), other) else continue
      after = around(drawn, occupied(other.to), train.pieces[0]) else continue
      onward = driving.drive(after, [train], one.length)
      third = driving.reversals_to(after, onward, one.to, one.length) else continue
      place = train.west_to_east().map(piece => drawn.ids[piece])
      reversals = first_reversals + second + third
      found.push(Merit { reversals, steps: 3, first, turnouts, place, first_reversals })
    }
  }

  found
}
