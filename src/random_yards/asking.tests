// Makes up requests for a random yard, and puts them to the program. The other files in this folder
// compare its answers with those of the slow models in models/.
import random
import ../commands { Answer }
import ../models/driving
import ../models/meetings { Meeting, occupied }
import ../models/sample { Request, Sample, Spot }
import ../planner
import ../plans { Plan }
import ../report { Presentation }
import ../routes { Trip }
import ../sketch { Metres }

pub fn random_requests(drawn: Sample, edit rng: random.Rng) -> List<Request> {
  spots = drawn.spots()
  List.filled_by(20, _ => {
    [from, to] = rng.sample(spots, 2) else panic("a yard has several places")
    Request { from, to, length: rng.between(1, 8) }
  })
}

// Most of the requests could be made alone, and the trains are often in each other's way.
pub fn random_meetings(drawn: Sample, edit rng: random.Rng) -> List<Meeting> {
  var meetings = List<Meeting>()
  for _ in 0..40 {
    lengths = [rng.between(1, 12), rng.between(1, 4)]
    spots = drawn.spots().filter(spot => drawn.fits(spot, lengths[0]) or rng.chance(0.02))
    [a, b] = rng.sample(spots, 2) else continue
    [c, d] = rng.sample(drawn.spots().filter(spot => drawn.fits(spot, lengths[1])), 2) else continue
    (from, to) = [(b, a), (b, a), (a, b), (b, d), (c, a), (c, d)][rng.below(6)]
    is_refused = from == to or (a == from and a.side is none) or (b == to and b.side is none)
    if is_refused { continue }

    var requests = [
      Request { from: a, to: b, length: lengths[0] },
      Request { from, to, length: lengths[1] },
    ]
    has_routes = requests.all(
      each => driving.fewest_reversals(drawn, each.from, each.to, each.length) is not none
    )
    if not has_routes and rng.chance(0.95) { continue }

    rng.shuffle(edit requests)
    piece = rng.below(drawn.ids.size)
    is_free = [a, b, from, to].all(spot => not occupied(spot).has(piece))
    meetings.push(Meeting { requests, at: if is_free and rng.chance(0.4) { piece } else { none } })
  }

  meetings
}

pub fn trip(drawn: Sample, from: Spot, to: Spot, length: Int) -> Trip {
  commands.read_trip(drawn.railway, "{from.name}:{to.name}", length)
}

fn arguments(requests: [Request]) -> (List<Text>, List<Metres>) {
  (requests.map(each => "{each.from.name}:{each.to.name}"), requests.map(each => each.length))
}

// What `routes` prints for these requests.
pub fn routes_report(drawn: Sample, requests: [Request], is_brief: Bool = false) -> Answer {
  (names, lengths) = arguments(requests)
  commands.find_routes(drawn.railway, names, lengths, Presentation { is_brief })
}

// What `meet` prints.
pub fn meet_report(drawn: Sample, meeting: Meeting, is_brief: Bool = false) -> Answer {
  (names, lengths) = arguments(meeting.requests)
  at = meeting.at.map(piece => drawn.name(piece))
  commands.meet(drawn.railway, names, lengths, at, Presentation { is_brief })
}

pub fn best_plan(drawn: Sample, meeting: Meeting) -> Plan? {
  trips = meeting.requests.map(each => trip(drawn, each.from, each.to, each.length))
  planner.best_plan(drawn.railway, [trips[0], trips[1]], meeting.at.map(piece => drawn.ids[piece]))
}
