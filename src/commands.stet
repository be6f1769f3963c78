// What each command does, once the sketch has been read.
import ./conflicts
import ./layout { Layout, TrackId }
import ./loops { Trains }
import ./picture
import ./planner
import ./plans { Trips }
import ./report { Presentation }
import ./routes { Place, Trip }
import ./search
import ./sketch { Metres, standard_name }

// `is_possible` is false if the trains can't do what was asked.
pub data Answer { text: Text, is_possible: Bool = true }

pub data BadRequest { message: Text }

pub fn tracks(text: Str, railway: Layout) -> Answer {
  Answer { text: picture.numbered(text, railway) + report.inventory(railway) }
}

pub fn find_routes(
  railway: Layout,
  requests: [Text],
  trains: [Metres],
  presentation: Presentation = Presentation {},
) -> Answer {
  proved require railway.is_well_formed()

  trips = read_trips(railway, requests, trains)
  found = trips.map(trip => search.best_route(railway, trip))
  var parts = List<Text>()
  for i, trip in trips {
    parts.push(
      if found[i] is some(route) {
        report.found_route(
          railway,
          i + 1,
          trip,
          route,
          presentation,
          is_one_of_several: trips.size > 1,
        )
      } else {
        explain_no_route(railway, i + 1, trip)
      }
    )
  }

  if found.count(route => route is not none) > 1 {
    parts.push(report.conflict_list(railway, "routes", conflicts.find(railway, found)))
  }

  Answer { text: parts.join("\n"), is_possible: found.all(route => route is not none) }
}

fn explain_no_route(railway: Layout, number: Int, trip: Trip) -> Text {
  proved require railway.is_well_formed()

  report.no_route(railway, number, trip, search.longest_train(railway, trip))
}

pub fn find_loops(railway: Layout, lengths: [Metres]) -> Answer {
  proved require railway.is_well_formed()

  trains = match lengths {
    [both] => Trains { longer: both, shorter: both }
    [one, other] => Trains { longer: max(one, other), shorter: min(one, other) }
    else => fail BadRequest { message: "give --train once or twice" }
  }

  found = loops.find(railway, trains)
  Answer {
    text: report.loop_list(railway, trains, found),
    is_possible: found.any(each => each.can_pass()),
  }
}

pub fn meet(
  railway: Layout,
  requests: [Text],
  trains: [Metres],
  wait_on: Str?,
  presentation: Presentation = Presentation {},
) -> Answer {
  proved require railway.is_well_formed()

  trips = read_two_trips(railway, requests, trains)
  at = wait_on.map(name => read_waiting_track(railway, trips, name))
  plan = planner.best_plan(railway, trips, at)
    else return Answer { text: explain_no_plan(railway, trips, at), is_possible: false }

  // Steps 1 and 3 are the same train's, so they don't conflict.
  in_turn = conflicts.find(railway, plan.routes().map(route => some(route)))
    .filter(conflict => conflict.second == conflict.first + 1)
  var parts = report.steps(railway, trips, plan, presentation)
  parts.push(report.conflict_list(railway, "steps", in_turn))
  Answer { text: parts.join("\n") }
}

fn explain_no_plan(railway: Layout, trips: Trips, at: TrackId?) -> Text {
  proved require railway.is_well_formed()

  var parts: List<Text> = [report.no_plan(railway, at)]
  for i, trip in trips {
    if search.best_route(railway, trip) is none {
      parts.push(explain_no_route(railway, i + 1, trip))
    }
  }

  parts.join("\n")
}

fn read_two_trips(railway: Layout, requests: [Text], trains: [Metres]) -> Trips {
  // The first trip is train 1's, and each has its own train.
  claim if succeeds {
    requests.size == 2 and every i in 0..2 {
      is_asked_for(railway, result[i], requests[i])
        and result[i].train == trains[min(i, trains.size - 1)]
    }
  }

  if requests.size != 2 {
    fail BadRequest { message: "name two trips, each as FROM:TO" }
  }

  trips = read_trips(railway, requests, trains)
  (one, other) = (trips[0], trips[1])
  if one.from is :track(id) and one.from == other.from {
    fail BadRequest { message: "both trains start in {railway.tracks[id].name}" }
  }

  if one.to is :track(id) and one.to == other.to {
    fail BadRequest { message: "both trains stop in {railway.tracks[id].name}" }
  }

  [one, other]
}

fn read_waiting_track(railway: Layout, trips: Trips, name: Str) -> TrackId {
  some(:track(id)) = routes.place_named(railway, standard_name(name))
    else fail BadRequest { message: "no track is called \"{name}\"" }
  if trips.any(trip => trip.from == :track(id) or trip.to == :track(id)) {
    fail BadRequest {
      message: "--at can't be {railway.tracks[id].name}, where a trip starts or stops",
    }
  }

  id
}

spec fn is_asked_for(railway: Layout, trip: Trip, request: Str) -> Bool {
  (from, some(to)) = request.cut(':') else return false
  trip.from.is_called(railway, standard_name(from).bytes)
    and trip.to.is_called(railway, standard_name(to).bytes)
}

fn read_trips(railway: Layout, requests: [Text], trains: [Metres]) -> List<Trip> {
  // Each trip has the places that its request names, and its own train.
  claim if succeeds {
    result.size == requests.size and every i, trip in result {
      is_asked_for(railway, trip, requests[i]) and trip.train == trains[min(i, trains.size - 1)]
    }
  }

  if requests.is_empty() { fail BadRequest { message: "name a route, as FROM:TO" } }
  if trains.size != 1 and trains.size != requests.size {
    fail BadRequest { message: "give --train once, or once for each route" }
  }

  var trips = List<Trip>()
  for i, request in requests {
    (from, some(to)) = request.cut(':')
      else fail BadRequest { message: "write the route \"{request}\" as FROM:TO" }
    if standard_name(from) == standard_name(to) {
      fail BadRequest { message: "the route \"{request}\" ends where it starts" }
    }

    train = trains[if trains.size == 1 { 0 } else { i }]
    trips.push(Trip { from: read_place(railway, from), to: read_place(railway, to), train })
  }

  trips
}

fn read_place(railway: Layout, name: Str) -> Place {
  routes.place_named(railway, standard_name(name))
    else fail BadRequest { message: "no track or open end is called \"{name}\"" }
}
