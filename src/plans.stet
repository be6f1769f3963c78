// What a plan for two trains is, and the rules that one has to keep.
import ./joins { Heading }
import ./layout { Layout, TrackId }
import ./routes { Leg, Place, Route, Trip }
import ./sketch { Metres }
import ./standing { Stand }
import ./switches

pub type Trips = [Trip; 2]

// A position in the trips, so train 1 is 0.
pub type Train = Int where 0 <= it <= 1

// Where step 1 ends, with the train as it arrived, and how it goes on from there.
pub data Wait { stand: Stand, step_3: Route }

// The train that's `first` makes step 1, and the other makes its whole trip in step 2.
pub data Plan { first: Train, step_1: Route, step_2: Route, wait: Wait? = none }

// The route of each step, in order.
pub fn Plan.routes(self) -> List<Route> {
  wait = @wait else return [@step_1, @step_2]
  [@step_1, @step_2, wait.step_3]
}

// Going back from the waiting place counts as one.
pub fn Plan.reversals(self) -> Int {
  before = @step_1.reversals() + @step_2.reversals()
  wait = @wait else return before
  is_going_back = wait.step_3.legs[0].heading != wait.stand.heading
  before + wait.step_3.reversals() + if is_going_back { 1 } else { 0 }
}

// If both come in by one end, train 1 is ahead.
pub fn may_move_first(trips: Trips, train: Train) -> Bool {
  train == 0 or trips[0].from != trips[1].from or trips[0].from is :track(_)
}

// Whether a trip goes out by the end where the other train comes in.
pub fn meets_head_on(trip: Trip, other: Trip) -> Bool {
  trip.to is :open_end(_, _) and trip.to == other.from
}

// If the other train stands in a track at this place, the route doesn't use that track.
spec fn keeps_out_of(route: Route, place: Place) -> Bool {
  :track(id) = place else return true
  every leg in route.legs { not leg.tracks.has(id) }
}

// The tracks hold the train, with none to spare at either end.
spec fn just_holds(railway: Layout, tracks: [TrackId], train: Int) -> Bool {
  tracks.size > 0
    and railway.labeled_length(tracks) >= train
    and railway.labeled_length(tracks[1..]) < train
    and railway.labeled_length(tracks[..tracks.size - 1]) < train
}

// The route runs from the trip's start, and its last leg ends with all of the stand's tracks.
spec fn arrives(railway: Layout, trip: Trip, route: Route, stand: Stand) -> Bool {
  last = route.legs.last() else return false
  front = stand.tracks.last() else return false
  (size, count) = (last.tracks.size, stand.tracks.size)
  route.keeps_rules(railway, Trip { ..trip, to: :open_end(front, stand.heading) })
    and count <= size
    and last.tracks[size - count..] == stand.tracks
}

// The route begins with all of the stand's tracks, either way round, and finishes the trip.
spec fn leaves(railway: Layout, trip: Trip, route: Route, stand: Stand) -> Bool {
  first = route.legs.first() else return false
  tail = first.tracks.first() else return false
  count = stand.tracks.size
  behind: Heading = if first.heading == :east { :west } else { :east }
  route.keeps_rules(railway, Trip { ..trip, from: :open_end(tail, behind) })
    and count <= first.tracks.size
    and every i in 0..count {
      first.tracks[i]
        == stand.tracks[if first.heading == stand.heading { i } else { count - 1 - i }]
    }
}

// It makes both trips, each step keeps the rules of a route, and it keeps rules 3 and 12 of
// NOTES.md. For rule 10, see `no_switch_moves_under_wait`.
pub spec fn Plan.keeps_rules(self, railway: Layout, trips: Trips) -> Bool {
  (trip, other) = (trips[@first], trips[1 - @first])
  is_out_of_turn = @first == 1 and trip.from is :open_end(_, _) and trip.from == other.from
  not is_out_of_turn
    and keeps_out_of(@step_1, other.from)
    and @step_2.keeps_rules(railway, other)
    and if @wait is some(wait) {
      just_holds(railway, wait.stand.tracks, trip.train)
        and arrives(railway, trip, @step_1, wait.stand)
        and wait.stand.is_clear_of(railway, @step_2)
        and leaves(railway, trip, wait.step_3, wait.stand)
        and keeps_out_of(wait.step_3, other.to)
    } else {
      @step_1.keeps_rules(railway, trip)
        and not (other.from is :open_end(_, _) and trip.to == other.from)
        and keeps_out_of(@step_2, trip.to)
    }
}

// Whether a plan makes both trips, and keeps every rule on the way.
pub fn Plan.is_safe(self, railway: Layout, trips: Trips) -> Bool {
  claim result == @keeps_rules(railway, trips)

  (trip, other) = (trips[@first], trips[1 - @first])
  may_move_first(trips, @first)
    and @step_2.is_safe(railway, other)
    and not standing.at(other.from).blocks(railway, @step_1)
    and if @wait is some(wait) {
      is_waiting_place(railway, wait.stand.tracks, trip.train)
        and goes_into(railway, trip, @step_1, wait.stand)
        and not wait.stand.blocks(railway, @step_2)
        and goes_on_from(railway, trip, wait.step_3, wait.stand)
        and not standing.at(other.to).blocks(railway, wait.step_3)
    } else {
      @step_1.is_safe(railway, trip)
        and not meets_head_on(trip, other)
        and not standing.at(trip.to).blocks(railway, @step_2)
    }
}

fn is_waiting_place(railway: Layout, tracks: [TrackId], train: Metres) -> Bool {
  claim result == just_holds(railway, tracks, train)

  railway.room(tracks) >= train
    and railway.room(tracks[1..]) < train
    and railway.room(tracks[..tracks.size - 1]) < train
}

fn goes_into(railway: Layout, trip: Trip, route: Route, stand: Stand) -> Bool {
  claim result == arrives(railway, trip, route, stand)

  last = route.legs.last() else return false
  front = stand.tracks.last() else return false
  route.is_safe(railway, Trip { ..trip, to: routes.beyond(front, stand.heading) })
    and last.tracks.last_items(stand.tracks.size) == stand.tracks
}

fn goes_on_from(railway: Layout, trip: Trip, route: Route, stand: Stand) -> Bool {
  claim if not stand.tracks.is_empty() { result == leaves(railway, trip, route, stand) }

  first = route.legs.first() else return false
  leaving = if first.heading == stand.heading { stand } else { stand.reversed() }
  tail = leaving.tracks.first() else return false
  route.is_safe(railway, Trip { ..trip, from: routes.beyond(tail, first.heading.opposite()) })
    and first.tracks.first_items(leaving.tracks.size) == leaving.tracks
}

// No switch that step 2 sets is under the train that's waiting.
pub proof fn no_switch_moves_under_wait(railway: Layout, trips: Trips, plan: Plan, leg: Leg) {
  require railway.is_well_formed(), plan.keeps_rules(railway, trips), plan.step_2.legs.has(leg)
  claim if plan.wait is some(wait) {
    every (switch, _) in switches.settings_for(railway, leg) {
      not wait.stand.covers(railway, switch)
    }
  }
}
