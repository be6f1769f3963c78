// What a plan for two trains is, and the rules that one has to keep.
import ./layout { Layout, TrackId }
import ./routes { Route, Trip }
import ./sketch { Metres }
import ./standing { Stand }

pub type Trips = [Trip; 2]

// A position in the trips, so train 1 is 0.
pub type Train = Int where 0 <= it <= 1

// Where step 1 ends, with the train as it arrived, and how it goes on from there.
pub data Wait { stand: Stand, step_3: Route }

// The train that's `first` makes step 1, and the other makes its whole trip in step 2.
pub data Plan { first: Train, step_1: Route, step_2: Route, wait: Wait? = none }

// Going back from the waiting place counts as one.
pub fn Plan.reversals(self) -> Int {
  before = @step_1.reversals() + @step_2.reversals()
  wait = @wait else return before
  is_going_back = wait.step_3.legs[0].heading != wait.stand.heading
  before + wait.step_3.reversals() + if is_going_back { 1 } else { 0 }
}

// If both come in by one end, train 1 is ahead.
pub fn may_move_first(trips: Trips, train: Train) -> Bool {
  train == 0 or trips[0].from != trips[1].from or trips[0].from is :track(_)
}

// Whether a trip goes out by the end where the other train comes in.
pub fn meets_head_on(trip: Trip, other: Trip) -> Bool {
  trip.to is :open_end(_, _) and trip.to == other.from
}

// Whether a plan makes both trips, and keeps every rule on the way.
pub fn Plan.is_safe(self, railway: Layout, trips: Trips) -> Bool {
  (trip, other) = (trips[@first], trips[1 - @first])
  may_move_first(trips, @first)
    and @step_2.is_safe(railway, other)
    and not standing.at(other.from).blocks(railway, @step_1)
    and if @wait is some(wait) {
      is_waiting_place(railway, wait.stand.tracks, trip.train)
        and goes_into(railway, trip, @step_1, wait.stand)
        and not wait.stand.blocks(railway, @step_2)
        and goes_on_from(railway, trip, wait.step_3, wait.stand)
        and not standing.at(other.to).blocks(railway, wait.step_3)
    } else {
      @step_1.is_safe(railway, trip)
        and not meets_head_on(trip, other)
        and not standing.at(trip.to).blocks(railway, @step_2)
    }
}

// The tracks hold the train, with none to spare at either end.
fn is_waiting_place(railway: Layout, tracks: [TrackId], train: Metres) -> Bool {
  railway.room(tracks) >= train
    and railway.room(tracks[1..]) < train
    and railway.room(tracks[..tracks.size - 1]) < train
}

// The route takes the train from its start until it's on just the stand's tracks.
fn goes_into(railway: Layout, trip: Trip, route: Route, stand: Stand) -> Bool {
  last = route.legs.last() else return false
  front = stand.tracks.last() else return false
  route.is_safe(railway, Trip { ..trip, to: routes.beyond(front, stand.heading) })
    and last.tracks.last_items(stand.tracks.size) == stand.tracks
}

// The route begins with all of the stand's tracks, either way round, and finishes the trip.
fn goes_on_from(railway: Layout, trip: Trip, route: Route, stand: Stand) -> Bool {
  first = route.legs.first() else return false
  leaving = if first.heading == stand.heading { stand } else { stand.reversed() }
  tail = leaving.tracks.first() else return false
  route.is_safe(railway, Trip { ..trip, from: routes.beyond(tail, first.heading.opposite()) })
    and first.tracks.first_items(leaving.tracks.size) == leaving.tracks
}
