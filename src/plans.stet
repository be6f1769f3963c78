// What a plan for two trains is, and the rules that one has to keep.
import ./layout { Layout }
import ./routes { Route, Trip }
import ./standing

pub type Trips = [Trip; 2]

// A position in the trips, so train 1 is 0.
pub type Train = Int where 0 <= it <= 1

// The train that's `first` makes step 1, and the other makes its whole trip in step 2.
pub data Plan { first: Train, step_1: Route, step_2: Route }

pub fn Plan.reversals(self) -> Int { @step_1.reversals() + @step_2.reversals() }

// If both come in by one end, train 1 is ahead.
pub fn may_move_first(trips: Trips, train: Train) -> Bool {
  train == 0 or trips[0].from != trips[1].from or trips[0].from is :track(_)
}

// Whether a trip goes out by the end where the other train comes in.
pub fn meets_head_on(trip: Trip, other: Trip) -> Bool {
  trip.to is :open_end(_, _) and trip.to == other.from
}

// Whether a plan makes both trips, and keeps every rule on the way.
pub fn Plan.is_safe(self, railway: Layout, trips: Trips) -> Bool {
  (trip, other) = (trips[@first], trips[1 - @first])
  may_move_first(trips, @first)
    and not meets_head_on(trip, other)
    and @step_1.is_safe(railway, trip)
    and @step_2.is_safe(railway, other)
    and not standing.at(other.from).blocks(railway, @step_1)
    and not standing.at(trip.to).blocks(railway, @step_2)
}
