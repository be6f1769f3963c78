// What both searches for a waiting place are given, and what they find.
import ../joins { Heading }
import ../layout { Layout, TrackId }
import ../routes { Route, Trip }
import ../shunting { Access }
import ../sketch { Metres }
import ../standing

// A train that has to wait, and one that has to get past it.
pub data Encounter {
  railway: Layout,
  train: Metres,
  start: Access,
  destination: Access,
  passing: Trip,
  at: TrackId?,  // The waiting place has to include this track.
}

pub fn Encounter.new(railway: Layout, waiting: Trip, passing: Trip, at: TrackId?) -> Encounter {
  proved require railway.is_well_formed()
  claim result.railway.is_well_formed()

  start = Access(railway, waiting.from, waiting.train, passing.from)
  destination = Access(railway, waiting.to, waiting.train, passing.to)
  Encounter { railway, train: waiting.train, start, destination, passing, at }
}

// The waiting train's fewest reversals, whichever way round it stands.
pub fn Encounter.reversals_for(self, run: [TrackId]) -> Int? {
  stands = Heading.all.map(heading => standing.on(run, heading))
  stands
    .filter_map(stand => (try @start.reversals_in(stand)) + (try @destination.reversals_out(stand)))
    .min()
}

// A waiting place's tracks from west to east, and the other train's route past it.
pub data Found { tracks: List<TrackId>, passing: Route }
