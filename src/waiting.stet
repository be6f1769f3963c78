// Finds the best place for one train to wait while the other makes its whole trip.
//
// Places are tried in the order that `tracks` lists them, and grow eastward a track at a time. Any
// part of a place costs no more than the whole, since it leaves both trains more freedom. So a run
// of tracks is dropped as soon as it costs as much as the best place so far.
import ./layout { Layout, TrackId }
import ./routes { Route, Trip }
import ./search
import ./shunting { Access }
import ./sketch { Metres }
import ./standing { Stand }

// A train that has to wait, and one that has to get past it.
pub data Problem {
  railway: Layout,
  train: Metres,
  start: Access,
  destination: Access,
  passing: Trip,
  at: TrackId?,  // The waiting place has to include this track.
}

// The reversals in the whole plan, and the passing train's left or right branches.
data Cost { reversals: Int, turnouts: Int = 0 }

Cost is Ordered

// A waiting place's tracks from west to east, and the other train's route past it.
pub data Found { tracks: List<TrackId>, passing: Route }

// A place has to cost less than the limit, if there is one.
type Search { limit: Cost?, best: Found? = none }

// Returns none if there's no place that needs fewer reversals than a plan that's known already.
pub fn best_place(problem: Problem, known_reversals: Int?) -> Found? {
  proved require problem.railway.is_well_formed()

  alone = try search.best_route(problem.railway, problem.passing)
  var state = Search { limit: known_reversals.map(reversals => Cost { reversals }) }
  for id: TrackId, track in problem.railway.tracks {
    if track.room() > 0 { state.grow(problem, [id], alone) }
  }

  state.best
}

// Tries every place that begins with a run. `passing` is the best route past some part of it.
fn Search.grow(edit self, problem: Problem, run: [TrackId], passing: Route) {
  proved require problem.railway.is_well_formed()

  (cost, route) = @assess(problem, run, passing) else return
  railway = problem.railway
  if railway.room(run) < problem.train {
    for next in railway.onward(run[run.size - 1], :east) { @grow(problem, run + [next], route) }
  } else if railway.room(run[1..]) < problem.train and problem.is_included_in(run) {
    @limit = cost
    @best = Found { tracks: run, passing: route }
  }
}

fn Problem.is_included_in(self, run: [TrackId]) -> Bool {
  @at.map(track => run.has(track)) else true
}

// What a wait on a run costs, and the other train's route past it, if that's under the limit.
// `passing` is the best route past some part of the run, so no route past all of it is better.
fn Search.assess(self, problem: Problem, run: [TrackId], passing: Route) -> (Cost, Route)? {
  proved require problem.railway.is_well_formed()

  railway = problem.railway
  stand = Stand { heading: :east, tracks: run }
  reversals = try [stand, stand.reversed()].filter_map(each => problem.reversals_by(each)).min()
  least = try @cost_under_limit(railway, reversals, passing)
  if not stand.blocks(railway, passing) { return (least, passing) }

  detour = try stand.route_around(railway, problem.passing)
  (try @cost_under_limit(railway, reversals, detour), detour)
}

// The waiting train's reversals, if it stands this way round.
fn Problem.reversals_by(self, stand: Stand) -> Int? {
  (try @start.reversals_in(stand)) + (try @destination.reversals_out(stand))
}

fn Search.cost_under_limit(self, railway: Layout, reversals: Int, passing: Route) -> Cost? {
  counted = search.cost_of(railway, passing)
  cost = Cost { reversals: reversals + counted.reversals, turnouts: counted.turnouts }
  if @limit is some(limit) and cost >= limit { none } else { cost }
}
