// Finds the best place for one train to wait while the other makes its whole trip.
//
// Places are tried in the order that `tracks` lists them, and grow eastward a track at a time. Any
// part of a place costs no more than the whole, since it leaves both trains more freedom. So a run
// of tracks is dropped as soon as it costs as much as the best place so far.
import ./layout { Layout, TrackId }
import ./lessons { Lessons, Margin, Run }
import ./routes { Route, Trip }
import ./search
import ./shunting { Access }
import ./sketch { Metres }
import ./standing { Stand }
import ./ways { Move }

// A train that has to wait, and one that has to get past it.
pub data Problem {
  railway: Layout,
  train: Metres,
  start: Access,
  destination: Access,
  passing: Trip,
  at: TrackId?,  // The waiting place has to include this track.
}

// The reversals in the whole plan, and the passing train's left or right branches.
data Cost { reversals: Int, turnouts: Int = 0 }

Cost is Ordered

// A waiting place's tracks from west to east, and the other train's route past it.
pub data Found { tracks: List<TrackId>, passing: Route }

// A place has to cost less than the limit, if there is one. That only falls, so a run that has
// failed would always fail. `alone` is the passing train's route when nothing's in its way.
type Search {
  alone: Route,
  room_ahead: Map<Move, Int>,
  room_up_to_at: Map<TrackId, Int>,
  limit: Cost?,
  best: Found? = none,
  lessons: Lessons = Lessons(),
}

// Returns none if there's no place that needs fewer reversals than a plan that's known already.
pub fn best_place(problem: Problem, known_reversals: Int?) -> Found? {
  proved require problem.railway.is_well_formed()

  alone = try search.best_route(problem.railway, problem.passing)
  var state = Search {
    alone,
    room_ahead: ways.measure_room(problem.railway, off_sketch: 0),
    room_up_to_at: problem.at.map(at => least_room_up_to(problem.railway, at)) else Map(),
    limit: known_reversals.map(reversals => Cost { reversals }),
  }

  for id: TrackId, track in problem.railway.tracks {
    if track.room() > 0 { _ = state.visit(problem, [id], alone) }
  }

  state.best
}

// For each track that leads east to the goal, the least room from its start to the goal's.
fn least_room_up_to(railway: Layout, goal: TrackId) -> Map<TrackId, Int> {
  var least = Map.of_pairs([(goal, 0)])
  for id: TrackId, track in reverse railway.tracks {
    beyond = railway.onward(id, :east).filter_map(next => try least.get(next)).min() else continue
    least[id] = track.room() + beyond
  }

  least
}

// Tries every place that begins with these tracks, so that none of them is under the limit
// afterward. `passing` is the best route past some of the tracks.
fn Search.visit(edit self, problem: Problem, take tracks: List<TrackId>, passing: Route) -> Margin {
  proved require problem.railway.is_well_formed()

  run = Run {
    room: problem.railway.room(tracks),
    room_after_first: problem.railway.room(tracks[1..]),
    includes_at: problem.at.map(track => tracks.has(track)) else true,
    tracks,
  }

  if @lessons.rule_out(run) is some(known) { return known }
  margin = @grow(problem, run, passing)
  @lessons.add(run, margin)
  margin
}

fn Search.grow(edit self, problem: Problem, run: Run, passing: Route) -> Margin {
  proved require problem.railway.is_well_formed()

  (railway, last) = (problem.railway, run.tracks[run.tracks.size - 1])
  before_last = run.room - railway.tracks[last].room()
  shortfall = problem.train - before_last - @room_ahead[Move { track: last, heading: :east }]
  if shortfall > 0 { return Margin { more_room: shortfall - 1 } }

  // A place ends as soon as it holds the train, so that mustn't happen before it comes to `at`.
  to_go = if run.includes_at { 0 } else { @room_up_to_at.get(last) else return Margin {} }
  spare = max(run.room_after_first, before_last + to_go) - problem.train
  if spare >= 0 { return Margin { less_room: spare } }

  (cost, route) = @assess(problem, run.tracks, passing) else return @blame(problem, run.tracks)
  if run.room >= problem.train {
    @limit = cost
    @best = Found { tracks: run.tracks, passing: route }
    return @blame(problem, run.tracks)
  }

  var margin = Margin {
    more_room: if run.includes_at { problem.train - 1 - run.room } else { none },
  }

  for next in railway.onward(last, :east) {
    margin.narrow(@visit(problem, run.tracks + [next], route))
  }

  margin
}

// Given a run that isn't under the limit, finds how few of its last tracks aren't either.
fn Search.blame(self, problem: Problem, run: [TrackId]) -> Margin {
  proved require problem.railway.is_well_formed()

  var too_few = 0, enough = run.size
  while enough - too_few > 1 {
    tail = (too_few + enough) / 2
    if @assess(problem, run.last_items(tail), @alone) is none {
      enough = tail
    } else {
      too_few = tail
    }
  }

  Margin { tail: enough }
}

// What a wait on a run costs, and the other train's route past it, if that's under the limit.
// `passing` is the best route past some part of the run, so no route past all of it is better.
fn Search.assess(self, problem: Problem, run: [TrackId], passing: Route) -> (Cost, Route)? {
  proved require problem.railway.is_well_formed()

  railway = problem.railway
  stand = Stand { heading: :east, tracks: run }
  reversals = try [stand, stand.reversed()].filter_map(each => problem.reversals_by(each)).min()
  least = try @cost_under_limit(railway, reversals, passing)
  if not stand.blocks(railway, passing) { return (least, passing) }

  detour = try stand.route_around(railway, problem.passing)
  (try @cost_under_limit(railway, reversals, detour), detour)
}

// The waiting train's reversals, if it stands this way round.
fn Problem.reversals_by(self, stand: Stand) -> Int? {
  (try @start.reversals_in(stand)) + (try @destination.reversals_out(stand))
}

fn Search.cost_under_limit(self, railway: Layout, reversals: Int, passing: Route) -> Cost? {
  counted = search.cost_of(railway, passing)
  cost = Cost { reversals: reversals + counted.reversals, turnouts: counted.turnouts }
  if @limit is some(limit) and cost >= limit { none } else { cost }
}
