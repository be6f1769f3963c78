// Finds the best waiting place in a wide yard, by growing each place from its first track.
//
// Places are tried in the order that `tracks` lists them, and grow eastward a track at a time. Any
// part of a place costs no more than the whole, since it leaves both trains more freedom. So a run
// of tracks is dropped as soon as it costs as much as the best so far. lessons.stet remembers why,
// so that others like it are skipped.
import ../../joins { Heading }
import ../../layout { Layout, TrackId }
import ../../routes { Route }
import ../../search
import ../../shunting { Access, Leeway }
import ../../standing
import ../../ways { Move }
import ../encounter { Found, Encounter }
import ./lessons { Lessons, Margin, Run }

// The reversals in the whole plan, and the passing train's left or right branches.
data PlanCost { reversals: Int, turnouts: Int = 0 }

PlanCost is Ordered

// A place has to cost less than the limit, if there is one. That only falls, so a run that has
// failed would always fail. `alone` is the passing train's route when nothing's in its way.
type Search {
  alone: Route,
  room_ahead: Map<Move, Int>,
  room_up_to_at: Map<TrackId, Int>,
  limit: PlanCost?,
  best: Found? = none,
  lessons: Lessons = Lessons(),
}

// Returns none if there's no place that needs fewer reversals than a plan that's known already.
// `alone` is the passing train's route when nothing's in its way.
pub fn best_place(encounter: Encounter, alone: Route, known_reversals: Int?) -> Found? {
  proved require encounter.railway.is_well_formed()

  var state = Search {
    alone,
    room_ahead: ways.measure_room(encounter.railway, off_sketch: 0),
    room_up_to_at: encounter.at.map(at => least_room_up_to(encounter.railway, at)) else Map(),
    limit: known_reversals.map(reversals => PlanCost { reversals }),
  }

  for id: TrackId, track in encounter.railway.tracks {
    if track.room() > 0 { _ = state.visit(encounter, [id], alone) }
  }

  state.best
}

// For each track that leads east to the goal, the least room from its start to the goal's.
fn least_room_up_to(railway: Layout, goal: TrackId) -> Map<TrackId, Int> {
  var least = Map.of_pairs([(goal, 0)])
  for id: TrackId, track in reverse railway.tracks {
    beyond = railway.onward(id, :east).filter_map(next => try least.get(next)).min() else continue
    least[id] = track.room() + beyond
  }

  least
}

// Tries every place that begins with these tracks, so that none of them is under the limit
// afterward. `passing` is the best route past some of the tracks.
fn Search.visit(
  edit self,
  encounter: Encounter,
  take tracks: List<TrackId>,
  passing: Route,
) -> Margin {
  proved require encounter.railway.is_well_formed()

  run = Run {
    room: encounter.railway.room(tracks),
    room_after_first: encounter.railway.room(tracks[1..]),
    includes_at: encounter.at.map(track => tracks.has(track)) else true,
    tracks,
  }

  if @lessons.rule_out(run) is some(known) { return known }
  margin = @grow(encounter, run, passing)
  @lessons.add(run, margin)
  margin
}

fn Search.grow(edit self, encounter: Encounter, run: Run, passing: Route) -> Margin {
  proved require encounter.railway.is_well_formed()

  (railway, last) = (encounter.railway, run.tracks[run.tracks.size - 1])
  before_last = run.room - railway.tracks[last].room()
  shortfall = encounter.train - before_last - @room_ahead[Move { track: last, heading: :east }]
  if shortfall > 0 { return Margin { more_room: shortfall - 1 } }

  // A place ends as soon as it holds the train, so that mustn't happen before it comes to `at`.
  to_go = if run.includes_at { 0 } else { @room_up_to_at.get(last) else return Margin {} }
  spare = max(run.room_after_first, before_last + to_go) - encounter.train
  if spare >= 0 { return Margin { less_room: spare } }

  (cost, route) = @assess(encounter, run.tracks, passing) else return @blame(encounter, run.tracks)
  if run.room >= encounter.train {
    @limit = cost
    @best = Found { tracks: run.tracks, passing: route }
    return @blame(encounter, run.tracks)
  }

  var margin = Margin {
    more_room: if run.includes_at { encounter.train - 1 - run.room } else { none },
  }

  for next in railway.onward(last, :east) {
    longer = @visit(encounter, run.tracks + [next], route)
    margin = margin.and_within(Margin { ..longer, last: longer.last - 1 })
  }

  margin
}

// Given a run that isn't under the limit, finds the fewest of its tracks that are the cause.
fn Search.blame(self, encounter: Encounter, run: [TrackId]) -> Margin {
  proved require encounter.railway.is_well_formed()

  // The cause is usually near its east end, but it may be that the run has too little room for the
  // train to draw clear of a switch at the other.
  var in_parts = margin_for(encounter, run, :east).and_within(margin_for(encounter, run, :west))

  if encounter.reversals_for(run) is some(reversals) {
    blocking = shortest_end(run, end => @get_past(encounter, end, reversals, @alone) is none)
    in_parts = in_parts.and_within(Margin { last: blocking })
  }

  last = shortest_end(run, end => @assess(encounter, end, @alone) is none)
  Margin { last }.or_wider(in_parts)
}

// How far a run may differ from this one, and save no reversal for a train that stands this way
// round. If it can't get in or can't get out, that's cause enough.
fn margin_for(encounter: Encounter, run: [TrackId], heading: Heading) -> Margin {
  stand = standing.on(run, heading)
  way_in = shunting_margin(encounter.start, run, heading.opposite())
  way_out = shunting_margin(encounter.destination, run, heading)
  match (encounter.start.reversals_in(stand), encounter.destination.reversals_out(stand)) {
    (none, none) => way_in.or_wider(way_out)
    (none, _) => way_in
    (_, none) => way_out
    else => way_in.and_within(way_out)
  }
}

// How far a run may differ from this one, and need no fewer reversals to get out of.
fn shunting_margin(access: Access, run: [TrackId], heading: Heading) -> Margin {
  stand = standing.on(run, heading)
  reversals = access.reversals_out(stand)
  last = shortest_end(run, end => access.reversals_out(standing.on(end, heading)) == reversals)

  Leeway { at_tail, at_front, shortfall } = access.leeway(stand)
  (west, east) = if heading == :east { (at_tail, at_front) } else { (at_front, at_tail) }
  Margin { last }.or_wider(Margin { first: west, last: east, more_room: shortfall - 1 })
}

// How few of a run's last tracks pass a test that the whole run passes.
fn shortest_end(run: [TrackId], passes: fn([TrackId]) -> Bool) -> Int {
  var too_few = 0, enough = run.size
  while enough - too_few > 1 {
    count = (too_few + enough) / 2
    if passes(run.last_items(count)) { enough = count } else { too_few = count }
  }

  enough
}

// What a wait on a run costs, and the other train's route past it, if that's under the limit.
fn Search.assess(self, encounter: Encounter, run: [TrackId], passing: Route) -> (PlanCost, Route)? {
  proved require encounter.railway.is_well_formed()

  @get_past(encounter, run, try encounter.reversals_for(run), passing)
}

// Like `assess`, given the waiting train's reversals. `passing` is the best route past some part of
// the run, so no route past all of it is better.
fn Search.get_past(
  self,
  encounter: Encounter,
  run: [TrackId],
  reversals: Int,
  passing: Route,
) -> (PlanCost, Route)? {
  proved require encounter.railway.is_well_formed()

  railway = encounter.railway
  stand = standing.on(run, :east)
  least = try @cost_under_limit(railway, reversals, passing)
  if not stand.blocks(railway, passing) { return (least, passing) }

  detour = try stand.route_around(railway, encounter.passing)
  (try @cost_under_limit(railway, reversals, detour), detour)
}

fn Search.cost_under_limit(self, railway: Layout, reversals: Int, passing: Route) -> PlanCost? {
  counted = search.cost_of(railway, passing)
  cost = PlanCost { reversals: reversals + counted.reversals, turnouts: counted.turnouts }
  if @limit is some(limit) and cost >= limit { none } else { cost }
}
