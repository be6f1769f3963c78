// Finds the best plan for two trains to get past each other.
import ./joins { Heading }
import ./layout { Layout, TrackId }
import ./plans { Plan, Train, Trips, Wait, may_move_first, meets_head_on }
import ./search
import ./standing
import ./waiting
import ./waiting/encounter { Encounter }

// If `at` is given, the plan has a waiting place that includes that track.
pub fn best_plan(railway: Layout, trips: Trips, at: TrackId?) -> Plan? {
  proved require railway.is_well_formed()
  claim if result is some(plan) { plan.keeps_rules(railway, trips) }

  // If the trains can do without a wait, a plan is found, and it has no more reversals.
  claim every other: Plan {
    if at is none and other.wait is none and other.keeps_rules(railway, trips) {
      result is some(plan) and plan.reversals() <= other.reversals()
    }
  }

  // Of plans with equally few reversals, the one that's found first is chosen.
  var found = List<Plan>()
  if at is none {
    if without_wait(railway, trips, 0) is some(plan) { found.push(plan) }
    if without_wait(railway, trips, 1) is some(plan) { found.push(plan) }
  }

  for first in 0..2 {
    known = found.map(plan => plan.reversals()).min()
    if with_wait(railway, trips, first, at, known) is some(plan) { found.push(plan) }
  }

  best = try found.min_by(plan => plan.reversals())
  if not best.is_safe(railway, trips) { panic("the planner proposed a plan that breaks a rule") }
  best
}

fn without_wait(railway: Layout, trips: Trips, first: Train) -> Plan? {
  proved require railway.is_well_formed()
  claim every other: Plan {
    if other.first == first and other.wait is none and other.keeps_rules(railway, trips) {
      result is some(plan) and plan.reversals() <= other.reversals()
    }
  }

  (trip, other) = (trips[first], trips[1 - first])
  if not may_move_first(trips, first) or meets_head_on(trip, other) { return none }
  Plan {
    first,
    step_1: try standing.at(other.from).route_around(railway, trip),
    step_2: try standing.at(trip.to).route_around(railway, other),
  }
}

// The best plan in which this train waits, if it has fewer reversals than one that's known already.
fn with_wait(railway: Layout, trips: Trips, first: Train, at: TrackId?, known: Int?) -> Plan? {
  proved require railway.is_well_formed()

  if not may_move_first(trips, first) { return none }
  encounter = Encounter(railway, trips[first], trips[1 - first], at)
  found = try waiting.best_place(encounter, known)

  stands = Heading.all.map(heading => standing.on(found.tracks, heading))
  choices = stands.filter_map(stand => Plan {
    first,
    step_1: try encounter.start.route_in(stand),
    step_2: found.passing,
    wait: Wait { stand, step_3: try encounter.destination.route_out(stand) },
  })

  choices.min_by(plan => rank(railway, plan)) else panic("the train can come and go")
}

// Orders plans that differ in which way the train comes to its waiting place.
fn rank(railway: Layout, plan: Plan) -> (Int, search.Cost, Int, Int) {
  wait = plan.wait else panic("the plan has a wait")
  onward = search.cost_of(railway, wait.step_3, wait.stand.tracks.size)
  (plan.reversals(), search.cost_of(railway, plan.step_1), onward.turnouts, onward.tracks)
}
