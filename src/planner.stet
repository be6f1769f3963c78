// Finds the best plan for two trains to get past each other.
import ./layout { Layout }
import ./plans { Plan, Train, Trips, may_move_first, meets_head_on }
import ./standing

pub fn best_plan(railway: Layout, trips: Trips) -> Plan? {
  proved require railway.is_well_formed()

  // Of plans with equally few reversals, the one that's tried first is kept.
  var best: Plan? = none
  for first in 0..2 {
    plan = without_wait(railway, trips, first) else continue
    if best is some(rival) and rival.reversals() <= plan.reversals() { continue }
    best = plan
  }

  if best is some(plan) and not plan.is_safe(railway, trips) {
    panic("the planner proposed a plan that breaks a rule")
  }

  best
}

fn without_wait(railway: Layout, trips: Trips, first: Train) -> Plan? {
  proved require railway.is_well_formed()

  (trip, other) = (trips[first], trips[1 - first])
  if not may_move_first(trips, first) or meets_head_on(trip, other) { return none }
  Plan {
    first,
    step_1: try standing.at(other.from).route_around(railway, trip),
    step_2: try standing.at(trip.to).route_around(railway, other),
  }
}
