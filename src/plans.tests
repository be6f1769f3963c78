// The planner only proposes good plans, so these try the check on bad ones.
import ./helpers { ids, trip }
import ./tracing

const yard = `
                                 /-- Quarry
                    /--[A 500m]-/--[B 500m]--\
                   /                          \
  West --[N 900m]-/---------[Main 900m]--------\--[S 900m]-- East
  `

fn run(heading: Heading, names: Str) -> Route {
  Route { legs: [Leg { heading, tracks: ids(tracing.read(yard), names) }] }
}

// Train 1 waits on these tracks, on its way east.
fn waiting(before: Str, place: Str, passing: Str, after: Str) -> Plan {
  stand = Stand { heading: :east, tracks: ids(tracing.read(yard), place) }
  Plan {
    first: 0,
    step_1: run(:east, before),
    step_2: run(:west, passing),
    wait: Wait { stand, step_3: run(:east, after) },
  }
}

fn is_allowed(plan: Plan, train: Metres, from: Str = "East", to: Str = "West") -> Bool {
  railway = tracing.read(yard)
  plan.is_safe(railway, [trip(railway, "West", "East", train), trip(railway, from, to, 900)])
}

test "a train waits only where it fits, with no track to spare" {
  plan = waiting("N A B", "A B", "S Main N", "A B S")
  expect is_allowed(plan, each(501, 1000))
  expect not is_allowed(plan, each(500, 1001))
}

test "a train comes to all of its waiting place, and leaves from all of it" {
  expect not is_allowed(waiting("N A", "A B", "S Main N", "A B S"), 1000)
  expect not is_allowed(waiting("N A B", "A B", "S Main N", "B S"), 1000)
}

test "no step runs onto the other train" {
  expect not is_allowed(waiting("N A", "A", "S B A N", "A B S"), 500)
  expect not is_allowed(waiting("N Main", "Main", "S B A N", "Main S"), 500, from: "Main")
  expect is_allowed(waiting("N A", "A", "S Main", "A B S"), 500, to: "Main")
  expect not is_allowed(waiting("N A", "A", "S", "A B S"), 500, to: "S")
}

test "a train doesn't leave by the end where the other has yet to come in" {
  plan = Plan { first: 0, step_1: run(:east, "N Main S"), step_2: run(:west, "S Main N") }
  expect not is_allowed(plan, 900)
}
