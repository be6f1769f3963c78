import ./helpers { trip }
import ./search
import ./tracing

test "a number that would touch the one before it goes on a lower row" {
  plan = `
    --\-----
       \----
        \---
         \--
    `
  expect numbered(plan, tracing.read(plan)).ends_with("\n  1 3\n   2\n")
}

test "an accent is shown or left out with its letter" {
  plan = "A -[Go\u{301}ra 9m]- B\n\nE\u{301}-[Cafe\u{301} 9m]-"
  railway = tracing.read(plan)
  route = search.best_route(railway, trip(railway, "A", "B", 1)) else panic("there's a route")
  expect of_route(plan, railway, route) == "A -[Go\u{301}ra 9m]- B\n\nE\u{301}...........\n"
}
