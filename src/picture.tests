import ./helpers { trip }
import ./search
import ./tracing

test "a number that would touch the one before it goes on a lower row" {
  sketch = `
    --\-----
       \----
        \---
         \--
    `
  expect numbered(sketch, tracing.read(sketch)).ends_with("\n  1 3\n   2\n")
}

test "an accent is shown or left out with its letter" {
  sketch = "A -[Go\u{301}ra 9m]- B\n\nE\u{301}-[Cafe\u{301} 9m]-"
  railway = tracing.read(sketch)
  route = search.best_route(railway, trip(railway, "A", "B", 1)) else panic("there's a route")
  expect of_route(sketch, railway, route) == "A -[Go\u{301}ra 9m]- B\n\nE\u{301}...........\n"
}
