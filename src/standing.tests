import ./helpers { ids, trip, written }
import ./tracing

// The route past a train that's on the `occupied` tracks.
fn way(sketch: Str, occupied: Str, from: Str, to: Str, train: Int = 1) -> Text? {
  railway = tracing.read(sketch)
  stand = Stand { heading: :east, tracks: ids(railway, occupied) }
  written(railway, try stand.route_around(railway, trip(railway, from, to, train)))
}

test "a route goes around a standing train, if it can" {
  sketch = `
               /--[Loop 900m]--\
    West -----/----[Main 950m]--\----- East
    `
  expect way(sketch, each("", "Loop"), "West", "East") == "T1 Main T2"
  expect way(sketch, "Main", "West", "East") == "T1 Loop T2"
  expect way(sketch, each("T1", "T2", "Main T2"), "West", "East") is none
  expect way(sketch, "Main", "West", "Main") is none
}

test "a train doesn't draw forward onto another to reverse" {
  sketch = `
    -[A 900m]-\           /-[Spur 400m]-
    -[B 900m]--\-[N 300m]/--[Far 200m]--
    `
  expect way(sketch, "Far", "A", "B", 400) == "A N Spur | Spur N B"
  expect way(sketch, "Spur", "A", "B", 501) is none
}

test "a crossing is only blocked by a train that stands across it" {
  sketch = `
    -[A 90m]-\ /-[B 90m]-
              X
    -[C 90m]-/ \-[D 90m]-
    `
  expect way(sketch, each("A", "D"), "C", "B") == "C B"
  expect way(sketch, "A D", "C", "B") is none
}

test "a trip on a single track is blocked by a train in it" {
  expect way("West -[A 9m]- East", "A", "West", each("A", "East")) is none
}
