import ./helpers { ids, written }
import ./tracing

// The other train has yet to come in at Far, on a track of its own.
fn access(railway: Layout, name: Str, train: Metres) -> Access {
  trip = helpers.trip(railway, name, "Far", train)
  Access(railway, trip.from, train, trip.to)
}

// The way out of a stand that heads east, and its reversals.
fn way_out(sketch: Str, names: Str, to: Str, train: Metres) -> (Text, Int)? {
  railway = tracing.read(sketch + "\n\nFar ---")
  stand = Stand { heading: :east, tracks: ids(railway, names) }
  out = access(railway, to, train)
  (written(railway, try out.route_out(stand)), try out.reversals_out(stand))
}

// The way into a stand that heads west, and its reversals.
fn way_in(sketch: Str, from: Str, names: Str, train: Metres) -> (Text, Int)? {
  railway = tracing.read(sketch + "\n\nFar ---")
  stand = Stand { heading: :west, tracks: ids(railway, names) }
  into = access(railway, from, train)
  (written(railway, try into.route_in(stand)), try into.reversals_in(stand))
}

test "a train leaves either way, from all of its tracks, and going back is a reversal" {
  sketch = `
                      /-- Side
    West --[A 400m]--/--[B 400m]-- East
    `
  expect way_out(sketch, "A B", "East", 800) == ("A B", 0)
  expect way_out(sketch, "A B", "West", 800) == ("B A", 1)
  expect way_in(sketch, "East", "B A", 800) == ("B A", 0)

  // It can't clear the switch under it, since the line beyond an open end gives no room.
  expect way_out(sketch, "A B", "Side", 800) is none
}

test "a train draws forward off a switch that's under it, along the tracks that it's on" {
  sketch = `
                                           /--[C 100m]--
    Port -------\             /--[B 500m]------
    --[A 300m]---\-[N 300m]--/--[Straight 900m]--
    `
  expect way_out(sketch, "A N B", "Port", 900) == ("A N B C | C B N T2", 1)
  expect way_in(sketch, "Port", "B N A", 900) == ("T2 N B C | C B N A", 1)

  // There's room on the straight road, but the train can never clear the switch that leads there.
  expect way_out(sketch, "A N B", "Port", 901) is none
  expect way_in(sketch, "Port", "B N A", 901) is none
}

test "each siding that a train frees may let it draw far enough to free another" {
  sketch = `
    --[West 900m]--\                     /-- Out    /--[East 300m]--
    ------[A 300m]--\--[B 300m]---------/--[C 400m]----
    `
  expect way_out(sketch, "A B C", "Out", 1000) == ("A B C East | East C B West | West B T2", 2)
  expect way_in(sketch, "Out", "C B A", 1000) == ("T2 B West | West B C East | East C B A", 2)
}

test "a train may reverse again before it has drawn clear of its waiting place" {
  sketch = `
    --[West 500m]--\          --\             /-- Out      /--[East 300m]--
    ------[A 300m]--\--[B 300m]--\--[C 200m]-/--[D 200m]------
    `
  expect way_out(sketch, "A B C D", "Out", 1000)
    == ("A B C D East | East D C B West | West B C T3", 2)
}
