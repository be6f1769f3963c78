// Both searches skip most places, so this compares them with trying every one, and with each other.
import random
import ./helpers
import ./layout { Layout }
import ./tracing
import ./waiting/weaves { double_line }
import ./yards { Style }

// Every waiting place that begins with a run, in the order that `tracks` lists them.
fn places_from(railway: Layout, run: [TrackId], train: Int) -> List<List<TrackId>> {
  if railway.room(run) >= train {
    return if railway.room(run[1..]) < train { [copy run] } else { [] }
  }

  railway.onward(run[run.size - 1], :east)
    .flat_map(next => places_from(railway, run + [next], train))
}

fn try_every_place(encounter: Encounter) -> List<TrackId>? {
  railway = encounter.railway
  var choices = List<(Int, Int, List<TrackId>)>()
  for first: TrackId, _ in railway.tracks {
    for place in places_from(railway, [first], encounter.train) {
      if encounter.at is some(at) and not place.has(at) { continue }
      reversals = encounter.reversals_for(place) else continue
      route = standing.on(place, :east).route_around(railway, encounter.passing) else continue
      choices.push((reversals + route.reversals(), search.cost_of(railway, route).turnouts, place))
    }
  }

  choices.min().map(((_, _, place)) => place)
}

test "the place that's found is the best of all, on a line with many ways to weave" (seed: u32) {
  var rng = random.new(seed)
  railway = tracing.read(double_line(edit rng))
  for _ in 0..8 {
    trip = helpers.random_through_trip(edit rng, railway, 25)
    passing = helpers.random_through_trip(edit rng, railway, 25)
    at = helpers.random_track(edit rng, railway)
    encounter = Encounter(railway, trip, passing, if rng.chance(0.5) { at } else { none })
    expect found_by_both(encounter, none)?.tracks == try_every_place(encounter)
  }
}

// Small sketches are left to the sweep, so the search for wide yards has to be called for itself.
fn found_by_both(encounter: Encounter, known_reversals: Int?) -> Found? {
  found = best_place(encounter, known_reversals)
  alone = search.best_route(encounter.railway, encounter.passing)
  expect found
    == (alone.map(route => growth.best_place(encounter, route, known_reversals)) else none)
  found
}

test "both searches choose the same place and the same way past it, in any yard" (seed: u32) {
  var rng = random.new(seed)
  railway = tracing.read(yards.draw(edit rng, each(Style.all)).drawing.text())
  for _ in 0..8 {
    trip = helpers.random_trip(edit rng, railway, 12) else continue
    passing = helpers.random_trip(edit rng, railway, 5) else continue
    at = helpers.random_track(edit rng, railway)
    encounter = Encounter(railway, trip, passing, if rng.chance(0.5) { at } else { none })
    expect found_by_both(encounter, none)?.tracks == try_every_place(encounter)
    _ = found_by_both(encounter, rng.below(4))
  }
}

test "a place counts only if each turn that the train needs to get out of it has room" {
  sketch = `
    --[West 500m]--\          --\             /-- Out      /--[East 300m]--
    In ---[A 300m]--\--[B 300m]--\--[C 200m]-/--[D 200m]------

    Far --- Away
    `
  (drawn, is_possible) = each((sketch, true), (sketch.replace("East 300m", "East 299m"), false))
  railway = tracing.read(drawn)
  (trip, passing) =
    (helpers.trip(railway, "In", "Out", 1000), helpers.trip(railway, "Far", "Away", 1))
  encounter = Encounter(railway, trip, passing, helpers.ids(railway, "A")[0])
  expected: List<TrackId>? = if is_possible { helpers.ids(railway, "A B C D") } else { none }
  expect found_by_both(encounter, none)?.tracks == expected
}
