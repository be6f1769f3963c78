import random { Rng }
import ../../helpers
import ../../search
import ../../standing
import ../../tracing
import ../../yards { Style }
import ./measures { Values }

// Follows every passage through every node, and returns the fewest reversals and then turnouts.
fn least_cost(railway: Layout, line: Survey, trip: Trip, place: [TrackId]) -> (Int, Int)? {
  start = measures.apply([Measure.turnouts.becomes(constant(0))], measures.blank(0))
  var routes: List<(List<TrackId>, Int, Values)> = [([], 0, start)]
  for node in line.nodes {
    [west, east] = [node.west, node.east].map(side => side.filter(track => place.has(track)).min())
      else panic("a node has two sides")
    opening = Opening(railway, node, west, east)
    var next = Set<(List<TrackId>, Int, Values)>()
    for (used, reversals, values) in routes {
      others = used.filter(track => not node.west.has(track))
      for passage in opening.passages(
        railway,
        line,
        trip,
        node.west.filter(track => used.has(track)),
      ) {
        after = measures.apply(passage.changes, values)
        if after[Measure.cannot_reverse.index()] > 0 { continue }
        next.add((others + passage.onward, reversals + passage.reversals, after))
      }
    }

    routes = next.keys()
  }

  routes.map(((_, reversals, values)) => (reversals, values[Measure.turnouts.index()])).min()
}

test "the cheapest passages cost what the best route does, past any run of tracks" (seed: u32) {
  var rng = random.new(seed)
  railway = tracing.read(yards.draw(edit rng, each(Style.all)).drawing.text())
  line = survey.of(railway)
  if line.width() > measures.max_lanes { return }

  for _ in 0..8 {
    trip = helpers.random_trip(edit rng, railway, 8) else continue
    place = helpers.random_run(edit rng, railway, rng.below(4))
    if [trip.from, trip.to].any(end => place.has(end.track_id())) { continue }

    route = standing.on(place, :east).route_around(railway, trip)
    cost = route.map(each => search.cost_of(railway, each))
    expect least_cost(railway, line, trip, place)
      == cost.map(each => (each.reversals, each.turnouts))
  }
}
