import random
import ../../helpers
import ../../routes { Trip }
import ../../sketch { Metres }
import ../../tracing
import ../../yards { Style }
import ./measures { Values }

// Makes every choice along a run, and returns each outcome's reversals and measures.
fn lay(encounter: Encounter, run: [TrackId], max_turns: Size) -> List<(Int, Values)> {
  var laid: List<(Stage, Int, Values)> = [(:unplaced, 0, measures.blank(max_turns))]
  for i in 0..=run.size {
    laid = laid.flat_map(((stage, reversals, values)) => {
      choices = match stage {
        :placing(latest, so_far) if i < run.size =>
          extend(encounter, latest, so_far, run[i], max_turns)
        :placing(latest, _) => end(encounter, latest)
        else => begin(encounter, run[0])
      }

      choices.map(
        each => (each.stage, reversals + each.reversals, measures.apply(each.changes, values))
      )
    })
  }

  laid.map(((_, reversals, values)) => (reversals, values))
}

// The fewest reversals of those outcomes in which none of these measures is above 0.
fn fewest(laid: [(Int, Values)], faults: [Measure]) -> Int? {
  laid
    .filter(((_, values)) => faults.all(fault => values[fault.index()] <= 0))
    .map(each => each.0)
    .min()
}

test "a run is only laid with no fault if it's a place, and then with its fewest reversals" (
  seed: u32,
) {
  var rng = random.new(seed)
  railway = tracing.read(yards.draw(edit rng, each(Style.all)).drawing.text())
  for _ in 0..40 {
    run = helpers.random_run(edit rng, railway, rng.between(1, 7))
    train = Metres.of(railway.room(run) + rng.between(-3, 1)) else continue
    trip = helpers.random_trip(edit rng, railway, train) else continue
    passing = helpers.random_trip(edit rng, railway, 1) else continue
    if [passing.from, passing.to].any(place => run.has(place.track_id())) { continue }

    encounter = Encounter(railway, Trip { ..trip, train }, passing, none)
    is_place = railway.room(run) >= train
      and railway.room(run[1..]) < train
      and railway.room(run[..run.size - 1]) < train
    expected = if is_place { encounter.reversals_for(run) } else { none }
    faults: List<Measure> = [:too_short, :spare_first, :spare_last, :cannot_shunt(:plain)]
    laid = lay(encounter, run, run.size)
    expect fewest(laid, faults) == expected

    // The other bases rule out nothing more, and with fewer turns checked, no way is lost.
    all_faults = faults + [:cannot_shunt(:with_first), :cannot_shunt(:with_last)]
    expect fewest(laid, all_faults) == expected
    if expected is some(reversals) {
      expect fewest(lay(encounter, run, rng.below(2)), all_faults) is some(least)
        and least <= reversals
    }
  }
}

test "the train in placing.stet's picture has just the room to shunt" {
  sketch = `
    --[West 900m]--\                  /-- Out     /--[East 300m]--
    In ---[A 300m]--\--[B 300m]------/--[C 400m]--------

    Far --- Away
    `
  (east_room, has_room) = each((300, true), (299, false))
  railway = tracing.read(sketch.replace("East 300m", "East {east_room}m"))
  trip = helpers.trip(railway, "In", "Out", 1000)
  encounter = Encounter(railway, trip, helpers.trip(railway, "Far", "Away", 1), none)
  laid = lay(encounter, helpers.ids(railway, "A B C"), 1)
  expected: Int? = if has_room { 2 } else { none }
  expect fewest(laid, [:cannot_shunt(:plain)]) == expected
  if not has_room { return }

  // C's 400 m have come off the two measures of turn 0.
  shown: List<Measure> = [
    :to_exit(:plain, :departure, 0),
    :to_clear(:plain, :departure, 0),
    :to_exit(:plain, :departure, 1),
  ]
  expect laid.any(((_, values)) => shown.map(measure => values[measure.index()]) == [0, 300, -200])
}
