import random
import ../../helpers
import ../../routes { Trip }
import ../../sketch { Metres }
import ../../tracing
import ../../yards { Style }
import ./measures { Values }

// Makes every choice along a run, and returns each outcome's reversals and measures.
fn lay(encounter: Encounter, run: [TrackId], max_turns: Size) -> List<(Int, Values)> {
  var laid: List<(Stage, Int, Values)> = [(:unplaced, 0, measures.blank(max_turns))]
  for i in 0..=run.size {
    laid = laid.flat_map(((stage, reversals, values)) => {
      choices = match stage {
        :placing(latest, so_far) if i < run.size =>
          extend(encounter, latest, so_far, run[i], max_turns)
        :placing(latest, _) => end(encounter, latest)
        else => begin(encounter, run[0])
      }

      choices.map(
        each => (each.stage, reversals + each.reversals, measures.apply(each.changes, values))
      )
    })
  }

  laid.map(((_, reversals, values)) => (reversals, values))
}

// The fewest reversals of those outcomes in which none of these measures is above 0.
fn fewest(laid: [(Int, Values)], faults: [Measure]) -> Int? {
  laid
    .filter(((_, values)) => faults.all(fault => values[fault.index()] <= 0))
    .map(each => each.0)
    .min()
}

test "a run is only laid with no fault if it's a place, and then with its fewest reversals" (
  seed: u32,
) {
  var rng = random.new(seed)
  railway = tracing.read(yards.draw(edit rng, each(Style.all)).drawing.text())
  for _ in 0..40 {
    run = helpers.random_run(edit rng, railway, rng.between(1, 7))
    train = Metres.of(railway.room(run) + rng.between(-3, 1)) else continue
    trip = helpers.random_trip(edit rng, railway, train) else continue
    passing = helpers.random_trip(edit rng, railway, 1) else continue
    if [passing.from, passing.to].any(place => run.has(place.track_id())) { continue }

    encounter = Encounter(railway, Trip { ..trip, train }, passing, none)
    is_place = railway.room(run) >= train
      and railway.room(run[1..]) < train
      and railway.room(run[..run.size - 1]) < train
    expected = if is_place { encounter.reversals_for(run) } else { none }
    faults: List<Measure> = [:too_short, :spare_first, :spare_last, :cannot_shunt(:plain)]
    laid = lay(encounter, run, run.size)
    expect fewest(laid, faults) == expected

    // The other bases rule out nothing more, and with fewer turns checked, no way is lost.
    all_faults = faults + [:cannot_shunt(:with_first), :cannot_shunt(:with_last)]
    expect fewest(laid, all_faults) == expected
    if expected is some(reversals) {
      expect fewest(lay(encounter, run, rng.below(2)), all_faults) is some(least)
        and least <= reversals
    }
  }
}
