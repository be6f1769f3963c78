// waiting.tests compares this search with the sweep, and with trying every place.
import random
import ../../helpers
import ../../tracing
import ../weaves { double_line }

// Every run that begins with this one, until it holds the train.
fn runs_from(railway: Layout, tracks: [TrackId], train: Int) -> List<Run> {
  room = railway.room(tracks)
  var runs: List<Run> = [Run { tracks: copy tracks, room, room_after_first: 0, includes_at: true }]
  if room >= train { return runs }
  for next in railway.onward(tracks[tracks.size - 1], :east) {
    runs.append(runs_from(railway, tracks + [next], train))
  }

  runs
}

test "no run that's within another's shunting margin is easier to get out of" (seed: u32) {
  var rng = random.new(seed)
  railway = tracing.read(double_line(edit rng))
  (trip, heading) = (helpers.random_through_trip(edit rng, railway, 25), each(Heading.all))
  access = Access(railway, trip.from, trip.train, trip.to)
  runs = runs_from(railway, [TrackId.at(railway.tracks, rng.below(4))], trip.train)
  reversals = runs.map(run => access.reversals_out(standing.on(run.tracks, heading)))
  for i, run in runs {
    var known = Lessons()
    known.add(run, shunting_margin(access, run.tracks, heading))
    for j, other in runs {
      if known.rule_out(other) is not none and reversals[j] is some(count) {
        expect reversals[i] is some(least) and least <= count
      }
    }
  }
}
