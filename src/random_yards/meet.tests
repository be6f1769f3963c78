// Compares plans with the models, on random yards.
import random
import ../joins { Heading }
import ../models/driving { Position }
import ../models/meetings { Merit, occupied }
import ../models/printouts { ends_at, listed_conflicts, overlaps }
import ../models/sample { Sample, Spot }
import ../plans { Wait }
import ../search
import ./asking

test "the plan is the best of all those that a model finds by driving both trains" (seed: u32) {
  var rng = random.new(seed)
  drawn = sample.draw(edit rng)
  for meeting in asking.random_meetings(drawn, edit rng) {
    merit = asking.best_plan(drawn, meeting).map(plan => Merit {
      reversals: plan.reversals(),
      steps: if plan.wait is none { 2 } else { 3 },
      first: plan.first,
      turnouts: driving.cost(drawn, plan.step_2).1,
      place: plan.wait.map(wait => wait.stand.tracks.sorted()) else [],
      first_reversals: plan.step_1.legs.size - 1,
    })

    expect merit == meetings.all_plans(drawn, meeting).min()
  }
}

// A spot that a train comes to or leaves by one end of a piece, whether or not it fits there.
fn piece_end(piece: Int, side: Heading) -> Spot { Spot { name: "", piece, side } }

// On several tracks a train may do better than these, by reversing while it's still on them.
test "steps 1 and 3 are as good as any route that runs the whole length of the waiting place" (
  seed: u32,
) {
  var rng = random.new(seed)
  drawn = sample.draw(edit rng)
  for meeting in asking.random_meetings(drawn, edit rng) {
    plan = asking.best_plan(drawn, meeting) else continue
    Wait { stand, step_3 } = plan.wait else continue
    (one, other) = (meeting.requests[plan.first], meeting.requests[1 - plan.first])
    place = drawn.pieces_of(stand.tracks)
    tail = piece_end(place[0], stand.heading)
    front = piece_end(place[place.size - 1], stand.heading.opposite())

    before =
      meetings.around(drawn, occupied(other.from), one.from.piece) else panic("it has started")
    if driving.least_cost(before, one.from, tail, one.length)
        is some((reversals, turnouts, moves)) {
      plain = (reversals, turnouts + drawn.turnouts(place, stand.heading), moves + place.size - 1)
      counted = search.cost_of(drawn.railway, plan.step_1)
      expect (counted.reversals, counted.turnouts, counted.tracks) <= plain
    }

    after = meetings.around(drawn, occupied(other.to), place[0]) else panic("it has waited")
    counted = search.cost_of(drawn.railway, step_3, place.size)
    onward = plan.reversals() - plan.step_1.reversals() - plan.step_2.reversals()
    for going_back, start in [front, tail] {
      (reversals, turnouts, moves) =
        driving.least_cost(after, start, one.to, one.length) else continue
      expect (onward, counted.turnouts, counted.tracks) <= (going_back + reversals, turnouts, moves)
    }
  }
}

fn Sample.parts(self, legs: [Position]) -> Set<Text> {
  Set.of(legs.flat_map(leg => @footprint(leg.pieces, leg.heading)))
}

fn Sample.keeps_off(self, legs: [Position], pieces: [Int]) -> Bool {
  not @parts(legs).has_any(Set.of(@footprint(pieces, :east)))
}

test "both trains can follow the printed plan, and neither touches the other" (seed: u32) {
  var rng = random.new(seed)
  drawn = sample.draw(edit rng)
  for meeting in asking.random_meetings(drawn, edit rng) {
    answer = asking.meet_report(drawn, meeting)
    expect answer.is_possible != answer.text.starts_with("There is no plan")
    if not answer.is_possible { continue }

    blocks = answer.text.split_text("\n\n").map(block => block.lines())
    first = if blocks[0][0].starts_with("Step 1: train 1") { 0 } else { 1 }
    (one, other) = (meeting.requests[first], meeting.requests[1 - first])
    directions = blocks[0][1..].filter(line => not line.starts_with("  wait on "))
    var steps: List<List<Position>> = [
      printouts.follow(drawn, directions, [one.from.piece], one.from.side, one.length),
      printouts.follow(drawn, blocks[1][1..], [other.from.piece], other.from.side, other.length),
    ]
    expect drawn.keeps_off(steps[0], occupied(other.from)) and ends_at(steps[1], other.to)
    if blocks.size == 3 {
      expect ends_at(steps[0], one.to) and drawn.keeps_off(steps[1], occupied(one.to))
      expect one.to.side is none or one.to != other.from
    } else {
      (arrival, wait_line) = (steps[0][steps[0].size - 1], blocks[0][blocks[0].size - 1])
      place = copy arrival.pieces.last_items(wait_line.count(" + ") + 1)
      waiting = Position { pieces: place, heading: arrival.heading }
      expect wait_line == "  wait on {drawn.road(place)} ({drawn.room(place)} m)"
      expect drawn.room(place) >= one.length and drawn.keeps_off(steps[1], waiting.west_to_east())

      run = blocks[2].first_where(line => line.starts_with("  run ")) else panic("it has to move")
      leaving = if run.starts_with("  run {arrival.heading.name}") {
        place
      } else {
        place.reversed()
      }

      steps.push(printouts.follow(drawn, blocks[2][1..], leaving, none, one.length))
      expect drawn.keeps_off(steps[2], occupied(other.to)) and ends_at(steps[2], one.to)
    }

    expected = overlaps(steps.map(legs => drawn.parts(legs)))
    expect listed_conflicts(answer.text, "steps")
      == expected.filter(each => each.second == each.first + 1)
  }
}
