// Compares the program with the slow models in models/, on random yards.
import random
import unicode
import ./helpers
import ./joins { Heading }
import ./models/brevity { shortened }
import ./models/driving { Position }
import ./models/meetings { Merit, occupied }
import ./models/printouts { ends_at, listed_conflicts, overlaps }
import ./models/roads { score }
import ./models/sample { Request, Sample, Spot }
import ./plans { Wait }
import ./random_yards/asking
import ./routes { Route }
import ./picture
import ./tracing

// Lets other tests read a request as the command does.
pub fn read_trip(railway: Layout, request: Str, train: Metres) -> Trip {
  read_trips(railway, [request], [train])[0]
}

test "the tracks that are recovered are the ones that were drawn" (seed: u32) {
  var rng = random.new(seed)
  drawn = sample.draw(edit rng)
  expect drawn.ids.size == drawn.railway.tracks.size == Set.of(drawn.ids).size
  for piece, id in drawn.ids {
    expect drawn.railway.tracks[id].room() == drawn.yard.pieces[piece].room
    for heading in Heading.all {
      expect drawn.railway.onward(id, heading).sorted()
        == drawn.next(piece, heading).map(next => drawn.ids[next]).sorted()
    }
  }
}

test "routes and conflicts agree with a model that drives the whole train" (seed: u32) {
  var rng = random.new(seed), found = List<Route?>()
  drawn = sample.draw(edit rng)
  for Request { from, to, length } in asking.random_requests(drawn, edit rng) {
    route = search.best_route(drawn.railway, asking.trip(drawn, from, to, length))
    expect route.map(each => each.legs.size - 1)
      == driving.fewest_reversals(drawn, from, to, length)
    found.push(route)
  }

  expected = overlaps(found.map(route => drawn.route_footprint(route)))
  listed = conflicts.find(drawn.railway, found)
  expect listed.map(each => (each.first + 1, each.second + 1, Int(each.shared.size)))
    == expected.map(each => (each.first, each.second, Int(each.shared.size)))
}

test "the report lists every two routes that share anything, and all that they share" (seed: u32) {
  var rng = random.new(seed)
  drawn = sample.draw(edit rng)
  requests = asking.random_requests(drawn, edit rng)
  used = requests.map(each => {
    drawn.route_footprint(
      search.best_route(drawn.railway, asking.trip(drawn, each.from, each.to, each.length))
    )
  })

  expect listed_conflicts(asking.routes_report(drawn, requests).text, "routes") == overlaps(used)
}

test "a train goes where the report says, if the switches are set as it says" (seed: u32) {
  var rng = random.new(seed)
  drawn = sample.draw(edit rng)
  for Request { from, to, length } in asking.random_requests(drawn, edit rng) {
    answer = asking.routes_report(drawn, [Request { from, to, length }])
    if not answer.is_possible { continue }
    expect ends_at(
      printouts.follow(drawn, answer.text.lines()[1..], [from.piece], from.side, length),
      to,
    )
  }
}

test "tracks lists each switch's place, toe and branches as they were drawn" (seed: u32) {
  var rng = random.new(seed)
  drawn = sample.draw(edit rng)
  rows = tracks("", drawn.railway).text.lines().map(line => line.words().list().join(" "))
  for _, links in drawn.yard.links.group_by(link => link.at) {
    if links[0].setting is none { continue }
    is_eastward = links[0].west == links[1].west
    (splits, toe) = if is_eastward {
      ("eastward", links[0].west)
    } else {
      ("westward", links[0].east)
    }

    branches = links.map(link => {
      "{link.setting else ""} to {drawn.name(if is_eastward { link.east } else { link.west })}"
    })

    at = links[0].at
    start = "{drawn.number(links[0])} {at.row + 1}:{at.column + 1} {splits} {drawn.name(toe)}"
    expect [branches, branches.reversed()].any(listed => rows.has("{start} {listed.join(", ")}"))
  }
}

test "a route has the fewest reversals, then branches to a side, and then tracks" (seed: u32) {
  var rng = random.new(seed)
  drawn = sample.draw(edit rng)
  for Request { from, to, length } in asking.random_requests(drawn, edit rng) {
    route = search.best_route(drawn.railway, asking.trip(drawn, from, to, length)) else continue
    expect driving.cost(drawn, route) == driving.least_cost(drawn, from, to, length)
    counted = search.cost_of(drawn.railway, route)
    expect (counted.reversals, counted.turnouts, counted.tracks) == driving.cost(drawn, route)
  }
}

test "a train draws forward until it fits, and straight on where there's room" (seed: u32) {
  var rng = random.new(seed)
  drawn = sample.draw(edit rng)
  for Request { from, to, length } in asking.random_requests(drawn, edit rng) {
    route = search.best_route(drawn.railway, asking.trip(drawn, from, to, length)) else continue
    for leg in route.legs {
      stand = drawn.pieces_of(leg.stand())
      for i in 1..stand.size {
        expect drawn.room(stand[..i]) < length
        for other in drawn.next(stand[i - 1], leg.heading) {
          is_straight = drawn.link(stand[i - 1], other, leg.heading).setting == "straight"
          if is_straight
              and driving.has_room_from(drawn, stand[..i] + [other], leg.heading, length) {
            expect stand[i] == other
          }
        }
      }
    }
  }
}

test "the longest train that's offered is the longest that the model can drive" (seed: u32) {
  var rng = random.new(seed)
  drawn = sample.draw(edit rng)
  for Request { from, to, length } in asking.random_requests(drawn, edit rng) {
    var longest = length
    while longest > 0 and driving.fewest_reversals(drawn, from, to, longest) is none {
      longest -= 1
    }

    expect (search.longest_train(drawn.railway, asking.trip(drawn, from, to, length)) else 0)
      == longest
  }
}

test "loops agree with a model that tries every two roads" (seed: u32) {
  var rng = random.new(seed)
  drawn = sample.draw(edit rng)
  expected = roads.all_loops(drawn)
  railway = drawn.railway
  for longer in 1..=20 {
    shorter = rng.between(1, longer)
    found = loops.find(railway, Trains { longer, shorter })
    expect found.size == expected.size
    for each in found {
      toes = drawn.pieces_of([
        railway.junctions[each.west].west[0],
        railway.junctions[each.east].east[0],
      ])
      scores = expected[(toes[0], toes[1])].map(rooms => score(rooms, longer, shorter))
      expect scores.max() == Int(each.verdict)
    }
  }
}

// Reads a road as the report words it, and expects the room that it gives to be what was drawn.
fn Sample.read_road(self, line: Str, title: Str) -> List<Int> {
  road = line.strip_prefix("  {title} road: ") else panic("the road has no title")
  (names, room) = road.cut_text(" (")
  pieces = @pieces_of(helpers.ids(@railway, names.replace(" + ", " ")))
  expect room == "{@room(pieces)} m)"
  pieces
}

test "each loop that's printed is on the drawing, and its advice suits its roads" (seed: u32) {
  var rng = random.new(seed), passable = 0
  drawn = sample.draw(edit rng, each(0.3, 0.9))
  (one, other) = (rng.between(1, 8), rng.between(1, 8))
  (longer, shorter) = (max(one, other), min(one, other))
  answer = find_loops(drawn.railway, [one, other])
  for block in answer.text.split_text("\n\n") {
    [title, long_line, short_line, ..] = block.lines() else continue
    (long, short) = (drawn.read_road(long_line, "long"), drawn.read_road(short_line, "short"))
    expect drawn.room(long) >= drawn.room(short)
    expect not Set.of(drawn.footprint(long, :east)).has_any(Set.of(drawn.footprint(short, :east)))
    for road in [long, short] {
      west = drawn.yard.links.first_where(link => link.east == road.first()) else panic("no switch")
      east = drawn.yard.links.first_where(link => link.west == road.last()) else panic("no switch")
      expect title == "Between switches {drawn.number(west)} and {drawn.number(east)}"
    }

    findings = copy block.lines()[3..]
    dead_ends =
      [Heading.west, Heading.east].filter_map(side => roads.dead_end(drawn, long, side, longer))
    if drawn.room(long) >= shorter and not dead_ends.is_empty() {
      expect findings.join("\n") == dead_ends.join("\n")
      continue
    }

    [advice] = findings else panic("a loop has one line of advice")
    expected = [
      "too short",
      "only if the {shorter} m train waits on the long road",
      "the first to arrive waits on the long road",
      "both can wait, with the {longer} m train on the long road",
    ]
    expect advice.contains(expected[score([drawn.room(long), drawn.room(short)], longer, shorter)])
    if drawn.room(long) >= shorter { passable += 1 }
  }

  expect answer.is_possible == (passable > 0)
  expect answer.text == "There are no loops.\n" or answer.text.contains("can pass at {passable} of")
}

test "trains are told to pass at just the loops where one can wait, and both can come and go" (
  seed: u32,
) {
  var rng = random.new(seed), passable = 0
  drawn = sample.draw(edit rng, each(0.0, 0.5))
  lengths: List<Metres> = [rng.between(1, 8), rng.between(1, 8)]
  answer = find_loops(drawn.railway, lengths)
  for block in answer.text.split_text("\n\n") {
    [_, long_line, _, ..] = block.lines() else continue
    road = drawn.read_road(long_line, "long")
    can_wait = lengths.any(length => length <= drawn.room(road))
    can_come_and_go =
      lengths.all(length => Heading.all.all(side => roads.can_get_clear(drawn, road, side, length)))
    expect block.contains("can pass") == (can_wait and can_come_and_go)
    expect block.contains("dead end") == (can_wait and not can_come_and_go)
    if can_wait and can_come_and_go { passable += 1 }
  }

  expect answer.is_possible == (passable > 0)
}

test "a route's picture has dots for just the track that it doesn't use" (seed: u32) {
  var rng = random.new(seed)
  drawn = sample.draw(edit rng)
  for Request { from, to, length } in asking.random_requests(drawn, edit rng) {
    route = search.best_route(drawn.railway, asking.trip(drawn, from, to, length)) else continue
    used = route.legs.flat_map(leg => drawn.pieces_of(leg.tracks))
    var expected = copy drawn.yard.drawing
    for at in drawn.yard.pieces.flat_map(piece => piece.cells) { expected.marks[at] = '.' }
    for at in used.flat_map(piece => drawn.yard.pieces[piece].cells) {
      expected.marks[at] = drawn.yard.drawing.marks[at]
    }

    shown = picture.of_route(drawn.yard.drawing.text(), drawn.railway, route)
    expect shown.starts_with(expected.text().trim_chars("\n"))
  }
}

// Types one name, choosing among the ways that a keyboard or an editor may have for each part.
fn typed_name(edit rng: random.Rng) -> Text {
  parts: List<List<Text>> = [
    ["G\u{f3}ra", "Go\u{301}ra"],
    [" ", "  ", "\u{a0}", "\u{3000}"],
    ["\u{1ec7}", "e\u{323}\u{302}", "e\u{302}\u{323}", "\u{ea}\u{323}"],
    ["\u{d55c}", "\u{1112}\u{1161}\u{11ab}"],
  ]
  parts.map(ways => ways[rng.below(ways.size)]).join("")
}

test "a name is one place, however its accents and spaces are typed" (seed: u32) {
  var rng = random.new(seed)
  [drawn, asked, again] = List.filled_by(3, _ => typed_name(edit rng)) else panic("there are three")
  twice = "-[{drawn} 9m]-\n\n-[{again} 9m]-"
  expect tracing.read(twice) fails sketch.Mistake { problem: :repeated_name, .. }

  // An open end's name is one word.
  (drawn_end, asked_end) = (unicode.words(drawn)[1], unicode.words(asked)[1])
  railway = tracing.read("{drawn_end} -[{drawn} 9m]-")
  expect find_routes(railway, ["{asked_end}:{asked}", "{again}:{asked_end}"], [9]).is_possible
  expect find_routes(railway, ["{asked}:{again}"], [9]) fails BadRequest {
    message: "the route \"{asked}:{again}\" ends where it starts",
  }
}

test "the plan is the best of all those that a model finds by driving both trains" (seed: u32) {
  var rng = random.new(seed)
  drawn = sample.draw(edit rng)
  for meeting in asking.random_meetings(drawn, edit rng) {
    merit = asking.best_plan(drawn, meeting).map(plan => Merit {
      reversals: plan.reversals(),
      steps: if plan.wait is none { 2 } else { 3 },
      first: plan.first,
      turnouts: driving.cost(drawn, plan.step_2).1,
      place: plan.wait.map(wait => wait.stand.tracks.sorted()) else [],
      first_reversals: plan.step_1.legs.size - 1,
    })

    expect merit == meetings.all_plans(drawn, meeting).min()
  }
}

// A spot that a train comes to or leaves by one end of a piece, whether or not it fits there.
fn piece_end(piece: Int, side: Heading) -> Spot { Spot { name: "", piece, side } }

// On several tracks a train may do better than these, by reversing while it's still on them.
test "steps 1 and 3 are as good as any route that runs the whole length of the waiting place" (
  seed: u32,
) {
  var rng = random.new(seed)
  drawn = sample.draw(edit rng)
  for meeting in asking.random_meetings(drawn, edit rng) {
    plan = asking.best_plan(drawn, meeting) else continue
    Wait { stand, step_3 } = plan.wait else continue
    (one, other) = (meeting.requests[plan.first], meeting.requests[1 - plan.first])
    place = drawn.pieces_of(stand.tracks)
    tail = piece_end(place[0], stand.heading)
    front = piece_end(place[place.size - 1], stand.heading.opposite())

    before =
      meetings.around(drawn, occupied(other.from), one.from.piece) else panic("it has started")
    if driving.least_cost(before, one.from, tail, one.length)
        is some((reversals, turnouts, moves)) {
      plain = (reversals, turnouts + drawn.turnouts(place, stand.heading), moves + place.size - 1)
      counted = search.cost_of(drawn.railway, plan.step_1)
      expect (counted.reversals, counted.turnouts, counted.tracks) <= plain
    }

    after = meetings.around(drawn, occupied(other.to), place[0]) else panic("it has waited")
    counted = search.cost_of(drawn.railway, step_3, place.size)
    onward = plan.reversals() - plan.step_1.reversals() - plan.step_2.reversals()
    for going_back, start in [front, tail] {
      (reversals, turnouts, moves) =
        driving.least_cost(after, start, one.to, one.length) else continue
      expect (onward, counted.turnouts, counted.tracks) <= (going_back + reversals, turnouts, moves)
    }
  }
}

fn Sample.parts(self, legs: [Position]) -> Set<Text> {
  Set.of(legs.flat_map(leg => @footprint(leg.pieces, leg.heading)))
}

fn Sample.keeps_off(self, legs: [Position], pieces: [Int]) -> Bool {
  not @parts(legs).has_any(Set.of(@footprint(pieces, :east)))
}

test "both trains can follow the printed plan, and neither touches the other" (seed: u32) {
  var rng = random.new(seed)
  drawn = sample.draw(edit rng)
  for meeting in asking.random_meetings(drawn, edit rng) {
    answer = asking.meet_report(drawn, meeting)
    expect answer.is_possible != answer.text.starts_with("There is no plan")
    if not answer.is_possible { continue }

    blocks = answer.text.split_text("\n\n").map(block => block.lines())
    first = if blocks[0][0].starts_with("Step 1: train 1") { 0 } else { 1 }
    (one, other) = (meeting.requests[first], meeting.requests[1 - first])
    directions = blocks[0][1..].filter(line => not line.starts_with("  wait on "))
    var steps: List<List<Position>> = [
      printouts.follow(drawn, directions, [one.from.piece], one.from.side, one.length),
      printouts.follow(drawn, blocks[1][1..], [other.from.piece], other.from.side, other.length),
    ]
    expect drawn.keeps_off(steps[0], occupied(other.from)) and ends_at(steps[1], other.to)
    if blocks.size == 3 {
      expect ends_at(steps[0], one.to) and drawn.keeps_off(steps[1], occupied(one.to))
      expect one.to.side is none or one.to != other.from
    } else {
      (arrival, wait_line) = (steps[0][steps[0].size - 1], blocks[0][blocks[0].size - 1])
      place = copy arrival.pieces.last_items(wait_line.count(" + ") + 1)
      waiting = Position { pieces: place, heading: arrival.heading }
      expect wait_line == "  wait on {drawn.road(place)} ({drawn.room(place)} m)"
      expect drawn.room(place) >= one.length and drawn.keeps_off(steps[1], waiting.west_to_east())

      run = blocks[2].first_where(line => line.starts_with("  run ")) else panic("it has to move")
      leaving = if run.starts_with("  run {arrival.heading.name}") {
        place
      } else {
        place.reversed()
      }

      steps.push(printouts.follow(drawn, blocks[2][1..], leaving, none, one.length))
      expect drawn.keeps_off(steps[2], occupied(other.to)) and ends_at(steps[2], one.to)
    }

    expected = overlaps(steps.map(legs => drawn.parts(legs)))
    expect listed_conflicts(answer.text, "steps")
      == expected.filter(each => each.second == each.first + 1)
  }
}

test "brief routes lose just their needless settings, and no train goes astray" (seed: u32) {
  var rng = random.new(seed)
  drawn = sample.draw(edit rng)
  requests = asking.random_requests(drawn, edit rng)
  (full, brief) =
    (asking.routes_report(drawn, requests), asking.routes_report(drawn, requests, is_brief: true))
  expected = full.text.split_text("\n\n")
    .map(block => shortened(block) + brevity.afterward(drawn, block))
    .join("\n")
  expect brief == Answer { ..full, text: expected }
  for block in brief.text.split_text("\n\n") { printouts.work_switches(drawn, block) }
}

test "a crew that works brief routes in any order sends each train along its tracks" (seed: u32) {
  var rng = random.new(seed)
  drawn = sample.draw(edit rng)
  requests = asking.random_requests(drawn, edit rng)
    .filter(each => driving.fewest_reversals(drawn, each.from, each.to, each.length) is not none)

  if requests.size < 2 { return }
  chosen = requests[..rng.between(2, requests.size)]
  brief = asking.routes_report(drawn, chosen, is_brief: true)
  var blocks = brief.text.split_text("\n\n").list()
  rng.shuffle(edit blocks)
  printouts.work_switches(drawn, blocks.join("\n"))
}

test "a brief plan loses just its needless settings, and neither train goes astray" (seed: u32) {
  var rng = random.new(seed)
  drawn = sample.draw(edit rng)
  for meeting in asking.random_meetings(drawn, edit rng) {
    (full, brief) =
      (asking.meet_report(drawn, meeting), asking.meet_report(drawn, meeting, is_brief: true))
    expect brief == Answer { ..full, text: shortened(full.text) }
    printouts.work_switches(drawn, brief.text)
  }
}
