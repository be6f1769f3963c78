// Compares the program with slow models on random yards. The models know only what was drawn.
import random
import unicode
import ./helpers
import ./joins { Heading }
import ./layout { TrackId }
import ./plans { Plan, Wait }
import ./routes { Route }
import ./tracing
import ./yards { Link, Style, Yard }

// A yard as it was drawn and as it was read. `ids` has the track for each piece.
data Sample { yard: Yard, railway: Layout, ids: List<TrackId> }

fn sample(edit rng: random.Rng, open_chance: F64 = 0.9) -> Sample {
  yard = yards.draw(edit rng, each(Style.all), open_chance)
  railway = tracing.read(yard.drawing.text())
  ids = yard.pieces.map(piece => {
    at = railway.tracks.find_where(track => track.cells == piece.cells)
      else panic("a piece was lost")
    TrackId.at(railway.tracks, at)
  })

  Sample { yard, railway, ids }
}

// The pieces that a train can run into from this one.
fn Sample.next(self, piece: Int, heading: Heading) -> List<Int> {
  if heading == :east {
    @yard.links.filter(link => link.west == piece).map(link => link.east)
  } else {
    @yard.links.filter(link => link.east == piece).map(link => link.west)
  }
}

fn Sample.link(self, from: Int, to: Int, heading: Heading) -> Link {
  ends = if heading == :east { (from, to) } else { (to, from) }
  @yard.links.first_where(link => (link.west, link.east) == ends)
    else panic("the run leaves the rails")
}

test "the tracks that are recovered are the ones that were drawn" (seed: u32) {
  var rng = random.new(seed)
  drawn = sample(edit rng)
  expect drawn.ids.size == drawn.railway.tracks.size == Set.of(drawn.ids).size
  for piece, id in drawn.ids {
    expect drawn.railway.tracks[id].room() == drawn.yard.pieces[piece].room
    for heading in Heading.all {
      expect drawn.railway.onward(id, heading).sorted()
        == drawn.next(piece, heading).map(next => drawn.ids[next]).sorted()
    }
  }
}

fn Sample.room(self, pieces: [Int]) -> Int { pieces.sum(piece => @yard.pieces[piece].room) }

// A place has a side if it's an open end.
data Spot { name: Text, piece: Int, side: Heading? }

fn Sample.spots(self) -> List<Spot> {
  var spots = List<Spot>()
  for piece, id in @ids {
    spots.push(Spot { name: @railway.tracks[id].name, piece, side: none })
  }

  for end in @yard.open_ends {
    spots.push(Spot { name: end.name, piece: end.piece, side: end.side })
  }

  spots
}

// Each has its start, its destination and the train's length.
fn Sample.requests(self, edit rng: random.Rng) -> List<(Spot, Spot, Int)> {
  spots = @spots()
  List.filled_by(20, _ => {
    [from, to] = rng.sample(spots, 2) else panic("a yard has several places")
    (from, to, rng.between(1, 8))
  })
}

fn Sample.trip(self, from: Spot, to: Spot, length: Int) -> Trip {
  read_trips(@railway, ["{from.name}:{to.name}"], [length])[0]
}

// A train and the pieces that it's on, from its tail to its front.
data Train { pieces: List<Int>, heading: Heading }

// Drives trains everywhere that they can go, and then everywhere after one more reversal, and so
// on. Returns the fewest reversals for each position.
fn Sample.drive(self, take starts: List<Train>, length: Int) -> Map<Train, Int> {
  var seen = Map<Train, Int>(), reversals = 0, trains = starts
  while not trains.is_empty() {
    var reversed = List<Train>()
    while trains.pop() is some(train) {
      if seen.has(train) { continue }
      seen[train] = reversals
      if @room(train.pieces) >= length {
        reversed.push(Train { pieces: train.pieces.reversed(), heading: train.heading.opposite() })
      }

      for next in @next(train.pieces[train.pieces.size - 1], train.heading) {
        var pieces = train.pieces + [next]
        while @room(pieces[1..]) >= length { _ = pieces.remove(0) }
        trains.push(Train { pieces, heading: train.heading })
      }
    }

    trains = reversed
    reversals += 1
  }

  seen
}

fn Sample.fits(self, spot: Spot, length: Int) -> Bool {
  spot.side is not none or @room([spot.piece]) >= length
}

fn Sample.drive_from(self, from: Spot, length: Int) -> Map<Train, Int> {
  headings = Heading.all.filter(heading => heading != from.side and @fits(from, length))
  @drive(headings.map(heading => Train { pieces: [from.piece], heading }), length)
}

fn Sample.reversals_to(self, driven: Map<Train, Int>, to: Spot, length: Int) -> Int? {
  if not @fits(to, length) { return none }
  driven
    .filter_map((train, reversals) => {
      has_arrived =
        train.pieces.last() == to.piece and (to.side is none or to.side == train.heading)
      if has_arrived { some(reversals) } else { none }
    })
    .min()
}

fn Sample.fewest_reversals(self, from: Spot, to: Spot, length: Int) -> Int? {
  @reversals_to(@drive_from(from, length), to, length)
}

fn Sample.pieces_of(self, tracks: [TrackId]) -> List<Int> {
  tracks.map(track => @ids.find(track) else panic("every track was drawn"))
}

// Names the pieces and crossings of a run, which has to follow what was drawn.
fn Sample.footprint(self, pieces: [Int], heading: Heading) -> List<Text> {
  var parts = pieces.map(piece => @name(piece))
  for i in 1..pieces.size {
    link = @link(pieces[i - 1], pieces[i], heading)
    if link.setting is none { parts.push("crossing {@number(link)}") }
  }

  parts
}

// A route that wasn't found uses nothing.
fn Sample.route_footprint(self, route: Route?) -> Set<Text> {
  found = route else return Set()
  Set.of(found.legs.flat_map(leg => @footprint(@pieces_of(leg.tracks), leg.heading)))
}

// Two routes or steps, numbered from 1, and the sorted names of what they share.
data Overlap { first: Int, second: Int, shared: List<Text> }

fn overlaps(footprints: [Set<Text>]) -> List<Overlap> {
  var found = List<Overlap>()
  for i in 0..footprints.size {
    for j in i + 1..footprints.size {
      shared = footprints[i].intersection(footprints[j]).keys().sorted()
      if shared.size > 0 { found.push(Overlap { first: i + 1, second: j + 1, shared }) }
    }
  }

  found
}

test "routes and conflicts agree with a model that drives the whole train" (seed: u32) {
  var rng = random.new(seed), found = List<Route?>()
  drawn = sample(edit rng)
  for (from, to, length) in drawn.requests(edit rng) {
    route = search.best_route(drawn.railway, drawn.trip(from, to, length))
    expect route.map(each => each.legs.size - 1) == drawn.fewest_reversals(from, to, length)
    found.push(route)
  }

  expected = overlaps(found.map(route => drawn.route_footprint(route)))
  listed = conflicts.find(drawn.railway, found)
  expect listed.map(each => (each.first + 1, each.second + 1, Int(each.shared.size)))
    == expected.map(each => (each.first, each.second, Int(each.shared.size)))
}

test "the report lists every two routes that share anything, and all that they share" (seed: u32) {
  var rng = random.new(seed)
  drawn = sample(edit rng)
  requests = drawn.requests(edit rng)
  used = requests.map(((from, to, length)) => {
    drawn.route_footprint(search.best_route(drawn.railway, drawn.trip(from, to, length)))
  })

  expect listed_conflicts(drawn.routes_report(requests), "routes") == overlaps(used)
}

// What `routes` prints for these requests.
fn Sample.routes_report(self, requests: [(Spot, Spot, Int)], is_brief: Bool = false) -> Answer {
  names = requests.map(((from, to, _)) => "{from.name}:{to.name}")
  lengths: List<Metres> = requests.map(((_, _, length)) => length)
  find_routes(@railway, names, lengths, Presentation { is_brief })
}

// `things` is what conflicts: "routes" or "steps".
fn listed_conflicts(answer: Answer, things: Str) -> List<Overlap> {
  answer.text.lines().filter_map(line => {
    (pair, some(shared)) =
      (try line.strip_prefix("  {things} ")).cut_text(" share ") else return none
    (first, some(second)) = pair.cut_text(" and ") else panic("a conflict has two sides")
    Overlap {
      first: first.to_int() else panic("it's a number"),
      second: second.to_int() else panic("it's a number"),
      shared: split_list(shared).sorted(),
    }
  })
}

fn Sample.name(self, piece: Int) -> Text { @railway.tracks[@ids[piece]].name }

// Switches and crossings are numbered from west to east.
fn Sample.number(self, link: Link) -> Int {
  Set.of(@yard.links.map(each => each.at)).count(at => at <= link.at)
}

// Lets a train roll over up to `limit` pieces. It stops short at a line's end, or at a switch that
// isn't set for it. Returns the pieces that it ran on, and the settings that it used.
fn Sample.roll(
  self,
  from: Int,
  heading: Heading,
  settings: [Text],
  limit: Int,
) -> (List<Int>, List<Text>) {
  var run: List<Int> = [from], used = List<Text>()
  while run.size < limit {
    front = run[run.size - 1]
    open = @next(front, heading).filter(next => {
      @setting_for(front, next, heading).map(needed => settings.has(needed)) else true
    })

    [next] = open else break
    run.push(next)
    if @setting_for(front, next, heading) is some(setting) { used.push(setting) }
  }

  (run, used)
}

// Words it as the report does.
fn Sample.setting_for(self, from: Int, to: Int, heading: Heading) -> Text? {
  link = @link(from, to, heading)
  "{@number(link)} {try link.setting}"
}

fn split_list(text: Str) -> List<Text> { text.split_text(", ").map(item => "{item}") }

// A line of a report. A setting is a switch's number and a word, as in "4 left".
type Line = set(List<Text>) | afterward(List<Text>) | run(Heading, names: List<Text>) | other

fn read_line(line: Str) -> Line {
  if line.strip_prefix("  set ") is some(listed) { return :set(split_list(listed)) }
  if line.strip_prefix("  afterward set ") is some(listed) { return :afterward(split_list(listed)) }
  rest = line.strip_prefix("  run ") else return :other
  (word, some(listed)) = rest.cut_text(": ") else panic("a run has a heading")
  :run(Heading.from_name(word) else panic("a run has a heading"), split_list(listed))
}

// Drives a train by a report's directions, and returns the legs that it ran. It begins on `start`,
// from its tail to its front, and can't begin by heading toward `entered_by`.
fn Sample.follow(
  self,
  lines: [Str],
  start: [Int],
  entered_by: Heading?,
  length: Int,
) -> List<Train> {
  var standing = copy start, barred = entered_by, settings = List<Text>(), legs = List<Train>()
  for line in lines {
    match read_line(line) {
      :set(listed) => settings = listed
      :run(heading, names) => {
        (run, used) = @roll(standing[0], heading, settings, names.size)
        expect run.map(piece => @name(piece)) == names and used == settings

        // So no switch was moved under the train.
        expect run.first_items(standing.size) == standing and heading != barred
        (standing, barred, settings) = (run, some(heading), [])
        legs.push(Train { pieces: run, heading })
      }
      else => {
        stand = standing.last_items(line.count(" + ") + 1)
        expect line == "  reverse on {@road(stand)} ({@room(stand)} m)" and @room(stand) >= length
        standing = stand.reversed()
      }
    }
  }

  legs
}

fn Sample.road(self, pieces: [Int]) -> Text { pieces.map(piece => @name(piece)).join(" + ") }

fn ends_at(legs: [Train], to: Spot) -> Bool {
  last = legs[legs.size - 1]
  last.pieces.last() == to.piece and (to.side is none or to.side == last.heading)
}

test "a train goes where the report says, if the switches are set as it says" (seed: u32) {
  var rng = random.new(seed)
  drawn = sample(edit rng)
  for (from, to, length) in drawn.requests(edit rng) {
    answer = drawn.routes_report([(from, to, length)])
    if not answer.is_possible { continue }
    expect ends_at(drawn.follow(answer.text.lines()[1..], [from.piece], from.side, length), to)
  }
}

test "tracks lists each switch's place, toe and branches as they were drawn" (seed: u32) {
  var rng = random.new(seed)
  drawn = sample(edit rng)
  rows = tracks("", drawn.railway).text.lines().map(line => line.words().list().join(" "))
  for _, links in drawn.yard.links.group_by(link => link.at) {
    if links[0].setting is none { continue }
    is_eastward = links[0].west == links[1].west
    (splits, toe) = if is_eastward {
      ("eastward", links[0].west)
    } else {
      ("westward", links[0].east)
    }

    branches = links.map(link => {
      "{link.setting else ""} to {drawn.name(if is_eastward { link.east } else { link.west })}"
    })

    at = links[0].at
    start = "{drawn.number(links[0])} {at.row + 1}:{at.column + 1} {splits} {drawn.name(toe)}"
    expect [branches, branches.reversed()].any(listed => rows.has("{start} {listed.join(", ")}"))
  }
}

fn Sample.has_room_from(self, run: [Int], heading: Heading, length: Int) -> Bool {
  @room(run) >= length
    or @next(run[run.size - 1], heading).any(next => @has_room_from(run + [next], heading, length))
}

fn Sample.turnouts(self, run: [Int], heading: Heading) -> Int {
  var count = 0
  for i in 1..run.size {
    if @link(run[i - 1], run[i], heading).setting is some("left" | "right") { count += 1 }
  }

  count
}

// Reversals, then left or right branches, and then moves from one track into the next.
type Cost = (Int, Int, Int)

// Improves on the cost of bringing a train to each piece, until nothing changes.
fn Sample.least_cost(self, from: Spot, to: Spot, length: Int) -> Cost? {
  var least = Map<(Int, Heading), Cost>()
  var offers: List<(Int, Heading, Cost)> = Heading.all
    .filter(heading => heading != from.side)
    .map(heading => (from.piece, heading, (0, 0, 0)))
  while offers.pop() is some((piece, heading, cost)) {
    if least.get((piece, heading)) is some(known) and known <= cost { continue }
    least[(piece, heading)] = cost
    (reversals, turnouts, moves) = cost
    if @has_room_from([piece], heading, length) {
      offers.push((piece, heading.opposite(), (reversals + 1, turnouts, moves)))
    }

    for next in @next(piece, heading) {
      offers.push(
        (next, heading, (reversals, turnouts + @turnouts([piece, next], heading), moves + 1))
      )
    }
  }

  arrivals = Heading.all.filter(heading => to.side is none or to.side == heading)
  arrivals.filter_map(heading => try least.get((to.piece, heading))).min()
}

// Drawing forward to reverse isn't counted, and nor is coming back over those tracks.
fn Sample.cost(self, route: Route) -> Cost {
  var turnouts = 0, moves = 0, retraced = 0
  for leg in route.legs {
    drawn_forward = max(leg.standing - 1, 0)
    run = @pieces_of(leg.tracks[retraced..leg.tracks.size - drawn_forward])
    turnouts += @turnouts(run, leg.heading)
    moves += run.size - 1
    retraced = drawn_forward
  }

  (route.legs.size - 1, turnouts, moves)
}

test "a route has the fewest reversals, then branches to a side, and then tracks" (seed: u32) {
  var rng = random.new(seed)
  drawn = sample(edit rng)
  for (from, to, length) in drawn.requests(edit rng) {
    route = search.best_route(drawn.railway, drawn.trip(from, to, length)) else continue
    expect drawn.cost(route) == drawn.least_cost(from, to, length)
    counted = search.cost_of(drawn.railway, route)
    expect (counted.reversals, counted.turnouts, counted.tracks) == drawn.cost(route)
  }
}

test "a train draws forward until it fits, and straight on where there's room" (seed: u32) {
  var rng = random.new(seed)
  drawn = sample(edit rng)
  for (from, to, length) in drawn.requests(edit rng) {
    route = search.best_route(drawn.railway, drawn.trip(from, to, length)) else continue
    for leg in route.legs {
      stand = drawn.pieces_of(leg.stand())
      for i in 1..stand.size {
        expect drawn.room(stand[..i]) < length
        for other in drawn.next(stand[i - 1], leg.heading) {
          is_straight = drawn.link(stand[i - 1], other, leg.heading).setting == "straight"
          if is_straight and drawn.has_room_from(stand[..i] + [other], leg.heading, length) {
            expect stand[i] == other
          }
        }
      }
    }
  }
}

test "the longest train that's offered is the longest that the model can drive" (seed: u32) {
  var rng = random.new(seed)
  drawn = sample(edit rng)
  for (from, to, length) in drawn.requests(edit rng) {
    var longest = length
    while longest > 0 and drawn.fewest_reversals(from, to, longest) is none { longest -= 1 }
    expect (search.longest_train(drawn.railway, drawn.trip(from, to, length)) else 0) == longest
  }
}

// Every run that begins with this one.
fn Sample.runs_from(self, run: [Int], heading: Heading) -> List<List<Int>> {
  var runs: List<List<Int>> = [copy run]
  for next in @next(run[run.size - 1], heading) { runs.append(@runs_from(run + [next], heading)) }
  runs
}

// Scores two roads as Verdict orders them, by who can wait where.
fn score(rooms: [Int; 2], longer: Int, shorter: Int) -> Int {
  if [0, 1].any(i => rooms[i] >= longer and rooms[1 - i] >= shorter) { return 3 }
  [longer, shorter].count(length => rooms.any(room => room >= length))
}

test "loops agree with a model that tries every two roads" (seed: u32) {
  var rng = random.new(seed)
  drawn = sample(edit rng)

  // A loop is known by the pieces at the toes of its two switches. It has the room on each two
  // roads.
  var expected = Map<(Int, Int), List<[Int; 2]>>()
  for toe in 0..drawn.ids.size {
    [left, right] = drawn.next(toe, :east) else continue
    other_runs = drawn.runs_from([right], :east)
    for one in drawn.runs_from([left], :east) {
      for other in other_runs.filter(run => run.last() == one.last()) {
        roads = [one, other].map(run => copy run[..run.size - 1])
        parts = roads.map(road => Set.of(drawn.footprint(road, :east)))
        if parts[0].has_any(parts[1]) { continue }
        rooms: [Int; 2] = [drawn.room(roads[0]), drawn.room(roads[1])]
        expected.get_or_insert((toe, one[one.size - 1]), []).push(rooms)
      }
    }
  }

  railway = drawn.railway
  for longer in 1..=20 {
    shorter = rng.between(1, longer)
    found = loops.find(railway, Trains { longer, shorter })
    expect found.size == expected.size
    for each in found {
      toes = drawn.pieces_of([
        railway.junctions[each.west].west[0],
        railway.junctions[each.east].east[0],
      ])
      scores = expected[(toes[0], toes[1])].map(rooms => score(rooms, longer, shorter))
      expect scores.max() == Int(each.verdict)
    }
  }
}

// Reads a road as the report words it, and expects the room that it gives to be what was drawn.
fn Sample.read_road(self, line: Str, title: Str) -> List<Int> {
  road = line.strip_prefix("  {title} road: ") else panic("the road has no title")
  (names, room) = road.cut_text(" (")
  pieces = @pieces_of(helpers.ids(@railway, names.replace(" + ", " ")))
  expect room == "{@room(pieces)} m)"
  pieces
}

fn Sample.leaves_sketch(self, run: [Int], heading: Heading) -> Bool {
  @yard.open_ends.any(end => end.piece == run.last() and end.side == heading)
}

// The line that the report should have, if this side of a loop fails the train.
fn Sample.dead_end(self, road: [Int], heading: Heading, length: Int) -> Text? {
  last = road[if heading == :east { road.size - 1 } else { 0 }]
  [toe] = @next(last, heading) else panic("a road leads to a toe")
  ways = @runs_from([toe], heading)
  most = ways.map(way => @room(way)).max() else panic("a switch has a toe")
  if most >= length or ways.any(way => @leaves_sketch(way, heading)) { return none }

  switch = @number(@link(last, toe, heading))
  "  dead end: the {length} m train has only {most} m beyond switch {switch}, and no open end"
}

test "each loop that's printed is on the drawing, and its advice suits its roads" (seed: u32) {
  var rng = random.new(seed), passable = 0
  drawn = sample(edit rng, each(0.3, 0.9))
  (one, other) = (rng.between(1, 8), rng.between(1, 8))
  (longer, shorter) = (max(one, other), min(one, other))
  answer = find_loops(drawn.railway, [one, other])
  for block in answer.text.split_text("\n\n") {
    [title, long_line, short_line, ..] = block.lines() else continue
    (long, short) = (drawn.read_road(long_line, "long"), drawn.read_road(short_line, "short"))
    expect drawn.room(long) >= drawn.room(short)
    expect not Set.of(drawn.footprint(long, :east)).has_any(Set.of(drawn.footprint(short, :east)))
    for road in [long, short] {
      west = drawn.yard.links.first_where(link => link.east == road.first()) else panic("no switch")
      east = drawn.yard.links.first_where(link => link.west == road.last()) else panic("no switch")
      expect title == "Between switches {drawn.number(west)} and {drawn.number(east)}"
    }

    findings = copy block.lines()[3..]
    dead_ends = [Heading.west, Heading.east].filter_map(side => drawn.dead_end(long, side, longer))
    if drawn.room(long) >= shorter and not dead_ends.is_empty() {
      expect findings.join("\n") == dead_ends.join("\n")
      continue
    }

    [advice] = findings else panic("a loop has one line of advice")
    expected = [
      "too short",
      "only if the {shorter} m train waits on the long road",
      "the first to arrive waits on the long road",
      "both can wait, with the {longer} m train on the long road",
    ]
    expect advice.contains(expected[score([drawn.room(long), drawn.room(short)], longer, shorter)])
    if drawn.room(long) >= shorter { passable += 1 }
  }

  expect answer.is_possible == (passable > 0)
  expect answer.text == "There are no loops.\n" or answer.text.contains("can pass at {passable} of")
}

// Whether a train can run out of a road at one end until its tail is clear, or it leaves the
// sketch. A train can only come in where it could go out, since it runs over the same rails.
fn Sample.can_get_clear(self, road: [Int], heading: Heading, length: Int) -> Bool {
  last = road[if heading == :east { road.size - 1 } else { 0 }]
  @runs_from([last], heading).any(run => @room(run[1..]) >= length or @leaves_sketch(run, heading))
}

test "trains are told to pass at just the loops where one can wait, and both can come and go" (
  seed: u32,
) {
  var rng = random.new(seed), passable = 0
  drawn = sample(edit rng, each(0.0, 0.5))
  lengths: List<Metres> = [rng.between(1, 8), rng.between(1, 8)]
  answer = find_loops(drawn.railway, lengths)
  for block in answer.text.split_text("\n\n") {
    [_, long_line, _, ..] = block.lines() else continue
    road = drawn.read_road(long_line, "long")
    can_wait = lengths.any(length => length <= drawn.room(road))
    can_come_and_go =
      lengths.all(length => Heading.all.all(side => drawn.can_get_clear(road, side, length)))
    expect block.contains("can pass") == (can_wait and can_come_and_go)
    expect block.contains("dead end") == (can_wait and not can_come_and_go)
    if can_wait and can_come_and_go { passable += 1 }
  }

  expect answer.is_possible == (passable > 0)
}

test "a route's picture has dots for just the track that it doesn't use" (seed: u32) {
  var rng = random.new(seed)
  drawn = sample(edit rng)
  for (from, to, length) in drawn.requests(edit rng) {
    route = search.best_route(drawn.railway, drawn.trip(from, to, length)) else continue
    used = route.legs.flat_map(leg => drawn.pieces_of(leg.tracks))
    var expected = copy drawn.yard.drawing
    for at in drawn.yard.pieces.flat_map(piece => piece.cells) { expected.marks[at] = '.' }
    for at in used.flat_map(piece => drawn.yard.pieces[piece].cells) {
      expected.marks[at] = drawn.yard.drawing.marks[at]
    }

    shown = picture.of_route(drawn.yard.drawing.text(), drawn.railway, route)
    expect shown.starts_with(expected.text().trim_chars("\n"))
  }
}

// Types one name, choosing among the ways that a keyboard or an editor may have for each part.
fn typed_name(edit rng: random.Rng) -> Text {
  parts: List<List<Text>> = [
    ["G\u{f3}ra", "Go\u{301}ra"],
    [" ", "  ", "\u{a0}", "\u{3000}"],
    ["\u{1ec7}", "e\u{323}\u{302}", "e\u{302}\u{323}", "\u{ea}\u{323}"],
    ["\u{d55c}", "\u{1112}\u{1161}\u{11ab}"],
  ]
  parts.map(ways => ways[rng.below(ways.size)]).join("")
}

test "a name is one place, however its accents and spaces are typed" (seed: u32) {
  var rng = random.new(seed)
  [drawn, asked, again] = List.filled_by(3, _ => typed_name(edit rng)) else panic("there are three")
  twice = "-[{drawn} 9m]-\n\n-[{again} 9m]-"
  expect tracing.read(twice) fails sketch.Mistake { problem: :repeated_name, .. }

  // An open end's name is one word.
  (drawn_end, asked_end) = (unicode.words(drawn)[1], unicode.words(asked)[1])
  railway = tracing.read("{drawn_end} -[{drawn} 9m]-")
  expect find_routes(railway, ["{asked_end}:{asked}", "{again}:{asked_end}"], [9]).is_possible
  expect find_routes(railway, ["{asked}:{again}"], [9]) fails BadRequest {
    message: "the route \"{asked}:{again}\" ends where it starts",
  }
}

data Journey { from: Spot, to: Spot, length: Int }

// Two journeys, and perhaps a piece that the waiting place has to include.
data Meeting { journeys: [Journey; 2], at: Int? }

// Most of the journeys could be made alone, and the trains are often in each other's way.
fn Sample.meetings(self, edit rng: random.Rng) -> List<Meeting> {
  var meetings = List<Meeting>()
  for _ in 0..40 {
    lengths = [rng.between(1, 12), rng.between(1, 4)]
    spots = @spots().filter(spot => @fits(spot, lengths[0]) or rng.chance(0.02))
    [a, b] = rng.sample(spots, 2) else continue
    [c, d] = rng.sample(@spots().filter(spot => @fits(spot, lengths[1])), 2) else continue
    (from, to) = [(b, a), (b, a), (a, b), (b, d), (c, a), (c, d)][rng.below(6)]
    is_refused = from == to or (a == from and a.side is none) or (b == to and b.side is none)
    if is_refused { continue }

    var journeys = [
      Journey { from: a, to: b, length: lengths[0] },
      Journey { from, to, length: lengths[1] },
    ]
    has_routes =
      journeys.all(each => @fewest_reversals(each.from, each.to, each.length) is not none)
    if not has_routes and rng.chance(0.95) { continue }

    rng.shuffle(edit journeys)
    piece = rng.below(@ids.size)
    is_free = [a, b, from, to].all(spot => not occupied(spot).has(piece))
    meetings.push(Meeting { journeys, at: if is_free and rng.chance(0.4) { piece } else { none } })
  }

  meetings
}

fn Sample.meet(self, meeting: Meeting, is_brief: Bool = false) -> Answer {
  requests = meeting.journeys.map(journey => "{journey.from.name}:{journey.to.name}")
  lengths: List<Metres> = meeting.journeys.map(journey => journey.length)
  at = meeting.at.map(piece => @name(piece))
  meet(@railway, requests, lengths, at, Presentation { is_brief })
}

fn Sample.best_plan(self, meeting: Meeting) -> Plan? {
  trips = meeting.journeys.map(each => @trip(each.from, each.to, each.length))
  planner.best_plan(@railway, [trips[0], trips[1]], meeting.at.map(piece => @ids[piece]))
}

fn occupied(spot: Spot) -> List<Int> {
  if spot.side is none { [spot.piece] } else { [] }
}

// The yard without a standing train's pieces, which run from west to east, or any crossing between
// them. There's none if the other train would have to start on one of them.
fn Sample.around(self, pieces: [Int], start: Int) -> Sample? {
  if pieces.has(start) { return none }

  var rest = self
  rest.yard.links.retain(link => not pieces.has(link.west) and not pieces.has(link.east))
  for i in 1..pieces.size {
    under = @link(pieces[i - 1], pieces[i], :east)
    if under.setting is none { rest.yard.links.retain(link => link.at != under.at) }
  }

  rest
}

// The reversals and the left or right branches of a whole journey past a standing train.
fn Sample.cost_around(self, pieces: [Int], journey: Journey) -> (Int, Int)? {
  rest = try @around(pieces, journey.from.piece)
  reversals = try rest.fewest_reversals(journey.from, journey.to, journey.length)
  (reversals, (try rest.least_cost(journey.from, journey.to, journey.length)).1)
}

// Plans are compared by these, in the order that README.md gives.
data Merit {
  reversals: Int,
  steps: Int,
  first: Int,
  turnouts: Int,
  place: List<TrackId>,
  first_reversals: Int,
}

Merit is Ordered

fn Train.west_to_east(self) -> List<Int> {
  if @heading == :east { @pieces } else { @pieces.reversed() }
}

fn Sample.is_waiting_place(self, pieces: [Int], length: Int) -> Bool {
  @room(pieces) >= length
    and @room(pieces[1..]) < length
    and @room(pieces[..pieces.size - 1]) < length
}

// Tries both orders, with no wait and with a wait in every position that the first train can reach.
fn Sample.all_plans(self, meeting: Meeting) -> List<Merit> {
  var found = List<Merit>()
  for first in 0..2 {
    (one, other) = (meeting.journeys[first], meeting.journeys[1 - first])
    if first == 1 and one.from == other.from { continue }
    before = @around(occupied(other.from), one.from.piece) else continue
    driven = before.drive_from(one.from, one.length)
    if meeting.at is none
        and (one.to.side is none or one.to != other.from)
        and before.reversals_to(driven, one.to, one.length) is some(first_reversals)
        and @cost_around(occupied(one.to), other) is some((second, turnouts)) {
      reversals = first_reversals + second
      found.push(Merit { reversals, steps: 2, first, turnouts, place: [], first_reversals })
    }

    for train, first_reversals in driven {
      if not @is_waiting_place(train.pieces, one.length) { continue }
      if meeting.at is some(piece) and not train.pieces.has(piece) { continue }
      (second, turnouts) = @cost_around(train.west_to_east(), other) else continue
      after = @around(occupied(other.to), train.pieces[0]) else continue
      third = after.reversals_to(after.drive([train], one.length), one.to, one.length) else continue
      place = train.west_to_east().map(piece => @ids[piece])
      reversals = first_reversals + second + third
      found.push(Merit { reversals, steps: 3, first, turnouts, place, first_reversals })
    }
  }

  found
}

test "the plan is the best of all those that a model finds by driving both trains" (seed: u32) {
  var rng = random.new(seed)
  drawn = sample(edit rng)
  for meeting in drawn.meetings(edit rng) {
    merit = drawn.best_plan(meeting).map(plan => Merit {
      reversals: plan.reversals(),
      steps: if plan.wait is none { 2 } else { 3 },
      first: plan.first,
      turnouts: drawn.cost(plan.step_2).1,
      place: plan.wait.map(wait => wait.stand.tracks.sorted()) else [],
      first_reversals: plan.step_1.legs.size - 1,
    })

    expect merit == drawn.all_plans(meeting).min()
  }
}

// A spot that a train comes to or leaves by one end of a piece, whether or not it fits there.
fn piece_end(piece: Int, side: Heading) -> Spot { Spot { name: "", piece, side } }

// On several tracks a train may do better than these, by reversing while it's still on them.
test "steps 1 and 3 are as good as any route that runs the whole length of the waiting place" (
  seed: u32,
) {
  var rng = random.new(seed)
  drawn = sample(edit rng)
  for meeting in drawn.meetings(edit rng) {
    plan = drawn.best_plan(meeting) else continue
    Wait { stand, step_3 } = plan.wait else continue
    (one, other) = (meeting.journeys[plan.first], meeting.journeys[1 - plan.first])
    place = drawn.pieces_of(stand.tracks)
    tail = piece_end(place[0], stand.heading)
    front = piece_end(place[place.size - 1], stand.heading.opposite())

    before = drawn.around(occupied(other.from), one.from.piece) else panic("it has started")
    if before.least_cost(one.from, tail, one.length) is some((reversals, turnouts, moves)) {
      plain = (reversals, turnouts + drawn.turnouts(place, stand.heading), moves + place.size - 1)
      counted = search.cost_of(drawn.railway, plan.step_1)
      expect (counted.reversals, counted.turnouts, counted.tracks) <= plain
    }

    after = drawn.around(occupied(other.to), place[0]) else panic("it has waited")
    counted = search.cost_of(drawn.railway, step_3, place.size)
    onward = plan.reversals() - plan.step_1.reversals() - plan.step_2.reversals()
    for going_back, start in [front, tail] {
      (reversals, turnouts, moves) = after.least_cost(start, one.to, one.length) else continue
      expect (onward, counted.turnouts, counted.tracks) <= (going_back + reversals, turnouts, moves)
    }
  }
}

fn Sample.parts(self, legs: [Train]) -> Set<Text> {
  Set.of(legs.flat_map(leg => @footprint(leg.pieces, leg.heading)))
}

fn Sample.keeps_off(self, legs: [Train], pieces: [Int]) -> Bool {
  not @parts(legs).has_any(Set.of(@footprint(pieces, :east)))
}

test "both trains can follow the printed plan, and neither touches the other" (seed: u32) {
  var rng = random.new(seed)
  drawn = sample(edit rng)
  for meeting in drawn.meetings(edit rng) {
    answer = drawn.meet(meeting)
    expect answer.is_possible != answer.text.starts_with("There is no plan")
    if not answer.is_possible { continue }

    blocks = answer.text.split_text("\n\n").map(block => block.lines())
    first = if blocks[0][0].starts_with("Step 1: train 1") { 0 } else { 1 }
    (one, other) = (meeting.journeys[first], meeting.journeys[1 - first])
    directions = blocks[0][1..].filter(line => not line.starts_with("  wait on "))
    var steps: List<List<Train>> = [
      drawn.follow(directions, [one.from.piece], one.from.side, one.length),
      drawn.follow(blocks[1][1..], [other.from.piece], other.from.side, other.length),
    ]
    expect drawn.keeps_off(steps[0], occupied(other.from)) and ends_at(steps[1], other.to)
    if blocks.size == 3 {
      expect ends_at(steps[0], one.to) and drawn.keeps_off(steps[1], occupied(one.to))
      expect one.to.side is none or one.to != other.from
    } else {
      (arrival, wait_line) = (steps[0][steps[0].size - 1], blocks[0][blocks[0].size - 1])
      place = copy arrival.pieces.last_items(wait_line.count(" + ") + 1)
      waiting = Train { pieces: place, heading: arrival.heading }
      expect wait_line == "  wait on {drawn.road(place)} ({drawn.room(place)} m)"
      expect drawn.room(place) >= one.length and drawn.keeps_off(steps[1], waiting.west_to_east())

      run = blocks[2].first_where(line => line.starts_with("  run ")) else panic("it has to move")
      leaving = if run.starts_with("  run {arrival.heading.name}") {
        place
      } else {
        place.reversed()
      }

      steps.push(drawn.follow(blocks[2][1..], leaving, none, one.length))
      expect drawn.keeps_off(steps[2], occupied(other.to)) and ends_at(steps[2], one.to)
    }

    expected = overlaps(steps.map(legs => drawn.parts(legs)))
    expect listed_conflicts(answer, "steps")
      == expected.filter(each => each.second == each.first + 1)
  }
}

// Takes the needless settings out of the full report on one route or one plan. A straight is only
// needed if the last word on its switch was left or right.
fn shortened(full: Str) -> Text {
  var text = "", earlier = List<Text>()
  for line in full.lines() {
    :set(listed) = read_line(line) else {
      text.add("{line}\n")
      continue
    }

    needed = listed.filter(setting => {
      switch = setting.strip_suffix(" straight") else return true
      earlier.last_where(each => each.starts_with("{switch} ")) is some(last) and last != setting
    })

    if not needed.is_empty() { text.add("  set {needed.join(", ")}\n") }
    earlier.extend(listed)
  }

  text
}

// The line that ends a brief route, given its full report.
fn Sample.afterward(self, full: Str) -> Text {
  settings =
    full.lines().flat_map(line => if read_line(line) is :set(listed) { listed } else { [] })
  can_be_straight =
    @yard.links.filter(link => link.setting == "straight").map(link => @number(link))
  thrown = can_be_straight.sorted().filter(switch => {
    settings.last_where(each => each.starts_with("{switch} ")) is some(last)
      and last != "{switch} straight"
  })

  if thrown.is_empty() { return "" }
  "  afterward set {thrown.map(switch => "{switch} straight").join(", ")}\n"
}

// Throws just the switches that a report lists, and expects each run to find its way set.
fn Sample.work_switches(self, report: Str) {
  var thrown = Map<Text, Text>()
  for line in report.lines() {
    match read_line(line) {
      :set(listed) | :afterward(listed) => for setting in listed {
        (switch, some(way)) = setting.cut(' ') else panic("a setting has two words")
        thrown[switch] = way
      }
      :run(heading, names) => {
        run = @pieces_of(helpers.ids(@railway, names.join(" ")))
        for i in 1..run.size {
          link = @link(run[i - 1], run[i], heading)
          needed = link.setting else continue
          expect (thrown.get("{@number(link)}") else "straight") == needed
        }
      }
      :other => {}
    }
  }
}

test "brief routes lose just their needless settings, and no train goes astray" (seed: u32) {
  var rng = random.new(seed)
  drawn = sample(edit rng)
  requests = drawn.requests(edit rng)
  (full, brief) = (drawn.routes_report(requests), drawn.routes_report(requests, is_brief: true))
  expected =
    full.text.split_text("\n\n").map(block => shortened(block) + drawn.afterward(block)).join("\n")
  expect brief == Answer { ..full, text: expected }
  for block in brief.text.split_text("\n\n") { drawn.work_switches(block) }
}

test "a crew that works brief routes in any order sends each train along its tracks" (seed: u32) {
  var rng = random.new(seed)
  drawn = sample(edit rng)
  requests = drawn.requests(edit rng)
    .filter(((from, to, length)) => { drawn.fewest_reversals(from, to, length) is not none })

  if requests.size < 2 { return }
  chosen = requests[..rng.between(2, requests.size)]
  brief = drawn.routes_report(chosen, is_brief: true)
  var blocks = brief.text.split_text("\n\n").list()
  rng.shuffle(edit blocks)
  drawn.work_switches(blocks.join("\n"))
}

test "a brief plan loses just its needless settings, and neither train goes astray" (seed: u32) {
  var rng = random.new(seed)
  drawn = sample(edit rng)
  for meeting in drawn.meetings(edit rng) {
    (full, brief) = (drawn.meet(meeting), drawn.meet(meeting, is_brief: true))
    expect brief == Answer { ..full, text: shortened(full.text) }
    drawn.work_switches(brief.text)
  }
}
