// Compares the program with slow models on random yards. The models know only what was drawn.
import random
import unicode
import ./helpers
import ./joins { Heading }
import ./layout { TrackId }
import ./routes { Route }
import ./tracing
import ./yards { Link, Style, Yard }

// A yard as it was drawn and as it was read. `ids` has the track for each piece.
data Sample { yard: Yard, railway: Layout, ids: List<TrackId> }

fn sample(edit rng: random.Rng, open_chance: F64 = 0.9) -> Sample {
  yard = yards.draw(edit rng, each(Style.all), open_chance)
  railway = tracing.read(yard.drawing.text())
  ids = yard.pieces.map(piece => {
    at = railway.tracks.find_where(track => track.cells == piece.cells)
      else panic("a piece was lost")
    TrackId.at(railway.tracks, at)
  })

  Sample { yard, railway, ids }
}

// The pieces that a train can run into from this one.
fn Sample.next(self, piece: Int, heading: Heading) -> List<Int> {
  if heading == :east {
    @yard.links.filter(link => link.west == piece).map(link => link.east)
  } else {
    @yard.links.filter(link => link.east == piece).map(link => link.west)
  }
}

fn Sample.link(self, from: Int, to: Int, heading: Heading) -> Link {
  ends = if heading == :east { (from, to) } else { (to, from) }
  @yard.links.first_where(link => (link.west, link.east) == ends)
    else panic("the run leaves the rails")
}

test "the tracks that are recovered are the ones that were drawn" (seed: u32) {
  var rng = random.new(seed)
  drawn = sample(edit rng)
  expect drawn.ids.size == drawn.railway.tracks.size == Set.of(drawn.ids).size
  for piece, id in drawn.ids {
    expect drawn.railway.tracks[id].room() == drawn.yard.pieces[piece].room
    for heading in Heading.all {
      expect drawn.railway.onward(id, heading).sorted()
        == drawn.next(piece, heading).map(next => drawn.ids[next]).sorted()
    }
  }
}

fn Sample.room(self, pieces: [Int]) -> Int { pieces.sum(piece => @yard.pieces[piece].room) }

// A place has a side if it's an open end.
data Spot { name: Text, piece: Int, side: Heading? }

fn Sample.spots(self) -> List<Spot> {
  var spots = List<Spot>()
  for piece, id in @ids {
    spots.push(Spot { name: @railway.tracks[id].name, piece, side: none })
  }

  for end in @yard.open_ends {
    spots.push(Spot { name: end.name, piece: end.piece, side: end.side })
  }

  spots
}

// Each has its start, its destination and the train's length.
fn Sample.requests(self, edit rng: random.Rng) -> List<(Spot, Spot, Int)> {
  spots = @spots()
  List.filled_by(20, _ => {
    [from, to] = rng.sample(spots, 2) else panic("a yard has several places")
    (from, to, rng.between(1, 8))
  })
}

fn Sample.trip(self, from: Spot, to: Spot, length: Int) -> Trip {
  read_trips(@railway, ["{from.name}:{to.name}"], [length])[0]
}

// A train and the pieces that it's on, from its tail to its front.
data Train { pieces: List<Int>, heading: Heading }

// Drives a train everywhere that it can go, and then everywhere after one more reversal, and so on.
fn Sample.fewest_reversals(self, from: Spot, to: Spot, length: Int) -> Int? {
  if [from, to].any(spot => spot.side is none and @room([spot.piece]) < length) { return none }

  var seen = Set<Train>(), reversals = 0
  var trains = Heading.all
    .filter(heading => heading != from.side)
    .map(heading => Train { pieces: [from.piece], heading })
  while not trains.is_empty() {
    var reversed = List<Train>()
    while trains.pop() is some(train) {
      if seen.has(train) { continue }
      seen.add(train)
      front = train.pieces[train.pieces.size - 1]
      if front == to.piece and (to.side is none or to.side == train.heading) { return reversals }
      if @room(train.pieces) >= length {
        reversed.push(Train { pieces: train.pieces.reversed(), heading: train.heading.opposite() })
      }

      for next in @next(front, train.heading) {
        var pieces = train.pieces + [next]
        while @room(pieces[1..]) >= length { _ = pieces.remove(0) }
        trains.push(Train { pieces, heading: train.heading })
      }
    }

    trains = reversed
    reversals += 1
  }

  none
}

fn Sample.pieces_of(self, tracks: [TrackId]) -> List<Int> {
  tracks.map(track => @ids.find(track) else panic("every track was drawn"))
}

// Names the pieces and crossings of a run, which has to follow what was drawn.
fn Sample.footprint(self, pieces: [Int], heading: Heading) -> List<Text> {
  var parts = pieces.map(piece => @name(piece))
  for i in 1..pieces.size {
    link = @link(pieces[i - 1], pieces[i], heading)
    if link.setting is none { parts.push("crossing {@number(link)}") }
  }

  parts
}

fn Sample.route_footprint(self, route: Route) -> Set<Text> {
  Set.of(route.legs.flat_map(leg => @footprint(@pieces_of(leg.tracks), leg.heading)))
}

test "routes and conflicts agree with a model that drives the whole train" (seed: u32) {
  var rng = random.new(seed), found = List<Route?>()
  drawn = sample(edit rng)
  for (from, to, length) in drawn.requests(edit rng) {
    route = search.best_route(drawn.railway, drawn.trip(from, to, length))
    expect route.map(each => each.legs.size - 1) == drawn.fewest_reversals(from, to, length)
    found.push(route)
  }

  used = found.map(route => route.map(each => drawn.route_footprint(each)) else Set())
  var expected = List<(Int, Int, Int)>()
  for first in 0..used.size {
    for second in first + 1..used.size {
      shared = used[first].intersection(used[second])
      if shared.size > 0 { expected.push((first, second, shared.size)) }
    }
  }

  listed = conflicts.find(drawn.railway, found)
  expect listed.map(each => (Int(each.first), Int(each.second), Int(each.shared.size))) == expected
}

test "the report lists every two routes that share anything, and all that they share" (seed: u32) {
  var rng = random.new(seed)
  drawn = sample(edit rng)
  requests = drawn.requests(edit rng)
  used = requests.map(((from, to, length)) => {
    route = search.best_route(drawn.railway, drawn.trip(from, to, length))
    route.map(each => drawn.route_footprint(each)) else Set()
  })

  var expected = List<(Text, List<Text>)>()
  for first in 0..used.size {
    for second in first + 1..used.size {
      shared = used[first].intersection(used[second]).keys().sorted()
      if shared.size > 0 { expected.push(("{first + 1} and {second + 1}", shared)) }
    }
  }

  names = requests.map(((from, to, _)) => "{from.name}:{to.name}")
  lengths: List<Metres> = requests.map(((_, _, length)) => length)
  listed = find_routes(drawn.railway, names, lengths, none).text.lines().filter_map(line => {
    (pair, shared) = (try line.strip_prefix("  routes ")).cut_text(" share ")
    ("{pair}", split_list(try shared).sorted())
  })

  expect listed == expected
}

fn Sample.name(self, piece: Int) -> Text { @railway.tracks[@ids[piece]].name }

// Switches and crossings are numbered from west to east.
fn Sample.number(self, link: Link) -> Int {
  Set.of(@yard.links.map(each => each.at)).count(at => at <= link.at)
}

// Lets a train roll over up to `limit` pieces. It stops short at a line's end, or at a switch that
// isn't set for it. Returns the pieces that it ran on, and the settings that it used.
fn Sample.roll(
  self,
  from: Int,
  heading: Heading,
  settings: [Text],
  limit: Int,
) -> (List<Int>, List<Text>) {
  var run: List<Int> = [from], used = List<Text>()
  while run.size < limit {
    front = run[run.size - 1]
    open = @next(front, heading).filter(next => {
      @setting_for(front, next, heading).map(needed => settings.has(needed)) else true
    })

    [next] = open else break
    run.push(next)
    if @setting_for(front, next, heading) is some(setting) { used.push(setting) }
  }

  (run, used)
}

// Words it as the report does.
fn Sample.setting_for(self, from: Int, to: Int, heading: Heading) -> Text? {
  link = @link(from, to, heading)
  "{@number(link)} {try link.setting}"
}

fn split_list(text: Str) -> List<Text> { text.split_text(", ").map(item => "{item}") }

test "a train goes where the report says, if the switches are set as it says" (seed: u32) {
  var rng = random.new(seed)
  drawn = sample(edit rng)
  for (from, to, length) in drawn.requests(edit rng) {
    answer = find_routes(drawn.railway, ["{from.name}:{to.name}"], [length], none)
    if not answer.is_possible { continue }

    // These are the pieces under the train from its tail to its front, and the way that it can't
    // go.
    var standing: List<Int> = [from.piece], barred = from.side, settings = List<Text>()
    for line in answer.text.lines()[1..] {
      if line.strip_prefix("  set ") is some(listed) {
        settings = split_list(listed)
      } else if line.strip_prefix("  run ") is some(rest) {
        (way, some(listed)) = rest.cut_text(": ") else panic("a run has a heading")
        heading = Heading.from_name(way) else panic("a run has a heading")
        names = split_list(listed)
        (run, used) = drawn.roll(standing[0], heading, settings, names.size)
        expect run.map(piece => drawn.name(piece)) == names and used == settings

        // So no switch was moved under the train.
        expect run.first_items(standing.size) == standing and heading != barred
        (standing, barred, settings) = (run, some(heading), [])
      } else {
        stand = standing.last_items(line.count(" + ") + 1)
        names = stand.map(piece => drawn.name(piece)).join(" + ")
        expect line == "  reverse on {names} ({drawn.room(stand)} m)"
          and drawn.room(stand) >= length
        standing = stand.reversed()
      }
    }

    expect standing.last() == to.piece and (to.side is none or to.side == barred)
  }
}

test "tracks lists each switch's place, toe and branches as they were drawn" (seed: u32) {
  var rng = random.new(seed)
  drawn = sample(edit rng)
  rows = tracks("", drawn.railway).text.lines().map(line => line.words().list().join(" "))
  for _, links in drawn.yard.links.group_by(link => link.at) {
    if links[0].setting is none { continue }
    is_eastward = links[0].west == links[1].west
    (splits, toe) = if is_eastward {
      ("eastward", links[0].west)
    } else {
      ("westward", links[0].east)
    }

    branches = links.map(link => {
      "{link.setting else ""} to {drawn.name(if is_eastward { link.east } else { link.west })}"
    })

    at = links[0].at
    start = "{drawn.number(links[0])} {at.row + 1}:{at.column + 1} {splits} {drawn.name(toe)}"
    expect [branches, branches.reversed()].any(listed => rows.has("{start} {listed.join(", ")}"))
  }
}

fn Sample.has_room_from(self, run: [Int], heading: Heading, length: Int) -> Bool {
  @room(run) >= length
    or @next(run[run.size - 1], heading).any(next => @has_room_from(run + [next], heading, length))
}

fn Sample.turnouts(self, run: [Int], heading: Heading) -> Int {
  var count = 0
  for i in 1..run.size {
    if @link(run[i - 1], run[i], heading).setting is some("left" | "right") { count += 1 }
  }

  count
}

// Reversals, then left or right branches, and then moves from one track into the next.
type Cost = (Int, Int, Int)

// Improves on the cost of bringing a train to each piece, until nothing changes.
fn Sample.least_cost(self, from: Spot, to: Spot, length: Int) -> Cost? {
  var least = Map<(Int, Heading), Cost>()
  var offers: List<(Int, Heading, Cost)> = Heading.all
    .filter(heading => heading != from.side)
    .map(heading => (from.piece, heading, (0, 0, 0)))
  while offers.pop() is some((piece, heading, cost)) {
    if least.get((piece, heading)) is some(known) and known <= cost { continue }
    least[(piece, heading)] = cost
    (reversals, turnouts, moves) = cost
    if @has_room_from([piece], heading, length) {
      offers.push((piece, heading.opposite(), (reversals + 1, turnouts, moves)))
    }

    for next in @next(piece, heading) {
      offers.push(
        (next, heading, (reversals, turnouts + @turnouts([piece, next], heading), moves + 1))
      )
    }
  }

  arrivals = Heading.all.filter(heading => to.side is none or to.side == heading)
  arrivals.filter_map(heading => try least.get((to.piece, heading))).min()
}

// Drawing forward to reverse isn't counted, and nor is coming back over those tracks.
fn Sample.cost(self, route: Route) -> Cost {
  var turnouts = 0, moves = 0, retraced = 0
  for leg in route.legs {
    drawn_forward = max(leg.standing - 1, 0)
    run = @pieces_of(leg.tracks[retraced..leg.tracks.size - drawn_forward])
    turnouts += @turnouts(run, leg.heading)
    moves += run.size - 1
    retraced = drawn_forward
  }

  (route.legs.size - 1, turnouts, moves)
}

test "a route has the fewest reversals, then branches to a side, and then tracks" (seed: u32) {
  var rng = random.new(seed)
  drawn = sample(edit rng)
  for (from, to, length) in drawn.requests(edit rng) {
    route = search.best_route(drawn.railway, drawn.trip(from, to, length)) else continue
    expect drawn.cost(route) == drawn.least_cost(from, to, length)
    counted = search.cost_of(drawn.railway, route)
    expect (counted.reversals, counted.turnouts, counted.tracks) == drawn.cost(route)
  }
}

test "a train draws forward until it fits, and straight on where there's room" (seed: u32) {
  var rng = random.new(seed)
  drawn = sample(edit rng)
  for (from, to, length) in drawn.requests(edit rng) {
    route = search.best_route(drawn.railway, drawn.trip(from, to, length)) else continue
    for leg in route.legs {
      stand = drawn.pieces_of(leg.stand())
      for i in 1..stand.size {
        expect drawn.room(stand[..i]) < length
        for other in drawn.next(stand[i - 1], leg.heading) {
          is_straight = drawn.link(stand[i - 1], other, leg.heading).setting == "straight"
          if is_straight and drawn.has_room_from(stand[..i] + [other], leg.heading, length) {
            expect stand[i] == other
          }
        }
      }
    }
  }
}

test "the longest train that's offered is the longest that the model can drive" (seed: u32) {
  var rng = random.new(seed)
  drawn = sample(edit rng)
  for (from, to, length) in drawn.requests(edit rng) {
    var longest = length
    while longest > 0 and drawn.fewest_reversals(from, to, longest) is none { longest -= 1 }
    expect (search.longest_train(drawn.railway, drawn.trip(from, to, length)) else 0) == longest
  }
}

// Every run that begins with this one.
fn Sample.runs_from(self, run: [Int], heading: Heading) -> List<List<Int>> {
  var runs: List<List<Int>> = [copy run]
  for next in @next(run[run.size - 1], heading) { runs.append(@runs_from(run + [next], heading)) }
  runs
}

// Scores two roads as Verdict orders them, by who can wait where.
fn score(rooms: [Int; 2], longer: Int, shorter: Int) -> Int {
  if [0, 1].any(i => rooms[i] >= longer and rooms[1 - i] >= shorter) { return 3 }
  [longer, shorter].count(length => rooms.any(room => room >= length))
}

test "loops agree with a model that tries every two roads" (seed: u32) {
  var rng = random.new(seed)
  drawn = sample(edit rng)

  // A loop is known by the pieces at the toes of its two switches. It has the room on each two
  // roads.
  var expected = Map<(Int, Int), List<[Int; 2]>>()
  for toe in 0..drawn.ids.size {
    [left, right] = drawn.next(toe, :east) else continue
    other_runs = drawn.runs_from([right], :east)
    for one in drawn.runs_from([left], :east) {
      for other in other_runs.filter(run => run.last() == one.last()) {
        roads = [one, other].map(run => copy run[..run.size - 1])
        parts = roads.map(road => Set.of(drawn.footprint(road, :east)))
        if parts[0].has_any(parts[1]) { continue }
        rooms: [Int; 2] = [drawn.room(roads[0]), drawn.room(roads[1])]
        expected.get_or_insert((toe, one[one.size - 1]), []).push(rooms)
      }
    }
  }

  railway = drawn.railway
  for longer in 1..=20 {
    shorter = rng.between(1, longer)
    found = loops.find(railway, Trains { longer, shorter })
    expect found.size == expected.size
    for each in found {
      toes = drawn.pieces_of([
        railway.junctions[each.west].west[0],
        railway.junctions[each.east].east[0],
      ])
      scores = expected[(toes[0], toes[1])].map(rooms => score(rooms, longer, shorter))
      expect scores.max() == Int(each.verdict)
    }
  }
}

// Reads a road as the report words it, and expects the room that it gives to be what was drawn.
fn Sample.read_road(self, line: Str, title: Str) -> List<Int> {
  road = line.strip_prefix("  {title} road: ") else panic("the road has no title")
  (names, room) = road.cut_text(" (")
  pieces = @pieces_of(helpers.ids(@railway, names.replace(" + ", " ")))
  expect room == "{@room(pieces)} m)"
  pieces
}

fn Sample.leaves_sketch(self, run: [Int], heading: Heading) -> Bool {
  @yard.open_ends.any(end => end.piece == run.last() and end.side == heading)
}

// The line that the report should have, if this side of a loop fails the train.
fn Sample.dead_end(self, road: [Int], heading: Heading, length: Int) -> Text? {
  last = road[if heading == :east { road.size - 1 } else { 0 }]
  [toe] = @next(last, heading) else panic("a road leads to a toe")
  ways = @runs_from([toe], heading)
  most = ways.map(way => @room(way)).max() else panic("a switch has a toe")
  if most >= length or ways.any(way => @leaves_sketch(way, heading)) { return none }

  switch = @number(@link(last, toe, heading))
  "  dead end: the {length} m train has only {most} m beyond switch {switch}, and no open end"
}

test "each loop that's printed is on the drawing, and its advice suits its roads" (seed: u32) {
  var rng = random.new(seed), passable = 0
  drawn = sample(edit rng, each(0.3, 0.9))
  (one, other) = (rng.between(1, 8), rng.between(1, 8))
  (longer, shorter) = (max(one, other), min(one, other))
  answer = find_loops(drawn.railway, [one, other])
  for block in answer.text.split_text("\n\n") {
    [title, long_line, short_line, ..] = block.lines() else continue
    (long, short) = (drawn.read_road(long_line, "long"), drawn.read_road(short_line, "short"))
    expect drawn.room(long) >= drawn.room(short)
    expect not Set.of(drawn.footprint(long, :east)).has_any(Set.of(drawn.footprint(short, :east)))
    for road in [long, short] {
      west = drawn.yard.links.first_where(link => link.east == road.first()) else panic("no switch")
      east = drawn.yard.links.first_where(link => link.west == road.last()) else panic("no switch")
      expect title == "Between switches {drawn.number(west)} and {drawn.number(east)}"
    }

    findings = copy block.lines()[3..]
    dead_ends = [Heading.west, Heading.east].filter_map(side => drawn.dead_end(long, side, longer))
    if drawn.room(long) >= shorter and not dead_ends.is_empty() {
      expect findings.join("\n") == dead_ends.join("\n")
      continue
    }

    [advice] = findings else panic("a loop has one line of advice")
    expected = [
      "too short",
      "only if the {shorter} m train waits on the long road",
      "the first to arrive waits on the long road",
      "both can wait, with the {longer} m train on the long road",
    ]
    expect advice.contains(expected[score([drawn.room(long), drawn.room(short)], longer, shorter)])
    if drawn.room(long) >= shorter { passable += 1 }
  }

  expect answer.is_possible == (passable > 0)
  expect answer.text == "There are no loops.\n" or answer.text.contains("can pass at {passable} of")
}

// Whether a train can run out of a road at one end until its tail is clear, or it leaves the
// sketch. A train can only come in where it could go out, since it runs over the same rails.
fn Sample.can_get_clear(self, road: [Int], heading: Heading, length: Int) -> Bool {
  last = road[if heading == :east { road.size - 1 } else { 0 }]
  @runs_from([last], heading).any(run => @room(run[1..]) >= length or @leaves_sketch(run, heading))
}

test "trains are told to pass at just the loops where one can wait, and both can come and go" (
  seed: u32,
) {
  var rng = random.new(seed), passable = 0
  drawn = sample(edit rng, each(0.0, 0.5))
  lengths: List<Metres> = [rng.between(1, 8), rng.between(1, 8)]
  answer = find_loops(drawn.railway, lengths)
  for block in answer.text.split_text("\n\n") {
    [_, long_line, _, ..] = block.lines() else continue
    road = drawn.read_road(long_line, "long")
    can_wait = lengths.any(length => length <= drawn.room(road))
    can_come_and_go =
      lengths.all(length => Heading.all.all(side => drawn.can_get_clear(road, side, length)))
    expect block.contains("can pass") == (can_wait and can_come_and_go)
    expect block.contains("dead end") == (can_wait and not can_come_and_go)
    if can_wait and can_come_and_go { passable += 1 }
  }

  expect answer.is_possible == (passable > 0)
}

test "a route's picture has dots for just the track that it doesn't use" (seed: u32) {
  var rng = random.new(seed)
  drawn = sample(edit rng)
  for (from, to, length) in drawn.requests(edit rng) {
    route = search.best_route(drawn.railway, drawn.trip(from, to, length)) else continue
    used = route.legs.flat_map(leg => drawn.pieces_of(leg.tracks))
    var expected = copy drawn.yard.drawing
    for at in drawn.yard.pieces.flat_map(piece => piece.cells) { expected.marks[at] = '.' }
    for at in used.flat_map(piece => drawn.yard.pieces[piece].cells) {
      expected.marks[at] = drawn.yard.drawing.marks[at]
    }

    shown = picture.of_route(drawn.yard.drawing.text(), drawn.railway, route)
    expect shown.starts_with(expected.text().trim_chars("\n"))
  }
}

// Types one name, choosing among the ways that a keyboard or an editor may have for each part.
fn typed_name(edit rng: random.Rng) -> Text {
  parts: List<List<Text>> = [
    ["G\u{f3}ra", "Go\u{301}ra"],
    [" ", "  ", "\u{a0}", "\u{3000}"],
    ["\u{1ec7}", "e\u{323}\u{302}", "e\u{302}\u{323}", "\u{ea}\u{323}"],
    ["\u{d55c}", "\u{1112}\u{1161}\u{11ab}"],
  ]
  parts.map(ways => ways[rng.below(ways.size)]).join("")
}

test "a name is one place, however its accents and spaces are typed" (seed: u32) {
  var rng = random.new(seed)
  [drawn, asked, again] = List.filled_by(3, _ => typed_name(edit rng)) else panic("there are three")
  twice = "-[{drawn} 9m]-\n\n-[{again} 9m]-"
  expect tracing.read(twice) fails sketch.Mistake { problem: :repeated_name, .. }

  // An open end's name is one word.
  (drawn_end, asked_end) = (unicode.words(drawn)[1], unicode.words(asked)[1])
  railway = tracing.read("{drawn_end} -[{drawn} 9m]-")
  expect find_routes(railway, ["{asked_end}:{asked}", "{again}:{asked_end}"], [9], none).is_possible
  expect find_routes(railway, ["{asked}:{again}"], [9], none) fails BadRequest {
    message: "the route \"{asked}:{again}\" ends where it starts",
  }
}
