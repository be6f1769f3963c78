// Finds the loops where two trains can pass.
//
// A loop is two switches with two roads between them that share no track or crossing. A road may
// have other switches in it. Trains can only pass there if they have somewhere to be beyond it.
import ./joins { Heading }
import ./layout { JunctionId, Layout, TrackId }
import ./sketch { Metres }
import ./ways { Move, Way }

pub data Trains { longer: Metres, shorter: Metres } where longer >= shorter

// What a loop's roads allow, from worst to best. A train that doesn't wait doesn't stop.
pub type Verdict =
  | too_short
  | shorter_waits  // Only the shorter train fits, so it has to arrive first.
  | either_waits   // One road holds either train, and the other holds neither.
  | both_wait

spec fn waiting_trains_fit(
  trains: Trains,
  verdict: Verdict,
  long_room: Int,
  short_room: Int,
) -> Bool {
  match verdict {
    :too_short => true
    :shorter_waits => trains.shorter <= long_room
    :either_waits => trains.shorter <= long_room and trains.longer <= long_room
    :both_wait => trains.longer <= long_room and trains.shorter <= short_room
  }
}

fn judge(trains: Trains, long_room: Int, short_room: Int) -> Verdict {
  // No train is told to wait where it doesn't fit, and no way to pass is overlooked.
  claim waiting_trains_fit(trains, result, long_room, short_room)
  claim every other: Verdict {
    if waiting_trains_fit(trains, other, long_room, short_room) { Int(other) <= Int(result) }
  }

  if long_room < trains.shorter {
    :too_short
  } else if long_room < trains.longer {
    :shorter_waits
  } else if short_room < trains.shorter {
    :either_waits
  } else {
    :both_wait
  }
}

// On this side of a loop, no way reaches an open end or holds the longer train. `room` is the most
// that any of them has.
pub data DeadEnd { side: Heading, room: Int }

// Each road's tracks run from west to east, and the long road has at least the short one's room.
pub data Loop {
  west: JunctionId,
  east: JunctionId,
  long_road: List<TrackId>,
  short_road: List<TrackId>,
  verdict: Verdict,
  dead_ends: List<DeadEnd> = [],  // These are from west to east.
}

pub fn Loop.switch(self, side: Heading) -> JunctionId {
  if side == :west { @west } else { @east }
}

pub fn Loop.can_pass(self) -> Bool { @verdict != :too_short and @dead_ends.is_empty() }

spec fn never_meet(railway: Layout, one: [TrackId], other: [TrackId]) -> Bool {
  every a in one {
    every b in other { a != b and not end_at_same_crossing(railway, a, b) }
  }
}

spec fn end_at_same_crossing(railway: Layout, a: TrackId, b: TrackId) -> Bool {
  railway.meeting(a, true) is some((one, :crossing(_)))
    and railway.meeting(b, true) is some((other, :crossing(_)))
    and one == other
}

// It leaves one switch by a branch, keeps to the rails, and comes to the other by a branch.
spec fn runs_between(railway: Layout, road: [TrackId], west: JunctionId, east: JunctionId) -> Bool {
  road.size > 0
    and railway.meeting(road[0], false) is some((left, :branch(_)))
    and railway.meeting(road[road.size - 1], true) is some((reached, :branch(_)))
    and left == west
    and reached == east
    and railway.follows_rails(road, :east)
}

// Its roads join its switches, it keeps rules 1 to 3 and 5 of NOTES.md, and these roads allow no
// better verdict.
spec fn Loop.keeps_rules(self, railway: Layout, trains: Trains) -> Bool {
  long_room = railway.labeled_length(@long_road)
  short_room = railway.labeled_length(@short_road)
  runs_between(railway, @long_road, @west, @east)
    and runs_between(railway, @short_road, @west, @east)
    and never_meet(railway, @long_road, @short_road)
    and long_room >= short_room
    and waiting_trains_fit(trains, @verdict, long_room, short_room)
    and every other: Verdict {
      if waiting_trains_fit(trains, other, long_room, short_room) { Int(other) <= Int(@verdict) }
    }
}

// The way leaves the switch on this side by its toe, and keeps to the rails.
spec fn Loop.leads_away(self, railway: Layout, side: Heading, way: Way) -> Bool {
  way.is_run(railway, side)
    and railway.meeting(way.tracks[0], side == :west) is some((left, :toe))
    and left == (if side == :east { @east } else { @west })
}

// The train has somewhere to be on this side, so it can come in or get clear there.
spec fn Loop.has_space(self, railway: Layout, side: Heading, train: Int) -> Bool {
  any way: Way {
    @leads_away(railway, side, way)
      and (way.ends_open(railway, side) or way.length(railway) >= train)
  }
}

spec fn Loop.is_most_room(self, railway: Layout, side: Heading, room: Int) -> Bool {
  (any way: Way {
    @leads_away(railway, side, way) and way.length(railway) == room
  })
    and every way: Way {
      if @leads_away(railway, side, way) { way.length(railway) <= room }
    }
}

// It lists just the sides that fail the train, each with the most room on any one way.
spec fn Loop.lists_dead_ends(self, railway: Layout, train: Int) -> Bool {
  (every side: Heading {
    @has_space(railway, side, train) != any end in @dead_ends { end.side == side }
  }) and every end in @dead_ends { @is_most_room(railway, end.side, end.room) }
}

spec fn Loop.lets_trains_pass(self, railway: Layout, trains: Trains) -> Bool {
  railway.labeled_length(@long_road) >= trains.shorter and every side: Heading {
    @has_space(railway, side, trains.longer) and @has_space(railway, side, trains.shorter)
  }
}

// Returns every loop, from west to east. If there are more than two roads between its switches, it
// has the two that suit the trains best.
pub fn find(railway: Layout, trains: Trains) -> List<Loop> {
  proved require railway.is_well_formed()
  claim every each in result { each.keeps_rules(railway, trains) }
  claim every each in result { each.lists_dead_ends(railway, trains.longer) }

  // Trains are told to pass just where one can wait, and both can come in and get clear.
  claim every each in result { each.can_pass() == each.lets_trains_pass(railway, trains) }

  // There's room for any train beyond an open end.
  room_ahead = ways.measure_room(railway, off_sketch: trains.longer)
  var found = List<Loop>()
  for west: JunctionId, junction in railway.junctions {
    if junction.west.size != 1 { continue }
    for (east, pairs) in rejoining_roads(railway, west, trains.longer) {
      choices = pairs.map(pair => make_loop(railway, west, east, pair, trains))
      best = choices.max_by(choice => choice.merit(railway)) else panic("some roads met here")
      if not best.is_sound(railway, trains) {
        panic("the search proposed a loop that breaks a rule")
      }

      found.push(best.with_dead_ends(railway, room_ahead, trains))
    }
  }

  found
}

fn Loop.with_dead_ends(
  take self,
  railway: Layout,
  room_ahead: Map<Move, Int>,
  trains: Trains,
) -> Loop {
  proved require railway.is_well_formed() and @keeps_rules(railway, trains)
  proved require ways.is_exact(railway, room_ahead, trains.longer)
  claim result.keeps_rules(railway, trains) and result.lists_dead_ends(railway, trains.longer)
  claim result.can_pass() == result.lets_trains_pass(railway, trains)

  var dead_ends = List<DeadEnd>()
  if @dead_end(railway, room_ahead, :west, trains) is some(end) { dead_ends.push(end) }
  if @dead_end(railway, room_ahead, :east, trains) is some(end) { dead_ends.push(end) }
  Loop { ..self, dead_ends }
}

fn Loop.dead_end(
  self,
  railway: Layout,
  room_ahead: Map<Move, Int>,
  side: Heading,
  trains: Trains,
) -> DeadEnd? {
  proved require railway.is_well_formed() and runs_between(railway, @long_road, @west, @east)
  proved require ways.is_exact(railway, room_ahead, trains.longer)
  claim (result is none) == @has_space(railway, side, trains.longer)
  claim if result is some(end) { end.side == side and @is_most_room(railway, side, end.room) }

  last = if side == :west { 0 } else { @long_road.size - 1 }
  [toe] = railway.onward(@long_road[last], side) else panic("a branch only leads to its toe")
  room = room_ahead[Move { track: toe, heading: side }]
  proof ways.some_way_has_it(railway, room_ahead, trains.longer, toe, side)
  prove every way: Way {
    if @leads_away(railway, side, way) { way.room(railway, side, trains.longer) <= room }
  } by {
    prove railway.stays_on_rails(@long_road[last], way.tracks[0], side)
    ways.no_way_has_more(railway, room_ahead, trains.longer, way, side)
  }

  if room < trains.longer { DeadEnd { side, room } } else { none }
}

// Whether trains can run between the switches on both roads, can't meet on them, and fit where they
// wait.
fn Loop.is_sound(self, railway: Layout, trains: Trains) -> Bool {
  claim result == @keeps_rules(railway, trains)

  (long_room, short_room) = (railway.room(@long_road), railway.room(@short_road))
  @is_spanned_by(railway, @long_road)
    and @is_spanned_by(railway, @short_road)
    and are_apart(railway, @long_road, @short_road)
    and long_room >= short_room
    and @verdict == judge(trains, long_room, short_room)
}

fn Loop.is_spanned_by(self, railway: Layout, road: [TrackId]) -> Bool {
  claim result == runs_between(railway, road, @west, @east)

  first = road.first() else return false
  last = road.last() else return false
  :junction(west, :branch(_)) = railway.tracks[first].west else return false
  :junction(east, :branch(_)) = railway.tracks[last].east else return false
  west == @west and east == @east and railway.is_run(road, :east)
}

fn are_apart(railway: Layout, one: [TrackId], other: [TrackId]) -> Bool {
  claim result == never_meet(railway, one, other)

  tracks = Set.of(one)
  crossings = Set.of(one.filter_map(id => crossing_after(railway, id)))
  other.all(
    id => not tracks.has(id) and not (crossing_after(railway, id) is some(at) and crossings.has(at))
  )
}

fn crossing_after(railway: Layout, track: TrackId) -> JunctionId? {
  if railway.tracks[track].east is :junction(id, :crossing(_)) { id } else { none }
}

fn Loop.merit(self, railway: Layout) -> (Int, Int, Int) {
  (Int(@verdict), railway.room(@long_road), railway.room(@short_road))
}

fn make_loop(
  railway: Layout,
  west: JunctionId,
  east: JunctionId,
  pair: Pair,
  trains: Trains,
) -> Loop {
  [short, long] = pair.map(road => road.tracks).sorted_by(tracks => railway.room(tracks))
    else panic("a pair has two roads")
  verdict = judge(trains, railway.room(long), railway.room(short))
  Loop { west, east, long_road: long, short_road: short, verdict }
}

// Room beyond what the longer train needs isn't counted in `useful_room`.
data Road { tracks: List<TrackId> = [], useful_room: Int = 0 }

type Pair = [Road; 2]

fn Road.extend(edit self, railway: Layout, track: TrackId, enough: Metres) {
  @tracks.push(track)
  @useful_room = min(@useful_room + railway.tracks[track].room(), enough)
}

// How far a pair of roads has got: their last tracks, and the nearer junction that one leads to.
data Front { junction: JunctionId, tracks: (TrackId, TrackId), side: Size }

Front is Ordered

// The pairs of roads that are yet to be followed. At each front it keeps only those that no other
// matches for room on both roads, or their number could double at every switch.
type Frontier { pairs: Map<Front, List<Pair>> = Map(), fronts: Heap<Front> = Heap() }

fn Frontier.add(edit self, railway: Layout, take pair: Pair) {
  tracks = (pair[0].last(), pair[1].last())
  :junction(one, _) = railway.tracks[tracks.0].east else return
  :junction(other, _) = railway.tracks[tracks.1].east else return
  front = Front { junction: min(one, other), tracks, side: if one <= other { 0 } else { 1 } }
  if not @pairs.has(front) { @fronts.push(front, (a, b) => a < b) }

  edit rivals = @pairs.get_or_insert(front, [])
  if rivals.any(rival => is_as_roomy(rival, pair)) { return }
  rivals.retain(rival => not is_as_roomy(pair, rival))
  rivals.push(pair)
}

fn Road.last(self) -> TrackId { @tracks[@tracks.size - 1] }

fn is_as_roomy(pair: Pair, other: Pair) -> Bool {
  pair[0].useful_room >= other[0].useful_room and pair[1].useful_room >= other[1].useful_room
}

// Follows both branches of a switch east, and returns the roads that join at each later switch.
// It always extends the road that's behind, so if two roads touch, they get there together.
fn rejoining_roads(
  railway: Layout,
  west: JunctionId,
  enough: Metres,
) -> List<(JunctionId, List<Pair>)> {
  var frontier = Frontier {}
  var start: Pair = [Road {}, Road {}]
  var joined = Map<JunctionId, List<Pair>>()
  for side, branch in railway.junctions[west].east { start[side].extend(railway, branch, enough) }
  frontier.add(railway, start)

  while frontier.fronts.pop((a, b) => a < b) is some(front) {
    pairs = frontier.pairs.swap_remove(front) else panic("every front has its pairs")
    junction = railway.junctions[front.junction]
    if junction.west.has(front.tracks.0) and junction.west.has(front.tracks.1) {
      if junction.east.size == 1 { joined.get_or_insert(front.junction, []).append(pairs) }
      continue
    }

    for pair in pairs {
      for next in railway.onward(pair[front.side].last(), :east) {
        var longer = pair
        longer[front.side].extend(railway, next, enough)
        frontier.add(railway, longer)
      }
    }
  }

  joined.map((east, pairs) => (east, pairs))
}
