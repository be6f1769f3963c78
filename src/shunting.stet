// Gets a train into and out of a waiting place.
//
// A train that stands on several tracks can't use the switches under it until it has drawn clear of
// them. That can take several reversals, since each siding that it frees may let it draw far enough
// to free another. Once its front is free to go the right way, the rest is an ordinary route.
//
// A train can retrace any route, so the way in is worked out as a way out, run backward.
import ./layout { Layout, TrackId }
import ./routes { Leg, Place, Route, Trip }
import ./search
import ./sketch { Metres }
import ./standing { Stand }
import ./ways { Move }

// How a train gets between one end of its trip and any waiting place.
pub type Access {
  railway: Layout,
  place: Place,
  train: Metres,
  room_ahead: Map<Move, Int>,
  reversals_from_place: Map<Move, Int>,
}
  claim @railway.is_well_formed()

// The other train stands at `other` meanwhile.
pub fn Access.new(whole: Layout, place: Place, train: Metres, other: Place) -> Access {
  proved require whole.is_well_formed()

  railway = standing.at(other).close_off(whole)
  room_ahead = ways.measure_room(railway, off_sketch: 0)
  reversals_from_place = search.fewest_reversals(railway, place, train, room_ahead)
  Access { railway, place, train, room_ahead, reversals_from_place }
}

// The train's front is on the stand's track at `index`, and is free to take any way from there.
// `previous` is the position of the exit from which it drew forward and reversed.
data Exit { index: Size, move: Move, reversals: Int, previous: Size? }

// A train's exits depend on this many of the tracks at its tail and at its front. Of any tracks
// between those only the room matters, and it would take `shortfall` more to give a better exit.
pub data Leeway { at_tail: Int, at_front: Int, shortfall: Int }

// They're in order of their reversals. The second is going back from a standstill.
data Exits { all: List<Exit>, leeway: Leeway }

fn Access.exits(self, stand: Stand) -> Exits {
  var room_before: List<Int> = [0]
  for i, track in stand.tracks {
    room_before.push(room_before[i] + @railway.tracks[track].room())
  }

  // The train has yet to reverse with its tail on any of the tracks from `low` to `high`.
  var low = 1, high = stand.tracks.size - 2, done = 0, shortfall: Int = @train
  front = Move { track: stand.tracks[high + 1], heading: stand.heading }
  var exits: List<Exit> = [Exit { index: high + 1, move: front, reversals: 0, previous: none }]
  exits.push(turn_back(stand, exits, 0, 0))
  while done < exits.size {
    Exit { index, move, .. } = copy exits[done]
    overhang = @train - @room_ahead[move]
    if move.heading == stand.heading {
      while low < index and room_before[index] - room_before[low] >= overhang {
        exits.push(turn_back(stand, exits, done, low))
        low += 1
      }

      shortfall = min(shortfall, overhang - (room_before[index] - room_before[low]))
    } else {
      while high > index and room_before[high + 1] - room_before[index + 1] >= overhang {
        exits.push(turn_back(stand, exits, done, high))
        high -= 1
      }

      shortfall = min(shortfall, overhang - (room_before[high + 1] - room_before[index + 1]))
    }

    done += 1
  }

  Exits {
    all: exits,
    leeway: Leeway { at_tail: low, at_front: stand.tracks.size - 1 - high, shortfall },
  }
}

pub fn Access.leeway(self, stand: Stand) -> Leeway { @exits(stand).leeway }

// The train draws forward from an exit until its tail is on the track at `index`, and reverses.
fn turn_back(stand: Stand, exits: [Exit], previous: Size, index: Size) -> Exit {
  move = Move { track: stand.tracks[index], heading: exits[previous].move.heading.opposite() }
  Exit { index, move, reversals: exits[previous].reversals + 1, previous }
}

// The most room on any run that begins with this move.
pub fn Access.room_from(self, move: Move) -> Int { @room_ahead[move] }

// The fewest reversals to the place, for a train whose front is free to make this move.
pub fn Access.reversals_from(self, move: Move) -> Int? {
  @reversals_from_place.get(move.reversed())
}

fn Access.reversals_by(self, exit: Exit) -> Int? {
  exit.reversals + (try @reversals_from(exit.move))
}

// The fewest reversals from a stand to the place. Going back counts as one.
pub fn Access.reversals_out(self, stand: Stand) -> Int? {
  @exits(stand).all.filter_map(exit => @reversals_by(exit)).min()
}

pub fn Access.reversals_in(self, stand: Stand) -> Int? { @reversals_out(stand.reversed()) }

// The best route from a stand to the place. It begins with all of the stand's tracks.
pub fn Access.route_out(self, stand: Stand) -> Route? {
  choices = @routes_out(stand, move => {
    search.best_route(@railway, Trip { from: entrance(move), to: @place, train: @train })
  })

  best = try choices.min_by(route => search.cost_of(@railway, route, stand.tracks.size))

  // A train that goes back from a standstill has no leg before it does so.
  is_going_back = best.legs[0].standing == best.legs[0].tracks.size
  Route { legs: best.legs[(if is_going_back { 1 } else { 0 })..] }
}

// The best route from the place to a stand. It ends with all of the stand's tracks.
pub fn Access.route_in(self, stand: Stand) -> Route? {
  retraced = @routes_out(stand.reversed(), move => {
    trip = Trip { from: @place, to: entrance(move), train: @train }
    (try search.best_route(@railway, trip)).reversed()
  })

  choices = retraced.map(route => route.reversed())
  try choices.min_by(route => search.cost_of(@railway, route))
}

fn entrance(move: Move) -> Place { routes.beyond(move.track, move.heading.opposite()) }

// A route by each of the exits that need the fewest reversals. `go_on` gives the rest of one.
fn Access.routes_out(self, stand: Stand, go_on: fn(Move) -> Route?) -> List<Route> {
  fewest = @reversals_out(stand) else return []
  exits = @exits(stand).all
  exits.filter(exit => @reversals_by(exit) == fewest).map(exit => {
    rest = go_on(exit.move) else panic("its reversals were counted")
    Route { legs: joined(@legs_up_to(stand, exits, exit), rest.legs) }
  })
}

// The last of these legs ends with the exit's track.
fn Access.legs_up_to(self, stand: Stand, exits: [Exit], exit: Exit) -> List<Leg> {
  position = exit.previous else return [Leg { heading: stand.heading, tracks: copy stand.tracks }]
  previous = exits[position]
  behind: List<TrackId> = if exit.index < previous.index {
    copy stand.tracks[exit.index..previous.index]
  } else {
    stand.tracks[previous.index + 1..exit.index + 1].reversed()
  }

  ahead = search.draw_forward(@railway, previous.move, @train - @railway.room(behind), @room_ahead)
  joined(@legs_up_to(stand, exits, previous), [
    Leg { heading: previous.move.heading, tracks: ahead, standing: behind.size + ahead.size },
    Leg { heading: exit.move.heading, tracks: (behind + ahead).reversed() },
  ])
}

// The first of the later legs carries on the last of the earlier ones, from its last track.
fn joined(take earlier: List<Leg>, later: [Leg]) -> List<Leg> {
  var legs = earlier
  last = legs.pop() else panic("a route has a leg")
  legs.push(Leg { ..later[0], tracks: last.tracks + later[0].tracks[1..] })
  legs + later[1..]
}
