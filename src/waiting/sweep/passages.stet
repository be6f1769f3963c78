// Takes the passing train's route through one node of a sweep.
//
// A best route uses no track twice, since it could have reversed there the first time. So it's a
// set of tracks that meet in twos, and it reverses wherever two are the branches of one switch. The
// sweep needn't know in what order they're run. Any that make a ring of their own only add to the
// cost, so they're never part of a best route.
import ../../joins { Heading }
import ../../layout { Layout, TrackId }
import ../../routes { Place, Trip }
import ./measures { Change, Measure, Term, constant }
import ./survey { Node, Survey }

// `onward` has the node's eastern tracks on which the route reaches the next node.
internal data Passage { onward: List<TrackId>, reversals: Int, changes: List<Change> }

// A train can run east through a node, from one track into the other.
data Connection { from: TrackId, to: TrackId }

// A node, and those of its tracks and ways that the waiting train leaves free.
internal data Opening { node: Node, free: Node, ways: List<Connection> }

// The waiting train is on these tracks, to the node's west and east.
internal fn Opening.new(railway: Layout, node: Node, west: TrackId?, east: TrackId?) -> Opening {
  free = Node {
    west: node.west.filter(track => track != west),
    east: node.east.filter(track => track != east),
  }

  if west is not none and east is not none { return Opening { node, free, ways: [] } }
  ways = free.west.flat_map(from => {
    free.east.filter(to => railway.leads_to(from, to, :east)).map(to => Connection { from, to })
  })

  Opening { node, free, ways }
}

// Whether it's a switch whose toe is to the west, and both of its ways are free.
fn Opening.splits(self) -> Bool { @ways is [one, other] and one.from == other.from }

// Every way for the route to go on, if it comes to the node on these of its western tracks.
internal fn Opening.passages(
  self,
  railway: Layout,
  line: Survey,
  trip: Trip,
  came: [TrackId],
) -> List<Passage> {
  var found = List<Passage>()
  for leaving in @ways_on(trip, came) {
    reverses = came.size + leaving.size == 2 and came.size != 1
    turnouts = came.count(track => is_side_branch(railway, track, :east))
      + leaving.count(track => is_side_branch(railway, track, :west))

    // The route has just one end of a track where it starts or stops.
    onward =
      @node.east.filter(track => leaving.has(track) != [trip.from, trip.to].has(:track(track)))

    // A train that's drawing forward over a switch may take either branch.
    for drawn in if @splits() { @ways.chunks(1).list() } else { [@ways[..]] } {
      var changes: List<Change> = [Measure.turnouts.gains(turnouts)]
      changes.push(@lack(line, reverses and came.is_empty()))
      for track in @free.east {
        changes.push(@room_behind(railway, line, trip, track))
        changes.push(room_ahead(railway, line, trip, track, drawn, reverses and leaving.is_empty()))
      }

      found.push(Passage { onward, reversals: if reverses { 1 } else { 0 }, changes })
    }
  }

  found
}

// Each choice of the eastern tracks by which the route leaves the node.
fn Opening.ways_on(self, trip: Trip, came: [TrackId]) -> List<List<TrackId>> {
  ends: [Place; 2] = [trip.from, trip.to]
  if @node.west.is_empty() {
    return [@node.east.filter(track => ends.has(:open_end(track, :west)))]
  }

  if @node.east.is_empty() {
    leaving = @node.west.filter(track => ends.has(:open_end(track, :east)))
    return if came == leaving { [[]] } else { [] }
  }

  match came {
    [] => if @splits() { [[], @node.east] } else { [[]] }
    [track] => @ways.filter(way => way.from == track).map(way => [way.to])
    _ if @ways.size < 2 => []
    else => if @node.east.size == 2 { [@node.east] } else { [[]] }
  }
}

// Whether this end of a track is a switch's left or right branch.
fn is_side_branch(railway: Layout, track: TrackId, side: Heading) -> Bool {
  railway.tracks[track].end(side) is :junction(_, :branch(:left | :right))
}

// The train lacks room if it can't draw far enough west to reverse here, or any further east.
fn Opening.lack(self, line: Survey, draws_west: Bool) -> Change {
  var terms: List<Term> = [[Measure.cannot_reverse.plus(0)]]
  for track in @free.west {
    lane = line.lanes[track]
    if draws_west { terms.push([Measure.behind(lane).plus(0)]) }
    if not @ways.any(way => way.from == track) { terms.push([Measure.ahead(lane).plus(0)]) }
  }

  Measure.cannot_reverse.becomes_worst_of(terms)
}

// A train that drew west over this track would take the way with the most room.
fn Opening.room_behind(self, railway: Layout, line: Survey, trip: Trip, track: TrackId) -> Change {
  room = railway.tracks[track].room()
  lacks = @ways
    .filter(way => way.to == track)
    .map(way => Measure.behind(line.lanes[way.from]).plus(-room))
  Measure.behind(line.lanes[track])
    .becomes_worst_of([if lacks.is_empty() { [constant(trip.train - room)] } else { lacks }])
}

// A train begins to draw east over this track, or goes on doing so by one of these ways.
fn room_ahead(
  railway: Layout,
  line: Survey,
  trip: Trip,
  track: TrackId,
  drawn: [Connection],
  begins: Bool,
) -> Change {
  (ahead, room) = (Measure.ahead(line.lanes[track]), railway.tracks[track].room())
  if begins { return ahead.becomes(constant(trip.train - room)) }

  ahead.becomes_worst_of(drawn
    .filter(way => way.to == track)
    .map(way => [Measure.ahead(line.lanes[way.from]).plus(-room)]))
}
