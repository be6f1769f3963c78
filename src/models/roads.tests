// The model of loops, which tries every two roads, and every way beyond them.
import ../joins { Heading }
import ./sample { Sample }

// Every run that begins with this one.
fn runs_from(drawn: Sample, run: [Int], heading: Heading) -> List<List<Int>> {
  var runs: List<List<Int>> = [copy run]
  for next in drawn.next(run[run.size - 1], heading) {
    runs.append(runs_from(drawn, run + [next], heading))
  }

  runs
}

// A loop is known by the pieces at the toes of its two switches. It has the room on each two roads.
pub fn all_loops(drawn: Sample) -> Map<(Int, Int), List<[Int; 2]>> {
  var found = Map<(Int, Int), List<[Int; 2]>>()
  for toe in 0..drawn.ids.size {
    [left, right] = drawn.next(toe, :east) else continue
    other_runs = runs_from(drawn, [right], :east)
    for one in runs_from(drawn, [left], :east) {
      for other in other_runs.filter(run => run.last() == one.last()) {
        roads = [one, other].map(run => copy run[..run.size - 1])
        parts = roads.map(road => Set.of(drawn.footprint(road, :east)))
        if parts[0].has_any(parts[1]) { continue }
        rooms: [Int; 2] = [drawn.room(roads[0]), drawn.room(roads[1])]
        found.get_or_insert((toe, one[one.size - 1]), []).push(rooms)
      }
    }
  }

  found
}

// Scores two roads as Verdict orders them, by who can wait where.
pub fn score(rooms: [Int; 2], longer: Int, shorter: Int) -> Int {
  if [0, 1].any(i => rooms[i] >= longer and rooms[1 - i] >= shorter) { return 3 }
  [longer, shorter].count(length => rooms.any(room => room >= length))
}

fn leaves_sketch(drawn: Sample, run: [Int], heading: Heading) -> Bool {
  drawn.yard.open_ends.any(end => end.piece == run.last() and end.side == heading)
}

// The line that the report should have, if this side of a loop fails the train.
pub fn dead_end(drawn: Sample, road: [Int], heading: Heading, length: Int) -> Text? {
  last = road[if heading == :east { road.size - 1 } else { 0 }]
  [toe] = drawn.next(last, heading) else panic("a road leads to a toe")
  ways = runs_from(drawn, [toe], heading)
  most = ways.map(way => drawn.room(way)).max() else panic("a switch has a toe")
  if most >= length or ways.any(way => leaves_sketch(drawn, way, heading)) { return none }

  switch = drawn.number(drawn.link(last, toe, heading))
  "  dead end: the {length} m train has only {most} m beyond switch {switch}, and no open end"
}

// Whether a train can run out of a road at one end until its tail is clear, or it leaves the
// sketch. A train can only come in where it could go out, since it runs over the same rails.
pub fn can_get_clear(drawn: Sample, road: [Int], heading: Heading, length: Int) -> Bool {
  last = road[if heading == :east { road.size - 1 } else { 0 }]
  runs_from(drawn, [last], heading)
    .any(run => drawn.room(run[1..]) >= length or leaves_sketch(drawn, run, heading))
}
