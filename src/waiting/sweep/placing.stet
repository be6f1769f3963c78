// Lays a waiting place a track at a time in a sweep, along with the train's ways in and out.
//
// As in shunting.stet, both ways are worked out as ways out. One is a series of exits that head
// east and west by turns, each nearer the middle of the place than the last with its heading. So
// the sweep chooses all the westward exits first, and each leaves up to two things to be seen to:
// - `to_exit` is how much further the place has to go, to come to the next eastward exit.
// - `to_clear` is the room that the train needs beyond the previous eastward exit, to draw its tail
//   up to this westward one. Choosing an exit that needs this is called a turn.
import ../../layout { TrackId }
import ../../shunting { Access }
import ../../ways { Move }
import ../encounter { Encounter }
import ./measures { Basis, Change, Journey, Measure, Term, constant }

// A way out is open until its last exit has been chosen. Meanwhile its reversals are counted as if
// it went east from the latest track, since it can do no better.
internal data WayOut { is_open: Bool, turns: Int = 0 }

// While the place is being laid, it has its latest track, and a way out for each Journey in order.
internal type Stage = unplaced | placing(TrackId, [WayOut; 2]) | placed

internal data Placing { stage: Stage, reversals: Int = 0, changes: List<Change> = [] }

// What a way out does at a track. `to_exit` is given if it has a new eastward exit to come to.
data Choice { way: WayOut, reversals: Int, to_exit: Int? = none, left_earlier: Bool = false }

fn east(track: TrackId) -> Move { Move { track, heading: :east } }

fn west(track: TrackId) -> Move { Move { track, heading: :west } }

fn access(encounter: Encounter, journey: Journey) -> read Access {
  if journey == :arrival { encounter.start } else { encounter.destination }
}

// What's added to each measure of shunting on this basis.
table origin(basis: Basis) -> Measure {
  :plain      => :zero
  :with_first => :spare_first
  :with_last  => :spare_last
}

// Each way to begin a place with this track.
internal fn begin(encounter: Encounter, track: TrackId) -> List<Placing> {
  (train, room) = (encounter.train, encounter.railway.tracks[track].room())
  if room == 0 { return [] }

  origins: [(Basis, Int); 3] = [
    (:plain, 0),
    (:with_first, 1 - train),
    (:with_last, room + 1 - train),
  ]
  var found = List<Placing>()
  for (in_east, way_in) in first_choices(encounter, :arrival, track) {
    for (out_east, way_out) in first_choices(encounter, :departure, track) {
      var changes: List<Change> = [Measure.too_short.becomes(constant(train - room))]
      for (basis, amount) in origins {
        changes.push(origin(basis).becomes(constant(amount)))
        for (journey, choice) in [(Journey.arrival, way_in), (Journey.departure, way_out)] {
          to_exit = choice.to_exit else continue
          changes.push(Measure.to_exit(basis, journey, 0).becomes(constant(amount + to_exit)))
        }
      }

      // A train that leaves by the end where it came in has to go back.
      reversals = way_in.reversals + way_out.reversals + if in_east == out_east { 1 } else { 0 }
      found.push(Placing { stage: :placing(track, [way_in.way, way_out.way]), reversals, changes })
    }
  }

  found
}

// Each says whether its first exit is the place's east end, and not this track at its west.
fn first_choices(encounter: Encounter, journey: Journey, track: TrackId) -> List<(Bool, Choice)> {
  (out, open) = (access(encounter, journey), WayOut { is_open: true })
  eastward = out.reversals_from(east(track))
  var found = List<(Bool, Choice)>()
  if eastward is some(reversals) {
    to_exit = encounter.train - encounter.railway.tracks[track].room()
    found.push((true, Choice { way: open, reversals, to_exit }))
  }

  if out.reversals_from(west(track)) is some(reversals) {
    found.push((false, Choice { way: WayOut { is_open: false }, reversals }))
  }

  if eastward is some(reversals) {
    to_exit = encounter.train - out.room_from(west(track))
    found.push((false, Choice { way: open, reversals: reversals + 1, to_exit }))
  }

  found
}

// Each way to go on from the latest track to the next. Turns after `max_turns` aren't checked.
internal fn extend(
  encounter: Encounter,
  latest: TrackId,
  so_far: [WayOut; 2],
  next: TrackId,
  max_turns: Int,
) -> List<Placing> {
  var found = List<Placing>()
  for way_in in later_choices(encounter, :arrival, latest, so_far[0], next, max_turns) {
    for way_out in later_choices(encounter, :departure, latest, so_far[1], next, max_turns) {
      var changes: List<Change> = [Measure.too_short.gains(-encounter.railway.tracks[next].room())]
      for basis in Basis.all {
        changes.append(changes_on(encounter, basis, next, so_far, [way_in, way_out]))
      }

      stage: Stage = :placing(next, [way_in.way, way_out.way])
      found.push(Placing { stage, reversals: way_in.reversals + way_out.reversals, changes })
    }
  }

  found
}

fn later_choices(
  encounter: Encounter,
  journey: Journey,
  latest: TrackId,
  way: WayOut,
  next: TrackId,
  max_turns: Int,
) -> List<Choice> {
  if not way.is_open { return [Choice { way, reversals: 0 }] }

  out = access(encounter, journey)
  counted = out.reversals_from(east(latest)) else panic("an open way can go east")
  left = Choice { way: WayOut { ..way, is_open: false }, reversals: 0, left_earlier: true }
  eastward = out.reversals_from(east(next)) else return [left]
  var found: List<Choice> = [Choice { way, reversals: eastward - counted }]
  if eastward > counted { found.push(left) }
  if out.room_from(east(next)) < encounter.train { return found }

  // A westward exit here is only of use if it offers something that the latest track didn't.
  turns = min(way.turns + 1, max_turns)
  if out.reversals_from(west(next)) is some(westward)
      and out.reversals_from(west(latest)) != westward {
    found.push(Choice { way: WayOut { is_open: false, turns }, reversals: 1 + westward - counted })
  }

  behind = out.room_from(west(next))
  if behind > out.room_from(west(latest)) + encounter.railway.tracks[next].room() {
    (reversals, to_exit) = (2 + eastward - counted, encounter.train - behind)
    found.push(Choice { way: WayOut { is_open: true, turns }, reversals, to_exit })
  }

  found
}

// How the measures on one basis change, as the place takes in a track.
fn changes_on(
  encounter: Encounter,
  basis: Basis,
  track: TrackId,
  so_far: [WayOut; 2],
  choices: [Choice; 2],
) -> List<Change> {
  room = encounter.railway.tracks[track].room()
  rise = if basis == :plain { 0 } else { room }
  var changes: List<Change> = [origin(basis).gains(rise)]
  var lacks: List<Term> = [[Measure.cannot_shunt(basis).plus(rise)]]
  for journey in Journey.all {
    (choice, earlier) = (choices[Int(journey)], so_far[Int(journey)].turns)
    ahead = access(encounter, journey).room_from(east(track))
    for turn in 0..choice.way.turns {
      (to_exit, to_clear) =
        (Measure.to_exit(basis, journey, turn), Measure.to_clear(basis, journey, turn))
      changes.push(to_exit.gains(rise - room))
      if turn == earlier {
        changes.push(to_clear.becomes(origin(basis).plus(rise + encounter.train - room)))
        continue
      }

      // Either the eastward exit is before this track, or there's room to draw clear from here.
      lacks.push([to_exit.plus(rise), to_clear.plus(rise - ahead)])
      changes.push(to_clear.gains(rise - room))
    }

    last_exit = Measure.to_exit(basis, journey, choice.way.turns)
    if choice.left_earlier { lacks.push([last_exit.plus(rise)]) }
    if choice.to_exit is some(amount) {
      changes.push(last_exit.becomes(origin(basis).plus(rise + amount)))
    } else if choice.way.is_open {
      changes.push(last_exit.gains(rise - room))
    }
  }

  changes + [Measure.cannot_shunt(basis).becomes_worst_of(lacks)]
}

// Ends the place with its latest track, unless that has no room.
internal fn end(encounter: Encounter, latest: TrackId) -> List<Placing> {
  room = encounter.railway.tracks[latest].room()
  if room == 0 { return [] }

  changes: List<Change> = [
    Measure.spare_last.gains(-room),
    Measure.cannot_shunt(:with_last).gains(-room),
  ]
  [Placing { stage: :placed, changes }]
}
