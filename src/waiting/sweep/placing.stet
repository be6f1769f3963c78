// Lays a waiting place a track at a time in a sweep, along with the train's ways in and out.
//
// As in shunting.stet, both ways are worked out as ways out. An exit is a track of the place on
// which the train's front is free to take any way on. Here a 1000 m train waits on A + B + C, and
// has to get to Out, over a switch that it's standing on:
//
//   --[West 900m]--\                  /-- Out     /--[East 300m]--
//   In ---[A 300m]--\--[B 300m]------/--[C 400m]--------
//
//   1.    ============== A + B + C ============>
//   2.                 <============= B + C + East ==============
//   3.  ====== West + B =========>
//
// 1. Its front is on C, which is an eastward exit. It draws into East, until its tail is on B.
// 2. It reverses, so B is a westward exit. It draws into West, until its tail is on B again.
// 3. It reverses, so B is an eastward exit, and it can take the branch to Out.
//
// So the exits head east and west alternately, each nearer the middle of the place than the last
// with its heading. The sweep goes from west to east, so it chooses all the westward exits first,
// and each leaves up to two things to be seen to:
// - `to_exit` is how much further the place has to go, to come to the next eastward exit.
// - `to_clear` is the room that the train needs beyond the previous eastward exit, to draw its tail
//   up to this westward one. Choosing an exit that needs this is called a turn.
//
// A way out's `to_exit` and `to_clear` are numbered by turn, from 0. In the picture:
// - At A, the first exit is chosen to be the place's east end, so `to_exit` 0 is 1000 - 300 = 700.
// - At B, `to_exit` 0 falls to 400, and exit 2 is chosen, which is turn 0. The train needs 700 m
//   beyond B, which is `to_clear` 0. B and West hold 1200 m, so `to_exit` 1 is 1000 - 1200 = -200.
// - At C, the way leaves the place. `to_exit` 1 isn't above 0, so exit 3 was indeed on B. But
//   `to_exit` 0 still is, so C and what lies beyond it have to hold `to_clear` 0, as they just do.
import ../../layout { TrackId }
import ../../shunting { Access }
import ../../ways { Move }
import ../encounter { Encounter }
import ./measures { Basis, Change, Journey, Measure, Term, constant }

// A way out is open until its last exit has been chosen. Meanwhile its reversals are counted as if
// it went east from the latest track, since it can do no better.
internal data WayOut { is_open: Bool, turns: Int = 0 }

// While the place is being laid, it has its latest track, and a way out for each Journey in order.
internal type Stage = unplaced | placing(TrackId, [WayOut; 2]) | placed

internal data Placing { stage: Stage, reversals: Int = 0, changes: List<Change> = [] }

// What a way out does at a track.
data Choice {
  way: WayOut,
  reversals: Int,              // These are added to those that have been counted.
  to_exit: Int? = none,        // It has a new eastward exit to come to, this much further on.
  left_earlier: Bool = false,  // Its last exit was eastward, from the track before this one.
}

fn east(track: TrackId) -> Move { Move { track, heading: :east } }

fn west(track: TrackId) -> Move { Move { track, heading: :west } }

fn access(encounter: Encounter, journey: Journey) -> read Access {
  if journey == :arrival { encounter.start } else { encounter.destination }
}

// What's added to each measure of shunting on this basis.
table origin(basis: Basis) -> Measure {
  :plain      => :zero
  :with_first => :spare_first
  :with_last  => :spare_last
}

// Each way to begin a place with this track.
internal fn begin(encounter: Encounter, track: TrackId) -> List<Placing> {
  (train, room) = (encounter.train, encounter.railway.tracks[track].room())
  if room == 0 { return [] }

  origins: [(Basis, Int); 3] = [
    (:plain, 0),
    (:with_first, 1 - train),
    (:with_last, room + 1 - train),
  ]
  var found = List<Placing>()
  for (in_east, way_in) in first_choices(encounter, :arrival, track) {
    for (out_east, way_out) in first_choices(encounter, :departure, track) {
      var changes: List<Change> = [Measure.too_short.becomes(constant(train - room))]
      for (basis, amount) in origins {
        changes.push(origin(basis).becomes(constant(amount)))
        for (journey, choice) in [(Journey.arrival, way_in), (Journey.departure, way_out)] {
          to_exit = choice.to_exit else continue
          changes.push(Measure.to_exit(basis, journey, 0).becomes(constant(amount + to_exit)))
        }
      }

      // A train that leaves by the end where it came in has to go back.
      reversals = way_in.reversals + way_out.reversals + if in_east == out_east { 1 } else { 0 }
      found.push(Placing { stage: :placing(track, [way_in.way, way_out.way]), reversals, changes })
    }
  }

  found
}

// Each says whether its first exit is the place's east end, and not this track at its west.
fn first_choices(encounter: Encounter, journey: Journey, track: TrackId) -> List<(Bool, Choice)> {
  (out, open) = (access(encounter, journey), WayOut { is_open: true })
  eastward = out.reversals_from(east(track))
  var found = List<(Bool, Choice)>()

  // The train sets off eastward, from wherever the place comes to hold it.
  if eastward is some(reversals) {
    to_exit = encounter.train - encounter.railway.tracks[track].room()
    found.push((true, Choice { way: open, reversals, to_exit }))
  }

  // It sets off westward, and has no more to do with the place.
  if out.reversals_from(west(track)) is some(reversals) {
    found.push((false, Choice { way: WayOut { is_open: false }, reversals }))
  }

  // It draws west as far as it can, and then reverses to an eastward exit.
  if eastward is some(reversals) {
    to_exit = encounter.train - out.room_from(west(track))
    found.push((false, Choice { way: open, reversals: reversals + 1, to_exit }))
  }

  found
}

// Each way to go on from the latest track to the next. Turns after `max_turns` aren't checked.
internal fn extend(
  encounter: Encounter,
  latest: TrackId,
  so_far: [WayOut; 2],
  next: TrackId,
  max_turns: Int,
) -> List<Placing> {
  var found = List<Placing>()
  for way_in in later_choices(encounter, :arrival, latest, so_far[0], next, max_turns) {
    for way_out in later_choices(encounter, :departure, latest, so_far[1], next, max_turns) {
      var changes: List<Change> = [Measure.too_short.gains(-encounter.railway.tracks[next].room())]
      for basis in Basis.all {
        changes.append(changes_on(encounter, basis, next, so_far, [way_in, way_out]))
      }

      stage: Stage = :placing(next, [way_in.way, way_out.way])
      found.push(Placing { stage, reversals: way_in.reversals + way_out.reversals, changes })
    }
  }

  found
}

// What a way out can do as the place goes on from the latest track to the next. `changes_on` sees
// to it that the train has the room.
fn later_choices(
  encounter: Encounter,
  journey: Journey,
  latest: TrackId,
  way: WayOut,
  next: TrackId,
  max_turns: Int,
) -> List<Choice> {
  if not way.is_open { return [Choice { way, reversals: 0 }] }

  out = access(encounter, journey)
  counted = out.reversals_from(east(latest)) else panic("an open way can go east")
  leaves = Choice { way: WayOut { ..way, is_open: false }, reversals: 0, left_earlier: true }
  eastward = out.reversals_from(east(next)) else return [leaves]

  // It may go on east with the place. Taking the other branch, as exit 3 does, is only of use if
  // that saves a reversal.
  var found: List<Choice> = [Choice { way, reversals: eastward - counted }]
  if eastward > counted { found.push(leaves) }

  // The other choices are turns, like exit 2: the train draws east until its tail is on the next
  // track, and reverses. That's only of use if it offers something that the latest track didn't.
  if out.room_from(east(next)) < encounter.train { return found }
  turns = min(way.turns + 1, max_turns)

  // It may then leave the place westward for good.
  if out.reversals_from(west(next)) is some(westward)
      and out.reversals_from(west(latest)) != westward {
    found.push(Choice { way: WayOut { is_open: false, turns }, reversals: 1 + westward - counted })
  }

  // Or it may draw into a roomier branch, such as West, and reverse again to an eastward exit.
  behind = out.room_from(west(next))
  if behind > out.room_from(west(latest)) + encounter.railway.tracks[next].room() {
    (reversals, to_exit) = (2 + eastward - counted, encounter.train - behind)
    found.push(Choice { way: WayOut { is_open: true, turns }, reversals, to_exit })
  }

  found
}

// How the measures on one basis change, as the place takes in a track. Read it first for
// `:plain`, where `rise` and the origin are 0. On another basis, each measure also holds an end's
// spare room, so it rises with that.
fn changes_on(
  encounter: Encounter,
  basis: Basis,
  track: TrackId,
  so_far: [WayOut; 2],
  choices: [Choice; 2],
) -> List<Change> {
  room = encounter.railway.tracks[track].room()
  rise = if basis == :plain { 0 } else { room }
  var changes: List<Change> = [origin(basis).gains(rise)]

  // Each term is above 0 if the train lacks room for something. It reads the values from before
  // this track.
  var lacks: List<Term> = [[Measure.cannot_shunt(basis).plus(rise)]]
  for journey in Journey.all {
    (choice, earlier) = (choices[Int(journey)], so_far[Int(journey)].turns)
    ahead = access(encounter, journey).room_from(east(track))
    for turn in 0..choice.way.turns {
      (to_exit, to_clear) =
        (Measure.to_exit(basis, journey, turn), Measure.to_clear(basis, journey, turn))
      changes.push(to_exit.gains(rise - room))

      // This turn is on this very track, so the rest of the train has to fit beyond it.
      if turn == earlier {
        changes.push(to_clear.becomes(origin(basis).plus(rise + encounter.train - room)))
        continue
      }

      // For an earlier turn, either the eastward exit that it follows is before this track, or
      // there's room to draw clear from here.
      lacks.push([to_exit.plus(rise), to_clear.plus(rise - ahead)])
      changes.push(to_clear.gains(rise - room))
    }

    // After its last turn, an open way has one more eastward exit. It has to have come to that
    // before it can leave the place.
    last_exit = Measure.to_exit(basis, journey, choice.way.turns)
    if choice.left_earlier { lacks.push([last_exit.plus(rise)]) }
    if choice.to_exit is some(amount) {
      changes.push(last_exit.becomes(origin(basis).plus(rise + amount)))
    } else if choice.way.is_open {
      changes.push(last_exit.gains(rise - room))
    }
  }

  changes + [Measure.cannot_shunt(basis).becomes_worst_of(lacks)]
}

// Ends the place with its latest track, unless that has no room.
internal fn end(encounter: Encounter, latest: TrackId) -> List<Placing> {
  room = encounter.railway.tracks[latest].room()
  if room == 0 { return [] }

  changes: List<Change> = [
    Measure.spare_last.gains(-room),
    Measure.cannot_shunt(:with_last).gains(-room),
  ]
  [Placing { stage: :placed, changes }]
}
