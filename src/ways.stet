// Measures the room that lies ahead of a train, on the ways that it can take without reversing.
import ./joins { Heading }
import ./layout { Layout, TrackId }

pub data Move { track: TrackId, heading: Heading }

pub fn Move.reversed(self) -> Move { Move { track: @track, heading: @heading.opposite() } }

// For each move, the most room on any run that begins with it. The line beyond an open end is taken
// to have `off_sketch` metres.
pub fn measure_room(railway: Layout, off_sketch: Size) -> Map<Move, Int> {
  proved require railway.is_well_formed()
  claim misses_no_room(railway, result)

  var room = Map<Move, Int>()
  count = railway.tracks.size
  for heading in Heading.all {
    // The tracks that lie ahead have to be measured first.
    for i in 0..count {
      invariant every move: Move {
        room.has(move)
          == (0 <= Int(move.track) < count
            and if move.heading != heading {
              heading == :west
            } else if heading == :west {
              Int(move.track) < i
            } else {
              Int(move.track) >= count - i
            })
      }

      invariant every move, _ in room { is_measured(railway, room, move.track, move.heading) }

      track = TrackId.at(railway.tracks, if heading == :west { i } else { count - 1 - i })
      beyond = railway.onward(track, heading).map(next => room[Move { track: next, heading }])
      is_open = railway.tracks[track].end(heading) is :open(_)
      ahead = if is_open { off_sketch } else { beyond.max() else 0 }
      room[Move { track, heading }] = railway.tracks[track].room() + ahead
    }
  }

  room
}

pub spec fn room_at(room: Map<Move, Int>, track: TrackId, heading: Heading) -> Int {
  room.get(Move { track, heading }) else 0
}

spec fn usable(railway: Layout, track: TrackId) -> Int {
  railway.tracks.get(Int(track))?.usable else 0
}

// The room that was measured from this track is at least its own and the next one's.
spec fn is_measured(
  railway: Layout,
  room: Map<Move, Int>,
  track: TrackId,
  heading: Heading,
) -> Bool {
  room_at(room, track, heading) >= usable(railway, track) and every next: TrackId {
    if railway.stays_on_rails(track, next, heading) {
      room.has(Move { track: next, heading })
        and room_at(room, track, heading) >= usable(railway, track) + room_at(room, next, heading)
    }
  }
}

pub spec fn misses_no_room(railway: Layout, room: Map<Move, Int>) -> Bool {
  every track: TrackId {
    every heading: Heading { is_measured(railway, room, track, heading) }
  }
}
