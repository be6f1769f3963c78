// Measures the room that lies ahead of a train, on the ways that it can take without reversing.
part proofs/ways

import ./joins { Heading }
import ./layout { Layout, TrackId }

pub data Move { track: TrackId, heading: Heading }

pub fn Move.reversed(self) -> Move { Move { track: @track, heading: @heading.opposite() } }

// For each move, the most room on any run that begins with it. The line beyond an open end is taken
// to have `off_sketch` metres.
pub fn measure_room(railway: Layout, off_sketch: Size) -> Map<Move, Int> {
  proved require railway.is_well_formed()
  claim misses_no_room(railway, result)
  claim is_exact(railway, result, off_sketch)

  var room = Map<Move, Int>()
  count = railway.tracks.size
  for heading in Heading.all {
    // The tracks that lie ahead have to be measured first.
    for i in 0..count {
      invariant every move: Move {
        room.has(move)
          == (0 <= Int(move.track) < count
            and if move.heading != heading {
              heading == :west
            } else if heading == :west {
              Int(move.track) < i
            } else {
              Int(move.track) >= count - i
            })
      }

      invariant every move, _ in room { is_measured(railway, room, move.track, move.heading) }
      invariant every move, _ in room {
        is_attained(railway, room, off_sketch, move.track, move.heading)
      }

      track = TrackId.at(railway.tracks, if heading == :west { i } else { count - 1 - i })
      beyond = railway.onward(track, heading).map(next => room[Move { track: next, heading }])
      is_open = railway.tracks[track].end(heading) is :open(_)
      ahead = if is_open { off_sketch } else { beyond.max() else 0 }
      room[Move { track, heading }] = railway.tracks[track].room() + ahead
    }
  }

  room
}

// Any tracks at all, for claims that speak of every way or of some way.
pub spec data Way { tracks: List<TrackId> }

// A train can run through its tracks in turn.
pub spec fn Way.is_run(self, railway: Layout, heading: Heading) -> Bool {
  @tracks.size > 0 and railway.follows_rails(@tracks, heading)
}

pub spec fn Way.ends_open(self, railway: Layout, heading: Heading) -> Bool {
  @tracks.last() is some(last) and leads_off(railway, last, heading)
}

pub spec fn Way.length(self, railway: Layout) -> Int { railway.labeled_length(@tracks) }
