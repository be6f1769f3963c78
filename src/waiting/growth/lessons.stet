// Remembers why runs of track led to no better waiting place, so that others like them are skipped.
//
// Where lines cross over, the number of runs doubles at every switch. But most of them fail for a
// reason that lies in a few tracks at their ends, or in how much room they have.
import ../../layout { TrackId }

// The beginning of a waiting place, from west to east.
internal data Run {
  tracks: List<TrackId>,
  room: Int,
  room_after_first: Int,
  includes_at: Bool,  // This is true too if no track was asked for.
}

fn Run.last(self) -> TrackId { @tracks[@tracks.size - 1] }

// How far another run may differ from one that failed, and still be sure to fail. It also has to
// agree on `includes_at`. A limit that's none doesn't apply.
internal data Margin {
  first: Int = 0,          // It begins with this many of the same tracks.
  last: Int = 1,           // It ends with this many of the same tracks.
  more_room: Int? = none,  // Its room is at most this much greater.
  less_room: Int? = none,  // Each of its two measures of room is at most this much smaller.
}

internal fn Margin.and_within(self, other: Margin) -> Margin {
  Margin {
    first: max(@first, other.first),
    last: max(@last, other.last),
    more_room: tighter(@more_room, other.more_room),
    less_room: tighter(@less_room, other.less_room),
  }
}

// Of two margins that are both true, the one with fewer tracks is likely to rule out more.
internal fn Margin.or_wider(self, other: Margin) -> Margin {
  if other.first + other.last < @first + @last { other } else { self }
}

fn tighter(one: Int?, other: Int?) -> Int? {
  if one is some(a) and other is some(b) { min(a, b) } else { one else other }
}

data Lesson { failed: Run, margin: Margin }

// Each is kept under its last track.
internal type Lessons { by_track: Map<TrackId, List<Lesson>> = Map() }

internal fn Lessons.new() -> Lessons { Lessons {} }

internal fn Lessons.add(edit self, run: Run, margin: Margin) {
  @by_track.get_or_insert(run.last(), []).push(Lesson { failed: run, margin })
}

// Returns a run's own margin, if it's sure to fail.
internal fn Lessons.rule_out(self, run: Run) -> Margin? {
  for lesson in try @by_track.get(run.last()) {
    if lesson.margin_of(run) is some(margin) { return margin }
  }

  none
}

fn Lesson.margin_of(self, run: Run) -> Margin? {
  gained = run.room - @failed.room
  lost = max(-gained, @failed.room_after_first - run.room_after_first)
  more_room = @margin.more_room.map(room => room - gained)
  less_room = @margin.less_room.map(room => room - lost)
  is_alike = (more_room else 0) >= 0
    and (less_room else 0) >= 0
    and run.includes_at == @failed.includes_at
    and run.tracks.first_items(@margin.first) == @failed.tracks.first_items(@margin.first)
    and run.tracks.last_items(@margin.last) == @failed.tracks.last_items(@margin.last)
  if is_alike { Margin { ..@margin, more_room, less_room } } else { none }
}
