// Why the room that's measured from a track is that of its roomiest way, no less and no more.
part of ways

pub spec fn room_at(room: Map<Move, Int>, track: TrackId, heading: Heading) -> Int {
  room.get(Move { track, heading }) else 0
}

spec fn usable(railway: Layout, track: TrackId) -> Int {
  railway.tracks.get(Int(track))?.usable else 0
}

// The room that was measured from this track is at least its own and the next one's.
spec fn is_measured(
  railway: Layout,
  room: Map<Move, Int>,
  track: TrackId,
  heading: Heading,
) -> Bool {
  room_at(room, track, heading) >= usable(railway, track) and every next: TrackId {
    if railway.stays_on_rails(track, next, heading) {
      room.has(Move { track: next, heading })
        and room_at(room, track, heading) >= usable(railway, track) + room_at(room, next, heading)
    }
  }
}

pub spec fn misses_no_room(railway: Layout, room: Map<Move, Int>) -> Bool {
  every track: TrackId {
    every heading: Heading { is_measured(railway, room, track, heading) }
  }
}

spec fn leads_off(railway: Layout, id: TrackId, heading: Heading) -> Bool {
  railway.tracks.get(Int(id)) is some(track)
    and (if heading == :east { track.east } else { track.west }) is :open(_)
}

// The room that was measured from this track is its own, and what's off the sketch or was measured
// from some next track.
spec fn is_attained(
  railway: Layout,
  room: Map<Move, Int>,
  off_sketch: Int,
  track: TrackId,
  heading: Heading,
) -> Bool {
  ahead = room_at(room, track, heading) - usable(railway, track)
  if leads_off(railway, track, heading) { return ahead == off_sketch }
  ahead == 0 or any next: TrackId {
    railway.stays_on_rails(track, next, heading) and ahead == room_at(room, next, heading)
  }
}

pub spec fn is_exact(railway: Layout, room: Map<Move, Int>, off_sketch: Int) -> Bool {
  misses_no_room(railway, room) and every track: TrackId {
    every heading: Heading { is_attained(railway, room, off_sketch, track, heading) }
  }
}

pub spec fn Way.room(self, railway: Layout, heading: Heading, off_sketch: Int) -> Int {
  @length(railway) + if @ends_open(railway, heading) { off_sketch } else { 0 }
}

pub proof fn no_way_has_more(
  railway: Layout,
  room: Map<Move, Int>,
  off_sketch: Int,
  way: Way,
  heading: Heading,
) {
  require is_exact(railway, room, off_sketch), way.is_run(railway, heading)
  claim way.room(railway, heading, off_sketch) <= room_at(room, way.tracks[0], heading)
  decreases way.tracks.size

  if way.tracks.size > 1 {
    no_way_has_more(railway, room, off_sketch, Way { tracks: way.tracks[1..] }, heading)
  }
}

// Some way that begins with this track has just this room.
pub spec fn has_way(
  railway: Layout,
  first: TrackId,
  heading: Heading,
  off_sketch: Int,
  room: Int,
) -> Bool {
  any way: Way {
    way.is_run(railway, heading)
      and way.tracks[0] == first
      and way.room(railway, heading, off_sketch) == room
  }
}

proof fn way_is_found(railway: Layout, way: Way, heading: Heading, off_sketch: Int) {
  require way.is_run(railway, heading)
  claim has_way(railway, way.tracks[0], heading, off_sketch, way.room(railway, heading, off_sketch))
}

proof fn way_is_extended(
  railway: Layout,
  first: TrackId,
  next: TrackId,
  heading: Heading,
  off_sketch: Int,
  room: Int,
) {
  require railway.stays_on_rails(first, next, heading)
  require has_way(railway, next, heading, off_sketch, room)
  claim has_way(railway, first, heading, off_sketch, usable(railway, first) + room)

  prove every way: Way {
    if way.is_run(railway, heading)
        and way.tracks[0] == next
        and way.room(railway, heading, off_sketch) == room {
      has_way(railway, first, heading, off_sketch, usable(railway, first) + room)
    }
  } by {
    way_is_found(railway, Way { tracks: [first] + way.tracks }, heading, off_sketch)
  }
}

// This falls with each track of a way, since junctions are numbered eastward.
spec fn junctions_ahead(railway: Layout, track: TrackId, heading: Heading) -> Int {
  (at, _) = railway.meeting(track, heading == :east) else return 0
  if heading == :east { railway.junctions.size - Int(at) } else { Int(at) + 1 }
}

pub proof fn some_way_has_it(
  railway: Layout,
  room: Map<Move, Int>,
  off_sketch: Int,
  first: TrackId,
  heading: Heading,
) {
  require railway.is_well_formed(), is_exact(railway, room, off_sketch)
  claim has_way(railway, first, heading, off_sketch, room_at(room, first, heading))
  decreases junctions_ahead(railway, first, heading)

  prove is_attained(railway, room, off_sketch, first, heading)

  way_is_found(railway, Way { tracks: [first] }, heading, off_sketch)
  prove every next: TrackId {
    if railway.stays_on_rails(first, next, heading) {
      has_way(
        railway,
        first,
        heading,
        off_sketch,
        usable(railway, first) + room_at(room, next, heading),
      )
    }
  } by {
    some_way_has_it(railway, room, off_sketch, next, heading)
    way_is_extended(railway, first, next, heading, off_sketch, room_at(room, next, heading))
  }
}
