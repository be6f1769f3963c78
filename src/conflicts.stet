// Finds the routes that can't be set at the same time.
//
// Switches need no rule of their own: every route through a switch uses the track at its toe.
import ./layout { JunctionId, Layout, TrackId }
import ./routes { Leg, Route }

// Something that only one route can use at a time.
pub type Part = track(TrackId) | crossing(JunctionId)

// `first` and `second` are positions in the list of routes.
pub data Conflict { first: Size, second: Size, shared: List<Part> }

// A route that wasn't found uses nothing.
pub fn find(railway: Layout, all: [Route?]) -> List<Conflict> {
  used = all.map(route => parts_used(railway, route))
  var conflicts = List<Conflict>()
  for first in 0..all.size {
    for second in first + 1..all.size {
      shared = used[first].keys().filter(part => used[second].has(part))
      if not shared.is_empty() { conflicts.push(Conflict { first, second, shared }) }
    }
  }

  conflicts
}

fn parts_used(railway: Layout, route: Route?) -> Set<Part> {
  var parts = Set<Part>()
  found = route else return parts
  for leg in found.legs {
    for i, track in leg.tracks {
      parts.add(:track(track))
      if i + 1 < leg.tracks.size
          and railway.tracks[track].end(leg.heading) is :junction(id, :crossing(_)) {
        parts.add(:crossing(id))
      }
    }
  }

  parts
}
