// Finds the routes that can't be set at the same time.
//
// Switches need no rule of their own: every route through a switch uses the track at its toe.
import ./layout { JunctionId, Layout, TrackId }
import ./routes { Leg, Route }

// Something that only one route can use at a time.
pub type Part = track(TrackId) | crossing(JunctionId)

// `first` and `second` are positions in the list of routes.
pub data Conflict { first: Size, second: Size, shared: List<Part> }

spec fn leg_uses(railway: Layout, leg: Leg, part: Part) -> Bool {
  match part {
    :track(id) => leg.tracks.has(id)
    :crossing(id) => any i in 1..leg.tracks.size {
      railway.meeting(leg.tracks[i - 1], leg.heading == :east) is some((passed, :crossing(_)))
        and passed == id
    }
  }
}

// A route that wasn't found uses nothing.
spec fn is_used(railway: Layout, route: Route?, part: Part) -> Bool {
  route is some(found) and any leg in found.legs { leg_uses(railway, leg, part) }
}

// If these two routes share anything, they're listed.
spec fn is_covered(
  railway: Layout,
  all: [Route?],
  listed: [Conflict],
  first: Int,
  second: Int,
) -> Bool {
  0 <= first < second < all.size and every part: Part {
    if is_used(railway, all[first], part) and is_used(railway, all[second], part) {
      any conflict in listed { conflict.first == first and conflict.second == second }
    }
  }
}

spec fn is_real(railway: Layout, all: [Route?], conflict: Conflict) -> Bool {
  conflict.first < conflict.second < all.size
    and conflict.shared.size > 0
    and every part in conflict.shared {
      is_used(railway, all[conflict.first], part) and is_used(railway, all[conflict.second], part)
    }
}

pub fn find(railway: Layout, all: [Route?]) -> List<Conflict> {
  // Routes that share any track or crossing are listed, and no others are.
  claim every a in 0..all.size {
    every b in a + 1..all.size { is_covered(railway, all, result, a, b) }
  }

  claim every conflict in result { is_real(railway, all, conflict) }

  used = all.map(route => parts_used(railway, route))
  var conflicts = List<Conflict>()
  for first in 0..all.size {
    for second in first + 1..all.size {
      invariant every a in 0..first {
        every b in a + 1..all.size { is_covered(railway, all, conflicts, a, b) }
      }

      invariant every b in first + 1..second { is_covered(railway, all, conflicts, first, b) }
      invariant every conflict in conflicts { is_real(railway, all, conflict) }

      shared = common_parts(used[first], used[second])
      if not shared.is_empty() { conflicts.push(Conflict { first, second, shared }) }
    }
  }

  conflicts
}

fn common_parts(one: Set<Part>, other: Set<Part>) -> List<Part> {
  claim every part: Part { result.has(part) == (one.has(part) and other.has(part)) }

  one.keys().filter(part => other.has(part))
}

fn parts_used(railway: Layout, route: Route?) -> Set<Part> {
  claim every part: Part { result.has(part) == is_used(railway, route, part) }

  var parts = Set<Part>()
  found = route else return parts
  for leg in found.legs {
    for i, track in leg.tracks {
      parts.add(:track(track))
      if i + 1 < leg.tracks.size
          and railway.tracks[track].end(leg.heading) is :junction(id, :crossing(_)) {
        parts.add(:crossing(id))
      }
    }
  }

  parts
}
