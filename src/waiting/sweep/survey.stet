// Lists what a sweep meets as it goes along the line from west to east.
import ../../layout { JunctionId, Layout, TrackId }

// A switch, a crossing or the end of a line, and the tracks on each side of it.
pub data Node { west: List<TrackId>, east: List<TrackId> }

// The nodes' eastern tracks come in the order that `tracks` lists them. Two tracks only have the
// same lane if the sweep has left one by the time that it comes to the other.
pub data Survey { nodes: List<Node> = [], lanes: Map<TrackId, Int> = Map() }

pub fn of(railway: Layout) -> Survey {
  var nodes = List<Node>(), seen = Set<JunctionId>()
  for id: TrackId, track in railway.tracks {
    if track.west is not :junction(_, _) { nodes.push(Node { west: [], east: [id] }) }
    if track.west is :junction(at, _) and not seen.has(at) {
      seen.add(at)
      junction = railway.junctions[at]
      nodes.push(Node { west: junction.west, east: junction.east.sorted() })
    }

    // Nothing happens along a track, so a siding is left as soon as it's reached.
    if track.east is not :junction(_, _) { nodes.push(Node { west: [id], east: [] }) }
  }

  Survey { lanes: assign_lanes(nodes), nodes }
}

fn assign_lanes(nodes: [Node]) -> Map<TrackId, Int> {
  var lanes = Map<TrackId, Int>(), free = List<Int>(), count = 0
  for node in nodes {
    for track in node.west { free.push(lanes[track]) }
    for track in node.east {
      lane = free.pop() else count
      lanes[track] = lane
      count = max(count, lane + 1)
    }
  }

  lanes
}

// The most tracks that lie side by side.
pub fn Survey.width(self) -> Int { Set.of(@lanes.values()).size }
