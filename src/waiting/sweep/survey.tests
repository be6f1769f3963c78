import random
import ../../tracing
import ../../yards { Style }

test "tracks are reached in order and left once, and no two have a lane at the same time" (
  seed: u32,
) {
  var rng = random.new(seed), open = List<TrackId>(), reached = 0, most = 0
  railway = tracing.read(yards.draw(edit rng, each(Style.all)).drawing.text())
  line = of(railway)
  for node in line.nodes {
    expect node.west.all(track => open.has(track))
    open.retain(track => not node.west.has(track))
    for track in node.east {
      expect Int(track) == reached and open.all(other => line.lanes[other] != line.lanes[track])
      open.push(track)
      reached += 1
    }

    most = max(most, open.size)
  }

  expect open.is_empty() and reached == railway.tracks.size and line.width() == most
  expect line.lanes.values().all(lane => 0 <= lane < most)
}
