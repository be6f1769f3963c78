// Compares the tracks that are read from a random yard with those that were drawn.
import random
import ../commands
import ../joins { Heading }
import ../models/sample

test "the tracks that are recovered are the ones that were drawn" (seed: u32) {
  var rng = random.new(seed)
  drawn = sample.draw(edit rng)
  expect drawn.ids.size == drawn.railway.tracks.size == Set.of(drawn.ids).size
  for piece, id in drawn.ids {
    expect drawn.railway.tracks[id].room() == drawn.yard.pieces[piece].room
    for heading in Heading.all {
      expect drawn.railway.onward(id, heading).sorted()
        == drawn.next(piece, heading).map(next => drawn.ids[next]).sorted()
    }
  }
}

test "tracks lists each switch's place, toe and branches as they were drawn" (seed: u32) {
  var rng = random.new(seed)
  drawn = sample.draw(edit rng)
  rows = commands.tracks("", drawn.railway).text.lines().map(line => line.words().list().join(" "))
  for _, links in drawn.yard.links.group_by(link => link.at) {
    if links[0].setting is none { continue }
    is_eastward = links[0].west == links[1].west
    (splits, toe) = if is_eastward {
      ("eastward", links[0].west)
    } else {
      ("westward", links[0].east)
    }

    branches = links.map(link => {
      "{link.setting else ""} to {drawn.name(if is_eastward { link.east } else { link.west })}"
    })

    at = links[0].at
    start = "{drawn.number(links[0])} {at.row + 1}:{at.column + 1} {splits} {drawn.name(toe)}"
    expect [branches, branches.reversed()].any(listed => rows.has("{start} {listed.join(", ")}"))
  }
}
