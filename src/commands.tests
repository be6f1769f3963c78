// Compares the program with slow models on random yards. The models know only what was drawn.
import random
import ./joins { Heading }
import ./layout { TrackId }
import ./sketch { Cell }
import ./tracing
import ./yards { Yard }

// A yard as it was drawn and as it was read. `ids` has the track for each piece.
data Sample { yard: Yard, railway: Layout, ids: List<TrackId> }

fn sample(edit rng: random.Rng) -> Sample {
  yard = yards.draw(edit rng)
  railway = tracing.read(yard.text())
  ids = yard.pieces.map(piece => {
    cell = Cell { column: piece.column, row: piece.row }
    at = railway.tracks.find_where(track => track.cells.has(cell)) else panic("a piece was lost")
    TrackId.at(railway.tracks, at)
  })

  Sample { yard, railway, ids }
}

// The pieces that a train can run into from this one.
fn Sample.next(self, piece: Int, heading: Heading) -> List<Int> {
  if heading == :east {
    @yard.links.filter(link => link.west == piece).map(link => link.east)
  } else {
    @yard.links.filter(link => link.east == piece).map(link => link.west)
  }
}

test "the tracks that are recovered are the ones that were drawn" (seed: u32) {
  var rng = random.new(seed)
  drawn = sample(edit rng)
  expect drawn.ids.size == drawn.railway.tracks.size == Set.of(drawn.ids).size
  for piece, id in drawn.ids {
    expect drawn.railway.tracks[id].room() == drawn.yard.pieces[piece].room
    for heading in Heading.all {
      expect drawn.railway.onward(id, heading).sorted()
        == drawn.next(piece, heading).map(next => drawn.ids[next]).sorted()
    }
  }
}
