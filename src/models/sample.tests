// A random yard, as it was drawn and as it was read. The models in this folder know only what was
// drawn, and call a stretch of drawn track a piece. The tests that use them are in random_yards/.
import random
import ../joins { Heading }
import ../layout { Layout, TrackId }
import ../routes { Route }
import ../tracing
import ../yards { Link, Style, Yard }

// `ids` has the track for each piece.
pub data Sample { yard: Yard, railway: Layout, ids: List<TrackId> }

pub fn draw(edit rng: random.Rng, open_chance: F64 = 0.9) -> Sample {
  yard = yards.draw(edit rng, each(Style.all), open_chance)
  railway = tracing.read(yard.drawing.text())
  ids = yard.pieces.map(piece => {
    at = railway.tracks.find_where(track => track.cells == piece.cells)
      else panic("a piece was lost")
    TrackId.at(railway.tracks, at)
  })

  Sample { yard, railway, ids }
}

// The pieces that a train can run into from this one.
pub fn Sample.next(self, piece: Int, heading: Heading) -> List<Int> {
  if heading == :east {
    @yard.links.filter(link => link.west == piece).map(link => link.east)
  } else {
    @yard.links.filter(link => link.east == piece).map(link => link.west)
  }
}

pub fn Sample.link(self, from: Int, to: Int, heading: Heading) -> Link {
  ends = if heading == :east { (from, to) } else { (to, from) }
  @yard.links.first_where(link => (link.west, link.east) == ends)
    else panic("the run leaves the rails")
}

pub fn Sample.room(self, pieces: [Int]) -> Int { pieces.sum(piece => @yard.pieces[piece].room) }

pub fn Sample.name(self, piece: Int) -> Text { @railway.tracks[@ids[piece]].name }

pub fn Sample.road(self, pieces: [Int]) -> Text { pieces.map(piece => @name(piece)).join(" + ") }

// Switches and crossings are numbered from west to east.
pub fn Sample.number(self, link: Link) -> Int {
  Set.of(@yard.links.map(each => each.at)).count(at => at <= link.at)
}

pub fn Sample.pieces_of(self, tracks: [TrackId]) -> List<Int> {
  tracks.map(track => @ids.find(track) else panic("every track was drawn"))
}

pub fn Sample.turnouts(self, run: [Int], heading: Heading) -> Int {
  var count = 0
  for i in 1..run.size {
    if @link(run[i - 1], run[i], heading).setting is some("left" | "right") { count += 1 }
  }

  count
}

// Names the pieces and crossings of a run, which has to follow what was drawn.
pub fn Sample.footprint(self, pieces: [Int], heading: Heading) -> List<Text> {
  var parts = pieces.map(piece => @name(piece))
  for i in 1..pieces.size {
    link = @link(pieces[i - 1], pieces[i], heading)
    if link.setting is none { parts.push("crossing {@number(link)}") }
  }

  parts
}

// A route that wasn't found uses nothing.
pub fn Sample.route_footprint(self, route: Route?) -> Set<Text> {
  found = route else return Set()
  Set.of(found.legs.flat_map(leg => @footprint(@pieces_of(leg.tracks), leg.heading)))
}

// A place has a side if it's an open end.
pub data Spot { name: Text, piece: Int, side: Heading? }

pub fn Sample.spots(self) -> List<Spot> {
  var spots = List<Spot>()
  for piece, id in @ids {
    spots.push(Spot { name: @railway.tracks[id].name, piece, side: none })
  }

  for end in @yard.open_ends {
    spots.push(Spot { name: end.name, piece: end.piece, side: end.side })
  }

  spots
}

pub fn Sample.fits(self, spot: Spot, length: Int) -> Bool {
  spot.side is not none or @room([spot.piece]) >= length
}

// A trip for a train of this length.
pub data Request { from: Spot, to: Spot, length: Int }
