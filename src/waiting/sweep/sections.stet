// The cross-sections that a plan may have between one node and the next, and what can follow each.
import ../../layout { TrackId }
import ../encounter { Encounter }
import ./measures { Change, Measure }
import ./passages { Opening }
import ./placing { Placing, Stage }
import ./survey { Node, Survey }

// All but its measures that the rest of a plan needs to know of the part that's west of a node.
// `route` has the tracks on which the passing train's route comes further east.
data Section { node: Size, route: List<TrackId>, stage: Stage }

internal type SectionId = index of Sections.found

// A way through a node. `takes` is the track that it adds to the waiting place, if any.
internal data Transition { to: SectionId, takes: TrackId?, changes: List<Change> }

// Sections are numbered as they're found, and their transitions are worked out when they're asked
// for.
internal type Sections {
  encounter: Encounter,
  internal readonly line: Survey,
  internal readonly max_turns: Size,
  found: List<Section> = [],
  ids: Map<Section, SectionId> = Map(),
  transitions: Map<SectionId, Frozen<List<Transition>>> = Map(),
}

internal fn Sections.new(encounter: Encounter, line: Survey, max_turns: Size) -> Sections {
  Sections { encounter, line, max_turns }
}

internal fn Sections.first(edit self) -> SectionId {
  @id_of(Section { node: 0, route: [], stage: :unplaced })
}

fn Sections.id_of(edit self, section: Section) -> SectionId {
  if @ids.get(section) is some(id) { return id }

  @found.push(section)
  id = SectionId.at(@found, @found.size - 1)
  @ids[section] = id
  id
}

// Whether it's past the last node, and has a waiting place.
internal fn Sections.is_complete(self, id: SectionId) -> Bool {
  @found[id].node == @line.nodes.size and @found[id].stage == :placed
}

internal fn Sections.transitions_from(edit self, id: SectionId) -> Frozen<List<Transition>> {
  if @transitions.get(id) is some(known) { return known }

  var transitions = List<Transition>()
  for (section, takes, changes) in take @following(@found[id]) {
    transitions.push(Transition { to: @id_of(section), takes, changes })
  }

  @transitions[id] = Frozen.of(transitions)
  @transitions[id]
}

fn Sections.following(self, section: Section) -> List<(Section, TrackId?, List<Change>)> {
  node = @line.nodes.get(section.node) else return []
  came = node.west.filter(track => section.route.has(track))
  elsewhere = section.route.filter(track => not came.has(track))
  held: TrackId? = if section.stage is :placing(latest, _) and node.west.has(latest) {
    latest
  } else {
    none
  }

  var found = List<(Section, TrackId?, List<Change>)>()
  for (takes, placings) in @placings(node, section.stage) {
    if @encounter.at is some(at) and node.east.has(at) and takes != at { continue }

    opening = Opening(@encounter.railway, node, held, takes)
    for passage in opening.passages(@encounter.railway, @line, @encounter.passing, came) {
      for each in placings {
        next = Section {
          node: section.node + 1,
          route: elsewhere + passage.onward,
          stage: each.stage,
        }

        reversals = Measure.reversals.gains(passage.reversals + each.reversals)
        found.push((next, takes, passage.changes + each.changes + [reversals]))
      }
    }
  }

  found
}

// Each track that the waiting place may take at a node, or none, with the ways of doing that.
fn Sections.placings(self, node: Node, stage: Stage) -> List<(TrackId?, List<Placing>)> {
  trip = @encounter.passing
  free = node.east.filter(track => track != trip.from.track_id() and track != trip.to.track_id())
  match stage {
    :unplaced => free.map(track => (some(track), placing.begin(@encounter, track)))
      + [(none, [Placing { stage }])]
    :placing(latest, so_far) if node.west.has(latest) => {
      onward = free.filter(track => @encounter.railway.leads_to(latest, track, :east))
      onward.map(
        track => (some(track), placing.extend(@encounter, latest, so_far, track, @max_turns))
      ) + [(none, placing.end(@encounter, latest))]
    }
    else => [(none, [Placing { stage }])]
  }
}
