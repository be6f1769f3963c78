// Finds the best waiting place by sweeping along a line that has few tracks side by side.
//
// Where lines cross over, the number of places doubles at every switch. But all that the rest of a
// plan needs to know of its western part is one of a few cross-sections, and some measures. So each
// time that a part can or can't be completed, the sweep notes how much its measures could have
// differed, and it never looks again at a part that's within those bounds.
//
// The other files in this folder serve only this search, and are best read in this order:
// - survey.stet lists the nodes that the sweep meets.
// - measures.stet has the numbers that it carries, and the bounds on them.
// - passages.stet takes the passing train's route through one node.
// - placing.stet adds one track to the waiting place.
// - sections.stet puts those two together, to get from each cross-section to the next.
import ../../layout { TrackId }
import ../../standing
import ../encounter { Encounter }
import ./measures { Bound, Ceilings, Floors, Measure, Values, constant }
import ./sections { SectionId, Sections }
import ./survey { Survey }

// Which rules a plan is held to. With all of them, a place may be either too short or too long, so
// the bounds that are learned are narrow. Looser rules are tried first, since they give wider ones.
// In each of those, more room in the place either only helps or only hinders.
type Rules = enough_room | not_too_short | not_too_long | all

// The measures that mustn't end above 0. A plan is blamed on the first that does.
fn Rules.faults(self) -> [Measure] {
  match self {
    :enough_room => enough_room_faults
    :not_too_short => not_too_short_faults
    :not_too_long => not_too_long_faults
    :all => all_faults
  }
}

const costs: List<Measure> = [:reversals, :turnouts, :cannot_reverse]

const excesses: List<Measure> = [
  :cannot_shunt(:with_first),
  :cannot_shunt(:with_last),
  :spare_first,
  :spare_last,
]

const enough_room_faults: List<Measure> = costs + [:too_short]
const not_too_short_faults: List<Measure> = enough_room_faults + [:cannot_shunt(:plain)]
const not_too_long_faults: List<Measure> = costs + excesses
const all_faults: List<Measure> = enough_room_faults + excesses + [:cannot_shunt(:plain)]

fn Rules.looser(self) -> List<Rules> {
  match self {
    :enough_room | :not_too_long => []
    :not_too_short => [:enough_room]
    :all => [:not_too_short, :not_too_long]
  }
}

// A part of a plan can be given up as soon as one of these faults is above 0. Any other may yet be
// put right: `too_short` falls with each track, and `placing.end` takes the last track's room off
// `spare_last` and `cannot_shunt(:with_last)`, since only then is it known which track is the last.
fn never_falls(measure: Measure) -> Bool {
  measure is :reversals
    | :turnouts
    | :cannot_reverse
    | :spare_first
    | :cannot_shunt(:plain | :with_first)
}

// Whether a part of a plan can be completed, and the bounds within which the same is true.
type Outcome = possible(Ceilings) | impossible(Floors)

data Learned { possible: List<Ceilings> = [], impossible: List<Floors> = [] }

type Sweep { sections: Sections, learned: Map<(SectionId, Rules), Learned> = Map() }

// Whether a line is narrow enough to sweep.
pub fn suits(line: Survey) -> Bool { line.width() <= measures.max_lanes }

// Returns the place's tracks from west to east, or none if there's no place that needs fewer
// reversals than a plan that's known already. The passing train has to fit where it starts and
// stops.
pub fn best_place(encounter: Encounter, line: Survey, known_reversals: Int?) -> List<TrackId>? {
  proved require encounter.railway.is_well_formed()
  require suits(line)

  // Checking a train's turns is slow, and few plans have any. Leaving some unchecked loses no
  // place, so if the best one turns out to need no more reversals than were counted, it's truly the
  // best.
  for max_turns in 0..=encounter.railway.tracks.size {
    var sweep = Sweep { sections: Sections(encounter, line, max_turns) }
    var start = measures.blank(max_turns)
    reversals =
      try sweep.allow_least(edit start, :reversals, known_reversals.map(known => known - 1))
    _ = sweep.allow_least(edit start, :turnouts, none) else panic("there's a plan")
    tracks = sweep.first_place(start)

    passing = standing.on(tracks, :east).route_around(encounter.railway, encounter.passing)
      else panic("the sweep found a way past")
    if encounter.reversals_for(tracks) == reversals - passing.reversals() { return tracks }
  }

  panic("a train can't have more turns than tracks")
}

// Most plans cost little, and a tight allowance cuts a search short. So allowances up to this one
// are tried in turn.
const few = 4

// Beyond `few`, an allowance is multiplied by this until there's a plan, and then comes back down.
// Overshooting is cheap, since what's learned to be impossible stays so with a smaller allowance,
// but has to be searched again with a larger one. Any factor above 1 would give the same answer.
const leap = 8

// Finds the least of a cost with which there's a plan, and allows just that much in `start`.
fn Sweep.allow_least(edit self, edit start: Values, cost: Measure, most: Int?) -> Int? {
  first = @sections.first()
  var allowed = min(0, most else 0)
  loop {
    start[cost.index()] = -allowed
    :impossible(floors) = @complete(first, start, :all) else break

    // If this cost isn't to blame, then no allowance would help.
    if allowed == most or not floors.bounds.any(bound => bound.index == cost.index()) {
      return none
    }

    allowed =
      min(if allowed < few { allowed + 1 } else { allowed * leap }, most else Int.max_value())
  }

  // There's a plan, so take one off the allowance for as long as there still is.
  loop {
    start[cost.index()] = 1 - allowed
    if @complete(first, start, :all) is :impossible(_) { break }
    allowed -= 1
  }

  start[cost.index()] = -allowed
  allowed
}

// Of the places that have a plan from these values, the one that `tracks` lists first.
fn Sweep.first_place(edit self, start: [Int]) -> List<TrackId> {
  var tracks = List<TrackId>(), parts: List<(SectionId, Values)> = [(@sections.first(), copy start)]
  for node in copy @sections.line.nodes {
    for takes in node.east.map(track => some(track)) + [none] {
      longer = @carry_on(parts, takes)
      if longer.is_empty() { continue }
      if takes is some(track) { tracks.push(track) }
      parts = longer
      break
    }
  }

  tracks
}

// The ways through the next node that take this track and can be completed. One that's no better
// than another is left out.
fn Sweep.carry_on(
  edit self,
  parts: [(SectionId, Values)],
  takes: TrackId?,
) -> List<(SectionId, Values)> {
  var longer = List<(SectionId, Values)>()
  for (section, values) in parts {
    for transition in @sections.transitions_from(section) {
      if transition.takes != takes { continue }
      after = measures.apply(transition.changes, values)
      if longer.any(((to, other)) => to == transition.to and is_no_worse(other, after)) { continue }
      if @complete(transition.to, after, :all) is :impossible(_) { continue }
      longer.retain(((to, other)) => to != transition.to or not is_no_worse(after, other))
      longer.push((transition.to, after))
    }
  }

  longer
}

fn is_no_worse(values: [Int], others: [Int]) -> Bool {
  for i, value in values {
    if value > others[i] { return false }
  }

  true
}

// Tries to complete a plan from this section eastward.
fn Sweep.complete(edit self, section: SectionId, values: [Int], rules: Rules) -> Outcome {
  is_complete = @sections.is_complete(section)
  for fault in rules.faults() {
    if values[fault.index()] > 0 and (is_complete or never_falls(fault)) {
      return :impossible(Floors { bounds: [Bound { index: fault.index(), amount: 1 }] })
    }
  }

  if is_complete {
    return :possible(Ceilings {
      bounds: rules.faults().map(fault => Bound { index: fault.index(), amount: 0 }),
    })
  }

  key = (section, rules)
  if @learned.get(key)?.possible.last_where(each => each.admit(values)) is some(known) {
    return :possible(known)
  }

  for looser in rules.looser() {
    if @complete(section, values, looser) is :impossible(floors) { return :impossible(floors) }
  }

  if @learned.get(key)?.impossible.last_where(each => each.admit(values)) is some(known) {
    return :impossible(known)
  }

  var floors = Floors {}
  for transition in @sections.transitions_from(section) {
    match @complete(transition.to, measures.apply(transition.changes, values), rules) {
      :impossible(after) => floors.lead_to(after, transition.changes, values)
      :possible(after) => {
        ceilings = after.before(transition.changes, values)
        @learned.get_or_insert(key, Learned {}).possible.push(ceilings)
        return :possible(ceilings)
      }
    }
  }

  edit known = @learned.get_or_insert(key, Learned {}).impossible
  known.retain(other => not floors.cover(other))
  known.push(floors)
  :impossible(floors)
}
