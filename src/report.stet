// Words the program's findings.
import unicode
import ./conflicts { Conflict }
import ./joins { Heading }
import ./layout { End, JunctionId, Layout, TrackId }
import ./loops { Loop, Trains }
import ./picture
import ./plans { Plan, Train, Trips }
import ./routes { Place, Route, Trip }
import ./sketch { Metres }
import ./switches { Crew }

// How routes and the steps of a plan are shown. It never changes which are chosen.
pub data Presentation {
  draw_on: Str? = none,    // Each is drawn on this sketch, if there is one.
  is_brief: Bool = false,  // Needless straight settings are left out.
}

// Lists the tracks, and then any switches and crossings.
pub fn inventory(railway: Layout) -> Text {
  var tracks = List<List<Text>>(), switches = List<List<Text>>(), crossings = List<List<Text>>()
  for track in railway.tracks {
    usable = track.usable.map(metres => "{metres} m") else "-"
    tracks.push([track.name, usable, end_text(track.west), end_text(track.east)])
  }

  for id: JunctionId, junction in railway.junctions {
    place: List<Text> = ["{layout.number(id)}", "{junction.at.row + 1}:{junction.at.column + 1}"]
    if junction.west.size == junction.east.size {
      crossings.push(place + crossing_columns(railway, id))
    } else {
      switches.push(place + switch_columns(railway, id))
    }
  }

  section(["Track", "Usable", "West end", "East end"], tracks, [:left, :right])
    + section(["Switch", "At", "Splits", "Toe", "Branches"], switches, [])
    + section(["Crossing", "At", "One way", "The other"], crossings, [])
}

fn section(take titles: List<Text>, rows: [List<Text>], alignments: [unicode.Align]) -> Text {
  if rows.is_empty() { return "" }
  var all: List<List<Text>> = [titles]
  all.extend(rows)
  "\n" + unicode.format_table(all, alignments)
}

fn end_text(end: End) -> Text {
  match end {
    :buffer => "buffer stop"
    :open(name) => "{name} (open)"
    :junction(id, :crossing(_)) => "crossing {layout.number(id)}"
    :junction(id, _) => "switch {layout.number(id)}"
  }
}

fn switch_columns(railway: Layout, id: JunctionId) -> List<Text> {
  junction = railway.junctions[id]
  splits: Heading = if junction.east.size == 2 { :east } else { :west }
  toe = junction.toward(splits.opposite())[0]
  branches = junction.toward(splits).map(branch => {
    track = railway.tracks[branch]
    :junction(_, :branch(setting)) = track.end(splits.opposite()) else panic("this is a branch")
    "{setting.name} to {track.name}"
  })

  ["{splits.name}ward", railway.tracks[toe].name, branches.join(", ")]
}

fn crossing_columns(railway: Layout, id: JunctionId) -> List<Text> {
  railway.junctions[id].west.map(from => {
    "{railway.tracks[from].name} to {railway.names(railway.onward(from, :east)).join("")}"
  })
}

// Words a route, for a crew of its own. `is_one_of_several` counts requests that have no route too.
pub fn found_route(
  railway: Layout,
  number: Int,
  trip: Trip,
  route: Route,
  presentation: Presentation,
  is_one_of_several: Bool,
) -> Text {
  proved require railway.is_well_formed() and route.keeps_rules(railway, trip)

  var crew = Crew(presentation.is_brief)
  var text = route_title(railway, number, trip) + directions(railway, route, edit crew)

  // A brief route relies on finding the switches straight, and any of them may be worked next.
  if presentation.is_brief and is_one_of_several { text += afterward(railway, crew) }
  text + drawing(railway, route, presentation)
}

fn route_title(railway: Layout, number: Int, trip: Trip) -> Text {
  "Route {number}: {place_name(railway, trip.from)} to {place_name(railway, trip.to)}, {trip.train} m train\n"
}

fn place_name(railway: Layout, place: Place) -> Text {
  match place {
    :track(id) => railway.tracks[id].name
    :open_end(id, side) => {
      :open(name) = railway.tracks[id].end(side) else panic("this end is open")
      name
    }
  }
}

// Lists each leg's switch settings and tracks, and the reversals between them.
fn directions(railway: Layout, route: Route, edit crew: Crew) -> Text {
  proved require railway.is_well_formed()
  proved require every leg in route.legs { railway.follows_rails(leg.tracks, leg.heading) }

  var text = ""
  for leg in route.legs {
    settings = crew.tell(switches.settings_for(railway, leg))
      .map(((id, setting)) => "{layout.number(id)} {setting.name}")
    if not settings.is_empty() { text.add("  set {settings.join(", ")}\n") }
    text.add("  run {leg.heading.name}: {railway.names(leg.tracks).join(", ")}\n")
    if leg.standing > 0 { text.add("  reverse on {road_text(railway, leg.stand())}\n") }
  }

  text
}

// Has the crew put back the switches that its route left thrown.
fn afterward(railway: Layout, crew: Crew) -> Text {
  settings = crew.left_thrown(railway).map(id => "{layout.number(id)} straight")
  if settings.is_empty() { "" } else { "  afterward set {settings.join(", ")}\n" }
}

fn drawing(railway: Layout, route: Route, presentation: Presentation) -> Text {
  presentation.draw_on.map(text => "\n" + picture.of_route(text, railway, route)) else ""
}

fn road_text(railway: Layout, tracks: [TrackId]) -> Text {
  "{railway.names(tracks).join(" + ")} ({railway.room(tracks)} m)"
}

// Says why there's no route, given the longest train that has one.
pub fn no_route(railway: Layout, number: Int, trip: Trip, longest: Metres?) -> Text {
  var text = route_title(railway, number, trip) + "  no route\n"
  for place in [trip.from, trip.to] {
    if place is :track(id) and not place.holds(railway, trip.train) {
      track = railway.tracks[id]
      room = track.usable.map(metres => "only holds {metres} m") else "has no usable length"
      text.add("  {track.name} {room}\n")
    }
  }

  text
    + if longest is some(metres) {
      "  the longest train that can make this trip is {metres} m\n"
    } else {
      "  no train can make this trip\n"
    }
}

// Words each step of a plan. One crew works them all, so each step finds the switches as the one
// before left them.
pub fn steps(railway: Layout, trips: Trips, plan: Plan, presentation: Presentation) -> List<Text> {
  proved require railway.is_well_formed() and plan.keeps_rules(railway, trips)

  captions = step_captions(railway, trips, plan)
  var crew = Crew(presentation.is_brief), blocks = List<Text>()
  for i, route in plan.routes() {
    Caption { train, from, to } = captions[i]
    var text = "Step {i + 1}: train {train + 1} ({trips[train].train} m), {from} to {to}\n"
    text += directions(railway, route, edit crew)
    if i == 0 and plan.wait is some(wait) {
      text += "  wait on {road_text(railway, wait.stand.tracks)}\n"
    }

    blocks.push(text + drawing(railway, route, presentation))
  }

  blocks
}

// Which train makes a step, and the names of the places that it runs between.
data Caption { train: Train, from: Text, to: Text }

fn step_captions(railway: Layout, trips: Trips, plan: Plan) -> List<Caption> {
  first = whole_trip(railway, trips, plan.first)
  second = whole_trip(railway, trips, 1 - plan.first)
  wait = plan.wait else return [first, second]
  place = railway.names(wait.stand.tracks).join(" + ")
  [Caption { ..first, to: place }, second, Caption { ..first, from: place }]
}

fn whole_trip(railway: Layout, trips: Trips, train: Train) -> Caption {
  trip = trips[train]
  Caption { train, from: place_name(railway, trip.from), to: place_name(railway, trip.to) }
}

pub fn no_plan(railway: Layout, at: TrackId?) -> Text {
  wait = at.map(id => "a wait on {railway.tracks[id].name}") else "at most one wait"
  "There is no plan with {wait}.\n"
}

// `things` is what conflicts: "routes" or "steps".
pub fn conflict_list(railway: Layout, things: Str, found: [Conflict]) -> Text {
  if found.is_empty() { return "No {things} conflict.\n" }

  var text = "Conflicts\n"
  for conflict in found {
    shared = conflict.shared.map(part => match part {
      :track(id) => railway.tracks[id].name
      :crossing(id) => "crossing {layout.number(id)}"
    })

    text.add(
      "  {things} {conflict.first + 1} and {conflict.second + 1} share {shared.join(", ")}\n"
    )
  }

  text
}

pub fn loop_list(railway: Layout, trains: Trains, found: [Loop]) -> Text {
  if found.is_empty() { return "There are no loops.\n" }

  var text = ""
  for each in found {
    text.add("Between switches {layout.number(each.west)} and {layout.number(each.east)}\n")
    text.add("  long road: {road_text(railway, each.long_road)}\n")
    text.add("  short road: {road_text(railway, each.short_road)}\n")
    for line in findings(trains, each) { text.add("  {line}\n") }
    text.add("\n")
  }

  usable = found.count(each => each.can_pass())
  text
    + "Trains of {trains.longer} m and {trains.shorter} m can pass at {usable.with_commas()} of {found.size.with_noun("loop", "loops")}.\n"
}

// If neither train fits in the loop, what lies beyond it doesn't matter.
fn findings(trains: Trains, found: Loop) -> List<Text> {
  if found.can_pass() or found.verdict == :too_short { return [advice(trains, found.verdict)] }

  found.dead_ends.map(end => {
    switch = layout.number(found.switch(end.side))
    "dead end: the {trains.longer} m train has only {end.room} m beyond switch {switch}, and no open end"
  })
}

fn advice(trains: Trains, verdict: loops.Verdict) -> Text {
  match verdict {
    :too_short => "too short: neither train can wait here"
    :shorter_waits => "can pass only if the {trains.shorter} m train waits on the long road, and the other doesn't stop"
    :either_waits =>
      "can pass: the first to arrive waits on the long road, and the other doesn't stop"
    :both_wait => "can pass: both can wait, with the {trains.longer} m train on the long road"
  }
}
