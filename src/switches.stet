// Works out how the switches are set for a leg of a route, and which settings a crew is given.
import ./joins { Heading }
import ./layout { JunctionId, Layout, Setting, TrackId }
import ./routes { Leg }

pub type Settings = List<(JunctionId, Setting)>

// If this end of a track is a switch's branch, the switch is set for it.
spec fn is_set_for(
  railway: Layout,
  settings: [(JunctionId, Setting)],
  id: TrackId,
  is_east_end: Bool,
) -> Bool {
  some((switch, :branch(setting))) = railway.meeting(id, is_east_end) else return true
  settings.has((switch, setting))
}

// With the switches set like this, a train can roll from one track into the other.
spec fn is_open(
  railway: Layout,
  settings: [(JunctionId, Setting)],
  from: TrackId,
  to: TrackId,
  heading: Heading,
) -> Bool {
  railway.stays_on_rails(from, to, heading)
    and is_set_for(railway, settings, from, heading == :east)
    and is_set_for(railway, settings, to, heading == :west)
}

// The switch lies between two of the leg's tracks.
spec fn is_passed(railway: Layout, leg: Leg, switch: JunctionId) -> Bool {
  any i in 1..leg.tracks.size {
    railway.meeting(leg.tracks[i - 1], leg.heading == :east) is some((reached, _))
      and reached == switch
  }
}

// Returns the switches in the order that the train meets them.
pub fn settings_for(railway: Layout, leg: Leg) -> Settings {
  proved require railway.is_well_formed() and railway.follows_rails(leg.tracks, leg.heading)

  // From each of the leg's tracks, the train can roll into the next, and into no other.
  claim every i in 1..leg.tracks.size {
    every next: TrackId {
      is_open(railway, result, leg.tracks[i - 1], next, leg.heading) == (next == leg.tracks[i])
    }
  }

  // No switch is named twice.
  claim every i in 0..result.size {
    every j in 0..i { result[i].0 != result[j].0 }
  }

  // No switch is set but those that the train runs through, since another train may be on it.
  claim every (switch, _) in result { is_passed(railway, leg, switch) }

  var settings = Settings()
  for i in 1..leg.tracks.size {
    invariant every k in 1..i {
      is_open(railway, settings, leg.tracks[k - 1], leg.tracks[k], leg.heading)
    }

    invariant every a in 0..settings.size {
      every b in 0..a { settings[a].0 != settings[b].0 }
    }

    invariant every (switch, _) in settings {
      railway.meeting(leg.tracks[i - 1], leg.heading == :west) is some((passed, _))
        and if leg.heading == :east { switch <= passed } else { switch >= passed }
    }

    setting = railway.switch_between(leg.tracks[i - 1], leg.tracks[i], leg.heading) else continue
    settings.push(setting)
  }

  settings
}

// The crew that works one route or one plan, and the last setting that it was given for each
// switch.
pub type Crew { is_brief: Bool, last_told: Map<JunctionId, Setting> }

pub fn Crew.new(is_brief: Bool) -> Crew {
  claim every switch: JunctionId { result.position(switch) == :straight }

  Crew { is_brief, last_told: Map() }
}

// A switch lies straight at first, and then stays as it was last set. One with no straight branch
// is only ever set left or right, so it doesn't matter how that begins.
fn Crew.position(self, switch: JunctionId) -> Setting { @last_told.get(switch) else :straight }

// Returns those of a leg's settings that are to be printed. Call it for each leg in turn.
pub fn Crew.tell(edit self, settings: [(JunctionId, Setting)]) -> Settings {
  proved require every i in 0..settings.size {
    every j in 0..i { settings[i].0 != settings[j].0 }
  }

  // Just the needless straights are left out, and the rest keep their order.
  claim result == settings.filter(((switch, setting)) => {
    not @is_brief or setting != :straight or (old self).position(switch) != :straight
  })

  // No left or right is ever left out.
  claim every (switch, setting) in settings {
    if setting is :left | :right { result.has((switch, setting)) }
  }

  // No train goes astray: each switch lies as the leg needs, and only moves if the crew is told.
  claim every (switch, setting) in settings { @position(switch) == setting }
  claim every switch: JunctionId {
    @position(switch) == (old self).position(switch) or result.has((switch, @position(switch)))
  }

  listed = settings.filter(((switch, setting)) => {
    is_needless = setting == :straight and @position(switch) == :straight
    not (@is_brief and is_needless)
  })

  for done, (switch, setting) in listed {
    invariant every (each, needed) in settings {
      @position(each) == needed or listed[done..].has((each, needed))
    }

    @last_told[switch] = setting
  }

  listed
}

// Returns the switches that have to be set straight again once the crew is done, in number order.
pub fn Crew.left_thrown(self, railway: Layout) -> List<JunctionId> {
  claim result.is_sorted()

  // Each switch that has a straight branch is listed, unless it lies straight already.
  claim every id: TrackId {
    every is_east_end: Bool {
      if railway.meeting(id, is_east_end) is some((switch, :branch(:straight))) {
        result.has(switch) == (@position(switch) != :straight)
      }
    }
  }

  var thrown = List<JunctionId>()
  for track in railway.tracks {
    invariant every switch in thrown { @position(switch) != :straight }

    if track.west is :junction(switch, :branch(:straight)) and @position(switch) != :straight {
      thrown.push(switch)
    }

    if track.east is :junction(switch, :branch(:straight)) and @position(switch) != :straight {
      thrown.push(switch)
    }
  }

  thrown.sorted()
}
