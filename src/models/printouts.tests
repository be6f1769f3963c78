// Reads a report as a crew would, and moves trains over the drawing as it says.
import ../helpers
import ../joins { Heading }
import ./driving { Position }
import ./sample { Sample, Spot }

// A line of a report. A setting is a switch's number and a word, as in "4 left".
pub type Line = set(List<Text>) | afterward(List<Text>) | run(Heading, names: List<Text>) | other

pub fn read_line(line: Str) -> Line {
  if line.strip_prefix("  set ") is some(listed) { return :set(split_list(listed)) }
  if line.strip_prefix("  afterward set ") is some(listed) { return :afterward(split_list(listed)) }
  rest = line.strip_prefix("  run ") else return :other
  (word, some(listed)) = rest.cut_text(": ") else panic("a run has a heading")
  :run(Heading.from_name(word) else panic("a run has a heading"), split_list(listed))
}

fn split_list(text: Str) -> List<Text> { text.split_text(", ").map(item => "{item}") }

// Drives a train by a report's directions, and returns the legs that it ran. It begins on `start`,
// from its tail to its front, and can't begin by heading toward `entered_by`.
pub fn follow(
  drawn: Sample,
  lines: [Str],
  start: [Int],
  entered_by: Heading?,
  length: Int,
) -> List<Position> {
  var standing = copy start, barred = entered_by, settings = List<Text>(), legs = List<Position>()
  for line in lines {
    match read_line(line) {
      :set(listed) => settings = listed
      :run(heading, names) => {
        (run, used) = roll(drawn, standing[0], heading, settings, names.size)
        expect run.map(piece => drawn.name(piece)) == names and used == settings

        // So no switch was moved under the train.
        expect run.first_items(standing.size) == standing and heading != barred
        (standing, barred, settings) = (run, some(heading), [])
        legs.push(Position { pieces: run, heading })
      }
      else => {
        stand = standing.last_items(line.count(" + ") + 1)
        expect line == "  reverse on {drawn.road(stand)} ({drawn.room(stand)} m)"
          and drawn.room(stand) >= length
        standing = stand.reversed()
      }
    }
  }

  legs
}

// Lets a train roll over up to `limit` pieces. It stops short at a line's end, or at a switch that
// isn't set for it. Returns the pieces that it ran on, and the settings that it used.
fn roll(
  drawn: Sample,
  from: Int,
  heading: Heading,
  settings: [Text],
  limit: Int,
) -> (List<Int>, List<Text>) {
  var run: List<Int> = [from], used = List<Text>()
  while run.size < limit {
    front = run[run.size - 1]
    open = drawn.next(front, heading).filter(next => {
      setting_for(drawn, front, next, heading).map(needed => settings.has(needed)) else true
    })

    [next] = open else break
    run.push(next)
    if setting_for(drawn, front, next, heading) is some(setting) { used.push(setting) }
  }

  (run, used)
}

// Words it as the report does.
fn setting_for(drawn: Sample, from: Int, to: Int, heading: Heading) -> Text? {
  link = drawn.link(from, to, heading)
  "{drawn.number(link)} {try link.setting}"
}

pub fn ends_at(legs: [Position], to: Spot) -> Bool {
  last = legs[legs.size - 1]
  last.pieces.last() == to.piece and (to.side is none or to.side == last.heading)
}

// Throws just the switches that a report lists, and expects each run to find its way set.
pub fn work_switches(drawn: Sample, report: Str) {
  var thrown = Map<Text, Text>()
  for line in report.lines() {
    match read_line(line) {
      :set(listed) | :afterward(listed) => for setting in listed {
        (switch, some(way)) = setting.cut(' ') else panic("a setting has two words")
        thrown[switch] = way
      }
      :run(heading, names) => {
        run = drawn.pieces_of(helpers.ids(drawn.railway, names.join(" ")))
        for i in 1..run.size {
          link = drawn.link(run[i - 1], run[i], heading)
          needed = link.setting else continue
          expect (thrown.get("{drawn.number(link)}") else "straight") == needed
        }
      }
      :other => {}
    }
  }
}

// Two routes or steps, numbered from 1, and the sorted names of what they share.
pub data Overlap { first: Int, second: Int, shared: List<Text> }

pub fn overlaps(footprints: [Set<Text>]) -> List<Overlap> {
  var found = List<Overlap>()
  for i in 0..footprints.size {
    for j in i + 1..footprints.size {
      shared = footprints[i].intersection(footprints[j]).keys().sorted()
      if shared.size > 0 { found.push(Overlap { first: i + 1, second: j + 1, shared }) }
    }
  }

  found
}

// `things` is what conflicts: "routes" or "steps".
pub fn listed_conflicts(report: Str, things: Str) -> List<Overlap> {
  report.lines().filter_map(line => {
    (pair, some(shared)) =
      (try line.strip_prefix("  {things} ")).cut_text(" share ") else return none
    (first, some(second)) = pair.cut_text(" and ") else panic("a conflict has two sides")
    Overlap {
      first: first.to_int() else panic("it's a number"),
      second: second.to_int() else panic("it's a number"),
      shared: split_list(shared).sorted(),
    }
  })
}
