// Compares loops and their advice with the model, on random yards.
import random
import ../commands
import ../helpers
import ../joins { Heading }
import ../loops { Trains }
import ../models/roads { score }
import ../models/sample { Sample }
import ../sketch { Metres }

test "loops agree with a model that tries every two roads" (seed: u32) {
  var rng = random.new(seed)
  drawn = sample.draw(edit rng)
  expected = roads.all_loops(drawn)
  railway = drawn.railway
  for longer in 1..=20 {
    shorter = rng.between(1, longer)
    found = loops.find(railway, Trains { longer, shorter })
    expect found.size == expected.size
    for each in found {
      toes = drawn.pieces_of([
        railway.junctions[each.west].west[0],
        railway.junctions[each.east].east[0],
      ])
      scores = expected[(toes[0], toes[1])].map(rooms => score(rooms, longer, shorter))
      expect scores.max() == Int(each.verdict)
    }
  }
}

// Reads a road as the report words it, and expects the room that it gives to be what was drawn.
fn Sample.read_road(self, line: Str, title: Str) -> List<Int> {
  road = line.strip_prefix("  {title} road: ") else panic("the road has no title")
  (names, room) = road.cut_text(" (")
  pieces = @pieces_of(helpers.ids(@railway, names.replace(" + ", " ")))
  expect room == "{@room(pieces)} m)"
  pieces
}

test "each loop that's printed is on the drawing, and its advice suits its roads" (seed: u32) {
  var rng = random.new(seed), passable = 0
  drawn = sample.draw(edit rng, each(0.3, 0.9))
  (one, other) = (rng.between(1, 8), rng.between(1, 8))
  (longer, shorter) = (max(one, other), min(one, other))
  answer = commands.find_loops(drawn.railway, [one, other])
  for block in answer.text.split_text("\n\n") {
    [title, long_line, short_line, ..] = block.lines() else continue
    (long, short) = (drawn.read_road(long_line, "long"), drawn.read_road(short_line, "short"))
    expect drawn.room(long) >= drawn.room(short)
    expect not Set.of(drawn.footprint(long, :east)).has_any(Set.of(drawn.footprint(short, :east)))
    for road in [long, short] {
      west = drawn.yard.links.first_where(link => link.east == road.first()) else panic("no switch")
      east = drawn.yard.links.first_where(link => link.west == road.last()) else panic("no switch")
      expect title == "Between switches {drawn.number(west)} and {drawn.number(east)}"
    }

    findings = copy block.lines()[3..]
    dead_ends =
      [Heading.west, Heading.east].filter_map(side => roads.dead_end(drawn, long, side, longer))
    if drawn.room(long) >= shorter and not dead_ends.is_empty() {
      expect findings.join("\n") == dead_ends.join("\n")
      continue
    }

    [advice] = findings else panic("a loop has one line of advice")
    expected = [
      "too short",
      "only if the {shorter} m train waits on the long road",
      "the first to arrive waits on the long road",
      "both can wait, with the {longer} m train on the long road",
    ]
    expect advice.contains(expected[score([drawn.room(long), drawn.room(short)], longer, shorter)])
    if drawn.room(long) >= shorter { passable += 1 }
  }

  expect answer.is_possible == (passable > 0)
  expect answer.text == "There are no loops.\n" or answer.text.contains("can pass at {passable} of")
}

test "trains are told to pass at just the loops where one can wait, and both can come and go" (
  seed: u32,
) {
  var rng = random.new(seed), passable = 0
  drawn = sample.draw(edit rng, each(0.0, 0.5))
  lengths: List<Metres> = [rng.between(1, 8), rng.between(1, 8)]
  answer = commands.find_loops(drawn.railway, lengths)
  for block in answer.text.split_text("\n\n") {
    [_, long_line, _, ..] = block.lines() else continue
    road = drawn.read_road(long_line, "long")
    can_wait = lengths.any(length => length <= drawn.room(road))
    can_come_and_go =
      lengths.all(length => Heading.all.all(side => roads.can_get_clear(drawn, road, side, length)))
    expect block.contains("can pass") == (can_wait and can_come_and_go)
    expect block.contains("dead end") == (can_wait and not can_come_and_go)
    if can_wait and can_come_and_go { passable += 1 }
  }

  expect answer.is_possible == (passable > 0)
}
