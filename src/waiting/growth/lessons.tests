import ../../helpers { ids }
import ../../tracing

const line = `
  -[A 1m]-\-/-[C 1m]-\-/-[E 1m]-
           X          X
  -[B 1m]-/-\-[D 1m]-/-\-[F 1m]-
  `

fn run(names: Str, room: Int, room_after_first: Int) -> Run {
  Run { tracks: ids(tracing.read(line), names), room, room_after_first, includes_at: true }
}

fn after_failing(margin: Margin) -> Lessons {
  var known = Lessons()
  known.add(run("A C E", 100, 60), margin)
  known
}

test "a run is only ruled out if it has the tracks that were to blame" {
  known = after_failing(Margin { first: 1, last: 1 })
  expect known.rule_out(run("A D E", 5, 1)) is not none
  expect known.rule_out(run(each("B C E", "A C F", "C E"), 100, 60)) is none
  expect known.rule_out(Run { ..run("A C E", 100, 60), includes_at: false }) is none
  expect after_failing(Margin { last: 2 }).rule_out(run("B C E", 5, 1)) is not none
  expect after_failing(Margin { last: 2 }).rule_out(run("A D E", 100, 60)) is none
}

test "a run is only ruled out if its room is within the margin, and it gets what's left of that" {
  known = after_failing(Margin { more_room: 10, less_room: 20 })
  expect known.rule_out(run("D E", 110, 65)) == Margin { more_room: 0, less_room: 25 }
  expect known.rule_out(run("D E", 80, 60)) == Margin { more_room: 30, less_room: 0 }
  expect known.rule_out(run("D E", 100, 40)) == Margin { more_room: 10, less_room: 0 }
  expect known.rule_out(run("D E", each(79, 111), 60)) is none
  expect known.rule_out(run("D E", 100, 39)) is none
}
