// The search only proposes good routes, so these try the check on bad ones.
import ./helpers { ids, trip }
import ./tracing

const fork = `
  -[A 500m]-\           /-[Spur 100m]-
  -[B 500m]--\-[N 300m]/--[Far 200m]-- Out
  `

fn leg(heading: Heading, names: Str, standing: Size = 0) -> Leg {
  Leg { heading, tracks: ids(tracing.read(fork), names), standing }
}

fn is_allowed(from: Str, to: Str, train: Metres, take legs: List<Leg>) -> Bool {
  railway = tracing.read(fork)
  Route { legs }.is_safe(railway, trip(railway, from, to, train))
}

test "the way from one branch to the other is by reversing beyond the toe" {
  expect is_allowed("A", "B", 300, [leg(:east, "A N", 1), leg(:west, "N B")])
  expect not is_allowed("A", "B", 300, [leg(each(Heading.all), "A B")])
  expect not is_allowed("A", "B", 300, [leg(:east, "A", 1), leg(:west, "B")])
  expect not is_allowed("A", "B", 300, [leg(:east, "A N B")])
}

test "a reversal needs room for the whole train, on tracks that it goes back over" {
  expect not is_allowed("A", "B", 301, [leg(:east, "A N", each(0..4)), leg(:west, "N B")])
  expect is_allowed("A", "B", 500, [leg(:east, "A N Far", 2), leg(:west, "Far N B")])
  expect not is_allowed("A", "B", 500, [leg(:east, "A N Spur", 2), leg(:west, "Spur N B")])
  expect not is_allowed("A", "B", 500, [leg(:east, "A N Far", 2), leg(:west, "Spur N B")])
}

test "a route starts and stops where it was asked to, and the train fits there" {
  expect is_allowed("A", "Out", 500, [leg(:east, "A N Far")])
  expect not is_allowed("A", "Out", 501, [leg(:east, "A N Far")])
  expect not is_allowed("A", "Far", 201, [leg(:east, "A N Far")])
  expect not is_allowed("B", "Out", 500, [leg(:east, "A N Far")])
  expect not is_allowed("A", "Out", 500, [leg(:east, "A N")])
  expect not is_allowed("A", "Out", 500, [])
  expect not is_allowed("A", "Out", 500, [leg(:east, "")])
  expect not is_allowed("A", "Out", 500, [leg(:east, "A N Far", 1)])
  expect is_allowed("Far", "Out", 200, [leg(:east, "Far")])
  expect not is_allowed("Far", "Out", 200, [leg(:west, "Far")])
  expect not is_allowed("Out", "Far", 200, [leg(:east, "Far")])
}

test "a crossing can't be used to change track" {
  railway = tracing.read(`
    -[A 9m]-\ /-[B 9m]-
             X
    -[C 9m]-/ \-[D 9m]-
    `)
  expect railway.is_run(ids(railway, "A D"), :east)
  expect not railway.is_run(ids(railway, "A B"), :east)
}
