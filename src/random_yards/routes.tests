// Compares routes, their conflicts and their pictures with the models, on random yards.
import random
import ../conflicts
import ../models/driving
import ../models/printouts { ends_at, listed_conflicts, overlaps }
import ../models/sample { Request }
import ../picture
import ../routes { Route }
import ../search
import ./asking

test "routes and conflicts agree with a model that drives the whole train" (seed: u32) {
  var rng = random.new(seed), found = List<Route?>()
  drawn = sample.draw(edit rng)
  for Request { from, to, length } in asking.random_requests(drawn, edit rng) {
    route = search.best_route(drawn.railway, asking.trip(drawn, from, to, length))
    expect route.map(each => each.legs.size - 1)
      == driving.fewest_reversals(drawn, from, to, length)
    found.push(route)
  }

  expected = overlaps(found.map(route => drawn.route_footprint(route)))
  listed = conflicts.find(drawn.railway, found)
  expect listed.map(each => (each.first + 1, each.second + 1, Int(each.shared.size)))
    == expected.map(each => (each.first, each.second, Int(each.shared.size)))
}

test "the report lists every two routes that share anything, and all that they share" (seed: u32) {
  var rng = random.new(seed)
  drawn = sample.draw(edit rng)
  requests = asking.random_requests(drawn, edit rng)
  used = requests.map(each => {
    drawn.route_footprint(
      search.best_route(drawn.railway, asking.trip(drawn, each.from, each.to, each.length))
    )
  })

  expect listed_conflicts(asking.routes_report(drawn, requests).text, "routes") == overlaps(used)
}

test "a train goes where the report says, if the switches are set as it says" (seed: u32) {
  var rng = random.new(seed)
  drawn = sample.draw(edit rng)
  for Request { from, to, length } in asking.random_requests(drawn, edit rng) {
    answer = asking.routes_report(drawn, [Request { from, to, length }])
    if not answer.is_possible { continue }
    expect ends_at(
      printouts.follow(drawn, answer.text.lines()[1..], [from.piece], from.side, length),
      to,
    )
  }
}

test "a route has the fewest reversals, then branches to a side, and then tracks" (seed: u32) {
  var rng = random.new(seed)
  drawn = sample.draw(edit rng)
  for Request { from, to, length } in asking.random_requests(drawn, edit rng) {
    route = search.best_route(drawn.railway, asking.trip(drawn, from, to, length)) else continue
    expect driving.cost(drawn, route) == driving.least_cost(drawn, from, to, length)
    counted = search.cost_of(drawn.railway, route)
    expect (counted.reversals, counted.turnouts, counted.tracks) == driving.cost(drawn, route)
  }
}

test "a train draws forward until it fits, and straight on where there's room" (seed: u32) {
  var rng = random.new(seed)
  drawn = sample.draw(edit rng)
  for Request { from, to, length } in asking.random_requests(drawn, edit rng) {
    route = search.best_route(drawn.railway, asking.trip(drawn, from, to, length)) else continue
    for leg in route.legs {
      stand = drawn.pieces_of(leg.stand())
      for i in 1..stand.size {
        expect drawn.room(stand[..i]) < length
        for other in drawn.next(stand[i - 1], leg.heading) {
          is_straight = drawn.link(stand[i - 1], other, leg.heading).setting == "straight"
          if is_straight
              and driving.has_room_from(drawn, stand[..i] + [other], leg.heading, length) {
            expect stand[i] == other
          }
        }
      }
    }
  }
}

test "the longest train that's offered is the longest that the model can drive" (seed: u32) {
  var rng = random.new(seed)
  drawn = sample.draw(edit rng)
  for Request { from, to, length } in asking.random_requests(drawn, edit rng) {
    var longest = length
    while longest > 0 and driving.fewest_reversals(drawn, from, to, longest) is none {
      longest -= 1
    }

    expect (search.longest_train(drawn.railway, asking.trip(drawn, from, to, length)) else 0)
      == longest
  }
}

test "a route's picture has dots for just the track that it doesn't use" (seed: u32) {
  var rng = random.new(seed)
  drawn = sample.draw(edit rng)
  for Request { from, to, length } in asking.random_requests(drawn, edit rng) {
    route = search.best_route(drawn.railway, asking.trip(drawn, from, to, length)) else continue
    used = route.legs.flat_map(leg => drawn.pieces_of(leg.tracks))
    var expected = copy drawn.yard.drawing
    for at in drawn.yard.pieces.flat_map(piece => piece.cells) { expected.marks[at] = '.' }
    for at in used.flat_map(piece => drawn.yard.pieces[piece].cells) {
      expected.marks[at] = drawn.yard.drawing.marks[at]
    }

    shown = picture.of_route(drawn.yard.drawing.text(), drawn.railway, route)
    expect shown.starts_with(expected.text().trim_chars("\n"))
  }
}
