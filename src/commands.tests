import random
import unicode
import ./tracing

// Lets other tests read a request as the command does.
pub fn read_trip(railway: Layout, request: Str, train: Metres) -> Trip {
  read_trips(railway, [request], [train])[0]
}

// Types one name, choosing among the ways that a keyboard or an editor may have for each part.
fn typed_name(edit rng: random.Rng) -> Text {
  parts: List<List<Text>> = [
    ["G\u{f3}ra", "Go\u{301}ra"],
    [" ", "  ", "\u{a0}", "\u{3000}"],
    ["\u{1ec7}", "e\u{323}\u{302}", "e\u{302}\u{323}", "\u{ea}\u{323}"],
    ["\u{d55c}", "\u{1112}\u{1161}\u{11ab}"],
  ]
  parts.map(ways => ways[rng.below(ways.size)]).join("")
}

test "a name is one place, however its accents and spaces are typed" (seed: u32) {
  var rng = random.new(seed)
  [drawn, asked, again] = List.filled_by(3, _ => typed_name(edit rng)) else panic("there are three")
  twice = "-[{drawn} 9m]-\n\n-[{again} 9m]-"
  expect tracing.read(twice) fails sketch.Mistake { problem: :repeated_name, .. }

  // An open end's name is one word.
  (drawn_end, asked_end) = (unicode.words(drawn)[1], unicode.words(asked)[1])
  railway = tracing.read("{drawn_end} -[{drawn} 9m]-")
  expect find_routes(railway, ["{asked_end}:{asked}", "{again}:{asked_end}"], [9]).is_possible
  expect find_routes(railway, ["{asked}:{again}"], [9]) fails BadRequest {
    message: "the route \"{asked}:{again}\" ends where it starts",
  }
}
