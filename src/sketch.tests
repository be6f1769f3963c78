import random

fn label_of(text: Str) -> (Text?, Int) {
  label = read(text).labels[0]
  (label.name, label.usable)
}

test "a label has a length, and perhaps a name" {
  expect label_of("--[Loop 900m]--") == ("Loop", 900)
  expect label_of("--[ Road  2 X-ray 1800 m ]--") == ("Road 2 X-ray", 1800)
  expect label_of("--[Loop 1 500m]--") == ("Loop 1", 500)
  expect label_of("--[1000000000m]--") == (none, 1_000_000_000)
}

test "a label with no sound length is refused" {
  inside = each(
    "",
    "m",
    "Road 2",
    "0m",
    "-5m",
    "1.5m",
    "1,800m",
    "2km",
    "1000000001m",
    "9".repeat(30) + "m",
  )
  expect read("-[{inside}]-") fails Mistake { at: Cell { column: 1, row: 0 }, problem: :bad_length }
}

test "an X by itself is track, and in a word it's a letter" {
  sketch = read("X Xavier")
  expect sketch.marks.values() == [:cross]
  expect sketch.words.map(word => word.text) == ["Xavier"]
}

test "columns are the ones on the screen" {
  expect read("大同 -").marks.keys() == [Cell { column: 5, row: 0 }]
  expect read("Go\u{301}ra -").marks.keys() == [Cell { column: 5, row: 0 }]
  expect read("大同 -").words[0].last == Cell { column: 3, row: 0 }
}

test "a name is read if screens agree on its width, and then the track is where they show it" (
  seed: u32,
) {
  var rng = random.new(seed)
  letters = ["A", "1", "大", "\u{2139}", "\u{26a0}", "\u{1f469}", "\u{1f527}", "\u{1f1e6}"]
  modifiers = ["\u{301}", "\u{200d}", "\u{20e3}", "\u{fe0e}", "\u{fe0f}", "\u{1f3fd}"]
  name = List
    .filled_by(rng.between(1, 3), _ => {
      letter = letters[rng.below(letters.size)]
      if rng.chance(0.5) { "{letter}{modifiers[rng.below(modifiers.size)]}" } else { "{letter}" }
    })
    .join("")

  // Some screens join an emoji's characters into one picture, and others show each by itself.
  line = "-[{name} 9m]-"
  joined = unicode.graphemes(line).map(seen => unicode.display_width(seen))
  apart = unicode.graphemes(line).map(seen => seen.char_list().sum(unicode.char_width))
  sketch = read(line) catch _ {
    expect joined != apart
    return
  }

  expect joined == apart and sketch.marks.keys().last() == Cell { column: joined.sum() - 1, row: 0 }
}

test "an invisible character is refused just where it is, in any part of a label" (seed: u32) {
  var rng = random.new(seed)
  (hidden, code) = each(
    ("\u{ad}", "U+00AD"),
    ("\u{200b}", "U+200B"),
    ("\u{2060}", "U+2060"),
    ("\u{feff}", "U+FEFF"),
  )
  parts = ["A", "大", "o\u{301}", " ", "2", "\u{200c}"]
  name = List.filled_by(rng.below(4), _ => "{parts[rng.below(parts.size)]}").join("")
  inside = "{name} 900m".char_list().map(char => "{char}")
  cut = rng.between(0, inside.size)
  before = "{each("--", "大同 -[B 9m]-")}[{inside[..cut].join("")}"
  after = "{inside[cut..].join("")}]-- # {hidden}"

  // The label is sound without it, and a comment may hold one.
  expect read("# {hidden}\n{before}{after}").labels.last()?.usable == 900
  _ = read("# {hidden}\n{before}{hidden}{after}") catch mistake {
    expect mistake.at == Cell { column: unicode.display_width(before), row: 1 }
    expect mistake.problem.message.contains(code) and mistake.problem.message.contains("invisible")
    return
  }

  panic("a label with an invisible character was accepted")
}

test "a name keeps its joiners, since some scripts need them" {
  name = "\u{915}\u{94d}{each("\u{200c}", "\u{200d}")}\u{937}"
  expect label_of("--[{name} 900m]--") == (name, 900)
}

test "comments and CR LF are skipped" {
  expect read("# a | b\r\n- # [\r\n").marks.keys() == [Cell { column: 0, row: 1 }]
}

test "a label is only said to have no ] if none follows, and else the # that cut it off is shown" (
  seed: u32,
) {
  var rng = random.new(seed)
  parts = ["A", "大", "o\u{301}", " ", "9m", "-", "[", "#"]
  [name, comment, rest] = List.filled_by(3, _ => {
    List.filled_by(rng.below(4), _ => "{parts[rng.below(parts.size)]}").join("")
  }) else panic("there are three")

  before = each("", "--", "大同 -[B 9m]-")
  line = "{before}[{name}{each("#", "")}{comment}{each("]", "")}{rest}"
  label = line[before.size..]
  (drawn, _) = label.cut('#')
  if drawn.has(']') { return }

  (shown, words) = if label.has(']') {
    (unicode.display_width(before + drawn), "begins a comment, even inside a label")
  } else {
    (unicode.display_width(before), "this label has no ]")
  }

  _ = read("-- # ]\n{line}\n-- # ]") catch mistake {
    expect mistake.problem.message.contains(words) and mistake.at == Cell { column: shown, row: 1 }
    return
  }

  panic("a label that isn't closed was accepted")
}

test "a comment doesn't swallow the lines after it, if they end in CR alone" {
  expect read("--- # up line\r\r---\r") fails Mistake { at: Cell { column: 13, row: 0 }, .. }
}

test "a line is read or refused, and never lost, whatever ends the one before it" {
  first = each("---", "--- # note", "# note", "--[A 9m]", "--- A")

  // These are all that Unicode takes for the end of a line.
  ending = each("\n", "\r\n", "\r", "\u{b}", "\u{c}", "\u{85}", "\u{2028}", "\u{2029}")
  sketch = read("{first}{ending}--[Last 9m]--") catch mistake {
    expect mistake.at == Cell { column: first.size, row: 0 } and not ending.ends_with("\n")
    return
  }

  expect sketch.labels.any(label => label.name == "Last" and label.at.row == 1)
}

expect read("--\t--") fails Mistake { problem: :tab, .. }
expect read("--+--") fails Mistake { at: Cell { column: 2, row: 0 }, problem: :unknown_mark }
expect read("--900--") fails Mistake { problem: :unknown_mark, .. }
expect read("--[Loop 900m--") fails Mistake { problem: :unclosed_label, .. }
expect read("--[A:B 900m]--") fails Mistake { problem: :bad_name, .. }
expect read("--[A\u{1b}B 900m]--") fails Mistake { problem: :bad_name, .. }
