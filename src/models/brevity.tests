// The model of `--brief`, which edits the text of a full report.
import ./printouts { read_line }
import ./sample { Sample }

// Takes the needless settings out of the full report on one route or one plan. A straight is only
// needed if the last word on its switch was left or right.
pub fn shortened(full: Str) -> Text {
  var text = "", earlier = List<Text>()
  for line in full.lines() {
    :set(listed) = read_line(line) else {
      text.add("{line}\n")
      continue
    }

    needed = listed.filter(setting => {
      switch = setting.strip_suffix(" straight") else return true
      earlier.last_where(each => each.starts_with("{switch} ")) is some(last) and last != setting
    })

    if not needed.is_empty() { text.add("  set {needed.join(", ")}\n") }
    earlier.extend(listed)
  }

  text
}

// The line that ends a brief route, given its full report.
pub fn afterward(drawn: Sample, full: Str) -> Text {
  settings =
    full.lines().flat_map(line => if read_line(line) is :set(listed) { listed } else { [] })
  can_be_straight =
    drawn.yard.links.filter(link => link.setting == "straight").map(link => drawn.number(link))
  thrown = can_be_straight.sorted().filter(switch => {
    settings.last_where(each => each.starts_with("{switch} ")) is some(last)
      and last != "{switch} straight"
  })

  if thrown.is_empty() { return "" }
  "  afterward set {thrown.map(switch => "{switch} straight").join(", ")}\n"
}
