// Compares brief reports with full ones, and has a crew work them, on random yards.
import random
import ../commands { Answer }
import ../models/brevity { shortened }
import ../models/driving
import ../models/printouts
import ../models/sample
import ./asking

test "brief routes lose just their needless settings, and no train goes astray" (seed: u32) {
  var rng = random.new(seed)
  drawn = sample.draw(edit rng)
  requests = asking.random_requests(drawn, edit rng)
  (full, brief) =
    (asking.routes_report(drawn, requests), asking.routes_report(drawn, requests, is_brief: true))
  expected = full.text.split_text("\n\n")
    .map(block => shortened(block) + brevity.afterward(drawn, block))
    .join("\n")
  expect brief == Answer { ..full, text: expected }
  for block in brief.text.split_text("\n\n") { printouts.work_switches(drawn, block) }
}

test "a crew that works brief routes in any order sends each train along its tracks" (seed: u32) {
  var rng = random.new(seed)
  drawn = sample.draw(edit rng)
  requests = asking.random_requests(drawn, edit rng)
    .filter(each => driving.fewest_reversals(drawn, each.from, each.to, each.length) is not none)

  if requests.size < 2 { return }
  chosen = requests[..rng.between(2, requests.size)]
  brief = asking.routes_report(drawn, chosen, is_brief: true)
  var blocks = brief.text.split_text("\n\n").list()
  rng.shuffle(edit blocks)
  printouts.work_switches(drawn, blocks.join("\n"))
}

test "a brief plan loses just its needless settings, and neither train goes astray" (seed: u32) {
  var rng = random.new(seed)
  drawn = sample.draw(edit rng)
  for meeting in asking.random_meetings(drawn, edit rng) {
    (full, brief) =
      (asking.meet_report(drawn, meeting), asking.meet_report(drawn, meeting, is_brief: true))
    expect brief == Answer { ..full, text: shortened(full.text) }
    printouts.work_switches(drawn, brief.text)
  }
}
