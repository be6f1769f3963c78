// These tests run the real main on a simulated machine.
import server/scenarios { CommandResult, run_command }

// Runs a test's commands on a machine where the file "plan" holds this sketch.
fn with_plan(plan: Str, scene: fn()) {
  scenarios.run(main, autostart: false, files: [("plan", plan)], scene)
}

fn refusal(message: Str) -> CommandResult {
  CommandResult { exit_code: 2, stderr: "trains: {message}\n" }
}

test "a mistake is shown in its line" with scenarios {
  with_plan("\u{feff}---\n--[Loop--\n", () => {
    expect run_command("tracks plan") == refusal("plan:2:3: this label has no ]\n--[Loop--\n  ^")
  })
}

test "a missing file is refused" with scenarios {
  with_plan("", () => {
    expect run_command("tracks other") == refusal("other: no such file or folder")
  })
}
