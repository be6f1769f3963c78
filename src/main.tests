// Runs the real main on a simulated machine. The tests here are of what all the commands share, and
// each command's own are in cases/.
import server/scenarios { CommandResult, run_command, start_command }

pub const scissors: [u8] = embed "../examples/scissors.txt"
const colliery: [u8] = embed "../examples/colliery.txt"

// Runs a test's commands on a machine where the file "sketch" holds this sketch.
pub fn with_sketch(sketch: Str, scene: fn()) {
  scenarios.run(main, autostart: false, files: [("sketch", sketch)], scene)
}

pub fn with_colliery(scene: fn()) { with_sketch(colliery.utf8_lossy(), scene) }

pub fn with_scissors(scene: fn()) { with_sketch(scissors.utf8_lossy(), scene) }

pub fn refusal(message: Str) -> CommandResult {
  CommandResult { exit_code: 2, stderr: "trains: {message}\n" }
}

test "a missing file is refused" with scenarios {
  with_sketch("", () => {
    expect run_command("tracks other") == refusal("other: no such file or folder")
  })
}

test "a reader that goes away ends the command with 141" with scenarios {
  with_colliery(() => {
    process = start_command("tracks sketch")
    process.close_output()
    expect process.wait_for_exit(1m) == 141
  })
}

test "a flag may be given twice, since that loses nothing" with scenarios {
  with_colliery(() => {
    flag = each("--brief", "--draw")
    once = "{each("meet", "routes")} sketch Port:Inland Inland:Port --train 1400 {flag}"
    expect run_command("{once} {flag}") == CommandResult { stdout: run_command(once).stdout }
  })
}
