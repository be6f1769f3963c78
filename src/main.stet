// The command: reads the arguments and the sketch, and prints a report.
import cli
import io
import ./picture
import ./report
import ./sketch { Mistake }
import ./tracing

// Reads a sketch of railway tracks.
type Command =
  | tracks(sketch: cli.FileOrDash)  // list the tracks, switches and crossings

Command is cli.Cli

const bad_input: u8 = 2
const lost_output: u8 = 3

fn read_text(file: cli.FileOrDash) -> Text {
  text = io.reader_or_stdin(file.path()).read_all().utf8_lossy()
  text.trim_prefix("\u{feff}")
}

// Quotes the line, and points at the column.
fn describe(mistake: Mistake, file: Str, text: Str) -> Text {
  at = mistake.at
  place = "{file}:{at.row + 1}:{at.column + 1}"
  "{place}: {mistake.problem.message}\n{text.lines()[at.row]}\n{" ".repeat(at.column)}^"
}

fn refuse(message: Str) -> u8 {
  io.print_error("trains: {message}")
  bad_input
}

fn main() -> u8 {
  command = cli.read<Command>("trains") catch e { return cli.report(e) }
  :tracks(file) = command
  text = read_text(file) catch e { return refuse(e.unquoted()) }
  railway = tracing.read(text) catch mistake { return refuse(describe(mistake, file.text(), text)) }

  if railway.tracks.is_empty() { return refuse("{file.text()} has no track in it") }
  output = picture.numbered(text, railway) + report.inventory(railway)
  io.write_stdout(output) catch e {
    return io.report(lost_output, "trains: output was lost: {e}")
  }

  0
}
