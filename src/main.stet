// The command: reads the arguments and the sketch, and prints a report.
import cli
import io
import ./commands { Answer, BadRequest }
import ./layout { Layout }
import ./report { Presentation }
import ./sketch { Metres, Mistake }
import ./tracing

// Finds routes and passing places on a sketch of railway tracks. A SKETCH is a file, or - for
// input.
type Command =
  | tracks(sketch: cli.FileOrDash)  // list the tracks, switches and crossings
  // find routes, each given as FROM:TO, and their conflicts
  | routes(sketch: cli.FileOrDash, routes: List<Text>, RouteOptions)
  // list the loops, and whether two trains can pass in each
  | loops(sketch: cli.FileOrDash, LoopOptions)
  // plan how two trains get past each other, each with a trip given as FROM:TO
  | meet(sketch: cli.FileOrDash, trips: List<Text>, MeetOptions)

data RouteOptions {
  trains: TrainLengths,  // the train's length: one for all the routes, or one for each
  draw: Bool,            // show each route on the sketch
  // leave out needless straight settings, if switches lie straight as each route begins
  brief: Bool,
}

data LoopOptions {
  trains: TrainLengths,  // each train's length: give it once if they're the same
}

data MeetOptions {
  trains: TrainLengths,  // each train's length: give it once if they're the same
  at: Text?,             // have one of the trains wait on this track
  draw: Bool,            // show each step on the sketch
  // leave out needless straight settings, if switches lie straight as the plan begins
  brief: Bool,
}

type TrainLengths = List<Metres> where it.size > 0, "is required"

Command is cli.Cli
RouteOptions is cli.Cli { trains as "-t --train METRES" }
LoopOptions is cli.Cli { trains as "-t --train METRES" }
MeetOptions is cli.Cli { trains as "-t --train METRES", at as "--at TRACK" }

const not_possible: u8 = 1
const bad_input: u8 = 2
const lost_output: u8 = 3
const closed_pipe: u8 = 141

fn Command.file(self) -> read cli.FileOrDash {
  match self {
    :tracks(file) | :routes(file, _, _) | :loops(file, _) | :meet(file, _, _) => file
  }
}

fn Command.answer(self, text: Str, railway: Layout) -> Answer {
  proved require railway.is_well_formed()

  match self {
    :tracks(_) => commands.tracks(text, railway)
    :routes(_, requests, options) => {
      shown = presentation(text, options.draw, options.brief)
      commands.find_routes(railway, requests, options.trains, shown)
    }
    :loops(_, options) => commands.find_loops(railway, options.trains)
    :meet(_, requests, options) => {
      shown = presentation(text, options.draw, options.brief)
      commands.meet(railway, requests, options.trains, options.at, shown)
    }
  }
}

fn presentation(text: Str, is_drawn: Bool, is_brief: Bool) -> Presentation {
  Presentation { draw_on: if is_drawn { some(text) } else { none }, is_brief }
}

fn read_text(file: cli.FileOrDash) -> Text {
  text = io.reader_or_stdin(file.path()).read_all().utf8_lossy()
  text.trim_prefix("\u{feff}")
}

// Quotes the line, and points at the column.
fn describe(mistake: Mistake, file: Str, text: Str) -> Text {
  at = mistake.at
  place = "{file}:{at.row + 1}:{at.column + 1}"
  "{place}: {mistake.problem.message}\n{text.lines()[at.row]}\n{" ".repeat(at.column)}^"
}

fn refuse(message: Str) -> u8 {
  io.print_error("trains: {message}")
  bad_input
}

fn main() -> u8 {
  command = cli.read<Command>("trains", reject_repeats: true) catch e { return cli.report(e) }
  file = command.file()
  text = read_text(file) catch e { return refuse(e.unquoted()) }
  railway = tracing.read(text) catch mistake { return refuse(describe(mistake, file.text(), text)) }
  if railway.tracks.is_empty() { return refuse("{file.text()} has no track in it") }

  answer = command.answer(text, railway) catch BadRequest { message } { return refuse(message) }
  io.write_stdout(answer.text) catch e {
    if e.reason is :closed { return closed_pipe }
    return io.report(lost_output, "trains: output was lost: {e}")
  }

  if answer.is_possible { 0 } else { not_possible }
}
