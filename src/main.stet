// team-fit [--suggest] [FILE]
//
// Reads a booking in JSON from the named file, or from standard input, and prints the report.
import cli
import io
import json
import system
import ./bookings { Booking }
import ./fit
import ./suggestions
import ./wording

// Judges whether a booking's team of interpreters lets everyone understand everyone else.
data Options {
  suggest: Bool,  // say whom to book from the roster, and whom to release
  file: cli.File?,
}

Options is cli.Cli { file as "FILE" }

table Exit    | code: u8 {
  team_passes | 0
  team_fails  | 1
  bad_input   | 2
  lost_output | 3
}

fn read_booking(file: cli.File?) -> Booking {
  input = io.reader_or_stdin(file?.path())
  json.decode_strict<Booking>(input.read_all())
}

// Gives what to print, and whether the team that it reports on passes.
fn answer(options: Options) -> (Text, Bool) {
  booking = read_booking(options.file)
  if options.suggest {
    suggestion = suggestions.suggest(booking)
    return (wording.describe_suggestion(suggestion), suggestion.report.passes())
  }

  report = fit.judge(booking)
  (wording.describe(report), report.passes())
}

// Prints the message on standard error, with any control characters escaped, and returns the code.
fn report_error(exit: Exit, message: Str) -> u8 {
  io.report(exit.code, "team-fit: {system.unquoted_line(message)}")
}

fn main() -> u8 {
  options = cli.read<Options>("team-fit") catch e { return cli.report(e) }
  (text, passes) = answer(options) catch e { return report_error(:bad_input, "{e}") }

  // Unlike the buffered ways to print, this lets the command choose its code if a pipe is closed.
  io.write_stdout(text) catch e {
    return report_error(:lost_output, "the report is incomplete: {e}")
  }

  if passes { Exit.team_passes.code } else { Exit.team_fails.code }
}
