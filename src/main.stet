// Reads the foreman's file, and prints a grader setup for each of its catch mixes.
import cli
import io
import system
import ./overview
import ./setup { Setup }
import ./trip { Trip }
import ./trip_file

// Turns buyers' size grades into settings for a fish grader's chutes.
data Options {
  file: cli.File,  // the chutes, species, orders and catch mixes
}

Options is cli.Cli { file as "FILE" }

type Failure { exit_code: u8, message: Text }

const bad_file = 1
const cannot_start = 2

fn read_trip(file: cli.File) -> Trip {
  text = io.read_text(file.path()) catch e {
    fail Failure { exit_code: cannot_start, message: "{e}" }
  }

  trip_file.read(text) catch e {
    place = if e.line is some(line) { "{file.text()}:{line}" } else { "{file.text()}" }
    fail Failure { exit_code: bad_file, message: "{place}: {e.message}" }
  }
}

fn run(options: Options) {
  trip = read_trip(options.file)
  setups = trip.mixes.map(mix => Setup(trip, mix))
  Console.print(setups.map(setup => overview.text(setup)).join("\n\n").trim_end())
}

fn main() -> u8 {
  options = cli.read<Options>("chutes") catch e { return cli.report(e) }
  run(options) catch e {
    return io.report(e.exit_code, "chutes: {system.unquoted_line(e.message)}")
  }

  0
}
