// Reads the foreman's file, and prints and saves the grader's setups for each of its catch mixes.
import cli
import io
import system
import ./folder
import ./overview
import ./plan { Schedule }
import ./trip { Trip }
import ./trip_file

// Turns buyers' size grades into settings for a fish grader's chutes.
data Options {
  file: cli.File,  // the chutes, species, orders and catch mixes
  out: cli.File?,  // save the settings, cards and labels here, in a folder for each mix
}

Options is cli.Cli { file as "FILE", out as "-o --out FOLDER" }

type Failure { exit_code: u8, message: Text }

const bad_file = 1
const cannot_start = 2
const cannot_save = 3

fn read_trip(file: cli.File) -> Trip {
  text = io.read_text(file.path()) catch e {
    fail Failure { exit_code: cannot_start, message: "{e}" }
  }

  trip_file.read(text) catch e {
    place = if e.line is some(line) { "{file.text()}:{line}" } else { "{file.text()}" }
    fail Failure { exit_code: bad_file, message: "{place}: {e.message}" }
  }
}

fn path_text(out: cli.File, inside: Str) -> Text { "{out.text().trim_suffix("/")}/{inside}" }

// Returns the warnings to print.
fn save(out: cli.File, schedules: [Schedule], source: cli.File) -> List<Text> {
  warnings = folder.save(out.path(), schedules, source.path()) catch e {
    message = match e {
      folder.FolderIsLink(link) =>
        "nothing was saved, since {path_text(out, link.path)} is a link: remove or rename it"
      folder.WouldReplaceSource(_) =>
        "the sheets weren't all saved: one would replace {source.text()}"
      io.Error(cause) => "the sheets weren't all saved: {cause}"
    }

    fail Failure { exit_code: cannot_save, message }
  }

  warnings.map(warning => match warning {
    :old_sheets(name) => "{path_text(out, name)} has sheets that this run didn't write"
    :not_looked_through(cause) => "couldn't look through {out.text()} for old sheets: {cause}"
  })
}

fn run(options: Options) {
  trip = read_trip(options.file)
  schedules = trip.mixes.map(mix => Schedule(trip, mix))
  warnings = if options.out is some(out) { save(out, schedules, options.file) } else { [] }
  Console.print(schedules.flat_map(schedule => overview.all_for(schedule)).join("\n\n").trim_end())

  // These come last, so that a long overview doesn't push them off the screen.
  for warning in warnings { Log.line("chutes: {system.unquoted_line(warning)}") }
}

fn main() -> u8 {
  options = cli.read<Options>("chutes") catch e { return cli.report(e) }
  run(options) catch e {
    return io.report(e.exit_code, "chutes: {system.unquoted_line(e.message)}")
  }

  0
}
