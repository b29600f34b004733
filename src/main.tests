// Runs the real main on a simulated machine. The tests in scenes/ share these trips and helpers,
// and have a file for each subject.
import server/scenarios { CommandResult, main_host, read_file, run_command, write_file }

// Cod has two chutes' worth of orders, and there's only one more chute for the rest.
pub const short_trip = """
  chutes 3
  [species]
  Cod | H&G | 50%
  Sei | H&G | 80%
  [orders]
  S1 | Lima | Sei | H&G | 400-800 g | 3
  C2 | Hull | Cod | H&G | 1+ kg | 2
  C1 | Vigo | Cod | H&G | 1-2 kg | 1
  C3 | Riga | Cod | H&G | 1,5-2,5 kg | 3
  [mix winter]
  Cod | 1-6 kg | 80%
  Sei | 0-2 kg | 12%
  """

pub const summer_trip = """
  chutes 3
  [species]
  Cod | H&G | 66,7%
  Haddock | H&G | 70%
  [orders]
  A-1 | Aveiro | Cod | H&G | 1-4 kg | 1
  # B-2 | Humber | Cod | H&G | 4+ kg | 1
  H-3 | Baltic | Haddock | H&G | 1+ kg | 2
  [mix summer]
  Cod | 1-8 kg | 60%
  Haddock | 1-3 kg | 40%
  """

pub const staged_trip = """
  chutes 3
  [species]
  Cod | H&G | 66,7%
  Saithe | H&G | 75%
  [orders]
  A-1 | Aveiro | Cod | H&G | 1-2 kg | 1 | 10 t
  A-2 | Aveiro | Cod | H&G | 2+ kg | 1 | 24,5 t
  S-3 | Klipp | Saithe | H&G | 1,5+ kg | 2 | 12000 kg
  [mix winter]
  catch 100 t
  Cod | 1-6 kg | 70%
  Saithe | 1-5 kg | 25%
  """

// Two cod orders share the one chute, since no saithe is expected in the urgent order's band.
pub const shared_chute_trip = """
  chutes 2
  [species]
  Cod    | round | 100%
  Saithe | round | 100%
  [orders]
  A | Aveiro | Cod    | round | 1-2 kg | 2
  B | Humber | Cod    | round | 1-2 kg | 3
  C | Klipp  | Saithe | round | 5+ kg  | 1
  [mix winter]
  Cod    | 1-3 kg | 60%
  Saithe | 1-4 kg | 40%
  """

// This follows each ORDERS table.
pub const legend = """
  Shares are of the expected catch. First: the order has first call on these fish. Later: it gets
  them once the orders ahead of it on the chute are filled. Missed: in its band, but sent elsewhere.
  """

pub const sheet_names: List<Text> = ["overview.txt", "cards.txt", "labels.txt", "settings.csv"]

pub fn with_tool(scene: fn()) {
  scenarios.run(main, autostart: false, files: [("trip", short_trip)], scene)
}

pub fn expect_overview(trip: Str, expected: Str) {
  with_tool(() => {
    write_file("trip", trip)
    expect run_command("trip") == CommandResult { stdout: expected }
  })
}

// Expects the file to be refused with this message, and nothing to be saved.
pub fn expect_mistake(trip: Str, message: Str) {
  with_tool(() => {
    write_file("trip", trip)
    for command in ["trip", "trip -o out"] {
      expect run_command(command) == CommandResult { exit_code: 1, stderr: "chutes: {message}\n" }
    }

    expect paths_in("out").is_empty()
  })
}

pub fn old_sheets_in(folder: Str) -> Text {
  "chutes: {folder} has sheets that this run didn't write\n"
}

pub fn saved(path: Str) -> Text {
  read_file("out/winter/{path}") else panic("{path} was saved")
}

// Returns the paths of all that is in a folder, at any depth. Those of folders end in a slash.
pub fn paths_in(folder: Str) -> List<Text> {
  var paths = List<Text>()
  main_host().edit_disk(disk => {
    for path, _ in disk.files {
      if path.strip_prefix("{folder}/") is some(rest) { paths.push(rest) }
    }

    for path, _ in disk.folders {
      if path.strip_prefix("{folder}/") is some(rest) { paths.push("{rest}/") }
    }
  })

  paths.sorted()
}

// A save that's cut short may leave a hidden draft, which isn't a sheet.
pub fn sheets_in(folder: Str) -> List<(Text, Text?)> {
  paths = paths_in(folder).filter(path => {
    path == "plan.txt" or sheet_names.any(name => path.cut_last('/').1 == name or path == name)
  })

  paths.map(path => (path, read_file("{folder}/{path}")))
}

test "a wrong option or a missing file exits with 2" with scenarios {
  with_tool(() => {
    expect run_command("trip --chutes 3").exit_code == 2
    expect run_command("missing.txt")
      == CommandResult { exit_code: 2, stderr: "chutes: \"missing.txt\": no such file or folder\n" }
    expect run_command("--help").stdout.contains("usage")
  })
}
