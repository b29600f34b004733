// These tests run the real main on a simulated machine.
import file_details
import io
import tasks
import server/scenarios {
  CommandResult, check_concurrent, main_host, read_file, run_command, write_file,
}

// Cod has two chutes' worth of orders, and there's only one more chute for the rest.
const short_trip = """
  chutes 3
  [species]
  Cod | H&G | 50%
  Sei | H&G | 80%
  [orders]
  S1 | Lima | Sei | H&G | 400-800 g | 3
  C2 | Hull | Cod | H&G | 1+ kg | 2
  C1 | Vigo | Cod | H&G | 1-2 kg | 1
  C3 | Riga | Cod | H&G | 1,5-2,5 kg | 3
  [mix winter]
  Cod | 1-6 kg | 80%
  Sei | 0-2 kg | 12%
  """

// This follows each ORDERS table.
const legend = """
  Shares are of the expected catch. First: the order has first call on these fish. Later: it gets
  them once the orders ahead of it on the chute are filled. Missed: in its band, but sent elsewhere.
  """

fn with_tool(scene: fn()) {
  scenarios.run(main, autostart: false, files: [("trip", short_trip)], scene)
}

test "the overview has the settings, the orders and what displaced the unserved" with scenarios {
  expected = """
    MIX winter, setup B02C89

    GRADER SETTINGS
    Species      Whole weight    Chute  Catch  Packed for
    Cod          0 to 1999 g         3  16.0%  (leftovers)
    Cod          2000 to 3999 g      1  32.0%  C1, C2
    Cod          4000 g and up       2  32.0%  C2
    Sei          0 g and up          3  12.0%  (leftovers)
    (any other)  0 g and up          3   8.0%  (leftovers)

    ORDERS
    Order  Priority  Product             Whole weight    Chutes  First  Later  Missed
    C1            1  Cod H&G 1-2 kg      2000 to 3999 g  1       32.0%     0%      0%
    C2            2  Cod H&G 1+ kg       2000 g and up   1, 2    32.0%  32.0%      0%
    S1            3  Sei H&G 400-800 g   500 to 999 g    none       0%     0%    3.0%
    C3            3  Cod H&G 1.5-2.5 kg  3000 to 4999 g  none       0%     0%   32.0%
    {legend}

    UNSERVED ORDERS
    S1 (priority 3): Sei H&G 400-800 g for Lima
      Displaced by C2 (priority 2), which got the last free chute.
    C3 (priority 3): Cod H&G 1.5-2.5 kg for Riga
      Displaced by C1 (priority 1), whose grade 1-2 kg takes 2000 to 3999 g on chute 1.
      Displaced by C2 (priority 2), whose grade 1+ kg takes 4000 g and up on chute 2.
      Displaced by C2 (priority 2), which got the last free chute.

    """
  with_tool(() => {
    expect run_command("trip") == CommandResult { stdout: expected }
  })
}

fn expect_overview(trip: Str, expected: Str) {
  with_tool(() => {
    write_file("trip", trip)
    expect run_command("trip") == CommandResult { stdout: expected }
  })
}

// Expects the file to be refused with this message, and nothing to be saved.
fn expect_mistake(trip: Str, message: Str) {
  with_tool(() => {
    write_file("trip", trip)
    for command in ["trip", "trip -o out"] {
      expect run_command(command) == CommandResult { exit_code: 1, stderr: "chutes: {message}\n" }
    }

    expect paths_in("out").is_empty()
  })
}

test "a less urgent order doesn't shift fish from one urgent order to another" with scenarios {
  trip = """
    chutes 3
    [species]
    Cod | round | 100%
    [orders]
    A | Aveiro | Cod | round | 1-4 kg | 1
    B | Humber | Cod | round | 1+ kg | 1
    C | Baltic | Cod | round | 1-1,1 kg | 9
    [mix winter]
    Cod | 1-6 kg | 100%
    """
  expected = """
    MIX winter, setup 8C3049

    GRADER SETTINGS
    Species      Whole weight    Chute  Catch  Packed for
    Cod          0 to 999 g          3     0%  (leftovers)
    Cod          1000 to 3999 g      1  60.0%  A, B
    Cod          4000 g and up       2  40.0%  B
    (any other)  0 g and up          3     0%  (leftovers)

    ORDERS
    Order  Priority  Product             Whole weight    Chutes  First  Later  Missed
    A             1  Cod round 1-4 kg    1000 to 3999 g  1       60.0%     0%      0%
    B             1  Cod round 1+ kg     1000 g and up   1, 2    40.0%  60.0%      0%
    C             9  Cod round 1-1.1 kg  1000 to 1099 g  none       0%     0%    2.0%
    {legend}

    UNSERVED ORDERS
    C (priority 9): Cod round 1-1.1 kg for Baltic
      Displaced by A (priority 1), whose grade 1-4 kg takes 1000 to 3999 g on chute 1.
      Displaced by A (priority 1), which got the last free chute.

    """
  expect_overview(trip, expected)
}

test "urgent orders that share fish get their cuts before a less urgent order gets a chute"
    with scenarios {
  trip = """
    chutes 4
    [species]
    Cod | H&G | 66,7%
    Haddock | H&G | 71,4%
    [orders]
    A | Aveiro | Cod | H&G | 1+ kg | 1
    B | Humber | Cod | H&G | 1-2 kg | 1
    C | Klipp | Cod | H&G | 1-4 kg | 1
    H | Baltic | Haddock | H&G | 0,8+ kg | 2
    [mix winter]
    Cod | 1-6 kg | 60%
    Cod | 6-9 kg | 15%
    Haddock | 0,8-3 kg | 25%
    """
  expected = """
    MIX winter, setup C130E9

    GRADER SETTINGS
    Species      Whole weight    Chute  Catch  Packed for
    Cod          0 to 1499 g         4   6.0%  (leftovers)
    Cod          1500 to 2998 g      1  18.0%  A, B, C
    Cod          2999 to 5997 g      2  36.0%  A, C
    Cod          5998 g and up       3  15.0%  A
    Haddock      0 g and up          4  25.0%  (leftovers)
    (any other)  0 g and up          4     0%  (leftovers)

    ORDERS
    Order  Priority  Product              Whole weight    Chutes   First  Later  Missed
    A             1  Cod H&G 1+ kg        1500 g and up   1, 2, 3  69.0%     0%      0%
    B             1  Cod H&G 1-2 kg       1500 to 2998 g  1           0%  18.0%      0%
    C             1  Cod H&G 1-4 kg       1500 to 5997 g  1, 2        0%  54.0%      0%
    H             2  Haddock H&G 0.8+ kg  1121 g and up   none        0%     0%   21.4%
    {legend}

    UNSERVED ORDERS
    H (priority 2): Haddock H&G 0.8+ kg for Baltic
      Displaced by C (priority 1), which got the last free chute.

    """
  expect_overview(trip, expected)
}

test "a less urgent order doesn't break a tie between urgent ones" with scenarios {
  trip = """
    chutes 2
    [species]
    Cod | round | 100%
    Ling | round | 100%
    [orders]
    A | Aveiro | Cod | round | 1-5 kg | 1
    B | Humber | Ling | round | 1-5 kg | 1
    C | Baltic | Ling | round | 1+ kg | 2
    [mix winter]
    Cod | 1-5 kg | 40%
    Ling | 2-4 kg | 40%
    """
  expected = """
    MIX winter, setup 72502B

    GRADER SETTINGS
    Species      Whole weight    Chute  Catch  Packed for
    Cod          0 to 999 g          2     0%  (leftovers)
    Cod          1000 to 4999 g      1  40.0%  A
    Cod          5000 g and up       2     0%  (leftovers)
    Ling         0 g and up          2  40.0%  (leftovers)
    (any other)  0 g and up          2  20.0%  (leftovers)

    ORDERS
    Order  Priority  Product            Whole weight    Chutes  First  Later  Missed
    A             1  Cod round 1-5 kg   1000 to 4999 g  1       40.0%     0%      0%
    B             1  Ling round 1-5 kg  1000 to 4999 g  none       0%     0%   40.0%
    C             2  Ling round 1+ kg   1000 g and up   none       0%     0%   40.0%
    {legend}

    UNSERVED ORDERS
    B (priority 1): Ling round 1-5 kg for Humber
      Displaced by A (priority 1), which got the last free chute.
    C (priority 2): Ling round 1+ kg for Baltic
      Displaced by A (priority 1), which got the last free chute.

    """
  expect_overview(trip, expected)
}

test "a less urgent order may share fish at no cost to an urgent one" with scenarios {
  trip = """
    chutes 2
    [species]
    Cod | round | 100%
    [orders]
    A | Aveiro | Cod | round | 4+ kg | 1
    B | Humber | Cod | round | 3-6 kg | 2
    [mix winter]
    Cod | 1-6 kg | 100%
    """
  expected = """
    MIX winter, setup 5C3E5E

    GRADER SETTINGS
    Species      Whole weight    Chute  Catch  Packed for
    Cod          0 to 3999 g         2  60.0%  (leftovers)
    Cod          4000 to 5999 g      1  40.0%  A, B
    Cod          6000 g and up       2     0%  (leftovers)
    (any other)  0 g and up          2     0%  (leftovers)

    ORDERS
    Order  Priority  Product           Whole weight    Chutes  First  Later  Missed
    A             1  Cod round 4+ kg   4000 g and up   1       40.0%     0%      0%
    B             2  Cod round 3-6 kg  3000 to 5999 g  1          0%  40.0%   20.0%
    {legend}

    Every order has a chute.

    """
  expect_overview(trip, expected)
}

test "one gram for an urgent order wins a chute, and the Catch column shows it" with scenarios {
  with_tool(() => {
    write_file(
      "trip",
      """
        chutes 2
        [species]
        Cod | round | 100%
        [orders]
        A | Aveiro | Cod | round | 1000-1001 g | 1
        B | Humber | Cod | round | 4+ kg | 2
        [mix winter]
        Cod | 1-6 kg | 100%
        """,
    )
    stdout = run_command("trip").stdout
    expect stdout.contains("\nCod          1000 to 1000 g      1   <0.1%  A\n")
    expect stdout.contains("\nUNSERVED ORDERS\nB (priority 2)")
  })
}

test "unused chutes are named" with scenarios {
  with_tool(() => {
    write_file("trip", short_trip.replace("chutes 3", "chutes 7"))
    expect run_command("trip").stdout.contains("\nChute 6 is unused.\n")
    write_file("trip", short_trip.replace("chutes 3", "chutes 9223372036854775807"))
    stdout = run_command("trip").stdout
    expect stdout.contains("\nChutes 6 to 9223372036854775806 are unused.\n")
    expect stdout.ends_with("\nEvery order has a chute.\n")
  })
}

test "an order that the mix has no fish for says so" with scenarios {
  with_tool(() => {
    write_file("trip", short_trip.replace("0-2 kg", "1-2 kg"))
    expect run_command("trip").stdout
      .contains("chute.\n  This mix expects no fish in its band.\nC3")
  })
}

test "a mistake in the file exits with 1" with scenarios {
  (trip, message) = each(
    (
      short_trip.replace("Lima | Sei", "Lima | Hyse"),
      "trip:6: 'Hyse' isn't listed under [species] above",
    ),
    ("", "trip: the file lacks the number of chutes at its top, as in 'chutes 6'"),
  )

  expect_mistake(trip, message)
}

test "a wrong option or a missing file exits with 2" with scenarios {
  with_tool(() => {
    expect run_command("trip --chutes 3").exit_code == 2
    expect run_command("x")
      == CommandResult { exit_code: 2, stderr: "chutes: \"x\": no such file or folder\n" }
    expect run_command("--help").stdout.contains("usage")
  })
}

const summer_trip = """
  chutes 3
  [species]
  Cod | H&G | 66,7%
  Haddock | H&G | 70%
  [orders]
  A-1 | Aveiro | Cod | H&G | 1-4 kg | 1
  # B-2 | Humber | Cod | H&G | 4+ kg | 1
  H-3 | Baltic | Haddock | H&G | 1+ kg | 2
  [mix summer]
  Cod | 1-8 kg | 60%
  Haddock | 1-3 kg | 40%
  """

test "an order or a species that's struck out with no space is a mistake" with scenarios {
  (good, bad, line) = each(("# B-2", "#B-2", 7), ("[orders]", "#Redfish\n[orders]", 5))
  expect_mistake(summer_trip.replace(good, bad), "trip:{line}: a comment needs a space after its #")
}

test "a species listed as (any other) is refused, since its fish would get two chutes"
    with scenarios {
  trip = """
    chutes 2
    [species]
    (any other) | x | 50%
    [orders]
    A | Vigo | (any other) | x | 1-2 kg | 1
    [mix winter]
    (any other) | 1-5 kg | 50%
    """
  expect_mistake(
    trip,
    "trip:3: '(any other)' can't be listed, since the sheets use it for the species that aren't",
  )
}

const sheet_names: List<Text> = ["overview.txt", "cards.txt", "labels.txt", "settings.csv"]

test "each mix gets a folder with its own sheets" with scenarios {
  with_tool(() => {
    write_file("trip", short_trip + "\n[mix høst]\nSei | 0-2 kg | 100%\n")
    result = run_command("trip --out out")
    expect result == run_command("trip")
    expect result.stdout.starts_with(read_file("out/winter/overview.txt") else "missing")
    for name in sheet_names {
      expect read_file("out/winter/{name}")?.contains("B02C89") == true
      expect read_file("out/høst/{name}")?.contains("B02C89") == false
    }

    expect read_file("out/høst/settings.csv")?.contains("\nSei,500,999,2,") == true
  })
}

test "a dropped mix's sheets are warned about, and left as they are" with scenarios {
  old_labels = "Humber\nOrder B-2\nCod, H&G\nGrade 4+ kg\nChute 2, setup 979B7F\n"
  expected = """
    MIX summer, setup A41363

    GRADER SETTINGS
    Species      Whole weight    Chute  Catch  Packed for
    Cod          0 to 1499 g         3   4.3%  (leftovers)
    Cod          1500 to 5997 g      1  38.6%  A-1
    Cod          5998 g and up       3  17.2%  (leftovers)
    Haddock      0 to 1428 g         3   8.6%  (leftovers)
    Haddock      1429 g and up       2  31.4%  H-3
    (any other)  0 g and up          3     0%  (leftovers)

    ORDERS
    Order  Priority  Product            Whole weight    Chutes  First  Later  Missed
    A-1           1  Cod H&G 1-4 kg     1500 to 5997 g  1       38.6%     0%      0%
    H-3           2  Haddock H&G 1+ kg  1429 g and up   2       31.4%     0%      0%
    {legend}

    Every order has a chute.

    """
  with_tool(() => {
    write_file("trip", summer_trip)
    write_file("sheets/winter/labels.txt", old_labels)
    expect run_command("trip --out sheets") == CommandResult {
      stdout: expected,
      stderr: "chutes: sheets/winter has sheets that this run didn't write\n",
    }

    expect read_file("sheets/winter/labels.txt") == old_labels
  })
}

fn old_sheets_in(folder: Str) -> Text { "chutes: {folder} has sheets that this run didn't write\n" }

// In order of their names.
const folder_names: List<Text> = ["Winter", "høst", "winter", "winter-2"]

const saved_names: List<Text> =
  sheet_names + ["plan.txt", "stage-1/cards.txt", "stage-10/settings.csv"]

const file_names: List<Text> = saved_names
  + ["notes.txt", "labels.txt.bak", "old/labels.txt", "stage-1/plan.txt", "stage-01/cards.txt"]

type FolderIndex = Int where 0 <= it <= 3
type FileIndex = Int where 0 <= it <= 11
type Action = save(first: FolderIndex, second: FolderIndex) | leave_file(FolderIndex, FileIndex)
type Actions = List<Action> where it.size <= 6

fn contents_of(folder: Str) -> List<Text?> {
  file_names.map(file => read_file("out/{folder}/{file}"))
}

fn expect_save_to_warn(mixes: [Text]) {
  others = folder_names.filter(name => not mixes.has(name))
  before = others.map(name => contents_of(name))
  stale = others.filter(name => saved_names.any(file => read_file("out/{name}/{file}") is not none))
  catches = mixes.map(name => "[mix {name}]\nCod | 1-6 kg | 80%\n").join("")
  write_file("trip", short_trip.cut_text("[mix").0 + catches)
  expect run_command("trip -o out") == CommandResult {
    stdout: run_command("trip").stdout,
    stderr: stale.map(name => old_sheets_in("out/{name}")).join(""),
  }

  expect others.map(name => contents_of(name)) == before
}

test "after any saves, each sheet is this run's or is warned about and unchanged" (actions: Actions)
    with scenarios {
  with_tool(() => {
    write_file("out/labels.txt", "This isn't in a mix's folder.")
    for action in actions + [:save(1, 1)] {
      match action {
        :leave_file(folder, file) =>
          write_file("out/{folder_names[folder]}/{file_names[file]}", "x")
        :save(first, second) => {
          var mixes: List<Text> = [folder_names[first], folder_names[second]]
          mixes.dedup_by(name => name.lower_ascii())
          expect_save_to_warn(mixes)
        }
      }
    }
  })
}

test "a dropped mix's plan or stages are warned about once, and left as they are" with scenarios {
  paths: List<Text> = each(["plan.txt"], ["stage-2/labels.txt"], saved_names)
  with_tool(() => {
    for path in paths { write_file("out/autumn/{path}", "old") }
    for path in ["stage-1", "stage-2/notes.txt", "plan.txt/page"] {
      write_file("out/spring/{path}", "x")
    }

    before = paths_in("out/autumn")
    expect run_command("trip -o out").stderr == old_sheets_in("out/autumn")
    expect paths_in("out/autumn") == before
    expect paths.all(path => read_file("out/autumn/{path}") == "old")
  })
}

test "a folder that's written under another spelling isn't warned about" with scenarios {
  with_tool(() => {
    main_host().edit_disk(disk => { disk.ignores_case = true })
    write_file("out/WINTER/labels.txt", "old")
    expect run_command("trip -o out").stderr == ""
    expect read_file("out/WINTER/labels.txt")?.contains("B02C89") == true
  })
}

test "a warning is one line, and a folder with a sheet's name isn't a sheet" with scenarios {
  with_tool(() => {
    for path in ["last year/cards.txt", "two\nlines/cards.txt", "scans/labels.txt/page"] {
      write_file("out/{path}", "x")
    }

    expect run_command("trip -o out/").stderr
      == old_sheets_in("out/last year") + old_sheets_in(`out/two\x0alines`)
  })
}

test "a folder that can't be looked into is warned of, and hides no other" with scenarios {
  with_tool(() => {
    for name in ["autumn", "spring"] { write_file("out/{name}/overview.txt", "old") }
    main_host().edit_disk(disk => { disk.denied = ["out/autumn/overview.txt"] })
    expect run_command("trip -o out") == CommandResult {
      stdout: run_command("trip").stdout,
      stderr: "chutes: couldn't look through out for old sheets: "
        + "\"out/autumn/overview.txt\": access is denied\n"
        + old_sheets_in("out/spring"),
    }
  })
}

test "an output folder that can't be looked through is warned of instead" with scenarios {
  with_tool(() => {
    write_file("out/autumn/overview.txt", "old")
    main_host().edit_disk(disk => { disk.denied = ["out/autumn"] })
    expect run_command("trip -o out") == CommandResult {
      stdout: run_command("trip").stdout,
      stderr: "chutes: couldn't look through out for old sheets: \"out\": access is denied\n",
    }
  })
}

test "whatever fails, old sheets are unchanged, and only a save that succeeds warns"
    with scenarios {
  with_tool(() => {
    write_file("out/autumn/labels.txt", "old")
    var result = CommandResult {}
    simulate(() => { result = run_command("trip -o out") })

    expect read_file("out/autumn/labels.txt") == "old"
    if result.exit_code == 0 {
      expect result.stderr == old_sheets_in("out/autumn")
        or result.stderr.starts_with("chutes: couldn't look through out for old sheets: ")
    } else {
      expect not result.stderr.contains("didn't write")
    }
  })
}

test "the foreman's file is never replaced, and a failed save exits with 3" with scenarios {
  with_tool(() => {
    expect run_command("trip -o out").exit_code == 0
    write_file("out/winter/labels.txt", short_trip)
    expect run_command("out/winter/labels.txt -o out") == CommandResult {
      exit_code: 3,
      stderr: "chutes: the sheets weren't all saved: one would replace out/winter/labels.txt\n",
    }

    expect read_file("out/winter/labels.txt") == short_trip
    expect run_command("trip -o trip").exit_code == 3
  })
}

// Returns the paths of all that is in a folder, at any depth. Those of folders end in a slash.
fn paths_in(folder: Str) -> List<Text> {
  var paths = List<Text>()
  main_host().edit_disk(disk => {
    for path, _ in disk.files {
      if path.strip_prefix("{folder}/") is some(rest) { paths.push(rest) }
    }

    for path, _ in disk.folders {
      if path.strip_prefix("{folder}/") is some(rest) { paths.push("{rest}/") }
    }
  })

  paths.sorted()
}

test "saving removes an earlier plan and its stages, and nothing else" with scenarios {
  old_sheets: List<Text> = ["plan.txt", "stage-3/labels.txt", "stage-12/cards.txt"]
    + sheet_names.map(name => "stage-1/{name}")
  others: List<Text> = [
    "notes.txt", "stage-2", "stage-3/notes.txt", "stage-3/plan.txt", "stage-3/old/cards.txt",
    "stage-0/cards.txt", "stage-01/cards.txt", "stage-1-old/cards.txt", "stage-/cards.txt",
    "Stage-4/cards.txt",
  ]

  with_tool(() => {
    for path in old_sheets + others { write_file("out/winter/{path}", "old") }
    expect run_command("trip -o out") == run_command("trip")
    paths = paths_in("out/winter")
    expect paths.filter(path => not path.ends_with("/")) == (others + sheet_names).sorted()
    expect not paths.has("stage-1/") and not paths.has("stage-12/") and paths.has("stage-3/")
    expect others.all(path => read_file("out/winter/{path}") == "old")
  })
}

test "a stage under another spelling is removed from a disk that ignores case" with scenarios {
  with_tool(() => {
    main_host().edit_disk(disk => { disk.ignores_case = true })
    write_file("out/winter/STAGE-4/Cards.txt", "old")
    expect run_command("trip -o out").exit_code == 0
    expect paths_in("out/winter") == sheet_names.sorted()
  })
}

test "the foreman's file stays if it only has the name of an old sheet" with scenarios {
  source = "out/winter/{each("plan.txt", "stage-2/cards.txt")}"
  with_tool(() => {
    write_file("out/winter/stage-2/labels.txt", "old")
    write_file(source, short_trip)
    expect run_command("{source} -o out") == run_command("trip")
    expect read_file(source) == short_trip
    expect read_file("out/winter/stage-2/labels.txt") is none
  })
}

test "whatever fails, a folder never has sheets from two setups" with scenarios {
  with_tool(() => {
    expect run_command("trip -o out").exit_code == 0
    write_file("trip", short_trip.replace("chutes 3", "chutes 4"))
    var exit_code = 0
    simulate(() => { exit_code = run_command("trip -o out").exit_code })

    left = sheet_names.filter_map(name => read_file("out/winter/{name}"))
    old_sheets = left.count(text => text.contains("B02C89"))
    expect old_sheets == 0 or old_sheets == left.size
    if exit_code == 0 { expect (left.size, old_sheets) == (4, 0) }
  })
}

test "two runs at once act as if one ran after the other" with scenarios {
  with_tool(() => {
    write_file("other", short_trip.replace("chutes 3", "chutes 4"))
    check_concurrent("trip -o out", "other -o out")
  })
}

test "of two runs at once with different mixes, the later warns of the other's" with scenarios {
  with_tool(() => {
    write_file("other", summer_trip)
    var warnings = List<Text>()
    simulate(only: [], () => {
      warnings = tasks.map(["trip", "other"], file => run_command("{file} -o out").stderr)
    })

    expect warnings == ["", old_sheets_in("out/winter")]
      or warnings == [old_sheets_in("out/summer"), ""]
  })
}

const staged_trip = """
  chutes 3
  [species]
  Cod | H&G | 66,7%
  Saithe | H&G | 75%
  [orders]
  A-1 | Aveiro | Cod | H&G | 1-2 kg | 1 | 10 t
  A-2 | Aveiro | Cod | H&G | 2+ kg | 1 | 24,5 t
  S-3 | Klipp | Saithe | H&G | 1,5+ kg | 2 | 12000 kg
  [mix winter]
  catch 100 t
  Cod | 1-6 kg | 70%
  Saithe | 1-5 kg | 25%
  """

test "each stage gets an overview, and the plan follows them" with scenarios {
  expected = """
    MIX winter, stage 1, setup 077330

    GRADER SETTINGS
    Species      Whole weight    Chute  Catch  Packed for
    Cod          0 to 1499 g         3   7.0%  (leftovers)
    Cod          1500 to 2998 g      1  21.0%  A-1
    Cod          2999 g and up       2  42.0%  A-2
    Saithe       0 g and up          3  25.0%  (leftovers)
    (any other)  0 g and up          3   5.0%  (leftovers)

    ORDERS
    Order  Priority  Product             Whole weight    Chutes  First  Later  Missed
    A-1           1  Cod H&G 1-2 kg      1500 to 2998 g  1       21.0%     0%      0%
    A-2           1  Cod H&G 2+ kg       2999 g and up   2       42.0%     0%      0%
    S-3           2  Saithe H&G 1.5+ kg  2000 g and up   none       0%     0%   18.8%
    {legend}

    UNSERVED ORDERS
    S-3 (priority 2): Saithe H&G 1.5+ kg for Klipp
      Displaced by A-1 (priority 1), which got the last free chute.


    MIX winter, stage 2, setup C6D9C7

    GRADER SETTINGS
    Species      Whole weight   Chute  Catch  Packed for
    Cod          0 to 2998 g        3  28.0%  (leftovers)
    Cod          2999 g and up      1  42.0%  A-2
    Saithe       0 to 1999 g        3   6.3%  (leftovers)
    Saithe       2000 g and up      2  18.8%  S-3
    (any other)  0 g and up         3   5.0%  (leftovers)

    ORDERS
    Order  Priority  Product             Whole weight   Chutes  First  Later  Missed
    A-2           1  Cod H&G 2+ kg       2999 g and up  1       42.0%     0%      0%
    S-3           2  Saithe H&G 1.5+ kg  2000 g and up  2       18.8%     0%      0%
    {legend}

    Every order has a chute.


    MIX winter, stage 3, setup 02AED7

    GRADER SETTINGS
    Species      Whole weight   Chute  Catch  Packed for
    Cod          0 g and up         3  70.0%  (leftovers)
    Saithe       0 to 1999 g        3   6.3%  (leftovers)
    Saithe       2000 g and up      1  18.8%  S-3
    (any other)  0 g and up         3   5.0%  (leftovers)
    Chute 2 is unused.

    ORDERS
    Order  Priority  Product             Whole weight   Chutes  First  Later  Missed
    S-3           2  Saithe H&G 1.5+ kg  2000 g and up  1       18.8%     0%      0%
    {legend}

    Every order has a chute.


    PLAN winter, catch 100000 kg

    Stage  Setup   From kg   To kg  Filled
        1  077330        0   71440  A-1
        2  C6D9C7    71440   87427  A-2
        3  02AED7    87427  100000  none

    Order  Priority  Wanted kg  Packed kg  Short kg  First stage
    A-1           1      10000      10000         0            1
    A-2           1      24500      24500         0            1
    S-3           2      12000       4016      7984            2

    Leftovers: 42920 kg of whole fish

    """
  expect_overview(staged_trip, expected)
}

fn stage_paths(stages: Int) -> List<Text> {
  var paths: List<Text> = ["plan.txt"]
  for number in 1..=stages {
    paths += ["stage-{number}/"] + sheet_names.map(name => "stage-{number}/{name}")
  }

  paths.sorted()
}

fn saved(path: Str) -> Text {
  read_file("out/winter/{path}") else panic("{path} was saved")
}

test "a staged mix's folder has the plan as printed, and each stage's four sheets" with scenarios {
  with_tool(() => {
    write_file("trip", staged_trip)
    result = run_command("trip -o out")
    expect result == run_command("trip")
    expect paths_in("out/winter") == stage_paths(3)
    overviews = [1, 2, 3].map(number => saved("stage-{number}/overview.txt"))
    expect result.stdout == (overviews + [saved("plan.txt")]).join("\n\n")

    // Stage 2 has the sheets of a trip that has no A-1 and isn't planned in stages.
    second = sheet_names.map(name => saved("stage-2/{name}"))
    plain = staged_trip.replace("A-1", "# A-1").replace("catch", "# catch")
    write_file("trip", plain.replace(" | 24,5 t", "").replace(" | 12000 kg", ""))
    expect run_command("trip -o out").exit_code == 0
    expect second == sheet_names.map(name => saved(name).replace("winter,", "winter, stage 2,"))
    expect second[1].ends_with("\nMix winter, stage 2, setup C6D9C7\n")
  })
}

test "a new sheet never replaces the foreman's file, and the old plan then stays" with scenarios {
  source = "out/winter/{each("plan.txt", "stage-3/labels.txt")}"
  with_tool(() => {
    write_file("trip", staged_trip)
    expect run_command("trip -o out").exit_code == 0
    write_file(source, staged_trip)
    expect run_command("{source} -o out") == CommandResult {
      exit_code: 3,
      stderr: "chutes: the sheets weren't all saved: one would replace {source}\n",
    }

    expect read_file(source) == staged_trip
    expect paths_in("out/winter") == stage_paths(3)
  })
}

test "a later label packs nothing until the first is filled" with scenarios {
  trip = """
    chutes 2
    [species]
    Cod | H&G | 50%
    Cod | round | 100%
    [orders]
    B | Humber | Cod | round | 2-4 kg | 2
    A | Aveiro | Cod | H&G | 1-2 kg | 1 | 800 kg
    [mix summer]
    Cod | 1-5 kg | 80%
    catch 10 t
    """
  expected = """
    MIX summer, stage 1, setup 43A9F7

    GRADER SETTINGS
    Species      Whole weight    Chute  Catch  Packed for
    Cod          0 to 1999 g         2  20.0%  (leftovers)
    Cod          2000 to 3999 g      1  40.0%  A, B
    Cod          4000 g and up       2  20.0%  (leftovers)
    (any other)  0 g and up          2  20.0%  (leftovers)

    ORDERS
    Order  Priority  Product           Whole weight    Chutes  First  Later  Missed
    A             1  Cod H&G 1-2 kg    2000 to 3999 g  1       40.0%     0%      0%
    B             2  Cod round 2-4 kg  2000 to 3999 g  1          0%  40.0%      0%
    {legend}

    Every order has a chute.


    MIX summer, stage 2, setup 231EA7

    GRADER SETTINGS
    Species      Whole weight    Chute  Catch  Packed for
    Cod          0 to 1999 g         2  20.0%  (leftovers)
    Cod          2000 to 3999 g      1  40.0%  B
    Cod          4000 g and up       2  20.0%  (leftovers)
    (any other)  0 g and up          2  20.0%  (leftovers)

    ORDERS
    Order  Priority  Product           Whole weight    Chutes  First  Later  Missed
    B             2  Cod round 2-4 kg  2000 to 3999 g  1       40.0%     0%      0%
    {legend}

    Every order has a chute.


    PLAN summer, catch 10000 kg

    Stage  Setup   From kg  To kg  Filled
        1  43A9F7        0   4000  A
        2  231EA7     4000  10000  none

    Order  Priority  Wanted kg  Packed kg  Short kg  First stage
    A             1        800        800         0            1
    B             2          -       2400         -            2

    Leftovers: 6000 kg of whole fish

    """
  with_tool(() => {
    write_file("trip", trip)
    write_file("sheets/winter/stage-1/cards.txt", "old")
    expect run_command("trip --out sheets")
      == CommandResult { stdout: expected, stderr: old_sheets_in("sheets/winter") }
  })
}

test "orders that are filled together end one stage, and the rest is leftovers" with scenarios {
  trip = """
    chutes 3
    [species]
    Cod | H&G | 50%
    Haddock | H&G | 75%
    [orders]
    H | Humber | Haddock | H&G | 0,75+ kg | 2 | 3 t
    C | Aveiro | Cod | H&G | 1+ kg | 1 | 4 t
    [mix m]
    catch 50 t
    Cod | 2-6 kg | 60%
    Haddock | 1-3 kg | 30%
    """
  expected = """
    MIX m, stage 1, setup 9C8468

    GRADER SETTINGS
    Species      Whole weight   Chute  Catch  Packed for
    Cod          0 to 1999 g        3     0%  (leftovers)
    Cod          2000 g and up      1  60.0%  C
    Haddock      0 to 999 g         3     0%  (leftovers)
    Haddock      1000 g and up      2  30.0%  H
    (any other)  0 g and up         3  10.0%  (leftovers)

    ORDERS
    Order  Priority  Product               Whole weight   Chutes  First  Later  Missed
    C             1  Cod H&G 1+ kg         2000 g and up  1       60.0%     0%      0%
    H             2  Haddock H&G 0.75+ kg  1000 g and up  2       30.0%     0%      0%
    {legend}

    Every order has a chute.


    PLAN m, catch 50000 kg

    Stage  Setup   From kg  To kg  Filled
        1  9C8468        0  13333  C, H

    Order  Priority  Wanted kg  Packed kg  Short kg  First stage
    C             1       4000       4000         0            1
    H             2       3000       3000         0            1

    Leftovers: 38000 kg of whole fish

    """
  expect_overview(trip, expected)
}

test "no stage follows once the catch is in, and an order that's nearly filled is short"
    with scenarios {
  trip = """
    chutes 2
    [species]
    Cod | H&G | 60%
    Saithe | H&G | 75%
    [orders]
    C | Aveiro | Cod | H&G | 1,2+ kg | 1 | 3 t
    S | Klipp | Saithe | H&G | 1,5+ kg | 2 | 1 t
    [mix exact]
    catch 10 t
    Cod | 2-6 kg | 50%
    Saithe | 2-4 kg | 50%
    [mix nearly]
    catch 9999 kg
    Cod | 2-6 kg | 50%
    Saithe | 2-4 kg | 50%
    """
  expected = """
    MIX exact, stage 1, setup A5E048

    GRADER SETTINGS
    Species      Whole weight   Chute  Catch  Packed for
    Cod          0 to 1999 g        2     0%  (leftovers)
    Cod          2000 g and up      1  50.0%  C
    Saithe       0 g and up         2  50.0%  (leftovers)
    (any other)  0 g and up         2     0%  (leftovers)

    ORDERS
    Order  Priority  Product             Whole weight   Chutes  First  Later  Missed
    C             1  Cod H&G 1.2+ kg     2000 g and up  1       50.0%     0%      0%
    S             2  Saithe H&G 1.5+ kg  2000 g and up  none       0%     0%   50.0%
    {legend}

    UNSERVED ORDERS
    S (priority 2): Saithe H&G 1.5+ kg for Klipp
      Displaced by C (priority 1), which got the last free chute.


    PLAN exact, catch 10000 kg

    Stage  Setup   From kg  To kg  Filled
        1  A5E048        0  10000  C

    Order  Priority  Wanted kg  Packed kg  Short kg  First stage
    C             1       3000       3000         0            1
    S             2       1000          0      1000         none

    Leftovers: 5000 kg of whole fish


    MIX nearly, stage 1, setup A5E048

    GRADER SETTINGS
    Species      Whole weight   Chute  Catch  Packed for
    Cod          0 to 1999 g        2     0%  (leftovers)
    Cod          2000 g and up      1  50.0%  C
    Saithe       0 g and up         2  50.0%  (leftovers)
    (any other)  0 g and up         2     0%  (leftovers)

    ORDERS
    Order  Priority  Product             Whole weight   Chutes  First  Later  Missed
    C             1  Cod H&G 1.2+ kg     2000 g and up  1       50.0%     0%      0%
    S             2  Saithe H&G 1.5+ kg  2000 g and up  none       0%     0%   50.0%
    {legend}

    UNSERVED ORDERS
    S (priority 2): Saithe H&G 1.5+ kg for Klipp
      Displaced by C (priority 1), which got the last free chute.


    PLAN nearly, catch 9999 kg

    Stage  Setup   From kg  To kg  Filled
        1  A5E048        0   9999  none

    Order  Priority  Wanted kg  Packed kg  Short kg  First stage
    C             1       3000       2999         1            1
    S             2       1000          0      1000         none

    Leftovers: 4999 kg of whole fish

    """
  expect_overview(trip, expected)
}

test "without quantities, only a mix that has a catch is staged" with scenarios {
  trip = """
    chutes 3
    [species]
    Cod | H&G | 66,7%
    [orders]
    C | Aveiro | Cod | H&G | 1+ kg | 1
    [mix plain]
    Cod | 1-5 kg | 90%
    [mix staged]
    catch 7,5 t
    Cod | 1-5 kg | 90%
    """
  expected = """
    MIX plain, setup 371545

    GRADER SETTINGS
    Species      Whole weight   Chute  Catch  Packed for
    Cod          0 to 1499 g        3  11.3%  (leftovers)
    Cod          1500 g and up      1  78.8%  C
    (any other)  0 g and up         3  10.0%  (leftovers)
    Chute 2 is unused.

    ORDERS
    Order  Priority  Product        Whole weight   Chutes  First  Later  Missed
    C             1  Cod H&G 1+ kg  1500 g and up  1       78.8%     0%      0%
    {legend}

    Every order has a chute.


    MIX staged, stage 1, setup 371545

    GRADER SETTINGS
    Species      Whole weight   Chute  Catch  Packed for
    Cod          0 to 1499 g        3  11.3%  (leftovers)
    Cod          1500 g and up      1  78.8%  C
    (any other)  0 g and up         3  10.0%  (leftovers)
    Chute 2 is unused.

    ORDERS
    Order  Priority  Product        Whole weight   Chutes  First  Later  Missed
    C             1  Cod H&G 1+ kg  1500 g and up  1       78.8%     0%      0%
    {legend}

    Every order has a chute.


    PLAN staged, catch 7500 kg

    Stage  Setup   From kg  To kg  Filled
        1  371545        0   7500  none

    Order  Priority  Wanted kg  Packed kg  Short kg  First stage
    C             1          -       3939         -            1

    Leftovers: 1593 kg of whole fish

    """
  expect_overview(trip, expected)
}

test "a missing catch, a second one or an unclear quantity is a mistake" with scenarios {
  (trip, message) = each(
    (
      staged_trip + "\n[mix summer]\nCod | 1-4 kg | 50%",
      "trip: the file lacks a catch like 'catch 400 t' under [mix summer], "
        + "since orders have quantities",
    ),
    (staged_trip + "\ncatch 80 t", "trip:13: the catch of mix winter is given twice"),
    (
      staged_trip.replace("12000 kg", "12,000 kg"),
      "trip:8: '12,000 kg' isn't a weight like 2.5 t or 800 kg "
        + "(1 kg to 100000 t, with no decimals in kg and up to three in t)",
    ),
  )

  expect_mistake(trip, message)
}

// Returns trips that have no stages, one and three. The buyer's name changes every setup code.
fn trips_to_save(buyer: Str) -> List<Text> {
  [
    short_trip.replace("Vigo", buyer),
    staged_trip.replace("Aveiro", buyer).replace("100 t", "50 t"),
    staged_trip.replace("Aveiro", buyer).replace("Klipp", buyer),
  ]
}

// A save that's cut short may leave a hidden draft, which isn't a sheet.
fn sheets_in(folder: Str) -> List<(Text, Text?)> {
  paths = paths_in(folder).filter(path => {
    path == "plan.txt" or sheet_names.any(name => path.cut_last('/').1 == name or path == name)
  })

  paths.map(path => (path, read_file("{folder}/{path}")))
}

test "whatever fails, a folder never has sheets from two plans, or a plan that lacks a stage"
    with scenarios {
  set_time_limit(120s)
  (before, after) = each((0, 2), (2, 0), (2, 1), (1, 2))
  with_tool(() => {
    write_file("earlier", trips_to_save("Lima")[before])
    write_file("trip", trips_to_save("Riga")[after])
    expect run_command("earlier -o out").exit_code == 0
    expect run_command("trip -o fresh").exit_code == 0
    (old_sheets, new_sheets) = (sheets_in("out/winter"), sheets_in("fresh/winter"))
    expect not old_sheets.any(sheet => new_sheets.has(sheet))

    var exit_code = 0
    simulate(() => { exit_code = run_command("trip -o out").exit_code })

    left = sheets_in("out/winter")
    expect left.all(sheet => old_sheets.has(sheet)) or left.all(sheet => new_sheets.has(sheet))
    if left.any(sheet => sheet.0 == "plan.txt") { expect left == old_sheets or left == new_sheets }
    if exit_code == 0 { expect left == new_sheets }

    expect run_command("trip -o out").exit_code == 0
    expect sheets_in("out/winter") == new_sheets
  })
}

// Saves two mixes of three stages over an earlier run's, with a link at this path in "out". Returns
// the result, and whether all else in "out" is as it was.
fn save_with_link(path: Str, target: Str) -> (CommandResult, Bool) {
  summer = "\n[mix summer]\ncatch 100 t\nCod | 1-6 kg | 80%\nSaithe | 1-5 kg | 20%"
  write_file("trip", staged_trip + summer)
  for folder in ["winter", "winter/stage-1", "winter/keep", "summer/stage-4"] {
    write_file("out/{folder}/cards.txt", "old")
  }

  out = io.Folder.open_to_edit("out")
  out.remove_tree(path)
  file_details.make_symlink_below(out, path, target)
  before = (paths_in("out"), sheets_in("out"))
  result = run_command("trip -o out")
  (result, (paths_in("out"), sheets_in("out")) == before)
}

// Returns where a link at this path in "out" might lead, each as seen from the link.
fn link_targets(path: Str) -> List<Text> {
  ["winter", "summer", "winter/stage-1", "winter/keep", "winter/keep/cards.txt", "missing"].map(
    target => "../".repeat(path.count("/")) + target
  )
}

test "a link for a mix or a stage stops the whole save, wherever it leads" with scenarios {
  path = each("winter", "summer", "winter/stage-2", "winter/stage-9", "summer/stage-1")
  target = each(link_targets(path))
  with_tool(() => {
    stderr = "chutes: nothing was saved, since out/{path} is a link: remove or rename it\n"
    expect save_with_link(path, target) == (CommandResult { exit_code: 3, stderr }, true)
  })
}

test "with a link of any other name, every mix and stage gets its own sheets" with scenarios {
  set_time_limit(120s)
  path = each("autumn", "stage-1", "winter/Stage-2", "winter/stage-02", "winter/keep/stage-1")
  target = each(link_targets(path))
  with_tool(() => {
    (result, _) = save_with_link(path, target)
    expect result == run_command("trip -o fresh")
    expect sheets_in("out").filter(sheet => sheet.0 != "winter/keep/cards.txt")
      == sheets_in("fresh")
    expect read_file("out/winter/keep/cards.txt") == "old"
  })
}

test "no sheet is saved through a link to another" with scenarios {
  // The link is replaced, unless it leads out of its folder.
  (target, exit_code) = each(("cards.txt", 0), ("../keep/cards.txt", 3))
  with_tool(() => {
    (result, is_unchanged) = save_with_link("winter/stage-1/labels.txt", target)
    expect (result.exit_code, is_unchanged) == (exit_code, exit_code == 3)
    expect run_command("trip -o fresh").exit_code == 0
    expect is_unchanged or sheets_in("out/winter/stage-1") == sheets_in("fresh/winter/stage-1")
  })
}

test "a link under another spelling stops the save on a disk that ignores case" with scenarios {
  path = each("SUMMER", "winter/Stage-2")
  with_tool(() => {
    main_host().edit_disk(disk => { disk.ignores_case = true })
    (result, is_unchanged) = save_with_link(path, "winter/stage-1")
    expect result.exit_code == 3 and is_unchanged
    expect result.stderr.contains("out/{path.lower_ascii()} is a link")
  })
}

test "two runs at once leave one plan, and only its stages" with scenarios {
  set_time_limit(120s)
  with_tool(() => {
    write_file("trip", trips_to_save("Lima")[2])
    write_file("other", trips_to_save("Riga")[1])
    check_concurrent("trip -o out", "other -o out")
  })
}

test "the settings are in the grader's steps, and the orders keep their exact bands"
    with scenarios {
  trip = """
    chutes 4
    step 10 g
    [species]
    Saithe | H&G | 74%
    [orders]
    S-1 | Klipp | Saithe | H&G | 0,5-1,2 kg | 1
    S-2 | Klipp | Saithe | H&G | 2,3+ kg    | 1
    [mix bank]
    Saithe | 0,5-4,5 kg | 100%
    """
  expected = """
    MIX bank, setup FC1113

    GRADER SETTINGS
    Species      Whole weight    Chute  Catch  Packed for
    Saithe       0 to 679 g          4   4.5%  (leftovers)
    Saithe       680 to 1619 g       1  23.5%  S-1
    Saithe       1620 to 3109 g      4  37.3%  (leftovers)
    Saithe       3110 g and up       2  34.8%  S-2
    (any other)  0 g and up          4     0%  (leftovers)
    Chute 3 is unused.

    ORDERS
    Order  Priority  Product                Whole weight   Chutes  First  Later  Missed
    S-1           1  Saithe H&G 0.5-1.2 kg  676 to 1621 g  1       23.5%     0%    0.2%
    S-2           1  Saithe H&G 2.3+ kg     3109 g and up  2       34.8%     0%   <0.1%
    {legend}

    Every order has a chute.

    """
  expect_overview(trip, expected)
}

test "a displacing chute is named with its range as set" with scenarios {
  trip = """
    step 50 g
    chutes 3
    [species]
    Cod     | J-cut | 60%
    Haddock | H&G   | 71,4%
    [orders]
    A-1 | Aveiro  | Cod     | J-cut | 0,8-2,5 kg | 1
    B-2 | Humber  | Cod     | J-cut | 2-2,5 kg   | 3
    H-3 | Grimsby | Haddock | H&G   | 0-800 g    | 2
    [mix winter]
    Cod     | 1-5 kg       | 70%
    Haddock | 625-1625 g   | 25%
    """
  expected = """
    MIX winter, setup B9575A

    GRADER SETTINGS
    Species      Whole weight    Chute  Catch  Packed for
    Cod          0 to 1349 g         3   6.1%  (leftovers)
    Cod          1350 to 4149 g      1  49.0%  A-1
    Cod          4150 g and up       3  14.9%  (leftovers)
    Haddock      0 to 1099 g         2  11.9%  H-3
    Haddock      1100 g and up       3  13.1%  (leftovers)
    (any other)  0 g and up          3   5.0%  (leftovers)

    ORDERS
    Order  Priority  Product               Whole weight    Chutes  First  Later  Missed
    A-1           1  Cod J-cut 0.8-2.5 kg  1334 to 4166 g  1       49.0%     0%    0.6%
    H-3           2  Haddock H&G 0-800 g   0 to 1120 g     2       11.9%     0%    0.5%
    B-2           3  Cod J-cut 2-2.5 kg    3334 to 4166 g  none       0%     0%   14.6%
    {legend}

    UNSERVED ORDERS
    B-2 (priority 3): Cod J-cut 2-2.5 kg for Humber
      Displaced by A-1 (priority 1), whose grade 0.8-2.5 kg takes 1350 to 4149 g on chute 1.
      Displaced by H-3 (priority 2), which got the last free chute.

    """
  expect_overview(trip, expected)
}

test "a step of 1 g moves nothing" with scenarios {
  trip = """
    chutes 3
    step 1 g
    [species]
    Cod | H&G | 66,7%
    [orders]
    A-1 | Aveiro | Cod | H&G | 1-2,5 kg | 1
    A-2 | Aveiro | Cod | H&G | 2,5+ kg  | 1
    [mix winter]
    Cod | 1-6 kg | 100%
    """
  expected = """
    MIX winter, setup EC8EBE

    GRADER SETTINGS
    Species      Whole weight    Chute  Catch  Packed for
    Cod          0 to 1499 g         3  10.0%  (leftovers)
    Cod          1500 to 3748 g      1  45.0%  A-1
    Cod          3749 g and up       2  45.0%  A-2
    (any other)  0 g and up          3     0%  (leftovers)

    ORDERS
    Order  Priority  Product           Whole weight    Chutes  First  Later  Missed
    A-1           1  Cod H&G 1-2.5 kg  1500 to 3748 g  1       45.0%     0%      0%
    A-2           1  Cod H&G 2.5+ kg   3749 g and up   2       45.0%     0%      0%
    {legend}

    Every order has a chute.

    """
  expect_overview(trip, expected)
}

test "a step of 1000 g leaves a band just the kilograms that are all in it" with scenarios {
  trip = """
    chutes 3
    step 1000 g
    [species]
    Cod | H&G | 66,7%
    [orders]
    A-1 | Aveiro | Cod | H&G | 2,5-3,5 kg | 1
    [mix winter]
    Cod | 1,5-6,5 kg | 100%
    """
  expected = """
    MIX winter, setup 3E4841

    GRADER SETTINGS
    Species      Whole weight    Chute  Catch  Packed for
    Cod          0 to 3999 g         3  50.0%  (leftovers)
    Cod          4000 to 4999 g      1  20.0%  A-1
    Cod          5000 g and up       3  30.0%  (leftovers)
    (any other)  0 g and up          3     0%  (leftovers)
    Chute 2 is unused.

    ORDERS
    Order  Priority  Product             Whole weight    Chutes  First  Later  Missed
    A-1           1  Cod H&G 2.5-3.5 kg  3749 to 5247 g  1       20.0%     0%   10.0%
    {legend}

    Every order has a chute.

    """
  expect_overview(trip, expected)
}

test "a step out of range, or a second one, is a mistake on its line" with scenarios {
  size_rule = "the step has to be a whole number of grams from 1 to 1000, as in 'step 10 g'"
  (top, message) = each(
    ("chutes 3\nstep 0 g", "trip:2: {size_rule}"),
    ("chutes 3\nstep 1001 g", "trip:2: {size_rule}"),
    ("step 50 g\nchutes 3\nstep 50 g", "trip:3: the step is given twice"),
  )

  expect_mistake(short_trip.replace("chutes 3", top), message)
}

test "every stage is set in steps, and the plan follows from the ranges as set" with scenarios {
  trip = """
    chutes 3
    step 50 g
    [species]
    Cod    | J-cut | 60%
    Saithe | H&G   | 74%
    [orders]
    A-1 | Aveiro | Cod    | J-cut | 0,5-1,5 kg | 1 | 6 t
    A-2 | Aveiro | Cod    | J-cut | 1,5-2,5 kg | 1 | 20 t
    S-3 | Klipp  | Saithe | H&G   | 1,5+ kg    | 2 | 8 t
    [mix winter]
    catch 100 t
    Cod    | 0,5-4,5 kg | 70%
    Saithe | 1-5 kg     | 25%
    """
  expected = """
    MIX winter, stage 1, setup FE452D

    GRADER SETTINGS
    Species      Whole weight    Chute  Catch  Packed for
    Cod          0 to 849 g          3   6.1%  (leftovers)
    Cod          850 to 2499 g       1  28.9%  A-1
    Cod          2500 to 4149 g      2  28.9%  A-2
    Cod          4150 g and up       3   6.1%  (leftovers)
    Saithe       0 g and up          3  25.0%  (leftovers)
    (any other)  0 g and up          3   5.0%  (leftovers)

    ORDERS
    Order  Priority  Product               Whole weight    Chutes  First  Later  Missed
    A-1           1  Cod J-cut 0.5-1.5 kg  834 to 2499 g   1       28.9%     0%    0.3%
    A-2           1  Cod J-cut 1.5-2.5 kg  2500 to 4166 g  2       28.9%     0%    0.3%
    S-3           2  Saithe H&G 1.5+ kg    2028 g and up   none       0%     0%   18.6%
    {legend}

    UNSERVED ORDERS
    S-3 (priority 2): Saithe H&G 1.5+ kg for Klipp
      Displaced by A-2 (priority 1), which got the last free chute.


    MIX winter, stage 2, setup 47F153

    GRADER SETTINGS
    Species      Whole weight    Chute  Catch  Packed for
    Cod          0 to 2499 g         3  35.0%  (leftovers)
    Cod          2500 to 4149 g      1  28.9%  A-2
    Cod          4150 g and up       3   6.1%  (leftovers)
    Saithe       0 to 2049 g         3   6.6%  (leftovers)
    Saithe       2050 g and up       2  18.4%  S-3
    (any other)  0 g and up          3   5.0%  (leftovers)

    ORDERS
    Order  Priority  Product               Whole weight    Chutes  First  Later  Missed
    A-2           1  Cod J-cut 1.5-2.5 kg  2500 to 4166 g  1       28.9%     0%    0.3%
    S-3           2  Saithe H&G 1.5+ kg    2028 g and up   2       18.4%     0%    0.1%
    {legend}

    Every order has a chute.


    MIX winter, stage 3, setup CD191F

    GRADER SETTINGS
    Species      Whole weight    Chute  Catch  Packed for
    Cod          0 to 2499 g         3  35.0%  (leftovers)
    Cod          2500 to 4149 g      1  28.9%  A-2
    Cod          4150 g and up       3   6.1%  (leftovers)
    Saithe       0 g and up          3  25.0%  (leftovers)
    (any other)  0 g and up          3   5.0%  (leftovers)
    Chute 2 is unused.

    ORDERS
    Order  Priority  Product               Whole weight    Chutes  First  Later  Missed
    A-2           1  Cod J-cut 1.5-2.5 kg  2500 to 4166 g  1       28.9%     0%    0.3%
    {legend}

    Every order has a chute.


    PLAN winter, catch 100000 kg

    Stage  Setup   From kg   To kg  Filled
        1  FE452D        0   34632  A-1
        2  47F153    34632   93266  S-3
        3  CD191F    93266  100000  none

    Order  Priority  Wanted kg  Packed kg  Short kg  First stage
    A-1           1       6000       6000         0            1
    A-2           1      20000      17325      2675            1
    S-3           2       8000       8000         0            2

    Leftovers: 50314 kg of whole fish

    """
  expect_overview(trip, expected)
}

test "an order whose band holds no whole step is named, and packs nothing" with scenarios {
  trip = """
    chutes 2
    step 50 g
    [species]
    Cod | round | 100%
    [orders]
    A | Aveiro | Cod | round | 1010-1090 g | 1 | 1 t
    B | Humber | Cod | round | 1010-1990 g | 2 | 9 t
    [mix winter]
    catch 100 t
    Cod | 1-2 kg | 100%
    """
  ending = """
    UNSERVED ORDERS
    A (priority 1): Cod round 1010-1090 g for Aveiro
      Displaced by the grader's step of 50 g: no range that it can be set to fits in 1010 to 1089 g.

    """
  with_tool(() => {
    write_file("trip", trip)
    expect run_command("trip -o out").exit_code == 0
    expect saved("stage-1/cards.txt").contains("Whole fish of 1050 to 1949 g\n")
    expect saved("stage-1/labels.txt").contains("Grade 1010-1990 g\n")
    expect saved("stage-1/overview.txt").ends_with(ending)
    expect saved("stage-2/overview.txt").ends_with(ending)
    expect saved("stage-2/overview.txt").contains("Chute 1 is unused.\n")
    expect saved("plan.txt").ends_with("""
      A             1       1000          0      1000         none
      B             2       9000       9000         0            1

      Leftovers: 91000 kg of whole fish

      """)
  })
}

test "a step that moves no limit changes nothing that's printed or saved" with scenarios {
  (trip, step) = each((short_trip, 1), (short_trip, 500), (staged_trip, 1))
  with_tool(() => {
    write_file("trip", trip)
    write_file("stepped", "step {step} g\n{trip}")
    expect run_command("stepped -o new") == run_command("trip -o out")
    expect sheets_in("new/winter") == sheets_in("out/winter")
  })
}

test "a split step wins no chute from another order, but may get a spare one" with scenarios {
  trip = """
    chutes 4
    step 10 g
    [species]
    Cod    | H&G | 66,7%
    Saithe | H&G | 74%
    [orders]
    A | Aveiro | Cod    | H&G | 1-2,5 kg | 1 | 20 t
    B | Aveiro | Cod    | H&G | 2,5+ kg  | 1 | 20 t
    C | Humber | Cod    | H&G | 1+ kg    | 2 | 20 t
    D | Klipp  | Saithe | H&G | 1+ kg    | 3 | 20 t
    [mix winter]
    catch 100 t
    Cod    | 1-6 kg | 60%
    Saithe | 1-5 kg | 40%
    """
  expected = """
    MIX winter, stage 1, setup D68D7D

    GRADER SETTINGS
    Species      Whole weight    Chute  Catch  Packed for
    Cod          0 to 1499 g         4   6.0%  (leftovers)
    Cod          1500 to 3739 g      1  26.9%  A, C
    Cod          3740 to 3749 g      4   0.1%  (leftovers)
    Cod          3750 g and up       2  27.0%  B, C
    Saithe       0 to 1359 g         4   3.6%  (leftovers)
    Saithe       1360 g and up       3  36.4%  D
    (any other)  0 g and up          4     0%  (leftovers)

    ORDERS
    Order  Priority  Product           Whole weight    Chutes  First  Later  Missed
    A             1  Cod H&G 1-2.5 kg  1500 to 3748 g  1       26.9%     0%    0.1%
    B             1  Cod H&G 2.5+ kg   3749 g and up   2       27.0%     0%   <0.1%
    C             2  Cod H&G 1+ kg     1500 g and up   1, 2       0%  53.9%    0.1%
    D             3  Saithe H&G 1+ kg  1352 g and up   3       36.4%     0%    0.1%
    {legend}

    Every order has a chute.


    MIX winter, stage 2, setup 601977

    GRADER SETTINGS
    Species      Whole weight    Chute  Catch  Packed for
    Cod          0 to 1499 g         4   6.0%  (leftovers)
    Cod          1500 to 3739 g      1  26.9%  A, C
    Cod          3740 to 3749 g      2   0.1%  C
    Cod          3750 g and up       3  27.0%  B, C
    Saithe       0 g and up          4  40.0%  (leftovers)
    (any other)  0 g and up          4     0%  (leftovers)

    ORDERS
    Order  Priority  Product           Whole weight    Chutes   First  Later  Missed
    A             1  Cod H&G 1-2.5 kg  1500 to 3748 g  1        26.9%     0%    0.1%
    B             1  Cod H&G 2.5+ kg   3749 g and up   3        27.0%     0%   <0.1%
    C             2  Cod H&G 1+ kg     1500 g and up   1, 2, 3   0.1%  53.9%      0%
    {legend}

    Every order has a chute.


    PLAN winter, catch 100000 kg

    Stage  Setup   From kg   To kg  Filled
        1  D68D7D        0   74250  D
        2  601977    74250  100000  none

    Order  Priority  Wanted kg  Packed kg  Short kg  First stage
    A             1      20000      17928      2072            1
    B             1      20000      18009      1991            1
    C             2      20000         20     19980            2
    D             3      20000      20000         0            1

    Leftovers: 19062 kg of whole fish

    """
  expect_overview(trip, expected)
}

test "a split step is split for every less urgent priority too" with scenarios {
  trip = """
    chutes 4
    step 50 g
    [species]
    Cod    | H&G | 66,7%
    Saithe | H&G | 74%
    [orders]
    A | Aveiro | Cod    | H&G | 1-2,5 kg | 1
    B | Aveiro | Cod    | H&G | 2,5+ kg  | 3
    C | Humber | Cod    | H&G | 1+ kg    | 2
    D | Klipp  | Saithe | H&G | 1+ kg    | 4
    [mix winter]
    Cod    | 1-6 kg | 60%
    Saithe | 1-5 kg | 40%
    """
  expected = """
    MIX winter, setup 4CDB70

    GRADER SETTINGS
    Species      Whole weight    Chute  Catch  Packed for
    Cod          0 to 1499 g         4   6.0%  (leftovers)
    Cod          1500 to 3699 g      1  26.4%  A, C
    Cod          3700 to 3749 g      4   0.6%  (leftovers)
    Cod          3750 g and up       2  27.0%  C, B
    Saithe       0 to 1399 g         4   4.0%  (leftovers)
    Saithe       1400 g and up       3  36.0%  D
    (any other)  0 g and up          4     0%  (leftovers)

    ORDERS
    Order  Priority  Product           Whole weight    Chutes  First  Later  Missed
    A             1  Cod H&G 1-2.5 kg  1500 to 3748 g  1       26.4%     0%    0.6%
    C             2  Cod H&G 1+ kg     1500 g and up   1, 2    27.0%  26.4%    0.6%
    B             3  Cod H&G 2.5+ kg   3749 g and up   2          0%  27.0%   <0.1%
    D             4  Saithe H&G 1+ kg  1352 g and up   3       36.0%     0%    0.5%
    {legend}

    Every order has a chute.

    """
  expect_overview(trip, expected)
}

test "a split step still counts for an order more urgent than those that split it" with scenarios {
  trip = """
    chutes 4
    step 50 g
    [species]
    Cod    | H&G | 66,7%
    Saithe | H&G | 74%
    [orders]
    A | Aveiro | Cod    | H&G | 1-2,5 kg | 2
    B | Aveiro | Cod    | H&G | 2,5+ kg  | 2
    C | Humber | Cod    | H&G | 1+ kg    | 1
    D | Klipp  | Saithe | H&G | 1+ kg    | 3
    [mix winter]
    Cod    | 1-6 kg | 60%
    Saithe | 1-5 kg | 40%
    """
  expected = """
    MIX winter, setup A2CFBA

    GRADER SETTINGS
    Species      Whole weight    Chute  Catch  Packed for
    Cod          0 to 1499 g         4   6.0%  (leftovers)
    Cod          1500 to 3699 g      1  26.4%  C, A
    Cod          3700 to 3749 g      2   0.6%  C
    Cod          3750 g and up       3  27.0%  C, B
    Saithe       0 g and up          4  40.0%  (leftovers)
    (any other)  0 g and up          4     0%  (leftovers)

    ORDERS
    Order  Priority  Product           Whole weight    Chutes   First  Later  Missed
    C             1  Cod H&G 1+ kg     1500 g and up   1, 2, 3  54.0%     0%      0%
    A             2  Cod H&G 1-2.5 kg  1500 to 3748 g  1           0%  26.4%    0.6%
    B             2  Cod H&G 2.5+ kg   3749 g and up   3           0%  27.0%   <0.1%
    D             3  Saithe H&G 1+ kg  1352 g and up   none        0%     0%   36.5%
    {legend}

    UNSERVED ORDERS
    D (priority 3): Saithe H&G 1+ kg for Klipp
      Displaced by A (priority 2), which got the last free chute.

    """
  expect_overview(trip, expected)
}

test "a step or a broken heading under [species] is a mistake, and not a species" with scenarios {
  (lines, message) = each(
    (
      "step 10 g\nCod | H&G | 66,7%",
      "trip:3: a line under [species] can't begin with 'step': "
        + "move it above the first section, or rename the species",
    ),
    (
      "Cod | H&G | 66,7%\n[mix winter] # January\nCod | 1-6 kg | 100%",
      "trip:4: a line that begins with [ has to be a heading: "
        + "end it with ], as in [mix winter], and put any comment on a line of its own",
    ),
  )

  trip = """
    chutes 2
    [species]
    {lines}
    [orders]
    A | Aveiro | Cod | H&G | 1-2,5 kg | 1
    [mix summer]
    Cod | 1-3 kg | 100%
    """
  expect_mistake(trip, message)
}

test "an unserved order is told when the step leaves it no expected fish" with scenarios {
  trip = """
    chutes 2
    step 10 g
    [species]
    Cod    | H&G | 66,7%
    Saithe | H&G | 74%
    [orders]
    A | Aveiro | Cod    | H&G | 2+ kg | 1
    C | Klipp  | Saithe | H&G | 1+ kg | 9
    [mix winter]
    Cod    | 1-3 kg | 60%
    Saithe | 1-4 kg | 40%
    """
  expected = """
    MIX winter, setup 520707

    GRADER SETTINGS
    Species      Whole weight   Chute  Catch  Packed for
    Cod          0 g and up         2  60.0%  (leftovers)
    Saithe       0 to 1359 g        2   4.8%  (leftovers)
    Saithe       1360 g and up      1  35.2%  C
    (any other)  0 g and up         2     0%  (leftovers)

    ORDERS
    Order  Priority  Product           Whole weight   Chutes  First  Later  Missed
    A             1  Cod H&G 2+ kg     2999 g and up  none       0%     0%   <0.1%
    C             9  Saithe H&G 1+ kg  1352 g and up  1       35.2%     0%    0.1%
    {legend}

    UNSERVED ORDERS
    A (priority 1): Cod H&G 2+ kg for Aveiro
      Displaced by C (priority 9), which got the last free chute.
      This mix expects no fish in 3000 g and up, which is all that the step leaves of its band.

    """
  expect_overview(trip, expected)
}

test "the direction marks in pasted text are left out" with scenarios {
  trip = """
    chutes 2
    [species]
    Cod | H&G | 66,7%
    [orders]
    \u{200e}A-1 | \u{202a}Aveiro\u{202c} | Cod | H&G | \u{202a}1-2,5 kg\u{202c} | 1
    [mix winter]
    Cod | 1-6 kg | 100%
    """
  expected = """
    MIX winter, setup 29A4D0

    GRADER SETTINGS
    Species      Whole weight    Chute  Catch  Packed for
    Cod          0 to 1499 g         2  10.0%  (leftovers)
    Cod          1500 to 3748 g      1  45.0%  A-1
    Cod          3749 g and up       2  45.0%  (leftovers)
    (any other)  0 g and up          2     0%  (leftovers)

    ORDERS
    Order  Priority  Product           Whole weight    Chutes  First  Later  Missed
    A-1           1  Cod H&G 1-2.5 kg  1500 to 3748 g  1       45.0%     0%      0%
    {legend}

    Every order has a chute.

    """
  expect_overview(trip, expected)
}

test "a character that's refused is named" with scenarios {
  trip = short_trip.replace("Lima", "\u{202e}Lima\u{202c}")
  expect_mistake(trip, "trip:6: the line has a control character, U+202E")
}

test "a number of chutes that's too large is called that" with scenarios {
  trip = short_trip.replace("chutes 3", "chutes 99999999999999999999")
  expect_mistake(trip, "trip:1: the number of chutes is too large")
}
