// Runs the real main on a simulated machine. The tests in scenes/ share these trips and helpers,
// and have a file for each subject.
import server/scenarios { CommandResult, main_host, read_file, run_command, write_file }

// Cod has two chutes' worth of orders, and there's only one more chute for the rest.
pub const short_trip = """
  chutes 3
  [species]
  Cod | H&G | 50%
  Sei | H&G | 80%
  [orders]
  S1 | Lima | Sei | H&G | 400-800 g | 3
  C2 | Hull | Cod | H&G | 1+ kg | 2
  C1 | Vigo | Cod | H&G | 1-2 kg | 1
  C3 | Riga | Cod | H&G | 1,5-2,5 kg | 3
  [mix winter]
  Cod | 1-6 kg | 80%
  Sei | 0-2 kg | 12%
  """

pub const summer_trip = """
  chutes 3
  [species]
  Cod | H&G | 66,7%
  Haddock | H&G | 70%
  [orders]
  A-1 | Aveiro | Cod | H&G | 1-4 kg | 1
  # B-2 | Humber | Cod | H&G | 4+ kg | 1
  H-3 | Baltic | Haddock | H&G | 1+ kg | 2
  [mix summer]
  Cod | 1-8 kg | 60%
  Haddock | 1-3 kg | 40%
  """

pub const staged_trip = """
  chutes 3
  [species]
  Cod | H&G | 66,7%
  Saithe | H&G | 75%
  [orders]
  A-1 | Aveiro | Cod | H&G | 1-2 kg | 1 | 10 t
  A-2 | Aveiro | Cod | H&G | 2+ kg | 1 | 24,5 t
  S-3 | Klipp | Saithe | H&G | 1,5+ kg | 2 | 12000 kg
  [mix winter]
  catch 100 t
  Cod | 1-6 kg | 70%
  Saithe | 1-5 kg | 25%
  """

// This follows each ORDERS table.
pub const legend = """
  Shares are of the expected catch. First: the order has first call on these fish. Later: it gets
  them once the orders ahead of it on the chute are filled. Missed: in its band, but sent elsewhere.
  """

pub const sheet_names: List<Text> = ["overview.txt", "cards.txt", "labels.txt", "settings.csv"]

pub fn with_tool(scene: fn()) {
  scenarios.run(main, autostart: false, files: [("trip", short_trip)], scene)
}

fn expect_overview(trip: Str, expected: Str) {
  with_tool(() => {
    write_file("trip", trip)
    expect run_command("trip") == CommandResult { stdout: expected }
  })
}

// Expects the file to be refused with this message, and nothing to be saved.
fn expect_mistake(trip: Str, message: Str) {
  with_tool(() => {
    write_file("trip", trip)
    for command in ["trip", "trip -o out"] {
      expect run_command(command) == CommandResult { exit_code: 1, stderr: "chutes: {message}\n" }
    }

    expect paths_in("out").is_empty()
  })
}

pub fn old_sheets_in(folder: Str) -> Text {
  "chutes: {folder} has sheets that this run didn't write\n"
}

pub fn saved(path: Str) -> Text {
  read_file("out/winter/{path}") else panic("{path} was saved")
}

// Returns the paths of all that is in a folder, at any depth. Those of folders end in a slash.
pub fn paths_in(folder: Str) -> List<Text> {
  var paths = List<Text>()
  main_host().edit_disk(disk => {
    for path, _ in disk.files {
      if path.strip_prefix("{folder}/") is some(rest) { paths.push(rest) }
    }

    for path, _ in disk.folders {
      if path.strip_prefix("{folder}/") is some(rest) { paths.push("{rest}/") }
    }
  })

  paths.sorted()
}

// A save that's cut short may leave a hidden draft, which isn't a sheet.
pub fn sheets_in(folder: Str) -> List<(Text, Text?)> {
  paths = paths_in(folder).filter(path => {
    path == "plan.txt" or sheet_names.any(name => path.cut_last('/').1 == name or path == name)
  })

  paths.map(path => (path, read_file("{folder}/{path}")))
}

test "the overview has the settings, the orders and what displaced the unserved" with scenarios {
  expected = """
    MIX winter, setup B02C89

    GRADER SETTINGS
    Species      Whole weight    Chute  Catch  Packed for
    Cod          0 to 1999 g         3  16.0%  (leftovers)
    Cod          2000 to 3999 g      1  32.0%  C1, C2
    Cod          4000 g and up       2  32.0%  C2
    Sei          0 g and up          3  12.0%  (leftovers)
    (any other)  0 g and up          3   8.0%  (leftovers)

    ORDERS
    Order  Priority  Product             Whole weight    Chutes  First  Later  Missed
    C1            1  Cod H&G 1-2 kg      2000 to 3999 g  1       32.0%     0%      0%
    C2            2  Cod H&G 1+ kg       2000 g and up   1, 2    32.0%  32.0%      0%
    S1            3  Sei H&G 400-800 g   500 to 999 g    none       0%     0%    3.0%
    C3            3  Cod H&G 1.5-2.5 kg  3000 to 4999 g  none       0%     0%   32.0%
    {legend}

    UNSERVED ORDERS
    S1 (priority 3): Sei H&G 400-800 g for Lima
      Displaced by C2 (priority 2), which got the last free chute.
    C3 (priority 3): Cod H&G 1.5-2.5 kg for Riga
      Displaced by C1 (priority 1), whose grade 1-2 kg takes 2000 to 3999 g on chute 1.
      Displaced by C2 (priority 2), whose grade 1+ kg takes 4000 g and up on chute 2.
      Displaced by C2 (priority 2), which got the last free chute.

    """
  with_tool(() => {
    expect run_command("trip") == CommandResult { stdout: expected }
  })
}

test "a less urgent order doesn't shift fish from one urgent order to another" with scenarios {
  trip = """
    chutes 3
    [species]
    Cod | round | 100%
    [orders]
    A | Aveiro | Cod | round | 1-4 kg | 1
    B | Humber | Cod | round | 1+ kg | 1
    C | Baltic | Cod | round | 1-1,1 kg | 9
    [mix winter]
    Cod | 1-6 kg | 100%
    """
  expected = """
    MIX winter, setup 8C3049

    GRADER SETTINGS
    Species      Whole weight    Chute  Catch  Packed for
    Cod          0 to 999 g          3     0%  (leftovers)
    Cod          1000 to 3999 g      1  60.0%  A, B
    Cod          4000 g and up       2  40.0%  B
    (any other)  0 g and up          3     0%  (leftovers)

    ORDERS
    Order  Priority  Product             Whole weight    Chutes  First  Later  Missed
    A             1  Cod round 1-4 kg    1000 to 3999 g  1       60.0%     0%      0%
    B             1  Cod round 1+ kg     1000 g and up   1, 2    40.0%  60.0%      0%
    C             9  Cod round 1-1.1 kg  1000 to 1099 g  none       0%     0%    2.0%
    {legend}

    UNSERVED ORDERS
    C (priority 9): Cod round 1-1.1 kg for Baltic
      Displaced by A (priority 1), whose grade 1-4 kg takes 1000 to 3999 g on chute 1.
      Displaced by A (priority 1), which got the last free chute.

    """
  expect_overview(trip, expected)
}

test "urgent orders that share fish get their cuts before a less urgent order gets a chute"
    with scenarios {
  trip = """
    chutes 4
    [species]
    Cod | H&G | 66,7%
    Haddock | H&G | 71,4%
    [orders]
    A | Aveiro | Cod | H&G | 1+ kg | 1
    B | Humber | Cod | H&G | 1-2 kg | 1
    C | Klipp | Cod | H&G | 1-4 kg | 1
    H | Baltic | Haddock | H&G | 0,8+ kg | 2
    [mix winter]
    Cod | 1-6 kg | 60%
    Cod | 6-9 kg | 15%
    Haddock | 0,8-3 kg | 25%
    """
  expected = """
    MIX winter, setup C130E9

    GRADER SETTINGS
    Species      Whole weight    Chute  Catch  Packed for
    Cod          0 to 1499 g         4   6.0%  (leftovers)
    Cod          1500 to 2998 g      1  18.0%  A, B, C
    Cod          2999 to 5997 g      2  36.0%  A, C
    Cod          5998 g and up       3  15.0%  A
    Haddock      0 g and up          4  25.0%  (leftovers)
    (any other)  0 g and up          4     0%  (leftovers)

    ORDERS
    Order  Priority  Product              Whole weight    Chutes   First  Later  Missed
    A             1  Cod H&G 1+ kg        1500 g and up   1, 2, 3  69.0%     0%      0%
    B             1  Cod H&G 1-2 kg       1500 to 2998 g  1           0%  18.0%      0%
    C             1  Cod H&G 1-4 kg       1500 to 5997 g  1, 2        0%  54.0%      0%
    H             2  Haddock H&G 0.8+ kg  1121 g and up   none        0%     0%   21.4%
    {legend}

    UNSERVED ORDERS
    H (priority 2): Haddock H&G 0.8+ kg for Baltic
      Displaced by C (priority 1), which got the last free chute.

    """
  expect_overview(trip, expected)
}

test "a less urgent order doesn't break a tie between urgent ones" with scenarios {
  trip = """
    chutes 2
    [species]
    Cod | round | 100%
    Ling | round | 100%
    [orders]
    A | Aveiro | Cod | round | 1-5 kg | 1
    B | Humber | Ling | round | 1-5 kg | 1
    C | Baltic | Ling | round | 1+ kg | 2
    [mix winter]
    Cod | 1-5 kg | 40%
    Ling | 2-4 kg | 40%
    """
  expected = """
    MIX winter, setup 72502B

    GRADER SETTINGS
    Species      Whole weight    Chute  Catch  Packed for
    Cod          0 to 999 g          2     0%  (leftovers)
    Cod          1000 to 4999 g      1  40.0%  A
    Cod          5000 g and up       2     0%  (leftovers)
    Ling         0 g and up          2  40.0%  (leftovers)
    (any other)  0 g and up          2  20.0%  (leftovers)

    ORDERS
    Order  Priority  Product            Whole weight    Chutes  First  Later  Missed
    A             1  Cod round 1-5 kg   1000 to 4999 g  1       40.0%     0%      0%
    B             1  Ling round 1-5 kg  1000 to 4999 g  none       0%     0%   40.0%
    C             2  Ling round 1+ kg   1000 g and up   none       0%     0%   40.0%
    {legend}

    UNSERVED ORDERS
    B (priority 1): Ling round 1-5 kg for Humber
      Displaced by A (priority 1), which got the last free chute.
    C (priority 2): Ling round 1+ kg for Baltic
      Displaced by A (priority 1), which got the last free chute.

    """
  expect_overview(trip, expected)
}

test "a less urgent order may share fish at no cost to an urgent one" with scenarios {
  trip = """
    chutes 2
    [species]
    Cod | round | 100%
    [orders]
    A | Aveiro | Cod | round | 4+ kg | 1
    B | Humber | Cod | round | 3-6 kg | 2
    [mix winter]
    Cod | 1-6 kg | 100%
    """
  expected = """
    MIX winter, setup 5C3E5E

    GRADER SETTINGS
    Species      Whole weight    Chute  Catch  Packed for
    Cod          0 to 3999 g         2  60.0%  (leftovers)
    Cod          4000 to 5999 g      1  40.0%  A, B
    Cod          6000 g and up       2     0%  (leftovers)
    (any other)  0 g and up          2     0%  (leftovers)

    ORDERS
    Order  Priority  Product           Whole weight    Chutes  First  Later  Missed
    A             1  Cod round 4+ kg   4000 g and up   1       40.0%     0%      0%
    B             2  Cod round 3-6 kg  3000 to 5999 g  1          0%  40.0%   20.0%
    {legend}

    Every order has a chute.

    """
  expect_overview(trip, expected)
}

test "one gram for an urgent order wins a chute, and the Catch column shows it" with scenarios {
  with_tool(() => {
    write_file(
      "trip",
      """
        chutes 2
        [species]
        Cod | round | 100%
        [orders]
        A | Aveiro | Cod | round | 1000-1001 g | 1
        B | Humber | Cod | round | 4+ kg | 2
        [mix winter]
        Cod | 1-6 kg | 100%
        """,
    )
    stdout = run_command("trip").stdout
    expect stdout.contains("\nCod          1000 to 1000 g      1   <0.1%  A\n")
    expect stdout.contains("\nUNSERVED ORDERS\nB (priority 2)")
  })
}

test "unused chutes are named" with scenarios {
  with_tool(() => {
    write_file("trip", short_trip.replace("chutes 3", "chutes 7"))
    expect run_command("trip").stdout.contains("\nChute 6 is unused.\n")
    write_file("trip", short_trip.replace("chutes 3", "chutes 9223372036854775807"))
    stdout = run_command("trip").stdout
    expect stdout.contains("\nChutes 6 to 9223372036854775806 are unused.\n")
    expect stdout.ends_with("\nEvery order has a chute.\n")
  })
}

test "an order that the mix has no fish for says so" with scenarios {
  with_tool(() => {
    write_file("trip", short_trip.replace("0-2 kg", "1-2 kg"))
    expect run_command("trip").stdout
      .contains("chute.\n  This mix expects no fish in its band.\nC3")
  })
}

test "a mistake in the file exits with 1" with scenarios {
  (trip, message) = each(
    (
      short_trip.replace("Lima | Sei", "Lima | Hyse"),
      "trip:6: 'Hyse' isn't listed under [species] above",
    ),
    ("", "trip: the file lacks the number of chutes at its top, as in 'chutes 6'"),
  )

  expect_mistake(trip, message)
}

test "a wrong option or a missing file exits with 2" with scenarios {
  with_tool(() => {
    expect run_command("trip --chutes 3").exit_code == 2
    expect run_command("x")
      == CommandResult { exit_code: 2, stderr: "chutes: \"x\": no such file or folder\n" }
    expect run_command("--help").stdout.contains("usage")
  })
}

test "an order or a species that's struck out with no space is a mistake" with scenarios {
  (good, bad, line) = each(("# B-2", "#B-2", 7), ("[orders]", "#Redfish\n[orders]", 5))
  expect_mistake(summer_trip.replace(good, bad), "trip:{line}: a comment needs a space after its #")
}

test "a species listed as (any other) is refused, since its fish would get two chutes"
    with scenarios {
  trip = """
    chutes 2
    [species]
    (any other) | x | 50%
    [orders]
    A | Vigo | (any other) | x | 1-2 kg | 1
    [mix winter]
    (any other) | 1-5 kg | 50%
    """
  expect_mistake(
    trip,
    "trip:3: '(any other)' can't be listed, since the sheets use it for the species that aren't",
  )
}

test "each stage gets an overview, and the plan follows them" with scenarios {
  expected = """
    MIX winter, stage 1, setup 077330

    GRADER SETTINGS
    Species      Whole weight    Chute  Catch  Packed for
    Cod          0 to 1499 g         3   7.0%  (leftovers)
    Cod          1500 to 2998 g      1  21.0%  A-1
    Cod          2999 g and up       2  42.0%  A-2
    Saithe       0 g and up          3  25.0%  (leftovers)
    (any other)  0 g and up          3   5.0%  (leftovers)

    ORDERS
    Order  Priority  Product             Whole weight    Chutes  First  Later  Missed
    A-1           1  Cod H&G 1-2 kg      1500 to 2998 g  1       21.0%     0%      0%
    A-2           1  Cod H&G 2+ kg       2999 g and up   2       42.0%     0%      0%
    S-3           2  Saithe H&G 1.5+ kg  2000 g and up   none       0%     0%   18.8%
    {legend}

    UNSERVED ORDERS
    S-3 (priority 2): Saithe H&G 1.5+ kg for Klipp
      Displaced by A-1 (priority 1), which got the last free chute.


    MIX winter, stage 2, setup C6D9C7

    GRADER SETTINGS
    Species      Whole weight   Chute  Catch  Packed for
    Cod          0 to 2998 g        3  28.0%  (leftovers)
    Cod          2999 g and up      1  42.0%  A-2
    Saithe       0 to 1999 g        3   6.3%  (leftovers)
    Saithe       2000 g and up      2  18.8%  S-3
    (any other)  0 g and up         3   5.0%  (leftovers)

    ORDERS
    Order  Priority  Product             Whole weight   Chutes  First  Later  Missed
    A-2           1  Cod H&G 2+ kg       2999 g and up  1       42.0%     0%      0%
    S-3           2  Saithe H&G 1.5+ kg  2000 g and up  2       18.8%     0%      0%
    {legend}

    Every order has a chute.


    MIX winter, stage 3, setup 02AED7

    GRADER SETTINGS
    Species      Whole weight   Chute  Catch  Packed for
    Cod          0 g and up         3  70.0%  (leftovers)
    Saithe       0 to 1999 g        3   6.3%  (leftovers)
    Saithe       2000 g and up      1  18.8%  S-3
    (any other)  0 g and up         3   5.0%  (leftovers)
    Chute 2 is unused.

    ORDERS
    Order  Priority  Product             Whole weight   Chutes  First  Later  Missed
    S-3           2  Saithe H&G 1.5+ kg  2000 g and up  1       18.8%     0%      0%
    {legend}

    Every order has a chute.


    PLAN winter, catch 100000 kg

    Stage  Setup   From kg   To kg  Filled
        1  077330        0   71440  A-1
        2  C6D9C7    71440   87427  A-2
        3  02AED7    87427  100000  none

    Order  Priority  Wanted kg  Packed kg  Short kg  First stage
    A-1           1      10000      10000         0            1
    A-2           1      24500      24500         0            1
    S-3           2      12000       4016      7984            2

    Leftovers: 42920 kg of whole fish

    """
  expect_overview(staged_trip, expected)
}

test "a later label packs nothing until the first is filled" with scenarios {
  trip = """
    chutes 2
    [species]
    Cod | H&G | 50%
    Cod | round | 100%
    [orders]
    B | Humber | Cod | round | 2-4 kg | 2
    A | Aveiro | Cod | H&G | 1-2 kg | 1 | 800 kg
    [mix summer]
    Cod | 1-5 kg | 80%
    catch 10 t
    """
  expected = """
    MIX summer, stage 1, setup 43A9F7

    GRADER SETTINGS
    Species      Whole weight    Chute  Catch  Packed for
    Cod          0 to 1999 g         2  20.0%  (leftovers)
    Cod          2000 to 3999 g      1  40.0%  A, B
    Cod          4000 g and up       2  20.0%  (leftovers)
    (any other)  0 g and up          2  20.0%  (leftovers)

    ORDERS
    Order  Priority  Product           Whole weight    Chutes  First  Later  Missed
    A             1  Cod H&G 1-2 kg    2000 to 3999 g  1       40.0%     0%      0%
    B             2  Cod round 2-4 kg  2000 to 3999 g  1          0%  40.0%      0%
    {legend}

    Every order has a chute.


    MIX summer, stage 2, setup 231EA7

    GRADER SETTINGS
    Species      Whole weight    Chute  Catch  Packed for
    Cod          0 to 1999 g         2  20.0%  (leftovers)
    Cod          2000 to 3999 g      1  40.0%  B
    Cod          4000 g and up       2  20.0%  (leftovers)
    (any other)  0 g and up          2  20.0%  (leftovers)

    ORDERS
    Order  Priority  Product           Whole weight    Chutes  First  Later  Missed
    B             2  Cod round 2-4 kg  2000 to 3999 g  1       40.0%     0%      0%
    {legend}

    Every order has a chute.


    PLAN summer, catch 10000 kg

    Stage  Setup   From kg  To kg  Filled
        1  43A9F7        0   4000  A
        2  231EA7     4000  10000  none

    Order  Priority  Wanted kg  Packed kg  Short kg  First stage
    A             1        800        800         0            1
    B             2          -       2400         -            2

    Leftovers: 6000 kg of whole fish

    """
  with_tool(() => {
    write_file("trip", trip)
    write_file("sheets/winter/stage-1/cards.txt", "old")
    expect run_command("trip --out sheets")
      == CommandResult { stdout: expected, stderr: old_sheets_in("sheets/winter") }
  })
}

test "orders that are filled together end one stage, and the rest is leftovers" with scenarios {
  trip = """
    chutes 3
    [species]
    Cod | H&G | 50%
    Haddock | H&G | 75%
    [orders]
    H | Humber | Haddock | H&G | 0,75+ kg | 2 | 3 t
    C | Aveiro | Cod | H&G | 1+ kg | 1 | 4 t
    [mix m]
    catch 50 t
    Cod | 2-6 kg | 60%
    Haddock | 1-3 kg | 30%
    """
  expected = """
    MIX m, stage 1, setup 9C8468

    GRADER SETTINGS
    Species      Whole weight   Chute  Catch  Packed for
    Cod          0 to 1999 g        3     0%  (leftovers)
    Cod          2000 g and up      1  60.0%  C
    Haddock      0 to 999 g         3     0%  (leftovers)
    Haddock      1000 g and up      2  30.0%  H
    (any other)  0 g and up         3  10.0%  (leftovers)

    ORDERS
    Order  Priority  Product               Whole weight   Chutes  First  Later  Missed
    C             1  Cod H&G 1+ kg         2000 g and up  1       60.0%     0%      0%
    H             2  Haddock H&G 0.75+ kg  1000 g and up  2       30.0%     0%      0%
    {legend}

    Every order has a chute.


    PLAN m, catch 50000 kg

    Stage  Setup   From kg  To kg  Filled
        1  9C8468        0  13333  C, H

    Order  Priority  Wanted kg  Packed kg  Short kg  First stage
    C             1       4000       4000         0            1
    H             2       3000       3000         0            1

    Leftovers: 38000 kg of whole fish

    """
  expect_overview(trip, expected)
}

test "no stage follows once the catch is in, and an order that's nearly filled is short"
    with scenarios {
  trip = """
    chutes 2
    [species]
    Cod | H&G | 60%
    Saithe | H&G | 75%
    [orders]
    C | Aveiro | Cod | H&G | 1,2+ kg | 1 | 3 t
    S | Klipp | Saithe | H&G | 1,5+ kg | 2 | 1 t
    [mix exact]
    catch 10 t
    Cod | 2-6 kg | 50%
    Saithe | 2-4 kg | 50%
    [mix nearly]
    catch 9999 kg
    Cod | 2-6 kg | 50%
    Saithe | 2-4 kg | 50%
    """
  expected = """
    MIX exact, stage 1, setup A5E048

    GRADER SETTINGS
    Species      Whole weight   Chute  Catch  Packed for
    Cod          0 to 1999 g        2     0%  (leftovers)
    Cod          2000 g and up      1  50.0%  C
    Saithe       0 g and up         2  50.0%  (leftovers)
    (any other)  0 g and up         2     0%  (leftovers)

    ORDERS
    Order  Priority  Product             Whole weight   Chutes  First  Later  Missed
    C             1  Cod H&G 1.2+ kg     2000 g and up  1       50.0%     0%      0%
    S             2  Saithe H&G 1.5+ kg  2000 g and up  none       0%     0%   50.0%
    {legend}

    UNSERVED ORDERS
    S (priority 2): Saithe H&G 1.5+ kg for Klipp
      Displaced by C (priority 1), which got the last free chute.


    PLAN exact, catch 10000 kg

    Stage  Setup   From kg  To kg  Filled
        1  A5E048        0  10000  C

    Order  Priority  Wanted kg  Packed kg  Short kg  First stage
    C             1       3000       3000         0            1
    S             2       1000          0      1000         none

    Leftovers: 5000 kg of whole fish


    MIX nearly, stage 1, setup A5E048

    GRADER SETTINGS
    Species      Whole weight   Chute  Catch  Packed for
    Cod          0 to 1999 g        2     0%  (leftovers)
    Cod          2000 g and up      1  50.0%  C
    Saithe       0 g and up         2  50.0%  (leftovers)
    (any other)  0 g and up         2     0%  (leftovers)

    ORDERS
    Order  Priority  Product             Whole weight   Chutes  First  Later  Missed
    C             1  Cod H&G 1.2+ kg     2000 g and up  1       50.0%     0%      0%
    S             2  Saithe H&G 1.5+ kg  2000 g and up  none       0%     0%   50.0%
    {legend}

    UNSERVED ORDERS
    S (priority 2): Saithe H&G 1.5+ kg for Klipp
      Displaced by C (priority 1), which got the last free chute.


    PLAN nearly, catch 9999 kg

    Stage  Setup   From kg  To kg  Filled
        1  A5E048        0   9999  none

    Order  Priority  Wanted kg  Packed kg  Short kg  First stage
    C             1       3000       2999         1            1
    S             2       1000          0      1000         none

    Leftovers: 4999 kg of whole fish

    """
  expect_overview(trip, expected)
}

test "without quantities, only a mix that has a catch is staged" with scenarios {
  trip = """
    chutes 3
    [species]
    Cod | H&G | 66,7%
    [orders]
    C | Aveiro | Cod | H&G | 1+ kg | 1
    [mix plain]
    Cod | 1-5 kg | 90%
    [mix staged]
    catch 7,5 t
    Cod | 1-5 kg | 90%
    """
  expected = """
    MIX plain, setup 371545

    GRADER SETTINGS
    Species      Whole weight   Chute  Catch  Packed for
    Cod          0 to 1499 g        3  11.3%  (leftovers)
    Cod          1500 g and up      1  78.8%  C
    (any other)  0 g and up         3  10.0%  (leftovers)
    Chute 2 is unused.

    ORDERS
    Order  Priority  Product        Whole weight   Chutes  First  Later  Missed
    C             1  Cod H&G 1+ kg  1500 g and up  1       78.8%     0%      0%
    {legend}

    Every order has a chute.


    MIX staged, stage 1, setup 371545

    GRADER SETTINGS
    Species      Whole weight   Chute  Catch  Packed for
    Cod          0 to 1499 g        3  11.3%  (leftovers)
    Cod          1500 g and up      1  78.8%  C
    (any other)  0 g and up         3  10.0%  (leftovers)
    Chute 2 is unused.

    ORDERS
    Order  Priority  Product        Whole weight   Chutes  First  Later  Missed
    C             1  Cod H&G 1+ kg  1500 g and up  1       78.8%     0%      0%
    {legend}

    Every order has a chute.


    PLAN staged, catch 7500 kg

    Stage  Setup   From kg  To kg  Filled
        1  371545        0   7500  none

    Order  Priority  Wanted kg  Packed kg  Short kg  First stage
    C             1          -       3939         -            1

    Leftovers: 1593 kg of whole fish

    """
  expect_overview(trip, expected)
}

test "a missing catch, a second one or an unclear quantity is a mistake" with scenarios {
  (trip, message) = each(
    (
      staged_trip + "\n[mix summer]\nCod | 1-4 kg | 50%",
      "trip: the file lacks a catch like 'catch 400 t' under [mix summer], "
        + "since orders have quantities",
    ),
    (staged_trip + "\ncatch 80 t", "trip:13: the catch of mix winter is given twice"),
    (
      staged_trip.replace("12000 kg", "12,000 kg"),
      "trip:8: '12,000 kg' isn't a weight like 2.5 t or 800 kg "
        + "(1 kg to 100000 t, with no decimals in kg and up to three in t)",
    ),
  )

  expect_mistake(trip, message)
}

test "the settings are in the grader's steps, and the orders keep their exact bands"
    with scenarios {
  trip = """
    chutes 4
    step 10 g
    [species]
    Saithe | H&G | 74%
    [orders]
    S-1 | Klipp | Saithe | H&G | 0,5-1,2 kg | 1
    S-2 | Klipp | Saithe | H&G | 2,3+ kg    | 1
    [mix bank]
    Saithe | 0,5-4,5 kg | 100%
    """
  expected = """
    MIX bank, setup FC1113

    GRADER SETTINGS
    Species      Whole weight    Chute  Catch  Packed for
    Saithe       0 to 679 g          4   4.5%  (leftovers)
    Saithe       680 to 1619 g       1  23.5%  S-1
    Saithe       1620 to 3109 g      4  37.3%  (leftovers)
    Saithe       3110 g and up       2  34.8%  S-2
    (any other)  0 g and up          4     0%  (leftovers)
    Chute 3 is unused.

    ORDERS
    Order  Priority  Product                Whole weight   Chutes  First  Later  Missed
    S-1           1  Saithe H&G 0.5-1.2 kg  676 to 1621 g  1       23.5%     0%    0.2%
    S-2           1  Saithe H&G 2.3+ kg     3109 g and up  2       34.8%     0%   <0.1%
    {legend}

    Every order has a chute.

    """
  expect_overview(trip, expected)
}

test "a displacing chute is named with its range as set" with scenarios {
  trip = """
    step 50 g
    chutes 3
    [species]
    Cod     | J-cut | 60%
    Haddock | H&G   | 71,4%
    [orders]
    A-1 | Aveiro  | Cod     | J-cut | 0,8-2,5 kg | 1
    B-2 | Humber  | Cod     | J-cut | 2-2,5 kg   | 3
    H-3 | Grimsby | Haddock | H&G   | 0-800 g    | 2
    [mix winter]
    Cod     | 1-5 kg       | 70%
    Haddock | 625-1625 g   | 25%
    """
  expected = """
    MIX winter, setup B9575A

    GRADER SETTINGS
    Species      Whole weight    Chute  Catch  Packed for
    Cod          0 to 1349 g         3   6.1%  (leftovers)
    Cod          1350 to 4149 g      1  49.0%  A-1
    Cod          4150 g and up       3  14.9%  (leftovers)
    Haddock      0 to 1099 g         2  11.9%  H-3
    Haddock      1100 g and up       3  13.1%  (leftovers)
    (any other)  0 g and up          3   5.0%  (leftovers)

    ORDERS
    Order  Priority  Product               Whole weight    Chutes  First  Later  Missed
    A-1           1  Cod J-cut 0.8-2.5 kg  1334 to 4166 g  1       49.0%     0%    0.6%
    H-3           2  Haddock H&G 0-800 g   0 to 1120 g     2       11.9%     0%    0.5%
    B-2           3  Cod J-cut 2-2.5 kg    3334 to 4166 g  none       0%     0%   14.6%
    {legend}

    UNSERVED ORDERS
    B-2 (priority 3): Cod J-cut 2-2.5 kg for Humber
      Displaced by A-1 (priority 1), whose grade 0.8-2.5 kg takes 1350 to 4149 g on chute 1.
      Displaced by H-3 (priority 2), which got the last free chute.

    """
  expect_overview(trip, expected)
}

test "a step of 1 g moves nothing" with scenarios {
  trip = """
    chutes 3
    step 1 g
    [species]
    Cod | H&G | 66,7%
    [orders]
    A-1 | Aveiro | Cod | H&G | 1-2,5 kg | 1
    A-2 | Aveiro | Cod | H&G | 2,5+ kg  | 1
    [mix winter]
    Cod | 1-6 kg | 100%
    """
  expected = """
    MIX winter, setup EC8EBE

    GRADER SETTINGS
    Species      Whole weight    Chute  Catch  Packed for
    Cod          0 to 1499 g         3  10.0%  (leftovers)
    Cod          1500 to 3748 g      1  45.0%  A-1
    Cod          3749 g and up       2  45.0%  A-2
    (any other)  0 g and up          3     0%  (leftovers)

    ORDERS
    Order  Priority  Product           Whole weight    Chutes  First  Later  Missed
    A-1           1  Cod H&G 1-2.5 kg  1500 to 3748 g  1       45.0%     0%      0%
    A-2           1  Cod H&G 2.5+ kg   3749 g and up   2       45.0%     0%      0%
    {legend}

    Every order has a chute.

    """
  expect_overview(trip, expected)
}

test "a step of 1000 g leaves a band just the kilograms that are all in it" with scenarios {
  trip = """
    chutes 3
    step 1000 g
    [species]
    Cod | H&G | 66,7%
    [orders]
    A-1 | Aveiro | Cod | H&G | 2,5-3,5 kg | 1
    [mix winter]
    Cod | 1,5-6,5 kg | 100%
    """
  expected = """
    MIX winter, setup 3E4841

    GRADER SETTINGS
    Species      Whole weight    Chute  Catch  Packed for
    Cod          0 to 3999 g         3  50.0%  (leftovers)
    Cod          4000 to 4999 g      1  20.0%  A-1
    Cod          5000 g and up       3  30.0%  (leftovers)
    (any other)  0 g and up          3     0%  (leftovers)
    Chute 2 is unused.

    ORDERS
    Order  Priority  Product             Whole weight    Chutes  First  Later  Missed
    A-1           1  Cod H&G 2.5-3.5 kg  3749 to 5247 g  1       20.0%     0%   10.0%
    {legend}

    Every order has a chute.

    """
  expect_overview(trip, expected)
}

test "a step out of range, or a second one, is a mistake on its line" with scenarios {
  size_rule = "the step has to be a whole number of grams from 1 to 1000, as in 'step 10 g'"
  (top, message) = each(
    ("chutes 3\nstep 0 g", "trip:2: {size_rule}"),
    ("chutes 3\nstep 1001 g", "trip:2: {size_rule}"),
    ("step 50 g\nchutes 3\nstep 50 g", "trip:3: the step is given twice"),
  )

  expect_mistake(short_trip.replace("chutes 3", top), message)
}

test "every stage is set in steps, and the plan follows from the ranges as set" with scenarios {
  trip = """
    chutes 3
    step 50 g
    [species]
    Cod    | J-cut | 60%
    Saithe | H&G   | 74%
    [orders]
    A-1 | Aveiro | Cod    | J-cut | 0,5-1,5 kg | 1 | 6 t
    A-2 | Aveiro | Cod    | J-cut | 1,5-2,5 kg | 1 | 20 t
    S-3 | Klipp  | Saithe | H&G   | 1,5+ kg    | 2 | 8 t
    [mix winter]
    catch 100 t
    Cod    | 0,5-4,5 kg | 70%
    Saithe | 1-5 kg     | 25%
    """
  expected = """
    MIX winter, stage 1, setup FE452D

    GRADER SETTINGS
    Species      Whole weight    Chute  Catch  Packed for
    Cod          0 to 849 g          3   6.1%  (leftovers)
    Cod          850 to 2499 g       1  28.9%  A-1
    Cod          2500 to 4149 g      2  28.9%  A-2
    Cod          4150 g and up       3   6.1%  (leftovers)
    Saithe       0 g and up          3  25.0%  (leftovers)
    (any other)  0 g and up          3   5.0%  (leftovers)

    ORDERS
    Order  Priority  Product               Whole weight    Chutes  First  Later  Missed
    A-1           1  Cod J-cut 0.5-1.5 kg  834 to 2499 g   1       28.9%     0%    0.3%
    A-2           1  Cod J-cut 1.5-2.5 kg  2500 to 4166 g  2       28.9%     0%    0.3%
    S-3           2  Saithe H&G 1.5+ kg    2028 g and up   none       0%     0%   18.6%
    {legend}

    UNSERVED ORDERS
    S-3 (priority 2): Saithe H&G 1.5+ kg for Klipp
      Displaced by A-2 (priority 1), which got the last free chute.


    MIX winter, stage 2, setup 47F153

    GRADER SETTINGS
    Species      Whole weight    Chute  Catch  Packed for
    Cod          0 to 2499 g         3  35.0%  (leftovers)
    Cod          2500 to 4149 g      1  28.9%  A-2
    Cod          4150 g and up       3   6.1%  (leftovers)
    Saithe       0 to 2049 g         3   6.6%  (leftovers)
    Saithe       2050 g and up       2  18.4%  S-3
    (any other)  0 g and up          3   5.0%  (leftovers)

    ORDERS
    Order  Priority  Product               Whole weight    Chutes  First  Later  Missed
    A-2           1  Cod J-cut 1.5-2.5 kg  2500 to 4166 g  1       28.9%     0%    0.3%
    S-3           2  Saithe H&G 1.5+ kg    2028 g and up   2       18.4%     0%    0.1%
    {legend}

    Every order has a chute.


    MIX winter, stage 3, setup CD191F

    GRADER SETTINGS
    Species      Whole weight    Chute  Catch  Packed for
    Cod          0 to 2499 g         3  35.0%  (leftovers)
    Cod          2500 to 4149 g      1  28.9%  A-2
    Cod          4150 g and up       3   6.1%  (leftovers)
    Saithe       0 g and up          3  25.0%  (leftovers)
    (any other)  0 g and up          3   5.0%  (leftovers)
    Chute 2 is unused.

    ORDERS
    Order  Priority  Product               Whole weight    Chutes  First  Later  Missed
    A-2           1  Cod J-cut 1.5-2.5 kg  2500 to 4166 g  1       28.9%     0%    0.3%
    {legend}

    Every order has a chute.


    PLAN winter, catch 100000 kg

    Stage  Setup   From kg   To kg  Filled
        1  FE452D        0   34632  A-1
        2  47F153    34632   93266  S-3
        3  CD191F    93266  100000  none

    Order  Priority  Wanted kg  Packed kg  Short kg  First stage
    A-1           1       6000       6000         0            1
    A-2           1      20000      17325      2675            1
    S-3           2       8000       8000         0            2

    Leftovers: 50314 kg of whole fish

    """
  expect_overview(trip, expected)
}

test "an order whose band holds no whole step is named, and packs nothing" with scenarios {
  trip = """
    chutes 2
    step 50 g
    [species]
    Cod | round | 100%
    [orders]
    A | Aveiro | Cod | round | 1010-1090 g | 1 | 1 t
    B | Humber | Cod | round | 1010-1990 g | 2 | 9 t
    [mix winter]
    catch 100 t
    Cod | 1-2 kg | 100%
    """
  ending = """
    UNSERVED ORDERS
    A (priority 1): Cod round 1010-1090 g for Aveiro
      Displaced by the grader's step of 50 g: no range that it can be set to fits in 1010 to 1089 g.

    """
  with_tool(() => {
    write_file("trip", trip)
    expect run_command("trip -o out").exit_code == 0
    expect saved("stage-1/cards.txt").contains("Whole fish of 1050 to 1949 g\n")
    expect saved("stage-1/labels.txt").contains("Grade 1010-1990 g\n")
    expect saved("stage-1/overview.txt").ends_with(ending)
    expect saved("stage-2/overview.txt").ends_with(ending)
    expect saved("stage-2/overview.txt").contains("Chute 1 is unused.\n")
    expect saved("plan.txt").ends_with("""
      A             1       1000          0      1000         none
      B             2       9000       9000         0            1

      Leftovers: 91000 kg of whole fish

      """)
  })
}

test "a step that moves no limit changes nothing that's printed or saved" with scenarios {
  (trip, step) = each((short_trip, 1), (short_trip, 500), (staged_trip, 1))
  with_tool(() => {
    write_file("trip", trip)
    write_file("stepped", "step {step} g\n{trip}")
    expect run_command("stepped -o new") == run_command("trip -o out")
    expect sheets_in("new/winter") == sheets_in("out/winter")
  })
}

test "a split step wins no chute from another order, but may get a spare one" with scenarios {
  trip = """
    chutes 4
    step 10 g
    [species]
    Cod    | H&G | 66,7%
    Saithe | H&G | 74%
    [orders]
    A | Aveiro | Cod    | H&G | 1-2,5 kg | 1 | 20 t
    B | Aveiro | Cod    | H&G | 2,5+ kg  | 1 | 20 t
    C | Humber | Cod    | H&G | 1+ kg    | 2 | 20 t
    D | Klipp  | Saithe | H&G | 1+ kg    | 3 | 20 t
    [mix winter]
    catch 100 t
    Cod    | 1-6 kg | 60%
    Saithe | 1-5 kg | 40%
    """
  expected = """
    MIX winter, stage 1, setup D68D7D

    GRADER SETTINGS
    Species      Whole weight    Chute  Catch  Packed for
    Cod          0 to 1499 g         4   6.0%  (leftovers)
    Cod          1500 to 3739 g      1  26.9%  A, C
    Cod          3740 to 3749 g      4   0.1%  (leftovers)
    Cod          3750 g and up       2  27.0%  B, C
    Saithe       0 to 1359 g         4   3.6%  (leftovers)
    Saithe       1360 g and up       3  36.4%  D
    (any other)  0 g and up          4     0%  (leftovers)

    ORDERS
    Order  Priority  Product           Whole weight    Chutes  First  Later  Missed
    A             1  Cod H&G 1-2.5 kg  1500 to 3748 g  1       26.9%     0%    0.1%
    B             1  Cod H&G 2.5+ kg   3749 g and up   2       27.0%     0%   <0.1%
    C             2  Cod H&G 1+ kg     1500 g and up   1, 2       0%  53.9%    0.1%
    D             3  Saithe H&G 1+ kg  1352 g and up   3       36.4%     0%    0.1%
    {legend}

    Every order has a chute.


    MIX winter, stage 2, setup 601977

    GRADER SETTINGS
    Species      Whole weight    Chute  Catch  Packed for
    Cod          0 to 1499 g         4   6.0%  (leftovers)
    Cod          1500 to 3739 g      1  26.9%  A, C
    Cod          3740 to 3749 g      2   0.1%  C
    Cod          3750 g and up       3  27.0%  B, C
    Saithe       0 g and up          4  40.0%  (leftovers)
    (any other)  0 g and up          4     0%  (leftovers)

    ORDERS
    Order  Priority  Product           Whole weight    Chutes   First  Later  Missed
    A             1  Cod H&G 1-2.5 kg  1500 to 3748 g  1        26.9%     0%    0.1%
    B             1  Cod H&G 2.5+ kg   3749 g and up   3        27.0%     0%   <0.1%
    C             2  Cod H&G 1+ kg     1500 g and up   1, 2, 3   0.1%  53.9%      0%
    {legend}

    Every order has a chute.


    PLAN winter, catch 100000 kg

    Stage  Setup   From kg   To kg  Filled
        1  D68D7D        0   74250  D
        2  601977    74250  100000  none

    Order  Priority  Wanted kg  Packed kg  Short kg  First stage
    A             1      20000      17928      2072            1
    B             1      20000      18009      1991            1
    C             2      20000         20     19980            2
    D             3      20000      20000         0            1

    Leftovers: 19062 kg of whole fish

    """
  expect_overview(trip, expected)
}

test "a split step is split for every less urgent priority too" with scenarios {
  trip = """
    chutes 4
    step 50 g
    [species]
    Cod    | H&G | 66,7%
    Saithe | H&G | 74%
    [orders]
    A | Aveiro | Cod    | H&G | 1-2,5 kg | 1
    B | Aveiro | Cod    | H&G | 2,5+ kg  | 3
    C | Humber | Cod    | H&G | 1+ kg    | 2
    D | Klipp  | Saithe | H&G | 1+ kg    | 4
    [mix winter]
    Cod    | 1-6 kg | 60%
    Saithe | 1-5 kg | 40%
    """
  expected = """
    MIX winter, setup 4CDB70

    GRADER SETTINGS
    Species      Whole weight    Chute  Catch  Packed for
    Cod          0 to 1499 g         4   6.0%  (leftovers)
    Cod          1500 to 3699 g      1  26.4%  A, C
    Cod          3700 to 3749 g      4   0.6%  (leftovers)
    Cod          3750 g and up       2  27.0%  C, B
    Saithe       0 to 1399 g         4   4.0%  (leftovers)
    Saithe       1400 g and up       3  36.0%  D
    (any other)  0 g and up          4     0%  (leftovers)

    ORDERS
    Order  Priority  Product           Whole weight    Chutes  First  Later  Missed
    A             1  Cod H&G 1-2.5 kg  1500 to 3748 g  1       26.4%     0%    0.6%
    C             2  Cod H&G 1+ kg     1500 g and up   1, 2    27.0%  26.4%    0.6%
    B             3  Cod H&G 2.5+ kg   3749 g and up   2          0%  27.0%   <0.1%
    D             4  Saithe H&G 1+ kg  1352 g and up   3       36.0%     0%    0.5%
    {legend}

    Every order has a chute.

    """
  expect_overview(trip, expected)
}

test "a split step still counts for an order more urgent than those that split it" with scenarios {
  trip = """
    chutes 4
    step 50 g
    [species]
    Cod    | H&G | 66,7%
    Saithe | H&G | 74%
    [orders]
    A | Aveiro | Cod    | H&G | 1-2,5 kg | 2
    B | Aveiro | Cod    | H&G | 2,5+ kg  | 2
    C | Humber | Cod    | H&G | 1+ kg    | 1
    D | Klipp  | Saithe | H&G | 1+ kg    | 3
    [mix winter]
    Cod    | 1-6 kg | 60%
    Saithe | 1-5 kg | 40%
    """
  expected = """
    MIX winter, setup A2CFBA

    GRADER SETTINGS
    Species      Whole weight    Chute  Catch  Packed for
    Cod          0 to 1499 g         4   6.0%  (leftovers)
    Cod          1500 to 3699 g      1  26.4%  C, A
    Cod          3700 to 3749 g      2   0.6%  C
    Cod          3750 g and up       3  27.0%  C, B
    Saithe       0 g and up          4  40.0%  (leftovers)
    (any other)  0 g and up          4     0%  (leftovers)

    ORDERS
    Order  Priority  Product           Whole weight    Chutes   First  Later  Missed
    C             1  Cod H&G 1+ kg     1500 g and up   1, 2, 3  54.0%     0%      0%
    A             2  Cod H&G 1-2.5 kg  1500 to 3748 g  1           0%  26.4%    0.6%
    B             2  Cod H&G 2.5+ kg   3749 g and up   3           0%  27.0%   <0.1%
    D             3  Saithe H&G 1+ kg  1352 g and up   none        0%     0%   36.5%
    {legend}

    UNSERVED ORDERS
    D (priority 3): Saithe H&G 1+ kg for Klipp
      Displaced by A (priority 2), which got the last free chute.

    """
  expect_overview(trip, expected)
}

test "a step or a broken heading under [species] is a mistake, and not a species" with scenarios {
  (lines, message) = each(
    (
      "step 10 g\nCod | H&G | 66,7%",
      "trip:3: a line under [species] can't begin with 'step': "
        + "move it above the first section, or rename the species",
    ),
    (
      "Cod | H&G | 66,7%\n[mix winter] # January\nCod | 1-6 kg | 100%",
      "trip:4: a line that begins with [ has to be a heading: "
        + "end it with ], as in [mix winter], and put any comment on a line of its own",
    ),
  )

  trip = """
    chutes 2
    [species]
    {lines}
    [orders]
    A | Aveiro | Cod | H&G | 1-2,5 kg | 1
    [mix summer]
    Cod | 1-3 kg | 100%
    """
  expect_mistake(trip, message)
}

test "an unserved order is told when the step leaves it no expected fish" with scenarios {
  trip = """
    chutes 2
    step 10 g
    [species]
    Cod    | H&G | 66,7%
    Saithe | H&G | 74%
    [orders]
    A | Aveiro | Cod    | H&G | 2+ kg | 1
    C | Klipp  | Saithe | H&G | 1+ kg | 9
    [mix winter]
    Cod    | 1-3 kg | 60%
    Saithe | 1-4 kg | 40%
    """
  expected = """
    MIX winter, setup 520707

    GRADER SETTINGS
    Species      Whole weight   Chute  Catch  Packed for
    Cod          0 g and up         2  60.0%  (leftovers)
    Saithe       0 to 1359 g        2   4.8%  (leftovers)
    Saithe       1360 g and up      1  35.2%  C
    (any other)  0 g and up         2     0%  (leftovers)

    ORDERS
    Order  Priority  Product           Whole weight   Chutes  First  Later  Missed
    A             1  Cod H&G 2+ kg     2999 g and up  none       0%     0%   <0.1%
    C             9  Saithe H&G 1+ kg  1352 g and up  1       35.2%     0%    0.1%
    {legend}

    UNSERVED ORDERS
    A (priority 1): Cod H&G 2+ kg for Aveiro
      Displaced by C (priority 9), which got the last free chute.
      This mix expects no fish in 3000 g and up, which is all that the step leaves of its band.

    """
  expect_overview(trip, expected)
}

test "the direction marks in pasted text are left out" with scenarios {
  trip = """
    chutes 2
    [species]
    Cod | H&G | 66,7%
    [orders]
    \u{200e}A-1 | \u{202a}Aveiro\u{202c} | Cod | H&G | \u{202a}1-2,5 kg\u{202c} | 1
    [mix winter]
    Cod | 1-6 kg | 100%
    """
  expected = """
    MIX winter, setup 29A4D0

    GRADER SETTINGS
    Species      Whole weight    Chute  Catch  Packed for
    Cod          0 to 1499 g         2  10.0%  (leftovers)
    Cod          1500 to 3748 g      1  45.0%  A-1
    Cod          3749 g and up       2  45.0%  (leftovers)
    (any other)  0 g and up          2     0%  (leftovers)

    ORDERS
    Order  Priority  Product           Whole weight    Chutes  First  Later  Missed
    A-1           1  Cod H&G 1-2.5 kg  1500 to 3748 g  1       45.0%     0%      0%
    {legend}

    Every order has a chute.

    """
  expect_overview(trip, expected)
}

test "a character that's refused is named" with scenarios {
  trip = short_trip.replace("Lima", "\u{202e}Lima\u{202c}")
  expect_mistake(trip, "trip:6: the line has a control character, U+202E")
}

test "a number of chutes that's too large is called that" with scenarios {
  trip = short_trip.replace("chutes 3", "chutes 99999999999999999999")
  expect_mistake(trip, "trip:1: the number of chutes is too large")
}
