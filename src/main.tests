// These tests run the real main on a simulated machine.
import server/scenarios { CommandResult, check_concurrent, read_file, run_command, write_file }

// Cod has two chutes' worth of orders, and there's only one more chute for the rest.
const short_trip = """
  chutes 3
  [species]
  Cod | H&G | 50%
  Sei | H&G | 80%
  [orders]
  S1 | Lima | Sei | H&G | 400-800 g | 3
  C2 | Hull | Cod | H&G | 1+ kg | 2
  C1 | Vigo | Cod | H&G | 1-2 kg | 1
  C3 | Riga | Cod | H&G | 1,5-2,5 kg | 3
  [mix winter]
  Cod | 1-6 kg | 80%
  Sei | 0-2 kg | 12%
  """

fn with_tool(scene: fn()) {
  scenarios.run(main, autostart: false, files: [("trip", short_trip)], scene)
}

test "the overview has the settings, the orders and what displaced the unserved" with scenarios {
  expected = """
    MIX winter, setup B02C89

    GRADER SETTINGS
    Species      Whole weight    Chute  Catch  Packed for
    Cod          0 to 1999 g         3  16.0%  (leftovers)
    Cod          2000 to 3999 g      1  32.0%  C1, C2
    Cod          4000 g and up       2  32.0%  C2
    Sei          0 g and up          3  12.0%  (leftovers)
    (any other)  0 g and up          3   8.0%  (leftovers)

    ORDERS
    Order  Priority  Product             Whole weight    Chutes  First  Later  Missed
    C1            1  Cod H&G 1-2 kg      2000 to 3999 g  1       32.0%     0%      0%
    C2            2  Cod H&G 1+ kg       2000 g and up   1, 2    32.0%  32.0%      0%
    S1            3  Sei H&G 400-800 g   500 to 999 g    none       0%     0%    3.0%
    C3            3  Cod H&G 1.5-2.5 kg  3000 to 4999 g  none       0%     0%   32.0%
    Shares are of the expected catch. First: the order has first call on these fish. Later: it gets
    them once the orders ahead of it on the chute are filled. Missed: in its band, but sent elsewhere.

    UNSERVED ORDERS
    S1 (priority 3): Sei H&G 400-800 g for Lima
      Displaced by C2 (priority 2), which got the last free chute.
    C3 (priority 3): Cod H&G 1.5-2.5 kg for Riga
      Displaced by C1 (priority 1), whose grade 1-2 kg takes 2000 to 3999 g on chute 1.
      Displaced by C2 (priority 2), whose grade 1+ kg takes 4000 g and up on chute 2.
      Displaced by C2 (priority 2), which got the last free chute.

    """
  with_tool(() => {
    expect run_command("trip") == CommandResult { stdout: expected }
  })
}

test "unused chutes are named" with scenarios {
  with_tool(() => {
    write_file("trip", short_trip.replace("chutes 3", "chutes 7"))
    expect run_command("trip").stdout.contains("\nChute 6 is unused.\n")
    write_file("trip", short_trip.replace("chutes 3", "chutes 9223372036854775807"))
    stdout = run_command("trip").stdout
    expect stdout.contains("\nChutes 6 to 9223372036854775806 are unused.\n")
    expect stdout.ends_with("\nEvery order has a chute.\n")
  })
}

test "an order that the mix has no fish for says so" with scenarios {
  with_tool(() => {
    write_file("trip", short_trip.replace("0-2 kg", "1-2 kg"))
    expect run_command("trip").stdout
      .contains("chute.\n  This mix expects no fish in its band.\nC3")
  })
}

test "a mistake in the file exits with 1, and a missing file with 2" with scenarios {
  with_tool(() => {
    write_file("trip", short_trip.replace("Lima | Sei", "Lima | Hyse"))
    expect run_command("trip") == CommandResult {
      exit_code: 1,
      stderr: "chutes: trip:6: 'Hyse' isn't listed under [species] above\n",
    }

    write_file("trip", "")
    expect run_command("trip").stderr.starts_with("chutes: trip: the file lacks the number of")
    expect run_command("trip --chutes 3").exit_code == 2
    expect run_command("x")
      == CommandResult { exit_code: 2, stderr: "chutes: \"x\": no such file or folder\n" }
    expect run_command("--help").stdout.contains("usage")
  })
}

test "a species listed as (any other) is refused, since its fish would get two chutes"
    with scenarios {
  with_tool(() => {
    write_file(
      "trip",
      """
        chutes 2
        [species]
        (any other) | x | 50%
        [orders]
        A | Vigo | (any other) | x | 1-2 kg | 1
        [mix winter]
        (any other) | 1-5 kg | 50%
        """,
    )
    expect run_command("trip -o out") == CommandResult {
      exit_code: 1,
      stderr: "chutes: trip:3: '(any other)' can't be listed, "
        + "since the sheets use it for the species that aren't\n",
    }

    expect read_file("out/winter/settings.csv") is none
  })
}

const sheet_names: List<Text> = ["overview.txt", "cards.txt", "labels.txt", "settings.csv"]

test "each mix gets a folder with its own sheets" with scenarios {
  with_tool(() => {
    write_file("trip", short_trip + "\n[mix høst]\nSei | 0-2 kg | 100%\n")
    result = run_command("trip --out out")
    expect result == run_command("trip")
    expect result.stdout.starts_with(read_file("out/winter/overview.txt") else "missing")
    for name in sheet_names {
      expect read_file("out/winter/{name}")?.contains("B02C89") == true
      expect read_file("out/høst/{name}")?.contains("B02C89") == false
    }

    expect read_file("out/høst/settings.csv")?.contains("\nSei,500,999,2,") == true
  })
}

test "the foreman's file is never replaced, and a failed save exits with 3" with scenarios {
  with_tool(() => {
    expect run_command("trip -o out").exit_code == 0
    write_file("out/winter/labels.txt", short_trip)
    expect run_command("out/winter/labels.txt -o out") == CommandResult {
      exit_code: 3,
      stderr: "chutes: the sheets weren't all saved: one would replace out/winter/labels.txt\n",
    }

    expect read_file("out/winter/labels.txt") == short_trip
    expect run_command("trip -o trip").exit_code == 3
  })
}

test "whatever fails, a folder never has sheets from two setups" with scenarios {
  with_tool(() => {
    expect run_command("trip -o out").exit_code == 0
    write_file("trip", short_trip.replace("chutes 3", "chutes 4"))
    var exit_code = 0
    simulate(() => { exit_code = run_command("trip -o out").exit_code })

    left = sheet_names.filter_map(name => read_file("out/winter/{name}"))
    old_sheets = left.count(text => text.contains("B02C89"))
    expect old_sheets == 0 or old_sheets == left.size
    if exit_code == 0 { expect (left.size, old_sheets) == (4, 0) }
  })
}

test "two runs at once act as if one ran after the other" with scenarios {
  with_tool(() => {
    write_file("other", short_trip.replace("chutes 3", "chutes 4"))
    check_concurrent("trip -o out", "other -o out")
  })
}
