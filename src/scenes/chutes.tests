// Which orders get the chutes, and what the overview says about them.
import server/scenarios { CommandResult, run_command, write_file }
import ../main { expect_overview, legend, shared_chute_trip, short_trip, with_tool }

test "the overview has the settings, the orders and what displaced the unserved" with scenarios {
  expected = """
    MIX winter, setup B02C89

    GRADER SETTINGS
    Species      Whole weight    Chute  Catch  Packed for
    Cod          0 to 1999 g         3  16.0%  (leftovers)
    Cod          2000 to 3999 g      1  32.0%  C1, C2
    Cod          4000 g and up       2  32.0%  C2
    Sei          0 g and up          3  12.0%  (leftovers)
    (any other)  0 g and up          3   8.0%  (leftovers)

    ORDERS
    Order  Priority  Product             Whole weight    Chutes  First  Later  Missed
    C1            1  Cod H&G 1-2 kg      2000 to 3999 g  1       32.0%     0%      0%
    C2            2  Cod H&G 1+ kg       2000 g and up   1, 2    32.0%  32.0%      0%
    S1            3  Sei H&G 400-800 g   500 to 999 g    none       0%     0%    3.0%
    C3            3  Cod H&G 1.5-2.5 kg  3000 to 4999 g  none       0%     0%   32.0%
    {legend}

    UNSERVED ORDERS
    S1 (priority 3): Sei H&G 400-800 g for Lima
      Displaced by C2 (priority 2), which got the last free chute.
    C3 (priority 3): Cod H&G 1.5-2.5 kg for Riga
      Displaced by C1 (priority 1), whose grade 1-2 kg takes 2000 to 3999 g on chute 1.
      Displaced by C2 (priority 2), whose grade 1+ kg takes 4000 g and up on chute 2.
      Displaced by C2 (priority 2), which got the last free chute.

    """
  with_tool(() => {
    expect run_command("trip") == CommandResult { stdout: expected }
  })
}

test "a less urgent order doesn't shift fish from one urgent order to another" with scenarios {
  trip = """
    chutes 3
    [species]
    Cod | round | 100%
    [orders]
    A | Aveiro | Cod | round | 1-4 kg | 1
    B | Humber | Cod | round | 1+ kg | 1
    C | Baltic | Cod | round | 1-1,1 kg | 9
    [mix winter]
    Cod | 1-6 kg | 100%
    """
  expected = """
    MIX winter, setup 8C3049

    GRADER SETTINGS
    Species      Whole weight    Chute  Catch  Packed for
    Cod          0 to 999 g          3     0%  (leftovers)
    Cod          1000 to 3999 g      1  60.0%  A, B
    Cod          4000 g and up       2  40.0%  B
    (any other)  0 g and up          3     0%  (leftovers)

    ORDERS
    Order  Priority  Product             Whole weight    Chutes  First  Later  Missed
    A             1  Cod round 1-4 kg    1000 to 3999 g  1       60.0%     0%      0%
    B             1  Cod round 1+ kg     1000 g and up   1, 2    40.0%  60.0%      0%
    C             9  Cod round 1-1.1 kg  1000 to 1099 g  none       0%     0%    2.0%
    {legend}

    UNSERVED ORDERS
    C (priority 9): Cod round 1-1.1 kg for Baltic
      Displaced by A (priority 1), whose grade 1-4 kg takes 1000 to 3999 g on chute 1.
      Displaced by A (priority 1), which got the last free chute.

    """
  expect_overview(trip, expected)
}

test "urgent orders that share fish get their cuts before a less urgent order gets a chute"
    with scenarios {
  trip = """
    chutes 4
    [species]
    Cod | H&G | 66,7%
    Haddock | H&G | 71,4%
    [orders]
    A | Aveiro | Cod | H&G | 1+ kg | 1
    B | Humber | Cod | H&G | 1-2 kg | 1
    C | Klipp | Cod | H&G | 1-4 kg | 1
    H | Baltic | Haddock | H&G | 0,8+ kg | 2
    [mix winter]
    Cod | 1-6 kg | 60%
    Cod | 6-9 kg | 15%
    Haddock | 0,8-3 kg | 25%
    """
  expected = """
    MIX winter, setup C130E9

    GRADER SETTINGS
    Species      Whole weight    Chute  Catch  Packed for
    Cod          0 to 1499 g         4   6.0%  (leftovers)
    Cod          1500 to 2998 g      1  18.0%  A, B, C
    Cod          2999 to 5997 g      2  36.0%  A, C
    Cod          5998 g and up       3  15.0%  A
    Haddock      0 g and up          4  25.0%  (leftovers)
    (any other)  0 g and up          4     0%  (leftovers)

    ORDERS
    Order  Priority  Product              Whole weight    Chutes   First  Later  Missed
    A             1  Cod H&G 1+ kg        1500 g and up   1, 2, 3  69.0%     0%      0%
    B             1  Cod H&G 1-2 kg       1500 to 2998 g  1           0%  18.0%      0%
    C             1  Cod H&G 1-4 kg       1500 to 5997 g  1, 2        0%  54.0%      0%
    H             2  Haddock H&G 0.8+ kg  1121 g and up   none        0%     0%   21.4%
    {legend}

    UNSERVED ORDERS
    H (priority 2): Haddock H&G 0.8+ kg for Baltic
      Displaced by C (priority 1), which got the last free chute.

    """
  expect_overview(trip, expected)
}

test "a less urgent order doesn't break a tie between urgent ones" with scenarios {
  trip = """
    chutes 2
    [species]
    Cod | round | 100%
    Ling | round | 100%
    [orders]
    A | Aveiro | Cod | round | 1-5 kg | 1
    B | Humber | Ling | round | 1-5 kg | 1
    C | Baltic | Ling | round | 1+ kg | 2
    [mix winter]
    Cod | 1-5 kg | 40%
    Ling | 2-4 kg | 40%
    """
  expected = """
    MIX winter, setup 72502B

    GRADER SETTINGS
    Species      Whole weight    Chute  Catch  Packed for
    Cod          0 to 999 g          2     0%  (leftovers)
    Cod          1000 to 4999 g      1  40.0%  A
    Cod          5000 g and up       2     0%  (leftovers)
    Ling         0 g and up          2  40.0%  (leftovers)
    (any other)  0 g and up          2  20.0%  (leftovers)

    ORDERS
    Order  Priority  Product            Whole weight    Chutes  First  Later  Missed
    A             1  Cod round 1-5 kg   1000 to 4999 g  1       40.0%     0%      0%
    B             1  Ling round 1-5 kg  1000 to 4999 g  none       0%     0%   40.0%
    C             2  Ling round 1+ kg   1000 g and up   none       0%     0%   40.0%
    {legend}

    UNSERVED ORDERS
    B (priority 1): Ling round 1-5 kg for Humber
      Displaced by A (priority 1), which got the last free chute.
    C (priority 2): Ling round 1+ kg for Baltic
      Displaced by A (priority 1), which got the last free chute.

    """
  expect_overview(trip, expected)
}

test "a less urgent order may share fish at no cost to an urgent one" with scenarios {
  trip = """
    chutes 2
    [species]
    Cod | round | 100%
    [orders]
    A | Aveiro | Cod | round | 4+ kg | 1
    B | Humber | Cod | round | 3-6 kg | 2
    [mix winter]
    Cod | 1-6 kg | 100%
    """
  expected = """
    MIX winter, setup 5C3E5E

    GRADER SETTINGS
    Species      Whole weight    Chute  Catch  Packed for
    Cod          0 to 3999 g         2  60.0%  (leftovers)
    Cod          4000 to 5999 g      1  40.0%  A, B
    Cod          6000 g and up       2     0%  (leftovers)
    (any other)  0 g and up          2     0%  (leftovers)

    ORDERS
    Order  Priority  Product           Whole weight    Chutes  First  Later  Missed
    A             1  Cod round 4+ kg   4000 g and up   1       40.0%     0%      0%
    B             2  Cod round 3-6 kg  3000 to 5999 g  1          0%  40.0%   20.0%
    {legend}

    Every order has a chute.

    """
  expect_overview(trip, expected)
}

test "one gram for an urgent order wins a chute, and the Catch column shows it" with scenarios {
  with_tool(() => {
    write_file(
      "trip",
      """
        chutes 2
        [species]
        Cod | round | 100%
        [orders]
        A | Aveiro | Cod | round | 1000-1001 g | 1
        B | Humber | Cod | round | 4+ kg | 2
        [mix winter]
        Cod | 1-6 kg | 100%
        """,
    )
    stdout = run_command("trip").stdout
    expect stdout.contains("\nCod          1000 to 1000 g      1   <0.1%  A\n")
    expect stdout.contains("\nUNSERVED ORDERS\nB (priority 2)")
  })
}

test "unused chutes are named" with scenarios {
  with_tool(() => {
    write_file("trip", short_trip.replace("chutes 3", "chutes 7"))
    expect run_command("trip").stdout.contains("\nChute 6 is unused.\n")
    write_file("trip", short_trip.replace("chutes 3", "chutes 9223372036854775807"))
    stdout = run_command("trip").stdout
    expect stdout.contains("\nChutes 6 to 9223372036854775806 are unused.\n")
    expect stdout.ends_with("\nEvery order has a chute.\n")
  })
}

test "an order that the mix has no fish for says so" with scenarios {
  with_tool(() => {
    write_file("trip", short_trip.replace("0-2 kg", "1-2 kg"))
    expect run_command("trip").stdout
      .contains("chute.\n  This mix expects no fish in its band.\nC3")
  })
}

test "every order that shares the last chute is named" with scenarios {
  expected = """
    MIX winter, setup BF65E9

    GRADER SETTINGS
    Species      Whole weight    Chute  Catch  Packed for
    Cod          0 to 999 g          2     0%  (leftovers)
    Cod          1000 to 1999 g      1  30.0%  A, B
    Cod          2000 g and up       2  30.0%  (leftovers)
    Saithe       0 g and up          2  40.0%  (leftovers)
    (any other)  0 g and up          2     0%  (leftovers)

    ORDERS
    Order  Priority  Product             Whole weight    Chutes  First  Later  Missed
    C             1  Saithe round 5+ kg  5000 g and up   none       0%     0%      0%
    A             2  Cod round 1-2 kg    1000 to 1999 g  1       30.0%     0%      0%
    B             3  Cod round 1-2 kg    1000 to 1999 g  1          0%  30.0%      0%
    {legend}

    UNSERVED ORDERS
    C (priority 1): Saithe round 5+ kg for Klipp
      Displaced by A (priority 2) and B (priority 3), which got the last free chute.
      This mix expects no fish in its band.

    """
  expect_overview(shared_chute_trip, expected)
}
