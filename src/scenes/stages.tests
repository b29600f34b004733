// Mixes that are planned in stages.
import server/scenarios { CommandResult, run_command, write_file }
import ../main { expect_overview, legend, old_sheets_in, staged_trip, with_tool }

test "each stage gets an overview, and the plan follows them" with scenarios {
  expected = """
    MIX winter, stage 1, setup 077330

    GRADER SETTINGS
    Species      Whole weight    Chute  Catch  Packed for
    Cod          0 to 1499 g         3   7.0%  (leftovers)
    Cod          1500 to 2998 g      1  21.0%  A-1
    Cod          2999 g and up       2  42.0%  A-2
    Saithe       0 g and up          3  25.0%  (leftovers)
    (any other)  0 g and up          3   5.0%  (leftovers)

    ORDERS
    Order  Priority  Product             Whole weight    Chutes  First  Later  Missed
    A-1           1  Cod H&G 1-2 kg      1500 to 2998 g  1       21.0%     0%      0%
    A-2           1  Cod H&G 2+ kg       2999 g and up   2       42.0%     0%      0%
    S-3           2  Saithe H&G 1.5+ kg  2000 g and up   none       0%     0%   18.8%
    {legend}

    UNSERVED ORDERS
    S-3 (priority 2): Saithe H&G 1.5+ kg for Klipp
      Displaced by A-1 (priority 1), which got the last free chute.


    MIX winter, stage 2, setup C6D9C7

    GRADER SETTINGS
    Species      Whole weight   Chute  Catch  Packed for
    Cod          0 to 2998 g        3  28.0%  (leftovers)
    Cod          2999 g and up      1  42.0%  A-2
    Saithe       0 to 1999 g        3   6.3%  (leftovers)
    Saithe       2000 g and up      2  18.8%  S-3
    (any other)  0 g and up         3   5.0%  (leftovers)

    ORDERS
    Order  Priority  Product             Whole weight   Chutes  First  Later  Missed
    A-2           1  Cod H&G 2+ kg       2999 g and up  1       42.0%     0%      0%
    S-3           2  Saithe H&G 1.5+ kg  2000 g and up  2       18.8%     0%      0%
    {legend}

    Every order has a chute.


    MIX winter, stage 3, setup 02AED7

    GRADER SETTINGS
    Species      Whole weight   Chute  Catch  Packed for
    Cod          0 g and up         3  70.0%  (leftovers)
    Saithe       0 to 1999 g        3   6.3%  (leftovers)
    Saithe       2000 g and up      1  18.8%  S-3
    (any other)  0 g and up         3   5.0%  (leftovers)
    Chute 2 is unused.

    ORDERS
    Order  Priority  Product             Whole weight   Chutes  First  Later  Missed
    S-3           2  Saithe H&G 1.5+ kg  2000 g and up  1       18.8%     0%      0%
    {legend}

    Every order has a chute.


    PLAN winter, catch 100000 kg

    Stage  Setup   From kg   To kg  Filled
        1  077330        0   71440  A-1
        2  C6D9C7    71440   87427  A-2
        3  02AED7    87427  100000  none

    Order  Priority  Wanted kg  Packed kg  Short kg  First stage
    A-1           1      10000      10000         0            1
    A-2           1      24500      24500         0            1
    S-3           2      12000       4016      7984            2

    Leftovers: 42920 kg of whole fish

    """
  expect_overview(staged_trip, expected)
}

test "a later label packs nothing until the first is filled" with scenarios {
  trip = """
    chutes 2
    [species]
    Cod | H&G | 50%
    Cod | round | 100%
    [orders]
    B | Humber | Cod | round | 2-4 kg | 2
    A | Aveiro | Cod | H&G | 1-2 kg | 1 | 800 kg
    [mix summer]
    Cod | 1-5 kg | 80%
    catch 10 t
    """
  expected = """
    MIX summer, stage 1, setup 43A9F7

    GRADER SETTINGS
    Species      Whole weight    Chute  Catch  Packed for
    Cod          0 to 1999 g         2  20.0%  (leftovers)
    Cod          2000 to 3999 g      1  40.0%  A, B
    Cod          4000 g and up       2  20.0%  (leftovers)
    (any other)  0 g and up          2  20.0%  (leftovers)

    ORDERS
    Order  Priority  Product           Whole weight    Chutes  First  Later  Missed
    A             1  Cod H&G 1-2 kg    2000 to 3999 g  1       40.0%     0%      0%
    B             2  Cod round 2-4 kg  2000 to 3999 g  1          0%  40.0%      0%
    {legend}

    Every order has a chute.


    MIX summer, stage 2, setup 231EA7

    GRADER SETTINGS
    Species      Whole weight    Chute  Catch  Packed for
    Cod          0 to 1999 g         2  20.0%  (leftovers)
    Cod          2000 to 3999 g      1  40.0%  B
    Cod          4000 g and up       2  20.0%  (leftovers)
    (any other)  0 g and up          2  20.0%  (leftovers)

    ORDERS
    Order  Priority  Product           Whole weight    Chutes  First  Later  Missed
    B             2  Cod round 2-4 kg  2000 to 3999 g  1       40.0%     0%      0%
    {legend}

    Every order has a chute.


    PLAN summer, catch 10000 kg

    Stage  Setup   From kg  To kg  Filled
        1  43A9F7        0   4000  A
        2  231EA7     4000  10000  none

    Order  Priority  Wanted kg  Packed kg  Short kg  First stage
    A             1        800        800         0            1
    B             2          -       2400         -            2

    Leftovers: 6000 kg of whole fish

    """
  with_tool(() => {
    write_file("trip", trip)
    write_file("sheets/winter/stage-1/cards.txt", "old")
    expect run_command("trip --out sheets")
      == CommandResult { stdout: expected, stderr: old_sheets_in("sheets/winter") }
  })
}

test "orders that are filled together end one stage, and the rest is leftovers" with scenarios {
  trip = """
    chutes 3
    [species]
    Cod | H&G | 50%
    Haddock | H&G | 75%
    [orders]
    H | Humber | Haddock | H&G | 0,75+ kg | 2 | 3 t
    C | Aveiro | Cod | H&G | 1+ kg | 1 | 4 t
    [mix m]
    catch 50 t
    Cod | 2-6 kg | 60%
    Haddock | 1-3 kg | 30%
    """
  expected = """
    MIX m, stage 1, setup 9C8468

    GRADER SETTINGS
    Species      Whole weight   Chute  Catch  Packed for
    Cod          0 to 1999 g        3     0%  (leftovers)
    Cod          2000 g and up      1  60.0%  C
    Haddock      0 to 999 g         3     0%  (leftovers)
    Haddock      1000 g and up      2  30.0%  H
    (any other)  0 g and up         3  10.0%  (leftovers)

    ORDERS
    Order  Priority  Product               Whole weight   Chutes  First  Later  Missed
    C             1  Cod H&G 1+ kg         2000 g and up  1       60.0%     0%      0%
    H             2  Haddock H&G 0.75+ kg  1000 g and up  2       30.0%     0%      0%
    {legend}

    Every order has a chute.


    PLAN m, catch 50000 kg

    Stage  Setup   From kg  To kg  Filled
        1  9C8468        0  13333  C, H

    Order  Priority  Wanted kg  Packed kg  Short kg  First stage
    C             1       4000       4000         0            1
    H             2       3000       3000         0            1

    Leftovers: 38000 kg of whole fish

    """
  expect_overview(trip, expected)
}

test "no stage follows once the catch is in, and an order that's nearly filled is short"
    with scenarios {
  trip = """
    chutes 2
    [species]
    Cod | H&G | 60%
    Saithe | H&G | 75%
    [orders]
    C | Aveiro | Cod | H&G | 1,2+ kg | 1 | 3 t
    S | Klipp | Saithe | H&G | 1,5+ kg | 2 | 1 t
    [mix exact]
    catch 10 t
    Cod | 2-6 kg | 50%
    Saithe | 2-4 kg | 50%
    [mix nearly]
    catch 9999 kg
    Cod | 2-6 kg | 50%
    Saithe | 2-4 kg | 50%
    """
  expected = """
    MIX exact, stage 1, setup A5E048

    GRADER SETTINGS
    Species      Whole weight   Chute  Catch  Packed for
    Cod          0 to 1999 g        2     0%  (leftovers)
    Cod          2000 g and up      1  50.0%  C
    Saithe       0 g and up         2  50.0%  (leftovers)
    (any other)  0 g and up         2     0%  (leftovers)

    ORDERS
    Order  Priority  Product             Whole weight   Chutes  First  Later  Missed
    C             1  Cod H&G 1.2+ kg     2000 g and up  1       50.0%     0%      0%
    S             2  Saithe H&G 1.5+ kg  2000 g and up  none       0%     0%   50.0%
    {legend}

    UNSERVED ORDERS
    S (priority 2): Saithe H&G 1.5+ kg for Klipp
      Displaced by C (priority 1), which got the last free chute.


    PLAN exact, catch 10000 kg

    Stage  Setup   From kg  To kg  Filled
        1  A5E048        0  10000  C

    Order  Priority  Wanted kg  Packed kg  Short kg  First stage
    C             1       3000       3000         0            1
    S             2       1000          0      1000         none

    Leftovers: 5000 kg of whole fish


    MIX nearly, stage 1, setup A5E048

    GRADER SETTINGS
    Species      Whole weight   Chute  Catch  Packed for
    Cod          0 to 1999 g        2     0%  (leftovers)
    Cod          2000 g and up      1  50.0%  C
    Saithe       0 g and up         2  50.0%  (leftovers)
    (any other)  0 g and up         2     0%  (leftovers)

    ORDERS
    Order  Priority  Product             Whole weight   Chutes  First  Later  Missed
    C             1  Cod H&G 1.2+ kg     2000 g and up  1       50.0%     0%      0%
    S             2  Saithe H&G 1.5+ kg  2000 g and up  none       0%     0%   50.0%
    {legend}

    UNSERVED ORDERS
    S (priority 2): Saithe H&G 1.5+ kg for Klipp
      Displaced by C (priority 1), which got the last free chute.


    PLAN nearly, catch 9999 kg

    Stage  Setup   From kg  To kg  Filled
        1  A5E048        0   9999  none

    Order  Priority  Wanted kg  Packed kg  Short kg  First stage
    C             1       3000       2999         1            1
    S             2       1000          0      1000         none

    Leftovers: 4999 kg of whole fish

    """
  expect_overview(trip, expected)
}

test "without quantities, only a mix that has a catch is staged" with scenarios {
  trip = """
    chutes 3
    [species]
    Cod | H&G | 66,7%
    [orders]
    C | Aveiro | Cod | H&G | 1+ kg | 1
    [mix plain]
    Cod | 1-5 kg | 90%
    [mix staged]
    catch 7,5 t
    Cod | 1-5 kg | 90%
    """
  expected = """
    MIX plain, setup 371545

    GRADER SETTINGS
    Species      Whole weight   Chute  Catch  Packed for
    Cod          0 to 1499 g        3  11.3%  (leftovers)
    Cod          1500 g and up      1  78.8%  C
    (any other)  0 g and up         3  10.0%  (leftovers)
    Chute 2 is unused.

    ORDERS
    Order  Priority  Product        Whole weight   Chutes  First  Later  Missed
    C             1  Cod H&G 1+ kg  1500 g and up  1       78.8%     0%      0%
    {legend}

    Every order has a chute.


    MIX staged, stage 1, setup 371545

    GRADER SETTINGS
    Species      Whole weight   Chute  Catch  Packed for
    Cod          0 to 1499 g        3  11.3%  (leftovers)
    Cod          1500 g and up      1  78.8%  C
    (any other)  0 g and up         3  10.0%  (leftovers)
    Chute 2 is unused.

    ORDERS
    Order  Priority  Product        Whole weight   Chutes  First  Later  Missed
    C             1  Cod H&G 1+ kg  1500 g and up  1       78.8%     0%      0%
    {legend}

    Every order has a chute.


    PLAN staged, catch 7500 kg

    Stage  Setup   From kg  To kg  Filled
        1  371545        0   7500  none

    Order  Priority  Wanted kg  Packed kg  Short kg  First stage
    C             1          -       3939         -            1

    Leftovers: 1593 kg of whole fish

    """
  expect_overview(trip, expected)
}
