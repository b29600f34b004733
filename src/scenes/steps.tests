// Graders that only take limits in steps.
import server/scenarios { CommandResult, run_command, write_file }
import ../main {
  expect_overview, legend, old_sheets_in, paths_in, saved, sheet_names, sheets_in, short_trip,
  staged_trip, with_tool,
}

test "the settings are in the grader's steps, and the orders keep their exact bands"
    with scenarios {
  trip = """
    chutes 4
    step 10 g
    [species]
    Saithe | H&G | 74%
    [orders]
    S-1 | Klipp | Saithe | H&G | 0,5-1,2 kg | 1
    S-2 | Klipp | Saithe | H&G | 2,3+ kg    | 1
    [mix bank]
    Saithe | 0,5-4,5 kg | 100%
    """
  expected = """
    MIX bank, setup FC1113

    GRADER SETTINGS
    Species      Whole weight    Chute  Catch  Packed for
    Saithe       0 to 679 g          4   4.5%  (leftovers)
    Saithe       680 to 1619 g       1  23.5%  S-1
    Saithe       1620 to 3109 g      4  37.3%  (leftovers)
    Saithe       3110 g and up       2  34.8%  S-2
    (any other)  0 g and up          4     0%  (leftovers)
    Chute 3 is unused.

    ORDERS
    Order  Priority  Product                Whole weight   Chutes  First  Later  Missed
    S-1           1  Saithe H&G 0.5-1.2 kg  676 to 1621 g  1       23.5%     0%    0.2%
    S-2           1  Saithe H&G 2.3+ kg     3109 g and up  2       34.8%     0%   <0.1%
    {legend}

    Every order has a chute.

    """
  expect_overview(trip, expected)
}

test "a displacing chute is named with its range as set" with scenarios {
  trip = """
    step 50 g
    chutes 3
    [species]
    Cod     | J-cut | 60%
    Haddock | H&G   | 71,4%
    [orders]
    A-1 | Aveiro  | Cod     | J-cut | 0,8-2,5 kg | 1
    B-2 | Humber  | Cod     | J-cut | 2-2,5 kg   | 3
    H-3 | Grimsby | Haddock | H&G   | 0-800 g    | 2
    [mix winter]
    Cod     | 1-5 kg       | 70%
    Haddock | 625-1625 g   | 25%
    """
  expected = """
    MIX winter, setup B9575A

    GRADER SETTINGS
    Species      Whole weight    Chute  Catch  Packed for
    Cod          0 to 1349 g         3   6.1%  (leftovers)
    Cod          1350 to 4149 g      1  49.0%  A-1
    Cod          4150 g and up       3  14.9%  (leftovers)
    Haddock      0 to 1099 g         2  11.9%  H-3
    Haddock      1100 g and up       3  13.1%  (leftovers)
    (any other)  0 g and up          3   5.0%  (leftovers)

    ORDERS
    Order  Priority  Product               Whole weight    Chutes  First  Later  Missed
    A-1           1  Cod J-cut 0.8-2.5 kg  1334 to 4166 g  1       49.0%     0%    0.6%
    H-3           2  Haddock H&G 0-800 g   0 to 1120 g     2       11.9%     0%    0.5%
    B-2           3  Cod J-cut 2-2.5 kg    3334 to 4166 g  none       0%     0%   14.6%
    {legend}

    UNSERVED ORDERS
    B-2 (priority 3): Cod J-cut 2-2.5 kg for Humber
      Displaced by A-1 (priority 1), whose grade 0.8-2.5 kg takes 1350 to 4149 g on chute 1.
      Displaced by H-3 (priority 2), which got the last free chute.

    """
  expect_overview(trip, expected)
}

test "a step of 1 g moves nothing" with scenarios {
  trip = """
    chutes 3
    step 1 g
    [species]
    Cod | H&G | 66,7%
    [orders]
    A-1 | Aveiro | Cod | H&G | 1-2,5 kg | 1
    A-2 | Aveiro | Cod | H&G | 2,5+ kg  | 1
    [mix winter]
    Cod | 1-6 kg | 100%
    """
  expected = """
    MIX winter, setup EC8EBE

    GRADER SETTINGS
    Species      Whole weight    Chute  Catch  Packed for
    Cod          0 to 1499 g         3  10.0%  (leftovers)
    Cod          1500 to 3748 g      1  45.0%  A-1
    Cod          3749 g and up       2  45.0%  A-2
    (any other)  0 g and up          3     0%  (leftovers)

    ORDERS
    Order  Priority  Product           Whole weight    Chutes  First  Later  Missed
    A-1           1  Cod H&G 1-2.5 kg  1500 to 3748 g  1       45.0%     0%      0%
    A-2           1  Cod H&G 2.5+ kg   3749 g and up   2       45.0%     0%      0%
    {legend}

    Every order has a chute.

    """
  expect_overview(trip, expected)
}

test "a step that moves no limit changes nothing that's printed or saved" with scenarios {
  (trip, step) = each((short_trip, 1), (short_trip, 500), (staged_trip, 1))
  with_tool(() => {
    write_file("trip", trip)
    write_file("stepped", "step {step} g\n{trip}")
    expect run_command("stepped -o new") == run_command("trip -o out")
    expect sheets_in("new/winter") == sheets_in("out/winter")
  })
}

test "a step of 1000 g leaves a band just the kilograms that are all in it" with scenarios {
  trip = """
    chutes 3
    step 1000 g
    [species]
    Cod | H&G | 66,7%
    [orders]
    A-1 | Aveiro | Cod | H&G | 2,5-3,5 kg | 1
    [mix winter]
    Cod | 1,5-6,5 kg | 100%
    """
  expected = """
    MIX winter, setup 3E4841

    GRADER SETTINGS
    Species      Whole weight    Chute  Catch  Packed for
    Cod          0 to 3999 g         3  50.0%  (leftovers)
    Cod          4000 to 4999 g      1  20.0%  A-1
    Cod          5000 g and up       3  30.0%  (leftovers)
    (any other)  0 g and up          3     0%  (leftovers)
    Chute 2 is unused.

    ORDERS
    Order  Priority  Product             Whole weight    Chutes  First  Later  Missed
    A-1           1  Cod H&G 2.5-3.5 kg  3749 to 5247 g  1       20.0%     0%   10.0%
    {legend}

    Every order has a chute.

    """
  expect_overview(trip, expected)
}

test "a band that holds no whole step is also told if no fish are expected in it" with scenarios {
  trip = """
    chutes 6
    step 50 g
    [species]
    Cod | round | 100%
    [orders]
    A | Aveiro | Cod | round | 1010-1090 g | 1
    B | Humber | Cod | round | 0-1 kg      | 2
    C | Baltic | Cod | round | 7010-7090 g | 3
    [mix winter]
    Cod | 0,5-2,5 kg | 80%
    """
  expected = """
    MIX winter, setup AFBC80

    GRADER SETTINGS
    Species      Whole weight   Chute  Catch  Packed for
    Cod          0 to 999 g         1  20.0%  B
    Cod          1000 g and up      6  60.0%  (leftovers)
    (any other)  0 g and up         6  20.0%  (leftovers)
    Chutes 2 to 5 are unused.

    ORDERS
    Order  Priority  Product                Whole weight    Chutes  First  Later  Missed
    A             1  Cod round 1010-1090 g  1010 to 1089 g  none       0%     0%    3.2%
    B             2  Cod round 0-1 kg       0 to 999 g      1       20.0%     0%      0%
    C             3  Cod round 7010-7090 g  7010 to 7089 g  none       0%     0%      0%
    {legend}

    UNSERVED ORDERS
    A (priority 1): Cod round 1010-1090 g for Aveiro
      Displaced by the grader's step of 50 g: no range that it can be set to fits in 1010 to 1089 g.
    C (priority 3): Cod round 7010-7090 g for Baltic
      Displaced by the grader's step of 50 g: no range that it can be set to fits in 7010 to 7089 g.
      This mix expects no fish in its band.

    """
  with_tool(() => {
    write_file("trip", trip)
    write_file("sheets/autumn/stage-2/cards.txt", "old\n")
    expect run_command("trip -o sheets")
      == CommandResult { stdout: expected, stderr: old_sheets_in("sheets/autumn") }
    expect paths_in("sheets/winter") == sheet_names.sorted()
    expect sheets_in("sheets/autumn") == [("stage-2/cards.txt", "old\n")]
  })
}

test "every stage is set in steps, and the plan follows from the ranges as set" with scenarios {
  trip = """
    chutes 3
    step 50 g
    [species]
    Cod    | J-cut | 60%
    Saithe | H&G   | 74%
    [orders]
    A-1 | Aveiro | Cod    | J-cut | 0,5-1,5 kg | 1 | 6 t
    A-2 | Aveiro | Cod    | J-cut | 1,5-2,5 kg | 1 | 20 t
    S-3 | Klipp  | Saithe | H&G   | 1,5+ kg    | 2 | 8 t
    [mix winter]
    catch 100 t
    Cod    | 0,5-4,5 kg | 70%
    Saithe | 1-5 kg     | 25%
    """
  expected = """
    MIX winter, stage 1, setup FE452D

    GRADER SETTINGS
    Species      Whole weight    Chute  Catch  Packed for
    Cod          0 to 849 g          3   6.1%  (leftovers)
    Cod          850 to 2499 g       1  28.9%  A-1
    Cod          2500 to 4149 g      2  28.9%  A-2
    Cod          4150 g and up       3   6.1%  (leftovers)
    Saithe       0 g and up          3  25.0%  (leftovers)
    (any other)  0 g and up          3   5.0%  (leftovers)

    ORDERS
    Order  Priority  Product               Whole weight    Chutes  First  Later  Missed
    A-1           1  Cod J-cut 0.5-1.5 kg  834 to 2499 g   1       28.9%     0%    0.3%
    A-2           1  Cod J-cut 1.5-2.5 kg  2500 to 4166 g  2       28.9%     0%    0.3%
    S-3           2  Saithe H&G 1.5+ kg    2028 g and up   none       0%     0%   18.6%
    {legend}

    UNSERVED ORDERS
    S-3 (priority 2): Saithe H&G 1.5+ kg for Klipp
      Displaced by A-2 (priority 1), which got the last free chute.


    MIX winter, stage 2, setup 47F153

    GRADER SETTINGS
    Species      Whole weight    Chute  Catch  Packed for
    Cod          0 to 2499 g         3  35.0%  (leftovers)
    Cod          2500 to 4149 g      1  28.9%  A-2
    Cod          4150 g and up       3   6.1%  (leftovers)
    Saithe       0 to 2049 g         3   6.6%  (leftovers)
    Saithe       2050 g and up       2  18.4%  S-3
    (any other)  0 g and up          3   5.0%  (leftovers)

    ORDERS
    Order  Priority  Product               Whole weight    Chutes  First  Later  Missed
    A-2           1  Cod J-cut 1.5-2.5 kg  2500 to 4166 g  1       28.9%     0%    0.3%
    S-3           2  Saithe H&G 1.5+ kg    2028 g and up   2       18.4%     0%    0.1%
    {legend}

    Every order has a chute.


    MIX winter, stage 3, setup CD191F

    GRADER SETTINGS
    Species      Whole weight    Chute  Catch  Packed for
    Cod          0 to 2499 g         3  35.0%  (leftovers)
    Cod          2500 to 4149 g      1  28.9%  A-2
    Cod          4150 g and up       3   6.1%  (leftovers)
    Saithe       0 g and up          3  25.0%  (leftovers)
    (any other)  0 g and up          3   5.0%  (leftovers)
    Chute 2 is unused.

    ORDERS
    Order  Priority  Product               Whole weight    Chutes  First  Later  Missed
    A-2           1  Cod J-cut 1.5-2.5 kg  2500 to 4166 g  1       28.9%     0%    0.3%
    {legend}

    Every order has a chute.


    PLAN winter, catch 100000 kg

    Stage  Setup   From kg   To kg  Filled
        1  FE452D        0   34632  A-1
        2  47F153    34632   93266  S-3
        3  CD191F    93266  100000  none

    Order  Priority  Wanted kg  Packed kg  Short kg  First stage
    A-1           1       6000       6000         0            1
    A-2           1      20000      17325      2675            1
    S-3           2       8000       8000         0            2

    Leftovers: 50314 kg of whole fish

    """
  expect_overview(trip, expected)
}

test "an order whose band holds no whole step is named, and packs nothing" with scenarios {
  trip = """
    chutes 2
    step 50 g
    [species]
    Cod | round | 100%
    [orders]
    A | Aveiro | Cod | round | 1010-1090 g | 1 | 1 t
    B | Humber | Cod | round | 1010-1990 g | 2 | 9 t
    [mix winter]
    catch 100 t
    Cod | 1-2 kg | 100%
    """
  ending = """
    UNSERVED ORDERS
    A (priority 1): Cod round 1010-1090 g for Aveiro
      Displaced by the grader's step of 50 g: no range that it can be set to fits in 1010 to 1089 g.

    """
  with_tool(() => {
    write_file("trip", trip)
    expect run_command("trip -o out").exit_code == 0
    expect saved("stage-1/cards.txt").contains("Whole fish of 1050 to 1949 g\n")
    expect saved("stage-1/labels.txt").contains("Grade 1010-1990 g\n")
    expect saved("stage-1/overview.txt").ends_with(ending)
    expect saved("stage-2/overview.txt").ends_with(ending)
    expect saved("stage-2/overview.txt").contains("Chute 1 is unused.\n")
    expect saved("plan.txt").ends_with("""
      A             1       1000          0      1000         none
      B             2       9000       9000         0            1

      Leftovers: 91000 kg of whole fish

      """)
  })
}

test "an unserved order is told when the step leaves it no expected fish" with scenarios {
  trip = """
    chutes 2
    step 10 g
    [species]
    Cod    | H&G | 66,7%
    Saithe | H&G | 74%
    [orders]
    A | Aveiro | Cod    | H&G | 2+ kg | 1
    C | Klipp  | Saithe | H&G | 1+ kg | 9
    [mix winter]
    Cod    | 1-3 kg | 60%
    Saithe | 1-4 kg | 40%
    """
  expected = """
    MIX winter, setup 520707

    GRADER SETTINGS
    Species      Whole weight   Chute  Catch  Packed for
    Cod          0 g and up         2  60.0%  (leftovers)
    Saithe       0 to 1359 g        2   4.8%  (leftovers)
    Saithe       1360 g and up      1  35.2%  C
    (any other)  0 g and up         2     0%  (leftovers)

    ORDERS
    Order  Priority  Product           Whole weight   Chutes  First  Later  Missed
    A             1  Cod H&G 2+ kg     2999 g and up  none       0%     0%   <0.1%
    C             9  Saithe H&G 1+ kg  1352 g and up  1       35.2%     0%    0.1%
    {legend}

    UNSERVED ORDERS
    A (priority 1): Cod H&G 2+ kg for Aveiro
      Displaced by C (priority 9), which got the last free chute.
      This mix expects no fish in 3000 g and up, which is all that the step leaves of its band.

    """
  expect_overview(trip, expected)
}

test "a split step wins no chute from another order, but may get a spare one" with scenarios {
  trip = """
    chutes 4
    step 10 g
    [species]
    Cod    | H&G | 66,7%
    Saithe | H&G | 74%
    [orders]
    A | Aveiro | Cod    | H&G | 1-2,5 kg | 1 | 20 t
    B | Aveiro | Cod    | H&G | 2,5+ kg  | 1 | 20 t
    C | Humber | Cod    | H&G | 1+ kg    | 2 | 20 t
    D | Klipp  | Saithe | H&G | 1+ kg    | 3 | 20 t
    [mix winter]
    catch 100 t
    Cod    | 1-6 kg | 60%
    Saithe | 1-5 kg | 40%
    """
  expected = """
    MIX winter, stage 1, setup D68D7D

    GRADER SETTINGS
    Species      Whole weight    Chute  Catch  Packed for
    Cod          0 to 1499 g         4   6.0%  (leftovers)
    Cod          1500 to 3739 g      1  26.9%  A, C
    Cod          3740 to 3749 g      4   0.1%  (leftovers)
    Cod          3750 g and up       2  27.0%  B, C
    Saithe       0 to 1359 g         4   3.6%  (leftovers)
    Saithe       1360 g and up       3  36.4%  D
    (any other)  0 g and up          4     0%  (leftovers)

    ORDERS
    Order  Priority  Product           Whole weight    Chutes  First  Later  Missed
    A             1  Cod H&G 1-2.5 kg  1500 to 3748 g  1       26.9%     0%    0.1%
    B             1  Cod H&G 2.5+ kg   3749 g and up   2       27.0%     0%   <0.1%
    C             2  Cod H&G 1+ kg     1500 g and up   1, 2       0%  53.9%    0.1%
    D             3  Saithe H&G 1+ kg  1352 g and up   3       36.4%     0%    0.1%
    {legend}

    Every order has a chute.


    MIX winter, stage 2, setup 601977

    GRADER SETTINGS
    Species      Whole weight    Chute  Catch  Packed for
    Cod          0 to 1499 g         4   6.0%  (leftovers)
    Cod          1500 to 3739 g      1  26.9%  A, C
    Cod          3740 to 3749 g      2   0.1%  C
    Cod          3750 g and up       3  27.0%  B, C
    Saithe       0 g and up          4  40.0%  (leftovers)
    (any other)  0 g and up          4     0%  (leftovers)

    ORDERS
    Order  Priority  Product           Whole weight    Chutes   First  Later  Missed
    A             1  Cod H&G 1-2.5 kg  1500 to 3748 g  1        26.9%     0%    0.1%
    B             1  Cod H&G 2.5+ kg   3749 g and up   3        27.0%     0%   <0.1%
    C             2  Cod H&G 1+ kg     1500 g and up   1, 2, 3   0.1%  53.9%      0%
    {legend}

    Every order has a chute.


    PLAN winter, catch 100000 kg

    Stage  Setup   From kg   To kg  Filled
        1  D68D7D        0   74250  D
        2  601977    74250  100000  none

    Order  Priority  Wanted kg  Packed kg  Short kg  First stage
    A             1      20000      17928      2072            1
    B             1      20000      18009      1991            1
    C             2      20000         20     19980            2
    D             3      20000      20000         0            1

    Leftovers: 19062 kg of whole fish

    """
  expect_overview(trip, expected)
}

test "a split step is split for every less urgent priority too" with scenarios {
  trip = """
    chutes 4
    step 50 g
    [species]
    Cod    | H&G | 66,7%
    Saithe | H&G | 74%
    [orders]
    A | Aveiro | Cod    | H&G | 1-2,5 kg | 1
    B | Aveiro | Cod    | H&G | 2,5+ kg  | 3
    C | Humber | Cod    | H&G | 1+ kg    | 2
    D | Klipp  | Saithe | H&G | 1+ kg    | 4
    [mix winter]
    Cod    | 1-6 kg | 60%
    Saithe | 1-5 kg | 40%
    """
  expected = """
    MIX winter, setup 4CDB70

    GRADER SETTINGS
    Species      Whole weight    Chute  Catch  Packed for
    Cod          0 to 1499 g         4   6.0%  (leftovers)
    Cod          1500 to 3699 g      1  26.4%  A, C
    Cod          3700 to 3749 g      4   0.6%  (leftovers)
    Cod          3750 g and up       2  27.0%  C, B
    Saithe       0 to 1399 g         4   4.0%  (leftovers)
    Saithe       1400 g and up       3  36.0%  D
    (any other)  0 g and up          4     0%  (leftovers)

    ORDERS
    Order  Priority  Product           Whole weight    Chutes  First  Later  Missed
    A             1  Cod H&G 1-2.5 kg  1500 to 3748 g  1       26.4%     0%    0.6%
    C             2  Cod H&G 1+ kg     1500 g and up   1, 2    27.0%  26.4%    0.6%
    B             3  Cod H&G 2.5+ kg   3749 g and up   2          0%  27.0%   <0.1%
    D             4  Saithe H&G 1+ kg  1352 g and up   3       36.0%     0%    0.5%
    {legend}

    Every order has a chute.

    """
  expect_overview(trip, expected)
}

test "a split step still counts for an order more urgent than those that split it" with scenarios {
  trip = """
    chutes 4
    step 50 g
    [species]
    Cod    | H&G | 66,7%
    Saithe | H&G | 74%
    [orders]
    A | Aveiro | Cod    | H&G | 1-2,5 kg | 2
    B | Aveiro | Cod    | H&G | 2,5+ kg  | 2
    C | Humber | Cod    | H&G | 1+ kg    | 1
    D | Klipp  | Saithe | H&G | 1+ kg    | 3
    [mix winter]
    Cod    | 1-6 kg | 60%
    Saithe | 1-5 kg | 40%
    """
  expected = """
    MIX winter, setup A2CFBA

    GRADER SETTINGS
    Species      Whole weight    Chute  Catch  Packed for
    Cod          0 to 1499 g         4   6.0%  (leftovers)
    Cod          1500 to 3699 g      1  26.4%  C, A
    Cod          3700 to 3749 g      2   0.6%  C
    Cod          3750 g and up       3  27.0%  C, B
    Saithe       0 g and up          4  40.0%  (leftovers)
    (any other)  0 g and up          4     0%  (leftovers)

    ORDERS
    Order  Priority  Product           Whole weight    Chutes   First  Later  Missed
    C             1  Cod H&G 1+ kg     1500 g and up   1, 2, 3  54.0%     0%      0%
    A             2  Cod H&G 1-2.5 kg  1500 to 3748 g  1           0%  26.4%    0.6%
    B             2  Cod H&G 2.5+ kg   3749 g and up   3           0%  27.0%   <0.1%
    D             3  Saithe H&G 1+ kg  1352 g and up   none        0%     0%   36.5%
    {legend}

    UNSERVED ORDERS
    D (priority 3): Saithe H&G 1+ kg for Klipp
      Displaced by A (priority 2), which got the last free chute.

    """
  expect_overview(trip, expected)
}

test "an order whose fish are all in split steps isn't told of the split" with scenarios {
  trip = """
    chutes 3
    step 50 g
    [species]
    Cod    | round | 100%
    Saithe | round | 100%
    [orders]
    A | Aveiro | Cod    | round | 1000-2010 g | 1
    B | Humber | Cod    | round | 2000-2050 g | 2
    C | Klipp  | Saithe | round | 1-2 kg      | 3
    [mix winter]
    Cod    | 1-3 kg | 60%
    Saithe | 1-3 kg | 40%
    """
  expected = """
    MIX winter, setup CBF136

    GRADER SETTINGS
    Species      Whole weight    Chute  Catch  Packed for
    Cod          0 to 999 g          3     0%  (leftovers)
    Cod          1000 to 1999 g      1  30.0%  A
    Cod          2000 g and up       3  30.0%  (leftovers)
    Saithe       0 to 999 g          3     0%  (leftovers)
    Saithe       1000 to 1999 g      2  20.0%  C
    Saithe       2000 g and up       3  20.0%  (leftovers)
    (any other)  0 g and up          3     0%  (leftovers)

    ORDERS
    Order  Priority  Product                Whole weight    Chutes  First  Later  Missed
    A             1  Cod round 1000-2010 g  1000 to 2009 g  1       30.0%     0%    0.3%
    B             2  Cod round 2000-2050 g  2000 to 2049 g  none       0%     0%    1.5%
    C             3  Saithe round 1-2 kg    1000 to 1999 g  2       20.0%     0%      0%
    {legend}

    UNSERVED ORDERS
    B (priority 2): Cod round 2000-2050 g for Humber
      Displaced by C (priority 3), which got the last free chute.

    """
  expect_overview(trip, expected)
}
