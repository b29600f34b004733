// How the foreman's file is read, and how its mistakes are reported.
import server/scenarios
import ../main {
  expect_mistake, expect_overview, legend, shared_chute_trip, short_trip, staged_trip, summer_trip,
}

test "the direction marks in pasted text are left out" with scenarios {
  trip = """
    chutes 2
    [species]
    Cod | H&G | 66,7%
    [orders]
    \u{200e}A-1 | \u{202a}Aveiro\u{202c} | Cod | H&G | \u{202a}1-2,5 kg\u{202c} | 1
    [mix winter]
    Cod | 1-6 kg | 100%
    """
  expected = """
    MIX winter, setup 29A4D0

    GRADER SETTINGS
    Species      Whole weight    Chute  Catch  Packed for
    Cod          0 to 1499 g         2  10.0%  (leftovers)
    Cod          1500 to 3748 g      1  45.0%  A-1
    Cod          3749 g and up       2  45.0%  (leftovers)
    (any other)  0 g and up          2     0%  (leftovers)

    ORDERS
    Order  Priority  Product           Whole weight    Chutes  First  Later  Missed
    A-1           1  Cod H&G 1-2.5 kg  1500 to 3748 g  1       45.0%     0%      0%
    {legend}

    Every order has a chute.

    """
  expect_overview(trip, expected)
}

test "case, spacing, tabs and a file from Windows make no difference" with scenarios {
  trip = "\u{feff}STEP10G\r\nChutes2\r\n[ Species ]\r\nCatchfish\t|\tH&G\t|\t80 %\r\n"
    + "[ORDERS]\r\nA|Aveiro|CATCHFISH|h&g|1 – 2KG|1|2T\r\n"
    + "[Mix vår]\r\ncatchfish | 1-3 kg | 100%\r\nCATCH10t\r\n"
  expected = """
    MIX vår, stage 1, setup 000191

    GRADER SETTINGS
    Species      Whole weight    Chute  Catch  Packed for
    Catchfish    0 to 1249 g         2  12.5%  (leftovers)
    Catchfish    1250 to 2499 g      1  62.5%  A
    Catchfish    2500 g and up       2  25.0%  (leftovers)
    (any other)  0 g and up          2     0%  (leftovers)

    ORDERS
    Order  Priority  Product               Whole weight    Chutes  First  Later  Missed
    A             1  Catchfish H&G 1-2 kg  1250 to 2499 g  1       62.5%     0%      0%
    {legend}

    Every order has a chute.


    PLAN vår, catch 10000 kg

    Stage  Setup   From kg  To kg  Filled
        1  000191        0   4000  A

    Order  Priority  Wanted kg  Packed kg  Short kg  First stage
    A             1       2000       2000         0            1

    Leftovers: 7500 kg of whole fish

    """
  expect_overview(trip, expected)
}

test "a mistake in the file exits with 1" with scenarios {
  (trip, message) = each(
    (
      short_trip.replace("Lima | Sei", "Lima | Hyse"),
      "trip:6: 'Hyse' isn't listed under [species] above",
    ),
    (
      shared_chute_trip.replace("40%", "40,01%"),
      "trip:11: the shares of mix winter add up to more than 100%",
    ),
    ("", "trip: the file lacks the number of chutes at its top, as in 'chutes 6'"),
  )

  expect_mistake(trip, message)
}

test "an order or a species that's struck out with no space is a mistake" with scenarios {
  (good, bad, line) = each(("# B-2", "#B-2", 7), ("[orders]", "#Redfish\n[orders]", 5))
  expect_mistake(summer_trip.replace(good, bad), "trip:{line}: a comment needs a space after its #")
}

test "a species listed as (any other) is refused, since its fish would get two chutes"
    with scenarios {
  trip = """
    chutes 2
    [species]
    (any other) | x | 50%
    [orders]
    A | Vigo | (any other) | x | 1-2 kg | 1
    [mix winter]
    (any other) | 1-5 kg | 50%
    """
  expect_mistake(
    trip,
    "trip:3: '(any other)' can't be listed, since the sheets use it for the species that aren't",
  )
}

test "a step or a broken heading under [species] is a mistake, and not a species" with scenarios {
  (lines, message) = each(
    (
      "step 10 g\nCod | H&G | 66,7%",
      "trip:3: a line under [species] can't begin with 'step': "
        + "move it above the first section, or rename the species",
    ),
    (
      "Cod | H&G | 66,7%\n[mix winter] # January\nCod | 1-6 kg | 100%",
      "trip:4: a line that begins with [ has to be a heading: "
        + "end it with ], as in [mix winter], and put any comment on a line of its own",
    ),
  )

  trip = """
    chutes 2
    [species]
    {lines}
    [orders]
    A | Aveiro | Cod | H&G | 1-2,5 kg | 1
    [mix summer]
    Cod | 1-3 kg | 100%
    """
  expect_mistake(trip, message)
}

test "a character that's refused is named" with scenarios {
  trip = short_trip.replace("Lima", "\u{202e}Lima\u{202c}")
  expect_mistake(trip, "trip:6: the line has a control character, U+202E")
}

test "a number of chutes that's too large is called that" with scenarios {
  trip = short_trip.replace("chutes 3", "chutes 99999999999999999999")
  expect_mistake(trip, "trip:1: the number of chutes is too large")
}

test "a step out of range, or a second one, is a mistake on its line" with scenarios {
  size_rule = "the step has to be a whole number of grams from 1 to 1000, as in 'step 10 g'"
  (top, message) = each(
    ("chutes 3\nstep 0 g", "trip:2: {size_rule}"),
    ("chutes 3\nstep 1001 g", "trip:2: {size_rule}"),
    ("step 50 g\nchutes 3\nstep 50 g", "trip:3: the step is given twice"),
  )

  expect_mistake(short_trip.replace("chutes 3", top), message)
}

test "a priority that's too large is called that" with scenarios {
  trip = shared_chute_trip.replace("5+ kg  | 1", "5+ kg  | 99999999999999999999")
  expect_mistake(trip, "trip:8: '99999999999999999999' isn't a priority, since it's too large")
}

test "a missing catch, a second one or an unclear quantity is a mistake" with scenarios {
  (trip, message) = each(
    (
      staged_trip + "\n[mix summer]\nCod | 1-4 kg | 50%",
      "trip: the file lacks a catch like 'catch 400 t' under [mix summer], "
        + "since orders have quantities",
    ),
    (staged_trip + "\ncatch 80 t", "trip:13: the catch of mix winter is given twice"),
    (
      staged_trip.replace("12000 kg", "12,000 kg"),
      "trip:8: '12,000 kg' isn't a weight like 2.5 t or 800 kg "
        + "(1 kg to 100000 t, with no decimals in kg and up to three in t)",
    ),
  )

  expect_mistake(trip, message)
}
