import ./samples { trip_with }

fn code(chutes: Int, order: Str) -> Text {
  trip = trip_with(chutes, [order])
  Setup(trip, trip.mixes[0]).code
}

test "the code changes with the settings or the labels, and not otherwise" {
  usual = code(2, "A | x | cod | round | 1-2 kg | 1")
  expect code(2, "A | x | cod | round | 1-2 kg | 5") == usual
  expect code(3, "A | x | cod | round | 1-2 kg | 1") != usual
  expect code(2, "A | y | cod | round | 1-2 kg | 1") != usual
  expect code(2, "A | x | cod | round | 1-2.001 kg | 1") != usual
  expect code(2, "A | x | cod | H&G | 0.5-1 kg | 1") != usual
}
