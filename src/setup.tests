import ./samples { trip_with }
import ./trip { Order }

fn code(chutes: Int, order: Str) -> Text {
  trip = trip_with(chutes, [order])
  Setup(trip, trip.mixes[0]).code
}

test "the code changes with the settings or the labels, and not otherwise" {
  usual = code(2, "A | x | cod | round | 1-2 kg | 1")
  expect code(2, "A | x | cod | round | 1-2 kg | 5") == usual
  expect code(3, "A | x | cod | round | 1-2 kg | 1") != usual
  expect code(2, "A | y | cod | round | 1-2 kg | 1") != usual
  expect code(2, "A | x | cod | round | 1-2.001 kg | 1") != usual
  expect code(2, "A | x | cod | H&G | 0.5-1 kg | 1") != usual
}

test "the code changes with any one thing that the crew would do differently" {
  trip = trip_with(2, ["A | x | cod | round | 1-2 kg | 1", "B | x | cod | round | 1-2 kg | 2"])
  (first, second) = (trip.orders[0], trip.orders[1])
  orders: List<Order> = each(
    [first],
    [first, Order { ..second, name: "C" }],
    [first, Order { ..second, trim: "gutted" }],
    [Order { ..first, priority: 3 }, second],
    [Order { ..first, yield: 9000 }, Order { ..second, yield: 9000 }],
  )

  mix = trip.mixes[0]
  expect Setup(Trip { ..trip, orders }, mix).code != Setup(trip, mix).code
}
