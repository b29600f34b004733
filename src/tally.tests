import ./samples { trip_with }

// A is for round cod, and B and C are for H&G, which yields half.
fn tally_for(catch_weight: Kilos, quantities: [Kilos?]) -> Tally {
  trip = trip_with(4, [
    "A | x | cod | round | 1-2 kg | 1",
    "B | x | cod | H&G | 1-2 kg | 1",
    "C | x | cod | H&G | 2+ kg | 1",
  ])

  var orders = trip.orders
  for index, quantity in quantities { orders[index].quantity = quantity }
  Tally(orders, catch_weight)
}

fn shares(first_call: [Int], leftovers: Int) -> Shares {
  Shares {
    first_call: first_call.map(parts => Integer.from_int(parts)),
    leftovers: Integer.from_int(leftovers),
  }
}

fn Tally.packed(self) -> List<Int> { @accounts.map(account => @packed_kg(account)) }

fn Tally.open_names(self) -> Text { @open_orders().map(order => order.name).join("") }

test "a stage ends when the first order is filled" {
  tally = tally_for(1000, [300, 50, none]).after_stage(shares([4, 2, 1], 3))
  expect (tally.caught_kg(), tally.packed(), tally.open_names()) == (500, [200, 50, 25], "AC")
  expect not tally.is_catch_in() and tally.leftovers_kg() == 650
}

test "a stage ends when the catch is in, and an order with no share holds nothing up" {
  tally = tally_for(1000, [401, 1, none]).after_stage(shares([4, 0, 1], 5))
  expect (tally.caught_kg(), tally.packed(), tally.open_names()) == (1000, [400, 0, 50], "ABC")
  expect tally.is_catch_in() and tally.leftovers_kg() == 500
}

test "orders may be filled at the same moment, and just as the catch is in" {
  tally = tally_for(1000, [400, 100, 51]).after_stage(shares([4, 2, 1], 3))
  expect tally.is_catch_in() and tally.open_names() == "C"
}

test "thirds of a kilogram are carried from stage to stage" {
  first = tally_for(10, [1, 1, none]).after_stage(shares([3, 1, 1], 0))
  expect (first.caught_kg(), first.packed()) == (1, [1, 0, 0])

  // B has a third of a kilogram of whole fish, and needs five thirds more. So does C.
  second = first.after_stage(shares([0, 1, 1], 0))
  expect (second.caught_kg(), second.packed(), second.open_names()) == (5, [1, 1, 1], "C")
  expect second.leftovers_kg() == 5
}
