import ./samples { SmallTrip, best_grader, counted_fish, heaviest_edge, small_steps, trip_with }
import ./weights { Step }

fn unserved_in(trip: Trip) -> List<Unserved> {
  find_unserved(trip, trip.mixes[0], Forecast(trip.mixes[0]), best_grader(trip))
}

// Returns a line for each unserved order, with its rival chutes and who got the last chute.
fn explained(chutes: Int, orders: [Str], step: Step = 1) -> List<Text> {
  unserved_in(Trip { ..trip_with(chutes, orders), step }).map(unserved => {
    name = unserved.order.name
    :crowded_out(rivals, last_served) = unserved.cause else return "{name}: too narrow"
    numbers = rivals.map(chute => "{chute.number}").join(" ")
    "{name}: rivals ({numbers}), last ({last_served.map(order => order.name).join(" ")})"
  })
}

test "an order that finds no chute is displaced by the one that got the last" {
  orders = [
    "A | x | cod | round | 1-2 kg | 1",
    "B | x | cod | round | 3-4 kg | 2",
    "C | x | ling | round | 1-4 kg | 3",
  ]
  expect explained(2, orders) == ["B: rivals (), last (A)", "C: rivals (), last (A)"]
  expect explained(3, orders) == ["C: rivals (), last (B)"]
  expect explained(4, orders) == []
}

test "an order inside a broader grade is displaced by it, even with one chute unused" {
  orders = ["A | x | cod | round | 1-4 kg | 1", "B | x | cod | round | 2-3 kg | 2"]
  expect explained(3, orders) == ["B: rivals (1), last ()"]
}

test "a chute that was cut off for an order counts as that order's" {
  orders = [
    "A | x | cod | round | 1-4 kg | 1",
    "B | x | cod | round | 1-2 kg | 2",
    "C | x | ling | round | 1-4 kg | 3",
  ]
  expect explained(3, orders) == ["C: rivals (), last (B)"]
}

test "no other order is blamed for a band that holds no whole step, however many chutes there are" {
  orders = ["A | x | cod | round | 1010-1090 g | 1", "B | x | cod | round | 1-2 kg | 2"]
  expect explained(each(2, 9), orders, step: 50) == ["A: too narrow"]
  expect explained(each(2, 9), orders[..1], step: 50) == ["A: too narrow"]
}

test "a chute displaces an order if it takes any fish of its exact band" {
  orders = ["A | x | cod | round | 2-4 kg | 1", "B | x | cod | round | 1000-2010 g | 2"]
  expect explained(2, orders, step: 50) == ["B: rivals (1), last (A)"]
}

test "whatever is blamed really has a chute" (small: SmallTrip) {
  trip = small.trip(each(small_steps))
  grader = best_grader(trip)
  for unserved in unserved_in(trip) {
    :crowded_out(rivals, last_served) = unserved.cause else continue
    expect last_served.all(order => not chutes_for(grader, order).is_empty())
    expect rivals.all(chute => not chute.labels.has(unserved.order))
  }
}

test "an expected order isn't left for the leftovers while a less urgent one has first call" (
  small: SmallTrip,
) {
  trip = small.trip(each(small_steps))
  for unserved in unserved_in(trip) {
    order = unserved.order
    range = order.settable_range(trip.step) else continue
    var fish = 0
    for grams in range.low..(range.end else heaviest_edge) {
      fish += counted_fish(trip, order.priority, order.species, grams)
    }

    has_rivals = unserved.cause is :crowded_out(rivals, _) and not rivals.is_empty()
    if not has_rivals and fish > 0 {
      expect best_grader(trip).chutes.all(chute => chute.labels[0].priority <= order.priority)
    }
  }
}

fn weights_for(order: Order, grader: Grader) -> List<Int> {
  var found = List<Int>()
  for grams in 0..=heaviest_edge {
    fish = Range { low: grams, end: grams + 1 }
    if grader.chutes.any(chute => chute.labels.has(order) and chute.range.contains(fish)) {
      found.push(grams)
    }
  }

  found
}

test "the last chute went to the orders that lose fish on a grader with one fewer" (
  small: SmallTrip,
) {
  trip = small.trip(each(small_steps))
  grader = best_grader(trip)
  smaller = if trip.chutes == 2 {
    Grader(trip, [])
  } else {
    best_grader(Trip { ..trip, chutes: trip.chutes - 1 })
  }

  losers = trip.ranked_orders().filter(order => {
    weights_for(order, grader).any(grams => not weights_for(order, smaller).has(grams))
  })

  for unserved in unserved_in(trip) {
    if unserved.cause is :crowded_out(_, last_served) { expect last_served == losers }
  }
}
