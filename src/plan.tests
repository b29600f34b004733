// Compares plans with a slow model, which follows each gram through the settings and keeps each
// weight as a fraction of its own.
import big { Integer }
import random
import ./samples { SmallTrip, crowded_trip, small_steps, trip_with }
import ./weights { Range }

// It's in its lowest terms, so == compares values.
type Fraction { top: Integer, bottom: Integer }

fn floor_of(top: Integer, bottom: Integer) -> Integer {
  top.div_rem_floor(bottom)?.quotient else panic("the model doesn't divide by zero")
}

fn reduced(top: Integer, bottom: Integer) -> Fraction {
  common = top.magnitude.gcd(bottom.magnitude).to_integer()
  Fraction { top: floor_of(top, common), bottom: floor_of(bottom, common) }
}

fn ratio(top: Int, bottom: Int = 1) -> Fraction {
  reduced(Integer.from_int(top), Integer.from_int(bottom))
}

fn Fraction.plus(self, other: Fraction) -> Fraction {
  reduced(@top.mul(other.bottom).add(other.top.mul(@bottom)), @bottom.mul(other.bottom))
}

fn Fraction.minus(self, other: Fraction) -> Fraction { @plus(other.times(ratio(-1))) }

fn Fraction.times(self, other: Fraction) -> Fraction {
  reduced(@top.mul(other.top), @bottom.mul(other.bottom))
}

fn Fraction.over(self, other: Fraction) -> Fraction {
  reduced(@top.mul(other.bottom), @bottom.mul(other.top))
}

fn Fraction.floor(self) -> Int { floor_of(@top, @bottom).to_int() else panic("it's a weight") }

// Returns how much an order packs for each kilogram of catch.
fn packing_rate(setup: Setup, order: Order) -> Fraction {
  var share = ratio(0)
  for line in setup.mix.share_lines {
    for grams in line.low..line.end {
      fish = Range { low: grams, end: grams + 1 }
      for chute in setup.grader.chutes {
        if chute.species == line.species
            and chute.range.contains(fish)
            and chute.labels[0].name == order.name {
          share = share.plus(ratio(line.share, 10_000 * (line.end - line.low)))
        }
      }
    }
  }

  share.times(ratio(order.yield, 10_000))
}

type StageRow { code: Text, from_kg: Int, to_kg: Int, filled: List<Text> }
type OrderRow { name: Text, packed_kg: Int, first_stage: Int? }
type Summary { stages: List<StageRow>, orders: List<OrderRow>, leftovers_kg: Int }

type Progress { order: Order, packed: Fraction, first_stage: Int? = none }

fn Progress.is_filled(self) -> Bool { @order.quantity is some(kg) and @packed == ratio(kg) }

fn model(trip: Trip, catch_kg: Int) -> Summary {
  var listed = trip.orders.map(order => Progress { order, packed: ratio(0) })
  var caught = ratio(0), stages = List<StageRow>()
  while caught != ratio(catch_kg) and not listed.all(item => item.is_filled()) {
    open = listed.filter(item => not item.is_filled())
    setup = Setup(Trip { ..trip, orders: open.map(item => item.order) }, trip.mixes[0])
    var length = ratio(catch_kg).minus(caught)
    for item in open {
      rate = packing_rate(setup, item.order)
      if item.order.quantity is some(kg) and rate != ratio(0) {
        needed = ratio(kg).minus(item.packed).over(rate)
        if needed.minus(length).top.negative { length = needed }
      }
    }

    var filled = List<Order>()
    for edit item in listed {
      rate = packing_rate(setup, item.order)
      if rate == ratio(0) { continue }
      item.packed = item.packed.plus(rate.times(length))
      if item.first_stage is none { item.first_stage = stages.size + 1 }
      if item.is_filled() { filled.push(item.order) }
    }

    stages.push(StageRow {
      code: setup.code,
      from_kg: caught.floor(),
      to_kg: caught.plus(length).floor(),
      filled: filled.sorted_by(order => order.priority).map(order => order.name),
    })

    caught = caught.plus(length)
  }

  var leftovers = ratio(catch_kg)
  for item in listed {
    leftovers = leftovers.minus(item.packed.over(ratio(item.order.yield, 10_000)))
  }

  orders = listed.sorted_by(item => item.order.priority).map(item => OrderRow {
    name: item.order.name,
    packed_kg: item.packed.floor(),
    first_stage: item.first_stage,
  })

  Summary { stages, orders, leftovers_kg: leftovers.floor() }
}

fn summary(plan: Plan) -> Summary {
  stages = plan.stages.map(stage => StageRow {
    code: stage.setup.code,
    from_kg: stage.from_kg,
    to_kg: stage.to_kg,
    filled: stage.filled.map(order => order.name),
  })

  orders = plan.tally.accounts.map(account => OrderRow {
    name: account.order.name,
    packed_kg: plan.tally.packed_kg(account),
    first_stage: plan.first_stage(account.order),
  })

  Summary { stages, orders, leftovers_kg: plan.tally.leftovers_kg() }
}

fn expect_as_modeled(trip: Trip, quantities: [Kilos?], catch_kg: Kilos) {
  orders =
    List.filled_by(trip.orders.size, at => Order { ..trip.orders[at], quantity: quantities[at] })
  wanted = Trip { ..trip, orders }
  expect summary(Plan(wanted, wanted.mixes[0], catch_kg)) == model(wanted, catch_kg)
}

test "a plan is the model's, for any quantities" (
  small: SmallTrip,
  quantities: [Kilos?; 7],
  catch_kg: Kilos,
) {
  expect_as_modeled(small.trip(each(small_steps)), quantities, catch_kg)
}

// Generated quantities are seldom filled in the course of the catch. Most of these are, and they're
// so few that some are filled together.
test "a plan of many stages is the model's" (seed: u64) {
  var rng = random.new(seed)
  quantities: List<Kilos?> =
    List.filled_by(7, _ => if rng.below(8) == 0 { none } else { Kilos.of(6 + 6 * rng.below(4)) })
  expect_as_modeled(crowded_trip(seed, each(small_steps)), quantities, 100 + 100 * rng.below(20))
}

test "the extreme quantities are planned exactly, and an order that packs a trace has begun" {
  trip = trip_with(3, ["A | x | cod | round | 0+ kg | 1", "B | x | ling | round | 0-1 g | 2"])
  expect_as_modeled(trip, [1, 100_000_000], 100_000_000)

  wanted = Trip { ..trip, orders: [Order { ..trip.orders[0], quantity: 1 }, trip.orders[1]] }
  expect summary(Plan(wanted, wanted.mixes[0], 2)).orders == [
    OrderRow { name: "A", packed_kg: 1, first_stage: 1 },
    OrderRow { name: "B", packed_kg: 0, first_stage: 1 },
  ]
}
