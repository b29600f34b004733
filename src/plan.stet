// Plans a mix in stages, with a new setup each time that an order is filled.
import ./forecast
import ./setup { Setup }
import ./tally { Shares, Tally }
import ./trip { Mix, Order, Trip }
import ./weights { Kilos }

// The weights are the whole catch so far, at the stage's start and at its end.
pub data Stage { setup: Setup, from_kg: Int, to_kg: Int, filled: List<Order> }

// `tally` is as the last stage leaves it. It has the orders by priority, and then as they're
// listed.
pub type Plan { pub readonly mix: Mix, pub readonly stages: List<Stage>, pub readonly tally: Tally }

fn shares_of(setup: Setup, tally: Tally) -> Shares {
  left_over = setup.settings.filter(setting => setting.chute == setup.grader.leftovers_chute)
  shares = Shares {
    first_call: tally.accounts.map(account => setup.first_call(account.order)),
    leftovers: forecast.total(left_over.map(setting => setup.amount_for(setting))),
  }

  if shares.all_parts() != setup.forecast.whole_catch() {
    panic("the First shares and the leftovers don't add up to the catch")
  }

  shares
}

pub fn Plan.new(trip: Trip, mix: Mix, catch_weight: Kilos) -> Plan {
  claim result.mix == mix and result.tally.catch_weight == catch_weight
  claim result.tally.accounts.map(account => account.order) == trip.ranked_orders()

  // The stages are numbered from 1, and are for this grader, this mix and no orders but the trip's.
  claim every index, stage in result.stages {
    stage.setup.stage == index + 1
      and stage.setup.mix == mix
      and stage.setup.trip.chutes == trip.chutes
      and stage.setup.trip.step == trip.step
      and stage.setup.trip.orders.all(order => trip.orders.has(order))
  }

  // The stages don't stop while there's both catch to come and an order to fill.
  claim result.tally.is_catch_in()
    or every account in result.tally.accounts { result.tally.is_filled(account) }

  var tally = Tally(trip.ranked_orders(), catch_weight), stages = List<Stage>()
  while not tally.is_catch_in() and not tally.open_orders().is_empty() {
    open = tally.open_orders()
    setup = Setup(trip.listing_only(open), mix, stage: stages.size + 1)
    from_kg = tally.caught_kg()
    tally = tally.after_stage(shares_of(setup, tally))
    still_open = tally.open_orders()
    filled = open.filter(order => not still_open.has(order))
    stages.push(Stage { setup, from_kg, to_kg: tally.caught_kg(), filled })
  }

  Plan { mix, stages, tally }
}

// Returns the number of the first stage in which the order packs anything.
pub fn Plan.first_stage(self, order: Order) -> Int? {
  1 + try @stages.find_where(stage => not stage.setup.first_call(order).is_zero())
}

// All that's decided for a mix.
pub type Schedule = single(Setup) | staged(Plan)

pub fn Schedule.new(trip: Trip, mix: Mix) -> Schedule {
  catch_weight = mix.catch_weight else return :single(Setup(trip, mix))
  :staged(Plan(trip, mix, catch_weight))
}

pub fn Schedule.mix_name(self) -> Text {
  match self {
    :single(setup) => setup.mix.name
    :staged(plan) => plan.mix.name
  }
}
