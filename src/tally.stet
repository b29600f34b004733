// Keeps an exact count of where a mix's catch has gone, as it comes in stage by stage.
//
// Weights are of whole fish, and are counted in units, of which `scale` make a kilogram. A stage
// may end on any fraction of a unit, so each stage divides the units further and nothing is
// rounded.
import big { Integer }
import ./forecast { Amount }
import ./trip { Order }
import ./weights { Kilos, hundred_percent }

// `whole` is the weight of the fish behind what the order has packed.
pub data Account { order: Order, whole: Integer }

pub type Tally {
  pub readonly catch_weight: Kilos,
  pub readonly scale: Integer,
  pub readonly accounts: List<Account>,
  pub readonly leftovers: Integer,
  pub readonly to_come: Integer,
}

// How a setup divides the catch, in parts of it. `first_call` has an amount for each account.
pub data Shares { first_call: List<Amount>, leftovers: Amount }

pub fn Shares.all_parts(self) -> Amount { forecast.total(@first_call).add(@leftovers) }

// How long a stage lasts: each part of the catch brings `units` divided by `divisor`.
type Length { units: Integer, divisor: Integer }

fn Length.is_shorter_than(self, other: Length) -> Bool {
  @units.mul(other.divisor).compare(other.units.mul(@divisor)) < 0
}

// Returns a weight once these parts have been added to it, in units that are `divisor` times finer.
fn Length.add_parts(self, weight: Integer, parts: Amount) -> Integer {
  weight.mul(@divisor).add(parts.mul(@units))
}

// Returns the trimmed weight that the order still lacks, in ten-thousandths of a unit.
fn Account.lacking(self, quantity: Kilos, scale: Integer) -> Integer {
  scale.mul_int(quantity * hundred_percent).sub(@whole.mul_int(@order.yield))
}

// Returns none if this share would never fill the order.
fn Account.length_to_fill(self, first_call: Amount, scale: Integer) -> Length? {
  quantity = try @order.quantity
  if first_call.is_zero() { return none }
  Length { units: @lacking(quantity, scale), divisor: first_call.mul_int(@order.yield) }
}

pub fn Tally.new(orders: [Order], catch_weight: Kilos) -> Tally {
  Tally {
    catch_weight,
    scale: Integer.from_int(1),
    accounts: orders.map(order => Account { order, whole: Integer.from_int(0) }),
    leftovers: Integer.from_int(0),
    to_come: Integer.from_int(catch_weight),
  }
}

fn Tally.stage_length(self, shares: Shares) -> Length {
  var shortest = Length { units: copy @to_come, divisor: shares.all_parts() }
  for index, account in @accounts {
    length = account.length_to_fill(shares.first_call[index], @scale) else continue
    if length.is_shorter_than(shortest) { shortest = length }
  }

  shortest
}

// Returns the tally at the moment when an order is filled or the catch is in.
pub fn Tally.after_stage(self, shares: Shares) -> Tally {
  require shares.first_call.size == @accounts.size

  length = @stage_length(shares)
  accounts = List.filled_by(@accounts.size, index => Account {
    order: @accounts[index].order,
    whole: length.add_parts(@accounts[index].whole, shares.first_call[index]),
  })

  Tally {
    catch_weight: @catch_weight,
    scale: @scale.mul(length.divisor),
    accounts,
    leftovers: length.add_parts(@leftovers, shares.leftovers),
    to_come: length.add_parts(@to_come, shares.all_parts().neg()),
  }
}

pub fn Tally.is_catch_in(self) -> Bool { @to_come.is_zero() }

pub fn Tally.is_filled(self, account: Account) -> Bool {
  account.order.quantity is some(quantity) and account.lacking(quantity, @scale).is_zero()
}

// Returns the orders that aren't filled.
pub fn Tally.open_orders(self) -> List<Order> {
  @accounts.filter(account => not @is_filled(account)).map(account => account.order)
}

fn round_down(units: Integer, scale: Integer) -> Int {
  units.div_rem_floor(scale)?.quotient.to_int() else panic("no weight is more than the catch")
}

// Returns the whole weight that has come in so far.
pub fn Tally.caught_kg(self) -> Int {
  round_down(@scale.mul_int(@catch_weight).sub(@to_come), @scale)
}

// Returns the trimmed weight that an order has packed.
pub fn Tally.packed_kg(self, account: Account) -> Int {
  round_down(account.whole.mul_int(account.order.yield), @scale.mul_int(hundred_percent))
}

// Returns the whole weight of the leftovers, if no more stages follow.
pub fn Tally.leftovers_kg(self) -> Int { round_down(@leftovers.add(@to_come), @scale) }
