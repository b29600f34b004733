// Keeps an exact count of where a mix's catch has gone, as it comes in stage by stage.
//
// Weights are of whole fish, and are counted in units, of which `scale` make a kilogram. A stage
// may end on any fraction of a unit, so each stage divides the units further and nothing is
// rounded.
part proofs/tally

import big { Integer }
import ./forecast { Amount }
import ./trip { Order }
import ./weights { Kilos, hundred_percent }

// `whole` is the weight of the fish behind what the order has packed.
pub data Account { order: Order, whole: Integer }

pub type Tally {
  pub readonly catch_weight: Kilos,
  pub readonly scale: Integer,
  pub readonly accounts: List<Account>,
  pub readonly leftovers_weight: Integer,
  pub readonly to_come: Integer,
}
  claim @scale.value() > 0
  // No order has more than its quantity.
  claim every account in @accounts { is_within_quantity(account, @scale.value()) }
  // No fish is counted twice or lost, and none is borrowed to make up the sum.
  claim whole_packed(@accounts) + @leftovers_weight.value() + @to_come.value()
    == @catch_weight * @scale.value()
  claim @leftovers_weight.value() >= 0 and @to_come.value() >= 0
  claim every account in @accounts { account.whole.value() >= 0 }

spec fn whole_packed(accounts: [Account]) -> Int { accounts.sum(account => account.whole.value()) }

spec fn is_within_quantity(account: Account, scale: Int) -> Bool {
  quantity = account.order.quantity else return true
  account.whole.value() * account.order.yield <= quantity * 10_000 * scale
}

spec fn has_quantity(account: Account, scale: Int) -> Bool {
  quantity = account.order.quantity else return false
  account.whole.value() * account.order.yield == quantity * 10_000 * scale
}

// How a setup divides the catch, in parts of it. `first_call` has an amount for each account.
pub data Shares { first_call: List<Amount>, leftovers: Amount }
  where not leftovers.negative and first_call.all(amount => not amount.negative)

pub fn Shares.all_parts(self) -> Amount { forecast.total(@first_call).add(@leftovers) }

// How long a stage lasts: each part of the catch brings `units` divided by `divisor`.
type Length { units: Integer, divisor: Integer } where units.sign() >= 0 and divisor.sign() > 0

fn Length.is_shorter_than(self, other: Length) -> Bool {
  @units.mul(other.divisor).compare(other.units.mul(@divisor)) < 0
}

// Returns a weight once these parts have been added to it, in units that are `divisor` times finer.
fn Length.add_parts(self, weight: Integer, parts: Amount) -> Integer {
  claim result.value() == @added(weight, parts)

  weight.mul(@divisor).add(parts.mul(@units))
}

// Returns the trimmed weight that the order still lacks, in ten-thousandths of a unit.
fn Account.lacking(self, quantity: Kilos, scale: Integer) -> Integer {
  scale.mul_int(quantity * hundred_percent).sub(@whole.mul_int(@order.yield))
}

// Returns none if this share would never fill the order.
fn Account.length_to_fill(self, first_call: Amount, scale: Integer) -> Length? {
  claim is_length_to_fill(result, self, first_call, scale.value())

  quantity = try @order.quantity
  if first_call.is_zero() { return none }
  Length { units: @lacking(quantity, scale), divisor: first_call.mul_int(@order.yield) }
}

pub fn Tally.new(orders: [Order], catch_weight: Kilos) -> Tally {
  claim result.catch_weight == catch_weight
  claim result.accounts.map(account => account.order) == orders
  claim result.to_come.value() == catch_weight * result.scale.value()

  Tally {
    catch_weight,
    scale: Integer.from_int(1),
    accounts: orders.map(order => Account { order, whole: Integer.from_int(0) }),
    leftovers_weight: Integer.from_int(0),
    to_come: Integer.from_int(catch_weight),
  }
}

// A limit of none is never reached.
fn shortest_of(first: Length, limits: [Length?]) -> Length {
  claim result == first or limits.has(result)
  claim is_no_longer(result, first)
  claim every limit in limits {
    if limit is some(length) { is_no_longer(result, length) }
  }

  var shortest = first
  for index, limit in limits {
    invariant is_no_longer(shortest, first) and (shortest == first or limits.has(shortest))
    invariant every done in limits[..index] {
      if done is some(length) { is_no_longer(shortest, length) }
    }

    length = limit else continue
    if not length.is_shorter_than(shortest) { continue }
    proof no_longer_is_transitive(length, shortest, first)
    prove every done in limits[..index] {
      if done is some(other) { is_no_longer(length, other) }
    } by {
      no_longer_is_transitive(length, shortest, done else length)
    }

    shortest = length
  }

  shortest
}

// Whether a weight has grown by just this share of the catch that came in between two tallies.
spec fn grew_by_share(
  weight: Integer,
  later_weight: Integer,
  parts: Int,
  all_parts: Int,
  tally: Tally,
  later: Tally,
) -> Bool {
  gained = later_weight.value() * tally.scale.value() - weight.value() * later.scale.value()
  came_in =
    tally.to_come.value() * later.scale.value() - later.to_come.value() * tally.scale.value()
  gained * all_parts == came_in * parts
}

// Returns the tally at the moment when an order is filled or the catch is in.
pub fn Tally.after_stage(self, shares: Shares) -> Tally {
  require shares.first_call.size == @accounts.size
  claim result.catch_weight == @catch_weight
  claim result.accounts.map(account => account.order) == @accounts.map(account => account.order)

  // The stage goes on until the catch is in, or one of the orders that it feeds is filled.
  claim result.to_come.value() == 0 or any index, account in result.accounts {
    shares.first_call[index].value() > 0 and has_quantity(account, result.scale.value())
  }

  // Each order gets exactly its share of what comes in.
  claim every index, account in result.accounts {
    grew_by_share(
      @accounts[index].whole,
      account.whole,
      shares.first_call[index].value(),
      shares.all_parts().value(),
      self,
      result,
    )
  }

  limits = List.filled_by(
    @accounts.size,
    index => @accounts[index].length_to_fill(shares.first_call[index], @scale),
  )
  length = shortest_of(Length { units: copy @to_come, divisor: shares.all_parts() }, limits)
  scale = @scale.mul(length.divisor)
  var accounts = List<Account>()
  for index, account in @accounts {
    invariant whole_packed(accounts)
      == whole_packed(@accounts[..index]) * length.divisor.value()
        + shares.first_call[..index].sum(amount => amount.value()) * length.units.value()
    invariant every at, done in accounts {
      done.order == @accounts[at].order
        and done.whole.value() == length.added(@accounts[at].whole, shares.first_call[at])
    }

    invariant every done in accounts {
      is_within_quantity(done, scale.value()) and done.whole.value() >= 0
    }

    after = Account {
      order: account.order,
      whole: length.add_parts(account.whole, shares.first_call[index]),
    }

    proof stops_at_quantity(
      account,
      after,
      length,
      limits[index],
      shares.first_call[index],
      @scale.value(),
    )
    accounts.push(after)
  }

  later = Tally {
    catch_weight: @catch_weight,
    scale,
    accounts,
    leftovers_weight: length.add_parts(@leftovers_weight, shares.leftovers),
    to_come: length.add_parts(@to_come, shares.all_parts().neg()),
  }

  spec all_parts = shares.all_parts().value()
  prove every index, account in later.accounts {
    grew_by_share(
      @accounts[index].whole,
      account.whole,
      shares.first_call[index].value(),
      all_parts,
      self,
      later,
    )
  } by {
    adds_share(
      @accounts[index].whole,
      account.whole,
      shares.first_call[index],
      all_parts,
      length,
      self,
      later,
    )
  }

  later
}

pub fn Tally.is_catch_in(self) -> Bool { @to_come.is_zero() }

pub fn Tally.is_filled(self, account: Account) -> Bool {
  claim result == has_quantity(account, @scale.value())

  account.order.quantity is some(quantity) and account.lacking(quantity, @scale).is_zero()
}

// Returns the orders that aren't filled.
pub fn Tally.open_orders(self) -> List<Order> {
  @accounts.filter(account => not @is_filled(account)).map(account => account.order)
}

fn round_down(units: Integer, scale: Integer) -> Int {
  claim if scale.value() > 0 {
    result * scale.value() <= units.value() < (result + 1) * scale.value()
  }

  units.div_rem_floor(scale)?.quotient.to_int() else panic("no weight is more than the catch")
}

// Returns the whole weight that has come in so far.
pub fn Tally.caught_kg(self) -> Int {
  round_down(@scale.mul_int(@catch_weight).sub(@to_come), @scale)
}

// Returns the trimmed weight that an order has packed.
pub fn Tally.packed_kg(self, account: Account) -> Int {
  claim result == (account.whole.value() * account.order.yield).floor_div(10_000 * @scale.value())

  // Rounding never makes an order look overfilled, or filled when it isn't.
  claim if @accounts.has(account) and account.order.quantity is some(quantity) {
    0 <= result <= quantity and (result == quantity) == @is_filled(account)
  }

  round_down(account.whole.mul_int(account.order.yield), @scale.mul_int(hundred_percent))
}

// Returns the whole weight of the leftovers, if no more stages follow.
pub fn Tally.leftovers_kg(self) -> Int {
  // They're all of the catch that no order has packed.
  claim result
    == (@catch_weight * @scale.value() - whole_packed(@accounts)).floor_div(@scale.value())
  claim result >= 0

  round_down(@leftovers_weight.add(@to_come), @scale)
}
