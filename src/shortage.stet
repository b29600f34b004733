// Finds the orders that got no chute, and why.
import ./forecast { Forecast }
import ./grader { Chute, Grader, accepts, takes }
import ./search
import ./trip { Mix, Order, Trip }
import ./weights { Range, Step, is_in }

// What displaced an order.
pub type Cause =
  // Its band holds none of the grader's steps, so no other order and no extra chute would matter.
  | too_narrow
  // `rivals` are the chutes that take some of its fish, in a range that its grade doesn't contain.
  // `last_served` are the orders that would lose fish if a chute were freed for it.
  | crowded_out(rivals: List<Chute>, last_served: List<Order>)

// Where the mix expects no fish, if that means that no chute could get an order any of the catch.
pub type NoFish = in_band | in_settable_range(Range)

pub data Unserved { order: Order, cause: Cause, no_fish: NoFish? }

// Whether the chute takes a fish that the buyer would accept.
pub spec fn competes_with(chute: Chute, order: Order) -> Bool {
  any grams: Int {
    takes(chute, order.species, grams) and accepts(order, order.species, grams)
  }
}

spec fn may_pack(order: Order, grader: Grader, grams: Int) -> Bool {
  any chute in grader.chutes { chute.labels.has(order) and is_in(grams, chute.range) }
}

// Whether the order may pack some weight in one setup that it may not in the other.
spec fn has_more_fish(order: Order, first: Grader, second: Grader) -> Bool {
  any grams: Int {
    may_pack(order, first, grams) and not may_pack(order, second, grams)
  }
}

// Returns the chutes that carry an order's label.
pub fn chutes_for(grader: Grader, order: Order) -> List<Chute> {
  grader.chutes.filter(chute => chute.labels.has(order))
}

spec fn is_in_any(grams: Int, ranges: [Range]) -> Bool {
  any range in ranges { is_in(grams, range) }
}

fn ranges_for(grader: Grader, order: Order) -> List<Range> {
  claim every grams: Int { is_in_any(grams, result) == may_pack(order, grader, grams) }

  chutes_for(grader, order).map(chute => chute.range)
}

fn loses_fish(order: Order, before: Grader, after: Grader) -> Bool {
  claim result == has_more_fish(order, before, after)

  has_weight_outside(ranges_for(before, order), ranges_for(after, order))
}

fn has_weight_outside(had: [Range], has: [Range]) -> Bool {
  claim result == any grams: Int { is_in_any(grams, had) and not is_in_any(grams, has) }

  pieces = weights.cut_at_edges(had + has)

  // The lightest weight of a piece speaks for all of it.
  prove every piece in pieces {
    covers(had, piece) == is_in_any(piece.low, had)
      and covers(has, piece) == is_in_any(piece.low, has)
  }

  pieces.any(piece => covers(had, piece) and not covers(has, piece))
}

fn covers(ranges: [Range], piece: Range) -> Bool { ranges.any(range => range.contains(piece)) }

// Sets the grader up again with one chute fewer. Returns none if a chute is unused, since nobody
// got the last.
fn grader_without_last_chute(trip: Trip, mix: Mix, grader: Grader) -> Grader? {
  claim (result is none) == (grader.chutes.size < grader.leftovers_chute - 1)
  claim if result is some(smaller) { smaller.chutes.size < grader.chutes.size }

  in_use = grader.chutes.size
  if in_use < grader.leftovers_chute - 1 { return none }
  Grader(trip, search.best_spans(trip, mix, in_use - 1))
}

// Whether these are the orders that got the last chute.
spec fn are_last_served(orders: [Order], trip: Trip, grader: Grader, smaller: Grader?) -> Bool {
  without_last = smaller else return orders.size == 0
  is_permutation(orders, trip.orders.filter(order => has_more_fish(order, grader, without_last)))
}

fn find_last_served(trip: Trip, grader: Grader, smaller: Grader?) -> List<Order> {
  claim are_last_served(result, trip, grader, smaller)

  without_last = smaller else return []
  trip.ranked_orders().filter(order => loses_fish(order, grader, without_last))
}

fn find_rivals(grader: Grader, order: Order) -> List<Chute> {
  claim identical(result, grader.chutes.filter(chute => competes_with(chute, order)))

  grader.chutes.filter(chute => chute.takes_from(order.species, order.whole_range()))
}

fn find_cause(order: Order, step: Step, grader: Grader, last_served: [Order]) -> Cause {
  if order.settable_range(step) is none { return :too_narrow }
  rivals = find_rivals(grader, order)
  if rivals.is_empty() and last_served.is_empty() {
    panic("the search left an order unserved that a spare chute could serve")
  }

  :crowded_out(rivals, last_served)
}

fn find_no_fish(order: Order, step: Step, expected: Forecast) -> NoFish? {
  if expected.amount(order.species, order.whole_range()).is_zero() { return :in_band }
  range = try order.settable_range(step)
  if expected.amount(order.species, range).is_zero() { :in_settable_range(range) } else { none }
}

// `expected` is the mix's forecast.
pub fn find_unserved(trip: Trip, mix: Mix, expected: Forecast, grader: Grader) -> List<Unserved> {
  // An order is named exactly when no chute carries its label.
  claim every order in trip.orders {
    result.any(unserved => unserved.order == order)
      != grader.chutes.any(chute => chute.labels.has(order))
  }

  claim every unserved in result { trip.orders.has(unserved.order) }

  // Each has its true cause, and none is crowded out by nobody.
  claim every unserved in result {
    match unserved.cause {
      :too_narrow => unserved.order.settable_range(trip.step) is none
      :crowded_out(rivals, last_served) => unserved.order.settable_range(trip.step) is not none
        and rivals.size + last_served.size > 0
        and rivals == grader.chutes.filter(chute => competes_with(chute, unserved.order))
        and are_last_served(last_served, trip, grader, grader_without_last_chute(trip, mix, grader))
    }
  }

  orders = trip.ranked_orders().filter(order => chutes_for(grader, order).is_empty())
  if orders.is_empty() { return [] }

  last_served = find_last_served(trip, grader, grader_without_last_chute(trip, mix, grader))
  orders.map(order => Unserved {
    order,
    cause: find_cause(order, trip.step, grader, last_served),
    no_fish: find_no_fish(order, trip.step, expected),
  })
}
