// Finds the orders that got no chute, and what displaced them.
import ./grader { Chute, Grader }
import ./search
import ./trip { Mix, Order, Trip }
import ./weights { Range }

// `rivals` are the chutes that take some of the order's fish, in a range that its grade doesn't
// contain. `last_served` are the orders that would lose fish if a chute were freed for this one.
pub data Unserved { order: Order, rivals: List<Chute>, last_served: List<Order> }

// Returns the chutes that carry an order's label.
pub fn chutes_for(grader: Grader, order: Order) -> List<Chute> {
  grader.chutes.filter(chute => chute.labels.has(order))
}

// Whether the order may pack some weight in one setup that it may not in the other.
fn loses_fish(order: Order, before: Grader, after: Grader) -> Bool {
  had = chutes_for(before, order).map(chute => chute.range)
  has = chutes_for(after, order).map(chute => chute.range)
  weights.cut_at_edges(had + has).any(piece => covers(had, piece) and not covers(has, piece))
}

fn covers(ranges: [Range], piece: Range) -> Bool { ranges.any(range => range.contains(piece)) }

// Finds who got the last chute, by planning again with one fewer. Nobody did if one is unused.
fn find_last_served(trip: Trip, mix: Mix, grader: Grader) -> List<Order> {
  in_use = grader.chutes.size
  if in_use < grader.leftovers - 1 { return [] }
  smaller = Grader(trip, search.best_spans(trip, mix, in_use - 1))
  trip.ranked_orders().filter(order => loses_fish(order, grader, smaller))
}

pub fn find_unserved(trip: Trip, mix: Mix, grader: Grader) -> List<Unserved> {
  // An order is named exactly when no chute carries its label, and never without a cause.
  claim every order in trip.orders {
    result.any(unserved => unserved.order == order)
      != grader.chutes.any(chute => chute.labels.has(order))
  }

  claim every unserved in result { unserved.rivals.size + unserved.last_served.size > 0 }

  orders = trip.ranked_orders().filter(order => chutes_for(grader, order).is_empty())
  if orders.is_empty() { return [] }

  last_served = find_last_served(trip, mix, grader)
  var found = List<Unserved>()
  for order in orders {
    rivals = grader.chutes.filter(chute => chute.takes_from(order.species, order.whole_range()))
    if rivals.is_empty() and last_served.is_empty() {
      panic("the search left an order unserved that a spare chute could serve")
    }

    found.push(Unserved { order, rivals, last_served })
  }

  found
}
