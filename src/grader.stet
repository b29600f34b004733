// The grader as it's set up for one catch mix: what each chute takes, and which labels it carries.
import ./pieces { Span }
import ./trip { ChuteCount, Order, Trip }
import ./weights { Range, Step, is_in, is_on_steps, trims_into }

// The crew fills the orders in `labels` from first to last.
pub data Chute { number: Int, species: Text, range: Range, labels: List<Order> }

// One line of the grader's program.
pub data Setting { species: Text, range: Range, chute: Int }

// Whether the buyer accepts this whole fish once it's trimmed.
pub spec fn accepts(order: Order, species: Str, grams: Int) -> Bool {
  order.species == species and trims_into(grams, order.yield, order.band)
}

// Whether the chute's card lists this fish.
pub spec fn takes(chute: Chute, species: Str, grams: Int) -> Bool {
  chute.species == species and is_in(grams, chute.range)
}

// Whether the buyer accepts every fish of this species in the range.
pub spec fn fits(order: Order, species: Str, range: Range) -> Bool {
  every grams: Int {
    if is_in(grams, range) { accepts(order, species, grams) }
  }
}

spec fn has_true_labels(chute: Chute) -> Bool {
  every order in chute.labels { fits(order, chute.species, chute.range) }
}

// Whether the labels are those of the orders that fit, each as often as it's listed, and go by
// priority and then as they're listed.
pub spec fn is_labeled_from(chute: Chute, orders: [Order]) -> Bool {
  fitting = orders.filter(order => fits(order, chute.species, chute.range))
  is_permutation(chute.labels, fitting) and trip.is_ranked(chute.labels, orders)
}

// `chutes` has those that take fish for orders. The leftovers go to the grader's last chute, and
// any in between are unused.
pub type Grader { pub readonly chutes: List<Chute>, pub readonly leftovers_chute: ChuteCount }
  claim @chutes.size < @leftovers_chute
  claim every index, chute in @chutes { chute.number == index + 1 and has_true_labels(chute) }
  claim every chute in @chutes { not chute.labels.is_empty() }
  // No fish is on two chutes' cards.
  claim every index, chute in @chutes {
    every other in @chutes[..index] { not other.takes_from(chute.species, chute.range) }
  }

fn may_label(order: Order, span: Span) -> Bool {
  claim result == fits(order, span.species, span.range)

  // A range is never empty, so an order for another species refuses one of its fish.
  prove is_in(span.range.low, span.range)
  order.species == span.species and order.whole_range().contains(span.range)
}

fn Chute.new(number: Int, span: Span, orders: [Order]) -> Chute {
  claim result.number == number and result.species == span.species and result.range == span.range
  claim identical(result.labels, orders.filter(order => fits(order, span.species, span.range)))

  labels = orders.filter(order => may_label(order, span))
  Chute { number, species: span.species, range: span.range, labels }
}

pub fn Chute.takes_from(self, species: Str, range: Range) -> Bool {
  @species == species and @range.overlaps(range)
}

// The labels are worked out here from the orders, so a slip in the search can't mislabel a chute.
pub fn Grader.new(trip: Trip, spans: [Span]) -> Grader {
  require spans.size < trip.chutes
  claim result.leftovers_chute == trip.chutes
  claim result.chutes.size == spans.size
  claim every index, chute in result.chutes {
    chute.species == spans[index].species and chute.range == spans[index].range
  }

  claim every chute in result.chutes { is_labeled_from(chute, trip.orders) }
  claim every chute in result.chutes { trip.species.has(chute.species) }

  ranked = trip.ranked_orders()
  var chutes = List<Chute>()
  for span in spans {
    chute = Chute(chutes.size + 1, span, ranked)
    if chute.labels.is_empty() { panic("the search chose a range that no grade contains") }
    if chutes.any(other => other.takes_from(span.species, span.range)) {
      panic("the search chose ranges that overlap")
    }

    // The chute has a label, whose order is for a listed species.
    prove is_in(span.range.low, span.range) and chute.labels[0].species == span.species
    chutes.push(chute)
  }

  Grader { chutes, leftovers_chute: trip.chutes }
}

// Returns where each weight of a species goes, from the lightest to the heaviest.
pub fn Grader.settings(self, species: Str) -> List<Setting> {
  claim every setting in result { setting.species == species }

  // Every weight goes to exactly one chute, which the grader has.
  claim every grams: Int {
    if grams >= 0 { result.count(setting => is_in(grams, setting.range)) == 1 }
  }

  claim every setting in result {
    setting.chute == @leftovers_chute or 1 <= setting.chute <= @chutes.size
  }

  // A fish goes to a chute exactly when that chute's card lists it, and so to the leftovers exactly
  // when no card does.
  claim every setting in result {
    every chute in @chutes {
      every grams: Int {
        if is_in(grams, setting.range) {
          (setting.chute == chute.number) == takes(chute, species, grams)
        }
      }
    }
  }

  // No buyer gets a fish of the wrong species or size.
  claim every setting in result {
    every chute in @chutes {
      every order in chute.labels {
        every grams: Int {
          if chute.number == setting.chute and is_in(grams, setting.range) {
            accepts(order, species, grams)
          }
        }
      }
    }
  }

  // If the chutes' ranges can be keyed in, so can the leftovers between them.
  claim every step: Step {
    if @chutes.all(chute => is_on_steps(chute.range, step)) {
      result.all(setting => is_on_steps(setting.range, step))
    }
  }

  ranges = @chutes.filter(chute => chute.species == species).map(chute => chute.range)
  weights.cut_at_edges(ranges)
    .map(range => Setting { species, range, chute: @chute_for(species, range) })
}

fn Grader.chute_for(self, species: Str, range: Range) -> Int {
  found = @chutes.first_where(chute => chute.species == species and chute.range.contains(range))
  found?.number else @leftovers_chute
}
